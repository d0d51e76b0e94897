test "each part of the notation is read" {
  expect parse_delivery("0") == Delivery {}
  expect parse_delivery("4") == Delivery { runs: 4 }
  expect parse_delivery("wd") == Delivery { kind: :wide }
  expect parse_delivery("nb+6") == Delivery { kind: :no_ball, runs: 6 }
  expect parse_delivery("out:Root") == Delivery { dismissed: "Root" }
  expect parse_delivery("wd+1+out:Núñez") == Delivery { kind: :wide, runs: 1, dismissed: "Núñez" }
}

test "a word that isn't a delivery is refused" {
  word = each("", "+", "4+", "-1", "four", "wd+nb", "4+wd", "1+2", "out:", "out:a\tb", "4294967296")
  expect parse_delivery(word) is none
}

test "a delivery reads back as it was written" (kind: Kind, runs: u32, is_out: Bool) {
  delivery = Delivery { kind, runs, dismissed: if is_out { "Root" } else { none } }
  expect parse_delivery(delivery.notation()) == delivery
}

test "a wide or a no-ball is worth one run more than was run" {
  expect Delivery { runs: 4 }.total_runs() == 4
  expect Delivery { kind: :wide }.total_runs() == 1
  expect Delivery { kind: :no_ball, runs: 4 }.total_runs() == 5
}
