import ./node { Numbers }

// Sends the numbers from 0 to 999, and returns them as they arrive within the longest delay.
fn arrivals_under(conditions: Conditions, seed: Int = 1) -> List<Int> {
  var network = Network.new(conditions, random.new(seed)), arrived = List<Int>()
  for number in 0..1000 {
    _ = network.send(Packet { from: 0, to: 1, message: :summary(Numbers { a: number }) })
  }

  for _ in 0..conditions.max_delay {
    for packet in network.tick() {
      if packet.message is :summary(numbers) { arrived.push(numbers.a) }
    }
  }

  arrived
}

fn everything() -> List<Int> { List.filled_by(1000, number => number) }

test "a perfect network delivers everything in order at the next tick" {
  expect arrivals_under(Conditions {}) == everything()
}

test "delays reorder messages, and lose none" {
  arrived = arrivals_under(Conditions { max_delay: 10 })
  expect not arrived.is_sorted()
  expect arrived.sorted() == everything()
}

test "about the chosen share of messages is lost or repeated" {
  expect 650 < arrivals_under(Conditions { loss: 30 }).size < 750
  expect 1250 < arrivals_under(Conditions { repeat: 30 }).size < 1350
}

test "the seed decides what happens" {
  conditions = Conditions { loss: 30, repeat: 30, max_delay: 10 }
  expect arrivals_under(conditions, 7) == arrivals_under(conditions, 7)
  expect arrivals_under(conditions, 7) != arrivals_under(conditions, 8)
}

test "a worse network is waited for longer" {
  expect Conditions {}.patience() == 252
  expect Conditions { loss: 50, max_delay: 20 }.patience() == 1040
  expect Conditions { loss: 99, max_delay: 1000 }.patience() == 2_502_000
}

test "a node's name is one capital letter" {
  expect parse_address("A") == 0 and parse_address("Z") == 25 and name_of(2) == 'C'
  expect parse_address(each("", "a", "AB", "@", "[")) is none
}
