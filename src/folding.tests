import ./book { Record }
import ./samples { a, b, card_of, entered, moved, sheet, undid }

fn runs_for(records: [Record]) -> List<Run> { runs_of(card_of(records).slots) }

fn spans(records: [Record]) -> Text {
  runs_for(records).map(run => "{run.first()}-{run.last()}").join(" ")
}

test "a run ends at a ball that's agreed, or that one scorer or nobody has" {
  (by_a, by_b) = each(("4", "4"), ("4", "-"), ("-", "4"), ("-", "-"))
  records = sheet(:a, "1 1 1 {by_a} 1 1") + sheet(:b, "0 0 0 {by_b} 0 0")
  expect spans(records) == "1-3 5-6"
  expect runs_for(records).map(run => run.is_folded()) == [true, false]
}

test "a ball that's disputed only through an earlier entry is a run by itself" {
  records = sheet(:a, "1 1 {each("4", "-")} 1 1") + sheet(:b, "0 0 0 0 0")
  expect spans(records + [entered(b(6), 3, "4")]) == "1-2 3-3 4-5"
}

test "a run can end on the last ball number" {
  records = sheet(:a, "1 1 1") + sheet(:b, "0 0 0")
  moves = [a(4), b(4)].map(id => moved(id, records, 1, 3, 4294967293))
  expect spans(records + moves) == "4294967293-4294967295"
}

test "a version is of the scorer's latest entries that stand" {
  later = [entered(b(4), 1, "wd"), entered(b(5), 2, "6"), undid(b(6), 2, b(5))]
  [run] = runs_for(sheet(:a, "1 2 3") + sheet(:b, "0 0 0") + later) else panic("not one run")
  expect run.version_by(:a) == ["1", "2", "3"].map(samples.delivery)
  expect run.version_by(:b) == ["wd", "0", "0"].map(samples.delivery)
}

test "a folded ball is listed singly only if a scorer's own entries for it differ" {
  later = [entered(a(5), 1, "6"), entered(a(6), 2, "2"), entered(b(5), 4, "6")]
  [run] = runs_for(sheet(:a, "1 2 3 4") + sheet(:b, "0 0 0 0") + later) else panic("not one run")
  expect run.listed_singly().map(slot => Int(slot.ball())) == [1, 4]
}
