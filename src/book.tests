import random
import ./paper { paper_entries, play_beside_paper }
import ./samples { a, b, book_of, entered, moved, replaced, undid }
import ./steps { Bad, busy_step }

fn standing_ids(records: [Record]) -> List<Id> {
  book_of(records).standing().map(entry => entry.id)
}

test "a record that arrives twice is held once" {
  var book = Book.new()
  expect book.add(entered(a(1), 1, "4"))
  expect not book.add(entered(a(1), 1, "4"))
  expect book.records.size == 1
}

test "an undo that both scorers issue takes out only its target" {
  records = [
    entered(a(1), 1, "4"),
    entered(a(2), 2, "4"),
    undid(a(3), 1, a(1)),
    undid(b(1), 1, a(1)),
  ]
  expect standing_ids(records) == [a(2)]
}

test "an undo that arrives first takes out its target when that comes" {
  expect standing_ids([replaced(a(2), 1, a(1), "6")]) == [a(2)]
  expect standing_ids([replaced(a(2), 1, a(1), "6"), entered(a(1), 1, "4")]) == [a(2)]
}

test "undoing a replacement doesn't bring back the original" {
  expect standing_ids([entered(a(1), 1, "4"), replaced(a(2), 1, a(1), "6"), undid(b(1), 1, a(2))])
    .is_empty()
}

test "the order of arrival makes no difference" (seed: Int) {
  var records = [
    entered(a(1), 2, "4"),
    entered(a(2), 1, "wd"),
    entered(a(3), 2, "1"),
    entered(b(1), 1, "0"),
    entered(b(2), 2, "4"),
    replaced(b(3), 1, b(1), "wd"),
    undid(a(4), 1, b(1)),
  ]

  var rng = random.new(seed)
  rng.shuffle(edit records)
  expect standing_ids(records) == [a(2), b(3), a(3), a(1), b(2)]
}

// The entries that stand, as in "B1@2" for B1 on ball 2.
fn places(records: [Record]) -> Text {
  book_of(records).standing().map(entry => "{entry.id}@{entry.ball}").join(" ")
}

fn three_by_b() -> List<Record> {
  [entered(b(1), 1, "1"), entered(b(2), 2, "2"), entered(b(3), 3, "3")]
}

test "a move takes its scorer's own standing entries in its range, replacements included" {
  held = three_by_b() + [entered(a(1), 2, "2"), replaced(b(4), 2, b(2), "4"), entered(b(5), 4, "0")]
  records = held + [moved(b(6), held, 2, 3, 7)]
  expect places(records) == "B1@1 A1@2 B5@4 B4@7 B3@8"
  expect book_of(records).ball_of(held[1]) == 2
}

test "there's no move if nothing of the scorer's stands in the range" {
  held = book_of(three_by_b() + [undid(a(1), 3, b(3)), entered(a(2), 4, "0")])
  expect held.move_of(:b, Shift { first: 3, last: 4294967295, to: 1 }) is none
}

test "a move leaves later entries alone, and one that it lands on" {
  held = three_by_b()
  expect places(held + [moved(b(4), held, 2, 9, 1), entered(b(5), 3, "0")]) == "B2@1 B1@1 B3@2 B5@3"
}

test "undoing a move leaves what a later move took, in any order and with repeats" (seed: Int) {
  var records = three_by_b()
  records.push(moved(b(4), records, 2, 3, 4))
  records.push(moved(b(5), records, 5, 5, 7))
  (undone, expected) = each(
    ("", "B1@1 B2@4 B3@7"),
    ("B4", "B1@1 B2@2 B3@7"),
    ("B4 B4", "B1@1 B2@2 B3@7"),
    ("B5", "B1@1 B2@4 B3@5"),
    ("B4 B5", "B1@1 B2@2 B3@3"),
  )

  for at, name in undone.words().list() {
    move = copy records.first_where(record => "{record.id}" == name) else panic("no such move")
    records.push(undid(a(at + 1), move.ball, move.id))
  }

  records = records + records
  var rng = random.new(seed)
  rng.shuffle(edit records)
  expect places(records) == expected
}

test "a move doesn't bring back an entry that was undone elsewhere, or take its replacement" {
  held = three_by_b()
  expect places(held + [replaced(a(1), 2, b(2), "6"), moved(b(4), held, 2, 3, 3)])
    == "B1@1 A1@2 B3@4"
}

test "whatever fails, each node has each entry where a paper book of its records would" (
  seed: u64,
  loss: Bad,
  repeat: Bad,
) {
  play_beside_paper(seed, loss, repeat, busy_step, (held, paper) => {
    shown = held.standing().map(entry => { (entry.id, Int(entry.ball), Int(entry.delivery.runs)) })
    expected = paper_entries(paper)
    expect shown.size == expected.size and Set.of(shown) == Set.of(expected)
  })
}
