import random
import ./samples { a, b, book_of, entered, replaced, undid }

fn standing_ids(records: [Record]) -> List<Id> {
  book_of(records).standing().map(entry => entry.id)
}

test "a record that arrives twice is held once" {
  var book = Book.new()
  expect book.add(entered(a(1), 1, "4"))
  expect not book.add(entered(a(1), 1, "4"))
  expect book.records.size == 1
}

test "an undo that both scorers issue takes out only its target" {
  records = [
    entered(a(1), 1, "4"),
    entered(a(2), 2, "4"),
    undid(a(3), 1, a(1)),
    undid(b(1), 1, a(1)),
  ]
  expect standing_ids(records) == [a(2)]
}

test "an undo that arrives first takes out its target when that comes" {
  expect standing_ids([replaced(a(2), 1, a(1), "6")]) == [a(2)]
  expect standing_ids([replaced(a(2), 1, a(1), "6"), entered(a(1), 1, "4")]) == [a(2)]
}

test "undoing a replacement doesn't bring back the original" {
  expect standing_ids([entered(a(1), 1, "4"), replaced(a(2), 1, a(1), "6"), undid(b(1), 1, a(2))])
    .is_empty()
}

test "the order of arrival makes no difference" (seed: Int) {
  var records = [
    entered(a(1), 2, "4"),
    entered(a(2), 1, "wd"),
    entered(a(3), 2, "1"),
    entered(b(1), 1, "0"),
    entered(b(2), 2, "4"),
    replaced(b(3), 1, b(1), "wd"),
    undid(a(4), 1, b(1)),
  ]

  var rng = random.new(seed)
  rng.shuffle(edit records)
  expect standing_ids(records) == [a(2), b(3), a(3), a(1), b(2)]
}
