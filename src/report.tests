import ./samples { a, b, book_of, entered, replaced, undid }

test "a record is only undone by both if each scorer named it" {
  log = book_of([
    entered(a(1), 1, "4"),
    entered(a(2), 2, "1"),
    undid(a(3), 1, a(1)),
    replaced(b(1), 1, a(1), "6"),
    undid(a(4), 2, a(2)),
    undid(a(5), 2, a(2)),
  ])

  expect undone_by_both(log) == 1
}
