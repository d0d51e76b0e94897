import ./samples { a, b, book_of, entered, moved, replaced, undid }

test "the log marks what's undone, and an undo whose target hasn't arrived" {
  log = book_of([undid(b(1), 2, a(2)), replaced(a(3), 1, a(1), "6"), entered(a(1), 1, "4")])
  expect rows(log).join("\n") == """
    A1 ball 1: 4 (undone)
    A3 ball 1: replace A1 with 6
    B1 ball 2: undo A2 (A2 hasn't arrived)
    """
}

test "the log keeps its order, and says where an entry now sits before any other remark" {
  var records: List<Record> = [
    entered(b(1), 1, "4"),
    replaced(b(2), 2, a(9), "6"),
    entered(b(3), 3, "0"),
  ]
  records.push(moved(b(4), records, 1, 3, 5))
  records.push(moved(b(5), records, 7, 7, 3))
  expect rows(book_of(records + [undid(a(1), 6, b(2))])).join("\n") == """
    B1 ball 1: 4 (now ball 5)
    B4 ball 1: move 1-3 to 5-7
    B2 ball 2: replace A9 with 6 (now ball 6) (undone) (A9 hasn't arrived)
    B3 ball 3: 0
    A1 ball 6: undo B2
    B5 ball 7: move 7 to 3
    """
}
