import ./samples { a, b, book_of, entered, replaced, undid }

fn shown(records: [Record]) -> Text { card_lines(Scorecard.of(book_of(records))).join("\n") }

test "an empty card has just a total" { expect shown([]) == "Total: 0/0 in 0.0 overs" }

test "a card has a row for each over, and nothing to query when the scorers agree" {
  var records = List<Record>()
  for at, word in "1 wd 0 nb+4 out:Root 2 0 6 4 out:Pope".words().list() {
    records += [entered(a(at + 1), u32(at + 1), word), entered(b(at + 1), u32(at + 1), word)]
  }

  expect shown(records) == """
    Over  Balls  Runs  Score  Deliveries
       1  1-8      15   15/1  1 wd 0 nb+4 out:Root 2 0 6
       2  9-10      4   19/2  4 out:Pope
    Total: 19/2 in 1.2 overs
    """
}

test "disputes, balls that one scorer has and balls that nobody has are all shown" {
  records = [
    entered(a(1), 2, "4"),
    entered(b(1), 2, "wd"),
    entered(a(2), 3, "1"),
    entered(a(3), 4, "1"),
    entered(b(2), 5, "2"),
    entered(a(4), 4294967295, "0"),
  ]

  expect shown(records) == """
    Over  Balls         Runs  Score  Deliveries
       1  2-4294967295     8    8/0  4? 1 1 2 0
    Total: 8/0 in 0.5 overs
    Ball 2 is disputed: A1 says 4, B1 says wd (counting A1)
    Only A has balls 3-4, 4294967295
    Only B has ball 5
    Nobody has balls 1, 6-4294967294
    """
}

test "a dispute lists every entry, and counts A's latest or else B's latest" {
  by_b = [entered(b(1), 1, "1"), entered(b(2), 1, "2")]
  expect shown(by_b).contains("Ball 1 is disputed: B2 says 2, B1 says 1 (counting B2)")
  expect shown(by_b + [entered(a(1), 1, "3"), entered(a(2), 1, "4")]).ends_with("""
    Total: 4/0 in 0.1 overs
    Ball 1 is disputed: A2 says 4, A1 says 3, B2 says 2, B1 says 1 (counting A2)
    """)
}

test "a ball that one scorer strikes out and the other keeps is shown" {
  expect shown([entered(a(1), 1, "4"), entered(b(1), 1, "4"), undid(a(2), 1, a(1))])
    .ends_with("Total: 4/0 in 0.1 overs\nOnly B has ball 1")
}

test "the log marks what's undone, and an undo whose target hasn't arrived" {
  log = book_of([undid(b(1), 2, a(2)), replaced(a(3), 1, a(1), "6"), entered(a(1), 1, "4")])
  expect log_lines(log).join("\n") == """
    A1 ball 1: 4 (undone)
    A3 ball 1: replace A1 with 6
    B1 ball 2: undo A2 (A2 hasn't arrived)
    """
}
