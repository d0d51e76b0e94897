import ./samples { a, b, book_of, card_of, delivery, entered }

test "nodes that have only fallen behind still agree with each record's author" {
  on_a = book_of([entered(a(1), 1, "4"), entered(a(2), 2, "0")])
  on_b = book_of([entered(b(1), 1, "6")])
  on_c = book_of([entered(a(2), 2, "0"), entered(b(1), 1, "6")])
  expect check_authors_hold_their_records([on_a, on_b, on_c]) succeeds
}

test "a record that its author has lost is reported" {
  (empty, holding) = (book_of([]), book_of([entered(b(1), 1, "4")]))
  expect check_authors_hold_their_records([holding, empty]) fails Violation {
    message: "A holds B1, which B has lost",
  }
}

test "an identity that names two records is reported" {
  original = book_of([entered(a(1), 1, "4")])
  other = book_of([each(entered(a(1), 1, "6"), entered(a(1), 2, "4"))])
  expect check_authors_hold_their_records([original, original, other]) fails Violation {
    message: "A1 names different records on A and C",
  }
}

test "an accepted record that any node lacks, or holds differently, is reported" {
  accepted = [entered(a(1), 1, "4"), entered(b(1), 1, "4")]
  (whole, short) = (book_of(accepted), book_of(accepted[..1]))
  changed = book_of([accepted[0], entered(b(1), 1, "6")])
  expect check_all_hold([whole, whole], accepted) succeeds
  expect check_all_hold([whole, whole, short], accepted) fails Violation {
    message: "C has lost B1",
  }

  expect check_all_hold([changed, whole], accepted) fails Violation {
    message: "B1 on A isn't what was accepted",
  }
}

test "a node that shows a different card is reported" {
  (four, six) = (book_of([entered(a(1), 1, "4")]), book_of([entered(a(1), 1, "6")]))
  expect common_card([four, four]).total.runs == 4
  expect common_card([four, six, four]) fails Violation { message: "A and B show different cards" }
  expect common_card([four, four, six]) fails Violation { message: "A and C show different cards" }
}

test "a card with a wrong, missing or extra ball isn't what was bowled" {
  card = card_of([entered(a(1), 1, "4"), entered(b(1), 2, "wd")])
  expect check_card_is(card, [delivery("4"), delivery("wd")]) succeeds

  bowled = each("4 nb", "wd 4", "4", "4 wd 0").words().map(delivery)
  expect check_card_is(card, bowled) fails Violation {
    message: "the corrected card isn't what was bowled",
  }
}

test "a card isn't what was bowled while a wrong entry stands, even one that doesn't count" {
  wrong = each(entered(b(1), 1, "6"), entered(a(1), 1, "6"))
  card = card_of([entered(a(2), 1, "4"), wrong])
  expect check_card_is(card, [delivery("4")]) fails Violation {
    message: "the corrected card isn't what was bowled",
  }
}

test "a card isn't what was bowled if its deliveries are on the wrong balls" {
  card = card_of([entered(a(1), 1, "4"), entered(a(2), 3, "wd")])
  expect check_card_is(card, [delivery("4"), delivery("wd")]) fails Violation {
    message: "the corrected card isn't what was bowled",
  }
}
