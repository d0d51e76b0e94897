// The remarks that have a module of their own are also tested beside it: in folding.tests,
// missing.tests, strays.tests and stretch.tests.
import ./book { Record }
import ./paper { play_beside_paper }
import ./samples { Word, a, b, entered, sheet, undid }
import ./steps { Bad, correcting_step }

test "disputes, balls that one scorer has and balls that nobody has are all shown" {
  records = [
    entered(a(1), 2, "4"),
    entered(b(1), 2, "wd"),
    entered(a(2), 3, "1"),
    entered(a(3), 4, "1"),
    entered(b(2), 5, "2"),
    entered(a(4), 4294967295, "0"),
  ]

  expect shown(records) == """
    Over  Balls         Runs  Score  Deliveries
       1  2-4294967295     8    8/0  4? 1 1 2 0
    Total: 8/0 in 0.5 overs
    Ball 2 is disputed: A1 says 4, B1 says wd (counting A1)
    Only A has balls 3-4, 4294967295
    Only B has ball 5
    Nobody has balls 1, 6-4294967294
    """
}

test "a dispute lists every entry, and counts A's latest or else B's latest" {
  by_b = [entered(b(1), 1, "1"), entered(b(2), 1, "2")]
  expect shown(by_b).contains("Ball 1 is disputed: B2 says 2, B1 says 1 (counting B2)")
  expect shown(by_b + [entered(a(1), 1, "3"), entered(a(2), 1, "4")]).ends_with("""
    Total: 4/0 in 0.1 overs
    Ball 1 is disputed: A2 says 4, A1 says 3, B2 says 2, B1 says 1 (counting A2)
    """)
}

test "an entry that a folded row leaves out is still shown, unless it says the same" {
  later = [entered(a(4), 1, "1"), entered(b(4), 2, "wd"), entered(a(5), 3, "6")]
  expect shown(sheet(:a, "1 2 3") + sheet(:b, "0 0 0") + later).ends_with("""
    Total: 9/0 in 0.3 overs
    Balls 1-3 are disputed: A says 1 2 6, B says 0 wd 0 (counting A)
    Ball 2 is disputed: A2 says 2, B4 says wd, B2 says 0 (counting A2)
    Ball 3 is disputed: A5 says 6, A3 says 3, B3 says 0 (counting A5)
    """)
}

test "a ball that one scorer strikes out and the other keeps is shown" {
  expect shown([entered(a(1), 1, "4"), entered(b(1), 1, "4"), undid(a(2), 1, a(1))])
    .ends_with("Total: 4/0 in 0.1 overs\nOnly B has ball 1")
}

// Reads back a row such as "Only A has balls 1-3, 7".
fn balls_listed(card: Str, heading: Str) -> List<Int> {
  var balls = List<Int>()
  for row in card.lines().filter_map(row => row.strip_prefix(heading)) {
    for span in row.words().list()[1..] {
      ends = span.trim_suffix(",").split('-').map(end => end.to_int() else panic("not a ball"))
      for ball in ends[0]..=ends[ends.size - 1] { balls.push(ball) }
    }
  }

  balls
}

fn disagree_at(sheets: Sheets, at: Int) -> Bool {
  sheets.get(at) is some((some(by_a), some(by_b))) and by_a != by_b
}

// Looks both ways from one ball, and returns where its run starts and the run's row, if it's
// folded.
fn folded_around(sheets: Sheets, at: Int) -> (Int, Text)? {
  var first = at, last = at
  while disagree_at(sheets, first - 1) { first -= 1 }
  while disagree_at(sheets, last + 1) { last += 1 }
  if not disagree_at(sheets, at) or last - first < 2 { return none }

  by_a = sheets[first..=last].filter_map(sheet => sheet.0).map(word => word.text).join(" ")
  by_b = sheets[first..=last].filter_map(sheet => sheet.1).map(word => word.text).join(" ")
  (first, "Balls {first + 1}-{last + 1} are disputed: A says {by_a}, B says {by_b} (counting A)")
}

test "every disagreement is printed, and nothing else is queried" (sheets: Sheets) {
  var disputes = List<Text>(), only_a = List<Int>(), only_b = List<Int>(), nobody = List<Int>()
  for at, sheet in sheets {
    ball = at + 1
    match sheet {
      (some(by_a), some(by_b)) => if folded_around(sheets, at) is some((first, row)) {
        if first == at { disputes.push(row) }
      } else if by_a != by_b {
        sides = "A{ball} says {by_a.text}, B{ball} says {by_b.text}"
        disputes.push("Ball {ball} is disputed: {sides} (counting A{ball})")
      }
      (some(_), none) => only_a.push(ball)
      (none, some(_)) => only_b.push(ball)
      (none, none) => if sheets[at..].any(later => later != (none, none)) { nobody.push(ball) }
    }
  }

  card = shown(records_of(sheets))
  expect card.lines().filter(row => row.starts_with("Ball")).join("\n") == disputes.join("\n")
  expect balls_listed(card, "Only A has") == only_a
  expect balls_listed(card, "Only B has") == only_b
  expect balls_listed(card, "Nobody has") == nobody
}

type Place = Int where 0 <= it < 12

test "folding hides no entry, however often a ball is recorded" (
  written: [(Word, Word); 12],
  changes: List<(Scorer, Place, Word?)>,
) {
  // Each scorer's entries for each ball, oldest first.
  var balls = written.map(((by_a, by_b)) => [List.filled(1, by_a), List.filled(1, by_b)])
  for (scorer, at, change) in changes.first_items(10) {
    edit words = balls[at][Int(scorer)]
    if change is some(word) { words.push(word) } else { words.clear() }
  }

  latest: Sheets = balls.map(ball => (ball[0].last(), ball[1].last()))
  var records = List<Record>(), disputes = List<Text>()
  for at, ball in balls {
    var sides = List<Text>()
    for scorer in [Scorer.b, Scorer.a] {
      for word in ball[Int(scorer)] {
        id = Id { scorer, number: records.size + 1 }
        records.push(entered(id, u32(at + 1), word.text))
        sides.insert(0, "{id} says {word.text}")
      }
    }

    if folded_around(latest, at) is some((first, row)) {
      if first == at { disputes.push(row) }
      if ball.all(words => Set.of(words).size == 1) { continue }
    }

    if Set.of(ball[0] + ball[1]).size > 1 {
      counted = sides[0].cut(' ').0
      disputes.push("Ball {at + 1} is disputed: {sides.join(", ")} (counting {counted})")
    }
  }

  rows = shown(records).lines().filter(row => row.starts_with("Ball")).join("\n")
  expect rows == disputes.join("\n")
}

test "whatever fails, the remarks on missing records and strays change no other row" (
  seed: u64,
  loss: Bad,
  repeat: Bad,
) {
  play_beside_paper(seed, loss, repeat, correcting_step, (held, _) => {
    card = Scorecard.of(held)
    plain = Scorecard { ..card, missing: Missing { a: [], b: [] }, strays: [] }
    rows = card_rows(card)
    expect rows.filter(row => not row.contains("waiting") and not row.contains("replaces"))
      == card_rows(plain)
  })
}
