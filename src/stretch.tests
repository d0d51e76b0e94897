import ./book { Id, Record, Scorer }
import ./samples { a, b, card_of, entered, moved, sheet }

fn hint_for(records: [Record]) -> Stretch? { out_of_step(card_of(records).slots) }

// A's first and last balls, and B's first.
fn hint(by_a: Str, by_b: Str) -> (Int, Int, Int)? {
  found = try hint_for(sheet(:a, by_a) + sheet(:b, by_b))
  (found.by_a.first, found.by_a.last, found.by_b.first)
}

test "a stretch needs four disputes of its own" {
  expect hint("1 2 3 4", "0 1 2 3 4") == (1, 4, 2)
  expect hint("1 2 3 3 5 5 5", "0 1 2 3 3 6 6 6") is none
}

test "a stretch may be six balls away in either direction, but not seven" {
  expect hint("1 2 3 4", "0 0 0 0 0 0 1 2 3 4") == (1, 4, 7)
  expect hint("1 2 3 4", "0 0 0 0 0 0 0 1 2 3 4") is none
  expect hint("0 0 0 0 0 0 1 2 3 4", "1 2 3 4 5 5 5 5 5 5") == (7, 10, 1)
  expect hint("0 0 0 0 0 0 0 1 2 3 4", "1 2 3 4 5 5 5 5 5 5 5") is none
}

test "a ball that A lacks ends a stretch" { expect hint("1 2 - 4 5 6", "0 1 2 3 4 5 6") is none }

test "disputes count for more than length, and ties go to A's lowest ball and then B's" {
  expect hint("0 0 0 0 0 0 0 0 1 2 3 4", "0 0 0 0 0 0 0 0 6 5 1 2 3 4") == (9, 12, 11)
  expect hint("1 2 3 4 9 5 6 7 8", "0 0 1 2 3 4 5 6 7 8") == (1, 4, 3)
  expect hint("1 2 1 2", "2 1 2 1 2 1 2") == (1, 4, 2)
}

test "a stretch is of each scorer's latest entries, where they now sit" {
  records = sheet(:a, "1 2 3 4") + sheet(:b, "0 1 2 3 4")
  expect hint_for(records + [each(entered(a(9), 2, "6"), entered(b(9), 3, "6"))]) is none
  expect hint_for(records + [moved(b(6), records, 2, 5, 1)]) is none

  agreed = sheet(:a, "1 2 3 4 5") + sheet(:b, "1 2 3 4 5")
  expect hint_for(agreed + [moved(b(6), agreed, 1, 5, 2)])
    == Stretch { by_a: Span { first: 1, last: 5 }, by_b: Span { first: 2, last: 6 }, disputes: 4 }
}

type Runs = Int where 0 <= it <= 2
type Place = Int where 0 <= it < 24
type Lost = Int where 0 <= it <= 7

// What a scorer entered for each ball from ball 1, oldest first.
type Page = List<List<Int>>

fn latest(page: Page, ball: Int) -> Int? { page.get(ball - 1)?.last() }

fn matches(by_a: Page, by_b: Page, a_ball: Int, b_ball: Int) -> Bool {
  latest(by_a, a_ball) is some(runs) and latest(by_b, b_ball) == runs
}

// Tries every pair of first balls, lowest first.
fn slow_hint(by_a: Page, by_b: Page) -> Stretch? {
  var best: Stretch? = none
  for first in 1..=by_a.size {
    for b_first in 1..=by_b.size {
      if not 1 <= (first - b_first).abs() <= 6 or matches(by_a, by_b, first - 1, b_first - 1) {
        continue
      }

      var size = 0, disputes = 0
      while matches(by_a, by_b, first + size, b_first + size) {
        entries = by_a[first + size - 1] + (by_b.get(first + size - 1) else List<Int>())
        if Set.of(entries).size > 1 { disputes += 1 }
        size += 1
      }

      if disputes > (best?.disputes else 3) {
        best = Stretch {
          by_a: Span { first, last: first + size - 1 },
          by_b: Span { first: b_first, last: b_first + size - 1 },
          disputes,
        }
      }
    }
  }

  best
}

test "the hint is the one that a search of every pair of balls finds" (
  bowled: [Runs; 24],
  slips: List<(Scorer, Place, Lost)>,
  changes: List<(Scorer, Place, Runs?)>,
) {
  agreed = bowled.map(runs => List.filled(1, Int(runs)))
  var pages = [agreed, agreed], records = List<Record>()
  for (scorer, at, lost) in slips.first_items(3) {
    for _ in 0..lost { pages[Int(scorer)].insert(at, [1]) }
  }

  for (scorer, at, runs) in changes.first_items(4) {
    edit entries = pages[Int(scorer)][at]
    if runs is some(scored) { entries.push(scored) } else { entries.clear() }
  }

  for scorer in Scorer.all {
    for at, entries in pages[Int(scorer)] {
      for runs in entries {
        records.push(entered(Id { scorer, number: records.size + 1 }, u32(at + 1), "{runs}"))
      }
    }
  }

  expect hint_for(records) == slow_hint(pages[0], pages[1])
}
