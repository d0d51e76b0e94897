import ./display { shown }
import ./paper { Paper, play_beside_paper }
import ./samples { a, b, undid }
import ./scorecard { Scorecard }
import ./steps { Bad, correcting_step }

test "a card only waits for records that come before a later one by the same scorer" {
  expect shown([undid(b(1), 1, a(7))]) == "Total: 0/0 in 0.0 overs"
  expect shown([undid(b(12), 1, a(7)), undid(b(10), 1, a(7)), undid(a(3), 1, b(1))])
    == "Total: 0/0 in 0.0 overs\nStill waiting for A1-A2, B1-B9, B11"
}

fn is_awaited(paper: Paper, scorer: Scorer, number: Int) -> Bool {
  numbers = paper.keys().filter(id => id.scorer == scorer).map(id => id.number)
  number >= 1 and not numbers.has(number) and numbers.any(later => later > number)
}

// Names a record that's awaited if it begins or ends a run of such records.
fn paper_waiting(paper: Paper) -> List<Text> {
  var names = ""
  for scorer in Scorer.all {
    for number in 1..(paper.keys().map(id => id.number).max() else 1) {
      if not is_awaited(paper, scorer, number) { continue }
      if not is_awaited(paper, scorer, number - 1) {
        names.add(", {scorer.letter}{number}")
      } else if not is_awaited(paper, scorer, number + 1) {
        names.add("-{scorer.letter}{number}")
      }
    }
  }

  if names.is_empty() { [] } else { ["Still waiting for {names.trim_prefix(", ")}"] }
}

test "whatever fails, each card follows its total with just the records that it knows it lacks" (
  seed: u64,
  loss: Bad,
  repeat: Bad,
) {
  play_beside_paper(seed, loss, repeat, correcting_step, (held, paper) => {
    rows = display.card_rows(Scorecard.of(held))
    total_at = rows.find_where(row => row.starts_with("Total")) else panic("no total")
    expected = paper_waiting(paper)
    expect rows.filter(row => row.contains("waiting")) == expected
    expect rows[total_at + 1..].first_items(expected.size) == expected
  })
}
