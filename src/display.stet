// Puts a scorecard into words: a row for each over, the total, and then the remarks.
import unicode
import ./book { Book, Entry, Id, Scorer }
import ./folding { Run }
import ./missing { Missing }
import ./scorecard { Over, Score, Scorecard, Slot }
import ./spans { Span, gaps_in, spans_of }
import ./strays { Stray }
import ./stretch

part remarks, display_proofs

// As in "17/2 in 1.3 overs": 17 runs for 2 wickets, after one over and three legal balls.
pub fn score_text(score: Score) -> Text {
  "{score.runs}/{score.wickets} in {score.whole_overs()}.{score.spare_balls()} overs"
}

pub fn section(title: Str, rows: [Text]) -> List<Text> { ["{title}:"] + rows.map(row => "  {row}") }

pub fn card_rows(card: Scorecard) -> List<Text> {
  claim every run in folding.runs_of(card.slots) {
    every row in run_rows(run) { result.has(row) }
  }

  over_rows(card) + ["Total: {score_text(card.total)}"] + remark_rows(card)
}

fn over_rows(card: Scorecard) -> List<Text> {
  if card.overs.is_empty() { return [] }

  var rows: List<List<Text>> = [["Over", "Balls", "Runs", "Score", "Deliveries"]]
  for at, over in card.overs { rows.push(over_cells(at + 1, over)) }
  unicode.format_table(rows, [:right, :left, :right, :right]).lines().map(row => "{row}")
}

fn over_cells(number: Int, over: Over) -> List<Text> {
  balls = Span { first: over.slots[0].ball(), last: over.slots[over.slots.size - 1].ball() }
  marks = over.slots.map(mark).join(" ")
  ["{number}", "{balls}", "{over.score.runs}", "{over.so_far.runs}/{over.so_far.wickets}", marks]
}

fn mark(slot: Slot) -> Text {
  if slot.is_disputed() { "{slot.counted().notation()}?" } else { slot.counted().notation() }
}
