// Puts a scorecard into words.
import unicode
import ./book { Book, Entry, Id, Scorer }
import ./folding { Run }
import ./missing { Missing }
import ./scorecard { Over, Score, Scorecard, Slot }
import ./spans { Span, gaps_in, spans_of }
import ./strays { Stray }
import ./stretch { Stretch }

// As in "17/2 in 1.3 overs": 17 runs for 2 wickets, after one over and three legal balls.
pub fn score_text(score: Score) -> Text {
  "{score.runs}/{score.wickets} in {score.whole_overs()}.{score.spare_balls()} overs"
}

pub fn section(title: Str, rows: [Text]) -> List<Text> { ["{title}:"] + rows.map(row => "  {row}") }

pub fn card_rows(card: Scorecard) -> List<Text> {
  claim every run in folding.runs_of(card.slots) {
    every row in run_rows(run) { result.has(row) }
  }

  var rows = over_rows(card) + ["Total: {score_text(card.total)}"]
  if waiting_text(card.missing) is some(row) { rows.push(row) }
  if stretch.out_of_step(card.slots) is some(found) { rows.push(hint_text(found)) }
  rows + queries(card.slots) + card.strays.map(stray_text)
}

fn waiting_text(lacking: Missing) -> Text? {
  names = Scorer.all.flat_map(scorer => lacking.by(scorer).map(gap => ids_text(scorer, gap)))
  if names.is_empty() { none } else { "Still waiting for {names.join(", ")}" }
}

fn ids_text(scorer: Scorer, numbers: Span) -> Text {
  (first, last) = (Id { scorer, number: numbers.first }, Id { scorer, number: numbers.last })
  if first == last { "{first}" } else { "{first}-{last}" }
}

fn hint_text(found: Stretch) -> Text {
  "Out of step: A's balls {found.by_a} match B's {found.by_b}"
}

fn stray_text(stray: Stray) -> Text {
  target = "{stray.target}, which is on ball {stray.target_ball}"
  "{stray.id} is on ball {stray.ball}, but replaces {target}"
}

fn over_rows(card: Scorecard) -> List<Text> {
  if card.overs.is_empty() { return [] }

  var rows: List<List<Text>> = [["Over", "Balls", "Runs", "Score", "Deliveries"]]
  for at, over in card.overs { rows.push(over_cells(at + 1, over)) }
  unicode.format_table(rows, [:right, :left, :right, :right]).lines().map(row => "{row}")
}

fn over_cells(number: Int, over: Over) -> List<Text> {
  balls = Span { first: over.slots[0].ball(), last: over.slots[over.slots.size - 1].ball() }
  marks = over.slots.map(mark).join(" ")
  ["{number}", "{balls}", "{over.score.runs}", "{over.so_far.runs}/{over.so_far.wickets}", marks]
}

fn mark(slot: Slot) -> Text {
  if slot.is_disputed() { "{slot.counted().notation()}?" } else { slot.counted().notation() }
}

// What the scorers should look into. A ball that one of them missed, or has struck out while the
// other hasn't, is a disagreement too, though it may only be a record that's still on its way.
fn queries(slots: [Slot]) -> List<Text> {
  claim every run in folding.runs_of(slots) {
    every row in run_rows(run) { result.has(row) }
  }

  var found = dispute_rows(folding.runs_of(slots))
  for scorer in Scorer.all {
    alone = slots.filter(slot => slot.entries.all(entry => entry.id.scorer == scorer))
    if not alone.is_empty() {
      found.push("Only {scorer.letter} has {balls_text(spans_of(balls_of(alone)))}")
    }
  }

  gaps = gaps_in(balls_of(slots))
  if not gaps.is_empty() { found.push("Nobody has {balls_text(gaps)}") }
  found
}

fn dispute_rows(runs: [Run]) -> List<Text> {
  claim every run in runs {
    every row in run_rows(run) { result.has(row) }
  }

  var rows = List<Text>()
  for run in runs { rows += run_rows(run) }

  rows
}

fn run_rows(run: Run) -> List<Text> {
  claim if run.is_folded() { result.has(folded_text(run)) }
  claim every slot in run.listed_singly() { result.has(dispute_text(slot)) }

  singles = run.listed_singly().map(dispute_text)
  if run.is_folded() { [folded_text(run)] + singles } else { singles }
}

fn folded_text(run: Run) -> Text {
  require run.is_folded()

  claim result.contains(version_text(run, :a)) and result.contains(version_text(run, :b))

  sides = "{version_text(run, :a)}, {version_text(run, :b)}"
  "Balls {run.balls()} are disputed: {sides} (counting A)"
}

fn version_text(run: Run, scorer: Scorer) -> Text {
  require run.is_folded()

  words = run.version_by(scorer).map(delivery => delivery.notation())
  "{scorer.letter} says {words.join(" ")}"
}

fn dispute_text(slot: Slot) -> Text {
  claim every entry in slot.entries { result.contains(side_text(entry)) }

  sides = slot.entries.map(side_text).join(", ")
  "Ball {slot.ball()} is disputed: {sides} (counting {slot.counted_entry().id})"
}

fn side_text(entry: Entry) -> Text { "{entry.id} says {entry.delivery.notation()}" }

// If two entries that stand for one ball differ, one row of the card gives them both. Either it
// quotes them, or it's a folded row that has each in that ball's place in its scorer's version.
pub fn both_entries_are_shown(log: Book, one: Entry, other: Entry) -> ProofOnly<Bool> {
  proved require log.stands(one) and log.stands(other)
  proved require one.ball == other.ball and one.delivery != other.delivery

  claim result

  card = Scorecard.of(log)
  rows = card_rows(card)
  (one_says, other_says) = (side_text(one), side_text(other))
  proof scorecard.has_a_slot(card.slots, one)
  proof scorecard.has_a_slot(card.slots, other)
  slot = card.slots.first_where(slot => slot.entries.has(one)) else return proof_only(false)
  runs = folding.runs_of(card.slots)
  proof folding.has_a_run(runs, slot)
  run = runs.first_where(run => run.slots.has(slot)) else return proof_only(false)
  own_rows = run_rows(run)
  prove every row in own_rows { rows.has(row) }
  if run.listed_singly().has(slot) {
    dispute = dispute_text(slot)
    prove rows.has(dispute)
    return proof_only(any row in rows { row.contains(one_says) and row.contains(other_says) })
  }

  (gives_one, gives_other) = (run.gives(one), run.gives(other))
  prove gives_one and gives_other
  (ours, theirs) = (version_text(run, :a), version_text(run, :b))
  folded = folded_text(run)
  prove rows.has(folded)
  proof_only(
    gives_one and gives_other and any row in rows { row.contains(ours) and row.contains(theirs) }
  )
}

fn balls_of(slots: [Slot]) -> List<Int> { slots.map(slot => Int(slot.ball())) }

fn balls_text(spans: [Span]) -> Text {
  noun = if spans is [only] and only.first == only.last { "ball" } else { "balls" }
  numbers = spans.map(span => "{span}").join(", ")
  "{noun} {numbers}"
}
