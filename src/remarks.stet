// The remarks under a card's total, which say what the scorers should look into.
part of display

fn remark_rows(card: Scorecard) -> List<Text> {
  claim every run in folding.runs_of(card.slots) {
    every row in run_rows(run) { result.has(row) }
  }

  var rows = waiting_rows(card.missing)
  rows += hint_rows(card.slots)
  rows += dispute_rows(folding.runs_of(card.slots))
  for scorer in Scorer.all { rows += one_scorer_rows(card.slots, scorer) }
  rows += nobody_rows(card.slots)
  rows + card.strays.map(stray_text)
}

fn waiting_rows(lacking: Missing) -> List<Text> {
  names = Scorer.all.flat_map(scorer => lacking.by(scorer).map(gap => ids_text(scorer, gap)))
  if names.is_empty() { [] } else { ["Still waiting for {names.join(", ")}"] }
}

fn ids_text(scorer: Scorer, numbers: Span) -> Text {
  (first, last) = (Id { scorer, number: numbers.first }, Id { scorer, number: numbers.last })
  if first == last { "{first}" } else { "{first}-{last}" }
}

fn hint_rows(slots: [Slot]) -> List<Text> {
  found = stretch.out_of_step(slots) else return []
  ["Out of step: A's balls {found.by_a} match B's {found.by_b}"]
}

fn dispute_rows(runs: [Run]) -> List<Text> {
  claim every run in runs {
    every row in run_rows(run) { result.has(row) }
  }

  var rows = List<Text>()
  for run in runs { rows += run_rows(run) }

  rows
}

fn run_rows(run: Run) -> List<Text> {
  claim if run.is_folded() { result.has(folded_text(run)) }
  claim every slot in run.listed_singly() { result.has(dispute_text(slot)) }

  singles = run.listed_singly().map(dispute_text)
  if run.is_folded() { [folded_text(run)] + singles } else { singles }
}

fn folded_text(run: Run) -> Text {
  require run.is_folded()

  claim result.contains(version_text(run, :a)) and result.contains(version_text(run, :b))

  sides = "{version_text(run, :a)}, {version_text(run, :b)}"
  "Balls {run.balls()} are disputed: {sides} (counting A)"
}

fn version_text(run: Run, scorer: Scorer) -> Text {
  require run.is_folded()

  words = run.version_by(scorer).map(delivery => delivery.notation())
  "{scorer.letter} says {words.join(" ")}"
}

fn dispute_text(slot: Slot) -> Text {
  claim every entry in slot.entries { result.contains(side_text(entry)) }

  sides = slot.entries.map(side_text).join(", ")
  "Ball {slot.ball()} is disputed: {sides} (counting {slot.counted_entry().id})"
}

fn side_text(entry: Entry) -> Text { "{entry.id} says {entry.delivery.notation()}" }

// A ball that one scorer missed, or has struck out while the other hasn't, is a disagreement too,
// though it may only be a record that's still on its way.
fn one_scorer_rows(slots: [Slot], scorer: Scorer) -> List<Text> {
  alone = slots.filter(slot => slot.entries.all(entry => entry.id.scorer == scorer))
  if alone.is_empty() { return [] }
  ["Only {scorer.letter} has {balls_text(spans_of(balls_of(alone)))}"]
}

fn nobody_rows(slots: [Slot]) -> List<Text> {
  gaps = gaps_in(balls_of(slots))
  if gaps.is_empty() { [] } else { ["Nobody has {balls_text(gaps)}"] }
}

fn balls_of(slots: [Slot]) -> List<Int> { slots.map(slot => Int(slot.ball())) }

fn balls_text(spans: [Span]) -> Text {
  noun = if spans is [only] and only.first == only.last { "ball" } else { "balls" }
  numbers = spans.map(span => "{span}").join(", ")
  "{noun} {numbers}"
}

fn stray_text(stray: Stray) -> Text {
  target = "{stray.target}, which is on ball {stray.target_ball}"
  "{stray.id} is on ball {stray.ball}, but replaces {target}"
}
