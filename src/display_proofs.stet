// The proof that a card hides no disagreement. Nothing here runs.
part of display

// If two entries that stand for one ball differ, one row of the card gives them both. Either it
// quotes them, or it's a folded row that has each in that ball's place in its scorer's version.
pub fn both_entries_are_shown(log: Book, one: Entry, other: Entry) -> ProofOnly<Bool> {
  proved require log.stands(one) and log.stands(other)
  proved require one.ball == other.ball and one.delivery != other.delivery

  claim result

  card = Scorecard.of(log)
  rows = card_rows(card)
  (one_says, other_says) = (side_text(one), side_text(other))
  proof scorecard.has_a_slot(card.slots, one)
  proof scorecard.has_a_slot(card.slots, other)
  slot = card.slots.first_where(slot => slot.entries.has(one)) else return proof_only(false)
  runs = folding.runs_of(card.slots)
  proof folding.has_a_run(runs, slot)
  run = runs.first_where(run => run.slots.has(slot)) else return proof_only(false)
  own_rows = run_rows(run)
  prove every row in own_rows { rows.has(row) }
  if run.listed_singly().has(slot) {
    dispute = dispute_text(slot)
    prove rows.has(dispute)
    return proof_only(any row in rows { row.contains(one_says) and row.contains(other_says) })
  }

  (gives_one, gives_other) = (run.gives(one), run.gives(other))
  prove gives_one and gives_other
  (ours, theirs) = (version_text(run, :a), version_text(run, :b))
  folded = folded_text(run)
  prove rows.has(folded)
  proof_only(
    gives_one and gives_other and any row in rows { row.contains(ours) and row.contains(theirs) }
  )
}
