// Says what happened in a simulation.
import ./book { Book, Id }
import ./display
import ./scorecard { Scorecard }
import ./simulation { Outcome, Plan }

pub fn rows(plan: Plan, outcome: Outcome) -> List<Text> {
  counts = outcome.counts
  records = outcome.log.records
  undos = records.count((_, record) => record.target() is not none)
  moves = records.count((_, record) => record.action is :move(_))
  card = display.card_rows(Scorecard.of(outcome.log))
  corrections = outcome.final_corrections.with_noun("more record", "more records")
  score = display.score_text(outcome.final_card.total)

  var figures: List<Text> = [
    "Ticks: {outcome.ticks}, crashes: {counts.crashes}",
    "Messages: {counts.messages}, lost: {counts.lost}, repeated: {counts.repeated}",
    "Records: {records.size}, undos: {undos}, undone by both scorers: {undone_by_both(outcome.log)}",
  ]

  if plan.slips > 0 { figures.push("Moves: {moves}") }
  figures.push("Undos that reached a node before their target: {counts.early_undos}")
  figures
    + display.section("Card on every node at the close of play", card)
    + ["After {corrections}, every node shows {score}, which is what happened."]
}

fn undone_by_both(log: Book) -> Int {
  var by_a = Set<Id>(), by_b = Set<Id>()
  for id, record in log.records {
    target = record.target() else continue
    if id.scorer is :a { by_a.add(target) } else { by_b.add(target) }
  }

  by_a.intersection(by_b).size
}
