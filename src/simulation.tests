import ./network { Conditions }
import ./samples { a, delivery }
import ./book { Shift }

type FewOvers = u16 where 1 <= it <= 3
type FewNodes = Int where 2 <= it <= 4
type Loss = Int where 0 <= it <= 80
type Lag = Int where 1 <= it <= 40

// `run` itself fails if a record is lost, two cards differ or the last isn't what was bowled.
test "every node ends with the true score, whatever goes wrong" (
  seed: u64,
  overs: FewOvers,
  nodes: FewNodes,
  mistakes: Percent,
  crashes: Percent,
  dropouts: Percent,
  slips: Percent,
  loss: Loss,
  repeat: Percent,
  max_delay: Lag,
) {
  setup = Setup { seed, nodes, conditions: Conditions { loss, repeat, max_delay } }
  card = run(Plan { overs, mistakes, crashes, dropouts, slips }, setup).final_card
  expect card.total.legal_balls == Int(overs) * 6 and card.overs.size == overs
  expect not card.slots.any(slot => slot.is_disputed())
}

test "careful scorers need no corrections, even if their devices crash" {
  setup = Setup {
    seed: u64(each(0..5)),
    conditions: Conditions { loss: 30, repeat: 30, max_delay: 20 },
  }

  outcome = run(Plan { overs: 5, mistakes: 0, crashes: 20, dropouts: 10 }, setup)
  expect outcome.final_corrections == 0 and outcome.log.undone.is_empty()
}

test "a long bad match has all the cases that the rules are for" {
  setup = Setup { conditions: Conditions { loss: 30, repeat: 20, max_delay: 20 } }
  outcome = run(Plan { overs: 30, mistakes: 20, crashes: 5, dropouts: 5 }, setup)
  counts = outcome.counts
  expect counts.lost > 0 and counts.repeated > 0 and counts.crashes > 0 and counts.early_undos > 0
  expect outcome.log.records.count((_, record) => record.target() is not none)
    > outcome.log.undone.size
  expect Scorecard.of(outcome.log).slots.any(slot => slot.is_disputed())
}

test "scorers who only lose count mend it by moves alone, even if their devices crash" {
  setup = Setup {
    seed: u64(each(0..5)),
    conditions: Conditions { loss: 30, repeat: 30, max_delay: 20 },
  }

  plan = Plan { overs: 5, mistakes: 0, crashes: each(0, 50), dropouts: 10, slips: each(20, 100) }
  outcome = run(plan, setup)
  expect outcome.final_corrections == 0 and outcome.log.undone.is_empty()
  expect outcome.log.records.any((_, record) => record.action is :move(_))
}

test "a long match with slips has moves each way, of many entries, and some that a crash hid" {
  plan = Plan { overs: 40, mistakes: 20, crashes: 50, dropouts: 5, slips: 20 }
  var simulation = Simulation.new(plan, Setup { conditions: Conditions { loss: 30, max_delay: 9 } })
  simulation.play()
  log = simulation.finish().log
  moves = log.records.filter_map((_, record) => {
    if record.action is :move(move) { move } else { none }
  })

  expect moves.any(move => move.shift.to > move.shift.first and move.landings.size > 5)
  expect moves.any(move => move.shift.to < move.shift.first and move.landings.size > 5)
  expect moves.size > simulation.accepted.count(record => record.action is :move(_))
  expect log.records.any((id, record) => log.undone.has(id) and log.ball_of(record) != record.ball)
}

// An over in which nothing went wrong, just before it's checked.
fn quiet_over() -> Simulation {
  var simulation = Simulation.new(Plan { overs: 1, mistakes: 0, crashes: 0, dropouts: 0 }, Setup {})
  simulation.play()
  simulation
}

fn verdict(take simulation: Simulation) -> Text {
  _ = simulation.finish() catch Violation(violation) { return violation.message }
  "no rule was broken"
}

test "a quiet over breaks no rule" { expect verdict(quiet_over()) == "no rule was broken" }

test "a correction whose target never arrives is reported, and not waited for forever" {
  var simulation = quiet_over()
  simulation.jobs[1].push(:correct(a(99), 1, due: 0))
  expect verdict(simulation) == "B never got a record that it has to correct"
}

test "a simulation notices when an accepted record is lost" {
  var simulation = quiet_over()
  simulation.ground = Ground.new(Setup {})
  expect verdict(simulation) == "A has lost A1"
}

test "a simulation notices when an accepted record's identity is given to another" {
  var simulation = quiet_over()
  simulation.ground = Ground.new(Setup {})
  _ = simulation.ground.record(0, 1, delivery("99"))
  expect verdict(simulation) == "A1 on A isn't what was accepted"
}

test "a simulation notices when an entry that it has to correct has become an undo" {
  var simulation = quiet_over()
  undo = simulation.ground.undo(0, a(1), none)
  simulation.jobs[1].push(:correct(undo, 1, due: 0))
  expect verdict(simulation) == "{undo} was accepted as an entry, but is an undo on B"
}

test "a simulation notices when the corrected card isn't what was bowled" {
  var simulation = quiet_over()
  simulation.bowled.push(delivery("4"))
  expect verdict(simulation) == "the corrected card isn't what was bowled"
}

test "a simulation notices when an entry that it has to correct has become a move" {
  var simulation = quiet_over()
  move = simulation.ground.move(0, Shift { first: 1, last: 1, to: 2 })
  for _ in 0..10 { simulation.jobs[1].push(:correct(move, 1, due: 0)) }
  expect verdict(simulation) == "{move} was accepted as an entry, but is a move on B"
}

test "a simulation notices a misplaced entry, though the last corrections would replace it" {
  var simulation = quiet_over()
  _ = simulation.ground.move(0, Shift { first: 1, last: 1, to: 2 })
  expect verdict(simulation) == "A1 is about ball 1, but sits on ball 2"
}
