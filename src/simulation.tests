import ./network { Conditions }
import ./samples { a, delivery }

type FewOvers = u16 where 1 <= it <= 3
type FewNodes = Int where 2 <= it <= 4
type Loss = Int where 0 <= it <= 80
type Lag = Int where 1 <= it <= 40

// `run` itself fails if a record is lost, two cards differ or the last isn't what was bowled.
test "every node ends with the true score, whatever goes wrong" (
  seed: u64,
  overs: FewOvers,
  nodes: FewNodes,
  mistakes: Percent,
  crashes: Percent,
  dropouts: Percent,
  loss: Loss,
  repeat: Percent,
  max_delay: Lag,
) {
  setup = Setup { seed, nodes, conditions: Conditions { loss, repeat, max_delay } }
  card = run(Plan { overs, mistakes, crashes, dropouts }, setup).final_card
  expect card.total.legal_balls == Int(overs) * 6 and card.overs.size == overs
  expect not card.lines.any(line => line.is_disputed())
}

test "careful scorers need no corrections, even if their devices crash" {
  setup = Setup {
    seed: u64(each(0..5)),
    conditions: Conditions { loss: 30, repeat: 30, max_delay: 20 },
  }

  outcome = run(Plan { overs: 5, mistakes: 0, crashes: 20, dropouts: 10 }, setup)
  expect outcome.final_corrections == 0 and outcome.log.undone.is_empty()
}

test "a long bad match has all the cases that the rules are for" {
  setup = Setup { conditions: Conditions { loss: 30, repeat: 20, max_delay: 20 } }
  outcome = run(Plan { overs: 30, mistakes: 20, crashes: 5, dropouts: 5 }, setup)
  counts = outcome.counts
  expect counts.lost > 0 and counts.repeated > 0 and counts.crashes > 0 and counts.early_undos > 0
  expect outcome.log.records.count((_, record) => record.target() is not none)
    > outcome.log.undone.size
  expect Scorecard.of(outcome.log).lines.any(line => line.is_disputed())
}

// An over in which nothing went wrong, just before it's checked.
fn quiet_over() -> Simulation {
  var simulation = Simulation.new(Plan { overs: 1, mistakes: 0, crashes: 0, dropouts: 0 }, Setup {})
  simulation.play()
  simulation
}

fn verdict(take simulation: Simulation) -> Text {
  _ = simulation.finish() catch Violation(violation) { return violation.message }
  "no rule was broken"
}

test "a quiet over breaks no rule" { expect verdict(quiet_over()) == "no rule was broken" }

test "a correction whose target never arrives is reported, and not waited for forever" {
  var simulation = quiet_over()
  simulation.jobs[1].push(:correct(a(99), 1, due: 0))
  expect verdict(simulation) == "B never got a record that it has to correct"
}

test "a simulation notices when an accepted record is lost" {
  var simulation = quiet_over()
  simulation.ground = Ground.new(Setup {})
  expect verdict(simulation) == "A has lost A1"
}

test "a simulation notices when an accepted record's identity is given to another" {
  var simulation = quiet_over()
  simulation.ground = Ground.new(Setup {})
  _ = simulation.ground.record(0, 1, delivery("99"))
  expect verdict(simulation) == "A1 on A isn't what was accepted"
}

test "a simulation notices when an entry that it has to correct has become an undo" {
  var simulation = quiet_over()
  undo = simulation.ground.undo(0, a(1), none)
  simulation.jobs[1].push(:correct(undo, 1, due: 0))
  expect verdict(simulation) == "{undo} was accepted as an entry, but is an undo on B"
}

test "a simulation notices when the corrected card isn't what was bowled" {
  var simulation = quiet_over()
  simulation.bowled.push(delivery("4"))
  expect verdict(simulation) == "the corrected card isn't what was bowled"
}
