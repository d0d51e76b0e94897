// What generated tests can do at a ground of three nodes. The numbers are few, so that steps meet.
import random
import ./book { Id, Scorer, Shift }
import ./cricket { Delivery }
import ./ground { Ground }

pub type Anyone = Int where 0 <= it < 3
pub type Writer = Int where 0 <= it < 2
pub type Few = u32 where 1 <= it <= 3
pub type Dozen = u32 where 1 <= it <= 12
pub type Bad = Int where 0 <= it <= 70

pub type Step =
  | record(Writer, ball: Few, runs: Few)
  | both_record(ball: Few, runs: Few)
  | undo(Writer, Scorer, number: Dozen, runs: Few?)
  | both_undo(Scorer, number: Few)
  | move(Writer, first: Few, size: Few, to: Few)
  | connect(Anyone, Bool)
  | crash(Anyone)
  | crash_during_save(Anyone)
  | restart(Anyone)
  | wait(ticks: Few)

// Takes a step, and returns the identities of the records that were accepted.
pub fn take_step(edit at: Ground, step: Step) -> List<Id> {
  match step {
    :record(who, ball, runs) => return [at.record(who, ball, Delivery { runs })] catch _ { [] }
    :undo(who, scorer, number, runs) => {
      replacement = runs.map(scored => Delivery { runs: scored })
      return [at.undo(who, Id { scorer, number }, replacement)] catch _ { [] }
    }
    :move(who, first, size, to) => if to != first {
      return [at.move(who, Shift { first, last: first + size - 1, to })] catch _ { [] }
    }
    :both_record(ball, runs) => {
      return take_step(edit at, :record(0, ball, runs)) + take_step(edit at, :record(1, ball, runs))
    }
    :both_undo(scorer, number) => {
      return take_step(edit at, :undo(0, scorer, number, none))
        + take_step(edit at, :undo(1, scorer, number, none))
    }
    :connect(who, is_connected) => at.set_connected(who, is_connected)
    :crash(who) => at.crash(who)
    :crash_during_save(who) => at.crash_during_save(who)
    :restart(who) => at.restart(who)
    :wait(ticks) => for _ in 0..ticks { at.tick() }
  }

  []
}

// Most of the steps are moves and undos, which generated lists would seldom pile on one entry.
pub fn busy_step(edit rng: random.Rng) -> Step {
  (who, anyone) = (rng.below(2), rng.below(3))
  [one, two, three] = List.filled_by(3, _ => u32(rng.between(1, 3))) else panic("three numbers")
  target = (Scorer.all[rng.below(2)], u32(rng.between(1, 12)))
  match rng.below(20) {
    0..=2 => :record(who, one, two)
    3..=8 => :move(who, one, two, three)
    9..=11 => :undo(who, target.0, target.1, none)
    12 => :undo(who, target.0, target.1, one)
    13 => :connect(anyone, one > 1)
    14 => :crash_during_save(anyone)
    15 | 16 => :restart(anyone)
    else => :wait(one)
  }
}

// Has more replacements, so that several are left behind at once.
pub fn correcting_step(edit rng: random.Rng) -> Step {
  if rng.below(3) > 0 { return busy_step(edit rng) }
  :undo(rng.below(2), Scorer.all[rng.below(2)], u32(rng.between(1, 6)), 1)
}
