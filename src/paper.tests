// A slow model of a node's book, as scorers would keep it on paper. It works out where entries sit
// and which steps are refused by itself, and must never ask the code that it checks.
import random
import ./book { Book, Id, Record }
import ./ground { Ground, Setup, disk_of }
import ./network { Conditions }
import ./steps { Bad, Step, take_step }

// A record as a scorer would write it on paper. A move lists each entry and its new ball.
pub data Note { ball: Int, runs: Int? = none, undoes: Id? = none, took: List<(Id, Int)> = [] }

pub type Paper = Map<Id, Note>

pub fn is_crossed_out(paper: Paper, id: Id) -> Bool { paper.any((_, note) => note.undoes == id) }

// Replays the moves that aren't crossed out, in the order that they were made.
pub fn paper_ball(paper: Paper, id: Id) -> Int {
  var ball = paper[id].ball
  for move in paper.keys().sorted_by(key => key.number) {
    for (taken, to) in paper[move].took {
      if taken == id and not is_crossed_out(paper, move) { ball = to }
    }
  }

  ball
}

pub fn paper_entries(paper: Paper) -> List<(Id, Int, Int)> {
  paper.filter_map((id, note) => {
    runs = try note.runs
    if is_crossed_out(paper, id) { none } else { (id, paper_ball(paper, id), runs) }
  })
}

// The notes for the records that are on a device's disk.
fn paper_of(disk: [Record], all: Paper) -> Paper {
  Map.of(disk, record => (record.id, all[record.id]))
}

// Returns what a step should write, or none if it's refused.
fn note_for(paper: Paper, step: Step) -> Note? {
  match step {
    :record(_, ball, runs) => Note { ball, runs: Int(runs) }
    :undo(_, scorer, number, runs) => {
      target = Id { scorer, number }
      note = try paper.get(target)
      if note.runs is none and (note.took.is_empty() or runs is not none) { return none }
      Note {
        ball: paper_ball(paper, target),
        runs: runs.map(scored => Int(scored)),
        undoes: target,
      }
    }
    :move(who, first, size, to) => {
      took = paper_entries(paper)
        .filter(((id, ball, _)) => Int(id.scorer) == who and first <= ball < first + size)
        .map(((id, ball, _)) => (id, ball + to - first))
      if took.is_empty() or to == first { none } else { Note { ball: first, took } }
    }
    else => none
  }
}

// After each step, `check` gets each running node's book, and a paper book of the same records.
pub fn play_beside_paper(
  seed: u64,
  loss: Bad,
  repeat: Bad,
  next_step: fn(edit random.Rng) -> Step,
  check: fn(Book, Paper),
) {
  var ground = Ground.new(Setup { seed, conditions: Conditions { loss, repeat, max_delay: 6 } })
  var rng = random.new(seed), all = Map<Id, Note>()
  for _ in 0..60 {
    step = next_step(edit rng)
    if step is :record(who, _, _) | :undo(who, _, _, _) | :move(who, _, _, _) {
      note = note_for(paper_of(disk_of(ground, who), all), step)
      (was_up, saved) = (ground.is_up(who), disk_of(ground, who).size)
      accepted = take_step(edit ground, step)
      if ground.is_up(who) or not was_up {
        expect accepted.is_empty() == (note is none or not was_up)
      }

      for record in disk_of(ground, who)[saved..] {
        all[record.id] = note else panic("a step that should be refused was saved")
        expect record.ball == all[record.id].ball
      }
    } else {
      _ = take_step(edit ground, step)
    }

    for address in 0..3 {
      if ground.is_up(address) {
        check(ground.book(address), paper_of(disk_of(ground, address), all))
      }
    }
  }
}
