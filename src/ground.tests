import ./display
import ./missing { Missing }
import ./samples { a, b, delivery }
import ./scorecard { Scorecard }

fn Ground.ids(self, address: Address) -> List<Text> {
  @book(address).records.keys().map(id => "{id}").sorted()
}

test "a record reaches every node at the next tick" {
  var ground = Ground.new(Setup {})
  expect ground.record(0, 1, delivery("4")) == a(1)
  expect ground.ids(2).is_empty()
  ground.tick()
  expect ground.ids(each(0, 1, 2)) == ["A1"]
}

test "a scoreboard passes records between scorers who are never connected together" {
  var ground = Ground.new(Setup {})
  ground.set_connected(1, false)
  expect ground.record(0, 1, delivery("4")) == a(1)
  expect ground.record(1, 1, delivery("4")) == b(1)
  ground.settle()
  expect ground.ids(1) == ["B1"] and ground.ids(2) == ["A1"]

  ground.set_connected(0, false)
  ground.set_connected(1, true)
  ground.settle()
  expect ground.ids(0) == ["A1"] and ground.ids(1) == ["A1", "B1"]
}

test "a restarted node has what it saved, and catches up on the rest" {
  var ground = Ground.new(Setup {})
  _ = ground.record(0, 1, delivery("4"))
  ground.settle()
  ground.crash(1)
  expect ground.record(1, 2, delivery("1")) fails Down { .. }
  _ = ground.record(0, 2, delivery("1"))
  ground.settle()

  ground.restart(1)
  expect ground.ids(1) == ["A1"]
  ground.settle()
  expect ground.ids(1) == ["A1", "A2"]
}

test "a crash during a save can come before it or before any send, and never after a send alone" {
  var outcomes = Set<(Int, Int, Int)>()
  for seed in 0..40 {
    var ground = Ground.new(Setup { seed: u64(seed) })
    ground.crash_during_save(0)
    expect ground.record(0, 1, delivery("4")) fails Down { .. }
    ground.tick()
    ground.restart(0)
    outcomes.add((ground.ids(0).size, ground.ids(1).size, ground.ids(2).size))
  }

  expect outcomes.keys().sorted() == [(0, 0, 0), (1, 0, 0), (1, 1, 0), (1, 1, 1)]
}

test "a move that a crash interrupts shifts all of its entries on every node, or none" {
  var outcomes = Set<List<Ball>>()
  for seed in 0..20 {
    conditions = Conditions { loss: 30, repeat: 100, max_delay: 6 }
    var ground = Ground.new(Setup { seed: u64(seed), conditions })
    for ball in 1..=3 { _ = ground.record(1, u32(ball), delivery("1")) }
    ground.crash_during_save(1)
    expect ground.move(1, Shift { first: 2, last: 9, to: 3 }) fails Down { .. }
    ground.restart(1)
    ground.settle()
    for address in 0..3 {
      outcomes.add(ground.book(address).standing().map(entry => entry.ball))
    }
  }

  expect outcomes.keys().sorted() == [[1, 2, 3], [1, 3, 4]]
}

test "settling gives up on nodes that haven't caught up in time, and names two of them" {
  var ground = Ground.new(Setup { patience: 2 })
  ground.crash(0)
  ground.set_connected(2, false)
  _ = ground.record(1, 1, delivery("4"))
  ground.set_connected(2, true)
  expect ground.settle() fails Violation {
    message: "B and C still hold different records after 2 ticks",
  }

  expect ground.settle() succeeds  // The reply to C's summary was on its way.
}

type Anyone = Int where 0 <= it < 3
type Writer = Int where 0 <= it < 2
type Few = u32 where 1 <= it <= 3
type Dozen = u32 where 1 <= it <= 12
type Bad = Int where 0 <= it <= 70

type Step =
  | record(Writer, ball: Few, runs: Few)
  | both_record(ball: Few, runs: Few)
  | undo(Writer, Scorer, number: Dozen, runs: Few?)
  | both_undo(Scorer, number: Few)
  | move(Writer, first: Few, size: Few, to: Few)
  | connect(Anyone, Bool)
  | crash(Anyone)
  | crash_during_save(Anyone)
  | restart(Anyone)
  | wait(ticks: Few)

// Takes a step, and returns the identities of the records that were accepted.
fn Ground.take_step(edit self, step: Step) -> List<Id> {
  match step {
    :record(who, ball, runs) => return [@record(who, ball, Delivery { runs })] catch _ { [] }
    :undo(who, scorer, number, runs) => {
      replacement = runs.map(scored => Delivery { runs: scored })
      return [@undo(who, Id { scorer, number }, replacement)] catch _ { [] }
    }
    :move(who, first, size, to) => if to != first {
      return [@move(who, Shift { first, last: first + size - 1, to })] catch _ { [] }
    }
    :both_record(ball, runs) => {
      return @take_step(:record(0, ball, runs)) + @take_step(:record(1, ball, runs))
    }
    :both_undo(scorer, number) => {
      return @take_step(:undo(0, scorer, number, none)) + @take_step(:undo(1, scorer, number, none))
    }
    :connect(who, is_connected) => @set_connected(who, is_connected)
    :crash(who) => @crash(who)
    :crash_during_save(who) => @crash_during_save(who)
    :restart(who) => @restart(who)
    :wait(ticks) => for _ in 0..ticks { @tick() }
  }

  []
}

test "whatever fails, no accepted record is lost or changed, and all nodes end with one card" (
  seed: u64,
  loss: Bad,
  repeat: Bad,
  steps: List<Step>,
) {
  var ground = Ground.new(Setup { seed, conditions: Conditions { loss, repeat, max_delay: 6 } })
  var accepted = List<Id>(), ever_seen = Map<Id, Record>()
  for step in steps {
    accepted += ground.take_step(step)
    for device in ground.devices {
      some(running) = device.node else continue
      expect running.book.records == Map.of(device.disk, record => (record.id, record))
      for id, record in running.book.records {
        expect ever_seen.get_or_insert(id, record) == record
      }
    }
  }

  for address in 0..3 {
    ground.restart(address)
    ground.set_connected(address, true)
  }

  ground.settle()
  expect Set.of(accepted).size == accepted.size
  for address in 0..3 {
    held = ground.book(address)
    expect accepted.all(id => held.records.has(id))
    expect ever_seen.all((id, record) => held.records.get(id) == record)
    expect Scorecard.of(held) == Scorecard.of(ground.book(0))
  }
}

test "settling stops at the first tick at which the nodes agree" (
  seed: u64,
  loss: Bad,
  steps: List<Step>,
) {
  var ground = Ground.new(Setup { seed, conditions: Conditions { loss, max_delay: 6 } })
  for step in steps { _ = ground.take_step(step) }

  var watched = copy ground
  ground.settle()
  while watched.unsettled_pair() is not none { watched.tick() }
  expect ground.now() == watched.now()
}

test "settling stops when the node that's behind crashes, even if it has saved nothing" {
  var ground = Ground.new(Setup { seed: u64(each(0..10)), nodes: 2 })
  ground.crash_during_save(1)
  _ = ground.record(0, 1, delivery("4"))
  ground.settle()
  expect ground.now() == 1 and not ground.is_up(1)
}

// A record as a scorer would write it on paper. A move lists each entry and its new ball.
data Note { ball: Int, runs: Int? = none, undoes: Id? = none, took: List<(Id, Int)> = [] }

type Paper = Map<Id, Note>

fn is_crossed_out(paper: Paper, id: Id) -> Bool { paper.any((_, note) => note.undoes == id) }

// Replays the moves that aren't crossed out, in the order that they were made.
fn paper_ball(paper: Paper, id: Id) -> Int {
  var ball = paper[id].ball
  for move in paper.keys().sorted_by(key => key.number) {
    for (taken, to) in paper[move].took {
      if taken == id and not is_crossed_out(paper, move) { ball = to }
    }
  }

  ball
}

fn paper_entries(paper: Paper) -> List<(Id, Int, Int)> {
  paper.filter_map((id, note) => {
    runs = try note.runs
    if is_crossed_out(paper, id) { none } else { (id, paper_ball(paper, id), runs) }
  })
}

// The notes for the records that are on a device's disk.
fn Ground.paper_on(self, address: Address, all: Paper) -> Paper {
  Map.of(@devices[address].disk, record => (record.id, all[record.id]))
}

// Returns what a step should write, or none if it's refused.
fn note_for(paper: Paper, step: Step) -> Note? {
  match step {
    :record(_, ball, runs) => Note { ball, runs: Int(runs) }
    :undo(_, scorer, number, runs) => {
      target = Id { scorer, number }
      note = try paper.get(target)
      if note.runs is none and (note.took.is_empty() or runs is not none) { return none }
      Note {
        ball: paper_ball(paper, target),
        runs: runs.map(scored => Int(scored)),
        undoes: target,
      }
    }
    :move(who, first, size, to) => {
      took = paper_entries(paper)
        .filter(((id, ball, _)) => Int(id.scorer) == who and first <= ball < first + size)
        .map(((id, ball, _)) => (id, ball + to - first))
      if took.is_empty() or to == first { none } else { Note { ball: first, took } }
    }
    else => none
  }
}

// Most of the steps are moves and undos, which generated lists would seldom pile on one entry.
fn busy_step(edit rng: random.Rng) -> Step {
  (who, anyone) = (rng.below(2), rng.below(3))
  [one, two, three] = List.filled_by(3, _ => u32(rng.between(1, 3))) else panic("three numbers")
  target = (Scorer.all[rng.below(2)], u32(rng.between(1, 12)))
  match rng.below(20) {
    0..=2 => :record(who, one, two)
    3..=8 => :move(who, one, two, three)
    9..=11 => :undo(who, target.0, target.1, none)
    12 => :undo(who, target.0, target.1, one)
    13 => :connect(anyone, one > 1)
    14 => :crash_during_save(anyone)
    15 | 16 => :restart(anyone)
    else => :wait(one)
  }
}

// After each step, `check` gets each running node's book, and a paper book of the same records.
fn play_beside_paper(
  seed: u64,
  loss: Bad,
  repeat: Bad,
  next_step: fn(edit random.Rng) -> Step,
  check: fn(Book, Paper),
) {
  var ground = Ground.new(Setup { seed, conditions: Conditions { loss, repeat, max_delay: 6 } })
  var rng = random.new(seed), all = Map<Id, Note>()
  for _ in 0..60 {
    step = next_step(edit rng)
    if step is :record(who, _, _) | :undo(who, _, _, _) | :move(who, _, _, _) {
      note = note_for(ground.paper_on(who, all), step)
      (was_up, saved) = (ground.is_up(who), ground.devices[who].disk.size)
      accepted = ground.take_step(step)
      if ground.is_up(who) or not was_up {
        expect accepted.is_empty() == (note is none or not was_up)
      }

      for record in ground.devices[who].disk[saved..] {
        all[record.id] = note else panic("a step that should be refused was saved")
        expect record.ball == all[record.id].ball
      }
    } else {
      _ = ground.take_step(step)
    }

    for address in 0..3 {
      if ground.is_up(address) { check(ground.book(address), ground.paper_on(address, all)) }
    }
  }
}

test "whatever fails, each node has each entry where a paper book of its records would" (
  seed: u64,
  loss: Bad,
  repeat: Bad,
) {
  play_beside_paper(seed, loss, repeat, busy_step, (held, paper) => {
    shown = held.standing().map(entry => { (entry.id, Int(entry.ball), Int(entry.delivery.runs)) })
    expected = paper_entries(paper)
    expect shown.size == expected.size and Set.of(shown) == Set.of(expected)
  })
}

// Has more replacements, so that several are left behind at once.
fn correcting_step(edit rng: random.Rng) -> Step {
  if rng.below(3) > 0 { return busy_step(edit rng) }
  :undo(rng.below(2), Scorer.all[rng.below(2)], u32(rng.between(1, 6)), 1)
}

fn paper_strays(paper: Paper) -> List<Text> {
  entries = paper_entries(paper).sorted_by(((id, ball, _)) => (ball, Int(id.scorer), id.number))
  entries.filter_map(((id, ball, _)) => {
    target = try paper[id].undoes
    was_taken = paper.any((move, note) => {
      not is_crossed_out(paper, move) and note.took.any(((taken, _)) => taken == id)
    })

    if was_taken or not paper.has(target) or paper_ball(paper, target) == ball { return none }
    "{id} is on ball {ball}, but replaces {target}, which is on ball {paper_ball(paper, target)}"
  })
}

test "whatever fails, each card ends with just the replacements that were left behind" (
  seed: u64,
  loss: Bad,
  repeat: Bad,
) {
  play_beside_paper(seed, loss, repeat, correcting_step, (held, paper) => {
    rows = display.card_rows(Scorecard.of(held))
    first = rows.find_where(row => row.contains("replaces")) else rows.size
    expect rows[first..] == paper_strays(paper)
  })
}

fn is_awaited(paper: Paper, scorer: Scorer, number: Int) -> Bool {
  numbers = paper.keys().filter(id => id.scorer == scorer).map(id => id.number)
  number >= 1 and not numbers.has(number) and numbers.any(later => later > number)
}

// Names a record that's awaited if it begins or ends a run of such records.
fn paper_waiting(paper: Paper) -> List<Text> {
  var names = ""
  for scorer in Scorer.all {
    for number in 1..(paper.keys().map(id => id.number).max() else 1) {
      if not is_awaited(paper, scorer, number) { continue }
      if not is_awaited(paper, scorer, number - 1) {
        names.add(", {scorer.letter}{number}")
      } else if not is_awaited(paper, scorer, number + 1) {
        names.add("-{scorer.letter}{number}")
      }
    }
  }

  if names.is_empty() { [] } else { ["Still waiting for {names.trim_prefix(", ")}"] }
}

test "whatever fails, each card follows its total with just the records that it knows it lacks" (
  seed: u64,
  loss: Bad,
  repeat: Bad,
) {
  play_beside_paper(seed, loss, repeat, correcting_step, (held, paper) => {
    rows = display.card_rows(Scorecard.of(held))
    total_at = rows.find_where(row => row.starts_with("Total")) else panic("no total")
    expected = paper_waiting(paper)
    expect rows.filter(row => row.contains("waiting")) == expected
    expect rows[total_at + 1..].first_items(expected.size) == expected
  })
}

test "whatever fails, the remarks on missing records and strays change no other row" (
  seed: u64,
  loss: Bad,
  repeat: Bad,
) {
  play_beside_paper(seed, loss, repeat, correcting_step, (held, _) => {
    card = Scorecard.of(held)
    plain = Scorecard { ..card, missing: Missing { a: [], b: [] }, strays: [] }
    rows = display.card_rows(card)
    expect rows.filter(row => not row.contains("waiting") and not row.contains("replaces"))
      == display.card_rows(plain)
  })
}
