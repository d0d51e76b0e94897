import ./samples { a, b, delivery }
import ./scorecard { Scorecard }
import ./steps { Bad, Step, take_step }

// Lets the paper model see which records a device has saved.
pub fn disk_of(at: Ground, address: Address) -> [Record] { at.devices[address].disk }

fn Ground.ids(self, address: Address) -> List<Text> {
  @book(address).records.keys().map(id => "{id}").sorted()
}

test "a record reaches every node at the next tick" {
  var ground = Ground.new(Setup {})
  expect ground.record(0, 1, delivery("4")) == a(1)
  expect ground.ids(2).is_empty()
  ground.tick()
  expect ground.ids(each(0, 1, 2)) == ["A1"]
}

test "a scoreboard passes records between scorers who are never connected together" {
  var ground = Ground.new(Setup {})
  ground.set_connected(1, false)
  expect ground.record(0, 1, delivery("4")) == a(1)
  expect ground.record(1, 1, delivery("4")) == b(1)
  ground.settle()
  expect ground.ids(1) == ["B1"] and ground.ids(2) == ["A1"]

  ground.set_connected(0, false)
  ground.set_connected(1, true)
  ground.settle()
  expect ground.ids(0) == ["A1"] and ground.ids(1) == ["A1", "B1"]
}

test "a restarted node has what it saved, and catches up on the rest" {
  var ground = Ground.new(Setup {})
  _ = ground.record(0, 1, delivery("4"))
  ground.settle()
  ground.crash(1)
  expect ground.record(1, 2, delivery("1")) fails Down { .. }
  _ = ground.record(0, 2, delivery("1"))
  ground.settle()

  ground.restart(1)
  expect ground.ids(1) == ["A1"]
  ground.settle()
  expect ground.ids(1) == ["A1", "A2"]
}

test "a crash during a save can come before it or before any send, and never after a send alone" {
  var outcomes = Set<(Int, Int, Int)>()
  for seed in 0..40 {
    var ground = Ground.new(Setup { seed: u64(seed) })
    ground.crash_during_save(0)
    expect ground.record(0, 1, delivery("4")) fails Down { .. }
    ground.tick()
    ground.restart(0)
    outcomes.add((ground.ids(0).size, ground.ids(1).size, ground.ids(2).size))
  }

  expect outcomes.keys().sorted() == [(0, 0, 0), (1, 0, 0), (1, 1, 0), (1, 1, 1)]
}

test "a move that a crash interrupts shifts all of its entries on every node, or none" {
  var outcomes = Set<List<Ball>>()
  for seed in 0..20 {
    conditions = Conditions { loss: 30, repeat: 100, max_delay: 6 }
    var ground = Ground.new(Setup { seed: u64(seed), conditions })
    for ball in 1..=3 { _ = ground.record(1, u32(ball), delivery("1")) }
    ground.crash_during_save(1)
    expect ground.move(1, Shift { first: 2, last: 9, to: 3 }) fails Down { .. }
    ground.restart(1)
    ground.settle()
    for address in 0..3 {
      outcomes.add(ground.book(address).standing().map(entry => entry.ball))
    }
  }

  expect outcomes.keys().sorted() == [[1, 2, 3], [1, 3, 4]]
}

test "settling gives up on nodes that haven't caught up in time, and names two of them" {
  var ground = Ground.new(Setup { patience: 2 })
  ground.crash(0)
  ground.set_connected(2, false)
  _ = ground.record(1, 1, delivery("4"))
  ground.set_connected(2, true)
  expect ground.settle() fails Violation {
    message: "B and C still hold different records after 2 ticks",
  }

  expect ground.settle() succeeds  // The reply to C's summary was on its way.
}

test "whatever fails, no accepted record is lost or changed, and all nodes end with one card" (
  seed: u64,
  loss: Bad,
  repeat: Bad,
  steps: List<Step>,
) {
  var ground = Ground.new(Setup { seed, conditions: Conditions { loss, repeat, max_delay: 6 } })
  var accepted = List<Id>(), ever_seen = Map<Id, Record>()
  for step in steps {
    accepted += take_step(edit ground, step)
    for device in ground.devices {
      some(running) = device.node else continue
      expect running.book.records == Map.of(device.disk, record => (record.id, record))
      for id, record in running.book.records {
        expect ever_seen.get_or_insert(id, record) == record
      }
    }
  }

  for address in 0..3 {
    ground.restart(address)
    ground.set_connected(address, true)
  }

  ground.settle()
  expect Set.of(accepted).size == accepted.size
  for address in 0..3 {
    held = ground.book(address)
    expect accepted.all(id => held.records.has(id))
    expect ever_seen.all((id, record) => held.records.get(id) == record)
    expect Scorecard.of(held) == Scorecard.of(ground.book(0))
  }
}

test "settling stops at the first tick at which the nodes agree" (
  seed: u64,
  loss: Bad,
  steps: List<Step>,
) {
  var ground = Ground.new(Setup { seed, conditions: Conditions { loss, max_delay: 6 } })
  for step in steps { _ = take_step(edit ground, step) }

  var watched = copy ground
  ground.settle()
  while watched.unsettled_pair() is not none { watched.tick() }
  expect ground.now() == watched.now()
}

test "settling stops when the node that's behind crashes, even if it has saved nothing" {
  var ground = Ground.new(Setup { seed: u64(each(0..10)), nodes: 2 })
  ground.crash_during_save(1)
  _ = ground.record(0, 1, delivery("4"))
  ground.settle()
  expect ground.now() == 1 and not ground.is_up(1)
}
