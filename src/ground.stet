// A simulated cricket ground: it hosts the nodes, gives each a disk, and joins them by the network.
// A and B are the scorers' devices, and the rest are scoreboards.
import random
import ./book { Ball, Book, Id, Record, Scorer, Shift }
import ./cricket { Delivery }
import ./log_text
import ./network { Address, Conditions, Network, Packet, name_of }
import ./node { Event, Message, Node, Output, undoing }

part ground_proofs

pub type NodeCount = Int where 2 <= it <= 26

pub data Setup {
  seed: u64 = 1,
  nodes: NodeCount = 3,
  conditions: Conditions = Conditions {},
  is_traced: Bool = false,
  patience: Int? = none,  // In place of the one that suits the conditions.
}

type Device {
  node: Node?,  // Its memory, which is none after a crash.
  disk: List<Record> = [],
  is_connected: Bool = true,
  is_about_to_crash: Bool = false,
}

pub data Counts {
  messages: Int = 0,
  lost: Int = 0,
  repeated: Int = 0,
  crashes: Int = 0,
  early_undos: Int = 0,  // Undos that reached a node before their target did.
}

pub type Down { pub readonly address: Address }

// One of the rules didn't hold, which means that the nodes have a bug.
pub data Violation { message: Text }

pub Violation is Shown {
  fn text(self) -> Text { "a rule was broken: {@message}" }
}

pub type Ground {
  devices: List<Device>,
  network: Network,
  rng: random.Rng,
  is_traced: Bool,
  pub readonly patience: Int,  // The most ticks that nodes may take to catch up.
  pub readonly counts: Counts,
}
  claim @devices.size >= 2
  claim every address, device in @devices { device.is_sound(address) }
  // Nothing leaves a scorer's device until it's on that device's disk.
  claim every device in @devices {
    every record in device.disk { author_has(@devices, record) }
  }
  claim every record: Record {
    if @network.carries(record) { author_has(@devices, record) }
  }
  // No disk ever loses a record.
  claim every method { keeps_disks(old @devices, @devices) }

// Its disk has one record for each identity, and a running node holds just what's on its disk.
spec fn Device.is_sound(self, address: Int) -> Bool {
  book.has_one_record_per_id(@disk)
    and if @node is some(running) {
      running.scorer == Scorer.all.get(address)
        and every record: Record { running.book.holds(record) == @disk.has(record) }
    } else {
      true
    }
}

spec fn author_has(devices: [Device], record: Record) -> Bool {
  devices.get(Int(record.id.scorer)) is some(author) and author.disk.has(record)
}

spec fn keeps_disks(before: [Device], after: [Device]) -> Bool {
  after.size == before.size and every address, device in before {
    every record in device.disk { after[address].disk.has(record) }
  }
}

spec fn is_safe_to_send(devices: [Device], message: Message) -> Bool {
  every record: Record {
    if message.carries(record) { author_has(devices, record) }
  }
}

pub fn scorer_at(address: Address) -> Scorer? { Scorer.all.get(address) }

pub fn Ground.new(setup: Setup) -> Ground {
  Ground {
    devices: List.filled_by(setup.nodes, at => Device { node: Node.start(scorer_at(at), []) }),
    network: Network.new(setup.conditions, random.stream(setup.seed, 0)),
    rng: random.stream(setup.seed, 1),
    is_traced: setup.is_traced,
    patience: setup.patience else setup.conditions.patience(),
    counts: Counts {},
  }
}

pub fn Ground.node_count(self) -> Int { @devices.size }
pub fn Ground.now(self) -> Int { @network.now }
pub fn Ground.is_up(self, address: Address) -> Bool { @devices[address].node is not none }
pub fn Ground.is_connected(self, address: Address) -> Bool { @devices[address].is_connected }

pub spec fn Ground.has_saved(self, address: Int, record: Record) -> Bool {
  @devices.get(address) is some(device) and device.disk.has(record)
}

// A node that's up, whether or not it has ever crashed, holds just what its device has saved.
pub fn Ground.book(self, address: Address) -> read Book {
  claim succeeds == @is_up(address)
  claim if succeeds {
    every record: Record { result.holds(record) == @has_saved(address, record) }
  }

  some(running) = @devices[address].node else fail Down { address }
  running.book
}

// The record is on the device's disk, under an identity that no device had before.
pub spec fn accepts(before: Ground, after: Ground, address: Int, record: Record) -> Bool {
  after.has_saved(address, record) and is_unused(before.devices, record.id)
}

spec fn is_unused(devices: [Device], id: Id) -> Bool {
  every device in devices {
    every record in device.disk { record.id != id }
  }
}

// The device is a scorer's, is running, and isn't set to crash.
pub spec fn Ground.can_write(self, address: Int) -> Bool {
  address < 2
    and @devices.get(address) is some(device)
    and device.node is not none
    and not device.is_about_to_crash
}

// It also holds the target, which is an entry, or a move that isn't being replaced.
pub spec fn Ground.can_undo(self, address: Int, target: Id, replacement: Delivery?) -> Bool {
  @can_write(address)
    and @devices.get(address) is some(device)
    and device.node is some(running)
    and running.book.records.get(target) is some(held)
    and node.is_undoable(held, replacement)
}

// Returns the new record's identity, once that's on the disk. If the device crashes first, this
// fails with Down, and the record may or may not have been saved.
pub fn Ground.record(edit self, address: Address, ball: Ball, delivery: Delivery) -> Id {
  claim if (old self).can_write(address) { succeeds }
  claim if succeeds {
    accepts(old self, self, address, Record { id: result, ball, action: :enter(delivery) })
  }

  @accept(address, :record(ball, delivery))
}

// Returns and fails as `record` does.
pub fn Ground.undo(edit self, address: Address, target: Id, replacement: Delivery?) -> Id {
  claim if (old self).can_undo(address, target, replacement) { succeeds }
  claim every held: Record {
    if succeeds and held.id == target and (old self).has_saved(address, held) {
      (old @devices).get(address)?.node is some(running)
        and accepts(old self, self, address, Record {
          id: result,
          ball: running.book.ball_of(held),
          action: undoing(target, replacement),
        })
    }
  }

  // The node undoes what it holds, which is what's on its disk.
  prove if @devices.get(address) is some(device) and device.node is some(running) {
    every held: Record {
      if held.id == target and @has_saved(address, held) {
        running.book.records.get(target) == held
      }
    }
  }

  @accept(address, :undo(target, replacement))
}

// Its node also has an entry to move.
pub spec fn Ground.can_move(self, address: Int, shift: Shift) -> Bool {
  @can_write(address)
    and @devices.get(address) is some(device)
    and device.node is some(running)
    and running.can_move(shift)
}

// The record is this move, as things stand on the device.
pub spec fn Ground.would_write(self, address: Int, shift: Shift, record: Record) -> Bool {
  @devices.get(address) is some(device)
    and device.node is some(running)
    and running.scorer == record.id.scorer
    and record.ball == shift.first
    and record.action is :move(move)
    and running.book.would_make(record.id.scorer, shift, move)
}

// Returns and fails as `record` does.
pub fn Ground.move(edit self, address: Address, shift: Shift) -> Id {
  claim if (old self).can_move(address, shift) { succeeds }
  claim if succeeds {
    any record: Record {
      record.id == result
        and accepts(old self, self, address, record)
        and (old self).would_write(address, shift, record)
    }
  }

  @accept(address, :move(shift))
}

fn Ground.accept(edit self, address: Address, event: Event) -> Id {
  proved require event is not :receive(_)

  claim if succeeds { is_unused(old @devices, result) }

  saved = @carry_out(address, event, sender: none)
  if not @is_up(address) { fail Down { address } }
  saved[0].id
}

pub fn Ground.set_connected(edit self, address: Address, is_connected: Bool) {
  @devices[address].is_connected = is_connected
  @trace(address, () => if is_connected { "connects" } else { "disconnects" })
}

pub fn Ground.crash(edit self, address: Address) {
  if not @is_up(address) { return }
  @devices[address].node = none
  @note_crash(address)
}

fn Ground.note_crash(edit self, address: Address) {
  @devices[address].is_about_to_crash = false
  @counts.crashes += 1
  @trace(address, () => "crashes")
}

// The node will crash partway through the next step in which it saves something.
pub fn Ground.crash_during_save(edit self, address: Address) {
  @devices[address].is_about_to_crash = true
}

// A node that's running is stopped first.
pub fn Ground.restart(edit self, address: Address) {
  claim @is_up(address)

  edit device = @devices[address]
  device.node = Node.start(scorer_at(address), device.disk)
  device.is_about_to_crash = false
  @trace(
    address,
    () => "restarts with {@devices[address].disk.size.with_noun("record", "records")}",
  )
}

pub fn Ground.tick(edit self) {
  for packet in take @network.tick() { @deliver(packet) }
  for address in 0..@devices.size {
    if not @is_up(address) { continue }
    _ = @carry_out(address, :tick, sender: none) catch _ { panic("a node refused a tick") }
  }
}

// The nodes that are up and connected all hold the same records.
pub spec fn Ground.is_settled(self) -> Bool {
  every one in @devices {
    every other in @devices {
      if one.is_connected
          and other.is_connected
          and one.node is some(ours)
          and other.node is some(theirs) {
        ours.book.records == theirs.book.records
      }
    }
  }
}

// Runs until the nodes that are up and connected hold the same records. The faults go on meanwhile.
pub fn Ground.settle(edit self) {
  claim succeeds == @is_settled()

  var waited = 0
  while @unsettled_pair() is some((one, other)) {
    if waited >= @patience {
      names = "{name_of(one)} and {name_of(other)}"
      fail Violation { message: "{names} still hold different records after {waited} ticks" }
    }

    // Comparing books is slow, and its answer stands until a node saves a record or crashes.
    changes = @saves_and_crashes()
    while waited < @patience and @saves_and_crashes() == changes {
      @tick()
      waited += 1
    }
  }
}

fn Ground.saves_and_crashes(self) -> Int {
  @devices.sum(device => device.disk.size) + @counts.crashes
}

// Finds two nodes that are up and connected, and hold different records.
fn Ground.unsettled_pair(self) -> (Address, Address)? {
  claim (result is none) == @is_settled()

  var first: (Address, read Book)? = none
  for address, device in @devices {
    invariant if first is some((first_address, book)) {
      first_address < address
        and @devices[first_address].is_connected
        and @devices[first_address].node is some(ours)
        and identical(ours.book, book)
    }

    invariant every earlier in @devices[..address] {
      if earlier.is_connected and earlier.node is some(theirs) {
        first is some((_, book)) and book.records == theirs.book.records
      }
    }

    some(running) = device.node else continue
    if not device.is_connected { continue }
    if first is some((first_address, book)) {
      if book.records != running.book.records { return (first_address, address) }
    } else {
      first = (address, running.book)
    }
  }

  none
}

fn Ground.deliver(edit self, take packet: Packet) {
  proved require is_safe_to_send(@devices, packet.message)

  Packet { from, to, message } = take packet
  if not @is_connected(to) or not @is_up(to) { return }
  @trace(to, () => "gets {message_text(message)} from {name_of(from)}")
  _ = @carry_out(to, :receive(message), sender: from) catch _ { panic("a node refused a message") }
}

// The node takes one step. Its device saves, and then sends, and a crash can come before or after
// any one of those operations. Returns the records that were saved.
fn Ground.carry_out(edit self, address: Address, event: Event, sender: Address?) -> List<Record> {
  proved require if event is :receive(message) { is_safe_to_send(@devices, message) }

  claim if succeeds and event is not :receive(_) {
    every record in result { is_unused(old @devices, record.id) }
  }

  claim if succeeds {
    every record in result { @has_saved(address, record) }
  }

  claim if event is :undo(target, replacement)
      and (old self).can_undo(address, target, replacement) {
    succeeds and @is_up(address)
  }

  claim if event is :undo(target, replacement) and succeeds and @is_up(address) {
    (old @devices).get(address)?.node is some(running)
      and running.book.records.get(target) is some(held)
      and result is [record]
      and record.ball == running.book.ball_of(held)
      and record.action == undoing(target, replacement)
  }

  claim if event is :move(shift) {
    (if (old self).can_move(address, shift) { succeeds and @is_up(address) })
      and if succeeds and @is_up(address) {
        result is [record] and (old self).would_write(address, shift, record)
      }
  }

  node_count = @devices.size
  edit device = @devices[address]
  edit running = device.node else fail Down { address }
  var output = running.step(event)
  prove if event is not :receive(_) {
    every record in output.saves {
      Int(record.id.scorer) == address and every earlier in device.disk { earlier.id != record.id }
    }
  }

  @counts.early_undos += output.saves.count(record => running.book.awaits_target_of(record))

  packets = packets_for(output, address, sender, node_count)
  operations = output.saves.size + packets.size
  is_crashing = device.is_about_to_crash and not output.saves.is_empty()
  finished = if is_crashing { @rng.between(0, operations) } else { operations }

  var saved = take output.saves
  saved.truncate(finished)
  device.disk.extend(saved)
  if is_crashing { device.node = none }

  for record in saved {
    @trace(address, () => "saves {log_text.record_text(record)}")
  }

  for packet in packets.first_items(finished - saved.size) { @send(packet) }
  if is_crashing { @note_crash(address) }
  saved
}

fn packets_for(output: Output, from: Address, sender: Address?, node_count: Int) -> List<Packet> {
  claim every packet in result {
    every record: Record {
      if packet.message.carries(record) { output.sends(record) }
    }
  }

  var packets = List<Packet>()
  match output.send {
    none => {}
    some(:reply(message)) => {
      packets.push(Packet { from, to: sender else panic("a reply to nobody"), message })
    }
    some(:to_all(message)) => for to in 0..node_count {
      if to != from { packets.push(Packet { from, to, message }) }
    }
  }

  packets
}

fn Ground.send(edit self, packet: Packet) {
  proved require is_safe_to_send(@devices, packet.message)

  claim identical(@devices, old @devices)

  if not @is_connected(packet.from) or not @is_connected(packet.to) { return }

  fate = @network.send(packet)
  @counts.messages += 1
  match fate {
    :lost => @counts.lost += 1
    :repeated => @counts.repeated += 1
    :sent => {}
  }

  @trace(packet.from, () => {
    note = if fate is :sent { "" } else { " ({fate.name})" }
    "sends {message_text(packet.message)} to {name_of(packet.to)}{note}"
  })
}

// The event is a closure, so that an untraced run doesn't pay for its text.
fn Ground.trace(self, address: Address, event: fn() -> Text) {
  if @is_traced { Console.print("[{@now()}] {name_of(address)} {event()}") }
}

fn message_text(message: Message) -> Text {
  match message {
    :records(records) => records.map(record => "{record.id}").join(" ")
    :summary(numbers) => "summary A{numbers.a} B{numbers.b}"
  }
}
