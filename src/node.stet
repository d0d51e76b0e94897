// The rules that each node follows. A node is a scorer's device, or a scoreboard that only listens.
// It has no disk or network of its own: each step returns an Output for its host to carry out.
import ./book { Action, Ball, Book, Id, Record, Scorer, Shift }
import ./cricket { Delivery }
import ./moving
import ./scorecard { Scorecard }

part node_proofs

// A record number for each scorer.
pub data Numbers { a: Int = 0, b: Int = 0 } where a >= 0, b >= 0

pub fn Numbers.get(self, scorer: Scorer) -> Int {
  match scorer {
    :a => @a
    :b => @b
  }
}

fn Numbers.raise_to(edit self, id: Id) {
  match id.scorer {
    :a => @a = max(@a, id.number)
    :b => @b = max(@b, id.number)
  }
}

pub type Message =
  | records(List<Record>)
  | summary(Numbers)  // "I hold every record up to these. Send me whatever you have beyond them."

pub spec fn Message.carries(self, record: Record) -> Bool {
  self is :records(records) and records.has(record)
}

pub type Send = to_all(Message) | reply(Message)

pub const ticks_between_summaries = 5

// The host has to finish saving before it sends. Otherwise a scorer's device could crash, forget a
// record that others hold, and give its identity to another.
pub data Output { saves: List<Record> = [], send: Send? = none }

pub spec fn Output.sends(self, record: Record) -> Bool {
  @send is some(:to_all(message) | :reply(message)) and message.carries(record)
}

// What an undo took out, as far as this node knows.
pub type Undone = entry | move | not_arrived

pub type Refusal =
  | not_a_scorer
  | not_held(Id)
  | undo_is_final(Id, Undone)
  | cannot_replace_move(Id)
  | nothing_to_move

pub type Node {
  pub readonly scorer: Scorer?,
  pub readonly book: Book,
  highest: Numbers,
  unbroken: Numbers,  // How far each scorer's records run with none missing.
  pub readonly ticks_to_summary: Size,
}
  claim is_summary_of(@book, @unbroken)
  claim @ticks_to_summary < 5
  claim every method { @scorer == old @scorer }
  // Only a tick moves the next summary, so no amount of other work can put it off.
  claim every method except [tick, step] { @ticks_to_summary == old @ticks_to_summary }
  claim every id, _ in @book.records { id.number <= @highest.get(id.scorer) }

pub spec fn holds_up_to(book: Book, numbers: Numbers) -> Bool {
  every id: Id { id.number > numbers.get(id.scorer) or book.records.has(id) }
}

// Each number is the last before the first record that's missing, so a summary neither hides a
// record that the book lacks nor asks again for the whole log.
pub spec fn is_summary_of(book: Book, numbers: Numbers) -> Bool {
  holds_up_to(book, numbers) and every id: Id {
    id.number != numbers.get(id.scorer) + 1 or not book.records.has(id)
  }
}

// Starts a node from the records on its disk, which are all that a crash leaves it.
pub fn Node.start(scorer: Scorer?, saved: [Record]) -> Node {
  claim every record in saved { result.book.records.has(record.id) }
  claim every _, record in result.book.records { saved.has(record) }
  claim if book.has_one_record_per_id(saved) {
    every record in saved { result.book.holds(record) }
  }

  claim result.scorer == scorer and result.ticks_to_summary == 0

  var node = Node {
    scorer,
    book: Book.new(),
    highest: Numbers {},
    unbroken: Numbers {},
    ticks_to_summary: 0,
  }

  for record in saved { _ = node.keep(record) }
  node
}

// Returns whether the record is new to this node.
fn Node.keep(edit self, record: Record) -> Bool {
  claim result == not (old @book).records.has(record.id)
  claim every id: Id {
    @book.records.get(id)
      == if result and id == record.id { record } else { (old @book).records.get(id) }
  }

  @highest.raise_to(record.id)
  is_new = @book.add(record)

  // The record may have filled a gap.
  scorer = record.id.scorer
  loop {
    invariant every other: Scorer {
      other == scorer or @unbroken.get(other) == (old @unbroken).get(other)
    }

    next = Id { scorer, number: @unbroken.get(scorer) + 1 }
    if not @book.records.has(next) { return is_new }
    @unbroken.raise_to(next)
  }
}

// No record was dropped or changed, and the ones that were gained are just those to be saved.
pub spec fn grows_by(before: Book, after: Book, saves: [Record]) -> Bool {
  (every id, record in before.records { after.records.get(id) == record })
    and (every id, record in after.records { before.records.has(id) or saves.has(record) })
    and (every record in saves {
      not before.records.has(record.id) and after.records.get(record.id) == record
    })
}

// One record was written, under an identity that this node had never seen, to be saved and shared.
pub spec fn writes(before: Node, after: Node, output: Output, ball: Ball, action: Action) -> Bool {
  output.saves is [record]
    and record.id.scorer == before.scorer
    and record.ball == ball
    and record.action == action
    and grows_by(before.book, after.book, output.saves)
    and output.send is some(:to_all(:records(sent)))
    and sent == output.saves
}

fn Node.write(edit self, ball: Ball, action: Action) -> Output {
  claim if old @scorer is none {
    fails and identical(self, old self)
  } else {
    succeeds and writes(old self, self, result, ball, action)
  }

  scorer = @scorer else fail Refusal.not_a_scorer
  record = Record { id: Id { scorer, number: @highest.get(scorer) + 1 }, ball, action }
  _ = @keep(record)
  Output { saves: [record], send: :to_all(:records([record])) }
}

pub fn Node.record(edit self, ball: Ball, delivery: Delivery) -> Output {
  claim fails == (old @scorer is none)
  claim if succeeds {
    writes(old self, self, result, ball, :enter(delivery))
  } else {
    identical(self, old self)
  }

  @write(ball, :enter(delivery))
}

pub spec fn undoing(target: Id, replacement: Delivery?) -> Action {
  if replacement is some(delivery) { :replace(target, delivery) } else { :undo(target) }
}

// An entry can be undone or replaced, a move can only be undone, and an undo is final.
pub spec fn is_undoable(record: Record, replacement: Delivery?) -> Bool {
  record.action is :enter(_) | :replace(_, _) or (record.action is :move(_) and replacement is none)
}

pub spec fn Node.can_undo(self, target: Id, replacement: Delivery?) -> Bool {
  @scorer is not none and @book.records.get(target) is some(held) and is_undoable(held, replacement)
}

// A scorer may undo either scorer's entry or move, even one that's undone already. But it has to be
// on this device, or a mistyped identity would lie in wait for a record that hasn't been written.
pub fn Node.undo(edit self, target: Id, replacement: Delivery?) -> Output {
  claim succeeds == (old self).can_undo(target, replacement)
  claim if fails { identical(self, old self) }
  claim if succeeds and (old @book).records.get(target) is some(held) {
    writes(old self, self, result, (old @book).ball_of(held), undoing(target, replacement))
  }

  if @scorer is none { fail Refusal.not_a_scorer }
  record = @book.records.get(target) else fail Refusal.not_held(target)
  if record.action is :undo(undone) { fail Refusal.undo_is_final(target, @kind_of(undone)) }
  if record.action is :move(_) and replacement is not none {
    fail Refusal.cannot_replace_move(target)
  }

  @write(
    @book.ball_of(record),
    if replacement is some(delivery) { :replace(target, delivery) } else { :undo(target) },
  )
}

fn Node.kind_of(self, undone: Id) -> Undone {
  record = @book.records.get(undone) else return :not_arrived
  if record.action is :move(_) { :move } else { :entry }
}

// A move was written as things stood on this node, to be saved and shared.
pub spec fn writes_move(before: Node, after: Node, output: Output, shift: Shift) -> Bool {
  output.saves is [record]
    and record.action is :move(move)
    and before.book.would_make(record.id.scorer, shift, move)
    and writes(before, after, output, shift.first, record.action)
}

pub spec fn Node.can_move(self, shift: Shift) -> Bool {
  @scorer is some(scorer) and any id: Id { @book.would_take(scorer, shift, id) }
}

pub fn Node.move(edit self, shift: Shift) -> Output {
  claim succeeds == (old self).can_move(shift)
  claim if succeeds {
    writes_move(old self, self, result, shift)
  } else {
    identical(self, old self)
  }

  claim if succeeds and result.saves is [record] and not (old @book).is_undone(record.id) {
    moving.shifts(old @book, @book, record.id.scorer, shift)
  }

  scorer = @scorer else fail Refusal.not_a_scorer
  move = @book.move_of(scorer, shift) else fail Refusal.nothing_to_move
  spec before = @book
  output = @write(shift.first, :move(move))
  prove if not before.is_undone(output.saves[0].id) {
    moving.shifts(before, @book, scorer, shift)
  } by {
    moving.a_new_move_shifts(before, @book, output.saves[0], shift)
  }

  output
}

// Nobody acknowledges or resends. Instead each node asks for what it lacks, as soon as it starts
// and regularly after that, which repairs a lost message, a disconnection and a crash in the same
// way.
pub fn Node.tick(edit self) -> Output {
  claim ticks(old self, self, result)

  is_due = @ticks_to_summary == 0
  @ticks_to_summary = if is_due { ticks_between_summaries - 1 } else { @ticks_to_summary - 1 }
  if is_due { Output { send: :to_all(:summary(@unbroken)) } } else { Output {} }
}

// A tick changes no record, and either sends a summary or brings the next one nearer.
pub spec fn ticks(before: Node, after: Node, output: Output) -> Bool {
  identical(after.book, before.book)
    and output.saves.is_empty()
    and if before.ticks_to_summary == 0 {
      asks(after.book, output) and after.ticks_to_summary == 4
    } else {
      output.send is none and after.ticks_to_summary == before.ticks_to_summary - 1
    }
}

pub spec fn asks(book: Book, output: Output) -> Bool {
  output.send is some(:to_all(:summary(numbers))) and is_summary_of(book, numbers)
}

pub fn Node.receive(edit self, message: Message) -> Output {
  claim grows_by(old @book, @book, result.saves)
  claim handles(@book, message, result)
  claim result.send is not some(:to_all(_))

  match message {
    :records(records) => Output { saves: @keep_all(records) }
    :summary(theirs) => {
      wanted = @beyond(theirs, :a) + @beyond(theirs, :b)
      if wanted.is_empty() { Output {} } else { Output { send: :reply(:records(wanted)) } }
    }
  }
}

// The book now has the records that came, or the reply has just those that the summary asked for.
pub spec fn handles(book: Book, message: Message, output: Output) -> Bool {
  match message {
    :records(records) => (every record in records { book.records.has(record.id) })
      and (every record in output.saves { records.has(record) })
      and output.send is none
    :summary(theirs) => output.saves.is_empty() and every record: Record {
      replies_with(output, record) == is_beyond(book, theirs, record)
    }
  }
}

pub spec fn replies_with(output: Output, record: Record) -> Bool {
  output.send is some(:reply(:records(records))) and records.has(record)
}

pub spec fn is_beyond(book: Book, numbers: Numbers, record: Record) -> Bool {
  book.records.get(record.id) == record and record.id.number > numbers.get(record.id.scorer)
}

fn Node.beyond(self, theirs: Numbers, scorer: Scorer) -> List<Record> {
  claim every record: Record {
    result.has(record) == (record.id.scorer == scorer and is_beyond(@book, theirs, record))
  }

  var found = List<Record>()
  for before in theirs.get(scorer)..@highest.get(scorer) {
    invariant every record: Record {
      found.has(record)
        == (record.id.scorer == scorer
          and is_beyond(@book, theirs, record)
          and record.id.number <= before)
    }

    if @book.records.get(Id { scorer, number: before + 1 }) is some(record) { found.push(record) }
  }

  found
}

// Returns the records that are new to this node.
fn Node.keep_all(edit self, records: [Record]) -> List<Record> {
  claim grows_by(old @book, @book, result)
  claim every record in records { @book.records.has(record.id) }
  claim every record in result { records.has(record) }

  var gained = List<Record>()
  for record in records {
    if @keep(record) { gained.push(record) }
  }

  gained
}

// Everything that can happen to a running node.
pub type Event =
  | record(Ball, Delivery)
  | undo(Id, Delivery?)
  | move(Shift)
  | receive(Message)
  | tick

pub fn Node.step(edit self, event: Event) -> Output {
  claim if succeeds { grows_by(old @book, @book, result.saves) } else { identical(self, old self) }
  claim event is :tick or @ticks_to_summary == old @ticks_to_summary

  // Hosts call this, so what's proved of catching up has to hold here too.
  claim if event is :tick { succeeds and ticks(old self, self, result) }
  claim if event is :receive(message) { succeeds and handles(@book, message, result) }

  claim if event is :undo(target, replacement) {
    succeeds == (old self).can_undo(target, replacement)
  }

  claim if event is :move(shift) {
    succeeds == (old self).can_move(shift)
      and if succeeds { writes_move(old self, self, result, shift) }
  }

  // A node only gains a record by being sent it or by writing it, and only sends what it holds.
  claim if succeeds {
    every record in result.saves {
      if event is :receive(message) { message.carries(record) } else { record.id.scorer == @scorer }
    }
  }

  claim if succeeds {
    every record: Record { not result.sends(record) or @book.holds(record) }
  }

  match event {
    :record(ball, delivery) => @record(ball, delivery)
    :undo(target, replacement) => @undo(target, replacement)
    :move(shift) => @move(shift)
    :receive(message) => @receive(message)
    :tick => @tick()
  }
}
