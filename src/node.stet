// The rules that each node follows. A node is a scorer's device, or a scoreboard that only listens.
// It has no disk or network of its own: each step returns an Output for its host to carry out.
import ./book { Action, Ball, Book, Id, Record, Scorer }
import ./cricket { Delivery }

// A record number for each scorer.
pub data Numbers { a: Int = 0, b: Int = 0 } where a >= 0, b >= 0

pub fn Numbers.get(self, scorer: Scorer) -> Int {
  match scorer {
    :a => @a
    :b => @b
  }
}

fn Numbers.raise_to(edit self, id: Id) {
  match id.scorer {
    :a => @a = max(@a, id.number)
    :b => @b = max(@b, id.number)
  }
}

pub type Message = records(List<Record>)

pub type Send = to_all(Message)

// The host has to finish saving before it sends. Otherwise a scorer's device could crash, forget a
// record that others hold, and give its identity to another.
pub data Output { saves: List<Record> = [], send: Send? = none }

pub type Refusal = not_a_scorer | not_held(Id) | nothing_to_undo(Id)

pub type Node { pub readonly scorer: Scorer?, pub readonly book: Book, highest: Numbers }
  claim every id, _ in @book.records { id.number <= @highest.get(id.scorer) }

// Starts a node from the records on its disk, which are all that a crash leaves it.
pub fn Node.start(scorer: Scorer?, saved: [Record]) -> Node {
  claim every record in saved { result.book.records.has(record.id) }
  claim every _, record in result.book.records { saved.has(record) }

  var node = Node { scorer, book: Book.new(), highest: Numbers {} }
  for record in saved { _ = node.keep(record) }
  node
}

// Returns whether the record is new to this node.
fn Node.keep(edit self, record: Record) -> Bool {
  claim @scorer == old @scorer
  claim result == not (old @book).records.has(record.id)
  claim every id: Id {
    @book.records.get(id)
      == if result and id == record.id { record } else { (old @book).records.get(id) }
  }

  @highest.raise_to(record.id)
  @book.add(record)
}

// No record was dropped or changed, and the ones that were gained are just those to be saved.
pub spec fn grows_by(before: Book, after: Book, saves: [Record]) -> Bool {
  (every id, record in before.records { after.records.get(id) == record })
    and (every id, record in after.records { before.records.has(id) or saves.has(record) })
    and (every record in saves {
      not before.records.has(record.id) and after.records.get(record.id) == record
    })
}

// One record was written, under an identity that this node had never seen, to be saved and shared.
pub spec fn writes(before: Node, after: Node, output: Output, ball: Ball, action: Action) -> Bool {
  output.saves is [record]
    and record.id.scorer == before.scorer
    and record.ball == ball
    and record.action == action
    and grows_by(before.book, after.book, output.saves)
    and output.send is some(:to_all(:records(sent)))
    and sent == output.saves
}

fn Node.write(edit self, ball: Ball, action: Action) -> Output {
  claim if old @scorer is none {
    fails and identical(self, old self)
  } else {
    succeeds and writes(old self, self, result, ball, action)
  }

  scorer = @scorer else fail Refusal.not_a_scorer
  record = Record { id: Id { scorer, number: @highest.get(scorer) + 1 }, ball, action }
  _ = @keep(record)
  Output { saves: [record], send: :to_all(:records([record])) }
}

pub fn Node.record(edit self, ball: Ball, delivery: Delivery) -> Output {
  claim fails == (old @scorer is none)
  claim if succeeds {
    writes(old self, self, result, ball, :enter(delivery))
  } else {
    identical(self, old self)
  }

  @write(ball, :enter(delivery))
}

// A scorer may undo either scorer's entry, even one that's undone already. But it has to be on this
// device, or a mistyped identity would lie in wait for a record that hasn't been written yet.
pub fn Node.undo(edit self, target: Id, replacement: Delivery?) -> Output {
  claim succeeds
    == (old @scorer is not none and (old @book).records.get(target)?.entry() is not none)
  claim if fails { identical(self, old self) }
  claim if succeeds and (old @book).records.get(target) is some(held) {
    writes(
      old self,
      self,
      result,
      held.ball,
      if replacement is some(delivery) { :replace(target, delivery) } else { :undo(target) },
    )
  }

  if @scorer is none { fail Refusal.not_a_scorer }
  record = @book.records.get(target) else fail Refusal.not_held(target)
  entry = record.entry() else fail Refusal.nothing_to_undo(target)
  @write(
    entry.ball,
    if replacement is some(delivery) { :replace(target, delivery) } else { :undo(target) },
  )
}

pub fn Node.receive(edit self, message: Message) -> Output {
  claim grows_by(old @book, @book, result.saves)
  claim if message is :records(records) {
    every record in records { @book.records.has(record.id) }
  }

  match message {
    :records(records) => Output { saves: @keep_all(records) }
  }
}

// Returns the records that are new to this node.
fn Node.keep_all(edit self, records: [Record]) -> List<Record> {
  claim grows_by(old @book, @book, result)
  claim every record in records { @book.records.has(record.id) }

  var gained = List<Record>()
  for at, record in records {
    invariant grows_by(old @book, @book, gained)
    invariant every earlier in records[..at] { @book.records.has(earlier.id) }

    if @keep(record) { gained.push(record) }
  }

  gained
}
