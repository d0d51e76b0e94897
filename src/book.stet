// The log that the nodes share: a set of records that only grows. What it means depends on which
// records it holds, and never on the order in which they came.
import ./cricket { Delivery }

pub table Scorer | letter: Str {
  a              | "A"
  b              | "B"
}

// A record's identity, such as A3. Each scorer numbers their own records from 1, with no gaps.
pub data Id { scorer: Scorer, number: Int } where number >= 1

pub Id is Shown {
  fn text(self) -> Text { "{@scorer.letter}{@number}" }
}

// Ball 7 is the seventh one bowled, counting wides and no-balls. Entries are matched by this
// number, and not by a label such as 1.1, which would shift whenever an earlier ball turned out to
// be a wide.
pub type Ball = u32 where it >= 1

// An undo and its replacement are one record, so that no node can hold half of a correction.
pub type Action = enter(Delivery) | undo(Id) | replace(Id, Delivery)

// An undo repeats its target's ball, so that a replacement can count before its target arrives.
pub data Record { id: Id, ball: Ball, action: Action }

pub fn Record.target(self) -> Id? {
  match @action {
    :enter(_) => none
    :undo(target) | :replace(target, _) => target
  }
}

// What one record says happened on a ball.
pub data Entry { id: Id, ball: Ball, delivery: Delivery }

pub fn Record.entry(self) -> Entry? {
  match @action {
    :enter(delivery) | :replace(_, delivery) => Entry { id: @id, ball: @ball, delivery }
    :undo(_) => none
  }
}

// Orders entries by ball, with A's before B's, and each scorer's latest first.
pub fn comes_before(first: Entry, second: Entry) -> Bool {
  if first.ball != second.ball { return first.ball < second.ball }
  if first.id.scorer != second.id.scorer { return first.id.scorer is :a }
  first.id.number > second.id.number
}

pub type Book { pub readonly records: Map<Id, Record> }
  claim every id, record in @records { record.id == id }

pub fn Book.new() -> Book {
  claim result.records.is_empty()

  Book { records: Map() }
}

// Returns whether the record is new to this book.
pub fn Book.add(edit self, record: Record) -> ignorable Bool {
  claim result == not (old @records).has(record.id)
  claim if result { @records.get(record.id) == record } else { identical(self, old self) }
  claim every other: Id {
    other == record.id or @records.get(other) == (old @records).get(other)
  }

  if @records.has(record.id) { return false }
  @records[record.id] = record
  true
}

// No identity names one record in this book and another in that one.
pub spec fn Book.agrees_with(self, other: Book) -> Bool {
  every id, record in @records { not other.records.has(id) or other.records.get(id) == record }
}

pub spec fn Book.holds(self, record: Record) -> Bool { @records.get(record.id) == record }

// No identity names two of these records.
pub spec fn has_one_record_per_id(records: [Record]) -> Bool {
  every one in records {
    every other in records { one.id != other.id or one == other }
  }
}

// Returns whether this is an undo whose target hasn't arrived.
pub fn Book.awaits_target_of(self, record: Record) -> Bool {
  record.target() is some(target) and not @records.has(target)
}

pub spec fn Book.is_undone(self, id: Id) -> Bool {
  opaque
  any _, record in @records {
    record.action is :undo(target) | :replace(target, _) and target == id
  }
}

// An entry stands if its record is here, and no undo that names it is.
pub spec fn Book.stands(self, entry: Entry) -> Bool {
  @records.get(entry.id) is some(record)
    and record.ball == entry.ball
    and record.action is :enter(delivery) | :replace(_, delivery)
    and delivery == entry.delivery
    and not @is_undone(entry.id)
}

// Returns every id that an undo names, including any whose record hasn't arrived.
pub fn Book.undone(self) -> Set<Id> {
  claim every id: Id { result.has(id) == @is_undone(id) }

  var targets = Set<Id>()
  for _, record in @records {
    if record.target() is some(target) { targets.add(target) }
  }

  targets
}

// Returns the entries that haven't been undone, in the same order on every node.
pub fn Book.standing(self) -> List<Entry> {
  claim every entry: Entry { result.has(entry) == @stands(entry) }
  claim result.strictly_sorted(comes_before)

  undone = @undone()
  var entries = List<Entry>()
  for id, record in @records {
    invariant every entry: Entry {
      entries.has(entry) == (@stands(entry) and not _rest.has(entry.id))
    }

    invariant every i in 0..entries.size {
      every j in 0..i { entries[i].id != entries[j].id }
    }

    if record.entry() is some(entry) and not undone.has(id) { entries.push(entry) }
  }

  entries.sort_with(comes_before)
  entries
}

pub proof fn same_records_same_entries(ours: Book, theirs: Book) {
  require ours.records == theirs.records  // In any order.

  claim ours.standing() == theirs.standing()

  same_members_sorted(ours.standing(), theirs.standing(), comes_before)
}
