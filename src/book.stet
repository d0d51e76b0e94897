// The log that the nodes share: a set of records that only grows. What it means depends on which
// records it holds, and never on the order in which they came.
import ./cricket { Delivery }

pub table Scorer | letter: Str {
  a              | "A"
  b              | "B"
}

// A record's identity, such as A3. Each scorer numbers their own records from 1, with no gaps.
pub data Id { scorer: Scorer, number: Int } where number >= 1

pub Id is Shown {
  fn text(self) -> Text { "{@scorer.letter}{@number}" }
}

// Ball 7 is the seventh one bowled, counting wides and no-balls. Entries are matched by this
// number, and not by a label such as 1.1, which would shift whenever an earlier ball turned out to
// be a wide.
pub type Ball = u32 where it >= 1

// What a scorer asks for: that balls `first` to `last` be renumbered, counting on from `to`.
pub data Shift { first: Ball, last: Ball, to: Ball }
  where first <= last, to != first, Int(to) + last - first <= u32.max_value()

pub fn Shift.covers(self, ball: Ball) -> Bool { @first <= ball <= @last }

pub fn Shift.destination(self, ball: Ball) -> Ball {
  require @covers(ball)

  @to + (ball - @first)
}

// Where a move puts one entry. That's named by number alone, as it's always the mover's own.
pub data Landing { number: Int, ball: Ball } where number >= 1

// A move lists what it took and where each entry goes, rather than how far. So it can't apply
// twice, or catch an entry that comes later. Every disk and message shares the one list.
pub type Move { pub readonly shift: Shift, pub readonly landings: Frozen<List<Landing>> }
  claim every one in @landings {
    every other in @landings { one.number != other.number or one.ball == other.ball }
  }

pub Move is Equal

// An undo and its replacement are one record, so that no node can hold half of a correction.
pub type Action = enter(Delivery) | undo(Id) | replace(Id, Delivery) | move(Move)

// An undo gives the ball where its author had the target, so that a replacement can count before
// its target arrives. A move gives the first ball of its range.
pub data Record { id: Id, ball: Ball, action: Action }

pub fn Record.target(self) -> Id? {
  match @action {
    :enter(_) | :move(_) => none
    :undo(target) | :replace(target, _) => target
  }
}

// What one record says happened, and the ball on which it sits.
pub data Entry { id: Id, ball: Ball, delivery: Delivery }

// Returns none unless the record is an entry.
pub fn Record.delivery(self) -> read Delivery? {
  match @action {
    :enter(delivery) | :replace(_, delivery) => delivery
    :undo(_) | :move(_) => none
  }
}

// Orders entries by ball, with A's before B's, and each scorer's latest first. So a ball's first
// entry is the one that counts.
pub fn by_ball_latest_first(first: Entry, second: Entry) -> Bool {
  if first.ball != second.ball { return first.ball < second.ball }
  if first.id.scorer != second.id.scorer { return first.id.scorer is :a }
  first.id.number > second.id.number
}

// One move's say in where an entry sits.
data Placing { by: Id, ball: Ball }

spec fn is_in_order(placings: [Placing]) -> Bool {
  every j in 0..placings.size {
    every i in 0..j { placings[i].by.number <= placings[j].by.number }
  }
}

fn insert_in_order(edit placings: List<Placing>, placing: Placing) {
  proved require is_in_order(placings)

  claim is_in_order(placings)
  claim every other: Placing {
    placings.has(other) == (other == placing or (old placings).has(other))
  }

  earlier = placings.find_last_where(other => other.by.number <= placing.by.number)
  placings.insert(if earlier is some(at) { at + 1 } else { 0 }, placing)
}

fn index_move(edit placings: Map<Id, List<Placing>>, by: Id, move: Move) {
  proved require every _, listed in placings { is_in_order(listed) }

  claim every _, listed in placings { is_in_order(listed) }
  claim lists_too(old placings, placings, by, move.landings)

  for at, landing in move.landings {
    invariant every _, listed in placings { is_in_order(listed) }
    invariant lists_too(old placings, placings, by, move.landings[..at])

    edit listed = placings.get_or_insert(Id { scorer: by.scorer, number: landing.number }, [])
    insert_in_order(edit listed, Placing { by, ball: landing.ball })
  }
}

// The index has gained these landings of one move, and nothing else.
spec fn lists_too(
  before: Map<Id, List<Placing>>,
  after: Map<Id, List<Placing>>,
  by: Id,
  landings: [Landing],
) -> Bool {
  every id: Id {
    every placing: Placing {
      is_listed(after, id, placing)
        == (is_listed(before, id, placing)
          or (placing.by == by
            and by.scorer == id.scorer
            and landings.has(Landing { number: id.number, ball: placing.ball })))
    }
  }
}

// The two indexes let a node find an entry's ball without reading the whole log. Like the log, they
// only grow, and they may name records that haven't arrived.
pub type Book {
  pub readonly records: Map<Id, Record>,
  pub readonly undone: Set<Id>,
  placings: Map<Id, List<Placing>>,  // By entry, with the latest move last.
}
  claim every id, record in @records { record.id == id }
  claim every id: Id { @undone.has(id) == is_named_by_undo(@records, id) }
  claim every _, listed in @placings { is_in_order(listed) }
  claim every id: Id {
    every placing: Placing {
      is_listed(@placings, id, placing) == puts(@records, placing.by, id, placing.ball)
    }
  }

spec fn is_listed(placings: Map<Id, List<Placing>>, id: Id, placing: Placing) -> Bool {
  placings.get(id) is some(listed) and listed.has(placing)
}

spec fn is_named_by_undo(records: Map<Id, Record>, id: Id) -> Bool {
  any _, record in records {
    record.action is :undo(target) | :replace(target, _) and target == id
  }
}

// The record `by` is a move, undone or not, that took this entry and put it on this ball.
spec fn puts(records: Map<Id, Record>, by: Id, id: Id, ball: Ball) -> Bool {
  by.scorer == id.scorer
    and records.get(by) is some(record)
    and record.action is :move(move)
    and move.landings.has(Landing { number: id.number, ball })
}

pub fn Book.new() -> Book {
  claim result.records.is_empty()

  Book { records: Map(), undone: Set(), placings: Map() }
}

// Returns whether the record is new to this book.
pub fn Book.add(edit self, record: Record) -> ignorable Bool {
  claim result == not (old @records).has(record.id)
  claim if result { @records.get(record.id) == record } else { identical(self, old self) }
  claim every other: Id {
    other == record.id or @records.get(other) == (old @records).get(other)
  }

  if @records.has(record.id) { return false }
  @records[record.id] = record
  if record.target() is some(target) { @undone.add(target) }
  if record.action is :move(move) { index_move(edit @placings, record.id, move) }
  true
}

// No identity names one record in this book and another in that one.
pub spec fn Book.agrees_with(self, other: Book) -> Bool {
  every id, record in @records { not other.records.has(id) or other.records.get(id) == record }
}

pub spec fn Book.holds(self, record: Record) -> Bool { @records.get(record.id) == record }

// No identity names two of these records.
pub spec fn has_one_record_per_id(records: [Record]) -> Bool {
  every one in records {
    every other in records { one.id != other.id or one == other }
  }
}

// Returns whether this is an undo whose target hasn't arrived.
pub fn Book.awaits_target_of(self, record: Record) -> Bool {
  record.target() is some(target) and not @records.has(target)
}

pub spec fn Book.is_undone(self, id: Id) -> Bool { is_named_by_undo(@records, id) }

// The move is here, isn't undone, took this entry and put it on this ball.
pub spec fn Book.moves(self, by: Id, id: Id, ball: Ball) -> Bool {
  puts(@records, by, id, ball) and not @is_undone(by)
}

// No move that's here, isn't undone and is numbered above `number` took this entry.
pub spec fn Book.is_unmoved_since(self, id: Id, number: Int) -> Bool {
  every by: Id {
    every ball: Ball { by.number <= number or not @moves(by, id, ball) }
  }
}

// An entry sits where the latest move that took it, and isn't undone, put it, or else where it was
// recorded.
pub spec fn Book.sits_on(self, record: Record, ball: Ball) -> Bool {
  (ball == record.ball and @is_unmoved_since(record.id, 0)) or any by: Id {
    @moves(by, record.id, ball) and @is_unmoved_since(record.id, by.number)
  }
}

// Returns where a record sits, whether or not it's undone. Moves only ever take entries.
pub fn Book.ball_of(self, record: Record) -> Ball {
  claim every ball: Ball { @sits_on(record, ball) == (ball == result) }

  placings = @placings.get(record.id) else return record.ball
  placings.last_where(placing => not @undone.has(placing.by))?.ball else record.ball
}

// Returns whether a move that isn't undone took this entry, even if it's back where it began.
pub fn Book.is_moved(self, id: Id) -> Bool {
  claim result == not @is_unmoved_since(id, 0)

  placings = @placings.get(id) else return false
  placings.any(placing => not @undone.has(placing.by))
}

// An entry stands if its record is here, and no undo that names it is.
pub spec fn Book.stands(self, entry: Entry) -> Bool {
  @records.get(entry.id) is some(record)
    and @sits_on(record, entry.ball)
    and record.action is :enter(delivery) | :replace(_, delivery)
    and delivery == entry.delivery
    and not @is_undone(entry.id)
}

// Returns the entries that haven't been undone, in the same order on every node.
pub fn Book.standing(self) -> List<Entry> {
  claim every entry: Entry { result.has(entry) == @stands(entry) }
  claim result.strictly_sorted(by_ball_latest_first)

  var entries = List<Entry>()
  for id, record in @records {
    invariant every entry: Entry {
      entries.has(entry) == (@stands(entry) and not _rest.has(entry.id))
    }

    invariant every i in 0..entries.size {
      every j in 0..i { entries[i].id != entries[j].id }
    }

    if record.delivery() is some(delivery) and not @undone.has(id) {
      entries.push(Entry { id, ball: @ball_of(record), delivery })
    }
  }

  entries.sort_with(by_ball_latest_first)
  entries
}

// A move takes the scorer's own entries that stand in its range.
pub spec fn Book.would_take(self, scorer: Scorer, shift: Shift, id: Id) -> Bool {
  id.scorer == scorer
    and @records.get(id) is some(record)
    and record.action is :enter(_) | :replace(_, _)
    and not @is_undone(id)
    and shift.first <= @ball_of(record) <= shift.last
}

pub spec fn Book.would_land(self, scorer: Scorer, shift: Shift, landing: Landing) -> Bool {
  id = Id { scorer, number: landing.number }
  @would_take(scorer, shift, id)
    and @records.get(id) is some(record)
    and Int(landing.ball) - @ball_of(record) == Int(shift.to) - shift.first
}

pub spec fn Book.would_make(self, scorer: Scorer, shift: Shift, move: Move) -> Bool {
  move.shift == shift and every landing: Landing {
    move.landings.has(landing) == @would_land(scorer, shift, landing)
  }
}

// Works out a move as things stand in this book, unless it would take nothing.
pub fn Book.move_of(self, scorer: Scorer, shift: Shift) -> Move? {
  claim (result is not none) == any id: Id { @would_take(scorer, shift, id) }
  claim if result is some(move) { @would_make(scorer, shift, move) }

  var landings = List<Landing>()
  for id, record in @records {
    invariant every landing: Landing {
      landings.has(landing)
        == (@would_land(scorer, shift, landing)
          and not _rest.has(Id { scorer, number: landing.number }))
    }

    invariant landings.is_empty()
      == every other: Id { _rest.has(other) or not @would_take(scorer, shift, other) }

    if id.scorer != scorer or record.delivery() is none { continue }
    ball = @ball_of(record)
    if shift.covers(ball) and not @undone.has(id) {
      landings.push(Landing { number: id.number, ball: shift.destination(ball) })
    }
  }

  if landings.is_empty() { none } else { Move { shift, landings: Frozen.of(landings) } }
}

pub proof fn same_records_same_places(ours: Book, theirs: Book) {
  require ours.records == theirs.records  // In any order.

  claim every id: Id { ours.is_undone(id) == theirs.is_undone(id) }
  claim every id: Id {
    every number: Int {
      ours.is_unmoved_since(id, number) == theirs.is_unmoved_since(id, number)
    }
  }

  claim every record: Record {
    every ball: Ball { ours.sits_on(record, ball) == theirs.sits_on(record, ball) }
  }

  prove every id: Id { ours.is_undone(id) == theirs.is_undone(id) }
  prove every by: Id {
    every id: Id {
      every ball: Ball { ours.moves(by, id, ball) == theirs.moves(by, id, ball) }
    }
  }
}

pub proof fn same_records_same_entries(ours: Book, theirs: Book) {
  require ours.records == theirs.records  // In any order.

  claim ours.standing() == theirs.standing()

  same_records_same_places(ours, theirs)
  prove every entry: Entry { ours.stands(entry) == theirs.stands(entry) }

  same_members_sorted(ours.standing(), theirs.standing(), by_ball_latest_first)
}
