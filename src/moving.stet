// Proofs of what a move does to a book, and of the harm that it can't do. Nothing here runs.
import ./book { Ball, Book, Entry, Id, Record, Scorer, Shift }

// The book has gained this record, and nothing else.
pub spec fn gains(before: Book, after: Book, record: Record) -> Bool {
  not before.records.has(record.id) and every id: Id {
    after.records.get(id) == if id == record.id { record } else { before.records.get(id) }
  }
}

// Each entry that stands in the one book stands in the other, with its identity and its delivery.
pub spec fn keeps_entries(from: Book, to: Book) -> Bool {
  every entry: Entry {
    if from.stands(entry) {
      to.records.get(entry.id) is some(record)
        and to.stands(Entry { ..entry, ball: to.ball_of(record) })
    }
  }
}

// Neither a move nor its undo loses, changes or brings back an entry, in any book that it reaches.
pub proof fn moving_keeps_entries(before: Book, after: Book, record: Record) {
  require gains(before, after, record)
  require record.action is :move(_)
    or (record.action is :undo(target) and before.records.get(target)?.action is some(:move(_)))

  claim keeps_entries(before, after) and keeps_entries(after, before)
}

// No entry stands on two balls.
pub proof fn one_ball_per_entry(log: Book, one: Entry, other: Entry) {
  require log.stands(one) and log.stands(other) and one.id == other.id

  claim one == other
}

// Each of the scorer's entries that stood in the range is further on by the shift's distance, and
// every other record is where it was.
pub spec fn shifts(before: Book, after: Book, scorer: Scorer, shift: Shift) -> Bool {
  every id, record in before.records {
    Int(after.ball_of(record)) - before.ball_of(record)
      == if before.would_take(scorer, shift, id) { Int(shift.to) - shift.first } else { 0 }
  }
}

// The book has gained its scorer's newest record, which is a move that was worked out from it.
pub spec fn gains_new_move(before: Book, after: Book, made: Record, shift: Shift) -> Bool {
  gains(before, after, made)
    and not before.is_undone(made.id)
    and made.action is :move(move)
    and before.would_make(made.id.scorer, shift, move)
    and every id, _ in before.records { id.scorer != made.id.scorer or id.number < made.id.number }
}

pub proof fn a_new_move_shifts(before: Book, after: Book, made: Record, shift: Shift) {
  require gains_new_move(before, after, made, shift)

  claim shifts(before, after, made.id.scorer, shift)

  prove every id, record in before.records {
    Int(after.ball_of(record)) - before.ball_of(record)
      == if before.would_take(made.id.scorer, shift, id) { Int(shift.to) - shift.first } else { 0 }
  } by {
    shifts_one(before, after, made, shift, record)
  }
}

proof fn shifts_one(before: Book, after: Book, made: Record, shift: Shift, record: Record) {
  require gains_new_move(before, after, made, shift) and before.holds(record)

  claim Int(after.ball_of(record)) - before.ball_of(record)
    == if before.would_take(made.id.scorer, shift, record.id) {
      Int(shift.to) - shift.first
    } else {
      0
    }

  prove every id: Id { after.is_undone(id) == before.is_undone(id) }
  prove every by: Id {
    every ball: Ball {
      by == made.id or after.moves(by, record.id, ball) == before.moves(by, record.id, ball)
    }
  }

  if before.would_take(made.id.scorer, shift, record.id) {
    ball = shift.destination(before.ball_of(record))
    prove after.moves(made.id, record.id, ball)
    prove after.is_unmoved_since(record.id, made.id.number)
  } else {
    prove every number: Int {
      after.is_unmoved_since(record.id, number) == before.is_unmoved_since(record.id, number)
    }

    prove after.sits_on(record, before.ball_of(record))
  }
}
