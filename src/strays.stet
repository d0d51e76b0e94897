// Finds the replacements that sit on another ball than their targets. Only the scorers know which
// ball was meant, so these are pointed out, and still count where they are.
import ./book { Ball, Book, Id, Record }

pub data Stray { id: Id, ball: Ball, target: Id, target_ball: Ball }

// The replacement stands, no move that isn't undone took it, and its own target is here and sits on
// another ball.
pub spec fn is_stray(log: Book, stray: Stray) -> Bool {
  log.records.get(stray.id) is some(record)
    and record.action is :replace(named, _)
    and named == stray.target
    and not log.is_undone(stray.id)
    and log.is_unmoved_since(stray.id, 0)
    and log.sits_on(record, stray.ball)
    and log.records.get(stray.target) is some(target)
    and log.sits_on(target, stray.target_ball)
    and stray.ball != stray.target_ball
}

// Orders strays by ball, with A's before B's, and each scorer's earliest first, as in the log.
pub fn by_ball_earliest_first(first: Stray, second: Stray) -> Bool {
  if first.ball != second.ball { return first.ball < second.ball }
  if first.id.scorer != second.id.scorer { return first.id.scorer is :a }
  first.id.number < second.id.number
}

fn stray_of(log: Book, record: Record) -> Stray? {
  proved require log.holds(record)

  claim every stray: Stray {
    (result == stray) == (stray.id == record.id and is_stray(log, stray))
  }

  :replace(target, _) = record.action else return none

  // A replacement that was moved is where its scorer put it.
  if log.undone.has(record.id) or log.is_moved(record.id) { return none }

  target_ball = log.ball_of(try log.records.get(target))
  if target_ball == record.ball { return none }
  Stray { id: record.id, ball: record.ball, target, target_ball }
}

pub fn find(log: Book) -> List<Stray> {
  claim every stray: Stray { result.has(stray) == is_stray(log, stray) }
  claim result.strictly_sorted(by_ball_earliest_first)

  var found = List<Stray>()
  for _, record in log.records {
    invariant every stray: Stray {
      found.has(stray) == (is_stray(log, stray) and not _rest.has(stray.id))
    }

    invariant every j in 0..found.size {
      every i in 0..j { found[i].id != found[j].id }
    }

    if stray_of(log, record) is some(stray) { found.push(stray) }
  }

  found.sort_with(by_ball_earliest_first)
  found
}

pub proof fn same_records_same_strays(ours: Book, theirs: Book) {
  require ours.records == theirs.records  // In any order.

  claim find(ours) == find(theirs)

  book.same_records_same_places(ours, theirs)
  prove every stray: Stray { is_stray(ours, stray) == is_stray(theirs, stray) }
  same_members_sorted(find(ours), find(theirs), by_ball_earliest_first)
}
