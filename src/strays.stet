// Finds the replacements that sit on another ball than their targets. Only the scorers know which
// ball was meant, so these are pointed out, and still count where they are.
import ./book { Ball, Book, Id, Record }

pub data Stray { id: Id, ball: Ball, target: Id, target_ball: Ball }

// Orders strays by ball, with A's before B's, and each scorer's earliest first.
fn comes_before(first: Stray, second: Stray) -> Bool {
  if first.ball != second.ball { return first.ball < second.ball }
  if first.id.scorer != second.id.scorer { return first.id.scorer is :a }
  first.id.number < second.id.number
}

fn stray_of(log: Book, record: Record) -> Stray? {
  :replace(target, _) = record.action else return none

  // A replacement that was moved is where its scorer put it.
  if log.undone.has(record.id) or log.is_moved(record.id) { return none }

  target_ball = log.ball_of(try log.records.get(target))
  if target_ball == record.ball { return none }
  Stray { id: record.id, ball: record.ball, target, target_ball }
}

pub fn find(log: Book) -> List<Stray> {
  var found = log.records.filter_map((_, record) => stray_of(log, record))
  found.sort_with(comes_before)
  found
}
