// Looks for the sign that a scorer has lost count: the same deliveries, under different numbers.
import ./cricket { Delivery }
import ./scorecard { Slot }

const max_offset = 6
const min_disputes = 4  // A shorter match is too likely to be chance.

// A's balls `first` to `last` equal B's that are `offset` later, and the balls on either side
// don't.
pub data Stretch { first: Int, last: Int, offset: Int, disputes: Int }

// Returns the stretch in which most of A's balls are disputed, if enough are. Ties go to A's lowest
// first ball, and then B's.
pub fn out_of_step(slots: [Slot]) -> Stretch? {
  if slots.count(slot => slot.is_disputed()) < min_disputes { return none }

  var by_b = Map<Int, Delivery>(), found = List<Stretch>()
  for slot in slots {
    if slot.latest_by(:b) is some(entry) { by_b[Int(entry.ball)] = entry.delivery }
  }

  for offset in -max_offset..=max_offset {
    if offset == 0 { continue }
    found += stretches(slots, by_b, offset).filter(stretch => stretch.disputes >= min_disputes)
  }

  found.min_by(stretch => (-stretch.disputes, stretch.first, stretch.offset))
}

fn stretches(slots: [Slot], by_b: Map<Int, Delivery>, offset: Int) -> List<Stretch> {
  var found = List<Stretch>()
  for slot in slots {
    entry = slot.latest_by(:a) else continue
    ball = Int(entry.ball)
    if by_b.get(ball + offset) != entry.delivery { continue }

    disputes = if slot.is_disputed() { 1 } else { 0 }
    if edit found.last() is some(stretch) and stretch.last == ball - 1 {
      stretch.last = ball
      stretch.disputes += disputes
    } else {
      found.push(Stretch { first: ball, last: ball, offset, disputes })
    }
  }

  found
}
