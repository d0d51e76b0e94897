// Looks for the sign that a scorer has lost count: the same deliveries, under different numbers.
import ./cricket { Delivery }
import ./scorecard { Slot }
import ./spans { Span }

const max_offset = 6
const min_disputes = 4  // A shorter match is too likely to be chance.

// A's entries for the balls `by_a` equal B's for the balls `by_b`, and those on either side don't.
pub data Stretch { by_a: Span, by_b: Span, disputes: Int }

// Returns the stretch in which most of A's balls are disputed, if enough are. Ties go to A's lowest
// first ball, and then B's.
pub fn out_of_step(slots: [Slot]) -> Stretch? {
  if slots.count(slot => slot.is_disputed()) < min_disputes { return none }

  var b_says = Map<Int, Delivery>(), found = List<Stretch>()
  for slot in slots {
    if slot.latest_by(:b) is some(entry) { b_says[Int(entry.ball)] = entry.delivery }
  }

  for offset in -max_offset..=max_offset {
    if offset == 0 { continue }
    found += stretches(slots, b_says, offset).filter(stretch => stretch.disputes >= min_disputes)
  }

  found.min_by(stretch => (-stretch.disputes, stretch.by_a.first, stretch.by_b.first))
}

fn stretches(slots: [Slot], b_says: Map<Int, Delivery>, offset: Int) -> List<Stretch> {
  var found = List<Stretch>()
  for slot in slots {
    entry = slot.latest_by(:a) else continue
    ball = Int(entry.ball)
    if b_says.get(ball + offset) != entry.delivery { continue }

    disputes = if slot.is_disputed() { 1 } else { 0 }
    if edit found.last() is some(stretch) and stretch.by_a.last == ball - 1 {
      stretch.by_a.last = ball
      stretch.by_b.last = ball + offset
      stretch.disputes += disputes
    } else {
      found.push(Stretch { by_a: Span.just(ball), by_b: Span.just(ball + offset), disputes })
    }
  }

  found
}
