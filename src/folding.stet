// Groups neighbouring disputes into runs, so that the card can give a long run just one row.
import ./book { Ball, Entry, Scorer }
import ./cricket { Delivery }
import ./scorecard { Slot }
import ./spans { Span }

const min_folded = 3

// Consecutive balls on which A and B disagree, or else one disputed ball by itself.
pub type Run { pub readonly slots: List<Slot> } where slots.size > 0
  claim every at, slot in @slots { slot.is_disputed() and slot.ball() == @slots[0].ball() + at }
  claim @slots.size == 1 or every slot in @slots { scorers_disagree(slot) }

pub fn Run.first(self) -> Ball { @slots[0].ball() }
pub fn Run.last(self) -> Ball { @slots[@slots.size - 1].ball() }
pub fn Run.balls(self) -> Span { Span { first: @first(), last: @last() } }

pub fn Run.is_folded(self) -> Bool {
  claim result == (@last() - @first() + 1 >= 3)

  @slots.size >= min_folded
}

// Returns what the scorer's latest entry says of each ball.
pub fn Run.version_by(self, scorer: Scorer) -> List<Delivery> {
  require @is_folded()

  claim result.size == @last() - @first() + 1
  claim every slot in @slots {
    slot.latest_by(scorer) is some(latest) and result[slot.ball() - @first()] == latest.delivery
  }

  claim if scorer is :a {
    every at, slot in @slots { result[at] == slot.counted() }
  }

  @slots.map(slot => slot.latest_by(scorer)?.delivery else panic("both have a folded ball"))
}

// Whether the entry's delivery is in its ball's place in its scorer's version.
pub fn Run.gives(self, entry: Entry) -> ProofOnly<Bool> {
  require @is_folded()

  claim every slot in @slots {
    if slot.entries.has(entry) and not has_scorer_in_two_minds(slot) { result }
  }

  version = @version_by(entry.id.scorer)
  proof_only(version.get(Int(entry.ball) - @first()) == entry.delivery)
}

// Returns the balls that need a row of their own. The two versions of a folded run leave out a
// scorer's earlier entries, and one that says something else still has to be shown.
pub fn Run.listed_singly(self) -> List<Slot> {
  claim every slot in result { @slots.has(slot) }
  claim every slot in @slots {
    result.has(slot) == (not @is_folded() or has_scorer_in_two_minds(slot))
  }

  @slots.filter(slot => not @is_folded() or has_scorer_in_two_minds(slot))
}

fn has_scorer_in_two_minds(slot: Slot) -> Bool {
  claim result == any one in slot.entries {
    any other in slot.entries {
      one.id.scorer == other.id.scorer and one.delivery != other.delivery
    }
  }

  Scorer.all.any(scorer => {
    latest = slot.latest_by(scorer) else return false
    slot.entries.any(entry => entry.id.scorer == scorer and entry.delivery != latest.delivery)
  })
}

fn scorers_disagree(slot: Slot) -> Bool {
  claim result
    == (slot.latest_by(:a) is some(one)
      and slot.latest_by(:b) is some(other)
      and one.delivery != other.delivery)

  by_a = slot.latest_by(:a) else return false
  by_b = slot.latest_by(:b) else return false
  by_a.delivery != by_b.delivery
}

fn Run.carries_on_to(self, next: Slot) -> Bool {
  Int(@last()) + 1 == next.ball()
    and scorers_disagree(@slots[@slots.size - 1])
    and scorers_disagree(next)
}

// No run stops short: where two meet, A and B don't disagree on both sides of the join.
pub spec fn are_whole(runs: [Run]) -> Bool {
  every at in 1..runs.size {
    (end, start) = (runs[at - 1].slots[runs[at - 1].slots.size - 1], runs[at].slots[0])
    not (end.ball() + 1 == start.ball() and scorers_disagree(end) and scorers_disagree(start))
  }
}

pub proof fn has_a_run(runs: [Run], slot: Slot) {
  require runs.flat_map(run => run.slots).has(slot)

  claim any run in runs { run.slots.has(slot) }

  if runs.last() is some(last) and not last.slots.has(slot) {
    has_a_run(runs[..runs.size - 1], slot)
  }
}

pub fn runs_of(slots: [Slot]) -> List<Run> {
  claim result.flat_map(run => run.slots) == slots.filter(slot => slot.is_disputed())
  claim are_whole(result)

  var runs = List<Run>()
  for at, slot in slots {
    invariant runs.flat_map(run => run.slots) == slots[..at].filter(done => done.is_disputed())
    invariant are_whole(runs)

    if not slot.is_disputed() { continue }

    if runs.last() is some(run) and run.carries_on_to(slot) {
      runs[runs.size - 1].slots.push(slot)
    } else {
      runs.push(Run { slots: [slot] })
    }
  }

  runs
}
