// Works out the overs and totals from a book. Nothing here is stored or sent: an undo has no runs
// to subtract, because the card is always made afresh from the entries that stand.
import ./book { Ball, Book, Entry, Scorer }
import ./cricket { Delivery, balls_per_over }
import ./missing { Missing }
import ./strays { Stray }

// One ball's place on the card, with every entry that stands for that ball.
pub type Slot { pub readonly entries: List<Entry> } where entries.size > 0
  claim every entry in @entries { entry.ball == @entries[0].ball }
  claim @entries.strictly_sorted(book.by_ball_latest_first)

pub fn Slot.ball(self) -> Ball { @entries[0].ball }

// Returns the one entry that counts: A's latest, or else B's latest.
pub fn Slot.counted_entry(self) -> read Entry {
  claim @entries.has(result)
  claim (result.id.scorer is :a) == @entries.any(entry => entry.id.scorer is :a)
  claim every entry in @entries {
    if entry.id.scorer == result.id.scorer { entry.id.number <= result.id.number }
  }

  @entries[0]
}

pub fn Slot.latest_by(self, scorer: Scorer) -> read Entry? {
  claim (result is not none) == @entries.any(entry => entry.id.scorer == scorer)
  claim if result is some(latest) {
    @entries.has(latest) and latest.id.scorer == scorer and every entry in @entries {
      if entry.id.scorer == scorer { entry.id.number <= latest.id.number }
    }
  }

  @entries.first_where(entry => entry.id.scorer == scorer)
}

pub fn Slot.counted(self) -> read Delivery {
  claim @entries.any(entry => entry.delivery == result)
  claim result == @counted_entry().delivery

  @counted_entry().delivery
}

pub fn Slot.is_disputed(self) -> Bool {
  claim result == any one in @entries {
    any other in @entries { one.delivery != other.delivery }
  }

  @entries.any(entry => entry.delivery != @counted())
}

// Each slot is about one ball, and no ball has two slots, so none can count twice.
pub spec fn has_each_ball_once(slots: [Slot]) -> Bool {
  every j, slot in slots {
    (every entry in slot.entries { entry.ball == slot.ball() })
      and (every i in 0..j { slots[i].ball() < slot.ball() })
  }
}

pub proof fn has_a_slot(slots: [Slot], entry: Entry) {
  require slots.flat_map(slot => slot.entries).has(entry)

  claim any slot in slots { slot.entries.has(entry) }

  if slots.last() is some(last) and not last.entries.has(entry) {
    has_a_slot(slots[..slots.size - 1], entry)
  }
}

fn slots_of(entries: [Entry]) -> List<Slot> {
  proved require entries.strictly_sorted(book.by_ball_latest_first)

  claim result.flat_map(slot => slot.entries) == entries
  claim has_each_ball_once(result)

  var slots = List<Slot>()
  for at, entry in entries {
    invariant slots.flat_map(slot => slot.entries) == entries[..at]
    invariant has_each_ball_once(slots)
    invariant if slots.last() is some(last) { at > 0 and last.ball() == entries[at - 1].ball }

    if slots.last()?.ball() == entry.ball {
      slots[slots.size - 1].entries.push(entry)
    } else {
      slots.push(Slot { entries: [entry] })
    }
  }

  slots
}

pub data Score { runs: Int, wickets: Int, legal_balls: Int }

// The overs figure, as in 1.3: one whole over, and three legal balls of the next.
pub fn Score.whole_overs(self) -> Int { @legal_balls / balls_per_over }
pub fn Score.spare_balls(self) -> Int { @legal_balls % balls_per_over }

fn Score.plus(self, other: Score) -> Score {
  Score {
    runs: @runs + other.runs,
    wickets: @wickets + other.wickets,
    legal_balls: @legal_balls + other.legal_balls,
  }
}

// A wide or a no-ball is worth one run more than was scored from it.
pub spec fn Score.is_of(self, slots: [Slot]) -> Bool {
  @runs
      == slots.sum(slot => Int(slot.counted().runs))
        + slots.count(slot => slot.counted().kind is not :legal)
    and @wickets == slots.count(slot => slot.counted().dismissed is not none)
    and @legal_balls == legal_count(slots)
}

pub fn score_of(slots: [Slot]) -> Score {
  claim result.is_of(slots)

  Score {
    runs: slots.sum(slot => slot.counted().total_runs()),
    wickets: slots.count(slot => slot.counted().dismissed is not none),
    legal_balls: slots.count(slot => slot.counted().is_legal()),
  }
}

pub spec fn legal_count(slots: [Slot]) -> Int { slots.count(slot => slot.counted().kind is :legal) }

pub data Over {
  slots: List<Slot>,
  score: Score,   // From this over alone.
  so_far: Score,  // From the start of the innings to the end of this over.
}

// An over ends with its sixth legal delivery, so a wide that follows belongs to the next one.
pub spec fn Over.is_complete(self) -> Bool {
  legal_count(@slots) == 6 and @slots.last() is some(last) and last.counted().kind is :legal
}

pub spec fn are_overs(overs: [Over]) -> Bool {
  every at, over in overs {
    over.is_complete()
      or (at == overs.size - 1 and over.slots.size > 0 and legal_count(over.slots) < 6)
  }
}

// The legal balls of an unfinished last over.
pub spec fn spare_balls_in(overs: [Over]) -> Int {
  if overs.last() is some(last) and not last.is_complete() { legal_count(last.slots) } else { 0 }
}

// Each over's score is that of its own balls, and its score so far adds up the overs until then.
pub spec fn are_scored(overs: [Over]) -> Bool {
  every at, over in overs {
    over.score.is_of(over.slots)
      and over.so_far.runs == over.score.runs + if at == 0 { 0 } else { overs[at - 1].so_far.runs }
      and over.so_far.wickets
        == over.score.wickets + if at == 0 { 0 } else { overs[at - 1].so_far.wickets }
  }
}

spec fn ends_on_total(overs: [Over]) -> Bool {
  if overs.last() is some(last) {
    last.so_far.is_of(overs.flat_map(over => over.slots))
  } else {
    true
  }
}

fn add_over(edit overs: List<Over>, take slots: List<Slot>) {
  proved require ends_on_total(overs)

  claim ends_on_total(overs)

  spec earlier = overs.flat_map(over => over.slots)
  spec added = slots
  score = score_of(slots)
  so_far = if overs.last() is some(last) { last.so_far.plus(score) } else { score }
  prove so_far.is_of(earlier + added)
  overs.push(Over { slots, score, so_far })
  prove overs.flat_map(over => over.slots) == earlier + added
}

fn overs_of(slots: [Slot]) -> List<Over> {
  claim result.flat_map(over => over.slots) == slots
  claim are_overs(result) and are_scored(result)
  claim if result.last() is some(last) { last.so_far.is_of(slots) }
  claim result.count(over => over.is_complete()) == legal_count(slots) / 6
  claim spare_balls_in(result) == legal_count(slots) % 6

  var overs = List<Over>(), current = List<Slot>(), legal_balls = 0
  for at, slot in slots {
    invariant overs.flat_map(over => over.slots) + current == slots[..at]
    invariant every over in overs { over.is_complete() }
    invariant legal_balls == legal_count(current) and legal_balls < 6
    invariant are_scored(overs)
    invariant ends_on_total(overs)
    invariant legal_count(slots[..at]) == 6 * overs.size + legal_balls

    current.push(slot)
    if slot.counted().is_legal() { legal_balls += 1 }
    if legal_balls == balls_per_over {
      add_over(edit overs, replace(edit current, []))
      legal_balls = 0
    }
  }

  if not current.is_empty() { add_over(edit overs, current) }
  overs
}

pub data Scorecard {
  slots: List<Slot>,
  overs: List<Over>,
  total: Score,
  missing: Missing,
  strays: List<Stray>,
}

pub fn Scorecard.of(log: Book) -> Scorecard {
  claim result.slots.flat_map(slot => slot.entries) == log.standing()
  claim has_each_ball_once(result.slots)
  claim result.overs.flat_map(over => over.slots) == result.slots and are_overs(result.overs)
  claim result.total.is_of(result.slots) and are_scored(result.overs)

  // The total agrees with the rows above it.
  claim if result.overs.last() is some(last) { last.so_far == result.total }
  claim result.total.whole_overs() == result.overs.count(over => over.is_complete())
  claim result.total.spare_balls() == spare_balls_in(result.overs)

  claim result.missing.is_of(log)
  claim every stray: Stray { result.strays.has(stray) == strays.is_stray(log, stray) }
  claim result.strays.strictly_sorted(strays.by_ball_earliest_first)

  slots = slots_of(log.standing())
  Scorecard {
    slots,
    overs: overs_of(slots),
    total: score_of(slots),
    missing: missing.find(log),
    strays: strays.find(log),
  }
}

pub proof fn same_records_same_card(ours: Book, theirs: Book) {
  require ours.records == theirs.records  // In any order.

  claim Scorecard.of(ours) == Scorecard.of(theirs)

  book.same_records_same_entries(ours, theirs)
  missing.same_records_same_gaps(ours, theirs)
  strays.same_records_same_strays(ours, theirs)
}
