// Works out the overs and totals from a book. Nothing here is stored or sent: an undo has no runs
// to subtract, because the card is always made afresh from the entries that stand.
import ./book { Ball, Book, Entry }
import ./cricket { Delivery, balls_per_over }

// One ball, with every entry that stands for it.
pub type Line { pub readonly entries: List<Entry> } where entries.size > 0
  claim every entry in @entries { entry.ball == @entries[0].ball }
  claim @entries.strictly_sorted(book.comes_before)

pub fn Line.ball(self) -> Ball { @entries[0].ball }

// Returns the one entry that counts: A's latest, or else B's latest.
pub fn Line.counted_entry(self) -> read Entry {
  claim @entries.has(result)
  claim (result.id.scorer is :a) == @entries.any(entry => entry.id.scorer is :a)
  claim every entry in @entries {
    if entry.id.scorer == result.id.scorer { entry.id.number <= result.id.number }
  }

  @entries[0]
}

pub fn Line.counted(self) -> read Delivery {
  claim @entries.any(entry => entry.delivery == result)
  claim result == @counted_entry().delivery

  @counted_entry().delivery
}

pub fn Line.is_disputed(self) -> Bool {
  claim result == any one in @entries {
    any other in @entries { one.delivery != other.delivery }
  }

  @entries.any(entry => entry.delivery != @counted())
}

// Each line is about one ball, and no ball has two lines, so none can count twice.
pub spec fn has_each_ball_once(lines: [Line]) -> Bool {
  every j, line in lines {
    (every entry in line.entries { entry.ball == line.ball() })
      and (every i in 0..j { lines[i].ball() < line.ball() })
  }
}

fn lines_of(entries: [Entry]) -> List<Line> {
  proved require entries.strictly_sorted(book.comes_before)

  claim result.flat_map(line => line.entries) == entries
  claim has_each_ball_once(result)

  var lines = List<Line>()
  for at, entry in entries {
    invariant lines.flat_map(line => line.entries) == entries[..at]
    invariant has_each_ball_once(lines)
    invariant if lines.last() is some(last) { at > 0 and last.ball() == entries[at - 1].ball }

    if lines.last()?.ball() == entry.ball {
      lines[lines.size - 1].entries.push(entry)
    } else {
      lines.push(Line { entries: [entry] })
    }
  }

  lines
}

pub data Score { runs: Int, wickets: Int, legal_balls: Int }

pub fn score_of(lines: [Line]) -> Score {
  claim result.runs
    == lines.sum(line => Int(line.counted().runs))
      + lines.count(line => not line.counted().is_legal())
  claim result.wickets == lines.count(line => line.counted().dismissed is not none)
  claim result.legal_balls == legal_count(lines)

  Score {
    runs: lines.sum(line => line.counted().total_runs()),
    wickets: lines.count(line => line.counted().dismissed is not none),
    legal_balls: lines.count(line => line.counted().is_legal()),
  }
}

pub spec fn legal_count(lines: [Line]) -> Int { lines.count(line => line.counted().kind is :legal) }

pub data Over { lines: List<Line> }

// An over ends with its sixth legal delivery, so a wide that follows belongs to the next one.
pub spec fn Over.is_complete(self) -> Bool {
  legal_count(@lines) == 6 and @lines.last() is some(last) and last.counted().kind is :legal
}

pub spec fn are_overs(overs: [Over]) -> Bool {
  every at, over in overs {
    over.is_complete()
      or (at == overs.size - 1 and over.lines.size > 0 and legal_count(over.lines) < 6)
  }
}

fn overs_of(lines: [Line]) -> List<Over> {
  claim result.flat_map(over => over.lines) == lines
  claim are_overs(result)

  var overs = List<Over>(), current = List<Line>(), legal_balls = 0
  for at, line in lines {
    invariant overs.flat_map(over => over.lines) + current == lines[..at]
    invariant every over in overs { over.is_complete() }
    invariant legal_balls == legal_count(current) and legal_balls < 6

    current.push(line)
    if line.counted().is_legal() { legal_balls += 1 }
    if legal_balls == balls_per_over {
      overs.push(Over { lines: replace(edit current, []) })
      legal_balls = 0
    }
  }

  if not current.is_empty() { overs.push(Over { lines: current }) }
  overs
}

pub data Scorecard { lines: List<Line>, overs: List<Over>, total: Score }

pub fn Scorecard.of(log: Book) -> Scorecard {
  claim result.lines.flat_map(line => line.entries) == log.standing()
  claim has_each_ball_once(result.lines)
  claim result.overs.flat_map(over => over.lines) == result.lines and are_overs(result.overs)
  claim result.total == score_of(result.lines)

  lines = lines_of(log.standing())
  Scorecard { lines, overs: overs_of(lines), total: score_of(lines) }
}

pub proof fn same_records_same_card(ours: Book, theirs: Book) {
  require ours.records == theirs.records  // In any order.

  claim Scorecard.of(ours) == Scorecard.of(theirs)

  book.same_records_same_entries(ours, theirs)
}
