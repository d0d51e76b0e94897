// Groups neighbouring disputes into runs, so that the card can give a long run just one row.
import ./book { Ball, Entry, Scorer }
import ./cricket { Delivery }
import ./scorecard { Line }

const min_folded = 3

// Consecutive balls on which A and B disagree, or else one disputed ball by itself.
pub type Run { pub readonly lines: List<Line> } where lines.size > 0
  claim every at, line in @lines { line.is_disputed() and line.ball() == @lines[0].ball() + at }
  claim @lines.size == 1 or every line in @lines { scorers_disagree(line) }

pub fn Run.first(self) -> Ball { @lines[0].ball() }
pub fn Run.last(self) -> Ball { @lines[@lines.size - 1].ball() }

pub fn Run.is_folded(self) -> Bool {
  claim result == (@last() - @first() + 1 >= 3)

  @lines.size >= min_folded
}

// Returns what the scorer's latest entry says of each ball.
pub fn Run.version_by(self, scorer: Scorer) -> List<Delivery> {
  require @is_folded()

  claim result.size == @last() - @first() + 1
  claim every line in @lines {
    line.latest_by(scorer) is some(latest) and result[line.ball() - @first()] == latest.delivery
  }

  claim if scorer is :a {
    every at, line in @lines { result[at] == line.counted() }
  }

  @lines.map(line => line.latest_by(scorer)?.delivery else panic("both have a folded ball"))
}

// Whether the entry's delivery is in its ball's place in its scorer's version.
pub fn Run.gives(self, entry: Entry) -> ProofOnly<Bool> {
  require @is_folded()

  claim every line in @lines {
    if line.entries.has(entry) and not has_scorer_in_two_minds(line) { result }
  }

  version = @version_by(entry.id.scorer)
  proof_only(version.get(Int(entry.ball) - @first()) == entry.delivery)
}

// Returns the balls that need a row of their own. The two versions of a folded run leave out a
// scorer's earlier entries, and one that says something else still has to be shown.
pub fn Run.listed_singly(self) -> List<Line> {
  claim every line in result { @lines.has(line) }
  claim every line in @lines {
    result.has(line) == (not @is_folded() or has_scorer_in_two_minds(line))
  }

  @lines.filter(line => not @is_folded() or has_scorer_in_two_minds(line))
}

fn has_scorer_in_two_minds(line: Line) -> Bool {
  claim result == any one in line.entries {
    any other in line.entries {
      one.id.scorer == other.id.scorer and one.delivery != other.delivery
    }
  }

  Scorer.all.any(scorer => {
    latest = line.latest_by(scorer) else return false
    line.entries.any(entry => entry.id.scorer == scorer and entry.delivery != latest.delivery)
  })
}

fn scorers_disagree(line: Line) -> Bool {
  claim result
    == (line.latest_by(:a) is some(one)
      and line.latest_by(:b) is some(other)
      and one.delivery != other.delivery)

  by_a = line.latest_by(:a) else return false
  by_b = line.latest_by(:b) else return false
  by_a.delivery != by_b.delivery
}

fn Run.carries_on_to(self, next: Line) -> Bool {
  Int(@last()) + 1 == next.ball()
    and scorers_disagree(@lines[@lines.size - 1])
    and scorers_disagree(next)
}

// No run stops short: where two meet, A and B don't disagree on both sides of the join.
pub spec fn are_whole(runs: [Run]) -> Bool {
  every at in 1..runs.size {
    (end, start) = (runs[at - 1].lines[runs[at - 1].lines.size - 1], runs[at].lines[0])
    not (end.ball() + 1 == start.ball() and scorers_disagree(end) and scorers_disagree(start))
  }
}

pub proof fn has_a_run(runs: [Run], line: Line) {
  require runs.flat_map(run => run.lines).has(line)

  claim any run in runs { run.lines.has(line) }

  if runs.last() is some(last) and not last.lines.has(line) {
    has_a_run(runs[..runs.size - 1], line)
  }
}

pub fn runs_of(lines: [Line]) -> List<Run> {
  claim result.flat_map(run => run.lines) == lines.filter(line => line.is_disputed())
  claim are_whole(result)

  var runs = List<Run>()
  for at, line in lines {
    invariant runs.flat_map(run => run.lines) == lines[..at].filter(done => done.is_disputed())
    invariant are_whole(runs)

    if not line.is_disputed() { continue }

    if runs.last() is some(run) and run.carries_on_to(line) {
      runs[runs.size - 1].lines.push(line)
    } else {
      runs.push(Run { lines: [line] })
    }
  }

  runs
}
