// Groups neighbouring disputes into runs, so that the card can give a long run just one row.
import ./book { Ball, Scorer }
import ./cricket { Delivery }
import ./scorecard { Line }

const min_folded = 3

// Consecutive balls on which A and B disagree, or else one disputed ball by itself.
pub type Run { pub readonly lines: List<Line> } where lines.size > 0

pub fn Run.first(self) -> Ball { @lines[0].ball() }
pub fn Run.last(self) -> Ball { @lines[@lines.size - 1].ball() }

pub fn Run.is_folded(self) -> Bool { @lines.size >= min_folded }

// Returns what the scorer's latest entry says of each ball.
pub fn Run.version_by(self, scorer: Scorer) -> List<Delivery> {
  require @is_folded()

  @lines.map(line => line.latest_by(scorer)?.delivery else panic("both have a folded ball"))
}

// Returns the balls that need a row of their own. The two versions of a folded run leave out a
// scorer's earlier entries, and one that says something else still has to be shown.
pub fn Run.listed_singly(self) -> List<Line> {
  @lines.filter(line => not @is_folded() or has_scorer_in_two_minds(line))
}

fn has_scorer_in_two_minds(line: Line) -> Bool {
  Scorer.all.any(scorer => {
    latest = line.latest_by(scorer) else return false
    line.entries.any(entry => entry.id.scorer == scorer and entry.delivery != latest.delivery)
  })
}

fn scorers_disagree(line: Line) -> Bool {
  by_a = line.latest_by(:a) else return false
  by_b = line.latest_by(:b) else return false
  by_a.delivery != by_b.delivery
}

fn Run.carries_on_to(self, next: Line) -> Bool {
  Int(@last()) + 1 == next.ball()
    and scorers_disagree(@lines[@lines.size - 1])
    and scorers_disagree(next)
}

pub fn runs_of(lines: [Line]) -> List<Run> {
  var runs = List<Run>()
  for line in lines {
    if not line.is_disputed() { continue }

    if runs.last() is some(run) and run.carries_on_to(line) {
      runs[runs.size - 1].lines.push(line)
    } else {
      runs.push(Run { lines: [line] })
    }
  }

  runs
}
