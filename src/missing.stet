// Finds the records that a book is known to lack, since it holds a later one by the same scorer.
import ./book { Book, Scorer }
import ./spans { Span }

// The gaps in each scorer's record numbers.
pub data Missing { a: List<Span>, b: List<Span> }

pub fn Missing.by(self, scorer: Scorer) -> [Span] {
  match scorer {
    :a => @a
    :b => @b
  }
}

fn numbers_held(log: Book, scorer: Scorer) -> List<Int> {
  var numbers = List<Int>()
  for id, _ in log.records {
    if id.scorer == scorer { numbers.push(id.number) }
  }

  numbers.sort()
  numbers
}

pub fn find(log: Book) -> Missing {
  Missing { a: spans.gaps_in(numbers_held(log, :a)), b: spans.gaps_in(numbers_held(log, :b)) }
}
