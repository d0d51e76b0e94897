// Finds the records that a book is known to lack, since it holds a later one by the same scorer.
import ./book { Book, Id, Scorer }
import ./spans { Span }

// The gaps in each scorer's record numbers.
pub data Missing { a: List<Span>, b: List<Span> }

pub fn Missing.by(self, scorer: Scorer) -> [Span] {
  match scorer {
    :a => @a
    :b => @b
  }
}

fn numbers_held(log: Book, scorer: Scorer) -> List<Int> {
  claim spans.are_rising(result)
  claim every number: Int {
    result.has(number) == (number >= 1 and log.records.has(Id { scorer, number }))
  }

  var numbers = List<Int>()
  for id, _ in log.records {
    invariant every number: Int {
      numbers.has(number)
        == (number >= 1
          and log.records.has(Id { scorer, number })
          and not _rest.has(Id { scorer, number }))
    }

    invariant every j in 0..numbers.size {
      every i in 0..j { numbers[i] != numbers[j] }
    }

    if id.scorer == scorer { numbers.push(id.number) }
  }

  numbers.sort()
  numbers
}

pub spec fn is_missing(log: Book, id: Id) -> Bool {
  not log.records.has(id)
    and any later, _ in log.records { later.scorer == id.scorer and later.number > id.number }
}

pub spec fn Missing.is_of(self, log: Book) -> Bool {
  spans.are_apart(@a) and spans.are_apart(@b) and every id: Id {
    spans.covers(@by(id.scorer), id.number) == is_missing(log, id)
  }
}

pub fn find(log: Book) -> Missing {
  claim result.is_of(log)

  Missing { a: spans.gaps_in(numbers_held(log, :a)), b: spans.gaps_in(numbers_held(log, :b)) }
}

pub proof fn same_records_same_gaps(ours: Book, theirs: Book) {
  require ours.records == theirs.records  // In any order.

  claim find(ours) == find(theirs)

  same_members_sorted(numbers_held(ours, :a), numbers_held(theirs, :a), (one, other) => one < other)
  same_members_sorted(numbers_held(ours, :b), numbers_held(theirs, :b), (one, other) => one < other)
}
