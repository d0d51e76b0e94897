// Sums up a rising list of numbers, which count from 1.

// Some consecutive numbers.
pub data Span { first: Int, last: Int }

pub fn Span.just(number: Int) -> Span { Span { first: number, last: number } }

pub Span is Shown {
  fn text(self) -> Text {
    if @first == @last { "{@first}" } else { "{@first}-{@last}" }
  }
}

pub fn spans_of(numbers: [Int]) -> List<Span> {
  var spans = List<Span>()
  for number in numbers {
    if edit spans.last() is some(span) and span.last == number - 1 {
      span.last = number
    } else {
      spans.push(Span.just(number))
    }
  }

  spans
}

pub spec fn covers(spans: [Span], number: Int) -> Bool {
  any span in spans { span.first <= number <= span.last }
}

// The spans come lowest first, none is empty, and no two could be joined.
pub spec fn are_apart(spans: [Span]) -> Bool {
  every j, span in spans {
    1 <= span.first <= span.last and every i in 0..j { spans[i].last + 1 < span.first }
  }
}

pub spec fn are_rising(numbers: [Int]) -> Bool {
  numbers.strictly_sorted((one, other) => one < other) and every number in numbers { number >= 1 }
}

pub spec fn are_gaps_in(gaps: [Span], numbers: [Int]) -> Bool {
  are_apart(gaps) and every number: Int {
    covers(gaps, number)
      == (number >= 1 and not numbers.has(number) and any later in numbers { later > number })
  }
}

// Returns the numbers that were skipped.
pub fn gaps_in(numbers: [Int]) -> List<Span> {
  claim if are_rising(numbers) { are_gaps_in(result, numbers) }

  var gaps = List<Span>(), previous = 0
  for at, number in numbers {
    invariant previous == if at == 0 { 0 } else { numbers[at - 1] }
    invariant if are_rising(numbers) {
      are_apart(gaps) and (every gap in gaps { gap.last < previous }) and every skipped: Int {
        covers(gaps, skipped) == (1 <= skipped < previous and not numbers.has(skipped))
      }
    }

    if number > previous + 1 { gaps.push(Span { first: previous + 1, last: number - 1 }) }
    previous = number
  }

  gaps
}
