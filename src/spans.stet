// Sums up a rising list of numbers, which count from 1.

// Some consecutive numbers.
pub data Span { first: Int, last: Int }

pub Span is Shown {
  fn text(self) -> Text {
    if @first == @last { "{@first}" } else { "{@first}-{@last}" }
  }
}

pub fn spans_of(numbers: [Int]) -> List<Span> {
  var spans = List<Span>()
  for number in numbers {
    if edit spans.last() is some(span) and span.last == number - 1 {
      span.last = number
    } else {
      spans.push(Span { first: number, last: number })
    }
  }

  spans
}

// Returns the numbers that were skipped.
pub fn gaps_in(numbers: [Int]) -> List<Span> {
  var gaps = List<Span>(), previous = 0
  for number in numbers {
    if number > previous + 1 { gaps.push(Span { first: previous + 1, last: number - 1 }) }
    previous = number
  }

  gaps
}
