// What can happen when a ball is bowled, and how a scorer writes it down.

pub const balls_per_over = 6

pub table Kind | penalty: u8 | mark: Str {
  legal        | 0           | ""
  wide         | 1           | "wd"
  no_ball      | 1           | "nb"
}

pub data Delivery {
  kind: Kind = :legal,
  runs: u32 = 0,  // These are on top of the penalty for a wide or a no-ball.
  dismissed: Text? = none,
}

pub fn Delivery.is_legal(self) -> Bool {
  claim result == (@kind != :wide and @kind != :no_ball)

  @kind is :legal
}

// Returns what this delivery adds to the batting side's total.
pub fn Delivery.total_runs(self) -> Int {
  claim result == if @is_legal() { Int(@runs) } else { Int(@runs) + 1 }

  Int(@runs) + @kind.penalty
}

// Writes a delivery as one word, such as 4, wd, nb+2, out:Root or 1+out:Root.
pub fn Delivery.notation(self) -> Text {
  var parts = List<Text>()
  if not @is_legal() { parts.push(@kind.mark) }
  if @runs > 0 { parts.push("{@runs}") }
  if @dismissed is some(batter) { parts.push("out:{batter}") }
  if parts.is_empty() { "0" } else { parts.join("+") }
}

// Reads what `notation` writes. Each part is optional, but they have to be in that order.
pub fn parse_delivery(word: Str) -> Delivery? {
  var parts = word.split('+').list(), delivery = Delivery {}
  if Kind.all.first_where(kind => kind != :legal and parts.first() == kind.mark) is some(kind) {
    delivery.kind = kind
    parts.remove(0)
  }

  if parts.first()?.parse_digits(10) is some(runs) {
    delivery.runs = try u32.of(runs)
    parts.remove(0)
  }

  if parts.first()?.strip_prefix("out:") is some(batter) and is_name(batter) {
    delivery.dismissed = batter
    parts.remove(0)
  }

  if parts.is_empty() { delivery } else { none }
}

fn is_name(text: Str) -> Bool {
  not text.is_empty() and text.char_list().all(c => not c.is_space() and not c.is_unsafe_to_print())
}
