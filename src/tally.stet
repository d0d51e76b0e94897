// A simulated scorer's count of the balls: where it has slipped, and the moves that will mend it.
// All of their entries for a ball sit on the number that this gives it, which a move keeps true.
import ./book { Ball, Shift }

// `drift` is what the slip adds to the number of each later ball.
pub table Slip | drift: Int {
  missed       | -1
  doubled      | 1
}

pub type Tally {
  slips: List<(Ball, Slip)> = [],  // Those that aren't mended yet, oldest first.
  latest: Ball = 1,
  pub readonly moves: Int = 0,
}

pub fn Tally.new() -> Tally { Tally {} }

pub fn Tally.is_out(self) -> Bool { not @slips.is_empty() }

// Call this as each ball is bowled.
pub fn Tally.count(edit self, ball: Ball, slip: Slip?) {
  @latest = ball
  if slip is some(kind) { @slips.push((ball, kind)) }
}

// Returns the number that the scorer now gives a ball, or their second entry for it. A ball that
// they missed has none until a move has made room for it.
pub fn Tally.number_of(self, ball: Ball, is_second: Bool = false) -> Ball? {
  var number = Int(ball)
  for (at, slip) in @slips {
    if at == ball and slip is :missed { return none }
    if at < ball or (at == ball and is_second) { number += slip.drift }
  }

  u32(number)
}

// Returns the move that mends the oldest slip, if that came by this ball. Every ball before the
// slip is in its place, so the move takes all that follow. A second entry lands on the first.
pub fn Tally.next_move(self, by: Ball) -> Shift? {
  (ball, slip) = try @slips.first()
  if ball > by { return none }

  last = u32(@latest + @slips.size)  // No entry is further on than this.
  match slip {
    :missed => Shift { first: ball, last, to: ball + 1 }
    :doubled => Shift { first: ball + 1, last, to: ball }
  }
}

// The oldest slip is mended. That takes no move if no entry follows it.
pub fn Tally.mend(edit self, has_moved: Bool) {
  @slips.remove(0)
  if has_moved { @moves += 1 }
}
