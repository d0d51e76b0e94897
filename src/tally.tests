test "a scorer misnumbers every ball after a slip, until it's mended" {
  var tally = Tally.new()
  slips: List<Slip?> = [none, :missed, none, :doubled, none]
  for at, slip in slips { tally.count(u32(at + 1), slip) }
  balls: List<Ball> = [1, 2, 3, 4, 5]
  expect balls.map(ball => tally.number_of(ball)) == [1, none, 2, 3, 5]
  expect tally.number_of(4, is_second: true) == 4
  expect tally.next_move(1) is none
  expect tally.next_move(2) == Shift { first: 2, last: 7, to: 3 }

  tally.mend(true)
  expect balls.map(ball => tally.number_of(ball)) == [1, 2, 3, 4, 6]
  expect tally.next_move(5) == Shift { first: 5, last: 6, to: 4 }

  tally.mend(true)
  expect tally.number_of(4, is_second: true) == 4 and tally.number_of(5) == 5
  expect not tally.is_out() and tally.moves == 2
}
