// The remark on records that a card is known to lack.
import server/scenarios
import ./transcripts { expect_played }

test "a card that has missed corrections says so until it catches up" with scenarios {
  expect_played("""
    > A records 1: out:Root
    > B records 1: out:Root
    > settle
    > disconnect C
    > A undoes A1: 0
    A2 ball 1: replace A1 with 0
    > B undoes B1: 0
    B2 ball 1: replace B1 with 0
    > connect C
    > A records 2: 4
    > B records 2: 4
    > wait 1
    > show C
    Card on C:
      Over  Balls  Runs  Score  Deliveries
         1  1-2       4    4/1  out:Root 4
      Total: 4/1 in 0.2 overs
      Still waiting for A2, B2
    > settle
    > show C
    Card on C:
      Over  Balls  Runs  Score  Deliveries
         1  1-2       4    4/0  0 4
      Total: 4/0 in 0.2 overs
    """)
}

test "the records that a card lacks are given as ranges, straight after the total" with scenarios {
  expect_played("""
    > A records 1: 1 0 4 2 6 3
    > B records 1: 0 4 2 6 3
    > settle
    > disconnect A
    > disconnect B
    > A records 7: 1 1 1
    > B records 6: 1 1
    > connect A
    > connect B
    > A records 10: 2
    > disconnect A
    > A records 11: 4
    > connect A
    > A undoes A11: 6
    A12 ball 11: replace A11 with 6
    > B records 8: 1
    > disconnect B
    > B records 9: 2
    > connect B
    > wait 1
    > show C
    Card on C:
      Over  Balls  Runs  Score  Deliveries
         1  1-6      16   16/0  1? 0? 4? 2? 6? 3
         2  8-11      9   25/0  1 2 6
      Total: 25/0 in 1.3 overs
      Still waiting for A7-A9, A11, B6-B7
      Out of step: A's balls 2-6 match B's 1-5
      Balls 1-5 are disputed: A says 1 0 4 2 6, B says 0 4 2 6 3 (counting A)
      Only A has balls 6, 10-11
      Only B has ball 8
      Nobody has balls 7, 9
    > log C
    Log on C:
      A1 ball 1: 1
      B1 ball 1: 0
      A2 ball 2: 0
      B2 ball 2: 4
      A3 ball 3: 4
      B3 ball 3: 2
      A4 ball 4: 2
      B4 ball 4: 6
      A5 ball 5: 6
      B5 ball 5: 3
      A6 ball 6: 3
      B8 ball 8: 1
      A10 ball 10: 2
      A12 ball 11: replace A11 with 6 (A11 hasn't arrived)
    """)
}
