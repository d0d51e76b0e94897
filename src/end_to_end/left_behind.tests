// The remark on a replacement that isn't on its target's ball.
import server/scenarios
import ./transcripts { expect_played }

test "a correction that crosses a move is pointed out until it's moved too" with scenarios {
  expect_played("""
    > B records 1: 1 6
    > settle
    > B moves 2 to 3
    B3 ball 2: move 2 to 3
    > B undoes B2: 4
    B4 ball 3: replace B2 with 4
    > A undoes B2: 4
    A1 ball 2: replace B2 with 4
    > settle
    > show C
    Card on C:
      Over  Balls  Runs  Score  Deliveries
         1  1-3       9    9/0  1 4 4
      Total: 9/0 in 0.3 overs
      Only A has ball 2
      Only B has balls 1, 3
      A1 is on ball 2, but replaces B2, which is on ball 3
    > A moves 2 to 3
    A2 ball 2: move 2 to 3
    > settle
    > show C
    Card on C:
      Over  Balls  Runs  Score  Deliveries
         1  1-3       5    5/0  1 4
      Total: 5/0 in 0.2 overs
      Only B has ball 1
      Nobody has ball 2
    """)
}

test "corrections that an undone move leaves behind are pointed out in order" with scenarios {
  expect_played("""
    > A records 1: 1 2 3
    > A moves 1-3 to 11
    A4 ball 1: move 1-3 to 11-13
    > A undoes A3: 6
    A5 ball 13: replace A3 with 6
    > A undoes A2: 4
    A6 ball 12: replace A2 with 4
    > settle
    > B undoes A2: 4
    B1 ball 12: replace A2 with 4
    > A undoes A4
    A7 ball 1: undo A4
    > settle
    > show C
    Card on C:
      Over  Balls  Runs  Score  Deliveries
         1  1-13     11   11/0  1 4 6
      Total: 11/0 in 0.3 overs
      Only A has balls 1, 13
      Nobody has balls 2-11
      A6 is on ball 12, but replaces A2, which is on ball 2
      B1 is on ball 12, but replaces A2, which is on ball 2
      A5 is on ball 13, but replaces A3, which is on ball 3
    > B undoes B1
    B2 ball 12: undo B1
    > A moves 12-13 to 2
    A8 ball 12: move 12-13 to 2-3
    > settle
    > show C
    Card on C:
      Over  Balls  Runs  Score  Deliveries
         1  1-3      11   11/0  1 4 6
      Total: 11/0 in 0.3 overs
      Only A has balls 1-3
    > A undoes A8
    A9 ball 12: undo A8
    > show A
    Card on A:
      Over  Balls  Runs  Score  Deliveries
         1  1-13     11   11/0  1 4 6
      Total: 11/0 in 0.3 overs
      Only A has balls 1, 12-13
      Nobody has balls 2-11
      A6 is on ball 12, but replaces A2, which is on ball 2
      A5 is on ball 13, but replaces A3, which is on ball 3
    """)
}

test "there's no remark on a replacement whose target a move passed over" with scenarios {
  expect_played("""
    > A records 1: 1 2 3 4
    > B records 1: 1 6 0
    > settle
    > A undoes B3: 4
    A5 ball 3: replace B3 with 4
    > B undoes B2: 3
    B4 ball 2: replace B2 with 3
    > settle
    > B moves 2-3 to 3
    B5 ball 2: move 2-3 to 3-4
    > B records 2: 2
    > settle
    > show C
    Card on C:
      Over  Balls  Runs  Score  Deliveries
         1  1-4      11   11/0  1 2 4? 4
      Total: 11/0 in 0.4 overs
      Ball 3 is disputed: A5 says 4, A3 says 3, B4 says 3 (counting A5)
      Only A has ball 4
    """)
}

test "correcting a replacement that was left behind removes the remark" with scenarios {
  expect_played("""
    > B records 1: 1 6
    > settle
    > B moves 2 to 3
    B3 ball 2: move 2 to 3
    > B undoes B2: 4
    B4 ball 3: replace B2 with 4
    > A undoes B2: 2
    A1 ball 2: replace B2 with 2
    > settle
    > A undoes A1: 4
    A2 ball 2: replace A1 with 4
    > settle
    > show C
    Card on C:
      Over  Balls  Runs  Score  Deliveries
         1  1-3       9    9/0  1 4 4
      Total: 9/0 in 0.3 overs
      Only A has ball 2
      Only B has balls 1, 3
    """)
}
