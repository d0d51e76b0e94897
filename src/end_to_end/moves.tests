// Moving entries, and undoing moves.
import server/scenarios
import ./transcripts { expect_played }

test "a ball that was entered twice is mended by moving the rest back onto it" with scenarios {
  expect_played("""
    > A records 1: 1 4 4 0 6 2
    > B records 1: 1 4 0 6 2
    > settle
    > show B
    Card on B:
      Over  Balls  Runs  Score  Deliveries
         1  1-6      17   17/0  1 4 4? 0? 6? 2
      Total: 17/0 in 1.0 overs
      Balls 3-5 are disputed: A says 4 0 6, B says 0 6 2 (counting A)
      Only A has ball 6
    > A moves 3-4294967295 to 2
    A7 ball 3: move 3-4294967295 to 2-4294967294
    > A records 6: 3
    > B records 6: 3
    > settle
    > show B
    Card on B:
      Over  Balls  Runs  Score  Deliveries
         1  1-6      16   16/0  1 4 0 6 2 3
      Total: 16/0 in 1.0 overs
    > log B
    Log on B:
      A1 ball 1: 1
      B1 ball 1: 1
      A2 ball 2: 4
      B2 ball 2: 4
      A3 ball 3: 4 (now ball 2)
      A7 ball 3: move 3-4294967295 to 2-4294967294
      B3 ball 3: 0
      A4 ball 4: 0 (now ball 3)
      B4 ball 4: 6
      A5 ball 5: 6 (now ball 4)
      B5 ball 5: 2
      A6 ball 6: 2 (now ball 5)
      A8 ball 6: 3
      B6 ball 6: 3
    """)
}

test "an entry sits where the latest move that isn't undone put it" with scenarios {
  expect_played("""
    > B records 1: 1 2 3
    > B moves 2-3 to 4
    B4 ball 2: move 2-3 to 4-5
    > B moves 5 to 7
    B5 ball 5: move 5 to 7
    > settle
    > show A
    Card on A:
      Over  Balls  Runs  Score  Deliveries
         1  1-7       6    6/0  1 2 3
      Total: 6/0 in 0.3 overs
      Only B has balls 1, 4, 7
      Nobody has balls 2-3, 5-6
    > A undoes B4
    A1 ball 2: undo B4
    > B undoes B4
    B6 ball 2: undo B4
    > settle
    > show C
    Card on C:
      Over  Balls  Runs  Score  Deliveries
         1  1-7       6    6/0  1 2 3
      Total: 6/0 in 0.3 overs
      Only B has balls 1-2, 7
      Nobody has balls 3-6
    > log C
    Log on C:
      B1 ball 1: 1
      A1 ball 2: undo B4
      B2 ball 2: 2
      B4 ball 2: move 2-3 to 4-5 (undone)
      B6 ball 2: undo B4
      B3 ball 3: 3 (now ball 7)
      B5 ball 5: move 5 to 7
    > A undoes B5
    A2 ball 5: undo B5
    > show A
    Card on A:
      Over  Balls  Runs  Score  Deliveries
         1  1-3       6    6/0  1 2 3
      Total: 6/0 in 0.3 overs
      Only B has balls 1-3
    """)
}

test "an undo hits its target wherever that's moved, but a replacement stays put" with scenarios {
  expect_played("""
    > B records 1: 1 4 6 2
    > settle
    > disconnect A
    > A undoes B2: 0
    A1 ball 2: replace B2 with 0
    > B undoes B4: 3
    B5 ball 4: replace B4 with 3
    > B moves 2-4 to 3
    B6 ball 2: move 2-4 to 3-5
    > B undoes B3: nb
    B7 ball 4: replace B3 with nb
    > connect A
    > settle
    > show A
    Card on A:
      Over  Balls  Runs  Score  Deliveries
         1  1-5       5    5/0  1 0 nb 3
      Total: 5/0 in 0.3 overs
      Only A has ball 2
      Only B has balls 1, 4-5
      Nobody has ball 3
      A1 is on ball 2, but replaces B2, which is on ball 3
    > log A
    Log on A:
      B1 ball 1: 1
      A1 ball 2: replace B2 with 0
      B2 ball 2: 4 (now ball 3) (undone)
      B6 ball 2: move 2-4 to 3-5
      B3 ball 3: 6 (now ball 4) (undone)
      B4 ball 4: 2 (undone)
      B5 ball 4: replace B4 with 3 (now ball 5)
      B7 ball 4: replace B3 with nb
    """)
}

test "a move that arrives before its entries takes them when they come" with scenarios {
  expect_played("""
    > disconnect C
    > B records 1: 1 4 6
    > connect C
    > B moves 2-3 to 3
    B4 ball 2: move 2-3 to 3-4
    > wait 1
    > log C
    Log on C:
      B4 ball 2: move 2-3 to 3-4
    > show C
    Card on C:
      Total: 0/0 in 0.0 overs
      Still waiting for B1-B3
    > crash B
    > crash C
    > restart B
    > restart C
    > settle
    > show C
    Card on C:
      Over  Balls  Runs  Score  Deliveries
         1  1-4      11   11/0  1 4 6
      Total: 11/0 in 0.3 overs
      Only B has balls 1, 3-4
      Nobody has ball 2
    """)
}

test "a doubled ball's second entry counts over a correction until it's undone" with scenarios {
  expect_played("""
    > A records 1: 1 4 4 2
    > B records 1: 1 4 2
    > A moves 3-4 to 2
    A5 ball 3: move 3-4 to 2-3
    > settle
    > B undoes A2: 6
    B4 ball 2: replace A2 with 6
    > B undoes B2: 6
    B5 ball 2: replace B2 with 6
    > settle
    > show C
    Card on C:
      Over  Balls  Runs  Score  Deliveries
         1  1-3       7    7/0  1 4? 2
      Total: 7/0 in 0.3 overs
      Ball 2 is disputed: A3 says 4, B5 says 6, B4 says 6 (counting A3)
    > A undoes A3
    A6 ball 2: undo A3
    > settle
    > show C
    Card on C:
      Over  Balls  Runs  Score  Deliveries
         1  1-3       9    9/0  1 6 2
      Total: 9/0 in 0.3 overs
      Only B has ball 2
    """)
}
