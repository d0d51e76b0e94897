// The hint that a scorer has lost count.
import server/scenarios
import ./transcripts { expect_played }

test "a missed ball is pointed out, and mended by one move" with scenarios {
  expect_played("""
    > A records 1: 1 0 4 wd 2 out:Root 0 6 1
    > B records 1: 1 0 wd 2 out:Root 0 6 1
    > settle
    > show C
    Card on C:
      Over  Balls  Runs  Score  Deliveries
         1  1-7       8    8/1  1 0 4? wd? 2? out:Root? 0?
         2  8-9       7   15/1  6? 1
      Total: 15/1 in 1.2 overs
      Out of step: A's balls 4-9 match B's 3-8
      Balls 3-8 are disputed: A says 4 wd 2 out:Root 0 6, B says wd 2 out:Root 0 6 1 (counting A)
      Only A has ball 9
    > B moves 3-8 to 4
    B9 ball 3: move 3-8 to 4-9
    > B records 3: 4
    > settle
    > show C
    Card on C:
      Over  Balls  Runs  Score  Deliveries
         1  1-7       8    8/1  1 0 4 wd 2 out:Root 0
         2  8-9       7   15/1  6 1
      Total: 15/1 in 1.2 overs
    """)
}

test "of two slips, the card points out the one with more disputes" with scenarios {
  expect_played("""
    > A records 1: 1 2 3 4 6 0 wd nb 5 1 2 out:Pope
    > B records 1: 0 1 2 3 4 1 wd 0 wd nb 5 1 2 out:Pope
    > settle
    > show C
    Card on C:
      Over  Balls  Runs  Score  Deliveries
         1  1-6      16   16/0  1? 2? 3? 4? 6? 0?
         2  7-14     12   28/2  wd nb? 5? 1? 2? out:Pope? 2 out:Pope
      Total: 28/2 in 2.0 overs
      Out of step: A's balls 6-12 match B's 8-14
      Balls 1-6 are disputed: A says 1 2 3 4 6 0, B says 0 1 2 3 4 1 (counting A)
      Balls 8-12 are disputed: A says nb 5 1 2 out:Pope, B says 0 wd nb 5 1 (counting A)
      Only B has balls 13-14
    > B undoes B12
    B15 ball 12: undo B12
    > show B
    Card on B:
      Over  Balls  Runs  Score  Deliveries
         1  1-6      16   16/0  1? 2? 3? 4? 6? 0?
         2  7-14     12   28/2  wd nb? 5? 1? 2? out:Pope 2 out:Pope
      Total: 28/2 in 2.0 overs
      Out of step: A's balls 1-4 match B's 2-5
      Balls 1-6 are disputed: A says 1 2 3 4 6 0, B says 0 1 2 3 4 1 (counting A)
      Balls 8-11 are disputed: A says nb 5 1 2, B says 0 wd nb 5 (counting A)
      Only A has ball 12
      Only B has balls 13-14
    """)
}
