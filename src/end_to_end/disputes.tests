// How a card shows disputes, and folds a run of them into one row.
import server/scenarios
import ./transcripts { expect_played }

test "three disputes in a row are folded, but not two, and all come in ball order" with scenarios {
  expect_played("""
    > A records 1: 1 2 0 4 6 1 3 2
    > B records 1: 2 1 0 6 4 0 3 1
    > settle
    > show C
    Card on C:
      Over  Balls  Runs  Score  Deliveries
         1  1-6      14   14/0  1? 2? 0 4? 6? 1?
         2  7-8       5   19/0  3 2?
      Total: 19/0 in 1.2 overs
      Ball 1 is disputed: A1 says 1, B1 says 2 (counting A1)
      Ball 2 is disputed: A2 says 2, B2 says 1 (counting A2)
      Balls 4-6 are disputed: A says 4 6 1, B says 6 4 0 (counting A)
      Ball 8 is disputed: A8 says 2, B8 says 1 (counting A8)
    """)
}

test "a folded run crosses the end of an over, and is in the usual notation" with scenarios {
  expect_played("""
    > A records 1: 0 1 0 2 04 nb+4 1+out:Root wd+0 6
    A1 ball 1: 0
    A2 ball 2: 1
    A3 ball 3: 0
    A4 ball 4: 2
    A5 ball 5: 4
    A6 ball 6: nb+4
    A7 ball 7: 1+out:Root
    A8 ball 8: wd
    A9 ball 9: 6
    > B records 1: 0 1 0 2 6 nb 1+out:Pope wd+2 4
    > settle
    > show A
    Card on A:
      Over  Balls  Runs  Score  Deliveries
         1  1-7      13   13/1  0 1 0 2 4? nb+4? 1+out:Root?
         2  8-9       7   20/1  wd? 6?
      Total: 20/1 in 1.1 overs
      Balls 5-9 are disputed: A says 4 nb+4 1+out:Root wd 6, B says 6 nb 1+out:Pope wd+2 4 (counting A)
    > show B
    Card on B:
      Over  Balls  Runs  Score  Deliveries
         1  1-7      13   13/1  0 1 0 2 4? nb+4? 1+out:Root?
         2  8-9       7   20/1  wd? 6?
      Total: 20/1 in 1.1 overs
      Balls 5-9 are disputed: A says 4 nb+4 1+out:Root wd 6, B says 6 nb 1+out:Pope wd+2 4 (counting A)
    """)
}

test "a folded run ends at a ball that one scorer or nobody has" with scenarios {
  expect_played("""
    > A records 1: 1 1 1 2 1 1
    > A records 8: 4 4 4
    > B records 1: 0 0 0
    > B records 5: 0 0
    > B records 8: 6 6 6 3
    > settle
    > show C
    Card on C:
      Over  Balls  Runs  Score  Deliveries
         1  1-6       7    7/0  1? 1? 1? 2 1? 1?
         2  8-11     15   22/0  4? 4? 4? 3
      Total: 22/0 in 1.4 overs
      Balls 1-3 are disputed: A says 1 1 1, B says 0 0 0 (counting A)
      Ball 5 is disputed: A5 says 1, B4 says 0 (counting A5)
      Ball 6 is disputed: A6 says 1, B5 says 0 (counting A6)
      Balls 8-10 are disputed: A says 4 4 4, B says 6 6 6 (counting A)
      Only A has ball 4
      Only B has ball 11
      Nobody has ball 7
    """)
}

test "a correction splits a folded run, and the log still gives identities" with scenarios {
  expect_played("""
    > A records 1: 1 2 3 4 6 1
    > B records 1: 0 0 0 0 0 0
    > settle
    > show C
    Card on C:
      Over  Balls  Runs  Score  Deliveries
         1  1-6      17   17/0  1? 2? 3? 4? 6? 1?
      Total: 17/0 in 1.0 overs
      Balls 1-6 are disputed: A says 1 2 3 4 6 1, B says 0 0 0 0 0 0 (counting A)
    > B undoes B3: 3
    B7 ball 3: replace B3 with 3
    > B undoes B5: wd
    B8 ball 5: replace B5 with wd
    > settle
    > show C
    Card on C:
      Over  Balls  Runs  Score  Deliveries
         1  1-6      17   17/0  1? 2? 3 4? 6? 1?
      Total: 17/0 in 1.0 overs
      Ball 1 is disputed: A1 says 1, B1 says 0 (counting A1)
      Ball 2 is disputed: A2 says 2, B2 says 0 (counting A2)
      Balls 4-6 are disputed: A says 4 6 1, B says 0 wd 0 (counting A)
    > log C
    Log on C:
      A1 ball 1: 1
      B1 ball 1: 0
      A2 ball 2: 2
      B2 ball 2: 0
      A3 ball 3: 3
      B3 ball 3: 0 (undone)
      B7 ball 3: replace B3 with 3
      A4 ball 4: 4
      B4 ball 4: 0
      A5 ball 5: 6
      B5 ball 5: 0 (undone)
      B8 ball 5: replace B5 with wd
      A6 ball 6: 1
      B6 ball 6: 0
    """)
}

test "a run is folded where its entries sit after moves" with scenarios {
  expect_played("""
    > A records 1: 1 4 6 2
    > B records 1: 1 4 6 2
    > B moves 1-4 to 2
    B5 ball 1: move 1-4 to 2-5
    > settle
    > show C
    Card on C:
      Over  Balls  Runs  Score  Deliveries
         1  1-5      15   15/0  1 4? 6? 2? 2
      Total: 15/0 in 0.5 overs
      Balls 2-4 are disputed: A says 4 6 2, B says 1 4 6 (counting A)
      Only A has ball 1
      Only B has ball 5
    > A undoes B5
    A5 ball 1: undo B5
    > settle
    > show C
    Card on C:
      Over  Balls  Runs  Score  Deliveries
         1  1-4      13   13/0  1 4 6 2
      Total: 13/0 in 0.4 overs
    """)
}

test "folded runs come after the hint, and before the balls that one scorer has" with scenarios {
  expect_played("""
    > A records 1: 1 4 2 6 0 0 1 wd 3 out:Pope 2
    > B records 1: 1 2 6 0 0 1 wd 3 out:Pope 2
    > settle
    > show C
    Card on C:
      Over  Balls  Runs  Score  Deliveries
         1  1-6      13   13/0  1 4? 2? 6? 0 0?
         2  7-11      7   20/1  1? wd? 3? out:Pope? 2
      Total: 20/1 in 1.4 overs
      Out of step: A's balls 3-11 match B's 2-10
      Balls 2-4 are disputed: A says 4 2 6, B says 2 6 0 (counting A)
      Balls 6-10 are disputed: A says 0 1 wd 3 out:Pope, B says 1 wd 3 out:Pope 2 (counting A)
      Only A has ball 11
    """)
}

test "a folded ball keeps its own row if one scorer's entries for it differ" with scenarios {
  expect_played("""
    > A records 1: 1 2 3
    > B records 1: 0 0 0
    > A records 1: 1
    > B records 2: wd
    > settle
    > show C
    Card on C:
      Over  Balls  Runs  Score  Deliveries
         1  1-3       6    6/0  1? 2? 3?
      Total: 6/0 in 0.3 overs
      Balls 1-3 are disputed: A says 1 2 3, B says 0 wd 0 (counting A)
      Ball 2 is disputed: A2 says 2, B4 says wd, B2 says 0 (counting A2)
    """)
}
