// Undoing and replacing entries.
import server/scenarios
import /src/main { run_tool }
import ./transcripts { expect_played }

// This is README.md's example.
test "a dispute ends once the wrong entry is replaced" with scenarios {
  expect_played("""
    > A records 1: 4 wd
    > B records 1: 6 wd
    > settle
    > show C
    Card on C:
      Over  Balls  Runs  Score  Deliveries
         1  1-2       5    5/0  4? wd
      Total: 5/0 in 0.1 overs
      Ball 1 is disputed: A1 says 4, B1 says 6 (counting A1)
    > B undoes B1: 4
    B3 ball 1: replace B1 with 4
    > settle
    > show C
    Card on C:
      Over  Balls  Runs  Score  Deliveries
         1  1-2       5    5/0  4 wd
      Total: 5/0 in 0.1 overs
    """)
}

test "a dispute is shown and then corrected, however bad the network is" with scenarios {
  options = each("", "--loss 80 --repeat 50 --delay 30 --nodes 5 --seed 9")
  run = run_tool("play dispute.txt {options}")
  expect run.exit_code == 0 and run.stdout.starts_with("A1 ball 1: 0\nA2 ball 2: 4\n")
  expect run.stdout.cut_text("B6 ball 6: 0\n").1 == """
    Card on B:
      Over  Balls  Runs  Score  Deliveries
         1  1-7      13   13/1  0 4 wd? out:Root 2 0 6
      Total: 13/1 in 1.0 overs
      Ball 3 is disputed: A3 says wd, B3 says 1 (counting A3)
      Only A has ball 7
    A8 ball 3: undo B3
    B7 ball 3: replace B3 with wd
    B8 ball 7: 6
    Card on C:
      Over  Balls  Runs  Score  Deliveries
         1  1-7      13   13/1  0 4 wd out:Root 2 0 6
      Total: 13/1 in 1.0 overs

    """
}

test "an undo that arrives before its target waits for it" with scenarios {
  expect_played("""
    > disconnect B
    > A records 1: 4
    > connect B
    > A undoes A1: 6
    A2 ball 1: replace A1 with 6
    > wait 1
    > log B
    Log on B:
      A2 ball 1: replace A1 with 6 (A1 hasn't arrived)
    > settle
    > log B
    Log on B:
      A1 ball 1: 4 (undone)
      A2 ball 1: replace A1 with 6
    > show B
    Card on B:
      Over  Balls  Runs  Score  Deliveries
         1  1         6    6/0  6
      Total: 6/0 in 0.1 overs
      Only A has ball 1
    """)
}

test "a repeated undo acts once, and undoing a replacement brings nothing back" with scenarios {
  expect_played("""
    > A records 1: 4 1
    > B records 1: 6 1
    > settle
    > disconnect B
    > A undoes A1
    A3 ball 1: undo A1
    > B undoes A1
    B3 ball 1: undo A1
    > connect B
    > settle
    > show C
    Card on C:
      Over  Balls  Runs  Score  Deliveries
         1  1-2       7    7/0  6 1
      Total: 7/0 in 0.2 overs
      Only B has ball 1
    > B undoes B1: 2
    B4 ball 1: replace B1 with 2
    > B undoes B4
    B5 ball 1: undo B4
    > settle
    > show C
    Card on C:
      Over  Balls  Runs  Score  Deliveries
         1  2         1    1/0  1
      Total: 1/0 in 0.1 overs
      Nobody has ball 1
    > log C
    Log on C:
      A1 ball 1: 4 (undone)
      A3 ball 1: undo A1
      B1 ball 1: 6 (undone)
      B3 ball 1: undo A1
      B4 ball 1: replace B1 with 2 (undone)
      B5 ball 1: undo B4
      A2 ball 2: 1
      B2 ball 2: 1
    """)
}

test "replacing a legal ball with a no-ball moves the end of the over" with scenarios {
  expect_played("""
    > A records 1: 0 1 2 3 4 6 wd 1+out:Root
    > show A
    Card on A:
      Over  Balls  Runs  Score  Deliveries
         1  1-6      16   16/0  0 1 2 3 4 6
         2  7-8       2   18/1  wd 1+out:Root
      Total: 18/1 in 1.1 overs
      Only A has balls 1-8
    > A undoes A1: nb
    A9 ball 1: replace A1 with nb
    > show A
    Card on A:
      Over  Balls  Runs  Score  Deliveries
         1  1-8      19   19/1  nb 1 2 3 4 6 wd 1+out:Root
      Total: 19/1 in 1.0 overs
      Only A has balls 1-8
    """)
}
