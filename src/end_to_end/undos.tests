// Undoing and replacing entries.
import server/scenarios
import /src/main { run_tool }
import ./transcripts { expect_played }

test "a dispute is shown and then corrected, however bad the network is" with scenarios {
  options = each("", "--loss 80 --repeat 50 --delay 30 --nodes 5 --seed 9")
  run = run_tool("play dispute.txt {options}")
  expect run.exit_code == 0 and run.stdout.starts_with("A1 ball 1: 0\nA2 ball 2: 4\n")
  expect run.stdout.cut_text("B6 ball 6: 0\n").1 == """
    Card on B:
      Over  Balls  Runs  Score  Deliveries
         1  1-7      13   13/1  0 4 wd? out:Root 2 0 6
      Total: 13/1 in 1.0 overs
      Ball 3 is disputed: A3 says wd, B3 says 1 (counting A3)
      Only A has ball 7
    A8 ball 3: undo B3
    B7 ball 3: replace B3 with wd
    B8 ball 7: 6
    Card on C:
      Over  Balls  Runs  Score  Deliveries
         1  1-7      13   13/1  0 4 wd out:Root 2 0 6
      Total: 13/1 in 1.0 overs

    """
}

test "an undo that arrives before its target waits for it" with scenarios {
  expect_played("""
    > disconnect B
    > A records 1: 4
    > connect B
    > A undoes A1: 6
    A2 ball 1: replace A1 with 6
    > wait 1
    > log B
    Log on B:
      A2 ball 1: replace A1 with 6 (A1 hasn't arrived)
    > settle
    > log B
    Log on B:
      A1 ball 1: 4 (undone)
      A2 ball 1: replace A1 with 6
    > show B
    Card on B:
      Over  Balls  Runs  Score  Deliveries
         1  1         6    6/0  6
      Total: 6/0 in 0.1 overs
      Only A has ball 1
    """)
}
