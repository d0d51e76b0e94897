// Lost, slow and repeated messages, disconnections and crashes.
import server/scenarios { CommandResult, run_command, write_file }
import /src/main { run_tool, with_tool }
import ./transcripts { expect_played }

test "nodes that are apart each show their own card" with scenarios {
  input = "disconnect A\ndisconnect B\nA records 1: 4\nB records 1: 6\nsettle\n"
  (node, total) = each(("A", "4/0 in 0.1"), ("B", "6/0 in 0.1"), ("C", "0/0 in 0.0"))
  expect run_tool("play", "{input}show {node}").stdout.contains("Total: {total} overs")
}

test "each option brings its own fault, which doesn't happen without it" with scenarios {
  (command, option, others, sign) = each(
    ("play dispute.txt", "--loss 50", "--repeat 50 --delay 9", "(lost)"),
    ("play dispute.txt", "--repeat 50", "--loss 50 --delay 9", "(repeated)"),
    ("simulate --overs 2", "--loss 50", "--loss 0", "(lost)"),
    ("simulate --overs 2", "--repeat 50", "--repeat 0", "(repeated)"),
    ("simulate --overs 2", "--crashes 50", "--crashes 0 --dropouts 50", " crashes\n"),
    ("simulate --overs 2", "--dropouts 50", "--dropouts 0 --crashes 50", " disconnects\n"),
    ("simulate --overs 2", "--mistakes 50", "--mistakes 0 --crashes 50", ": replace "),
    ("simulate --overs 2", "--slips 50", "--slips 0 --crashes 50", ": move "),
  )

  expect run_tool("{command} --trace {option}").stdout.contains(sign)
  run = run_tool("{command} --trace {others}")
  expect run.exit_code == 0 and not run.stdout.contains(sign)
}

test "a record is only slow to arrive if there's a delay" with scenarios {
  input = "A records 1: 4\nwait 1\nlog B"
  expect run_tool("play", input).stdout.ends_with("Log on B:\n  A1 ball 1: 4\n")
  expect run_tool("play --delay 1000", input).stdout.ends_with("Log on B:\n")
}

test "a trace shows a restarted node catching up" with scenarios {
  input = "crash B\nA records 1: 4\nwait 1\nrestart B\nsettle"
  expect run_tool("play --nodes 2 --trace", input).stdout == """
    [0] B crashes
    [0] A saves A1 ball 1: 4
    [0] A sends A1 to B
    A1 ball 1: 4
    [1] A sends summary A1 B0 to B
    [1] B restarts with 0 records
    [2] B gets summary A1 B0 from A
    [2] B sends summary A0 B0 to A
    [3] A gets summary A0 B0 from B
    [3] A sends A1 to B
    [4] B gets A1 from A
    [4] B saves A1 ball 1: 4

    """
}

test "a restarted scorer goes on from its disk, and catches up from a scoreboard" with scenarios {
  expect_played("""
    > disconnect B
    > A records 1: 1 4
    > B records 1: 1 6
    > settle
    > crash A
    > connect B
    > settle
    > show B
    Card on B:
      Over  Balls  Runs  Score  Deliveries
         1  1-2       5    5/0  1 4?
      Total: 5/0 in 0.2 overs
      Ball 2 is disputed: A2 says 4, B2 says 6 (counting A2)
    > B undoes B2: 4
    B3 ball 2: replace B2 with 4
    > settle
    > disconnect B
    > restart A
    > A records 3: wd
    > settle
    > show A
    Card on A:
      Over  Balls  Runs  Score  Deliveries
         1  1-3       6    6/0  1 4 wd
      Total: 6/0 in 0.2 overs
      Only A has ball 3
    """)
}

test "a scoreboard that was down for a correction catches up on a bad network" with scenarios {
  script = """
    A records 1: nb+4 out:Root 2
    B records 1: nb+4 out:Pope
    crash C
    settle
    B undoes B2: out:Root
    restart C
    settle
    show C
    """

  stdout = """
    A1 ball 1: nb+4
    A2 ball 2: out:Root
    A3 ball 3: 2
    B1 ball 1: nb+4
    B2 ball 2: out:Pope
    B3 ball 2: replace B2 with out:Root
    Card on C:
      Over  Balls  Runs  Score  Deliveries
         1  1-3       7    7/1  nb+4 out:Root 2
      Total: 7/1 in 0.2 overs
      Only A has ball 3

    """

  with_tool(() => {
    write_file("innings.txt", script)
    expect run_command("play innings.txt --nodes 5 --loss 70 --repeat 50 --delay 20 --seed 3")
      == CommandResult { exit_code: 0, stdout }
  })
}
