// These tests run the real main on a simulated machine.
import server/scenarios { CommandResult, run_command }

const dispute: [u8] = embed "../examples/dispute.txt"

fn with_tool(scene: fn()) {
  scenarios.run(main, autostart: false, files: [("dispute.txt", dispute.utf8_lossy())], scene)
}

// Runs one command on a new machine.
pub fn run_tool(arguments: Str, input: Str = "") -> CommandResult {
  var result = CommandResult {}
  with_tool(() => { result = run_command(arguments, input: input) })
  result
}

pub fn failure(exit_code: Int, message: Str, stdout: Str = "") -> CommandResult {
  CommandResult { exit_code, stdout, stderr: "scorers: {message}\n" }
}

test "nodes that are apart each show their own card" with scenarios {
  input = "disconnect A\ndisconnect B\nA records 1: 4\nB records 1: 6\nsettle\n"
  (node, total) = each(("A", "4/0 in 0.1"), ("B", "6/0 in 0.1"), ("C", "0/0 in 0.0"))
  with_tool(() => {
    expect run_command("play", input: "{input}show {node}").stdout.contains("Total: {total} overs")
  })
}

test "each option brings its own fault, which doesn't happen without it" with scenarios {
  (command, option, others, sign) = each(
    ("play dispute.txt", "--loss 50", "--repeat 50 --delay 9", "(lost)"),
    ("play dispute.txt", "--repeat 50", "--loss 50 --delay 9", "(repeated)"),
    ("simulate --overs 2", "--loss 50", "--loss 0", "(lost)"),
    ("simulate --overs 2", "--repeat 50", "--repeat 0", "(repeated)"),
    ("simulate --overs 2", "--crashes 50", "--crashes 0 --dropouts 50", " crashes\n"),
    ("simulate --overs 2", "--dropouts 50", "--dropouts 0 --crashes 50", " disconnects\n"),
    ("simulate --overs 2", "--mistakes 50", "--mistakes 0 --crashes 50", ": replace "),
    ("simulate --overs 2", "--slips 50", "--slips 0 --crashes 50", ": move "),
  )

  with_tool(() => {
    expect run_command("{command} --trace {option}").stdout.contains(sign)
    run = run_command("{command} --trace {others}")
    expect run.exit_code == 0 and not run.stdout.contains(sign)
  })
}

test "a record is only slow to arrive if there's a delay" with scenarios {
  input = "A records 1: 4\nwait 1\nlog B"
  with_tool(() => {
    expect run_command("play", input: input).stdout.ends_with("Log on B:\n  A1 ball 1: 4\n")
    expect run_command("play --delay 1000", input: input).stdout.ends_with("Log on B:\n")
  })
}

test "a trace shows a restarted node catching up" with scenarios {
  input = "crash B\nA records 1: 4\nwait 1\nrestart B\nsettle"
  with_tool(() => {
    expect run_command("play --nodes 2 --trace", input: input).stdout == """
      [0] B crashes
      [0] A saves A1 ball 1: 4
      [0] A sends A1 to B
      A1 ball 1: 4
      [1] A sends summary A1 B0 to B
      [1] B restarts with 0 records
      [2] B gets summary A1 B0 from A
      [2] B sends summary A0 B0 to A
      [3] A gets summary A0 B0 from B
      [3] A sends A1 to B
      [4] B gets A1 from A
      [4] B saves A1 ball 1: 4

      """
  })
}

test "a simulation with nothing going wrong has two records for each ball" with scenarios {
  options =
    "--overs 1 --nodes 2 --mistakes 0 --crashes 0 --dropouts 0 --loss 0 --repeat 0 --delay 1"
  with_tool(() => {
    expect run_command("simulate {options}").stdout == """
      Ticks: 90, crashes: 0
      Messages: 54, lost: 0, repeated: 0
      Records: 18, undos: 0, undone by both scorers: 0
      Undos that reached a node before their target: 0
      Card on every node at the close of play:
        Over  Balls  Runs  Score  Deliveries
           1  1-9      13   13/1  1 wd 1 out:Adams wd nb+2 1 1 4
        Total: 13/1 in 1.0 overs
      After 0 more records, every node shows 13/1 in 1.0 overs, which is what happened.

      """
  })
}

test "a simulation with slips counts its moves after its records" with scenarios {
  with_tool(() => {
    run = run_command("simulate --overs 2 --slips 30 --trace")
    lines = run.stdout.lines()
    saved = lines.filter_map(line => line.cut_text(" saves ").1)
    moves = Set.of(saved.filter(record => record.contains(": move "))).size
    at = lines.find_where(line => line.starts_with("Records: ")) else panic("no count of records")
    expect run.exit_code == 0 and moves > 0 and lines[at + 1] == "Moves: {moves}"
    expect run_command("simulate --overs 1 --slips 1").stdout.contains("\nMoves: 0\n")
    expect run_command("simulate --slips 101").exit_code == 2
  })
}

test "a simulation is decided by its seed" with scenarios {
  with_tool(() => {
    first = run_command("simulate --overs 2 --trace")
    expect first.exit_code == 0 and first.stdout.ends_with("2.0 overs, which is what happened.\n")
    expect run_command("simulate --overs 2 --trace") == first
    expect run_command("simulate --overs 2 --trace --seed 2") != first
  })
}

// No option breaks a rule, so these two give the nodes no time to catch up.
fn impatient_simulation() -> u8 {
  plan = Plan { overs: 1, mistakes: 0, crashes: 0, dropouts: 100 }
  simulate_innings(plan, Setup { patience: 0 })
}

fn impatient_play() -> u8 { play_script(none, Setup { patience: 0 }) }

test "a simulation that breaks a rule says so, and ends with 1" with scenarios {
  scenarios.run(impatient_simulation, autostart: false, () => {
    expect run_command("") == CommandResult {
      exit_code: 1,
      stderr: "scorers: a rule was broken: A and B still hold different records after 0 ticks\n",
    }
  })
}

test "a script whose nodes never settle says so, and ends with 1" with scenarios {
  message = "a rule was broken: A and B still hold different records after 0 ticks"
  scenarios.run(impatient_play, autostart: false, () => {
    expect run_command("", input: "A records 1: 4\nsettle\nshow B") == CommandResult {
      exit_code: 1,
      stdout: "A1 ball 1: 4\n",
      stderr: "scorers: line 2: {message}\n",
    }
  })
}

fn expect_played(script: Str, output: Str) {
  with_tool(() => {
    expect run_command("play", input: script)
      == CommandResult { exit_code: 0, stdout: "{output}\n" }
  })
}

test "a missed ball is pointed out, and mended by one move" with scenarios {
  script = """
    A records 1: 1 0 4 wd 2 out:Root 0 6 1
    B records 1: 1 0 wd 2 out:Root 0 6 1
    settle
    show C
    B moves 3-8 to 4
    B records 3: 4
    settle
    show C
    """

  expect_played(script, """
    A1 ball 1: 1
    A2 ball 2: 0
    A3 ball 3: 4
    A4 ball 4: wd
    A5 ball 5: 2
    A6 ball 6: out:Root
    A7 ball 7: 0
    A8 ball 8: 6
    A9 ball 9: 1
    B1 ball 1: 1
    B2 ball 2: 0
    B3 ball 3: wd
    B4 ball 4: 2
    B5 ball 5: out:Root
    B6 ball 6: 0
    B7 ball 7: 6
    B8 ball 8: 1
    Card on C:
      Over  Balls  Runs  Score  Deliveries
         1  1-7       8    8/1  1 0 4? wd? 2? out:Root? 0?
         2  8-9       7   15/1  6? 1
      Total: 15/1 in 1.2 overs
      Out of step: A's balls 4-9 match B's 3-8
      Balls 3-8 are disputed: A says 4 wd 2 out:Root 0 6, B says wd 2 out:Root 0 6 1 (counting A)
      Only A has ball 9
    B9 ball 3: move 3-8 to 4-9
    B10 ball 3: 4
    Card on C:
      Over  Balls  Runs  Score  Deliveries
         1  1-7       8    8/1  1 0 4 wd 2 out:Root 0
         2  8-9       7   15/1  6 1
      Total: 15/1 in 1.2 overs
    """)
}

test "of two slips, the card points out the one with more disputes" with scenarios {
  script = """
    A records 1: 1 2 3 4 6 0 wd nb 5 1 2 out:Pope
    B records 1: 0 1 2 3 4 1 wd 0 wd nb 5 1 2 out:Pope
    settle
    show C
    B undoes B12
    show B
    """

  expect_played(script, """
    A1 ball 1: 1
    A2 ball 2: 2
    A3 ball 3: 3
    A4 ball 4: 4
    A5 ball 5: 6
    A6 ball 6: 0
    A7 ball 7: wd
    A8 ball 8: nb
    A9 ball 9: 5
    A10 ball 10: 1
    A11 ball 11: 2
    A12 ball 12: out:Pope
    B1 ball 1: 0
    B2 ball 2: 1
    B3 ball 3: 2
    B4 ball 4: 3
    B5 ball 5: 4
    B6 ball 6: 1
    B7 ball 7: wd
    B8 ball 8: 0
    B9 ball 9: wd
    B10 ball 10: nb
    B11 ball 11: 5
    B12 ball 12: 1
    B13 ball 13: 2
    B14 ball 14: out:Pope
    Card on C:
      Over  Balls  Runs  Score  Deliveries
         1  1-6      16   16/0  1? 2? 3? 4? 6? 0?
         2  7-14     12   28/2  wd nb? 5? 1? 2? out:Pope? 2 out:Pope
      Total: 28/2 in 2.0 overs
      Out of step: A's balls 6-12 match B's 8-14
      Balls 1-6 are disputed: A says 1 2 3 4 6 0, B says 0 1 2 3 4 1 (counting A)
      Balls 8-12 are disputed: A says nb 5 1 2 out:Pope, B says 0 wd nb 5 1 (counting A)
      Only B has balls 13-14
    B15 ball 12: undo B12
    Card on B:
      Over  Balls  Runs  Score  Deliveries
         1  1-6      16   16/0  1? 2? 3? 4? 6? 0?
         2  7-14     12   28/2  wd nb? 5? 1? 2? out:Pope 2 out:Pope
      Total: 28/2 in 2.0 overs
      Out of step: A's balls 1-4 match B's 2-5
      Balls 1-6 are disputed: A says 1 2 3 4 6 0, B says 0 1 2 3 4 1 (counting A)
      Balls 8-11 are disputed: A says nb 5 1 2, B says 0 wd nb 5 (counting A)
      Only A has ball 12
      Only B has balls 13-14
    """)
}

test "a simulation's card is folded too" with scenarios {
  with_tool(() => {
    card = run_command("simulate --overs 2 --mistakes 100 --seed 108").stdout
    expect card.lines().filter(row => row.contains("disputed"))
      == ["  Balls 7-9 are disputed: A says 3 1 6, B says 1 4 0 (counting A)"]
  })
}

test "a correction that crosses a move is pointed out until it's moved too" with scenarios {
  script = """
    B records 1: 1 6
    settle
    B moves 2 to 3
    B undoes B2: 4
    A undoes B2: 4
    settle
    show C
    A moves 2 to 3
    settle
    show C
    """

  expect_played(script, """
    B1 ball 1: 1
    B2 ball 2: 6
    B3 ball 2: move 2 to 3
    B4 ball 3: replace B2 with 4
    A1 ball 2: replace B2 with 4
    Card on C:
      Over  Balls  Runs  Score  Deliveries
         1  1-3       9    9/0  1 4 4
      Total: 9/0 in 0.3 overs
      Only A has ball 2
      Only B has balls 1, 3
      A1 is on ball 2, but replaces B2, which is on ball 3
    A2 ball 2: move 2 to 3
    Card on C:
      Over  Balls  Runs  Score  Deliveries
         1  1-3       5    5/0  1 4
      Total: 5/0 in 0.2 overs
      Only B has ball 1
      Nobody has ball 2
    """)
}

test "corrections that an undone move leaves behind are pointed out in order" with scenarios {
  script = """
    A records 1: 1 2 3
    A moves 1-3 to 11
    A undoes A3: 6
    A undoes A2: 4
    settle
    B undoes A2: 4
    A undoes A4
    settle
    show C
    B undoes B1
    A moves 12-13 to 2
    settle
    show C
    A undoes A8
    show A
    """

  expect_played(script, """
    A1 ball 1: 1
    A2 ball 2: 2
    A3 ball 3: 3
    A4 ball 1: move 1-3 to 11-13
    A5 ball 13: replace A3 with 6
    A6 ball 12: replace A2 with 4
    B1 ball 12: replace A2 with 4
    A7 ball 1: undo A4
    Card on C:
      Over  Balls  Runs  Score  Deliveries
         1  1-13     11   11/0  1 4 6
      Total: 11/0 in 0.3 overs
      Only A has balls 1, 13
      Nobody has balls 2-11
      A6 is on ball 12, but replaces A2, which is on ball 2
      B1 is on ball 12, but replaces A2, which is on ball 2
      A5 is on ball 13, but replaces A3, which is on ball 3
    B2 ball 12: undo B1
    A8 ball 12: move 12-13 to 2-3
    Card on C:
      Over  Balls  Runs  Score  Deliveries
         1  1-3      11   11/0  1 4 6
      Total: 11/0 in 0.3 overs
      Only A has balls 1-3
    A9 ball 12: undo A8
    Card on A:
      Over  Balls  Runs  Score  Deliveries
         1  1-13     11   11/0  1 4 6
      Total: 11/0 in 0.3 overs
      Only A has balls 1, 12-13
      Nobody has balls 2-11
      A6 is on ball 12, but replaces A2, which is on ball 2
      A5 is on ball 13, but replaces A3, which is on ball 3
    """)
}

test "there's no remark on a replacement whose target a move passed over" with scenarios {
  script = """
    A records 1: 1 2 3 4
    B records 1: 1 6 0
    settle
    A undoes B3: 4
    B undoes B2: 3
    settle
    B moves 2-3 to 3
    B records 2: 2
    settle
    show C
    """

  expect_played(script, """
    A1 ball 1: 1
    A2 ball 2: 2
    A3 ball 3: 3
    A4 ball 4: 4
    B1 ball 1: 1
    B2 ball 2: 6
    B3 ball 3: 0
    A5 ball 3: replace B3 with 4
    B4 ball 2: replace B2 with 3
    B5 ball 2: move 2-3 to 3-4
    B6 ball 2: 2
    Card on C:
      Over  Balls  Runs  Score  Deliveries
         1  1-4      11   11/0  1 2 4? 4
      Total: 11/0 in 0.4 overs
      Ball 3 is disputed: A5 says 4, A3 says 3, B4 says 3 (counting A5)
      Only A has ball 4
    """)
}

test "a card that has missed corrections says so until it catches up" with scenarios {
  script = """
    A records 1: out:Root
    B records 1: out:Root
    settle
    disconnect C
    A undoes A1: 0
    B undoes B1: 0
    connect C
    A records 2: 4
    B records 2: 4
    wait 1
    show C
    settle
    show C
    """

  expect_played(script, """
    A1 ball 1: out:Root
    B1 ball 1: out:Root
    A2 ball 1: replace A1 with 0
    B2 ball 1: replace B1 with 0
    A3 ball 2: 4
    B3 ball 2: 4
    Card on C:
      Over  Balls  Runs  Score  Deliveries
         1  1-2       4    4/1  out:Root 4
      Total: 4/1 in 0.2 overs
      Still waiting for A2, B2
    Card on C:
      Over  Balls  Runs  Score  Deliveries
         1  1-2       4    4/0  0 4
      Total: 4/0 in 0.2 overs
    """)
}

test "the records that a card lacks are given as ranges, straight after the total" with scenarios {
  script = """
    A records 1: 1 0 4 2 6 3
    B records 1: 0 4 2 6 3
    settle
    disconnect A
    disconnect B
    A records 7: 1 1 1
    B records 6: 1 1
    connect A
    connect B
    A records 10: 2
    disconnect A
    A records 11: 4
    connect A
    A undoes A11: 6
    B records 8: 1
    disconnect B
    B records 9: 2
    connect B
    wait 1
    show C
    log C
    """

  expect_played(script, """
    A1 ball 1: 1
    A2 ball 2: 0
    A3 ball 3: 4
    A4 ball 4: 2
    A5 ball 5: 6
    A6 ball 6: 3
    B1 ball 1: 0
    B2 ball 2: 4
    B3 ball 3: 2
    B4 ball 4: 6
    B5 ball 5: 3
    A7 ball 7: 1
    A8 ball 8: 1
    A9 ball 9: 1
    B6 ball 6: 1
    B7 ball 7: 1
    A10 ball 10: 2
    A11 ball 11: 4
    A12 ball 11: replace A11 with 6
    B8 ball 8: 1
    B9 ball 9: 2
    Card on C:
      Over  Balls  Runs  Score  Deliveries
         1  1-6      16   16/0  1? 0? 4? 2? 6? 3
         2  8-11      9   25/0  1 2 6
      Total: 25/0 in 1.3 overs
      Still waiting for A7-A9, A11, B6-B7
      Out of step: A's balls 2-6 match B's 1-5
      Balls 1-5 are disputed: A says 1 0 4 2 6, B says 0 4 2 6 3 (counting A)
      Only A has balls 6, 10-11
      Only B has ball 8
      Nobody has balls 7, 9
    Log on C:
      A1 ball 1: 1
      B1 ball 1: 0
      A2 ball 2: 0
      B2 ball 2: 4
      A3 ball 3: 4
      B3 ball 3: 2
      A4 ball 4: 2
      B4 ball 4: 6
      A5 ball 5: 6
      B5 ball 5: 3
      A6 ball 6: 3
      B8 ball 8: 1
      A10 ball 10: 2
      A12 ball 11: replace A11 with 6 (A11 hasn't arrived)
    """)
}

test "a script is played whether its lines end in CR, LF or both" with scenarios {
  script = "# innings#1\rA records 1: 4# boundary\rA records 2: 6 #six\r\nA records 3: 1#\nshow A\r"
  expect_played(script, """
    A1 ball 1: 4
    A2 ball 2: 6
    A3 ball 3: 1
    Card on A:
      Over  Balls  Runs  Score  Deliveries
         1  1-3      11   11/0  4 6 1
      Total: 11/0 in 0.3 overs
      Only A has balls 1-3
    """)
}
