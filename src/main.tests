// These tests run the real main on a simulated machine.
import server/scenarios { CommandResult, run_command }

const dispute: [u8] = embed "../examples/dispute.txt"

fn with_tool(scene: fn()) {
  scenarios.run(main, autostart: false, files: [("dispute.txt", dispute.utf8_lossy())], scene)
}

// Runs one command on a new machine.
pub fn run_tool(arguments: Str, input: Str = "") -> CommandResult {
  var result = CommandResult {}
  with_tool(() => { result = run_command(arguments, input: input) })
  result
}

pub fn failure(exit_code: Int, message: Str, stdout: Str = "") -> CommandResult {
  CommandResult { exit_code, stdout, stderr: "scorers: {message}\n" }
}

test "nodes that are apart each show their own card" with scenarios {
  input = "disconnect A\ndisconnect B\nA records 1: 4\nB records 1: 6\nsettle\n"
  (node, total) = each(("A", "4/0 in 0.1"), ("B", "6/0 in 0.1"), ("C", "0/0 in 0.0"))
  with_tool(() => {
    expect run_command("play", input: "{input}show {node}").stdout.contains("Total: {total} overs")
  })
}

test "each option brings its own fault, which doesn't happen without it" with scenarios {
  (command, option, others, sign) = each(
    ("play dispute.txt", "--loss 50", "--repeat 50 --delay 9", "(lost)"),
    ("play dispute.txt", "--repeat 50", "--loss 50 --delay 9", "(repeated)"),
    ("simulate --overs 2", "--loss 50", "--loss 0", "(lost)"),
    ("simulate --overs 2", "--repeat 50", "--repeat 0", "(repeated)"),
    ("simulate --overs 2", "--crashes 50", "--crashes 0 --dropouts 50", " crashes\n"),
    ("simulate --overs 2", "--dropouts 50", "--dropouts 0 --crashes 50", " disconnects\n"),
    ("simulate --overs 2", "--mistakes 50", "--mistakes 0 --crashes 50", ": replace "),
    ("simulate --overs 2", "--slips 50", "--slips 0 --crashes 50", ": move "),
  )

  with_tool(() => {
    expect run_command("{command} --trace {option}").stdout.contains(sign)
    run = run_command("{command} --trace {others}")
    expect run.exit_code == 0 and not run.stdout.contains(sign)
  })
}

test "a record is only slow to arrive if there's a delay" with scenarios {
  input = "A records 1: 4\nwait 1\nlog B"
  with_tool(() => {
    expect run_command("play", input: input).stdout.ends_with("Log on B:\n  A1 ball 1: 4\n")
    expect run_command("play --delay 1000", input: input).stdout.ends_with("Log on B:\n")
  })
}

test "a trace shows a restarted node catching up" with scenarios {
  input = "crash B\nA records 1: 4\nwait 1\nrestart B\nsettle"
  with_tool(() => {
    expect run_command("play --nodes 2 --trace", input: input).stdout == """
      [0] B crashes
      [0] A saves A1 ball 1: 4
      [0] A sends A1 to B
      A1 ball 1: 4
      [1] A sends summary A1 B0 to B
      [1] B restarts with 0 records
      [2] B gets summary A1 B0 from A
      [2] B sends summary A0 B0 to A
      [3] A gets summary A0 B0 from B
      [3] A sends A1 to B
      [4] B gets A1 from A
      [4] B saves A1 ball 1: 4

      """
  })
}

test "a simulation with nothing going wrong has two records for each ball" with scenarios {
  options =
    "--overs 1 --nodes 2 --mistakes 0 --crashes 0 --dropouts 0 --loss 0 --repeat 0 --delay 1"
  with_tool(() => {
    expect run_command("simulate {options}").stdout == """
      Ticks: 90, crashes: 0
      Messages: 54, lost: 0, repeated: 0
      Records: 18, undos: 0, undone by both scorers: 0
      Undos that reached a node before their target: 0
      Card on every node at the close of play:
        Over  Balls  Runs  Score  Deliveries
           1  1-9      13   13/1  1 wd 1 out:Adams wd nb+2 1 1 4
        Total: 13/1 in 1.0 overs
      After 0 more records, every node shows 13/1 in 1.0 overs, which is what happened.

      """
  })
}

test "a simulation with slips counts its moves after its records" with scenarios {
  with_tool(() => {
    run = run_command("simulate --overs 2 --slips 30 --trace")
    lines = run.stdout.lines()
    saved = lines.filter_map(line => line.cut_text(" saves ").1)
    moves = Set.of(saved.filter(record => record.contains(": move "))).size
    at = lines.find_where(line => line.starts_with("Records: ")) else panic("no count of records")
    expect run.exit_code == 0 and moves > 0 and lines[at + 1] == "Moves: {moves}"
    expect run_command("simulate --overs 1 --slips 1").stdout.contains("\nMoves: 0\n")
    expect run_command("simulate --slips 101").exit_code == 2
  })
}

test "a simulation is decided by its seed" with scenarios {
  with_tool(() => {
    first = run_command("simulate --overs 2 --trace")
    expect first.exit_code == 0 and first.stdout.ends_with("2.0 overs, which is what happened.\n")
    expect run_command("simulate --overs 2 --trace") == first
    expect run_command("simulate --overs 2 --trace --seed 2") != first
  })
}

// No option breaks a rule, so these two give the nodes no time to catch up.
fn impatient_simulation() -> u8 {
  plan = Plan { overs: 1, mistakes: 0, crashes: 0, dropouts: 100 }
  simulate_innings(plan, Setup { patience: 0 })
}

fn impatient_play() -> u8 { play_script(none, Setup { patience: 0 }) }

test "a simulation that breaks a rule says so, and ends with 1" with scenarios {
  scenarios.run(impatient_simulation, autostart: false, () => {
    expect run_command("") == CommandResult {
      exit_code: 1,
      stderr: "scorers: a rule was broken: A and B still hold different records after 0 ticks\n",
    }
  })
}

test "a script whose nodes never settle says so, and ends with 1" with scenarios {
  message = "a rule was broken: A and B still hold different records after 0 ticks"
  scenarios.run(impatient_play, autostart: false, () => {
    expect run_command("", input: "A records 1: 4\nsettle\nshow B") == CommandResult {
      exit_code: 1,
      stdout: "A1 ball 1: 4\n",
      stderr: "scorers: line 2: {message}\n",
    }
  })
}

fn expect_played(script: Str, output: Str) {
  with_tool(() => {
    expect run_command("play", input: script)
      == CommandResult { exit_code: 0, stdout: "{output}\n" }
  })
}

test "a simulation's card is folded too" with scenarios {
  with_tool(() => {
    card = run_command("simulate --overs 2 --mistakes 100 --seed 108").stdout
    expect card.lines().filter(row => row.contains("disputed"))
      == ["  Balls 7-9 are disputed: A says 3 1 6, B says 1 4 0 (counting A)"]
  })
}

test "a script is played whether its lines end in CR, LF or both" with scenarios {
  script = "# innings#1\rA records 1: 4# boundary\rA records 2: 6 #six\r\nA records 3: 1#\nshow A\r"
  expect_played(script, """
    A1 ball 1: 4
    A2 ball 2: 6
    A3 ball 3: 1
    Card on A:
      Over  Balls  Runs  Score  Deliveries
         1  1-3      11   11/0  4 6 1
      Total: 11/0 in 0.3 overs
      Only A has balls 1-3
    """)
}
