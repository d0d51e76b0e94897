// What `simulate` reports.
import server/scenarios { run_command }
import /src/main { run_tool, with_tool }

test "a simulation with nothing going wrong has two records for each ball" with scenarios {
  options =
    "--overs 1 --nodes 2 --mistakes 0 --crashes 0 --dropouts 0 --loss 0 --repeat 0 --delay 1"
  expect run_tool("simulate {options}").stdout == """
    Ticks: 90, crashes: 0
    Messages: 54, lost: 0, repeated: 0
    Records: 18, undos: 0, undone by both scorers: 0
    Undos that reached a node before their target: 0
    Card on every node at the close of play:
      Over  Balls  Runs  Score  Deliveries
         1  1-9      13   13/1  1 wd 1 out:Adams wd nb+2 1 1 4
      Total: 13/1 in 1.0 overs
    After 0 more records, every node shows 13/1 in 1.0 overs, which is what happened.

    """
}

test "a simulation with slips counts its moves after its records" with scenarios {
  run = run_tool("simulate --overs 2 --slips 30 --trace")
  lines = run.stdout.lines()
  saved = lines.filter_map(line => line.cut_text(" saves ").1)
  moves = Set.of(saved.filter(record => record.contains(": move "))).size
  at = lines.find_where(line => line.starts_with("Records: ")) else panic("no count of records")
  expect run.exit_code == 0 and moves > 0 and lines[at + 1] == "Moves: {moves}"
  expect run_tool("simulate --overs 1 --slips 1").stdout.contains("\nMoves: 0\n")
  expect run_tool("simulate --slips 101").exit_code == 2
}

test "a simulation's card is folded too" with scenarios {
  card = run_tool("simulate --overs 2 --mistakes 100 --seed 108").stdout
  expect card.lines().filter(row => row.contains("disputed"))
    == ["  Balls 7-9 are disputed: A says 3 1 6, B says 1 4 0 (counting A)"]
}

// These runs share one machine, so its clock and random numbers differ between them.
test "a simulation is decided by its seed" with scenarios {
  with_tool(() => {
    first = run_command("simulate --overs 2 --trace")
    expect first.exit_code == 0 and first.stdout.ends_with("2.0 overs, which is what happened.\n")
    expect run_command("simulate --overs 2 --trace") == first
    expect run_command("simulate --overs 2 --trace --seed 2") != first
  })
}
