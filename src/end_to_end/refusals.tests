// A step that a device refuses ends the script with 1, after what was already printed.
import server/scenarios
import /src/main { run_tool }
import ./transcripts { expect_refused }

test "a step that a device refuses ends the script with 1" with scenarios {
  (step, reason) = each(
    ("C records 2: 4", "only A and B can record or undo"),
    ("A undoes A3", "A3 isn't on this device"),
    ("A undoes A2", "A2 is an undo, which is final, so record the ball again"),
    ("B records 1: 4", "B has crashed, and hasn't been restarted"),
    ("show B", "B has crashed, and hasn't been restarted"),
  )

  before = """
    > A records 1: 4
    > A undoes A1
    A2 ball 1: undo A1
    > crash B
    """

  expect_refused(before, step, reason)
}

test "a scoreboard can't undo a record, even one that it holds" with scenarios {
  before = """
    > A records 1: 4
    > settle
    """

  expect_refused(before, "C undoes A1", "only A and B can record or undo")
}

test "a move that a device refuses ends the script with 1" with scenarios {
  (step, reason) = each(
    ("B moves 2-9 to 3", "none of this scorer's entries stands on those balls"),
    ("C moves 1 to 3", "only A and B can move entries"),
  )

  before = """
    > A records 1: 1 4
    > B records 1: 1 4
    > settle
    > A undoes B2
    A3 ball 2: undo B2
    > settle
    """

  expect_refused(before, step, reason)
}

test "a move can't be replaced" with scenarios {
  before = """
    > A records 1: 4
    > A moves 1 to 2
    A2 ball 1: move 1 to 2
    """

  expect_refused(before, "A undoes A2: 6", "A2 is a move, which can be undone but not replaced")
}

test "a scorer who tries to undo a move's undo is told to make the move again" with scenarios {
  before = """
    > A records 1: 4
    > A moves 1 to 2
    A2 ball 1: move 1 to 2
    > A undoes A2
    A3 ball 1: undo A2
    """

  expect_refused(before, "A undoes A3", "A3 is an undo, which is final, so make the move again")
}

test "the advice on a final undo fits what it undid, if the device has that" with scenarios {
  (second, advice) = each(
    ("A records 2: 1", ", so record the ball again"),
    ("A undoes A1: 6", ", so record the ball again"),
    ("A moves 1 to 2", ", so make the move again"),
  )

  (steps, who, undo, has_arrived) = each(
    ("A undoes A2", "A", "A3", true),
    ("A undoes A2\nwait 1", "B", "A3", false),
    ("A undoes A2\nsettle", "B", "A3", true),
    ("settle\nB undoes A2\nsettle\nrestart A", "A", "B1", true),
  )

  attempt = "{who} undoes {undo}{each("", ": 6")}"
  input = "disconnect B\nA records 1: 4\n{second}\nconnect B\n{steps}\n{attempt}"
  message = "{undo} is an undo, which is final{if has_arrived { advice } else { "" }}"
  run = run_tool("play", input)
  expect run.exit_code == 1
  expect run.stderr == "scorers: line {input.lines().size}: {message}\n"
}
