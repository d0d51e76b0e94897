// Reading a script and its options. A bad one ends with 2 before anything is played.
// src/script.tests has the rest of the messages.
import server/scenarios { CommandResult }
import /src/main { failure, run_tool }

test "a script is played whether its lines end in CR, LF or both" with scenarios {
  script = "# innings#1\rA records 1: 4# boundary\rA records 2: 6 #six\r\nA records 3: 1#\nshow A\r"
  stdout = """
    A1 ball 1: 4
    A2 ball 2: 6
    A3 ball 3: 1
    Card on A:
      Over  Balls  Runs  Score  Deliveries
         1  1-3      11   11/0  4 6 1
      Total: 11/0 in 0.3 overs
      Only A has balls 1-3

    """

  expect run_tool("play", script) == CommandResult { exit_code: 0, stdout }
}

test "a node that isn't at the ground is a bad script" with scenarios {
  expect run_tool("play --nodes 2", "A records 1: 4\nshow C")
    == failure(2, "line 2: expected a node from A to B, but found 'C'")
}

test "a move past the last ball number is a bad script" with scenarios {
  expect run_tool("play", "A records 1: 1 4\nA moves 1-2 to 4294967295\n")
    == failure(2, "line 2: expected a ball from 1 to 4294967295, but found '4294967296'")
}

test "a # inside a name is a bad script" with scenarios {
  wanted = "a space before a comment, or a word without '#'"
  expect run_tool("play", "A records 1: 1\nA records 2: out:Khan#2 4 6\nshow A\n")
    == failure(2, "line 2: expected {wanted}, but found 'out:Khan#2'")
}

test "a script that isn't there ends with 2" with scenarios {
  expect run_tool("play x") == failure(2, "\"x\": no such file or folder")
}

test "an option that's out of range ends with 2" with scenarios {
  option = each("--loss 100", "--nodes 1", "--nodes 27", "--delay 0", "--repeat 101")
  expect run_tool("play dispute.txt {option}").exit_code == 2
}
