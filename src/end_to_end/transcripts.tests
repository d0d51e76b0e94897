// Checks all that `play` prints, its errors and its exit code, against a transcript. There a line
// that begins with "> " is a step of the script, and the lines under it are what that step prints.
//
// A `records` step may have nothing under it. Its usual rows, such as "A3 ball 7: wd", are then
// expected all the same.
import server/scenarios { CommandResult }
import /src/main { failure, run_tool }

pub fn expect_played(transcript: Str) {
  (script, stdout) = split(transcript)
  expect run_tool("play", script) == CommandResult { exit_code: 0, stdout }
}

// After the transcript, a device refuses the step, and the script goes no further.
pub fn expect_refused(transcript: Str, step: Str, reason: Str) {
  (script, stdout) = split(transcript)
  expect run_tool("play", "{script}{step}\nshow A\n")
    == failure(1, "line {script.lines().size + 1}: {reason}", stdout)
}

// Returns the script, and its whole output.
fn split(transcript: Str) -> (Text, Text) {
  var script = "", output = "", written = Map<Text, Int>()
  lines = transcript.lines()
  for at, line in lines {
    step = line.strip_prefix("> ") else {
      output.add("{line}\n")
      continue
    }

    script.add("{step}\n")
    has_rows = lines.get(at + 1) is some(next) and not next.starts_with("> ")
    words = step.words().list()
    match words {
      [who, "undoes" | "moves", ..] => written.increment(who)
      [who, "records", ball, ..] => {
        first = ball.trim_suffix(":").to_int() else panic("not a ball")
        for offset, delivery in words[3..] {
          written.increment(who)
          if not has_rows {
            output.add("{who}{written[who]} ball {first + offset}: {delivery}\n")
          }
        }
      }
      else => {}
    }
  }

  (script, output)
}

test "a transcript expects the rows of a records step, whether or not it spells them out" {
  (script, output) = split("""
    > A records 7: 4 wd
    > A undoes A1
    A3 ball 7: undo A1
    > B records 1: 04
    B1 ball 1: 4
    > A records 9: 0
    """)

  expect script == "A records 7: 4 wd\nA undoes A1\nB records 1: 04\nA records 9: 0\n"
  expect output == "A1 ball 7: 4\nA2 ball 8: wd\nA3 ball 7: undo A1\nB1 ball 1: 4\nA4 ball 9: 0\n"
}
