// Runs the real main on a simulated machine, for the tests in end_to_end/, which has a file for
// each subject. The two tests here need main's private functions.
import server/scenarios { CommandResult, run_command }

const dispute: [u8] = embed "../examples/dispute.txt"

// The machine has examples/dispute.txt as dispute.txt.
pub fn with_tool(scene: fn()) {
  scenarios.run(main, autostart: false, files: [("dispute.txt", dispute.utf8_lossy())], scene)
}

// Runs one command on a new machine.
pub fn run_tool(arguments: Str, input: Str = "") -> CommandResult {
  var result = CommandResult {}
  with_tool(() => { result = run_command(arguments, input: input) })
  result
}

pub fn failure(exit_code: Int, message: Str, stdout: Str = "") -> CommandResult {
  CommandResult { exit_code, stdout, stderr: "scorers: {message}\n" }
}

// No option breaks a rule, so these two give the nodes no time to catch up.
fn impatient_simulation() -> u8 {
  plan = Plan { overs: 1, mistakes: 0, crashes: 0, dropouts: 100 }
  simulate_innings(plan, Setup { patience: 0 })
}

fn impatient_play() -> u8 { play_script(none, Setup { patience: 0 }) }

const unsettled = "a rule was broken: A and B still hold different records after 0 ticks"

test "a simulation that breaks a rule says so, and ends with 1" with scenarios {
  scenarios.run(impatient_simulation, autostart: false, () => {
    expect run_command("") == failure(1, unsettled)
  })
}

test "a script whose nodes never settle says so, and ends with 1" with scenarios {
  scenarios.run(impatient_play, autostart: false, () => {
    expect run_command("", input: "A records 1: 4\nsettle\nshow B")
      == failure(1, "line 2: {unsettled}", stdout: "A1 ball 1: 4\n")
  })
}
