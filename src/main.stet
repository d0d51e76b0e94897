import cli
import io
import system
import ./ground { NodeCount, Setup }
import ./innings { Overs }
import ./network { Conditions, Delay, LossPercent, Percent }
import ./play
import ./report
import ./script { LineError }
import ./simulation { Plan }

// Runs two cricket scorers' devices, and some scoreboards, on a simulated unreliable network.
type Command =
  | play(script: cli.File?, Play)  // carry out a script, from a file or standard input
  | simulate(Simulate)  // score a random innings while things go wrong, and check the result

data Play {
  seed: u64 = 1,          // decides every random choice
  nodes: NodeCount = 3,   // two scorers, and the rest scoreboards
  loss: LossPercent = 0,  // percentage of messages that are lost
  repeat: Percent = 0,    // percentage of the rest that arrive twice
  delay: Delay = 1,       // the most ticks that a message takes
  trace: Bool,            // print every message, save and crash
}

data Simulate {
  overs: Overs = 10,       // the length of the innings
  mistakes: Percent = 10,  // percentage of balls that each scorer gets wrong
  slips: Percent = 0,      // percent chance at each ball that each scorer loses count
  crashes: Percent = 3,    // percent chance at each ball that each node crashes
  dropouts: Percent = 3,   // percent chance at each ball that each node is disconnected
  seed: u64 = 1,           // decides every random choice
  nodes: NodeCount = 3,    // two scorers, and the rest scoreboards
  loss: LossPercent = 25,  // percentage of messages that are lost
  repeat: Percent = 10,    // percentage of the rest that arrive twice
  delay: Delay = 20,       // the most ticks that a message takes, where a ball takes 10
  trace: Bool,             // print every message, save and crash
}

Command is cli.Cli
Play is cli.Cli
Simulate is cli.Cli

fn Play.setup(self) -> Setup {
  conditions = Conditions { loss: @loss, repeat: @repeat, max_delay: @delay }
  Setup { seed: @seed, nodes: @nodes, conditions, is_traced: @trace }
}

fn Simulate.setup(self) -> Setup {
  conditions = Conditions { loss: @loss, repeat: @repeat, max_delay: @delay }
  Setup { seed: @seed, nodes: @nodes, conditions, is_traced: @trace }
}

fn Simulate.plan(self) -> Plan {
  Plan { overs: @overs, mistakes: @mistakes, crashes: @crashes, dropouts: @dropouts, slips: @slips }
}

fn report_line(exit_code: u8, e: LineError) -> u8 {
  io.report(exit_code, "scorers: line {e.line_number}: {system.unquoted_line(e.message)}")
}

fn play_script(file: cli.File?, setup: Setup) -> u8 {
  bytes = io.reader_or_stdin(file?.path()).read_all() catch e {
    return io.report(2, "scorers: {e}")
  }

  text = bytes.utf8() else return io.report(2, "scorers: the script isn't UTF-8")
  steps = script.parse(text, setup.nodes) catch e { return report_line(2, e) }
  play.run(steps, setup) catch e { return report_line(1, e) }
  0
}

fn simulate_innings(plan: Plan, setup: Setup) -> u8 {
  outcome = simulation.run(plan, setup) catch violation {
    return io.report(1, "scorers: {system.unquoted_line("{violation}")}")
  }

  for row in report.rows(plan, outcome) { Console.print(row) }
  0
}

fn main() -> u8 {
  command = cli.read<Command>("scorers") catch e { return cli.report(e) }
  match command {
    :play(file, options) => play_script(file, options.setup())
    :simulate(options) => simulate_innings(options.plan(), options.setup())
  }
}
