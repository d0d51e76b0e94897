// Carries out a script at a ground, and prints what the scorers see.
import ./book { Id }
import ./display
import ./ground { Down, Ground, Setup, Violation }
import ./log_text
import ./network { Address, name_of }
import ./node { Refusal }
import ./scorecard { Scorecard }
import ./script { Command, LineError, Step }

// Stops at the first step that a device refuses, since later ones may depend on it.
pub fn run(steps: [Step], setup: Setup) {
  var match_day = Ground.new(setup)
  for step in steps {
    perform(edit match_day, step.command) catch e {
      message = match e {
        Down(down) => "{name_of(down.address)} has crashed, and hasn't been restarted"
        Refusal(refusal) => refusal_text(refusal, step.command)
        Violation(violation) => "{violation}"
      }

      fail LineError { line_number: step.line_number, message }
    }
  }
}

fn perform(edit at: Ground, command: Command) {
  match command {
    :record(who, balls) => for (ball, delivery) in balls {
      id = at.record(who, ball, delivery)
      print_record(at, who, id)
    }
    :undo(who, target, replacement) => {
      id = at.undo(who, target, replacement)
      print_record(at, who, id)
    }
    :move(who, shift) => {
      id = at.move(who, shift)
      print_record(at, who, id)
    }
    :connect(who) => at.set_connected(who, true)
    :disconnect(who) => at.set_connected(who, false)
    :crash(who) => at.crash(who)
    :restart(who) => at.restart(who)
    :show(who) =>
      print_section("Card on {name_of(who)}", display.card_rows(Scorecard.of(at.book(who))))
    :log(who) => print_section("Log on {name_of(who)}", log_text.rows(at.book(who)))
    :wait(ticks) => for _ in 0..ticks { at.tick() }
    :settle => at.settle()
  }
}

fn print_record(at: Ground, who: Address, id: Id) {
  Console.print(log_text.record_text(at.book(who).records[id]))
}

fn print_section(title: Str, rows: [Text]) {
  for row in display.section(title, rows) { Console.print(row) }
}

fn refusal_text(refusal: Refusal, command: Command) -> Text {
  match refusal {
    :not_a_scorer if command is :move(_, _) => "only A and B can move entries"
    :not_a_scorer => "only A and B can record or undo"
    :not_held(id) => "{id} isn't on this device"
    :undo_is_final(id, :entry) => "{id} is an undo, which is final, so record the ball again"
    :undo_is_final(id, :move) => "{id} is an undo, which is final, so make the move again"
    :undo_is_final(id, :not_arrived) => "{id} is an undo, which is final"
    :cannot_replace_move(id) => "{id} is a move, which can be undone but not replaced"
    :nothing_to_move => "none of this scorer's entries stands on those balls"
  }
}
