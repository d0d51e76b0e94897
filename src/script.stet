// Reads a script, which says line by line what happens at the ground.
import ./book { Ball, Id, Scorer, Shift }
import ./cricket { Delivery }
import ./network { Address }

pub type Command =
  | record(Address, List<(Ball, Delivery)>)
  | undo(Address, Id, replacement: Delivery?)
  | move(Address, Shift)
  | connect(Address)
  | disconnect(Address)
  | crash(Address)
  | restart(Address)
  | show(Address)
  | log(Address)
  | wait(ticks: u32)
  | settle

pub data Step { line_number: Int, command: Command }

pub data LineError { line_number: Int, message: Text }

type Invalid { message: Text }

pub fn parse(text: Str, node_count: Int) -> List<Step> {
  var steps = List<Step>()
  with_line_feeds = text.replace("\r\n", "\n").replace("\r", "\n")
  for at, line in with_line_feeds.lines() {
    line_number = at + 1
    found = parse_line(line, node_count) catch e {
      fail LineError { line_number, message: e.message }
    }

    if found is some(command) { steps.push(Step { line_number, command }) }
  }

  steps
}

// Returns none if the line is blank, or just a comment.
fn parse_line(line: Str, node_count: Int) -> Command? {
  words = words_before_comment(line)
  if words.is_empty() { none } else { parse_command(words, node_count) }
}

fn words_before_comment(line: Str) -> List<Str> {
  var words = List<Str>()
  for word in line.words() {
    (before, after) = word.cut('#')
    if not before.is_empty() { words.push(before) }
    comment = after else continue

    // A # inside a word, as in out:Khan#2, may be meant as part of a name. Taking it for a comment
    // would silently shorten the name, and drop the deliveries that follow it.
    if not before.is_empty() and not comment.is_empty() {
      fail expected("a space before a comment, or a word without '#'", word)
    }

    break
  }

  words
}

fn parse_command(words: [Str], node_count: Int) -> Command {
  match words {
    [who, "records", ball, _, ..] if ball.strip_suffix(":") is some(first) => {
      :record(address_of(who, node_count), numbered_from(first, words[3..]))
    }
    [who, "undoes", target, word] if target.strip_suffix(":") is some(id) => {
      :undo(address_of(who, node_count), id_of(id), delivery_of(word))
    }
    [who, "undoes", target] => :undo(address_of(who, node_count), id_of(target), none)
    [who, "moves", balls, "to", to] => :move(address_of(who, node_count), shift_of(balls, to))
    ["connect", who] => :connect(address_of(who, node_count))
    ["disconnect", who] => :disconnect(address_of(who, node_count))
    ["crash", who] => :crash(address_of(who, node_count))
    ["restart", who] => :restart(address_of(who, node_count))
    ["show", who] => :show(address_of(who, node_count))
    ["log", who] => :log(address_of(who, node_count))
    ["wait", ticks] => :wait(number_of(ticks) else fail expected("a number of ticks", ticks))
    ["settle"] => :settle
    [_, "records", ..] => fail expected("a line such as 'A records 1: 4 wd 0'", words.join(" "))
    [_, "undoes", ..] =>
      fail expected("a line such as 'B undoes A2' or 'B undoes A2: 6'", words.join(" "))
    [_, "moves", ..] =>
      fail expected("a line such as 'B moves 10-127 to 11' or 'B moves 3 to 5'", words.join(" "))
    else => fail expected("a command", words.join(" "))
  }
}

fn expected(what: Str, found: Str) -> Invalid {
  Invalid { message: "expected {what}, but found '{found}'" }
}

fn number_of(word: Str) -> u32? { u32.of(try word.parse_digits(10)) }

fn address_of(word: Str, node_count: Int) -> Address {
  if network.parse_address(word) is some(address) and address < node_count { return address }
  fail expected("a node from A to {network.name_of(node_count - 1)}", word)
}

fn id_of(word: Str) -> Id {
  for scorer in Scorer.all {
    digits = word.strip_prefix(scorer.letter) else continue
    if number_of(digits) is some(number) and number >= 1 { return Id { scorer, number } }
  }

  fail expected("a record's identity, such as A2", word)
}

fn delivery_of(word: Str) -> Delivery {
  cricket.parse_delivery(word)
    else fail expected("a delivery, such as 4, wd, nb+2 or out:Root", word)
}

fn not_a_ball(found: Str) -> Invalid { expected("a ball from 1 to {u32.max_value()}", found) }

fn ball_of(word: Str) -> Ball {
  number = number_of(word) else fail not_a_ball(word)
  Ball.of(number) else fail not_a_ball(word)
}

// `balls` is one ball, or a range such as 10-127.
fn shift_of(balls: Str, destination: Str) -> Shift {
  (start, end) = balls.cut('-')
  (first, last, to) = (ball_of(start), ball_of(end else start), ball_of(destination))
  if last < first { fail expected("a range that runs forward", balls) }
  if to == first {
    fail expected("a ball other than {first} to move to", destination)
  }

  new_last = Int(to) + last - first
  if new_last > u32.max_value() { fail not_a_ball("{new_last}") }
  Shift { first, last, to }
}

// Pairs each delivery with its ball, counting on from the first.
fn numbered_from(first: Str, words: [Str]) -> List<(Ball, Delivery)> {
  var balls = List<(Ball, Delivery)>()
  start = number_of(first) else fail not_a_ball(first)
  for at, word in words {
    number = Int(start) + at
    ball = Ball.of(number) else fail not_a_ball("{number}")
    balls.push((ball, delivery_of(word)))
  }

  balls
}
