import ./samples { a, b, delivery }

fn commands(text: Str) -> List<Command> { parse(text, 3).map(step => step.command) }

fn complaint(text: Str) -> Text {
  _ = parse(text, 3) catch e { return "{e.line_number}: {e.message}" }
  "no complaint"
}

test "each command is read" {
  expect commands("A records 7: 4 wd") == [:record(0, [(7, delivery("4")), (8, delivery("wd"))])]
  expect commands("B undoes A2\nA undoes B10: nb")
    == [:undo(1, a(2), none), :undo(0, b(10), delivery("nb"))]
  expect commands("disconnect A\nconnect B\ncrash C\nrestart C")
    == [:disconnect(0), :connect(1), :crash(2), :restart(2)]
  expect commands("wait 12\nsettle\nshow B\nlog C") == [:wait(12), :settle, :show(1), :log(2)]
}

test "comments and blank lines are skipped, but counted" {
  expect parse("# Morning\r\n\r\n  settle  # Lunch\r\n", 3)
    == [Step { line_number: 3, command: :settle }]
}

table Ending | text: Str {
  cr         | "\r"
  lf         | "\n"
  crlf       | "\r\n"
}

table Sample | text: Str {
  empty      | ""
  comment    | "# Lunch"
  command    | "settle"
  commented  | "settle#"
}

test "each line end ends one line, in any mix" (lines: List<(Sample, Ending)>) {
  var text = "", steps = List<Step>(), line_number = 0
  for (sample, ending) in lines {
    line = sample.text + ending.text
    completes_crlf = text.ends_with("\r") and line == "\n"
    if not completes_crlf { line_number += 1 }
    if sample is :command | :commented { steps.push(Step { line_number, command: :settle }) }
    text.add(line)
  }

  byte_order_mark = each("", "\u{feff}")
  expect complaint(byte_order_mark + text + "bowl")
    == "{line_number + 1}: expected a command, but found 'bowl'"
  expect parse(byte_order_mark + text, 3) == steps
}

fn hash_complaint(word: Str) -> Text {
  "1: expected a space before a comment, or a word without '#', but found '{word}'"
}

test "a comment needs no space before it, unless it would split a word" {
  expect commands("A records 1: out:Root# 2") == [:record(0, [(1, delivery("out:Root"))])]
  expect complaint("A records 1: out:Root#bowled") == hash_complaint("out:Root#bowled")
  expect commands("A records 1: 4# boundary") == [:record(0, [(1, delivery("4"))])]
}

test "a # that splits no word never changes what its line means, or why it's refused" (
  remark: Text,
) {
  line = each(
    "",
    "A records 1: 4",
    "A records 1: 0 nb+1+out:Root",
    "A records 1:",
    "B undoes A2",
    "B undoes A2: out:Root",
    "crash C",
    "wait 12",
    "settle",
  )

  (mark, rest) = (each("#", " #", "# "), remark.replace("\n", " ").replace("\r", " "))
  commented = line + mark + rest
  if not line.is_empty() and mark == "#" and rest.get(0) is some(next) and not next.is_space() {
    word = "{line.words().last() else ""}#{rest.words().list()[0]}"
    expect complaint(commented) == hash_complaint(word)
    return
  }

  expect complaint(commented) == complaint(line)
  if complaint(line) == "no complaint" { expect commands(commented) == commands(line) }
}

test "only a line's first # can split a word, and then the whole word is given" {
  var line = "A records 1: 4"
  for _ in 0..5 { line.add(each("6", "#", " ", "\t")) }

  at = line.find('#') else return
  var start = at, end = at + 1
  while line[start - 1] is not ' ' | '\t' { start -= 1 }
  while end < line.size and line[end] is not ' ' | '\t' { end += 1 }
  if start < at and end > at + 1 {
    expect complaint(line) == hash_complaint(line[start..end])
  } else {
    expect commands(line) == commands(line[..at])
  }
}

test "a mistake is reported with its line" {
  expect complaint("settle\nbowl") == "2: expected a command, but found 'bowl'"
  expect complaint("#\ra") == "2: expected a command, but found 'a'"
  expect complaint("show D") == "1: expected a node from A to C, but found 'D'"
  expect complaint("wait -1") == "1: expected a number of ticks, but found '-1'"
  expect complaint("A records 0: 4") == "1: expected a ball from 1 to 4294967295, but found '0'"
  expect complaint("A records 4294967295: 4 4")
    == "1: expected a ball from 1 to 4294967295, but found '4294967296'"
  expect complaint("A records 1: six")
    == "1: expected a delivery, such as 4, wd, nb+2 or out:Root, but found 'six'"
  expect complaint("A records 1 4")
    == "1: expected a line such as 'A records 1: 4 wd 0', but found 'A records 1 4'"
  expect complaint("A undoes A1 4")
    == "1: expected a line such as 'B undoes A2' or 'B undoes A2: 6', but found 'A undoes A1 4'"

  id = each("A0", "C1", "A", "A1:", "1")
  expect complaint("A undoes {id}")
    == "1: expected a record's identity, such as A2, but found '{id}'"
}

test "a move is read, up to the last ball in either range" {
  (line, first, last, to) = each(
    ("10-127 to 11", 10, 127, 11),
    ("3 to 5", 3, 3, 5),
    ("3-3 to 1", 3, 3, 1),
    ("2-4294967295 to 1", 2, 4294967295, 1),
    ("1-2 to 4294967294", 1, 2, 4294967294),
  )

  expect commands("B moves {line}")
    == [:move(1, Shift { first: u32(first), last: u32(last), to: u32(to) })]
}

test "a move that makes no sense is reported" {
  ball = "a ball from 1 to 4294967295"
  (line, wanted, found) = each(
    ("5-3 to 7", "a range that runs forward", "5-3"),
    ("3-5 to 3", "a ball other than 3 to move to", "3"),
    ("0-5 to 3", ball, "0"),
    ("3-5 to 0", ball, "0"),
    ("3-4294967296 to 1", ball, "4294967296"),
    ("1-2 to 4294967295", ball, "4294967296"),
    ("3- to 4", ball, ""),
    ("3-4-5 to 4", ball, "4-5"),
    ("3-4 to 4-5", ball, "4-5"),
    ("3 4", "a line such as 'B moves 10-127 to 11' or 'B moves 3 to 5'", "B moves 3 4"),
  )

  expect complaint("B moves {line}") == "1: expected {wanted}, but found '{found}'"
}
