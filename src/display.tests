import ./book { Record }
import ./samples { Word, a, b, card_of, entered }

// The card as it's printed, without its title.
pub fn shown(records: [Record]) -> Text { card_rows(card_of(records)).join("\n") }

test "an empty card has just a total" { expect shown([]) == "Total: 0/0 in 0.0 overs" }

test "a card has a row for each over, and nothing to query when the scorers agree" {
  var records = List<Record>()
  for at, word in "1 wd 0 nb+4 out:Root 2 0 6 4 out:Pope".words().list() {
    records += [entered(a(at + 1), u32(at + 1), word), entered(b(at + 1), u32(at + 1), word)]
  }

  expect shown(records) == """
    Over  Balls  Runs  Score  Deliveries
       1  1-8      15   15/1  1 wd 0 nb+4 out:Root 2 0 6
       2  9-10      4   19/2  4 out:Pope
    Total: 19/2 in 1.2 overs
    """
}

// What each scorer wrote for each ball, from ball 1. A record's number is its ball's.
type Sheets = List<(Word?, Word?)>

fn records_of(sheets: Sheets) -> List<Record> {
  var records = List<Record>()
  for at, (by_a, by_b) in sheets {
    if by_b is some(word) { records.push(entered(b(at + 1), u32(at + 1), word.text)) }
    if by_a is some(word) { records.push(entered(a(at + 1), u32(at + 1), word.text)) }
  }

  records
}

// The rows and the total as a scorer would add them up, with one space between columns.
fn added_up(sheets: Sheets) -> List<Text> {
  var rows = List<Text>(), marks = List<Text>()
  var runs = 0, wickets = 0, overs = 0, legal = 0, runs_before = 0, first = 0
  last = sheets.find_last_where(sheet => sheet != (none, none))
  for at, (by_a, by_b) in sheets {
    word = by_a else by_b else continue
    if marks.is_empty() { (first, runs_before) = (at, runs) }
    marks.push(if by_b is none or by_b == word { "{word.text}" } else { "{word.text}?" })
    runs += word.runs
    wickets += word.wickets
    legal += word.legal
    if legal < 6 and at != last { continue }

    balls = if first == at { "{at + 1}" } else { "{first + 1}-{at + 1}" }
    rows.push("{overs + 1} {balls} {runs - runs_before} {runs}/{wickets} {marks.join(" ")}")
    marks.clear()
    if legal == 6 { (overs, legal) = (overs + 1, 0) }
  }

  if not rows.is_empty() { rows.insert(0, "Over Balls Runs Score Deliveries") }
  rows + ["Total: {runs}/{wickets} in {overs}.{legal} overs"]
}

test "the printed rows and total are what a scorer would add up" (sheets: Sheets) {
  rows = shown(records_of(sheets)).lines().map(row => row.words().list().join(" "))
  total_at = rows.find_where(row => row.starts_with("Total")) else panic("no total")
  expect rows[..=total_at] == added_up(sheets)
}
