// Short ways to write records, books and cards in tests.
import ./book { Ball, Book, Id, Record, Scorer, Shift }
import ./cricket { Delivery }
import ./scorecard { Scorecard }

pub fn a(number: Int) -> Id { Id { scorer: :a, number } }
pub fn b(number: Int) -> Id { Id { scorer: :b, number } }

pub fn delivery(word: Str) -> Delivery { cricket.parse_delivery(word) else panic("bad notation") }

pub fn entered(id: Id, ball: Ball, word: Str) -> Record {
  Record { id, ball, action: :enter(delivery(word)) }
}

pub fn undid(id: Id, ball: Ball, target: Id) -> Record {
  Record { id, ball, action: :undo(target) }
}

pub fn replaced(id: Id, ball: Ball, target: Id, word: Str) -> Record {
  Record { id, ball, action: :replace(target, delivery(word)) }
}

// A move that's made on a device that holds these records.
pub fn moved(id: Id, held: [Record], first: Ball, last: Ball, to: Ball) -> Record {
  move = book_of(held).move_of(id.scorer, Shift { first, last, to }) else panic("nothing to move")
  Record { id, ball: first, action: :move(move) }
}

// A scorer's entries from ball 1, where "-" is a ball that they don't have.
pub fn sheet(scorer: Scorer, words: Str) -> List<Record> {
  var records = List<Record>()
  for at, word in words.words().list() {
    if word != "-" {
      records.push(entered(Id { scorer, number: at + 1 }, u32(at + 1), word))
    }
  }

  records
}

pub fn book_of(records: [Record]) -> Book {
  var all = Book.new()
  for record in records { all.add(record) }
  all
}

pub fn card_of(records: [Record]) -> Scorecard { Scorecard.of(book_of(records)) }

// A few deliveries for generated tests. What each adds to a score is written out by hand, so that
// a model needn't ask the code that it checks.
pub table Word | text: Str  | runs: Int | legal: Int | wickets: Int {
  dot          | "0"        | 0         | 1          | 0
  four         | "4"        | 4         | 1          | 0
  wide         | "wd"       | 1         | 0          | 0
  no_ball      | "nb+2"     | 3         | 0          | 0
  wicket       | "out:Root" | 0         | 1          | 1
}
