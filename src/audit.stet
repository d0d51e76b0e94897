// What a simulation checks of the nodes' books, which are listed by address.
import ./book { Ball, Book, Id, Record }
import ./cricket { Delivery }
import ./ground { Violation }
import ./network { name_of }
import ./scorecard { Scorecard }

// A scorer saves a record before anyone else sees it, so this holds even before nodes catch up.
pub fn check_authors_hold_their_records(books: [read Book]) {
  for address, held in books {
    for id, record in held.records {
      author = id.scorer.letter
      original = books[Int(id.scorer)].records.get(id)
        else fail Violation { message: "{name_of(address)} holds {id}, which {author} has lost" }
      if original != record {
        fail Violation {
          message: "{id} names different records on {author} and {name_of(address)}",
        }
      }
    }
  }
}

pub fn check_all_hold(books: [read Book], accepted: [Record]) {
  for address, held in books {
    for record in accepted {
      kept = held.records.get(record.id)
        else fail Violation { message: "{name_of(address)} has lost {record.id}" }
      if kept != record {
        fail Violation { message: "{record.id} on {name_of(address)} isn't what was accepted" }
      }
    }
  }
}

// Returns the card that every node shows.
pub fn common_card(books: [read Book]) -> Scorecard {
  card = Scorecard.of(books[0])
  for address in 1..books.size {
    if Scorecard.of(books[address]) != card {
      fail Violation { message: "A and {name_of(address)} show different cards" }
    }
  }

  card
}

// The moves alone have put each entry on the ball that it was about. This comes before the last
// corrections, which would hide a bad move by replacing the entries that it misplaced.
pub fn check_entries_are_in_place(card: Scorecard, true_balls: Map<Id, Ball>) {
  for slot in card.slots {
    for entry in slot.entries {
      if true_balls.get(entry.id) is some(ball) and ball != entry.ball {
        fail Violation { message: "{entry.id} is about ball {ball}, but sits on ball {entry.ball}" }
      }
    }
  }
}

// The card has every ball, and each entry on it is right, including those that don't count.
pub fn check_card_is(card: Scorecard, bowled: [Delivery]) {
  is_right = card.slots.size == bowled.size and card.slots.all(slot => {
    slot.entries.all(entry => bowled.get(entry.ball - 1) == entry.delivery)
  })

  if not is_right {
    fail Violation { message: "the corrected card isn't what was bowled" }
  }
}
