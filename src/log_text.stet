// Puts a record, or a node's whole log, into words.
import ./book { Book, Record, Shift }
import ./spans { Span }

pub fn record_text(record: Record) -> Text {
  what = match record.action {
    :enter(delivery) => delivery.notation()
    :undo(target) => "undo {target}"
    :replace(target, delivery) => "replace {target} with {delivery.notation()}"
    :move(move) => move_text(move.shift)
  }

  "{record.id} ball {record.ball}: {what}"
}

fn move_text(shift: Shift) -> Text {
  from = Span { first: shift.first, last: shift.last }
  to = Span { first: shift.to, last: shift.destination(shift.last) }
  "move {from} to {to}"
}

// Lists every record, undone or not, by the ball that it was written for and then by identity.
pub fn rows(log: Book) -> List<Text> {
  records =
    log.records.values().sorted_by(record => (record.ball, Int(record.id.scorer), record.id.number))
  records.map(record => {
    var row = record_text(record)
    ball = log.ball_of(record)
    if ball != record.ball { row.add(" (now ball {ball})") }
    if log.undone.has(record.id) { row.add(" (undone)") }
    if log.awaits_target_of(record) and record.target() is some(target) {
      row.add(" ({target} hasn't arrived)")
    }

    row
  })
}
