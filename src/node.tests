import ./samples { a, b, delivery, entered, moved, replaced, undid }

test "a new record is saved and sent to everyone" {
  var node = Node.start(:b, [entered(a(1), 1, "4")])
  record = entered(b(1), 1, "4")
  expect node.record(1, delivery("4"))
    == Output { saves: [record], send: :to_all(:records([record])) }
}

test "an undo is about its target's ball" {
  var node = Node.start(:b, [entered(a(1), 7, "4")])
  expect node.undo(a(1), delivery("6")).saves == [replaced(b(1), 7, a(1), "6")]
  expect node.undo(b(1), none).saves == [undid(b(2), 7, b(1))]
}

test "an undo can't be undone, and nor can a record that isn't on the device" {
  var node = Node.start(:a, [entered(a(1), 1, "4"), undid(a(2), 1, a(1))])
  expect node.undo(b(1), none) fails :not_held(_)
  expect node.undo(a(3), none) fails :not_held(_)
  expect node.undo(a(2), none) fails :undo_is_final(_, :entry)
}

test "a scoreboard can't write" {
  var node = Node.start(none, [entered(a(1), 1, "4")])
  expect node.record(2, delivery("4")) fails :not_a_scorer
  expect node.undo(a(1), none) fails :not_a_scorer
  expect node.move(Shift { first: 1, last: 1, to: 2 }) fails :not_a_scorer
}

test "a move is one record, and is refused if it would take nothing" {
  held = [entered(a(1), 1, "4"), entered(b(1), 2, "0"), entered(b(2), 3, "1")]
  var node = Node.start(:b, held)
  expect node.move(Shift { first: 1, last: 1, to: 2 }) fails :nothing_to_move

  record = moved(b(3), held, 1, 9, 2)
  expect node.move(Shift { first: 1, last: 9, to: 2 })
    == Output { saves: [record], send: :to_all(:records([record])) }
}

test "a moved entry is undone where it sits, and a move under its first ball" {
  held = [entered(b(1), 3, "4")]
  var node = Node.start(:a, held + [moved(b(2), held, 2, 3, 7)])
  expect node.undo(b(1), delivery("6")).saves == [replaced(a(1), 8, b(1), "6")]
  expect node.undo(b(2), delivery("6")) fails :cannot_replace_move(_)
  expect node.undo(b(2), none).saves == [undid(a(2), 2, b(2))]
  expect node.undo(b(1), none).saves == [undid(a(3), 3, b(1))]
}

test "a repeated message saves nothing" {
  var node = Node.start(none, [])
  message = Message.records([entered(a(1), 1, "4")])
  expect node.receive(message) == Output { saves: [entered(a(1), 1, "4")] }
  expect node.receive(message) == Output {}
}

test "a restarted node goes on from its last identity" {
  var node = Node.start(:a, [entered(a(1), 1, "4"), entered(b(5), 5, "1"), undid(a(2), 1, a(1))])
  expect node.record(1, delivery("6")).saves == [entered(a(3), 1, "6")]
}

test "a node asks for what it lacks when it starts, and at every fifth tick" {
  var node = Node.start(none, [entered(a(1), 1, "4"), entered(a(3), 3, "1"), entered(b(2), 2, "0")])
  for tick in 0..11 {
    asking = Output { send: :to_all(:summary(Numbers { a: 1, b: 0 })) }
    expect node.tick() == if tick is 0 | 5 | 10 { asking } else { Output {} }
  }
}

test "a summary reaches past a gap once that's filled" {
  var node = Node.start(none, [entered(a(3), 3, "1"), entered(a(2), 2, "0")])
  _ = node.receive(:records([entered(a(1), 1, "4")]))
  expect node.tick().send == :to_all(:summary(Numbers { a: 3 }))
}

test "any node answers a summary with all that it holds beyond it" {
  var node = Node.start(none, [entered(a(1), 1, "4"), entered(a(3), 3, "1"), entered(b(1), 1, "4")])
  expect node.receive(:summary(Numbers { a: 1 }))
    == Output { send: :reply(:records([entered(a(3), 3, "1"), entered(b(1), 1, "4")])) }
  expect node.receive(:summary(Numbers { a: 9, b: 1 })) == Output {}
}
