import ./samples { a, b, delivery, entered, replaced, undid }

test "a new record is saved and sent to everyone" {
  var node = Node.start(:b, [entered(a(1), 1, "4")])
  record = entered(b(1), 1, "4")
  expect node.record(1, delivery("4"))
    == Output { saves: [record], send: :to_all(:records([record])) }
}

test "an undo is about its target's ball" {
  var node = Node.start(:b, [entered(a(1), 7, "4")])
  expect node.undo(a(1), delivery("6")).saves == [replaced(b(1), 7, a(1), "6")]
  expect node.undo(b(1), none).saves == [undid(b(2), 7, b(1))]
}

test "only an entry that's on the device can be undone" {
  var node = Node.start(:a, [entered(a(1), 1, "4"), undid(a(2), 1, a(1))])
  expect node.undo(b(1), none) fails :not_held(_)
  expect node.undo(a(3), none) fails :not_held(_)
  expect node.undo(a(2), none) fails :nothing_to_undo(_)
}

test "a scoreboard can't write" {
  var node = Node.start(none, [entered(a(1), 1, "4")])
  expect node.record(2, delivery("4")) fails :not_a_scorer
  expect node.undo(a(1), none) fails :not_a_scorer
}

test "a repeated message saves nothing" {
  var node = Node.start(none, [])
  message = Message.records([entered(a(1), 1, "4")])
  expect node.receive(message) == Output { saves: [entered(a(1), 1, "4")] }
  expect node.receive(message) == Output {}
}

test "a restarted node goes on from its last identity" {
  var node = Node.start(:a, [entered(a(1), 1, "4"), entered(b(5), 5, "1"), undid(a(2), 1, a(1))])
  expect node.record(1, delivery("6")).saves == [entered(a(3), 1, "6")]
}

test "a node asks for what it lacks when it starts, and at every fifth tick" {
  var node = Node.start(none, [entered(a(1), 1, "4"), entered(a(3), 3, "1"), entered(b(2), 2, "0")])
  for tick in 0..11 {
    asking = Output { send: :to_all(:summary(Numbers { a: 1, b: 0 })) }
    expect node.tick() == if tick is 0 | 5 | 10 { asking } else { Output {} }
  }
}

test "a summary reaches past a gap once that's filled" {
  var node = Node.start(none, [entered(a(3), 3, "1"), entered(a(2), 2, "0")])
  _ = node.receive(:records([entered(a(1), 1, "4")]))
  expect node.tick().send == :to_all(:summary(Numbers { a: 3 }))
}

test "any node answers a summary with all that it holds beyond it" {
  var node = Node.start(none, [entered(a(1), 1, "4"), entered(a(3), 3, "1"), entered(b(1), 1, "4")])
  expect node.receive(:summary(Numbers { a: 1 }))
    == Output { send: :reply(:records([entered(a(3), 3, "1"), entered(b(1), 1, "4")])) }
  expect node.receive(:summary(Numbers { a: 9, b: 1 })) == Output {}
}
