// Proofs that nodes catch up. Nothing here runs: real nodes catch up as their host calls
// `Node.step` for each tick and message, and these make the same calls with nothing lost.
part of node

// Whatever state a node is in, it asks for what it lacks within five ticks.
pub fn keeps_asking(take node: Node) -> ProofOnly<Bool> {
  claim result

  outputs = [node.tick(), node.tick(), node.tick(), node.tick(), node.tick()]
  proof_only(any output in outputs { asks(node.book, output) })
}

// One summary and its reply are enough to catch up: the asker then holds every identity that the
// helper does. If no identity named two records, it holds just the records that either held before.
// The summary may be an old one, since a book never loses what it has reported.
fn exchange(edit asker: Node, edit helper: Node, summary: Numbers) {
  proved require holds_up_to(asker.book, summary)

  claim helper.book.records == (old helper).book.records
  claim every id, _ in helper.book.records { asker.book.records.has(id) }
  claim if (old asker).book.agrees_with(helper.book) {
    every record: Record {
      asker.book.holds(record) == ((old asker).book.holds(record) or helper.book.holds(record))
    }
  }

  if helper.receive(:summary(summary)).send is some(:reply(reply)) { _ = asker.receive(reply) }
}

// After an exchange each way, two nodes show the same card.
pub fn catching_up_gives_one_card(take one: Node, take other: Node) -> ProofOnly<Bool> {
  proved require one.book.agrees_with(other.book)

  claim result

  exchange(edit one, edit other, copy one.unbroken)
  exchange(edit other, edit one, copy other.unbroken)
  prove every id: Id { one.book.records.get(id) == other.book.records.get(id) }
  prove one.book.records == other.book.records
  proof scorecard.same_records_same_card(one.book, other.book)
  is_one_card = Scorecard.of(one.book) == Scorecard.of(other.book)
  proof_only(is_one_card)
}
