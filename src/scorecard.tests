import ./book { Id, Record, Scorer }
import ./samples { Word, a, b, card_of, entered, replaced, sheet, undid }

fn Scorecard.marks(self) -> List<Text> {
  @overs.map(over => over.slots.map(slot => slot.counted().notation()).join(" "))
}

test "an empty book has no overs" {
  expect card_of([]).overs.is_empty()
  expect card_of([]).total == Score { runs: 0, wickets: 0, legal_balls: 0 }
}

test "wides and no-balls add runs, and aren't among an over's six" {
  card = card_of(sheet(:a, "1 wd 0 nb+4 out:Root 2 0 6 wd+1+out:Pope"))
  expect card.marks() == ["1 wd 0 nb+4 out:Root 2 0 6", "wd+1+out:Pope"]
  expect card.total == Score { runs: 17, wickets: 2, legal_balls: 6 }
}

test "each over has its own score, and the score so far" {
  card = card_of(sheet(:a, "1 1 1 1 1 out:Root 4 wd 4 4 4 4 out:Pope nb+2"))
  expect card.overs.map(over => (over.score.runs, over.score.wickets)) == [(5, 1), (21, 1), (3, 0)]
  expect card.overs.map(over => (over.so_far.runs, over.so_far.wickets))
    == [(5, 1), (26, 2), (29, 2)]
  expect card.total.whole_overs() == 2 and card.total.spare_balls() == 0
}

test "correcting a legal ball to a wide moves the end of the over" {
  records = sheet(:a, "0 1 2 3 4 5 6")
  expect card_of(records).marks() == ["0 1 2 3 4 5", "6"]
  expect card_of(records + [replaced(b(1), 1, a(1), "wd")]).marks() == ["wd 1 2 3 4 5 6"]
}

test "a ball that both scorers record counts once" {
  card = card_of([entered(b(1), 1, "4+out:Root"), entered(a(1), 1, "4+out:Root")])
  expect card.total == Score { runs: 4, wickets: 1, legal_balls: 1 }
  expect not card.slots[0].is_disputed()
}

test "a disputed ball counts as A has it until one entry is undone" {
  records = [entered(b(1), 1, each("6", "nb+4", "4+out:Root")), entered(a(1), 1, "4")]
  expect card_of(records).slots[0].is_disputed()
  expect card_of(records).marks() == ["4"]

  settled = card_of(records + [undid(a(2), 1, a(1))])
  expect settled.slots.map(slot => slot.entries.map(entry => entry.id)) == [[b(1)]]
}

test "different replacements for one record are a dispute over one ball" {
  card =
    card_of([entered(a(1), 1, "4"), replaced(a(2), 1, a(1), "2"), replaced(b(1), 1, a(1), "3")])
  expect card.slots[0].is_disputed()
  expect card.total == Score { runs: 2, wickets: 0, legal_balls: 1 }
}

// Few balls and few ids, so that entries collide and undos find their targets.
type FewBalls = u32 where 1 <= it <= 9
type FewNumbers = Int where 1 <= it <= 4

data Written { scorer: Scorer, ball: FewBalls, word: Word?, undoes: (Scorer, FewNumbers)? }

test "the card agrees with a paper book in which undone entries are crossed out" (
  writings: List<Written>,
) {
  var records = List<Record>(), paper = List<(Id, Written)>()
  for written in writings {
    number = 1 + paper.count(((id, _)) => id.scorer == written.scorer)
    id = Id { scorer: written.scorer, number }
    target = written.undoes.map(((scorer, target_number)) => Id { scorer, number: target_number })
    records.push(match (target, written.word) {
      (none, some(word)) => entered(id, written.ball, word.text)
      (some(undone), some(word)) => replaced(id, written.ball, undone, word.text)
      (some(undone), none) => undid(id, written.ball, undone)
      (none, none) => continue
    })

    paper.push((id, written))
  }

  var total = Score { runs: 0, wickets: 0, legal_balls: 0 }, disputed = List<Int>()
  for ball in 1..=9 {
    var words = List<Word>()
    for scorer in [Scorer.a, :b] {
      for (id, written) in paper.reversed() {
        is_crossed_out = paper.any(((_, other)) => other.undoes == (id.scorer, id.number))
        if id.scorer != scorer or written.ball != ball or is_crossed_out { continue }
        if written.word is some(word) { words.push(word) }
      }
    }

    first = words.first() else continue
    total.runs += first.runs
    total.wickets += first.wickets
    total.legal_balls += first.legal
    if words.any(word => word != first) { disputed.push(ball) }
  }

  card = card_of(records)
  expect card.total == total
  expect card.slots.filter(slot => slot.is_disputed()).map(slot => Int(slot.ball())) == disputed
  expect card_of(records.reversed() + records) == card
}
