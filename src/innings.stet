// Makes up a plausible innings, and what a scorer who misreads a ball might write down.
import random
import ./cricket { Delivery, balls_per_over }

pub type Overs = u16 where it >= 1

const batting_order: List<Text> = [
  "Adams", "Baptiste", "Chopra", "Dlamini", "Evans", "Fernando", "Gill", "Hussain", "Iqbal",
  "Joseph", "Khan",
]

const usual_runs: List<u32> = [0, 0, 0, 0, 0, 0, 0, 1, 1, 1, 1, 1, 1, 1, 2, 2, 3, 4, 4, 6]

// About six wickets fall, however many overs there are, and never the tenth, so all are bowled.
pub fn bowl(edit rng: random.Rng, overs: Overs) -> List<Delivery> {
  legal_balls = Int(overs) * balls_per_over
  var deliveries = List<Delivery>(), bowled = 0, wickets = 0
  while bowled < legal_balls {
    var delivery = scoring_ball(edit rng)
    if delivery.is_legal() {
      bowled += 1
      if wickets < 9 and rng.below(max(legal_balls, 60)) < 6 {
        delivery = Delivery { dismissed: batting_order[wickets] }
        wickets += 1
      }
    }

    deliveries.push(delivery)
  }

  deliveries
}

fn scoring_ball(edit rng: random.Rng) -> Delivery {
  runs = usual_runs[rng.below(usual_runs.size)]
  match rng.below(100) {
    0..=3 => Delivery { kind: :wide }
    4..=5 => Delivery { kind: :no_ball, runs }
    else => Delivery { runs }
  }
}

// Returns something other than what happened.
pub fn misread(edit rng: random.Rng, actual: Delivery) -> Delivery {
  claim result != actual

  loop {
    guess = scoring_ball(edit rng)
    if guess != actual { return guess }
  }
}
