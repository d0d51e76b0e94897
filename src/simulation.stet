// Plays a random innings at a ground where things go wrong, with scorers who make mistakes and
// correct them, and checks how it ends.
import random
import ./audit
import ./book { Ball, Book, Id, Record }
import ./cricket { Delivery }
import ./ground { Counts, Down, Ground, Setup, Violation }
import ./innings { Overs }
import ./network { Address, Percent, happens, name_of }
import ./node { Refusal }
import ./scorecard { Scorecard }
import ./tally { Slip, Tally }

// Each percentage is a chance at each ball, for each scorer or node.
pub data Plan {
  overs: Overs,
  mistakes: Percent,
  crashes: Percent,
  dropouts: Percent,
  slips: Percent = 0,
}

const ticks_per_ball = 10
const ticks_to_notice = 3 * ticks_per_ball
const restart_chance = 30
const reconnect_chance = 10
const notice_chance = 60   // That a given scorer notices a given mistake during play.
const replace_chance = 75  // That they use a replacement, and not an undo and then a new record.
const recount_chance = 15  // At each ball, that a scorer who has lost count finds out.

const scorer_addresses: List<Address> = [0, 1]

// What a scorer still has to put into their device. Jobs wait while it's down. Each ball here is
// the true one, which the scorer may give another number.
type Job =
  | enter(Ball, Delivery)
  | enter_again(Ball, Delivery)
  | correct(Id, Ball, due: Int)
  | mend(by: Ball)

pub data Outcome {
  log: Book,  // At the close of play.
  counts: Counts,
  ticks: Int,
  final_corrections: Int,
  final_card: Scorecard,
}

type Simulation {
  plan: Plan,
  ground: Ground,
  rng: random.Rng,
  slip_rng: random.Rng,  // Kept apart, so that a run without slips draws nothing more from `rng`.
  bowled: List<Delivery>,
  tallies: [Tally; 2],
  jobs: [List<Job>; 2],
  accepted: List<Record>,     // As the scorers meant them.
  true_balls: Map<Id, Ball>,  // For each accepted entry.
}

fn Simulation.new(plan: Plan, setup: Setup) -> Simulation {
  var rng = random.stream(setup.seed, 2)
  bowled = innings.bowl(edit rng, plan.overs)
  Simulation {
    plan,
    ground: Ground.new(setup),
    rng,
    slip_rng: random.stream(setup.seed, 3),
    bowled,
    tallies: [Tally.new(), Tally.new()],
    jobs: [[], []],
    accepted: [],
    true_balls: Map(),
  }
}

pub fn run(plan: Plan, setup: Setup) -> Outcome {
  var simulation = Simulation.new(plan, setup)
  simulation.play()
  simulation.finish() catch Down(down) {
    panic("{name_of(down.address)} crashed after the close of play")
  }
}

fn Simulation.actual(self, ball: Ball) -> Delivery { @bowled[ball - 1] }

fn Simulation.play(edit self) {
  for at in 0..@bowled.size { @play_ball(u32(at + 1)) }
}

fn Simulation.play_ball(edit self, ball: Ball) {
  for address in 0..@ground.node_count() { @disturb(address) }
  for who in scorer_addresses {
    actual = @actual(ball)
    seen = if happens(edit @rng, @plan.mistakes) {
      innings.misread(edit @rng, actual)
    } else {
      actual
    }

    @note_ball(who, ball, seen)
  }

  for _ in 0..ticks_per_ball {
    for who in scorer_addresses { @work(who) }
    @ground.tick()
  }
}

// A ball that the scorer misses is entered once they've mended their count.
fn Simulation.note_ball(edit self, who: Address, ball: Ball, seen: Delivery) {
  // Mending comes first, so that a crash during the next save can interrupt a move.
  if @tallies[who].is_out() and happens(edit @slip_rng, recount_chance) {
    @jobs[who].push(:mend(ball - 1))
  }

  slip = if happens(edit @slip_rng, @plan.slips) { @slip_rng.choice(Slip.all) } else { none }
  @tallies[who].count(ball, slip)
  @jobs[who].push(:enter(ball, seen))
  if slip is some(:doubled) { @jobs[who].push(:enter_again(ball, seen)) }
}

fn Simulation.disturb(edit self, address: Address) {
  if not @ground.is_up(address) {
    if happens(edit @rng, restart_chance) { @restart(address) }
  } else if happens(edit @rng, @plan.crashes) {
    if happens(edit @rng, 50) { @ground.crash(address) } else { @ground.crash_during_save(address) }
  }

  is_connected = @ground.is_connected(address)
  if happens(edit @rng, if is_connected { @plan.dropouts } else { reconnect_chance }) {
    @ground.set_connected(address, not is_connected)
  }
}

// Making a move again would shift its entries again. So a scorer whose device has crashed looks in
// its log for a move that they never saw accepted.
fn Simulation.restart(edit self, address: Address) {
  @ground.restart(address)
  scorer = ground.scorer_at(address) else return
  if not @tallies[address].is_out() { return }

  log = @ground.book(address) catch _ { panic("a node is up once it has restarted") }
  moves = log.records.count((id, record) => id.scorer == scorer and record.action is :move(_))
  if moves > @tallies[address].moves { @tallies[address].mend(has_moved: true) }
}

// A job that a crash interrupts is done again later, though its record may have been saved.
fn Simulation.work(edit self, who: Address) {
  for job in replace(edit @jobs[who], []) {
    is_done = @attempt(who, job) catch e {
      match e {
        Down(_) | Refusal(:not_held(_)) => false
        Refusal(:undo_is_final(id, _)) => {
          fail Violation {
            message: "{id} was accepted as an entry, but is an undo on {name_of(who)}",
          }
        }
        Refusal(:cannot_replace_move(id)) => {
          fail Violation {
            message: "{id} was accepted as an entry, but is a move on {name_of(who)}",
          }
        }
        Refusal(:nothing_to_move) => panic("mending allows for an empty range")
        Refusal(:not_a_scorer) => panic("only scorers have jobs")
      }
    }

    if not is_done { @jobs[who].push(job) }
  }
}

// Returns false if it's too soon for the job.
fn Simulation.attempt(edit self, who: Address, job: Job) -> Bool {
  match job {
    :enter(ball, delivery) | :enter_again(ball, delivery) => {
      number = @tallies[who].number_of(ball, job is :enter_again(_, _)) else return false
      id = @ground.record(who, number, delivery)
      @accepted.push(Record { id, ball: number, action: :enter(delivery) })
      @true_balls[id] = ball
      if delivery != @actual(ball) { @notice(id, ball) }
    }
    :correct(_, _, due) if due > @ground.now() => return false
    :correct(target, ball, _) => @correct(who, target, ball)
    :mend(by) => @mend(who, by)
  }

  true
}

// A replacement goes where the device has its target. So it's no use if the scorer gives that ball
// another number, as when either scorer has lost count.
fn Simulation.correct(edit self, who: Address, target: Id, ball: Ball) {
  prefers_replacing = happens(edit @rng, replace_chance)
  log = @ground.book(who)
  number = log.ball_of(log.records.get(target) else fail Refusal.not_held(target))
  if prefers_replacing and @tallies[who].number_of(ball) == number {
    id = @ground.undo(who, target, @actual(ball))
    @accepted.push(Record { id, ball: number, action: :replace(target, @actual(ball)) })
    @true_balls[id] = ball
  } else {
    id = @ground.undo(who, target, none)
    @accepted.push(Record { id, ball: number, action: :undo(target) })
    @jobs[who].push(:enter(ball, @actual(ball)))
  }
}

// Makes a move for each slip that came by this ball.
fn Simulation.mend(edit self, who: Address, by: Ball) {
  while @tallies[who].next_move(by) is some(shift) {
    id = @ground.move(who, shift) catch Refusal(:nothing_to_move) {
      @tallies[who].mend(has_moved: false)
      continue
    }

    @tallies[who].mend(has_moved: true)
    @accepted.push(@ground.book(who).records[id])
  }
}

// Either scorer may notice a mistake within three balls, or both may, or neither.
fn Simulation.notice(edit self, mistake: Id, ball: Ball) {
  for who in scorer_addresses {
    if not happens(edit @rng, notice_chance) { continue }
    @jobs[who].push(:correct(mistake, ball, @ground.now() + @rng.below(ticks_to_notice)))
  }
}

// After the close of play nodes stay up and connected, but messages are still lost and repeated.
fn Simulation.finish(edit self) -> Outcome {
  for address in 0..@ground.node_count() {
    @restart(address)  // This also calls off a crash that was waiting for a save.
    if not @ground.is_connected(address) { @ground.set_connected(address, true) }
  }

  audit.check_authors_hold_their_records(@books())
  for who in scorer_addresses {
    if @tallies[who].is_out() { @jobs[who].push(:mend(u32(@bowled.size))) }
  }

  @finish_jobs()
  card = @agreed_card()
  audit.check_entries_are_in_place(card, @true_balls)
  log = copy @ground.book(0)
  counts = @ground.counts
  ticks = @ground.now()
  accepted_in_play = @accepted.size

  @go_through(card)
  final_card = @agreed_card()
  audit.check_card_is(final_card, @bowled)

  Outcome { log, counts, ticks, final_corrections: @accepted.size - accepted_in_play, final_card }
}

// The scorers sit down with the umpires, and each replaces their own entries that are still wrong.
fn Simulation.go_through(edit self, card: Scorecard) {
  for slot in card.slots {
    for entry in slot.entries {
      if entry.delivery == @actual(entry.ball) { continue }
      @jobs[Int(entry.id.scorer)].push(:correct(entry.id, entry.ball, due: 0))
    }
  }

  @finish_jobs()
}

// A correction waits until it's due and its target has arrived, and may leave a ball to enter.
fn Simulation.finish_jobs(edit self) {
  deadline = @ground.now() + ticks_to_notice + @ground.patience + ticks_per_ball
  while @jobs.find_where(jobs => not jobs.is_empty()) is some(waiting) {
    if @ground.now() >= deadline {
      fail Violation { message: "{name_of(waiting)} never got a record that it has to correct" }
    }

    for who in scorer_addresses { @work(who) }
    @ground.tick()
  }
}

// Lets the nodes catch up, and checks that each has every accepted record and shows the same card.
fn Simulation.agreed_card(edit self) -> Scorecard {
  @ground.settle()
  books = @books()
  audit.check_all_hold(books, @accepted)
  audit.common_card(books)
}

fn Simulation.books(self) -> List<read Book> {
  var books = List<read Book>()
  for address in 0..@ground.node_count() { books.push(@ground.book(address)) }
  books
}
