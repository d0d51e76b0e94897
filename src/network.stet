// A simulated network that loses, delays and repeats messages. A seed decides all that it does.
import random
import ./book { Record }
import ./node { Message, ticks_between_summaries }

// Nodes are named by letter, and 0 is A.
pub type Address = Int where 0 <= it < 26

pub fn name_of(address: Address) -> Char { Char(u8('A' + address)) }

pub fn parse_address(name: Str) -> Address? {
  [letter] = name.bytes else return none
  Address.of(Int(letter) - 'A')
}

pub type Percent = Int where 0 <= it <= 100
pub type LossPercent = Int where 0 <= it <= 99  // If everything were lost, nodes could never agree.
pub type Delay = Int where 1 <= it <= 1000

pub data Conditions { loss: LossPercent = 0, repeat: Percent = 0, max_delay: Delay = 1 }

// Returns how many ticks to wait for nodes to catch up, before concluding that they never will.
// That's time for 50 summaries and their replies to get through, on average, so the chance that a
// node gets no reply at all from another is below 1 in 10^21.
pub fn Conditions.patience(self) -> Int {
  arriving = 100 - @loss
  summaries = (50 * 100 * 100).ceil_div(arriving * arriving)
  summaries * ticks_between_summaries + 2 * @max_delay
}

pub fn happens(edit rng: random.Rng, chance: Percent) -> Bool { rng.below(100) < chance }

pub data Packet { from: Address, to: Address, message: Message }

pub table Fate | copies: Int {
  lost         | 0
  sent         | 1
  repeated     | 2
}

pub type Network {
  conditions: Conditions,
  rng: random.Rng,
  pub readonly now: Int,
  arrivals: Map<Int, List<Packet>>,  // By tick.
}

// The record is in a message that's on its way.
pub spec fn Network.carries(self, record: Record) -> Bool {
  any _, packets in @arrivals {
    any packet in packets { packet.message.carries(record) }
  }
}

pub fn Network.new(conditions: Conditions, take rng: random.Rng) -> Network {
  claim every record: Record { not result.carries(record) }

  Network { conditions, rng, now: 0, arrivals: Map() }
}

// Each copy has a delay of its own, so messages overtake each other.
pub fn Network.send(edit self, packet: Packet) -> Fate {
  claim every record: Record {
    if @carries(record) { (old self).carries(record) or packet.message.carries(record) }
  }

  if happens(edit @rng, @conditions.loss) { return :lost }

  fate: Fate = if happens(edit @rng, @conditions.repeat) { :repeated } else { :sent }
  for _ in 0..fate.copies {
    arrival = @now + @rng.between(1, @conditions.max_delay)
    @arrivals.get_or_insert(arrival, []).push(packet)
  }

  fate
}

// Moves on by one tick, and returns the packets that arrive then.
pub fn Network.tick(edit self) -> List<Packet> {
  claim every record: Record {
    if @carries(record) { (old self).carries(record) }
  }

  claim every packet in result {
    every record: Record {
      if packet.message.carries(record) { (old self).carries(record) }
    }
  }

  @now += 1
  @arrivals.swap_remove(@now) else []
}
