// The simulated network, which decides whether and when each packet arrives.
import random
import ./protocol { Timing }

pub type Percent = Int where 0 <= it <= 100

pub data Conditions { latency: Duration, loss: Percent, repeats: Percent } where latency >= 0s

pub type Network { conditions: Conditions, rng: random.Rng }

pub fn Network.new(conditions: Conditions, rng: random.Rng) -> Network {
  Network { conditions, rng }
}

// Returns how long each copy of a packet takes to arrive, quickest first. A lost one has no copies.
pub fn Network.delays(edit self) -> List<Duration> {
  claim every delay in result { 0s <= delay <= @conditions.longest_trip() }

  if @rng.below(100) < @conditions.loss { return [] }

  first = @delay()
  if @rng.below(100) < @conditions.repeats { [first, first + @delay()] } else { [first] }
}

// From half the latency to one and a half times it, so that packets overtake each other.
fn Network.delay(edit self) -> Duration {
  @conditions.latency / 2 + 1us * @rng.between(0, @conditions.latency.micros())
}

// A packet's second copy sets out when the first arrives.
pub fn Conditions.longest_trip(self) -> Duration { @latency * 3 }

// Returns waits that suit this network. The longest exchange, by way of the arbiter, has three
// legs, and a healthy controller gets ten tries before it's given up on. The barn allows for a
// command to wait a whole interval for its checkpoint.
pub fn Conditions.timing(self, interval: Duration) -> Timing {
  resend = max(250ms, @latency * 5)
  Timing {
    interval,
    resend,
    ask_again: interval + resend * 2,
    patience: interval + resend * 10,
    longest_trip: @longest_trip(),
  }
}
