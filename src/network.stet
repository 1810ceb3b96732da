// The simulated channels between processes, which delay, reorder and lose messages.
import random
import ./loans { Period, ProcessId }

pub type Percent = Int where 0 <= it <= 100

// Each message gets its own delay in this range, so a later one can overtake an earlier one.
pub data Delay { shortest: Period, longest: Period } where shortest <= longest

pub data Conditions { delay: Delay, loss: Percent }

// One direction between two processes.
pub data Link { from: ProcessId, to: ProcessId }

pub type Network { usual: Conditions, overrides: Map<Link, Conditions> = Map(), rng: random.Rng }

pub fn Network.new(usual: Conditions, seed: Int) -> Network {
  Network { usual, rng: random.new(seed) }
}

// Applies to what's sent from now on.
pub fn Network.set_conditions(edit self, link: Link, conditions: Conditions) {
  @overrides[link] = conditions
}

// Returns how long the next message on this link takes, or none if it's lost.
pub fn Network.transit_time(edit self, link: Link) -> Period? {
  conditions = @overrides.get(link) else @usual
  if @rng.below(100) < conditions.loss { return none }
  @rng.between(conditions.delay.shortest, conditions.delay.longest)
}
