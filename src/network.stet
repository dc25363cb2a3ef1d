// The simulated network, which decides when each message arrives, if it does.
import random { Rng }

pub type Delay = Duration where it >= 0s
pub type Percent = Int where 0 <= it <= 100

pub data Conditions {
  min_latency: Delay = 2ms,
  max_latency: Delay = 10ms,
  loss: Percent = 0,
  repeats: Percent = 0,
} where min_latency <= max_latency

pub type Network {
  conditions: Conditions,
  rng: Rng,
  slowness: Map<Text, Delay> = Map(),
  cuts: Set<(Text, Text)> = Set(),
}

pub fn Network.new(conditions: Conditions, take rng: Rng) -> Network { Network { conditions, rng } }

// Holds back all that the node sends from now on.
pub fn Network.slow(edit self, node: Str, delay: Delay) { @slowness[node] = delay }

pub fn Network.cut(edit self, a: Str, b: Str) { @cuts.add(link(a, b)) }

pub fn Network.mend(edit self, a: Str, b: Str) { @cuts.swap_remove(link(a, b)) }

fn link(a: Str, b: Str) -> (Text, Text) {
  if a < b { (a, b) } else { (b, a) }
}

// Returns how long each copy of a message takes: none if it's lost, and two if it's repeated.
pub fn Network.delays(edit self, from: Str, to: Str) -> List<Duration> {
  held_back: Duration = @slowness.get(from) else 0s
  if from == to { return [held_back] }
  if @cuts.has(link(from, to)) or @rng.below(100) < @conditions.loss { return [] }

  var delays: List<Duration> = [held_back + @latency()]
  if @rng.below(100) < @conditions.repeats { delays.push(held_back + @latency()) }
  delays
}

fn Network.latency(edit self) -> Duration {
  @rng.between(@conditions.min_latency.micros(), @conditions.max_latency.micros()) * 1us
}
