// The simulated network, which decides when each message arrives, if it does.
import random { Rng }

pub type Delay = Duration where it >= 0s
pub type Percent = Int where 0 <= it <= 100

pub data Conditions {
  min_latency: Delay = 2ms,
  max_latency: Delay = 10ms,
  loss: Percent = 0,
  repeats: Percent = 0,
} where min_latency <= max_latency

pub type Network {
  conditions: Conditions,
  rng: Rng,
  // The catalog's messages have their own, so that they don't change what happens to the nodes'.
  catalog_rng: Rng,
  lags: Map<Text, Delay> = Map(),
  slowness: Map<Text, Delay> = Map(),
  cuts: Set<(Text, Text)> = Set(),
}

pub fn Network.new(conditions: Conditions, take rng: Rng, take catalog_rng: Rng) -> Network {
  Network { conditions, rng, catalog_rng }
}

// Holds back all that the node sends from now on.
pub fn Network.slow(edit self, node: Str, delay: Delay) { @slowness[node] = delay }

// Holds back all that the catalog sends to the node from now on.
pub fn Network.lag(edit self, node: Str, delay: Delay) { @lags[node] = delay }

pub fn Network.cut(edit self, a: Str, b: Str) { @cuts.add(link(a, b)) }

pub fn Network.mend(edit self, a: Str, b: Str) { @cuts.swap_remove(link(a, b)) }

fn link(a: Str, b: Str) -> (Text, Text) {
  if a < b { (a, b) } else { (b, a) }
}

// Returns how long each copy of a message takes: none if it's lost, and two if it's repeated.
pub fn Network.delays(edit self, from: Str, to: Str) -> List<Duration> {
  held_back: Duration = @slowness.get(from) else 0s
  if from == to { return [held_back] }
  if @cuts.has(link(from, to)) { return [] }
  @conditions.delays(held_back, edit @rng)
}

pub fn Network.delays_to_catalog(edit self, from: Str) -> List<Duration> {
  @conditions.delays(@slowness.get(from) else 0s, edit @catalog_rng)
}

pub fn Network.delays_from_catalog(edit self, to: Str) -> List<Duration> {
  @conditions.delays(@lags.get(to) else 0s, edit @catalog_rng)
}

fn Conditions.delays(self, held_back: Duration, edit rng: Rng) -> List<Duration> {
  if rng.below(100) < @loss { return [] }

  var delays: List<Duration> = [held_back + @latency(edit rng)]
  if rng.below(100) < @repeats { delays.push(held_back + @latency(edit rng)) }
  delays
}

fn Conditions.latency(self, edit rng: Rng) -> Duration {
  rng.between(@min_latency.micros(), @max_latency.micros()) * 1us
}
