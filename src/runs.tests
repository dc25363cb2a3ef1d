// Runs scenarios for the tests, and gathers what was seen.
import ./protocol { Order }
import ./scenario
import ./simulation { Observation, Simulation }

// Runs to the end. This is for tests that look at the nodes on the way, and the rest use a Run.
pub fn follow(edit simulation: Simulation, after_step: fn([Observation], Simulation)) {
  while simulation.step() is some(observations) { after_step(observations, simulation) }
}

// All that was seen and when, and the site as it was left.
pub data Run { log: List<(Duration, Observation)>, site: Simulation }

pub fn Run.new(text: Str, seed: Int = 1) -> Run {
  var site = Simulation(scenario.parse(text), seed), log = List<(Duration, Observation)>()
  follow(edit site, (observations, current) => {
    for seen in observations { log.push((current.now, seen)) }
  })

  Run { log, site }
}

// When each observation that passes the test was made.
pub fn Run.times(self, test: fn(Observation) -> Bool) -> List<Duration> {
  @log.filter_map(((at, seen)) => if test(seen) { at } else { none })
}

// The orders that were given, including any that were refused.
pub fn Run.orders(self) -> List<Order> {
  @log.filter_map(((_, seen)) => if seen is :acted(:order(_, order)) { order } else { none })
}

pub data OrderCounts { moves: Int = 0, copies: Int = 0, splits: Int = 0, drops: Int = 0 }

pub fn OrderCounts.new(orders: [Order]) -> OrderCounts {
  var counts = OrderCounts {}
  for order in orders {
    match order {
      :move(_, _) => counts.moves += 1
      :replicate(_, _) => counts.copies += 1
      :split(_, _) => counts.splits += 1
      :drop(_) => counts.drops += 1
    }
  }

  counts
}

pub fn OrderCounts.of_rarest_kind(self) -> Int { min(min(@moves, @copies), min(@splits, @drops)) }
