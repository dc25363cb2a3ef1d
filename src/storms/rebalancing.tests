// Checks rule 7 in storms, and that keeping to it doesn't bring rebalancing to a stop.
import random
import ../runs { OrderCounts }
import ./checks { checked_rebalancing }
import ./generators { any_collection, any_faults, any_orders, crowded_collection, rebalancing }

test "rebalancing alone leaves no recipe on fewer nodes than it started on" (seed: Int) {
  var rng = random.new(seed)
  collection = if rng.chance(0.5) { any_collection(edit rng) } else { crowded_collection(edit rng) }
  _ = checked_rebalancing(collection + any_faults(edit rng) + rebalancing, seed)
}

test "only scripted orders leave a recipe short, even among the rebalancer's moves" (seed: Int) {
  var rng = random.new(seed)
  collection = crowded_collection(edit rng)
  script = any_orders(collection, edit rng) + any_faults(edit rng)
  _ = checked_rebalancing(collection + script + rebalancing, seed)
}

test "with three copies to keep, pieces still move, and spare ones are still dropped" (seed: Int) {
  site = """
    nodes a b c d e f
    recipe 1 | dish | 0 | 卵
    recipe 60 | dish | 0 | 卵
    piece 1-30 on a b c
    piece 31-60 on d e f
    at 0s rebalance every 30ms until 10s
    """

  orders = checked_rebalancing(site, seed)
  expect OrderCounts(orders).splits > 0

  // These are from the second half, when any slack that there was at first is used up.
  later = OrderCounts(orders[orders.size / 2..])
  expect later.moves >= 5 and later.copies >= 5 and later.drops >= 5
}
