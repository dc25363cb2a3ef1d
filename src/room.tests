// Rebalances sites whose pieces leave room for posts, beyond their first or last recipe.
import ./protocol { Order }
import ./scenario
import ./simulation { Simulation }

// The orders that were given, and how many copies of pieces there were at the end.
data Rebalanced { orders: List<Order>, copies: Int }

fn rebalanced(site: Str, seed: Int) -> Rebalanced {
  text = "nodes a b c d e f\n{site}\nat 0s rebalance every 30ms until 60s"
  var simulation = Simulation(scenario.parse(text), seed), orders = List<Order>()
  while simulation.step() is some(observations) {
    for seen in observations {
      if seen is :acted(:order(_, order)) { orders.push(order) }
    }
  }

  copies = simulation.nodes.map((_, node) => node.shelf.inventory().pieces.size).sum()
  Rebalanced { orders, copies }
}

fn Rebalanced.has_every_kind(self) -> Bool {
  @orders.any(order => order is :move(_, _))
    and @orders.any(order => order is :replicate(_, _))
    and @orders.any(order => order is :split(_, _))
    and @orders.any(order => order is :drop(_))
}

fn recipes(ids: [Int]) -> Text { ids.map(id => "recipe {id} | dish | 0 | tofu\n").join("") }

test "a piece with room for posts is rebalanced as if its last id had a recipe" {
  piece = "piece 1-100000 on a b c"
  roomy = rebalanced(recipes([1, 120]) + piece, 1)
  expect roomy.copies == rebalanced(recipes([1, 120, 100000]) + piece, 1).copies
  expect roomy.has_every_kind()
}
