// Checks the searches in each kind of storm, and that the storms reach the cases that matter.
import random
import ../protocol { Order }
import ../runs { OrderCounts }
import ../scenario
import ../simulation { Simulation }
import ./checks { checked_answers, checked_endings, order_obeyed }
import ./generators {
  any_changes, any_collection, any_faults, any_node, any_searches, any_two_nodes, changing_storm,
  rebalancing, scripted_storm, search_count, sparse_storm, storm, takeover_storm,
}

test "every rule holds through rebalancing and every kind of fault" (seed: Int) {
  _ = checked_answers(storm(seed), seed)
}

test "those storms end in both complete and partial answers" {
  storm_count = 12
  answers =
    List.filled_by(storm_count, seed => seed).flat_map(seed => checked_answers(storm(seed), seed))
  expect answers.count(answer => answer.is_complete() and answer.parts.size > 1) >= 20
  expect answers.count(answer => not answer.is_complete() and answer.matches.count > 0) >= 20
}

test "every rule holds through scripted orders, with any patience and deadline" (seed: Int) {
  _ = checked_answers(scripted_storm(seed), seed)
}

test "those storms carry out every kind of order, and complete some searches at the deadline" {
  var orders = List<Order>(), just_in_time = 0
  for seed in 0..24 {
    text = scripted_storm(seed).replace(rebalancing, "")
    parsed = scenario.parse(text)
    just_in_time += checked_endings(text, seed).count(ending => {
      ending.answer.is_complete()
        and ending.at == ending.request.at + parsed.cluster.timing.deadline
    })

    var simulation = Simulation(parsed, seed)
    runs.follow(edit simulation, (observations, _) => {
      if order_obeyed(observations) is some((_, order)) { orders.push(order) }
    })
  }

  expect just_in_time >= 2
  expect OrderCounts(orders).of_rarest_kind() >= 20
}

test "every rule holds with unused ids between the pieces" (seed: Int) {
  _ = checked_answers(sparse_storm(seed), seed)
}

test "every rule holds while recipes change and nodes fall behind" (seed: Int) {
  _ = checked_answers(changing_storm(seed), seed)
}

test "every rule holds while searches are taken over" (seed: Int) {
  _ = checked_answers(takeover_storm(seed), seed)
}

test "those storms answer some searches after one takeover or several, and lose some" {
  storm_count = 24
  endings = List
    .filled_by(storm_count, seed => seed)
    .flat_map(seed => checked_endings(takeover_storm(seed), seed))
  taken_over = endings.filter(ending => not ending.request.via.takeovers.is_empty())
  expect taken_over.count(ending => ending.answer.is_complete()) >= 10
  expect taken_over.count(ending => not ending.answer.is_complete()) >= 10
  expect taken_over.count(ending => ending.request.via.takeovers.size > 1) >= 10
  expect storm_count * search_count - endings.size >= 10
}

test "a search that names a node that stays up is always answered" (seed: Int) {
  lines = takeover_storm(seed).lines().map(line => line.replace(" top ", " or steady top "))
  expect checked_answers("nodes steady\n{lines.join("\n")}", seed).size == search_count
}

test "changes and rebalancing on a healthy network never make an answer partial" (seed: Int) {
  var rng = random.new(seed)
  text = any_collection(edit rng) + "piece 0-50 on n0\n" + any_searches(edit rng) + rebalancing
  answers = checked_answers(any_changes(text, edit rng) + text, seed)
  expect answers.size == search_count and answers.all(answer => answer.is_complete())
}

test "rebalancing alone never makes an answer partial" (seed: Int) {
  var rng = random.new(seed)
  text = any_collection(edit rng) + "piece 1-40 on n0\n" + any_searches(edit rng) + rebalancing
  answers = checked_answers(text, seed)
  expect answers.size == search_count and answers.all(answer => answer.is_complete())
}

test "with some nodes down, just the recipes that no other node has are missing" (seed: Int) {
  var rng = random.new(seed)
  down = Set.of(List.filled_by(rng.between(1, 4), _ => any_node(edit rng)))
  crashes = down.map(node => "at 0s crash {node}\n").join("")
  text = any_collection(edit rng) + crashes + any_searches(edit rng)
  parsed = scenario.parse(text)
  for answer in checked_answers(text, seed) {
    for recipe in parsed.recipes {
      is_reachable = parsed.layout.any(
        (node, pieces) => not down.has(node) and pieces.any(piece => piece.has(recipe.id))
      )
      expect answer.missing.any(gap => gap.has(recipe.id)) == (not is_reachable)
    }
  }
}

test "a lone piece survives being moved back and forth on a bad network" (seed: Int) {
  var rng = random.new(seed)
  var text = "nodes n0 n1 n2 n3\nrecipe 1 | dish | 0 | 卵\npiece 1-1 on n0\n"
  for _ in 0..300 {
    (from, to) = any_two_nodes(edit rng)
    text += "at {rng.below(1500)}ms move 1-1 from {from} to {to}\n"
  }

  _ = checked_answers(text + any_searches(edit rng) + any_faults(edit rng), seed)
}
