// Holds whole clusters to the rules in NOTES.md, on random scenarios.
import random
import ./ledger { Answer }
import ./lineup { Takeover }
import ./one_machine
import ./protocol { Order }
import ./runs { OrderCounts }
import ./scenario { Cue, Scenario }
import ./simulation { Observation, Request, Simulation }
import ./span { Span }
import ./storms/generators {
  any_changes, any_collection, any_faults, any_node, any_orders, any_searches, any_two_nodes,
  changing_storm, crowded_collection, id_limit, rebalancing, scripted_storm, search_count,
  sparse_storm, storm, takeover_storm,
}
import ./storms/models { snapshot_for, turns_for }

fn is_held(simulation: Simulation, id: Int) -> Bool {
  simulation.nodes.any((_, node) => node.shelf.inventory().pieces.any(piece => piece.has(id)))
}

fn expect_true_answer(answer: Answer, request: Request, scenario: Scenario) {
  snapshot = snapshot_for(request.id, scenario)
  for id in 0..id_limit {
    mentions =
      answer.parts.count(part => part.span.has(id)) + answer.missing.count(gap => gap.has(id))
    expect mentions == Int(snapshot.needs_reply(id))
  }

  expected = one_machine.search(
    snapshot.recipes,
    request.query,
    id => not answer.missing.any(gap => gap.has(id)),
  )
  expect answer.matches == expected
}

// Whether some node has the recipe, and isn't about to let go of it.
fn is_settled(simulation: Simulation, id: Int) -> Bool {
  simulation.nodes.any((_, node) => node.shelf.settled_pieces().any(piece => piece.has(id)))
}

// Returns the order that a step gave, if it wasn't refused.
fn order_obeyed(step: [Observation]) -> (Text, Order)? {
  some(:acted(:order(node, order))) = step.last_where(seen => seen is :acted(_)) else return none
  if step.any(seen => seen is :refused(_, _, _)) { none } else { (node, order) }
}

pub data Ending { request: Request, answer: Answer, at: Duration }

// A reply that reached a coordinator, whether or not the search was still running there.
data Reply { search: Int, to: Text, span: Span, at: Duration }

// Rule 5: no reply that came to the last coordinator by the deadline is wasted, and a search ends
// as soon as that has them all.
fn expect_timely(ending: Ending, replies: [Reply], scenario: Scenario) {
  deadline = ending.request.at + scenario.cluster.timing.deadline
  coordinator = turns_for(ending.request.id, ending.at, scenario).coordinator
  in_time = replies.filter(
    reply => reply.search == ending.request.id and reply.to == coordinator and reply.at <= deadline
  )
  var last_needed = ending.request.at
  snapshot = snapshot_for(ending.request.id, scenario)
  for id in 0..id_limit {
    if not snapshot.needs_reply(id) { continue }
    first = in_time.first_where(reply => reply.span.has(id))
    expect ending.answer.missing.any(gap => gap.has(id)) == (first is none)
    last_needed = max(last_needed, first?.at else deadline)
  }

  expect ending.at == last_needed
}

// Runs a scenario that has a storm's searches, checks every rule, and returns the answers in order.
pub fn checked_endings(text: Str, seed: Int) -> List<Ending> {
  parsed = scenario.parse(text)
  var simulation = Simulation(parsed, seed), endings = List<Ending>()
  var ended = Set<Int>(), replies = List<Reply>(), traced = Map<Int, List<Takeover>>()
  at_first = snapshot_for(1, parsed)
  unused = List.filled_by(id_limit, id => id).filter(id => at_first.is_unused(id))
  var must_survive = List.filled_by(id_limit, id => id).filter(id => is_held(simulation, id))
  runs.follow(edit simulation, (observations, current) => {
    at = current.now

    // Only a scripted drop may lose a recipe, and only if it leaves no copy that's staying put.
    if order_obeyed(observations) is some((node, :drop(piece)))
        and parsed.script.has(Cue { at, action: :order(node, :drop(piece)) }) {
      must_survive.retain(id => not piece.has(id) or is_settled(current, id))
    }

    for seen in observations {
      match seen {
        :delivered(_, to, :found(search, part)) =>
          replies.push(Reply { search, to, span: part.span, at })
        :delivered(_, _, :ask(_, span, _, _)) | :lost(_, _, :ask(_, span, _, _)) => {
          expect not unused.any(id => span.has(id))
        }
        // A node announces each change to its shelf, so these are the times to look for a loss.
        :delivered(from, to, :holding(_)) if from == to => {
          expect must_survive.all(id => is_held(current, id))
        }
        :taken_over(search, node) => traced.get_or_insert(search, []).push(Takeover { node, at })
        :abandoned(request) => {
          expect ended.add(request.id)
          turns = turns_for(request.id, at, parsed)
          expect turns.coordinator is none and turns.since == at
          expect at <= request.at + parsed.cluster.timing.deadline
          expect traced.get_or_insert(request.id, []) == turns.takeovers
        }
        :answered(request, outcome) => {
          expect ended.add(request.id)
          turns = turns_for(request.id, at, parsed)
          expect turns.coordinator is not none
          expect traced.get_or_insert(request.id, []) == turns.takeovers
          expect_true_answer(outcome.answer, request, parsed)
          endings.push(Ending { request, answer: outcome.answer, at })
        }
        else => {}
      }
    }
  })

  expect ended.size == search_count
  expect must_survive.all(id => is_held(simulation, id))
  for ending in endings { expect_timely(ending, replies, parsed) }
  endings
}

fn checked_answers(text: Str, seed: Int) -> List<Answer> {
  checked_endings(text, seed).map(ending => ending.answer)
}

test "every rule holds through rebalancing and every kind of fault" (seed: Int) {
  _ = checked_answers(storm(seed), seed)
}

test "those storms end in both complete and partial answers" {
  storm_count = 12
  answers =
    List.filled_by(storm_count, seed => seed).flat_map(seed => checked_answers(storm(seed), seed))
  expect answers.count(answer => answer.is_complete() and answer.parts.size > 1) >= 20
  expect answers.count(answer => not answer.is_complete() and answer.matches.count > 0) >= 20
}

test "every rule holds through scripted orders, with any patience and deadline" (seed: Int) {
  _ = checked_answers(scripted_storm(seed), seed)
}

test "those storms carry out every kind of order, and complete some searches at the deadline" {
  var orders = List<Order>(), just_in_time = 0
  for seed in 0..24 {
    text = scripted_storm(seed).replace(rebalancing, "")
    parsed = scenario.parse(text)
    just_in_time += checked_endings(text, seed).count(ending => {
      ending.answer.is_complete()
        and ending.at == ending.request.at + parsed.cluster.timing.deadline
    })

    var simulation = Simulation(parsed, seed)
    runs.follow(edit simulation, (observations, _) => {
      if order_obeyed(observations) is some((_, order)) { orders.push(order) }
    })
  }

  expect just_in_time >= 2
  expect OrderCounts(orders).of_rarest_kind() >= 20
}

test "every rule holds with unused ids between the pieces" (seed: Int) {
  _ = checked_answers(sparse_storm(seed), seed)
}

test "every rule holds while recipes change and nodes fall behind" (seed: Int) {
  _ = checked_answers(changing_storm(seed), seed)
}

test "every rule holds while searches are taken over" (seed: Int) {
  _ = checked_answers(takeover_storm(seed), seed)
}

test "those storms answer some searches after one takeover or several, and lose some" {
  storm_count = 24
  endings = List
    .filled_by(storm_count, seed => seed)
    .flat_map(seed => checked_endings(takeover_storm(seed), seed))
  taken_over = endings.filter(ending => not ending.request.via.takeovers.is_empty())
  expect taken_over.count(ending => ending.answer.is_complete()) >= 10
  expect taken_over.count(ending => not ending.answer.is_complete()) >= 10
  expect taken_over.count(ending => ending.request.via.takeovers.size > 1) >= 10
  expect storm_count * search_count - endings.size >= 10
}

test "a search that names a node that stays up is always answered" (seed: Int) {
  lines = takeover_storm(seed).lines().map(line => line.replace(" top ", " or steady top "))
  expect checked_answers("nodes steady\n{lines.join("\n")}", seed).size == search_count
}

test "changes and rebalancing on a healthy network never make an answer partial" (seed: Int) {
  var rng = random.new(seed)
  text = any_collection(edit rng) + "piece 0-50 on n0\n" + any_searches(edit rng) + rebalancing
  answers = checked_answers(any_changes(text, edit rng) + text, seed)
  expect answers.size == search_count and answers.all(answer => answer.is_complete())
}

test "rebalancing alone never makes an answer partial" (seed: Int) {
  var rng = random.new(seed)
  text = any_collection(edit rng) + "piece 1-40 on n0\n" + any_searches(edit rng) + rebalancing
  answers = checked_answers(text, seed)
  expect answers.size == search_count and answers.all(answer => answer.is_complete())
}

test "with some nodes down, just the recipes that no other node has are missing" (seed: Int) {
  var rng = random.new(seed)
  down = Set.of(List.filled_by(rng.between(1, 4), _ => any_node(edit rng)))
  crashes = down.map(node => "at 0s crash {node}\n").join("")
  text = any_collection(edit rng) + crashes + any_searches(edit rng)
  parsed = scenario.parse(text)
  for answer in checked_answers(text, seed) {
    for recipe in parsed.recipes {
      is_reachable = parsed.layout.any(
        (node, pieces) => not down.has(node) and pieces.any(piece => piece.has(recipe.id))
      )
      expect answer.missing.any(gap => gap.has(recipe.id)) == (not is_reachable)
    }
  }
}

test "a lone piece survives being moved back and forth on a bad network" (seed: Int) {
  var rng = random.new(seed)
  var text = "nodes n0 n1 n2 n3\nrecipe 1 | dish | 0 | 卵\npiece 1-1 on n0\n"
  for _ in 0..300 {
    (from, to) = any_two_nodes(edit rng)
    text += "at {rng.below(1500)}ms move 1-1 from {from} to {to}\n"
  }

  _ = checked_answers(text + any_searches(edit rng) + any_faults(edit rng), seed)
}

// For each id, how many nodes have it, whether they're up or down.
fn copies(simulation: Simulation) -> List<Int> {
  held = simulation.nodes.map((_, node) => node.shelf.inventory().pieces)
  List.filled_by(id_limit, id => held.count(pieces => pieces.any(piece => piece.has(id))))
}

// Rule 7. Whenever a recipe loses a node, either it still has as many as it started with, or that
// was a scripted order or the end of a scripted move. Returns the rebalancer's orders.
fn checked_rebalancing(text: Str, seed: Int) -> List<Order> {
  parsed = scenario.parse(text)
  var simulation = Simulation(parsed, seed), orders = List<Order>()
  at_start = copies(simulation)
  var before = at_start, changes = 0

  // A node numbers its moves and copies from 0. This says which of them were scripted.
  var handoffs = Map<Text, List<Bool>>()
  runs.follow(edit simulation, (observations, current) => {
    var is_scripted = false
    if order_obeyed(observations) is some((node, order)) {
      is_scripted = parsed.script.has(Cue { at: current.now, action: :order(node, order) })
      if not is_scripted { orders.push(order) }
      if order is :move(_, _) | :replicate(_, _) {
        handoffs.get_or_insert(node, []).push(is_scripted)
      }
    }

    for seen in observations {
      if seen is :delivered(_, to, :received(handoff, _)) {
        is_scripted = handoffs.get_or_insert(to, [])[handoff]
      }
    }

    versions = current.nodes.map((_, node) => node.shelf.version).sum()
    if replace(edit changes, versions) == versions { return }
    after = copies(current)
    for id, count in after { expect is_scripted or count >= min(before[id], at_start[id]) }
    before = after
  })

  orders
}

test "rebalancing alone leaves no recipe on fewer nodes than it started on" (seed: Int) {
  var rng = random.new(seed)
  collection = if rng.chance(0.5) { any_collection(edit rng) } else { crowded_collection(edit rng) }
  _ = checked_rebalancing(collection + any_faults(edit rng) + rebalancing, seed)
}

test "only scripted orders leave a recipe short, even among the rebalancer's moves" (seed: Int) {
  var rng = random.new(seed)
  collection = crowded_collection(edit rng)
  script = any_orders(collection, edit rng) + any_faults(edit rng)
  _ = checked_rebalancing(collection + script + rebalancing, seed)
}

test "with three copies to keep, pieces still move, and spare ones are still dropped" (seed: Int) {
  site = """
    nodes a b c d e f
    recipe 1 | dish | 0 | 卵
    recipe 60 | dish | 0 | 卵
    piece 1-30 on a b c
    piece 31-60 on d e f
    at 0s rebalance every 30ms until 10s
    """

  orders = checked_rebalancing(site, seed)
  expect OrderCounts(orders).splits > 0

  // These are from the second half, when any slack that there was at first is used up.
  later = OrderCounts(orders[orders.size / 2..])
  expect later.moves >= 5 and later.copies >= 5 and later.drops >= 5
}
