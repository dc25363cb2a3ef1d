// Holds whole clusters to the rules in NOTES.md, on random scenarios.
import random { Rng }
import time
import ./ledger { Answer }
import ./lineup { Takeover }
import ./one_machine
import ./piece { Recipe }
import ./protocol { Order }
import ./runs { OrderCounts }
import ./scenario { Cue, Scenario }
import ./simulation { Observation, Request, Simulation }
import ./span { Span }

const tags: List<Text> = ["卵", "豆腐", "ねぎ", "味噌"]
const node_count = 4

// Every storm has this many searches.
pub const search_count = 12

// Every id in a storm is below this, since a piece begins at 40 at most and has at most 30 ids.
pub const id_limit = 70

fn any_node(edit rng: Rng) -> Text { "n{rng.below(node_count)}" }

fn any_two_nodes(edit rng: Rng) -> (Text, Text) {
  first = rng.below(node_count)
  ("n{first}", "n{(first + rng.between(1, node_count - 1)) % node_count}")
}

fn any_tags(edit rng: Rng) -> Text {
  List.filled_by(rng.between(1, 3), _ => tags[rng.below(4)]).join(" ")
}

// Recipes with gaps in their ids and many ties, and pieces that overlap at random or leave holes.
fn any_collection(edit rng: Rng) -> Text {
  var text = "nodes n0 n1 n2 n3\n"
  for id in 1..=40 {
    if id == 1 or rng.chance(0.8) {
      text += "recipe {id} | dish | {rng.below(3)} | {any_tags(edit rng)}\n"
    }
  }

  for _ in 0..rng.between(1, 10) {
    first = max(rng.between(-10, 40), 0)
    text += "piece {first}-{first + rng.below(30)} on {any_node(edit rng)}\n"
  }

  text
}

fn any_searches(edit rng: Rng) -> Text {
  List
    .filled_by(search_count, _ => {
      "at {rng.below(1500)}ms search via {any_node(edit rng)} top {rng.below(8)} for {any_tags(edit rng)}\n"
    })
    .join("")
}

fn any_faults(edit rng: Rng) -> Text {
  var text = "latency 0ms to {rng.below(150)}ms\nloss {rng.below(30)}%\nrepeats {rng.below(30)}%\n"
  for _ in 0..rng.below(8) {
    (a, b) = any_two_nodes(edit rng)
    (fault, cure) = match rng.below(3) {
      0 => ("crash {a}", "restart {a}")
      1 => ("slow {a} by {rng.below(900)}ms", "slow {a} by 0s")
      else => ("cut {a} from {b}", "mend {a} to {b}")
    }

    at = rng.below(2000)
    text += "at {at}ms {fault}\nat {at + rng.below(1500)}ms {cure}\n"
  }

  text
}

// Half of these are whole multiples of a fixed latency, so that replies often arrive just as the
// patience or the deadline runs out.
fn any_timing(edit rng: Rng) -> Text {
  if rng.chance(0.5) {
    return "patience {rng.between(10, 400)}ms\ndeadline {rng.between(1, 1500)}ms\n"
  }

  latency = rng.between(10, 100)
  (patience, deadline) = (latency * rng.between(1, 4), latency * rng.between(1, 6))
  "latency {latency}ms to {latency}ms\npatience {patience}ms\ndeadline {deadline}ms\n"
}

// Orders for the collection's pieces, and for the pieces that earlier orders make. Some will be
// refused, since the piece has gone, hasn't come yet or is being moved.
fn any_orders(collection: Str, edit rng: Rng) -> Text {
  var pieces = List<(Text, Span)>(), text = "", at = 0
  for node, spans in scenario.parse(collection).layout {
    for span in spans { pieces.push((node, span)) }
  }

  for _ in 0..40 {
    at += rng.below(80)
    (node, span) = rng.choice(pieces) else panic("a collection has a piece")
    to = rng.choice(["n0", "n1", "n2", "n3"].filter(name => name != node)) else panic("3 are left")
    id = rng.between(span.start, span.end - 1)
    match rng.below(7) {
      0 => text += "at {at}ms drop {span} from {node}\n"
      1 | 2 => {
        part = Span { start: id, end: rng.between(id + 1, span.end) }
        text += "at {at}ms copy {part} from {node} to {to}\n"
        pieces.push((to, part))
      }
      3 | 4 if id > span.start => {
        text += "at {at}ms split {span} on {node} at {id}\n"
        pieces.push((node, Span { start: span.start, end: id }))
        pieces.push((node, Span { start: id, end: span.end }))
      }
      else => {
        text += "at {at}ms move {span} from {node} to {to}\n"
        pieces.push((to, span))
      }
    }
  }

  text
}

fn is_held(simulation: Simulation, id: Int) -> Bool {
  simulation.nodes.any((_, node) => node.shelf.inventory().pieces.any(piece => piece.has(id)))
}

// The site as it stood when a search began. `ever_used` has each id that had had a recipe by then.
pub data Snapshot { recipes: List<Frozen<Recipe>>, ever_used: List<Int>, pieces: List<Span> }

// This replays the script, and takes nothing from the catalog or from a search's revision.
pub fn snapshot_for(search: Int, scenario: Scenario) -> Snapshot {
  pieces = scenario.layout.values().flat_map(spans => spans)
  var recipes = Map.of(scenario.recipes, recipe => (Int(recipe.id), recipe))
  var ever_used = recipes.keys(), searches = 0
  for cue in scenario.script.sorted_by(cue => cue.at) {
    if cue.action is :search(_, _) { searches += 1 }
    if searches == search { break }
    :change(change) = cue.action else continue
    match change.recipe {
      none => _ = recipes.swap_remove(change.id)
      some(recipe) => if pieces.any(piece => piece.has(recipe.id)) {
        recipes[recipe.id] = recipe
        ever_used.push(recipe.id)
      }
    }
  }

  Snapshot { recipes: recipes.values(), ever_used: ever_used.sorted(), pieces }
}

pub fn Snapshot.collection(self) -> Span {
  Span { start: @ever_used[0], end: @ever_used[@ever_used.size - 1] + 1 }
}

// Whether the id has never had a recipe, and nor has any on the way to the nearest starting piece
// on each side.
pub fn Snapshot.is_unused(self, id: Int) -> Bool {
  pieces = @pieces
  if pieces.any(piece => piece.has(id)) { return false }
  first = pieces.map(piece => piece.end).filter(end => end <= id).max() else return false
  end = pieces.map(piece => piece.start).filter(start => start > id).min() else return false
  not @ever_used.any(used => first <= used < end)
}

fn Snapshot.needs_reply(self, id: Int) -> Bool { @collection().has(id) and not @is_unused(id) }

fn expect_true_answer(answer: Answer, request: Request, scenario: Scenario) {
  snapshot = snapshot_for(request.id, scenario)
  for id in 0..id_limit {
    mentions =
      answer.parts.count(part => part.span.has(id)) + answer.missing.count(gap => gap.has(id))
    expect mentions == Int(snapshot.needs_reply(id))
  }

  expected = one_machine.search(
    snapshot.recipes,
    request.query,
    id => not answer.missing.any(gap => gap.has(id)),
  )
  expect answer.matches == expected
}

// Whether some node has the recipe, and isn't about to let go of it.
fn is_settled(simulation: Simulation, id: Int) -> Bool {
  simulation.nodes.any((_, node) => node.shelf.settled_pieces().any(piece => piece.has(id)))
}

// Returns the order that a step gave, if it wasn't refused.
fn order_obeyed(step: [Observation]) -> (Text, Order)? {
  some(:acted(:order(node, order))) = step.last_where(seen => seen is :acted(_)) else return none
  if step.any(seen => seen is :refused(_, _, _)) { none } else { (node, order) }
}

pub data Ending { request: Request, answer: Answer, at: Duration }

// A reply that reached a coordinator, whether or not the search was still running there.
data Reply { search: Int, to: Text, span: Span, at: Duration }

// Who had a search, and when. It has no coordinator if no node was left.
pub data Turns { coordinator: Text?, since: Duration, takeovers: List<Takeover> }

// Rule 13. This replays the script as if the search were still running at `until`, and takes
// nothing from its lineup.
pub fn turns_for(search: Int, until: Duration, scenario: Scenario) -> Turns {
  var turns = Turns { coordinator: none, since: 0s, takeovers: [] }
  var down = Set<Text>(), left = List<Text>(), first = "", searches = 0
  for cue in scenario.script.sorted_by(cue => cue.at) {
    if cue.at > until { break }
    var is_next_turn = false
    if cue.action is :search(via, _) {
      searches += 1
      if searches == search {
        left = via.keys()
        first = left[0]
        is_next_turn = true
      }
    }

    if cue.action is :crash(node) { down.add(node) }
    if cue.action is :restart(node) { down.swap_remove(node) }
    if cue.action is :crash(node) | :restart(node) { is_next_turn = turns.coordinator == node }
    if not is_next_turn { continue }

    while left.size > 0 and down.has(left[0]) { _ = left.remove(0) }
    turns.since = cue.at
    turns.coordinator = if left.is_empty() { none } else { left.remove(0) }
    if turns.coordinator is some(node) and node != first {
      turns.takeovers.push(Takeover { node, at: cue.at })
    }
  }

  turns
}

// Rule 5: no reply that came to the last coordinator by the deadline is wasted, and a search ends
// as soon as that has them all.
fn expect_timely(ending: Ending, replies: [Reply], scenario: Scenario) {
  deadline = ending.request.at + scenario.cluster.timing.deadline
  coordinator = turns_for(ending.request.id, ending.at, scenario).coordinator
  in_time = replies.filter(
    reply => reply.search == ending.request.id and reply.to == coordinator and reply.at <= deadline
  )
  var last_needed = ending.request.at
  snapshot = snapshot_for(ending.request.id, scenario)
  for id in 0..id_limit {
    if not snapshot.needs_reply(id) { continue }
    first = in_time.first_where(reply => reply.span.has(id))
    expect ending.answer.missing.any(gap => gap.has(id)) == (first is none)
    last_needed = max(last_needed, first?.at else deadline)
  }

  expect ending.at == last_needed
}

// Runs a scenario that has a storm's searches, checks every rule, and returns the answers in order.
pub fn checked_endings(text: Str, seed: Int) -> List<Ending> {
  parsed = scenario.parse(text)
  var simulation = Simulation(parsed, seed), endings = List<Ending>()
  var ended = Set<Int>(), replies = List<Reply>(), traced = Map<Int, List<Takeover>>()
  at_first = snapshot_for(1, parsed)
  unused = List.filled_by(id_limit, id => id).filter(id => at_first.is_unused(id))
  var must_survive = List.filled_by(id_limit, id => id).filter(id => is_held(simulation, id))
  runs.follow(edit simulation, (observations, current) => {
    at = current.now

    // Only a scripted drop may lose a recipe, and only if it leaves no copy that's staying put.
    if order_obeyed(observations) is some((node, :drop(piece)))
        and parsed.script.has(Cue { at, action: :order(node, :drop(piece)) }) {
      must_survive.retain(id => not piece.has(id) or is_settled(current, id))
    }

    for seen in observations {
      match seen {
        :delivered(_, to, :found(search, part)) =>
          replies.push(Reply { search, to, span: part.span, at })
        :delivered(_, _, :ask(_, span, _, _)) | :lost(_, _, :ask(_, span, _, _)) => {
          expect not unused.any(id => span.has(id))
        }
        // A node announces each change to its shelf, so these are the times to look for a loss.
        :delivered(from, to, :holding(_)) if from == to => {
          expect must_survive.all(id => is_held(current, id))
        }
        :taken_over(search, node) => traced.get_or_insert(search, []).push(Takeover { node, at })
        :abandoned(request) => {
          expect ended.add(request.id)
          turns = turns_for(request.id, at, parsed)
          expect turns.coordinator is none and turns.since == at
          expect at <= request.at + parsed.cluster.timing.deadline
          expect traced.get_or_insert(request.id, []) == turns.takeovers
        }
        :answered(request, outcome) => {
          expect ended.add(request.id)
          turns = turns_for(request.id, at, parsed)
          expect turns.coordinator is not none
          expect traced.get_or_insert(request.id, []) == turns.takeovers
          expect_true_answer(outcome.answer, request, parsed)
          endings.push(Ending { request, answer: outcome.answer, at })
        }
        else => {}
      }
    }
  })

  expect ended.size == search_count
  expect must_survive.all(id => is_held(simulation, id))
  for ending in endings { expect_timely(ending, replies, parsed) }
  endings
}

fn checked_answers(text: Str, seed: Int) -> List<Answer> {
  checked_endings(text, seed).map(ending => ending.answer)
}

const rebalancing = "at 0s rebalance every 15ms until 2s\n"

fn storm(seed: Int) -> Text {
  var rng = random.new(seed)
  any_collection(edit rng) + any_searches(edit rng) + any_faults(edit rng) + rebalancing
}

test "every rule holds through rebalancing and every kind of fault" (seed: Int) {
  _ = checked_answers(storm(seed), seed)
}

test "those storms end in both complete and partial answers" {
  storm_count = 12
  answers =
    List.filled_by(storm_count, seed => seed).flat_map(seed => checked_answers(storm(seed), seed))
  expect answers.count(answer => answer.is_complete() and answer.parts.size > 1) >= 20
  expect answers.count(answer => not answer.is_complete() and answer.matches.count > 0) >= 20
}

// This also has its own timing and scripted orders, and only sometimes the rebalancer.
pub fn scripted_storm(seed: Int) -> Text {
  var rng = random.new(seed)
  whole = if rng.chance(0.6) { "piece 1-40 on {any_node(edit rng)}\n" } else { "" }
  collection = any_collection(edit rng) + whole
  script = any_orders(collection, edit rng) + any_searches(edit rng) + any_faults(edit rng)
  collection + script + any_timing(edit rng) + if rng.chance(0.3) { rebalancing } else { "" }
}

test "every rule holds through scripted orders, with any patience and deadline" (seed: Int) {
  _ = checked_answers(scripted_storm(seed), seed)
}

test "those storms carry out every kind of order, and complete some searches at the deadline" {
  var orders = List<Order>(), just_in_time = 0
  for seed in 0..24 {
    text = scripted_storm(seed).replace(rebalancing, "")
    parsed = scenario.parse(text)
    just_in_time += checked_endings(text, seed).count(ending => {
      ending.answer.is_complete()
        and ending.at == ending.request.at + parsed.cluster.timing.deadline
    })

    var simulation = Simulation(parsed, seed)
    runs.follow(edit simulation, (observations, _) => {
      if order_obeyed(observations) is some((_, order)) { orders.push(order) }
    })
  }

  expect just_in_time >= 2
  expect OrderCounts(orders).of_rarest_kind() >= 20
}

// A few recipes, and short pieces that overlap, touch or leave stretches between them.
pub fn sparse_storm(seed: Int) -> Text {
  var rng = random.new(seed), collection = "nodes n0 n1 n2 n3\n"
  for id in Set.of(List.filled_by(rng.between(1, 6), _ => rng.between(1, 40))) {
    collection += "recipe {id} | dish | {rng.below(3)} | {any_tags(edit rng)}\n"
    if rng.chance(0.8) {
      collection += "piece {id}-{id + rng.below(3)} on {any_node(edit rng)}\n"
    }
  }

  for _ in 0..rng.between(1, 6) {
    first = rng.below(45)
    collection += "piece {first}-{first + rng.below(8)} on {any_node(edit rng)}\n"
  }

  script = any_orders(collection, edit rng) + any_searches(edit rng) + any_faults(edit rng)
  collection + script + any_timing(edit rng) + if rng.chance(0.3) { rebalancing } else { "" }
}

test "every rule holds with unused ids between the pieces" (seed: Int) {
  _ = checked_answers(sparse_storm(seed), seed)
}

// Posts and withdrawals, many of the same few ids, and some at the very time of one of the text's
// searches. Some will be refused.
fn any_changes(text: Str, edit rng: Rng) -> Text {
  searches = scenario.parse(text).script.filter(cue => cue.action is :search(_, _))
  favorites = List.filled_by(4, _ => rng.below(50))
  var changes = ""
  for _ in 0..rng.between(1, 20) {
    at = if rng.chance(0.3) { searches[rng.below(search_count)].at } else { rng.below(1600) * 1ms }
    id = if rng.chance(0.5) { favorites[rng.below(4)] } else { rng.below(50) }
    post = "post {id} | dish{rng.below(1000)} | {rng.below(5)} | {any_tags(edit rng)}"
    changes += if rng.chance(0.4) { "at {at} withdraw {id}\n" } else { "at {at} {post}\n" }
  }

  changes
}

// One of the other storms, with changes both before and after it in the file, and lags.
pub fn changing_storm(seed: Int) -> Text {
  var rng = random.stream(seed, 7)
  base = match rng.below(3) {
    0 => storm(seed)
    1 => scripted_storm(seed)
    else => sparse_storm(seed)
  }

  var text = any_changes(base, edit rng) + base + any_changes(base, edit rng)
  for _ in 0..rng.below(7) {
    (node, at) = (any_node(edit rng), if rng.chance(0.5) { 0 } else { rng.below(1200) })
    text += "at {at}ms lag {node} by {rng.below(if rng.chance(0.5) { 300 } else { 5000 })}ms\n"
    if rng.chance(0.5) { text += "at {at + rng.below(1000)}ms lag {node} by 0s\n" }
  }

  text
}

test "every rule holds while recipes change and nodes fall behind" (seed: Int) {
  _ = checked_answers(changing_storm(seed), seed)
}

// Gives the text's searches up to three fallbacks. Their nodes often go down as they begin, in the
// middle or at the very deadline, and mostly come back soon.
fn with_fallbacks(text: Str, edit rng: Rng) -> Text {
  deadline = scenario.parse(text).cluster.timing.deadline
  var lines = List<Text>()
  for line in text.lines() {
    ["at", began, "search", "via", first, ..] = line.words().list() else {
      lines.push(line)
      continue
    }

    via = Set.of(List.filled_by(rng.between(1, 8), i => if i == 0 {
      Text(first)
    } else {
      any_node(edit rng)
    }))

    lines.push(line.replace("via {first}", "via {via.keys().join(" or ")}"))
    var at = time.parse_duration(began) else panic("it was parsed above")
    for node in via {
      if rng.chance(0.6) { break }
      at += [0s, rng.below(20) * 1ms, rng.below(300) * 1ms, deadline][rng.below(4)]
      if rng.chance(0.7) { lines.push("at {at} crash {node}") }
      lines.push("at {at + rng.below(300) * 1ms} restart {node}")
    }
  }

  lines.join("\n") + "\n"
}

pub fn takeover_storm(seed: Int) -> Text {
  var rng = random.stream(seed, 8)
  with_fallbacks(changing_storm(seed), edit rng)
}

test "every rule holds while searches are taken over" (seed: Int) {
  _ = checked_answers(takeover_storm(seed), seed)
}

test "those storms answer some searches after one takeover or several, and lose some" {
  storm_count = 24
  endings = List
    .filled_by(storm_count, seed => seed)
    .flat_map(seed => checked_endings(takeover_storm(seed), seed))
  taken_over = endings.filter(ending => not ending.request.via.takeovers.is_empty())
  expect taken_over.count(ending => ending.answer.is_complete()) >= 10
  expect taken_over.count(ending => not ending.answer.is_complete()) >= 10
  expect taken_over.count(ending => ending.request.via.takeovers.size > 1) >= 10
  expect storm_count * search_count - endings.size >= 10
}

test "a search that names a node that stays up is always answered" (seed: Int) {
  lines = takeover_storm(seed).lines().map(line => line.replace(" top ", " or steady top "))
  expect checked_answers("nodes steady\n{lines.join("\n")}", seed).size == search_count
}

test "changes and rebalancing on a healthy network never make an answer partial" (seed: Int) {
  var rng = random.new(seed)
  text = any_collection(edit rng) + "piece 0-50 on n0\n" + any_searches(edit rng) + rebalancing
  answers = checked_answers(any_changes(text, edit rng) + text, seed)
  expect answers.size == search_count and answers.all(answer => answer.is_complete())
}

test "rebalancing alone never makes an answer partial" (seed: Int) {
  var rng = random.new(seed)
  text = any_collection(edit rng) + "piece 1-40 on n0\n" + any_searches(edit rng) + rebalancing
  answers = checked_answers(text, seed)
  expect answers.size == search_count and answers.all(answer => answer.is_complete())
}

test "with some nodes down, just the recipes that no other node has are missing" (seed: Int) {
  var rng = random.new(seed)
  down = Set.of(List.filled_by(rng.between(1, 4), _ => any_node(edit rng)))
  crashes = down.map(node => "at 0s crash {node}\n").join("")
  text = any_collection(edit rng) + crashes + any_searches(edit rng)
  parsed = scenario.parse(text)
  for answer in checked_answers(text, seed) {
    for recipe in parsed.recipes {
      is_reachable = parsed.layout.any(
        (node, pieces) => not down.has(node) and pieces.any(piece => piece.has(recipe.id))
      )
      expect answer.missing.any(gap => gap.has(recipe.id)) == (not is_reachable)
    }
  }
}

test "a lone piece survives being moved back and forth on a bad network" (seed: Int) {
  var rng = random.new(seed)
  var text = "nodes n0 n1 n2 n3\nrecipe 1 | dish | 0 | 卵\npiece 1-1 on n0\n"
  for _ in 0..300 {
    (from, to) = any_two_nodes(edit rng)
    text += "at {rng.below(1500)}ms move 1-1 from {from} to {to}\n"
  }

  _ = checked_answers(text + any_searches(edit rng) + any_faults(edit rng), seed)
}

// For each id, how many nodes have it, whether they're up or down.
fn copies(simulation: Simulation) -> List<Int> {
  held = simulation.nodes.map((_, node) => node.shelf.inventory().pieces)
  List.filled_by(id_limit, id => held.count(pieces => pieces.any(piece => piece.has(id))))
}

// Rule 7. Whenever a recipe loses a node, either it still has as many as it started with, or that
// was a scripted order or the end of a scripted move. Returns the rebalancer's orders.
fn checked_rebalancing(text: Str, seed: Int) -> List<Order> {
  parsed = scenario.parse(text)
  var simulation = Simulation(parsed, seed), orders = List<Order>()
  at_start = copies(simulation)
  var before = at_start, changes = 0

  // A node numbers its moves and copies from 0. This says which of them were scripted.
  var handoffs = Map<Text, List<Bool>>()
  runs.follow(edit simulation, (observations, current) => {
    var is_scripted = false
    if order_obeyed(observations) is some((node, order)) {
      is_scripted = parsed.script.has(Cue { at: current.now, action: :order(node, order) })
      if not is_scripted { orders.push(order) }
      if order is :move(_, _) | :replicate(_, _) {
        handoffs.get_or_insert(node, []).push(is_scripted)
      }
    }

    for seen in observations {
      if seen is :delivered(_, to, :received(handoff, _)) {
        is_scripted = handoffs.get_or_insert(to, [])[handoff]
      }
    }

    versions = current.nodes.map((_, node) => node.shelf.version).sum()
    if replace(edit changes, versions) == versions { return }
    after = copies(current)
    for id, count in after { expect is_scripted or count >= min(before[id], at_start[id]) }
    before = after
  })

  orders
}

// A few small pieces, each on several nodes, so that moves often overlap.
fn crowded_collection(edit rng: Rng) -> Text {
  var text = "nodes n0 n1 n2 n3\nrecipe 1 | dish | 0 | 卵\nrecipe 4 | dish | 0 | 卵\n"
  for _ in 0..rng.between(1, 3) {
    (first, (a, b)) = (rng.between(1, 4), any_two_nodes(edit rng))
    text += "piece {first}-{rng.between(first, 4)} on {a} {b} {any_node(edit rng)}\n"
  }

  text
}

test "rebalancing alone leaves no recipe on fewer nodes than it started on" (seed: Int) {
  var rng = random.new(seed)
  collection = if rng.chance(0.5) { any_collection(edit rng) } else { crowded_collection(edit rng) }
  _ = checked_rebalancing(collection + any_faults(edit rng) + rebalancing, seed)
}

test "only scripted orders leave a recipe short, even among the rebalancer's moves" (seed: Int) {
  var rng = random.new(seed)
  collection = crowded_collection(edit rng)
  script = any_orders(collection, edit rng) + any_faults(edit rng)
  _ = checked_rebalancing(collection + script + rebalancing, seed)
}

test "with three copies to keep, pieces still move, and spare ones are still dropped" (seed: Int) {
  site = """
    nodes a b c d e f
    recipe 1 | dish | 0 | 卵
    recipe 60 | dish | 0 | 卵
    piece 1-30 on a b c
    piece 31-60 on d e f
    at 0s rebalance every 30ms until 10s
    """

  orders = checked_rebalancing(site, seed)
  expect OrderCounts(orders).splits > 0

  // These are from the second half, when any slack that there was at first is used up.
  later = OrderCounts(orders[orders.size / 2..])
  expect later.moves >= 5 and later.copies >= 5 and later.drops >= 5
}
