// Runs a storm, and holds the whole site to the numbered rules in NOTES.md as it goes.
import ../ledger { Answer }
import ../lineup { Takeover }
import ../one_machine
import ../protocol { Order }
import ../runs
import ../scenario { Cue, Scenario }
import ../simulation { Observation, Request, Simulation }
import ../span { Span }
import ./generators { id_limit, search_count }
import ./models { snapshot_for, turns_for }

fn is_held(simulation: Simulation, id: Int) -> Bool {
  simulation.nodes.any((_, node) => node.shelf.inventory().pieces.any(piece => piece.has(id)))
}

fn expect_true_answer(answer: Answer, request: Request, scenario: Scenario) {
  snapshot = snapshot_for(request.id, scenario)
  for id in 0..id_limit {
    mentions =
      answer.parts.count(part => part.span.has(id)) + answer.missing.count(gap => gap.has(id))
    expect mentions == Int(snapshot.needs_reply(id))
  }

  expected = one_machine.search(
    snapshot.recipes,
    request.query,
    id => not answer.missing.any(gap => gap.has(id)),
  )
  expect answer.matches == expected
}

// Whether some node has the recipe, and isn't about to let go of it.
fn is_settled(simulation: Simulation, id: Int) -> Bool {
  simulation.nodes.any((_, node) => node.shelf.settled_pieces().any(piece => piece.has(id)))
}

// Returns the order that a step gave, if it wasn't refused.
pub fn order_obeyed(step: [Observation]) -> (Text, Order)? {
  some(:acted(:order(node, order))) = step.last_where(seen => seen is :acted(_)) else return none
  if step.any(seen => seen is :refused(_, _, _)) { none } else { (node, order) }
}

pub data Ending { request: Request, answer: Answer, at: Duration }

// A reply that reached a coordinator, whether or not the search was still running there.
data Reply { search: Int, to: Text, span: Span, at: Duration }

// Rule 5: no reply that came to the last coordinator by the deadline is wasted, and a search ends
// as soon as that has them all.
fn expect_timely(ending: Ending, replies: [Reply], scenario: Scenario) {
  deadline = ending.request.at + scenario.cluster.timing.deadline
  coordinator = turns_for(ending.request.id, ending.at, scenario).coordinator
  in_time = replies.filter(
    reply => reply.search == ending.request.id and reply.to == coordinator and reply.at <= deadline
  )
  var last_needed = ending.request.at
  snapshot = snapshot_for(ending.request.id, scenario)
  for id in 0..id_limit {
    if not snapshot.needs_reply(id) { continue }
    first = in_time.first_where(reply => reply.span.has(id))
    expect ending.answer.missing.any(gap => gap.has(id)) == (first is none)
    last_needed = max(last_needed, first?.at else deadline)
  }

  expect ending.at == last_needed
}

// Runs a scenario that has a storm's searches, checks every rule, and returns the answers in order.
pub fn checked_endings(text: Str, seed: Int) -> List<Ending> {
  parsed = scenario.parse(text)
  var simulation = Simulation(parsed, seed), endings = List<Ending>()
  var ended = Set<Int>(), replies = List<Reply>(), traced = Map<Int, List<Takeover>>()
  at_first = snapshot_for(1, parsed)
  unused = List.filled_by(id_limit, id => id).filter(id => at_first.is_unused(id))
  var must_survive = List.filled_by(id_limit, id => id).filter(id => is_held(simulation, id))
  runs.follow(edit simulation, (observations, current) => {
    at = current.now

    // Only a scripted drop may lose a recipe, and only if it leaves no copy that's staying put.
    if order_obeyed(observations) is some((node, :drop(piece)))
        and parsed.script.has(Cue { at, action: :order(node, :drop(piece)) }) {
      must_survive.retain(id => not piece.has(id) or is_settled(current, id))
    }

    for seen in observations {
      match seen {
        :delivered(_, to, :found(search, part)) =>
          replies.push(Reply { search, to, span: part.span, at })
        :delivered(_, _, :ask(_, span, _, _)) | :lost(_, _, :ask(_, span, _, _)) => {
          expect not unused.any(id => span.has(id))
        }
        // A node announces each change to its shelf, so these are the times to look for a loss.
        :delivered(from, to, :holding(_)) if from == to => {
          expect must_survive.all(id => is_held(current, id))
        }
        :taken_over(search, node) => traced.get_or_insert(search, []).push(Takeover { node, at })
        :abandoned(request) => {
          expect ended.add(request.id)
          turns = turns_for(request.id, at, parsed)
          expect turns.coordinator is none and turns.since == at
          expect at <= request.at + parsed.cluster.timing.deadline
          expect traced.get_or_insert(request.id, []) == turns.takeovers
        }
        :answered(request, outcome) => {
          expect ended.add(request.id)
          turns = turns_for(request.id, at, parsed)
          expect turns.coordinator is not none
          expect traced.get_or_insert(request.id, []) == turns.takeovers
          expect_true_answer(outcome.answer, request, parsed)
          endings.push(Ending { request, answer: outcome.answer, at })
        }
        else => {}
      }
    }
  })

  expect ended.size == search_count
  expect must_survive.all(id => is_held(simulation, id))
  for ending in endings { expect_timely(ending, replies, parsed) }
  endings
}

pub fn checked_answers(text: Str, seed: Int) -> List<Answer> {
  checked_endings(text, seed).map(ending => ending.answer)
}

// For each id, how many nodes have it, whether they're up or down.
fn copies(simulation: Simulation) -> List<Int> {
  held = simulation.nodes.map((_, node) => node.shelf.inventory().pieces)
  List.filled_by(id_limit, id => held.count(pieces => pieces.any(piece => piece.has(id))))
}

// Rule 7. Whenever a recipe loses a node, either it still has as many as it started with, or that
// was a scripted order or the end of a scripted move. Returns the rebalancer's orders.
pub fn checked_rebalancing(text: Str, seed: Int) -> List<Order> {
  parsed = scenario.parse(text)
  var simulation = Simulation(parsed, seed), orders = List<Order>()
  at_start = copies(simulation)
  var before = at_start, changes = 0

  // A node numbers its moves and copies from 0. This says which of them were scripted.
  var handoffs = Map<Text, List<Bool>>()
  runs.follow(edit simulation, (observations, current) => {
    var is_scripted = false
    if order_obeyed(observations) is some((node, order)) {
      is_scripted = parsed.script.has(Cue { at: current.now, action: :order(node, order) })
      if not is_scripted { orders.push(order) }
      if order is :move(_, _) | :replicate(_, _) {
        handoffs.get_or_insert(node, []).push(is_scripted)
      }
    }

    for seen in observations {
      if seen is :delivered(_, to, :received(handoff, _)) {
        is_scripted = handoffs.get_or_insert(to, [])[handoff]
      }
    }

    versions = current.nodes.map((_, node) => node.shelf.version).sum()
    if replace(edit changes, versions) == versions { return }
    after = copies(current)
    for id, count in after { expect is_scripted or count >= min(before[id], at_start[id]) }
    before = after
  })

  orders
}
