// Holds whole clusters to the rules in NOTES.md, on random scenarios.
import random { Rng }
import ./ledger { Answer }
import ./one_machine
import ./scenario { Scenario }
import ./simulation { Request, Simulation }
import ./span { Span }

const tags: List<Text> = ["卵", "豆腐", "ねぎ", "味噌"]
const node_count = 4

fn any_node(edit rng: Rng) -> Text { "n{rng.below(node_count)}" }

fn any_two_nodes(edit rng: Rng) -> (Text, Text) {
  first = rng.below(node_count)
  ("n{first}", "n{(first + rng.between(1, node_count - 1)) % node_count}")
}

fn any_tags(edit rng: Rng) -> Text {
  List.filled_by(rng.between(1, 3), _ => tags[rng.below(4)]).join(" ")
}

// Recipes with gaps in their ids and many ties, and pieces that overlap at random or leave holes.
fn any_collection(edit rng: Rng) -> Text {
  var text = "nodes n0 n1 n2 n3\n"
  for id in 1..=40 {
    if id == 1 or rng.chance(0.8) {
      text += "recipe {id} | dish | {rng.below(3)} | {any_tags(edit rng)}\n"
    }
  }

  for _ in 0..rng.between(1, 10) {
    first = max(rng.between(-10, 40), 0)
    text += "piece {first}-{first + rng.below(30)} on {any_node(edit rng)}\n"
  }

  text
}

fn any_searches(edit rng: Rng) -> Text {
  List
    .filled_by(12, _ => {
      "at {rng.below(1500)}ms search via {any_node(edit rng)} top {rng.below(8)} for {any_tags(edit rng)}\n"
    })
    .join("")
}

fn any_faults(edit rng: Rng) -> Text {
  var text = "latency 0ms to {rng.below(150)}ms\nloss {rng.below(30)}%\nrepeats {rng.below(30)}%\n"
  for _ in 0..rng.below(8) {
    (a, b) = any_two_nodes(edit rng)
    (fault, cure) = match rng.below(3) {
      0 => ("crash {a}", "restart {a}")
      1 => ("slow {a} by {rng.below(900)}ms", "slow {a} by 0s")
      else => ("cut {a} from {b}", "mend {a} to {b}")
    }

    at = rng.below(2000)
    text += "at {at}ms {fault}\nat {at + rng.below(1500)}ms {cure}\n"
  }

  text
}

fn is_held(simulation: Simulation, id: Int) -> Bool {
  simulation.nodes.any((_, node) => node.shelf.inventory().pieces.any(piece => piece.has(id)))
}

fn expect_true_answer(answer: Answer, request: Request, scenario: Scenario) {
  for id in 0..=41 {
    mentions =
      answer.parts.count(part => part.span.has(id)) + answer.missing.count(gap => gap.has(id))
    expect mentions == Int(scenario.cluster.collection.has(id))
  }

  expected = one_machine.search(
    scenario.recipes,
    request.query,
    id => not answer.missing.any(gap => gap.has(id)),
  )
  expect answer.matches == expected
}

// Runs a scenario that has 12 searches, checks every rule, and returns the answers.
fn checked_answers(text: Str, seed: Int) -> List<Answer> {
  parsed = scenario.parse(text)
  var simulation = Simulation(parsed, seed), answers = List<Answer>()
  var ended = Set<Int>(), replies = List<(Int, Span)>()
  held_at_first = List.filled_by(42, id => id).filter(id => is_held(simulation, id))
  while simulation.step() is some(observations) {
    for seen in observations {
      match seen {
        :delivered(_, _, :found(search, part)) => replies.push((search, part.span))
        // A node announces each change to its shelf, so these are the times to look for a loss.
        :delivered(from, to, :holding(_)) if from == to => {
          expect held_at_first.all(id => is_held(simulation, id))
        }
        :abandoned(request) => { expect ended.add(request.id) }
        :answered(request, outcome) => {
          answer = outcome.answer
          expect ended.add(request.id)
          expect_true_answer(answer, request, parsed)
          took = simulation.now - request.at
          expect if answer.is_complete() { took <= 1s } else { took == 1s }

          // No reply that came in time was wasted.
          for (search, span) in replies {
            if search == request.id { expect not answer.missing.any(gap => gap.overlaps(span)) }
          }

          answers.push(answer)
        }
        else => {}
      }
    }
  }

  expect ended.size == 12
  expect held_at_first.all(id => is_held(simulation, id))
  answers
}

const rebalancing = "at 0s rebalance every 15ms until 2s\n"

fn storm(seed: Int) -> Text {
  var rng = random.new(seed)
  any_collection(edit rng) + any_searches(edit rng) + any_faults(edit rng) + rebalancing
}

test "every rule holds through rebalancing and every kind of fault" (seed: Int) {
  _ = checked_answers(storm(seed), seed)
}

test "those storms end in both complete and partial answers" {
  answers = List.filled_by(12, seed => seed).flat_map(seed => checked_answers(storm(seed), seed))
  expect answers.count(answer => answer.is_complete() and answer.parts.size > 1) >= 20
  expect answers.count(answer => not answer.is_complete() and answer.matches.count > 0) >= 20
}

test "rebalancing alone never makes an answer partial" (seed: Int) {
  var rng = random.new(seed)
  text = any_collection(edit rng) + "piece 1-40 on n0\n" + any_searches(edit rng) + rebalancing
  answers = checked_answers(text, seed)
  expect answers.size == 12 and answers.all(answer => answer.is_complete())
}

test "with some nodes down, just the recipes that no other node has are missing" (seed: Int) {
  var rng = random.new(seed)
  down = Set.of(List.filled_by(rng.between(1, 4), _ => any_node(edit rng)))
  crashes = down.map(node => "at 0s crash {node}\n").join("")
  text = any_collection(edit rng) + crashes + any_searches(edit rng)
  parsed = scenario.parse(text)
  for answer in checked_answers(text, seed) {
    for recipe in parsed.recipes {
      is_reachable = parsed.layout.any(
        (node, pieces) => not down.has(node) and pieces.any(piece => piece.has(recipe.id))
      )
      expect answer.missing.any(gap => gap.has(recipe.id)) == (not is_reachable)
    }
  }
}

test "a lone piece survives being moved back and forth on a bad network" (seed: Int) {
  var rng = random.new(seed)
  var text = "nodes n0 n1 n2 n3\nrecipe 1 | dish | 0 | 卵\npiece 1-1 on n0\n"
  for _ in 0..300 {
    (from, to) = any_two_nodes(edit rng)
    text += "at {rng.below(1500)}ms move 1-1 from {from} to {to}\n"
  }

  _ = checked_answers(text + any_searches(edit rng) + any_faults(edit rng), seed)
}
