// Makes storms, which are random scenarios on four nodes, and the parts that they're built from.
import random { Rng }
import time
import ../scenario
import ../span { Span }

const tags: List<Text> = ["卵", "豆腐", "ねぎ", "味噌"]
const node_count = 4

// Every storm has this many searches.
pub const search_count = 12

// Every id in a storm is below this, since a piece begins at 40 at most and has at most 30 ids.
pub const id_limit = 70

pub const rebalancing = "at 0s rebalance every 15ms until 2s\n"

pub fn any_node(edit rng: Rng) -> Text { "n{rng.below(node_count)}" }

pub fn any_two_nodes(edit rng: Rng) -> (Text, Text) {
  first = rng.below(node_count)
  ("n{first}", "n{(first + rng.between(1, node_count - 1)) % node_count}")
}

fn any_tags(edit rng: Rng) -> Text {
  List.filled_by(rng.between(1, 3), _ => tags[rng.below(4)]).join(" ")
}

// Recipes with gaps in their ids and many ties, and pieces that overlap at random or leave holes.
pub fn any_collection(edit rng: Rng) -> Text {
  var text = "nodes n0 n1 n2 n3\n"
  for id in 1..=40 {
    if id == 1 or rng.chance(0.8) {
      text += "recipe {id} | dish | {rng.below(3)} | {any_tags(edit rng)}\n"
    }
  }

  for _ in 0..rng.between(1, 10) {
    first = max(rng.between(-10, 40), 0)
    text += "piece {first}-{first + rng.below(30)} on {any_node(edit rng)}\n"
  }

  text
}

// A few small pieces, each on several nodes, so that moves often overlap.
pub fn crowded_collection(edit rng: Rng) -> Text {
  var text = "nodes n0 n1 n2 n3\nrecipe 1 | dish | 0 | 卵\nrecipe 4 | dish | 0 | 卵\n"
  for _ in 0..rng.between(1, 3) {
    (first, (a, b)) = (rng.between(1, 4), any_two_nodes(edit rng))
    text += "piece {first}-{rng.between(first, 4)} on {a} {b} {any_node(edit rng)}\n"
  }

  text
}

pub fn any_searches(edit rng: Rng) -> Text {
  List
    .filled_by(search_count, _ => {
      "at {rng.below(1500)}ms search via {any_node(edit rng)} top {rng.below(8)} for {any_tags(edit rng)}\n"
    })
    .join("")
}

pub fn any_faults(edit rng: Rng) -> Text {
  var text = "latency 0ms to {rng.below(150)}ms\nloss {rng.below(30)}%\nrepeats {rng.below(30)}%\n"
  for _ in 0..rng.below(8) {
    (a, b) = any_two_nodes(edit rng)
    (fault, cure) = match rng.below(3) {
      0 => ("crash {a}", "restart {a}")
      1 => ("slow {a} by {rng.below(900)}ms", "slow {a} by 0s")
      else => ("cut {a} from {b}", "mend {a} to {b}")
    }

    at = rng.below(2000)
    text += "at {at}ms {fault}\nat {at + rng.below(1500)}ms {cure}\n"
  }

  text
}

// Half of these are whole multiples of a fixed latency, so that replies often arrive just as the
// patience or the deadline runs out.
fn any_timing(edit rng: Rng) -> Text {
  if rng.chance(0.5) {
    return "patience {rng.between(10, 400)}ms\ndeadline {rng.between(1, 1500)}ms\n"
  }

  latency = rng.between(10, 100)
  (patience, deadline) = (latency * rng.between(1, 4), latency * rng.between(1, 6))
  "latency {latency}ms to {latency}ms\npatience {patience}ms\ndeadline {deadline}ms\n"
}

// Orders for the collection's pieces, and for the pieces that earlier orders make. Some will be
// refused, since the piece has gone, hasn't come yet or is being moved.
pub fn any_orders(collection: Str, edit rng: Rng) -> Text {
  var pieces = List<(Text, Span)>(), text = "", at = 0
  for node, spans in scenario.parse(collection).layout {
    for span in spans { pieces.push((node, span)) }
  }

  for _ in 0..40 {
    at += rng.below(80)
    (node, span) = rng.choice(pieces) else panic("a collection has a piece")
    to = rng.choice(["n0", "n1", "n2", "n3"].filter(name => name != node)) else panic("3 are left")
    id = rng.between(span.start, span.end - 1)
    match rng.below(7) {
      0 => text += "at {at}ms drop {span} from {node}\n"
      1 | 2 => {
        part = Span { start: id, end: rng.between(id + 1, span.end) }
        text += "at {at}ms copy {part} from {node} to {to}\n"
        pieces.push((to, part))
      }
      3 | 4 if id > span.start => {
        text += "at {at}ms split {span} on {node} at {id}\n"
        pieces.push((node, Span { start: span.start, end: id }))
        pieces.push((node, Span { start: id, end: span.end }))
      }
      else => {
        text += "at {at}ms move {span} from {node} to {to}\n"
        pieces.push((to, span))
      }
    }
  }

  text
}

// Posts and withdrawals, many of the same few ids, and some at the very time of one of the text's
// searches. Some will be refused.
pub fn any_changes(text: Str, edit rng: Rng) -> Text {
  searches = scenario.parse(text).script.filter(cue => cue.action is :search(_, _))
  favorites = List.filled_by(4, _ => rng.below(50))
  var changes = ""
  for _ in 0..rng.between(1, 20) {
    at = if rng.chance(0.3) { searches[rng.below(search_count)].at } else { rng.below(1600) * 1ms }
    id = if rng.chance(0.5) { favorites[rng.below(4)] } else { rng.below(50) }
    post = "post {id} | dish{rng.below(1000)} | {rng.below(5)} | {any_tags(edit rng)}"
    changes += if rng.chance(0.4) { "at {at} withdraw {id}\n" } else { "at {at} {post}\n" }
  }

  changes
}

// Gives the text's searches up to three fallbacks. Their nodes often go down as they begin, in the
// middle or at the very deadline, and mostly come back soon.
fn with_fallbacks(text: Str, edit rng: Rng) -> Text {
  deadline = scenario.parse(text).cluster.timing.deadline
  var lines = List<Text>()
  for line in text.lines() {
    ["at", began, "search", "via", first, ..] = line.words().list() else {
      lines.push(line)
      continue
    }

    via = Set.of(List.filled_by(rng.between(1, 8), i => if i == 0 {
      Text(first)
    } else {
      any_node(edit rng)
    }))

    lines.push(line.replace("via {first}", "via {via.keys().join(" or ")}"))
    var at = time.parse_duration(began) else panic("it was parsed above")
    for node in via {
      if rng.chance(0.6) { break }
      at += [0s, rng.below(20) * 1ms, rng.below(300) * 1ms, deadline][rng.below(4)]
      if rng.chance(0.7) { lines.push("at {at} crash {node}") }
      lines.push("at {at + rng.below(300) * 1ms} restart {node}")
    }
  }

  lines.join("\n") + "\n"
}

pub fn storm(seed: Int) -> Text {
  var rng = random.new(seed)
  any_collection(edit rng) + any_searches(edit rng) + any_faults(edit rng) + rebalancing
}

// This also has its own timing and scripted orders, and only sometimes the rebalancer.
pub fn scripted_storm(seed: Int) -> Text {
  var rng = random.new(seed)
  whole = if rng.chance(0.6) { "piece 1-40 on {any_node(edit rng)}\n" } else { "" }
  collection = any_collection(edit rng) + whole
  script = any_orders(collection, edit rng) + any_searches(edit rng) + any_faults(edit rng)
  collection + script + any_timing(edit rng) + if rng.chance(0.3) { rebalancing } else { "" }
}

// A few recipes, and short pieces that overlap, touch or leave stretches between them.
pub fn sparse_storm(seed: Int) -> Text {
  var rng = random.new(seed), collection = "nodes n0 n1 n2 n3\n"
  for id in Set.of(List.filled_by(rng.between(1, 6), _ => rng.between(1, 40))) {
    collection += "recipe {id} | dish | {rng.below(3)} | {any_tags(edit rng)}\n"
    if rng.chance(0.8) {
      collection += "piece {id}-{id + rng.below(3)} on {any_node(edit rng)}\n"
    }
  }

  for _ in 0..rng.between(1, 6) {
    first = rng.below(45)
    collection += "piece {first}-{first + rng.below(8)} on {any_node(edit rng)}\n"
  }

  script = any_orders(collection, edit rng) + any_searches(edit rng) + any_faults(edit rng)
  collection + script + any_timing(edit rng) + if rng.chance(0.3) { rebalancing } else { "" }
}

// One of the other storms, with changes both before and after it in the file, and lags.
pub fn changing_storm(seed: Int) -> Text {
  var rng = random.stream(seed, 7)
  base = match rng.below(3) {
    0 => storm(seed)
    1 => scripted_storm(seed)
    else => sparse_storm(seed)
  }

  var text = any_changes(base, edit rng) + base + any_changes(base, edit rng)
  for _ in 0..rng.below(7) {
    (node, at) = (any_node(edit rng), if rng.chance(0.5) { 0 } else { rng.below(1200) })
    text += "at {at}ms lag {node} by {rng.below(if rng.chance(0.5) { 300 } else { 5000 })}ms\n"
    if rng.chance(0.5) { text += "at {at + rng.below(1000)}ms lag {node} by 0s\n" }
  }

  text
}

pub fn takeover_storm(seed: Int) -> Text {
  var rng = random.stream(seed, 8)
  with_fallbacks(changing_storm(seed), edit rng)
}
