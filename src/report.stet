// The words in which a run is shown: each answer with its statement of coverage, and the trace.
import unicode
import ./ledger { Answer }
import ./piece { Change }
import ./protocol { Mail, Message, Order, Outcome }
import ./scenario { Action }
import ./simulation { Observation, Request, Simulation }
import ./span { Span }

// Returns the lines to print for something that was seen in the simulation's last step.
pub fn describe(seen: Observation, simulation: Simulation, is_tracing: Bool) -> List<Text> {
  now = simulation.now
  match seen {
    :answered(request, outcome) => answer_lines(request, outcome, simulation)
    :abandoned(request) =>
      heading(request) + ["  NO ANSWER: {request.via.nodes.join(", ")} went down", ""]
    :refused(node, order, refusal) => [
      "at {now}, couldn't {order_text(node, order)}: {node} {refusal.reason}",
      "",
    ]
    :rejected(change, rejection) => [
      "at {now}, couldn't {change_text(change)}: {rejection.reason}",
      "",
    ]
    :gave_up(node, span, to) => ["at {now}, {node} gave up sending {span} to {to}", ""]
    _ if not is_tracing => []
    :acted(action) => [stamped(now, "* {action_text(action)}")]
    :delivered(from, to, message) => [stamped(now, "{from} -> {to}: {message_text(message)}")]
    :lost(from, to, message) => [stamped(now, "{from} -> {to} LOST: {message_text(message)}")]
    :mail_delivered(node, mail) => [stamped(now, "{mail_route(node, mail)}: {mail_text(mail)}")]
    :mail_lost(node, mail) => [stamped(now, "{mail_route(node, mail)} LOST: {mail_text(mail)}")]
    :overdue(search, span, node) => [stamped(now, "search {search}: {node} is late with {span}")]
    :taken_over(search, node) => [stamped(now, "search {search}: taken over by {node}")]
    :kept(node, piece) => [stamped(now, "{node} keeps piece {piece}, as there are too few copies")]
  }
}

// A line for the search, and one for each takeover.
fn heading(request: Request) -> List<Text> {
  (via, tags) = (request.via.nodes.join(" or "), request.query.tags.keys().join(" "))
  var lines: List<Text> = ["search {request.id} at {request.at} via {via} for {tags}"]
  for takeover in request.via.takeovers {
    lines.push("  taken over by {takeover.node} at {takeover.at}")
  }

  lines
}

fn answer_lines(request: Request, outcome: Outcome, simulation: Simulation) -> List<Text> {
  answer = outcome.answer
  var rows = List<List<Text>>()
  for index, hit in answer.matches.best {
    // Hits carry only ids, as in a real index, so titles come from the catalog.
    recipe = simulation.catalog.recipe(hit.id, request.scope.revision)
      else panic("a match was a recipe when its search began")
    tags = request.query.tags.keys().filter(tag => recipe.tags.has(tag)).join(" ")
    rows.push([
      "{index + 1}.",
      "#{hit.id}",
      recipe.title,
      hit.likes.with_noun("like", "likes"),
      tags,
    ])
  }

  var lines = heading(request)
  lines.push("  {verdict(answer, simulation.now - request.at)}")
  lines += table_lines(rows, [:right, :right, :left, :right, :left])
  lines.push("  coverage of recipes {request.scope.collection}:")
  coverage = coverage_rows(outcome, request.scope.unused, simulation.nodes.keys())
  lines += table_lines(coverage, [:right, :left, :left])
  lines.push("")
  lines
}

fn verdict(answer: Answer, took: Duration) -> Text {
  matches = answer.matches.count.with_noun("match", "matches")
  if answer.is_complete() { return "COMPLETE after {took}: {matches}" }
  missing = answer.missing.map(gap => "{gap}").join(", ")
  "PARTIAL after {took}: at least {matches}, missing recipes {missing}"
}

fn coverage_rows(outcome: Outcome, unused: [Span], nodes: [Text]) -> List<List<Text>> {
  var rows = List<(Span, List<Text>)>()
  for part in outcome.answer.parts {
    matches = part.matches.count.with_noun("match", "matches")
    rows.push((part.span, ["{part.span}", matches, "from piece {part.piece} on {part.node}"]))
  }

  for gap in outcome.answer.missing {
    rows.push((gap, ["{gap}", "MISSING", why_missing(gap, outcome, nodes)]))
  }

  for stretch in unused {
    rows.push((stretch, ["{stretch}", "0 matches", "no recipe has these ids"]))
  }

  rows.sort_by(row => row.0.start)
  rows.map(row => row.1)
}

fn why_missing(gap: Span, outcome: Outcome, nodes: [Text]) -> Text {
  behind = nodes.filter(
    node => outcome.behind.get(node) is some(spans) and spans.any(span => span.overlaps(gap))
  )
  var inside =
    outcome.silences.filter(silence => silence.span.overlaps(gap) and not behind.has(silence.node))
  inside.sort_by(silence => silence.span.start)
  silent = Set.of(inside.map(silence => silence.node))

  var reasons = List<Text>()
  if not silent.is_empty() { reasons.push("no reply from {silent.keys().join(", ")}") }
  if not behind.is_empty() { reasons.push("behind on {behind.join(", ")}") }
  if reasons.is_empty() { "no copy was found" } else { reasons.join("; ") }
}

fn table_lines(rows: [List<Text>], alignments: [unicode.Align]) -> List<Text> {
  unicode.format_table(rows, alignments).lines().map(line => "    {line}")
}

fn stamped(now: Duration, text: Str) -> Text {
  micros = now.micros()
  "{"{micros / 1000}".pad_start(6)}.{(micros % 1000).zero_pad(3)}ms  {text}"
}

fn action_text(action: Action) -> Text {
  match action {
    :search(via, query) => {
      tags = query.tags.keys().join(" ")
      "search via {via.keys().join(" or ")} top {query.limit} for {tags}"
    }
    :order(node, order) => order_text(node, order)
    :rebalance(interval, until) => "rebalance every {interval} until {until}"
    :slow(node, delay) => "slow {node} by {delay}"
    :crash(node) => "crash {node}"
    :restart(node) => "restart {node}"
    :cut(a, b) => "cut {a} from {b}"
    :mend(a, b) => "mend {a} to {b}"
    :change(change) => match change.recipe {
      some(recipe) =>
        "{change_text(change)} | {recipe.title} | {recipe.likes} | {recipe.tags.join(" ")}"
      none => change_text(change)
    }
    :lag(node, delay) => "lag {node} by {delay}"
  }
}

fn change_text(change: Change) -> Text {
  if change.recipe is none { "withdraw {change.id}" } else { "post {change.id}" }
}

fn order_text(node: Str, order: Order) -> Text {
  match order {
    :move(piece, to) => "move {piece} from {node} to {to}"
    :replicate(span, to) => "copy {span} from {node} to {to}"
    :split(piece, at) => "split {piece} on {node} at {at}"
    :drop(piece) => "drop {piece} from {node}"
  }
}

fn message_text(message: Message) -> Text {
  match message {
    :ask(search, span, _, _) => "search {search}: look in {span}"
    :found(search, part) => "search {search}: found {part.matches.count} in {part.span}"
    :gone(search, span, inventory) => "search {search}: {span} is gone, I hold {inventory.pieces}"
    :behind(search, span) => "search {search}: I'm behind, so {span} has to wait"
    :what_do_you_hold => "what do you hold?"
    :holding(inventory) => "I hold {inventory.pieces}"
    :transfer(_, piece) => "here is piece {piece.span}"
    :received(_, span) => "I got piece {span}"
  }
}

// No node's name has a space, so none can be taken for the catalog.
fn mail_route(node: Str, mail: Mail) -> Text {
  match mail {
    :lacking(_) => "{node} -> the catalog"
    :changes(_, _) => "the catalog -> {node}"
  }
}

// People count changes from 1.
fn mail_text(mail: Mail) -> Text {
  match mail {
    :lacking(since) => "send any changes from number {since + 1}"
    :changes(first, end) if end == first + 1 => "here is change {end}"
    :changes(first, end) => "here are changes {first + 1}-{end}"
  }
}
