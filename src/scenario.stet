// A scenario: the recipes, where their pieces begin, and what happens when. README.md gives the
// format.
import time
import unicode
import ./network { Conditions, Delay, Percent }
import ./piece { Change, Query, Recipe, is_in_id_order, tag_of }
import ./protocol { Cluster, Order, Timing, Wait }
import ./ranking { RecipeId }
import ./span { Span }

pub type Scenario {
  pub readonly cluster: Cluster,
  pub readonly conditions: Conditions,
  pub readonly recipes: List<Frozen<Recipe>>,
  pub readonly layout: Map<Text, List<Span>>,
  pub readonly script: List<Cue>,
}
  claim is_in_id_order(@recipes)
  claim every recipe in @recipes { @cluster.collection.has(recipe.id) }

pub data Cue { at: Duration, action: Action }

pub type Action =
  | search(via: Set<Text>, query: Query)  // The nodes are in the order of their turns.
  | order(node: Text, order: Order)
  | rebalance(interval: Wait, until: Duration)
  | slow(node: Text, delay: Delay)
  | crash(Text)
  | restart(Text)
  | cut(Text, Text)
  | mend(Text, Text)
  | change(Change)
  | lag(node: Text, delay: Delay)

// `line` is none if the fault is in the file as a whole.
pub data Invalid { line: Int? = none, reason: Text }

type Draft {
  layout: Map<Text, List<Span>> = Map(),
  recipes: Map<RecipeId, Frozen<Recipe>> = Map(),
  conditions: Conditions = Conditions {},
  timing: Timing = Timing {},
  script: List<Cue> = [],
}
  claim every id, recipe in @recipes { recipe.id == id }

pub fn parse(text: Str) -> Scenario {
  var draft = Draft {}
  for index, line in text.lines() {
    draft.read_line(line) catch e { fail Invalid { line: index + 1, reason: e.reason } }
  }

  Draft { layout, recipes: by_id, conditions, timing, script } = take draft
  recipes = by_id.values().sorted_by(recipe => recipe.id)
  if recipes.is_empty() { fail Invalid { reason: "there are no recipes" } }
  collection = Span { start: recipes[0].id, end: recipes[recipes.size - 1].id + 1 }
  cluster = Cluster { nodes: layout.keys(), collection, timing }
  Scenario { cluster, conditions, recipes, layout, script }
}

fn Draft.read_line(edit self, line: Str) {
  all_words = unicode.words(line)
  words = all_words[..comment_start(all_words) else all_words.size]
  if words.is_empty() or words[0].starts_with("#") { return }
  match words {
    ["nodes", _, ..] => for name in words[1..] {
      if @layout.has(name) { fail Invalid { reason: "there's already a node {name}" } }
      @layout[name] = []
    }
    ["recipe", ..] => @read_recipe(line)
    ["piece", span, "on", _, ..] => for name in words[3..] {
      piece = read_span(span)
      node = @read_node(name)
      @layout.get_or_insert(node, []).push_unique(piece)
    }
    ["latency", low, "to", high] => {
      (min_latency, max_latency) = (read_delay(low), read_delay(high))
      if min_latency > max_latency { fail Invalid { reason: "{low} is longer than {high}" } }
      @conditions = Conditions { ..@conditions, min_latency, max_latency }
    }
    ["loss", percent] => @conditions.loss = read_percent(percent)
    ["repeats", percent] => @conditions.repeats = read_percent(percent)
    ["patience", wait] => @timing.patience = read_wait(wait)
    ["deadline", wait] => @timing.deadline = read_wait(wait)
    ["at", at, _, ..] =>
      @script.push(Cue { at: read_delay(at), action: @read_action(words[2..], line) })
    else => fail misworded(words[0], line_forms)
  }
}

// A tag may begin with #, so only one that stands alone begins a comment.
fn comment_start(words: [Str]) -> Int? { words.find("#") }

// Returns the words of each field, up to any comment. The second is the title, which can't begin
// one.
fn recipe_fields(line: Str) -> List<List<Str>> {
  var fields = line.split('|').map(field => unicode.words(field))
  for index in 0..fields.size {
    if index != 1 and comment_start(fields[index]) is some(at) {
      fields[index].truncate(at)
      fields.truncate(index + 1)
      break
    }
  }

  fields
}

fn Draft.read_recipe(edit self, line: Str) {
  fields = recipe_fields(line)
  [["recipe", number], title, [likes], tags] = fields else fail misworded("recipe", line_forms)
  id = read_id(number)
  if @recipes.has(id) { fail Invalid { reason: "there's already a recipe {id}" } }
  @recipes[id] = recipe_from(id, title, likes, tags)
}

fn read_post(line: Str) -> Change {
  fields = recipe_fields(line)
  [[_, _, "post", number], title, [likes], tags] = fields else fail misworded("post", action_forms)
  id = read_id(number)
  Change { id, recipe: recipe_from(id, title, likes, tags) }
}

fn recipe_from(id: RecipeId, title: [Str], likes: Str, tags: [Str]) -> Frozen<Recipe> {
  Frozen.of(Recipe {
    id,
    title: title.join(" "),
    likes: read_count(likes),
    tags: tags.map(tag => tag_of(tag)),
  })
}

fn Draft.read_action(self, words: [Str], line: Str) -> Action {
  match words {
    ["search", "via", _, ..] => @read_search(words[2..])
    ["move", span, "from", node, "to", to] =>
      :order(@read_node(node), :move(read_span(span), @read_peer(to, node)))
    ["copy", span, "from", node, "to", to] =>
      :order(@read_node(node), :replicate(read_span(span), @read_peer(to, node)))
    ["split", span, "on", node, "at", id] => {
      (piece, at) = (read_span(span), read_id(id))
      if not (piece.start < at < piece.end) { fail expected("a later id in {piece}", id) }
      :order(@read_node(node), :split(piece, at))
    }
    ["drop", span, "from", node] => :order(@read_node(node), :drop(read_span(span)))
    ["rebalance", "every", interval, "until", until] =>
      :rebalance(read_wait(interval), read_delay(until))
    ["slow", node, "by", delay] => :slow(@read_node(node), read_delay(delay))
    ["crash", node] => :crash(@read_node(node))
    ["restart", node] => :restart(@read_node(node))
    ["cut", a, "from", b] => :cut(@read_node(a), @read_peer(b, a))
    ["mend", a, "to", b] => :mend(@read_node(a), @read_peer(b, a))
    ["post", ..] => :change(read_post(line))
    ["withdraw", id] => :change(Change { id: read_id(id), recipe: none })
    ["lag", node, "by", delay] => :lag(@read_node(node), read_delay(delay))
    else => fail misworded(words[0], action_forms)
  }
}

// Reads the words after `via`. It goes by their positions, since a node may be named `or` or `top`.
fn Draft.read_search(self, words: [Str]) -> Action {
  var names: List<Str> = [words[0]], rest = words[1..]
  while rest is ["or", name, ..] {
    names.push(name)
    rest = rest[2..]
  }

  ["top", limit, "for", _, ..] = rest else fail misworded(
    "search",
    if words is [_, "or", ..] { fallback_forms } else { action_forms },
  )

  var via = Set<Text>()
  for name in names {
    if not via.add(@read_node(name)) { fail expected("each node only once", name) }
  }

  tags = Set.of(rest[3..].map(tag => tag_of(tag)))
  :search(via, Query { tags, limit: read_count(limit) })
}

const line_forms: List<Text> = [
  "nodes NAME...",
  "recipe ID | TITLE | LIKES | TAG...",
  "piece FIRST-LAST on NODE...",
  "latency TIME to TIME",
  "loss N%",
  "repeats N%",
  "patience TIME",
  "deadline TIME",
  "at TIME ACTION",
]

const action_forms: List<Text> = [
  "search via NODE top N for TAG...",
  "move FIRST-LAST from NODE to NODE",
  "copy FIRST-LAST from NODE to NODE",
  "split FIRST-LAST on NODE at ID",
  "drop FIRST-LAST from NODE",
  "rebalance every TIME until TIME",
  "slow NODE by TIME",
  "crash NODE",
  "restart NODE",
  "cut NODE from NODE",
  "mend NODE to NODE",
  "post ID | TITLE | LIKES | TAG...",
  "withdraw ID",
  "lag NODE by TIME",
]

const fallback_forms: List<Text> = ["search via NODE or NODE... top N for TAG..."]

// Shows how the keyword is used, or lists the keywords if it isn't one.
fn misworded(keyword: Str, forms: [Text]) -> Invalid {
  if forms.first_where(form => form.cut(' ').0 == keyword) is some(form) {
    return Invalid { reason: "expected `{form}`" }
  }

  expected("one of {forms.map(form => form.cut(' ').0).join(", ")}", keyword)
}

fn expected(what: Str, word: Str) -> Invalid {
  Invalid { reason: "expected {what}, but found `{word}`" }
}

fn Draft.read_node(self, name: Str) -> Text {
  if not @layout.has(name) { fail expected("a node from a `nodes` line above", name) }
  name
}

fn Draft.read_peer(self, name: Str, other: Str) -> Text {
  if name == other { fail expected("a different node", name) }
  @read_node(name)
}

fn read_id(word: Str) -> RecipeId {
  number = word.parse_digits(10) else fail expected("a recipe's id", word)
  RecipeId.of(number) else fail expected("a smaller id", word)
}

fn read_count(word: Str) -> Size {
  number = word.parse_digits(10) else fail expected("a count", word)
  Size.of(number) else fail expected("a smaller count", word)
}

fn read_span(word: Str) -> Span {
  (first, some(last)) = word.cut('-') else fail expected("ids such as 1-20", word)
  (start, end) = (read_id(first), read_id(last) + 1)
  if start >= end { fail expected("the lower id first", word) }
  Span { start, end }
}

fn read_percent(word: Str) -> Percent {
  digits = word.strip_suffix("%") else fail expected("a share such as 5%", word)
  Percent.of(read_count(digits)) else fail expected("at most 100%", word)
}

fn read_delay(word: Str) -> Delay {
  duration = time.parse_duration(word) else fail expected("a time such as 250ms", word)
  Delay.of(duration) else fail expected("a time that isn't negative", word)
}

fn read_wait(word: Str) -> Wait {
  Wait.of(read_delay(word)) else fail expected("a time above 0", word)
}
