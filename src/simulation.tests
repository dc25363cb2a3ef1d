import ./runs { OrderCounts, Run }
import ./samples { ids, twelve_recipe_lines }

// Every message takes 5ms. An old piece has 1-8, two newer ones share those, and `last` has 9-12.
const layout = """
  nodes front old left right last
  latency 5ms to 5ms
  piece 1-8 on old
  piece 1-4 on left
  piece 5-8 on right
  piece 9-12 on last
  """

fn run_of(script: Str) -> Run { Run("{layout}\n{twelve_recipe_lines()}\n{script}") }

// Runs the script and then a search at 1s, and says when each search ended, and who answered.
fn endings(script: Str) -> List<Text> {
  endings_of(run_of("{script}\nat 1s search via front top 3 for egg"))
}

fn endings_of(run: Run) -> List<Text> {
  run.log.filter_map(((at, seen)) => {
    if seen is :abandoned(_) { return "{at}: abandoned" }
    :answered(_, outcome) = seen else return none
    parts = outcome.answer.parts.map(part => "{part.span} {part.node}")
    gaps = outcome.answer.missing.map(gap => "{gap} missing")
    "{at}: {(parts + gaps).join(", ")}"
  })
}

test "with no faults, a search takes one round trip" {
  expect endings("") == ["1.01s: 1-8 old, 9-12 last"]
}

test "small pieces stand in for a large one that's slow, down or cut off" {
  fault = each("slow old by 1s", "crash old", "cut old from front")
  expect endings("at 0s {fault}") == ["1.11s: 1-4 left, 5-8 right, 9-12 last"]
}

test "a large piece stands in for just the small one that's down" {
  expect endings("at 0s crash old\nat 0s crash right\nat 1.15s restart old")
    == ["1.21s: 1-4 left, 5-8 old, 9-12 last"]
}

test "copies that have all been late take turns" {
  expect endings("at 0s crash old\nat 0s crash left\nat 1.25s restart left")
    == ["1.31s: 1-4 left, 5-8 right, 9-12 last"]
}

test "a copy that turns up in the middle of a search gets one turn, and not one for each it missed" {
  script = """
    at 0s cut front from last
    at 1.45s copy 9-12 from last to left
    at 1.48s crash left
    at 1.49s mend front to last
    """
  expect endings(script) == ["1.61s: 1-8 old, 9-12 last"]
}

test "a slow piece with no substitute is waited for" {
  expect endings("at 0s slow last by 700ms") == ["1.71s: 1-8 old, 9-12 last"]
}

test "a portion that nobody answers for is missing at the deadline" {
  expect endings("at 0s crash last") == ["2s: 1-8 old, 9-12 missing"]
  expect endings("at 0s crash old\nat 0s crash left") == ["2s: 5-8 right, 9-12 last, 1-4 missing"]
}

test "a reply counts if it arrives at the deadline, but not a moment later" {
  // With 7ms or 2s, the deadline's timer is the only one that's due then.
  patience = "patience {each("100ms", "7ms", "1s", "2s")}"
  lone = "{patience}\nat 0s crash left\nat 0s crash right"
  expect endings("{lone}\nlatency 500ms to 500ms") == ["2s: 1-8 old, 9-12 last"]
  expect endings("{lone}\nat 0s slow last by 990ms") == ["2s: 1-8 old, 9-12 last"]
  expect endings("{lone}\nat 0s slow last by 990001us") == ["2s: 1-8 old, 9-12 missing"]
}

test "a request that arrives at the deadline counts if its reply takes no time" {
  expect endings("latency 0s to 0s\nat 0s slow front by 1s\npatience 2s")
    == ["2s: 1-8 old, 9-12 last"]
}

test "a copy that answers in exactly the patience isn't late" {
  script = "latency 50ms to 50ms\nat 1.5s search via front top 3 for egg"
  expect endings(script) == ["1.1s: 1-8 old, 9-12 last", "1.6s: 1-8 old, 9-12 last"]
}

test "a later search avoids the node that was late" {
  expect endings("at 0s crash old\nat 500ms search via front top 3 for egg")
    == ["610ms: 1-4 left, 5-8 right, 9-12 last", "1.01s: 1-4 left, 5-8 right, 9-12 last"]
}

test "substitutes are asked when the scenario's own patience runs out" {
  (patience, end) = each(("30ms", "1.04s"), ("250ms", "1.26s"))
  expect endings("patience {patience}\nat 0s crash old")
    == ["{end}: 1-4 left, 5-8 right, 9-12 last"]
}

test "a coordinator that knows of no copy asks around once in each patience" {
  script = "patience 30ms\nat 0s cut front from last\nat 0s restart front"
  expect endings("{script}\nat 1.04s mend front to last") == ["1.08s: 1-8 old, 9-12 last"]
}

test "a node that was late is avoided for ten times the patience" {
  script = "patience 30ms\nat 0s slow old by 1s\nat 800ms slow old by 0s"
  earlier = "search via front top 3 for egg"
  expect endings("{script}\nat 670ms {earlier}")[1] == "1.01s: 1-8 old, 9-12 last"
  expect endings("{script}\nat 671ms {earlier}")[1] == "1.01s: 1-4 left, 5-8 right, 9-12 last"
}

// Only `b` and `c` have the recipes, and a deadline is as long as a patience.
fn hurried_endings(fault: Str) -> List<Text> {
  searches = [0ms, 200ms, 400ms, 1.2s].map(at => "at {at} search via a top 3 for egg\n").join("")
  site = "nodes a b c\nlatency 5ms to 5ms\npiece 1-12 on b c\ndeadline 100ms\nat 0s {fault}"
  endings_of(Run("{site}\n{twelve_recipe_lines()}\n{searches}"))
}

test "a dead node is avoided even if its patience ran out at the deadline" {
  expect hurried_endings("crash b")
    == ["100ms: 1-12 missing", "210ms: 1-12 c", "410ms: 1-12 c", "1.3s: 1-12 missing"]
}

test "a node that replies as both its patience and the deadline run out isn't avoided" {
  expect hurried_endings("slow b by 90ms")
    == ["100ms: 1-12 b", "210ms: 1-12 c", "500ms: 1-12 b", "1.3s: 1-12 b"]
}

test "a coordinator knows what it holds before its own announcement arrives" {
  expect endings("at 0s slow front by 20ms\nat 990ms copy 9-12 from last to front")
    == ["1.04s: 1-8 old, 9-12 front"]
  expect endings("piece 9-12 on front\nlatency 0s to 0s\nat 1s restart front")
    == ["1s: 1-8 old, 9-12 front"]
}

test "a search ends with its coordinator" {
  expect endings("at 0s crash front") == ["1s: abandoned"]
  expect endings("at 1002ms {each("crash", "restart")} front") == ["1.002s: abandoned"]
}

test "a coordinator that has just restarted finds the pieces again" {
  expect endings("at 1s restart front") == ["1.02s: 1-8 old, 9-12 last"]
}

test "a search follows a piece that moves away while it's being asked" {
  expect endings("at 992ms move 9-12 from last to left") == ["1.017s: 1-8 old, 9-12 left"]
}

test "a search follows a piece that's split while it's being asked" {
  expect endings("at 1s split 9-12 on last at 11") == ["1.015s: 1-8 old, 9-10 last, 11-12 last"]
}

test "a search asks again when it's turned away, even if the piece is already known to be back" {
  script = """
    nodes spare
    piece 9-12 on spare
    patience 1s
    at 1s slow last by 50ms
    at 1s drop 9-12 from last
    at 1.01s slow last by 0s
    at 1.01s copy 9-12 from spare to last
    """
  expect endings(script) == ["1.07s: 1-8 old, 9-12 last"]
}

test "a search finds a piece whose move it never heard of" {
  unheard =
    "at 0s cut front from last\nat 0s cut front from left\nat 0s move 9-12 from last to left"
  expect endings("{unheard}\nat 500ms mend front to last\nat 500ms mend front to left")
    == ["1.03s: 1-8 old, 9-12 left"]
}

// These nodes don't get a change that's made before the search.
fn lagging(nodes: Str) -> Text {
  nodes.words().map(node => "at 0s lag {node} by 1h\n").join("") + "at 1ms withdraw 12\n"
}

// Says when each request of a search at 1s was sent to another node, and to which.
fn requests(script: Str) -> Text {
  run = run_of("deadline 350ms\n{script}\nat 1s search via front top 3 for egg")
  var sent = List<Text>()
  for (at, seen) in run.log {
    if seen is :delivered(_, to, :ask(_, span, _, _)) | :lost(_, to, :ask(_, span, _, _)) {
      sent.push("{(at - 1005ms).ms()} {to} {span}")
    }
  }

  sent.join(", ")
}

test "substitutes for a node that's behind are asked at once, and once" {
  expect requests(lagging("old")) == "0 old 1-8, 0 last 9-12, 10 left 1-4, 10 right 5-8"
  expect requests(lagging("old") + "repeats 100%").count("left 1-4") == 2
}

test "copies that are all behind take turns, one in each patience" {
  expect requests(lagging("old right"))
    == "0 old 1-8, 0 last 9-12, 10 left 1-4, 10 right 5-8, 110 old 5-8, 210 right 5-8, 310 old 5-8"
}

test "the part of a portion that has no substitute waits out the patience" {
  expect requests(lagging("old") + "at 0s drop 5-8 from right")
    == "0 old 1-8, 0 last 9-12, 10 left 1-4, 100 old 5-8, 200 old 5-8, 300 old 5-8"
}

test "a copy that turns up while a node is behind is asked at once, and the rest waits its turn" {
  // At 103, `last` has been asked again and hasn't yet answered.
  (copied, asked) =
    each(("1.02s", "30 left 9-10, 100 last 11-12"), ("1.093s", "100 last 9-12, 103 left 9-10"))
  expect requests(lagging("last") + "at {copied} copy 9-10 from last to left")
    == "0 old 1-8, 0 last 9-12, {asked}, 200 last 11-12, 300 last 11-12"
}

test "a node that's behind with one portion is no substitute for another" {
  expect requests(lagging("old last") + "piece 9-10 on old\ndeadline 50ms")
    == "0 old 1-8, 0 last 9-12, 10 left 1-4, 10 right 5-8"
}

test "when a copy is late, one that's known to be behind isn't the first choice" {
  script = "piece 9-10 on old left\npiece 11-12 on right\nat 0s crash last"
  expect endings(lagging("old") + script) == ["1.11s: 1-4 left, 5-8 right, 9-10 left, 11-12 right"]
}

test "a node that missed a change is asked until it has caught up" {
  expect endings(lagging("last") + "at 1250ms lag last by 0s") == ["1.32s: 1-8 old, 9-12 last"]
}

test "saying that it's behind doesn't make a node late, but ignoring the next request does" {
  // It's asked every 100ms, and the last request's patience runs out at the deadline.
  (script, expected) = each(
    ("", 0),
    ("at 1950ms crash last", 0),
    ("at 1850ms crash last", 1),
    ("at 1750ms crash last", 2),
  )
  run = run_of("{lagging("last")}{script}\nat 1s search via front top 3 for egg")
  expect run.times(seen => seen is :overdue(_, _, _)).size == expected
}

// Runs the script to its end, and says what `left` and `last` then hold.
fn holdings(script: Str) -> Text {
  run_of(script).site.nodes
    .filter((name, _) => name == "left" or name == "last")
    .map((name, node) => "{name} {node.shelf.inventory().pieces}")
    .join(", ")
}

test holdings {
  "at 0s move 9-12 from last to left" => "left [1-4, 9-12], last []"
  "at 0s copy 3-6 from old to last"   => "left [1-4], last [9-12, 3-6]"
  "at 0s drop 1-4 from left"          => "left [], last [9-12]"
  "at 0s move 9-10 from last to left" => "left [1-4], last [9-12]"
}

test "a move outlasts a cut or a crash at either end" {
  (fault, cure) = each(
    ("cut last from left", "mend last to left"),
    ("crash last", "restart last"),
    ("crash left", "restart left"),
  )
  expect holdings("at 0s move 9-12 from last to left\nat 1ms {fault}\nat 450ms {cure}")
    == "left [1-4, 9-12], last []"
}

test "a move that's never confirmed leaves the piece where it was" {
  expect holdings("at 0s crash left\nat 0s move 9-12 from last to left")
    == "left [1-4], last [9-12]"
}

test "a move is sent ten times, one patience apart, even if a restart sets its timer again" {
  script =
    "patience 30ms\nat 0s crash left\nat 0s move 9-12 from last to left\nat 40ms restart last"
  run = run_of(script)
  sent = run.times(seen => seen is :lost(_, _, :transfer(_, _))).map(arrived => arrived - 5ms)
  gave_up = run.times(seen => seen is :gave_up(_, _, _))
  expect sent == List.filled_by(10, turn => turn * 30ms) and gave_up == [300ms]
}

test "the rebalancer doesn't count on a node that's down" {
  // Only `left` and `right` are up, so no recipe is ever on two other nodes that are.
  script = "piece 1-12 on front old last\nat 0s crash front\nat 0s crash old\nat 0s crash last"
  run = run_of("{script}\nat 0s rebalance every 10ms until 1s")
  expect run.times(seen => seen is :acted(:order(_, :drop(_))) | :refused(_, _, _)).is_empty()
}

test "a piece that comes back before its move is confirmed isn't lost" {
  script = """
    at 0ms slow left by 50ms
    at 0ms move 9-12 from last to left
    at 10ms slow left by 0s
    at 10ms move 9-12 from left to last
    """
  expect holdings(script) == "left [1-4], last [9-12]"
}

test "two nodes that move the same piece to each other don't both let go" {
  script = """
    piece 9-12 on left
    at 0s move 9-12 from last to left
    at 0s move 9-12 from left to last
    """
  expect holdings(script) == "left [1-4, 9-12], last [9-12]"
}

test "a repeated transfer doesn't bring back a piece that has moved on" {
  script = """
    at 0ms slow last by 500ms
    at 0ms move 9-12 from last to left
    at 550ms move 9-12 from left to right
    """
  expect holdings(script) == "left [1-4], last []"
}

test "rebalancing gives orders of every kind, which can all be carried out, until its time is up" {
  run = run_of("at 0s rebalance every 10ms until 2s")
  expect run.times(seen => seen is :refused(_, _, _)).is_empty()
  expect run.orders().size == 200
  expect OrderCounts(run.orders()).of_rarest_kind() > 0
}

// Runs the scenario, and returns the fewest nodes that ever had the recipe.
fn fewest_copies(text: Str, id: Int, seed: Int = 1) -> Int {
  var simulation = Simulation(scenario.parse(text), seed), fewest = simulation.nodes.size
  runs.follow(edit simulation, (_, current) => {
    copies = current.nodes.count((_, node) => node.shelf.inventory().can_answer(ids(id, id)))
    fewest = min(fewest, copies)
  })

  fewest
}

test "rebalancing keeps a recipe on the three nodes that it started with" {
  recipes = List.filled_by(120, index => "recipe {index + 1} | dish | 0 | rice\n").join("")
  site = """
    nodes a b c d e f
    piece 1-60 on a b c
    piece 61-120 on d e f
    at 0s rebalance every 30ms until 10s
    """
  expect fewest_copies(recipes + site, each(1, 60, 120)) == 3
}

const two_copies = """
  nodes a b c
  recipe 1 | dish | 0 | rice
  piece 1-1 on a b
  latency 5ms to 5ms
  """

test "the rebalancer keeps a piece whose move a script has made unsafe" {
  // It gives one order, which with some seeds is a move to c.
  script = each("at 7ms drop 1-1 from c", "at 1ms move 1-1 from {each("a", "b")} to c")
  for seed in 1..=20 {
    expect fewest_copies("{two_copies}\nat 0s rebalance every 1s until 1s\n{script}", 1, seed) == 2
  }
}

test "a scripted order is obeyed even if it costs a copy, and rebalancing takes no more" {
  script = each("drop 1-1 from a", "move 1-1 from a to b")
  expect fewest_copies("{two_copies}\nat 0s {script}\nat 1s rebalance every 1ms until 2s", 1) == 1
}
