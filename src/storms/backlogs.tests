// Follows the messages of storms in which recipes change, to check what nodes say and when. It
// works out who is behind from what was delivered, and looks at no node's journal.
import ../protocol { Outcome }
import ../runs
import ../scenario
import ../simulation { Observation, Request, Simulation }
import ../span { Span }
import ./generators { changing_storm, takeover_storm }

// A coordinator's request to a node.
data Asked { by: Text, node: Text, search: Int, span: Span }

type Said = matches(Asked) | behind(Asked) | gone(Asked) | lacking(node: Text)

type Watcher {
  changes_made: Int = 0,
  changes_before: List<Int> = [0],  // For each search, by its number.
  received: Set<(Text, Int)> = Set(),
  promised: List<Asked> = [],
  // What the nodes should have said and what they did, with when it was sent.
  expected: Set<(Duration, Said)> = Set(),
  actual: Set<(Duration, Said)> = Set(),
  heard_behind: List<Asked> = [],
  kept_promises: Int = 0,
  gaps_behind: Int = 0,
}

fn Watcher.is_behind(self, asked: Asked) -> Bool {
  List
    .filled_by(@changes_before[asked.search], number => number)
    .any(number => not @received.has((asked.node, number)))
}

fn is_held(asked: Asked, simulation: Simulation) -> Bool {
  simulation.nodes.get(asked.node) is some(node) and node.shelf.inventory().can_answer(asked.span)
}

fn Watcher.follow(edit self, seen: Observation, simulation: Simulation) {
  now = simulation.now
  match seen {
    :acted(:change(_)) => @changes_made += 1
    :rejected(_, _) => @changes_made -= 1
    :acted(:search(_, _)) => @changes_before.push(@changes_made)
    :acted(:restart(node)) => {
      @promised.retain(asked => asked.node != node)
      @expected.add((now, :lacking(node)))
    }
    :delivered(by, node, :ask(search, span, _, _)) =>
      @follow_request(Asked { by, node, search, span }, simulation)
    :delivered(node, by, :behind(search, span)) =>
      @heard_behind.push(Asked { by, node, search, span })
    :mail_delivered(node, :changes(first, end)) => {
      for number in first..end { @received.add((node, number)) }
      ready = @promised.filter(asked => not @is_behind(asked))
      @promised.retain(asked => not ready.has(asked))
      for asked in ready.filter(asked => is_held(asked, simulation)) {
        @expected.add((now, :matches(asked)))
        @kept_promises += 1
      }
    }
    :answered(request, outcome) => @check_blame(request, outcome)
    else => {}
  }
}

fn Watcher.follow_request(edit self, asked: Asked, simulation: Simulation) {
  now = simulation.now
  if @is_behind(asked) { @expected.add((now, :lacking(asked.node))) }
  if not is_held(asked, simulation) {
    @expected.add((now, :gone(asked)))
  } else if @is_behind(asked) {
    @expected.add((now, :behind(asked)))
    @promised.push_unique(asked)
  } else {
    @expected.add((now, :matches(asked)))
  }
}

fn Watcher.check_blame(edit self, request: Request, outcome: Outcome) {
  told = @heard_behind.filter(asked => asked.search == request.id and request.via.is_with(asked.by))
  for gap in outcome.answer.missing {
    heard = told.filter(asked => asked.span.overlaps(gap))
    named = outcome.behind.filter((_, spans) => spans.any(span => span.overlaps(gap)))
    expect Set.of(named.keys()) == Set.of(heard.map(asked => asked.node))
    if not heard.is_empty() { @gaps_behind += 1 }
  }
}

fn said(seen: Observation) -> Said? {
  match seen {
    :mail_delivered(node, :lacking(_)) | :mail_lost(node, :lacking(_)) => :lacking(node)
    :delivered(node, by, message) | :lost(node, by, message) => match message {
      :found(search, part) => :matches(Asked { by, node, search, span: part.span })
      :behind(search, span) => :behind(Asked { by, node, search, span })
      :gone(search, span, _) => :gone(Asked { by, node, search, span })
      else => none
    }
    else => none
  }
}

// With no latency and no slow node, whatever a node says is seen at the time that it's sent.
fn watched_storm(storm: Str, seed: Int) -> Watcher {
  text = storm.lines().filter(line => not line.contains("slow")).join("\n")
  var simulation = Simulation(scenario.parse("{text}\nlatency 0s to 0s"), seed)
  var watcher = Watcher {}
  runs.follow(edit simulation, (observations, current) => {
    for seen in observations {
      watcher.follow(seen, current)
      if said(seen) is some(words) { watcher.actual.add((current.now, words)) }
    }
  })

  watcher
}

test "a node says that it's behind just when it is, and answers as soon as it isn't" (seed: Int) {
  watcher = watched_storm(each(changing_storm(seed), takeover_storm(seed)), seed)
  expect watcher.actual == watcher.expected
}

test "in those storms, some nodes catch up and some leave a gap" {
  watchers = List.filled_by(24, seed => watched_storm(changing_storm(seed), seed))
  expect watchers.sum(watcher => watcher.kept_promises) >= 100
  expect watchers.sum(watcher => watcher.gaps_behind) >= 10
}
