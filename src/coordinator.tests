// These tests play the other nodes by hand.
import ./history { History }
import ./piece { Piece }
import ./protocol { Timing }
import ./samples { SmallSpan, ids, query_for, twelve_recipes }

type Bench { coordinator: Coordinator, effects: List<Effect> = [] }

// An old piece has 1-8, two newer ones have the same recipes, and only `last` has 9-12.
fn searching() -> Bench {
  cluster = Cluster {
    nodes: ["old", "left", "right", "last"],
    collection: ids(1, 12),
    timing: Timing {},
  }

  var bench = Bench {
    coordinator: Coordinator(cluster, "front", Inventory { version: 0, pieces: [] }),
  }

  bench.hear("old", 1, [ids(1, 8)], 0s)
  bench.hear("left", 1, [ids(1, 4)], 0s)
  bench.hear("right", 1, [ids(5, 8)], 0s)
  bench.hear("last", 1, [ids(9, 12)], 0s)
  scope = Scope { collection: ids(1, 12) }
  bench.coordinator.start(0, query_for(["egg"], 3), scope, 0s, 0s, edit bench.effects)
  bench
}

fn Bench.hear(edit self, node: Str, version: Int, pieces: List<Span>, now: Duration) {
  @coordinator.learn(node, Inventory { version, pieces }, now, edit @effects)
}

fn Bench.reply(edit self, node: Str, span: Span, now: Duration = 0s) {
  matches = Piece(span, twelve_recipes()).search(span, query_for(["egg"], 3), History(), 0)
  @coordinator.accept(0, Part { span, node, piece: span, matches }, now, edit @effects)
}

fn Bench.review(edit self, now: Duration) { @coordinator.review(0, now, edit @effects) }

// What the coordinator has done since the last call.
fn Bench.actions(edit self) -> List<Text> {
  replace(edit @effects, []).filter_map(effect => match effect {
    :send(to, :ask(_, span, _, _)) => "ask {to} {span}"
    :send("old", :what_do_you_hold) => "inquire"
    :finish(_, outcome) =>
      "{outcome.answer.matches.count} matches, missing {outcome.answer.missing}"
    else => none
  })
}

test "a search asks a cover of the collection, and ends with the last reply" {
  var bench = searching()
  expect bench.actions() == ["ask old 1-8", "ask last 9-12"]
  bench.reply("old", ids(1, 8))
  bench.reply("old", ids(1, 8))
  expect bench.actions().is_empty()
  bench.reply("last", ids(9, 12))
  expect bench.actions() == ["6 matches, missing []"]
  bench.reply("last", ids(9, 12))
  bench.review(1s)
  expect bench.actions().is_empty()
}

test "only the slow portion is asked again, and the slow piece's reply still counts" {
  var bench = searching()
  bench.reply("last", ids(9, 12))
  _ = bench.actions()
  bench.review(99ms)
  expect bench.actions().is_empty()
  bench.review(100ms)
  expect bench.actions() == ["ask left 1-4", "ask right 5-8", "inquire"]
  bench.reply("left", ids(1, 4))
  bench.reply("old", ids(1, 8))
  expect bench.actions() == ["6 matches, missing []"]
}

test "a piece that's gone is asked for as soon as it turns up elsewhere" {
  var bench = searching()
  _ = bench.actions()
  bench.hear("last", 2, [], 5ms)
  expect bench.actions() == ["inquire"]
  bench.hear("right", 2, [ids(5, 8), ids(9, 10)], 9ms)
  expect bench.actions() == ["ask right 9-10"]
}

test "a copy that was late still waits its turn after the portion has moved" {
  var bench = searching()
  bench.reply("last", ids(9, 12))
  bench.hear("right", 2, [ids(1, 4), ids(5, 8)], 0s)
  bench.review(100ms)
  bench.review(200ms)
  expect bench.actions().filter(action => action.ends_with(" 1-4"))
    == ["ask left 1-4", "ask right 1-4"]

  // All of these are being avoided, but only `last` hasn't had a turn at 1-4.
  bench.coordinator.lateness.avoid("last", 1s)
  bench.hear("last", 2, [ids(1, 4)], 210ms)
  bench.hear("right", 3, [ids(5, 8)], 220ms)
  expect bench.actions() == ["ask last 1-4"]
}

test "a reply that nobody asked for can't get in the way of the ones that were" {
  var bench = searching()
  _ = bench.actions()
  bench.reply("right", ids(7, 10))
  bench.reply("old", ids(1, 8))
  bench.reply("last", ids(9, 12))
  expect bench.actions() == ["6 matches, missing []"]
}

test "at the deadline, the answer names what's missing" {
  var bench = searching()
  bench.reply("old", ids(1, 8))
  _ = bench.actions()
  bench.review(1s)
  expect bench.actions() == ["4 matches, missing [9-12]"]
}

type Peer = old_node | left_node | right_node
type Step = answer(u8) | wait(u8) | announce(Peer, List<SmallSpan>)
data Sent { node: Text, span: Span, at: Duration }

test "a portion is asked for again only if it's unanswered, and is late or has moved" (
  steps: List<Step>,
) {
  var bench = searching(), now = 0s, sent = List<Sent>(), answered = List<Span>()
  var moved = List<Sent>()
  for index, step in steps {
    for effect in replace(edit bench.effects, []) {
      :send(node, :ask(_, span, _, _)) = effect else continue
      expect not answered.any(done => done.overlaps(span))
      if sent.last_where(earlier => earlier.span.overlaps(span)) is some(earlier) {
        expect earlier.span.encloses(span)
        expect now >= earlier.at + 100ms or moved.has(earlier)
      }

      sent.push(Sent { node, span, at: now })
    }

    match step {
      :answer(choice) => {
        request = sent[Int(choice) % sent.size]
        bench.reply(request.node, request.span, now)
        answered.push(request.span)
      }
      :wait(ms) => {
        now += Int(ms) * 1ms
        bench.review(now)
      }
      :announce(peer, spans) => {
        node = peer.name.trim_suffix("_node")
        pieces = spans.map(span => span.span())
        bench.hear(node, index + 2, pieces, now)
        moved += sent.filter(
          request => request.node == node and not pieces.any(piece => piece.encloses(request.span))
        )
      }
    }
  }
}

type Turn = begin | take_over | lose_or_regain | wait_a_little | wait_half_a_patience

// The only piece comes and goes on `old`, which never answers a request.
test "a search with no copy asks around unless that was done lately and since it was taken on" (
  turns: List<Turn>,
) {
  cluster = Cluster { nodes: ["old"], collection: ids(1, 12), timing: Timing { deadline: 24h } }
  var bench = Bench {
    coordinator: Coordinator(cluster, "front", Inventory { version: 0, pieces: [] }),
  }

  var now = 1s, last_asked = 0s, is_held = false, has_newcomer = false
  var due = Map<SearchId, Duration>()
  for index, turn in turns {
    var is_looking = false
    match turn {
      :begin | :take_over => {
        began = if turn == :begin { now } else { 0s }
        scope = Scope { collection: cluster.collection }
        bench.coordinator.start(index, query_for(["egg"], 3), scope, began, now, edit bench.effects)
        due[index] = now + 100ms
        has_newcomer = true
        is_looking = not is_held
      }
      :lose_or_regain => {
        is_held = not is_held
        bench.hear("old", index + 1, if is_held { [ids(1, 12)] } else { [] }, now)
        for id in due.keys() { due[id] = now + 100ms }
        is_looking = not is_held and not due.is_empty()
      }
      :wait_a_little | :wait_half_a_patience => {
        now += if turn == :wait_a_little { 10ms } else { 50ms }
        for id, _ in due.filter((_, at) => at <= now) {
          bench.coordinator.review(id, now, edit bench.effects)
          due[id] = now + 100ms
          is_looking = true
        }
      }
    }

    // A search whose copy is late asks around too, but only once in a patience. A newcomer that has
    // no copy has always asked by the time that it's due.
    must_ask = is_looking and (now >= last_asked + 100ms or (has_newcomer and not is_held))
    expect bench.actions().count(action => action == "inquire") == Int(must_ask)
    if must_ask {
      last_asked = now
      has_newcomer = false
    }
  }
}
