import ./directory { Inventory }
import ./piece { Piece }
import ./protocol { Timing }
import ./samples { ids, query_for, twelve_recipes, withdrawal }

// Node a, which holds 1-4 and 5-8.
fn node_a() -> Node {
  pieces = [ids(1, 4), ids(5, 8)].map(span => Frozen.of(Piece(span, twelve_recipes())))
  Node(
    Cluster { nodes: ["a", "b"], collection: ids(1, 12), timing: Timing {} },
    Shelf("a", pieces, 100ms),
  )
}

test "a node answers for a span inside one of its pieces" {
  var node = node_a()
  effects = node.handle(:message("b", :ask(7, ids(6, 7), query_for(["egg"], 3), 0)), 0s)
  [:send("b", :found(7, part))] = effects else panic("expected one reply")
  expect part.span == ids(6, 7) and part.piece == ids(5, 8) and part.matches.count == 1
}

test "a node that can't answer from one piece says what it holds now" {
  var node = node_a()
  span = each(ids(1, 8), ids(7, 9), ids(9, 12))
  effects = node.handle(:message("b", :ask(7, span, query_for(["egg"], 3), 0)), 0s)
  [:send("b", :gone(7, _, inventory))] = effects else panic("expected one reply")
  expect inventory == Inventory { version: 2, pieces: [ids(1, 4), ids(5, 8)] }
}

test "a restart forgets the node's searches, and keeps its pieces" {
  var node = node_a()
  _ = node.handle(:search(0, query_for(["egg"], 3), Scope { collection: ids(1, 12) }, 0s), 0s)
  expect node.handle(:restart, 1ms)
    is [:send("a", :what_do_you_hold), :send("b", :what_do_you_hold), :ask_catalog(0)]
  expect node.handle(:timer(:review_search(0)), 1s).is_empty()
  expect node.shelf.inventory().pieces.size == 2
}

test "a search that a node starts late keeps the deadline that it began with" {
  var node = node_a()
  scope = Scope { collection: ids(1, 12) }
  effects = node.handle(:search(0, query_for(["egg"], 3), scope, 2s), 2.7s)
  expect effects.any(effect => effect is :set_timer(at, _) and at == 3s)
  expect not node.handle(:timer(:review_search(0)), 2.999s).any(effect => effect is :finish(_, _))
  expect node.handle(:timer(:review_search(0)), 3s) is [:finish(0, _)]
}

fn summary(effects: [Effect]) -> List<Text> {
  effects.filter_map(effect => match effect {
    :send("b", :found(search, part)) => "{search}: {part.matches.best.map(hit => hit.id)}"
    :send("b", :behind(search, _)) => "{search}: behind"
    :send("b", :gone(search, _, _)) => "{search}: gone"
    :ask_catalog(since) => "ask since {since}"
    else => none
  })
}

// Each search is numbered after its revision.
fn Node.ask(edit self, revision: Revision, span: Span = ids(1, 4)) -> List<Text> {
  summary(@handle(:message("b", :ask(revision, span, query_for(["rice"], 9), revision)), 0s))
}

test "a node answers each search as of its own revision, as soon as it has that" {
  var node = node_a()
  for revision in [3, 1, 2, 1] {
    expect node.ask(revision) == ["{revision}: behind", "ask since 0"]
  }

  expect node.catch_up(1, [withdrawal(1)]).is_empty()
  expect summary(node.catch_up(0, [withdrawal(2)])) == ["1: [1, 4, 3]", "2: [4, 3]"]
  expect summary(node.catch_up(2, [withdrawal(12)])) == ["3: [4, 3]"]
  expect node.catch_up(2, [withdrawal(12)]).is_empty()
  expect node.ask(0) == ["0: [2, 1, 4, 3]"]
}

test "a node that catches up answers each coordinator that asked about a search, once" {
  var node = node_a()
  for asker in ["b", "c", "b"] {
    _ = node.handle(:message(asker, :ask(7, ids(1, 4), query_for(["egg"], 3), 1)), 0s)
  }

  expect node.catch_up(0, [withdrawal(2)]) is [:send("b", :found(7, _)), :send("c", :found(7, _))]
}

test "a node that's behind promises and sends only what it holds" {
  var node = node_a()
  expect node.ask(1, ids(9, 12)) == ["1: gone", "ask since 0"]
  expect node.ask(1) == ["1: behind", "ask since 0"]
  _ = node.handle(:order(each(Order.drop(ids(1, 4)), Order.split(ids(1, 4), 3))), 0s)
  expect node.catch_up(0, [withdrawal(2)]).is_empty()
}

test "a restart keeps the node's changes, even past a gap, and forgets what it was asked" {
  var node = node_a()
  for number in [0, 2] { _ = node.catch_up(number, [withdrawal(number + 1)]) }
  expect node.ask(2) == ["2: behind", "ask since 1"]
  expect summary(node.handle(:restart, 0s)) == ["ask since 1"]
  expect node.catch_up(1, [withdrawal(2)]).is_empty()
  expect node.ask(3) == ["3: [4]"]
}
