import ./directory { Inventory }
import ./piece { Piece }
import ./protocol { Timing }
import ./samples { ids, query_for, twelve_recipes }

// Node a, which holds 1-4 and 5-8.
fn node_a() -> Node {
  pieces = [ids(1, 4), ids(5, 8)].map(span => Frozen.of(Piece(span, twelve_recipes())))
  Node(
    Cluster { nodes: ["a", "b"], collection: ids(1, 12), timing: Timing {} },
    Shelf("a", pieces, 100ms),
  )
}

test "a node answers for a span inside one of its pieces" {
  var node = node_a()
  effects = node.handle(:message("b", :ask(7, ids(6, 7), query_for(["egg"], 3))), 0s)
  [:send("b", :found(7, part))] = effects else panic("expected one reply")
  expect part.span == ids(6, 7) and part.piece == ids(5, 8) and part.matches.count == 1
}

test "a node that can't answer from one piece says what it holds now" {
  var node = node_a()
  span = each(ids(1, 8), ids(7, 9), ids(9, 12))
  effects = node.handle(:message("b", :ask(7, span, query_for(["egg"], 3))), 0s)
  [:send("b", :gone(7, _, inventory))] = effects else panic("expected one reply")
  expect inventory == Inventory { version: 2, pieces: [ids(1, 4), ids(5, 8)] }
}

test "a restart forgets the node's searches, and keeps its pieces" {
  var node = node_a()
  _ = node.handle(:search(0, query_for(["egg"], 3), Scope { collection: ids(1, 12) }), 0s)
  expect node.handle(:restart, 1ms).all(effect => effect is :send(_, :what_do_you_hold))
  expect node.handle(:timer(:review_search(0)), 1s).is_empty()
  expect node.shelf.inventory().pieces.size == 2
}
