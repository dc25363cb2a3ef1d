// What a coordinator believes about the other nodes. It may be out of date at any moment, which can
// delay an answer but can't make one wrong.
import ./planner { Offer }
import ./span { Span }

// The pieces that a node holds. Its version goes up with each change, since the network reorders.
pub data Inventory { version: Int, pieces: List<Span> }

pub fn Inventory.can_answer(self, span: Span) -> Bool { @pieces.any(piece => piece.encloses(span)) }

pub type Directory {
  nodes: List<Text>,
  home: Text,  // The coordinator's own node.
  inventories: Map<Text, Inventory> = Map(),
}

pub fn Directory.new(nodes: [Text], home: Str) -> Directory {
  Directory { nodes: copy nodes, home }
}

// Returns the pieces that the node was thought to hold until now, or none if this isn't news.
pub fn Directory.learn(edit self, node: Str, inventory: Inventory) -> List<Span>? {
  if @inventories.get(node) is some(known) and known.version >= inventory.version { return none }
  earlier = @inventories.put(node, inventory) else return []
  earlier.pieces
}

// Returns the copies that have any of the portion. The nodes in `tried` were late or behind with
// it, and come last, in that order. Of the others, a node that's being avoided comes last. Among
// equals the coordinator's own node is first and those that are behind are last, and `turn` rotates
// the rest to spread the load.
pub fn Directory.offers(
  self,
  portion: Span,
  tried: [Text],
  turn: Size,
  is_avoided: fn(Str) -> Bool,
  is_behind: fn(Str) -> Bool,
) -> List<Offer> {
  var offers = List<Offer>()
  for index in 0..@nodes.size {
    node = @nodes[(turn + index) % @nodes.size]
    inventory = @inventories.get(node) else continue
    lateness = if tried.find(node) is some(place) { 2 + place } else { Int(is_avoided(node)) }
    tie_break = if node == @home { 0 } else if is_behind(node) { 2 } else { 1 }
    cost = 3 * lateness + tie_break
    for piece in inventory.pieces {
      if piece.overlaps(portion) { offers.push(Offer { node, piece, cost }) }
    }
  }

  offers
}
