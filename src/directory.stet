// What a coordinator believes about the other nodes. It may be out of date at any moment, which can
// delay an answer but can't make one wrong.
import ./planner { Offer }
import ./span { Span }

// The pieces that a node holds. Its version goes up with each change, since the network reorders.
pub data Inventory { version: Int, pieces: List<Span> }

pub fn Inventory.can_answer(self, span: Span) -> Bool { @pieces.any(piece => piece.encloses(span)) }

pub type Directory {
  nodes: List<Text>,
  home: Text,  // The coordinator's own node.
  inventories: Map<Text, Inventory> = Map(),
}

pub fn Directory.new(nodes: [Text], home: Str) -> Directory {
  Directory { nodes: copy nodes, home }
}

// Returns the pieces that the node was thought to hold until now, or none if this isn't news.
pub fn Directory.learn(edit self, node: Str, inventory: Inventory) -> List<Span>? {
  if @inventories.get(node) is some(known) and known.version >= inventory.version { return none }
  earlier = @inventories.put(node, inventory) else return []
  earlier.pieces
}

// How a node has done lately, best first. One that's `tried` was late or behind with this very
// portion, and one that's `avoided` was late with anything.
type Record = clean | avoided | tried

// Which comes first of nodes that have done equally well.
type TieBreak = own_node | other_node | behind

// Packs the three into one number that sorts by record, then by place in the line of nodes that
// were tried, and then by tie-break. The planner compares a number faster than it would a tuple.
fn cost_of(record: Record, place_in_line: Int, tie_break: TieBreak) -> Int {
  rank = Int(record) + place_in_line  // Only the last record has places, so ranks don't collide.
  rank * TieBreak.all.size + Int(tie_break)
}

// Returns the copies that have any of the portion, each with its cost. The earliest wins a tie, so
// `turn` rotates the nodes to spread the load.
pub fn Directory.offers(
  self,
  portion: Span,
  tried: [Text],
  turn: Size,
  is_avoided: fn(Str) -> Bool,
  is_behind: fn(Str) -> Bool,
) -> List<Offer> {
  var offers = List<Offer>()
  for index in 0..@nodes.size {
    node = @nodes[(turn + index) % @nodes.size]
    inventory = @inventories.get(node) else continue
    place = tried.find(node)
    record: Record = if place is not none {
      :tried
    } else if is_avoided(node) {
      :avoided
    } else {
      :clean
    }

    tie_break: TieBreak = if node == @home {
      :own_node
    } else if is_behind(node) {
      :behind
    } else {
      :other_node
    }

    cost = cost_of(record, place else 0, tie_break)
    for piece in inventory.pieces {
      if piece.overlaps(portion) { offers.push(Offer { node, piece, cost }) }
    }
  }

  offers
}
