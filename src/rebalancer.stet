// Stands in for the site's operators, and keeps the pieces moving. Unlike a node, it sees every
// shelf as it really is.
import random { Rng }
import ./planner { Offer }
import ./protocol { Cluster, Order }
import ./span { Span }

// Pieces aren't halved once they're this many times smaller than a node's even share.
const pieces_per_share = 4

// A piece on a node that's up. One that's being moved mustn't be listed: its node is about to let
// go of it, so it's no reason to drop another.
pub data Placement { node: Text, piece: Span }

// Picks a piece at random, and returns an order for its node, or none if there's nothing to do.
pub fn next_order(cluster: Cluster, placements: [Placement], edit rng: Rng) -> (Text, Order)? {
  chosen = try rng.choice(placements)
  (node, piece) = (chosen.node, chosen.piece)
  if is_spare(chosen, placements, cluster.nodes) { return (node, :drop(piece)) }

  to = try rng.choice(cluster.nodes.filter(name => name != node))
  small = width(cluster.collection) / cluster.nodes.size / pieces_per_share
  if width(piece) <= max(small, 1) {
    return (node, if rng.below(4) == 0 { :replicate(piece, to) } else { :move(piece, to) })
  }

  middle = piece.start + width(piece) / 2
  order: Order = match rng.below(6) {
    0 => :split(piece, middle)
    1 => :replicate(Span { start: piece.start, end: middle }, to)
    2 => :replicate(Span { start: middle, end: piece.end }, to)
    else => :move(piece, to)
  }

  (node, order)
}

fn width(span: Span) -> Int { span.end - span.start }

// Whether each of the piece's recipes is on at least two other nodes.
fn is_spare(chosen: Placement, placements: [Placement], nodes: [Text]) -> Bool {
  others =
    placements.filter(other => other.node != chosen.node and other.piece.overlaps(chosen.piece))
  nodes.all(failed => {
    offers = others
      .filter(other => other.node != failed)
      .map(other => Offer { node: other.node, piece: other.piece, cost: 0 })
    planner.plan(chosen.piece, offers).all(step => step.offer is not none)
  })
}
