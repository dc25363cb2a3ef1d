// Stands in for the site's operators, and keeps the pieces moving. Unlike a node, it sees every
// shelf as it really is.
//
// By rule 7 in NOTES.md, it leaves no recipe on fewer nodes than it started on. So it asks
// `has_enough_copies` before it orders a drop or a move, and again when that move is confirmed.
import random { Rng }
import ./node { Node }
import ./planner { Offer }
import ./protocol { Cluster, Order }
import ./span { Span }

part proofs/rebalancer

// Pieces aren't halved once they're this many times smaller than a node's even share.
const pieces_per_share = 4

// A piece on a node. One that's being moved mustn't be listed: its node is about to let go of it,
// so it's no reason to let go of another.
data Placement { node: Text, piece: Span }

pub type Rebalancer {
  cluster: Cluster,
  at_start: List<Placement>,
  rng: Rng,
  // Its unconfirmed moves, each as its sender and its handoff's number.
  moves: Set<(Text, Int)> = Set(),
}

// The nodes have their starting pieces.
pub fn Rebalancer.new(cluster: Cluster, nodes: Map<Text, Node>, take rng: Rng) -> Rebalancer {
  Rebalancer { cluster, at_start: placements_on(nodes, _ => true), rng }
}

// Returns a node and an order that it must be given at once, or none if there's nothing to do.
pub fn Rebalancer.next_order(edit self, nodes: Map<Text, Node>, down: Set<Text>) -> (Text, Order)? {
  on_up = placements_on(nodes, name => not down.has(name))
  on_down = placements_on(nodes, name => down.has(name))
  (name, order) = try choose_order(@cluster, on_up, on_down, @at_start, edit @rng)
  if order is :move(_, _) {
    sender = nodes.get(name) else panic("the piece was found on one of these nodes")
    @moves.add((name, sender.shelf.next_handoff))
  }

  (name, order)
}

// Whether a handoff may end as it was ordered to, or its sender must keep the piece after all.
pub type Verdict = go_ahead | keep

// Scripted orders may have taken copies away since the rebalancer began a move. So it counts them
// again as the confirmation arrives, just before the sender would let go.
pub fn Rebalancer.review_move(
  edit self,
  sender: Str,
  handoff: Int,
  piece: Span,
  nodes: Map<Text, Node>,
) -> Verdict {
  if not @moves.swap_remove((sender, handoff)) { return :go_ahead }
  node = nodes.get(sender) else panic("it gave this node the order")
  if not node.shelf.is_sending(handoff) { return :go_ahead }

  staying = placements_on(nodes, _ => true, only_overlapping: piece)
  if has_enough_copies(piece, staying, @at_start) { :go_ahead } else { :keep }
}

// Returns the pieces on the nodes that are included, less those that are being moved.
fn placements_on(
  nodes: Map<Text, Node>,
  is_included: fn(Str) -> Bool,
  only_overlapping: Span? = none,
) -> List<Placement> {
  var placements = List<Placement>()
  for name, node in nodes {
    if not is_included(name) { continue }
    for piece in node.shelf.settled_pieces() {
      if only_overlapping is some(span) and not piece.overlaps(span) { continue }
      placements.push(Placement { node: name, piece })
    }
  }

  placements
}

// Picks a piece at random, and returns an order for its node, or none if there's nothing to do.
// It's given the pieces on the nodes that are `up` and `down`, and where they were when the run
// began.
fn choose_order(
  cluster: Cluster,
  up: [Placement],
  down: [Placement],
  at_start: [Placement],
  edit rng: Rng,
) -> (Text, Order)? {
  // Without the piece that goes, and with the one that a move makes, none of its recipes is short.
  claim if result is some((node, :drop(piece))) {
    is_enough(piece, up.filter(other => other != Placement { node, piece }) + down, at_start)
  }

  claim if result is some((node, :move(piece, to))) {
    left = up.filter(other => other != Placement { node, piece }) + down
    is_enough(piece, left + [Placement { node: to, piece }], at_start)
  }

  chosen = try rng.choice(up)
  (node, piece) = (chosen.node, chosen.piece)
  others_up = overlapping(up, piece).filter(other => other != chosen)
  others = others_up + overlapping(down, piece)
  spec rest = up.filter(other => other != chosen) + down
  proof more_is_enough(piece, others, rest, at_start)
  if is_spare(chosen, others_up, cluster.nodes) and has_enough_copies(piece, others, at_start) {
    return (node, :drop(piece))
  }

  // A move to a node that already has some of the piece would cost a copy.
  to = try rng.choice(cluster.nodes.filter(name => name != node))
  moved = Placement { node: to, piece }
  proof more_is_enough(piece, others + [moved], rest + [moved], at_start)
  can_move = has_enough_copies(piece, others + [moved], at_start)
  handover: Order = if can_move { :move(piece, to) } else { :replicate(piece, to) }

  if not may_halve(piece, cluster, at_start) {
    return (node, if rng.below(4) == 0 { :replicate(piece, to) } else { handover })
  }

  middle = piece.start + width(piece) / 2
  order: Order = match rng.below(6) {
    0 => :split(piece, middle)
    1 => :replicate(Span { start: piece.start, end: middle }, to)
    2 => :replicate(Span { start: middle, end: piece.end }, to)
    else => handover
  }

  (node, order)
}

fn may_halve(piece: Span, cluster: Cluster, at_start: [Placement]) -> Bool {
  // The site runs past the collection wherever the starting pieces leave room for posts.
  var site = cluster.collection, widest = 0
  for placement in at_start {
    started = placement.piece
    site = Span { start: min(site.start, started.start), end: max(site.end, started.end) }
    widest = max(widest, width(started))
  }

  // A single id has no halves.
  if width(piece) == 1 { return false }

  // A piece is judged against the whole site. But far-off room could then stop all halving, so the
  // widest starting pieces are judged against just the collection.
  whole = if width(piece) >= widest { cluster.collection } else { site }
  width(piece) > width(whole) / (cluster.nodes.size * pieces_per_share)
}

fn width(span: Span) -> Int { span.end - span.start }

fn overlapping(placements: [Placement], span: Span) -> List<Placement> {
  placements.filter(placement => placement.piece.overlaps(span))
}

// How many different nodes have the recipe.
fn copies(placements: [Placement], id: Int) -> Int {
  claim result == holders(placements, id).size

  var nodes = Set<Text>()
  for at, placement in placements {
    invariant nodes.keys() == holders(placements[..at], id)

    if placement.piece.has(id) { nodes.add(placement.node) }
  }

  nodes.size
}

// Whether the placements have each of the span's recipes on as many nodes as it started on.
fn has_enough_copies(span: Span, placements: [Placement], at_start: [Placement]) -> Bool {
  claim result == is_enough(span, placements, at_start)

  started = overlapping(at_start, span)
  prove every id in span.start..span.end {
    holders(started, id).size == holders(at_start, id).size
  } by {
    no_fewer_holders(started, id, at_start, id)
    no_fewer_holders(at_start, id, started, id)
  }

  var next = span.start
  while next < span.end {
    invariant every id in span.start..next {
      holders(placements, id).size >= holders(started, id).size
    }

    if copies(placements, next) < copies(started, next) { return false }

    // The counts stay the same up to the next edge.
    end = min(next_edge(placements, next), next_edge(started, next))
    prove every id in next..end { holders(placements, id).size >= holders(started, id).size } by {
      no_fewer_holders(placements, next, placements, id)
      no_fewer_holders(started, id, started, next)
    }

    next = end
  }

  true
}

// Returns the first id after this one at which a piece begins or ends.
fn next_edge(placements: [Placement], id: Int) -> Int {
  claim result >= id
  claim every placement in placements {
    not id < placement.piece.start < result and not id < placement.piece.end < result
  }

  var edge = Int.max_value()
  for placement in placements {
    piece = placement.piece
    if id < piece.end {
      edge = min(edge, if id < piece.start { piece.start } else { piece.end })
    }
  }

  edge
}

// Whether each of the piece's recipes is on at least two other nodes.
fn is_spare(chosen: Placement, placements: [Placement], nodes: [Text]) -> Bool {
  others =
    placements.filter(other => other.node != chosen.node and other.piece.overlaps(chosen.piece))
  nodes.all(failed => {
    offers = others
      .filter(other => other.node != failed)
      .map(other => Offer { node: other.node, piece: other.piece, cost: 0 })
    planner.plan(chosen.piece, offers).all(step => step.offer is not none)
  })
}
