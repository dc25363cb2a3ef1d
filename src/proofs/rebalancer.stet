part of rebalancer

// The different nodes that have the recipe.
spec fn holders(placements: [Placement], id: Int) -> [Text] {
  opaque

  claim result.all_distinct(node => node)
  claim every node: Text {
    result.has(node)
      == any placement in placements { placement.node == node and placement.piece.has(id) }
  }

  last = placements.last() else return []
  earlier = holders(placements[..placements.size - 1], id)
  if last.piece.has(id) and not earlier.has(last.node) { earlier + [last.node] } else { earlier }
}

// Whether the placements have each of the span's recipes on as many nodes as it started on.
spec fn is_enough(span: Span, placements: [Placement], at_start: [Placement]) -> Bool {
  every id in span.start..span.end { holders(placements, id).size >= holders(at_start, id).size }
}

// If each piece of `few` that has the one recipe is also in `more`, and has the other, then the
// other recipe is on no fewer nodes.
proof fn no_fewer_holders(few: [Placement], id: Int, more: [Placement], other: Int) {
  require every placement in few {
    if placement.piece.has(id) { more.has(placement) and placement.piece.has(other) }
  }

  claim holders(few, id).size <= holders(more, other).size

  pigeonhole(holders(few, id), node => node, holders(more, other))
}

proof fn more_is_enough(span: Span, few: [Placement], more: [Placement], at_start: [Placement]) {
  require every placement in few { more.has(placement) }
  claim if is_enough(span, few, at_start) { is_enough(span, more, at_start) }

  prove every id: Int { holders(few, id).size <= holders(more, id).size } by {
    no_fewer_holders(few, id, more, id)
  }
}
