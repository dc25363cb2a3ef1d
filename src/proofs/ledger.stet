part of ledger

// Parts that are each right, and don't overlap, add up to what's right for all that they cover.
proof fn parts_add_up(parts: [Part], everything: [Hit], limit: Int) {
  require is_ranked(everything), are_in_order(parts)
  require every part in parts {
    sums_up(part.matches, everything.filter(hit => part.span.has(hit.id)), limit)
  }

  spec covered = everything.filter(hit => covers(parts, hit.id))
  claim parts.sum(part => part.matches.count) == covered.size
  claim best_of(parts, limit) == top(covered, limit)

  decreases parts.size

  if parts.last() is some(last) {
    earlier = parts[..parts.size - 1]
    parts_add_up(earlier, everything, limit)
    prove every hit in everything { not (covers(earlier, hit.id) and last.span.has(hit.id)) }
    ranking.merging_tops_loses_nothing(
      everything,
      hit => covers(earlier, hit.id),
      hit => last.span.has(hit.id),
      limit,
      limit,
      limit,
    )
    sizes_add_up(everything, hit => covers(earlier, hit.id), hit => last.span.has(hit.id))
    filter_same(
      everything,
      hit => covers(earlier, hit.id) or last.span.has(hit.id),
      hit => covers(parts, hit.id),
    )
  } else {
    filter_none(everything, hit => covers(parts, hit.id))
  }
}

proof fn sizes_add_up(hits: [Hit], left: fn(Hit) -> Bool, right: fn(Hit) -> Bool) {
  require every hit in hits { not (left(hit) and right(hit)) }
  claim hits.filter(left).size + hits.filter(right).size
    == hits.filter(hit => left(hit) or right(hit)).size
}
