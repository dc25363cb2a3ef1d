part of ledger

import ../one_machine

// Parts that are each right, and don't overlap, add up to what's right for all that they cover.
proof fn parts_add_up(parts: [Part], everything: [Hit], limit: Int) {
  require is_ranked(everything), are_in_order(parts)
  require every part in parts {
    sums_up(part.matches, everything.filter(hit => part.span.has(hit.id)), limit)
  }

  spec covered = everything.filter(hit => covers(parts, hit.id))
  claim parts.sum(part => part.matches.count) == covered.size
  claim best_of(parts, limit) == top(covered, limit)

  decreases parts.size

  if parts.last() is some(last) {
    earlier = parts[..parts.size - 1]
    parts_add_up(earlier, everything, limit)

    // The last part shares no hit with the earlier ones, so counts add and tops merge.
    prove every hit in everything { not (covers(earlier, hit.id) and last.span.has(hit.id)) }
    ranking.merging_tops_loses_nothing(
      everything,
      hit => covers(earlier, hit.id),
      hit => last.span.has(hit.id),
      limit,
      limit,
      limit,
    )
    filter_same(
      everything,
      hit => covers(earlier, hit.id) or last.span.has(hit.id),
      hit => covers(parts, hit.id),
    )
  }
}
