// The order of a search's results, and how ranked lists from different pieces are merged.

// The largest Int is left out, so that a span can end just past any id.
pub type RecipeId = Int where 0 <= it < 0x7fff_ffff_ffff_ffff

// A recipe that has `matched` of a search's tags.
pub data Hit { id: RecipeId, matched: Int, likes: Int }

// This must depend on the two recipes alone. A score that used a piece's own statistics, such as
// how rare a tag is there, would change as pieces move.
pub fn ranks_before(a: Hit, b: Hit) -> Bool {
  if a.matched != b.matched { return a.matched > b.matched }
  if a.likes != b.likes { return a.likes > b.likes }
  a.id < b.id
}

// Different recipes never tie, so a search has only one right order.
pub proof fn recipes_never_tie(a: Hit, b: Hit) {
  claim if a.id != b.id { ranks_before(a, b) != ranks_before(b, a) }
}

pub spec fn is_ranked(hits: [Hit]) -> Bool {
  every j in 0..hits.size {
    every i in 0..j { ranks_before(hits[i], hits[j]) }
  }
}

pub spec fn top(hits: [Hit], limit: Int) -> [Hit] { hits[..max(0, min(limit, hits.size))] }

pub spec fn merged(a: [Hit], b: [Hit], limit: Int) -> [Hit] {
  decreases limit

  if limit <= 0 or a.size + b.size == 0 { return [] }
  if b.size == 0 or (a.size > 0 and ranks_before(a[0], b[0])) {
    [a[0]] + merged(a[1..], b, limit - 1)
  } else {
    [b[0]] + merged(a, b[1..], limit - 1)
  }
}

// Returns the best `limit` hits of two ranked lists.
pub fn merge(a: [Hit], b: [Hit], limit: Size) -> List<Hit> {
  claim result == merged(a, b, limit)

  var best = List<Hit>(), i = 0, j = 0
  while best.size < limit and (i < a.size or j < b.size) {
    invariant 0 <= i <= a.size and 0 <= j <= b.size
    invariant best + merged(a[i..], b[j..], limit - best.size) == merged(a, b, limit)

    if j == b.size or (i < a.size and ranks_before(a[i], b[j])) {
      best.push(a[i])
      i += 1
    } else {
      best.push(b[j])
      j += 1
    }
  }

  best
}

// Merging the tops of two separate selections from a ranking gives the top of both together. So a
// piece need only send its best few. The limits can differ so that the induction goes through.
pub proof fn merging_tops_loses_nothing(
  ranking: [Hit],
  left: fn(Hit) -> Bool,
  right: fn(Hit) -> Bool,
  left_limit: Int,
  right_limit: Int,
  limit: Int,
) {
  require is_ranked(ranking), limit <= left_limit, limit <= right_limit
  require every hit in ranking { not (left(hit) and right(hit)) }
  claim merged(
    top(ranking.filter(left), left_limit),
    top(ranking.filter(right), right_limit),
    limit,
  ) == top(ranking.filter(hit => left(hit) or right(hit)), limit)
  decreases ranking.size

  if ranking.size > 0 and limit > 0 {
    first = ranking[0]
    rest = ranking[1..]
    prove ranking == [first] + rest
    filter_join([first], rest, left)
    filter_join([first], rest, right)
    filter_join([first], rest, hit => left(hit) or right(hit))
    prove every hit in rest { ranks_before(first, hit) }
    if left(first) {
      merging_tops_loses_nothing(rest, left, right, left_limit - 1, right_limit, limit - 1)
      prove top(ranking.filter(left), left_limit)
        == [first] + top(rest.filter(left), left_limit - 1)
    } else if right(first) {
      merging_tops_loses_nothing(rest, left, right, left_limit, right_limit - 1, limit - 1)
      prove top(ranking.filter(right), right_limit)
        == [first] + top(rest.filter(right), right_limit - 1)
    } else {
      merging_tops_loses_nothing(rest, left, right, left_limit, right_limit, limit)
    }
  }
}
