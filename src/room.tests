// Rebalances sites whose pieces leave room for posts, beyond their first or last recipe.
import random { Rng }
import ./protocol { Order }
import ./runs { OrderCounts, Run }
import ./span { Span }

// The orders that were given, and how many copies of pieces there were at the end.
data Rebalanced { orders: List<Order>, copies: Int }

fn rebalanced(site: Str, seed: Int) -> Rebalanced {
  run = Run("nodes a b c d e f\n{site}\nat 0s rebalance every 30ms until 60s", seed)
  copies = run.site.nodes.map((_, node) => node.shelf.inventory().pieces.size).sum()
  Rebalanced { orders: run.orders(), copies }
}

fn Rebalanced.has_every_kind(self) -> Bool { OrderCounts(@orders).of_rarest_kind() > 0 }

fn recipes(ids: [Int]) -> Text { ids.map(id => "recipe {id} | dish | 0 | tofu\n").join("") }

test "a piece with room for posts is rebalanced as if its last id had a recipe" {
  piece = "piece 1-100000 on a b c"
  roomy = rebalanced(recipes([1, 120]) + piece, 1)
  expect roomy.copies == rebalanced(recipes([1, 120, 100000]) + piece, 1).copies
  expect roomy.has_every_kind()
}

// How many different ranges were moved, copied, split or dropped.
fn Rebalanced.ranges(self) -> Int {
  spans = @orders.map(order => match order {
    :move(span, _) | :replicate(span, _) | :split(span, _) | :drop(span) => span
  })

  Set.of(spans).size
}

// From none to a trillion.
fn any_distance(edit rng: Rng) -> Int { rng.below(10.pow(rng.below(13))) }

// Pieces for the recipes, with any room below and above. The room may be in the same piece, in the
// next one or in one that's far away.
fn any_pieces(collection: Span, edit rng: Rng) -> List<Span> {
  var own = collection, pieces = List<Span>()
  for is_above in [false, true] {
    room = 1 + any_distance(edit rng)
    gap = if rng.chance(0.5) { 0 } else { any_distance(edit rng) }
    match (rng.below(3), is_above) {
      (0, true) => own = Span { ..own, end: own.end + room }
      (0, false) => own = Span { ..own, start: own.start - room }
      (1, true) => pieces.push(Span { start: own.end + gap, end: own.end + gap + room })
      (1, false) => pieces.push(Span { start: own.start - gap - room, end: own.start - gap })
      else => {}
    }
  }

  pieces + [own]
}

test "any site with room gets about as few pieces as with a recipe at each end, and every order" (
  seed: Int,
) {
  var rng = random.new(seed)
  first = 10.pow(13)
  last = first + rng.between(10, 200)
  pieces = any_pieces(Span { start: first, end: last + 1 }, edit rng)
  layout =
    pieces.map(piece => "piece {piece} on {["a b c", "d e f", "a d"][rng.below(3)]}\n").join("")
  ends = pieces.flat_map(piece => [piece.start, piece.end - 1]).sorted()
  all_ids = Set.of([first, last, ends[0], ends[ends.size - 1]]).keys()

  // One more halving turns a range into three: itself and its halves.
  roomy = rebalanced(recipes([first, last]) + layout, seed)
  expect roomy.ranges() <= 3 * rebalanced(recipes(all_ids) + layout, seed).ranges()

  // If only one piece may be halved, a run may happen to copy its halves and then drop it.
  expect roomy.has_every_kind()
    or [1, 2].any(other => rebalanced(recipes([first, last]) + layout, other).has_every_kind())
}
