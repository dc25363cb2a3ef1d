import ./protocol { Timing }
import ./samples { ids }

fn on(node: Str, first: Int, last: Int) -> Placement { Placement { node, piece: ids(first, last) } }

test "a piece is spare only if two other nodes have each of its recipes" {
  nodes: List<Text> = ["a", "b", "c", "d"]
  large = on("a", 1, 8)
  expect is_spare(large, [large, on("b", 1, 8), on("c", 1, 4), on("d", 5, 12)], nodes)
  expect not is_spare(large, [large, on("b", 1, 8), on("c", 1, 4), on("d", 6, 12)], nodes)
  expect not is_spare(large, [large, on("b", 1, 8), on("b", 1, 12), on("a", 1, 9)], nodes)
}

test "there's nothing to do without a piece, or another node" {
  var rng = random.new(1)
  alone = Cluster { nodes: ["a"], collection: ids(1, 8), timing: Timing {} }
  expect choose_order(alone, [], [], [], edit rng) is none
  expect choose_order(alone, [on("a", 1, 8)], [], [on("a", 1, 8)], edit rng) is none
}

test "a node counts once, however many of its pieces have the recipe" {
  at_start = [on("a", 1, 8), on("a", 1, 4), on("b", 1, 8), on("c", 5, 6)]
  expect has_enough_copies(ids(1, 4), [on("b", 1, 8), on("c", 1, 4)], at_start)
  expect not has_enough_copies(ids(1, 4), [on("b", 1, 8), on("b", 1, 4)], at_start)
  expect not has_enough_copies(ids(1, 8), [on("a", 1, 8), on("b", 1, 8), on("c", 1, 5)], at_start)
}

test "a node that's down counts toward the starting number, and is given no order" {
  var rng = random.new(1)
  cluster = Cluster { nodes: ["a", "b", "c", "d"], collection: ids(1, 8), timing: Timing {} }
  placements = cluster.nodes.map(node => on(node, 1, 8))
  for _ in 0..20 {
    expect choose_order(cluster, placements[..3], placements[3..], placements[1..], edit rng)
      is some(("a" | "b" | "c", :drop(_)))
    expect choose_order(cluster, placements[..3], placements[3..], placements, edit rng)
      is some(("a" | "b" | "c", :replicate(_, _) | :split(_, _)))
  }
}
