import ./lateness { Lateness }
import ./samples { ids }

fn three_replicas(home: Str = "front") -> Directory {
  var directory = Directory(["a", "b", "c"], home)
  for node in ["a", "b", "c"] {
    _ = directory.learn(node, Inventory { version: 1, pieces: [ids(1, 6)] })
  }

  directory
}

fn Directory.choice(
  self,
  tried: List<Text>,
  turn: Size,
  now: Duration = 0s,
  lateness: Lateness = Lateness(100ms),
) -> Text {
  offers = @offers(ids(1, 6), tried, turn, node => lateness.is_avoided(node, now), _ => false)
  planner.plan(ids(1, 6), offers)[0].offer?.node else "nobody"
}

test "an inventory that was overtaken on the network is ignored" {
  var directory = Directory(["a"], "front")
  expect directory.learn("a", Inventory { version: 2, pieces: [] }) is some([])
  expect directory.learn("a", Inventory { version: each(1, 2), pieces: [ids(1, 6)] }) is none
  expect directory.choice([], 0) == "nobody"
}

test "equal copies take turns" {
  expect [0, 1, 2, 3].map(turn => three_replicas().choice([], turn)) == ["a", "b", "c", "a"]
}

test "a late node is passed over for a while, but comes before one that was just tried" {
  directory = three_replicas()
  var lateness = Lateness(100ms)
  lateness.avoid("a", 1s)
  expect directory.choice([], 0, 999ms, lateness) == "b"
  expect directory.choice(["b", "c"], 0, 999ms, lateness) == "a"
  expect directory.choice([], 0, 1s, lateness) == "a"
}

test "the coordinator's own copy comes first, but only among those that are as late" {
  directory = three_replicas("b")
  var lateness = Lateness(100ms)
  turn = each(0, 1, 2)
  expect directory.choice([], turn, 0s, lateness) == "b"
  lateness.avoid("b", 1s)
  expect directory.choice([], turn, 0s, lateness) != "b"
  for node in ["a", "c"] { lateness.avoid(node, 1s) }
  expect directory.choice([], turn, 0s, lateness) == "b"
  expect directory.choice(["a", "b", "c"], turn, 0s, lateness) == "a"
}
