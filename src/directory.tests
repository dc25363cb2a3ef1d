import ./samples { ids }

fn three_replicas(home: Str = "front") -> Directory {
  var directory = Directory(["a", "b", "c"], home)
  for node in ["a", "b", "c"] {
    _ = directory.learn(node, Inventory { version: 1, pieces: [ids(1, 6)] })
  }

  directory
}

fn Directory.choice(self, tried: List<Text>, turn: Size, now: Duration) -> Text {
  planner.plan(ids(1, 6), @offers(ids(1, 6), tried, turn, now, _ => false))[0].offer?.node
    else "nobody"
}

test "an inventory that was overtaken on the network is ignored" {
  var directory = Directory(["a"], "front")
  expect directory.learn("a", Inventory { version: 2, pieces: [] }) is some([])
  expect directory.learn("a", Inventory { version: each(1, 2), pieces: [ids(1, 6)] }) is none
  expect directory.choice([], 0, 0s) == "nobody"
}

test "equal copies take turns" {
  expect [0, 1, 2, 3].map(turn => three_replicas().choice([], turn, 0s)) == ["a", "b", "c", "a"]
}

test "a slow node is passed over for a while, but comes before one that was just tried" {
  var directory = three_replicas()
  directory.mark_slow("a", 1s)
  expect directory.choice([], 0, 999ms) == "b"
  expect directory.choice(["b", "c"], 0, 999ms) == "a"
  expect directory.choice([], 0, 1s) == "a"
}

test "the coordinator's own copy comes first, but only among those that are as slow or as late" {
  var directory = three_replicas("b")
  turn = each(0, 1, 2)
  expect directory.choice([], turn, 0s) == "b"
  directory.mark_slow("b", 1s)
  expect directory.choice([], turn, 0s) != "b"
  for node in ["a", "c"] { directory.mark_slow(node, 1s) }
  expect directory.choice([], turn, 0s) == "b"
  expect directory.choice(["a", "b", "c"], turn, 0s) == "a"
}
