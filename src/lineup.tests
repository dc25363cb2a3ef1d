fn abcd() -> Lineup { Lineup(Set.of(["a", "b", "c", "d"])) }

test "the first node coordinates, and that's no takeover" {
  var lineup = abcd()
  expect not lineup.is_with("a")
  expect lineup.advance(Set.of(["b"]), 1s) == "a"
  expect lineup.is_with("a") and not lineup.is_with("b") and lineup.takeovers.is_empty()
}

test "a node that's down is passed over, and none gets a second turn" {
  var lineup = abcd()
  expect lineup.advance(Set.of(["a"]), 1s) == "b"
  expect lineup.advance(Set.of(["b", "c"]), 2s) == "d"
  expect lineup.advance(Set(), 3s) is none
  expect lineup.takeovers == [Takeover { node: "b", at: 1s }, Takeover { node: "d", at: 2s }]
}

test "with every node down, nobody takes over" {
  var lineup = abcd()
  expect lineup.advance(Set.of(lineup.nodes), 1s) is none and lineup.takeovers.is_empty()
}
