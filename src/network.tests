fn steady(loss: Percent = 0, repeats: Percent = 0) -> Network {
  Network(
    Conditions { min_latency: 5ms, max_latency: 5ms, loss, repeats },
    random.new(1),
    random.new(2),
  )
}

test "a slow node's messages are held back, even to itself, but not those sent to it" {
  var network = steady()
  network.slow("a", 1s)
  expect network.delays("a", "b") == [1005ms]
  expect network.delays("a", "a") == [1s]
  expect network.delays("b", "a") == [5ms]
}

test "a cut stops messages both ways until it's mended" {
  var network = steady()
  network.cut("a", "b")
  expect network.delays("a", "b").is_empty() and network.delays("b", "a").is_empty()
  expect network.delays("a", "c") == [5ms]
  network.mend("b", "a")
  expect network.delays("a", "b") == [5ms]
}

test "messages are lost and repeated, but not a node's own" {
  var lossy = steady(loss: 100), echoing = steady(repeats: 100)
  expect lossy.delays("a", "b").is_empty() and lossy.delays("a", "a") == [0s]
  expect echoing.delays("a", "b") == [5ms, 5ms] and echoing.delays("a", "a") == [0s]
}

test "latency varies within its bounds" (seed: Int) {
  var network = Network(Conditions {}, random.new(seed), random.new(2))
  delays = List.filled_by(20, _ => network.delays("a", "b")[0])
  expect delays.all(delay => 2ms <= delay <= 10ms) and delays.any(delay => delay != delays[0])
}

test "a lag holds back only what the catalog sends, and slowness only what the node sends" {
  var network = steady()
  network.lag("a", 2s)
  network.slow("a", 1s)
  expect network.delays_from_catalog("a") == [2005ms] and network.delays_to_catalog("a") == [1005ms]
  expect network.delays_from_catalog("b") == [5ms] and network.delays("b", "a") == [5ms]
  network.lag("a", 0s)
  expect network.delays_from_catalog("a") == [5ms]
}

test "messages to and from the catalog are lost and repeated too" {
  var lossy = steady(loss: 100), echoing = steady(repeats: 100)
  expect lossy.delays_to_catalog("a").is_empty() and lossy.delays_from_catalog("a").is_empty()
  expect echoing.delays_to_catalog("a").size == 2 and echoing.delays_from_catalog("a").size == 2
}

test "the catalog's messages don't change what happens to the nodes'" (seed: Int) {
  var quiet = Network(Conditions { loss: 30, repeats: 30 }, random.new(seed), random.new(2))
  var busy = copy quiet
  for _ in 0..20 {
    _ = busy.delays_to_catalog("a")
    _ = busy.delays_from_catalog("a")
    expect busy.delays("a", "b") == quiet.delays("a", "b")
  }
}
