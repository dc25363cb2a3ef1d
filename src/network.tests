fn steady(loss: Percent = 0, repeats: Percent = 0) -> Network {
  Network(Conditions { min_latency: 5ms, max_latency: 5ms, loss, repeats }, random.new(1))
}

test "a slow node's messages are held back, even to itself, but not those sent to it" {
  var network = steady()
  network.slow("a", 1s)
  expect network.delays("a", "b") == [1005ms]
  expect network.delays("a", "a") == [1s]
  expect network.delays("b", "a") == [5ms]
}

test "a cut stops messages both ways until it's mended" {
  var network = steady()
  network.cut("a", "b")
  expect network.delays("a", "b").is_empty() and network.delays("b", "a").is_empty()
  expect network.delays("a", "c") == [5ms]
  network.mend("b", "a")
  expect network.delays("a", "b") == [5ms]
}

test "messages are lost and repeated, but not a node's own" {
  var lossy = steady(loss: 100), echoing = steady(repeats: 100)
  expect lossy.delays("a", "b").is_empty() and lossy.delays("a", "a") == [0s]
  expect echoing.delays("a", "b") == [5ms, 5ms] and echoing.delays("a", "a") == [0s]
}

test "latency varies within its bounds" (seed: Int) {
  var network = Network(Conditions {}, random.new(seed))
  delays = List.filled_by(20, _ => network.delays("a", "b")[0])
  expect delays.all(delay => 2ms <= delay <= 10ms) and delays.any(delay => delay != delays[0])
}
