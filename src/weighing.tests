import ./samples { east, numbers, pool, west }

test "a server counts for as much of its capacity as it's ready for" {
  config = pool(150, [east(100), east(100), west(100)])
  expect numbers(reweigh(config, Weights.empty(), [100, 0, 100])) == [667, 0, 333]
  expect numbers(reweigh(config, Weights.empty(), [100, 20, 100])) == [667, 133, 200]
  expect numbers(reweigh(config, Weights.empty(), [100, 50, 100])) == [667, 333, 0]
  expect numbers(reweigh(config, Weights.empty(), [100, 100, 100])) == [500, 500, 0]
}

fn halves() -> Weights {
  reweigh(pool(50, [east(100), east(100)]), Weights.empty(), [100, 100])
}

test "a draining server's weight shrinks with its readiness" {
  config = pool(50, [east(100, drain: true), east(100)])
  first = reweigh(config, halves(), [90, 100])
  expect numbers(first) == [450, 550]
  expect numbers(reweigh(config, first, [80, 100])) == [400, 600]
}

test "a draining server gains nothing from a larger total, or from a smaller one" {
  config = pool(50, [east(100, drain: true), east(100)])
  expect numbers(reweigh(Config { ..config, total: 5000 }, halves(), [100, 100])) == [500, 4500]
  expect numbers(reweigh(Config { ..config, total: 600 }, halves(), [100, 100])) == [300, 300]
}

test "a server that's draining before it's first published gets nothing" {
  config = pool(50, [east(100, drain: true), west(100)])
  expect numbers(reweigh(config, Weights.empty(), [100, 100])) == [0, 1000]
}
