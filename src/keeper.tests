import ./samples { east, pool, west }

// A keeper, and what it has published.
type Run { keeper: Keeper = Keeper.new(), published: Weights = Weights.empty() }

// Has a mark for each server. A + passes, a - fails and a ? is unknown.
fn probes_of(marks: Str) -> Probes {
  var by_name = Map<Text, Probe>()
  for i, mark in marks.bytes {
    by_name["s{i}"] = match mark {
      '+' => :passed
      '-' => :failed
      else => :unknown
    }
  }

  Probes { by_name }
}

// Plays a round for each word, and returns the weights after the last one.
fn Run.play(edit self, config: Config, rounds: Str) -> List<Int> {
  for marks in rounds.words() {
    @published = @keeper.follow(config, @published, probes_of(marks))
  }

  @published.servers.map((_, entry) => Int(entry.weight))
}

test "at the first start, the servers that answer begin at full strength" {
  config = Config {
    ..pool(150, [east(100), east(100), east(100), west(100)]),
    passes_to_restore: each(1, 2),
  }

  var run = Run {}
  expect run.play(config, "+-++") == [500, 0, 500, 0]
}

test "traffic spills when a local server dies, and comes back as it recovers" {
  config = pool(150, [east(100), east(100), west(100)])
  var run = Run {}
  expect run.play(config, "+++ +-+ +-+") == [500, 500, 0]
  expect run.play(config, "+-+") == [667, 0, 333]
  expect run.play(config, "+++") == [667, 0, 333]
  expect run.play(config, "+++") == [667, 67, 266]
  expect run.play(config, "+++ +++ +++ +++") == [667, 333, 0]
  expect run.play(config, "+++ +++ +++ +++ +++") == [500, 500, 0]
}

test "a whole zone that recovers is eased back in" {
  config = pool(100, [east(100), west(100)])
  var run = Run {}
  expect run.play(config, "++ -+ -+ -+") == [0, 1000]
  expect run.play(config, "++ ++") == [100, 900]
  expect run.play(config, "++") == [200, 800]
}

test "a server that's added, or comes back from a drain, is eased in" {
  var run = Run {}
  expect run.play(pool(50, [east(100)]), "+") == [1000]
  both = pool(50, [east(100), east(100)])
  expect run.play(both, "++") == [1000, 0]
  expect run.play(both, "++") == [909, 91]
  expect run.play(pool(50, [east(100), east(100, drain: true)]), "++") == [1000, 0]
  expect run.play(both, "++") == [909, 91]
}

test "a drain takes ten rounds" {
  var run = Run {}
  expect run.play(pool(50, [east(100), east(100)]), "++") == [500, 500]
  draining = pool(50, [east(100, drain: true), east(100)])
  for left in reverse 0..10 {
    expect run.play(draining, "++") == [50 * left, 1000 - 50 * left]
  }
}

test "a draining server gains nothing when its neighbor dies" {
  var run = Run {}
  expect run.play(pool(100, [east(100), east(100), west(100)]), "+++") == [500, 500, 0]
  draining = pool(100, [east(100, drain: true), east(100), west(100)])
  expect run.play(draining, "+-+ +-+") == [400, 600, 0]
  expect run.play(draining, "+-+") == [350, 0, 650]
}
