import ./config { PositivePercent }
import ./health { Probe }
import ./samples { Few, capped, east, numbers, pool, read_marks, west }

// A keeper, and what it has published.
type Run { keeper: Keeper = Keeper.new(), published: Weights = Weights.empty() }

// Has a mark for each server.
fn probes_of(marks: Str) -> Probes {
  var by_name = Map<Text, Probe>()
  for i, probe in read_marks(marks) { by_name["s{i}"] = probe }
  Probes { by_name }
}

// Plays a round for each word, and returns the weights after the last one.
fn Run.play(edit self, config: Config, rounds: Str) -> List<Int> {
  for marks in rounds.words() {
    @published = @keeper.decide(config, @published, probes_of(marks)).weights
  }

  numbers(@published)
}

fn Run.readiness(self) -> List<Int> { @published.servers.map((_, entry) => Int(entry.readiness)) }

fn five() -> Config {
  pool(100, [east(100), east(100), east(100), east(100), east(100)])
}

// First starts, and servers that weren't probed

test "at the first start, the servers that answer begin at full strength" {
  config = Config {
    ..pool(150, [east(100), east(100), east(100), west(100)]),
    passes_to_restore: each(1, 2),
  }

  var run = Run {}
  expect run.play(config, "+-++") == [500, 0, 500, 0]
}

test "at a first start with four of five dead, the one that passes gets everything" {
  var run = Run {}
  expect run.play(five(), "+----") == [1000, 0, 0, 0, 0]
  expect run.readiness() == [100, 0, 0, 0, 0]
}

test "a server that wasn't probed doesn't start, even when no other is ready" {
  config = pool(150, [east(100), east(100), east(100)])
  var run = Run {}
  expect run.play(config, "+??") == [1000, 0, 0]

  // The last ready server goes, and the only one to pass takes over.
  expect run.play(config, "-+? -?+") == [1000, 0, 0]
  expect run.play(config, "-+?") == [0, 1000, 0]
}

test "a server that wasn't probed keeps its weight, and doesn't count toward a hold" {
  var run = Run {}
  expect run.play(five(), "+++++ +???? +???? +???? +????") == [200, 200, 200, 200, 200]
  expect run.play(five(), "+-??? +-??? +-???") == [250, 0, 250, 250, 250]
  expect run.play(five(), "??--- ??--- ??---") == [250, 0, 250, 250, 250]
}

test "a server that's added while the probes are out waits for its first probe" {
  var run = Run {}
  expect run.play(pool(150, [east(100), east(100)]), "+") == [1000, 0]
}

// Spills and ramps

test "traffic spills when a local server dies, and comes back as it recovers" {
  config = pool(150, [east(100), east(100), west(100)])
  var run = Run {}
  expect run.play(config, "+++ +-+ +-+") == [500, 500, 0]
  expect run.play(config, "+-+") == [667, 0, 333]
  expect run.play(config, "+++") == [667, 0, 333]
  expect run.play(config, "+++") == [667, 67, 266]
  expect run.play(config, "+++ +++ +++ +++") == [667, 333, 0]
  expect run.play(config, "+++ +++ +++ +++ +++") == [500, 500, 0]
}

test "a whole zone that recovers is eased back in" {
  config = pool(100, [east(100), west(100)])
  var run = Run {}
  expect run.play(config, "++ -+ -+ -+") == [0, 1000]
  expect run.play(config, "++ ++") == [100, 900]
  expect run.play(config, "++") == [200, 800]
}

test "a remote server that recovers is eased back in" {
  config = pool(200, [east(100), west(100), west(100)])
  var run = Run {}
  expect run.play(config, "++- +++") == [500, 500, 0]
  expect run.play(config, "+++") == [500, 455, 45]
  expect run.play(config, "+++") == [500, 417, 83]
}

test "a server that's added, or comes back from a drain, is eased in" {
  var run = Run {}
  expect run.play(pool(50, [east(100)]), "+") == [1000]
  both = pool(50, [east(100), east(100)])
  expect run.play(both, "++") == [1000, 0]
  expect run.play(both, "++") == [909, 91]
  expect run.play(pool(50, [east(100), east(100, drain: true)]), "++") == [1000, 0]
  expect run.play(both, "++") == [909, 91]
}

// Drains

test "a drain takes ten rounds" {
  var run = Run {}
  expect run.play(pool(50, [east(100), east(100)]), "++") == [500, 500]
  draining = pool(50, [east(100, drain: true), east(100)])
  for left in reverse 0..10 {
    expect run.play(draining, "++") == [50 * left, 1000 - 50 * left]
  }
}

test "a draining server gains nothing when its neighbor dies" {
  var run = Run {}
  expect run.play(pool(100, [east(100), east(100), west(100)]), "+++") == [500, 500, 0]
  draining = pool(100, [east(100, drain: true), east(100), west(100)])
  expect run.play(draining, "+-+ +-+") == [400, 600, 0]
  expect run.play(draining, "+-+") == [350, 0, 650]
}

test "a drain in a pool that falls short loads the servers that stay equally" {
  leaving = each(east(200), west(200))
  var run = Run {}
  expect run.play(pool(400, [east(100), leaving, west(100)]), "+++") == [250, 500, 250]
  draining = pool(400, [east(100), Server { ..leaving, drain: true }, west(100)])
  expect run.play(draining, "+++") == [275, 450, 275]
  expect run.play(draining, "+++") == [300, 400, 300]
}

test "the last remote server drains gradually, while the local zone ramps up" {
  var run = Run {}
  expect run.play(pool(100, [east(100), west(100)]), "-+ ++ ++") == [100, 900]
  draining = pool(100, [east(100), west(100, drain: true)])
  expect run.play(draining, "++") == [200, 800]
  expect run.play(draining, "++") == [300, 700]
}

test "a server that recovers is eased in while only a draining one carries the traffic" {
  var run = Run {}
  expect run.play(pool(100, [east(100), west(100)]), "-+") == [0, 1000]
  draining = pool(100, [east(100), west(100, drain: true)])
  expect run.play(draining, "-+") == [0, 1000]
  expect run.play(draining, "++") == [100, 900]
  expect run.play(draining, "++") == [200, 800]
}

test "servers that have long been off don't stop a drain" {
  var config = pool(100, List.filled(6, east(100))), run = Run {}
  expect run.play(config, "++----") == [500, 500, 0, 0, 0, 0]
  config.servers["s1"].drain = true
  expect run.play(config, "++----") == [550, 450, 0, 0, 0, 0]
  expect run.play(config, "++---- ".repeat(9)) == [1000, 0, 0, 0, 0, 0]
}

test "there are no weights for a pool that starts out all draining" {
  var run = Run {}
  expect run.play(pool(50, [east(100, drain: true)]), "+") fails AllDraining {}
}

test "a pool that's all draining can lose a server that has no weight, but not one that has" {
  leaving = east(100, drain: true)
  var run = Run {}
  expect run.play(pool(50, [east(100), east(100), east(100)]), "++-") == [500, 500, 0]
  expect run.play(pool(50, [leaving, leaving]), "++") == [500, 500]
  expect run.play(pool(50, [leaving]), "+") fails AllDraining {}
}

// Holds

test "the weights are held when four of five fail, and not when three do" {
  var run = Run {}
  expect run.play(five(), "+++++ +---- +---- +---- ----- -----") == [200, 200, 200, 200, 200]
  expect run.play(five(), "++--- ++--- ++---") == [500, 500, 0, 0, 0]
}

test "a round with no results is held" {
  var run = Run {}
  expect run.play(five(), "++++- ?????") == [250, 250, 250, 250, 0]
}

test "a hold never times out, but a higher distrust_percent ends it" {
  var run = Run {}
  expect run.play(five(), "+++++ " + "+---- ".repeat(50)) == [200, 200, 200, 200, 200]
  expect run.play(Config { ..five(), distrust_percent: 81 }, "+---- ".repeat(3))
    == [1000, 0, 0, 0, 0]
}

test "draining or removing the dead servers ends a hold" {
  var run = Run {}
  expect run.play(five(), "+++++ +---- +---- +----") == [200, 200, 200, 200, 200]
  if each(true, false) {
    dead = east(100, drain: true)
    draining = pool(100, [east(100), dead, dead, dead, dead])
    expect run.play(draining, "+---- +---- +----") == [1000, 0, 0, 0, 0]
  } else {
    expect run.play(pool(100, [east(100)]), "+") == [1000]
  }
}

test "a sudden loss is held among servers that have long been down, and a ramping one counts" {
  config = pool(100, List.filled(8, east(100)))
  var run = Run {}
  held = run.play(config, "++++---- +++++--- +++++---")
  expect run.play(config, "+------- ".repeat(5)) == held
  expect run.readiness() == [100, 100, 100, 100, 10, 0, 0, 0]
}

test "servers that die one by one are all removed, down to the last" {
  var run = Run {}
  expect run.play(five(), "+++++") == [200, 200, 200, 200, 200]
  for marks in ["++++- ", "+++-- ", "++--- "] { _ = run.play(five(), marks.repeat(5)) }
  expect run.play(five(), "+---- +----") == [500, 500, 0, 0, 0]
  expect run.play(five(), "+----") == [1000, 0, 0, 0, 0]
  expect run.play(five(), "----- ".repeat(5)) == [1000, 0, 0, 0, 0]
}

test "a ramp and a drain both wait during a hold" {
  var run = Run {}
  expect run.play(pool(50, [east(100), east(100), east(100)]), "++- +++ +++") == [476, 476, 48]
  draining = pool(50, [east(100, drain: true), east(100), east(100)])
  expect run.play(draining, "+-- +-- +--") == [476, 476, 48]
  expect run.play(draining, "+++") == [428, 477, 95]
}

test "drained servers that are switched off don't cause a hold" {
  off = east(100, drain: true)
  config = pool(50, [east(100), east(100), off, off, off, off, off, off])
  var run = Run {}
  expect run.play(config, "++------ +------- +------- +-------") == [1000, 0, 0, 0, 0, 0, 0, 0]
}

// Counts of passes and failures

test "failures at the edges of a blackout add up to a removal, and those during it don't" {
  var run = Run {}
  expect run.play(five(), "+++++ +++-- ----- ----- ----- +++--") == [200, 200, 200, 200, 200]
  expect run.play(five(), "----- +++--") == [334, 333, 333, 0, 0]
}

test "a dead server is removed, though its neighbor's flaky probes cause holds" {
  config = pool(150, [east(100), east(100)])
  var run = Run {}
  expect run.play(config, "++") == [500, 500]
  for marks in ["-+", "-+", "--"] { expect run.play(config, marks) == [500, 500] }
  expect run.play(config, "-+") == [0, 1000]
}

test "a pass in a distrusted round ends a count of failures" {
  config = Config { ..five(), demand: 150 }
  var run = Run {}
  expect run.play(config, "+++++ -++++ -++++ +---- -++++ -++++") == [200, 200, 200, 200, 200]
  expect run.play(config, "-++++") == [0, 250, 250, 250, 250]
}

test "a distrusted round starts a count of passes over, even for a server that passes in it" {
  config = pool(150, [east(100), east(100), east(100), east(100), east(100)])
  var run = Run {}
  expect run.play(config, "-++++ +++++ +---- +++++") == [0, 250, 250, 250, 250]
  expect run.play(config, "+++++")[0] > 0
}

test "a restart starts a count of failures over" {
  var run = Run {}
  _ = run.play(five(), "+++++ -++++ -++++ -----")
  run.keeper = Keeper.new()
  expect run.play(five(), "-++++ -++++") == [200, 200, 200, 200, 200]
  expect run.play(five(), "-++++") == [0, 250, 250, 250, 250]
}

// The first server never passes. It may go unprobed, and the total may be edited.
data Round { is_probed: Bool, others: [Probe; 3], is_total_halved: Bool }

test "a server that never passes goes at its last allowed trusted failure, whatever comes between" (
  rounds: List<Round>,
  failures_to_remove: Few,
  distrust_percent: PositivePercent,
) {
  var config = Config {
    ..pool(100, List.filled(4, east(100))),
    failures_to_remove,
    distrust_percent,
  }

  var run = Run {}, failures = 0
  _ = run.play(config, "++++")
  for round in rounds {
    config.total = if round.is_total_halved { 500 } else { 1000 }
    var probes = probes_of(if round.is_probed { "-" } else { "?" })
    for i, probe in round.others { probes.by_name["s{i + 1}"] = probe }
    decision = run.keeper.decide(config, run.published, probes)
    if decision.basis == :probes and round.is_probed { failures += 1 }
    run.published = decision.weights
    expect (run.published.of("s0").weight == 0) == (failures >= failures_to_remove)
  }
}

// Weights that can't be held, and guesses

test "held weights are reworked for a new total, a removed server or a lower demand" {
  config = pool(400, [east(100), east(100), west(100), west(100)])
  var run = Run {}
  expect run.play(config, "+-++") == [334, 0, 333, 333]
  (edited, expected) = each(
    (Config { ..config, total: 30 }, [10, 0, 10, 10]),
    (Config { ..config, demand: 100 }, [1000, 0, 0, 0]),
    (Config { ..config, demand: 900 }, [334, 0, 333, 333]),
    (pool(400, [east(100), east(100), west(100, drain: true), west(100)]), [334, 0, 333, 333]),
  )
  expect run.play(edited, "----") == expected
  expect run.play(pool(400, [east(100), east(100), west(100)]), "---") == [500, 0, 500]
}

test "an edit during a hold doesn't move a draining server's traffic to a dead one" {
  var run = Run {}
  expect run.play(pool(100, [west(100), east(1000), east(1000)]), "+--") == [1000, 0, 0]
  config = pool(100, [west(100, drain: true), east(1000), east(1000)])
  expect run.play(config, "+--") == [1000, 0, 0]
  if each(true, false) {
    expect run.play(pool(100, [west(100, drain: true), east(1000)]), "+-") == [1000, 0]
  } else {
    expect run.play(Config { ..config, total: 64 }, "+--") == [64, 0, 0]
  }
}

test "with no good weights to hold, the servers in service share the total by capacity" {
  var run = Run {}
  config = pool(200, [east(100), east(300), east(100, drain: true), west(100)])
  expect run.play(config, "----") == [250, 750, 0, 0]
}

test "when the total is raised, only what's added goes to a server that isn't known to work" {
  var config = Config { ..pool(10, [east(100), west(100)]), total: 64 }, run = Run {}
  expect run.play(config, "-+") == [0, 64]
  config.servers["s1"].drain = true
  expect run.play(config, "-+") == [0, 64]
  config.total = 65
  for _ in 0..20 {
    expect run.play(config, "-+") == [1, 64]
    expect run.readiness() == [0, 100]
  }
}

test "a guess makes nobody ready, and gives way to the first pass, even after a restart" {
  var run = Run {}
  expect run.play(five(), "----- ".repeat(each(1, 5))) == [200, 200, 200, 200, 200]
  expect run.readiness() == [0, 0, 0, 0, 0]
  if each(true, false) { run.keeper = Keeper.new() }
  expect run.play(five(), "+----") == [1000, 0, 0, 0, 0]
  expect run.readiness() == [100, 0, 0, 0, 0]
}

test "a guess spills what the local zone couldn't take if it were fully ready" {
  var run = Run {}
  expect run.play(pool(150, [east(100), west(100)]), "--") == [667, 333]
  expect run.readiness() == [0, 0]
}

test "guessed weights are held, scaled and added to like any others" {
  config = pool(100, [east(100), east(300)])
  var run = Run {}
  expect run.play(config, each("--", "??")) == [250, 750]
  (edited, expected) = each(
    (pool(100, [east(300), east(100, drain: true)]), [250, 750]),
    (Config { ..config, total: 100 }, [25, 75]),
    (Config { ..pool(100, [east(300), east(100)]), total: 1100 }, [325, 775]),
    (Config { ..pool(100, [east(100), east(300, drain: true)]), total: 1100 }, [350, 750]),
  )
  expect run.play(edited, "--") == expected
  expect run.readiness() == [0, 0]
}

test "a draining server's guessed weight gives way at once, and its earned weight gradually" {
  (first, expected) = each(("--", [1000, 0]), ("-+", [100, 900]))
  var run = Run {}
  _ = run.play(pool(100, [east(100), east(100)]), first)
  expect run.play(pool(100, [east(100), east(100, drain: true)]), "++") == expected
  expect run.readiness()[0] == 10
}

test "a guess takes nothing from a draining server when another goes, even if the total is lowered" {
  var run = Run {}
  expect run.play(pool(100, [east(100), east(100), east(100)]), "-++") == [0, 500, 500]
  config = Config { ..pool(100, [east(100), east(100, drain: true)]), total: each(1000, 600) }
  expect run.play(config, "-+") == [config.total - 500, 500]
  expect run.readiness() == [0, 100]
}

// Caps

test "weights that are worked out again in a distrusted round follow the caps" {
  var run = Run {}
  expect run.play(pool(50, [east(100), east(100)]), "++") == [500, 500]
  config = pool(50, [east(100), capped(east(100), 50)])
  expect run.play(config, "--") == [500, 500]
  expect run.play(Config { ..config, total: 600 }, "--") == [550, 50]
}

test "weights that are guessed or scaled down ignore the caps" {
  config = pool(50, [east(100), capped(east(100), 50)])
  var run = Run {}
  expect run.play(config, "--") == [500, 500]
  expect run.play(Config { ..config, total: 600 }, "--") == [300, 300]
  expect run.play(config, "--") == [500, 500]
  expect run.play(config, "++") == [950, 50]
}

test "a draining server takes none of a surplus" {
  var run = Run {}
  expect run.play(pool(50, [east(100), capped(east(100), 50)]), "++") == [950, 50]
  draining = pool(50, [east(100, drain: true), capped(east(100), 50)])
  expect run.play(draining, "++") == [855, 145]
}

test "a server that recovers is eased in, though a capped one is waiting for it" {
  config = pool(100, [east(100), capped(east(100), 50)])
  var run = Run {}
  expect run.play(config, "-+ ++") == [0, 1000]
  for step in 1..10 {
    expect run.play(config, "++") == [100 * step, 1000 - 100 * step]
  }

  expect run.play(config, "++") == [950, 50]
}

test "during a local drain, a surplus spills as far as the excess and the other zones allow" {
  (remote, expected) = each(
    (west(100), [[760, 50, 190], [570, 97, 333]]),
    (west(15), [[760, 140, 100], [570, 330, 100]]),
    (capped(west(100), 120), [[760, 120, 120], [570, 310, 120]]),
  )
  var run = Run {}
  expect run.play(pool(150, [east(100), capped(east(100), 50), remote]), "+++") == [950, 50, 0]
  draining = pool(150, [east(100, drain: true), capped(east(100), 50), remote])
  for weights in expected { expect run.play(draining, "+++ +++") == weights }
}
