import ./config { Server }
import ./samples { east, pool, west }

// A keeper, and what it has published.
type Run { keeper: Keeper = Keeper.new(), published: Weights = Weights.empty() }

// Has a mark for each server. A + passes, a - fails and a ? is unknown.
fn probes_of(marks: Str) -> Probes {
  var by_name = Map<Text, Probe>()
  for i, mark in marks.bytes {
    by_name["s{i}"] = match mark {
      '+' => :passed
      '-' => :failed
      else => :unknown
    }
  }

  Probes { by_name }
}

// Plays a round for each word, and returns the weights after the last one.
fn Run.play(edit self, config: Config, rounds: Str) -> List<Int> {
  for marks in rounds.words() {
    @published = @keeper.decide(config, @published, probes_of(marks)).weights
  }

  @published.servers.map((_, entry) => Int(entry.weight))
}

test "at the first start, the servers that answer begin at full strength" {
  config = Config {
    ..pool(150, [east(100), east(100), east(100), west(100)]),
    passes_to_restore: each(1, 2),
  }

  var run = Run {}
  expect run.play(config, "+-++") == [500, 0, 500, 0]
}

test "a server that wasn't probed doesn't start, even when no other is ready" {
  config = pool(150, [east(100), east(100), east(100)])
  var run = Run {}
  expect run.play(config, "+??") == [1000, 0, 0]

  // The last ready server goes, and the only one to pass takes over.
  expect run.play(config, "-+? -?+") == [1000, 0, 0]
  expect run.play(config, "-+?") == [0, 1000, 0]
}

test "a server that wasn't probed keeps its weight, and doesn't count toward a hold" {
  var run = Run {}
  expect run.play(five(), "+++++ +???? +???? +???? +????") == [200, 200, 200, 200, 200]
  expect run.play(five(), "+-??? +-??? +-???") == [250, 0, 250, 250, 250]
  expect run.play(five(), "??--- ??--- ??---") == [250, 0, 250, 250, 250]
}

test "a server that's added while the probes are out waits for its first probe" {
  var run = Run {}
  expect run.play(pool(150, [east(100), east(100)]), "+") == [1000, 0]
}

test "traffic spills when a local server dies, and comes back as it recovers" {
  config = pool(150, [east(100), east(100), west(100)])
  var run = Run {}
  expect run.play(config, "+++ +-+ +-+") == [500, 500, 0]
  expect run.play(config, "+-+") == [667, 0, 333]
  expect run.play(config, "+++") == [667, 0, 333]
  expect run.play(config, "+++") == [667, 67, 266]
  expect run.play(config, "+++ +++ +++ +++") == [667, 333, 0]
  expect run.play(config, "+++ +++ +++ +++ +++") == [500, 500, 0]
}

test "a whole zone that recovers is eased back in" {
  config = pool(100, [east(100), west(100)])
  var run = Run {}
  expect run.play(config, "++ -+ -+ -+") == [0, 1000]
  expect run.play(config, "++ ++") == [100, 900]
  expect run.play(config, "++") == [200, 800]
}

test "a server that's added, or comes back from a drain, is eased in" {
  var run = Run {}
  expect run.play(pool(50, [east(100)]), "+") == [1000]
  both = pool(50, [east(100), east(100)])
  expect run.play(both, "++") == [1000, 0]
  expect run.play(both, "++") == [909, 91]
  expect run.play(pool(50, [east(100), east(100, drain: true)]), "++") == [1000, 0]
  expect run.play(both, "++") == [909, 91]
}

test "a drain takes ten rounds" {
  var run = Run {}
  expect run.play(pool(50, [east(100), east(100)]), "++") == [500, 500]
  draining = pool(50, [east(100, drain: true), east(100)])
  for left in reverse 0..10 {
    expect run.play(draining, "++") == [50 * left, 1000 - 50 * left]
  }
}

test "a draining server gains nothing when its neighbor dies" {
  var run = Run {}
  expect run.play(pool(100, [east(100), east(100), west(100)]), "+++") == [500, 500, 0]
  draining = pool(100, [east(100, drain: true), east(100), west(100)])
  expect run.play(draining, "+-+ +-+") == [400, 600, 0]
  expect run.play(draining, "+-+") == [350, 0, 650]
}

fn five() -> Config {
  pool(100, [east(100), east(100), east(100), east(100), east(100)])
}

test "the weights are held when four of five fail, and not when three do" {
  var run = Run {}
  expect run.play(five(), "+++++ +---- +---- +---- ----- -----") == [200, 200, 200, 200, 200]
  expect run.play(five(), "++--- ++--- ++---") == [500, 500, 0, 0, 0]
}

test "failures at the edges of a blackout don't add up to a removal" {
  var run = Run {}
  expect run.play(five(), "+++++ +++-- +++-- ----- +++-- +++++") == [200, 200, 200, 200, 200]
}

test "a ramp and a drain both wait during a hold" {
  var run = Run {}
  expect run.play(pool(50, [east(100), east(100), east(100)]), "++- +++ +++") == [476, 476, 48]
  draining = pool(50, [east(100, drain: true), east(100), east(100)])
  expect run.play(draining, "+-- +-- +--") == [476, 476, 48]
  expect run.play(draining, "+++") == [428, 477, 95]
}

test "drained servers that are switched off don't cause a hold" {
  off = east(100, drain: true)
  config = pool(50, [east(100), east(100), off, off, off, off, off, off])
  var run = Run {}
  expect run.play(config, "++------ +------- +------- +-------") == [1000, 0, 0, 0, 0, 0, 0, 0]
}

test "a round with no results is held" {
  var run = Run {}
  expect run.play(five(), "++++- ?????") == [250, 250, 250, 250, 0]
}

test "held weights are refitted to a new total, a removed server or a lower demand" {
  config = pool(400, [east(100), east(100), west(100), west(100)])
  var run = Run {}
  expect run.play(config, "+-++") == [334, 0, 333, 333]
  (edited, expected) = each(
    (Config { ..config, total: 30 }, [10, 0, 10, 10]),
    (Config { ..config, demand: 100 }, [1000, 0, 0, 0]),
    (Config { ..config, demand: 900 }, [334, 0, 333, 333]),
    (pool(400, [east(100), east(100), west(100, drain: true), west(100)]), [334, 0, 333, 333]),
  )
  expect run.play(edited, "----") == expected
  expect run.play(pool(400, [east(100), east(100), west(100)]), "---") == [500, 0, 500]
}

test "with no good weights to hold, every server in service is taken to be healthy" {
  var run = Run {}
  config = pool(200, [east(100), east(300), east(100, drain: true), west(100)])
  expect run.play(config, "----") == [250, 750, 0, 0]
}

test "there are no weights for a pool that's all draining" {
  var run = Run {}
  expect run.play(pool(50, [east(100, drain: true)]), "+") fails AllDraining {}
}

// ## Generated histories

type Slot = Int where 0 <= it <= 4
type Small = Int where 1 <= it <= 300

type Event =
  | round
  | flip_health(Slot)
  | flip_drain(Slot)
  | flip_zone(Slot)
  | set_capacity(Slot, Small)
  | set_demand(Small)
  | set_total(Small)
  | blackout
  | restart

type World { config: Config, is_alive: [Bool; 5] = [true; 5], run: Run = Run {} }

fn World.round(edit self, is_blackout: Bool = false) {
  was = copy @run.published
  marks = @is_alive.map(is_alive => if is_alive and not is_blackout { "+" } else { "-" }).join("")
  numbers = @run.play(@config, marks) catch AllDraining(_) { return }
  expect numbers.sum() == @config.total

  old_total = was.servers.values().sum(entry => Int(entry.weight))
  for name, server in @config.servers {
    if not server.drain { continue }
    weight = @run.published.of(name).weight
    expect weight <= was.of(name).weight
    expect weight * old_total <= was.of(name).weight * @config.total
  }
}

fn World.apply(edit self, event: Event) {
  match event {
    :round => {}
    :flip_health(slot) => @is_alive[slot] = not @is_alive[slot]
    :flip_drain(slot) => @config.servers["s{slot}"].drain = not @config.servers["s{slot}"].drain
    :flip_zone(slot) => {
      edit server = @config.servers["s{slot}"]
      server.zone = if server.zone == "east" { "west" } else { "east" }
    }
    :set_capacity(slot, capacity) => @config.servers["s{slot}"].capacity = capacity
    :set_demand(demand) => @config.demand = demand
    :set_total(total) => @config.total = total
    :blackout => return @round(is_blackout: true)
    :restart => @run.keeper = Keeper.new()
  }

  @round()
}

// The weights that a settled pool should have, before rounding. This is written from the spec.
fn ideal_weights(config: Config, is_alive: [Bool]) -> List<F64> {
  servers: List<Server> = config.servers.values()
  usable = List.filled_by(5, i => if is_alive[i] and not servers[i].drain {
    F64(servers[i].capacity)
  } else {
    0.0
  })

  var local = 0.0, remote = 0.0
  for i, server in servers {
    if server.zone == "east" { local += usable[i] } else { remote += usable[i] }
  }

  served = min(F64(config.demand), local + remote)
  local_share = min(local / served, 1.0)
  List.filled_by(5, i => {
    if usable[i] == 0.0 { return 0.0 }
    share = if servers[i].zone == "east" {
      local_share / local
    } else {
      (1.0 - local_share) / remote
    }

    F64(config.total) * share * usable[i]
  })
}

test "whatever has happened, the weights settle where the spec puts them" (events: List<Event>) {
  var world = World { config: pool(250, [east(100), east(100), east(100), west(100), west(200)]) }
  world.round()
  for event in events { world.apply(event) }

  // With one live server in service, only a threshold of 100 is sure to trust the probes.
  world.is_alive[0] = true
  world.config.servers["s0"].drain = false
  world.config.distrust_percent = 100
  for _ in 0..11 { world.round() }

  // A weight is rounded twice, for its zone and for itself.
  for i, ideal in ideal_weights(world.config, world.is_alive) {
    weight = world.run.published.of("s{i}").weight
    expect if ideal == 0.0 { weight == 0 } else { (F64(weight) - ideal).abs() < 2.0 }
  }
}
