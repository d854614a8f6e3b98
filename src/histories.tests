// Plays generated histories on the keeper and on the model, and compares them after every round.
import ./config { Config }
import ./health { Probe, Probes }
import ./keeper { AllDraining, Keeper }
import ./model { Model, Outcome }
import ./samples { Few, Settings, Small, east, numbers, pool, west }
import ./weights { Entry, Weights }

type Slot = Int where 0 <= it <= 4

type Change =
  | nothing
  | flip_health(Slot)
  | flip_probed(Slot)
  | flip_drain(Slot)
  | flip_zone(Slot)
  | add_or_remove(Slot)
  | set_capacity(Slot, Small)
  | set_cap(Slot, Small?)
  | set_demand(Small)
  | set_total(Small)
  | set_settings(Settings)
  | blackout
  | restart

// A change, and the number of rounds until the next one.
data Event { change: Change, rounds: Few }

type World {
  full_config: Config,  // this has the servers that are out of the pool too
  is_listed: [Bool; 5] = [true; 5],
  is_alive: [Bool; 5] = [true; 5],
  is_probed: [Bool; 5] = [true; 5],
  keeper: Keeper = Keeper.new(),
  published: Weights = Weights.empty(),
  model: Model = Model.new(),
}

fn World.round(edit self, is_blackout: Bool = false) {
  var config = copy @full_config, probes = Map<Text, Probe>()
  for slot in 0..5 {
    if not @is_listed[slot] { continue }
    result: Probe = if @is_alive[slot] and not is_blackout { :passed } else { :failed }
    probes["s{slot}"] = if @is_probed[slot] { result } else { :unknown }
  }

  config.servers.retain((name, _) => probes.has(name))

  was = copy @published
  outcome = @model.round(config, was, probes)
  if outcome == :nothing_published {
    expect @keeper.decide(config, was, Probes { by_name: probes }) fails AllDraining {}
    return
  }

  // The round is first checked as it would have gone with no caps.
  var twin = copy @keeper, capless = copy config
  for _, edit server in capless.servers { server.max_weight = none }
  @published = twin.decide(capless, was, Probes { by_name: probes }).weights
  @expect_promises(config, was, outcome)
  if outcome == :held {
    expect @published == was
  } else if outcome == :scaled {
    @expect_model(model.scaled_weights(config, was), roundings: 1.0)
  } else if outcome == :guessed {
    @expect_guess(config, was)
  } else {
    // A weight is rounded twice, for its zone and for itself.
    @expect_model(@model.ideal_weights(config, was), roundings: 2.0)
  }

  plain = copy @published
  @published = @keeper.decide(config, was, Probes { by_name: probes }).weights
  @expect_promises(config, was, outcome)
  if outcome == :reweighed { @expect_caps(config, plain) } else { expect @published == plain }
}

fn World.expect_caps(self, config: Config, plain: Weights) {
  expect @published.servers.keys() == plain.servers.keys()
  for name, weight in model.capped_weights(config, plain) {
    expect @published.of(name) == Entry { weight, readiness: plain.of(name).readiness }
  }
}

fn total_of(weights: Weights) -> Int { numbers(weights).sum() }

fn World.expect_promises(self, config: Config, was: Weights, outcome: Outcome) {
  expect total_of(@published) == config.total
  for name, server in config.servers {
    if not server.drain { continue }
    weight = @published.of(name).weight
    expect weight <= was.of(name).weight

    // When no server in service is ready, what one server loses of the total is another's gain.
    if outcome == :scaled or (outcome == :guessed and config.total < total_of(was)) { continue }
    expect weight * total_of(was) <= was.of(name).weight * config.total
  }
}

fn World.expect_model(self, ideals: Map<Text, F64>, roundings: F64) {
  expect @published.servers.keys() == ideals.keys()
  for name, ideal in ideals {
    entry = @published.of(name)
    expect entry.readiness == @model.readiness[name]
    expect if ideal == 0.0 {
      entry.weight == 0
    } else {
      (F64(entry.weight) - ideal).abs() < roundings
    }
  }
}

// What a guess adds is exactly a healthy first start's weights, which are checked in their turn.
fn World.expect_guess(self, config: Config, was: Weights) {
  var healthy = World { full_config: model.shortfall_pool(config, was) }
  for slot in 0..5 {
    healthy.is_listed[slot] = healthy.full_config.servers.has("s{slot}")
  }

  healthy.round()

  expect @published.servers.keys() == config.servers.keys()
  for name, entry in @published.servers {
    expect entry.weight == was.of(name).weight + healthy.published.of(name).weight
    expect entry.readiness == @model.readiness[name]
  }
}

fn World.apply(edit self, change: Change) {
  edit config = @full_config
  match change {
    :nothing | :blackout => {}
    :flip_health(slot) => @is_alive[slot] = not @is_alive[slot]
    :flip_probed(slot) => @is_probed[slot] = not @is_probed[slot]
    :flip_drain(slot) => config.servers["s{slot}"].drain = not config.servers["s{slot}"].drain
    :flip_zone(slot) => {
      edit server = config.servers["s{slot}"]
      server.zone = if server.zone == "east" { "west" } else { "east" }
    }
    :add_or_remove(slot) => {
      @is_listed[slot] = not @is_listed[slot]
      if not @is_listed.has(true) { @is_listed[slot] = true }  // An empty config is refused.
    }
    :set_capacity(slot, capacity) => config.servers["s{slot}"].capacity = capacity
    :set_cap(slot, cap) => config.servers["s{slot}"].max_weight = cap
    :set_demand(demand) => config.demand = demand
    :set_total(total) => config.total = total
    :set_settings(settings) => {
      config.failures_to_remove = settings.failures
      config.passes_to_restore = settings.passes
      config.ramp_percent = settings.ramp
      config.distrust_percent = settings.distrust
    }
    :restart => {
      @keeper = Keeper.new()
      @model.restart()
    }
  }
}

// Once things are quiet, every ramp and every drain finishes.
fn World.settle(edit self) {
  // With one live server in service, only a threshold of 100 is sure to trust the probes.
  @is_listed[0] = true
  @is_alive[0] = true
  @is_probed = [true; 5]
  @full_config.servers["s0"].drain = false
  @full_config.distrust_percent = 100

  ramp_rounds = Int(100).ceil_div(@full_config.ramp_percent)
  rounds = max(@full_config.failures_to_remove, @full_config.passes_to_restore - 1 + ramp_rounds)
  for _ in 0..rounds { @round() }

  for slot in 0..5 {
    is_usable = @is_listed[slot] and @is_alive[slot] and not @full_config.servers["s{slot}"].drain
    entry = @published.of("s{slot}")
    expect if is_usable {
      entry.readiness == 100
    } else {
      entry.readiness == 0 and entry.weight == 0
    }
  }
}

test "whatever happens, each round's weights are the model's, and they settle" (
  settings: Settings?,
  before_start: List<Change>,
  events: List<Event>,
) {
  set_time_limit(120s)
  servers = [east(100), east(100), east(100), west(100), west(200)]
  var world = World { full_config: pool(each(250, 450), servers) }
  if settings is some(chosen) { world.apply(:set_settings(chosen)) }
  for change in before_start { world.apply(change) }
  world.round()

  for event in events {
    world.apply(event.change)
    for _ in 0..event.rounds { world.round(is_blackout: event.change == :blackout) }
  }

  world.settle()
}
