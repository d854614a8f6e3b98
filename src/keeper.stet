// Decides what to publish after each round of probes.
import ./config { Config }
import ./health { Probe, Streak }
import ./weights { Percent, Weights }

// A round's results, by the servers' names.
pub data Probes { by_name: Map<Text, Probe> }

pub fn Probes.of(self, name: Str) -> Probe { @by_name.get(name) else :unknown }

// What's remembered between rounds, apart from what's published.
pub type Keeper { streaks: Map<Text, Streak> }

pub fn Keeper.new() -> Keeper { Keeper { streaks: Map() } }

fn Keeper.streak(self, name: Str) -> Streak { @streaks.get(name) else Streak {} }

// The three promises of the spec, which hold for whatever is published after `last`.
pub spec fn keeps_promises(config: Config, last: Weights, next: Weights) -> Bool {
  next.suits(config) and every name, server in config.servers {
    if server.drain { next.of(name).weight <= last.of(name).weight }
  }
}

// While a server that was ready still answers, nobody ramps up faster than the config says.
spec fn ramps_gradually(config: Config, last: Weights, probes: Probes, next: Weights) -> Bool {
  has_carrier = any name, server in config.servers {
    not server.drain and last.of(name).readiness > 0 and probes.of(name) == :passed
  }

  not has_carrier or every name, _ in config.servers {
    next.of(name).readiness <= last.of(name).readiness + config.ramp_percent
  }
}

spec fn looks_dead(config: Config, probes: Probes) -> Bool {
  failed = config.servers.count((name, server) => not server.drain and probes.of(name) == :failed)
  passed = config.servers.count((name, server) => not server.drain and probes.of(name) == :passed)
  100 * failed >= config.distrust_percent * (failed + passed)
}

spec fn must_hold(config: Config, last: Weights, probes: Probes) -> Bool {
  looks_dead(config, probes) and last.suits(config)
}

// Where a round's weights came from.
pub type Basis =
  | probes    // this round's probes
  | held      // the last round, unchanged
  | refitted  // the last trusted health, since the last weights don't suit the config

pub data Decision { weights: Weights, basis: Basis }

// No weights can keep the promises if there's no server that may take more.
pub data AllDraining {}

// Counts the servers in service with this result. A draining one may have been switched off on
// purpose, so it's no evidence about the probes.
fn Probes.count(self, config: Config, probe: Probe) -> Int {
  config.servers.count((name, server) => not server.drain and @of(name) == probe)
}

fn Probes.are_believable(self, config: Config) -> Bool {
  claim result == not looks_dead(config, self)
  claim if result {
    any name, server in config.servers { not server.drain and @of(name) == :passed }
  }

  failed = @count(config, :failed)
  100 * failed < config.distrust_percent * (failed + @count(config, :passed))
}

// Returns what to publish after `last`. A distrusted round changes nobody's health.
pub fn Keeper.decide(edit self, config: Config, last: Weights, probes: Probes) -> Decision {
  claim fails == every _, server in config.servers { server.drain }
  claim if succeeds { keeps_promises(config, last, result.weights) }
  claim if succeeds { ramps_gradually(config, last, probes, result.weights) }
  claim if succeeds { (result.basis == :probes) == not looks_dead(config, probes) }
  claim if succeeds and must_hold(config, last, probes) { identical(result.weights, last) }
  claim if succeeds and not must_hold(config, last, probes) {
    result.weights.follow_readiness(config) and result.weights.swamp_nobody(config)
  }

  if config.servers.all((_, server) => server.drain) { fail AllDraining {} }
  if probes.are_believable(config) {
    return Decision { weights: @follow(config, last, probes), basis: :probes }
  }

  // The failures just before this round were probably the start of the same fault.
  @streaks.clear()
  if last.can_stay(config) { return Decision { weights: last, basis: :held } }
  Decision { weights: refit(config, last), basis: :refitted }
}

// Works the weights out from the last trusted health. If that has no usable server, the best guess
// is that they all work.
fn refit(config: Config, last: Weights) -> Weights {
  proved require any _, server in config.servers { not server.drain }

  claim keeps_promises(config, last, result)
  claim result.follow_readiness(config) and result.swamp_nobody(config)

  has_ready = config.servers.any((name, server) => not server.drain and last.of(name).readiness > 0)
  readiness: List<Percent> = config.servers.map((name, server) => {
    if has_ready or server.drain { last.of(name).readiness } else { 100 }
  })

  weights.reweigh(config, last, readiness)
}

// Returns the weights that follow `last`, from probes that can be believed.
fn Keeper.follow(edit self, config: Config, last: Weights, probes: Probes) -> Weights {
  proved require any name, server in config.servers {
    not server.drain and probes.of(name) == :passed
  }

  claim keeps_promises(config, last, result)
  claim result.follow_readiness(config) and result.swamp_nobody(config)
  claim ramps_gradually(config, last, probes, result)

  // A server that keeps failing gets no traffic.
  claim every name, _ in config.servers {
    if probes.of(name) == :failed
        and (old self).streak(name).failures + 1 >= config.failures_to_remove {
      result.of(name).weight == 0
    }
  }

  names = config.servers.keys()
  servers = config.servers.values()
  streaks = names.map(name => @streak(name).after(probes.of(name)))
  var readiness = List.filled_by(names.size, i => {
    health.next_readiness(
      config,
      servers[i],
      last.of(names[i]).readiness,
      probes.of(names[i]),
      streaks[i],
    )
  })

  // At the first start, or once the last ready server is gone, there's nobody to carry the traffic
  // during a ramp. Then those that answer start at full strength.
  has_carrier = any i in 0..names.size {
    not servers[i].drain and last.of(names[i]).readiness > 0 and readiness[i] > 0
  }

  if not has_carrier {
    for i, name in names {
      if not servers[i].drain and probes.of(name) == :passed { readiness[i] = 100 }
    }
  }

  @streaks = Map.of_pairs(List.filled_by(names.size, i => (names[i], streaks[i])))
  weights.reweigh(config, last, readiness)
}
