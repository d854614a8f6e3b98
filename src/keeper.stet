// Decides what to publish after each round of probes.
import ./caps
import ./config { Config, Server }
import ./health { Probe, Streak }
import ./holds
import ./weighing
import ./weights { Percent, Weights }

// A round's results, by the servers' names.
pub data Probes { by_name: Map<Text, Probe> }

pub fn Probes.of(self, name: Str) -> Probe { @by_name.get(name) else :unknown }

// What's remembered between rounds, apart from what's published.
pub type Keeper { streaks: Map<Text, Streak> }

pub fn Keeper.new() -> Keeper { Keeper { streaks: Map() } }

fn Keeper.streak(self, name: Str) -> Streak { @streaks.get(name) else Streak {} }

// The three promises of the spec, which hold for whatever is published after `last`.
pub spec fn keeps_promises(config: Config, last: Weights, next: Weights) -> Bool {
  next.suits(config) and every name, server in config.servers {
    if server.drain { next.of(name).weight <= last.of(name).weight }
  }
}

// The total can't be met unless a draining server gains weight.
spec fn is_out_of_reach(config: Config, last: Weights) -> Bool {
  last.pool_weight(config) < config.total and every _, server in config.servers { server.drain }
}

// What holds of weights that were worked out afresh, and not just held.
spec fn weighs_rightly(config: Config, last: Weights, next: Weights) -> Bool {
  next.side_can_carry(config, :local)
    and next.side_can_carry(config, :remote)
    and next.overload_evenly(config)
    and next.fade_from(last, config)
    and (every name, _ in config.servers {
      next.of(name).readiness > 0 or next.of(name).weight == 0
    })
    and any uncapped: Weights {
      is_right_before_caps(config, last, uncapped) and caps.are_applied(config, uncapped, next)
    }
}

spec fn is_right_before_caps(config: Config, last: Weights, next: Weights) -> Bool {
  next.follow_readiness(config)
    and next.swamp_nobody(config)
    and next.overload_evenly(config)
    and next.fade_from(last, config)
    and next.drain_gently(last, config)
    and every name, _ in config.servers { next.of(name).readiness > 0 or next.of(name).weight == 0 }
}

// While a server that can carry the traffic still answers, even one that's draining, nobody ramps
// up faster than the config says.
spec fn ramps_gradually(config: Config, last: Weights, probes: Probes, next: Weights) -> Bool {
  has_carrier = any name, server in config.servers {
    probes.of(name) == :passed
      and if server.drain { last.of(name).weight > 0 } else { last.of(name).readiness > 0 }
  }

  not has_carrier or every name, _ in config.servers {
    next.of(name).readiness <= last.of(name).readiness + config.ramp_percent
  }
}

// With this round's probe, the server has failed often enough in a row to be removed.
spec fn Keeper.finds_dead(self, config: Config, probes: Probes, name: Str) -> Bool {
  @streak(name).failures_with(probes.of(name)) >= config.failures_to_remove
}

// Some server in service was ready, and isn't removed in this round.
spec fn Keeper.has_carrier(self, config: Config, last: Weights, probes: Probes) -> Bool {
  any name, server in config.servers {
    not server.drain and last.of(name).readiness > 0 and not @finds_dead(config, probes, name)
  }
}

// The readiness that a server is due after a trusted round.
spec fn Keeper.due_readiness(
  self,
  config: Config,
  last: Weights,
  probes: Probes,
  name: Str,
  server: Server,
) -> Int {
  was = Int(last.of(name).readiness)
  if @finds_dead(config, probes, name) { return 0 }
  if server.drain { return max(was - config.ramp_percent, 0) }
  if probes.of(name) != :passed { return was }
  if not @has_carrier(config, last, probes) { return starting_readiness(config, last) }
  if was == 0 and @streak(name).passes + 1 < config.passes_to_restore { return 0 }
  min(was + config.ramp_percent, 100)
}

spec fn Keeper.follows_probes(
  self,
  config: Config,
  last: Weights,
  probes: Probes,
  next: Weights,
) -> Bool {
  every name, server in config.servers {
    next.of(name).readiness == @due_readiness(config, last, probes, name, server)
  }
}

// The harms of misjudged health: traffic for a dead server, or a setback for one that answers.
spec fn Keeper.wrongs_nobody(
  self,
  config: Config,
  last: Weights,
  probes: Probes,
  next: Weights,
) -> Bool {
  every name, server in config.servers {
    (if @finds_dead(config, probes, name) { next.of(name).weight == 0 })
      and if probes.of(name) == :passed and not server.drain {
        next.of(name).readiness >= last.of(name).readiness
      }
  }
}

spec fn has_ready(config: Config, last: Weights) -> Bool {
  any name, server in config.servers { not server.drain and last.of(name).readiness > 0 }
}

// The harm of a guess is traffic for a server that isn't known to work. None gains any while the
// servers that have weight can make up the total.
spec fn risks_nothing(config: Config, last: Weights, next: Weights) -> Bool {
  last.pool_weight(config) < config.total or every name, _ in config.servers {
    last.of(name).readiness > 0 or next.of(name).weight <= last.of(name).weight
  }
}

// If they can't make it up, nobody loses any, so only the shortfall is at risk.
spec fn risks_only_shortfall(config: Config, last: Weights, next: Weights) -> Bool {
  last.pool_weight(config) >= config.total
    or every name, _ in config.servers { next.of(name).weight >= last.of(name).weight }
}

// Readiness is evidence for later rounds, so only probes that are believed may change it.
spec fn learns_nothing(config: Config, last: Weights, next: Weights) -> Bool {
  every name, _ in config.servers { next.of(name).readiness == last.of(name).readiness }
}

// This keeper's streaks are those of `earlier`, with this round's probes added.
spec fn Keeper.has_counted(self, earlier: Keeper, config: Config, probes: Probes) -> Bool {
  every name, _ in config.servers {
    @streak(name).passes == earlier.streak(name).passes_with(probes.of(name))
      and @streak(name).failures == earlier.streak(name).failures_with(probes.of(name))
  }
}

// This keeper's streaks are those of `earlier`, after a round that's distrusted.
spec fn Keeper.has_doubted(self, earlier: Keeper, config: Config, probes: Probes) -> Bool {
  every name, _ in config.servers {
    @streak(name).passes == 0
      and @streak(name).failures
        == if probes.of(name) == :passed { 0 } else { earlier.streak(name).failures }
  }
}

// The harm of a lost count is a dead server that's never removed. Only its own pass may lower it.
spec fn Keeper.forgets_no_failure(self, earlier: Keeper, config: Config, probes: Probes) -> Bool {
  every name, _ in config.servers {
    probes.of(name) == :passed or @streak(name).failures >= earlier.streak(name).failures
  }
}

spec fn looks_dead(config: Config, last: Weights, probes: Probes) -> Bool {
  failed = config.servers.count((name, server) => {
    not server.drain and last.of(name).readiness > 0 and probes.of(name) == :failed
  })

  passed = config.servers.count((name, server) => not server.drain and probes.of(name) == :passed)
  100 * failed >= config.distrust_percent * (failed + passed)
}

// A server in service passes, and none that was ready fails, so there's nothing to doubt.
spec fn loses_nobody(config: Config, last: Weights, probes: Probes) -> Bool {
  (any name, server in config.servers { not server.drain and probes.of(name) == :passed })
    and every name, server in config.servers {
      server.drain or last.of(name).readiness == 0 or probes.of(name) != :failed
    }
}

spec fn must_hold(config: Config, last: Weights, probes: Probes) -> Bool {
  looks_dead(config, last, probes) and last.suits(config)
}

// No server in service is known to work, and those that have weight can make up the total.
spec fn must_scale(config: Config, last: Weights, probes: Probes) -> Bool {
  looks_dead(config, last, probes)
    and not has_ready(config, last)
    and last.pool_weight(config) >= config.total
}

// No server in service is known to work, and the weights fall short of the total.
spec fn must_guess(config: Config, last: Weights, probes: Probes) -> Bool {
  looks_dead(config, last, probes)
    and not has_ready(config, last)
    and last.pool_weight(config) < config.total
}

// Where a round's weights came from.
pub type Basis =
  | probes    // this round's probes
  | held      // the last round, unchanged
  | scaled    // the last round, scaled down to suit the config
  | guessed   // the last round, and a guess for what that falls short of the total by
  | refitted  // the last trusted health, since the last weights don't suit the config

pub data Decision { weights: Weights, basis: Basis }

// The weights fall short of the total, and there's no server that may take more.
pub data AllDraining {}

// Only a sudden loss casts doubt on the probes, so a failure only counts if its server was ready. A
// draining server may have been switched off on purpose, so it's no evidence either way.
fn Probes.are_believable(self, config: Config, last: Weights) -> Bool {
  claim result == not looks_dead(config, last, self)
  claim if result {
    any name, server in config.servers { not server.drain and @of(name) == :passed }
  }

  passed = config.servers.count((name, server) => not server.drain and @of(name) == :passed)
  failed = config.servers.count((name, server) => {
    not server.drain and @of(name) == :failed and last.of(name).readiness > 0
  })

  100 * failed < config.distrust_percent * (failed + passed)
}

// The harm of needless distrust is weights that never move. So a round is believed just as it would
// be if the servers with no readiness hadn't failed, but had gone unprobed.
pub proof fn old_losses_cause_no_hold(
  config: Config,
  last: Weights,
  probes: Probes,
  fewer: Probes,
) {
  require every name, _ in config.servers {
    fewer.of(name) == probes.of(name)
      or (last.of(name).readiness == 0
        and probes.of(name) == :failed
        and fewer.of(name) == :unknown)
  }

  claim probes.are_believable(config, last) == fewer.are_believable(config, last)
}

// Returns what to publish after `last`. A distrusted round changes nobody's health.
pub fn Keeper.decide(edit self, config: Config, last: Weights, probes: Probes) -> Decision {
  claim fails == is_out_of_reach(config, last)
  claim if succeeds { keeps_promises(config, last, result.weights) }
  claim if succeeds { ramps_gradually(config, last, probes, result.weights) }
  claim @forgets_no_failure(old self, config, probes)
  claim if succeeds {
    (result.basis == :probes) == not looks_dead(config, last, probes)
  }

  claim if succeeds and loses_nobody(config, last, probes) { result.basis == :probes }
  claim if succeeds and must_hold(config, last, probes) { identical(result.weights, last) }
  claim if succeeds and not must_hold(config, last, probes) {
    if must_scale(config, last, probes) {
      result.weights.are_scaled_from(last, config)
    } else if must_guess(config, last, probes) {
      result.weights.are_guessed_from(last, config)
    } else {
      weighs_rightly(config, last, result.weights)
    }
  }

  claim if succeeds and not looks_dead(config, last, probes) {
    (old self).follows_probes(config, last, probes, result.weights)
      and (old self).wrongs_nobody(config, last, probes, result.weights)
      and @has_counted(old self, config, probes)
  }

  claim if succeeds and looks_dead(config, last, probes) {
    risks_nothing(config, last, result.weights)
      and (has_ready(config, last) or risks_only_shortfall(config, last, result.weights))
  }

  claim if succeeds and looks_dead(config, last, probes) {
    @has_doubted(old self, config, probes) and learns_nothing(config, last, result.weights)
  }

  has_enough_weight = last.sum_pool_weights(config) >= config.total
  if config.is_all_draining() and not has_enough_weight { fail AllDraining {} }
  if probes.are_believable(config, last) {
    return Decision { weights: @follow(config, last, probes), basis: :probes }
  }

  @doubt(config, probes)
  if holds.can_hold(config, last) { return Decision { weights: last, basis: :held } }
  if is_anyone_ready(config, last) {
    Decision { weights: refit(config, last), basis: :refitted }
  } else if has_enough_weight {
    Decision { weights: holds.scale_down(config, last), basis: :scaled }
  } else {
    Decision { weights: holds.guess_shortfall(config, last), basis: :guessed }
  }
}

// A distrusted round adds to no count. Earlier failures stand unless their server passes, or holds
// that keep coming would keep a dead server in the pool.
fn Keeper.doubt(edit self, config: Config, probes: Probes) {
  claim @has_doubted(old self, config, probes)

  @streaks.retain((name, _) => config.servers.has(name) and probes.of(name) != :passed)
  for _, edit streak in @streaks { streak.passes = 0 }
}

fn is_anyone_ready(config: Config, last: Weights) -> Bool {
  config.servers.any((name, server) => not server.drain and last.of(name).readiness > 0)
}

// Where a server starts if none in service is ready. It ramps up as usual while a draining server
// still carries traffic, and otherwise there's nobody to carry it in the meantime.
fn starting_readiness(config: Config, last: Weights) -> Percent {
  claim result == 100 or result == config.ramp_percent
  claim if every name, server in config.servers { not server.drain or last.of(name).weight == 0 } {
    result == 100
  }

  is_handover = config.servers.any((name, server) => server.drain and last.of(name).weight > 0)
  if is_handover { config.ramp_percent } else { 100 }
}

// Works the weights out from the last trusted health.
fn refit(config: Config, last: Weights) -> Weights {
  proved require has_ready(config, last)

  claim keeps_promises(config, last, result)
  claim weighs_rightly(config, last, result)
  claim learns_nothing(config, last, result)

  readiness = config.servers.map((name, _) => last.of(name).readiness)
  caps.apply(config, weighing.reweigh(config, last, readiness))
}

// Returns the weights that follow `last`, from probes that can be believed.
fn Keeper.follow(edit self, config: Config, last: Weights, probes: Probes) -> Weights {
  proved require any name, server in config.servers {
    not server.drain and probes.of(name) == :passed
  }

  claim keeps_promises(config, last, result)
  claim weighs_rightly(config, last, result)
  claim (old self).follows_probes(config, last, probes, result)
  claim (old self).wrongs_nobody(config, last, probes, result)
  claim @has_counted(old self, config, probes)

  names = config.servers.keys()
  servers = config.servers.values()
  streaks = names.map(name => @streak(name).after(probes.of(name)))
  var readiness = List.filled_by(names.size, i => {
    health.next_readiness(
      config,
      servers[i],
      last.of(names[i]).readiness,
      probes.of(names[i]),
      streaks[i],
    )
  })

  // At the first start, or once the last ready server is gone, those that answer step in at once.
  has_carrier = any i in 0..names.size {
    not servers[i].drain and last.of(names[i]).readiness > 0 and readiness[i] > 0
  }

  prove every i, name in names {
    (streaks[i].failures >= config.failures_to_remove) == @finds_dead(config, probes, name)
  }

  prove has_carrier == @has_carrier(config, last, probes)

  if not has_carrier {
    start = starting_readiness(config, last)
    for i, name in names {
      if not servers[i].drain and probes.of(name) == :passed { readiness[i] = start }
    }
  }

  @streaks = Map.of_pairs(List.filled_by(names.size, i => (names[i], streaks[i])))

  // Each name is put in once, so it finds its own streak.
  prove every i, name in names { @streaks.get(name) == streaks[i] }

  caps.apply(config, weighing.reweigh(config, last, readiness))
}
