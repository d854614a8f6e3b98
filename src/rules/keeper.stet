// The terms of the claims on `Keeper.decide`. None of this runs.
part of keeper

// The rule: whether there's a decision, and of what kind

// The three promises of the spec, which hold for whatever is published after `last`.
pub spec fn keeps_promises(config: Config, last: Weights, next: Weights) -> Bool {
  next.suits(config) and every name, server in config.servers {
    if server.drain { next.of(name).weight <= last.of(name).weight }
  }
}

// The total can't be met unless a draining server gains weight.
spec fn is_out_of_reach(config: Config, last: Weights) -> Bool {
  last.pool_weight(config) < config.total and every _, server in config.servers { server.drain }
}

spec fn looks_dead(config: Config, last: Weights, probes: Probes) -> Bool {
  failed = config.servers.count((name, server) => {
    not server.drain and last.of(name).readiness > 0 and probes.of(name) == :failed
  })

  passed = config.servers.count((name, server) => not server.drain and probes.of(name) == :passed)
  100 * failed >= config.distrust_percent * (failed + passed)
}

spec fn must_hold(config: Config, last: Weights, probes: Probes) -> Bool {
  looks_dead(config, last, probes) and last.suits(config)
}

// No server in service is known to work, and those that have weight can make up the total.
spec fn must_scale(config: Config, last: Weights, probes: Probes) -> Bool {
  looks_dead(config, last, probes)
    and not has_ready(config, last)
    and last.pool_weight(config) >= config.total
}

// No server in service is known to work, and the weights fall short of the total.
spec fn must_guess(config: Config, last: Weights, probes: Probes) -> Bool {
  looks_dead(config, last, probes)
    and not has_ready(config, last)
    and last.pool_weight(config) < config.total
}

spec fn has_ready(config: Config, last: Weights) -> Bool {
  any name, server in config.servers { not server.drain and last.of(name).readiness > 0 }
}

// The rule: each server's health

spec fn Keeper.follows_probes(
  self,
  config: Config,
  last: Weights,
  probes: Probes,
  next: Weights,
) -> Bool {
  every name, server in config.servers {
    next.of(name).readiness == @due_readiness(config, last, probes, name, server)
  }
}

// The readiness that a server is due after a trusted round.
spec fn Keeper.due_readiness(
  self,
  config: Config,
  last: Weights,
  probes: Probes,
  name: Str,
  server: Server,
) -> Int {
  was = Int(last.of(name).readiness)
  if @finds_dead(config, probes, name) { return 0 }
  if server.drain { return max(was - config.ramp_percent, 0) }
  if probes.of(name) != :passed { return was }
  if not @anyone_stays_ready(config, last, probes) { return starting_readiness(config, last) }
  if was == 0 and @streak(name).passes + 1 < config.passes_to_restore { return 0 }
  min(was + config.ramp_percent, 100)
}

// With this round's probe, the server has failed often enough in a row to be removed.
spec fn Keeper.finds_dead(self, config: Config, probes: Probes, name: Str) -> Bool {
  @streak(name).failures_with(probes.of(name)) >= config.failures_to_remove
}

// Some server in service was ready, and isn't removed in this round.
spec fn Keeper.anyone_stays_ready(self, config: Config, last: Weights, probes: Probes) -> Bool {
  any name, server in config.servers {
    not server.drain and last.of(name).readiness > 0 and not @finds_dead(config, probes, name)
  }
}

// This keeper's streaks are those of `earlier`, with this round's probes added.
spec fn Keeper.has_counted(self, earlier: Keeper, config: Config, probes: Probes) -> Bool {
  every name, _ in config.servers {
    @streak(name).passes == earlier.streak(name).passes_with(probes.of(name))
      and @streak(name).failures == earlier.streak(name).failures_with(probes.of(name))
  }
}

// This keeper's streaks are those of `earlier`, after a round that's distrusted.
spec fn Keeper.has_doubted(self, earlier: Keeper, config: Config, probes: Probes) -> Bool {
  every name, _ in config.servers {
    @streak(name).passes == 0
      and @streak(name).failures
        == if probes.of(name) == :passed { 0 } else { earlier.streak(name).failures }
  }
}

// Readiness is evidence for later rounds, so only probes that are believed may change it.
spec fn learns_nothing(config: Config, last: Weights, next: Weights) -> Bool {
  every name, _ in config.servers { next.of(name).readiness == last.of(name).readiness }
}

// The rule: weights that are worked out from readiness

// What holds of weights that were worked out afresh, and not just held. They're what the caps make
// of some weights that were right without them.
spec fn weighs_rightly(config: Config, last: Weights, next: Weights) -> Bool {
  next.side_can_carry(config, :local)
    and next.side_can_carry(config, :remote)
    and is_right_whatever_the_caps(config, last, next)
    and any uncapped: Weights {
      is_right_before_caps(config, last, uncapped) and caps.are_applied(config, uncapped, next)
    }
}

spec fn is_right_before_caps(config: Config, last: Weights, uncapped: Weights) -> Bool {
  is_right_whatever_the_caps(config, last, uncapped)
    and uncapped.follow_readiness(config)
    and uncapped.swamp_nobody(config)
    and uncapped.drain_gently(last, config)
}

spec fn is_right_whatever_the_caps(config: Config, last: Weights, next: Weights) -> Bool {
  next.overload_evenly(config)
    and next.fade_from(last, config)
    and every name, _ in config.servers { next.of(name).readiness > 0 or next.of(name).weight == 0 }
}

// The second checks, which are worded from the harm and not from the rule

// While a server that can carry the traffic still answers, even one that's draining, nobody ramps
// up faster than the config says.
spec fn ramps_gradually(config: Config, last: Weights, probes: Probes, next: Weights) -> Bool {
  carrier_answers = any name, server in config.servers {
    probes.of(name) == :passed
      and if server.drain { last.of(name).weight > 0 } else { last.of(name).readiness > 0 }
  }

  not carrier_answers or every name, _ in config.servers {
    next.of(name).readiness <= last.of(name).readiness + config.ramp_percent
  }
}

// The harm of a lost count is a dead server that's never removed. Only its own pass may lower it.
spec fn Keeper.forgets_no_failure(self, earlier: Keeper, config: Config, probes: Probes) -> Bool {
  every name, _ in config.servers {
    probes.of(name) == :passed or @streak(name).failures >= earlier.streak(name).failures
  }
}

// A server in service passes, and none that was ready fails, so there's nothing to doubt.
spec fn loses_nobody(config: Config, last: Weights, probes: Probes) -> Bool {
  (any name, server in config.servers { not server.drain and probes.of(name) == :passed })
    and every name, server in config.servers {
      server.drain or last.of(name).readiness == 0 or probes.of(name) != :failed
    }
}

// The harms of misjudged health: traffic for a dead server, or a setback for one that answers.
spec fn Keeper.wrongs_nobody(
  self,
  config: Config,
  last: Weights,
  probes: Probes,
  next: Weights,
) -> Bool {
  every name, server in config.servers {
    (if @finds_dead(config, probes, name) { next.of(name).weight == 0 })
      and if probes.of(name) == :passed and not server.drain {
        next.of(name).readiness >= last.of(name).readiness
      }
  }
}

// The harm of a guess is traffic for a server that isn't known to work. None gains any while the
// servers that have weight can make up the total.
spec fn risks_nothing(config: Config, last: Weights, next: Weights) -> Bool {
  last.pool_weight(config) < config.total or every name, _ in config.servers {
    last.of(name).readiness > 0 or next.of(name).weight <= last.of(name).weight
  }
}

// If they can't make it up, nobody loses any, so only the shortfall is at risk.
spec fn risks_only_shortfall(config: Config, last: Weights, next: Weights) -> Bool {
  last.pool_weight(config) >= config.total
    or every name, _ in config.servers { next.of(name).weight >= last.of(name).weight }
}

// The harm of needless distrust is weights that never move. So a round is believed just as it would
// be if the servers with no readiness hadn't failed, but had gone unprobed.
pub proof fn old_losses_cause_no_hold(
  config: Config,
  last: Weights,
  probes: Probes,
  fewer: Probes,
) {
  require every name, _ in config.servers {
    fewer.of(name) == probes.of(name)
      or (last.of(name).readiness == 0
        and probes.of(name) == :failed
        and fewer.of(name) == :unknown)
  }

  claim are_believable(config, last, probes) == are_believable(config, last, fewer)
}
