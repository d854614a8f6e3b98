// Decides what to publish after each round of probes.
part rules/keeper

import ./caps
import ./config { Config, Server }
import ./health { Probes, Streak }
import ./holds
import ./weighing
import ./weights { Percent, Weights }

// What's remembered between rounds, apart from what's published.
pub type Keeper { streaks: Map<Text, Streak> }

// Where a round's weights came from.
pub type Basis =
  | probes    // this round's probes
  | held      // the last round, unchanged
  | scaled    // the last round, scaled down to suit the config
  | guessed   // the last round, and a guess for what that falls short of the total by
  | reworked  // the last trusted health, since the last weights don't suit the config

pub data Decision { weights: Weights, basis: Basis }

// The weights fall short of the total, and there's no server that may take more.
pub data AllDraining {}

pub fn Keeper.new() -> Keeper { Keeper { streaks: Map() } }

fn Keeper.streak(self, name: Str) -> Streak { @streaks.get(name) else Streak {} }

// Returns what to publish after `last`. A distrusted round changes nobody's health.
pub fn Keeper.decide(edit self, config: Config, last: Weights, probes: Probes) -> Decision {
  // These give the rule: when there's no decision, when the probes are trusted, what becomes of
  // each server's health, and where the weights come from.
  claim fails == is_out_of_reach(config, last)
  claim if succeeds { keeps_promises(config, last, result.weights) }
  claim if succeeds {
    (result.basis == :probes) == not looks_dead(config, last, probes)
  }

  claim if succeeds and not looks_dead(config, last, probes) {
    (old self).follows_probes(config, last, probes, result.weights)
      and @has_counted(old self, config, probes)
  }

  claim if succeeds and looks_dead(config, last, probes) {
    @has_doubted(old self, config, probes) and learns_nothing(config, last, result.weights)
  }

  claim if succeeds and must_hold(config, last, probes) { identical(result.weights, last) }
  claim if succeeds and not must_hold(config, last, probes) {
    if must_scale(config, last, probes) {
      result.weights.are_scaled_from(last, config)
    } else if must_guess(config, last, probes) {
      result.weights.are_guessed_from(last, config)
    } else {
      weighs_rightly(config, last, result.weights)
    }
  }

  // These are second checks on that rule. Each rules out a harm that a mistake in it could do.
  claim if succeeds { ramps_gradually(config, last, probes, result.weights) }
  claim @forgets_no_failure(old self, config, probes)
  claim if succeeds and loses_nobody(config, last, probes) { result.basis == :probes }
  claim if succeeds and not looks_dead(config, last, probes) {
    (old self).wrongs_nobody(config, last, probes, result.weights)
  }

  claim if succeeds and looks_dead(config, last, probes) {
    risks_nothing(config, last, result.weights)
      and (has_ready(config, last) or risks_only_shortfall(config, last, result.weights))
  }

  has_enough_weight = last.sum_pool_weights(config) >= config.total
  if config.is_all_draining() and not has_enough_weight { fail AllDraining {} }
  if are_believable(config, last, probes) {
    return Decision { weights: @follow(config, last, probes), basis: :probes }
  }

  @doubt(config, probes)
  if holds.can_hold(config, last) { return Decision { weights: last, basis: :held } }
  if is_anyone_ready(config, last) {
    Decision { weights: rework(config, last), basis: :reworked }
  } else if has_enough_weight {
    Decision { weights: holds.scale_down(config, last), basis: :scaled }
  } else {
    Decision { weights: holds.guess_shortfall(config, last), basis: :guessed }
  }
}

// Only a sudden loss casts doubt on the probes, so a failure only counts if its server was ready. A
// draining server may have been switched off on purpose, so it's no evidence either way.
fn are_believable(config: Config, last: Weights, probes: Probes) -> Bool {
  claim result == not looks_dead(config, last, probes)
  claim if result {
    any name, server in config.servers { not server.drain and probes.of(name) == :passed }
  }

  passed = config.servers.count((name, server) => not server.drain and probes.of(name) == :passed)
  failed = config.servers.count((name, server) => {
    not server.drain and probes.of(name) == :failed and last.of(name).readiness > 0
  })

  100 * failed < config.distrust_percent * (failed + passed)
}

// Returns the weights that follow `last`, from probes that can be believed.
fn Keeper.follow(edit self, config: Config, last: Weights, probes: Probes) -> Weights {
  proved require any name, server in config.servers {
    not server.drain and probes.of(name) == :passed
  }

  claim keeps_promises(config, last, result)
  claim weighs_rightly(config, last, result)
  claim (old self).follows_probes(config, last, probes, result)
  claim (old self).wrongs_nobody(config, last, probes, result)
  claim @has_counted(old self, config, probes)

  checkups = config.servers.map((name, server) => @check_up(config, last, probes, name, server))
  anyone_stays_ready = checkups.any(checkup => checkup.stays_ready)
  prove anyone_stays_ready == @anyone_stays_ready(config, last, probes)

  // At the first start, or once the last ready server is gone, those that answer step in at once.
  readiness = if anyone_stays_ready {
    checkups.map(checkup => checkup.readiness)
  } else {
    start = starting_readiness(config, last)
    checkups.map(checkup => if checkup.can_step_in { start } else { checkup.readiness })
  }

  @streaks = Map.of_pairs(checkups.map(checkup => (copy checkup.name, checkup.streak)))

  // Each name is put in once, so it finds its own streak.
  prove every i, checkup in checkups { @streak(config.servers.key_at(i)) == checkup.streak }

  caps.apply(config, weighing.reweigh(config, last, readiness))
}

// What a trusted probe makes of one server, taken alone.
data Checkup {
  name: Text,
  streak: Streak,
  readiness: Percent,
  stays_ready: Bool,  // it's in service, and has readiness both before and after
  can_step_in: Bool,  // it's in service, and has passed
}

fn Keeper.check_up(
  self,
  config: Config,
  last: Weights,
  probes: Probes,
  name: Str,
  server: Server,
) -> Checkup {
  was = last.of(name).readiness
  probe = probes.of(name)
  streak = @streak(name).after(probe)
  readiness = health.next_readiness(config, server, was, probe, streak)
  Checkup {
    name,
    streak,
    readiness,
    stays_ready: not server.drain and was > 0 and readiness > 0,
    can_step_in: not server.drain and probe == :passed,
  }
}

// Where a server starts if none in service is ready. It ramps up as usual while a draining server
// still carries traffic, and otherwise there's nobody to carry it in the meantime.
fn starting_readiness(config: Config, last: Weights) -> Percent {
  claim result == 100 or result == config.ramp_percent
  claim if every name, server in config.servers { not server.drain or last.of(name).weight == 0 } {
    result == 100
  }

  is_handover = config.servers.any((name, server) => server.drain and last.of(name).weight > 0)
  if is_handover { config.ramp_percent } else { 100 }
}

fn Keeper.doubt(edit self, config: Config, probes: Probes) {
  claim @has_doubted(old self, config, probes)

  @streaks.retain((name, _) => config.servers.has(name))
  for name, edit streak in @streaks { streak = streak.after_distrusted(probes.of(name)) }
}

fn is_anyone_ready(config: Config, last: Weights) -> Bool {
  config.servers.any((name, server) => not server.drain and last.of(name).readiness > 0)
}

// Works the weights out again, from the last trusted health.
fn rework(config: Config, last: Weights) -> Weights {
  proved require has_ready(config, last)

  claim keeps_promises(config, last, result)
  claim weighs_rightly(config, last, result)
  claim learns_nothing(config, last, result)

  readiness = config.servers.map((name, _) => last.of(name).readiness)
  caps.apply(config, weighing.reweigh(config, last, readiness))
}
