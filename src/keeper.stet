// Decides what to publish after each round of probes.
import ./config { Config }
import ./health { Probe, Streak }
import ./weights { Percent, Weights }

// A round's results, by the servers' names.
pub data Probes { by_name: Map<Text, Probe> }

pub fn Probes.of(self, name: Str) -> Probe { @by_name.get(name) else :unknown }

// What's remembered between rounds, apart from what's published.
pub type Keeper { streaks: Map<Text, Streak> }

pub fn Keeper.new() -> Keeper { Keeper { streaks: Map() } }

fn Keeper.streak(self, name: Str) -> Streak { @streaks.get(name) else Streak {} }

// The three promises of the spec, which hold for whatever is published after `last`.
pub spec fn keeps_promises(config: Config, last: Weights, next: Weights) -> Bool {
  next.total() == config.total
    and next.spills_only_excess(config)
    and every name, server in config.servers {
      if server.drain { next.of(name).weight <= last.of(name).weight }
    }
}

// Returns the weights that follow `last`, from probes that can be believed.
fn Keeper.follow(edit self, config: Config, last: Weights, probes: Probes) -> Weights {
  proved require any name, server in config.servers {
    not server.drain and probes.of(name) == :passed
  }

  claim keeps_promises(config, last, result)

  // A server that keeps failing gets no traffic.
  claim every name, _ in config.servers {
    if probes.of(name) == :failed
        and (old self).streak(name).failures + 1 >= config.failures_to_remove {
      result.of(name).weight == 0
    }
  }

  // While a server that was ready still answers, nobody ramps up faster than the config says.
  claim if any name, server in config.servers {
    not server.drain and last.of(name).readiness > 0 and probes.of(name) == :passed
  } {
    every name, _ in config.servers {
      result.of(name).readiness <= last.of(name).readiness + config.ramp_percent
    }
  }

  names = config.servers.keys()
  servers = config.servers.values()
  streaks = names.map(name => @streak(name).after(probes.of(name)))
  var readiness = List.filled_by(names.size, i => {
    health.next_readiness(
      config,
      servers[i],
      last.of(names[i]).readiness,
      probes.of(names[i]),
      streaks[i],
    )
  })

  // At the first start, or once the last ready server is gone, there's nobody to carry the traffic
  // during a ramp. Then those that answer start at full strength.
  has_carrier = any i in 0..names.size {
    not servers[i].drain and last.of(names[i]).readiness > 0 and readiness[i] > 0
  }

  if not has_carrier {
    for i, name in names {
      if not servers[i].drain and probes.of(name) == :passed { readiness[i] = 100 }
    }
  }

  @streaks = Map.of_pairs(List.filled_by(names.size, i => (names[i], streaks[i])))
  weights.reweigh(config, last, readiness)
}
