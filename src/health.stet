// How one server's probes change its readiness.
import ./config { Config, Server }
import ./weights { Percent }

// A probe is unknown if it wasn't made, which says nothing about the server.
pub type Probe = passed | failed | unknown

// A round's results, by the servers' names.
pub data Probes { by_name: Map<Text, Probe> }

pub fn Probes.of(self, name: Str) -> Probe { @by_name.get(name) else :unknown }

// How many of a server's latest probes have passed in a row, or have failed in a row.
pub data Streak { passes: Size = 0, failures: Size = 0 }

// The counts that there should be once a probe is added.
pub spec fn Streak.passes_with(self, probe: Probe) -> Int {
  if probe == :failed { 0 } else if probe == :passed { @passes + 1 } else { @passes }
}

pub spec fn Streak.failures_with(self, probe: Probe) -> Int {
  if probe == :passed { 0 } else if probe == :failed { @failures + 1 } else { @failures }
}

pub fn Streak.after(self, probe: Probe) -> Streak {
  claim result.passes == @passes_with(probe) and result.failures == @failures_with(probe)

  match probe {
    :passed => Streak { passes: @passes + 1 }
    :failed => Streak { failures: @failures + 1 }
    :unknown => self
  }
}

// A distrusted round adds to no count. Earlier failures stand unless their server passes, or holds
// that keep coming would keep a dead server in the pool.
pub fn Streak.after_distrusted(self, probe: Probe) -> Streak {
  Streak { failures: if probe == :passed { 0 } else { @failures } }
}

// Returns a server's readiness after a trusted round. The streak includes that round's probe.
pub fn next_readiness(
  config: Config,
  server: Server,
  readiness: Percent,
  probe: Probe,
  streak: Streak,
) -> Percent {
  claim if streak.failures >= config.failures_to_remove { result == 0 }
  claim result <= readiness + config.ramp_percent
  claim if result > readiness { probe == :passed and not server.drain }
  claim if result < readiness { server.drain or streak.failures >= config.failures_to_remove }
  claim if server.drain and readiness > 0 { result < readiness }

  if streak.failures >= config.failures_to_remove { return 0 }
  if server.drain { return max(readiness - config.ramp_percent, 0) }

  is_up = readiness > 0 or streak.passes >= config.passes_to_restore
  if is_up and probe == :passed { min(readiness + config.ramp_percent, 100) } else { readiness }
}
