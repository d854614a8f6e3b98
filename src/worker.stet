// The loop that probes, decides and publishes.
import client
import io
import tasks
import ./config { Config }
import ./health { Probes }
import ./keeper { AllDraining, Keeper }
import ./prober { Prober }
import ./weights { Weights }
import ./weights_file { WeightsFile }

type Worker {
  config: Config,
  file: WeightsFile,
  prober: Prober = Prober.new(),
  keeper: Keeper = Keeper.new(),
  status: Notice = Notice {},
  config_status: Notice = Notice {},
}

// Runs until it's canceled.
pub fn run(take pool: Config, take file: WeightsFile) {
  var worker = Worker { config: pool, file }
  loop {
    started = Clock.monotonic()
    worker.round()
    spent = Clock.monotonic() - started
    if tasks.sleep(max(worker.config.interval - spent, 0s)) is not :woke { return }
  }
}

fn Worker.round(edit self) {
  claim before Worker.update_weights(_, given) {
    last Prober.probe_all returned found and identical(given, found)
  }

  @reload_config()
  probes = with Http = client.new_pool(quiet: true) { @prober.probe_all(@config) }
  if tasks.is_canceled() { return }

  // A server may have been marked as draining while the probes were out.
  @reload_config()

  status = @update_weights(probes) catch e {
    match e {
      AllDraining(_) =>
        "not publishing: every server is draining, and their weights fall short of the total"
      io.Error(reason) => "not publishing: {reason}"
    }
  }

  @status.show(status)
}

// A config that can't be used leaves the last good one in force.
fn Worker.reload_config(edit self) {
  @config = config.load() catch e {
    return @config_status.show("keeping the last good config: {e}")
  }

  draining = @config.servers.count((_, server) => server.drain)
  @config_status.show(
    "the config has {@config.servers.size} servers, {draining} of them draining, and a demand of {@config.demand}"
  )
}

// Returns a line that says how things stand.
fn Worker.update_weights(edit self, probes: Probes) -> LogLine {
  claim before WeightsFile.publish(_, weights) {
    last WeightsFile.current returned was and keeper.keeps_promises((old self).config, was, weights)
  }

  claim before WeightsFile.publish(_, weights) {
    last Keeper.decide returned decided and identical(decided.weights, weights)
  }

  // The decision's own claims only help if it's made once, from the right things, and is saved.
  claim Keeper.decide.calls.size <= 1
  claim before Keeper.decide(decider, config, earlier, given) {
    identical(decider, (old self).keeper)
      and identical(config, (old self).config)
      and identical(given, probes)
      and last WeightsFile.current returned was
      and identical(earlier, was)
  }

  claim if succeeds { WeightsFile.publish returned _ }
  claim if fails {
    WeightsFile.current failed _ or Keeper.decide failed _ or WeightsFile.publish failed _
  }

  decision = @keeper.decide(@config, @file.current(), probes)
  if @file.publish(decision.weights) { log_weights(@config, decision.weights) }

  match decision.basis {
    :probes => "following the probes"
    :held if @config.is_all_draining() => "every server is draining, so the weights are held"
    :held => "distrusting the probes: nearly everything looks dead, so the weights are held"
    :scaled => "no server in service is known to work, so the last weights are scaled to the config"
    :guessed =>
      "distrusting the probes, and no server in service is ready, so the missing weight is guessed"
    :reworked => "distrusting the probes, but there are no weights to hold that suit the config"
  }
}

fn log_weights(config: Config, weights: Weights) {
  in_use = weights.servers.count((_, entry) => entry.weight > 0)
  spilled = weights.sum_remote_weights(config)
  Log.line(
    "published: {in_use} of {config.servers.size} servers have weight, and {spilled} of {config.total} is outside the local zone"
  )
}

// A line that's logged when it changes, and not in every round.
type Notice { shown: Text = "" }

fn Notice.show(edit self, line: LogLine) {
  if line.unquoted() == @shown { return }
  @shown = line.unquoted()
  Log.line(line)
}
