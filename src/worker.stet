// The loop that probes, decides and publishes.
import io
import json
import tasks
import ./config { Config }
import ./keeper { Keeper }
import ./prober { Prober }
import ./weights { Weights }

type Worker {
  config: Config,
  published: Weights = Weights.empty(),
  prober: Prober = Prober.new(),
  keeper: Keeper = Keeper.new(),
}

// Runs until it's canceled.
pub fn run(take config: Config, path: Path) {
  var worker = Worker { config }
  loop {
    started = Clock.monotonic()
    worker.round(path)
    spent = Clock.monotonic() - started
    if tasks.sleep(max(worker.config.interval - spent, 0s)) is not :woke { return }
  }
}

fn Worker.round(edit self, path: Path) {
  probes = @prober.probe_all(@config)
  if tasks.is_canceled() { return }

  decision = @keeper.decide(@config, @published, probes) catch _ { return }
  if decision.weights != @published {
    io.save(path, json.encode(decision.weights))
    @published = decision.weights
  }
}
