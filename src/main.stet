// weight-keeper CONFIG FOLDER [--preview]
import cli
import io
import json
import sockets
import ./config { Config, Options }
import ./overrides { Overrides }
import ./preview
import ./weights_file { WeightsFile }
import ./worker

// The only way to the weights file is through the function that's proved to keep the promises.
claim never uses files except [files.read, io.lock, WeightsFile.publish]
claim never uses WeightsFile.publish except [worker.Worker.update_weights]

fn keep_weights(take pool: Config, folder: Path) -> u8 {
  path: Path = "{folder}/weights.json"

  // Two keepers would undo each other's drains. The system releases the lock however this one ends.
  _lock = io.lock("{folder}/weights.lock", 0s) catch io.Error { reason: :busy, .. } {
    return io.report(1, "weight-keeper: another keeper is writing {path.display()}")
  }

  file = WeightsFile.open(path) catch json.Error(e) { return refuse_file(path, e) }

  // People send SIGHUP to reload a config. That happens in every round anyway.
  _ = sockets.ignore_signals(
    [:hup],
    () => sockets.until_signal([:term, :int], 5s, () => worker.run(pool, file)),
  )
  0
}

fn preview_weights(pool: Config, folder: Path, options: Options) -> u8 {
  claim never uses files except [files.read]
  claim never uses network
  claim never uses programs

  overrides = Overrides.of(pool, options) catch e { return io.report(2, "weight-keeper: {e}") }

  // Without this, a mistyped folder would look like a first start.
  if io.stat(folder) is none { fail io.error(folder, :missing) }

  path: Path = "{folder}/weights.json"
  start = weights_file.starting_weights(path) catch json.Error(e) { return refuse_file(path, e) }
  preview.run(pool, start, overrides.probes(pool, start), options.rounds)
}

fn refuse_file(path: Path, reason: json.Error) -> u8 {
  io.report(1, "weight-keeper: {path.display()} isn't a weights file: {reason}")
}

fn main() -> u8 {
  claim before keep_weights(_, _) { last cli.read<Options> returned given and not given.preview }

  options = cli.read<Options>("weight-keeper") catch e { return cli.report(e) }
  pool = config.load() catch e { return io.report(2, "weight-keeper: {e}") }
  folder = options.folder.path()
  {
    if options.preview { return preview_weights(pool, folder, options) }
    keep_weights(pool, folder)
  } catch e {
    io.report(1, "weight-keeper: {e}")
  }
}
