// weight-keeper CONFIG WEIGHTS
import cli
import io
import sockets
import ./config { Options }
import ./worker

fn main() -> u8 {
  options = cli.read<Options>("weight-keeper") catch e { return cli.report(e) }
  pool = config.load() catch e { return io.report(2, "weight-keeper: {e}") }

  (exit_code, _) = sockets.until_signal([:term, :int], 5s, () => {
    worker.run(pool, options.weights.path()) catch e { return io.report(1, "weight-keeper: {e}") }
    0
  })

  exit_code
}
