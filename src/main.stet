// weight-keeper CONFIG
import cli
import io
import ./config { Options }

fn main() -> u8 {
  _ = cli.read<Options>("weight-keeper") catch e { return cli.report(e) }
  pool = config.load() catch e { return io.report(2, "weight-keeper: {e}") }
  Log.line("the pool has {pool.servers.size} servers")
  0
}
