// The command line, and the operator's description of the pool.
import cli
import json { Json }
import settings
import system { Setting }
import time
import web

// Probes a pool of web servers, and keeps their traffic weights in a file until it's stopped.
pub data Options {
  config: cli.File,  // the JSON file that describes the pool
  folder: cli.File,  // where to keep weights.json, which the load balancer reads
}

pub Options is cli.Cli { config as "CONFIG", folder as "FOLDER" }

// The upper limits keep the arithmetic within an Int.
pub type Total = Int where 1 <= it <= 1_000_000_000
pub type Capacity = Int where 1 <= it <= 1_000_000_000

pub type Rounds = Int where it >= 1
pub type PositivePercent = Int where 1 <= it <= 100
pub type Wait = time.Seconds where it > 0s, "must be more than 0"

pub data Server is Json { zone: Text, capacity: Capacity, probe_url: Setting, drain: Bool = false }

pub data Config {
  total: Total,
  local_zone: Text,
  demand: Capacity,
  servers: Map<Text, Server>,
  interval: Wait = 5s,
  timeout: Wait = 2s,
  failures_to_remove: Rounds = 3,
  passes_to_restore: Rounds = 2,
  ramp_percent: PositivePercent = 10,
  distrust_percent: PositivePercent = 80,
} where not servers.is_empty(), "has no servers"

pub Config is Json {
  interval as "interval_seconds"
  timeout as "timeout_seconds"
}

// Reads the file that the command line names.
pub fn load() -> Config {
  config = settings.load(() => settings.read_json<Config>(cli.given<Options>().config.path()))
  for name, server in config.servers {
    if server.probe_site() is none {
      fail settings.invalid(
        "probe_url",
        "{name} needs an http or https URL with no user name, fragment or dot segment",
      )
    }
  }

  config
}

pub fn Config.is_all_draining(self) -> Bool { @servers.all((_, server) => server.drain) }

// This is never none for a server that came from `load`.
pub fn Server.probe_site(self) -> web.Site? {
  web.site(try settings.parse_url(@probe_url)) catch _ { none }
}
