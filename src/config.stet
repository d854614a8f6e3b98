// The command line, and the operator's description of the pool.
import cli
import json { Json }
import settings
import system { Setting }
import time
import web

// Probes a pool of web servers, and keeps their traffic weights in a file until it's stopped.
pub data Options {
  config: cli.File,  // the JSON file that describes the pool
  folder: cli.File,  // where to keep weights.json, which the load balancer reads
  preview: Bool,  // print what a keeper would do on assumed probes, and change nothing
  rounds: PreviewRounds?,  // how many rounds to preview, or else 200
  down: List<cli.AnyText>,  // preview this server failing every probe
  up: List<cli.AnyText>,  // preview this server passing every probe
  down_zone: List<cli.AnyText>,  // preview this zone's servers failing, unless --up names them
}
  where preview or (rounds is none and down.is_empty() and up.is_empty() and down_zone.is_empty()),
    "--rounds, --down, --up and --down-zone need --preview"

pub Options is cli.Cli {
  config as "CONFIG"
  folder as "FOLDER"
  rounds as "--rounds N"
  down as "--down NAME"
  up as "--up NAME"
  down_zone as "--down-zone ZONE"
}

pub type PreviewRounds = Int where 1 <= it <= 10_000

// The upper limits keep the arithmetic within an Int.
pub type Total = Int where 1 <= it <= 1_000_000_000
pub type Capacity = Int where 1 <= it <= 1_000_000_000
pub type Cap = Int where 1 <= it <= 1_000_000_000

pub type Rounds = Int where it >= 1
pub type PositivePercent = Int where 1 <= it <= 100
pub type Wait = time.Seconds where it > 0s, "must be more than 0"

pub data Server is Json {
  zone: Text,
  capacity: Capacity,
  probe_url: Setting,
  drain: Bool = false,
  max_weight: Cap? = none,
}

pub data Config {
  total: Total,
  local_zone: Text,
  demand: Capacity,
  servers: Map<Text, Server>,
  interval: Wait = 5s,
  timeout: Wait = 2s,
  failures_to_remove: Rounds = 3,
  passes_to_restore: Rounds = 2,
  ramp_percent: PositivePercent = 10,
  distrust_percent: PositivePercent = 80,
} where not servers.is_empty(), "has no servers"

pub Config is Json {
  interval as "interval_seconds"
  timeout as "timeout_seconds"
}

// Reads the file that the command line names.
pub fn load() -> Config {
  config = settings.load(() => settings.read_json<Config>(cli.given<Options>().config.path()))
  for name, server in config.servers {
    if server.probe_site() is none {
      needs = system.unquoted_line(unmet_needs(server.probe_url))
      fail settings.invalid("probe_url", "{name} needs an http or https URL with {needs}")
    }
  }

  config
}

// Says why a URL was refused, since the library doesn't. The URL may hold a secret, so it isn't
// shown.
fn unmet_needs(url: Str) -> Text {
  var needs = List<Text>()
  if url.has(' ') { needs.push("no space") }
  if url.bytes.any(byte => byte == '\\' or byte is not ' '..='~') {
    needs.push("no backslash, control character or non-ASCII character")
  }

  if has_bad_port(url) { needs.push("a port from 1 to 65535") }
  if needs.is_empty() { "no user name, fragment or dot segment" } else { needs.join(" and ") }
}

// The library won't take apart a URL with a bad port, so this finds it by hand.
fn has_bad_port(url: Str) -> Bool {
  (_, some(rest)) = url.cut_text("://") else return false
  authority = rest[..rest.find_in(ascii_set("/?#")) else rest.size]
  host_and_port = authority.cut_last('@').1 else authority

  // An IPv6 address has colons of its own, inside its brackets.
  tail = if host_and_port.starts_with("[") {
    host_and_port.cut(']').1 else ""
  } else {
    host_and_port
  }

  (_, some(digits)) = tail.cut(':') else return false
  port = digits.parse_digits(10) else return true
  digits.size > 5 or port is not 1..=65535
}

// A ready capacity is a capacity times a percentage, so this is the demand in the same unit. The
// code has it in a `Traffic`.
pub spec fn Config.demand_in_hundredths(self) -> Int { 100 * @demand }

pub fn Config.is_all_draining(self) -> Bool { @servers.all((_, server) => server.drain) }

// This is never none for a server that came from `load`.
pub fn Server.probe_site(self) -> web.Site? {
  web.site(try settings.parse_url(@probe_url)) catch _ { none }
}

pub fn Server.uses_tls(self) -> Bool { @probe_url.cut(':').0.equals_no_case_ascii("https") }
