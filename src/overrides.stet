// Which servers a preview assumes to be up, and which down.
import ./config { Config, Options, Server }
import ./health { Probe, Probes }
import ./weights { Weights }

// What the command line says of them.
pub type Overrides { up: Set<Text>, down: Set<Text>, down_zones: Set<Text> }

pub type Mistake = no_server(Text) | no_zone(Text) | up_and_down(Text)

pub Mistake is Shown {
  fn text(self) -> LogLine {
    match self {
      :no_server(name) => "no server is named {name}"
      :no_zone(zone) => "no server is in the zone {zone}"
      :up_and_down(name) => "both --up and --down are given {name}"
    }
  }
}

pub fn Overrides.of(config: Config, options: Options) -> Overrides {
  up = Set.of(options.up.map(name => name.text()))
  down = Set.of(options.down.map(name => name.text()))
  for name in up.union(down) {
    if not config.servers.has(name) { fail Mistake.no_server(name) }
    if up.has(name) and down.has(name) { fail Mistake.up_and_down(name) }
  }

  zones = Set.of(config.servers.map((_, server) => server.zone))
  down_zones = Set.of(options.down_zone.map(zone => zone.text()))
  for zone in down_zones {
    if not zones.has(zone) { fail Mistake.no_zone(zone) }
  }

  Overrides { up, down, down_zones }
}

// Returns the results that every round has. `start` is what weights.json holds.
pub fn Overrides.probes(self, config: Config, start: Weights) -> Probes {
  Probes {
    by_name: Map.of_pairs(
      config.servers.map((name, server) => (copy name, @probe(start, name, server)))
    ),
  }
}

fn Overrides.probe(self, start: Weights, name: Str, server: Server) -> Probe {
  if @up.has(name) { return :passed }
  if @down.has(name) or @down_zones.has(server.zone) { return :failed }
  if start.servers.get(name)?.readiness == 0 { :failed } else { :passed }
}
