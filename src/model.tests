// A slow, plain keeper, written from the spec and the notes. It shares no code with the real one.
import ./config { Config }
import ./health { Probe }
import ./weights { Weights }

pub type Model {
  pub readonly readiness: Map<Text, Int>,
  results: Map<Text, List<Probe>>,  // each server's trusted probes since the last hold or restart
}

pub fn Model.new() -> Model { Model { readiness: Map(), results: Map() } }

pub fn Model.restart(edit self) { @results.clear() }

pub type Outcome = nothing_published | held | scaled | guessed | reweighed

// Takes one round. `was` is what the real keeper had published before it.
pub fn Model.round(edit self, config: Config, was: Weights, probes: Map<Text, Probe>) -> Outcome {
  in_service = config.servers.keys().filter(name => not config.servers[name].drain)
  if in_service.is_empty() and weight_left(config, was) < config.total { return :nothing_published }

  before = Map.of(config.servers.keys(), name => (name, @readiness.get(name) else 0))
  failed = in_service.count(name => probes[name] == :failed and before[name] > 0)
  counted = failed + in_service.count(name => probes[name] == :passed)
  is_trusted = counted > 0 and failed * 100 / counted < config.distrust_percent
  if not is_trusted {
    @results.clear()
    if breaks_no_rule(config, was) { return :held }
  }

  @readiness = before
  @results.retain((name, _) => config.servers.has(name))
  if is_trusted {
    for name, probe in probes { @take_probe(config, name, probe) }
  } else if in_service.all(name => before[name] == 0) {
    return if weight_left(config, was) >= config.total { :scaled } else { :guessed }
  }

  if not in_service.any(name => before[name] > 0 and @readiness[name] > 0) {
    draining_weight = config.servers.filter_map((name, server) => {
      if server.drain { was.servers.get(name)?.weight } else { none }
    })

    start = if draining_weight.any(weight => weight > 0) { Int(config.ramp_percent) } else { 100 }
    for name in in_service {
      if probes[name] == :passed { @readiness[name] = start }
    }
  }

  :reweighed
}

fn weight_left(config: Config, was: Weights) -> Int {
  was.servers
    .map((name, entry) => if config.servers.has(name) { Int(entry.weight) } else { 0 })
    .sum()
}

// Returns the weights that give each server the share that it had, before rounding.
pub fn scaled_weights(config: Config, was: Weights) -> Map<Text, F64> {
  scale = F64(config.total) / F64(weight_left(config, was))
  Map.of(config.servers.keys(), name => (name, scale * F64(was.servers.get(name)?.weight else 0)))
}

// A guess adds what this pool would get if all of its servers were fully ready.
pub fn shortfall_pool(config: Config, was: Weights) -> Config {
  var pool = Config { ..config, total: config.total - weight_left(config, was) }
  pool.servers.retain((_, server) => not server.drain)
  pool
}

fn Model.take_probe(edit self, config: Config, name: Str, probe: Probe) {
  edit results = @results.get_or_insert(name, [])
  if probe != :unknown { results.push(probe) }

  edit readiness = @readiness[name]
  if ends_with(results, :failed, config.failures_to_remove) {
    readiness = 0
  } else if config.servers[name].drain {
    readiness -= config.ramp_percent
  } else if probe == :passed {
    has_recovered = ends_with(results, :passed, config.passes_to_restore)
    if readiness > 0 or has_recovered { readiness += config.ramp_percent }
  }

  readiness = readiness.clamp(0, 100)
}

fn ends_with(results: [Probe], probe: Probe, count: Int) -> Bool {
  results.last_items(count).count(result => result == probe) == count
}

fn breaks_no_rule(config: Config, weights: Weights) -> Bool {
  var total = 0, remote_weight = 0, unmet = 100 * config.demand
  for name, entry in weights.servers {
    server = config.servers.get(name) else return false
    total += entry.weight
    if server.zone != config.local_zone {
      remote_weight += entry.weight
    } else if not server.drain {
      unmet -= server.capacity * entry.readiness
    }
  }

  total == config.total and remote_weight <= total * max(unmet, 0) / (100 * config.demand)
}

// What one side of the pool, local or remote, can take.
data Side { capacity: F64 = 0.0, draining_weight: F64 = 0.0 }

// Returns the weights that should follow `was`, before rounding.
pub fn Model.ideal_weights(self, config: Config, was: Weights) -> Map<Text, F64> {
  var local = Side {}, remote = Side {}, offers = Map<Text, F64>()
  for name, server in config.servers {
    edit side = if server.zone == config.local_zone { local } else { remote }
    if server.drain {
      offers[name] = F64(@faded_weight(config, was, name))
      side.draining_weight += offers[name]
    } else {
      offers[name] = F64(server.capacity * @readiness[name]) / 100.0
      side.capacity += offers[name]
    }
  }

  // The local zone is filled first, then the remote servers that are draining, and then the other
  // remote ones. If that isn't enough, the servers in service share the overload.
  total = F64(config.total)
  local_room = total * local.capacity / F64(config.demand)
  remote_draining = (total - local.draining_weight - local_room).clamp(0.0, remote.draining_weight)
  in_service = total - local.draining_weight - remote_draining
  even_share = in_service * local.capacity / (local.capacity + remote.capacity)
  local_share = max(min(in_service, local_room), even_share)

  var ideal = Map<Text, F64>()
  for name, server in config.servers {
    weight_per_offer = match (server.zone == config.local_zone, server.drain) {
      (true, true) => 1.0
      (true, false) => local_share / local.capacity
      (false, true) => remote_draining / remote.draining_weight
      (false, false) => (in_service - local_share) / remote.capacity
    }

    ideal[name] = if offers[name] == 0.0 { 0.0 } else { offers[name] * weight_per_offer }
  }

  ideal
}

// A draining server's weight falls in step with its readiness, and with a total that's lowered.
fn Model.faded_weight(self, config: Config, was: Weights, name: Str) -> Int {
  entry = was.servers.get(name) else return 0
  if entry.readiness == 0 { return 0 }
  old_total = was.servers.values().sum(each => Int(each.weight))
  entry.weight * @readiness[name] / entry.readiness * min(config.total, old_total) / old_total
}
