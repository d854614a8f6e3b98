// A slow, plain keeper, written from the spec and the notes. It shares no code with the real one.
import ./config { Config }
import ./health { Probe }
import ./weights { Weights }

pub type Model {
  pub readonly readiness: Map<Text, Int>,
  results: Map<Text, List<Probe>>,  // each server's trusted probes that still count
}

pub fn Model.new() -> Model { Model { readiness: Map(), results: Map() } }

pub fn Model.restart(edit self) { @results.clear() }

pub type Outcome = nothing_published | held | scaled | guessed | reweighed

// Takes one round. `was` is what the real keeper had published before it.
pub fn Model.round(edit self, config: Config, was: Weights, probes: Map<Text, Probe>) -> Outcome {
  in_service = config.servers.keys().filter(name => not config.servers[name].drain)
  if in_service.is_empty() and weight_left(config, was) < config.total { return :nothing_published }

  before = Map.of(config.servers.keys(), name => (name, @readiness.get(name) else 0))
  failed = in_service.count(name => probes[name] == :failed and before[name] > 0)
  counted = failed + in_service.count(name => probes[name] == :passed)
  is_trusted = counted > 0 and failed * 100 / counted < config.distrust_percent
  @results.retain((name, _) => config.servers.has(name))
  if not is_trusted {
    // Only a run of failures outlasts this round, and only if its server doesn't pass.
    for name, edit results in @results {
      if probes[name] == :passed or results.last() == :passed { results.clear() }
    }

    if breaks_no_rule(config, was) { return :held }
  }

  @readiness = before
  if is_trusted {
    for name, probe in probes { @take_probe(config, name, probe) }
  } else if in_service.all(name => before[name] == 0) {
    return if weight_left(config, was) >= config.total { :scaled } else { :guessed }
  }

  if not in_service.any(name => before[name] > 0 and @readiness[name] > 0) {
    draining_weight = config.servers.filter_map((name, server) => {
      if server.drain { was.servers.get(name)?.weight } else { none }
    })

    start = if draining_weight.any(weight => weight > 0) { Int(config.ramp_percent) } else { 100 }
    for name in in_service {
      if probes[name] == :passed { @readiness[name] = start }
    }
  }

  :reweighed
}

fn weight_left(config: Config, was: Weights) -> Int {
  was.servers
    .map((name, entry) => if config.servers.has(name) { Int(entry.weight) } else { 0 })
    .sum()
}

// Returns the weights that give each server the share that it had, before rounding.
pub fn scaled_weights(config: Config, was: Weights) -> Map<Text, F64> {
  scale = F64(config.total) / F64(weight_left(config, was))
  Map.of(config.servers.keys(), name => (name, scale * F64(was.servers.get(name)?.weight else 0)))
}

// A guess adds what this pool would get if all of its servers were fully ready, and had no caps.
pub fn shortfall_pool(config: Config, was: Weights) -> Config {
  var pool = Config { ..config, total: config.total - weight_left(config, was) }
  pool.servers.retain((_, server) => not server.drain)
  for _, edit server in pool.servers { server.max_weight = none }
  pool
}

fn Model.take_probe(edit self, config: Config, name: Str, probe: Probe) {
  edit results = @results.get_or_insert(name, [])
  if probe != :unknown { results.push(probe) }

  edit readiness = @readiness[name]
  if ends_with(results, :failed, config.failures_to_remove) {
    readiness = 0
  } else if config.servers[name].drain {
    readiness -= config.ramp_percent
  } else if probe == :passed {
    has_recovered = ends_with(results, :passed, config.passes_to_restore)
    if readiness > 0 or has_recovered { readiness += config.ramp_percent }
  }

  readiness = readiness.clamp(0, 100)
}

fn ends_with(results: [Probe], probe: Probe, count: Int) -> Bool {
  results.last_items(count).count(result => result == probe) == count
}

fn breaks_no_rule(config: Config, weights: Weights) -> Bool {
  var total = 0, remote_weight = 0, unmet = 100 * config.demand
  for name, entry in weights.servers {
    server = config.servers.get(name) else return false
    total += entry.weight
    if server.zone != config.local_zone {
      remote_weight += entry.weight
    } else if not server.drain {
      unmet -= server.capacity * entry.readiness
    }
  }

  total == config.total and remote_weight <= total * max(unmet, 0) / (100 * config.demand)
}

// What one side of the pool, local or remote, can take.
data Side { capacity: F64 = 0.0, draining_weight: F64 = 0.0 }

// Returns the weights that should follow `was`, before rounding.
pub fn Model.ideal_weights(self, config: Config, was: Weights) -> Map<Text, F64> {
  var local = Side {}, remote = Side {}, offers = Map<Text, F64>()
  for name, server in config.servers {
    edit side = if server.zone == config.local_zone { local } else { remote }
    if server.drain {
      offers[name] = F64(@faded_weight(config, was, name))
      side.draining_weight += offers[name]
    } else {
      offers[name] = F64(server.capacity * @readiness[name]) / 100.0
      side.capacity += offers[name]
    }
  }

  // The local zone is filled first, then the remote servers that are draining, and then the other
  // remote ones. If that isn't enough, the servers in service share the overload.
  total = F64(config.total)
  local_room = total * local.capacity / F64(config.demand)
  remote_draining = (total - local.draining_weight - local_room).clamp(0.0, remote.draining_weight)
  in_service = total - local.draining_weight - remote_draining
  even_share = in_service * local.capacity / (local.capacity + remote.capacity)
  local_share = max(min(in_service, local_room), even_share)

  var ideal = Map<Text, F64>()
  for name, server in config.servers {
    weight_per_offer = match (server.zone == config.local_zone, server.drain) {
      (true, true) => 1.0
      (true, false) => local_share / local.capacity
      (false, true) => remote_draining / remote.draining_weight
      (false, false) => (in_service - local_share) / remote.capacity
    }

    ideal[name] = if offers[name] == 0.0 { 0.0 } else { offers[name] * weight_per_offer }
  }

  ideal
}

// A draining server's weight falls in step with its readiness, and with a total that's lowered.
fn Model.faded_weight(self, config: Config, was: Weights, name: Str) -> Int {
  entry = was.servers.get(name) else return 0
  if entry.readiness == 0 { return 0 }
  old_total = was.servers.values().sum(each => Int(each.weight))
  entry.weight * @readiness[name] / entry.readiness * min(config.total, old_total) / old_total
}

// Returns the exact weights that the caps make of `plain`, which has those without any.
pub fn capped_weights(config: Config, plain: Weights) -> Map<Text, Int> {
  var weights = Map.of(config.servers.keys(), name => (name, Int(plain.of(name).weight)))
  ready =
    weights.keys().filter(name => not config.servers[name].drain and size(config, plain, name) > 0)
  local = ready.filter(name => config.servers[name].zone == config.local_zone)
  remote = ready.filter(name => not local.has(name))
  var local_amount = local.sum(name => weights[name])
  var remote_amount = remote.sum(name => weights[name])

  // What the local zone can't take leaves a unit at a time, while no rule is broken by it.
  demand = 100 * config.demand
  unmet = demand - local.sum(name => size(config, plain, name))
  var outside = weights.keys()
    .sum(name => if config.servers[name].zone != config.local_zone { weights[name] } else { 0 })
  var at_home = taken(config, plain, local, local_amount)
  while at_home.values().sum() < local_amount
      and (outside + 1) * demand <= config.total * unmet
      and (remote_amount + 1) * demand
        <= config.total * remote.sum(name => size(config, plain, name))
      and taken(config, plain, remote, remote_amount + 1).values().sum() > remote_amount {
    local_amount -= 1
    remote_amount += 1
    outside += 1
  }

  away = taken(config, plain, remote, remote_amount)
  for (side, amount) in [(at_home, local_amount), (away, remote_amount)] {
    losses = Map.of(side.keys(), name => (name, max(weights[name] - side[name], 0)))
    refunds = rounded(amount - side.values().sum(), losses)
    for name, weight in side { weights[name] = weight + refunds[name] }
  }

  weights
}

fn size(config: Config, plain: Weights, name: Str) -> Int {
  config.servers[name].capacity * plain.of(name).readiness
}

// What each of a side's servers takes of the amount.
fn taken(config: Config, plain: Weights, side: [Text], amount: Int) -> Map<Text, Int> {
  sizes = Map.of(side, name => (name, size(config, plain, name)))
  var limits = Map.of(side, name => (name, Int(config.servers[name].max_weight else config.total)))
  (weights, held) = shared(amount, sizes, limits)
  top = side.map(name => Int(plain.of(name).readiness)).max() else return weights
  if side.any(name => plain.of(name).readiness == top and not held.has(name)) { return weights }

  for name, edit limit in limits {
    ready_for = config.total * sizes[name] / (100 * config.demand)
    var allowed = max(Int(plain.of(name).weight), ready_for)
    for other in side.filter(each_name => plain.of(each_name).readiness == top) {
      cap = config.servers[other].max_weight else config.total
      allowed = max(allowed, (cap * sizes[name]).ceil_div(sizes[other]))
    }

    limit = min(limit, allowed)
  }

  shared(amount, sizes, limits).0
}

// All who'd be above their limits get those, and what's left is shared out afresh. Returns the
// weights, and who was held.
fn shared(
  amount: Int,
  sizes: Map<Text, Int>,
  limits: Map<Text, Int>,
) -> (Map<Text, Int>, List<Text>) {
  over = sizes.keys().filter(name => amount * sizes[name] > limits[name] * sizes.values().sum())
  if over.is_empty() { return (rounded(amount, sizes), []) }

  var others = copy sizes
  others.retain((name, _) => not over.has(name))
  (rest, held) = shared(amount - over.sum(name => limits[name]), others, limits)
  (Map.of(sizes.keys(), name => (name, rest.get(name) else limits[name])), over + held)
}

// Spare units go to those who lost the most by rounding down, and to the first on a tie.
fn rounded(amount: Int, sizes: Map<Text, Int>) -> Map<Text, Int> {
  if amount == 0 { return Map.of(sizes.keys(), name => (name, 0)) }
  whole = sizes.values().sum()
  var shares = Map.of(sizes.keys(), name => (name, amount * sizes[name] / whole))
  losers = sizes.keys().sorted_by(name => -(amount * sizes[name] % whole))
  spare = amount - shares.values().sum()
  for name in losers.first_items(spare) { shares[name] += 1 }
  shares
}
