// What's published, and how it's worked out from the config and each server's readiness.
part rules/weights

import decimal
import json { Json }
import ./config { Config, Server }
import ./rules/rounding { can_carry, is_fair }
import ./shares { Member }
import ./sides { Side, serves, side_of }
import ./traffic { Traffic }

pub type Weight = Int where 0 <= it <= 1_000_000_000

// How much of its capacity a server is given. It's 0 if the server is down or has been drained.
pub type Percent = Int where 0 <= it <= 100

pub data Entry is Json { weight: Weight, readiness: Percent }
pub data Weights { servers: Map<Text, Entry> }
pub Weights is Json { is_saved = true }

pub fn Weights.empty() -> Weights { Weights { servers: Map() } }

// A server that isn't listed has no weight, and isn't ready.
pub fn Weights.of(self, name: Str) -> Entry {
  @servers.get(name) else Entry { weight: 0, readiness: 0 }
}

// Returns whether these weights can stay as they are under a config that may have been edited.
pub fn Weights.can_stay(self, config: Config) -> Bool {
  claim result == @suits(config)

  remote = @add_remote_weights(config)
  local = config.servers.entry_list().sum(entry => {
    is_usable = Side.of(config, entry.value) == :local and not entry.value.drain
    if is_usable { entry.value.capacity * @of(entry.key).readiness } else { 0 }
  })

  demand = Traffic.of(config).demand
  @servers.all((name, _) => config.servers.has(name))
    and @add_weights() == config.total
    and i128(remote) * demand <= i128(config.total) * max(demand - local, 0)
}

pub fn Weights.add_remote_weights(self, config: Config) -> Int {
  claim result == @remote_weight(config)

  config.servers.entry_list().sum(entry => if Side.of(config, entry.value) == :remote {
    Int(@of(entry.key).weight)
  } else {
    0
  })
}

fn Weights.add_weights(self) -> Int {
  claim result == @total()

  @servers.values().sum(entry => Int(entry.weight))
}

pub fn Weights.add_pool_weights(self, config: Config) -> Int {
  claim result == @pool_weight(config)

  config.servers.entry_list().sum(entry => Int(@of(entry.key).weight))
}

// Fits the last weights to the config's servers and total. With no server in service ready, the
// local zone has no capacity, so they can't spill too much.
pub fn scale_down(config: Config, last: Weights) -> Weights {
  proved require last.pool_weight(config) >= config.total
  proved require every name, server in config.servers {
    server.drain or last.of(name).readiness == 0
  }

  claim result.suits(config)
  claim result.are_scaled_from(last, config)

  servers = config.servers.entry_list()
  sizes = servers.map(entry => Int(last.of(entry.key).weight))
  scaled = decimal.split_by_weights(config.total, sizes) else panic("some server has weight")
  weights = by_name(config, scaled, servers.map(entry => last.of(entry.key).readiness))

  prove sizes.sum() == last.pool_weight(config)
  prove every i in 0..sizes.size {
    scaled[i] <= sizes[i] and is_fair(scaled[i], config.total, sizes[i], sizes.sum())
  }

  prove every i, entry in servers {
    weights.of(entry.key).weight == scaled[i]
      and weights.of(entry.key).readiness == last.of(entry.key).readiness
  }

  prove weights.side_capacity(config, :local) == 0
  prove weights.pool_weight(config) == config.total by {
    sums_agree(servers, scaled, entry => weights.of(entry.key).weight, weight => weight)
  }

  prove weights.remote_weight(config) <= weights.pool_weight(config)
  weights
}

// Makes the last weights up to the total, when no server in service is known to work. The shortfall
// is shared out as if they all did.
pub fn guess_shortfall(config: Config, last: Weights) -> Weights {
  proved require last.pool_weight(config) < config.total
  proved require any _, server in config.servers { not server.drain }
  proved require every name, server in config.servers {
    server.drain or last.of(name).readiness == 0
  }

  claim result.suits(config)
  claim result.are_guessed_from(last, config)
  claim every name, _ in config.servers {
    result.of(name).readiness == last.of(name).readiness
      and result.of(name).weight >= last.of(name).weight
  }

  servers = config.servers.entry_list()
  shortfall = Config { ..config, total: config.total - last.add_pool_weights(config) }
  as_if_ready: List<Percent> = servers.map(entry => if entry.value.drain { 0 } else { 100 })
  gains = reweigh(shortfall, Weights.empty(), as_if_ready)
  sums = servers.map(entry => last.of(entry.key).weight + gains.of(entry.key).weight)
  weights = by_name(config, sums, servers.map(entry => last.of(entry.key).readiness))

  prove every i, entry in servers {
    weights.of(entry.key).weight == last.of(entry.key).weight + gains.of(entry.key).weight
      and weights.of(entry.key).readiness == last.of(entry.key).readiness
      and gains.of(entry.key).readiness == as_if_ready[i]
  }

  proof total_is_pool_weight(config, gains)
  proof total_is_pool_weight(config, weights)
  proof gains_add_up(config, last, gains, weights)
  prove weights.side_capacity(config, :local) == 0
  prove weights.remote_weight(config) <= weights.pool_weight(config)
  proof gains_are_a_guess(config, shortfall, last, gains, weights)
  weights
}

// Works out the weights that follow `last`, before any caps. `readiness` has an item for each of
// the config's servers, in their order.
pub fn reweigh(config: Config, last: Weights, readiness: [Percent]) -> Weights {
  require readiness.size == config.servers.size
  proved require any i in 0..readiness.size {
    not config.servers.value_at(i).drain and readiness[i] > 0
  }

  claim result.suits(config)
  claim result.follow_readiness(config)
  claim result.swamp_nobody(config)
  claim result.overload_evenly(config)
  claim result.fade_from(last, config)
  claim result.drain_gently(last, config)
  claim result.servers.keys() == config.servers.keys()
  claim every i in 0..readiness.size {
    result.of(config.servers.key_at(i)).readiness == readiness[i]
  }

  claim every name, server in config.servers {
    if server.drain { result.of(name).weight <= last.of(name).weight }
  }

  claim every _, entry in result.servers {
    if entry.readiness == 0 { entry.weight == 0 }
  }

  last_total = last.add_weights()
  var members = List.filled_by(readiness.size, i => {
    was = last.of(config.servers.key_at(i))
    member_for(config, config.servers.value_at(i), readiness[i], was, last_total)
  })

  spec offered = members
  shares.share_out(edit members, Traffic.of(config))
  weights = by_name(config, members.map(member => Int(member.weight)), readiness)

  spec servers = config.servers.entry_list()
  prove weights.total() == config.total by {
    sums_agree(
      weights.servers.entry_list(),
      members,
      entry => entry.value.weight,
      member => member.weight,
    )
  }

  prove weights.remote_weight(config)
      == shares.side_weight(members, :remote) + shares.weight_of(members, :draining(:remote)) by {
    sums_agree(
      servers,
      members,
      entry => if side_of(config, entry.value) == :remote {
        weights.of(entry.key).weight
      } else {
        0
      },
      member => if member.group is :serving(:remote) | :draining(:remote) {
        member.weight
      } else {
        0
      },
    )
  }

  prove every i, entry in servers {
    if entry.value.drain {
      has_faded(members[i].weight, readiness[i], config.total, last.of(entry.key), last_total)
    }
  } by {
    if entry.value.drain {
      less_has_faded(
        members[i].weight,
        offered[i].size,
        readiness[i],
        config.total,
        last.of(entry.key),
        last_total,
      )
    }
  }

  proof sides_agree(config, weights, offered, members, :local)
  proof sides_agree(config, weights, offered, members, :remote)
  prove weights.follow_readiness(config)
  prove weights.served(config) > 0
  proof fair_weights_swamp_nobody(config, weights)
  weights
}

pub fn by_name(config: Config, weights: [Int], readiness: [Percent]) -> Weights {
  require weights.size == config.servers.size, readiness.size == config.servers.size

  claim result.servers.size == weights.size
  claim every i in 0..weights.size {
    result.servers.key_at(i) == config.servers.key_at(i)
      and result.servers.value_at(i).weight == weights[i]
      and result.servers.value_at(i).readiness == readiness[i]
  }

  var servers = Map<Text, Entry>()
  for i, weight in weights {
    invariant servers.size == i
    invariant every j in 0..i {
      servers.key_at(j) == config.servers.key_at(j)
        and servers.value_at(j).weight == weights[j]
        and servers.value_at(j).readiness == readiness[j]
    }

    proof only_key(config.servers.entry_list(), entry => entry.key, i)
    prove every j in 0..i { config.servers.key_at(j) != config.servers.key_at(i) }
    prove not servers.has(config.servers.key_at(i))
    servers[config.servers.key_at(i)] = Entry { weight, readiness: readiness[i] }
  }

  Weights { servers }
}

fn member_for(
  config: Config,
  server: Server,
  readiness: Percent,
  last: Entry,
  last_total: Int,
) -> Member {
  side = Side.of(config, server)
  if server.drain {
    Member { group: :draining(side), size: drain_limit(last, readiness, last_total, config.total) }
  } else {
    Member { group: :serving(side), size: server.capacity * readiness }
  }
}

// Returns the most weight that a draining server may keep. It shrinks in step with its readiness.
fn drain_limit(last: Entry, readiness: Percent, last_total: Int, total: Weight) -> Weight {
  claim result <= last.weight
  claim if readiness == 0 { result == 0 }
  claim has_faded(result, readiness, total, last, last_total)

  if last.readiness == 0 { return 0 }
  faded = last.weight * min(readiness, last.readiness) / last.readiness

  // The same weight out of a smaller total would be more traffic.
  if last_total > total { faded * total / last_total } else { faded }
}

// A side of the pool adds up to the same by name as its group of members does.
proof fn sides_agree(
  config: Config,
  weights: Weights,
  offered: [Member],
  members: [Member],
  side: Side,
) {
  require offered.size == config.servers.size, members.size == config.servers.size
  require every i, entry in config.servers.entry_list() {
    (offered[i].group == :serving(side)) == serves(config, entry.value, side)
      and members[i].group == offered[i].group
      and members[i].weight == weights.of(entry.key).weight
      and (entry.value.drain or offered[i].size == weights.ready_capacity(entry.key, entry.value))
  }

  claim weights.side_capacity(config, side) == shares.side_capacity(offered, side)
  claim weights.side_weight(config, side) == shares.side_weight(members, side)
}

proof fn fair_weights_swamp_nobody(config: Config, weights: Weights) {
  require weights.follow_readiness(config), weights.served(config) > 0
  claim weights.swamp_nobody(config)

  prove every name, server in config.servers {
    server.drain
      or can_carry(
        weights.of(name).weight - 1,
        config.total,
        weights.ready_capacity(name, server),
        weights.served(config),
      )
  } by {
    if not server.drain {
      side = side_of(config, server)
      prove weights.ready_capacity(name, server) <= weights.side_capacity(config, side)
    }
  }
}

proof fn total_is_pool_weight(config: Config, weights: Weights) {
  require weights.servers.keys() == config.servers.keys()
  claim weights.total() == weights.pool_weight(config)
}

pub proof fn sides_add_up(config: Config, weights: Weights) {
  require weights.servers.keys() == config.servers.keys()

  claim weights.remote_weight(config)
    == weights.side_weight(config, :remote) + weights.draining_weight(config, :remote)
  claim weights.total()
    == weights.side_weight(config, :local)
      + weights.draining_weight(config, :local)
      + weights.remote_weight(config)

  total_is_pool_weight(config, weights)
}

proof fn gains_add_up(config: Config, last: Weights, gains: Weights, next: Weights) {
  require every name, _ in config.servers {
    next.of(name).weight == last.of(name).weight + gains.of(name).weight
  }

  claim next.pool_weight(config) == last.pool_weight(config) + gains.pool_weight(config)
  claim next.side_gain(last, config, :local) == gains.side_weight(config, :local)
  claim next.side_gain(last, config, :remote) == gains.side_weight(config, :remote)
}

// What `reweigh` promises of the shortfall's weights is what a guess promises of the gains.
proof fn gains_are_a_guess(
  config: Config,
  shortfall: Config,
  last: Weights,
  gains: Weights,
  next: Weights,
) {
  require identical(shortfall, Config { ..config, total: shortfall.total })
  require shortfall.total == config.total - last.pool_weight(config)
  require gains.spills_only_excess(shortfall), gains.follow_readiness(shortfall)
  require every name, server in config.servers {
    next.of(name).weight == last.of(name).weight + gains.of(name).weight
      and if server.drain { gains.of(name).weight == 0 } else { gains.of(name).readiness == 100 }
  }

  claim next.are_guessed_from(last, config)

  gains_add_up(config, last, gains, next)
  prove gains.side_capacity(shortfall, :local) == full_capacity(config, :local)
  prove gains.side_capacity(shortfall, :remote) == full_capacity(config, :remote)
  prove gains.side_weight(shortfall, :local) == gains.side_weight(config, :local)
  prove gains.side_weight(shortfall, :remote) == gains.side_weight(config, :remote)
  prove gains.remote_weight(shortfall) == gains.side_weight(config, :remote)
}

proof fn less_has_faded(
  less: Int,
  weight: Int,
  readiness: Int,
  total: Int,
  last: Entry,
  last_total: Int,
) {
  require less <= weight, last_total >= 0, has_faded(weight, readiness, total, last, last_total)
  claim has_faded(less, readiness, total, last, last_total)
}

// Two lists whose terms are equal one by one have the same sum.
proof fn sums_agree<A: Exact, B: Exact>(a: [A], b: [B], f: fn(A) -> Int, g: fn(B) -> Int) {
  require a.size == b.size, every i in 0..a.size { f(a[i]) == g(b[i]) }
  claim a.sum(f) == b.sum(g)

  if a.size > 0 { sums_agree(a[..a.size - 1], b[..b.size - 1], f, g) }
}
