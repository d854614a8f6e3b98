// Whether the last weights can be held while the probes are distrusted, and what takes their place
// if they can't and no server in service is ready.
part lemmas/holds

import decimal
import ./config { Config }
import ./rules/rounding { is_fair }
import ./sides { Side }
import ./traffic { Traffic }
import ./weighing
import ./weights { Percent, Weights, full_capacity, sums_agree, total_is_pool_weight }

// Returns whether the last weights can stay as they are under a config that may have been edited.
pub fn can_hold(config: Config, last: Weights) -> Bool {
  claim result == last.suits(config)

  remote = last.sum_remote_weights(config)
  local = config.servers.entry_list().sum(entry => {
    is_usable = Side.of(config, entry.value) == :local and not entry.value.drain
    if is_usable { entry.value.capacity * last.of(entry.key).readiness } else { 0 }
  })

  demand = Traffic.of(config).demand
  last.servers.all((name, _) => config.servers.has(name))
    and last.sum_weights() == config.total
    and i128(remote) * demand <= i128(config.total) * max(demand - local, 0)
}

// Fits the last weights to the config's servers and total. With no server in service ready, the
// local zone has no capacity, so they can't spill too much.
pub fn scale_down(config: Config, last: Weights) -> Weights {
  proved require last.pool_weight(config) >= config.total
  proved require every name, server in config.servers {
    server.drain or last.of(name).readiness == 0
  }

  claim result.suits(config)
  claim result.are_scaled_from(last, config)

  servers = config.servers.entry_list()
  sizes = servers.map(entry => Int(last.of(entry.key).weight))
  scaled = decimal.split_by_weights(config.total, sizes) else panic("some server has weight")
  next = weights.by_name(config, scaled, servers.map(entry => last.of(entry.key).readiness))

  prove sizes.sum() == last.pool_weight(config)
  prove every i in 0..sizes.size {
    scaled[i] <= sizes[i] and is_fair(scaled[i], config.total, sizes[i], sizes.sum())
  }

  prove every i, entry in servers {
    next.of(entry.key).weight == scaled[i]
      and next.of(entry.key).readiness == last.of(entry.key).readiness
  }

  prove next.side_capacity(config, :local) == 0
  prove next.pool_weight(config) == config.total by {
    sums_agree(servers, scaled, entry => next.of(entry.key).weight, weight => weight)
  }

  prove next.remote_weight(config) <= next.pool_weight(config)
  next
}

// Makes the last weights up to the total, when no server in service is known to work. The shortfall
// is shared out as if they all did.
pub fn guess_shortfall(config: Config, last: Weights) -> Weights {
  proved require last.pool_weight(config) < config.total
  proved require any _, server in config.servers { not server.drain }
  proved require every name, server in config.servers {
    server.drain or last.of(name).readiness == 0
  }

  claim result.suits(config)
  claim result.are_guessed_from(last, config)
  claim every name, _ in config.servers {
    result.of(name).readiness == last.of(name).readiness
      and result.of(name).weight >= last.of(name).weight
  }

  servers = config.servers.entry_list()
  shortfall = Config { ..config, total: config.total - last.sum_pool_weights(config) }
  as_if_ready: List<Percent> = servers.map(entry => if entry.value.drain { 0 } else { 100 })
  gains = weighing.reweigh(shortfall, Weights.empty(), as_if_ready)
  sums = servers.map(entry => last.of(entry.key).weight + gains.of(entry.key).weight)
  next = weights.by_name(config, sums, servers.map(entry => last.of(entry.key).readiness))

  prove every i, entry in servers {
    next.of(entry.key).weight == last.of(entry.key).weight + gains.of(entry.key).weight
      and next.of(entry.key).readiness == last.of(entry.key).readiness
      and gains.of(entry.key).readiness == as_if_ready[i]
  }

  proof total_is_pool_weight(config, gains)
  proof total_is_pool_weight(config, next)
  proof gains_add_up(config, last, gains, next)
  prove next.side_capacity(config, :local) == 0
  prove next.remote_weight(config) <= next.pool_weight(config)
  proof gains_are_a_guess(config, shortfall, last, gains, next)
  next
}
