part of holds

proof fn gains_add_up(config: Config, last: Weights, gains: Weights, next: Weights) {
  require every name, _ in config.servers {
    next.of(name).weight == last.of(name).weight + gains.of(name).weight
  }

  claim next.pool_weight(config) == last.pool_weight(config) + gains.pool_weight(config)
  claim next.side_gain(last, config, :local) == gains.side_weight(config, :local)
  claim next.side_gain(last, config, :remote) == gains.side_weight(config, :remote)
}

// What `reweigh` promises of the shortfall's weights is what a guess promises of the gains.
proof fn gains_are_a_guess(
  config: Config,
  shortfall: Config,
  last: Weights,
  gains: Weights,
  next: Weights,
) {
  require identical(shortfall, Config { ..config, total: shortfall.total })
  require shortfall.total == config.total - last.pool_weight(config)
  require gains.spills_only_excess(shortfall), gains.follow_readiness(shortfall)
  require every name, server in config.servers {
    next.of(name).weight == last.of(name).weight + gains.of(name).weight
      and if server.drain { gains.of(name).weight == 0 } else { gains.of(name).readiness == 100 }
  }

  claim next.are_guessed_from(last, config)

  gains_add_up(config, last, gains, next)
  prove gains.side_capacity(shortfall, :local) == full_capacity(config, :local)
  prove gains.side_capacity(shortfall, :remote) == full_capacity(config, :remote)
  prove gains.side_weight(shortfall, :local) == gains.side_weight(config, :local)
  prove gains.side_weight(shortfall, :remote) == gains.side_weight(config, :remote)
  prove gains.remote_weight(shortfall) == gains.side_weight(config, :remote)
}
