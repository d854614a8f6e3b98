part of weighing

// A side of the pool adds up to the same by name as its group of members does.
proof fn sides_agree(
  config: Config,
  next: Weights,
  offered: [Member],
  members: [Member],
  side: Side,
) {
  require offered.size == config.servers.size, members.size == config.servers.size
  require every i, entry in config.servers.entry_list() {
    (offered[i].group == :serving(side)) == serves(config, entry.value, side)
      and members[i].group == offered[i].group
      and members[i].weight == next.of(entry.key).weight
      and (entry.value.drain or offered[i].size == next.ready_capacity(entry.key, entry.value))
  }

  claim next.side_capacity(config, side) == shares.side_capacity(offered, side)
  claim next.side_weight(config, side) == shares.side_weight(members, side)
}

proof fn fair_weights_swamp_nobody(config: Config, next: Weights) {
  require next.follow_readiness(config), next.served(config) > 0
  claim next.swamp_nobody(config)

  prove every name, server in config.servers {
    server.drain
      or can_carry(
        next.of(name).weight - 1,
        config.total,
        next.ready_capacity(name, server),
        next.served(config),
      )
  } by {
    if not server.drain {
      side = side_of(config, server)
      prove next.ready_capacity(name, server) <= next.side_capacity(config, side)
    }
  }
}

proof fn less_has_faded(
  less: Int,
  weight: Int,
  readiness: Int,
  total: Int,
  last: Entry,
  last_total: Int,
) {
  require less <= weight, last_total >= 0, has_faded(weight, readiness, total, last, last_total)
  claim has_faded(less, readiness, total, last, last_total)
}
