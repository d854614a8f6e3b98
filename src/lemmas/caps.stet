part of caps

// `seats` and `given` are one side of the pool, before and after the caps.
spec fn is_side(
  config: Config,
  uncapped: Weights,
  next: Weights,
  side: Side,
  seats: [Seat],
  given: [Int],
) -> Bool {
  are_seats_of(config, uncapped, side, seats)
    and given.size == seats.size
    and every i, entry in config.servers.entry_list() {
      next.of(entry.key).readiness == uncapped.of(entry.key).readiness
        and given[i]
          == if serves(config, entry.value, side) { Int(next.of(entry.key).weight) } else { 0 }
    }
}

// What's settled for a side's seats holds of its servers.
proof fn side_is_settled(
  config: Config,
  uncapped: Weights,
  next: Weights,
  side: Side,
  seats: [Seat],
  given: [Int],
) {
  require is_side(config, uncapped, next, side, seats, given),
    surplus.is_settled(seats, given, Traffic.of(config))

  claim next.side_weight(config, side) == given.sum()
  claim next.side_capacity(config, side) == uncapped.side_capacity(config, side)
  claim if surplus.is_full(seats, given, Traffic.of(config)) {
    is_full(config, uncapped, next, side)
  }

  claim is_eased(config, uncapped, next, side)
  claim every name, server in config.servers {
    if serves(config, server, side) {
      weight = next.of(name).weight
      weight <= max(cap_of(config, server), Int(uncapped.of(name).weight))
        and (if uncapped.of(name).readiness == 0 { weight == 0 })
        and (if surplus.is_within_caps(seats, given) { weight <= cap_of(config, server) })
    }
  }

  claim every name, server in config.servers {
    if serves(config, server, side)
        and next.of(name).readiness > 0
        and next.of(name).weight < cap_of(config, server) {
      leads(config, next, name, server)
    }
  }
}

proof fn surplus_exceeds_a_cap(config: Config, uncapped: Weights, side: Side, seats: [Seat]) {
  require are_seats_of(config, uncapped, side, seats)
  require surplus.amount_of(seats) == uncapped.side_weight(config, side)
  require surplus.size_of(seats) == uncapped.side_capacity(config, side)

  claim surplus.is_exceeded(seats) == is_exceeded(config, uncapped, side)
}

proof fn fair_weights_need_no_change(config: Config, uncapped: Weights) {
  require uncapped.servers.keys() == config.servers.keys(), uncapped.suits(config)
  require uncapped.follow_readiness(config)

  claim any_is_exceeded(config, uncapped) or are_applied(config, uncapped, uncapped)
  claim if every _, server in config.servers { server.max_weight is none } {
    not any_is_exceeded(config, uncapped)
  }

  weights.sides_add_up(config, uncapped)
  prove every name, server in config.servers {
    server.drain
      or uncapped.ready_capacity(name, server)
        <= uncapped.side_capacity(config, side_of(config, server))
  }

  prove every name, server in config.servers {
    side = side_of(config, server)
    server.drain
      or uncapped.side_weight(config, side) * uncapped.ready_capacity(name, server)
        <= config.total * uncapped.side_capacity(config, side)
  } by {
    if not server.drain {
      side = side_of(config, server)
      product_grows(
        uncapped.side_weight(config, side),
        uncapped.ready_capacity(name, server),
        config.total,
        uncapped.side_capacity(config, side),
      )
    }
  }

  prove share_fairly(config, uncapped)
  prove rush_nobody(config, uncapped, uncapped)
  prove any_is_exceeded(config, uncapped) or every name, server in config.servers {
    server.drain or uncapped.of(name).weight <= cap_of(config, server)
  }
}

// Moving weight out of the local zone breaks no rule on zones, so long as there's room for it.
proof fn zones_keep_their_rules(config: Config, uncapped: Weights, next: Weights, room: Int) {
  require uncapped.servers.keys() == config.servers.keys(),
    next.servers.keys() == config.servers.keys()
  require uncapped.suits(config), uncapped.overload_evenly(config)
  require uncapped.side_can_carry(config, :local), uncapped.side_can_carry(config, :remote)
  require room == 0 or can_spill(config, uncapped, room)
  require every name, server in config.servers {
    if server.drain { next.of(name).weight == uncapped.of(name).weight }
  }

  require next.side_capacity(config, :local) == uncapped.side_capacity(config, :local)
  require next.side_capacity(config, :remote) == uncapped.side_capacity(config, :remote)
  require 0 <= next.side_gain(uncapped, config, :remote) <= room
  require next.side_gain(uncapped, config, :local) == -next.side_gain(uncapped, config, :remote)

  claim next.suits(config) and next.overload_evenly(config)
  claim next.side_can_carry(config, :local) and next.side_can_carry(config, :remote)
  claim next.remote_weight(config)
    == uncapped.remote_weight(config) + next.side_gain(uncapped, config, :remote)

  weights.sides_add_up(config, uncapped)
  weights.sides_add_up(config, next)
  prove next.draining_weight(config, :local) == uncapped.draining_weight(config, :local)
  prove next.draining_weight(config, :remote) == uncapped.draining_weight(config, :remote)
  prove next.side_capacity(config, :local) >= 0 and next.side_capacity(config, :remote) >= 0
  prove next.side_can_carry(config, :local) by {
    less_is_carried(
      next.side_weight(config, :local),
      uncapped.side_weight(config, :local),
      next.served(config),
    )
  }

  if next.side_gain(uncapped, config, :remote) > 0 {
    prove next.side_weight(config, :remote) * config.demand_in_hundredths()
      <= config.total * next.side_capacity(config, :remote)
    less_is_carried(
      next.side_weight(config, :local),
      uncapped.side_weight(config, :local),
      config.demand_in_hundredths(),
    )
    prove next.overload_evenly(config)
  }
}

proof fn less_is_carried(less: Int, weight: Int, served: Int) {
  require less <= weight, served >= 0
  claim (less - 1) * served <= (weight - 1) * served
}

proof fn product_grows(a: Int, b: Int, more_a: Int, more_b: Int) {
  require 0 <= a <= more_a, 0 <= b <= more_b
  claim a * b <= more_a * more_b
}

proof fn is_rounded_down(quotient: Int, divisor: Int, whole: Int) {
  require divisor > 0, quotient * divisor <= whole < (quotient + 1) * divisor
  claim every n: Int { (n * divisor <= whole) == (n <= quotient) }
}
