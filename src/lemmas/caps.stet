part of caps

// The seats are at different places below `end`, in the config's order.
spec fn are_in_order(seats: [Seat], end: Int) -> Bool {
  every i in 0..seats.size {
    seats[i].place < end and every j in 0..i { seats[j].place < seats[i].place }
  }
}

spec fn has_seat(seats: [Seat], place: Int) -> Bool {
  any seat in seats { seat.place == place }
}

// There's one seat for each server that's in service on the side, and no other.
spec fn are_seats_of(config: Config, uncapped: Weights, side: Side, seats: [Seat]) -> Bool {
  are_seats_up_to(config, uncapped, side, seats, config.servers.size)
}

spec fn are_seats_up_to(
  config: Config,
  uncapped: Weights,
  side: Side,
  seats: [Seat],
  end: Int,
) -> Bool {
  end <= config.servers.size
    and are_in_order(seats, end)
    and (every seat in seats { is_seat_on(config, uncapped, side, seat) })
    and every place in 0..end {
      if serves(config, config.servers.value_at(place), side) { has_seat(seats, place) }
    }
}

spec fn is_seat_on(config: Config, uncapped: Weights, side: Side, seat: Seat) -> Bool {
  if seat.place >= config.servers.size { return false }
  name = config.servers.key_at(seat.place)
  server = config.servers.value_at(seat.place)
  serves(config, server, side)
    and seat.size == uncapped.ready_capacity(name, server)
    and seat.readiness == uncapped.of(name).readiness
    and seat.weight == uncapped.of(name).weight
    and seat.cap == cap_of(config, server)
}

// `next` is `earlier`, but for the weights that the seats were given.
spec fn are_written(earlier: Weights, next: Weights, seats: [Seat], given: [Int]) -> Bool {
  next.servers.size == earlier.servers.size
    and given.size == seats.size
    and (every i, seat in seats {
      seat.place < next.servers.size and next.servers.value_at(seat.place).weight == given[i]
    })
    and every place in 0..next.servers.size {
      next.servers.key_at(place) == earlier.servers.key_at(place)
        and next.servers.value_at(place).readiness == earlier.servers.value_at(place).readiness
        and (has_seat(seats, place)
          or next.servers.value_at(place).weight == earlier.servers.value_at(place).weight)
    }
}

// `seats` and `given` are one side of the pool, before and after the caps.
spec fn is_side(
  config: Config,
  uncapped: Weights,
  next: Weights,
  side: Side,
  seats: [Seat],
  given: [Int],
) -> Bool {
  are_seats_of(config, uncapped, side, seats)
    and given.size == seats.size
    and (every name, _ in config.servers { next.of(name).readiness == uncapped.of(name).readiness })
    and every i, seat in seats {
      next.of(config.servers.key_at(seat.place)).weight == given[i]
    }
}

// A sum over the pool is a sum over the seats, if the other places add nothing.
proof fn seats_add_up(by_place: [Int], seats: [Seat], by_seat: [Int]) {
  require by_seat.size == seats.size, are_in_order(seats, by_place.size)
  require every i, seat in seats { by_seat[i] == by_place[seat.place] }
  require every place in 0..by_place.size { by_place[place] == 0 or has_seat(seats, place) }
  decreases by_place.size

  claim by_place.sum() == by_seat.sum()

  if by_place.size > 0 {
    last = by_place.size - 1
    if seats.size > 0 and seats[seats.size - 1].place == last {
      seats_add_up(by_place[..last], seats[..seats.size - 1], by_seat[..seats.size - 1])
    } else {
      seats_add_up(by_place[..last], seats, by_seat)
    }
  }
}

proof fn side_weight_adds_up(
  config: Config,
  uncapped: Weights,
  next: Weights,
  side: Side,
  seats: [Seat],
  given: [Int],
) {
  require is_side(config, uncapped, next, side, seats, given)
  claim next.side_weight(config, side) == given.sum()

  by_place = config.servers.entry_list().map(entry => {
    if serves(config, entry.value, side) { Int(next.of(entry.key).weight) } else { 0 }
  })

  seats_add_up(by_place, seats, given)
}

proof fn side_capacity_adds_up(config: Config, uncapped: Weights, side: Side, seats: [Seat]) {
  require are_seats_of(config, uncapped, side, seats)
  claim uncapped.side_capacity(config, side) == surplus.size_of(seats)

  by_place = config.servers.entry_list().map(entry => {
    if serves(config, entry.value, side) {
      uncapped.ready_capacity(entry.key, entry.value)
    } else {
      0
    }
  })

  seats_add_up(by_place, seats, seats.map(seat => Int(seat.size)))
}

proof fn seats_stand_for_their_side(config: Config, uncapped: Weights, side: Side, seats: [Seat]) {
  require are_seats_of(config, uncapped, side, seats), uncapped.follow_readiness(config)

  claim surplus.amount_of(seats) == uncapped.side_weight(config, side)
  claim surplus.size_of(seats) == uncapped.side_capacity(config, side)
  claim surplus.are_sound(seats)
  claim surplus.is_exceeded(seats) == is_exceeded(config, uncapped, side)

  side_weight_adds_up(config, uncapped, uncapped, side, seats, seats.map(seat => Int(seat.weight)))
  side_capacity_adds_up(config, uncapped, side, seats)
  surplus.fair_seats_are_level(
    seats,
    uncapped.side_weight(config, side),
    uncapped.side_capacity(config, side),
  )
}

// No server has a seat on both sides, so writing one side's weights leaves the other's alone.
proof fn both_sides_are_written(
  config: Config,
  uncapped: Weights,
  halfway: Weights,
  next: Weights,
  local: [Seat],
  remote: [Seat],
  at_home: [Int],
  away: [Int],
) {
  require uncapped.servers.keys() == config.servers.keys()
  require are_seats_of(config, uncapped, :local, local),
    are_seats_of(config, uncapped, :remote, remote)
  require are_written(uncapped, halfway, local, at_home), are_written(halfway, next, remote, away)

  claim next.servers.keys() == config.servers.keys()
  claim is_side(config, uncapped, next, :local, local, at_home)
  claim is_side(config, uncapped, next, :remote, remote, away)
  claim every name, server in config.servers {
    if server.drain { next.of(name).weight == uncapped.of(name).weight }
  }
}

// What `surplus.settle` promises of the seats is what `apply` promises of the pool.
proof fn settled_sides_keep_the_rules(
  config: Config,
  uncapped: Weights,
  next: Weights,
  local: [Seat],
  remote: [Seat],
  at_home: [Int],
  away: [Int],
  room: Int,
) {
  require uncapped.servers.keys() == config.servers.keys(),
    next.servers.keys() == config.servers.keys()
  require uncapped.suits(config),
    uncapped.follow_readiness(config),
    uncapped.overload_evenly(config)
  require any_is_exceeded(config, uncapped)
  require is_side(config, uncapped, next, :local, local, at_home)
  require is_side(config, uncapped, next, :remote, remote, away)
  require every name, server in config.servers {
    if server.drain { next.of(name).weight == uncapped.of(name).weight }
  }

  require room == 0 or can_spill(config, uncapped, room), not can_spill(config, uncapped, room + 1)
  require surplus.is_settled(local, at_home, Traffic.of(config))
  require surplus.is_settled(remote, away, Traffic.of(config))
  require at_home.sum() + away.sum()
    == uncapped.side_weight(config, :local) + uncapped.side_weight(config, :remote)
  require 0 <= away.sum() - uncapped.side_weight(config, :remote) <= room
  require surplus.is_within_caps(local, at_home)
    or away.sum() == uncapped.side_weight(config, :remote) + room
    or surplus.is_full(remote, away, Traffic.of(config))

  claim next.suits(config) and next.overload_evenly(config)
  claim next.side_can_carry(config, :local) and next.side_can_carry(config, :remote)
  claim are_applied(config, uncapped, next)

  side_is_settled(config, uncapped, next, :local, local, at_home)
  side_is_settled(config, uncapped, next, :remote, remote, away)
  zones_keep_their_rules(config, uncapped, next, room)
  prove if away.sum() == uncapped.side_weight(config, :remote) + room {
    not can_spill(config, next, 1)
  }

  prove change_only_shares(config, uncapped, next)
  prove are_kept(config, uncapped, next)
}

// What's settled for a side's seats holds of its servers.
proof fn side_is_settled(
  config: Config,
  uncapped: Weights,
  next: Weights,
  side: Side,
  seats: [Seat],
  given: [Int],
) {
  require is_side(config, uncapped, next, side, seats, given),
    surplus.is_settled(seats, given, Traffic.of(config))

  claim next.side_weight(config, side) == given.sum()
  claim next.side_capacity(config, side) == uncapped.side_capacity(config, side)
  claim if surplus.is_full(seats, given, Traffic.of(config)) {
    is_full(config, uncapped, next, side)
  }

  claim is_eased(config, uncapped, next, side)
  claim every name, server in config.servers {
    if serves(config, server, side) {
      weight = next.of(name).weight
      weight <= max(cap_of(config, server), Int(uncapped.of(name).weight))
        and (if uncapped.of(name).readiness == 0 { weight == 0 })
        and (if surplus.is_within_caps(seats, given) { weight <= cap_of(config, server) })
    }
  }

  claim every name, server in config.servers {
    if serves(config, server, side)
        and next.of(name).readiness > 0
        and next.of(name).weight < cap_of(config, server) {
      leads(config, next, name, server)
    }
  }

  side_weight_adds_up(config, uncapped, next, side, seats, given)
  side_is_eased(config, uncapped, next, side, seats, given)
  side_shares_fairly(config, uncapped, next, side, seats, given)
}

proof fn side_is_eased(
  config: Config,
  uncapped: Weights,
  next: Weights,
  side: Side,
  seats: [Seat],
  given: [Int],
) {
  require is_side(config, uncapped, next, side, seats, given)
  require surplus.is_eased(seats, given, Traffic.of(config))
  require surplus.change_only_shares(seats, given)

  claim is_eased(config, uncapped, next, side)

  prove every pacer, seat in seats {
    if surplus.sets_pace(seats, given, Traffic.of(config), pacer) {
      sets_pace(
        config,
        uncapped,
        next,
        config.servers.key_at(seat.place),
        config.servers.value_at(seat.place),
      )
    }
  }
}

proof fn side_shares_fairly(
  config: Config,
  uncapped: Weights,
  next: Weights,
  side: Side,
  seats: [Seat],
  given: [Int],
) {
  require is_side(config, uncapped, next, side, seats, given)
  require surplus.share_fairly(seats, given)

  claim every name, server in config.servers {
    if serves(config, server, side)
        and next.of(name).readiness > 0
        and next.of(name).weight < cap_of(config, server) {
      leads(config, next, name, server)
    }
  }
}

proof fn fair_weights_need_no_change(config: Config, uncapped: Weights) {
  require uncapped.servers.keys() == config.servers.keys(), uncapped.suits(config)
  require uncapped.follow_readiness(config)

  claim uncapped.side_weight(config, :local) + uncapped.side_weight(config, :remote) <= config.total
  claim any_is_exceeded(config, uncapped) or are_applied(config, uncapped, uncapped)
  claim if every _, server in config.servers { server.max_weight is none } {
    not any_is_exceeded(config, uncapped)
  }

  weights.sides_add_up(config, uncapped)
  prove every name, server in config.servers {
    server.drain
      or uncapped.ready_capacity(name, server)
        <= uncapped.side_capacity(config, side_of(config, server))
  }

  prove every name, server in config.servers {
    side = side_of(config, server)
    server.drain
      or uncapped.side_weight(config, side) * uncapped.ready_capacity(name, server)
        <= config.total * uncapped.side_capacity(config, side)
  } by {
    if not server.drain {
      side = side_of(config, server)
      product_grows(
        uncapped.side_weight(config, side),
        uncapped.ready_capacity(name, server),
        config.total,
        uncapped.side_capacity(config, side),
      )
    }
  }

  prove share_fairly(config, uncapped)
  prove rush_nobody(config, uncapped, uncapped)
  prove any_is_exceeded(config, uncapped) or every name, server in config.servers {
    server.drain or uncapped.of(name).weight <= cap_of(config, server)
  }
}

// Moving weight out of the local zone breaks no rule on zones, so long as there's room for it.
proof fn zones_keep_their_rules(config: Config, uncapped: Weights, next: Weights, room: Int) {
  require uncapped.servers.keys() == config.servers.keys(),
    next.servers.keys() == config.servers.keys()
  require uncapped.suits(config), uncapped.overload_evenly(config)
  require uncapped.side_can_carry(config, :local), uncapped.side_can_carry(config, :remote)
  require room == 0 or can_spill(config, uncapped, room)
  require every name, server in config.servers {
    if server.drain { next.of(name).weight == uncapped.of(name).weight }
  }

  require next.side_capacity(config, :local) == uncapped.side_capacity(config, :local)
  require next.side_capacity(config, :remote) == uncapped.side_capacity(config, :remote)
  require 0 <= next.side_gain(uncapped, config, :remote) <= room
  require next.side_gain(uncapped, config, :local) == -next.side_gain(uncapped, config, :remote)

  claim next.suits(config) and next.overload_evenly(config)
  claim next.side_can_carry(config, :local) and next.side_can_carry(config, :remote)
  claim next.remote_weight(config)
    == uncapped.remote_weight(config) + next.side_gain(uncapped, config, :remote)

  weights.sides_add_up(config, uncapped)
  weights.sides_add_up(config, next)
  prove next.draining_weight(config, :local) == uncapped.draining_weight(config, :local)
  prove next.draining_weight(config, :remote) == uncapped.draining_weight(config, :remote)
  prove next.side_capacity(config, :local) >= 0 and next.side_capacity(config, :remote) >= 0
  prove next.side_can_carry(config, :local) by {
    less_is_carried(
      next.side_weight(config, :local),
      uncapped.side_weight(config, :local),
      next.served(config),
    )
  }

  if next.side_gain(uncapped, config, :remote) > 0 {
    prove next.side_weight(config, :remote) * config.demand_in_hundredths()
      <= config.total * next.side_capacity(config, :remote)
    less_is_carried(
      next.side_weight(config, :local),
      uncapped.side_weight(config, :local),
      config.demand_in_hundredths(),
    )
    prove next.overload_evenly(config)
  }
}

proof fn less_is_carried(less: Int, weight: Int, served: Int) {
  require less <= weight, served >= 0
  claim (less - 1) * served <= (weight - 1) * served
}

proof fn product_grows(a: Int, b: Int, more_a: Int, more_b: Int) {
  require 0 <= a <= more_a, 0 <= b <= more_b
  claim a * b <= more_a * more_b
}

// Both are rounded down, so each limit on a product is a limit on the weight itself.
proof fn spill_has_two_limits(config: Config, uncapped: Weights, excess: Int, intake: Int) {
  spec demand = config.demand_in_hundredths()
  spec unmet = max(demand - uncapped.side_capacity(config, :local), 0)
  spec offered = min(uncapped.side_capacity(config, :remote), demand)

  require excess * demand <= config.total * unmet < (excess + 1) * demand
  require intake * demand <= config.total * offered < (intake + 1) * demand

  claim every more: Int {
    can_spill(config, uncapped, more)
      == (uncapped.remote_weight(config) + more <= excess
        and uncapped.side_weight(config, :remote) + more <= intake)
  }
}
