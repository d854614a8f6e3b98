// Keeps the servers in service to their caps, as far as others can take the surplus.
import ./config { Config, Server }
import ./rules/rounding { is_no_heavier }
import ./sides { Side, serves, side_of }
import ./surplus { Seat }
import ./traffic { Traffic }
import ./weights { Weight, Weights }
import ./zones

// What the caps may make of weights that were worked out without them.
pub spec fn follow(config: Config, uncapped: Weights, next: Weights) -> Bool {
  change_only_shares(config, uncapped, next)
    and are_kept(config, uncapped, next)
    and share_fairly(config, next)
    and rush_nobody(config, uncapped, next)
    and (any_is_exceeded(config, uncapped) or identical(next, uncapped))
}

spec fn cap_of(config: Config, server: Server) -> Int { server.max_weight else config.total }

// Some server in service has a share above its cap, before rounding.
spec fn any_is_exceeded(config: Config, uncapped: Weights) -> Bool {
  is_exceeded_on(config, uncapped, :local) or is_exceeded_on(config, uncapped, :remote)
}

spec fn is_exceeded_on(config: Config, uncapped: Weights, side: Side) -> Bool {
  any name, server in config.servers {
    serves(config, server, side)
      and uncapped.side_weight(config, side) * uncapped.ready_capacity(name, server)
        > cap_of(config, server) * uncapped.side_capacity(config, side)
  }
}

// Caps leave readiness and drains alone, give nothing to a server that isn't ready, and push none
// above its own cap. No weight comes back to the local zone.
spec fn change_only_shares(config: Config, uncapped: Weights, next: Weights) -> Bool {
  next.side_weight(config, :remote) >= uncapped.side_weight(config, :remote)
    and every name, server in config.servers {
      was = uncapped.of(name)
      next.of(name).readiness == was.readiness
        and next.of(name).weight <= max(cap_of(config, server), Int(was.weight))
        and if server.drain or was.readiness == 0 { next.of(name).weight == was.weight }
    }
}

// What a server would have without caps, or what it's ready for if that's more.
spec fn allowance(config: Config, uncapped: Weights, name: Str, server: Server) -> Int {
  ready_for = config.total * uncapped.ready_capacity(name, server) / config.demand_in_hundredths()
  max(Int(uncapped.of(name).weight), ready_for)
}

// Each server of a side has its cap, or its allowance.
spec fn is_side_full(config: Config, uncapped: Weights, next: Weights, side: Side) -> Bool {
  every name, server in config.servers {
    if serves(config, server, side) {
      next.of(name).weight >= min(cap_of(config, server), allowance(config, uncapped, name, server))
    }
  }
}

// With `more` weight, the other zones would have no more than the excess, or than they're ready
// for.
spec fn can_spill(config: Config, from: Weights, more: Int) -> Bool {
  demand = config.demand_in_hundredths()
  (from.remote_weight(config) + more) * demand
      <= config.total * max(demand - from.side_capacity(config, :local), 0)
    and (from.side_weight(config, :remote) + more) * demand
      <= config.total * min(from.side_capacity(config, :remote), demand)
}

// A server in service is only above its cap if nobody can take the surplus.
spec fn are_kept(config: Config, uncapped: Weights, next: Weights) -> Bool {
  every name, server in config.servers {
    if not server.drain and next.of(name).weight > cap_of(config, server) {
      is_side_full(config, uncapped, next, side_of(config, server))
        and if side_of(config, server) == :local {
          not can_spill(config, next, 1) or is_side_full(config, uncapped, next, :remote)
        }
    }
  }
}

// Nobody on this server's side is loaded more heavily than it is.
spec fn leads(config: Config, next: Weights, leader_name: Str, leader: Server) -> Bool {
  every name, server in config.servers {
    if serves(config, server, side_of(config, leader)) {
      is_no_heavier(
        next.of(name).weight,
        next.ready_capacity(name, server),
        next.of(leader_name).weight,
        next.ready_capacity(leader_name, leader),
      )
    }
  }
}

// The harm of an uneven surplus is one server flooded while another has room. So any that's ready
// and below its cap has its whole part.
spec fn share_fairly(config: Config, next: Weights) -> Bool {
  every name, server in config.servers {
    if not server.drain
        and next.of(name).readiness > 0
        and next.of(name).weight < cap_of(config, server) {
      leads(config, next, name, server)
    }
  }
}

// The harm of a surplus is a flood for a server that has just recovered. Nobody is lifted above
// both its allowance and the load of one of the readiest on its side.
spec fn rush_nobody(config: Config, uncapped: Weights, next: Weights) -> Bool {
  is_eased(config, uncapped, next, :local) and is_eased(config, uncapped, next, :remote)
}

spec fn is_eased(config: Config, uncapped: Weights, next: Weights, side: Side) -> Bool {
  (every name, server in config.servers {
    if serves(config, server, side) {
      next.of(name).weight <= allowance(config, uncapped, name, server)
    }
  })
    or any name, server in config.servers {
      serves(config, server, side) and sets_pace(config, uncapped, next, name, server)
    }
}

spec fn sets_pace(
  config: Config,
  uncapped: Weights,
  next: Weights,
  pacer_name: Str,
  pacer: Server,
) -> Bool {
  every name, server in config.servers {
    if serves(config, server, side_of(config, pacer)) {
      entry = next.of(name)
      entry.readiness <= next.of(pacer_name).readiness
        and (entry.weight <= allowance(config, uncapped, name, server)
          or is_no_heavier(
            entry.weight,
            next.ready_capacity(name, server),
            next.of(pacer_name).weight,
            next.ready_capacity(pacer_name, pacer),
          ))
    }
  }
}

// Returns the weights to publish in place of `uncapped`, which were worked out from readiness.
pub fn apply(config: Config, take uncapped: Weights) -> Weights {
  proved require uncapped.servers.keys() == config.servers.keys(), uncapped.suits(config)
  proved require uncapped.follow_readiness(config), uncapped.overload_evenly(config)

  claim result.suits(config)
  claim result.side_can_carry(config, :local) and result.side_can_carry(config, :remote)
  claim result.overload_evenly(config)
  claim follow(config, old uncapped, result)

  proof fair_weights_need_no_change(config, uncapped)
  if config.servers.all((_, server) => server.max_weight is none) { return uncapped }
  local = seats_of(config, uncapped, :local)
  remote = seats_of(config, uncapped, :remote)
  proof surplus_exceeds_a_cap(config, uncapped, :local, local)
  proof surplus_exceeds_a_cap(config, uncapped, :remote, remote)
  if not surplus.has_surplus(local) and not surplus.has_surplus(remote) { return uncapped }

  room = spill_room(config, uncapped, local, remote)
  proof weights.sides_add_up(config, uncapped)
  (at_home, away) = surplus.settle(local, remote, Traffic.of(config), room)
  entries = config.servers.keys().map(name => uncapped.of(name))
  capped = List.filled_by(entries.size, i => {
    if config.servers.value_at(i).drain { Int(entries[i].weight) } else { at_home[i] + away[i] }
  })

  next = weights.by_name(config, capped, entries.map(entry => entry.readiness))
  prove every i, entry in config.servers.entry_list() {
    next.of(entry.key).weight == capped[i]
      and next.of(entry.key).readiness == uncapped.of(entry.key).readiness
  }

  proof side_is_settled(config, uncapped, next, :local, local, at_home)
  proof side_is_settled(config, uncapped, next, :remote, remote, away)
  proof zones_keep_their_rules(config, uncapped, next, room)
  prove surplus.is_within_caps(local, at_home)
    or not can_spill(config, next, 1)
    or is_side_full(config, uncapped, next, :remote)
  prove change_only_shares(config, uncapped, next)
  prove are_kept(config, uncapped, next)
  prove share_fairly(config, next)
  next
}

spec fn are_seats_of(config: Config, uncapped: Weights, side: Side, seats: [Seat]) -> Bool {
  seats.size == config.servers.size and every i, entry in config.servers.entry_list() {
    if serves(config, entry.value, side) {
      seats[i].size == uncapped.ready_capacity(entry.key, entry.value)
        and seats[i].readiness == uncapped.of(entry.key).readiness
        and seats[i].weight == uncapped.of(entry.key).weight
        and seats[i].cap == cap_of(config, entry.value)
    } else {
      seats[i] == Seat {}
    }
  }
}

// Returns a seat for each of the config's servers. It's empty unless the server serves on this
// side.
fn seats_of(config: Config, uncapped: Weights, side: Side) -> List<Seat> {
  proved require uncapped.follow_readiness(config)

  claim are_seats_of(config, uncapped, side, result) and surplus.are_sound(result)
  claim surplus.amount_of(result) == uncapped.side_weight(config, side)
  claim surplus.size_of(result) == uncapped.side_capacity(config, side)

  seats = config.servers.entry_list().map(entry => {
    server = entry.value
    if server.drain or Side.of(config, server) != side { return Seat {} }
    found = uncapped.of(entry.key)
    Seat {
      size: server.capacity * found.readiness,
      readiness: found.readiness,
      weight: found.weight,
      cap: server.max_weight else config.total,  // No share is above the total.
    }
  })

  proof surplus.fair_seats_are_level(
    seats,
    uncapped.side_weight(config, side),
    uncapped.side_capacity(config, side),
  )
  seats
}

// Returns how much more weight may leave the local zone, to other zones that are ready for it.
// There's only any while a draining local server keeps part of the excess at home.
fn spill_room(config: Config, uncapped: Weights, local: [Seat], remote: [Seat]) -> Weight {
  proved require surplus.size_of(local) == uncapped.side_capacity(config, :local)
  proved require surplus.size_of(remote) == uncapped.side_capacity(config, :remote)
  proved require surplus.amount_of(remote) == uncapped.side_weight(config, :remote)

  claim result == 0 or can_spill(config, uncapped, result)
  claim not can_spill(config, uncapped, result + 1)

  traffic = Traffic.of(config)
  demand = traffic.demand
  excess = zones.excess(traffic, surplus.sum_sizes(local))
  ready_for = config.total.mul_div(min(surplus.sum_sizes(remote), demand), demand, :floor)
    else panic("a part of the total fits")

  // Both are rounded down, so each limit on a product is a limit on the weight itself.
  spec unmet = max(demand - uncapped.side_capacity(config, :local), 0)
  spec offered = min(uncapped.side_capacity(config, :remote), demand)
  proof is_rounded_down(excess, demand, config.total * unmet)
  proof is_rounded_down(ready_for, demand, config.total * offered)
  max(min(excess - uncapped.sum_remote_weights(config), ready_for - surplus.sum_weights(remote)), 0)
}

// `seats` and `given` are one side of the pool, before and after the caps.
spec fn is_side(
  config: Config,
  uncapped: Weights,
  next: Weights,
  side: Side,
  seats: [Seat],
  given: [Int],
) -> Bool {
  are_seats_of(config, uncapped, side, seats)
    and given.size == seats.size
    and every i, entry in config.servers.entry_list() {
      next.of(entry.key).readiness == uncapped.of(entry.key).readiness
        and given[i]
          == if serves(config, entry.value, side) { Int(next.of(entry.key).weight) } else { 0 }
    }
}

// What's settled for a side's seats holds of its servers.
proof fn side_is_settled(
  config: Config,
  uncapped: Weights,
  next: Weights,
  side: Side,
  seats: [Seat],
  given: [Int],
) {
  require is_side(config, uncapped, next, side, seats, given),
    surplus.is_settled(seats, given, Traffic.of(config))

  claim next.side_weight(config, side) == given.sum()
  claim next.side_capacity(config, side) == uncapped.side_capacity(config, side)
  claim if surplus.is_full(seats, given, Traffic.of(config)) {
    is_side_full(config, uncapped, next, side)
  }

  claim is_eased(config, uncapped, next, side)
  claim every name, server in config.servers {
    if serves(config, server, side) {
      weight = next.of(name).weight
      weight <= max(cap_of(config, server), Int(uncapped.of(name).weight))
        and (if uncapped.of(name).readiness == 0 { weight == 0 })
        and (if surplus.is_within_caps(seats, given) { weight <= cap_of(config, server) })
    }
  }

  claim every name, server in config.servers {
    if serves(config, server, side)
        and next.of(name).readiness > 0
        and next.of(name).weight < cap_of(config, server) {
      leads(config, next, name, server)
    }
  }
}

proof fn fair_weights_need_no_change(config: Config, uncapped: Weights) {
  require uncapped.servers.keys() == config.servers.keys(), uncapped.suits(config)
  require uncapped.follow_readiness(config)

  claim any_is_exceeded(config, uncapped) or follow(config, uncapped, uncapped)
  claim if every _, server in config.servers { server.max_weight is none } {
    not any_is_exceeded(config, uncapped)
  }

  weights.sides_add_up(config, uncapped)
  prove every name, server in config.servers {
    server.drain
      or uncapped.ready_capacity(name, server)
        <= uncapped.side_capacity(config, side_of(config, server))
  }

  prove every name, server in config.servers {
    side = side_of(config, server)
    server.drain
      or uncapped.side_weight(config, side) * uncapped.ready_capacity(name, server)
        <= config.total * uncapped.side_capacity(config, side)
  } by {
    if not server.drain {
      side = side_of(config, server)
      product_grows(
        uncapped.side_weight(config, side),
        uncapped.ready_capacity(name, server),
        config.total,
        uncapped.side_capacity(config, side),
      )
    }
  }

  prove share_fairly(config, uncapped)
  prove rush_nobody(config, uncapped, uncapped)
  prove any_is_exceeded(config, uncapped) or every name, server in config.servers {
    server.drain or uncapped.of(name).weight <= cap_of(config, server)
  }
}

// Moving weight out of the local zone breaks no rule on zones, so long as there's room for it.
proof fn zones_keep_their_rules(config: Config, uncapped: Weights, next: Weights, room: Int) {
  require uncapped.servers.keys() == config.servers.keys(),
    next.servers.keys() == config.servers.keys()
  require uncapped.suits(config), uncapped.overload_evenly(config)
  require uncapped.side_can_carry(config, :local), uncapped.side_can_carry(config, :remote)
  require room == 0 or can_spill(config, uncapped, room)
  require every name, server in config.servers {
    if server.drain { next.of(name).weight == uncapped.of(name).weight }
  }

  require next.side_capacity(config, :local) == uncapped.side_capacity(config, :local)
  require next.side_capacity(config, :remote) == uncapped.side_capacity(config, :remote)
  require 0 <= next.side_gain(uncapped, config, :remote) <= room
  require next.side_gain(uncapped, config, :local) == -next.side_gain(uncapped, config, :remote)

  claim next.suits(config) and next.overload_evenly(config)
  claim next.side_can_carry(config, :local) and next.side_can_carry(config, :remote)
  claim next.remote_weight(config)
    == uncapped.remote_weight(config) + next.side_gain(uncapped, config, :remote)

  weights.sides_add_up(config, uncapped)
  weights.sides_add_up(config, next)
  prove next.draining_weight(config, :local) == uncapped.draining_weight(config, :local)
  prove next.draining_weight(config, :remote) == uncapped.draining_weight(config, :remote)
  prove next.side_capacity(config, :local) >= 0 and next.side_capacity(config, :remote) >= 0
  prove next.side_can_carry(config, :local) by {
    less_is_carried(
      next.side_weight(config, :local),
      uncapped.side_weight(config, :local),
      next.served(config),
    )
  }

  if next.side_gain(uncapped, config, :remote) > 0 {
    prove next.side_weight(config, :remote) * config.demand_in_hundredths()
      <= config.total * next.side_capacity(config, :remote)
    less_is_carried(
      next.side_weight(config, :local),
      uncapped.side_weight(config, :local),
      config.demand_in_hundredths(),
    )
    prove next.overload_evenly(config)
  }
}

proof fn less_is_carried(less: Int, weight: Int, served: Int) {
  require less <= weight, served >= 0
  claim (less - 1) * served <= (weight - 1) * served
}

proof fn product_grows(a: Int, b: Int, more_a: Int, more_b: Int) {
  require 0 <= a <= more_a, 0 <= b <= more_b
  claim a * b <= more_a * more_b
}

proof fn surplus_exceeds_a_cap(config: Config, uncapped: Weights, side: Side, seats: [Seat]) {
  require are_seats_of(config, uncapped, side, seats)
  require surplus.amount_of(seats) == uncapped.side_weight(config, side)
  require surplus.size_of(seats) == uncapped.side_capacity(config, side)

  claim surplus.overflows(seats) == is_exceeded_on(config, uncapped, side)
}

proof fn is_rounded_down(quotient: Int, divisor: Int, whole: Int) {
  require divisor > 0, quotient * divisor <= whole < (quotient + 1) * divisor
  claim every n: Int { (n * divisor <= whole) == (n <= quotient) }
}
