// Keeps the servers in service to their caps, as far as others can take the surplus.
part rules/caps, lemmas/caps

import ./config { Config, Server }
import ./rules/rounding { is_no_heavier }
import ./sides { Side, serves, side_of }
import ./surplus { Seat }
import ./traffic { Traffic }
import ./weights { Weight, Weights }
import ./zones

// Returns the weights to publish in place of `uncapped`, which were worked out from readiness.
pub fn apply(config: Config, take uncapped: Weights) -> Weights {
  proved require uncapped.servers.keys() == config.servers.keys(), uncapped.suits(config)
  proved require uncapped.follow_readiness(config), uncapped.overload_evenly(config)

  claim result.suits(config)
  claim result.side_can_carry(config, :local) and result.side_can_carry(config, :remote)
  claim result.overload_evenly(config)
  claim are_applied(config, old uncapped, result)

  proof fair_weights_need_no_change(config, uncapped)
  if config.servers.all((_, server) => server.max_weight is none) { return uncapped }
  local = seats_of(config, uncapped, :local)
  remote = seats_of(config, uncapped, :remote)
  proof surplus_exceeds_a_cap(config, uncapped, :local, local)
  proof surplus_exceeds_a_cap(config, uncapped, :remote, remote)
  if not surplus.has_surplus(local) and not surplus.has_surplus(remote) { return uncapped }

  room = spill_room(config, uncapped, local, remote)
  proof weights.sides_add_up(config, uncapped)
  (at_home, away) = surplus.settle(local, remote, Traffic.of(config), room)
  entries = config.servers.keys().map(name => uncapped.of(name))
  capped = List.filled_by(entries.size, i => {
    if config.servers.value_at(i).drain { Int(entries[i].weight) } else { at_home[i] + away[i] }
  })

  next = weights.by_name(config, capped, entries.map(entry => entry.readiness))
  prove every i, entry in config.servers.entry_list() {
    next.of(entry.key).weight == capped[i]
      and next.of(entry.key).readiness == uncapped.of(entry.key).readiness
  }

  proof side_is_settled(config, uncapped, next, :local, local, at_home)
  proof side_is_settled(config, uncapped, next, :remote, remote, away)
  proof zones_keep_their_rules(config, uncapped, next, room)
  prove surplus.is_within_caps(local, at_home)
    or not can_spill(config, next, 1)
    or is_full(config, uncapped, next, :remote)
  prove change_only_shares(config, uncapped, next)
  prove are_kept(config, uncapped, next)
  prove share_fairly(config, next)
  next
}

// Returns a seat for each of the config's servers. It's empty unless the server serves on this
// side.
fn seats_of(config: Config, uncapped: Weights, side: Side) -> List<Seat> {
  proved require uncapped.follow_readiness(config)

  claim are_seats_of(config, uncapped, side, result) and surplus.are_sound(result)
  claim surplus.amount_of(result) == uncapped.side_weight(config, side)
  claim surplus.size_of(result) == uncapped.side_capacity(config, side)

  seats = config.servers.entry_list().map(entry => {
    server = entry.value
    if server.drain or Side.of(config, server) != side { return Seat {} }
    found = uncapped.of(entry.key)
    Seat {
      size: server.capacity * found.readiness,
      readiness: found.readiness,
      weight: found.weight,
      cap: server.max_weight else config.total,  // No share is above the total.
    }
  })

  proof surplus.fair_seats_are_level(
    seats,
    uncapped.side_weight(config, side),
    uncapped.side_capacity(config, side),
  )
  seats
}

spec fn are_seats_of(config: Config, uncapped: Weights, side: Side, seats: [Seat]) -> Bool {
  seats.size == config.servers.size and every i, entry in config.servers.entry_list() {
    if serves(config, entry.value, side) {
      seats[i].size == uncapped.ready_capacity(entry.key, entry.value)
        and seats[i].readiness == uncapped.of(entry.key).readiness
        and seats[i].weight == uncapped.of(entry.key).weight
        and seats[i].cap == cap_of(config, entry.value)
    } else {
      seats[i] == Seat {}
    }
  }
}

// Returns how much more weight may leave the local zone, to other zones that are ready for it.
// There's only any while a draining local server keeps part of the excess at home.
fn spill_room(config: Config, uncapped: Weights, local: [Seat], remote: [Seat]) -> Weight {
  proved require surplus.size_of(local) == uncapped.side_capacity(config, :local)
  proved require surplus.size_of(remote) == uncapped.side_capacity(config, :remote)
  proved require surplus.amount_of(remote) == uncapped.side_weight(config, :remote)

  claim result == 0 or can_spill(config, uncapped, result)
  claim not can_spill(config, uncapped, result + 1)

  traffic = Traffic.of(config)
  demand = traffic.demand
  excess = zones.excess(traffic, surplus.sum_sizes(local))
  ready_for = config.total.mul_div(min(surplus.sum_sizes(remote), demand), demand, :floor)
    else panic("a part of the total fits")

  // Both are rounded down, so each limit on a product is a limit on the weight itself.
  spec unmet = max(demand - uncapped.side_capacity(config, :local), 0)
  spec offered = min(uncapped.side_capacity(config, :remote), demand)
  proof is_rounded_down(excess, demand, config.total * unmet)
  proof is_rounded_down(ready_for, demand, config.total * offered)
  max(min(excess - uncapped.sum_remote_weights(config), ready_for - surplus.sum_weights(remote)), 0)
}
