// Keeps the servers in service to their caps, as far as others can take the surplus.
part rules/caps, lemmas/caps

import ./config { Config, Server }
import ./rules/rounding { is_no_heavier }
import ./sides { Side, serves, side_of }
import ./surplus { Seat }
import ./traffic { Traffic }
import ./weights { Weight, Weights }
import ./zones

// Returns the weights to publish in place of `uncapped`, which were worked out from readiness.
pub fn apply(config: Config, take uncapped: Weights) -> Weights {
  proved require uncapped.servers.keys() == config.servers.keys(), uncapped.suits(config)
  proved require uncapped.follow_readiness(config), uncapped.overload_evenly(config)

  claim result.suits(config)
  claim result.side_can_carry(config, :local) and result.side_can_carry(config, :remote)
  claim result.overload_evenly(config)
  claim are_applied(config, old uncapped, result)

  proof fair_weights_need_no_change(config, uncapped)
  if config.servers.all((_, server) => server.max_weight is none) { return uncapped }
  local = seats_of(config, uncapped, :local)
  remote = seats_of(config, uncapped, :remote)
  if not surplus.has_surplus(local) and not surplus.has_surplus(remote) { return uncapped }

  room = spill_room(config, uncapped, local, remote)
  (at_home, away) = surplus.settle(local, remote, Traffic.of(config), room)
  var next = uncapped
  set_weights(edit next, local, at_home)
  spec halfway = next
  set_weights(edit next, remote, away)

  proof both_sides_are_written(config, old uncapped, halfway, next, local, remote, at_home, away)
  proof settled_sides_keep_the_rules(config, old uncapped, next, local, remote, at_home, away, room)
  next
}

// Returns a seat for each server that's in service on this side.
fn seats_of(config: Config, uncapped: Weights, side: Side) -> List<Seat> {
  proved require uncapped.follow_readiness(config)

  claim are_seats_of(config, uncapped, side, result) and surplus.are_sound(result)
  claim surplus.amount_of(result) == uncapped.side_weight(config, side)
  claim surplus.size_of(result) == uncapped.side_capacity(config, side)
  claim surplus.is_exceeded(result) == is_exceeded(config, uncapped, side)

  var seats = List<Seat>()
  for place in 0..config.servers.size {
    // The seats so far are those of the servers that come before this one.
    invariant are_seats_up_to(config, uncapped, side, seats, place)

    server = config.servers.value_at(place)
    if server.drain or Side.of(config, server) != side { continue }
    entry = uncapped.of(config.servers.key_at(place))
    seats.push(Seat {
      place,
      size: server.capacity * entry.readiness,
      readiness: entry.readiness,
      weight: entry.weight,
      cap: server.max_weight else config.total,  // No share is above the total.
    })
  }

  proof seats_stand_for_their_side(config, uncapped, side, seats)
  seats
}

// Gives each seat's server its new weight.
fn set_weights(edit next: Weights, seats: [Seat], given: [Int]) {
  proved require given.size == seats.size, are_in_order(seats, next.servers.size)

  claim are_written(old next, next, seats, given)

  for i, seat in seats { next.servers.value_at(seat.place).weight = given[i] }
}

// Returns how much more weight may leave the local zone, to other zones that are ready for it.
// There's only any while a draining local server keeps part of the excess at home.
fn spill_room(config: Config, uncapped: Weights, local: [Seat], remote: [Seat]) -> Weight {
  proved require surplus.size_of(local) == uncapped.side_capacity(config, :local)
  proved require surplus.size_of(remote) == uncapped.side_capacity(config, :remote)
  proved require surplus.amount_of(remote) == uncapped.side_weight(config, :remote)

  claim result == 0 or can_spill(config, uncapped, result)
  claim not can_spill(config, uncapped, result + 1)

  traffic = Traffic.of(config)
  excess = zones.excess(traffic, surplus.sum_sizes(local))
  intake = zones.intake(traffic, surplus.sum_sizes(remote))
  proof spill_has_two_limits(config, uncapped, excess, intake)
  max(min(excess - uncapped.sum_remote_weights(config), intake - surplus.sum_weights(remote)), 0)
}
