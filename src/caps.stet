// Keeps the servers in service to their caps, as far as others can take the surplus.
import decimal
import ./config { Config, Server }
import ./weights { Percent, Weights }
import ./zones { Weight }

// A server's part in one side of the pool, which is the local zone or all of the others. Its `size`
// is its ready capacity, and its `weight` is what it would have if there were no caps.
data Seat { size: Size = 0, readiness: Percent = 0, weight: Weight = 0, cap: Weight = 0 }

// What the caps may make of weights that were worked out without them.
pub spec fn follow(config: Config, uncapped: Weights, next: Weights) -> Bool {
  change_only_shares(config, uncapped, next)
    and are_kept(config, next)
    and share_fairly(config, next)
    and rush_nobody(config, uncapped, next)
    and (any_is_exceeded(config, uncapped) or identical(next, uncapped))
}

spec fn cap_of(config: Config, server: Server) -> Int { server.max_weight else config.total }
spec fn is_home(config: Config, server: Server) -> Bool { server.zone == config.local_zone }

// Some server in service has a share above its cap, before rounding.
spec fn any_is_exceeded(config: Config, uncapped: Weights) -> Bool {
  is_exceeded_on(config, uncapped, true) or is_exceeded_on(config, uncapped, false)
}

spec fn is_exceeded_on(config: Config, uncapped: Weights, is_local: Bool) -> Bool {
  any name, server in config.servers {
    weights.serves(config, server, is_local)
      and uncapped.side_weight(config, is_local) * uncapped.ready_capacity(name, server)
        > cap_of(config, server) * uncapped.side_capacity(config, is_local)
  }
}

// Caps leave readiness and drains alone, give nothing to a server that isn't ready, and push none
// above its own cap. No weight comes back to the local zone.
spec fn change_only_shares(config: Config, uncapped: Weights, next: Weights) -> Bool {
  next.side_weight(config, false) >= uncapped.side_weight(config, false)
    and every name, server in config.servers {
      was = uncapped.of(name)
      next.of(name).readiness == was.readiness
        and next.of(name).weight <= max(cap_of(config, server), Int(was.weight))
        and if server.drain or was.readiness == 0 { next.of(name).weight == was.weight }
    }
}

// Each server of a side has its cap, or as large a percentage of the total as it's ready for.
spec fn is_side_full(config: Config, next: Weights, is_local: Bool) -> Bool {
  every name, server in config.servers {
    if weights.serves(config, server, is_local) {
      next.of(name).weight
        >= min(cap_of(config, server), ramped(config.total, next.of(name).readiness))
    }
  }
}

spec fn ramped(total: Int, readiness: Int) -> Int { total * readiness / 100 }

// With `more` weight, the other zones would have no more than the excess, or than they're ready
// for.
spec fn can_spill(config: Config, from: Weights, more: Int) -> Bool {
  demand = 100 * config.demand
  (from.remote_weight(config) + more) * demand
      <= config.total * max(demand - from.side_capacity(config, true), 0)
    and (from.side_weight(config, false) + more) * demand
      <= config.total * min(from.side_capacity(config, false), demand)
}

// A server in service is only above its cap if nobody can take the surplus.
spec fn are_kept(config: Config, next: Weights) -> Bool {
  every name, server in config.servers {
    if not server.drain and next.of(name).weight > cap_of(config, server) {
      is_side_full(config, next, is_home(config, server))
        and if is_home(config, server) {
          not can_spill(config, next, 1) or is_side_full(config, next, false)
        }
    }
  }
}

// One server has no more weight for its ready capacity than another, but for rounding.
spec fn is_no_heavier(weight: Int, size: Int, other_weight: Int, other_size: Int) -> Bool {
  weight == 0 or (weight - 1) * other_size < (other_weight + 1) * size
}

// Nobody on this server's side is loaded more heavily than it is.
spec fn leads(config: Config, next: Weights, leader_name: Str, leader: Server) -> Bool {
  every name, server in config.servers {
    if weights.serves(config, server, is_home(config, leader)) {
      is_no_heavier(
        next.of(name).weight,
        next.ready_capacity(name, server),
        next.of(leader_name).weight,
        next.ready_capacity(leader_name, leader),
      )
    }
  }
}

// A server that's fully ready and below its cap has its whole part of a surplus.
spec fn share_fairly(config: Config, next: Weights) -> Bool {
  every name, server in config.servers {
    if not server.drain
        and next.of(name).readiness == 100
        and next.of(name).weight < min(cap_of(config, server), Int(config.total)) {
      leads(config, next, name, server)
    }
  }
}

// The harm of a surplus is a flood for a server that has just recovered. On a side with a fully
// ready server, either one of those is loaded the most heavily, or the caps lift nobody above its
// readiness as a percentage of the total.
spec fn rush_nobody(config: Config, uncapped: Weights, next: Weights) -> Bool {
  is_eased(config, uncapped, next, true) and is_eased(config, uncapped, next, false)
}

spec fn is_eased(config: Config, uncapped: Weights, next: Weights, is_local: Bool) -> Bool {
  (every name, server in config.servers {
    if weights.serves(config, server, is_local) { next.of(name).readiness < 100 }
  })
    or (any name, server in config.servers {
      weights.serves(config, server, is_local)
        and next.of(name).readiness == 100
        and leads(config, next, name, server)
    })
    or every name, server in config.servers {
      if weights.serves(config, server, is_local) {
        next.of(name).weight
          <= max(Int(uncapped.of(name).weight), ramped(config.total, next.of(name).readiness))
      }
    }
}

// Returns the weights to publish in place of `uncapped`, which were worked out from readiness.
pub fn apply(config: Config, take uncapped: Weights) -> Weights {
  proved require uncapped.servers.keys() == config.servers.keys(), uncapped.suits(config)
  proved require uncapped.follow_readiness(config), uncapped.overload_evenly(config)

  claim result.suits(config)
  claim result.side_can_carry(config, true) and result.side_can_carry(config, false)
  claim result.overload_evenly(config)
  claim follow(config, old uncapped, result)

  proof fair_weights_need_no_change(config, uncapped)
  if config.servers.all((_, server) => server.max_weight is none) { return uncapped }
  local = seats_of(config, uncapped, is_local: true)
  remote = seats_of(config, uncapped, is_local: false)
  proof surplus_exceeds_a_cap(config, uncapped, true, local)
  proof surplus_exceeds_a_cap(config, uncapped, false, remote)
  if not has_surplus(local) and not has_surplus(remote) { return uncapped }

  room = spill_room(config, uncapped, local, remote)
  proof weights.sides_add_up(config, uncapped)
  (at_home, away) = settle(local, remote, config.total, room)
  entries = config.servers.keys().map(name => uncapped.of(name))
  capped = List.filled_by(entries.size, i => {
    if config.servers.value_at(i).drain { Int(entries[i].weight) } else { at_home[i] + away[i] }
  })

  next = weights.by_name(config, capped, entries.map(entry => entry.readiness))
  prove every i, entry in config.servers.entry_list() {
    next.of(entry.key).weight == capped[i]
      and next.of(entry.key).readiness == uncapped.of(entry.key).readiness
  }

  proof side_is_settled(config, uncapped, next, true, local, at_home)
  proof side_is_settled(config, uncapped, next, false, remote, away)
  proof zones_keep_their_rules(config, uncapped, next, room)
  prove is_within_caps(local, at_home)
    or not can_spill(config, next, 1)
    or is_side_full(config, next, false)
  prove change_only_shares(config, uncapped, next)
  prove are_kept(config, next)
  prove share_fairly(config, next)
  next
}

spec fn amount_of(seats: [Seat]) -> Int { seats.sum(seat => seat.weight) }

spec fn size_of(seats: [Seat]) -> Int { seats.sum(seat => seat.size) }

spec fn overflows(seats: [Seat]) -> Bool {
  any seat in seats { amount_of(seats) * seat.size > seat.cap * size_of(seats) }
}

spec fn are_sound(seats: [Seat]) -> Bool {
  every seat in seats {
    (seat.size == 0) == (seat.readiness == 0) and (seat.size > 0 or seat.weight == 0)
  }
}

// The next few say of one side's list of weights what those above say of the whole pool.
spec fn is_within_caps(seats: [Seat], given: [Int]) -> Bool {
  given.size == seats.size and every i in 0..seats.size { given[i] <= seats[i].cap }
}

spec fn is_full(seats: [Seat], given: [Int], total: Int) -> Bool {
  given.size == seats.size and every i in 0..seats.size {
    given[i] >= min(Int(seats[i].cap), ramped(total, seats[i].readiness))
  }
}

spec fn seat_leads(seats: [Seat], given: [Int], leader: Int) -> Bool {
  given.size == seats.size and 0 <= leader < seats.size and every i in 0..seats.size {
    is_no_heavier(given[i], seats[i].size, given[leader], seats[leader].size)
  }
}

spec fn is_side_eased(seats: [Seat], given: [Int], total: Int) -> Bool {
  given.size == seats.size
    and ((every i in 0..seats.size { seats[i].readiness < 100 })
      or (any i in 0..seats.size { seats[i].readiness == 100 and seat_leads(seats, given, i) })
      or every i in 0..seats.size {
        given[i] <= max(Int(seats[i].weight), ramped(total, seats[i].readiness))
      })
}

spec fn is_settled(seats: [Seat], given: [Int], total: Int) -> Bool {
  is_side_eased(seats, given, total)
    and (is_within_caps(seats, given) or is_full(seats, given, total))
    and every i in 0..seats.size {
      0 <= given[i] <= max(seats[i].cap, seats[i].weight)
        and (seats[i].size > 0 or given[i] == 0)
        and if seats[i].readiness == 100 and given[i] < min(Int(seats[i].cap), total) {
          seat_leads(seats, given, i)
        }
    }
}

spec fn are_seats_of(config: Config, uncapped: Weights, is_local: Bool, seats: [Seat]) -> Bool {
  seats.size == config.servers.size and every i, entry in config.servers.entry_list() {
    if weights.serves(config, entry.value, is_local) {
      seats[i].size == uncapped.ready_capacity(entry.key, entry.value)
        and seats[i].readiness == uncapped.of(entry.key).readiness
        and seats[i].weight == uncapped.of(entry.key).weight
        and seats[i].cap == cap_of(config, entry.value)
    } else {
      seats[i] == Seat {}
    }
  }
}

// Returns a seat for each of the config's servers. It's empty unless the server serves on this
// side.
fn seats_of(config: Config, uncapped: Weights, is_local: Bool) -> List<Seat> {
  proved require uncapped.follow_readiness(config)

  claim are_seats_of(config, uncapped, is_local, result) and are_sound(result)
  claim amount_of(result) == uncapped.side_weight(config, is_local)
  claim size_of(result) == uncapped.side_capacity(config, is_local)

  config.servers.entry_list().map(entry => {
    server = entry.value
    if server.drain or (server.zone == config.local_zone) != is_local { return Seat {} }
    found = uncapped.of(entry.key)
    Seat {
      size: server.capacity * found.readiness,
      readiness: found.readiness,
      weight: found.weight,
      cap: server.max_weight else config.total,  // No share is above the total.
    }
  })
}

fn add_weights(seats: [Seat]) -> Int { seats.sum(seat => Int(seat.weight)) }
fn add_sizes(seats: [Seat]) -> Int { seats.sum(seat => Int(seat.size)) }

fn has_surplus(seats: [Seat]) -> Bool {
  claim result == overflows(seats)

  amount = add_weights(seats)
  whole = add_sizes(seats)
  seats.any(seat => is_above(seat.cap, amount, seat.size, whole))
}

// Whether `size / whole` of the amount is above the limit, before rounding.
fn is_above(limit: Int, amount: Int, size: Int, whole: Int) -> Bool {
  i128(amount) * size > i128(limit) * whole
}

// Returns how much more weight may leave the local zone, to other zones that are ready for it.
// There's only any while a draining local server keeps part of the excess at home.
fn spill_room(config: Config, uncapped: Weights, local: [Seat], remote: [Seat]) -> Weight {
  proved require size_of(local) == uncapped.side_capacity(config, true)
  proved require size_of(remote) == uncapped.side_capacity(config, false)
  proved require amount_of(remote) == uncapped.side_weight(config, false)

  claim result == 0 or can_spill(config, uncapped, result)
  claim not can_spill(config, uncapped, result + 1)

  demand = 100 * config.demand
  excess = zones.excess(config.total, demand, add_sizes(local))
  ready_for = config.total.mul_div(min(add_sizes(remote), demand), demand, :floor)
    else panic("a part of the total fits")
  max(min(excess - uncapped.add_remote_weights(config), ready_for - add_weights(remote)), 0)
}

// Returns the weights of both sides. Up to `room` of what the local one can't take is offered to
// the other.
fn settle(local: [Seat], remote: [Seat], total: Weight, room: Weight) -> (List<Int>, List<Int>) {
  proved require are_sound(local), are_sound(remote), amount_of(local) + amount_of(remote) <= total

  claim is_settled(local, result.0, total) and is_settled(remote, result.1, total)
  claim result.0.sum() + result.1.sum() == amount_of(local) + amount_of(remote)
  claim amount_of(remote) <= result.1.sum() <= amount_of(remote) + room
  claim is_within_caps(local, result.0)
    or result.1.sum() == amount_of(remote) + room
    or is_full(remote, result.1, total)

  local_amount = add_weights(local)
  remote_amount = add_weights(remote)
  at_home = fit(local, local_amount, total)
  away = fit(remote, remote_amount + min(local_amount - at_home.sum(), room), total)
  spilled = max(away.sum() - remote_amount, 0)
  (
    give_back(local, at_home, local_amount - spilled),
    give_back(remote, away, remote_amount + spilled),
  )
}

// Everyone has all that they may take, and no more.
spec fn is_stuck(seats: [Seat], given: [Int], total: Int) -> Bool {
  is_full(seats, given, total)
    and ((every i in 0..seats.size { seats[i].readiness < 100 }) or every i in 0..seats.size {
      given[i] <= max(Int(seats[i].weight), ramped(total, seats[i].readiness))
    })
}

// Shares out as much of the amount as a side can take.
fn fit(seats: [Seat], amount: Weight, total: Weight) -> List<Int> {
  proved require are_sound(seats), amount <= total

  claim is_settled(seats, result, total) and is_within_caps(seats, result)
  claim result.sum() == amount or (result.sum() < amount and is_stuck(seats, result, total))

  sizes = seats.map(seat => Int(seat.size))
  filled = fill(amount, sizes, seats.map(seat => Int(seat.cap)))

  // A ramp is only gradual beside a server that's readier. If those are all held, one that has just
  // recovered would get the whole surplus at once.
  readiest = seats.map(seat => seat.readiness).max() else panic("a config has a server")
  sets_pace = any i in 0..seats.size { seats[i].readiness == readiest and not filled.is_held[i] }
  if sets_pace { return filled.weights }
  fill(amount, sizes, seats.map(seat => seat.ramp_limit(total, readiest))).weights
}

fn Seat.ramp_limit(self, total: Weight, readiest: Percent) -> Int {
  min(Int(@cap), max(Int(@weight), total * @readiness / readiest))
}

data Filled { weights: List<Int>, is_held: List<Bool> }

// Shares the amount out by size. Whoever would be above their limit is held to it, and the others
// share what's left. If all are held, the weights fall short of the amount.
fn fill(amount: Weight, sizes: [Int], limits: [Int]) -> Filled {
  proved require limits.size == sizes.size,
    every i in 0..sizes.size { sizes[i] >= 0 and limits[i] >= 0 }

  claim result.weights.size == sizes.size and result.is_held.size == sizes.size
  claim result.weights.sum() <= amount
  claim result.weights.sum() == amount
    or every i in 0..sizes.size { sizes[i] == 0 or result.is_held[i] }
  claim every i in 0..sizes.size {
    0 <= result.weights[i] <= limits[i]
      and (sizes[i] > 0 or result.weights[i] == 0)
      and if result.is_held[i] { sizes[i] > 0 and result.weights[i] == limits[i] }
  }

  claim every i in 0..sizes.size {
    every j in 0..sizes.size {
      if sizes[j] > 0 and not result.is_held[j] {
        is_no_heavier(result.weights[i], sizes[i], result.weights[j], sizes[j])
      }
    }
  }

  var left = Int(amount), whole = sizes.sum(), free = copy sizes, held = List.filled(sizes.size, 0)
  loop {
    // Holding one only raises the others' shares, so the order doesn't matter.
    whole_before = whole
    for i, limit in limits {
      invariant is_filling(amount, sizes, limits, left, whole, free, held)
      invariant whole <= whole_before
      invariant whole < whole_before or every j in 0..i { left * free[j] <= limits[j] * whole }

      if is_above(limit, left, free[i], whole) {
        held[i] = limit
        left -= limit
        whole -= free[i]
        free[i] = 0
      }
    }

    if whole == whole_before { break }
  }

  is_held = List.filled_by(sizes.size, i => free[i] < sizes[i])
  if whole == 0 { return Filled { weights: held, is_held } }
  shares = decimal.split_by_weights(left, free) else panic("someone isn't held")
  prove every i in 0..sizes.size {
    every j in 0..sizes.size {
      if free[j] > 0 {
        is_no_heavier(held[i] + shares[i], sizes[i], shares[j], sizes[j])
      }
    }
  } by {
    if free[j] > 0 and sizes[i] > 0 {
      compare_shares(left, whole, held[i] + shares[i], sizes[i], shares[j], sizes[j])
    }
  }

  Filled { weights: List.filled_by(sizes.size, i => held[i] + shares[i]), is_held }
}

// Each server is still free, or is held to a limit that's below its share of what's left.
spec fn is_filling(
  amount: Int,
  sizes: [Int],
  limits: [Int],
  left: Int,
  whole: Int,
  free: [Int],
  held: [Int],
) -> Bool {
  limits.size == sizes.size
    and free.size == sizes.size
    and held.size == sizes.size
    and left >= 0
    and left + held.sum() == amount
    and whole == free.sum()
    and every i in 0..sizes.size {
      (free[i] == sizes[i] and held[i] == 0)
        or (free[i] == 0
          and sizes[i] > 0
          and held[i] == limits[i]
          and limits[i] * whole <= left * sizes[i])
    }
}

// Makes a side's weights up to the amount. What nobody could take stays with those it came from.
fn give_back(seats: [Seat], take fitted: List<Int>, amount: Int) -> List<Int> {
  proved require fitted.size == seats.size
  proved require amount == fitted.sum() or fitted.sum() < amount <= amount_of(seats)

  claim result.size == seats.size and result.sum() == amount
  claim if amount == (old fitted).sum() { result == old fitted }
  claim every i in 0..seats.size {
    (old fitted)[i] <= result[i] <= max((old fitted)[i], Int(seats[i].weight))
  }

  untaken = amount - fitted.sum()
  if untaken == 0 { return fitted }
  losses = List.filled_by(seats.size, i => max(seats[i].weight - fitted[i], 0))
  refunds = decimal.split_by_weights(untaken, losses) else panic("someone lost what's untaken")
  prove untaken <= losses.sum()
  List.filled_by(seats.size, i => fitted[i] + refunds[i])
}

proof fn compare_shares(
  amount: Int,
  whole: Int,
  share: Int,
  size: Int,
  other_share: Int,
  other_size: Int,
) {
  require whole > 0, size > 0, other_size > 0
  require (share - 1) * whole < amount * size, amount * other_size < (other_share + 1) * whole
  claim is_no_heavier(share, size, other_share, other_size)
}

// `seats` and `given` are one side of the pool, before and after the caps.
spec fn is_side(
  config: Config,
  uncapped: Weights,
  next: Weights,
  is_local: Bool,
  seats: [Seat],
  given: [Int],
) -> Bool {
  are_seats_of(config, uncapped, is_local, seats)
    and given.size == seats.size
    and every i, entry in config.servers.entry_list() {
      next.of(entry.key).readiness == uncapped.of(entry.key).readiness
        and given[i]
          == if weights.serves(config, entry.value, is_local) {
            Int(next.of(entry.key).weight)
          } else {
            0
          }
    }
}

// What's settled for a side's seats holds of its servers.
proof fn side_is_settled(
  config: Config,
  uncapped: Weights,
  next: Weights,
  is_local: Bool,
  seats: [Seat],
  given: [Int],
) {
  require is_side(config, uncapped, next, is_local, seats, given),
    is_settled(seats, given, config.total)

  claim next.side_weight(config, is_local) == given.sum()
  claim next.side_capacity(config, is_local) == uncapped.side_capacity(config, is_local)
  claim if is_full(seats, given, config.total) { is_side_full(config, next, is_local) }
  claim is_eased(config, uncapped, next, is_local)
  claim every name, server in config.servers {
    if weights.serves(config, server, is_local) {
      weight = next.of(name).weight
      weight <= max(cap_of(config, server), Int(uncapped.of(name).weight))
        and (if uncapped.of(name).readiness == 0 { weight == 0 })
        and (if is_within_caps(seats, given) { weight <= cap_of(config, server) })
    }
  }

  claim every name, server in config.servers {
    if weights.serves(config, server, is_local)
        and next.of(name).readiness == 100
        and next.of(name).weight < min(cap_of(config, server), Int(config.total)) {
      leads(config, next, name, server)
    }
  }
}

proof fn fair_weights_need_no_change(config: Config, uncapped: Weights) {
  require uncapped.servers.keys() == config.servers.keys(), uncapped.suits(config)
  require uncapped.follow_readiness(config)

  claim any_is_exceeded(config, uncapped) or follow(config, uncapped, uncapped)
  claim if every _, server in config.servers { server.max_weight is none } {
    not any_is_exceeded(config, uncapped)
  }

  weights.sides_add_up(config, uncapped)
  prove every name, server in config.servers {
    server.drain
      or uncapped.ready_capacity(name, server)
        <= uncapped.side_capacity(config, is_home(config, server))
  }

  prove every name, server in config.servers {
    is_local = is_home(config, server)
    server.drain
      or uncapped.side_weight(config, is_local) * uncapped.ready_capacity(name, server)
        <= config.total * uncapped.side_capacity(config, is_local)
  } by {
    if not server.drain {
      is_local = is_home(config, server)
      product_grows(
        uncapped.side_weight(config, is_local),
        uncapped.ready_capacity(name, server),
        config.total,
        uncapped.side_capacity(config, is_local),
      )
    }
  }

  prove share_fairly(config, uncapped)
  prove rush_nobody(config, uncapped, uncapped)
  prove any_is_exceeded(config, uncapped) or every name, server in config.servers {
    server.drain or uncapped.of(name).weight <= cap_of(config, server)
  }
}

// Moving weight out of the local zone breaks no rule on zones, so long as there's room for it.
proof fn zones_keep_their_rules(config: Config, uncapped: Weights, next: Weights, room: Int) {
  require uncapped.servers.keys() == config.servers.keys(),
    next.servers.keys() == config.servers.keys()
  require uncapped.suits(config), uncapped.overload_evenly(config)
  require uncapped.side_can_carry(config, true), uncapped.side_can_carry(config, false)
  require room == 0 or can_spill(config, uncapped, room)
  require every name, server in config.servers {
    if server.drain { next.of(name).weight == uncapped.of(name).weight }
  }

  require next.side_capacity(config, true) == uncapped.side_capacity(config, true)
  require next.side_capacity(config, false) == uncapped.side_capacity(config, false)
  require 0 <= next.side_gain(uncapped, config, false) <= room
  require next.side_gain(uncapped, config, true) == -next.side_gain(uncapped, config, false)

  claim next.suits(config) and next.overload_evenly(config)
  claim next.side_can_carry(config, true) and next.side_can_carry(config, false)
  claim next.remote_weight(config)
    == uncapped.remote_weight(config) + next.side_gain(uncapped, config, false)

  weights.sides_add_up(config, uncapped)
  weights.sides_add_up(config, next)
  prove next.draining_weight(config, true) == uncapped.draining_weight(config, true)
  prove next.draining_weight(config, false) == uncapped.draining_weight(config, false)
  prove next.side_capacity(config, true) >= 0 and next.side_capacity(config, false) >= 0
  prove next.side_can_carry(config, true) by {
    less_is_carried(
      next.side_weight(config, true),
      uncapped.side_weight(config, true),
      next.served(config),
    )
  }

  if next.side_gain(uncapped, config, false) > 0 {
    prove next.side_weight(config, false) * (100 * config.demand)
      <= config.total * next.side_capacity(config, false)
    less_is_carried(
      next.side_weight(config, true),
      uncapped.side_weight(config, true),
      100 * config.demand,
    )
    prove next.overload_evenly(config)
  }
}

proof fn less_is_carried(less: Int, weight: Int, served: Int) {
  require less <= weight, served >= 0
  claim (less - 1) * served <= (weight - 1) * served
}

proof fn product_grows(a: Int, b: Int, more_a: Int, more_b: Int) {
  require 0 <= a <= more_a, 0 <= b <= more_b
  claim a * b <= more_a * more_b
}

proof fn surplus_exceeds_a_cap(config: Config, uncapped: Weights, is_local: Bool, seats: [Seat]) {
  require are_seats_of(config, uncapped, is_local, seats)
  require amount_of(seats) == uncapped.side_weight(config, is_local)
  require size_of(seats) == uncapped.side_capacity(config, is_local)

  claim overflows(seats) == is_exceeded_on(config, uncapped, is_local)
}
