// Keeps the servers in service to their caps, as far as others can take the surplus.
import decimal
import ./config { Config }
import ./weights { Percent, Weights }
import ./zones { Weight }

// A server's part in one side of the pool, which is the local zone or all of the others. Its `size`
// is its ready capacity, and its `weight` is what it would have if there were no caps.
data Seat { size: Size = 0, readiness: Percent = 0, weight: Weight = 0, cap: Weight = no_cap }

// No share can be above this.
const no_cap = 1_000_000_000

// Returns the weights to publish in place of `uncapped`, which were worked out from readiness.
pub fn apply(config: Config, take uncapped: Weights) -> Weights {
  if config.servers.all((_, server) => server.max_weight is none) { return uncapped }
  local = seats_of(config, uncapped, is_local: true)
  remote = seats_of(config, uncapped, is_local: false)
  if not has_surplus(local) and not has_surplus(remote) { return uncapped }

  (at_home, away) = settle(local, remote, config.total, spill_room(config, uncapped, local, remote))
  entries = config.servers.keys().map(name => uncapped.of(name))
  capped = List.filled_by(entries.size, i => {
    if config.servers.value_at(i).drain { Int(entries[i].weight) } else { at_home[i] + away[i] }
  })

  weights.by_name(config, capped, entries.map(entry => entry.readiness))
}

// Returns a seat for each of the config's servers. It's empty unless the server serves on this
// side.
fn seats_of(config: Config, uncapped: Weights, is_local: Bool) -> List<Seat> {
  config.servers.entry_list().map(entry => {
    server = entry.value
    if server.drain or (server.zone == config.local_zone) != is_local { return Seat {} }
    found = uncapped.of(entry.key)
    Seat {
      size: server.capacity * found.readiness,
      readiness: found.readiness,
      weight: found.weight,
      cap: server.max_weight else no_cap,
    }
  })
}

fn add_weights(seats: [Seat]) -> Int { seats.sum(seat => Int(seat.weight)) }
fn add_sizes(seats: [Seat]) -> Int { seats.sum(seat => Int(seat.size)) }

fn has_surplus(seats: [Seat]) -> Bool {
  amount = add_weights(seats)
  whole = add_sizes(seats)
  seats.any(seat => is_above(seat.cap, amount, seat.size, whole))
}

// Whether `size / whole` of the amount is above the limit, before rounding.
fn is_above(limit: Int, amount: Int, size: Int, whole: Int) -> Bool {
  i128(amount) * size > i128(limit) * whole
}

// Returns how much more weight may leave the local zone, to other zones that are ready for it.
// There's only any while a draining local server keeps part of the excess at home.
fn spill_room(config: Config, uncapped: Weights, local: [Seat], remote: [Seat]) -> Weight {
  demand = 100 * config.demand
  excess = zones.excess(config.total, demand, add_sizes(local))
  ready_for = config.total.mul_div(min(add_sizes(remote), demand), demand, :floor)
    else panic("a part of the total fits")
  max(min(excess - uncapped.add_remote_weights(config), ready_for - add_weights(remote)), 0)
}

// Returns the weights of both sides. Up to `room` of what the local one can't take is offered to
// the other.
fn settle(local: [Seat], remote: [Seat], total: Weight, room: Weight) -> (List<Int>, List<Int>) {
  local_amount = add_weights(local)
  remote_amount = add_weights(remote)
  at_home = fit(local, local_amount, total)
  away = fit(remote, remote_amount + min(local_amount - at_home.sum(), room), total)
  spilled = max(away.sum() - remote_amount, 0)
  (
    give_back(local, at_home, local_amount - spilled),
    give_back(remote, away, remote_amount + spilled),
  )
}

// Shares out as much of the amount as a side can take.
fn fit(seats: [Seat], amount: Weight, total: Weight) -> List<Int> {
  sizes = seats.map(seat => Int(seat.size))
  filled = fill(amount, sizes, seats.map(seat => Int(seat.cap)))

  // A ramp is only gradual beside a server that's readier. If those are all held, one that has just
  // recovered would get the whole surplus at once.
  readiest = seats.map(seat => seat.readiness).max() else panic("a config has a server")
  sets_pace = any i in 0..seats.size { seats[i].readiness == readiest and not filled.is_held[i] }
  if sets_pace { return filled.weights }
  fill(amount, sizes, seats.map(seat => seat.ramp_limit(total, readiest))).weights
}

fn Seat.ramp_limit(self, total: Weight, readiest: Percent) -> Int {
  min(Int(@cap), max(Int(@weight), total * @readiness / readiest))
}

data Filled { weights: List<Int>, is_held: List<Bool> }

// Shares the amount out by size. Whoever would be above their limit is held to it, and the others
// share what's left. If all are held, the weights fall short of the amount.
fn fill(amount: Weight, sizes: [Int], limits: [Int]) -> Filled {
  var left = Int(amount), whole = sizes.sum(), free = copy sizes, held = List.filled(sizes.size, 0)
  loop {
    // Holding one only raises the others' shares, so the order doesn't matter.
    whole_before = whole
    for i, limit in limits {
      if is_above(limit, left, free[i], whole) {
        held[i] = limit
        left -= limit
        whole -= free[i]
        free[i] = 0
      }
    }

    if whole == whole_before { break }
  }

  is_held = List.filled_by(sizes.size, i => free[i] < sizes[i])
  if whole == 0 { return Filled { weights: held, is_held } }
  shares = decimal.split_by_weights(left, free) else panic("someone isn't held")
  Filled { weights: List.filled_by(sizes.size, i => held[i] + shares[i]), is_held }
}

// Makes a side's weights up to the amount. What nobody could take stays with those it came from.
fn give_back(seats: [Seat], take fitted: List<Int>, amount: Int) -> List<Int> {
  untaken = amount - fitted.sum()
  if untaken == 0 { return fitted }
  losses = List.filled_by(seats.size, i => max(seats[i].weight - fitted[i], 0))
  refunds = decimal.split_by_weights(untaken, losses) else panic("someone lost what's untaken")
  List.filled_by(seats.size, i => fitted[i] + refunds[i])
}
