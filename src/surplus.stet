// Moves what is above a cap to the servers that can take it, working on a list for each side.
part rules/surplus, lemmas/surplus

import decimal
import ./rules/rounding { is_fair, is_no_heavier }
import ./traffic { Traffic }
import ./weights { Percent, Weight }

// A server in service, as one of its side's.
pub data Seat {
  place: Size,  // its position in the config
  size: Size,   // its ready capacity
  readiness: Percent,
  weight: Weight,  // what it would have if there were no caps
  cap: Weight,
}

pub fn sum_weights(seats: [Seat]) -> Int { seats.sum(seat => Int(seat.weight)) }

pub fn sum_sizes(seats: [Seat]) -> Int { seats.sum(seat => Int(seat.size)) }

pub fn has_surplus(seats: [Seat]) -> Bool {
  claim result == is_exceeded(seats)

  amount = sum_weights(seats)
  whole = sum_sizes(seats)
  seats.any(seat => is_above(seat.cap, amount, seat.size, whole))
}

// Whether `size / whole` of the amount is above the limit, before rounding.
fn is_above(limit: Int, amount: Int, size: Int, whole: Int) -> Bool {
  i128(amount) * size > i128(limit) * whole
}

// Returns the weights of both sides. Up to `room` of what the local one can't take is offered to
// the other.
pub fn settle(
  local: [Seat],
  remote: [Seat],
  traffic: Traffic,
  room: Weight,
) -> (List<Int>, List<Int>) {
  proved require are_sound(local),
    are_sound(remote),
    amount_of(local) + amount_of(remote) <= traffic.total

  claim is_settled(local, result.0, traffic) and is_settled(remote, result.1, traffic)
  claim result.0.sum() + result.1.sum() == amount_of(local) + amount_of(remote)
  claim amount_of(remote) <= result.1.sum() <= amount_of(remote) + room
  claim is_within_caps(local, result.0)
    or result.1.sum() == amount_of(remote) + room
    or is_full(remote, result.1, traffic)

  local_amount = sum_weights(local)
  remote_amount = sum_weights(remote)
  at_home = offer_to_side(local, local_amount, traffic)
  away = offer_to_side(remote, remote_amount + min(local_amount - at_home.sum(), room), traffic)
  spilled = max(away.sum() - remote_amount, 0)
  (
    give_back(local, at_home, local_amount - spilled),
    give_back(remote, away, remote_amount + spilled),
  )
}

// Shares out as much of the amount as a side can take.
fn offer_to_side(seats: [Seat], amount: Weight, traffic: Traffic) -> List<Int> {
  proved require are_sound(seats)

  claim is_settled(seats, result, traffic) and is_within_caps(seats, result)
  claim result.sum() == amount or (result.sum() < amount and is_full(seats, result, traffic))

  if seats.is_empty() { return [] }
  at = find_pacer(seats)
  pacer = seats[at]
  limits = seats.map(seat => seat.limit(traffic, pacer))
  given = split_within_limits(amount, seats.map(seat => Int(seat.size)), limits)

  prove every j in 0..seats.size {
    every i in 0..seats.size {
      if seats[j].size > 0 and given[j] < seats[j].cap {
        is_no_heavier(given[i], seats[i].size, given[j], seats[j].size)
      }
    }
  } by {
    if seats[j].size > 0 and given[j] == limits[j] and given[j] < seats[j].cap {
      limits_are_level(traffic, pacer, seats[i], given[i], seats[j], given[j])
    }
  }

  prove pacer.size == 0 or sets_pace(seats, given, traffic, at) by {
    if pacer.size > 0 {
      prove every i in 0..seats.size { seats[i].is_within_limit(traffic, pacer, given[i]) }
    }
  }

  prove is_eased(seats, given, traffic)
  given
}

// Of the readiest servers, finds the one that a growing share would bring to its cap last.
fn find_pacer(seats: [Seat]) -> Int {
  require seats.size > 0

  claim 0 <= result < seats.size
    and every seat in seats { seat.readiness <= seats[result].readiness }

  var at = 0
  for i, seat in seats {
    lasts_longer = is_above(seats[at].cap, seat.cap, seats[at].size, seat.size)
    is_as_ready = seat.readiness == seats[at].readiness
    if seat.readiness > seats[at].readiness or (is_as_ready and lasts_longer) { at = i }
  }

  at
}

// Returns the most that a server may take. With only its cap for a limit, one that has just
// recovered could get a whole surplus at once. So it keeps pace with the readiest, or else takes
// what it's ready for. Every limit but the cap goes by size, or a small server could be flooded
// while a large one is held back.
fn Seat.limit(self, traffic: Traffic, pacer: Seat) -> Int {
  proved require @size == 0 or pacer.size > 0, @size > 0 or @weight == 0

  claim min(Int(@cap), allowance(traffic, @weight, @size)) <= result <= @cap
  claim result == @cap or result * pacer.size >= pacer.cap * @size
  claim every weight: Int {
    if weight <= result { @is_within_limit(traffic, pacer, weight) }
  }

  if pacer.size == 0 { return 0 }
  ready_for = @part(traffic.total, traffic.demand, :floor)
  at_pace = @part(pacer.cap, pacer.size, :ceiling)
  min(Int(@cap), max(Int(@weight), max(ready_for, at_pace)))
}

spec fn Seat.is_within_limit(self, traffic: Traffic, pacer: Seat, weight: Int) -> Bool {
  weight <= allowance(traffic, @weight, @size) or (weight - 1) * pacer.size < pacer.cap * @size
}

// Returns `size / whole` of the amount, up to the cap.
fn Seat.part(self, amount: Weight, whole: Int, rounding: Round) -> Int {
  if is_above(@cap, amount, @size, whole) { return @cap }
  amount.mul_div(@size, whole, rounding) else panic("it's no more than the cap")
}

// Shares the amount out by size. Whoever would be above their limit is held to it, and the others
// share what's left. If all are held, the weights fall short of the amount.
fn split_within_limits(amount: Weight, sizes: [Int], limits: [Int]) -> List<Int> {
  proved require limits.size == sizes.size,
    every i in 0..sizes.size { sizes[i] >= 0 and limits[i] >= 0 }

  claim result.size == sizes.size
  claim result.sum() <= amount
  claim result.sum() == amount
    or every i in 0..sizes.size { sizes[i] == 0 or result[i] == limits[i] }
  claim every i in 0..sizes.size {
    0 <= result[i] <= limits[i] and (sizes[i] > 0 or result[i] == 0)
  }

  claim every i in 0..sizes.size {
    every j in 0..sizes.size {
      if sizes[j] > 0 and result[j] < limits[j] {
        is_no_heavier(result[i], sizes[i], result[j], sizes[j])
      }
    }
  }

  var left = Int(amount), whole = sizes.sum(), free = copy sizes, held = List.filled(sizes.size, 0)
  loop {
    // Holding one only raises the others' shares, so the order doesn't matter.
    whole_before = whole
    for i, limit in limits {
      invariant is_splitting(amount, sizes, limits, left, whole, free, held)
      invariant whole <= whole_before
      invariant whole < whole_before or every j in 0..i { left * free[j] <= limits[j] * whole }

      if is_above(limit, left, free[i], whole) {
        held[i] = limit
        left -= limit
        whole -= free[i]
        free[i] = 0
      }
    }

    if whole == whole_before { break }
  }

  if whole == 0 { return held }
  shares = decimal.split_by_weights(left, free) else panic("someone isn't held")
  prove every i in 0..sizes.size {
    every j in 0..sizes.size {
      if free[j] > 0 {
        is_no_heavier(held[i] + shares[i], sizes[i], shares[j], sizes[j])
      }
    }
  } by {
    if free[j] > 0 and sizes[i] > 0 {
      compare_shares(left, whole, held[i] + shares[i], sizes[i], shares[j], sizes[j])
    }
  }

  List.filled_by(sizes.size, i => held[i] + shares[i])
}

// Each server is still free, or is held to a limit that's below its share of what's left.
spec fn is_splitting(
  amount: Int,
  sizes: [Int],
  limits: [Int],
  left: Int,
  whole: Int,
  free: [Int],
  held: [Int],
) -> Bool {
  limits.size == sizes.size
    and free.size == sizes.size
    and held.size == sizes.size
    and left >= 0
    and left + held.sum() == amount
    and whole == free.sum()
    and every i in 0..sizes.size {
      (free[i] == sizes[i] and held[i] == 0)
        or (free[i] == 0
          and sizes[i] > 0
          and held[i] == limits[i]
          and limits[i] * whole <= left * sizes[i])
    }
}

// Makes a side's weights up to the amount. What nobody could take stays with those it came from.
fn give_back(seats: [Seat], take fitted: List<Int>, amount: Int) -> List<Int> {
  proved require fitted.size == seats.size
  proved require amount == fitted.sum() or fitted.sum() < amount <= amount_of(seats)

  claim result.size == seats.size and result.sum() == amount
  claim if amount == (old fitted).sum() { result == old fitted }
  claim every i in 0..seats.size {
    (old fitted)[i] <= result[i] <= max((old fitted)[i], Int(seats[i].weight))
  }

  untaken = amount - fitted.sum()
  if untaken == 0 { return fitted }
  losses = List.filled_by(seats.size, i => max(seats[i].weight - fitted[i], 0))
  refunds = decimal.split_by_weights(untaken, losses) else panic("someone lost what's untaken")
  prove untaken <= losses.sum()
  List.filled_by(seats.size, i => fitted[i] + refunds[i])
}
