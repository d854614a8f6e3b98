part of surplus

proof fn compare_shares(
  amount: Int,
  whole: Int,
  share: Int,
  size: Int,
  other_share: Int,
  other_size: Int,
) {
  require whole > 0, size > 0, other_size > 0
  require (share - 1) * whole < amount * size, amount * other_size < (other_share + 1) * whole
  claim is_no_heavier(share, size, other_share, other_size)
}

pub proof fn fair_seats_are_level(seats: [Seat], amount: Int, whole: Int) {
  require whole == size_of(seats),
    every seat in seats { is_fair(seat.weight, amount, seat.size, whole) }
  claim are_level(seats)
}

// A server that's held to a limit below its cap is loaded as heavily as any that's within its own.
proof fn limits_are_level(
  traffic: Traffic,
  pacer: Seat,
  seat: Seat,
  weight: Int,
  held: Seat,
  limit: Int,
) {
  require pacer.size > 0, held.size > 0, weight >= 0, seat.size > 0 or weight == 0
  require is_no_heavier(seat.weight, seat.size, held.weight, held.size)
  require seat.is_within_limit(traffic, pacer, weight)
  require limit >= allowance(traffic, held.weight, held.size),
    limit * pacer.size >= pacer.cap * held.size
  claim is_no_heavier(weight, seat.size, limit, held.size)

  if weight > 0 and weight <= traffic.ready_for(seat.size) {
    compare_shares(traffic.total, traffic.demand, weight, seat.size, limit, held.size)
  }
}
