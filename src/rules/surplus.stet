// The rules on caps, as they apply to one side's seats and the weights that they're `given`. Each
// says of those what the rule of the same name in rules/caps.stet says of the pool.
part of surplus

// This is a side's part of `caps.are_applied`.
pub spec fn is_settled(seats: [Seat], given: [Int], traffic: Traffic) -> Bool {
  change_only_shares(seats, given)
    and are_kept(seats, given, traffic)
    and share_fairly(seats, given)
    and is_eased(seats, given, traffic)
}

pub spec fn change_only_shares(seats: [Seat], given: [Int]) -> Bool {
  given.size == seats.size and every i in 0..seats.size {
    0 <= given[i] <= max(seats[i].cap, seats[i].weight) and (seats[i].size > 0 or given[i] == 0)
  }
}

spec fn are_kept(seats: [Seat], given: [Int], traffic: Traffic) -> Bool {
  is_within_caps(seats, given) or is_full(seats, given, traffic)
}

pub spec fn is_full(seats: [Seat], given: [Int], traffic: Traffic) -> Bool {
  given.size == seats.size and every i in 0..seats.size {
    given[i] >= min(Int(seats[i].cap), allowance(traffic, seats[i].weight, seats[i].size))
  }
}

pub spec fn allowance(traffic: Traffic, uncapped: Int, size: Int) -> Int {
  max(uncapped, traffic.ready_for(size))
}

pub spec fn share_fairly(seats: [Seat], given: [Int]) -> Bool {
  given.size == seats.size and every i in 0..seats.size {
    if seats[i].readiness > 0 and given[i] < seats[i].cap { leads(seats, given, i) }
  }
}

pub spec fn leads(seats: [Seat], given: [Int], leader: Int) -> Bool {
  given.size == seats.size and 0 <= leader < seats.size and every i in 0..seats.size {
    is_no_heavier(given[i], seats[i].size, given[leader], seats[leader].size)
  }
}

pub spec fn is_eased(seats: [Seat], given: [Int], traffic: Traffic) -> Bool {
  given.size == seats.size
    and ((every i in 0..seats.size { seats[i].readiness == 0 })
      or any i in 0..seats.size { sets_pace(seats, given, traffic, i) })
}

pub spec fn sets_pace(seats: [Seat], given: [Int], traffic: Traffic, pacer: Int) -> Bool {
  given.size == seats.size and 0 <= pacer < seats.size and every i in 0..seats.size {
    seats[i].readiness <= seats[pacer].readiness
      and (given[i] <= allowance(traffic, seats[i].weight, seats[i].size)
        or is_no_heavier(given[i], seats[i].size, given[pacer], seats[pacer].size))
  }
}

pub spec fn is_exceeded(seats: [Seat]) -> Bool {
  any seat in seats { amount_of(seats) * seat.size > seat.cap * size_of(seats) }
}

// The rest are only said of seats.

pub spec fn is_within_caps(seats: [Seat], given: [Int]) -> Bool {
  given.size == seats.size and every i in 0..seats.size { given[i] <= seats[i].cap }
}

pub spec fn amount_of(seats: [Seat]) -> Int { seats.sum(seat => seat.weight) }

pub spec fn size_of(seats: [Seat]) -> Int { seats.sum(seat => seat.size) }

// A server that isn't ready has no size and no weight, and the others' weights go by their sizes.
pub spec fn are_sound(seats: [Seat]) -> Bool {
  (every seat in seats {
    (seat.size == 0) == (seat.readiness == 0) and (seat.size > 0 or seat.weight == 0)
  }) and are_level(seats)
}

pub spec fn are_level(seats: [Seat]) -> Bool {
  every seat in seats {
    every other in seats {
      other.size == 0 or is_no_heavier(seat.weight, seat.size, other.weight, other.size)
    }
  }
}
