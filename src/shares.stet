// Shares the total weight out among the servers.
part lemmas/shares

import decimal
import ./rules/rounding { can_carry, is_fair }
import ./sides { Side }
import ./traffic { Traffic }
import ./weights { Weight }
import ./zones

// The servers of one side that are in service, or those that are draining.
pub type Group = serving(Side) | draining(Side)

// A server's part in the sharing. Its `size` is the capacity that it can offer now, or if it's
// draining, the most weight that it may keep.
pub data Member { group: Group, size: Size, weight: Size = 0 }

fn sum_sizes(members: [Member], group: Group) -> Int {
  claim result == size_of(members, group)

  members.sum(member => if member.group == group { member.size } else { 0 })
}

pub spec fn size_of(members: [Member], group: Group) -> Int {
  members.sum(member => if member.group == group { member.size } else { 0 })
}

pub spec fn weight_of(members: [Member], group: Group) -> Int {
  members.sum(member => if member.group == group { member.weight } else { 0 })
}

// These are `Weights.side_capacity` and `Weights.side_weight`, for a list of members.
pub spec fn side_capacity(members: [Member], side: Side) -> Int { size_of(members, :serving(side)) }

pub spec fn side_weight(members: [Member], side: Side) -> Int { weight_of(members, :serving(side)) }

// A side's servers in service are within their capacity, or have no more than their part of what
// both sides carry.
pub spec fn is_evenly_loaded(
  offered: [Member],
  members: [Member],
  side: Side,
  traffic: Traffic,
) -> Bool {
  weight = side_weight(members, :local) + side_weight(members, :remote)
  capacity = side_capacity(offered, :local) + side_capacity(offered, :remote)
  share = side_weight(members, side)
  size = side_capacity(offered, side)
  can_carry(share, traffic.total, size, traffic.demand) or can_carry(share, weight, size, capacity)
}

// Gives every member its weight.
pub fn share_out(edit members: [Member], traffic: Traffic) {
  proved require every member in members { member.weight == 0 }
  proved require any member in members { member.group is :serving(_) and member.size > 0 }

  claim members.sum(member => member.weight) == traffic.total
  claim every i, member in members {
    member.group == (old members)[i].group
      and if member.group is :draining(_) or (old members)[i].size == 0 {
        member.weight <= (old members)[i].size
      }
  }

  claim (side_weight(members, :remote) + weight_of(members, :draining(:remote))) * traffic.demand
    <= traffic.total * max(traffic.demand - side_capacity(old members, :local), 0)

  // Neither the local zone nor the others get more than they can take, so the excess does leave.
  spec served =
    min(traffic.demand, side_capacity(old members, :local) + side_capacity(old members, :remote))
  claim every side: Side {
    can_carry(side_weight(members, side), traffic.total, side_capacity(old members, side), served)
  }

  // One of them is only overloaded if the other is loaded as heavily.
  claim every side: Side { is_evenly_loaded(old members, members, side, traffic) }

  // A draining server keeps all that it may, unless the servers in service don't suffer by its
  // loss.
  claim every i, member in members {
    if member.group is :draining(_) and member.weight < (old members)[i].size {
      side_weight(members, :remote) == 0
        and if member.group == :draining(:local) {
          side_weight(members, :local) == 0
        } else {
          can_carry(
            side_weight(members, :local),
            traffic.total,
            side_capacity(old members, :local),
            traffic.demand,
          )
        }
    }
  }

  claim every i, member in members {
    is_fair(
      member.weight,
      weight_of(members, member.group),
      (old members)[i].size,
      size_of(old members, member.group),
    )
  }

  sizes = ByGroup {
    local: sum_sizes(members, :serving(:local)),
    remote: sum_sizes(members, :serving(:remote)),
    local_draining: sum_sizes(members, :draining(:local)),
    remote_draining: sum_sizes(members, :draining(:remote)),
  }

  amounts = split(traffic, sizes)
  deal(edit members, :draining(:local), amounts.local_draining)
  deal(edit members, :serving(:local), amounts.local)
  deal(edit members, :draining(:remote), amounts.remote_draining)
  deal(edit members, :serving(:remote), amounts.remote)
  proof groups_add_up(members)
}

type Amount = Int where it >= 0
data ByGroup { local: Amount, remote: Amount, local_draining: Amount, remote_draining: Amount }

// Returns each group's weight. Draining servers go first, and the others share the rest.
fn split(traffic: Traffic, sizes: ByGroup) -> ByGroup {
  require sizes.local > 0 or sizes.remote > 0

  claim result.local + result.remote + result.local_draining + result.remote_draining
    == traffic.total
  claim (sizes.local > 0 or result.local == 0) and (sizes.remote > 0 or result.remote == 0)
  claim (result.remote + result.remote_draining) * traffic.demand
    <= traffic.total * max(traffic.demand - sizes.local, 0)

  claim result.local_draining == min(traffic.total, sizes.local_draining)
  claim result.remote_draining <= sizes.remote_draining
  claim if result.remote_draining < sizes.remote_draining {
    result.remote == 0 and can_carry(result.local, traffic.total, sizes.local, traffic.demand)
  }

  spec served = min(traffic.demand, sizes.local + sizes.remote)
  claim can_carry(result.local, traffic.total, sizes.local, served)
  claim can_carry(result.remote, traffic.total, sizes.remote, served)

  spec in_service = result.local + result.remote
  claim can_carry(result.remote, in_service, sizes.remote, sizes.local + sizes.remote)
  claim can_carry(result.local, in_service, sizes.local, sizes.local + sizes.remote)
    or can_carry(result.local, traffic.total, sizes.local, traffic.demand)

  // What a local server still holds as it drains doesn't have to leave the zone yet, and a remote
  // one can only keep weight that's in excess.
  local_draining = min(Int(traffic.total), sizes.local_draining)
  excess = max(zones.excess(traffic, sizes.local) - local_draining, 0)
  remote_draining = min(excess, sizes.remote_draining)
  rest = traffic.total - local_draining - remote_draining
  remote = zones.spill(rest, excess - remote_draining, sizes.local, sizes.remote)
  proof local_side_is_carried(traffic, sizes, rest, rest - remote)
  ByGroup { local: rest - remote, remote, local_draining, remote_draining }
}

// Splits `amount` among one group by their sizes. The units that rounding leaves over go to the
// members who lost the most by it.
fn deal(edit members: [Member], group: Group, amount: Weight) {
  proved require amount == 0 or size_of(members, group) > 0
  proved require every member in members {
    if member.group == group { member.weight == 0 }
  }

  claim every i in 0..members.size {
    members[i].group == (old members)[i].group
      and members[i].size == (old members)[i].size
      and if members[i].group != group or members[i].size == 0 {
        members[i].weight == (old members)[i].weight
      }
  }

  claim if amount <= size_of(old members, group) {
    every member in members {
      if member.group == group { member.weight <= member.size }
    }
  }

  claim if amount == size_of(old members, group) {
    every member in members {
      if member.group == group { member.weight == member.size }
    }
  }

  claim every member in members {
    if member.group == group {
      is_fair(member.weight, amount, member.size, size_of(old members, group))
    }
  }

  claim every other: Group {
    size_of(members, other) == size_of(old members, other)
      and weight_of(members, other)
        == if other == group { amount } else { weight_of(old members, other) }
  }

  if amount == 0 { return }
  sizes = members.map(member => if member.group == group { Int(member.size) } else { 0 })
  shares = decimal.split_by_weights(amount, sizes) else panic("someone in the group has a size")
  for i, edit member in members { member.weight += shares[i] }
}
