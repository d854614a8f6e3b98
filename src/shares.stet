// Shares the total weight out among the servers.
import decimal
import ./zones { Weight }

pub table Group   | is_draining: Bool {
  local           | false
  remote          | false
  local_draining  | true
  remote_draining | true
}

// A server's part in the sharing. Its `size` is the capacity that it can offer now, or if it's
// draining, the most weight that it may keep.
pub data Member { group: Group, size: Size, weight: Size = 0 }

fn add_sizes(members: [Member], group: Group) -> Int {
  claim result == size_of(members, group)

  members.sum(member => if member.group == group { member.size } else { 0 })
}

pub spec fn size_of(members: [Member], group: Group) -> Int {
  members.sum(member => if member.group == group { member.size } else { 0 })
}

pub spec fn weight_of(members: [Member], group: Group) -> Int {
  members.sum(member => if member.group == group { member.weight } else { 0 })
}

// Whether `share` is `size / whole` of the amount, rounded up or down.
pub spec fn is_fair(share: Int, amount: Int, size: Int, whole: Int) -> Bool {
  if size == 0 { share == 0 } else { (share - 1) * whole < amount * size < (share + 1) * whole }
}

// Whether `share` of the total is no more than `capacity` out of what's served, but for rounding.
pub spec fn can_carry(share: Int, total: Int, capacity: Int, served: Int) -> Bool {
  (share - 1) * served < total * capacity
}

// Gives every member its weight. The demand is in the same unit as their capacities.
pub fn share_out(edit members: [Member], total: Weight, demand: Int) {
  require demand > 0
  proved require every member in members { member.weight == 0 }
  proved require any member in members { not member.group.is_draining and member.size > 0 }

  claim members.sum(member => member.weight) == total
  claim every i, member in members {
    member.group == (old members)[i].group
      and if member.group.is_draining or (old members)[i].size == 0 {
        member.weight <= (old members)[i].size
      }
  }

  claim (weight_of(members, :remote) + weight_of(members, :remote_draining)) * demand
    <= total * max(demand - size_of(old members, :local), 0)

  // Neither the local zone nor the others get more than they can take, so the excess does leave.
  spec served = min(demand, size_of(old members, :local) + size_of(old members, :remote))
  claim can_carry(weight_of(members, :local), total, size_of(old members, :local), served)
  claim can_carry(weight_of(members, :remote), total, size_of(old members, :remote), served)

  claim every i, member in members {
    is_fair(
      member.weight,
      weight_of(members, member.group),
      (old members)[i].size,
      size_of(old members, member.group),
    )
  }

  // What a local server still holds as it drains doesn't have to leave the zone yet, and a remote
  // one can only keep weight that would have left anyway.
  excess = zones.spill(total, demand, add_sizes(members, :local), add_sizes(members, :remote))
  kept_local = min(total, add_sizes(members, :local_draining))
  spill = max(excess - kept_local, 0)
  kept_remote = min(spill, add_sizes(members, :remote_draining))

  prove can_carry(total - spill - kept_local, total, size_of(members, :local), served) by {
    can_carry_less(
      total - spill - kept_local,
      total - excess,
      total,
      size_of(members, :local),
      served,
    )
  }

  deal(edit members, :local_draining, kept_local)
  deal(edit members, :local, total - spill - kept_local)
  deal(edit members, :remote_draining, kept_remote)
  deal(edit members, :remote, spill - kept_remote)
  proof groups_add_up(members)
}

// Splits `amount` among one group by their sizes. The units that rounding leaves over go to the
// members who lost the most by it.
fn deal(edit members: [Member], group: Group, amount: Weight) {
  proved require amount == 0 or size_of(members, group) > 0
  proved require every member in members {
    if member.group == group { member.weight == 0 }
  }

  claim every i in 0..members.size {
    members[i].group == (old members)[i].group
      and members[i].size == (old members)[i].size
      and if members[i].group != group or members[i].size == 0 {
        members[i].weight == (old members)[i].weight
      }
  }

  claim if amount <= size_of(old members, group) {
    every member in members {
      if member.group == group { member.weight <= member.size }
    }
  }

  claim every member in members {
    if member.group == group {
      is_fair(member.weight, amount, member.size, size_of(old members, group))
    }
  }

  claim every other: Group {
    size_of(members, other) == size_of(old members, other)
      and weight_of(members, other)
        == if other == group { amount } else { weight_of(old members, other) }
  }

  if amount == 0 { return }
  sizes = members.map(member => if member.group == group { Int(member.size) } else { 0 })
  shares = decimal.split_by_weights(amount, sizes) else panic("someone in the group has a size")
  for i, edit member in members { member.weight += shares[i] }
}

proof fn groups_add_up(members: [Member]) {
  claim members.sum(member => member.weight)
    == weight_of(members, :local)
      + weight_of(members, :remote)
      + weight_of(members, :local_draining)
      + weight_of(members, :remote_draining)
}

proof fn can_carry_less(less: Int, share: Int, total: Int, capacity: Int, served: Int) {
  require less <= share, served >= 0, can_carry(share, total, capacity, served)
  claim can_carry(less, total, capacity, served)
}
