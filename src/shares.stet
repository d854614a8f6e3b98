// Shares the total weight out among the servers.
import decimal
import ./zones { Weight }

pub type Group = local | remote

// A server's part in the sharing. Its `size` is the capacity that it can offer now.
pub data Member { group: Group, size: Size, weight: Size = 0 }

fn add_sizes(members: [Member], group: Group) -> Int {
  claim result == size_of(members, group)

  members.sum(member => if member.group == group { member.size } else { 0 })
}

pub spec fn size_of(members: [Member], group: Group) -> Int {
  members.sum(member => if member.group == group { member.size } else { 0 })
}

pub spec fn weight_of(members: [Member], group: Group) -> Int {
  members.sum(member => if member.group == group { member.weight } else { 0 })
}

// Gives every member its weight. The demand is in the same unit as their sizes.
pub fn share_out(edit members: [Member], total: Weight, demand: Int) {
  require demand > 0
  require members.all(member => member.weight == 0)
  require members.any(member => member.size > 0)

  claim members.sum(member => member.weight) == total
  claim every member in members {
    if member.size == 0 { member.weight == 0 }
  }

  claim weight_of(members, :remote) * demand
    <= total * max(demand - size_of(old members, :local), 0)

  spill = zones.spill(total, demand, add_sizes(members, :local), add_sizes(members, :remote))
  deal(edit members, :local, total - spill)
  deal(edit members, :remote, spill)
}

// Splits `amount` among one group by their sizes. The units that rounding leaves over go to the
// members who lost the most by it.
fn deal(edit members: [Member], group: Group, amount: Weight) {
  proved require amount == 0 or size_of(members, group) > 0
  proved require every member in members {
    if member.group == group { member.weight == 0 }
  }

  claim every i in 0..members.size {
    members[i].group == (old members)[i].group
      and members[i].size == (old members)[i].size
      and if members[i].group != group or members[i].size == 0 {
        members[i].weight == (old members)[i].weight
      }
  }

  claim every other: Group {
    size_of(members, other) == size_of(old members, other)
      and weight_of(members, other)
        == if other == group { amount } else { weight_of(old members, other) }
  }

  if amount == 0 { return }
  sizes = members.map(member => if member.group == group { Int(member.size) } else { 0 })
  shares = decimal.split_by_weights(amount, sizes) else panic("someone in the group has a size")
  for i, edit member in members { member.weight += shares[i] }
}
