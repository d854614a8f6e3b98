part of shares

proof fn groups_add_up(members: [Member]) {
  claim members.sum(member => member.weight)
    == side_weight(members, :local)
      + side_weight(members, :remote)
      + weight_of(members, :draining(:local))
      + weight_of(members, :draining(:remote))
}

// Either the whole excess has left the local side, or it has just its part of what both sides
// carry.
proof fn local_side_is_carried(traffic: Traffic, sizes: ByGroup, both: Int, local: Int) {
  spec capacity = sizes.local + sizes.remote

  require capacity > 0, 0 <= local <= both <= traffic.total
  require can_carry(local, traffic.total, sizes.local, traffic.demand)
    or can_carry(local, both, sizes.local, capacity)

  claim can_carry(local, traffic.total, sizes.local, min(traffic.demand, capacity))
}
