part of weighing

// `offered` has a member for each server, `members` has the same ones after the sharing, and `next`
// has their weights.
spec fn are_members_of(
  config: Config,
  next: Weights,
  offered: [Member],
  members: [Member],
) -> Bool {
  next.servers.keys() == config.servers.keys()
    and offered.size == config.servers.size
    and members.size == config.servers.size
    and every i, entry in config.servers.entry_list() {
      side = side_of(config, entry.value)
      members[i].group == offered[i].group
        and members[i].weight == next.of(entry.key).weight
        and if entry.value.drain {
          offered[i].group == :draining(side) and members[i].weight <= offered[i].size
        } else {
          offered[i].group == :serving(side)
            and offered[i].size == next.ready_capacity(entry.key, entry.value)
        }
    }
}

// The pool adds up by name as its members do, so what `share_out` promises of them holds of it.
proof fn members_stand_for_the_pool(
  config: Config,
  last: Weights,
  next: Weights,
  offered: [Member],
  members: [Member],
) {
  spec servers = config.servers.entry_list()

  require are_members_of(config, next, offered, members)
  require every i, entry in servers {
    if entry.value.drain {
      has_faded(
        offered[i].size,
        next.of(entry.key).readiness,
        config.total,
        last.of(entry.key),
        last.total(),
      )
    }
  }

  claim next.total() == members.sum(member => member.weight) by {
    sums_agree(
      next.servers.entry_list(),
      members,
      entry => entry.value.weight,
      member => member.weight,
    )
  }

  claim next.remote_weight(config)
      == shares.side_weight(members, :remote) + shares.weight_of(members, :draining(:remote)) by {
    sums_agree(
      servers,
      members,
      entry => if side_of(config, entry.value) == :remote { next.of(entry.key).weight } else { 0 },
      member => if member.group is :serving(:remote) | :draining(:remote) {
        member.weight
      } else {
        0
      },
    )
  }

  claim next.side_capacity(config, :local) == shares.side_capacity(offered, :local)
  claim next.side_capacity(config, :remote) == shares.side_capacity(offered, :remote)
  claim next.side_weight(config, :local) == shares.side_weight(members, :local)
  claim next.side_weight(config, :remote) == shares.side_weight(members, :remote)
  claim next.fade_from(last, config)

  sides_agree(config, next, offered, members, :local)
  sides_agree(config, next, offered, members, :remote)
  prove every i, entry in servers {
    if entry.value.drain {
      has_faded(
        members[i].weight,
        next.of(entry.key).readiness,
        config.total,
        last.of(entry.key),
        last.total(),
      )
    }
  } by {
    if entry.value.drain {
      less_has_faded(
        members[i].weight,
        offered[i].size,
        next.of(entry.key).readiness,
        config.total,
        last.of(entry.key),
        last.total(),
      )
    }
  }
}

// A side of the pool adds up to the same by name as its group of members does.
proof fn sides_agree(
  config: Config,
  next: Weights,
  offered: [Member],
  members: [Member],
  side: Side,
) {
  require are_members_of(config, next, offered, members)

  claim next.side_capacity(config, side) == shares.side_capacity(offered, side)
  claim next.side_weight(config, side) == shares.side_weight(members, side)
}

proof fn fair_weights_swamp_nobody(config: Config, next: Weights) {
  require next.follow_readiness(config), next.served(config) > 0
  claim next.swamp_nobody(config)

  prove every name, server in config.servers {
    server.drain
      or can_carry(
        next.of(name).weight - 1,
        config.total,
        next.ready_capacity(name, server),
        next.served(config),
      )
  } by {
    if not server.drain {
      side = side_of(config, server)
      prove next.ready_capacity(name, server) <= next.side_capacity(config, side)
    }
  }
}

proof fn less_has_faded(
  less: Int,
  weight: Int,
  readiness: Int,
  total: Int,
  last: Entry,
  last_total: Int,
) {
  require less <= weight, last_total >= 0, has_faded(weight, readiness, total, last, last_total)
  claim has_faded(less, readiness, total, last, last_total)
}
