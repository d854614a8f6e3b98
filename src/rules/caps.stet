// The rules on caps, as they apply to the pool. rules/surplus.stet has those that apply to one
// side's seats, under the same names and in the same order.
part of caps

// What the caps may make of weights that were worked out without them.
pub spec fn are_applied(config: Config, uncapped: Weights, next: Weights) -> Bool {
  change_only_shares(config, uncapped, next)
    and are_kept(config, uncapped, next)
    and share_fairly(config, next)
    and rush_nobody(config, uncapped, next)
    and (any_is_exceeded(config, uncapped) or identical(next, uncapped))
}

// Caps leave readiness and drains alone, give nothing to a server that isn't ready, and push none
// above its own cap. No weight comes back to the local zone.
spec fn change_only_shares(config: Config, uncapped: Weights, next: Weights) -> Bool {
  next.side_weight(config, :remote) >= uncapped.side_weight(config, :remote)
    and every name, server in config.servers {
      was = uncapped.of(name)
      next.of(name).readiness == was.readiness
        and next.of(name).weight <= max(cap_of(config, server), Int(was.weight))
        and if server.drain or was.readiness == 0 { next.of(name).weight == was.weight }
    }
}

// A server in service is only above its cap if nobody can take the surplus.
spec fn are_kept(config: Config, uncapped: Weights, next: Weights) -> Bool {
  every name, server in config.servers {
    if not server.drain and next.of(name).weight > cap_of(config, server) {
      is_full(config, uncapped, next, side_of(config, server))
        and if side_of(config, server) == :local {
          not can_spill(config, next, 1) or is_full(config, uncapped, next, :remote)
        }
    }
  }
}

// Each server of a side has its cap, or its allowance.
spec fn is_full(config: Config, uncapped: Weights, next: Weights, side: Side) -> Bool {
  every name, server in config.servers {
    if serves(config, server, side) {
      next.of(name).weight >= min(cap_of(config, server), allowance(config, uncapped, name, server))
    }
  }
}

// What a server would have without caps, or what it's ready for if that's more.
spec fn allowance(config: Config, uncapped: Weights, name: Str, server: Server) -> Int {
  ready_for = config.total * uncapped.ready_capacity(name, server) / config.demand_in_hundredths()
  max(Int(uncapped.of(name).weight), ready_for)
}

// The harm of an uneven surplus is one server flooded while another has room. So any that's ready
// and below its cap has its whole part.
spec fn share_fairly(config: Config, next: Weights) -> Bool {
  every name, server in config.servers {
    if not server.drain
        and next.of(name).readiness > 0
        and next.of(name).weight < cap_of(config, server) {
      leads(config, next, name, server)
    }
  }
}

// Nobody on this server's side is loaded more heavily than it is.
spec fn leads(config: Config, next: Weights, leader_name: Str, leader: Server) -> Bool {
  every name, server in config.servers {
    if serves(config, server, side_of(config, leader)) {
      is_no_heavier(
        next.of(name).weight,
        next.ready_capacity(name, server),
        next.of(leader_name).weight,
        next.ready_capacity(leader_name, leader),
      )
    }
  }
}

// The harm of a surplus is a flood for a server that has just recovered. Nobody is lifted above
// both its allowance and the load of one of the readiest on its side.
spec fn rush_nobody(config: Config, uncapped: Weights, next: Weights) -> Bool {
  is_eased(config, uncapped, next, :local) and is_eased(config, uncapped, next, :remote)
}

spec fn is_eased(config: Config, uncapped: Weights, next: Weights, side: Side) -> Bool {
  (every name, server in config.servers {
    if serves(config, server, side) {
      next.of(name).weight <= allowance(config, uncapped, name, server)
    }
  })
    or any name, server in config.servers {
      serves(config, server, side) and sets_pace(config, uncapped, next, name, server)
    }
}

// This server is one of the readiest on its side, and nobody there is lifted above both its
// allowance and this one's load.
spec fn sets_pace(
  config: Config,
  uncapped: Weights,
  next: Weights,
  pacer_name: Str,
  pacer: Server,
) -> Bool {
  every name, server in config.servers {
    if serves(config, server, side_of(config, pacer)) {
      entry = next.of(name)
      entry.readiness <= next.of(pacer_name).readiness
        and (entry.weight <= allowance(config, uncapped, name, server)
          or is_no_heavier(
            entry.weight,
            next.ready_capacity(name, server),
            next.of(pacer_name).weight,
            next.ready_capacity(pacer_name, pacer),
          ))
    }
  }
}

// Some server of a side has a share above its cap, before rounding.
spec fn is_exceeded(config: Config, uncapped: Weights, side: Side) -> Bool {
  any name, server in config.servers {
    serves(config, server, side)
      and uncapped.side_weight(config, side) * uncapped.ready_capacity(name, server)
        > cap_of(config, server) * uncapped.side_capacity(config, side)
  }
}

spec fn any_is_exceeded(config: Config, uncapped: Weights) -> Bool {
  is_exceeded(config, uncapped, :local) or is_exceeded(config, uncapped, :remote)
}

// With `more` weight, the other zones would have no more than the excess, or than they're ready
// for.
spec fn can_spill(config: Config, from: Weights, more: Int) -> Bool {
  demand = config.demand_in_hundredths()
  (from.remote_weight(config) + more) * demand
      <= config.total * max(demand - from.side_capacity(config, :local), 0)
    and (from.side_weight(config, :remote) + more) * demand
      <= config.total * min(from.side_capacity(config, :remote), demand)
}

spec fn cap_of(config: Config, server: Server) -> Int { server.max_weight else config.total }
