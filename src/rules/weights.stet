// The terms and rules that claims use of a set of weights. None of this runs.
part of weights

// Sums

pub spec fn Weights.total(self) -> Int { @servers.entry_list().sum(entry => entry.value.weight) }

// The weight of the servers that are still in the pool.
pub spec fn Weights.pool_weight(self, config: Config) -> Int {
  config.servers.entry_list().sum(entry => @of(entry.key).weight)
}

pub spec fn Weights.remote_weight(self, config: Config) -> Int {
  config.servers.entry_list()
    .sum(entry => if side_of(config, entry.value) == :remote { @of(entry.key).weight } else { 0 })
}

// What a server in service can take now, in hundredths.
pub spec fn Weights.ready_capacity(self, name: Str, server: Server) -> Int {
  server.capacity * @of(name).readiness
}

// The ready capacity of the servers in service, in the local zone or in all of the others.
pub spec fn Weights.side_capacity(self, config: Config, side: Side) -> Int {
  config.servers.entry_list().sum(entry => if serves(config, entry.value, side) {
    @ready_capacity(entry.key, entry.value)
  } else {
    0
  })
}

// The weight of those servers.
pub spec fn Weights.side_weight(self, config: Config, side: Side) -> Int {
  config.servers.entry_list()
    .sum(entry => if serves(config, entry.value, side) { @of(entry.key).weight } else { 0 })
}

pub spec fn Weights.draining_weight(self, config: Config, side: Side) -> Int {
  config.servers.entry_list().sum(entry => {
    is_here = side_of(config, entry.value) == side
    if entry.value.drain and is_here { @of(entry.key).weight } else { 0 }
  })
}

pub spec fn Weights.side_gain(self, last: Weights, config: Config, side: Side) -> Int {
  @side_weight(config, side) - last.side_weight(config, side)
}

// The demand, or as much of it as the pool is ready for, in hundredths.
pub spec fn Weights.served(self, config: Config) -> Int {
  min(
    config.demand_in_hundredths(),
    @side_capacity(config, :local) + @side_capacity(config, :remote),
  )
}

// The capacity that a side would have if its servers were fully ready, in hundredths.
pub spec fn full_capacity(config: Config, side: Side) -> Int {
  config.servers.entry_list()
    .sum(entry => if serves(config, entry.value, side) { entry.value.capacity * 100 } else { 0 })
}

// Of any weights that are published

// The weights add up, spill no more than they may, and name no server that has left the pool.
pub spec fn Weights.suits(self, config: Config) -> Bool {
  @total() == config.total
    and @spills_only_excess(config)
    and every name, _ in @servers { config.servers.has(name) }
}

pub spec fn Weights.spills_only_excess(self, config: Config) -> Bool {
  @remote_weight(config) * config.demand_in_hundredths()
    <= config.total * max(config.demand_in_hundredths() - @side_capacity(config, :local), 0)
}

// Of weights that are worked out from readiness

// The load balancer reads only the weights, so a server's readiness has to show in them.
pub spec fn Weights.follow_readiness(self, config: Config) -> Bool {
  @side_can_carry(config, :local)
    and @side_can_carry(config, :remote)
    and every name, server in config.servers { server.drain or @is_fair_to(config, name, server) }
}

// A side gets no more weight than it's ready for, so what the local zone can't take does leave.
pub spec fn Weights.side_can_carry(self, config: Config, side: Side) -> Bool {
  capacity = @side_capacity(config, side)
  can_carry(@side_weight(config, side), config.total, capacity, @served(config))
}

// A server has its part of its side's weight, by ready capacity.
pub spec fn Weights.is_fair_to(self, config: Config, name: Str, server: Server) -> Bool {
  side = side_of(config, server)
  whole = @side_capacity(config, side)
  is_fair(@of(name).weight, @side_weight(config, side), @ready_capacity(name, server), whole)
}

// The harm of a ramp or a spill gone wrong is a server with more traffic than it's ready for. A
// weight is rounded twice, for its side and for itself, hence the unit that's let off here.
pub spec fn Weights.swamp_nobody(self, config: Config) -> Bool {
  every name, server in config.servers {
    server.drain
      or can_carry(
        @of(name).weight - 1,
        config.total,
        @ready_capacity(name, server),
        @served(config),
      )
  }
}

// A side is only overloaded if the other is loaded as heavily, whatever draining servers still
// hold.
pub spec fn Weights.overload_evenly(self, config: Config) -> Bool {
  weight = @side_weight(config, :local) + @side_weight(config, :remote)
  capacity = @side_capacity(config, :local) + @side_capacity(config, :remote)
  every side: Side {
    @is_within_capacity(config, side)
      or can_carry(@side_weight(config, side), weight, @side_capacity(config, side), capacity)
  }
}

// A side's weight is no more than its ready capacity's part of the demand.
pub spec fn Weights.is_within_capacity(self, config: Config, side: Side) -> Bool {
  capacity = @side_capacity(config, side)
  can_carry(@side_weight(config, side), config.total, capacity, config.demand_in_hundredths())
}

// A draining server's weight falls at least in step with its readiness, and its part of the total
// never grows.
pub spec fn Weights.fade_from(self, last: Weights, config: Config) -> Bool {
  every name, server in config.servers {
    if server.drain {
      has_faded(@of(name).weight, @of(name).readiness, config.total, last.of(name), last.total())
    }
  }
}

pub spec fn has_faded(
  weight: Int,
  readiness: Int,
  total: Int,
  last: Entry,
  last_total: Int,
) -> Bool {
  weight * last.readiness <= last.weight * readiness and weight * last_total <= last.weight * total
}

// Unless the total was lowered, a draining server's weight falls no faster than its readiness while
// that would burden a server in service. A remote one's may go home if the local zone has room.
pub spec fn Weights.drain_gently(self, last: Weights, config: Config) -> Bool {
  last.total() > config.total or every name, server in config.servers {
    if server.drain and falls_early(@of(name).weight, @of(name).readiness, last.of(name)) {
      @side_weight(config, :remote) == 0
        and if side_of(config, server) == :local {
          @side_weight(config, :local) == 0
        } else {
          @is_within_capacity(config, :local)
        }
    }
  }
}

pub spec fn falls_early(weight: Int, readiness: Int, last: Entry) -> Bool {
  last.readiness > 0
    and (weight + 1) * last.readiness <= last.weight * min(readiness, Int(last.readiness))
}

// Of weights that are scaled down or guessed

// Each server has the readiness and the share that it had, but for rounding, and no more weight.
pub spec fn Weights.are_scaled_from(self, last: Weights, config: Config) -> Bool {
  every name, _ in config.servers {
    @of(name).readiness == last.of(name).readiness
      and @of(name).weight <= last.of(name).weight
      and is_fair(@of(name).weight, config.total, last.of(name).weight, last.pool_weight(config))
  }
}

// The servers in service share the shortfall by the rules for a total, at their full capacity: just
// the excess spills, and each has its part of what its side gains.
pub spec fn Weights.are_guessed_from(self, last: Weights, config: Config) -> Bool {
  shortfall = config.total - last.pool_weight(config)
  demand = config.demand_in_hundredths()
  local = full_capacity(config, :local)
  remote = full_capacity(config, :remote)
  served = min(demand, local + remote)
  @side_gain(last, config, :remote) * demand <= shortfall * max(demand - local, 0)
    and can_carry(@side_gain(last, config, :local), shortfall, local, served)
    and can_carry(@side_gain(last, config, :remote), shortfall, remote, served)
    and every name, server in config.servers {
      side = side_of(config, server)
      is_fair(
        @of(name).weight - last.of(name).weight,
        @side_gain(last, config, side),
        if server.drain { 0 } else { server.capacity * 100 },
        full_capacity(config, side),
      )
    }
}
