// The terms of the claims on a preview's problems. None of this runs.
part of preview

// The harm of a preview is a deploy that goes ahead when it isn't safe.
spec fn Preview.is_safe(self) -> Bool {
  @usable_capacity() >= @config.demand_in_hundredths()
    and (any _, server in @config.servers { side_of(@config, server) == :local })
    and @keeps_caps()
    and @overloads_nobody()
    and every name, server in @config.servers {
      @weights.of(name).weight == 0 or @is_working(name, server)
    }
}

// The server is up and in service. The code has its own test of that, `is_usable`.
spec fn Preview.is_working(self, name: Str, server: Server) -> Bool {
  @probes.of(name) == :passed and not server.drain
}

// The ready capacity of the servers that are up and in service, in hundredths.
spec fn Preview.usable_capacity(self) -> Int {
  @config.servers.entry_list().sum(entry => if @is_working(entry.key, entry.value) {
    @weights.ready_capacity(entry.key, entry.value)
  } else {
    0
  })
}

spec fn Preview.keeps_caps(self) -> Bool {
  every name, server in @config.servers {
    if @is_working(name, server) and server.max_weight is some(cap) {
      @weights.of(name).weight <= cap
    }
  }
}

// Every load rounds down to at most 100%.
spec fn Preview.overloads_nobody(self) -> Bool {
  every name, server in @config.servers {
    if @is_working(name, server) {
      100 * @weights.of(name).weight * @config.demand < 101 * @config.total * server.capacity
    }
  }
}
