// Small pools for the tests. The local zone is east.
import ./config { Cap, Capacity, Config, Server }

pub fn east(capacity: Capacity, drain: Bool = false) -> Server {
  Server { zone: "east", capacity, probe_url: "http://server.example", drain }
}

pub fn west(capacity: Capacity, drain: Bool = false) -> Server {
  Server { ..east(capacity, drain), zone: "west" }
}

pub fn capped(server: Server, cap: Cap) -> Server { Server { ..server, max_weight: cap } }

// The servers are named s0, s1 and so on.
pub fn pool(demand: Capacity, servers: [Server]) -> Config {
  var named = Map<Text, Server>()
  for i, server in servers { named["s{i}"] = server }
  Config { total: 1000, local_zone: "east", demand, servers: named }
}
