// Small pools, probes and numbers for the tests. The local zone is east.
import ./config { Cap, Capacity, Config, Server }
import ./health { Probe }
import ./weights { Weights }

// What generated tests draw from.
pub type Few = Int where 1 <= it <= 5
pub type Small = Int where 1 <= it <= 300
pub type Percentage = Int where 1 <= it <= 100
pub data Settings { failures: Few, passes: Few, ramp: Percentage, distrust: Percentage }

pub fn east(capacity: Capacity, drain: Bool = false) -> Server {
  Server { zone: "east", capacity, probe_url: "http://server.example", drain }
}

pub fn west(capacity: Capacity, drain: Bool = false) -> Server {
  Server { ..east(capacity, drain), zone: "west" }
}

pub fn capped(server: Server, cap: Cap) -> Server { Server { ..server, max_weight: cap } }

// The servers are named s0, s1 and so on.
pub fn pool(demand: Capacity, servers: [Server]) -> Config {
  var named = Map<Text, Server>()
  for i, server in servers { named["s{i}"] = server }
  Config { total: 1000, local_zone: "east", demand, servers: named }
}

// Reads a probe from each mark. A + passes, a - fails and a ? is unknown.
pub fn read_marks(marks: Str) -> List<Probe> {
  marks.bytes.map(mark => match mark {
    '+' => :passed
    '-' => :failed
    else => :unknown
  })
}

// The weights alone, in their servers' order.
pub fn numbers(weights: Weights) -> List<Int> {
  weights.servers.map((_, entry) => Int(entry.weight))
}
