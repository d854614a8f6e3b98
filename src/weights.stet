// What's published: each server's weight and readiness.
part rules/weights, lemmas/weights

import json { Json }
import ./config { Config, Server }
import ./rules/rounding { can_carry, is_fair }
import ./sides { Side, serves, side_of }

pub type Weight = Int where 0 <= it <= 1_000_000_000

// How much of its capacity a server is given. It's 0 if the server is down or has been drained.
pub type Percent = Int where 0 <= it <= 100

pub data Entry is Json { weight: Weight, readiness: Percent }
pub data Weights { servers: Map<Text, Entry> }
pub Weights is Json { is_saved = true }

pub fn Weights.empty() -> Weights { Weights { servers: Map() } }

// A server that isn't listed has no weight, and isn't ready.
pub fn Weights.of(self, name: Str) -> Entry {
  @servers.get(name) else Entry { weight: 0, readiness: 0 }
}

pub fn by_name(config: Config, weights: [Int], readiness: [Percent]) -> Weights {
  require weights.size == config.servers.size, readiness.size == config.servers.size

  claim result.servers.size == weights.size
  claim every i in 0..weights.size {
    result.servers.key_at(i) == config.servers.key_at(i)
      and result.servers.value_at(i).weight == weights[i]
      and result.servers.value_at(i).readiness == readiness[i]
  }

  var servers = Map<Text, Entry>()
  for i, weight in weights {
    invariant servers.size == i
    invariant every j in 0..i {
      servers.key_at(j) == config.servers.key_at(j)
        and servers.value_at(j).weight == weights[j]
        and servers.value_at(j).readiness == readiness[j]
    }

    proof only_key(config.servers.entry_list(), entry => entry.key, i)
    prove every j in 0..i { config.servers.key_at(j) != config.servers.key_at(i) }
    prove not servers.has(config.servers.key_at(i))
    servers[config.servers.key_at(i)] = Entry { weight, readiness: readiness[i] }
  }

  Weights { servers }
}

pub fn Weights.sum_weights(self) -> Int {
  claim result == @total()

  @servers.values().sum(entry => Int(entry.weight))
}

pub fn Weights.sum_pool_weights(self, config: Config) -> Int {
  claim result == @pool_weight(config)

  config.servers.entry_list().sum(entry => Int(@of(entry.key).weight))
}

pub fn Weights.sum_remote_weights(self, config: Config) -> Int {
  claim result == @remote_weight(config)

  config.servers.entry_list().sum(entry => if Side.of(config, entry.value) == :remote {
    Int(@of(entry.key).weight)
  } else {
    0
  })
}
