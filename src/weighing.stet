// Works the weights out from the config and each server's readiness.
part lemmas/weighing

import ./config { Config, Server }
import ./rules/rounding { can_carry }
import ./shares { Member }
import ./sides { Side, serves, side_of }
import ./traffic { Traffic }
import ./weights { Entry, Percent, Weight, Weights, has_faded, sums_agree }

// Works out the weights that follow `last`, before any caps. `readiness` has an item for each of
// the config's servers, in their order.
pub fn reweigh(config: Config, last: Weights, readiness: [Percent]) -> Weights {
  require readiness.size == config.servers.size
  proved require any i in 0..readiness.size {
    not config.servers.value_at(i).drain and readiness[i] > 0
  }

  claim result.suits(config)
  claim result.follow_readiness(config)
  claim result.swamp_nobody(config)
  claim result.overload_evenly(config)
  claim result.fade_from(last, config)
  claim result.drain_gently(last, config)
  claim result.servers.keys() == config.servers.keys()
  claim every i in 0..readiness.size {
    result.of(config.servers.key_at(i)).readiness == readiness[i]
  }

  claim every name, server in config.servers {
    if server.drain { result.of(name).weight <= last.of(name).weight }
  }

  claim every _, entry in result.servers {
    if entry.readiness == 0 { entry.weight == 0 }
  }

  last_total = last.sum_weights()
  var members = List.filled_by(readiness.size, i => {
    was = last.of(config.servers.key_at(i))
    member_for(config, config.servers.value_at(i), readiness[i], was, last_total)
  })

  spec offered = members
  shares.share_out(edit members, Traffic.of(config))
  next = weights.by_name(config, members.map(member => Int(member.weight)), readiness)

  proof members_stand_for_the_pool(config, last, next, offered, members)
  proof fair_weights_swamp_nobody(config, next)
  next
}

fn member_for(
  config: Config,
  server: Server,
  readiness: Percent,
  last: Entry,
  last_total: Int,
) -> Member {
  side = Side.of(config, server)
  if server.drain {
    Member { group: :draining(side), size: drain_limit(last, readiness, last_total, config.total) }
  } else {
    Member { group: :serving(side), size: server.capacity * readiness }
  }
}

// Returns the most weight that a draining server may keep. It shrinks in step with its readiness.
fn drain_limit(last: Entry, readiness: Percent, last_total: Int, total: Weight) -> Weight {
  claim result <= last.weight
  claim if readiness == 0 { result == 0 }
  claim has_faded(result, readiness, total, last, last_total)

  if last.readiness == 0 { return 0 }
  faded = last.weight * min(readiness, last.readiness) / last.readiness

  // The same weight out of a smaller total would be more traffic.
  if last_total > total { faded * total / last_total } else { faded }
}
