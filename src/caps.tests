import ./config { Server }
import ./model
import ./samples { Small, capped, east, numbers, pool, west }
import ./weighing
import ./weights { Entry, Percent }

// The weights of a pool in which nobody is draining.
fn weights_of(demand: Int, servers: [Server], readiness: [Percent]) -> List<Int> {
  config = pool(demand, servers)
  numbers(apply(config, weighing.reweigh(config, Weights.empty(), readiness)))
}

fn ready_weights(demand: Int, servers: [Server]) -> List<Int> {
  weights_of(demand, servers, List.filled(servers.size, 100))
}

test "the others share what's left by ready capacity, even if that overloads them" {
  servers = [east(100), east(100), capped(east(100), 50)]
  expect weights_of(150, servers, [100, 100, 100]) == [475, 475, 50]
  expect weights_of(150, servers, [100, 10, 100]) == [864, 86, 50]
  expect weights_of(150, servers, [100, 0, 100]) == [950, 0, 50]
}

test "a share is compared with its cap before rounding" {
  expect ready_weights(1, [capped(east(1), 333), east(1), east(1)]) == [333, 334, 333]
  expect ready_weights(1, [capped(east(1), 334), east(1), east(1)]) == [334, 333, 333]

  // The first's share is 357.1, so a cap of 357 has the rest shared out afresh.
  expect ready_weights(1, [capped(east(5), 358), east(1), east(8)]) == [357, 72, 571]
  expect ready_weights(1, [capped(east(5), 357), east(1), east(8)]) == [357, 71, 572]
}

test "a surplus can put one server after another at its cap, in any order" {
  (a, b, c) = (capped(east(1), 100), capped(east(1), 290), capped(east(1), 302))
  expect ready_weights(1, [a, b, c, east(1)]) == [100, 290, 302, 308]
  expect ready_weights(1, [east(1), c, b, a]) == [308, 302, 290, 100]
}

test "caps that just make up the total are all kept" {
  expect ready_weights(1, [capped(east(1), 999), capped(east(9), 1)]) == [999, 1]
}

test "what nobody can take stays where it was, so the total is met" {
  expect ready_weights(1, [capped(east(1), 50)]) == [1000]
  expect weights_of(1, [east(1), capped(east(1), 50)], [0, 100]) == [0, 1000]
  expect ready_weights(1, [capped(east(1), 100), capped(east(1), 300)]) == [500, 500]
  expect ready_weights(1, [capped(east(1), 900), capped(east(1), 50)]) == [900, 100]
  expect ready_weights(1, [capped(east(2), 600), capped(east(1), 50), capped(east(1), 200)])
    == [600, 170, 230]
}

test "a cap sends no more than the excess out of the local zone" {
  expect ready_weights(100, [capped(east(100), 50), west(100)]) == [1000, 0]
  expect ready_weights(150, [capped(east(100), 50), west(100)]) == [667, 333]
  expect ready_weights(300, [capped(east(100), 50), east(100), west(500)]) == [50, 617, 333]
}

test "the excess still leaves the local zone, and the other zones share a surplus" {
  expect ready_weights(150, [east(100), capped(west(100), 50), west(100)]) == [667, 50, 283]
  expect ready_weights(150, [east(100), capped(west(100), 50)]) == [667, 333]
}

test "a ramping server takes all of its part of a surplus, beside a readier one that isn't held" {
  servers = [capped(east(100), 600), east(1000), capped(east(100), 50)]
  expect weights_of(each(1, 250), servers, [100, 10, 100]) == [475, 475, 50]
}

test "a ramping server keeps pace with a readier one, even once that's held" {
  servers = [capped(east(100), 474), east(1000), capped(east(100), 50)]
  expect weights_of(250, servers, [100, 10, 100]) == [474, 474, 52]

  // It goes further if it's ready for more.
  expect weights_of(210, servers, [100, 10, 100]) == [474, 476, 50]
}

test "a ramping remote server takes its part of a spilled surplus, though the readier ones fill up" {
  servers = [
    capped(east(26), 1),
    capped(west(1), 1),
    capped(west(1), 2),
    west(17),
    east(1, drain: true),
    west(1, drain: true),
  ]
  var last = Weights.empty()
  last.servers["s4"] = Entry { weight: 2, readiness: 100 }
  last.servers["s5"] = Entry { weight: 1, readiness: 100 }
  config = Config { ..pool(2, servers), total: 8 }
  result = apply(config, weighing.reweigh(config, last, [2, 100, 100, 2, 100, 100]))
  expect numbers(result) == [1, 1, 2, 1, 2, 1]
}

test "servers that are as ready as the capped one take its surplus at once" {
  servers = [east(100), east(100), capped(east(100), 50)]
  expect weights_of(each(1, 250), servers, [10, 10, 10]) == [475, 475, 50]
}

test "with only ramping servers to take a surplus, each takes what it's ready for" {
  servers = [east(100), east(100), capped(east(100), 50)]
  expect weights_of(100, servers, [10, 30, 100]) == [100, 300, 600]
  expect weights_of(50, servers, [10, 0, 50]) == [200, 0, 800]
  expect weights_of(100, [east(300), east(10), capped(east(100), 50)], [10, 90, 100])
    == [300, 90, 610]

  // One that would have had more anyway loses nothing.
  expect weights_of(250, [east(1000), capped(east(100), 450)], [10, 100]) == [500, 500]
}

test "a large server that's ready for everything takes a whole surplus at its first step" {
  expect weights_of(100, [east(1000), capped(east(100), 50)], [10, 100]) == [950, 50]
}

test "many servers that aren't ready for a surplus don't take it between them" {
  servers = List.filled(10, east(100)) + [capped(east(100), 50)]
  readiness = List<Percent>.filled(10, 10) + [100]
  expect weights_of(900, servers, readiness) == List.filled(10, 50) + [500]
}

test "the largest numbers don't overflow" {
  billion = 1_000_000_000
  servers = [capped(east(billion), billion), capped(east(billion), 1), east(billion)]
  config = Config { ..pool(each(1, billion), servers), total: billion }
  result = apply(config, weighing.reweigh(config, Weights.empty(), [100, 100, 100]))
  expect numbers(result) == [500_000_000, 1, 499_999_999]
}

// Its readiness is 100 if none is given. If it's draining, it had `weight` before this round.
data Drawn { is_local: Bool, capacity: Small, cap: Small?, readiness: Percent?, weight: Small? }

test "any pool's weights are the model's, and a cap above a weight changes none" (
  drawn: [Drawn; 6],
  demand: Small,
  total: Small,
) {
  set_time_limit(120s)
  var servers = List<Server>(), last = Weights.empty()
  for i, each_one in drawn {
    drain = i >= 4 and each_one.weight is not none
    server = if each_one.is_local {
      east(each_one.capacity, drain)
    } else {
      west(each_one.capacity, drain)
    }

    servers.push(Server { ..server, max_weight: each_one.cap })
    last.servers["s{i}"] = Entry { weight: each_one.weight else 0, readiness: 100 }
  }

  var readiness: List<Percent> = drawn.map(each_one => each_one.readiness else 100)
  readiness[0] = max(readiness[0], 1)  // Weights are only worked out if somebody is ready.
  config = Config { ..pool(demand, servers), total: total * each(1, 4) }
  plain = weighing.reweigh(config, last, readiness)
  result = apply(config, plain)
  for name, weight in model.capped_weights(config, plain) {
    expect result.of(name).weight == weight
    if config.servers[name].max_weight is not none { continue }
    var stricter = copy config
    stricter.servers[name].max_weight = weight + 1
    expect apply(stricter, plain) == result
  }
}
