part of weights

pub proof fn total_is_pool_weight(config: Config, weights: Weights) {
  require weights.servers.keys() == config.servers.keys()
  claim weights.total() == weights.pool_weight(config)
}

pub proof fn sides_add_up(config: Config, weights: Weights) {
  require weights.servers.keys() == config.servers.keys()

  claim weights.remote_weight(config)
    == weights.side_weight(config, :remote) + weights.draining_weight(config, :remote)
  claim weights.total()
    == weights.side_weight(config, :local)
      + weights.draining_weight(config, :local)
      + weights.remote_weight(config)

  total_is_pool_weight(config, weights)
}

// Two lists whose terms are equal one by one have the same sum.
pub proof fn sums_agree<A: Exact, B: Exact>(a: [A], b: [B], f: fn(A) -> Int, g: fn(B) -> Int) {
  require a.size == b.size, every i in 0..a.size { f(a[i]) == g(b[i]) }
  claim a.sum(f) == b.sum(g)

  if a.size > 0 { sums_agree(a[..a.size - 1], b[..b.size - 1], f, g) }
}
