// Spills a total that no draining server has a part of.
fn spill_of_total(total: Weight, demand: Int, local: Int, remote: Int) -> Int {
  spill(total, excess(Traffic { total, demand }, local), local, remote)
}

// The columns are the total, the demand, the local capacity and the remote capacity.
test spill_of_total {
  1000, 150, 200, 500 => 0
  1000, 150, 150, 500 => 0
  1000, 150, 149, 500 => 6
  1000, 150, 100, 500 => 333
  1000, 150, 0, 500   => 1000
  1000, 150, 100, 0   => 0
  1000, 900, 100, 300 => 750
  1, 150, 1, 500      => 0
}
