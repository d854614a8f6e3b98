// Decides how much of the total weight stays in the local zone.

pub type Weight = Int where 0 <= it <= 1_000_000_000

// Returns the weight that goes to the other zones, which is the share of the demand that the local
// zone can't take. The demand and both capacities are in one unit.
pub fn spill(total: Weight, demand: Int, local: Int, remote: Int) -> Weight {
  require demand > 0, local >= 0, remote >= 0
  require local > 0 or remote > 0

  claim result <= total
  claim if local >= demand or remote == 0 { result == 0 }
  claim if local == 0 { result == total }

  // No more than the excess leaves.
  claim result * demand <= total * max(demand - local, 0)

  // If the pool can meet the demand, neither side gets more than it can take, but for rounding.
  // Otherwise neither gets more than its part of the pool.
  claim (total - result - 1) * min(demand, local + remote) < total * local
  claim result * min(demand, local + remote) <= total * remote

  // The other zones are never loaded more heavily than the local one.
  claim result * local <= (total - result) * remote

  if local >= demand { return 0 }

  // If the whole pool falls short, sending all of the excess away would swamp the other zones.
  // Leaving out what nobody can take overloads every server equally.
  excess = min(demand - local, remote)
  total.mul_div(excess, local + excess, :floor) else panic("a part of the total fits in an Int")
}
