// Decides how much of the total weight stays in the local zone.
import ./traffic { Traffic }
import ./weights { Weight }

// Returns the share of the total that a local zone with this ready capacity can't take.
pub fn excess(traffic: Traffic, local: Int) -> Weight {
  require local >= 0

  spec unmet = max(traffic.demand - local, 0)
  claim result <= traffic.total
  claim result * traffic.demand <= traffic.total * unmet < (result + 1) * traffic.demand

  traffic.total.mul_div(max(traffic.demand - local, 0), traffic.demand, :floor)
    else panic("a part of the total fits")
}

// Returns the share of the total that other zones with this ready capacity can take.
pub fn intake(traffic: Traffic, remote: Int) -> Weight {
  require remote >= 0

  spec offered = min(remote, traffic.demand)
  claim result * traffic.demand <= traffic.total * offered < (result + 1) * traffic.demand

  traffic.total.mul_div(min(remote, traffic.demand), traffic.demand, :floor)
    else panic("a part of the total fits")
}

// Returns how much of `weight` goes to the other zones, given the excess that's part of it, and the
// capacities of both sides.
pub fn spill(weight: Weight, excess: Weight, local: Int, remote: Int) -> Weight {
  require local >= 0, remote >= 0
  require local > 0 or remote > 0

  claim result <= weight and result <= excess
  claim if remote == 0 { result == 0 }
  claim if local == 0 { result == min(weight, excess) }

  // The other zones are never loaded more heavily than the local one. All of the excess leaves, or
  // else the two are loaded equally, but for rounding.
  claim result * (local + remote) <= weight * remote
  claim result == excess or (weight - result - 1) * (local + remote) < weight * local

  // If the whole pool falls short, sending all of the excess away would swamp the other zones.
  even_share = weight.mul_div(remote, local + remote, :floor) else panic("a part of a weight fits")
  min(excess, even_share)
}
