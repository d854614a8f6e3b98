// The traffic that the pool serves, as a weight and as a capacity.
import ./config { Config }
import ./weights { Weight }

// The total weight stands for the whole demand. That's in hundredths, as a ready capacity is.
pub data Traffic { total: Weight, demand: Demand }
pub type Demand = Int where it > 0

pub fn Traffic.of(config: Config) -> Traffic {
  claim result.total == config.total and result.demand == config.demand_in_hundredths()

  Traffic { total: config.total, demand: 100 * config.demand }
}

// The most weight that this much ready capacity is ready for.
pub spec fn Traffic.ready_for(self, size: Int) -> Int { @total * size / @demand }
