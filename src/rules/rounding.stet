// Ways to compare weights that allow for their being rounded to whole numbers.

// Whether `share` is `size / whole` of the amount, rounded up or down.
pub spec fn is_fair(share: Int, amount: Int, size: Int, whole: Int) -> Bool {
  if size == 0 { share == 0 } else { (share - 1) * whole < amount * size < (share + 1) * whole }
}

// Whether `share` of the total is no more than `capacity` out of what's served, but for rounding.
pub spec fn can_carry(share: Int, total: Int, capacity: Int, served: Int) -> Bool {
  (share - 1) * served < total * capacity
}

// One server has no more weight for its ready capacity than another, but for rounding.
pub spec fn is_no_heavier(weight: Int, size: Int, other_weight: Int, other_size: Int) -> Bool {
  weight == 0 or (weight - 1) * other_size < (other_weight + 1) * size
}
