// Compares how full two volumes are, exactly. In floats, 16.1% less 14.1% is more than 2 points.
import ./layout { max_bytes }

// A gap is counted in billionths of a percentage point.
const steps_per_point = 1_000_000_000
const steps_in_all = 100 * steps_per_point

// A volume's load, as a share of its allowance.
pub data Share { load: Int, allowance: Int } where load >= 0, 1 <= allowance <= max_bytes

pub fn Share.exceeds(self, other: Share) -> Bool {
  i128(@load) * other.allowance > i128(other.load) * @allowance
}

// How many percentage points fuller this is. It's the very float that a config gives for the same
// decimal, so it can be compared with a tolerance.
pub fn Share.points_above(self, other: Share) -> F64 {
  F64(@steps_above(other)) / F64(steps_per_point)
}

fn Share.steps_above(self, other: Share) -> i128 {
  // It's the true gap, rounded up. So it's within a whole number of steps just when the true gap
  // is.
  claim (result - 1) * @allowance * other.allowance
    < steps_in_all * (@load * other.allowance - other.load * @allowance)
    <= result * @allowance * other.allowance
  claim never panics

  // The whole steps and the remainders are taken apart, since one fraction wouldn't fit in an i128.
  (mine, theirs) = (i128(@load) * steps_in_all, i128(other.load) * steps_in_all)
  whole = mine / @allowance - theirs / other.allowance
  has_part = (mine % @allowance) * other.allowance > (theirs % other.allowance) * @allowance
  if has_part { whole + 1 } else { whole }
}
