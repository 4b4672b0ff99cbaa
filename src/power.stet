// Powers, and their sums. Decibels are plain floats, and have to become a Power to be added up.

pub type Milliwatts = F64 where it >= 0.0

pub type Power { pub readonly milliwatts: Milliwatts }

pub fn Power.of_dbm(dbm: F64) -> Power { Power { milliwatts: F64(10.0).pow(dbm / 10.0) } }

pub fn Power.dbm(self) -> F64 { decibels(@milliwatts) }

pub fn decibels(ratio: F64) -> F64 { 10.0 * ratio.log10() }

pub spec fn sum_of_milliwatts(powers: [Power]) -> F64 {
  claim result >= 0.0

  last = powers.last() else return 0.0
  sum_of_milliwatts(powers[..powers.size - 1]) + last.milliwatts
}

pub fn total(powers: [Power]) -> Power {
  claim result.milliwatts == sum_of_milliwatts(powers)
  claim every power in powers { result.milliwatts >= power.milliwatts }

  var milliwatts = 0.0
  for at, power in powers {
    invariant milliwatts == sum_of_milliwatts(powers[..at])

    milliwatts += power.milliwatts
  }

  Power { milliwatts }
}

// This holds despite rounding, wherever in the list the new interferer goes.
pub proof fn adding_never_lowers_the_total(before: [Power], added: Power, after: [Power]) {
  claim sum_of_milliwatts(before + [added] + after) >= sum_of_milliwatts(before + after)

  if after.last() is some(last) {
    rest = after[..after.size - 1]
    adding_never_lowers_the_total(before, added, rest)
    sum_grows_at_the_end(before + [added] + rest, last)
    sum_grows_at_the_end(before + rest, last)
    prove identical(before + [added] + after, before + [added] + rest + [last])
    prove identical(before + after, before + rest + [last])
    rounding_keeps_order(
      sum_of_milliwatts(before + rest),
      sum_of_milliwatts(before + [added] + rest),
      last.milliwatts,
    )
  } else {
    sum_grows_at_the_end(before, added)
  }
}

proof fn sum_grows_at_the_end(powers: [Power], last: Power) {
  claim sum_of_milliwatts(powers + [last]) == sum_of_milliwatts(powers) + last.milliwatts
}

proof fn rounding_keeps_order(smaller: Milliwatts, larger: Milliwatts, added: Milliwatts) {
  require smaller <= larger

  claim smaller + added <= larger + added
}

// Interference raises the noise floor, and the receiver's threshold rises by as many decibels.
pub fn threshold_degradation_db(interference: Power, noise: Power) -> F64 {
  decibels(1.0 + interference.milliwatts / noise.milliwatts)
}
