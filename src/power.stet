// Powers, and their sums. Decibels are plain floats, and have to become a Power to be added up.

pub type Milliwatts = F64 where it >= 0.0

pub type Power { pub readonly milliwatts: Milliwatts }

pub fn Power.of_dbm(dbm: F64) -> Power { Power { milliwatts: F64(10.0).pow(dbm / 10.0) } }

pub fn Power.dbm(self) -> F64 { decibels(@milliwatts) }

pub fn decibels(ratio: F64) -> F64 { 10.0 * ratio.log10() }

pub spec fn sum_of_milliwatts(powers: [Power]) -> F64 {
  claim result >= 0.0

  last = powers.last() else return 0.0
  sum_of_milliwatts(powers[..powers.size - 1]) + last.milliwatts
}

pub fn total(powers: [Power]) -> Power {
  claim result.milliwatts == sum_of_milliwatts(powers)
  claim every power in powers { result.milliwatts >= power.milliwatts }

  var milliwatts = 0.0
  for at, power in powers {
    invariant milliwatts == sum_of_milliwatts(powers[..at])

    milliwatts += power.milliwatts
  }

  Power { milliwatts }
}

// This holds despite rounding, wherever in the list the new interferer goes.
pub proof fn adding_never_lowers_the_total(before: [Power], added: Power, after: [Power]) {
  claim sum_of_milliwatts(before + [added] + after) >= sum_of_milliwatts(before + after)

  if after.last() is some(last) {
    rest = after[..after.size - 1]
    adding_never_lowers_the_total(before, added, rest)
    sum_grows_at_the_end(before + [added] + rest, last)
    sum_grows_at_the_end(before + rest, last)
    prove identical(before + [added] + after, before + [added] + rest + [last])
    prove identical(before + after, before + rest + [last])
    rounding_keeps_order(
      sum_of_milliwatts(before + rest),
      sum_of_milliwatts(before + [added] + rest),
      last.milliwatts,
    )
  } else {
    sum_grows_at_the_end(before, added)
  }
}

pub proof fn stronger_powers_never_lower_the_total(less: [Power], more: [Power]) {
  require less.size == more.size
  require every at, power in less { power.milliwatts <= more[at].milliwatts }

  claim sum_of_milliwatts(less) <= sum_of_milliwatts(more)

  if less.size > 0 {
    last = less.size - 1
    stronger_powers_never_lower_the_total(less[..last], more[..last])
    sums_keep_order(
      sum_of_milliwatts(less[..last]),
      less[last].milliwatts,
      sum_of_milliwatts(more[..last]),
      more[last].milliwatts,
    )
  }
}

proof fn sums_keep_order(a: Milliwatts, b: Milliwatts, larger_a: Milliwatts, larger_b: Milliwatts) {
  require a <= larger_a, b <= larger_b

  claim a + b <= larger_a + larger_b

  // Raise the first term.
  rounding_keeps_order(a, larger_a, b)

  // Then raise the second.
  rounding_keeps_order(b, larger_b, larger_a)
}

proof fn sum_grows_at_the_end(powers: [Power], last: Power) {
  claim sum_of_milliwatts(powers + [last]) == sum_of_milliwatts(powers) + last.milliwatts
}

pub proof fn rounding_keeps_order(smaller: Milliwatts, larger: Milliwatts, added: Milliwatts) {
  require smaller <= larger

  claim smaller + added <= larger + added
}

// Interference raises the noise floor, and the receiver's threshold rises by as many decibels.
pub fn threshold_degradation_db(interference: Power, noise: Power) -> F64 {
  claim identical(result, 10.0 * noise_rise(interference, noise).log10())

  decibels(1.0 + interference.milliwatts / noise.milliwatts)
}

pub spec fn noise_rise(interference: Power, noise: Power) -> F64 {
  1.0 + interference.milliwatts / noise.milliwatts
}

// The noise is above 0 and finite, and log10 keeps the two rises in order. The prover can't follow
// pow or log10, so proofs suppose this, and tests try it.
pub spec fn math_behaves(less: Power, more: Power, noise: Power) -> Bool {
  0.0 < noise.milliwatts < F64.infinity()
    and log_behaves(noise_rise(less, noise), noise_rise(more, noise))
}

pub spec fn log_behaves(smaller: F64, larger: F64) -> Bool {
  if 1.0 <= smaller <= larger { smaller.log10() <= larger.log10() }
}

// Turning these two levels into milliwatts keeps them in order. This too is supposed, and tested.
pub spec fn pow_behaves(less_dbm: F64, more_dbm: F64) -> Bool {
  more_dbm < less_dbm or F64(10.0).pow(less_dbm / 10.0) <= F64(10.0).pow(more_dbm / 10.0)
}

pub proof fn more_never_degrades_less(less: Power, more: Power, noise: Power) {
  require less.milliwatts <= more.milliwatts, math_behaves(less, more, noise)

  claim threshold_degradation_db(less, noise) <= threshold_degradation_db(more, noise)

  prove 1.0 <= noise_rise(less, noise) <= noise_rise(more, noise)

  tenfold_keeps_order(noise_rise(less, noise).log10(), noise_rise(more, noise).log10())
}

pub proof fn a_higher_ratio_never_degrades_less(lower: F64, higher: F64) {
  require 0.0 <= lower <= higher, log_behaves(1.0 + lower, 1.0 + higher)

  claim decibels(1.0 + lower) <= decibels(1.0 + higher)

  prove 1.0 <= 1.0 + lower <= 1.0 + higher

  tenfold_keeps_order((1.0 + lower).log10(), (1.0 + higher).log10())
}

pub proof fn only_interference_degrades(ratio: F64) {
  require ratio >= 0.0, decibels(1.0 + ratio) > 0.0

  claim ratio > 0.0

  prove F64(1.0).log10() == 0.0

  if ratio == 0.0 { prove 1.0 + ratio == 1.0 }
}

proof fn tenfold_keeps_order(smaller: F64, larger: F64) {
  require smaller <= larger

  claim 10.0 * smaller <= 10.0 * larger
}
