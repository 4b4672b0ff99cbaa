// Powers, and their sums. Decibels are plain floats, and have to become a Power to be added up.
import ./rounding { log_keeps_order }

pub type Milliwatts = F64 where it >= 0.0

pub type Power { pub readonly milliwatts: Milliwatts }

pub fn Power.of_dbm(dbm: F64) -> Power { Power { milliwatts: F64(10.0).pow(dbm / 10.0) } }

pub fn Power.dbm(self) -> F64 { decibels(@milliwatts) }

pub fn decibels(ratio: F64) -> F64 { 10.0 * ratio.log10() }

pub spec fn sum_of_milliwatts(powers: [Power]) -> F64 {
  claim result >= 0.0

  last = powers.last() else return 0.0
  sum_of_milliwatts(powers[..powers.size - 1]) + last.milliwatts
}

pub fn total(powers: [Power]) -> Power {
  claim result.milliwatts == sum_of_milliwatts(powers)
  claim every power in powers { result.milliwatts >= power.milliwatts }

  var milliwatts = 0.0
  for at, power in powers {
    invariant milliwatts == sum_of_milliwatts(powers[..at])

    milliwatts += power.milliwatts
  }

  Power { milliwatts }
}

// This holds despite rounding, wherever in the list the new interferer goes.
pub proof fn adding_never_lowers_the_total(before: [Power], added: Power, after: [Power]) {
  claim sum_of_milliwatts(before + [added] + after) >= sum_of_milliwatts(before + after)

  if after.last() is some(last) {
    rest = after[..after.size - 1]
    adding_never_lowers_the_total(before, added, rest)
    sum_grows_at_the_end(before + [added] + rest, last)
    sum_grows_at_the_end(before + rest, last)
    prove identical(before + [added] + after, before + [added] + rest + [last])
    prove identical(before + after, before + rest + [last])
    rounding.sums_keep_order(
      sum_of_milliwatts(before + rest),
      last.milliwatts,
      sum_of_milliwatts(before + [added] + rest),
      last.milliwatts,
    )
  } else {
    sum_grows_at_the_end(before, added)
  }
}

pub proof fn stronger_powers_never_lower_the_total(less: [Power], more: [Power]) {
  require less.size == more.size
  require every at, power in less { power.milliwatts <= more[at].milliwatts }

  claim sum_of_milliwatts(less) <= sum_of_milliwatts(more)

  if less.size > 0 {
    last = less.size - 1
    stronger_powers_never_lower_the_total(less[..last], more[..last])
    rounding.sums_keep_order(
      sum_of_milliwatts(less[..last]),
      less[last].milliwatts,
      sum_of_milliwatts(more[..last]),
      more[last].milliwatts,
    )
  }
}

proof fn sum_grows_at_the_end(powers: [Power], last: Power) {
  claim sum_of_milliwatts(powers + [last]) == sum_of_milliwatts(powers) + last.milliwatts
}

// Interference raises the noise floor, and the receiver's threshold rises by as many decibels.
pub fn threshold_degradation_db(interference: Power, noise: Power) -> F64 {
  claim identical(result, 10.0 * (1.0 + i_over_n(interference, noise)).log10())

  decibels(1.0 + interference.milliwatts / noise.milliwatts)
}

pub spec fn i_over_n(interference: Power, noise: Power) -> F64 {
  interference.milliwatts / noise.milliwatts
}

// The proofs suppose this of a receiver's noise, and hops.tests tries it.
pub spec fn Power.is_positive_and_finite(self) -> Bool { 0.0 < @milliwatts < F64.infinity() }

// `lower` and `higher` are two values of I/N.
pub proof fn a_higher_ratio_never_degrades_less(lower: F64, higher: F64) {
  require 0.0 <= lower <= higher, log_keeps_order(1.0 + lower, 1.0 + higher)

  claim decibels(1.0 + lower) <= decibels(1.0 + higher)

  prove 1.0 <= 1.0 + lower <= 1.0 + higher

  rounding.tenfold_keeps_order((1.0 + lower).log10(), (1.0 + higher).log10())
}

// With the same noise, more interference is a higher ratio.
pub proof fn more_never_degrades_less(less: Power, more: Power, noise: Power) {
  require less.milliwatts <= more.milliwatts, noise.is_positive_and_finite()
  require log_keeps_order(1.0 + i_over_n(less, noise), 1.0 + i_over_n(more, noise))

  claim threshold_degradation_db(less, noise) <= threshold_degradation_db(more, noise)

  rounding.quotients_keep_order(less.milliwatts, more.milliwatts, noise.milliwatts)
  a_higher_ratio_never_degrades_less(i_over_n(less, noise), i_over_n(more, noise))
}

pub proof fn only_interference_degrades(ratio: F64) {
  require ratio >= 0.0, decibels(1.0 + ratio) > 0.0

  claim ratio > 0.0

  prove F64(1.0).log10() == 0.0

  if ratio == 0.0 { prove 1.0 + ratio == 1.0 }
}
