// Lemmas that floats stay in order through arithmetic, however it's rounded. The prover can't
// follow log10 or pow, so the proofs suppose the same of those, and rounding.tests tries it.

pub spec fn log_keeps_order(smaller: F64, larger: F64) -> Bool {
  if 1.0 <= smaller <= larger { smaller.log10() <= larger.log10() }
}

// This is the pow that turns decibels into a ratio.
pub spec fn pow_keeps_order(less_db: F64, more_db: F64) -> Bool {
  more_db < less_db or F64(10.0).pow(less_db / 10.0) <= F64(10.0).pow(more_db / 10.0)
}

// The second condition rules out adding opposite infinities, which would give NaN.
pub proof fn sums_keep_order(a: F64, b: F64, larger_a: F64, larger_b: F64) {
  require a <= larger_a, b <= larger_b
  require (a >= 0.0 and b >= 0.0) or (larger_a < F64.infinity() and larger_b < F64.infinity())

  claim a + b <= larger_a + larger_b

  // Raise the first term.
  prove a + b <= larger_a + b

  // Then raise the second.
  prove larger_a + b <= larger_a + larger_b
}

// This says "not less", since a difference of two infinities may be NaN.
pub proof fn differences_keep_order(whole: F64, smaller: F64, larger: F64) {
  require smaller <= larger

  claim not (whole - smaller < whole - larger)
}

// The same, where a difference stops at 0, and NaN counts as 0.
pub proof fn remainders_keep_order(whole: F64, smaller: F64, larger: F64) {
  require smaller <= larger

  claim (whole - larger).max_ignoring_nan(0.0) <= (whole - smaller).max_ignoring_nan(0.0)
}

pub proof fn quotients_keep_order(smaller: F64, larger: F64, divisor: F64) {
  require smaller <= larger, 0.0 < divisor < F64.infinity()

  claim smaller / divisor <= larger / divisor
}

pub proof fn tenfold_keeps_order(smaller: F64, larger: F64) {
  require smaller <= larger

  claim 10.0 * smaller <= 10.0 * larger
}
