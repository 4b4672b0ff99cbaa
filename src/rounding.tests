import ./power { Power }

type Dbm = F64 where -400.0 <= it <= 100.0
type Exponent = F64 where 0.0 <= it <= 100.0

// Rounding could only put two logarithms out of order if their numbers were very close.
test "log10 keeps neighboring numbers in order, as the proofs suppose" (exponent: Exponent) {
  var number = exponent.exp()
  for _ in 0..200 {
    next = number.nextafter(F64.infinity())
    expect number.log10() <= next.log10()
    number = next
  }
}

test "neighboring levels stay in order as milliwatts, as the proofs suppose" (level: Dbm) {
  var dbm = level
  for _ in 0..200 {
    next = dbm.nextafter(F64.infinity())
    expect Power.of_dbm(dbm).milliwatts <= Power.of_dbm(next).milliwatts
    dbm = next
  }
}
