type Dbm = F64 where -400.0 <= it <= 100.0

expect Power.of_dbm(30.0).milliwatts == 1000.0
expect total([]).milliwatts == 0.0

test "two equal interferers are 3 dB more than one" {
  expect total([Power.of_dbm(-100.0), Power.of_dbm(-100.0)]).dbm().is_near(-96.99, 0.001)
}

test "the usual planning figures for degradation" {
  noise = Power.of_dbm(-96.0)
  expect threshold_degradation_db(total([]), noise) == 0.0
  expect threshold_degradation_db(Power.of_dbm(-106.0), noise).is_near(0.41, 0.005)
  expect threshold_degradation_db(Power.of_dbm(-102.0), noise).is_near(0.97, 0.005)
  expect threshold_degradation_db(Power.of_dbm(-96.0), noise).is_near(3.01, 0.005)
}

test "another interferer never lowers the degradation" (levels: List<Dbm>, added: Dbm) {
  noise = Power.of_dbm(-96.0)
  powers = levels.map(level => Power.of_dbm(level))
  expect threshold_degradation_db(total([Power.of_dbm(added)] + powers), noise)
    >= threshold_degradation_db(total(powers), noise)
}
