// These call the real Python module. A crash would end a test, so scripts try the malformed files.
import ./samples { dish, horn }

test "a pattern gives its own rows exactly, and interpolates between them" {
  pattern = Pattern.load("dish.pat", dish)
  expect pattern.boresight_gain() == 40.0
  expect pattern.discrimination([0.0, 10.0, 70.0, 180.0]) == [0.0, 30.0, 60.0, 60.0]
  expect pattern.discrimination([40.0, 2.5, 125.0]) == [45.0, 7.5, 60.0]
  expect pattern.discrimination([]).is_empty()
}

test "the table may be consulted before the gain" {
  pattern = Pattern.load("horn.pat", horn)
  expect pattern.discrimination([90.0]) == [15.0]
  expect pattern.boresight_gain() == 20.0
}

test "comments, blank lines, tabs and old encodings are accepted" {
  contents = concat(["\u{feff}# 2", [0xb0], " beam\r\n\r\ngain 38.5 # dBi\r\n0\t0\r\n 180  50"])
  pattern = Pattern.load("old.pat", contents)
  expect pattern.boresight_gain() == 38.5
  expect pattern.discrimination([90.0]) == [25.0]
}

test "a number may have a sign, leading zeros, a point at either end and an exponent" {
  contents = "GAIN +31\n.0 0.\n2.3 3\n6 1.6e1\n20 270E-1\n060 36\n100 54\n1.8e+2 56\n"
  pattern = Pattern.load("forms.pat", contents)
  expect pattern.boresight_gain() == 31.0
  expect pattern.discrimination([0.0, 6.0, 20.0, 60.0, 180.0]) == [0.0, 16.0, 27.0, 36.0, 56.0]
}

test "discrimination stays between the rows on either side" (
  at_60: u8,
  at_120: u8,
  angle: OffAxisAngle,
) {
  rows = [0.0, F64(at_60) / 10.0, F64(at_120) / 10.0, 0.0]
  pattern = Pattern.load("lobes.pat", "GAIN 30\n0 0\n60 {rows[1]}\n120 {rows[2]}\n180 0\n")
  decibels = pattern.discrimination([angle])[0]
  row = if angle < 60.0 { 0 } else if angle < 120.0 { 1 } else { 2 }
  expect decibels >= 0.0
  expect min(rows[row], rows[row + 1]) - 1e-9 <= decibels <= max(rows[row], rows[row + 1]) + 1e-9
}
