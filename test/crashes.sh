#!/bin/sh
# Has malformed pattern files really crash Python in the middle of a screen.
set -eu

# First and Second are judged before the crash. Third needs the pattern that's under test,
# and Yet and Zed come after it, so they need the reloaded patterns.
cat > hops.csv <<'END'
hop,bandwidth_mhz,noise_figure_db,a_site,a_latitude,a_longitude,a_height_m,a_antenna,a_frequency_mhz,a_power_dbm,b_site,b_latitude,b_longitude,b_height_m,b_antenna,b_frequency_mhz,b_power_dbm
First,28,4,A,0,0,50,dish,7000,20,B,0,0.1,50,dish,,
Second,28,4,C,0,0.2,50,dish,7000,20,D,0,0.3,50,dish,,
Yet,28,4,A,0,0,50,dish,9000,20,B,0,0.1,50,dish,,
Zed,28,4,C,0,0.2,50,dish,9000,20,D,0,0.3,50,dish,,
END
mkdir patterns
printf 'GAIN 40\n0 0\n10 30\n180 60\n' > patterns/dish.pat

fail() {
  echo "$1"
  cat out err
  exit 1
}

expect_exit() {
  wanted=$1 code=0
  shift
  "$PROGRAM" hops.csv patterns "$@" > out 2> err || code=$?
  [ "$code" = "$wanted" ] || fail "expected exit code $wanted, but got $code"
}

# The report should begin as it does without the hops that use the bad pattern.
expect_exit 1
[ "$(grep -c ': degraded by' out)" = 2 ] || fail "expected two degraded receivers"
grep -v '^Receivers:\|^Pairs:' out > expected
cat >> expected <<'END'
Not fully screened:
  Third at F, 8000 MHz: 1 of 1 pair not judged

Unusable antenna models:
  odd: its pattern failed again after reloading, and the log says why

Receivers: 2 degraded by more than 1 dB, 3 clear, 1 unknown
Pairs: 5 judged, 1 not judged
END
cat >> hops.csv <<'END'
Third,28,4,E,1,0,50,dish,8000,20,F,1,0.1,50,odd,,
Witness,28,4,G,2,0,50,dish,8000,20,H,2,0.1,50,dish,,
END

expect_survived() {
  printf "$1" > patterns/odd.pat
  expect_exit 3
  diff expected out
  [ "$(grep -cF "odd.pat, $2" err)" = 2 ] || fail "expected two crashes that say: $2"
}

# These crash it when the table is first consulted.
expect_survived 'GAIN 30\n0 0\n90 4O\n180 50\n' "line 3: '4O' isn't a number"
expect_survived 'GAIN 30\n0 0\n90 nan\n180 50\n' "line 3: 'nan' isn't a number"
expect_survived 'GAIN 30\n0 0\n90 -1\n180 50\n' "line 3: a discrimination can't be negative"
expect_survived 'GAIN 30\n0 0\n90 40\n90 45\n180 50\n' "line 4: the angles have to rise"
expect_survived 'GAIN 30\n0 0\n90\n' "line 3: expected an angle and a discrimination"
expect_survived 'GAIN 30\n0 0\n90 40\n' "line 3: the table has to end at 180 degrees"
expect_survived 'GAIN 30\n0 0\n360 40\n' "line 3: the table has to end at 180 degrees"
expect_survived 'GAIN 30\n0 3\n180 50\n' "line 2: the table has to begin with 0 dB at 0 degrees"
expect_survived 'GAIN 30\n' "line 1: the table has to begin with 0 dB at 0 degrees"

# These crash it as the patterns are loaded.
expect_survived '' "line 0: expected GAIN and a number"
expect_survived '\377\000\376\n' "line 1: expected GAIN and a number"
expect_survived 'GAIN 385\n0 0\n180 50\n' "line 1: the gain has to be from -100 to 100 dBi"

# Several patterns crash it in one screen. `early` does as it's loaded. `later` and `odd` both do for
# Victim, one straight after the other, and then its pair with Wide needs the reloaded dish. `last`
# does for Yonder, once more pairs have been judged.
head -n 5 hops.csv > several.csv
cat >> several.csv <<'END'
Victim,28,4,C,0,0.2,50,dish,8000,20,D,0,0.3,50,dish,,
W1,28,4,E,1,0,50,early,8000,20,F,1,0.1,50,dish,,
W2,28,4,G,2,0,50,later,8000,20,H,2,0.1,50,dish,,
W3,28,4,I,3,0,50,odd,8000,20,J,3,0.1,50,dish,,
Wide,28,4,A,0,0,50,dish,8000,20,B,0,0.1,50,dish,,
Yonder,28,4,K,4,0,50,dish,9500,20,L,4,0.1,50,last,,
Zulu,28,4,M,5,0,50,dish,9500,20,N,5,0.1,50,dish,,
END

# Without the hops that use them, the same pairs are judged for the degraded receivers.
grep -v ',early,\|,later,\|,odd,\|,last,' several.csv > hops.csv
expect_exit 1
[ "$(grep -c ': degraded by' out)" = 3 ] || fail "expected three degraded receivers"
grep -v '^Receivers:\|^Pairs:' out | awk '
  /^Victim/ { sub(/degraded by/, "degraded by at least"); totals = NR + 1 }
  { print }
  NR == totals { print "  3 of 4 pairs not judged" }' > expected
cat >> expected <<'END'
Not fully screened:
  W1 at F, 8000 MHz: 2 of 4 pairs not judged
  W2 at H, 8000 MHz: 2 of 4 pairs not judged
  W3 at J, 8000 MHz: 2 of 4 pairs not judged
  Wide at B, 8000 MHz: 3 of 4 pairs not judged
  Yonder at L, 9500 MHz: 1 of 1 pair not judged

Unusable antenna models:
  early: its pattern failed again after reloading, and the log says why
  later: its pattern failed again after reloading, and the log says why
  odd: its pattern failed again after reloading, and the log says why
  last: its pattern failed again after reloading, and the log says why

Receivers: 3 degraded by more than 1 dB, 3 clear, 5 unknown
Pairs: 13 judged, 13 not judged
END

mv several.csv hops.csv
printf 'GAIN\n' > patterns/early.pat
for model in later odd last; do printf 'GAIN 30\n0 0\n90 40\n' > "patterns/$model.pat"; done
expect_exit 3
diff expected out
for model in early later odd last; do
  [ "$(grep -cF "$model.pat, line" err)" = 2 ] || fail "expected two crashes for $model"
done

# This slip for 3.5, if it were read as 35 dB, would clear two receivers that are badly degraded.
head -n 1 hops.csv > slip.csv
cat >> slip.csv <<'END'
H1,28,4,Millbrook,51.000,-2.000,180,dish-1.8m,7442,24,Beacon Hill,51.020,-1.700,260,dish-1.8m,7596,24
NEW,28,4,Westmoor,50.985,-2.100,140,dish-0.6m,7456,27,Church End,51.010,-1.920,160,dish-0.6m,,
END
cat > expected <<'END'
Not fully screened:
  H1 at Beacon Hill, 7442 MHz: 1 of 1 pair not judged
  NEW at Church End, 7456 MHz: 1 of 1 pair not judged

Unusable antenna models:
  dish-0.6m: its pattern failed again after reloading, and the log says why

Receivers: 0 degraded by more than 20 dB, 1 clear, 2 unknown
Pairs: 0 judged, 2 not judged
END

mv slip.csv hops.csv
printf 'GAIN 31\n0 0\n2.3 3_5\n6 16\n20 27\n60 36\n100 54\n180 56\n' > patterns/dish-0.6m.pat
printf 'GAIN 40.5\n0 0\n0.8 3\n2 18\n5 26\n20 38\n60 46\n100 64\n180 66\n' > patterns/dish-1.8m.pat
expect_exit 3 --allowed 20
diff expected out
grep -qF "dish-0.6m.pat, line 3: '3_5' isn't a number" err || fail "expected the slip to be named"

# A proposal mends that slip by changing the model. Python crashes in the region before, and the
# region after is then judged with reloaded patterns.
{
  echo "action,$(head -n 1 hops.csv)"
  echo "change,$(tail -n 1 hops.csv | sed 's/dish-0.6m/mended/g')"
} > proposal.csv
cat > expected <<'END'
Not fully screened:
  H1 at Beacon Hill, 7442 MHz: at least 0.00 dB before, 25.75 dB after
  NEW at Church End, 7456 MHz: at least 0.00 dB before, 35.30 dB after

Unusable antenna models:
  dish-0.6m: its pattern failed again after reloading, and the log says why

Proposal: 0 added, 1 changed, 0 withdrawn, with 1 dB allowed
Receivers reached: 0 harmed, 0 relieved, 0 unharmed, 2 unknown
Pairs before: 0 judged, 2 not judged
Pairs after: 2 judged, 0 not judged
END

sed 's/3_5/3/' patterns/dish-0.6m.pat > patterns/mended.pat
expect_exit 3 --proposal proposal.csv
diff expected out
[ "$(grep -cF "dish-0.6m.pat, line" err)" = 2 ] || fail "expected two crashes for both regions"

# One model's table crashes Python, and spoils only its own pairs. No pair needs the idle model's
# table, so its fault isn't reported.
{
  head -n 2 hops.csv
  echo 'H2,28,4,Oakfield,51.150,-2.050,150,cracked,7442,20,Longdown,51.160,-1.850,210,dish-0.6m,7596,20'
  echo 'H3,14,5,Castle Farm,50.900,-1.900,120,idle,7477,18,Quarry,50.850,-1.750,170,dish-1.8m,7631,18'
  tail -n 1 hops.csv
} > idle.csv
cat > expected <<'END'
NEW at Church End, 7456 MHz: degraded by at least 35.30 dB
  interference -60.2 dBm from 1 transmitter, noise -95.5 dBm
  1 of 2 pairs not judged
  hop  from         dBm  share   km  tx angle  rx angle
  H1   Millbrook  -60.2   100%  5.7       5.1       1.2

H1 at Beacon Hill, 7442 MHz: degraded by at least 25.75 dB
  interference -69.8 dBm from 1 transmitter, noise -95.5 dBm
  1 of 2 pairs not judged
  hop  from        dBm  share    km  tx angle  rx angle
  NEW  Westmoor  -69.8   100%  28.3       4.4       1.8

Not fully screened:
  H2 at Oakfield, 7596 MHz: 1 of 1 pair not judged

Unusable antenna models:
  cracked: its pattern failed again after reloading, and the log says why

Receivers: 2 degraded by more than 1 dB, 4 clear, 1 unknown
Pairs: 5 judged, 3 not judged
END

mv idle.csv hops.csv
mv patterns/mended.pat patterns/dish-0.6m.pat
printf 'GAIN 31\n0 0\n90 -1\n180 56\n' > patterns/cracked.pat
printf 'GAIN 31\n0 0\n90 40\n' > patterns/idle.pat
expect_exit 3
diff expected out
grep -qF "cracked.pat, line 3" err || fail "expected the cracked table's line"
