#!/bin/sh
# Tries symbolic links, which are the one way left for a model's name to lead out of the folder.
set -eu

mkdir patterns patterns/maker elsewhere
printf 'GAIN 40\n0 0\n180 60\n' | tee patterns/dish.pat patterns/maker/horn.pat > elsewhere/dish.pat
ln -s dish.pat patterns/link_in.pat
ln -s ../elsewhere/dish.pat patterns/link_out.pat
ln -s "$PWD/elsewhere/dish.pat" patterns/link_absolute.pat
ln -s ../elsewhere patterns/door

# Each hop has a channel to itself, so there are no pairs, and the report only lists the models.
cat > hops.csv <<'END'
hop,bandwidth_mhz,noise_figure_db,a_site,a_latitude,a_longitude,a_height_m,a_antenna,a_frequency_mhz,a_power_dbm,b_site,b_latitude,b_longitude,b_height_m,b_antenna,b_frequency_mhz,b_power_dbm
H1,28,4,A,0,0,50,link/in,7000,20,B,0,0.1,50,dish,,
H2,28,4,A,0,0,50,link/out,7100,20,B,0,0.1,50,dish,,
H3,28,4,A,0,0,50,link/absolute,7200,20,B,0,0.1,50,dish,,
H4,28,4,A,0,0,50,door/dish,7300,20,B,0,0.1,50,dish,,
H5,28,4,A,0,0,50,maker/horn,7400,20,B,0,0.1,50,dish,,
END
cat > expected <<'END'
Unusable antenna models:
  link/out: "patterns/link_out.pat": access is denied
  link/absolute: "patterns/link_absolute.pat": access is denied
  door/dish: "patterns/door_dish.pat": no such file or folder
  maker/horn: "patterns/maker_horn.pat": no such file or folder

Receivers: 0 degraded by more than 1 dB, 5 clear, 0 unknown
Pairs: 0 judged, 0 not judged
END

"$PROGRAM" hops.csv patterns > out
diff expected out
