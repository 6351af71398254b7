#!/bin/sh
# A weighting that's tabulated finely takes about as long as a coarse one, and means the same.
set -eu

# 40 by 40 trees, 5 m apart, which are all in range of each other.
mkdir coarse
awk 'BEGIN { print "clone,mother,father"; for (c = 0; c < 25; c++) print "C" c ",," }' \
  > coarse/pedigree.csv
awk 'BEGIN { print "clone,start,end"; for (c = 0; c < 25; c++) print "C" c ",2026-05-01,2026-05-20" }' \
  > coarse/flowering.csv
awk 'BEGIN {
  print "tree,clone,x,y,status"
  for (y = 0; y < 40; y++) for (x = 0; x < 40; x++)
    print "T" y "-" x ",C" (y % 5) * 5 + x % 5 "," 5 * x "," 5 * y ",alive"
}' > coarse/map.csv
printf 'up_to,weight\n50,4\n300,1\n' > coarse/weights.csv

# The same weights, for each centimeter.
cp -R coarse fine
awk 'BEGIN { print "up_to,weight"; for (cm = 1; cm <= 30000; cm++) print cm / 100 "," (cm <= 5000 ? 4 : 1) }' \
  > fine/weights.csv

# Each takes a second or two. Trying the bands one by one would take minutes.
for orchard in coarse fine; do
  timeout 30 "$PROGRAM" check $orchard --close 1 > $orchard.out \
    || { echo "check $orchard: exit code $?, where 124 is too slow"; exit 1; }
  timeout 30 "$PROGRAM" sources $orchard T0-0 T20-20 >> $orchard.out
done
cmp coarse.out fine.out
