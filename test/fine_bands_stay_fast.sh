#!/bin/sh
# A weighting that's tabulated finely takes about as long as a coarse one, and means the same.
set -eu
. "$(dirname "$0")/helpers.sh"

# 40 by 40 trees, 5 m apart, which are all in range of each other.
plant_blocks coarse 40 '50,4 300,1'

# The same weights, for each centimeter.
cp -R coarse fine
awk 'BEGIN { print "up_to,weight"; for (cm = 1; cm <= 30000; cm++) print cm / 100 "," (cm <= 5000 ? 4 : 1) }' \
  > fine/weights.csv

# Each takes a second or two. Trying the bands one by one would take minutes.
for orchard in coarse fine; do
  timeout 30 "$PROGRAM" check $orchard --close 1 > $orchard.out \
    || { echo "check $orchard: exit code $?, where 124 is too slow"; exit 1; }
  timeout 30 "$PROGRAM" sources $orchard T0 T820 >> $orchard.out
done
cmp coarse.out fine.out
