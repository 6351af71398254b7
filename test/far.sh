#!/bin/sh
# Plans for 10,000 trees, 5 m apart, where a little pollen carries 300 m.
set -eu

# 25 unrelated clones flower together, and repeat in blocks of 5 by 5.
mkdir far
printf 'up_to,weight\n7.5,1\n15,0.3\n30,0.1\n300,0.01\n' > far/weights.csv
awk 'BEGIN { print "clone,mother,father"; for (c = 0; c < 25; c++) print "C" c ",," }' \
  > far/pedigree.csv
awk 'BEGIN { print "clone,start,end"; for (c = 0; c < 25; c++) print "C" c ",2026-05-01,2026-05-20" }' \
  > far/flowering.csv
awk 'BEGIN {
  print "tree,clone,x,y,status"
  for (y = 0; y < 100; y++) for (x = 0; x < 100; x++)
    print "T" 100 * y + x ",C" (y % 5) * 5 + x % 5 "," 5 * x "," 5 * y ",alive"
}' > far/map.csv

timeout 60 "$PROGRAM" plan far > planned \
  || { echo "plan far: exit code $?, where 124 is too slow"; exit 1; }

# The checksum pins all 9,900 removals, and their order.
[ "$(cksum < planned)" = '842725212 310728' ] \
  || { echo 'plan far: the report has changed'; head -n 6 planned; tail -n 2 planned; exit 1; }
