#!/bin/sh
# Planning for 10,000 trees, 5 m apart, takes under a minute where a little pollen carries 300 m.
set -eu
. "$(dirname "$0")/helpers.sh"

plant_blocks far 100 '7.5,1 15,0.3 30,0.1 300,0.01'
timeout 60 "$PROGRAM" plan far > planned \
  || { echo "plan far: exit code $?, where 124 is too slow"; exit 1; }

# The checksum pins all 9,900 removals, and their order.
[ "$(cksum < planned)" = '842725212 310728' ] \
  || { echo 'plan far: the report has changed'; head -n 6 planned; tail -n 2 planned; exit 1; }
