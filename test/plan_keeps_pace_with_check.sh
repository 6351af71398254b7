#!/bin/sh
# However far pollen carries, and whatever is planted, planning takes only a few times as long as
# checking. Work that grows with the square of a tree's partners, at each turn, would break that.
set -eu
. "$(dirname "$0")/helpers.sh"

# 60 by 60 trees, 5 m apart, are drawn from `clones` clones, in `families` sets of half siblings.
# One in 50 is marked.
plant_families() {
  folder=$1 reach=$2 clones=$3 families=$4
  {
    seq -f 'P%g,,' 0 $((families - 1))
    for c in $(seq 0 $((clones - 1))); do echo "C$c,P$((c % families)),"; done
  } | plant "$folder" 60 "7.5,1 30,0.1 $reach,0.01" "\"C\" draw % $clones" \
    't % 50 == 0 ? "remove" : "alive"'
}

plan_keeps_pace() {
  folder=$1
  shift
  start=$(date +%s)
  "$PROGRAM" check "$folder" > checked || [ $? = 1 ]
  limit=$((10 * ($(date +%s) - start + 1)))
  code=0
  timeout "$limit" "$PROGRAM" plan "$folder" "$@" > planned || code=$?
  [ "$code" -le 1 ] || { echo "plan $folder: exit code $code, where 124 is over $limit s"; exit 1; }
  [ "$(grep -c ' clears ' planned)" -gt 3000 ] || { echo "plan $folder: too few removals"; exit 1; }
}

plant_families strangers 500 25 25
plan_keeps_pace strangers

plant_families families 250 30 10
plan_keeps_pace families --cull C1 --cull C2
