#!/bin/sh
# However far pollen carries, and whatever is planted, planning takes only a few times as long as
# checking. Work that grows with the square of a tree's partners, at each turn, would break that.
set -eu

# 60 by 60 trees, 5 m apart, are drawn from `clones` clones, in `families` sets of half siblings.
plant() {
  folder=$1 reach=$2 clones=$3 families=$4
  mkdir "$folder"
  printf 'up_to,weight\n7.5,1\n30,0.1\n%s,0.01\n' "$reach" > "$folder/weights.csv"
  awk -v n="$clones" -v families="$families" 'BEGIN {
    print "clone,mother,father"
    for (f = 0; f < families; f++) print "P" f ",,"
    for (c = 0; c < n; c++) print "C" c ",P" c % families ","
  }' > "$folder/pedigree.csv"
  awk -F, 'NR == 1 { print "clone,start,end" } NR > 1 { print $1 ",2026-05-01,2026-05-20" }' \
    "$folder/pedigree.csv" > "$folder/flowering.csv"
  awk -v n="$clones" 'BEGIN {
    print "tree,clone,x,y,status"
    for (t = 0; t < 3600; t++) {
      draw = (draw * 1237 + 12345) % 1000003
      status = t % 50 == 0 ? "remove" : "alive"
      print "T" t ",C" draw % n "," 5 * (t % 60) "," 5 * int(t / 60) "," status
    }
  }' > "$folder/map.csv"
}

plan_keeps_pace() {
  folder=$1
  shift
  start=$(date +%s)
  "$PROGRAM" check "$folder" > checked || [ $? = 1 ]
  limit=$((10 * ($(date +%s) - start + 1)))
  code=0
  timeout "$limit" "$PROGRAM" plan "$folder" "$@" > planned || code=$?
  [ "$code" -le 1 ] || { echo "plan $folder: exit code $code, where 124 is over $limit s"; exit 1; }
  [ "$(grep -c ' clears ' planned)" -gt 3000 ] || { echo "plan $folder: too few removals"; exit 1; }
}

plant strangers 500 25 25
plan_keeps_pace strangers

plant families 250 30 10
plan_keeps_pace families --cull C1 --cull C2
