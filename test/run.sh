#!/bin/sh
# Runs the built program, $PROGRAM, on a large orchard and a very deep pedigree.
set -eu

# Runs a command, saves what it prints in the files out and err, and checks its exit code.
expect_exit() {
  expected_code=$1
  shift
  code=0
  "$@" > out 2> err || code=$?
  if [ "$code" != "$expected_code" ]; then
    echo "$*: expected exit code $expected_code, but got $code: $(cat err)"
    exit 1
  fi
}

expect_line() {
  grep -qxF -- "$1" out || { echo "expected '$1', but got: $(tail -5 out)"; exit 1; }
}

# 200 by 200 trees, 5 m apart, where pollen reaches only the four nearest. The 25 unrelated clones
# repeat in blocks of 5 by 5, so a tree's neighbors all differ. The second row is to be removed.
mkdir large
awk 'BEGIN { print "clone,mother,father"; for (c = 0; c < 25; c++) print "C" c ",," }' \
  > large/pedigree.csv
awk 'BEGIN { print "clone,start,end"; for (c = 0; c < 25; c++) print "C" c ",2026-05-01,2026-05-20" }' \
  > large/flowering.csv
printf 'up_to,weight\n5,1\n' > large/weights.csv
awk 'BEGIN {
  print "tree,clone,x,y,status"
  for (y = 0; y < 200; y++) for (x = 0; x < 200; x++)
    print "T" y "-" x ",C" (y % 5) * 5 + x % 5 "," 5 * x "," 5 * y "," (y == 1 ? "remove" : "alive")
}' > large/map.csv

# The four corners have two partners. The removals add the rest of the first row, and both ends of
# the third.
expect_exit 1 "$PROGRAM" check large
expect_line '4 faults now, and 204 after the removals.'
expect_line 'Faults that the removals would create (200):'
expect_exit 0 "$PROGRAM" check large --min-partners 1
expect_line '0 faults now, and 0 after the removals.'
expect_exit 0 "$PROGRAM" sources large
[ "$(grep -c 'gets pollen from' out)" = 40000 ]

# One line of 100,000 generations. Its ends have a kinship of 1/2^100001, which has 30,104 digits.
mkdir deep
awk 'BEGIN { print "clone,mother,father\nc0,,"; for (c = 1; c <= 100000; c++) print "c" c ",c" c - 1 "," }' \
  > deep/pedigree.csv
expect_exit 0 "$PROGRAM" kinship deep c0 c100000
grep -q '^1/1998004186.*218752$' out
[ "$(wc -c < out)" -eq 30107 ]

expect_exit 2 "$PROGRAM" check deep
grep -qF 'flowering.csv": no such file or folder' err

# Whatever is being printed, losing it gives exit code 3.
if [ -w /dev/full ]; then
  for words in 'check large' 'sources large' 'sources large T0-0' 'kinship large C0 C1' \
    'check --help' 'sources --help' 'kinship -h' --help; do
    code=0
    "$PROGRAM" $words > /dev/full 2> err || code=$?
    [ "$code" = 3 ] || { echo "$words into a full disk: expected exit code 3, but got $code"; exit 1; }
  done
fi
