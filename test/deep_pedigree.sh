#!/bin/sh
# No pedigree is too deep for `kinship`, which needs no other file.
set -eu
. "$(dirname "$0")/helpers.sh"

# One line of 100,000 generations. Its ends have a kinship of 1/2^100001, which has 30,104 digits.
mkdir deep
awk 'BEGIN { print "clone,mother,father\nc0,,"; for (c = 1; c <= 100000; c++) print "c" c ",c" c - 1 "," }' \
  > deep/pedigree.csv
expect_exit 0 "$PROGRAM" kinship deep c0 c100000
grep -q '^1/1998004186.*218752$' out
[ "$(wc -c < out)" -eq 30107 ]

expect_exit 2 "$PROGRAM" check deep
grep -qF 'flowering.csv": no such file or folder' err
