#!/bin/sh
# `check` and `sources` give the right answers for 40,000 trees.
set -eu
. "$(dirname "$0")/helpers.sh"

expect_line() {
  grep -qxF -- "$1" out || { echo "expected '$1', but got: $(tail -5 out)"; exit 1; }
}

# 200 by 200 trees, where pollen reaches only the four nearest. The second row is to be removed.
plant_blocks large 200 5,1 'y == 1 ? "remove" : "alive"'

# The four corners have two partners. The removals add the rest of the first row, and both ends of
# the third.
expect_exit 1 "$PROGRAM" check large
expect_line '4 faults now, and 204 after the removals.'
expect_line 'Faults that the removals would create (200):'
expect_exit 0 "$PROGRAM" check large --min-partners 1
expect_line '0 faults now, and 0 after the removals.'
expect_exit 0 "$PROGRAM" sources large
[ "$(grep -c 'gets pollen from' out)" = 40000 ]
