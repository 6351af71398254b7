#!/bin/sh
# Whatever is being printed, long or short, losing it gives exit code 3.
set -eu
. "$(dirname "$0")/helpers.sh"

plant_blocks large 200 5,1 'y == 1 ? "remove" : "alive"'
if [ -w /dev/full ]; then
  for words in 'check large' 'sources large' 'sources large T0' 'kinship large C0 C1' \
    'check --help' 'sources --help' 'kinship -h' --help; do
    code=0
    "$PROGRAM" $words > /dev/full 2> err || code=$?
    [ "$code" = 3 ] || { echo "$words into a full disk: expected exit code 3, but got $code"; exit 1; }
  done
fi
