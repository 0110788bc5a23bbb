#!/bin/sh
# The finest grid that the options allow still accounts for every photon.
set -eu

code=0
"$PROGRAM" report "$(dirname "$0")/../examples/painted.json" \
  --along 1000 --across 1000 --photons 1 > out || code=$?
test "$code" = 1
grep -Eq '^  all photons +1000000 ' out

# A timed design keeps figures for each of those positions, and has every slice judged.
sed 's/20000/1/' "$(dirname "$0")/../examples/timed.json" > timed.json
code=0
"$PROGRAM" report timed.json --along 1000 --across 1000 --photons 1 > out || code=$?
test "$code" = 1
grep -q 'Poorly timed slices: 1000 of 1000' out
