#!/bin/sh
# The finest grid that the options allow still accounts for every photon.
set -eu
top=$(dirname "$0")/..
. "$top/test/helpers"

code=0
"$PROGRAM" report "$top/examples/painted.json" \
  --along 1000 --across 1000 --photons 1 > out || code=$?
test "$code" = 1
grep -Eq '^  all photons +1000000 ' out

# A timed design keeps figures for each of those positions, and has every slice judged.
vary "$top/examples/timed.json" photons_per_event=1 > timed.json
code=0
"$PROGRAM" report timed.json --along 1000 --across 1000 --photons 1 > out || code=$?
test "$code" = 1
grep -q 'Poorly timed slices: 1000 of 1000' out
