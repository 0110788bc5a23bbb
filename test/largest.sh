#!/bin/sh
# The finest grid that the options allow still accounts for every photon.
set -eu

code=0
"$PROGRAM" report "$(dirname "$0")/../examples/painted.json" \
  --along 1000 --across 1000 --photons 1 > out || code=$?
test "$code" = 1
grep -Eq '^  all photons +1000000 ' out
