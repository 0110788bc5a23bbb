#!/bin/sh
# Runs the built program, $PROGRAM, on the example designs. It starts in an empty folder.
set -eu
examples=$(dirname "$0")/../examples

"$PROGRAM" report "$examples/foil.json" > first
grep -q '^PASS$' first

# The seed alone decides the report, however the cores share the work.
for cores in 1 3; do
  STET_CORES=$cores "$PROGRAM" report "$examples/foil.json" > again
  cmp first again
done

code=0
(cd "$examples/.." && "$PROGRAM" compare examples/*.json) > ranking || code=$?
test "$code" = 1
awk '$1 ~ /json$/ { print $1, $2 }' ranking > verdicts
diff - verdicts <<END
examples/two-ended.json PASS
examples/foil.json PASS
examples/ground.json FAIL
examples/painted.json FAIL
END

# README.md shows this comparison, figure for figure.
sed -n '/^    Designs tested/,/^$/s/^    //p' "$examples/../README.md" | diff - ranking
