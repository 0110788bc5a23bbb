#!/bin/sh
# Runs the built program, $PROGRAM, on the example designs. It starts in an empty folder.
set -eu
examples=$(dirname "$0")/../examples

"$PROGRAM" report "$examples/foil.json" > first
grep -q '^PASS$' first

# The seed alone decides the report, however the cores share the work.
"$PROGRAM" report "$examples/foil.json" > second
cmp first second

code=0
(cd "$examples" && "$PROGRAM" compare *.json) > ranking || code=$?
test "$code" = 1
awk '$1 ~ /json$/ { print $1, $2 }' ranking > verdicts
diff - verdicts <<END
two-ended.json PASS
foil.json PASS
ground.json FAIL
painted.json FAIL
END
