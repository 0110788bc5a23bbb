#!/bin/sh
# Runs the built program, $PROGRAM, on the example designs. It starts in an empty folder.
set -eu
top=$(dirname "$0")/..
. "$top/test/helpers"
examples=$top/examples

"$PROGRAM" report "$examples/foil.json" > first
grep -q '^PASS$' first

# The seed alone decides the report, however the cores share the work.
for cores in 1 3; do
  STET_CORES=$cores "$PROGRAM" report "$examples/foil.json" > again
  cmp first again
done

code=0
untimed=$(printf 'examples/%s.json ' foil ground painted two-ended)
(cd "$top" && "$PROGRAM" compare $untimed) > ranking || code=$?
test "$code" = 1
awk '$1 ~ /json$/ { print $1, $2 }' ranking > verdicts
diff - verdicts <<END
examples/two-ended.json PASS
examples/foil.json PASS
examples/ground.json FAIL
examples/painted.json FAIL
END

# White paper is truly 6% dimmer than foil. This seed ranks it first, and has to say it's unsure.
cp "$examples/foil.json" foil.json
vary foil.json wrap='"white_paper"' > white_paper.json
"$PROGRAM" compare foil.json white_paper.json --seed 3 > close
test "$(tail -n 1 close)" \
  = '  white_paper.json and foil.json are too close to rank. Raise --photons to be sure.'
