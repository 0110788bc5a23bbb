#!/bin/sh
# Runs the built program, $PROGRAM, on timed designs. It starts in an empty folder.
set -eu
top=$(dirname "$0")/..
example=$top/examples/timed.json

# README.md shows this table, figure for figure.
"$PROGRAM" report "$example" --along 5 --photons 200000 > out
grep -A 6 '^Event timing' out > table
sed -n '/^    Event timing/,/^$/s/^    //p' "$top/README.md" | diff - table

# The seed alone decides the report, however the cores share the work.
STET_CORES=1 "$PROGRAM" report "$example" --along 4 > one
STET_CORES=3 "$PROGRAM" report "$example" --along 4 > three
cmp one three

# Grinding narrows the spread of single photons, and yet fails on timing alone.
cp "$example" polished.json
sed 's/polished/ground/; s/foil/ptfe/' polished.json > ground.json
code=0
"$PROGRAM" compare ground.json polished.json > ranking || code=$?
test "$code" = 1
awk '$1 ~ /json$/ { print $1, $2, $6, $7, $10 }' ranking > figures
diff - figures <<END
polished.json PASS 100.00% 7.37 0.168
ground.json FAIL 100.00% 5.95 1.150
END

# A trigger that's right at a huge signal is the slowest to work out. It's reached half of the time.
sensors=$(for face in left right front back bottom top; do
  printf '{"name": "%s", "face": "%s", "efficiency": 1, "coupling_index": 1.58},' $face $face
done)
cat > cube.json <<END
{
  "bar": {"length_mm": 1, "width_mm": 1, "thickness_mm": 1},
  "plastic": {"absorption_length_mm": 1000000000000},
  "finish": {"surface": "polished", "wrap": "bare"},
  "sensors": [${sensors%,}],
  "target": {"photons_per_event": 10000000, "threshold_photoelectrons": 1, "detected_percent": 49},
  "timing": {
    "ends": [["left", "right", "front", "back", "bottom", "top"]],
    "trigger_photoelectrons": 10000000,
    "resolution_ns": 3
  }
}
END
"$PROGRAM" report cube.json --along 1 --across 1 --photons 10000000 > out
grep -A 2 '^Event timing' out | grep -Eq '^ +0.5 +50.00% '
