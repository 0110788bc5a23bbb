#!/bin/sh
# Runs the built program, $PROGRAM, on designs with rows. It starts in an empty folder.
set -eu

# Prints a design with these sensors, and these two ends.
design() {
  cat <<END
{
  "bar": {"length_mm": 1000, "width_mm": 100, "thickness_mm": 10},
  "plastic": {"absorption_length_mm": 2100},
  "finish": {"surface": "polished", "wrap": "foil"},
  "sensors": [${1%,}],
  "target": {"photons_per_event": 1000, "threshold_photoelectrons": 20, "detected_percent": 90},
  "timing": {"ends": [[${2%,}], [${3%,}]], "trigger_photoelectrons": 2, "resolution_ns": 5}
}
END
}

# The longest row on every face gives the same report as its 600 sensors written out by hand.
rows='' by_hand=''
for face in left right front back bottom top; do
  case $face in
    left | right) axis=y pitch=1 ;;
    *) axis=x pitch=10 ;;
  esac

  shared="\"face\": \"$face\", \"efficiency\": 0.4, \"${axis}_mm\""
  rows="$rows{\"name\": \"$face\", $shared: [0.1, 0.9],
    \"row\": {\"count\": 100, \"along\": \"$axis\", \"pitch_mm\": $pitch}},"
  for number in $(seq 100); do
    from=$(((number - 1) * pitch))
    by_hand="$by_hand{\"name\": \"$face.$number\", $shared: [$from.1, $from.9]},"
  done
done

design "$rows" '"left"' '"right"' > rows.json
design "$by_hand" "$(printf '"left.%s",' $(seq 100))" "$(printf '"right.%s",' $(seq 100))" \
  > by_hand.json
options='--along 20 --across 100 --photons 1000'
"$PROGRAM" report by_hand.json $options > expected
"$PROGRAM" report rows.json $options > out
cmp expected out
test "$(grep -c '^Arrival times' out)" = 600
grep -Eq '^  all photons +2000000 ' out

# The example has six sensors at each end.
top=$(dirname "$0")/..
"$PROGRAM" report "$top/examples/rows.json" --along 2 > out
test "$(grep -c '^Arrival times' out)" = 12
