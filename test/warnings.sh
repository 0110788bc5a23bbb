#!/bin/sh
# Runs the built program, $PROGRAM, on designs whose answers need a warning.
set -eu
top=$(dirname "$0")/..
. "$top/test/expect"

# The first row of sensors lines up with the grid, which hides that the bar is mostly dim.
cat > in-step.json <<END
{
  "bar": {"length_mm": 1000, "width_mm": 10, "thickness_mm": 10},
  "plastic": {"absorption_length_mm": 2100},
  "finish": {"surface": "polished", "wrap": "black_paint"},
  "sensors": [
    {"name": "side", "face": "front", "x_mm": [22, 28], "z_mm": [2, 8], "efficiency": 0.4,
     "row": {"count": 20, "along": "x", "pitch_mm": 50}}
  ],
  "target": {"photons_per_event": 20000, "threshold_photoelectrons": 40, "detected_percent": 99}
}
END
sed 's/"pitch_mm": 50/"pitch_mm": 45/' in-step.json > dim.json

# Prints examples/two-ended.json with a sensor whose middle is at x=403, and one more.
with_side_sensors() {
  a='{"name": "a", "face": "front", "x_mm": [400, 406], "efficiency": 0.4}'
  b="{\"name\": \"b\", \"face\": \"$1\", \"x_mm\": [$2], \"efficiency\": 0.4}"
  sed "/\"far\"/s/\$/, $a, $b/" "$top/examples/two-ended.json"
}

with_side_sensors front '500.999, 504.999' > under.json
with_side_sensors front '501, 505' > exactly.json
with_side_sensors back '451, 455' > opposite.json
expect 1 compare in-step.json dim.json under.json exactly.json opposite.json --photons 5000 <<END
Designs tested at 20 x 3 positions with 5,000 photons each (seed 1)
  design         verdict  collected  mean p.e.  dimmest p.e.  events detected  spread ns  at bounce limit
  opposite.json  PASS         5.50%      441.5         300.0          100.00%       7.26                0
  under.json     PASS         5.51%      441.2         296.0          100.00%       7.39                0
  exactly.json   PASS         5.51%      441.2         296.0          100.00%       7.39                0
  in-step.json   PASS         9.15%      726.1         204.0          100.00%       2.32                0
  dim.json       FAIL         1.58%      127.3           0.0            0.00%       2.77                0
  under.json: The grid may miss dim spots between sensors. Raise --along to be sure.
  in-step.json: The grid may miss dim spots between sensors. Raise --along to be sure.
  opposite.json and under.json are too close to rank. Raise --photons to be sure.
  under.json and exactly.json are too close to rank. Raise --photons to be sure.
  exactly.json and in-step.json are too close to rank. Raise --photons to be sure.
END
