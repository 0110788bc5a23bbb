#!/bin/sh
# Runs the built program, $PROGRAM, on designs whose answers need a warning.
set -eu
top=$(dirname "$0")/..
. "$top/test/helpers"

# The first row of sensors lines up with the grid, which hides that the bar is mostly dim.
cat > in-step.json <<END
{
  "bar": {"length_mm": 1000, "width_mm": 10, "thickness_mm": 10},
  "plastic": {"absorption_length_mm": 2100},
  "finish": {"surface": "polished", "wrap": "black_paint"},
  "sensors": [
    {"name": "side", "face": "front", "x_mm": [22, 28], "z_mm": [2, 8], "efficiency": 0.4,
     "row": {"count": 20, "along": "x", "pitch_mm": 50}}
  ],
  "target": {"photons_per_event": 20000, "threshold_photoelectrons": 40, "detected_percent": 99}
}
END
vary in-step.json pitch_mm=45 > dim.json

# Prints a two-ended bar with a sensor whose middle is at x=403, and one more where asked.
with_side_sensors() {
  cat <<END
{
  "bar": {"length_mm": 1000, "width_mm": 60, "thickness_mm": 10},
  "plastic": {"absorption_length_mm": 2100},
  "finish": {"surface": "polished", "wrap": "foil"},
  "sensors": [
    {"name": "near", "face": "left", "y_mm": [27, 33], "z_mm": [2, 8], "efficiency": 0.4},
    {"name": "far", "face": "right", "y_mm": [27, 33], "z_mm": [2, 8], "efficiency": 0.4},
    {"name": "a", "face": "front", "x_mm": [400, 406], "efficiency": 0.4},
    {"name": "b", "face": "$1", "x_mm": [$2], "efficiency": 0.4}
  ],
  "target": {"photons_per_event": 20000, "threshold_photoelectrons": 40, "detected_percent": 99}
}
END
}

with_side_sensors front '500.999, 504.999' > under.json
with_side_sensors front '501, 505' > exactly.json
with_side_sensors back '451, 455' > opposite.json
expect 1 compare in-step.json dim.json under.json exactly.json opposite.json --photons 5000 <<END
Designs tested at 20 x 3 positions with 5,000 photons each (seed 1)
  design         verdict  collected  mean p.e.  dimmest p.e.  events detected  spread ns  at bounce limit
  opposite.json  PASS         5.50%      441.5         300.0          100.00%       7.26                0
  under.json     PASS         5.51%      441.2         296.0          100.00%       7.39                0
  exactly.json   PASS         5.51%      441.2         296.0          100.00%       7.39                0
  in-step.json   PASS         9.15%      726.1         204.0          100.00%       2.32                0
  dim.json       FAIL         1.58%      127.3           0.0            0.00%       2.77                0
  under.json: The grid may miss dim spots between sensors. Raise --along to be sure.
  in-step.json: The grid may miss dim spots between sensors. Raise --along to be sure.
  opposite.json and under.json are too close to rank. Raise --photons to be sure.
  under.json and exactly.json are too close to rank. Raise --photons to be sure.
  exactly.json and in-step.json are too close to rank. Raise --photons to be sure.
END

# This bar's worst resolution is 0.341 ns, which is within sampling error of 0.289 to 0.416 ns.
for target in 288 289 416 417; do
  vary "$top/examples/timed.json" photons_per_event=4000 threshold_photoelectrons=10 \
    trigger_photoelectrons=2 resolution_ns=0.$target > ${target}ps.json
done

expect 1 compare 288ps.json 289ps.json 416ps.json 417ps.json --along 2 --photons 40000 <<END
Designs tested at 2 x 3 positions with 40,000 photons each (seed 1)
  design      verdict  collected  mean p.e.  dimmest p.e.  events detected  spread ns  at bounce limit  events timed  resolution ns
  416ps.json  PASS         3.19%       50.4          47.4          100.00%       7.53                0       100.00%          0.341
  417ps.json  PASS         3.19%       50.4          47.4          100.00%       7.53                0       100.00%          0.341
  288ps.json  FAIL         3.19%       50.4          47.4          100.00%       7.53                0       100.00%          0.341
  289ps.json  FAIL         3.19%       50.4          47.4          100.00%       7.53                0       100.00%          0.341
  416ps.json: The resolution is within sampling error of its target. Raise --photons to be sure.
  289ps.json: The resolution is within sampling error of its target. Raise --photons to be sure.
  416ps.json and 417ps.json are too close to rank. Raise --photons to be sure.
  288ps.json and 289ps.json are too close to rank. Raise --photons to be sure.
END

# The film is truly the brighter, but more of its photons reach this limit.
vary "$top/examples/foil.json" efficiency=0.5 > foil.json
cat > film.json <<END
{
  "bar": {"length_mm": 1000, "width_mm": 60, "thickness_mm": 10},
  "plastic": {"absorption_length_mm": 2100},
  "finish": {"surface": "cast", "wrap": "mirror_film"},
  "sensors": [{"name": "near", "face": "left", "y_mm": [27, 33], "z_mm": [2, 8], "efficiency": 0.4}],
  "target": {"photons_per_event": 20000, "threshold_photoelectrons": 40, "detected_percent": 99}
}
END
expect 0 compare film.json foil.json --along 2 --across 1 --photons 200000 --bounce-limit 100 <<END
Designs tested at 2 x 1 positions with 200,000 photons each (seed 1)
  design     verdict  collected  mean p.e.  dimmest p.e.  events detected  spread ns  at bounce limit
  foil.json  PASS         1.38%      138.9         118.4          100.00%       4.96            48151
  film.json  PASS         1.63%      133.7         112.6          100.00%       5.53           124730
  foil.json: The bounce limit may have changed these figures. Raise --bounce-limit.
  film.json: The bounce limit may have changed these figures. Raise --bounce-limit.
  foil.json and film.json are too close to rank. Raise --photons to be sure.
END

# A few photons at the limit can be over 1% of a position's signal. No design gets both warnings.
cp "$top/examples/foil.json" "$top/examples/ground.json" "$top/examples/two-ended.json" .
expect 1 compare foil.json ground.json two-ended.json --along 2 --across 1 --photons 50000 --bounce-limit 600 <<END
Designs tested at 2 x 1 positions with 50,000 photons each (seed 1)
  design          verdict  collected  mean p.e.  dimmest p.e.  events detected  spread ns  at bounce limit
  two-ended.json  PASS         3.10%      250.6         243.2          100.00%       7.17                1
  foil.json       PASS         1.73%      138.8         123.2          100.00%       7.59                5
  ground.json     FAIL         1.18%       91.4          24.0            0.17%       5.56              121
  foil.json: The bounce limit may have changed these figures. Raise --bounce-limit.
  ground.json: The photons at the bounce limit could make up the shortfall. Raise --bounce-limit.
END
