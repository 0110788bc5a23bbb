#!/bin/sh
# Runs the built program, $PROGRAM, on timed bars whose events differ across their width.
set -eu
top=$(dirname "$0")/..
. "$top/test/helpers"

# This square's positions fire at 0.49, 1.41 and 2.32 ns, so its events spread by 0.75 ns.
cat > panel.json <<END
{
  "bar": {"length_mm": 500, "width_mm": 500, "thickness_mm": 10},
  "plastic": {"absorption_length_mm": 2100},
  "finish": {"surface": "polished", "wrap": "foil"},
  "sensors": [{"name": "side", "face": "front", "efficiency": 0.4}],
  "target": {"photons_per_event": 20000, "threshold_photoelectrons": 40, "detected_percent": 99},
  "timing": {"ends": [["side"]], "trigger_photoelectrons": 5, "resolution_ns": 0.1}
}
END
expect 1 report panel.json --along 3 --photons 200000 <<END
A 500 x 500 x 10 mm bar, tested at 3 x 3 positions with 200,000 photons each (seed 1)

Light along the bar: the share that enters a sensor, and photoelectrons per event (* is dim)
     x mm  collected  y=83.333    y=250   y=416.667
   83.333     34.94%    2959.1   2759.6      2673.2   ##############################
      250     34.80%    2928.4   2741.4      2672.9   ##############################
  416.667     34.74%    2977.2   2739.3      2656.5   ##############################

Arrival times at sensor "side", in ns
     x mm  photoelectrons  sample  first  mean  spread
   83.333          2797.3   83919   0.44  5.30    3.34
      250          2780.9   83427   0.45  5.32    3.33
  416.667          2791.0   83730   0.44  5.32    3.35

Event timing at a trigger of 5 (* is poorly timed)
     x mm  events timed  time ns  resolution ns  difference ns  position mm
   83.333       100.00%    1.402          0.746              -            -  *
      250       100.00%    1.405          0.742              -            -  *
  416.667       100.00%    1.409          0.754              -            -  *

Fates
  detected                            251076   13.95%
  entered a sensor undetected         375769   20.88%
  absorbed in the plastic             487220   27.07%
  absorbed by the wrap                685935   38.11%
  escaped                                  0    0.00%
  reached the bounce limit of 10000        0    0.00%
  all photons                        1800000  100.00%

Dim regions, where too many events would be missed
  none

FAIL
  The target is to detect 99% of events at a threshold of 40, which takes 56.2 photoelectrons on average.
  The dimmest position, x=416.667 y=416.667 mm, gives 2656.5 and detects 100.00%.
  The timing target is 0.1 ns. Poorly timed slices: 3 of 3.
END

# The far side has enough light to be detected, but often misses the trigger.
cat > far-side.json <<END
{
  "bar": {"length_mm": 100, "width_mm": 300, "thickness_mm": 10},
  "plastic": {"absorption_length_mm": 2100},
  "finish": {"surface": "ground", "wrap": "white_paint"},
  "sensors": [{"name": "side", "face": "front", "x_mm": [40, 60], "efficiency": 0.4}],
  "target": {"photons_per_event": 20000, "threshold_photoelectrons": 2, "detected_percent": 99},
  "timing": {"ends": [["side"]], "trigger_photoelectrons": 20, "resolution_ns": 1, "jitter_ns": 0.05}
}
END
expect 1 report far-side.json --along 3 --photons 200000 <<END
A 100 x 300 x 10 mm bar, tested at 3 x 3 positions with 200,000 photons each (seed 1)

Light along the bar: the share that enters a sensor, and photoelectrons per event (* is dim)
    x mm  collected   y=50   y=150   y=250
  16.667      2.55%  501.4    79.5    25.6   ##########################
      50      2.89%  595.3    83.7    23.2   ##############################
  83.333      2.54%  515.6    95.2    25.7   ############################

Arrival times at sensor "side", in ns
    x mm  photoelectrons  sample  first  mean  spread
  16.667           202.2    6065   0.30  3.94    2.64
      50           234.1    7022   0.27  3.77    2.62
  83.333           212.2    6365   0.30  3.89    2.52

Event timing at a trigger of 20 (* is poorly timed)
    x mm  events timed  time ns  resolution ns  difference ns  position mm
  16.667        88.96%    3.860          3.179              -            -  *
      50        77.47%    4.163          3.665              -            -  *
  83.333        89.31%    3.723          3.107              -            -  *

Fates
  detected                             19452    1.08%
  entered a sensor undetected          28452    1.58%
  absorbed in the plastic             253290   14.07%
  absorbed by the wrap               1498806   83.27%
  escaped                                  0    0.00%
  reached the bounce limit of 10000        0    0.00%
  all photons                        1800000  100.00%

Dim regions, where too many events would be missed
  none

FAIL
  The target is to detect 99% of events at a threshold of 2, which takes 6.6 photoelectrons on average.
  The dimmest position, x=50 y=250 mm, gives 23.2 and detects 100.00%.
  The timing target is 1 ns. Poorly timed slices: 3 of 3.
END

# With sensors in opposite corners, the time and the difference each change across the bar.
cat > corners.json <<END
{
  "bar": {"length_mm": 600, "width_mm": 240, "thickness_mm": 10},
  "plastic": {"absorption_length_mm": 2100},
  "finish": {"surface": "polished", "wrap": "foil"},
  "sensors": [
    {"name": "near", "face": "left", "y_mm": [0, 60], "efficiency": 0.4},
    {"name": "far", "face": "right", "y_mm": [180, 240], "efficiency": 0.4}
  ],
  "target": {"photons_per_event": 2000, "threshold_photoelectrons": 10, "detected_percent": 99},
  "timing": {"ends": [["near"], ["far"]], "trigger_photoelectrons": 2, "resolution_ns": 0.5, "jitter_ns": 0.05}
}
END
expect 0 report corners.json --along 3 --photons 30000 <<END
A 600 x 240 x 10 mm bar, tested at 3 x 3 positions with 30,000 photons each (seed 1)

Light along the bar: the share that enters a sensor, and photoelectrons per event (* is dim)
  x mm  collected   y=40   y=120   y=200
   100     17.83%  175.8   132.9   120.1   ##############################
   300     17.50%  139.3   138.9   143.9   ##############################
   500     18.03%  124.5   139.4   168.5   ##############################

Arrival times at sensor "near", in ns
  x mm  photoelectrons  sample  first  mean  spread
   100            76.4    3438   0.54  5.98    5.51
   300            69.6    3132   1.60  7.48    5.31
   500            65.9    2965   2.65  7.94    4.81

Arrival times at sensor "far", in ns
  x mm  photoelectrons  sample  first  mean  spread
   100            66.5    2994   2.68  8.10    4.90
   300            71.1    3201   1.63  7.18    4.97
   500            78.2    3521   0.56  6.17    5.55

Event timing at a trigger of 2 (* is poorly timed)
  x mm  events timed  time ns  resolution ns  difference ns  position mm
   100       100.00%    2.118          0.204         -2.167         47.3
   300       100.00%    2.031          0.115         -0.010         35.7
   500       100.00%    2.105          0.202          2.189         44.8

Fates
  detected                            19251    7.13%
  entered a sensor undetected         28772   10.66%
  absorbed in the plastic             92725   34.34%
  absorbed by the wrap               129252   47.87%
  escaped                                 0    0.00%
  reached the bounce limit of 10000       0    0.00%
  all photons                        270000  100.00%

Dim regions, where too many events would be missed
  none

PASS
  The target is to detect 99% of events at a threshold of 10, which takes 18.8 photoelectrons on average.
  The dimmest position, x=100 y=200 mm, gives 120.1 and detects 100.00%.
  The timing target is 0.5 ns. Poorly timed slices: 0 of 3.
END
