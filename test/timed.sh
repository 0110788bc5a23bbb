#!/bin/sh
# Runs the built program, $PROGRAM, on timed designs. It starts in an empty folder.
set -eu
top=$(dirname "$0")/..
. "$top/test/helpers"
example=$top/examples/timed.json

# The seed alone decides the report, however the cores share the work.
STET_CORES=1 "$PROGRAM" report "$example" --along 4 > one
STET_CORES=3 "$PROGRAM" report "$example" --along 4 > three
cmp one three

# Grinding narrows the spread of single photons, and yet fails on timing alone.
cp "$example" polished.json
vary polished.json surface='"ground"' wrap='"ptfe"' > ground.json
code=0
"$PROGRAM" compare ground.json polished.json > ranking || code=$?
test "$code" = 1
awk '$1 ~ /json$/ { print $1, $2, $6, $7, $10 }' ranking > figures
diff - figures <<END
polished.json PASS 100.00% 7.37 0.168
ground.json FAIL 100.00% 5.95 1.150
END

# A trigger that's right at a huge signal is the slowest to work out. It's reached half of the time.
sensors=$(for face in left right front back bottom top; do
  printf '{"name": "%s", "face": "%s", "efficiency": 1, "coupling_index": 1.58},' $face $face
done)
cat > cube.json <<END
{
  "bar": {"length_mm": 1, "width_mm": 1, "thickness_mm": 1},
  "plastic": {"absorption_length_mm": 1000000000000},
  "finish": {"surface": "polished", "wrap": "bare"},
  "sensors": [${sensors%,}],
  "target": {"photons_per_event": 10000000, "threshold_photoelectrons": 1, "detected_percent": 49},
  "timing": {
    "ends": [["left", "right", "front", "back", "bottom", "top"]],
    "trigger_photoelectrons": 10000000,
    "resolution_ns": 3
  }
}
END
"$PROGRAM" report cube.json --along 1 --across 1 --photons 10000000 > out
grep -A 2 '^Event timing' out | grep -Eq '^ +0.5 +50.00% '

# The difference is level beyond these sensors, so it only locates particles between them.
cat > inboard.json <<END
{
  "bar": {"length_mm": 1000, "width_mm": 60, "thickness_mm": 10},
  "plastic": {"absorption_length_mm": 2100},
  "finish": {"surface": "polished", "wrap": "foil"},
  "sensors": [
    {"name": "near", "face": "top", "x_mm": [300, 306], "efficiency": 0.4},
    {"name": "far", "face": "top", "x_mm": [694, 700], "efficiency": 0.4}
  ],
  "target": {"photons_per_event": 20000, "threshold_photoelectrons": 40, "detected_percent": 99},
  "timing": {"ends": [["near"], ["far"]], "trigger_photoelectrons": 5, "resolution_ns": 0.2, "jitter_ns": 0.05}
}
END
expect 0 report inboard.json --along 10 --photons 40000 <<END
A 1000 x 60 x 10 mm bar, tested at 10 x 3 positions with 40,000 photons each (seed 1)

Light along the bar: the share that enters a sensor, and photoelectrons per event (* is dim)
  x mm  collected    y=10     y=30     y=50
    50      9.26%   750.0    738.0    731.0   ######################
   150      9.85%   819.0    791.0    784.5   #######################
   250     12.22%   946.5    963.0   1028.0   ############################
   350     13.07%  1035.5   1063.5   1030.0   ##############################
   450     10.71%   830.5    885.5    853.5   #########################
   550     10.73%   864.0    846.5    857.0   #########################
   650     12.96%  1060.0   1041.0   1046.5   ##############################
   750     12.23%   954.0    975.5    954.5   ############################
   850      9.94%   775.5    805.0    797.5   #######################
   950      9.22%   748.0    751.0    751.0   ######################

Arrival times at sensor "near", in ns
  x mm  photoelectrons  sample  first   mean  spread
    50           485.8    2915   1.54   6.63    5.27
   150           535.8    3215   0.94   6.33    5.51
   250           707.3    4244   0.34   5.17    5.45
   350           693.2    4159   0.30   5.00    5.34
   450           474.8    2849   0.92   6.64    5.71
   550           388.8    2333   1.46   7.87    6.05
   650           336.8    2021   2.10   8.50    5.75
   750           268.7    1612   2.79   9.97    6.17
   850           263.7    1582   3.07  10.15    6.56
   950           257.0    1542   3.83  10.25    5.71

Arrival times at sensor "far", in ns
  x mm  photoelectrons  sample  first   mean  spread
    50           253.8    1523   3.72  10.62    5.93
   150           262.3    1574   3.16   9.89    5.62
   250           271.8    1631   2.66   9.75    5.94
   350           349.8    2099   1.99   8.45    5.77
   450           381.7    2290   1.46   7.54    5.44
   550           467.0    2802   0.92   6.66    5.90
   650           712.3    4274   0.31   4.81    5.21
   750           692.7    4156   0.33   5.13    5.13
   850           529.0    3174   0.96   6.26    5.26
   950           493.0    2958   1.49   6.81    5.41

Event timing at a trigger of 5 (* is poorly timed)
  x mm  events timed  time ns  resolution ns  difference ns  position mm
    50       100.00%    3.095          0.102         -2.628            -
   150       100.00%    2.491          0.102         -2.672            -
   250       100.00%    1.825          0.075         -2.713            -
   350       100.00%    1.418          0.062         -1.996          9.3
   450       100.00%    1.489          0.062         -0.712          9.2
   550       100.00%    1.450          0.060          0.662          8.9
   650       100.00%    1.438          0.067          2.045          9.9
   750       100.00%    1.869          0.090          2.806            -
   850       100.00%    2.454          0.095          2.584            -
   950       100.00%    3.183          0.106          2.650            -

Fates
  detected                             52953    4.41%
  entered a sensor undetected          79268    6.61%
  absorbed in the plastic             407092   33.92%
  absorbed by the wrap                660687   55.06%
  escaped                                  0    0.00%
  reached the bounce limit of 10000        0    0.00%
  all photons                        1200000  100.00%

Dim regions, where too many events would be missed
  none

PASS
  The target is to detect 99% of events at a threshold of 40, which takes 56.2 photoelectrons on average.
  The dimmest position, x=50 y=50 mm, gives 731.0 and detects 100.00%.
  The timing target is 0.2 ns. Poorly timed slices: 0 of 10.
  The timing figures are rough. Raise --photons to be sure.
END

# One slice's middle is right at the near sensor's edge, and another's is a micrometer beyond the far
# one's. The spare sensor is in no end, so it doesn't widen the stretch that has a position.
cat > edges.json <<END
{
  "bar": {"length_mm": 500, "width_mm": 40, "thickness_mm": 10},
  "plastic": {"absorption_length_mm": 2100},
  "finish": {"surface": "polished", "wrap": "foil"},
  "sensors": [
    {"name": "near", "face": "top", "x_mm": [150, 160], "efficiency": 0.4},
    {"name": "far", "face": "top", "x_mm": [340, 349.999], "efficiency": 0.4},
    {"name": "spare", "face": "right", "y_mm": [17, 23], "efficiency": 0.4}
  ],
  "target": {"photons_per_event": 2000, "threshold_photoelectrons": 10, "detected_percent": 99},
  "timing": {"ends": [["near"], ["far"]], "trigger_photoelectrons": 2, "resolution_ns": 0.5}
}
END
expect 0 report edges.json --photons 30000 --along 5 --across 2 <<END
A 500 x 40 x 10 mm bar, tested at 5 x 2 positions with 30,000 photons each (seed 1)

Light along the bar: the share that enters a sensor, and photoelectrons per event (* is dim)
  x mm  collected   y=10    y=30
    50     24.28%  194.3   199.9   ####################
   150     38.55%  307.3   310.7   ##############################
   250     26.69%  213.4   217.5   #####################
   350     39.02%  306.3   315.8   ##############################
   450     25.19%  203.7   201.0   ####################

Arrival times at sensor "near", in ns
  x mm  photoelectrons  sample  first  mean  spread
    50           111.1    3334   0.60  4.61    3.66
   150           224.8    6744   0.01  3.08    3.20
   250            87.7    2630   0.57  4.75    3.80
   350            50.3    1508   1.22  6.07    3.73
   450            49.2    1475   1.71  6.30    3.58

Arrival times at sensor "far", in ns
  x mm  photoelectrons  sample  first  mean  spread
    50            52.0    1560   1.80  6.46    4.11
   150            50.4    1513   1.19  6.05    4.10
   250            89.8    2695   0.61  4.66    3.62
   350           216.4    6491   0.00  3.12    3.32
   450           105.2    3156   0.68  4.56    3.43

Arrival times at sensor "spare", in ns
  x mm  photoelectrons  sample  first  mean  spread
    50            34.0    1020   2.38  7.51    4.81
   150            33.7    1012   1.91  7.26    4.98
   250            38.0    1139   1.37  6.79    4.84
   350            44.4    1332   0.83  6.21    5.40
   450            48.0    1440   0.29  5.36    5.25

Event timing at a trigger of 2 (* is poorly timed)
  x mm  events timed  time ns  resolution ns  difference ns  position mm
    50       100.00%    1.710          0.155         -1.529            -
   150       100.00%    0.860          0.126         -1.584         15.7
   250       100.00%    0.850          0.076          0.015          9.5
   350       100.00%    0.927          0.136          1.711            -
   450       100.00%    1.659          0.142          1.446            -

Fates
  detected                            37049   12.35%
  entered a sensor undetected         55190   18.40%
  absorbed in the plastic             63309   21.10%
  absorbed by the wrap               144452   48.15%
  escaped                                 0    0.00%
  reached the bounce limit of 10000       0    0.00%
  all photons                        300000  100.00%

Dim regions, where too many events would be missed
  none

PASS
  The target is to detect 99% of events at a threshold of 10, which takes 18.8 photoelectrons on average.
  The dimmest position, x=50 y=10 mm, gives 194.3 and detects 100.00%.
  The timing target is 0.5 ns. Poorly timed slices: 0 of 5.
  The grid may miss dim spots between sensors. Raise --along to be sure.
END
