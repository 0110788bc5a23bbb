#!/bin/sh
# Runs the built program, $PROGRAM, on a paddle with several finishes and several dim regions.
set -eu
top=$(dirname "$0")/..
. "$top/test/helpers"

# The corners beside the sensor are dim, and so is the far end. Each region gives its own dimmest.
cat > paddle.json <<END
{
  "bar": {"length_mm": 200, "width_mm": 100, "thickness_mm": 10},
  "plastic": {"absorption_length_mm": 2100, "refractive_index": 1.49, "decay_time_ns": 1.4},
  "finish": {"surface": "sanded", "wrap": "white_paint"},
  "faces": {
    "top": {"surface": "sanded", "wrap": "white_paper", "roughness_deg": 9, "reflectivity": 0.8},
    "right": {"surface": "cast", "wrap": "bare"},
    "back": {"surface": "ground", "wrap": "black_paper"}
  },
  "sensors": [{"name": "near", "face": "left", "y_mm": [45, 55], "efficiency": 0.4}],
  "target": {"photons_per_event": 10000, "threshold_photoelectrons": 128, "detected_percent": 99}
}
END
expect 1 report paddle.json --photons 20000 --along 8 --across 5 <<END
A 200 x 100 x 10 mm bar, tested at 8 x 5 positions with 20,000 photons each (seed 1)

Light along the bar: the share that enters a sensor, and photoelectrons per event (* is dim)
   x mm  collected   y=10    y=30    y=50    y=70    y=90
   12.5      6.61%  151.5*  258.0   550.0   239.0   113.0*  ##############################
   37.5      3.85%  138.5*  162.0   209.5   165.5   107.0*  ##################
   62.5      2.32%   91.5*  100.5*  111.0*   93.5*   81.5*  ###########
   87.5      1.47%   58.0*   55.0*   59.5*   61.0*   64.5*  #######
  112.5      0.98%   38.5*   47.0*   32.0*   37.0*   38.0*  #####
  137.5      0.63%   25.0*   25.0*   27.0*   20.5*   26.5*  ###
  162.5      0.47%   19.5*   17.5*   15.0*   20.0*   18.0*  ###
  187.5      0.31%   12.5*   12.0*   14.5*   12.5*   11.0*  ##

Arrival times at sensor "near", in ns
   x mm  photoelectrons  sample  first  mean  spread
   12.5           262.3    2623   0.07  1.87    1.52
   37.5           156.5    1565   0.20  2.14    1.46
   62.5            95.6     956   0.36  2.43    1.62
   87.5            59.6     596   0.48  2.59    1.61
  112.5            38.5     385   0.62  2.95    1.71
  137.5            24.8     248   0.73  3.09    1.68
  162.5            18.0     180   0.88  3.20    1.87
  187.5            12.5     125   0.95  3.12    1.63

Fates
  detected                             6678    0.83%
  entered a sensor undetected          9968    1.25%
  absorbed in the plastic             63332    7.92%
  absorbed by the wrap               642421   80.30%
  escaped                             77601    9.70%
  reached the bounce limit of 10000       0    0.00%
  all photons                        800000  100.00%

Dim regions, where too many events would be missed
  x mm       y mm       fewest photoelectrons  events detected
  0 to 50    0 to 20                    138.5           82.46%
  0 to 50    80 to 100                  107.0            2.63%
  50 to 200  0 to 100                    11.0            0.00%

FAIL
  The target is to detect 99% of events at a threshold of 128, which takes 155.8 photoelectrons on average.
  The dimmest position, x=187.5 y=90 mm, gives 11.0 and detects 0.00%.
END
