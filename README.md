# Light in a Scintillator

This command helps a detector workshop choose how to polish and wrap a plastic scintillator bar, and where to put its sensors. You describe a design, and it follows seeded photons from face to face as they reflect, scatter, escape or are absorbed. It reports the light that's collected along the bar, the spread of arrival times, the dim regions where events would be missed, and whether the design meets its target.

## A first report

Build it with `stet build -o tmp/scintillator`. A design is a JSON file, such as this ground bar in PTFE with one small sensor:

```console
$ cat examples/ground.json
{
  "bar": {"length_mm": 1000, "width_mm": 60, "thickness_mm": 10},
  "plastic": {"absorption_length_mm": 2100},
  "finish": {"surface": "ground", "wrap": "ptfe"},
  "sensors": [
    {"name": "near", "face": "left", "y_mm": [27, 33], "z_mm": [2, 8], "efficiency": 0.4}
  ],
  "target": {"photons_per_event": 20000, "threshold_photoelectrons": 40, "detected_percent": 99}
}
```

Its target is that 99% of particles give at least 40 photoelectrons, wherever they cross the bar. `report` tests that on a grid of positions:

```console
$ tmp/scintillator report examples/ground.json --along 5
A 1000 x 60 x 10 mm bar, tested at 5 x 3 positions with 20,000 photons each (seed 1)

Light along the bar: the share that enters a sensor, and photoelectrons per event (* is dim)
  x mm  collected   y=10    y=30    y=50
   100      3.52%  322.0   271.0   270.0   ##############################
   300      1.60%  128.0   125.0   122.0   ##############
   500      0.80%   64.0    85.0    63.0   ########
   700      0.40%   41.0*   33.0*   36.0*  ####
   900      0.28%   25.0*   21.0*   18.0*  ###

Arrival times at sensor "near", in ns
  x mm  photoelectrons  sample  first   mean  spread
   100           287.7     863   0.54   5.63    4.68
   300           125.0     375   1.86   8.68    5.75
   500            70.7     212   3.13  10.40    5.41
   700            36.7     110   5.28  12.54    6.09
   900            21.3      64   6.04  15.10    5.15

Fates
  detected                             1624    0.54%
  entered a sensor undetected          2340    0.78%
  absorbed in the plastic            151673   50.56%
  absorbed by the wrap               144363   48.12%
  escaped                                 0    0.00%
  reached the bounce limit of 10000       0    0.00%
  all photons                        300000  100.00%

Dim regions, where too many events would be missed
  x mm         y mm     fewest photoelectrons  events detected
  600 to 1000  0 to 60                   18.0            0.00%

FAIL
  The target is to detect 99% of events at a threshold of 40, which takes 56.2 photoelectrons on average.
  The dimmest position, x=900 y=50 mm, gives 18.0 and detects 0.00%.
```

Each row is a slice, which is all the positions at one x. The far end is dim, so this design fails. `compare` ranks several designs, with those that pass first, and then by the photoelectrons (p.e.) at the dimmest position:

```console
$ tmp/scintillator compare examples/foil.json examples/ground.json examples/painted.json examples/two-ended.json
Designs tested at 20 x 3 positions with 20,000 photons each (seed 1)
  design                   verdict  collected  mean p.e.  dimmest p.e.  events detected  spread ns  at bounce limit
  examples/two-ended.json  PASS         3.23%      254.4         212.0          100.00%       7.37                0
  examples/foil.json       PASS         1.75%      139.2         107.0          100.00%       8.25                0
  examples/ground.json     FAIL         1.34%      107.1          14.0            0.00%       5.80                0
  examples/painted.json    FAIL         0.31%       23.8           0.0            0.00%       2.56                0
```

Both commands take these options:

| Option | Default | What it sets |
|-|-|-|
| `--photons` | 20000 | The photons to follow from each position, up to a billion |
| `--along` | 20 | The positions along the bar's length, up to 1,000 |
| `--across` | 3 | The positions across its width, up to 1,000 |
| `--bounce-limit` | 10000 | The bounces after which a photon is given up on, up to a billion |
| `--seed` | 1 | The random numbers, so that the same seed gives the same report |

The exit code is 0 if every design passes, 1 if any fails, 2 if a design or an option is refused, and 3 if the output couldn't be written.

## Writing a design

x runs along the bar from the `left` face to `right`, y across it from `front` to `back`, and z through it from `bottom` to `top`. Each starts at 0. Lengths and times have up to three decimal places.

- **`plastic`** may also have a `refractive_index` (1.58 by default) and a `decay_time_ns` (2.1).
- **`finish`** has a `surface` of `cast`, `polished`, `sanded` or `ground`, whose facets typically tilt by 0.2, 1.3, 6 and 12 degrees, and a `wrap` from the table below. You can give your own `roughness_deg`, from 0 to 45, and `reflectivity`. Roughness makes no difference under paint or a sensor.
- **`faces`** is optional, and gives any face a finish of its own, as in examples/foil.json.
- **A sensor** has `[from, to]` for the two of `x_mm`, `y_mm` and `z_mm` that lie in its face, and one that's left out spans the face. Its `coupling_index` is 1.465, for grease, unless you give another, such as 1 for air. Patches that overlap or overhang a face are refused.
- **`target`** says that a particle makes `photons_per_event` photons on average, and is detected if the sensors together see at least `threshold_photoelectrons`. A position is dim if fewer than `detected_percent` of its events are detected, and any dim position fails the design.

| `wrap` | `reflectivity` | How it acts |
|-|-|-|
| `bare` | | Light that leaves the plastic escapes |
| `foil`, `mirror_film` | 0.85, 0.98 | A mirror beyond a thin air gap |
| `black_paper`, `white_paper`, `ptfe` | 0.05, 0.9, 0.98 | Matte, beyond a thin air gap |
| `black_paint`, `white_paint` | 0.02, 0.95 | Matte, with no gap and so no total internal reflection |

### A row of sensors

One entry can stand for a row of like sensors, as at each end of examples/rows.json:

```json
{"name": "near", "face": "left", "y_mm": [3, 9], "z_mm": [2, 8], "efficiency": 0.4,
 "row": {"count": 6, "along": "y", "pitch_mm": 9.6}}
```

The first sensor has the entry's patch, and each of the others lies `pitch_mm` farther up the `along` axis, which has to lie in the face. `count` is from 1 to 100. The sensors are named `near.1`, `near.2` and so on, and each gets its own arrival table. A row's own name can't be another row's or any sensor's.

### Timing whole events

The spread of single photons is a poor guide to how well events are timed. To hold a design to a timing target, add this, as examples/timed.json does:

```json
"timing": {"ends": [["near"], ["far"]], "trigger_photoelectrons": 5, "resolution_ns": 0.2, "jitter_ns": 0.05}
```

`ends` has one or two lists of sensors that are wired together. A row's name stands for all of its sensors. A sensor can only be listed once, and one that's left out still counts as light. An end fires when it has counted `trigger_photoelectrons`, and its electronics add `jitter_ns`, which is 0 by default. `--photons` has to be at least `photons_per_event`. The report then has this table:

```console
$ tmp/scintillator report examples/timed.json --along 5 --photons 200000 | grep -A 6 '^Event timing'
Event timing at a trigger of 5 (* is poorly timed)
  x mm  events timed  time ns  resolution ns  difference ns  position mm
   100       100.00%    3.228          0.128         -4.901         21.0
   300       100.00%    3.268          0.114         -2.404         18.7
   500       100.00%    3.239          0.124          0.014         20.3
   700       100.00%    3.238          0.119          2.390         19.6
   900       100.00%    3.226          0.125          4.910         20.5
```

A slice is poorly timed if it has no resolution, or one above `resolution_ns`, or times fewer than `detected_percent` of events. Any such slice fails the design. `compare` shows each timed design's lowest `events timed` and worst `resolution ns`.

Each position is timed by its own photons. An end's time is its mean firing time, and its resolution r is the standard deviation of that time with the jitter. An end that detected under two photons, or fires in under 1% of events, has neither, and any figure that needs them shows `-`.

| Figure | At a position | In a slice |
|-|-|-|
| `events timed` | The chance that every end fires | Its positions' lowest |
| `time ns` | The mean of the ends' times | Their mean |
| `resolution ns` | A lone end's r, or sqrt(r1^2 + r2^2) / 2 for two | sqrt(W + max(0, B - 2W/k)) |
| `difference ns` | The first end's time minus the second's | Their mean |

Here W is the mean of the positions' squared resolutions, B is the variance of their times, and k is `--photons` over `photons_per_event`. `position mm` says how well the difference locates the particle, and is only given for slices within the x of the ends' sensors.

## Warnings

A warning says that a longer run might give another answer, and names the option to raise. It never changes a verdict, a figure, the order or the exit code. A design's warnings come in this order:

1. **Sampling error** is warned of when luck could have put the dimmest position on its side of the target.
2. **The bounce limit** is warned of when its photons could make up a dim position's shortfall, or else when they're more than 1% of any position's detected ones.
3. **The grid** is warned of when no position is dim, and two sensors on one face have middles whose x differ by more than 0 but less than two cells' length. Every tested position may then be beside a sensor.
4. **Timing** is called rough when k times `--across` is under 30. Otherwise it's warned of when the worst resolution differs from its target by less than `resolution_ns` / sqrt(k * `--across`).

A comparison ends with a line for each two neighbors that are too close to rank. They have the same verdict, and `(p*a - q*b)^2 <= (4 + 2 ln n) * (a + b) * p * q`. Here a and b are the photons detected from each one's dimmest position, p and q are their `photons_per_event`, and n is the number of positions. This errs on the side of warning, and no number of photons will part two designs that are truly equal.

## Limits

Of the model:
- It has one wavelength, and no polarization, scattering inside the plastic or sensor noise. An end just counts photoelectrons, with no pulse shape or coincidence window. It hasn't been calibrated against a real bar.
- Every particle deposits the same energy. Real deposits vary, so a design that only just passes would miss more events than it shows.
- A pass covers only the tested positions, and the default grid misses the corners beside a small sensor. With `--along 200`, examples/foil.json fails in its first 5 mm. The grid's warning ignores y, so it says nothing of dim spots between sensors that are side by side across the bar.

Of a comparison:
- The order and the close pairs go only by the verdict and the dimmest signal, so a better resolution doesn't rank higher.
- `spread ns` is that of the sensor where it's widest, so one small sensor's luck can set it. Check the sensors' samples in the design's report.

Of timing:
- Luck tends to make the worst slice look worse, and the warning's margin doesn't grow with the number of slices. With many slices, luck can fail a design with no warning, so try other seeds when one only just fails. `events timed` is the unluckiest position's, and has no warning at all.
- A resolution is a standard deviation at one x, so a lone end's assumes that the particle's x is known. If it isn't, add how much `time ns` changes along the bar, which can be far more. `--across 1` also hides how events differ across the bar.
- `position mm` uses one slope for the whole bar, so it misleads where the difference isn't a straight line.
- The dim regions and the first three warnings go by light alone, and count sensors that aren't in `ends` too.

Of memory:
- It grows with sensors times positions. A row of 100 takes 13 MB on the default grid, but 3.7 GB on one of 1,000 by 1,000.
- A comparison's memory grows with every design, by about twice what that design's report takes, and no limit stops it.
- A timed run also holds one slice's arrival times, at about 16 bytes for each photon that its ends detect, and up to 200 bytes for each position.

## What's proved, and what's only tested

The proofs cover any run that finishes. They begin once the design and the options have been read, and stop before the results are printed. These rules are proved:

- Every position gets the photons that were asked for, and each is counted under exactly one fate. Those at the bounce limit are counted apart from signal and losses.
- Patches are refused exactly when two of them overlap, or one overhangs its face.
- A row has exactly `count` like sensors, each `pitch_mm` beyond the last. A sensor is wired only to the end that lists it or its row.
- A position is marked as dim, and is in a dim region, exactly when it misses the target. The one that's named as dimmest detected the fewest photons.
- A design passes exactly when no position is dim and no slice is poorly timed, and the exit code is never 0 if a design that was run fails.
- A timed design never passes while any position's own light would fire every end in too few events. An end has just as many arrival times as its own sensors detected photons.
- Adding `timing` changes no position's fates or arrival statistics, nor which positions are dim.
- A ranking has each design once, with those that pass first, and then by the dimmest signal. Two neighbors are picked as too close exactly when the formula says so, to about 15 digits.

The compiler also checks that running a design and writing its report can't read the clock, a file or any randomness but the seed's.

Everything else is only tested, including the figures that those rules start from:

- The optics, rough surfaces and the chances of detecting and firing are tested against textbook results. A polished box between mirrors mixes its light too little for the integrating sphere's formula, and reads about 6% below it.
- Where the positions are, which fate and time each photon is counted with, and the printed figures are tested against a plain list of every photon's fate, on grids of up to 4 by 4.
- Reading a design, the size of each face, and the warnings are tested on chosen and drawn designs.
- On a few simple designs whose true answers are known, luck gives a wrong verdict with no warning on at most 1 seed in 20. For timing, that's with a resolution 2% from its target and up to four slices. On 20 slices, it can be nearly half of the seeds.
- The examples on this page are run as they're shown, and a seed is tested to repeat its report on one core or several.

To check all of this, run `stet prove --thorough` and then `stet test --thorough --scripts`. NOTES.md has the finer rules, and AGENTS.md says where each part of the code is.
