# Light in a Scintillator

Follows seeded photons through a polished and wrapped plastic bar, and reports the light that its sensors collect, the spread of arrival times, the dim regions, and whether the design meets its detection target.

    stet build -o tmp/scintillator
    tmp/scintillator report examples/ground.json
    tmp/scintillator compare examples/*.json

`report` gives one design in full. `compare` ranks several, where p.e. is photoelectrons per event:

    Designs tested at 20 x 3 positions with 20,000 photons each (seed 1)
      design                   verdict  collected  mean p.e.  dimmest p.e.  events detected  spread ns  at bounce limit
      examples/two-ended.json  PASS         3.23%      254.4         212.0          100.00%       7.37                0
      examples/foil.json       PASS         1.75%      139.2         107.0          100.00%       8.25                0
      examples/ground.json     FAIL         1.34%      107.1          14.0            0.00%       5.80                0
      examples/painted.json    FAIL         0.31%       23.8           0.0            0.00%       2.56                0

Both take `--photons` (for each position), `--along` and `--across` (the grid of positions), `--bounce-limit` and `--seed`. The exit code is 0 if every design passes, 1 if any fails, 2 if a design or an option is refused, and 3 if the output couldn't be written.

A pass covers only the tested positions. The corners beside a small sensor can be the dimmest part of a bar, and the default grid misses them: examples/foil.json fails in its first 5 mm with `--along 200`.

## Designs that are too close to rank

When luck could have decided the order of two neighbors in a ranking, a line after the other warnings says so, and names the higher one first:

    foil.json and white_paper.json are too close to rank. Raise --photons to be sure.

Two neighbors get that line when they have the same verdict, and

    (p*a - q*b)^2 <= (4 + 2 ln n) * (a + b) * p * q

where a and b are the photons detected from each one's dimmest position, p and q are their `photons_per_event`, and n is the number of positions. So a tie always gets it, even if nothing was detected. Like any warning, it changes no verdict, figure, order or exit code. It has limits:
- It speaks of the dimmest signal alone, and not of the mean, the timing or any other column.
- It errs on the side of warning, so two designs that get it may well be in the right order.
- No number of photons will part two designs that are truly equal. If the line goes for those, that's luck too.

## A design

    {
      "bar": {"length_mm": 1000, "width_mm": 60, "thickness_mm": 10},
      "plastic": {"absorption_length_mm": 2100},
      "finish": {"surface": "polished", "wrap": "foil"},
      "faces": {"right": {"surface": "polished", "wrap": "mirror_film"}},
      "sensors": [
        {"name": "near", "face": "left", "y_mm": [27, 33], "z_mm": [2, 8], "efficiency": 0.4}
      ],
      "target": {"photons_per_event": 20000, "threshold_photoelectrons": 40, "detected_percent": 99}
    }

- **Faces.** x runs along the bar from `left` to `right`, y across it from `front` to `back`, and z through it from `bottom` to `top`. Each starts at 0, and lengths have up to three decimal places.
- **`plastic`** may also have `refractive_index` (1.58) and `decay_time_ns` (2.1).
- **`finish`** is for every face that the optional `faces` doesn't name. Its `roughness_deg` and `reflectivity` replace the typical values below with your own.
- **A sensor** has `[from, to]` for the two of `x_mm`, `y_mm` and `z_mm` that lie in its face. One that's left out spans the face. `coupling_index` is 1.465, for grease, unless you give another, such as 1 for air.
- **`target`.** A particle makes `photons_per_event` photons on average. Its event is detected if the sensors together see at least `threshold_photoelectrons`. A position is dim if fewer than `detected_percent` of its events are.

| `surface` | `roughness_deg`, the typical tilt of its facets |
|-|-|
| `cast`, `polished`, `sanded`, `ground` | 0.2, 1.3, 6, 12 |

| `wrap` | `reflectivity` | How it acts |
|-|-|-|
| `bare` | | Light that leaves the plastic escapes |
| `foil`, `mirror_film` | 0.85, 0.98 | A mirror beyond a thin air gap |
| `black_paper`, `white_paper`, `ptfe` | 0.05, 0.9, 0.98 | Matte, beyond a thin air gap |
| `black_paint`, `white_paint` | 0.02, 0.95 | Matte, with no gap and so no total internal reflection |

A rough surface is modeled as tiny V-shaped grooves, and a photon is followed from wall to wall of each. `roughness_deg` can be from 0 to 45, and makes no difference under paint or a sensor.

The model has one wavelength, and no polarization, scattering inside the plastic, or sensor noise. It hasn't been calibrated against a real bar.

## What's proved, and what's tested

Proved, for any run that finishes:
- Every position gets the photons that were asked for, and each is counted under exactly one fate. One that reaches the bounce limit is counted apart, and never as signal or as a loss. The totals for the whole bar keep each fate's count. That the tracer gives a photon the right fate and sensor is only tested.
- A set of patches is refused exactly when two of them share a point of a face, or one has a point off its face. Reading the patches from the file, and which dimensions each face has, are only tested.
- A design passes exactly when every tested position meets the target, so the dimmest must. One with a position where nothing was detected never passes. The formula that turns a position's count into a chance of detection is only tested, against published Poisson limits.
- A position is marked as dim, and is in a dim region, exactly when it misses the target. So a design has a dim region exactly when it fails. That regions don't overlap, and their edges in millimeters, are only tested.
- The position that's named as dimmest detected the fewest photons, and is the first of any that tie.
- A comparison's ranking has each design once, with those that pass first, and then by the signal at the dimmest position. That ties keep their order is only tested.
- The neighbors in a ranking that are picked as too close are exactly those that the rule above gives, each once and in order. A tie between two with the same verdict always counts. With more than one position, the logarithm's term is in floating point, so the limit is good to about 15 digits. The lines that name them are only tested.
- The exit code is never 0 if a design that was run fails. Working out a command's verdict runs as many designs as you named. That they're the ones that you named, and the other exit codes, are only tested.

The proofs stop at the results, and say nothing about the printed text.

Checked by the compiler: running a design and writing its report can't read the clock, a file or any randomness but the seed's.

Checked at run time: the range of each value in a design or an option, as it's read, and that the designs in a comparison were run with the same options.

Only tested:
- The optics, against textbook results: Fresnel's reflectances, escape cones, a light guide and an integrating sphere.
- Rough surfaces. At six roughnesses from 0 to 45 degrees, they leave even light even. At 12, 30 and 45 degrees, a box matches an integrating sphere to within 4%, which is what the test's sample can resolve. A polished box between mirrors doesn't mix its light enough for that formula to apply, and reads about 6% below it.
- The presets and defaults above, and the comparison that's shown at the top.
- Where the positions are, and the statistics of arrival times.
- The printed figures and warnings, against a plain list of every photon's fate, on grids of up to 4 x 4.
- That sampling error seldom gives a wrong verdict with no warning: less than 1 time in 40, for a design that's right at its target, on 1, 60 or a million positions. With a low bounce limit too, it's at most 1 seed in 20 for a light guide.
- That a comparison prints each design's own row and warnings, in order, and then the close pairs, for up to five designs. So a close pair changes no verdict, figure or order.
- That two cubes that are truly equal are called too close on at least 95 seeds of 100, on 1, 8 or 60 positions.
- That a seed repeats its report, on one core or several.
