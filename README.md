# Light in a Scintillator

Follows seeded photons through a polished and wrapped plastic bar, and reports the light that its sensors collect, the spread of arrival times, the dim regions, how well whole events are timed, and whether the design meets its targets.

    stet build -o tmp/scintillator
    tmp/scintillator report examples/ground.json
    tmp/scintillator compare examples/{foil,ground,painted,two-ended}.json

`report` gives one design in full. `compare` ranks several, where p.e. is photoelectrons per event:

    Designs tested at 20 x 3 positions with 20,000 photons each (seed 1)
      design                   verdict  collected  mean p.e.  dimmest p.e.  events detected  spread ns  at bounce limit
      examples/two-ended.json  PASS         3.23%      254.4         212.0          100.00%       7.37                0
      examples/foil.json       PASS         1.75%      139.2         107.0          100.00%       8.25                0
      examples/ground.json     FAIL         1.34%      107.1          14.0            0.00%       5.80                0
      examples/painted.json    FAIL         0.31%       23.8           0.0            0.00%       2.56                0

Both take `--photons` (for each position), `--along` and `--across` (the grid of positions), `--bounce-limit` and `--seed`. The exit code is 0 if every design passes, 1 if any fails, 2 if a design or an option is refused, and 3 if the output couldn't be written.

A pass covers only the tested positions. The corners beside a small sensor can be the dimmest part of a bar, and the default grid misses them: examples/foil.json fails in its first 5 mm with `--along 200`.

## Warnings

A design gets a warning when a longer run might give another answer. A warning never changes a verdict, a figure, the order or the exit code. In both commands, a design's warnings come in this order:

1. **The light's sampling error,** when luck could have put the dimmest position on its side of the target.
2. **The bounce limit,** when a position is dim, and the photons at the limit could make up the shortfall. Otherwise, pass or fail, when any position's photons at the limit are more than 1% of its detected ones:

       The bounce limit may have changed these figures. Raise --bounce-limit.

3. **The grid,** when no position is dim, and two sensors on one face have middles whose x differ by more than 0 but less than two cells' length. Every tested position may then be beside a sensor. This ignores y, so it says nothing of dim spots between sensors that are side by side across the bar.

       The grid may miss dim spots between sensors. Raise --along to be sure.

4. **Timing,** when its figures are rough, as "Timing whole events" explains. Otherwise, pass or fail, when every slice has a resolution, and the worst, unrounded, differs from `resolution_ns` by less than `resolution_ns` / sqrt(k * `--across`). Here k is `--photons` over `photons_per_event`. This ignores `events timed`, so luck can still decide that with no warning.

       The resolution is within sampling error of its target. Raise --photons to be sure.

## Designs that are too close to rank

When luck could have decided the order of two neighbors in a ranking, a line after the other warnings says so, and names the higher one first:

    foil.json and white_paper.json are too close to rank. Raise --photons to be sure.

Two neighbors get that line when they have the same verdict, and

    (p*a - q*b)^2 <= (4 + 2 ln n) * (a + b) * p * q

where a and b are the photons detected from each one's dimmest position, p and q are their `photons_per_event`, and n is the number of positions. So a tie always gets it, even if nothing was detected. Like any warning, it changes no verdict, figure, order or exit code. It has limits:
- It speaks of the dimmest signal alone, and not of the mean, the timing or any other column.
- It errs on the side of warning, so two designs that get it may well be in the right order.
- No number of photons will part two designs that are truly equal. If the line goes for those, that's luck too.

## A design

    {
      "bar": {"length_mm": 1000, "width_mm": 60, "thickness_mm": 10},
      "plastic": {"absorption_length_mm": 2100},
      "finish": {"surface": "polished", "wrap": "foil"},
      "faces": {"right": {"surface": "polished", "wrap": "mirror_film"}},
      "sensors": [
        {"name": "near", "face": "left", "y_mm": [27, 33], "z_mm": [2, 8], "efficiency": 0.4}
      ],
      "target": {"photons_per_event": 20000, "threshold_photoelectrons": 40, "detected_percent": 99}
    }

- **Faces.** x runs along the bar from `left` to `right`, y across it from `front` to `back`, and z through it from `bottom` to `top`. Each starts at 0, and lengths have up to three decimal places.
- **`plastic`** may also have `refractive_index` (1.58) and `decay_time_ns` (2.1).
- **`finish`** is for every face that the optional `faces` doesn't name. Its `roughness_deg` and `reflectivity` replace the typical values below with your own.
- **A sensor** has `[from, to]` for the two of `x_mm`, `y_mm` and `z_mm` that lie in its face. One that's left out spans the face. `coupling_index` is 1.465, for grease, unless you give another, such as 1 for air.
- **`target`.** A particle makes `photons_per_event` photons on average. Its event is detected if the sensors together see at least `threshold_photoelectrons`. A position is dim if fewer than `detected_percent` of its events are.

| `surface` | `roughness_deg`, the typical tilt of its facets |
|-|-|
| `cast`, `polished`, `sanded`, `ground` | 0.2, 1.3, 6, 12 |

| `wrap` | `reflectivity` | How it acts |
|-|-|-|
| `bare` | | Light that leaves the plastic escapes |
| `foil`, `mirror_film` | 0.85, 0.98 | A mirror beyond a thin air gap |
| `black_paper`, `white_paper`, `ptfe` | 0.05, 0.9, 0.98 | Matte, beyond a thin air gap |
| `black_paint`, `white_paint` | 0.02, 0.95 | Matte, with no gap and so no total internal reflection |

A rough surface is modeled as tiny V-shaped grooves, and a photon is followed from wall to wall of each. `roughness_deg` can be from 0 to 45, and makes no difference under paint or a sensor.

The model has one wavelength, and no polarization, scattering inside the plastic, or sensor noise. It hasn't been calibrated against a real bar.

## A row of sensors

One entry can stand for a row of like sensors, as at each end of examples/rows.json:

    {"name": "near", "face": "left", "y_mm": [3, 9], "z_mm": [2, 8], "efficiency": 0.4,
     "row": {"count": 6, "along": "y", "pitch_mm": 9.6}}

The first sensor has the entry's patch. Each of the others is the one before it, moved `pitch_mm` up the `along` axis, so the second here has y from 12.6 to 18.6. All have the entry's efficiency and coupling, and like any others they can't overlap or overhang.

- **`row`** needs all three fields. `count` is a whole number from 1 to 100, `along` is one of the two of `x`, `y` and `z` that lie in the face, and `pitch_mm` is above 0.
- **The sensors are named** `near.1`, `near.2` and so on, even in a row of one. They take the entry's place in the list, and each gets its own arrival table. The row's own name can't be another row's or any sensor's.
- **Many sensors on a fine grid take memory.** A row of 100 takes 13 MB on the default grid, but 3.7 GB on one of 1,000 by 1,000, and a comparison takes twice that for each such design.

## Timing whole events

The spread of single photons is a poor guide to timing. Grinding examples/two-ended.json and wrapping it in PTFE improves its spread from 7.37 to 5.95 ns, yet it times mid-bar events about three times worse. To hold a design to a timing target, add this, as examples/timed.json does to that bar:

    "timing": {"ends": [["near"], ["far"]], "trigger_photoelectrons": 5, "resolution_ns": 0.2, "jitter_ns": 0.05}

- **`ends`** has one or two lists of sensors that are wired together. A row's name stands for all of its sensors, so `[["near"], ["far"]]` also does for a row at each end, and a row's sensor can be listed by its own name instead. No list can be empty, and a sensor can only be listed once, by either name. One that's left out still counts as light.
- **`trigger_photoelectrons`** is the count at which an end fires, from 1 to a billion.
- **`resolution_ns`** is the target, and is above 0. **`jitter_ns`** is what each end's electronics add, and is 0 unless you give more. Both have up to three decimal places.

`report examples/timed.json --along 5 --photons 200000` then has this table:

    Event timing at a trigger of 5 (* is poorly timed)
      x mm  events timed  time ns  resolution ns  difference ns  position mm
       100       100.00%    3.228          0.128         -4.901         21.0
       300       100.00%    3.268          0.114         -2.404         18.7
       500       100.00%    3.239          0.124          0.014         20.3
       700       100.00%    3.238          0.119          2.390         19.6
       900       100.00%    3.226          0.125          4.910         20.5

Each row is a slice, which is all the positions at one x. Each position is timed by its own photons. In an event there, each end independently gets a Poisson number of photoelectrons, whose mean is its sensors' summed signal. Each arrives at the time of one of that end's detected photons, drawn evenly and with replacement. The figures are worked out exactly from those photons, with no further sampling.

An end's time is its mean firing time, among the events where it fires. Its resolution r is the square root of that firing time's variance plus the jitter's square. It has neither if it detected under two photons, or fires in under 1% of events, and a figure that needs them then shows `-`.

| Figure | At a position | In a slice |
|-|-|-|
| `events timed` | The chance that every end fires | Its positions' lowest |
| `time ns` | The mean of the ends' times | Their mean |
| `resolution ns` | A lone end's r, or sqrt(r1^2 + r2^2) / 2 for two | sqrt(W + max(0, B - 2W/k)) |
| `difference ns` | The first end's time minus the second's | Their mean |

W is the mean of the positions' squared resolutions, B is the variance of their times (dividing by their number), and k is `--photons` over `photons_per_event`. Taking off 2W/k keeps luck from failing narrow bars. A slice lacks a figure if any of its positions does.

`position mm` is how well the difference locates the particle. It's that same root, with 4W for W and the differences' variance for B, over the size of the difference's least-squares slope against x. A slice whose middle is below the x of every patch in `ends`, or above them all, has no `position mm`, and is left out of the slope. One right at a patch's edge counts, and a patch on `left` or `right` lies at that face's x. The slope needs two of the other slices to have a difference, and can't be 0.

A slice is poorly timed if it has no resolution, or one above `resolution_ns`, or times fewer than `detected_percent` of events. Any such slice fails the design. Those two figures show more places where rounding would put them on the wrong side of their target. If any design is timed, `compare` shows each one's lowest `events timed` and worst `resolution ns`, which is `-` if any slice has none. An untimed design has `-` for both.

The figures have limits:
- **They're only as good as the sample,** since the trigger goes by its earliest few photons. The design is refused if `--photons` is under `photons_per_event`, and its figures are called rough if `--photons` times `--across` is under 30 times as many.
- **Luck tends to make the worst slice look worse.** Over ten seeds, the example's worst resolution is 0.154 to 0.190 ns at the default options, which are rough, and 0.132 to 0.144 ns with `--photons 200000`. The warning's margin doesn't grow with the number of slices, so try other seeds when a design only just fails. The same goes for `events timed`, which is that of the unluckiest position.
- **The dim regions and the bounce limit's warnings go by light alone,** and count every sensor's, whether or not it's in `ends`.
- **A ranking doesn't favor the better resolution.** It goes by the verdict, and then by the dimmest signal.
- A resolution is a standard deviation at one x. It leaves out how `time ns` changes along the bar, which is large for a lone end. It only sees the bar's width at the tested positions, so `--across 1` hides how events differ across it.
- `position mm` uses one slope for all the slices that have it, so it misleads where the difference isn't a straight line.
- An end just counts photoelectrons. There's no pulse shape, dark count or coincidence window.
- A timed run holds at most one slice's arrival times, at about 16 bytes for each photon that its ends detect. A hundred million take 1.5 GB. It also keeps 100 to 200 bytes more for each position than an untimed run.

## What's proved, and what's tested

The proofs cover any run that finishes. They begin once the design and options have been read, and stop at the results. So reading those in, handing them on to be run, and all printed text are only tested.

Proved about light:
- Every position gets the photons that were asked for, and each is counted under exactly one fate. The count keeps photons at the bounce limit apart from signal and losses, and the whole bar's totals keep each fate's count. That the count is given each photon's true fate and sensor is only tested.
- A position is marked as dim, and is in a dim region, exactly when it misses the detection target. The formula for its chance of detection is only tested, against published Poisson limits. So are the regions' edges in millimeters, and that regions don't overlap.
- The position that's named as dimmest detected the fewest photons, and is the first of any that tie.

Proved about sensors:
- Patches are refused exactly when two of them overlap, or one overhangs its face. Which of the bar's dimensions each face has is only tested.
- A row has exactly `count` sensors, which differ only in name and place. The first has the entry's patch, and each of the others is exactly `pitch_mm` beyond the last. Which rows are refused, their sensors' names, and their place in the list are only tested.
- The names in `ends` are accepted exactly when each is a sensor's or a row's, and no sensor is listed twice. A sensor is wired only to the end that lists it or its row. A row's name takes in every one of its sensors, and no other.

Proved about timing:
- Every slice of a timed design is judged. It's marked as poorly timed exactly when it has no resolution, or one above `resolution_ns`, or times fewer than `detected_percent` of events. Apart from the next rule, working out those figures is only tested.
- A timed design never passes while any tested position's own light would fire every end in fewer than `detected_percent` of its events. The formula for an end's chance of firing is only tested.
- Adding `timing` changes no position's fates or arrival statistics, nor which positions are dim or dimmest.
- At each position, an end has as many arrival times as its own sensors detected photons, and the ends together have no more than were detected. That these are the photons' own times, each used once, is only tested.
- A timed design is never run unless each position launches at least `photons_per_event` photons. The least `--photons` that's worked out for a refusal is just enough.

Proved about verdicts and rankings:
- A design passes exactly when no tested position is dim and no slice is poorly timed. So its dimmest position has to meet the target, and it never passes if nothing was detected from some position.
- A ranking has each design once, with those that pass first, and then by the signal at the dimmest position. That ties keep their order is only tested.
- Two neighbors in a ranking are picked as too close exactly when the formula under "Designs that are too close to rank" says so, worked to about 15 digits. Each pair comes once, in the ranking's order. A tie between two with the same verdict always counts.
- The exit code is never 0 if a design that was run fails. That it's 0 when they all pass, and what it is otherwise, are only tested.
- Before a command reaches its verdict, it runs as many designs as you named.

Checked by the compiler: running a design and writing its report can't read the clock, a file or any randomness but the seed's.

Checked at run time: the range of each value in a design or an option, as it's read, and that the designs in a comparison were run with the same options.

Only tested:
- The optics, against textbook results: Fresnel's reflectances, escape cones, a light guide and an integrating sphere.
- Rough surfaces. At six roughnesses from 0 to 45 degrees, they leave even light even. At 12, 30 and 45 degrees, a box matches an integrating sphere to within 4%, which is what the test's sample can resolve. A polished box between mirrors doesn't mix its light enough for that formula to apply, and reads about 6% below it.
- The presets and defaults above, the comparison that's shown at the top, and the example's timing table.
- That a row of 100 on every face gives the same report as its 600 sensors written out by hand.
- Where the positions are, and the statistics of arrival times.
- The printed figures and warnings, against a plain list of every photon's fate, on grids of up to 4 x 4.
- An end's firing time, against events that are drawn one by one, and against the gamma distribution at triggers up to 5,000.
- The timing table, its marks and a comparison's two columns, against a plain list of every photon's fate, with the sensors at the ends or anywhere along the bar, and that the rest of the report is the untimed design's, apart from the verdict.
- That sampling error seldom gives an untimed design a wrong verdict with no warning: less than 1 time in 40, for a design that's right at its target, on 1, 60 or a million positions. With a low bounce limit too, it's at most 1 seed in 20 for a light guide.
- Which designs are warned that the bounce limit may have changed their figures, and the order of a design's warnings. With neither warning of the limit, lifting it adds at most 1% to any position's signal.
- Which designs get a timing warning, and that luck seldom gives the wrong verdict with no warning to a cube whose resolution is 2% from its target: at most 1 seed in 20, on up to four slices. On 20 slices, it can be nearly half of them.
- That a comparison prints each design's own row and warnings, in order, and then the close pairs, for up to five designs. So a close pair changes no verdict, figure or order.
- That two cubes that are truly equal are called too close on at least 95 seeds of 100, on 1, 8 or 60 positions.
- Which designs get the grid's warning, for up to six sensors on any faces, and that both commands give a design the same warnings.
- That a seed repeats its report, on one core or several.
