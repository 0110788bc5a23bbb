# Reviews

## 2027-01-08, at a9f0e4a (rows of sensors)

**No bug was found.**

### What was tried
- About 100 odd designs: each field of `row` at and past its limits, rows that touch, overlap or overhang, names that clash or nearly do, `ends` by a row's name and its sensors', repeated fields, and files that are cut short or doubled. Also links, pipes, odd file names and a full disk.
- 40 random smooth bars with rows on three faces, against a tracer written apart. Fates, each sensor's count and its mean time agree within sampling error. Rough surfaces had no such check.
- Firing chances, times and resolutions, against an integral, at triggers of 1, 5, 30 and 990.
- 1,500 runs with extreme sizes, indexes, targets and seeds. None panicked or printed NaN.
- The five examples with no row give the same report as before rows, in about the same time. 3,200 sensors take 12 s at the default options.

### For the owner to decide
README.md names each of these gaps, so none is a bug, but each could hurt a builder. The worst is first.

1. **A row can line up with the grid, and pass a bar that's mostly dim.** Take examples/foil.json with a `width_mm` of 10, `black_paint`, no `faces`, and this as its only sensor:

       {"name": "side", "face": "front", "x_mm": [22, 28], "z_mm": [2, 8], "efficiency": 0.4,
        "row": {"count": 20, "along": "x", "pitch_mm": 50}}

   Every default position is then beside a sensor. It passes with no warning, at 233 photoelectrons where 56.2 are needed. With `--along 40`, 107 of 120 positions are dim, and the dimmest gives 0. README.md's caution speaks only of corners. Should a pitch that's in step with the grid get a warning?
2. **Pooling a slice can pass a bar whose far side misses the trigger.** Take examples/timed.json at 100 x 300 x 10 mm, `ground` with `white_paint`, and a threshold of 2. Give it one sensor and end, on `front` with `x_mm` [40, 60], and a trigger of 20 with a `resolution_ns` of 1. With `--along 3 --photons 200000` it passes with no warning, and every slice times 100.00% of events. But x=50 y=250 gives 23.2 photoelectrons, which reach the trigger in only 77% of events. Should each position be held to the trigger?
3. **Luck can decide a timing verdict with no warning.** examples/timed.json with a `resolution_ns` of 0.135 and `--photons 200000` passes on seeds 1 and 6, and fails on seeds 2 to 5. Should timing have a close-call warning?
4. **So can a low bounce limit.** examples/timed.json with `--photons 200000 --along 5` passes at 0.128 ns. With `--bounce-limit 30` it fails at 0.207 ns, and only the count of fates hints at why. Should that get a warning too?
5. **A comparison's memory grows with every design, and has no limit.** With a row of 100 and `--along 1000 --across 100 --photons 1`, `report` takes 385 MB, `compare` 719 MB for one design, and 2.8 GB for four. At that rate, four would need about 28 GB on the finest grid, which wasn't run. Should so large a run be refused?

## 2027-01-08, at d8981d3 (where the review above didn't look)

**No bug was found.**

### What was tried
- Rough surfaces, against a tracer written apart, which follows rays through an explicit zigzag of grooves. On four examples and 320 random designs, with every wrap and roughnesses from 0 to 45 degrees, the fates and each sensor's count, mean time and spread agree within sampling error. One spread that stood out agreed with more photons. This checks the groove model as README.md gives it, and not against a real bar.
- The timing table, against whole events drawn from that tracer's photons, in 133 slices with one end or two. Resolutions scatter by 4%, with no bias.
- The printed dim regions, against the marks and the exit code, on 200 grids of up to 120 x 60. They cover each dim position once.
- 352 seeds, including negative and extreme ones. Their counts vary as independent runs should.
- About 110 odd inputs: spellings of numbers and options, nulls, other encodings, deep nesting, and file names with wide or control characters. Each was read sensibly or refused.
- Triggers up to five million, a billion photons per event, 2,000 designs in one comparison, and a timed 1,000 x 1,000 grid. None took over 30 s. A timed run holds about the 16 bytes a photon that README.md says.

### For the owner to decide
README.md or NOTES.md names each of these gaps, so none is a bug. They're in addition to the five above, and the worst is first.

1. **Pooling a slice can make a wide bar's resolution look 35 times better than it is.** Take examples/timed.json at 500 x 500 x 10 mm, with these in place of its own:

       "sensors": [{"name": "side", "face": "front", "efficiency": 0.4}],
       "timing": {"ends": [["side"]], "trigger_photoelectrons": 5, "resolution_ns": 0.1}

   With `--along 3 --photons 200000` it passes with no warning, and x=250 shows a time of 0.533 ns and a resolution of 0.021. By the other tracer, events at that slice's three positions fire at 0.49, 1.41 and 2.32 ns, so together they spread by 0.75 ns. The pool's earliest photons all come from the position nearest the sensor. On examples/timed.json itself, the two slices that were checked agree to within 4%. Should an event draw its photons from one position?
2. **A lone end passes on a resolution that needs the particle's x to be known.** Add `"timing": {"ends": [["near"]], "trigger_photoelectrons": 5, "resolution_ns": 0.4, "jitter_ns": 0.05}` to examples/foil.json. With `--along 10 --photons 200000` it passes at 0.243 ns, but its time runs from 0.46 to 5.88 ns, so events over the whole bar spread by 1.75 ns. `compare` shows only the 0.243. Should it show both?
3. **`position mm` gives a good figure where the particle can't be located at all.** Move examples/timed.json's sensors to `top`, spanning its width, with `x_mm` of [300, 306] and [694, 700]. With `--along 10 --photons 200000`, the differences at x=50, 150 and 250 are -2.59, -2.65 and -2.76 ns, which is level or backward. Yet those slices show 27, 25 and 19 mm. Should it go by the slope near each slice?
4. **A low bounce limit can reverse a ranking with no warning.** Take examples/foil.json with no `faces` and `cast` with `mirror_film`, and compare it with examples/foil.json at an efficiency of 0.5, using `--along 2 --across 1 --photons 2000000`. The first wins, by 169.2 to 154.4. With `--bounce-limit 100` it loses, by 114.7 to 123.0. Both pass, and only the last column hints at why. Should that get a warning?
5. **Every particle is taken to deposit the same energy, which flatters a pass.** examples/foil.json with a threshold of 90 and `--along 5 --photons 400000` passes with no warning, and detects 99.81% at its dimmest position. If deposits varied normally by 10%, that signal would detect 97.3%, and fail. Should a design be able to give such a spread?
6. **One small sensor's luck can set a comparison's `spread ns`.** Add a sensor on `top` to examples/two-ended.json, with `x_mm` [10, 11], `y_mm` [1, 2] and an efficiency of 0.4. With `--seed 3`, its 75 photons take the design's spread from 7.63 to 9.57 ns, where seed 1 leaves it unchanged. Should that column leave out small samples?
