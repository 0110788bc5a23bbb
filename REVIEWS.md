# Reviews

## 2027-01-08, at a9f0e4a (rows of sensors)

**No bug was found.**

### What was tried
- About 100 odd designs: each field of `row` at and past its limits, rows that touch, overlap or overhang, names that clash or nearly do, `ends` by a row's name and its sensors', repeated fields, and files that are cut short or doubled. Also links, pipes, odd file names and a full disk.
- 40 random smooth bars with rows on three faces, against a tracer written apart. Fates, each sensor's count and its mean time agree within sampling error. Rough surfaces had no such check.
- Firing chances, times and resolutions, against an integral, at triggers of 1, 5, 30 and 990.
- 1,500 runs with extreme sizes, indexes, targets and seeds. None panicked or printed NaN.
- The five examples with no row give the same report as before rows, in about the same time. 3,200 sensors take 12 s at the default options.

### For the owner to decide
README.md names each of these gaps, so none is a bug, but each could hurt a builder. The worst is first.

1. **A row can line up with the grid, and pass a bar that's mostly dim.** Take examples/foil.json with a `width_mm` of 10, `black_paint`, no `faces`, and this as its only sensor:

       {"name": "side", "face": "front", "x_mm": [22, 28], "z_mm": [2, 8], "efficiency": 0.4,
        "row": {"count": 20, "along": "x", "pitch_mm": 50}}

   Every default position is then beside a sensor. It passes with no warning, at 233 photoelectrons where 56.2 are needed. With `--along 40`, 107 of 120 positions are dim, and the dimmest gives 0. README.md's caution speaks only of corners. Should a pitch that's in step with the grid get a warning?
2. **Pooling a slice can pass a bar whose far side misses the trigger.** Take examples/timed.json at 100 x 300 x 10 mm, `ground` with `white_paint`, and a threshold of 2. Give it one sensor and end, on `front` with `x_mm` [40, 60], and a trigger of 20 with a `resolution_ns` of 1. With `--along 3 --photons 200000` it passes with no warning, and every slice times 100.00% of events. But x=50 y=250 gives 23.2 photoelectrons, which reach the trigger in only 77% of events. Should each position be held to the trigger?
3. **Luck can decide a timing verdict with no warning.** examples/timed.json with a `resolution_ns` of 0.135 and `--photons 200000` passes on seeds 1 and 6, and fails on seeds 2 to 5. Should timing have a close-call warning?
4. **So can a low bounce limit.** examples/timed.json with `--photons 200000 --along 5` passes at 0.128 ns. With `--bounce-limit 30` it fails at 0.207 ns, and only the count of fates hints at why. Should that get a warning too?
5. **A comparison's memory grows with every design, and has no limit.** With a row of 100 and `--along 1000 --across 100 --photons 1`, `report` takes 385 MB, `compare` 719 MB for one design, and 2.8 GB for four. At that rate, four would need about 28 GB on the finest grid, which wasn't run. Should so large a run be refused?
