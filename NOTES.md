# Notes

## Rules that must always hold
1. Every photon ends in exactly one counted fate. Those that reach the bounce limit are reported separately, and never count as signal.
2. Sensor patches that overlap or overhang a face are refused.
3. A design passes exactly when no position is dim and no slice is poorly timed. So it never passes while any tested position detects fewer than `detected_percent` of its events or, if the design is timed, times fewer than that.
4. A failing report always marks where it fails, and every dim position is in a reported dim region.
5. The same design, options and seed give the same report.
6. Two neighbors in a ranking are called too close exactly when they have the same verdict and `(p*a - q*b)^2 <= (4 + 2 ln n) * (a + b) * p * q`. Here a and b are the photons detected from each one's dimmest position, p and q their `photons_per_event`, and n the number of positions.
7. A warning never changes a verdict, a figure, the order or the exit code.
8. Adding `timing` changes no photon's fate, light figure, arrival table or dim region.
9. No photon counts twice toward timing.
10. A row has exactly `count` sensors, all alike, and each exactly `pitch_mm` beyond the last. Its name in `ends` takes in every one of them, and no other sensor.

## Other rules

### Reading a design
- A design needs at least one sensor, and sensors' names must differ. Patches may touch.
- An unknown field is refused. So are `"row": null` and `"timing": null`, which aren't taken to mean a lone sensor or an untimed design.
- A row's sensors take its entry's place in the list, and a refusal or `ends` can call them by their own names, such as `near.2`. A row of one is numbered too, and needs a valid `along` and `pitch_mm`, though they move nothing.
- No list in `ends` can be empty. A sensor that's there both by its own name and by its row's is listed twice, even within one end.
- So that counts can't overflow, `photons_per_event`, the threshold and the trigger are each from 1 to a billion. A refractive index is from 1 to 10. `pitch_mm` and `resolution_ns` are above 0, and `jitter_ns` can't be negative.

### The model
- The bar is cut into equal cells, and each is tested at its middle. A dim region is a rectangle of whole cells.
- A particle crosses the bar's thickness, so its photons start at every depth. Their number follows a Poisson distribution.
- A bounce is one meeting with a face, from inside or from the air gap. A rough face is made of tiny V-shaped grooves, and each wall that the photon meets is one. A photon that's still going after the last one allowed has reached the limit.
- A run with no timed design keeps no photon's time, so its memory doesn't grow with `--photons`.

### What's printed
- "Collected" light has entered a sensor, and "detected" light has also made a photoelectron.
- Times count from the particle's passing, and include the plastic's decay. A spread is the standard deviation of single detected photons, and needs a sample of two. A comparison's spread is over the whole bar.
- Of equally dim positions, the one with the lowest x, and then the lowest y, is named.
- A verdict goes by the estimates, before they're rounded. A share of events or a resolution shows more places where rounding would put it on the wrong side of its target. A difference that rounds to zero is shown as `0.000`, with no sign.
- A comparison holds each design to its own target. Designs that tie stay in the order given, and the lines for close pairs follow the ranking's order and name the higher design first. If any design is refused, none is run.

### Timing
- In an event, each end independently gets a Poisson number of photoelectrons, whose mean is its sensors' summed signal. Each arrives at the time of one of that end's detected photons, drawn evenly and with replacement. The figures are worked out exactly from those photons, among the events where the end fires, and the jitter's square is added to the variance.
- In README.md's formula for a slice, B divides by the number of positions. A slice lacks a figure if any of its positions does. If any slice has no resolution, a comparison shows `-` for the worst, and there's no warning that it's close to its target.
- A comparison only has the two timing columns if some design is timed, and an untimed design has `-` in both.
- `position mm` is the root in that formula, with 4W for W and the differences' variance for B, over the size of the difference's least-squares slope against x. The slope needs two slices that have a difference, and can't be 0.
- A slice whose middle is below the x of every patch in `ends`, or above them all, has no `position mm` and is left out of the slope. One right at a patch's edge counts, and a patch on `left` or `right` lies at that face's x.

### Warnings
- The light's sampling error is warned of when the dimmest position is within two standard errors above the target. Bad luck at any position can fail a design, so below the target it's allowed more: the square root of 4 + 2 ln(positions), which is 3.5 on the default grid.
- The photons at the bounce limit could make up a shortfall if detecting them would leave no position dim, or would bring the dimmest within sampling error of the target. That goes by the position that would then be dimmest, which needn't be the one that's dimmest now.
