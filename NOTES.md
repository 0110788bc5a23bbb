# Notes

## Rules that must always hold
1. Every photon ends in exactly one counted fate. Those that reach the bounce limit are reported separately, and never count as signal.
2. Sensor patches that overlap or overhang a face are refused.
3. A design passes exactly when no position is dim and no slice is poorly timed. So it never passes while any tested position detects fewer than `detected_percent` of its events or, if the design is timed, times fewer than that.
4. A failing report always marks where it fails, and every dim position is in a reported dim region.
5. The same design, options and seed give the same report.
6. Two neighbors in a ranking are called too close exactly when they have the same verdict and `(p*a - q*b)^2 <= (4 + 2 ln n) * (a + b) * p * q`. Here a and b are the photons detected from each one's dimmest position, p and q their `photons_per_event`, and n the number of positions.
7. A warning never changes a verdict, a figure, the order or the exit code.
8. Adding `timing` changes no photon's fate, light figure, arrival table or dim region.
9. No photon counts twice toward timing.
10. A row has exactly `count` sensors, all alike, and each exactly `pitch_mm` beyond the last. Its name in `ends` takes in every one of them, and no other sensor.

## Other rules

### Reading a design
- A design needs at least one sensor, and sensors' names must differ. Patches may touch.
- An unknown field is refused. So are `"row": null` and `"timing": null`, which aren't taken to mean a lone sensor or an untimed design.
- A refusal calls a row's sensors by their own names, such as `near.2`. A row of one needs a valid `along` and `pitch_mm` too, though they move nothing.
- So that counts can't overflow, the grid is at most 1,000 by 1,000, and photons, bounces and the threshold are each at most a billion. A refractive index is from 1 to 10.

### The model
- The bar is cut into equal cells, and each is tested at its middle. A dim region is a rectangle of whole cells.
- A particle crosses the bar's thickness, so its photons start at every depth. Their number follows a Poisson distribution, with no spread in the energy that particles deposit.
- A bounce is one meeting with a face, from inside or from the air gap. On a rough face, each wall of a groove that the photon meets is one. A photon that's still going after the last one allowed has reached the limit.
- A run with no timed design keeps no photon's time, so its memory doesn't grow with `--photons`.

### What's printed
- "Collected" light has entered a sensor, and "detected" light has also made a photoelectron.
- Times count from the particle's passing, and include the plastic's decay. A spread is the standard deviation of single detected photons, and needs a sample of two. A comparison shows the spread over the whole bar, at the sensor where it's widest.
- Of equally dim positions, the one with the lowest x, and then the lowest y, is named.
- A verdict goes by the estimates, before they're rounded. A difference that rounds to zero is shown as `0.000`, with no sign.
- A comparison holds each design to its own target, and lists those that pass first. Designs that tie stay in the order given, and the lines for close pairs follow the ranking's order. If any design is refused, none is run.

### Warnings
- The warnings of the light's sampling error, the bounce limit and the grid go by light alone, as if the design had no `timing`.
- The light's sampling error is warned of when the dimmest position is within two standard errors above the target. Bad luck at any position can fail a design, so below the target it's allowed more: the square root of 4 + 2 ln(positions), which is 3.5 on the default grid.
- The photons at the bounce limit could make up a shortfall if detecting them would leave no position dim, or would bring the dimmest within sampling error of the target. That goes by the position that would then be dimmest, which needn't be the one that's dimmest now.
