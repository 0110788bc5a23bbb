# Notes

## Open questions
- Should the timing warning's margin grow with the number of slices, as the light's does with positions? The worst of many slices is usually an unlucky one. A cube that's 2% better than its target, at a trigger of 1 and just enough photons not to be rough, fails with no warning on 44 seeds of 100 with 20 slices, and on 3 with four. For now the margin is the one that README.md gives.

## Rules that must always hold
1. Every photon ends in exactly one counted fate.
2. Photons that reach the bounce limit are reported separately, and never count as signal.
3. Sensor patches that overlap or overhang a face are refused.
4. A design passes exactly when no position is dim and no slice is poorly timed, so only if its dimmest tested position meets the detection target. A failing report always marks where.
5. Every tested position where too many events would be missed is in a reported dim region.
6. The same design, options and seed give the same report.
7. Two neighbors in a ranking are called too close exactly when they have the same verdict and `(p*a - q*b)^2 <= (4 + 2 ln n) * (a + b) * p * q`. Here a and b are the photons detected from each one's dimmest position, p and q their `photons_per_event`, and n the number of positions.
8. A warning never changes a verdict, a figure, the order or the exit code.
9. Adding `timing` changes no photon's fate, light figure, arrival table or dim region.
10. No photon counts twice toward timing.
11. A row has exactly `count` sensors, all alike, and each exactly `pitch_mm` beyond the last.
12. A row's name in `ends` takes in every one of its sensors, and no other.
13. A timed design never passes while any tested position times fewer than `detected_percent` of its events.

## Other rules
- The bar is cut into equal cells, and each is tested at its middle, so the very edges aren't tested. A dim region is a rectangle of whole cells.
- A particle crosses the bar's thickness, so its photons start at every depth. Their number follows a Poisson distribution, with no spread in the energy that particles deposit.
- Patches may touch. A design needs at least one sensor, and sensors' names must differ. An unknown field is refused.
- A row's sensors are held to the same rules as any others, and a refusal calls them by their own names, such as `near.2`. A row's own name can't be another row's or any sensor's, even that of a sensor in another row.
- `"row": null` is refused, and isn't taken to mean a lone sensor. A row of one needs a valid `along` and `pitch_mm` too, though they move nothing.
- A sensor that's in `ends` both by its own name and by its row's is listed twice, and is refused, even within one end.
- A bounce is one meeting with a face, from inside or from the air gap. On a rough face, each wall of a groove that the photon meets is one. A photon that's still going after the last one allowed has reached the limit.
- "Collected" light has entered a sensor, and "detected" light has also made a photoelectron.
- Times count from the particle's passing, and include the plastic's decay. A spread is the standard deviation of single detected photons, and needs a sample of two. A comparison shows the spread over the whole bar, at the sensor where it's widest.
- A comparison holds each design to its own target. It lists those that pass first, and then goes by the signal at the dimmest position. Designs that tie stay in the order given. If any design is refused, none is run.
- Each pair that's too close to rank gets one line, which names the higher design first. These lines follow all the other warnings, in the order of the ranking. A tie is always too close, even if nothing was detected.
- Of equally dim positions, the one with the lowest x, and then the lowest y, is named.
- The grid's warning and the two below go by light alone, as if the design had no `timing`, so in them a pass means that no position is dim. A ranking and its close pairs go by the whole verdict.
- The verdict goes by the estimate. A pass comes with a sampling warning if the dimmest position is within two standard errors of the target. Bad luck at any position can fail a design, so a failure is allowed more: the square root of 4 + 2 ln(positions), which is 3.5 on the default grid.
- A failing verdict comes with the shortfall warning if detecting the photons at the bounce limit would have made it pass, or would have brought it within sampling error of the target. That goes by the position that would then be dimmest, which needn't be the one that's dimmest now.
- So that counts can't overflow, the grid is at most 1,000 by 1,000, and photons, bounces, the threshold and the trigger are each at most a billion. A refractive index is from 1 to 10, and a roughness from 0 to 45 degrees.
- `"timing": null` is refused, and isn't taken to mean an untimed design.
- A slice is poorly timed if it has no resolution, or one above `resolution_ns`, or times fewer than `detected_percent` of events. That goes by the figures before they're rounded.
- A difference that rounds to zero is shown as `0.000`, with no sign.
- A run with no timed design keeps no photon's time, so its memory doesn't grow with `--photons`.
