# Notes

## Open questions
- **What is the detection target?** SPEC.md doesn't say. Here an event is detected when all the sensors together see at least a threshold of photoelectrons, and the target is the percentage of events that must be. A trigger that needs two sensors at once isn't modeled.
- **Should a pass allow for sampling error?** Here the verdict goes by the estimate, and the report warns when the dimmest position is within two standard errors of the target.

## Rules that must always hold
1. Every photon ends in exactly one counted fate.
2. Photons that reach the bounce limit are reported separately, and never count as signal.
3. Sensor patches that overlap or overhang a face are refused.
4. A design passes only if its dimmest tested position meets the detection target.
5. Every tested position where too many events would be missed is in a reported dim region.
6. The same design, options and seed give the same report.
