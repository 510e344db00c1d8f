# Notes

## Open questions
- **Should one timestamp from the far future lock the filter out?** By SPEC.md it's a long gap, so it's accepted, and the true times after it don't advance, so they're refused. We follow SPEC.md, and a caller recovers with `reset`.
- **What is "steadiness"?** We take it as jitter: the root mean square distance of the output from the resting point, in the caller's own units.
- **Does a recording's first reading count against the desired steadiness?** A new filter outputs it unsmoothed, whatever the settings are. So rule 7 is about a filter that has settled: the recording's mean stands in for that reading. A new filter that's given the recording itself can show two or three times the desired jitter, if that's near the least on offer. Averaging a stroke's first readings equally would reduce that, and change the method.
- **Do units in which the noise is below about 1e-150 matter?** We assume not. Distances and speeds are squared, so those may count as zero, and calibration then reports no jitter and suggests no smoothing, against rule 7. Scaling them first would slow every update.
- **Is a gap measured from a refused sample?** No, from the last accepted one, since a refused sample changes nothing.

## Rules that must always hold
1. The pointer never overshoots: each smoothed coordinate lies between its previous output and the new reading.
2. A sample whose time doesn't advance is refused, and a refused sample changes nothing.
3. After a gap longer than the limit, the output restarts exactly at the next reading.
4. A good sample is never refused, and no sample leaves a NaN or an infinity in the position, the velocity or the lag.
5. Moving faster never gets more smoothing, and the delay in steady movement doesn't depend on the device's sample rate.
6. The velocity and the lag are honest: in steady movement they're the true velocity and the true delay.
7. Calibration never suggests settings that miss the desired steadiness on the recording. If it can't find any, it says so.
8. With the suggested settings, nothing in the resting recording raises a settled filter's cutoff to more than twice `rest_cutoff`, give or take rounding.

## Other rules
- A sample that's wrong in several ways is refused for its time first, then its size, then its coordinates.
- All axes share one cutoff, which comes from the length of the velocity.
- Calibration never suggests a time constant longer than a tenth of the recording.
- Calibration never promises less jitter than white noise of the recording's size would leave at its intervals, even if the recording did better.
- The suggested gain is the largest with which the mean resting speed raises the cutoff by at most a quarter, and the highest at most doubles it. So the mean alone decides, unless the highest is more than four times the mean. The gain is 0 if the recording shows no movement at all. That goes for every suggestion, and for the settings behind `least`.
- The lag at rest and the allowance for white noise come from the cutoff at the mean resting speed.
- A pointer that's already steady enough gets next to no smoothing: a lag of at most about a hundredth of its shortest sample interval. That's so whenever the desired jitter is 2% or more above the recording's noise.
- Calibration suggests the least smoothing that's steady enough, even where more smoothing would be less steady. It tries cutoffs 10% apart, so it can pass over one that's steady enough by less than about 1%. The `least` in `:out_of_reach` is the best of those that it tried.
