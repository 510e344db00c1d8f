# Notes

## Open questions
None.

## Rules that must always hold
1. The pointer never overshoots: each smoothed coordinate lies between its previous output and the new reading.
2. A sample whose time doesn't advance is refused, and a refused sample changes nothing.
3. After a gap longer than the limit, the output restarts exactly at the next reading.
4. A good sample is never refused, and no sample leaves a NaN or an infinity in the position, the velocity or the lag.
5. Moving faster never gets more smoothing, and the delay in steady movement doesn't depend on the device's sample rate.
6. The velocity and the lag are honest: in steady movement they're the true velocity and the true delay.
7. Calibration never suggests settings that miss the desired steadiness on the recording, for a filter that has settled. If it can't find any, it says so.
8. With the suggested settings, nothing in the resting recording raises a settled filter's cutoff to more than twice `rest_cutoff`, give or take rounding.

## Other rules
- A sample that's wrong in several ways is refused for its time first, then its size, then its coordinates.
- A time from the far future is a long gap, so it's accepted, and the true times after it are refused until `reset`.
- A gap counts from the last accepted sample.
- All axes share one cutoff, which comes from the length of the velocity.
- A settled filter is one that's given the recording's mean in place of its first reading. The resting speeds are those that it sees at the other samples, with the caller's `velocity_cutoff`, counting every axis. A new filter that's given the recording itself can show two or three times the desired jitter, if that's near the least on offer.
- Noise below about 1e-150 may count as zero, and calibration then reports no jitter and suggests no smoothing.
- Calibration never suggests a time constant longer than a tenth of the recording.
- Calibration never promises less jitter than white noise of the recording's size would leave at its intervals, even if the recording did better.
- The suggested gain is the largest with which the mean resting speed raises the cutoff by at most a quarter, and the highest at most doubles it. So the mean alone decides, unless the highest is more than four times the mean. The gain is 0 if the recording shows no movement at all. That goes for every suggestion, and for the settings behind `least`.
- The lag at rest and the allowance for white noise come from the cutoff at the mean resting speed.
- A pointer that's already steady enough gets next to no smoothing: a lag of at most about a hundredth of its shortest sample interval. That's so whenever the desired jitter is 2% or more above the recording's noise.
- Calibration suggests the least smoothing that's steady enough, even where more smoothing would be less steady. It tries cutoffs 10% apart, so it can pass over one that's steady enough by less than about 1%. The `least` in `:out_of_reach` is the best of those that it tried.
