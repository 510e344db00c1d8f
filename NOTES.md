# Notes

## Open questions
None.

## Rules that must always hold
1. The pointer never overshoots: each smoothed coordinate lies between its previous output and the new reading.
2. A sample whose time doesn't advance is refused, and a refused sample changes nothing.
3. After a gap longer than the limit, the output restarts exactly at the next reading. A gap counts from the last followed reading.
4. A good sample is never refused, and no sample leaves a NaN or an infinity in the position, the velocity or the lag.
5. Moving faster never gets a followed reading more smoothing, and the delay in steady movement doesn't depend on the device's sample rate.
6. The velocity and the lag are honest: in steady movement they're the true velocity and the true delay.
7. Calibration never suggests settings that miss the desired steadiness on the recording, for a filter that has settled. If it can't find any, it says so.
8. With the suggested settings, no resting speed, the first reading's included, raises the cutoff to more than twice `rest_cutoff`, give or take rounding.
9. A held reading leaves no trace. Each followed reading gets exactly the position, velocity and lag that a filter without `max_jump` gives when it's fed only the followed readings.
10. The pointer never freezes: two accepted samples in a row are never both held.
11. Without `max_jump`, no reading is far, held or wild.
12. With `max_trail`, the position is never further than that from a reading that has just been followed, give or take rounding.
13. Without `max_trail`, nothing is pulled, and every answer is exactly what smoothing alone gives.
14. Calibration never refuses a jitter that an allowed cutoff meets with 1% to spare, unless the recording has too few samples, is interrupted or has too many wild readings.

## Other rules
- A sample that's wrong in several ways is refused for its time first, then its size, then its coordinates.
- A time from the far future is a long gap, so it's accepted, and the true times after it are refused until `reset`.
- A reading is far if its distance from the last followed reading is more than `max_jump` + 2 × speed × seconds, with the latest estimate's speed and the seconds since that reading, counting every axis. A reading that restarts the output is never far.
- A far reading is held, unless the accepted reading just before it was far too, whether that one was held or followed. Each reading is judged once, by the `max_jump` that was set when it came.
- A held reading leaves the position and the velocity as they were, and adds the time that has passed to the lag. It's accepted, so the next sample must have a later time. Refusals come first.
- If samples are more than half of `max_gap` apart, holds and restarts may take turns, and the velocity then stays zero. So rules 5 and 6 are about movement between restarts.
- If smoothing leaves the position more than `max_trail` from a followed reading, counting every axis, it's pulled straight toward the reading until it's that far away. The next sample is smoothed from there. A pull doesn't change the velocity, the cutoff or what's held.
- A pull shortens the lag in the same proportion as the distance to the reading, which keeps it the true delay (rule 6).
- A held reading never pulls the position, even if `max_trail` was set or lowered just before it.
- A recorded reading is wild if it's more than `max_jump` from the median point, which is each axis's median, or the mean of the middle two. Calibration's resting point and noise leave out the wild readings, but `noise()` counts them.
- Calibration keeps the caller's `max_jump`. It fails with `:too_many_wild` if more than a tenth of the readings are wild, which ranks after `:too_few_samples` and `:interrupted`, and before `:trail_too_short` and `:out_of_reach`. `:interrupted` goes by the intervals between all the samples, wild or not.
- Calibration keeps the caller's `max_trail`, and never chooses one. Pulls on the recording count toward the jitter.
- All axes share one cutoff, which comes from the length of the velocity.
- The resting point is the mean of the readings that aren't wild. A settled filter has the caller's `max_jump` and `max_trail`, and is given the whole recording, with the resting point in place of the first reading. The resting speeds are those that it sees at the other samples, with the caller's `velocity_cutoff`, counting every axis. Its held samples count toward those and the jitter like any other. A new filter that's given the recording itself can show two or three times the desired jitter, if that's near the least on offer.
- The highest resting speed also counts the first reading, and the mean doesn't. Its speed is what a new filter with the caller's settings reports when it's given the resting point and then that reading, at the times of the first two samples. That's zero if it's held.
- Noise below about 1e-150 may count as zero, and calibration then reports no jitter and suggests no smoothing. So may a distance or a speed that small, in judging what's far, wild or pulled.
- Calibration only suggests an allowed cutoff, which is one whose time constant is from a hundredth of the shortest interval to a tenth of the recording.
- Calibration never promises less jitter than white noise would leave at the recording's intervals, if it were as large as the noise of the readings that aren't wild, even if the recording did better.
- The suggested gain is the largest with which the mean resting speed raises the cutoff by at most a quarter, and the highest at most doubles it. So the mean alone decides, unless the highest is more than four times the mean. The gain is 0 if the mean is 0. That goes for every suggestion, and for the settings behind `least`.
- The lag at rest and the allowance for white noise come from the cutoff at the mean resting speed. Both are for smoothing alone, with no pulls.
- A pointer that's already steady enough gets next to no smoothing: a lag of at most about a hundredth of its shortest sample interval. That's so whenever the desired jitter is 2% or more above the recording's noise, and nothing is wild or held.
- Calibration suggests the least smoothing that's steady enough, even where more smoothing would be less steady. Whatever the caller's settings, it only passes over a cutoff that's steady enough by less than 1%, and `least` is at most 1% above the best that an allowed cutoff gives.
