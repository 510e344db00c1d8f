# Notes

## Rules that must always hold
1. The pointer never overshoots: each smoothed coordinate lies between its previous output and the new reading.
2. A sample whose time doesn't advance is refused, and a refused sample changes nothing.
3. After a gap longer than the limit, the output restarts exactly at the next reading. A gap counts from the last followed reading.
4. A good sample is never refused, and no sample leaves a NaN or an infinity in the position, the velocity or the lag.
5. A higher estimated speed never gets a followed reading more smoothing. That isn't so of the true speed, which the estimate trails.
6. In steady movement between restarts, the velocity is the true one, and the lag is the true delay, which doesn't depend on the device's sample rate.
7. A held reading leaves no trace. Each followed reading gets exactly the position, velocity and lag that a filter without `max_jump` gives when it's fed only the followed readings.
8. The pointer never freezes: two accepted samples in a row are never both held.
9. With `max_trail`, the position is never further than that from a reading that has just been followed, give or take rounding.
10. Calibration never suggests settings that miss the desired steadiness on the recording. If it can't find any, it says so. That's for a filter that has settled, and a new one can show six times the desired jitter.
11. With the suggested settings, no resting speed, the first reading's included, raises the cutoff to more than twice `rest_cutoff`, give or take rounding.
12. Calibration suggests the least smoothing that's steady enough, even where more smoothing would be less steady. Whatever the caller's settings, it only passes over an allowed cutoff that's steady enough by less than 1%, and `least` is at most 1% above the best that one gives. So it never refuses a jitter that one meets with 1% to spare, unless the recording has too few samples, is interrupted or has too many wild readings.

## Other rules
- All axes share one cutoff, which comes from the length of the velocity.
- Each reading is judged far or not just once, by the `max_jump` that was set when it came. A sample that's refused isn't judged.
- A held reading is accepted, so the next sample must have a later time.
- A pull shortens the lag in the same proportion as the distance to the reading, and doesn't change what's held.
- The median point is each axis's median, or the mean of the middle two. The resting point is the mean of the readings that aren't wild.
- The resting speeds are those that a replay's filter reports after its first sample, counting every axis. Its held samples count toward those and the jitter like any other.
- The highest resting speed also counts the first reading, and the mean doesn't. That reading's speed is what a new filter with the caller's settings reports when it's given the resting point and then that reading, at the times of the first two samples. That's zero if it's held.
- The settings behind `least` have their gain chosen just as a suggestion does.
- Calibration never promises less jitter than white noise would leave at the recording's intervals, if it were as large as the noise of the readings that aren't wild, even if the recording did better.
- The lag at rest and the allowance for white noise come from the cutoff at the mean resting speed. Both are for smoothing alone, with no pulls.
- If the desired jitter is 2% or more above the recording's noise, and nothing is wild or held, the suggested lag is at most about a hundredth of the shortest sample interval.
