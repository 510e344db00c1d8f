# Reviews
Each review is of the commit that it names. The bugs that these two list have since been mended, and README.md has today's limits.

## 2027-01-06, at 77892e5
Two small bugs, both against what README.md or NOTES.md says. Nothing broke a rule of SPEC.md. Below, settings are the defaults unless they're given.

### Bugs, worst first
1. **With `max_trail`, calibration refuses a jitter that's within reach.**
   - Input: 250 samples, 8 ms apart, all at (500, 300) except the one at 1000 ms, which is at (506, 300). Call `calibrate(0.151, Settings { max_trail: 5.0 })`. The noise is 0.38, so that trail is well above README.md's floor.
   - Right answer: settings. By calibration's own measure, a `rest_cutoff` of 2 with its gain of 0.02035 is allowed and gives a jitter of 0.1482, which is steady enough by 1.8%. README.md lets it pass over a cutoff only if that's "less than 1%", and NOTES.md says "less than about 1%".
   - What it did: failed with `:out_of_reach(0.15118)`. That `least` is 2.1% too high, which is the worst that I found. Every miss of more than 1% had a `max_trail`.
2. **One start can cost several samples, even at perfectly even intervals.**
   - Input: a screen that reports whole pixels every 1 ms, with the `max_jump` of 2 that README.md gives as the floor. A new filter gets (ceil(2.5 × i), 0) at i ms, for i from 0 to 99. That's x = 0, 3, 5, 8, 10, 13 and so on, a steady 2500 px/s.
   - Right answer: one held sample. README.md says that a start "costs one sample, or occasionally more if the intervals are very uneven".
   - What it did: held four, at 1, 5, 9 and 13 ms. With steps of 10 px every 1 ms, normal noise of 1 px on each axis and a `max_jump` of 8.5, 288 of 300 starts cost two to six samples. With those steps every 8 ms, none cost more than one. Each hold does meet NOTES.md's rule for a far reading, so the two documents disagree.

### For the owner to decide
README.md or NOTES.md names each of these gaps, and each could hurt a user.
- **With `max_jump`, the trail can pass `max_trail` all through a stroke.** This is NOTES.md's open question, but both documents speak of a fast start, and it goes further. With `max_jump` 10 and `max_trail` 2:
  - A scribble of x = 100 × (1 − cos(2π × 5 Hz × t)), sampled every 8 ms, has 20 of 250 samples held, and trails by up to 23 px.
  - Steps of 16 px that are stamped in pairs, 0.1 ms apart, every 16 ms, have 49 of 100 held, and end 18 px short.
  - Steps of 32 px, each reported four times, 4 ms apart, are all held at first, and trail by up to 33 px.
- **A recording with few flickers promises a jitter that isn't met in use.** I calibrated 300 samples, 8 ms apart, for 0.02 px, and then flickered one pixel every 300 samples. The jitter was 0.019 if the recorded flicker was in the middle, 0.030 if it was last, and 0.056, which is all of the noise, if it was first or missing. Every call succeeded.
- **A `max_trail` of twice the noise can do worse than README.md's "up to a third over".** In one dimension, with two seconds of white noise at 120 Hz and a desired jitter of a fifth of the noise, 10 of 100 calibrations succeeded, and the worst was 59% over in use. At four times the noise it made no real difference, as README.md says.
- **A `max_trail` that's too short is blamed on the recording.** The ticket's case 6 with a `max_trail` of 0.25 fails with `:out_of_reach`, which reads "the recording is too short or unsteady".
- **One stray reading, without `max_jump`, makes the suggestion sluggish.** A stray of 20 px among 300 readings with 1 px of noise, calibrated for 0.5, cut the gain from 0.054 to 0.006, and raised the lag at rest from 28 ms to 73 ms.
- **One timestamp from the far future stops the pointer until `reset`.** The true times after it fail with `:time_did_not_advance`, which README.md's example skips silently.
- **Slow samples lose the velocity.** With `max_jump` 10, steps of 100 px every 130 ms have every other one held, and show no velocity. The owner has already chosen to keep this.

### What I tried
All through a separate program that added the package, apart from one throwaway test that measured bug 1's cutoff.
- The ticket's six cases, the demo, and README.md's two examples, which also release.
- 300,000 updates in up to seven dimensions, against a model in Python. They had repeated and backward times, gaps at the limit and just past it, bad coordinates, ties, resets and changes of settings. All agreed.
- Steady movement from 5 to 20,000 px/s at 10 Hz to 8 kHz, with and without holds and pulls. The velocity and the lag were the true ones.
- 3,000 recordings with white noise, whole pixels, tremor, drift and glitches, at even, uneven, batched and stalled intervals, against a fine search of cutoffs. Only bug 1 showed.
- 20,000 short runs with extreme settings, times and coordinates. None panicked, or gave a NaN or an infinity. Settings that aren't allowed do panic, as documented.
- Size: calibrating 10,000 samples took 0.1 s, and a million took 24 s. Many ties made no difference.

## 2027-01-06, second review, at 041a44f
The code is the same as above, so this looked where that review didn't. It found one small bug, which is a second way to get bug 1's wrong answer. Nothing broke a rule of SPEC.md. Below, settings are the defaults and samples are 8 ms apart, unless it says otherwise. Samples count from 0.

### Bug
1. **Calibration also refuses a jitter that's within reach when there's no `max_trail`.**
   - Input: 300 samples that take turns at (500, 300) and (501, 300). Sample 150 is a glitch at (500, 600), and the interval after it is 16 ms. Call `calibrate(0.088, Settings { max_jump: 10.0, max_gap: 20ms })`. That gap is above README.md's floor of two of the usual intervals.
   - Right answer: settings. By calibration's own measure, a `rest_cutoff` of 0.955 with its gain of 0.02729 is allowed and gives a jitter of 0.08579, which is steady enough by 2.5%. README.md and NOTES.md allow a miss of about 1%, and README.md names only `max_trail` as an exception.
   - What it did: failed with `:out_of_reach(0.08807)`. That `least` is 2.7% too high, which is the worst that I found.
   - With the default `max_gap`, make that interval 248 ms. Then 0.097 is refused, though 0.776 Hz gives 0.09558, which is steady enough by 1.5%.

### For the owner to decide
Each of these could hurt a user, and isn't listed above. The documents understate the first three, and name the rest.
- **A sharp turn is smoothed as if the pointer were slow.** A pen that reverses at 1000 px/s trails by up to 25 px, where README.md gives 7.6 px, and twice that after a start. After a second of steps of +8 px, a step of −8 px moves the position 44% of the way to the reading, but a faster one of −53 px moves it only 5%. That meets SPEC.md, which goes by the *estimated* speed. NOTES.md's rule 5 just says "moving faster", and is only true of the estimate.
- **A lone glitch soon after a fast start gets through `max_jump`, even if it's very far.** With `max_jump` 10, a new filter gets (24 × i, 0). If y is 300 at sample 2, 3 or 4, the position goes 251 to 270 px off the line, or 296 px with `max_trail` 4. At samples 5 to 13 it's held. That meets the rule, since the reading before was far too, but README.md's list of limits doesn't warn of it.
- **A new filter can show six times the desired jitter,** where NOTES.md says "two or three times". Take 300 samples at (500, 300), with samples 0 and 150 at (501, 300). Calibrating for 0.02 succeeds, and a new filter that's given the recording shows 0.126. With 2.5 s of white noise at 1 kHz, 1 px on each of two axes, calibrated for 0.1, it was over three times in 25 of 199 runs.
- **A slow sway can pass as steady.** For 300 samples of x = 2 × cos(2π × 0.1 Hz × (t − 1.2 s)), `calibrate(0.3)` reports 0.16 and suggests next to no smoothing. Over whole sways, the jitter is 1.41.
- **Other glitches get through `max_jump` 10.** Two in a row, 300 px out, move the position 269 px. One at a stroke's first sample is output twice, since the true reading after it is held. At 3000 px/s, one that's 50 px to the side moves it 38 px.
- **A real jump can stay unseen.** With `max_jump` 10 and `max_trail` 2, (0, 0) and then (200, 0) leave the position at (0, 0) until the device next reports.

### What I tried
All through separate programs that added the package, apart from one throwaway test that measured the bug's cutoffs.
- 510 recordings with a stall, most with a glitch or a stray reading beside it, against a fine search of cutoffs in Python. Only the bug showed.
- 72,000 calibrations on white noise in one to three dimensions, at even, uneven, batched and stalled intervals, with each suggestion then used on new noise. README.md's "about 15%" held with the defaults for jitters that most recordings reach. In one dimension it was 25% with a `velocity_cutoff` of 0.3. With stalls, the rare recording that only just passed was up to 39% over, or 56% at that cutoff.
- 400 recordings of 2 to 300 samples, with white noise, mains hum, flickers or a pen that's landing, asked for up to 120 jitters each. A looser jitter never failed or cost more lag, `least` was always accepted, and a pointer that was steady enough was hardly smoothed.
- The lag as the average age of the readings, in uneven movement with holds, pulls and restarts, by carrying the time on a tiny extra axis. It was right to 1e-13 s over 100,000 updates.
- Rotating the readings, adding still axes, and starting at a time counted from 1970, for the filter and for calibration. For the filter, also other units and negative times. Only rounding changed.
- Copies of a filter in the middle of a hold, estimates that are kept, a reused buffer, and `Hertz.of` and its like at zero, a negative, an infinity and a NaN. All were right.
- Size: eight hours at rest at 1 kHz took 4 s, and so did calibrating 300 samples in 10,000 dimensions.
