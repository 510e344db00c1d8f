# Reviews

## 2027-01-06, at 77892e5
Two small bugs, both against what README.md or NOTES.md says. Nothing broke a rule of SPEC.md. Below, settings are the defaults unless they're given.

### Bugs, worst first
1. **With `max_trail`, calibration refuses a jitter that's within reach.**
   - Input: 250 samples, 8 ms apart, all at (500, 300) except the one at 1000 ms, which is at (506, 300). Call `calibrate(0.151, Settings { max_trail: 5.0 })`. The noise is 0.38, so that trail is well above README.md's floor.
   - Right answer: settings. By calibration's own measure, a `rest_cutoff` of 2 with its gain of 0.02035 is allowed and gives a jitter of 0.1482, which is steady enough by 1.8%. README.md lets it pass over a cutoff only if that's "less than 1%", and NOTES.md says "less than about 1%".
   - What it did: failed with `:out_of_reach(0.15118)`. That `least` is 2.1% too high, which is the worst that I found. Every miss of more than 1% had a `max_trail`.
2. **One start can cost several samples, even at perfectly even intervals.**
   - Input: a screen that reports whole pixels every 1 ms, with the `max_jump` of 2 that README.md gives as the floor. A new filter gets (ceil(2.5 × i), 0) at i ms, for i from 0 to 99. That's x = 0, 3, 5, 8, 10, 13 and so on, a steady 2500 px/s.
   - Right answer: one held sample. README.md says that a start "costs one sample, or occasionally more if the intervals are very uneven".
   - What it did: held four, at 1, 5, 9 and 13 ms. With steps of 10 px every 1 ms, normal noise of 1 px on each axis and a `max_jump` of 8.5, 288 of 300 starts cost two to six samples. With those steps every 8 ms, none cost more than one. Each hold does meet NOTES.md's rule for a far reading, so the two documents disagree.

### For the owner to decide
README.md or NOTES.md names each of these gaps, and each could hurt a user.
- **With `max_jump`, the trail can pass `max_trail` all through a stroke.** This is NOTES.md's open question, but both documents speak of a fast start, and it goes further. With `max_jump` 10 and `max_trail` 2:
  - A scribble of x = 100 × (1 − cos(2π × 5 Hz × t)), sampled every 8 ms, has 20 of 250 samples held, and trails by up to 23 px.
  - Steps of 16 px that are stamped in pairs, 0.1 ms apart, every 16 ms, have 49 of 100 held, and end 18 px short.
  - Steps of 32 px, each reported four times, 4 ms apart, are all held at first, and trail by up to 33 px.
- **A recording with few flickers promises a jitter that isn't met in use.** I calibrated 300 samples, 8 ms apart, for 0.02 px, and then flickered one pixel every 300 samples. The jitter was 0.019 if the recorded flicker was in the middle, 0.030 if it was last, and 0.056, which is all of the noise, if it was first or missing. Every call succeeded.
- **A `max_trail` of twice the noise can do worse than README.md's "up to a third over".** In one dimension, with two seconds of white noise at 120 Hz and a desired jitter of a fifth of the noise, 10 of 100 calibrations succeeded, and the worst was 59% over in use. At four times the noise it made no real difference, as README.md says.
- **A `max_trail` that's too short is blamed on the recording.** The ticket's case 6 with a `max_trail` of 0.25 fails with `:out_of_reach`, which reads "the recording is too short or unsteady".
- **One stray reading, without `max_jump`, makes the suggestion sluggish.** A stray of 20 px among 300 readings with 1 px of noise, calibrated for 0.5, cut the gain from 0.054 to 0.006, and raised the lag at rest from 28 ms to 73 ms.
- **One timestamp from the far future stops the pointer until `reset`.** The true times after it fail with `:time_did_not_advance`, which README.md's example skips silently.
- **Slow samples lose the velocity.** With `max_jump` 10, steps of 100 px every 130 ms have every other one held, and show no velocity. The owner has already chosen to keep this.

### What I tried
All through a separate program that added the package, apart from one throwaway test that measured bug 1's cutoff.
- The ticket's six cases, the demo, and README.md's two examples, which also release.
- 300,000 updates in up to seven dimensions, against a model in Python. They had repeated and backward times, gaps at the limit and just past it, bad coordinates, ties, resets and changes of settings. All agreed.
- Steady movement from 5 to 20,000 px/s at 10 Hz to 8 kHz, with and without holds and pulls. The velocity and the lag were the true ones.
- 3,000 recordings with white noise, whole pixels, tremor, drift and glitches, at even, uneven, batched and stalled intervals, against a fine search of cutoffs. Only bug 1 showed.
- 20,000 short runs with extreme settings, times and coordinates. None panicked, or gave a NaN or an infinity. Settings that aren't allowed do panic, as documented.
- Size: calibrating 10,000 samples took 0.1 s, and a million took 24 s. Many ties made no difference.
