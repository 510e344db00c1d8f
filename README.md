# steady
This package smooths the positions from a stylus, a touch screen or a hand controller, in any number of dimensions. It smooths heavily at rest, to remove jitter, and less as the speed rises, to keep up. It can also suggest its own settings from a short recording at rest.

Add it with `stet add PATH_TO_THIS_FOLDER input/steady`. demo/main.stet is a whole program that calibrates and smooths a simulated stylus.

## Smoothing
Make a filter, and give it each sample as it comes.
```stet
import input/steady { Filter }

fn main() {
  var filter = Filter.new(2)
  for (time, reading) in [(0ms, [10.0, 5.0]), (8ms, [10.6, 4.7]), (8ms, [10.6, 4.7]), (17ms, [30.0, 5.2])] {
    // Devices repeat a timestamp now and then. The filter refuses that sample, so skip it.
    estimate = filter.update(time, reading) catch :time_did_not_advance { continue }
    Console.print("at {estimate.position}, moving {estimate.velocity}, {estimate.lag_seconds} s behind")
  }
}
```
A time is a Duration from any fixed moment, in whole microseconds. Use the device's timestamp if it has one. Positions can be in any unit, as long as all the axes share it.

An estimate has the smoothed `position`, the `velocity` in units per second, and `lag_seconds`, which is the average age of the readings in that position. `filter.estimate()` returns the latest one again, if there is one. `filter.reset()` forgets every sample, so call it for a new stroke, or if the device's clock was set back.

`update` refuses a sample with `:time_did_not_advance` unless it's later than the last accepted one, or else with `:wrong_dimensions` if it has the wrong number of coordinates, or else with `:bad_coordinate` if one is a NaN or beyond ±1e40. That's above every finite F32.

**One timestamp from the far future has every true one refused until you call `reset`.** The example would skip them all silently, so if your device can do that, reset after several refusals in a row.

## Calibrating
Record two or three seconds while the pointer is held still, and say how much *jitter* you'll accept. That's the root mean square distance from the resting point.
```stet
import input/steady { Filter, Recording }
import random

fn main() {
  var recording = Recording.new(2), rng = random.new(1)
  for step in 0..300 {
    // These stand in for your device's samples.
    recording.add(step * 8ms, [rng.normal(), rng.normal()]) catch :time_did_not_advance { continue }
  }

  calibration = recording.calibrate(0.4) catch e {
    Log.line("couldn't calibrate: {e}")
    return
  }

  Console.print("jitter {calibration.jitter}, lag at rest {calibration.rest_lag_seconds} s")
  var filter = Filter.new(2, calibration.settings)
  Console.print("{filter.update(0ms, [1.0, 2.0]).position}")
}
```
`calibrate` chooses `rest_cutoff` and `speed_gain`, for the least lag that's steady enough. It keeps the other settings, which you can pass as a second argument. `recording.noise()` is the jitter before smoothing, counting every reading, and `recording.duration()` is how long you've recorded.

`calibrate` fails with the first of these that applies:

| Failure | When |
|-|-|
| `:too_few_samples` | There are fewer than two samples. |
| `:interrupted` | Two samples in a row, wild or not, are more than `max_gap` apart. |
| `:too_many_wild` | More than a tenth of the readings are wild (see "Ignoring a glitch"). |
| `:trail_too_short(least)` | The jitter can't be reached, but the same call without `max_trail` would succeed. Raise `max_trail`, or ask for `least`. |
| `:out_of_reach(least)` | The recording is too short or unsteady for that jitter. Record for longer, or ask for `least`. |

`least` is the least jitter on offer with your settings, including any `max_trail`.

## Settings
Pass these as in `Filter.new(2, Settings { max_jump: 10.0 })`, or assign to `filter.settings` at any time. Distances are in the position's units.

| Setting | Default | What it does |
|-|-|-|
| `rest_cutoff` | 1 Hz | This is the cutoff at rest. Lower it to remove more jitter. |
| `speed_gain` | 0.02 | It adds this many hertz for each unit per second of speed. Raise it to lag less in fast movement. The default suits pixels, so calibrate or scale it for other units. |
| `velocity_cutoff` | 3 Hz | It smooths the velocity. Raise it to notice starts and stops sooner. |
| `max_gap` | `250ms` | After a longer gap since the last followed reading, the output restarts at the new one. |
| `max_jump` | none | It ignores a lone reading that jumps further than this. |
| `max_trail` | none | It keeps the position within this distance of each followed reading. |

Each must be finite and positive, though the gain may be zero. Breaking that panics, as does asking for fewer than one dimension, or for a jitter that's negative or a NaN. So pass a number from outside through `Hertz.of`, `Gain.of`, `Gap.of`, `Distance.of`, `Dimensions.of` or `Jitter.of`, which return none instead. Check for that before you assign to `max_jump` or `max_trail`, where none turns the setting off.

The method is that of the 1€ filter (Casiez, Roussel and Vogel, 2012), except that the velocity is measured between readings, so that it's the true one. A `beta` that was tuned for that filter will usually need raising.

### Ignoring a glitch
Some devices now and then report one reading that's far from the pointer. The filter takes that for speed, and jumps after it, unless you set `max_jump`.

A reading is then *far* if its distance from the last followed reading is more than `max_jump` + 2 × speed × seconds, with the latest estimate's speed and the seconds since that reading. A far reading is *held*, unless the accepted one before it was far too. The estimate then says `is_held`, its position and velocity stay as they were, and its lag grows by the time that has passed. Every other reading is *followed*.

**Choose `max_jump` well above the steps that noise makes at rest, and below the smallest glitch that you want ignored.** Six times the `noise()` of a recording without glitches is a fair floor, or two pixels on a screen that reports whole ones. Then try some quick flicks, and raise it if they're held too often. Calibration can't choose it, since a resting recording doesn't show how fast a hand starts.

A recorded reading that's more than `max_jump` from the median point is *wild*. Calibration leaves those out of the resting point and the noise, and counts them in `wild_readings`. But a glitch that would get through in use still counts against its settings.

### Limiting the trail
If smoothing would leave the position more than `max_trail` from a followed reading, counting every axis, it's *pulled* straight toward the reading until it's that far away. The next sample is smoothed from there. The lag shrinks with the distance, so it's still the true delay. The velocity and the cutoff don't change.

**Keep `max_trail` well above the noise, or the noise will drag the pointer about.** Four times a recording's `noise()` is a fair floor, or two pixels on a screen that reports whole ones. A glitch that's followed drags it too, so set `max_jump` if your device has them.

## Limits
The package hasn't been tried on real devices.

### Of smoothing
- **The position trails a moving pointer.** With the defaults, it's 7.6 px behind at a steady 1000 px/s, and about twice that just after a start. A sharp turn at that speed trails by 25 px, since smoothing goes by the estimated speed, which passes through zero.
- The position can rest a few last digits short of a constant reading, such as 99.99999999999986 for 100. So for whole pixels, round it, and don't truncate it.
- Distances and speeds below about 1e-150 may count as zero, in judging what's far, wild or pulled. For noise that small, calibration may report no jitter and suggest no smoothing.

### Of `max_jump`
A reading can't show whether it's a glitch or a real movement. Samples count from 0 here.
- **Real movement can be held again and again.** A start whose first step is longer than `max_jump` costs one sample, and can cost several, even at even intervals. At 2500 px/s, with whole pixels every 1 ms, a `max_jump` of 2 holds samples 1, 5, 9 and 13, and one of 3 holds none.
- **Holds can recur all through a stroke,** as when it turns sharply, or the device repeats readings or stamps them in batches. With a `max_jump` of 10, steps of 16 px that are stamped in pairs, 0.1 ms apart, every 16 ms, have 49 of 100 held.
- **A held reading doesn't pull,** so the position can be any distance from it, even at the end of a stroke. With a `max_trail` of 2, those paired steps trail by up to 18 px.
- **The reading after a far one is always followed, however far it is.** So of several glitches in a row, only the first is held. A lone one also gets through just after any hold, or soon after a fast start, when real readings are far. With a `max_jump` of 10 and steps of 24 px every 8 ms, that's at sample 2, 3 or 4, and one of 300 px at sample 3 throws the pointer 251 px off its line. So lowering `max_jump` can let in a glitch that a higher one would hold.
- A glitch can get through in fast movement, when a reading may be further off.
- A glitch at a stroke's first sample, or at any restart, is output twice, since the true reading after it is held.
- A real jump doesn't show until another sample comes. If your device only reports changes, that can be a long time.
- A held reading doesn't shorten a gap, so keep `max_gap` at two sample intervals or more. Otherwise each hold leads to a restart, and fast movement can go on showing no velocity.

### Of calibration
- **The jitter is for a filter that has settled.** Each stroke starts at its first reading, noise and all, so a new filter that's given the recording itself can show six times the desired jitter.
- **The jitter is an estimate.** On simulated white noise, evenly spaced or not, two seconds at 120 Hz gave no more than about 15% over the desired jitter in 19 runs of 20. That was 25% for a jitter that few such recordings reach, or in one dimension with a `velocity_cutoff` of 0.3. With stalls, a recording that only just passed was up to 39% over, or 56% at that cutoff.
- **A slow tremor needs a longer recording.** A short one that only just passes can give twice the jitter or more. A slow sway can even pass as steady: 2.4 s of a 10 s sway was reported as 0.16, where whole sways give 1.41.
- **Calibration doesn't foresee the pulls that new noise will cause,** though it counts those on the recording. With a `max_trail` of only twice the noise, the jitter in use was up to 56% over in one measurement, and 59% in another. Both were in one dimension, with two seconds of white noise at 120 Hz, and a desired jitter of a fifth of the noise. At four times the noise, it made no difference.
- On a screen that reports whole pixels, the noise is a rare flicker to the next pixel, and the suggested gain is low enough to smooth that. But a recording can't tell a flicker from a stray reading that isn't held, so either lowers the gain, and the pointer then lags more.
- A recording with few flickers doesn't show how often they come, so the jitter in use can be twice the desired one or more. One with none gets next to no smoothing.
- Calibration only suggests an *allowed* `rest_cutoff`. Its time constant, which is 1 / (2π × `rest_cutoff`) seconds, is from a hundredth of the shortest interval to a tenth of the recording.
- For 10,000 samples in two dimensions, calibration usually takes under half a second, and the slowest recordings that were tried took about one.

## What's proved
These hold for any settings and any number of dimensions, with floating-point rounding taken into account, unless they say otherwise. The limit above on distances below 1e-150 applies to them too. They're the claims on each function, and the laws in proved.stet.

### Of the filter
- Each smoothed coordinate lies between its previous output and the new reading.
- A sample is refused exactly as "Smoothing" says, and then changes nothing.
- The output restarts at the first sample, after a reset, and after a gap longer than `max_gap`. The position is then exactly the reading, the velocity and the lag are zero, and the reading is neither far nor held.
- Other readings are held exactly as "Ignoring a glitch" says. So none is held without `max_jump`, and two in a row never are.
- A held reading leaves no trace, even if the settings change. Each followed reading gets exactly the estimate that a filter without `max_jump` gives when it's fed only the followed readings.
- Between restarts, a followed reading gets exactly the position, the velocity and the lag that the method's formulas give (`follows` in steady.stet, and method.stet). In those, a higher estimated speed never means more smoothing, before any pull.
- The position is pulled, and the lag shortened, exactly when "Limiting the trail" says. So nothing is pulled without `max_trail`.
- The position is never more than `max_trail` from a reading that has just been followed. That's proved for a `max_trail` from 1e-15 to 1e20, positions and readings within ±1e20, and up to a million dimensions. For each dimension, rounding may add 1e-13 of `max_trail` or of the reading's largest coordinate, whichever is more.
- The output never sticks, and never skips its smoothing. It gets at least as near to a followed reading as a plain low-pass filter at `rest_cutoff` would. Unless it restarts or is pulled, it moves just as far as one would at the cutoff for its speed. Both are proved for cutoffs from 1e-9 to 1e9 Hz. On each axis, rounding may move it by 1e-13 of the previous output or of the reading, or by 1e-33, whichever is most.
- The position, the velocity and the lag are always finite, the lag is never negative, and `update` never panics.
- `estimate()` returns the result of the last accepted sample, or none for a filter that's new or was reset.

### Of calibration
A *replay* gives the recording to a real Filter that has the suggested settings, with the resting point in place of the first reading.
- A recording refuses samples by the same rules as a filter, and keeps each one that it accepts, unchanged and in order.
- `calibrate` gives each of its first three failures exactly when the table says, and `wild_readings` is how many readings are wild. Without `max_jump`, none is. Finding the median point is only tested.
- It only fails with `:trail_too_short` if the same call without `max_trail` succeeds, and with `:out_of_reach` if that call fails so too.
- Suggested settings keep your `max_gap`, `max_jump`, `max_trail` and `velocity_cutoff`. Their time constant is at most a tenth of the recording, give or take rounding.
- The reported jitter is never less than the replay's. That it's within what you asked for is checked on every call. Finding the resting point is only tested.
- No sample in the replay raises the cutoff to more than twice `rest_cutoff`, give or take rounding. Nor does the first reading, if a new filter gets the resting point and then that reading, at the times of the first two samples.
- The suggested gain is the largest with which the mean resting speed raises the cutoff by at most a quarter and the highest at most doubles it, give or take rounding. It's 0 if the mean is 0. Measuring those two speeds is only tested.

## What's only tested
- In steady movement, the velocity and the lag are the true ones, and the delay is the same at any sample rate that doesn't cause restarts. The tests compare those with exact answers, and with a separate model in up to seven dimensions.
- Nothing is held in a stroke whose every step, from one reading to the next, is within `max_jump`.
- The limit on the trail holds at the sizes that its proof leaves out.
- The defaults, and the limit on coordinates, are as given here.
- The rest of calibration is tested on generated recordings, most of them in up to five dimensions:
  - It never refuses a jitter that an allowed cutoff meets with 1% to spare, give or take rounding, and no such cutoff has less lag than its suggestion.
  - `least` is at most 1% above the best that an allowed cutoff gives, and a call that asks for it succeeds.
  - It allows for white noise at the recording's real intervals, and leaves wild readings out of that noise.
  - It hardly smooths a pointer that's already steady, if nothing is wild or held.
  - It ends, and doesn't panic.
  - `noise()` and `rest_lag_seconds` are right.
- How well the suggested settings do on new readings is tested on simulated noise.
