# steady
Smooths the positions from a stylus, a touch screen or a hand controller, in any number of dimensions. It smooths heavily at rest, to remove jitter, and less as the speed rises, to keep up. It uses the real interval between samples, and can suggest its own settings from a short recording at rest.

Add it with `stet add PATH_TO_THIS_FOLDER input/steady`. demo/main.stet is a whole program that calibrates and smooths a simulated stylus.

## Smoothing
```stet
import input/steady { Filter }

fn main() {
  var filter = Filter.new(2)
  for (time, reading) in [(0ms, [10.0, 5.0]), (8ms, [10.6, 4.7]), (8ms, [10.6, 4.7]), (17ms, [30.0, 5.2])] {
    // Devices repeat a timestamp now and then. The filter refuses that sample, so skip it.
    estimate = filter.update(time, reading) catch :time_did_not_advance { continue }
    Console.print("at {estimate.position}, moving {estimate.velocity}, {estimate.lag_seconds} s behind")
  }
}
```
A time is a Duration from any fixed moment, and so counts whole microseconds. Use the device's timestamp if it has one. Positions can be in any unit, as long as all the axes share it.

| Call | What it does |
|-|-|
| `Filter.new(dimensions, settings)` | Makes a filter. The settings are optional, and you can assign to `filter.settings` later. |
| `update(time, reading)` | Returns the smoothed `position`, the `velocity` in units per second, `lag_seconds`, which is the average age of the readings in that position, and `is_held`, which says whether `max_jump` had the reading ignored. |
| `estimate()` | Returns the latest of those again, or none if there isn't one. |
| `reset()` | Forgets every sample. Call it for a new stroke, or if the device's clock was set back. |

If you want whole pixels, round the position, and don't truncate it. It can rest a few last digits short of a constant reading, such as 99.99999999999986 for 100.

`update` fails with `:time_did_not_advance`, `:wrong_dimensions` or `:bad_coordinate`. The last means a NaN, or a number beyond ±1e40, which is above every finite F32.

| Setting | Default | What it does |
|-|-|-|
| `rest_cutoff` | 1 Hz | The cutoff at rest. Lower it to remove more jitter. |
| `speed_gain` | 0.02 | The hertz that are added for each unit per second of speed. Raise it to lag less in fast movement. The default suits pixels, so calibrate or scale it for other units. |
| `velocity_cutoff` | 3 Hz | Smooths the velocity. Raise it to notice starts and stops sooner. |
| `max_gap` | `250ms` | After a longer gap since the last followed reading, the output restarts at the new one. |
| `max_jump` | none | Ignores a lone reading that jumps further than this. See "Ignoring a wild reading". |
| `max_trail` | none | Keeps the position within this distance of each followed reading. See "Limiting the trail". |

Cutoffs, the gap, the jump and the trail must be positive, the gain can't be negative, and all must be finite. Breaking that panics, as does asking for fewer than one dimension, or for a jitter that's negative or a NaN. So pass a number from outside through `Hertz.of`, `Gain.of`, `Gap.of`, `Distance.of`, `Dimensions.of` or `Jitter.of`, which return none instead. Check for that before you assign to `max_jump` or `max_trail`, where none turns it off.

The method is that of the 1€ filter (Casiez, Roussel and Vogel, 2012), except that the velocity is measured between readings, so that it's the true one. A `beta` that was tuned for that filter will usually need raising.

## Ignoring a wild reading
Some devices now and then report one reading that's far from the pointer. The filter would take that for speed, and jump after it. To stop that, set `max_jump`, in the position's units, as in `Filter.new(2, Settings { max_jump: 10.0 })`.

A reading is *far* if its distance from the last followed reading is more than `max_jump` + 2 × speed × seconds, with the latest estimate's speed and the seconds since that reading. A far reading is *held*, unless the one before it was far too. The position and the velocity then stay as they were, and the lag grows by the time that has passed. Every other reading is *followed*, just as if the held ones had never come.

**Choose `max_jump` well above the steps that noise makes at rest, and below the smallest glitch that you want ignored.** Six times the `noise()` of a recording without glitches is a fair floor, or two pixels on a screen that reports whole ones. Then try some quick flicks, and watch `is_held`. Nothing is held in a stroke whose every step, from one reading to the next, is within `max_jump`. So raise it if real movement is held too often.

A reading can't show whether it's a glitch or a real movement, so this has limits:
- **Real movement can be held again and again,** though never twice in a row. A start whose first step is longer than `max_jump` costs one sample, and can cost several, even at even intervals. Take a start at 2500 px/s, on a screen that reports whole pixels every 1 ms. A `max_jump` of 2 holds samples 1, 5, 9 and 13, counting from 0, and one of 3 holds none.
- **Holds can recur all through a stroke,** as when it turns sharply, or the device repeats readings or stamps them in batches. With a `max_jump` of 10, steps of 16 px that are stamped in pairs, 0.1 ms apart, every 16 ms, have 49 of 100 held.
- **A lone glitch soon after a fast start gets through, however far it is.** Real readings are far until the speed has caught up, and the reading after a far one is always followed. With a `max_jump` of 10 and steps of 24 px every 8 ms, that lets in a glitch at sample 2, 3 or 4. One of 300 px at sample 3 throws the pointer 251 px off its line. The same goes for a glitch just after any hold. So lowering `max_jump` can let in a glitch that a higher one would hold.
- Of several wild readings in a row, only the first is held.
- A glitch can get through in fast movement, when a reading may be further off, and at a restart, whose reading is never far.
- A real jump doesn't show until another sample comes. If your device only reports changes, that can be a long time.
- A held reading doesn't shorten a gap, so keep `max_gap` at two sample intervals or more. Otherwise each hold leads to a restart, and fast movement can go on showing no velocity.

## Limiting the trail
Smoothing leaves the position behind a moving pointer: 7.6 px at 1000 px/s with the defaults, and about twice that just after a start. To say how far is too far, set `max_trail`, in the position's units, as in `Filter.new(2, Settings { max_trail: 4.0 })`.

If smoothing would leave the position further than that from the reading, counting every axis, it's *pulled* straight toward the reading until it's `max_trail` away. The next sample is smoothed from there. The lag shrinks with the distance, so it's still the true delay. The velocity and the cutoff don't change.

**Keep `max_trail` well above the noise, since noise that's larger drags the pointer about.** Four times a recording's `noise()` is a fair floor, or two pixels on a screen that reports whole ones.

A glitch that's followed drags the pointer too, to within `max_trail` of itself, so set `max_jump` if your device has them.

**`max_trail` is about followed readings, since one that's held doesn't pull.** So with both settings, the position can trail by more at any held sample, and those can recur all through a stroke, or end it. With a `max_trail` of 2, the paired steps above trail by up to 18 px.

## Calibrating
Record two or three seconds while the pointer is held still, and say how much jitter you'll accept. Jitter is the root mean square distance from the resting point.
```stet
import input/steady { Filter, Recording }
import random

fn main() {
  var recording = Recording.new(2), rng = random.new(1)
  for step in 0..300 {
    // These stand in for your device's samples.
    recording.add(step * 8ms, [rng.normal(), rng.normal()]) catch :time_did_not_advance { continue }
  }

  calibration = recording.calibrate(0.4) catch e {
    Log.line("couldn't calibrate: {e}")
    return
  }

  Console.print("jitter {calibration.jitter}, lag at rest {calibration.rest_lag_seconds} s")
  var filter = Filter.new(2, calibration.settings)
  Console.print("{filter.update(0ms, [1.0, 2.0]).position}")
}
```
`calibrate` chooses `rest_cutoff` and `speed_gain`. To choose the other settings, pass yours as a second argument. `recording.noise()` is the jitter before smoothing, counting every reading, and `recording.duration()` is how long you've recorded.

It keeps your `max_jump`, and never chooses one, since a resting recording can't show how fast a hand starts. A recorded reading that's more than `max_jump` from the median point is *wild*. Calibration leaves those out of the resting point and the noise, and counts them in `wild_readings`. But it tries its settings on the whole recording, so a glitch that would get through in use still counts against them.

It keeps your `max_trail` too, and never chooses one. Pulls on the recording count toward the jitter, but calibration doesn't foresee those that new noise will cause. With a `max_trail` of only twice the noise, simulated jitter in use was up to a third over the desired one. At four times, it made no difference.

It fails with the first of these that applies:
- `:too_few_samples`, if there are fewer than two.
- `:interrupted`, if two samples in a row are more than `max_gap` apart.
- `:too_many_wild`, if more than a tenth of the readings are wild.
- `:trail_too_short(least)`, if that jitter can't be reached, but the same call without `max_trail` would succeed. Raise `max_trail`, or ask for `least`.
- `:out_of_reach(least)`, if the recording is too short or unsteady to support that jitter. Record for longer, or ask for `least`.

In both of the last two, `least` is for your settings, with any `max_trail`.

A `rest_cutoff` is *allowed* if its time constant is from a hundredth of the shortest interval to a tenth of the recording. Calibration never refuses a jitter that an allowed cutoff meets with 1% to spare, give or take rounding. For 10,000 samples in two dimensions it usually takes under half a second, and the slowest recordings that were tried took about one.

On a screen that reports whole pixels, the noise is a rare flicker to the next pixel. The suggested gain is low enough to smooth that too: the fastest moment of the recording at most doubles the cutoff. There are two limits:
- A recording can't tell a flicker from a stray reading that isn't held, so either lowers the gain, and the pointer then lags more in fast movement.
- A recording with few flickers doesn't show how often they come, so the jitter in use can be twice the desired one or more.

The result is an estimate, and is for a filter that has settled: each stroke starts at its first reading, noise and all. On simulated white noise, evenly spaced or not, two seconds at 120 Hz gave no more than about 15% over the desired jitter in 19 runs of 20, or 25% for a jitter that few such recordings reach. A slow tremor needs a longer recording, and a short one that only just passes can give twice the jitter or more. It hasn't been tried on real devices.

## What's proved
These hold for any settings and any number of dimensions, with floating-point rounding taken into account, except as "Where the proofs stop" says below.

**The filter**
- Each smoothed coordinate lies between its previous output and the new reading.
- A sample is refused exactly when its time doesn't advance, it has the wrong number of coordinates, or one of them is a NaN or out of range. The failure names the first of those, and a refused sample changes nothing.
- The output restarts at the first sample, after a reset, and at a sample more than `max_gap` after the last followed reading. The position is then exactly the reading, the velocity and the lag are zero, and the reading isn't held.
- Any other reading is held exactly when it's far and the accepted one before it wasn't. So none is held without `max_jump`, and two in a row never are.
- A held reading keeps the position and the velocity exactly, and adds the time that has passed to the lag.
- A held reading leaves no trace, even if the settings change. Each followed reading gets exactly the estimate that a filter without `max_jump` gives when it's fed only the followed readings (proofs/held.stet).
- Between restarts, a followed reading gets exactly the position, the velocity and the lag that the method's formulas give (`follows` in steady.stet, and method.stet). In those formulas, a higher speed never means more smoothing, before any pull.
- A followed reading pulls the position, and shortens the lag, exactly when smoothing leaves it more than `max_trail` away, counting every axis. So nothing is pulled without `max_trail`.
- The position is never more than `max_trail` from a reading that has just been followed, give or take rounding (proofs/trail.stet). It can be any distance from one that's held.
- The output never sticks: it gets at least as near to a followed reading as a plain low-pass filter at `rest_cutoff` would (proved.stet).
- The output never skips its smoothing: unless it restarts or is pulled, it moves just as far toward a followed reading as a plain low-pass filter would at the cutoff for its speed (proved.stet).
- The position, the velocity and the lag are always finite, the lag is never negative, and `update` never panics.
- `estimate()` returns the result of the last accepted sample, or none for a filter that's new or was reset.

**Calibration**

A *replay* gives the recording to a real Filter that has the suggested settings, with the resting point in place of the first reading.
- A recording refuses samples by the same rules as a filter, and keeps each one that it accepts, unchanged and in order.
- `calibrate` fails with `:too_few_samples` exactly when there are fewer than two, and with `:interrupted` exactly when an interval is longer than `max_gap`.
- Otherwise it fails with `:too_many_wild` exactly when more than a tenth of the readings are more than `max_jump` from the median point. `wild_readings` is how many are. Finding the median point is only tested.
- It only fails with `:trail_too_short` if the same call without `max_trail` succeeds, and with `:out_of_reach` if that call does so too (proved.stet).
- Suggested settings keep your `max_gap`, `max_jump`, `max_trail` and `velocity_cutoff`.
- Their time constant at rest, which is 1 / (2π × `rest_cutoff`) seconds, is at most a tenth of the recording, give or take rounding.
- The reported jitter is never less than the replay's. Finding the resting point, without the wild readings, is only tested.
- No sample in the replay raises the cutoff to more than twice `rest_cutoff`, give or take rounding. Nor does the first reading, if a new filter gets the resting point and then that reading, at the times of the first two samples.
- The suggested gain is the largest with which the mean resting speed raises the cutoff by at most a quarter and the highest at most doubles it, give or take rounding. It's 0 if the mean is 0. Measuring those two speeds is only tested.

**Checked on every call:** `calibrate` only returns settings whose reported jitter is within what you asked for, and so the replay's is too.

**Where the proofs stop**
- Distances and speeds are measured by squaring, so those below about 1e-150 may count as zero. That goes for jitter, and for what's far, wild or pulled.
- The limit on the trail is proved for a `max_trail` from 1e-15 to 1e20, positions and readings within ±1e20, and up to a million dimensions. For each dimension, rounding may add 1e-13 of `max_trail` or of the reading's largest coordinate, whichever is more.
- That the output never sticks or skips its smoothing is proved for cutoffs from 1e-9 to 1e9 Hz. On each axis, rounding may move it by 1e-13 of the previous output or of the reading, or by 1e-33, whichever is most.

**Only tested**
- In steady movement, the velocity and the lag are the true ones, and the delay is the same at any sample rate that doesn't cause restarts. The tests compare those with exact answers, and with a separate model in up to seven dimensions.
- That nothing is held in a stroke whose every step is within `max_jump`.
- The limit on the trail at sizes that its proof leaves out.
- The defaults, and the value of the limit on coordinates.
- That `calibrate` finds settings when there are some. No proof says that a jitter that it refuses is really out of reach.
- The rest of calibration, on generated recordings, most of them in up to five dimensions:
  - It finds the cutoff with the least lag, unless that's steady enough by less than 1%.
  - `least` is at most 1% above the best that an allowed cutoff gives.
  - It allows for white noise at the recording's real intervals, and leaves wild readings out of that noise.
  - It accepts the `least` that it offers.
  - It hardly smooths a pointer that's already steady, if nothing is wild or held.
  - It ends, and doesn't panic.
  - `noise()` and `rest_lag_seconds` are right.
- How well the suggested settings do on new readings, which is tested on simulated noise.
