# Reviews

## 2027-01-09, at 25d21c6
Tried, through callers that aren't committed: README.md's two programs, the demo and the ticket's seven cases. About 13,000 generated runs of shakes (straight, oval, and swung from a wrist or an elbow), ringing bumps, walks that swing any way, flips and lifts, at 25 to 400 samples a second. 500 calibrations of sensors with known numbers, with crooked sides and noise, which all came within 0.02. Unlocking around touches, gaps and a rest on a table, and saving and restoring a correction and a neutral pose. There was no panic, and no walk was a gesture. Two bugs were found.

### Bug 1: a hard shake along an oval is never reported
**Input.** 200 samples a second, with no noise. The device is upright, and reads (0, 9.81, 0) for 2 s. For the next 10 s it reads (50 sin 2πft, 9.81 + 13 cos 2πft, 0), with f = 5 Hz and t from 0. Then it rests for 1 s. That's a shake of 5 cm to each side, and 1.3 cm up and down.

**Right answer.** One `shake`. It's a hundred strokes of 50 m/s², back and forth and 100 ms apart, and they don't die away. That meets README.md's table, and isn't NOTES.md's rattle. SPEC.md says that one continuous shake is reported once.

**What it did.** No shake, in all 10 s. It reports one if the 13 is 0 (a line) or 50 (a circle), or if the same motion is sampled 50 times a second.

Others of the same form, each for 10 s:

| Samples a second | f | Side to side | Up and down | Shakes |
|-|-|-|-|-|
| 200 or 400 | 6 Hz | 40 | 13 | 0 |
| 100 | 8 Hz | 30 | 15 | 0, but 1 as a line |
| 50 | 1.6 Hz | 20 | 12 | 0, but 1 as a line or a circle |

It doesn't take an exact pace. With noise of 0.05 m/s², any starting phase and a pace within 5% of 6 Hz, a 2 s shake of 40 by 13 was missed 16 times in 40 at 200 samples a second, and 27 times in 40 at 400.

### Bug 2: a neutral pose that's saved as a calibration succeeds is restored crooked
**Input.** A sensor with gains of 1 and offsets of (1, -1, 0), 50 samples a second and no noise. Calibrate as README.md's example does, but take `sides_remaining().last()`, so that the last side is screen up. As soon as it has succeeded, with no further sample, save `correction()` and `gravity()` together, as "A saved neutral pose" says to. On a new tracker, set that correction and then that neutral pose. Send 3 s of the same pose, which reads (1, -1, 9.80665).

**Right answer.** A tilt within half a degree of none, since the device hasn't moved, and NOTES.md says that a neutral pose stays the same physical pose. The first tracker, given the same pose by `set_neutral` and the same samples, reads 0.4°.

**What it did.** The restored tracker reads 5.8° right and 5.5° back, and the error is in the saved settings for good. With the tests' sensor S, it's 1.7°. Saving one sample later gives 0.3°. NOTES.md does say that a calibration's result only shows in gravity from the next sample. But README.md's steps don't, and its example saves at just this moment.

### Gaps for the owner to decide
Each was seen, and none breaks a rule as it's written.

- **An accepted suggestion can be lost.** Lock in portrait, twist to 90° and relax to 55°. Accept, and unlock before the next sample. The screen stays in portrait, though either call alone would give landscape left.
- **A turn that unlocking waits for never expires.** Unlock with landscape left on offer and a finger down, and lay the device flat before lifting the finger. Ten minutes later, pick it up twisted 30° from portrait: the screen turns to landscape left, and stays. Raised squarely in portrait, but slowly (60° in 10 s), it turns to landscape left and back 0.4 s later.
- **A touch keeps an old pose.** With landscape left on offer, put a finger down, and hold the device in portrait for 5 s. Lift the finger and unlock: the screen turns to landscape left, and back 0.3 s later. Likewise, turn the device from landscape left to landscape right under a finger, and open a landscape-only screen. It's upside down until the finger lifts.
- **Samples that share a timestamp can hide a shake.** At 50 a second, stamped in batches of ten, a straight shake of 22 m/s² at 4 to 7 Hz is missed. README.md doesn't say that each sample needs the time when it was measured.
- **One timestamp far in the future** gets every later sample refused, until `restart`.
- **A bad calibration succeeds.** One side that's taken in an elevator at 1 m/s² gives a z gain of 1.05 and an offset of 0.5, as README.md warns.

These are decided in NOTES.md already, and behave as it says:
- One bump of 100 m/s² that rings at 8 Hz with a decay of 0.3 s is a shake if the sensor clips at 2 g. So is one of 40 m/s² with a decay of 1.5 s, unclipped.
- At 30° from level, rocking 15° each way across a boundary every 4 s turns the screen every 2 s.
- A sensor that reads 5% low, lying at 12° in a car that brakes at 0.3 g, gives a turn and a lift. One that reads 2% high gives neither when it's raised 30°.

## 2027-01-09, at 279456b
The code hasn't changed since the review above, so its two bugs stand. This one looked elsewhere, through a caller that imports the package and isn't committed. Three more bugs were found, in shakes at rates such as 26, 30, 52 and 60 samples a second, bumps that ring at two pitches, and lifts soon after the device was put down.

Also tried, with nothing wrong beyond the gaps below:
- 6,000 shakes of 2 to 6 Hz, including ones that are square, lopsided, clipped at 2 g, unevenly sampled or mixed with a motor's buzz. Each was reported once, and none turned the screen while it lasted.
- 5,400 walks in any pose, for turns as well as gestures. Slow flips and lifts, and a glance between two flips.
- 1,000 tilts built from a known angle, in all four orientations.
- 1,500 calibrations with gaps, restarts, a tremor, a slow creep, or a sensor near its limits on sides 19° crooked. All came within 0.004 in gain and 0.05 m/s² in offset.
- 2,000 random sessions of locking, accepting, unlocking, new screens, touches, gaps, calibrations and corrections. After each, a turn, a suggestion, unlocking and all three gestures still worked.
- Clocks that start below zero or thousands of years away, and 2 to 6,660 samples a second. There was no panic.

### Bug 3: a fast, straight shake is never reported at some sample rates
**Input.** 26 samples a second, evenly spaced, with no noise. The device reads (0, 9.81, 0) for 2 s. For the next 10 s it reads (25 sin 2πft, 9.81, 0), with f = 7.5 Hz and t from 0. Then it rests for 1 s. That's a shake of 1.1 cm to each side.

**Right answer.** One `shake`. It's 150 even strokes of 25 m/s², 67 ms apart, so it meets README.md's table and isn't NOTES.md's rattle of under 40 ms. README.md asks only for 25 or more samples a second.

**What it did.** No shake, in all 10 s. The slower rate of 25 reports it after 0.44 s. Others of the same form:

| Samples a second | f | Time between strokes | Shakes | But one is reported at |
|-|-|-|-|-|
| 30 | 8.5 Hz | 59 ms | 0 | 25 a second |
| 52 | 10 Hz | 50 ms | 0 | 50 a second |
| 60 | 11 Hz | 45 ms | 0 | 50 a second |
| 25 | 1.5 Hz, a slow one | 333 ms | 0 | 26 or 50 a second |

It doesn't take an exact pace. With noise of 0.05 m/s², any starting phase and a pace within 5%, a 2 s shake was missed 40 times in 40 at 8 Hz and 26 a second, at 9 Hz and 30, and at 10.5 Hz and 52. It was never missed at 8 Hz and 25 a second, or at 9 Hz and 50.

### Bug 4: one bump that rings at two pitches is a shake
**Input.** 100 samples a second, with no noise. The device reads (0, 9.81, 0) for 2 s. Then it's knocked once, and for 4 s reads (a + b, 9.81, b), with t from 0 and:
- a = 50 e^(-t/0.5) sin(2π × 9t)
- b = 20 e^(-t/0.5) sin(2π × 10.5t)

That's a springy mount with two ways to swing. It peaks at 69 m/s², is near 20 from 0.3 to 0.7 s, and is under 7 from 0.9 s.

**Right answer.** No gesture. SPEC.md says that a single bump never counts. This one is within README.md's limits for ringing: each pitch has a decay of 0.5 s, there are over nine samples in each swing, and nothing is clipped.

**What it did.** A `shake`, 0.64 s after the knock, and likewise at 200 and 400 samples a second. There's none for a or b alone, or for a alone at 73 m/s². With noise of 0.05 m/s² and both pitches moved by up to 5%, it was a shake 22 times in 40 at 100 a second, and 40 in 40 at 200. It takes an unlucky pair of pitches: about 1% of 12,600 such bumps, with decays of 0.4 and 0.5 s, were shakes.

### Bug 5: a device that has lain still for 1.5 s isn't lifted
**Input.** 50 samples a second, with no noise. The device is upright in portrait for 2 s. It's laid face up at an even speed in 0.5 s, and reads exactly (0, 0, 9.81) for 1.5 s. Then it's raised to 50° from level in 0.5 s, and held there for 5 s.

**Right answer.** One `lift`. README.md's table asks that the device "lay flat and still for a second", and neither it nor NOTES.md says that it takes longer after being put down.

**What it did.** No gesture. It takes a rest of 1.6 s, though 1.1 s is enough for a tracker whose first sample is flat. With noise of 0.05 m/s², the lift was missed 39 times in 40 after 1.5 s, and once in 40 after 2 s. Put down from 45°, it was missed 18 times in 20 after 1.2 s.

### More gaps for the owner to decide
Each was seen, and each follows from something that README.md, NOTES.md or a test allows.

- **A swinging bag can turn the screen at every step.** The device is 25° from level and twisted 45°, and swings 25° to each side at 1.4 steps a second, with a bounce of 1 m/s². The screen turned 26 times in 20 s. The owner has accepted this for a slow rock, but README.md says that in such a bag it "may turn once", and rule 7 says that walking isn't a turn. It was only seen at 22° to 30° from level, within 5° of a boundary, at a stroll.
- **A shake or a knock can withdraw a suggestion.** Lock in portrait at 45° from level, twist to 90° and relax to 55°. Shake it through the screen for 1 s, at 30 m/s² and 3 Hz. The suggestion goes and doesn't come back, so unlocking leaves portrait. The device was never laid flat, but gravity seemed to be.
- **On a walk, unlocking often isn't at once.** Held at 45° in the tests' `walk`, the turn waited 23 times in 50, for up to 0.26 s. At 60° it waited 5 times. A step's bounce counts as "nearly flat", so the ticket's app would draw the wrong way up first.
- **A pose outlasts any gap.** With landscape left on offer, stop the samples for an hour, and resume twisted only 30° from portrait. A minute later it's still on offer, and unlocking takes it. Likewise, a landscape-only screen that opens 0.2 s after such a gap goes by the old pose, and can be upside down for a moment.
- **A flip's 3 s is nearer 2.5 s.** From upright, tip the device to 140° in 0.2 s, pause for 2.2 s, and lay it face down in 0.2 s. It's at rest 2.6 s after the screen was in view, and there's no flip. A test expects this, but README.md's table says 3 s.
