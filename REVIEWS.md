# Reviews

## 2027-01-09, at 25d21c6
Tried, through callers that aren't committed: README.md's two programs, the demo and the ticket's seven cases. About 13,000 generated runs of shakes (straight, oval, and swung from a wrist or an elbow), ringing bumps, walks that swing any way, flips and lifts, at 25 to 400 samples a second. 500 calibrations of sensors with known numbers, with crooked sides and noise, which all came within 0.02. Unlocking around touches, gaps and a rest on a table, and saving and restoring a correction and a neutral pose. There was no panic, and no walk was a gesture. Two bugs were found.

### Bug 1: a hard shake along an oval is never reported
**Input.** 200 samples a second, with no noise. The device is upright, and reads (0, 9.81, 0) for 2 s. For the next 10 s it reads (50 sin 2πft, 9.81 + 13 cos 2πft, 0), with f = 5 Hz and t from 0. Then it rests for 1 s. That's a shake of 5 cm to each side, and 1.3 cm up and down.

**Right answer.** One `shake`. It's a hundred strokes of 50 m/s², back and forth and 100 ms apart, and they don't die away. That meets README.md's table, and isn't NOTES.md's rattle. SPEC.md says that one continuous shake is reported once.

**What it did.** No shake, in all 10 s. It reports one if the 13 is 0 (a line) or 50 (a circle), or if the same motion is sampled 50 times a second.

Others of the same form, each for 10 s:

| Samples a second | f | Side to side | Up and down | Shakes |
|-|-|-|-|-|
| 200 or 400 | 6 Hz | 40 | 13 | 0 |
| 100 | 8 Hz | 30 | 15 | 0, but 1 as a line |
| 50 | 1.6 Hz | 20 | 12 | 0, but 1 as a line or a circle |

It doesn't take an exact pace. With noise of 0.05 m/s², any starting phase and a pace within 5% of 6 Hz, a 2 s shake of 40 by 13 was missed 16 times in 40 at 200 samples a second, and 27 times in 40 at 400.

### Bug 2: a neutral pose that's saved as a calibration succeeds is restored crooked
**Input.** A sensor with gains of 1 and offsets of (1, -1, 0), 50 samples a second and no noise. Calibrate as README.md's example does, but take `sides_remaining().last()`, so that the last side is screen up. As soon as it has succeeded, with no further sample, save `correction()` and `gravity()` together, as "A saved neutral pose" says to. On a new tracker, set that correction and then that neutral pose. Send 3 s of the same pose, which reads (1, -1, 9.80665).

**Right answer.** A tilt within half a degree of none, since the device hasn't moved, and NOTES.md says that a neutral pose stays the same physical pose. The first tracker, given the same pose by `set_neutral` and the same samples, reads 0.4°.

**What it did.** The restored tracker reads 5.8° right and 5.5° back, and the error is in the saved settings for good. With the tests' sensor S, it's 1.7°. Saving one sample later gives 0.3°. NOTES.md does say that a calibration's result only shows in gravity from the next sample. But README.md's steps don't, and its example saves at just this moment.

### Gaps for the owner to decide
Each was seen, and none breaks a rule as it's written.

- **An accepted suggestion can be lost.** Lock in portrait, twist to 90° and relax to 55°. Accept, and unlock before the next sample. The screen stays in portrait, though either call alone would give landscape left.
- **A turn that unlocking waits for never expires.** Unlock with landscape left on offer and a finger down, and lay the device flat before lifting the finger. Ten minutes later, pick it up twisted 30° from portrait: the screen turns to landscape left, and stays. Raised squarely in portrait, but slowly (60° in 10 s), it turns to landscape left and back 0.4 s later.
- **A touch keeps an old pose.** With landscape left on offer, put a finger down, and hold the device in portrait for 5 s. Lift the finger and unlock: the screen turns to landscape left, and back 0.3 s later. Likewise, turn the device from landscape left to landscape right under a finger, and open a landscape-only screen. It's upside down until the finger lifts.
- **Samples that share a timestamp can hide a shake.** At 50 a second, stamped in batches of ten, a straight shake of 22 m/s² at 4 to 7 Hz is missed. README.md doesn't say that each sample needs the time when it was measured.
- **One timestamp far in the future** gets every later sample refused, until `restart`.
- **A bad calibration succeeds.** One side that's taken in an elevator at 1 m/s² gives a z gain of 1.05 and an offset of 0.5, as README.md warns.

These are decided in NOTES.md already, and behave as it says:
- One bump of 100 m/s² that rings at 8 Hz with a decay of 0.3 s is a shake if the sensor clips at 2 g. So is one of 40 m/s² with a decay of 1.5 s, unclipped.
- At 30° from level, rocking 15° each way across a boundary every 4 s turns the screen every 2 s.
- A sensor that reads 5% low, lying at 12° in a car that brakes at 0.3 g, gives a turn and a lift. One that reads 2% high gives neither when it's raised 30°.
