# Notes

## Open questions
None.

## Rules that must always hold
1. My screen never turns while the device is nearly flat, being shaken or being touched, unless a new screen forbids its orientation.
2. Unless I'm calibrating, my screen turns when I turn the device and hold it there, and wobbling around a boundary doesn't flip it back and forth.
3. My screen is never in an orientation that it doesn't allow, even when I unlock.
4. When I've locked rotation, turning the device only gets me a suggestion.
5. One continuous shake is reported once.
6. A single bump within README.md's limits is never a shake.
7. Ordinary walking isn't a shake, a flip or a lift, and within README.md's limits it isn't a turn.
8. While I calibrate, nothing I do with the device turns the screen or counts as a gesture.
9. A calibration that fails or is cancelled leaves my correction as it was.
10. When I unlock, I get the orientation that was on offer, without turning the device again. That's at once, unless rule 1 or 11 stands in the way, or I'm clearly holding it in another allowed orientation.
11. Unlocking never turns my screen to an orientation that's over 112.5° from how I hold it, or that was offered before I laid the device flat.
12. A correction and a neutral pose that I save together give me the same physical pose when I restore them.

## Other rules
- "Nearly flat" is within 20° of level, face up or down. It's also whenever a whole 1 g points within 20° of straight through the screen, which is what such a device reads when it's pushed level. It stays so through a dip in the road, for up to 0.5 s.
- "Being shaken" begins at the first movement of 8 m/s², before a shake is recognized, and lasts 0.35 s past the latest. Flips and lifts wait for that too.
- So a hard run holds the screen still, and a shake that runs straight into one doesn't end until the run does.
- Reversals less than 40 ms apart are a rattle, and ones more than 350 ms apart are separate moves. Neither is a shake. An oval or a circle has two reversals a lap, as a line does.
- A reversal may seem early by less than the time between two samples, or late by up to 150 ms, so long as others make it up. A pause of over 350 ms between strokes always separates them.
- The strokes between a shake's first and its latest have to last 0.2 s by themselves, since those two may be footsteps.
- A shake is only recognized at a stroke that has 70% of the strength of the hardest in the last 0.6 to 0.9 s, whatever came between. So one that begins with a much harder knock takes 0.9 s.
- Touches have no timestamps, and count in the order of the calls. They hold the screen, but don't stop gestures.
- Samples may share a timestamp. After a gap of more than half a second, a turn, flip or lift that was under way is forgotten. A shake carries on across any gap until the device is seen to be calm, and one sample shows at most 0.2 s of calm.
- When `allow` has to turn the screen, it takes the first of these that's allowed: the locked orientation, the way the device is held, and the first in the list.
- A locked screen goes back to the user's choice once that's allowed again, and the device isn't flat, shaken or touched.
- A suggestion stays through a touch. It's withdrawn when the device is laid flat or settles another way.
- A screen stays in view through a shake, but only comes into view while the device isn't being shaken. The 0.35 s after the first sample, a gap or a `restart` count as shaken.
- A lift's second of rest counts from when the samples came within 0.3 m/s² of their mean, which allows for noise of 0.05 m/s². On a surface that vibrates, or with a much noisier sensor, it counts from when gravity stays within 0.3 m/s², which is up to a second later.
- After a flip, the screen has to be in view again before the next. After a lift, the device has to lie still again.
- The neutral pose belongs to the device, and doesn't move when the screen turns. Tilt follows gravity, so it lags by about 0.2 s, and there's none in a fall.

### A turn that unlocking has to wait for
- Rotation is unlocked at once, and the suggestion goes. The screen turns at the first sample at which the device isn't flat, shaken or touched. After a gap or a `restart`, that's 0.35 s or more later.
- It also waits through a calibration, and while the device is clearly held in another allowed orientation, or is twisted more than 112.5° from the one offered. That holds at the moment of unlocking too, and either gravity or the latest sample is enough to show it.
- It's dropped if the device is laid flat or settles in another allowed orientation, a new screen forbids it, or rotation is locked again. That lock is in the orientation that's showing.
- For that, "laid flat" is gravity and the sample within 20° of level, with no movement of 8 m/s² seen in the last 0.2 s. So a device that's only flat while it's shaken keeps its waiting turn, and a touch or a calibration doesn't save it.

### The correction
- A sample is corrected by subtracting each axis's offset and dividing by its gain. Gains run from 0.8 to 1.2, and offsets from -2 to 2 m/s². Everything goes by corrected samples, except refusing one and calibrating. Only `set_correction` and a calibration that succeeds change the correction.
- When the correction changes, a turn, flip or lift that was under way is forgotten. A shake and a suggestion carry on, and the change isn't movement. Setting the numbers that are already in use forgets nothing.
- A new correction shows in gravity, movement and tilt at once, whether it's set or a calibration finds it.
- A chosen neutral pose stays the same physical pose, within half a degree. If none was chosen, it's truly face up.
- `gravity()` stops at 1.2 g. So a saved neutral pose that's that strong has lost its strength, and is taken to be 1 g under each later correction.

### Calibrating
- A side is taken at the first sample that ends a still second: every sample is within 0.5 m/s² of that second's first, and their mean is within 20° of the side. The mean is its reading, and the first stands. Any sample since the start can begin a second, but only one at a time of those that share a timestamp.
- A gap or a `restart` begins the second again, and keeps the sides. Starting again discards them. Touches and refused samples make no difference.
- At the sixth side, the new correction is the one that makes all six readings 1 g strong. If that's outside the limits, the calibration fails.
- Setting a valid correction cancels a calibration, even if it's the one in use. Cancelling when none is running does nothing. How the last one ended can be read until the next starts.
- There's no suggestion while it runs, and a locked screen doesn't go back to the user's choice until it's over.
- Nothing done during it counts toward a later turn or gesture. A shake that goes on past its end is reported if it has enough strokes left, unless it was reported before the start.
- After it ends, or the correction changes, a flip needs a fresh look at the screen: a sample that's in view, and within 15° of gravity.

### Decided by the owner
- **A screen that forbids the current orientation.** `allow` switches at once, even while the device is flat, shaken or touched, and only if it has to. Otherwise a landscape-only game that's opened on a table would stay in portrait for good.
- **Unlocking while the device is flat, shaken or touched.** The turn waits, as an accepted suggestion does, so rule 1 is kept. An app whose switch unlocks with a finger still down sees the turn at the first sample after the finger lifts.
- **A lift** is picking up a device that was lying still, and tilting it to be looked at. Raising it while it stays level isn't one, since an elevator does the same.
- **A strong, slightly tilted reading** is taken for a push, as in a braking car. The cost is that an uncorrected sensor that reads 2% high has to be raised 33° for a turn or a lift, in place of 25°, and one that reads 5% high 39°. One that reads low hides a push: at 5% low, a device at 12° may turn in a car. Calibrating mends both. The package never learns the sensor's scale by itself, since a long push or an elevator would mislead it.
- **A bouncing, slightly tilted reading** may be a walker or a braking car on a rough road. They only differ on average, so the tracker waits. The cost is that a device that's held at 25° to 35° on a walk may take a few seconds to turn, or not turn until the walker stops, and its lift may be missed. `deepest_dip` in core/clearance.stet sets the line.
- **A bump that rings.** The line is drawn against the shake: one that's fading fast by its fourth stroke, and is over within a second, may be missed. Ringing that outlasts the limits in README.md still counts, and those are tighter between heavy steps, or if the sensor clips it. `strength_kept` in core/shake.stet sets the line.
- **A wobble's width.** The band around a boundary is 45° of twist. A device that's held low crosses it with a much smaller rock from side to side: at 30° from level, a slow one of 15° each way turns the screen back and forth. A wider band there would make a low device harder to turn on purpose.
- **Tilt on one's side.** If the neutral pose has a side edge within 26° of straight up, `right` grows as the screen turns to face the sky with the right edge on top, or the ground with it below. So two neutral poses on either side of 26° can swap `right` and `forward`, or reverse them. Following the edge's dip all the way would make the directions erratic near straight up.
- **A new screen during a calibration.** When `allow` has to turn the screen, it goes by how the device is held, as usual, so that the prompts are the right way up. That pose is forgotten when the calibration ends.
- **A side's 20°** goes by raw samples. The cost is that with offsets near 2 m/s² on every axis, a device that lies square can read more than 20° from its side, and has to be leaned before that side is taken.
