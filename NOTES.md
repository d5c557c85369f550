# Notes

## Open questions
None.

## Rules that must always hold
1. My screen never turns while the device is nearly flat, being shaken or being touched, unless a new screen forbids its orientation.
2. Unless I'm calibrating, my screen turns when I turn the device and hold it there, and wobbling around a boundary doesn't flip it back and forth.
3. My screen is never in an orientation that it doesn't allow, even when I unlock.
4. When I've locked rotation, turning the device only gets me a suggestion.
5. One continuous shake is reported once.
6. A single bump within README.md's limits is never a shake.
7. Ordinary walking isn't a shake, a flip or a lift, and within README.md's limits it isn't a turn.
8. While I calibrate, nothing I do with the device turns the screen or counts as a gesture.
9. A calibration that fails or is cancelled leaves my correction as it was.
10. When I unlock, I get the orientation that was on offer, without turning the device again. That's at once, unless rule 1 or 11 stands in the way, or I'm clearly holding it in another allowed orientation.
11. Unlocking never turns my screen to an orientation that's over 112.5° from how I hold it, or that was offered before I laid the device flat.
12. A correction and a neutral pose that I save together give me the same physical pose when I restore them.

## Other rules
These are the ones that neither SPEC.md nor README.md gives.

### Samples
- Samples may share a timestamp. Touches have none, and count in the order of the calls.
- A gap of more than half a second is like a `restart`. Either forgets a turn, flip or lift that was under way. The correction, a calibration's sides, a suggestion, a waiting turn and a shake that hasn't ended are kept.
- The 0.35 s after the first sample, a gap or a `restart` count as shaken.

### The screen
- A device stays flat through a dip in the road, so coming up from flat takes up to 0.5 s. A walker's bounce only differs from a rough road's on average, so that takes longer. `deepest_dip` in core/clearance.stet sets the line.
- The package never learns the sensor's scale by itself, since a long push or an elevator would mislead it.
- A pose's 22.5° is measured in the screen's plane, so the band around a boundary is 45° of twist however low the device is held. A wider band would make a low device harder to turn on purpose.
- When `allow` forbids the current orientation, it switches at once, or a landscape-only game that's opened on a table would stay in portrait.
- A locked screen goes back to the user's choice once that's allowed again, and the device isn't flat, shaken or touched.
- A suggestion is withdrawn when the device settles another way. The pose that `allow` goes by is forgotten when gravity is within 20° of level.

### Unlocking
- The lock and the suggestion go at once, even if the turn waits. Unlocking when it isn't locked does nothing.
- A waiting turn is made at the first sample at which nothing holds it back. Either gravity or the latest sample is enough to show that it doesn't suit the grip.
- Locking again while a turn waits locks the orientation that's showing.
- "Laid flat" is gravity and the sample within 20° of level, with no movement of 8 m/s² seen in the last 0.2 s. So a device that's only flat while it's shaken keeps its waiting turn, and a touch or a calibration doesn't save it.

### Shakes
- A stroke only counts if a sample catches it at 12 m/s². An oval or a circle has two a lap, as a line does.
- Reversals less than 40 ms apart are a rattle, and ones more than 350 ms apart are separate moves. With under five samples a swing, a rattle may pass for a shake, though seldom with more than three.
- A reversal may seem early by less than the time between two samples, or late by up to 150 ms, so long as others make it up.
- The strokes between a shake's first and its latest have to last 0.2 s by themselves, since those two may be footsteps.
- The 70% is of the hardest movement in the last 0.6 to 0.9 s, whatever came between. So a shake that begins with a much harder knock takes 0.9 s, and one that's fading fast and is over within a second may be missed. `strength_kept` in core/shake.stet sets the line.
- A shake carries on across any gap until the device is seen to be calm, and one sample shows at most 0.2 s of calm. One that runs straight into a hard run doesn't end until the run does.

### Flips, lifts and tilt
- A screen stays in view through a shake, but only comes into view while the device isn't being shaken.
- A flip or a lift is only reported while the sample itself is still in that pose.
- A lift's second of rest counts from when the samples came within 0.3 m/s² of their mean, which allows for noise of 0.05 m/s². On a surface that vibrates, or with a much noisier sensor, it counts from when gravity stays within 0.3 m/s², which is up to a second later.
- Raising a device that stays level isn't a lift, since an elevator does the same.
- The neutral pose belongs to the device, and doesn't move when the screen turns. Tilt follows gravity, so it lags by about 0.2 s, and there's none in a fall.
- If the neutral pose has a side edge within 26° of straight up, `right` grows as the screen turns to face the sky with the right edge on top, or the ground with it below. So two neutral poses on either side of 26° can swap `right` and `forward`, or reverse them. Following the edge's dip all the way would make the directions erratic near straight up.

### The correction
- At first, gains are 1 and offsets are 0. Everything goes by corrected samples, except refusing one and calibrating.
- A new correction shows in gravity, movement and tilt at once, whether it's set or a calibration finds it. The change isn't movement, and a shake and a suggestion carry on. Setting the numbers that are already in use forgets nothing.
- A chosen neutral pose stays the same physical pose, within half a degree. If none was chosen, it's truly face up.
- `gravity()` stops at 1.2 g. So a saved neutral pose that's that strong has lost its strength, and is taken to be 1 g under each later correction.

### Calibrating
- A side is taken at the first sample that ends a still second: every sample is within 0.5 m/s² of that second's first, and their mean is within 20° of the side. The mean is its reading, and the first stands. Any sample since the start can begin a second, but only one at a time of those that share a timestamp.
- A gap or a `restart` begins the second again. Starting again discards the sides. Touches and refused samples make no difference.
- The calibration fails unless a correction within the limits makes all six readings 1 g strong, to within a billionth of a m/s².
- Setting a valid correction cancels a calibration, even if it's the one in use. Cancelling when none is running does nothing. How the last one ended can be read until the next starts.
- A waiting turn, or a locked screen's return to the user's choice, comes once it's over.
- If `allow` has to turn the screen during one, it goes by how the device is held, so that the prompts are the right way up. That pose is forgotten when the calibration ends.
- A shake that goes on past its end is reported if it has enough strokes left, unless it was reported before the start.
- After it ends, or the correction changes, a flip needs a fresh look at the screen: a sample that's in view, and within 15° of gravity.
