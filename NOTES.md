# Notes

## Open questions
- **What if a new screen doesn't allow the current orientation, while the device is flat, shaken or touched?** SPEC.md says that the orientation never changes then, but a landscape-only game that's opened on a table would stay in portrait for good. So `allow` switches at once, and only if it has to. It's the one exception to rule 1.
- **What is a lift?** SPEC.md doesn't say. Here it's picking up a device that was lying still, and tilting it to be looked at. Raising it while it stays level isn't one, since an elevator does the same.
- **Is a strong, slightly tilted reading a braking car, or a sensor that reads high?** One reading can't tell. SPEC.md says "never" of a flat device, so it's taken for a push. The cost is that a sensor that reads 2% high has to be raised 33° for a turn or a lift, in place of 25°, and one that reads 5% high 39°. One that reads low hides a push: at 5% low, a device at 12° may turn in a car. Learning the sensor's scale at rest would mend both, but a long push or an elevator would mislead it.
- **Is a bouncing, slightly tilted reading a walker, or a braking car on a rough road?** They only differ on average, so the tracker waits. The cost is that a device that's held at 25° to 35° on a walk may take a few seconds to turn, or not turn until the walker stops, and its lift may be missed. `deepest_dip` in core/clearance.stet moves the line.
- **When does a bump that rings become a shake?** To the sensor, slowly fading ringing is a shake. SPEC.md says that a bump "never" counts, so the line is drawn against the shake: one that's fading fast by its fourth stroke, and is over within a second, may be missed. Ringing that outlasts the limits in README.md still counts, and those are tighter between heavy steps, or if the sensor clips it. `strength_kept` in core/shake.stet moves the line.
- **How wide is a wobble?** SPEC.md doesn't say. The band around a boundary is 45° of twist, but a device that's held low crosses it with a much smaller rock from side to side: at 30° from level, a slow one of 15° each way turns the screen back and forth. A wider band there would make a low device harder to turn on purpose.
- **Which way is `right` for someone who lies on their side?** If the neutral pose has a side edge within 26° of straight up, that edge dips whichever way the device moves. There, `right` grows as the screen turns to face the sky with the right edge on top, or the ground with it below. So two neutral poses on either side of 26° can swap `right` and `forward`, or reverse them. Following the dip all the way would make the directions erratic near straight up.

## Rules that must always hold
1. My screen never turns while the device is nearly flat, being shaken or being touched.
2. My screen turns when I turn the device and hold it there, and wobbling around a boundary doesn't flip it back and forth.
3. My screen is never in an orientation that it doesn't allow.
4. When I've locked rotation, turning the device only gets me a suggestion.
5. One continuous shake is reported once.
6. A single bump is never a shake.
7. Ordinary walking isn't a shake, a flip, a lift or a turn.

## Other rules
- "Nearly flat" is within 20° of level, face up or down. It's also whenever a whole 1 g points within 20° of straight through the screen, which is what such a device reads when it's pushed level. It stays so through a dip in the road, for up to 0.5 s.
- "Being shaken" begins at the first movement of 8 m/s², before a shake is recognized, and lasts 0.35 s past the latest. Flips and lifts wait for that too.
- So a hard run holds the screen still, and a shake that runs straight into one doesn't end until the run does.
- Reversals less than 40 ms apart are a rattle, and ones more than 350 ms apart are separate moves. Neither is a shake.
- The strokes between a shake's first and its latest have to last 0.2 s by themselves, since those two may be footsteps.
- A shake is only recognized at a stroke that has 70% of the strength of the hardest in the last 0.6 to 0.9 s. So one that begins with a much harder knock takes 0.9 s.
- Touches have no timestamps, and count in the order of the calls. They hold the screen, but don't stop gestures.
- Samples may share a timestamp. After a gap of more than half a second, a turn, flip or lift that was under way is forgotten. A shake carries on across any gap until the device is seen to be calm, and one sample shows at most 0.2 s of calm.
- When `allow` has to turn the screen, it takes the first of these that's allowed: the locked orientation, the way the device is held, and the first in the list.
- A locked screen goes back to the user's choice once that's allowed again, and the device isn't flat, shaken or touched.
- A suggestion stays through a touch. It's withdrawn when the device is laid flat or settles another way.
- A screen stays in view through a shake, but only comes into view while the device isn't being shaken. The 0.35 s after the first sample, a gap or a `restart` count as shaken.
- After a flip, the screen has to be in view again before the next. After a lift, the device has to lie still again.
- The neutral pose belongs to the device, and doesn't move when the screen turns. Tilt follows gravity, so it lags by about 0.2 s, and there's none in a fall.
