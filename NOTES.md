# Notes

## Open questions
- **What if a new screen doesn't allow the current orientation, while the device is flat, shaken or touched?** SPEC.md says that the orientation never changes then, but a landscape-only game that's opened on a table would stay in portrait for good. So `allow` switches at once, and only if it has to. It's the one exception to rule 1.
- **What is a lift?** SPEC.md doesn't say. Here it's picking up a device that was lying still, and tilting it to be looked at. Raising it while it stays level isn't one, since an elevator does the same.

## Rules that must always hold
1. My screen never turns while the device is nearly flat, being shaken or being touched.
2. My screen turns when I turn the device and hold it there, and wobbling around a boundary doesn't flip it back and forth.
3. My screen is never in an orientation that it doesn't allow.
4. When I've locked rotation, turning the device only gets me a suggestion.
5. One continuous shake is reported once.
6. A single bump is never a shake.
7. Ordinary walking isn't a shake, a flip, a lift or a turn.
