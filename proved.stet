// This module is only here for its proofs, and the package's users can't import it. Each pub
// function makes the calls that a user would, and claims a rule from README.md.
//
// The rules and their numbers are written out again on purpose, so that a slip in the code breaks a
// proof. So call nothing in core/ from here. Its types are only imported for the invariants.

import vectors { vec3 }
import ./core/run { Run }
import ./core/time_near { TimeNearFirst, TimeNearMean }
import ./motion { Correction, Gesture, Orientation, Sample, Tracker, Update, Vector }

part proved/inputs
part proved/poses
part proved/correction
part proved/screen
part proved/unlocking
part proved/shake
part proved/strokes
part proved/flip
part proved/lift
part proved/touches
