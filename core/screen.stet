// Decides the screen's orientation, from how the device is held, what the screen allows and the
// rotation lock.

import ./pose { Orientation }

pub type Screen {
  pub readonly orientation: Orientation,
  pub readonly allowed: List<Orientation>,

  // Where the device last settled, whether or not the screen followed. It's none after lying flat,
  // and after a calibration.
  pub readonly held: Orientation? = none,

  // The user's choice, while rotation is locked. The screen returns to it whenever that's allowed.
  pub readonly locked_to: Orientation? = none,
}
  claim @allowed.has(@orientation)

pub data NothingAllowed {}

NothingAllowed is Shown {
  fn text(self) -> Text { "a screen has to allow at least one orientation" }
}

pub fn Screen.new(orientation: Orientation) -> Screen {
  Screen { orientation, allowed: [:portrait, :landscape_left, :upside_down, :landscape_right] }
}

// For each sample at which the screen is free to turn.
pub fn Screen.follow(edit self, settled: Orientation?) {
  // It turns to the user's choice if it's locked, and otherwise to where the device has settled.
  claim @orientation
    == if (@locked_to else settled) is some(target) and @allowed.has(target) {
      target
    } else {
      old @orientation
    }

  @note_pose(settled)
  @orientation = among(@allowed, @locked_to else settled) else @orientation
}

// Notes how the device is held, without turning.
pub fn Screen.note_pose(edit self, settled: Orientation?) { @held = settled else @held }

pub fn Screen.forget_pose(edit self) { @held = none }

pub fn Screen.allow(edit self, orientations: [Orientation]) fails NothingAllowed {
  first = orientations.first() else fail NothingAllowed {}
  @orientation = among(orientations, @orientation)
    else among(orientations, @locked_to)
    else among(orientations, @held)
    else first
  @allowed = copy orientations
}

pub fn Screen.lock(edit self) { @locked_to = @locked_to else @orientation }

// Takes any suggestion, if the screen is free to turn.
pub fn Screen.unlock(edit self, is_free: Bool) {
  if is_free { @orientation = @suggestion() else @orientation }
  @locked_to = none
}

pub fn Screen.suggestion(self) -> Orientation? {
  held = try among(@allowed, @held)
  if held == try @locked_to or held == @orientation { none } else { held }
}

pub fn Screen.accept_suggestion(edit self) -> Bool {
  suggestion = @suggestion() else return false
  @locked_to = suggestion
  true
}

fn among(orientations: [Orientation], wanted: Orientation?) -> Orientation? {
  if orientations.has(try wanted) { wanted } else { none }
}
