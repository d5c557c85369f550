// Decides the screen's orientation, from how the device is held, what the screen allows and the
// rotation lock.

import ./pose { Orientation }

pub type Screen {
  pub readonly orientation: Orientation,
  pub readonly allowed: List<Orientation>,

  // Where the device last settled, whether or not the screen followed. It's none after lying flat,
  // and after a calibration.
  pub readonly held: Orientation? = none,

  // The user's choice, while rotation is locked. The screen returns to it whenever that's allowed.
  pub readonly locked_to: Orientation? = none,

  // A suggestion that unlocking took, until the screen is free to turn to it.
  pub readonly owed: Orientation? = none,
}
  claim @allowed.has(@orientation)
  claim if @owed is some(owed) { @allowed.has(owed) and @locked_to is none }

pub data NothingAllowed {}

NothingAllowed is Shown {
  fn text(self) -> Text { "a screen has to allow at least one orientation" }
}

pub fn Screen.new(orientation: Orientation) -> Screen {
  Screen { orientation, allowed: [:portrait, :landscape_left, :upside_down, :landscape_right] }
}

// For each sample at which the screen is free to turn.
pub fn Screen.follow(edit self, settled: Orientation?) {
  // It turns to the user's choice if it's locked, and otherwise to where the device has settled.
  claim @orientation
    == if (@locked_to else settled) is some(target) and @allowed.has(target) {
      target
    } else {
      old @orientation
    }

  @note_pose(settled)
  if among(@allowed, @locked_to else settled) is some(target) { @turn_to(target) }
}

// Makes the turn that unlocking owes. That waits while the device is clearly in another allowed
// orientation, since the screen would only turn back once it had settled there.
pub fn Screen.catch_up(edit self, pose: Orientation?) {
  owed = @owed else return
  if pose == owed or among(@allowed, pose) is none { @turn_to(owed) }
}

fn Screen.turn_to(edit self, target: Orientation) {
  proved require @allowed.has(target)

  @orientation = target
  @owed = none
}

// Notes how the device is held, without turning.
pub fn Screen.note_pose(edit self, settled: Orientation?) { @held = settled else @held }

pub fn Screen.forget_pose(edit self) { @held = none }

pub fn Screen.allow(edit self, orientations: [Orientation]) fails NothingAllowed {
  first = orientations.first() else fail NothingAllowed {}
  @orientation = among(orientations, @orientation)
    else among(orientations, @locked_to)
    else among(orientations, @held)
    else first
  @allowed = copy orientations
  @owed = among(orientations, @owed)
}

pub fn Screen.lock(edit self) {
  @locked_to = @locked_to else @orientation
  @owed = none
}

// Turns to `offer` now if the screen is free to, and otherwise owes that turn.
pub fn Screen.unlock(edit self, offer: Orientation?, is_free: Bool) {
  @locked_to = none
  target = among(@allowed, offer) else return
  if is_free { @turn_to(target) } else { @owed = target }
}

pub fn Screen.suggestion(self) -> Orientation? {
  held = try among(@allowed, @held)
  if held == try @locked_to or held == @orientation { none } else { held }
}

pub fn Screen.accept_suggestion(edit self) -> Bool {
  suggestion = @suggestion() else return false
  @locked_to = suggestion
  true
}

fn among(orientations: [Orientation], wanted: Orientation?) -> Orientation? {
  if orientations.has(try wanted) { wanted } else { none }
}
