// Decides the screen's orientation, from how the device is held, what the screen allows and the
// rotation lock.

import ./gravity { Reading, Vector }
import ./pose { Orientation, clear_orientation, is_twisted_from }

pub type Screen {
  pub readonly orientation: Orientation,
  pub readonly allowed: List<Orientation>,

  // Where the device last settled, whether or not the screen followed. It's none after lying flat,
  // and after a calibration.
  pub readonly held: Orientation? = none,

  // The user's choice, while rotation is locked. The screen returns to it whenever that's allowed.
  pub readonly locked_to: Orientation? = none,

  // A suggestion that unlocking took, until the screen turns to it or the device is laid flat.
  pub readonly waiting_turn: Orientation? = none,
}
  claim @allowed.has(@orientation)
  claim if @waiting_turn is some(target) { @allowed.has(target) and @locked_to is none }

pub data NothingAllowed {}

NothingAllowed is Shown {
  fn text(self) -> Text { "a screen has to allow at least one orientation" }
}

pub fn Screen.new(orientation: Orientation) -> Screen {
  Screen { orientation, allowed: [:portrait, :landscape_left, :upside_down, :landscape_right] }
}

// For each sample at which the screen is free to turn.
pub fn Screen.follow(edit self, settled: Orientation?) {
  // It turns to the user's choice if it's locked, and otherwise to where the device has settled.
  claim @orientation
    == if (@locked_to else settled) is some(target) and @allowed.has(target) {
      target
    } else {
      old @orientation
    }

  @note_pose(settled)
  if among(@allowed, @locked_to else settled) is some(target) { @turn_to(target) }
}

// Makes the waiting turn, if it suits how the device is held.
pub fn Screen.make_waiting_turn(edit self, reading: Reading) {
  if @waiting_turn is some(target) and @suits(target, reading) { @turn_to(target) }
}

// Gravity lags, so the sample has to agree.
pub fn Screen.suits(self, target: Orientation, reading: Reading) -> Bool {
  @suits_one(target, reading.gravity) and @suits_one(target, reading.acceleration)
}

// If the device is clearly in another allowed orientation, the screen would only turn back once it
// had settled there.
fn Screen.suits_one(self, target: Orientation, acceleration: Vector) -> Bool {
  pose = clear_orientation(acceleration)
  pose == target or (among(@allowed, pose) is none and not is_twisted_from(target, acceleration))
}

pub fn Screen.drop_waiting_turn(edit self) { @waiting_turn = none }

fn Screen.turn_to(edit self, target: Orientation) {
  proved require @allowed.has(target)

  @orientation = target
  @waiting_turn = none
}

// Notes how the device is held, without turning.
pub fn Screen.note_pose(edit self, settled: Orientation?) { @held = settled else @held }

pub fn Screen.forget_pose(edit self) { @held = none }

pub fn Screen.allow(edit self, orientations: [Orientation]) fails NothingAllowed {
  first = orientations.first() else fail NothingAllowed {}
  @orientation = among(orientations, @orientation)
    else among(orientations, @locked_to)
    else among(orientations, @held)
    else first
  @allowed = copy orientations
  @waiting_turn = among(orientations, @waiting_turn)
}

pub fn Screen.lock(edit self) {
  @locked_to = @locked_to else @orientation
  @waiting_turn = none
}

// Leaves a turn to `offer` waiting, if there is one.
pub fn Screen.unlock(edit self, offer: Orientation?) {
  @locked_to = none
  @waiting_turn = among(@allowed, offer) else @waiting_turn
}

pub fn Screen.suggestion(self) -> Orientation? {
  held = try among(@allowed, @held)
  if held == try @locked_to or held == @orientation { none } else { held }
}

pub fn Screen.accept_suggestion(edit self) -> Bool {
  suggestion = @suggestion() else return false
  @locked_to = suggestion
  true
}

fn among(orientations: [Orientation], wanted: Orientation?) -> Orientation? {
  if orientations.has(try wanted) { wanted } else { none }
}
