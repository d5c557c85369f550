// Decides the screen's orientation, from how the device is held and what the screen allows.

import ./pose { Orientation }

pub type Screen {
  pub readonly orientation: Orientation,
  pub readonly allowed: List<Orientation>,

  // Where the device last settled, whether or not the screen followed. It's none after lying flat.
  held: Orientation? = none,
}
  claim @allowed.has(@orientation)

pub data NothingAllowed {}

NothingAllowed is Shown {
  fn text(self) -> Text { "a screen has to allow at least one orientation" }
}

pub fn Screen.new(orientation: Orientation) -> Screen {
  Screen { orientation, allowed: [:portrait, :landscape_left, :upside_down, :landscape_right] }
}

// For each sample at which the screen is free to turn.
pub fn Screen.follow(edit self, settled: Orientation?) {
  claim @orientation
    == if settled is some(target) and @allowed.has(target) { target } else { old @orientation }

  target = settled else return
  @held = target
  if @allowed.has(target) { @orientation = target }
}

pub fn Screen.lay_flat(edit self) { @held = none }

pub fn Screen.allow(edit self, orientations: [Orientation]) fails NothingAllowed {
  first = orientations.first() else fail NothingAllowed {}
  @orientation = among(orientations, @orientation) else among(orientations, @held) else first
  @allowed = copy orientations
}

fn among(orientations: [Orientation], wanted: Orientation?) -> Orientation? {
  if orientations.has(try wanted) { wanted } else { none }
}
