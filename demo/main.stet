// A program that uses the package. It acts out a quarter of a minute with a phone, and prints what
// an interface would do. In a real program, the samples would come from the sensor.

import math { tau }
import motion { Sample, Tracker, Update, Vector }
import vectors { vec3 }

const period = 20ms

// What the sensor reads at rest, in g.
const face_up = vec3(0.0, 0.0, 1.0)
const face_down = vec3(0.0, 0.0, -1.0)
const portrait = vec3(0.0, 0.8, 0.6)
const landscape = vec3(0.8, 0.0, 0.6)

type Phone { tracker: Tracker = Tracker.new(), now: Duration = 0s, shown: Update? = none }

// This is all that a real program needs: pass on each sample, and act on what comes back.
fn Phone.on_sample(edit self, acceleration: Vector) {
  update = @tracker.add(Sample { at: @now, acceleration })
  if update.gesture is some(gesture) { @say("gesture: {gesture}") }
  if update.orientation != @shown?.orientation { @say("screen: {update.orientation}") }
  if update.suggestion is some(offer) and offer != @shown?.suggestion { @say("suggest: {offer}") }
  @shown = update
}

fn Phone.say(self, what: Str) {
  Console.print("{@now.float_seconds().to_fixed(2).pad_start(7)} s  {what}")
}

// Holds the phone in a pose, and moves it to and fro by `swing` m/s².
fn Phone.act(
  edit self,
  story: Str,
  pose: Vector,
  duration: Duration = 1.5s,
  swing: Vector = vec3(0.0, 0.0, 0.0),
  hertz: F64 = 0.0,
) {
  Console.print(story)
  end = @now + duration
  while @now < end {
    @on_sample(pose * motion.standard_gravity + swing * (tau * hertz * @now.float_seconds()).sin())
    @now += period
  }
}

fn main() {
  var phone = Phone {}
  phone.act("It lies on a table.", face_up)
  phone.act("You pick it up.", portrait)
  phone.act("You walk along.", portrait, swing: portrait * 3.0, hertz: 2.0)

  phone.tracker.set_touches(1)
  phone.act("You turn it sideways, with a thumb on the screen.", landscape)
  phone.tracker.set_touches(0)
  phone.act("You lift your thumb.", landscape)
  phone.act("You shake it.", landscape, swing: vec3(0.0, 20.0, 0.0), hertz: 4.0)

  phone.tracker.lock()
  phone.act("You lock rotation, and turn it upright.", portrait)
  _ = phone.tracker.accept_suggestion()
  phone.act("You accept the suggestion.", portrait)

  if phone.tracker.gravity() is some(gravity) { phone.tracker.set_neutral(gravity) }
  phone.act("You make this the neutral pose, and dip the right edge.", vec3(-0.28, 0.768, 0.576))
  if phone.tracker.tilt() is some(tilt) { phone.say("tilt: {tilt.right.to_fixed(0)}° right") }

  phone.act("You put it face down.", face_down)
}
