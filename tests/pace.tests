// Even shakes, of every shape and pace, and what's too quick or too slow to be one.

import math { tau }
import motion { Sample, Tracker }
import vectors { vec3 }
import ./rig { Attitude, Percent, Rate, Rig, between, upright, wave }

// An upright device with a perfect sensor goes round an oval for 10 s, and then rests.
fn shaken(rate: Rate, hertz: F64, across: F64, up: F64) -> Rig {
  var rig = Rig.noiseless(upright(0.0), rate)
  rig.push(10s, seconds => {
    angle = tau * hertz * seconds
    vec3(across * angle.sin(), up * angle.cos(), 0.0)
  })

  rig.hold(1s)
  rig
}

test "a shake along an oval is reported once" {
  (rate, hertz, across, up) =
    each((200, 5.0, 50.0, 13.0), (100, 8.0, 30.0, 15.0), (50, 1.6, 20.0, 12.0))
  expect shaken(rate, hertz, across, up).gestures == [:shake]
}

test "a shake is reported once, though its samples make some strokes seem too quick or too slow" {
  (rate, hertz) = each((26, 7.5), (30, 8.5), (52, 10.0), (60, 11.0), (25, 1.5))
  expect shaken(rate, hertz, 25.0, 0.0).gestures == [:shake]
}

test "a rattle at 15 Hz and separate moves at 1.2 Hz aren't shakes" {
  expect shaken(200, each(15.0, 1.2), 25.0, 0.0).gestures == []
}

// `width` runs from a line to a circle. The other three place the oval, and where on it to begin.
data Oval { force: Percent, width: Percent, incline: Percent, roll: Percent, phase: Percent }

fn Rig.go_round(edit self, oval: Oval, hertz: F64, duration: Duration) {
  attitude = Attitude {
    incline: between(0.0, 180.0, oval.incline),
    roll: between(0.0, 360.0, oval.roll),
  }

  long = attitude.gravity() / 9.81
  short = Attitude { ..attitude, incline: attitude.incline + 90.0 }.gravity() / 9.81
  strength = between(20.0, 100.0, oval.force)
  @push(duration, seconds => {
    angle = tau * hertz * seconds + between(0.0, tau, oval.phase)
    (long * angle.sin() + short * between(0.0, 1.0, oval.width) * angle.cos()) * strength
  })
}

test "any even shake is reported once, given 3.3 samples a swing" (
  rate: Rate,
  oval: Oval,
  pace: Percent,
) {
  fastest = min(12.0, F64(rate) / 3.3)
  var rig = Rig(upright(0.0), rate)
  rig.go_round(oval, each(1.5, between(1.5, fastest, pace), fastest), 3s)
  rig.hold(1s)
  expect rig.gestures == [:shake]
}

test "a shake along a figure of eight, an arc or a lopsided line is reported once" (
  rate: Rate,
  oval: Oval,
  pace: Percent,
) {
  hertz = each(1.7, between(1.7, 5.0, pace))
  width = between(0.0, 1.0, oval.width)
  (bend, lead) = each(
    (vec3(0.0, width, 0.0), 0.0),
    (vec3(0.0, 0.6 * width, 0.0), 0.25),
    (vec3(0.4, 0.0, 0.0), width),
  )
  strength = between(25.0, 80.0, oval.force)
  var rig = Rig(
    Attitude { incline: between(0.0, 180.0, oval.incline), roll: between(0.0, 360.0, oval.roll) },
    rate,
  )
  rig.push(3s, seconds => {
    laps = hertz * seconds + between(0.0, 1.0, oval.phase)
    (vec3(wave(1.0, laps), 0.0, 0.0) + bend * wave(1.0, 2.0 * laps + lead)) * strength
  })

  expect rig.gestures.count(gesture => gesture == :shake) == 1
}

test "a shake along a deep arc that begins across its length is reported once" {
  var rig = Rig(Attitude { incline: 7.2, roll: 43.2 }, 275)
  rig.push(3s, seconds => {
    laps = 4.736 * seconds + 0.98
    vec3(wave(1.0, laps), 0.588 * wave(1.0, 2.0 * laps + 0.25), 0.0) * 67.35
  })

  expect rig.gestures == [:shake]
}

test "a slow shake whose first strokes seem uneven is reported once" {
  var rig = Rig(upright(0.0), 175)
  rig.go_round(Oval { force: 18, width: 68, incline: 18, roll: 0, phase: 3 }, 1.5, 3s)
  expect rig.gestures == [:shake]
}

test "no rattle of 14 Hz or more is a shake, given five samples a swing" (
  rate: Rate,
  oval: Oval,
  pace: Percent,
) {
  fast_rate = max(rate, 70)
  var rig = Rig(upright(0.0), fast_rate)
  rig.go_round(oval, each(14.0, between(14.0, F64(fast_rate) / 5.0, pace)), 3s)
  expect rig.gestures == []
}

test "a rattle whose samples all fall to the side of the way that it began isn't a shake" {
  var rig = Rig(upright(0.0), 58)
  rig.go_round(Oval { force: 34, width: 26, incline: 0, roll: 0, phase: 75 }, 14.025, 3s)
  expect rig.gestures == []
}

test "a rattle round a weak oval whose width is nearly a stroke isn't a shake" {
  var rig = Rig(upright(0.0), 70)
  rig.go_round(Oval { force: 0, width: 55, incline: 0, roll: 0, phase: 4 }, 14.0, 3s)
  expect rig.gestures == []
}

test "a straight rattle isn't a shake at the usual sample rates" {
  expect shaken(each(50, 52, 60, 100), each(14.0, 15.0, 20.0), 25.0, 0.0).gestures == []
}

test "straight moves at 1.25 Hz or less aren't a shake" (rate: Rate, oval: Oval, pace: Percent) {
  var rig = Rig(upright(0.0), rate)
  rig.go_round(Oval { ..oval, width: 0 }, between(1.25, 0.5, pace), 5s)
  expect not rig.gestures.has(:shake)
}

test "a shake round a circle has the same limits on its pace as one along a line" {
  (hertz, shakes) = each((1.2, 0), (1.5, 1), (12.0, 1), (13.0, 0))
  expect shaken(each(52, 60, 200), hertz, 25.0, 25.0).gestures == List.filled(shakes, :shake)
}

test "knocks that each bounce straight back aren't a shake" {
  var rig = Rig(upright(0.0), each(50, 100, 200))
  for _ in 0..10 {
    for strength in [30.0, -30.0] { rig.push(20ms, _ => vec3(strength, 0.0, 0.0)) }
    rig.hold(200ms)
  }

  expect rig.gestures == []
}

test "a shake can be missed if samples are stamped in batches, as README.md warns" {
  (batch, shakes) = each((1, 1), (10, 0))
  var tracker = Tracker.new(), count = 0
  for i in 0..200 {
    acceleration = vec3(22.0 * wave(5.0, F64(i) / 50.0), 9.81, 0.0)
    update = tracker.add(Sample { at: 20ms * (i - i % batch), acceleration })
    if update.gesture == :shake { count += 1 }
  }

  expect count == shakes
}
