import vectors { vec3 }
import ./rig { Percent, Rate, Rig, face_up, ringing, upright, wave }

const directions = [vec3(1.0, 0.0, 0.0), vec3(0.0, -1.0, 0.0), vec3(0.0, 0.6, 0.8)]

// Jabs the device right and left in turn, for one sample each time.
fn Rig.jab(edit self, strokes: Int, strength: F64 = 20.0, apart: Duration = 200ms) {
  for stroke in 0..strokes {
    if stroke > 0 { @hold(apart - @period) }
    @push(@period, _ => vec3(if stroke % 2 == 0 { strength } else { -strength }, 0.0, 0.0))
  }
}

test "a shake is reported once, whatever its pace, strength and direction" (rate: Rate) {
  (hertz, strength) = each((2.0, 18.0), (4.0, 15.0), (4.0, 80.0), (7.0, 25.0))
  direction = each(directions)
  var rig = Rig(upright(0.0), rate)
  rig.push(1.2s, seconds => direction * strength * wave(hertz, seconds))
  expect rig.gestures == [:shake] and rig.tracker.is_shaking()
  rig.push(5s, seconds => direction * strength * wave(hertz, seconds))
  rig.hold(1s)
  expect rig.gestures == [:shake] and rig.turns == [] and not rig.tracker.is_shaking()
}

test "shaking in circles is a shake" (rate: Rate) {
  var rig = Rig(upright(0.0), rate)
  rig.push(2s, seconds => vec3(wave(4.0, seconds), wave(4.0, seconds + 0.0625), 0.0) * 18.0)
  expect rig.gestures == [:shake]
}

test "a shake that's much harder one way counts" (rate: Rate) {
  var rig = Rig(upright(0.0), rate)
  rig.push(2s, seconds => vec3(0.0, if wave(3.0, seconds) > 0.7 { 45.0 } else { -20.0 }, 0.0))
  expect rig.gestures == [:shake]
}

test "a shake that begins with a hard knock counts" (rate: Rate) {
  var rig = Rig(upright(0.0), rate)
  rig.push(40ms, _ => vec3(-100.0, 0.0, 0.0))
  rig.shake(1.5s)
  expect rig.gestures == [:shake]
}

test "a shake that flags, falters or changes direction is still one" (rate: Rate) {
  var rig = Rig(upright(0.0), rate)
  rig.shake(1s)
  rig.shake(2s, 10.0)
  rig.shake(1s)
  rig.hold(300ms)
  rig.push(2s, seconds => vec3(0.0, 0.0, 22.0 * wave(4.0, seconds)))
  expect rig.gestures == [:shake]
}

test "a shake that loses some samples is still one" {
  var rig = Rig(upright(0.0))
  rig.shake(1s)
  rig.now += each(200ms, 490ms, 3s)
  rig.shake(2s)
  expect rig.gestures == [:shake]
}

test "a shake is still one, and holds the screen, wherever in a stroke the samples are lost" {
  var rig = Rig(upright(0.0))
  rig.attitude = upright(90.0)
  before = 1s + each(0..13) * 20ms
  lost = each(300ms, 400ms, 480ms)
  rig.shake(before)
  rig.now += lost
  rig.shake(2s, so_far: before + lost)
  expect rig.gestures == [:shake] and rig.turns == []
}

test "at five samples a second, a shake still ends on time" {
  var rig = Rig(upright(0.0))
  rig.shake(1s)
  rig.period = 200ms
  rig.hold(400ms)
  expect rig.tracker.is_shaking()
  rig.hold(200ms)
  expect not rig.tracker.is_shaking()
}

test "shakes with a rest between them are each reported" (rate: Rate) {
  var rig = Rig(face_up, rate)
  for _ in 0..3 {
    rig.shake(750ms)
    rig.hold(600ms)
  }

  expect rig.gestures == [:shake, :shake, :shake]
}

test "a single bump is never a shake, however hard or long" (rate: Rate) {
  strength = each(15.0, 60.0, 5000.0)
  direction = each(directions)
  var rig = Rig(face_up, rate)
  rig.push(each(10ms, 100ms, 500ms), _ => direction * strength)
  rig.hold(2s)
  expect rig.gestures == [] and rig.turns == []
}

test "a bump that rings isn't a shake or a turn" (rate: Rate) {
  hertz = each(4.0, 8.0, 15.0, 47.0)
  (strength, decay) = each((40.0, 0.3), (150.0, 0.25), (1000.0, 0.1))
  var rig = Rig(upright(0.0), rate)
  rig.push(3s, seconds => vec3(strength * ringing(hertz, decay, seconds), 0.0, 0.0))
  expect rig.gestures == [] and rig.turns == []
}

test "a bump that rings at 8 Hz with a decay of up to 0.8 s isn't a shake" {
  decay = each(0.4, 0.6, 0.8)
  var rig = Rig(upright(0.0), 100)
  rig.push(5s, seconds => vec3(40.0 * ringing(8.0, decay, seconds), 0.0, 0.0))
  expect rig.gestures == [] and rig.turns == []
}

test "no ringing with a decay of up to 0.5 s is a shake, at four or more samples a swing" (
  rate: Rate,
  pace: Percent,
  force: Percent,
  phase: Percent,
) {
  hertz = 1.0 + (min(F64(rate) / 4.0, 15.0) - 1.0) * F64(pace) / 100.0
  knock = each(directions) * 15.0 * 100.0.pow(F64(force) / 100.0)
  lead = F64(phase) / 100.0 / hertz
  decay = each(0.2, 0.5)
  var rig = Rig(upright(0.0), rate)
  rig.push(4s, seconds => knock * ringing(hertz, decay, seconds, lead))
  expect not rig.gestures.has(:shake)
}

test "a knock on a mount that rings at two pitches isn't a shake" {
  var rig = Rig.noiseless(upright(0.0), each(100, 200, 400))
  rig.push(4s, seconds => {
    a = 50.0 * ringing(9.0, 0.5, seconds)
    b = 20.0 * ringing(10.5, 0.5, seconds)
    vec3(a + b, 0.0, b)
  })

  expect rig.gestures == []
}

test "a drop that bounces isn't a gesture or a turn" (rate: Rate) {
  var rig = Rig(face_up, rate)
  for fall in [450ms, 250ms, 140ms, 80ms, 40ms] {
    rig.play(fall, _ => vec3(0.0, 0.0, 0.0))
    rig.push(20ms, _ => vec3(0.0, 0.0, 150.0))
  }

  rig.hold(2s)
  expect rig.gestures == [] and rig.turns == []
}

test "separate bumps and an engine's rattle aren't shakes" {
  var rig = Rig(face_up, 200)
  for strength in [30.0, -30.0, 30.0, -30.0, 30.0, -30.0] {
    rig.push(30ms, _ => vec3(strength, 0.0, 0.0))
    rig.hold(400ms)
  }

  rig.push(3s, seconds => vec3(20.0 * wave(30.0, seconds), 0.0, 0.0))
  expect rig.gestures == []
}

test "ringing that swells can be a shake, as README.md warns" {
  var rig = Rig.noiseless(upright(0.0), 200)
  rig.push(4s, seconds => {
    vec3(60.0 * (ringing(8.0, 0.5, seconds) - ringing(8.5, 0.5, seconds)), 0.0, 0.0)
  })

  expect rig.gestures == [:shake]
}

test "a device that's turned as it's shaken only turns its screen afterward" (rate: Rate) {
  strength = each(10.0, 22.0)
  var rig = Rig(upright(0.0), rate)
  rig.attitude = upright(90.0)
  rig.shake(3s, strength)
  expect rig.turns == []
  rig.hold(1s)
  expect rig.turns == [:landscape_left]
}

test "a shake is four strokes of 12 m/s² over 0.4 s, from 40 to 350 ms apart" {
  (strokes, strength, apart, shakes) = each(
    (3, 20.0, 300ms, 0),
    (4, 20.0, 300ms, 1),
    (8, 11.5, 200ms, 0),
    (8, 12.5, 200ms, 1),
    (4, 20.0, 130ms, 0),
    (5, 20.0, 100ms, 1),
    (30, 20.0, 35ms, 0),
    (30, 20.0, 40ms, 1),
    (8, 20.0, 350ms, 1),
    (8, 20.0, 355ms, 0),
  )

  var rig = Rig(upright(0.0), 200)
  rig.jab(strokes, strength, apart)
  rig.hold(1s)
  expect rig.gestures == List.filled(shakes, :shake)
}

test "a shake's strokes between the first and the last have to last 0.2 s" {
  (middle, shakes) = each((195ms, 0), (200ms, 1))
  var rig = Rig(upright(0.0), 200)
  rig.jab(2)
  rig.hold(middle - 5ms)
  rig.jab(2)
  expect rig.gestures == List.filled(shakes, :shake)
}

test "a stroke has to turn 120° from the one before" {
  (degrees, shakes) = each((115.0, 0), (125.0, 1))
  var rig = Rig(upright(0.0), 200)
  for stroke in 0..8 {
    angle = (degrees * F64(stroke)).to_radians()
    rig.push(5ms, _ => vec3(angle.cos(), 0.0, angle.sin()) * 20.0)
    rig.hold(200ms)
  }

  expect rig.gestures == List.filled(shakes, :shake)
}

test "a shake ends after half a second with no movement of 8 m/s²" {
  (strength, remaining) = each((7.5, 200ms), (8.5, 500ms))
  var rig = Rig(upright(0.0), 200)
  rig.jab(4)
  rig.hold(295ms)
  rig.jab(1, strength)
  rig.hold(remaining - 5ms)
  expect rig.tracker.is_shaking()
  rig.hold(5ms)
  expect not rig.tracker.is_shaking()
}

test "a shake of a second counts, though it swells and fades or tires" (rate: Rate) {
  hertz = each(3.0, 4.0, 5.0)
  var swelling = Rig(upright(0.0), rate), tiring = copy swelling
  swelling.push(1s, seconds => vec3(30.0 * wave(0.5, seconds) * wave(hertz, seconds), 0.0, 0.0))
  tiring.push(1s, seconds => vec3((30.0 - 10.0 * seconds) * wave(hertz, seconds), 0.0, 0.0))
  expect swelling.gestures == [:shake] and tiring.gestures == [:shake]
}

test "a shake's last stroke needs 70% of the strength of those before it" {
  (last, shakes) = each((26.5, 0), (29.5, 1))
  var rig = Rig(upright(0.0), 200)
  for strength in [20.0, -40.0, 20.0, -last] {
    rig.jab(1, strength)
    rig.hold(250ms)
  }

  expect rig.gestures == List.filled(shakes, :shake)
}

test "a shake that follows a much harder knock counts within about a second" (rate: Rate) {
  var rig = Rig(upright(0.0), rate)
  rig.push(40ms, _ => vec3(-100.0, 0.0, 0.0))
  rig.shake(1.1s)
  expect rig.gestures == [:shake]
}

test "a hard knock holds off a weaker shake for 0.9 s, even across a rattle" (delay: Percent) {
  var rig = Rig(upright(0.0), 200)
  rig.hold(3ms * delay)
  rig.jab(1, 60.0)
  rig.jab(each(0, 6), 20.0, 10ms)
  rig.shake(800ms)
  expect rig.gestures == []
  rig.shake(300ms)
  expect rig.gestures == [:shake]
}

test "the calm that ends a shake has to be seen" {
  // The sample after a short gap counts for 0.2 s. After a long one, the count starts again.
  (lost, remaining) = each((400ms, 205ms), (600ms, 505ms))
  var rig = Rig(upright(0.0), 200)
  rig.jab(4)
  rig.hold(100ms)
  rig.now += lost
  rig.hold(remaining - 5ms)
  expect rig.tracker.is_shaking()
  rig.hold(5ms)
  expect not rig.tracker.is_shaking()
}

test "the screen is free to turn 0.35 s after the last hard movement" {
  var rig = Rig(upright(0.0), 200)
  rig.attitude = upright(90.0)
  rig.jab(8, 10.0)
  rig.hold(345ms)
  expect rig.turns == []
  rig.hold(5ms)
  expect rig.turns == [:landscape_left]
}
