const laser = Beam.at_waist(1e-6, 1e-3)  // Its Rayleigh range is pi meters.

test "one Rayleigh range from the waist" {
  beam = laser.after_gap(pi)
  expect beam.radius().is_near(2.0.sqrt() * 1e-3, 1e-15)
  expect beam.gouy.is_near(pi / 4, 1e-15)
  expect beam.wavefront_radius() is some(radius) and radius.is_near(2 * pi, 1e-14)
}

expect laser.wavefront_radius() is none

test "a lens keeps the beam's size and bends its wavefront" {
  focal_length = each(0.5, -0.5)
  beam = laser.after_lens(focal_length)
  expect beam.radius().is_near(1e-3, 1e-15)
  expect beam.wavefront_radius() is some(radius) and radius.is_near(-focal_length, 1e-14)
}

test "from one focal plane to the other is a quarter turn" {
  beam = laser.after_gap(0.2).after_lens(0.2).after_gap(0.2)
  expect beam.gouy.is_near(pi / 2, 1e-12)
  expect beam.radius().is_near(1e-6 * 0.2 / (pi * 1e-3), 1e-15)
}

test "each 4f relay restores the waist and adds half a turn, with no wrapping" {
  var beam = laser
  for relays in 1..=5 {
    beam = beam.after_gap(0.1).after_lens(0.1).after_gap(0.2).after_lens(0.1).after_gap(0.1)
    expect beam.gouy.is_near(F64(relays) * pi, 1e-9)
    expect beam.radius().is_near(1e-3, 1e-12)
  }
}

test "a waist that's reached through lenses is flat too" {
  focused = Beam.at_waist(632.8e-9, 1e-3).after_gap(0.05).after_lens(0.05).after_gap(0.05)
  expect focused.wavefront_radius() is none
}

test "a beam can be followed to its waist, ahead or behind" {
  waist = laser.after_gap(each(2.0, -30.0)).moved_to_waist()
  expect waist.radius().is_near(1e-3, 1e-15) and waist.gouy.is_near(0, 1e-15)
}

test "a gap can add only the Gouy phase that's left before the far field" {
  beam = laser.after_gap(-pi)  // This is an eighth of a turn before the waist.
  expect beam.gap_to_gouy(pi / 4).is_near(2 * pi, 1e-14)
  expect beam.gap_to_gouy(each(1.6, 3.0, 5.6, 7.0)) == F64.infinity()
}
