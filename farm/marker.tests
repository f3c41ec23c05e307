import math { pi }
import random

fn typical(misalignment: F64) -> Marker {
  Marker.new(120.0, 0.8, misalignment, 0.06, thrust_kept: 1.0)
}

// Worked by hand from the published formulas, for 7 diameters downwind.
test "a straight wake has the published width and depth" {
  section = typical(0.0).section(840.0)
  expect section.shift == 0.0
  expect section.width.is_near(52.96, 0.01) and section.depth.is_near(0.3025, 0.0001)
}

test "a wake widens and fades, and does both sooner in turbulent air" (start: u16, more: u8) {
  traveled = 500.0 + F64(start)
  near = typical(0.0).section(traveled)
  far = typical(0.0).section(traveled + 1.0 + F64(more))
  rough = Marker.new(120.0, 0.8, 0.0, 0.12, thrust_kept: 1.0).section(traveled)
  expect far.width > near.width and 0.0 < far.depth < near.depth
  expect rough.width > near.width and rough.depth < near.depth
}

// The thrust coefficient of a 120 m rotor that would take as much momentum as this section lacks.
fn Section.implied_thrust(self) -> F64 {
  var missing = 0.0
  for ring in 0..4000 {
    radius = F64(ring) + 0.5
    deficit = @depth * (-0.5 * (radius / @width).powi(2)).exp()
    missing += deficit * (1.0 - deficit) * 2.0 * pi * radius
  }

  missing / (0.5 * pi * 60.0 * 60.0)
}

test "the momentum that's missing from a far wake is the rotor's thrust" {
  expect typical(0.0).section(each(600.0, 2000.0, 9000.0)).implied_thrust().is_near(0.8, 0.001)
}

test "from the rotor on, every wake keeps its momentum and never gets stronger" (seed: Int) {
  var rng = random.new(seed)
  thrust = 0.001 + 2.0 * rng.float().powi(2)
  marker =
    Marker.new(120.0, thrust, F64(rng.below(179) - 89), rng.float().powi(2), thrust_kept: 1.0)
  var strongest = 1.0
  for meters in 0..2000 by 50 {
    section = marker.section(F64(meters))
    expect (section.implied_thrust() / marker.thrust).is_near(1.0, 0.001)

    effect = marker.effect(F64(meters), section.shift, 0.0, 120.0) else panic("it's in the wake")
    expect effect.deficit <= strongest
    strongest = effect.deficit
  }
}

test "turning clockwise sends the wake left, by about half a diameter at 7 diameters" {
  shift = typical(25.0).section(840.0).shift
  expect 48.0 < shift < 72.0
  expect typical(-25.0).section(840.0).shift == -shift
}

test "a wake adds Frandsen's turbulence at its center, and less over a whole rotor" {
  center = typical(0.0).effect(840.0, 0.0, 0.0, 1.0) else panic("it's in the wake")
  rotor = typical(0.0).effect(840.0, 0.0, 0.0, 120.0) else panic("it's in the wake")
  expect center.turbulence.is_near(0.1288, 0.0001)
  expect (rotor.turbulence / center.turbulence).is_near(rotor.deficit / center.deficit, 1e-12)
}

test "there's no effect beside a wake, or from a rotor that's idle or facing away" {
  expect typical(0.0).effect(840.0, 250.0, 0.0, 120.0) is none
  expect Marker.new(120.0, 0.0, 0.0, 0.06, thrust_kept: 1.0).effect(840.0, 0.0, 0.0, 120.0) is none
  expect typical(each(90.0, -135.0, 180.0)).effect(840.0, 0.0, 0.0, 120.0) is none
}

test "even the most extreme wake slows the air by a real fraction" {
  marker =
    Marker.new(each(1.0, 1000.0), each(1e-300, 1.0, 2.0), 0.0, each(0.0, 1.0), thrust_kept: 1.0)
  effect = marker.effect(each(1.0, 1e6), 0.0, 0.0, each(1.0, 1000.0)) else panic("it's in the wake")
  expect 0.0 <= effect.deficit < 0.7 and 0.0 <= effect.turbulence < 0.7
}
