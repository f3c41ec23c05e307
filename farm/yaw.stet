// Turns a nacelle at a limited speed. Angles are whole thousandths of a degree, so that a turn ends
// exactly on its target, however long it took.

const half_turn = 180_000
const full_turn = 360_000

// A compass direction, clockwise from north.
pub type Bearing = Int where 0 <= it < full_turn

// Whether `angle` is the nearest whole number of thousandths to `degrees`.
pub spec fn is_nearest(angle: Int, degrees: F64) -> Bool {
  angle.abs() <= full_turn and (F64(angle) - degrees * 1000.0).abs() <= 0.500_001
}

pub fn millidegrees(degrees: F64) -> Int {
  proved require -360.0 <= degrees <= 360.0

  claim is_nearest(result, degrees)

  (degrees * 1000.0).round().to_int() else panic("the angle was validated")
}

// Whether `angle` is the most whole thousandths that aren't more than `degrees`.
pub spec fn is_most_within(angle: Int, degrees: F64) -> Bool {
  angle.abs() <= full_turn and F64(angle) / 1000.0 <= degrees < F64(angle + 1) / 1000.0
}

// Rounds a limit down. A plain floor would take 1.001 to 1000, as its product is just under 1001.
pub fn millidegrees_within(limit: F64) -> Int {
  proved require 0.0 <= limit <= 360.0

  claim is_most_within(result, limit)

  nearest = millidegrees(limit)
  if degrees(nearest) <= limit { nearest } else { nearest - 1 }
}

pub fn degrees(angle: Int) -> F64 { F64(angle) / 1000.0 }

pub fn bearing(angle: Int) -> Bearing { angle.floor_mod(full_turn) }

// Returns the shorter turn from one bearing to another. Clockwise is positive, and wins a tie.
pub fn turn_between(from: Bearing, to: Bearing) -> Int {
  clockwise = bearing(to - from)
  if clockwise <= half_turn { clockwise } else { clockwise - full_turn }
}

// The angle between two bearings, the short way around.
pub spec fn separation(a: Int, b: Int) -> Int { min((a - b).abs(), 360_000 - (a - b).abs()) }

// Returns the heading after turning toward `target` by no more than `limit`.
pub fn turned(heading: Bearing, target: Bearing, limit: Size) -> Bearing {
  // It never turns too fast.
  claim separation(heading, result) <= limit

  // It turns the short way at full speed, and stops on the target.
  claim separation(result, target) == max(separation(heading, target) - limit, 0)

  bearing(heading + turn_between(heading, target).clamp(-limit, limit))
}
