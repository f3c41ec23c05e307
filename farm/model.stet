// A kind of turbine, as its maker describes it.

import ./problem { BadField, Field, Problem }
import ./storm { StormLimits }

pub const max_watts = 1_000_000_000

pub type Watts = Int where 0 <= it <= max_watts

// What a turbine does when it faces a steady wind.
pub data CurvePoint {
  speed: F64,   // In m/s.
  power: F64,   // In watts.
  thrust: F64,  // The thrust coefficient.
}

// A kind of turbine. Any number of sites can share one.
pub data Model {
  rotor_diameter: F64,  // In meters.
  hub_height: F64,      // In meters.
  yaw_rate: F64,        // The fastest that it turns, in degrees a second, rounded down to 0.001.
  // Below rated power, a misaligned rotor's power falls about as the cosine to this power. Measured
  // values are near 2.
  yaw_exponent: F64,
  storm: StormLimits,
  // The points are joined by straight lines. Below the first, the turbine is idle, and above the
  // last, it keeps that point's power and thrust. So give the curve up to the stop speed.
  curve: List<CurvePoint>,
}

pub spec fn Model.is_valid(self) -> Bool {
  @is_in_range()
    and @storm.restart_speed <= @storm.stop_speed
    and @curve.size >= 2
    and every at in 1..@curve.size { @curve[at - 1].speed < @curve[at].speed }
}

spec fn Model.is_in_range(self) -> Bool {
  1.0 <= @rotor_diameter <= 1000.0
    and 1.0 <= @hub_height <= 1000.0
    and 0.001 <= @yaw_rate <= 180.0
    and 0.0 <= @yaw_exponent <= 10.0
    and 0.0 <= @storm.stop_speed <= 150.0
    and 0.0 <= @storm.restart_speed <= 150.0
    and 0 <= @storm.calm_seconds <= 1_000_000_000
    and every point in @curve {
      0.0 <= point.speed <= 150.0 and 0.0 <= point.power <= 1e9 and 0.0 <= point.thrust <= 2.0
    }
}

// Fails if the model can't be simulated. `index` is its position in the caller's list.
pub fn Model.validate(self, index: Size) fails Problem {
  claim succeeds == @is_valid()

  if @bad_field() is some(field) { fail :bad_model(BadField { index, field }) }
  if @storm.restart_speed > @storm.stop_speed { fail :restart_above_stop(index) }
  if @curve.size < 2 { fail :bad_curve(index) }
  for at in 1..@curve.size {
    if @curve[at - 1].speed >= @curve[at].speed { fail :bad_curve(index) }
  }
}

fn Model.bad_field(self) -> Field? {
  claim (result is none) == @is_in_range()

  if not Field.rotor_diameter.allows(@rotor_diameter) { return :rotor_diameter }
  if not Field.hub_height.allows(@hub_height) { return :hub_height }
  if not Field.yaw_rate.allows(@yaw_rate) { return :yaw_rate }
  if not Field.yaw_exponent.allows(@yaw_exponent) { return :yaw_exponent }
  if not Field.stop_speed.allows(@storm.stop_speed) { return :stop_speed }
  if not Field.restart_speed.allows(@storm.restart_speed) { return :restart_speed }
  if not Field.calm_seconds.allows(F64(@storm.calm_seconds)) { return :calm_seconds }
  for point in @curve {
    if not Field.curve_speed.allows(point.speed) { return :curve_speed }
    if not Field.curve_power.allows(point.power) { return :curve_power }
    if not Field.curve_thrust.allows(point.thrust) { return :curve_thrust }
  }

  none
}

// Returns the power in a steady wind, to the nearest watt.
pub fn Model.power(self, speed: F64) -> Watts {
  proved require @is_valid()

  nearest_watts(@point_at(speed).power)
}

fn nearest_watts(power: F64) -> Watts {
  proved require -0.1 <= power <= 1e9 + 0.1

  claim never panics

  prove 0.0 <= power.round() <= 1e9
  power.round().to_int(0, max_watts) else panic("the curve was validated")
}

// Returns the thrust coefficient in a steady wind.
pub fn Model.thrust(self, speed: F64) -> F64 { @point_at(speed).thrust }

// Returns the power of a rotor that's misaligned by this many degrees. Where the curve falls, less
// wind would mean more power, but turning aside doesn't lift the maker's limit for this wind.
pub fn Model.misaligned_power(self, speed: F64, misalignment: F64) -> Watts {
  proved require @is_valid()

  usable = @usable_wind(misalignment)
  if usable == 0.0 { 0 } else { min(@power(speed * usable), @power(speed)) }
}

// Returns the fraction of the wind's speed that a rotor can use when it's misaligned by this many
// degrees. It's the speed that's scaled and not the power, so that turning aside costs nothing in a
// wind that's strong enough for rated power anyway.
fn Model.usable_wind(self, misalignment: F64) -> F64 {
  if misalignment.abs() >= 90.0 { return 0.0 }
  misalignment.to_radians().cos().pow(@yaw_exponent / 3.0)
}

fn Model.point_at(self, speed: F64) -> CurvePoint {
  claim if @is_valid() { -0.1 <= result.power <= 1e9 + 0.1 }

  passed = @curve.partition_point(point => point.speed <= speed)
  if passed == 0 { return CurvePoint { speed, power: 0.0, thrust: 0.0 } }
  below = @curve[passed - 1]
  above = @curve.get(passed) else return below
  fraction = (speed - below.speed) / (above.speed - below.speed)
  prove if @is_valid() { 0.0 <= fraction <= 1.0 } by {
    is_a_fraction(below.speed, speed, above.speed)
  }

  prove if @is_valid() { 0.0 <= below.power <= 1e9 and 0.0 <= above.power <= 1e9 }
  CurvePoint {
    speed,
    power: below.power + fraction * (above.power - below.power),
    thrust: below.thrust + fraction * (above.thrust - below.thrust),
  }
}

proof fn is_a_fraction(low: F64, speed: F64, high: F64) {
  require 0.0 <= low <= speed < high <= 150.0

  claim 0.0 <= (speed - low) / (high - low) <= 1.0

  prove 0.0 <= speed - low <= high - low
  prove high - low > 0.0
}
