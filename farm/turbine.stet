// One turbine, and how it responds to the wind at its rotor.

part proofs/turbine_rules

import ./account { Account }
import ./inflow { Hit }
import ./layout { Site }
import ./losses { NonWakeLosses }
import ./marker { Marker }
import ./model { Model, Watts, max_watts }
import ./output { Output }
import ./problem { max_turbines }
import ./reading { Reading }
import ./settings { StepSeconds }
import ./storm { StormWatch }
import ./wind { Wind }
import ./yaw { Bearing }

// No curve goes above this, so it holds nothing back.
const no_limit = max_watts

pub type Turbine {
  model: Model,
  yaw_limit: Size,  // The most that it can turn in one step, in thousandths of a degree.
  heading: Bearing,
  offset: Int = 0,  // The misalignment that it's been told to hold, in thousandths of a degree.
  power_limit: Watts = no_limit,
  is_stopped_for_service: Bool = false,
  watch: StormWatch,
  pub readonly reading: Reading,
  pub readonly account: Account,
}
  claim @model.is_valid() and @offset.abs() <= 360_000
  // What it reports is its real state, and its limits are its model's.
  claim identical(@reading.heading, F64(@heading) / 1000.0)
  claim @reading.is_stopped == @watch.is_stopped
  claim @reading.adds_up()
  claim identical(@watch.limits, @model.storm)
  claim @yaw_limit % @watch.step_seconds == 0
    and yaw.is_most_within(@yaw_limit / @watch.step_seconds, @model.yaw_rate)
  // Only a step turns it, or counts toward a calm.
  claim every method except [step] { @heading == old @heading and identical(@watch, old @watch) }
  // It keeps its model for good, and each command until the next of its kind.
  claim every method { identical(@model, old @model) }
  claim every method except [steer] { @offset == old @offset }
  claim every method except [limit_power, lift_limit] { @power_limit == old @power_limit }
  claim every method except [set_service_stop] {
    @is_stopped_for_service == old @is_stopped_for_service
  }

pub fn Turbine.new(
  take model: Model,
  site: Site,
  turbines: Size,
  step_seconds: StepSeconds,
) -> Turbine {
  proved require model.is_valid(), -360.0 <= site.heading <= 360.0

  claim result.starts_as(model, site)

  heading = yaw.bearing(yaw.millidegrees(site.heading))
  yaw_limit = yaw.millidegrees_within(model.yaw_rate) * step_seconds
  watch = StormWatch.new(model.storm, step_seconds)
  Turbine {
    model,
    yaw_limit,
    heading,
    watch,
    reading: Reading { heading: yaw.degrees(heading) },
    account: Account.new(turbines),
  }
}

pub fn Turbine.steer(edit self, offset: F64) {
  proved require -90.0 <= offset <= 90.0

  claim @was_only_steered(old self, offset)

  @offset = yaw.millidegrees(offset)
}

pub fn Turbine.limit_power(edit self, limit: F64) {
  proved require 0.0 <= limit <= 1e9

  claim @was_only_limited(old self, limit)

  @power_limit = limit.to_int(0, max_watts) else panic("the limit was validated")
}

pub fn Turbine.lift_limit(edit self) { @power_limit = no_limit }

pub fn Turbine.set_service_stop(edit self, is_stopped_for_service: Bool) {
  @is_stopped_for_service = is_stopped_for_service
}

pub fn Turbine.reset_account(edit self) { @account = Account.new(@account.wake_loss_to.size) }

// Turns toward the commanded heading, and then runs for one step in the wakes that reach it. If
// it's stopped for service, it only watches for storms. Returns the marker that it releases.
pub fn Turbine.step(edit self, free: Wind, hits: [Hit]) -> Marker {
  proved require @can_step(free, hits)

  claim @kept_its_yaw_rate(old self)
  claim @followed_its_command(old self, free)
  claim @kept_its_crew_safe(old self)
  claim @kept_the_storm_rules(old self)
  claim @felt(free, hits)
  claim @kept_to_its_curve(free)
  claim @kept_to_its_limit(old self)
  claim @named_its_losses(free)
  claim @booked_its_reading(old self, hits)
  claim @account.grew_by_at_most(old @account, @step_seconds())
  claim identical(result, @marker())

  upwind = yaw.bearing(yaw.millidegrees(free.direction))
  @heading = @next_heading(upwind)
  misalignment = yaw.degrees(yaw.turn_between(upwind, @heading))

  wind = inflow.waked(free, hits)
  @watch.observe(wind.speed)

  possible = @model.power(free.speed)
  output = if @is_stopped_for_service {
    Output.in_service_stop(possible)
  } else if @watch.is_stopped {
    Output.in_storm_stop(possible)
  } else {
    waked_speed = if hits.is_empty() { none } else { wind.speed }
    Output.running(possible, @model, @power_limit, misalignment, free.speed, waked_speed)
  }

  @reading = Reading {
    wind_speed: wind.speed,
    turbulence: wind.turbulence,
    heading: yaw.degrees(@heading),
    misalignment,
    is_stopped: @watch.is_stopped,
    power: output.power,
    wake_loss: output.wake_loss,
    possible: output.possible,
    service_loss: output.non_wake_losses.service,
    storm_loss: output.non_wake_losses.storm,
    limit_loss: output.non_wake_losses.limit,
    misalignment_loss: output.non_wake_losses.misalignment,
    is_stopped_for_service: @is_stopped_for_service,
  }

  @account.record(output.power, output.wake_loss, hits, @watch.step_seconds, output.non_wake_losses)
  proof account.books_the_total(@account, old @account, output.non_wake_losses, @watch.step_seconds)
  Marker.new(
    @model.rotor_diameter, output.thrust, misalignment, wind.turbulence, output.thrust_kept,
  )
}

// Returns where it faces after a step in a wind from `upwind`.
fn Turbine.next_heading(self, upwind: Bearing) -> Bearing {
  if @is_stopped_for_service { return @heading }
  yaw.turned(@heading, yaw.bearing(upwind + @offset), @yaw_limit)
}
