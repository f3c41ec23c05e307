// The rules that a turbine keeps, for the claims in farm/turbine.stet and wakes.stet. None of this
// runs. Keep it apart from the code that it checks, however alike they look, or one slip would
// change both.

part of turbine

// ---- A new turbine, and what each command changes ----

// Whether it's this model, running with no commands, and facing as its site says.
pub spec fn Turbine.starts_as(self, model: Model, site: Site) -> Bool {
  identical(@model, model)
    and -360.0 <= site.heading <= 360.0
    and @heading == yaw.millidegrees(site.heading).floor_mod(360_000)
    and @offset == 0
    and @power_limit == max_watts
    and not @is_stopped_for_service
    and @reading.is_running()
    and @watch.winds.size == 0
    and @account.is_empty()
}

// Whether it has this command, and is otherwise as it was before.
pub spec fn Turbine.was_only_steered(self, before: Turbine, offset: F64) -> Bool {
  yaw.is_nearest(@offset, offset) and identical(self, Turbine { ..before, offset: @offset })
}

// Whether its limit is this one rounded down, and it's otherwise as it was before.
pub spec fn Turbine.was_only_limited(self, before: Turbine, limit: F64) -> Bool {
  F64(@power_limit) <= limit < F64(@power_limit + 1)
    and identical(self, Turbine { ..before, power_limit: @power_limit })
}

// Whether any power is within its limit, and it's otherwise as it was before.
pub spec fn Turbine.was_only_unlimited(self, before: Turbine) -> Bool {
  identical(self, Turbine { ..before, power_limit: max_watts })
}

// Whether it's stopped for service or released, as given, and is otherwise as it was before.
pub spec fn Turbine.only_had_service_set(
  self,
  before: Turbine,
  is_stopped_for_service: Bool,
) -> Bool {
  identical(self, Turbine { ..before, is_stopped_for_service })
}

// Whether its account is empty, and it's otherwise as it was before.
pub spec fn Turbine.was_only_reset(self, before: Turbine) -> Bool {
  @account.is_empty() and identical(self, Turbine { ..before, account: @account })
}

// ---- What a step needs, and what it depends on ----

pub spec fn Turbine.step_seconds(self) -> Int { @watch.step_seconds }

pub spec fn Turbine.can_step(self, free: Wind, hits: [Hit]) -> Bool {
  free.is_valid()
    and inflow.are_separate(hits, @account.wake_loss_to.size)
    and hits.size <= max_turbines
    and @account.spans_at_most(account.max_seconds - @step_seconds())
}

// Returns the turbine as a step would leave it, so that a claim can say what that depends on.
pub fn Turbine.stepped(self, free: Wind, hits: [Hit]) -> Turbine {
  proved require @can_step(free, hits)

  claim never panics
  claim terminates

  var next = copy self
  _ = next.step(free, hits)
  next
}

// ---- These compare a turbine with how it was one step before ----

pub spec fn Turbine.kept_its_yaw_rate(self, before: Turbine) -> Bool {
  identical(@model, before.model)
    and @yaw_limit == before.yaw_limit
    and yaw.separation(before.heading, @heading) <= @yaw_limit
}

// Whether it turned as far as it could toward the wind's direction plus its commanded offset,
// unless it's stopped for service, and reports how far that leaves it from the wind.
pub spec fn Turbine.followed_its_command(self, before: Turbine, free: Wind) -> Bool {
  require free.is_valid()

  upwind = yaw.millidegrees(free.direction)
  goal = (upwind + before.offset).floor_mod(360_000)
  misalignment = 180_000 - (180_000 + upwind - @heading).floor_mod(360_000)
  still_to_turn = max(yaw.separation(before.heading, goal) - @yaw_limit, 0)
  @offset == before.offset
    and (before.is_stopped_for_service or yaw.separation(@heading, goal) == still_to_turn)
    and identical(@reading.misalignment, F64(misalignment) / 1000.0)
}

// Whether its reading says if a crew was aboard, and if so, it neither turned nor made power.
pub spec fn Turbine.kept_its_crew_safe(self, before: Turbine) -> Bool {
  @is_stopped_for_service == before.is_stopped_for_service
    and @reading.is_stopped_for_service == before.is_stopped_for_service
    and (if before.is_stopped_for_service { @heading == before.heading and @reading.power == 0 })
}

pub spec fn Turbine.kept_the_storm_rules(self, before: Turbine) -> Bool {
  is_storm = @reading.wind_speed > @model.storm.stop_speed
  may_restart = @reading.wind_speed <= @model.storm.restart_speed
    and storm.ends_in_full_calm(before.watch.winds, @model.storm, @watch.step_seconds)
  identical(@watch.winds, before.watch.winds + [@reading.wind_speed])
    and @reading.is_stopped == (is_storm or (before.reading.is_stopped and not may_restart))
    and (if @reading.is_stopped { @reading.power == 0 })
}

// Whether its limit still stands, and it made the lesser of that and what it would without one.
pub spec fn Turbine.kept_to_its_limit(self, before: Turbine) -> Bool {
  unlimited = @model.misaligned_power(@reading.wind_speed, @reading.misalignment)
  @power_limit == before.power_limit
    and @reading.power <= @power_limit
    and (if @reading.is_running() { @reading.power == min(unlimited, @power_limit) })
}

pub spec fn Turbine.booked_its_reading(self, before: Turbine, hits: [Hit]) -> Bool {
  @account.produced == before.account.produced + @reading.power * @watch.step_seconds
    and @account.wake_loss == before.account.wake_loss + @reading.wake_loss * @watch.step_seconds
    and @account.possible() == before.account.possible() + @reading.possible * @watch.step_seconds
    and @account.booked_by_cause(before.account, @reading.non_wake_losses(), @watch.step_seconds)
    and @account.split_fairly(before.account, @reading.wake_loss, hits, @watch.step_seconds)
}

// ---- These look only at its latest step ----

// Whether its wind was slowed by these wakes, and by nothing else.
pub spec fn Turbine.felt(self, free: Wind, hits: [Hit]) -> Bool {
  identical(@reading.wind_speed, inflow.slowed(free, hits))
    and (if hits.size == 0 { @reading.wake_loss == 0 })
}

// Whether it made no more than its curve gives for its wind, and nothing if it faced away. With its
// wake loss added back, the same goes for the free wind.
pub spec fn Turbine.kept_to_its_curve(self, free: Wind) -> Bool {
  0 <= @reading.power <= @model.power(@reading.wind_speed)
    and 0 <= @reading.power + @reading.wake_loss <= @model.power(free.speed)
    and (if @reading.misalignment.abs() >= 90.0 { @reading.power == 0 and @reading.wake_loss == 0 })
}

// Whether what it would lose even in the free wind is put down to the right causes.
pub spec fn Turbine.named_its_losses(self, free: Wind) -> Bool {
  possible = @model.power(free.speed)
  turned = @model.misaligned_power(free.speed, @reading.misalignment)
  expected = if @reading.is_stopped_for_service {
    NonWakeLosses { service: possible }
  } else if @reading.is_stopped {
    NonWakeLosses { storm: possible }
  } else {
    allowed = min(possible, @power_limit)
    NonWakeLosses { limit: possible - allowed, misalignment: allowed - min(turned, @power_limit) }
  }

  @reading.possible == possible and @reading.non_wake_losses() == expected
}

// The marker that follows from its model, its limit and its latest reading.
pub spec fn Turbine.marker(self) -> Marker {
  thrust = if @reading.is_running() { @model.thrust(@reading.wind_speed) } else { 0.0 }
  unlimited = @model.misaligned_power(@reading.wind_speed, @reading.misalignment)
  kept = if not @reading.is_running() {
    1.0
  } else if @power_limit == 0 {
    0.0
  } else if @reading.power < unlimited {
    F64(@reading.power) / F64(unlimited)
  } else {
    1.0
  }

  Marker.new(@model.rotor_diameter, thrust, @reading.misalignment, @reading.turbulence, kept)
}
