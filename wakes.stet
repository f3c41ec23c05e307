// Simulates the wakes in a wind farm, step by step, for a control program written in C.

// A failed guard would abort the control program, so every index, sum and contract is proved.
must only panic explicitly

part groups

// The files in proofs/ and farm/proofs/ are only for claims, and never run.
part proofs/delay_rule, proofs/group_rules

import ./farm/account { Account }
import ./farm/inflow { Hit }
import ./farm/layout { Layout, Site, are_valid, have_room }
import ./farm/marker { Marker }
import ./farm/model { Model }
import ./farm/problem { Field, Problem }
import ./farm/reading { Reading }
import ./farm/settings { Settings, StepSeconds }
import ./farm/statement { Statement, Totals }
import ./farm/trail { Trail }
import ./farm/turbine { Turbine }
import ./farm/wind { Wind }

// A wind farm at one moment. C gets a handle, which it frees with wakes_drop_Farm.
pub type Farm {
  layout: Layout,
  turbines: List<Turbine>,
  trail: Trail,
  step_seconds: StepSeconds,
  accounted_seconds: Size = 0,  // Since the accounts were last reset.
}
  claim every turbine in @turbines { turbine.step_seconds() == @step_seconds }
  claim every turbine in @turbines { turbine.account.wake_loss_to.size == @turbines.size }
  claim @accounted_seconds <= account.max_seconds
  claim every turbine in @turbines { turbine.account.spans_at_most(@accounted_seconds) }
  claim @turbines.size == @layout.sites.size and @trail.fits(@layout)

// Makes a farm with a turbine at each site, and no wakes in the air yet. It keeps its own copy of
// what it's given.
export fn Farm.new(models: [Model], sites: [Site], settings: Settings) -> Farm fails Problem {
  claim never panics
  claim succeeds == (settings.is_valid() and are_valid(models, sites) and have_room(models, sites))
  claim if succeeds {
    result.layout.is_from(models, sites) and result.trail.starts_as(settings)
  }

  claim if succeeds {
    result.turbines.size == sites.size
      and every at, site in sites { result.turbines[at].starts_as(models[site.model], site) }
  }

  claim if succeeds {
    result.step_seconds == settings.step_seconds and result.accounted_seconds == 0
  }

  settings.validate()
  layout = Layout.new(models, sites)
  Farm {
    layout,
    turbines: sites.map(
      site => Turbine.new(models[site.model], site, sites.size, settings.step_seconds)
    ),
    trail: Trail.new(settings),
    step_seconds: settings.step_seconds,
  }
}

// Makes a separate copy of the farm, with its wakes and its accounts, on which to try a command.
// The two share nothing, so they can run on different threads.
export fn Farm.fork(self) -> Farm {
  claim never panics
  claim identical(result, self)

  copy self
}

// Whether a command to this turbine changed nothing else: no other turbine, and no wake in the air.
spec fn Farm.differs_only_at(self, before: Farm, turbine: Int) -> Bool {
  identical(self, Farm { ..before, turbines: @turbines })
    and @turbines.size == before.turbines.size
    and every at, other in before.turbines { at == turbine or identical(@turbines[at], other) }
}

// Tells a turbine to face `offset` degrees clockwise from the wind, until it's told otherwise. It
// turns there at its yaw rate during later steps, and follows the wind as that changes.
export fn Farm.steer(edit self, turbine: Int, offset: F64) fails Problem {
  claim never panics
  claim succeeds == (0 <= turbine < @turbines.size and -90.0 <= offset <= 90.0)
  claim if fails { identical(self, old self) }
  claim @differs_only_at(old self, turbine)
  claim if succeeds {
    @turbines[turbine].was_only_steered((old @turbines)[turbine], offset)
  }

  edit steered = @turbines.get(turbine) else fail :unknown_turbine(turbine)
  if not Field.offset.allows(offset) { fail :bad_argument(:offset) }
  steered.steer(offset)
}

// Holds a turbine to `power_limit` watts from the next step on, in place of any earlier limit. It's
// from 0 to 1,000,000,000, and is rounded down. A turbine that's held back usually leaves a weaker
// wake, and none at a limit of 0. But with a thrust near the cap of 0.9, a slight limit can deepen
// the wake, and so cost the turbine behind.
export fn Farm.limit_power(edit self, turbine: Int, power_limit: F64) fails Problem {
  claim never panics
  claim succeeds == (0 <= turbine < @turbines.size and 0.0 <= power_limit <= 1e9)
  claim if fails { identical(self, old self) }
  claim @differs_only_at(old self, turbine)
  claim if succeeds {
    @turbines[turbine].was_only_limited((old @turbines)[turbine], power_limit)
  }

  edit limited = @turbines.get(turbine) else fail :unknown_turbine(turbine)
  if not Field.power_limit.allows(power_limit) { fail :bad_argument(:power_limit) }
  limited.limit_power(power_limit)
}

// Lifts a turbine's power limit from the next step on, if it has one.
export fn Farm.lift_limit(edit self, turbine: Int) fails Problem {
  claim never panics
  claim succeeds == (0 <= turbine < @turbines.size)
  claim @differs_only_at(old self, turbine)
  claim if succeeds {
    @turbines[turbine].was_only_unlimited((old @turbines)[turbine])
  }

  edit limited = @turbines.get(turbine) else fail :unknown_turbine(turbine)
  limited.lift_limit()
}

// Stops a turbine for service from the next step on. Until it's released, it makes no power and no
// wake, and doesn't turn. It still accepts offsets and limits, and watches for storms and calms.
export fn Farm.stop_for_service(edit self, turbine: Int) fails Problem {
  claim never panics
  claim succeeds == (0 <= turbine < @turbines.size)
  claim @differs_only_at(old self, turbine)
  claim if succeeds {
    @turbines[turbine].only_had_service_set((old @turbines)[turbine], true)
  }

  edit serviced = @turbines.get(turbine) else fail :unknown_turbine(turbine)
  serviced.set_service_stop(true)
}

// Ends a turbine's service stop from the next step on, if it has one. It turns from where it stood,
// at its yaw rate, and runs unless a storm still holds it.
export fn Farm.release_from_service(edit self, turbine: Int) fails Problem {
  claim never panics
  claim succeeds == (0 <= turbine < @turbines.size)
  claim @differs_only_at(old self, turbine)
  claim if succeeds {
    @turbines[turbine].only_had_service_set((old @turbines)[turbine], false)
  }

  edit serviced = @turbines.get(turbine) else fail :unknown_turbine(turbine)
  serviced.set_service_stop(false)
}

// Runs the farm for one step, during which the free wind is `wind`.
export fn Farm.step(edit self, wind: Wind) fails Problem {
  // Hit.of checks that a deficit is a fraction, which rests on exp, sin, cos and hypot. The prover
  // can't follow those, so tests/extremes.tests tries it.
  claim never panics except [Hit.of]

  claim succeeds
    == (wind.is_valid() and old (@accounted_seconds + @step_seconds) <= account.max_seconds)
  claim if fails { identical(self, old self) }
  claim if succeeds {
    @accounted_seconds == old (@accounted_seconds + @step_seconds)
  }

  claim @turbines.size == old @turbines.size and @step_seconds == old @step_seconds
  claim if succeeds {
    every at, turbine in @turbines {
      spec before = (old @turbines)[at]
      spec wakes = (old @trail).wakes_at(at, @layout)
      turbine.felt(wind, wakes)
        and turbine.kept_its_yaw_rate(before)
        and turbine.followed_its_command(before, wind)
        and turbine.kept_its_crew_safe(before)
        and turbine.kept_the_storm_rules(before)
        and turbine.kept_to_its_curve(wind)
        and turbine.kept_to_its_limit(before)
        and turbine.named_its_losses(wind)
        and turbine.booked_its_reading(before, wakes)
    }
  }

  // A turbine's next state depends only on itself, the wind and the wakes that have reached it.
  claim if succeeds {
    every at, before in old @turbines {
      identical(@turbines[at], before.stepped(wind, (old @trail).wakes_at(at, @layout)))
    }
  }

  // Each turbine releases one marker, and all that's in the air just drifts.
  claim identical(@layout, old @layout)
  claim if succeeds { @trail.has_drifted(old @trail, wind) }
  claim if succeeds {
    every at, turbine in @turbines { identical(@trail.newest_marker(at), turbine.marker()) }
  }

  wind.validate()
  if @accounted_seconds + @step_seconds > account.max_seconds { fail :accounts_full }
  @accounted_seconds += @step_seconds

  hits = @trail.hits(@layout)
  var markers = List<Marker>()
  markers.reserve(@turbines.size)  // The trail keeps thousands of these lists, so leave no slack.
  for index, edit turbine in @turbines { markers.push(turbine.step(wind, hits[index])) }
  @trail.advance(markers, wind)
}

// Returns what each turbine did during the latest step, in the order of the sites. The caller frees
// the list.
export fn Farm.readings(self) -> List<Reading> {
  claim never panics
  claim result.size == @turbines.size
  claim every at, turbine in @turbines { identical(result[at], turbine.reading) }
  claim every reading in result { reading.adds_up() }

  @turbines.map(turbine => turbine.reading)
}

// Returns a turbine's energy so far and where the rest went, with its wake loss attributed to the
// turbines that caused it. The caller frees it.
export fn Farm.statement(self, turbine: Int) -> Statement fails Problem {
  claim never panics
  claim succeeds == (0 <= turbine < @turbines.size)
  claim if succeeds {
    result.shares.sum(share => share.watt_hours) == result.wake_loss and result.adds_up()
  }

  claim if succeeds {
    spec books = [@turbines[turbine].account]
    result.is_rounded_from(books) and result.lists_the_charges_of(books, @turbines.size)
  }

  Totals.of((@turbines.get(turbine) else fail :unknown_turbine(turbine)).account).statement()
}

// Returns one statement for these turbines together, rounded once from their exact totals. Its
// shares are what each turbine cost the group, whether it's in the group or not. The list's order
// doesn't matter, a turbine that's named twice counts once, and an empty list gives all zeros. A
// refusal names the first unknown turbine in the list. The caller frees the statement.
export fn Farm.group_statement(self, group: [Int]) -> Statement fails Problem {
  claim never panics
  claim if group.first_where(turbine => not (0 <= turbine < @turbines.size)) is some(unknown) {
    fails :unknown_turbine(named) and named == unknown
  } else {
    succeeds
  }

  claim if succeeds {
    result.shares.sum(share => share.watt_hours) == result.wake_loss and result.adds_up()
  }

  claim if succeeds {
    spec books = @accounts_of(group, @turbines.size)
    result.is_rounded_from(books) and result.lists_the_charges_of(books, @turbines.size)
  }

  @totals_of(group).statement()
}

// Starts every turbine's statement again from zero. The wakes in the air stay as they are.
export fn Farm.reset_accounts(edit self) {
  claim never panics
  claim identical(self, Farm { ..old self, turbines: @turbines, accounted_seconds: 0 })
  claim @turbines.size == old @turbines.size
  claim every at, before in old @turbines { @turbines[at].was_only_reset(before) }

  @accounted_seconds = 0
  for edit turbine in @turbines { turbine.reset_account() }
}
