// The rules in NOTES.md, tried from outside on random farms.

import random
import ./scenario { Input, Order, Scenario, apply, give }
import /farm/reading { Reading }

fn Scenario.distance(self, a: Int, b: Int) -> F64 {
  (@sites[a].east - @sites[b].east).hypot(@sites[a].north - @sites[b].north)
}

test "a command changes nothing elsewhere until the air has had time to get there" (seed: Int) {
  scenario = Scenario(seed)
  commanded = seed.floor_mod(scenario.sites.size)
  var farm = scenario.farm()
  for input in scenario.inputs[..50] { apply(edit farm, input) }

  var trial = farm.fork(), drifted = 0.0
  give(edit trial, commanded, each(Order.steer(70.0), :limit(200e3), :lift, :stop, :release))
  expect trial.readings() == farm.readings()
  expect trial.statement(commanded) == farm.statement(commanded)
  for input in scenario.inputs[50..] {
    apply(edit farm, input)
    apply(edit trial, input)
    for other in 0..scenario.sites.size {
      if drifted >= scenario.distance(commanded, other) { continue }
      expect trial.readings()[other] == farm.readings()[other]
      expect trial.statement(other) == farm.statement(other)
    }

    drifted += scenario.drift(input)
  }
}

test "statements agree with the readings, and blame only turbines within reach" (seed: Int) {
  scenario = Scenario(seed)
  count = scenario.sites.size
  var farm = scenario.farm(), drifted = 0.0
  var produced = List.filled(count, 0), lost = List.filled(count, 0)
  for input in scenario.inputs {
    apply(edit farm, input)
    for turbine, reading in farm.readings() {
      produced[turbine] += reading.power * scenario.settings.step_seconds
      lost[turbine] += reading.wake_loss * scenario.settings.step_seconds

      statement = farm.statement(turbine)
      expect (statement.produced * 3600 - produced[turbine]).abs() <= 1800
      expect (statement.wake_loss * 3600 - lost[turbine]).abs() <= 1800
      expect statement.shares.sum(share => share.watt_hours) == statement.wake_loss
      expect statement.shares.all(
        share => 0.0 < scenario.distance(share.source, turbine) <= drifted
      )
    }

    drifted += scenario.drift(input)
  }
}

test "readings and statements account for all that was possible, and agree on how" (seed: Int) {
  scenario = Scenario(seed)
  count = scenario.sites.size
  seconds = scenario.settings.step_seconds
  var farm = scenario.farm(), possible = List.filled(count, 0), joules = List.filled(count, [0; 4])
  for input in scenario.inputs {
    apply(edit farm, input)
    for turbine, reading in farm.readings() {
      watts = [
        reading.service_loss,
        reading.storm_loss,
        reading.limit_loss,
        reading.misalignment_loss,
      ]
      expect reading.power + reading.wake_loss + watts.sum() == reading.possible

      total = farm.statement(turbine)
      watt_hours = [total.service_loss, total.storm_loss, total.limit_loss, total.misalignment_loss]
      expect total.produced + total.wake_loss + watt_hours.sum() == total.possible

      possible[turbine] += reading.possible * seconds
      expect (total.possible * 3600 - possible[turbine]).abs() <= 3600
      for cause, loss in watts {
        joules[turbine][cause] += loss * seconds
        expect loss >= 0 and (watt_hours[cause] * 3600 - joules[turbine][cause]).abs() < 3600
      }
    }
  }
}

test "every group's statement is what its turbines' readings add up to, rounded once" (seed: Int) {
  scenario = Scenario(seed)
  var farm = scenario.farm(), readings = List<List<Reading>>()
  for input in scenario.inputs {
    apply(edit farm, input)
    readings.push(farm.readings())
  }

  seconds = scenario.settings.step_seconds
  for group in scenario.groups() {
    theirs = readings.flat_map(step => group.map(turbine => step[turbine]))
    total = farm.group_statement(group)
    for (watt_hours, watts, most_off) in [
      (total.produced, theirs.sum(reading => reading.power), 1800),
      (total.wake_loss, theirs.sum(reading => reading.wake_loss), 1800),
      (total.possible, theirs.sum(reading => reading.possible), 3600),
      (total.service_loss, theirs.sum(reading => reading.service_loss), 3599),
      (total.storm_loss, theirs.sum(reading => reading.storm_loss), 3599),
      (total.limit_loss, theirs.sum(reading => reading.limit_loss), 3599),
      (total.misalignment_loss, theirs.sum(reading => reading.misalignment_loss), 3599),
    ] {
      expect (watt_hours * 3600 - watts * seconds).abs() <= most_off
    }

    non_wake_losses =
      total.service_loss + total.storm_loss + total.limit_loss + total.misalignment_loss
    expect total.produced + total.wake_loss + non_wake_losses == total.possible
    expect total.shares.sum(share => share.watt_hours) == total.wake_loss
    expect total.shares.all(share => share.watt_hours != 0)
    expect total.shares.map(share => share.source).is_sorted()
  }
}

test "a group of one is that turbine, and a list's order and repeats don't matter" (seed: Int) {
  scenario = Scenario(seed)
  var farm = scenario.farm(), rng = random.new(seed)
  for input in scenario.inputs { apply(edit farm, input) }

  for group in scenario.groups() {
    if group is [turbine] {
      expect farm.group_statement(group) == farm.statement(turbine)
    }

    var jumbled = group.flat_map(turbine => List.filled(1 + rng.below(3), turbine))
    rng.shuffle(edit jumbled)
    expect farm.group_statement(jumbled) == farm.group_statement(group)
  }
}

test "no turbine turns too fast, runs in a storm, or restarts early" (seed: Int) {
  scenario = Scenario(seed)
  seconds = scenario.settings.step_seconds
  var farm = scenario.farm(), last_rough_end = List.filled(scenario.sites.size, 0)
  for step, input in scenario.inputs {
    before = farm.readings()
    apply(edit farm, input)
    for turbine, reading in farm.readings() {
      model = scenario.models[scenario.sites[turbine].model]
      turn = (reading.heading - before[turbine].heading).abs()
      expect min(turn, 360.0 - turn) <= model.yaw_rate * F64(seconds) + 1e-9

      if reading.wind_speed > model.storm.restart_speed {
        last_rough_end[turbine] = (step + 1) * seconds
      }

      is_waiting = before[turbine].is_stopped
        and step * seconds - last_rough_end[turbine] < model.storm.calm_seconds
      expect reading.is_stopped == (reading.wind_speed > model.storm.stop_speed or is_waiting)
      expect not reading.is_stopped or reading.power == 0
    }
  }
}

test "no turbine makes power or turns between a service stop and its release" (seed: Int) {
  scenario = Scenario(seed)
  var farm = scenario.farm(), has_crew = List.filled(scenario.sites.size, false)
  for input in scenario.inputs {
    for command in input.commands {
      if command.order is :stop | :release { has_crew[command.turbine] = command.order is :stop }
    }

    before = farm.readings()
    apply(edit farm, input)
    for turbine, reading in farm.readings() {
      expect reading.is_stopped_for_service == has_crew[turbine]
      if has_crew[turbine] {
        expect reading.power == 0 and reading.heading == before[turbine].heading
      }
    }
  }
}
