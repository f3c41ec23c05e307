// Tests the built library through its C header. The helpers are in testing.h.
#include <math.h>
#include <pthread.h>
#include "testing.h"

// ---- Turning and power ----

static void a_turbine_follows_its_curve(void) {
  wakes_Farm farm = new_farm(in_steps_of(1, row(1)));
  run(&farm, westerly, 1);
  EXPECT(reading_of(&farm, 0).power == 1650000);
  wakes_drop_Farm(&farm);
}

static void long_steps_hide_the_cost_of_lagging_the_wind(void) {
  const wakes_Wind veered = {8, 288, 0.06};
  const struct { int step_seconds; int64_t loss; } cases[] = {{1, 738}, {10, 578}, {60, 0}};
  for (size_t i = 0; i < COUNT(cases); i++) {
    wakes_Farm farm = new_farm(in_steps_of(cases[i].step_seconds, row(1)));
    run_records(&farm, cases[i].step_seconds, &veered, 1);
    wakes_Statement total = {.produced = 275000 - cases[i].loss, .possible = 275000, .misalignment_loss = cases[i].loss};
    EXPECT(gives(wakes_Farm_statement(&farm, 0), total));
    wakes_drop_Farm(&farm);
  }
}

static void a_turn_between_opposite_offsets_goes_clockwise(void) {
  wakes_Farm farm = new_farm(row(1));
  must(wakes_Farm_steer(&farm, 0, 90));
  run(&farm, westerly, 30);
  must(wakes_Farm_steer(&farm, 0, -90));

  const struct { double heading, misalignment; } stages[] = {
    {30, 120}, {60, 150}, {90, 180}, {120, -150}, {150, -120}, {180, -90},
  };
  for (size_t i = 0; i < COUNT(stages); i++) {
    run(&farm, westerly, 10);
    wakes_Reading reading = reading_of(&farm, 0);
    EXPECT(reading.heading == stages[i].heading && reading.misalignment == stages[i].misalignment);
  }
  wakes_drop_Farm(&farm);
}

static void steering_keeps_a_wake_at_no_power_and_weakens_one_at_full_power(void) {
  const struct { double speed, offset; int64_t power, misalignment_loss; double wind_behind; } cases[] = {
    {3.1, 30, 0, 53500, 2.8428},
    {16, 30, 5000000, 0, 15.2664},
    {16, 0, 5000000, 0, 14.9634},
  };
  for (size_t i = 0; i < COUNT(cases); i++) {
    wakes_Farm farm = new_farm(row(2));
    must(wakes_Farm_steer(&farm, 0, cases[i].offset));
    run(&farm, (wakes_Wind){cases[i].speed, 270, 0.06}, 60);
    wakes_Reading first = reading_of(&farm, 0);
    EXPECT(first.power == cases[i].power && first.misalignment_loss == cases[i].misalignment_loss);
    EXPECT(is_to_four_decimals(reading_of(&farm, 1).wind_speed, cases[i].wind_behind));
    wakes_drop_Farm(&farm);
  }
}

// ---- When a wake is felt ----

static void a_wake_takes_time_to_arrive(void) {
  Plan plan = in_steps_of(1, row(2));
  plan.sites[1].east = 804;
  wakes_Farm farm = new_farm(plan);

  // It has 804 m to go at 6.8 m/s, which takes 118.2 s.
  for (int second = 0; second < 200; second++) {
    run(&farm, westerly, 1);
    EXPECT((reading_of(&farm, 1).wake_loss > 0) == (second >= 119));
  }
  wakes_drop_Farm(&farm);
}

static void no_accepted_step_blames_a_wake_that_zigzags_past(void) {
  const wakes_Wind winds[] = {{4, 270, 0.06}, {4, 180, 0.06}, {4, 270, 0.06}, {9, 180, 0.06}};
  for (int step_seconds = 1; step_seconds <= 600; step_seconds++) {
    if (600 % step_seconds != 0) continue;
    Plan plan = in_steps_of(step_seconds, row(2));
    plan.sites[1].east = 2600;
    plan.sites[1].north = 1300;
    wakes_FarmOrProblem made = try_new_farm(plan);
    if (made.kind == wakes_FarmOrProblem_failed) {
      EXPECT(step_seconds > 60);
      continue;
    }

    wakes_Farm farm = made.ok;
    run_records(&farm, step_seconds, winds, COUNT(winds));
    wakes_Statement second = checked(wakes_Farm_statement(&farm, 1));
    EXPECT(second.wake_loss == 0 && second.shares.size == 0);
    if (step_seconds == 10) EXPECT(second.produced == 370233);
    if (step_seconds == 60) EXPECT(second.produced == 388948);
    wakes_drop_Statement(&second);
    wakes_drop_Farm(&farm);
  }
}

static void a_wake_is_felt_up_to_a_step_after_the_wind_turns(void) {
  const wakes_Wind winds[] = {{4, 270, 0.06}, {11, 180, 0.06}};
  const struct { int step_seconds; int64_t loss; } cases[] = {{10, 11966}, {60, 14880}};
  for (size_t i = 0; i < COUNT(cases); i++) {
    wakes_Farm farm = new_farm(in_steps_of(cases[i].step_seconds, row(2)));
    run_records(&farm, cases[i].step_seconds, winds, COUNT(winds));
    wakes_Statement second = checked(wakes_Farm_statement(&farm, 1));
    EXPECT(second.wake_loss == cases[i].loss && second.shares.size == 1);
    EXPECT(second.shares.data[0].source == 0 && second.shares.data[0].watt_hours == cases[i].loss);
    wakes_drop_Statement(&second);
    wakes_drop_Farm(&farm);
  }
}

static void a_wake_that_blows_back_is_blamed_by_the_turbine_in_front(void) {
  Plan plan = row(2);
  plan.sites[1].heading = 90;
  wakes_Farm farm = new_farm(plan);
  must(wakes_Farm_stop_for_service(&farm, 1));
  run(&farm, westerly, 120);
  must(wakes_Farm_release_from_service(&farm, 1));
  reset_and_run(&farm, (wakes_Wind){8, 90, 0.06}, 12);

  wakes_Statement total = {.produced = 36176, .possible = 55000, .wake_loss = 18824, .shares = SHARES({0, 18824})};
  EXPECT(gives(wakes_Farm_statement(&farm, 1), total));
  wakes_drop_Farm(&farm);
}

static void a_wake_waits_out_a_dead_calm_without_fading(void) {
  wakes_Farm farm = new_farm(row(2));
  run(&farm, westerly, 60);
  must(wakes_Farm_stop_for_service(&farm, 0));
  run(&farm, (wakes_Wind){0, 270, 0.06}, 150);
  reset_and_run(&farm, westerly, 30);

  wakes_Statement total = {.produced = 105943, .possible = 137500, .wake_loss = 31557, .shares = SHARES({0, 31557})};
  EXPECT(gives(wakes_Farm_statement(&farm, 1), total));
  wakes_drop_Farm(&farm);
}

// ---- Statements ----

static void shares_add_up_to_the_wake_loss(void) {
  wakes_Farm farm = new_farm(in_steps_of(1, row(3)));
  run(&farm, westerly, 1000);

  wakes_Statement last = checked(wakes_Farm_statement(&farm, 2));
  EXPECT(last.shares.size == 2);
  const wakes_Share *shares = last.shares.data;
  EXPECT(shares[0].source == 0 && shares[1].source == 1 && last.wake_loss > 0);
  EXPECT(shares[0].watt_hours + shares[1].watt_hours == last.wake_loss);
  wakes_drop_Statement(&last);

  EXPECT_REFUSAL(wakes_Farm_statement(&farm, 3), "there's no turbine 3");
  wakes_drop_Farm(&farm);
}

static void losses_are_rounded_so_that_they_add_up(void) {
  const wakes_Wind light = {7, 270, 0.06};
  wakes_Farm farm = new_farm(row(1));
  must(wakes_Farm_stop_for_service(&farm, 0));
  run(&farm, light, 1);
  must(wakes_Farm_release_from_service(&farm, 0));
  must(wakes_Farm_limit_power(&farm, 0, 0));
  run(&farm, light, 1);
  must(wakes_Farm_lift_limit(&farm, 0));
  run(&farm, light, 1);
  run(&farm, (wakes_Wind){7, 90, 0.06}, 1);

  wakes_Statement total = checked(wakes_Farm_statement(&farm, 0));
  EXPECT(total.produced == 3056 && total.wake_loss == 0 && total.storm_loss == 0);
  const int64_t losses[] = {total.service_loss, total.limit_loss, total.misalignment_loss};
  for (size_t i = 0; i < COUNT(losses); i++) EXPECT(losses[i] == 3055 || losses[i] == 3056);
  EXPECT(total.possible == 12222 || total.possible == 12223);
  wakes_drop_Statement(&total);
  wakes_drop_Farm(&farm);
}

static void a_share_is_not_what_stopping_that_turbine_wins_back(void) {
  wakes_Farm running = new_farm(row(3)), stopped = new_farm(row(3));
  must(wakes_Farm_stop_for_service(&stopped, 0));
  run_settled_hour(&running);
  run_settled_hour(&stopped);

  wakes_Statement behind_two = {
    .produced = 927464, .possible = 1650000, .wake_loss = 722536, .shares = SHARES({0, 311177}, {1, 411359}),
  };
  wakes_Statement behind_one = {
    .produced = 776113, .possible = 1650000, .wake_loss = 873887, .shares = SHARES({1, 873887}),
  };
  EXPECT(gives(wakes_Farm_statement(&running, 2), behind_two));
  EXPECT(gives(wakes_Farm_statement(&stopped, 2), behind_one));
  wakes_drop_Farm(&running);
  wakes_drop_Farm(&stopped);
}

static void a_century_at_the_highest_power_fits_and_no_more_is_taken(void) {
  wakes_CurvePoint cliff[] = {{0, 0, 0.8}, {7.9, 0, 0.8}, {8, 1e9, 0.8}};
  Plan plan = row(2);
  plan.models[0].curve = (wakes_CurvePointList){.data = cliff, .size = COUNT(cliff)};
  plan.settings = (wakes_Settings){.step_seconds = 60, .wake_seconds = 120, .drift_ratio = 1};
  wakes_Farm farm = new_farm(plan);

  const int64_t minutes = 36525 * 24 * 60;
  run(&farm, westerly, minutes);
  wakes_NothingOrProblem result = wakes_Farm_step(&farm, &westerly);
  EXPECT(result.kind == wakes_NothingOrProblem_failed && result.failed.kind == wakes_Problem_accounts_full);

  // The wake takes two steps to arrive, and the loss is rounded to the nearest watt-hour.
  const int64_t lost = ((minutes - 2) * 1000000000 + 30) / 60;
  wakes_Statement behind = checked(wakes_Farm_statement(&farm, 1));
  EXPECT(behind.wake_loss == lost && behind.possible == minutes / 60 * 1000000000);
  wakes_drop_Statement(&behind);
  wakes_drop_Farm(&farm);
}

// ---- Limits and service stops ----

static void a_hold_is_felt_behind_once_its_wake_arrives(void) {
  const struct { bool is_service; double limit; int64_t first, second; } cases[] = {
    {.limit = 825000.9, .first = 825000, .second = 1128314},
    {.limit = 0, .first = 0, .second = 1650000},
    {.is_service = true, .first = 0, .second = 1650000},
  };
  for (size_t i = 0; i < COUNT(cases); i++) {
    wakes_Farm farm = new_farm(row(2));
    run(&farm, westerly, 30);
    EXPECT(reading_of(&farm, 1).power == 776113);

    must(cases[i].is_service ? wakes_Farm_stop_for_service(&farm, 0)
                             : wakes_Farm_limit_power(&farm, 0, cases[i].limit));
    EXPECT(reading_of(&farm, 0).power == 1650000 && !reading_of(&farm, 0).is_stopped_for_service);
    for (int step = 1; step <= 30; step++) {
      run(&farm, westerly, 1);
      wakes_Reading first = reading_of(&farm, 0), second = reading_of(&farm, 1);
      EXPECT(first.power == cases[i].first);
      EXPECT((cases[i].is_service ? first.service_loss : first.limit_loss) == 1650000 - first.power);
      EXPECT(second.power == (step < 14 ? 776113 : cases[i].second));
      EXPECT(second.wake_loss == 1650000 - second.power);
    }
    wakes_drop_Farm(&farm);
  }
}

static void wake_loss_is_measured_under_the_limit(void) {
  wakes_Farm farm = new_farm(row(2));
  run(&farm, westerly, 30);
  must(wakes_Farm_limit_power(&farm, 1, 1000000));
  reset_and_run(&farm, westerly, 360);
  wakes_Statement hour = {
    .produced = 776113, .possible = 1650000, .limit_loss = 650000, .wake_loss = 223887, .shares = SHARES({0, 223887}),
  };
  EXPECT(gives(wakes_Farm_statement(&farm, 1), hour));

  must(wakes_Farm_limit_power(&farm, 1, 500000));
  reset_and_run(&farm, westerly, 360);
  hour = (wakes_Statement){.produced = 500000, .possible = 1650000, .limit_loss = 1150000};
  EXPECT(gives(wakes_Farm_statement(&farm, 1), hour));
  wakes_drop_Farm(&farm);
}

static void misalignment_loss_is_measured_under_the_limit(void) {
  const struct { double limit; int64_t produced, limit_loss, misalignment_loss; } cases[] = {
    {INFINITY, 1481787, 0, 168213}, {1600000, 1481787, 50000, 118213}, {1000000, 1000000, 650000, 0},
  };
  for (size_t i = 0; i < COUNT(cases); i++) {
    wakes_Farm farm = new_farm(row(1));
    must(wakes_Farm_steer(&farm, 0, 20));
    if (isfinite(cases[i].limit)) must(wakes_Farm_limit_power(&farm, 0, cases[i].limit));
    run(&farm, westerly, 30);
    reset_and_run(&farm, westerly, 360);
    wakes_Statement hour = {
      .produced = cases[i].produced, .possible = 1650000,
      .limit_loss = cases[i].limit_loss, .misalignment_loss = cases[i].misalignment_loss,
    };
    EXPECT(gives(wakes_Farm_statement(&farm, 0), hour));
    wakes_drop_Farm(&farm);
  }
}

static void commands_during_service_apply_after_it(void) {
  const wakes_Wind veered = {8, 290, 0.06};
  wakes_Farm farm = new_farm(row(1));
  must(wakes_Farm_stop_for_service(&farm, 0));
  must(wakes_Farm_steer(&farm, 0, 10));
  must(wakes_Farm_limit_power(&farm, 0, 1000000));
  run(&farm, veered, 360);
  wakes_Reading reading = reading_of(&farm, 0);
  EXPECT(reading.heading == 270 && reading.is_stopped_for_service && !reading.is_stopped);
  wakes_Statement hour = checked(wakes_Farm_statement(&farm, 0));
  EXPECT(hour.service_loss == 1650000 && hour.possible == 1650000);
  wakes_drop_Statement(&hour);

  must(wakes_Farm_release_from_service(&farm, 0));
  for (int step = 1; step <= 10; step++) {
    run(&farm, veered, 1);
    reading = reading_of(&farm, 0);
    EXPECT(reading.heading == 270 + 3 * step && !reading.is_stopped_for_service);
    EXPECT(reading.power == 1000000 && reading.limit_loss == 650000 && reading.misalignment_loss == 0);
  }
  wakes_drop_Farm(&farm);
}

static void service_does_not_move_a_restart(void) {
  for (int begins_early = 0; begins_early <= 1; begins_early++) {
    wakes_Farm farm = new_farm(row(1));
    if (begins_early) must(wakes_Farm_stop_for_service(&farm, 0));
    run(&farm, (wakes_Wind){26, 270, 0.06}, 18);
    must(wakes_Farm_stop_for_service(&farm, 0));
    for (int step = 1; step <= 66; step++) {
      run(&farm, westerly, 1);
      EXPECT((reading_of(&farm, 0).power > 0) == (step >= 61));
      if (step == 18) must(wakes_Farm_release_from_service(&farm, 0));
    }

    wakes_Statement total = checked(wakes_Farm_statement(&farm, 0));
    EXPECT(total.possible == 552500 && total.produced == 27500);
    EXPECT(total.service_loss == (begins_early ? 332500 : 82500));
    EXPECT(total.storm_loss == (begins_early ? 192500 : 442500));
    wakes_drop_Statement(&total);
    wakes_drop_Farm(&farm);
  }
}

// ---- Forks ----

static void threads_can_try_commands_at_the_same_time(void) {
  wakes_Farm farm = new_farm(in_steps_of(1, row(3)));
  run(&farm, westerly, 300);
  int64_t unsteered = reading_of(&farm, 1).power;

  Trial trials[4];
  pthread_t threads[4];
  for (int i = 0; i < 4; i++) {
    trials[i] = (Trial){.original = &farm, .offset = 8 * i};
    EXPECT(pthread_create(&threads[i], NULL, run_trial, &trials[i]) == 0);
  }
  for (int i = 0; i < 4; i++) {
    EXPECT(pthread_join(threads[i], NULL) == 0);
    Trial alone = trials[i];
    run_trial(&alone);
    EXPECT(trials[i].power == alone.power);
    EXPECT(i == 0 ? alone.power == unsteered : alone.power > trials[i - 1].power);
  }

  run(&farm, westerly, 1);
  EXPECT(reading_of(&farm, 1).power == unsteered && reading_of(&farm, 0).heading == 270);
  wakes_drop_Farm(&farm);
}

static void a_release_in_a_fork_leaves_the_original_stopped(void) {
  wakes_Farm farm = new_farm(row(2)), fork;
  run(&farm, westerly, 30);
  must(wakes_Farm_stop_for_service(&farm, 0));
  wakes_Farm_fork(&farm, &fork);
  must(wakes_Farm_release_from_service(&fork, 0));
  run(&farm, westerly, 1);
  run(&fork, westerly, 1);
  EXPECT(reading_of(&fork, 0).power == 1650000 && reading_of(&farm, 0).power == 0);
  wakes_drop_Farm(&fork);
  wakes_drop_Farm(&farm);
}

// ---- Groups ----

static void a_group_has_the_totals_of_the_turbines_that_it_names(void) {
  wakes_Farm farm = new_farm(row(3));
  run_settled_hour(&farm);

  wakes_Statement total = {
    .produced = 3353577, .possible = 4950000, .wake_loss = 1596423, .shares = SHARES({0, 1185064}, {1, 411359}),
  };
  EXPECT(gives(wakes_Farm_group_statement(&farm, GROUP(0, 1, 2)), total));

  total.produced = 1703577;
  total.possible = 3300000;
  EXPECT(gives(wakes_Farm_group_statement(&farm, GROUP(2, 1, 2)), total));
  EXPECT(gives(wakes_Farm_group_statement(&farm, GROUP(1, 2)), total));

  total.produced = 2577464;
  total.wake_loss = 722536;
  total.shares.data[0].watt_hours = 311177;
  EXPECT(gives(wakes_Farm_group_statement(&farm, GROUP(0, 2)), total));

  total.produced = 927464;
  total.possible = 1650000;
  EXPECT(gives(wakes_Farm_group_statement(&farm, GROUP(2)), total));
  EXPECT(gives(wakes_Farm_statement(&farm, 2), total));
  wakes_drop_Farm(&farm);
}

static void a_group_shows_what_steering_and_limits_cost(void) {
  wakes_Farm farm = new_farm(row(3));
  must(wakes_Farm_steer(&farm, 0, 20));
  must(wakes_Farm_limit_power(&farm, 2, 1000000));
  run_settled_hour(&farm);

  wakes_Statement total = {
    .produced = 3453722, .possible = 4950000, .limit_loss = 650000, .misalignment_loss = 168213,
    .wake_loss = 678065, .shares = SHARES({0, 583671}, {1, 94394}),
  };
  EXPECT(gives(wakes_Farm_group_statement(&farm, GROUP(0, 1, 2)), total));
  wakes_drop_Farm(&farm);
}

static void a_group_shows_a_service_stop_until_a_reset(void) {
  wakes_Farm farm = new_farm(row(3));
  must(wakes_Farm_stop_for_service(&farm, 1));
  run_settled_hour(&farm);

  wakes_Statement total = {
    .produced = 2787168, .possible = 4950000, .service_loss = 1650000,
    .wake_loss = 512832, .shares = SHARES({0, 512832}),
  };
  EXPECT(gives(wakes_Farm_group_statement(&farm, GROUP(0, 1, 2)), total));
  wakes_Farm_reset_accounts(&farm);
  EXPECT(gives(wakes_Farm_group_statement(&farm, GROUP(0, 1, 2)), (wakes_Statement){0}));
  wakes_drop_Farm(&farm);
}

static void a_group_is_rounded_once(void) {
  wakes_Farm farm = new_farm(three_abreast());
  run(&farm, (wakes_Wind){7, 270, 0.06}, 1);
  wakes_Statement one = {.produced = 3056, .possible = 3056}, all = {.produced = 9167, .possible = 9167};
  for (int i = 0; i < 3; i++) EXPECT(gives(wakes_Farm_statement(&farm, i), one));
  EXPECT(gives(wakes_Farm_group_statement(&farm, GROUP(0, 1, 2)), all));
  wakes_drop_Farm(&farm);
}

static void a_group_in_a_storm_loses_all_that_was_possible(void) {
  wakes_Farm farm = new_farm(three_abreast());
  run(&farm, (wakes_Wind){26, 270, 0.06}, 360);
  wakes_Statement total = {.possible = 10000000, .storm_loss = 10000000};
  EXPECT(gives(wakes_Farm_group_statement(&farm, GROUP(0, 2)), total));
  wakes_drop_Farm(&farm);
}

static void a_group_may_be_empty_but_not_name_an_unknown_turbine(void) {
  wakes_Farm farm = new_farm(row(3));
  run_settled_hour(&farm);
  EXPECT(gives(wakes_Farm_group_statement(&farm, (wakes_IntSlice){NULL, 0}), (wakes_Statement){0}));
  EXPECT_REFUSAL(wakes_Farm_group_statement(&farm, GROUP(0, 3, -1)), "there's no turbine 3");
  EXPECT_REFUSAL(wakes_Farm_group_statement(&farm, GROUP(-1)), "there's no turbine -1");
  wakes_drop_Farm(&farm);
}

// ---- Rotors of different sizes ----

static void a_large_wake_slows_a_smaller_or_an_equal_rotor(void) {
  const struct { Plan plan; int64_t loss; } cases[] = {
    {mixed_pair(large, small, 1200, 0), 1022844},
    {mixed_pair(large, large, 1650, 100), 661664},
  };
  for (size_t i = 0; i < COUNT(cases); i++) {
    wakes_Farm farm = new_farm(cases[i].plan);
    run_settled_hour(&farm);
    EXPECT(second_lost(&farm, cases[i].loss));
    wakes_drop_Farm(&farm);
  }
}

static void a_wake_that_ends_short_of_the_blades_does_nothing(void) {
  const struct { Plan plan; double offset; } cases[] = {
    {mixed_pair(small, large, 400, 240), 0},
    {mixed_pair(small, large, 400, 300), 0},
    {mixed_pair(medium, large, 400, 300), 0},
    {mixed_pair(small, large, 400, 220), -20},
    {mixed_pair(small, (Rotor){236, 330}, 400, 0), 0},
  };
  for (size_t i = 0; i < COUNT(cases); i++) {
    wakes_Farm farm = new_farm(cases[i].plan);
    must(wakes_Farm_steer(&farm, 0, cases[i].offset));
    run_settled_hour(&farm);
    EXPECT(second_lost(&farm, 0));
    EXPECT(reading_of(&farm, 1).wind_speed == 8 && reading_of(&farm, 1).turbulence == 0.06);
    wakes_drop_Farm(&farm);
  }
}

static void a_larger_rotor_is_slowed_by_the_average_over_its_disc(void) {
  // A wind or a turbulence that's left out isn't checked.
  const struct { Plan plan; double offset; int64_t loss; double wind, turbulence; } cases[] = {
    {mixed_pair(small, large, 500, 0), .loss = 201974, .wind = 7.6328, .turbulence = 0.0630},
    {mixed_pair(small, large, 500, 90), .loss = 100652, .wind = 7.8170},
    {mixed_pair(small, large, 500, 180), .loss = 1959, .wind = 7.9964},
    {mixed_pair(medium, large, 840, 0), .loss = 416479, .wind = 7.2428, .turbulence = 0.0723},
    {mixed_pair(medium, large, 600, 90), .loss = 286689, .wind = 7.4787},
    {mixed_pair((Rotor){80, 150}, large, 500, 0), .loss = 243028, .wind = 7.5581},
    {mixed_pair(small, large, 500, 90), .offset = 20, .loss = 146556},
    {mixed_pair(small, large, 500, 90), .offset = -20, .loss = 29756},
  };
  for (size_t i = 0; i < COUNT(cases); i++) {
    wakes_Farm farm = new_farm(cases[i].plan);
    must(wakes_Farm_steer(&farm, 0, cases[i].offset));
    run_settled_hour(&farm);
    wakes_Statement hour = checked(wakes_Farm_statement(&farm, 1));
    EXPECT(llabs(hour.wake_loss - cases[i].loss) <= 2200);
    EXPECT(hour.wake_loss > 0 && second_lost(&farm, hour.wake_loss));

    wakes_Reading reading = reading_of(&farm, 1);
    if (cases[i].wind) EXPECT(fabs(reading.wind_speed - cases[i].wind) <= 0.004);
    if (cases[i].turbulence) EXPECT(fabs(reading.turbulence - cases[i].turbulence) <= 0.0003);
    wakes_drop_Statement(&hour);
    wakes_drop_Farm(&farm);
  }
}

static void a_rotor_feels_the_same_air_however_it_is_turned(void) {
  Plan plan = mixed_pair(small, large, 500, 90);
  wakes_Farm straight = new_farm(plan), steered = new_farm(plan);
  must(wakes_Farm_steer(&steered, 1, 60));
  run(&straight, westerly, 60);
  run(&steered, westerly, 60);

  wakes_Reading facing = reading_of(&straight, 1), turned = reading_of(&steered, 1);
  EXPECT(is_to_four_decimals(facing.wind_speed, 7.8170) && turned.misalignment == 60);
  EXPECT(turned.wind_speed == facing.wind_speed && turned.turbulence == facing.turbulence);
  wakes_drop_Farm(&straight);
  wakes_drop_Farm(&steered);
}

// ---- Inputs that can mislead ----

static void wakes_that_are_dropped_too_soon_cost_nothing(void) {
  Plan plan = row(3);
  plan.settings.wake_seconds = 120;
  wakes_Farm farm = new_farm(plan);
  run_settled_hour(&farm);
  wakes_Statement total = {.produced = 4950000, .possible = 4950000};
  EXPECT(gives(wakes_Farm_group_statement(&farm, GROUP(0, 1, 2)), total));
  wakes_drop_Farm(&farm);
}

static void low_turbulence_flatters_steering(void) {
  EXPECT(round(100 * row_power(20, 0) / row_power(0, 0)) == 134);
  EXPECT(round(100 * row_power(20, 0.06) / row_power(0, 0.06)) == 103);
}

static void a_curve_that_ends_at_full_power_shelters_the_row_from_a_gust(void) {
  for (int is_cut_off = 0; is_cut_off <= 1; is_cut_off++) {
    Plan plan = row(3);
    wakes_CurvePointList *curve = &plan.models[0].curve;
    while (is_cut_off && curve->data[curve->size - 1].speed > 12) curve->size--;
    wakes_Farm farm = new_farm(plan);
    run(&farm, (wakes_Wind){24, 270, 0.06}, 60);
    run(&farm, (wakes_Wind){28, 270, 0.06}, 1);
    for (size_t i = 0; i < 3; i++) EXPECT(reading_of(&farm, i).is_stopped == (i == 0 || !is_cut_off));
    wakes_drop_Farm(&farm);
  }
}

// ---- Refusals ----

static void a_step_is_from_a_second_to_a_minute(void) {
  const char *out_of_range = "step_seconds must be from 1 to 60";
  const struct { int step_seconds, wake_seconds; const char *refusal; } cases[] = {
    {0, 1800, out_of_range},
    {61, 1800, out_of_range},
    {600, 1800, out_of_range},
    {3600, 3600, out_of_range},
    {1800, 1, out_of_range},
    {60, 59, "step_seconds can't be more than wake_seconds"},
    {60, 60, NULL},
    {60, 14400, NULL},
  };
  for (size_t i = 0; i < COUNT(cases); i++) {
    Plan plan = in_steps_of(cases[i].step_seconds, row(2));
    plan.settings.wake_seconds = cases[i].wake_seconds;
    if (cases[i].refusal) {
      EXPECT_REFUSAL(try_new_farm(plan), cases[i].refusal);
    } else {
      wakes_Farm farm = new_farm(plan);
      wakes_drop_Farm(&farm);
    }
  }
}

static void a_bad_model_is_refused(void) {
  Plan one_point = row(1), high_restart = row(1);
  one_point.models[0].curve.size = 1;
  high_restart.models[0].storm.restart_speed = 26;
  EXPECT_REFUSAL(try_new_farm(one_point), "model 0: the curve needs two or more points, with rising speeds");
  EXPECT_REFUSAL(try_new_farm(high_restart), "model 0: restart_speed can't be above stop_speed");
}

static void a_bad_site_is_refused(void) {
  Plan unknown_model = row(1), bad_heading = row(1);
  unknown_model.sites[0].model = 1;
  bad_heading.sites[0].heading = 361;
  EXPECT_REFUSAL(try_new_farm(unknown_model), "site 0: there's no such model");
  EXPECT_REFUSAL(try_new_farm(bad_heading), "site 0: heading must be from -360 to 360");
}

static void a_bad_layout_is_refused(void) {
  Plan plan = row(2);
  plan.sites[1].east = 100;
  wakes_FarmOrProblem made = try_new_farm(plan);
  EXPECT(made.kind == wakes_FarmOrProblem_failed && made.failed.kind == wakes_Problem_too_close);
  EXPECT(says(made.failed, "sites 0 and 1 are too close for their rotors"));
}

static void too_many_sites_are_refused(void) {
  wakes_Site sites[2001];  // This is more than a Plan holds.
  for (size_t i = 0; i < COUNT(sites); i++) sites[i] = (wakes_Site){.east = 500.0 * i, .heading = 270};
  EXPECT_REFUSAL(
    wakes_Farm_new((wakes_ModelSlice){&sample_model, 1}, (wakes_SiteSlice){sites, COUNT(sites)}, &sample_settings),
    "a farm can have at most 2000 sites");
}

static void a_broken_anemometer_does_not_end_the_process(void) {
  wakes_Farm farm = new_farm(in_steps_of(1, row(1)));
  EXPECT_REFUSAL(wakes_Farm_step(&farm, &(wakes_Wind){.speed = NAN}), "wind_speed must be from 0 to 150");
  run(&farm, westerly, 1);
  wakes_drop_Farm(&farm);
}

static void a_bad_limit_or_an_unknown_turbine_is_refused(void) {
  wakes_Farm farm = new_farm(row(2));
  run(&farm, westerly, 30);
  must(wakes_Farm_limit_power(&farm, 0, 1000000));
  const char *out_of_range = "power_limit must be from 0 to 1000000000";
  EXPECT_REFUSAL(wakes_Farm_limit_power(&farm, 0, -1), out_of_range);
  EXPECT_REFUSAL(wakes_Farm_limit_power(&farm, 0, 1000000001), out_of_range);
  EXPECT_REFUSAL(wakes_Farm_limit_power(&farm, 0, NAN), out_of_range);
  EXPECT_REFUSAL(wakes_Farm_limit_power(&farm, 2, 0), "there's no turbine 2");
  EXPECT_REFUSAL(wakes_Farm_lift_limit(&farm, 2), "there's no turbine 2");
  EXPECT_REFUSAL(wakes_Farm_stop_for_service(&farm, 2), "there's no turbine 2");
  EXPECT_REFUSAL(wakes_Farm_release_from_service(&farm, 2), "there's no turbine 2");
  run(&farm, westerly, 1);
  EXPECT(reading_of(&farm, 0).power == 1000000);
  wakes_drop_Farm(&farm);
}

static void an_unknown_turbine_is_named_before_a_bad_offset(void) {
  wakes_Farm farm = new_farm(row(3));
  EXPECT_REFUSAL(wakes_Farm_steer(&farm, 3, 91), "there's no turbine 3");
  wakes_drop_Farm(&farm);
}

int main(void) {
  a_turbine_follows_its_curve();
  long_steps_hide_the_cost_of_lagging_the_wind();
  a_turn_between_opposite_offsets_goes_clockwise();
  steering_keeps_a_wake_at_no_power_and_weakens_one_at_full_power();

  a_wake_takes_time_to_arrive();
  no_accepted_step_blames_a_wake_that_zigzags_past();
  a_wake_is_felt_up_to_a_step_after_the_wind_turns();
  a_wake_that_blows_back_is_blamed_by_the_turbine_in_front();
  a_wake_waits_out_a_dead_calm_without_fading();

  shares_add_up_to_the_wake_loss();
  losses_are_rounded_so_that_they_add_up();
  a_share_is_not_what_stopping_that_turbine_wins_back();
  a_century_at_the_highest_power_fits_and_no_more_is_taken();

  a_hold_is_felt_behind_once_its_wake_arrives();
  wake_loss_is_measured_under_the_limit();
  misalignment_loss_is_measured_under_the_limit();
  commands_during_service_apply_after_it();
  service_does_not_move_a_restart();

  threads_can_try_commands_at_the_same_time();
  a_release_in_a_fork_leaves_the_original_stopped();

  a_group_has_the_totals_of_the_turbines_that_it_names();
  a_group_shows_what_steering_and_limits_cost();
  a_group_shows_a_service_stop_until_a_reset();
  a_group_is_rounded_once();
  a_group_in_a_storm_loses_all_that_was_possible();
  a_group_may_be_empty_but_not_name_an_unknown_turbine();

  a_large_wake_slows_a_smaller_or_an_equal_rotor();
  a_wake_that_ends_short_of_the_blades_does_nothing();
  a_larger_rotor_is_slowed_by_the_average_over_its_disc();
  a_rotor_feels_the_same_air_however_it_is_turned();

  wakes_that_are_dropped_too_soon_cost_nothing();
  low_turbulence_flatters_steering();
  a_curve_that_ends_at_full_power_shelters_the_row_from_a_gust();

  a_step_is_from_a_second_to_a_minute();
  a_bad_model_is_refused();
  a_bad_site_is_refused();
  a_bad_layout_is_refused();
  too_many_sites_are_refused();
  a_broken_anemometer_does_not_end_the_process();
  a_bad_limit_or_an_unknown_turbine_is_refused();
  an_unknown_turbine_is_named_before_a_bad_offset();

  puts("The C tests passed.");
}
