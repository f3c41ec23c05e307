// Tests the built library through its C header.
#include <math.h>
#include <pthread.h>
#include <string.h>
#include "sample.h"

#define EXPECT(condition) \
  do { \
    if (!(condition)) { \
      fprintf(stderr, "%s:%d: failed: %s\n", __FILE__, __LINE__, #condition); \
      exit(1); \
    } \
  } while (0)

static const wakes_Wind westerly = {.speed = 8, .direction = 270, .turbulence = 0.06};
static const wakes_Site row[] = {
  {.east = 0, .heading = 270}, {.east = 804, .heading = 270}, {.east = 1608, .heading = 270},
};

static wakes_Reading reading_of(const wakes_Farm *farm, size_t turbine) {
  wakes_ReadingList readings = wakes_Farm_readings(farm);
  EXPECT(turbine < readings.size);
  wakes_Reading reading = readings.data[turbine];
  wakes_drop_ReadingList(&readings);
  return reading;
}

static bool says(wakes_Problem problem, const char *expected) {
  wakes_Text message = wakes_Problem_message(&problem);
  bool is_same = message.size == strlen(expected) && !memcmp(message.data, expected, message.size);
  wakes_drop_Text(&message);
  return is_same;
}

static void a_turbine_follows_its_curve(void) {
  wakes_Farm farm = sample_farm(row, 1);
  must(wakes_Farm_step(&farm, &westerly));
  EXPECT(reading_of(&farm, 0).power == 1650000);
  wakes_drop_Farm(&farm);
}

static void a_wake_takes_time_to_arrive(void) {
  wakes_Farm farm = sample_farm(row, 2);
  // It has 804 m to go at 6.8 m/s, which takes 118.2 s.
  for (int second = 0; second < 200; second++) {
    must(wakes_Farm_step(&farm, &westerly));
    EXPECT((reading_of(&farm, 1).wake_loss > 0) == (second >= 119));
  }
  wakes_drop_Farm(&farm);
}

static void shares_add_up_to_the_wake_loss(void) {
  wakes_Farm farm = sample_farm(row, 3);
  for (int second = 0; second < 1000; second++) must(wakes_Farm_step(&farm, &westerly));

  wakes_StatementOrProblem last = wakes_Farm_statement(&farm, 2);
  EXPECT(last.kind == wakes_StatementOrProblem_ok && last.ok.shares.size == 2);
  const wakes_Share *shares = last.ok.shares.data;
  EXPECT(shares[0].source == 0 && shares[1].source == 1 && last.ok.wake_loss > 0);
  EXPECT(shares[0].watt_hours + shares[1].watt_hours == last.ok.wake_loss);
  wakes_drop_Statement(&last.ok);

  EXPECT(says(wakes_Farm_statement(&farm, 3).failed, "there's no turbine 3"));
  wakes_drop_Farm(&farm);
}

typedef struct { const wakes_Farm *original; double offset; int64_t power; } Trial;

static void *run_trial(void *argument) {
  Trial *trial = argument;
  wakes_Farm fork;
  wakes_Farm_fork(trial->original, &fork);
  must(wakes_Farm_steer(&fork, 0, trial->offset));
  for (int second = 0; second < 5000; second++) must(wakes_Farm_step(&fork, &westerly));
  trial->power = reading_of(&fork, 1).power;
  wakes_drop_Farm(&fork);
  return NULL;
}

static void threads_can_try_commands_at_the_same_time(void) {
  wakes_Farm farm = sample_farm(row, 3);
  for (int second = 0; second < 300; second++) must(wakes_Farm_step(&farm, &westerly));
  int64_t unsteered = reading_of(&farm, 1).power;

  Trial trials[4];
  pthread_t threads[4];
  for (int i = 0; i < 4; i++) {
    trials[i] = (Trial){.original = &farm, .offset = 8 * i};
    EXPECT(pthread_create(&threads[i], NULL, run_trial, &trials[i]) == 0);
  }
  for (int i = 0; i < 4; i++) {
    EXPECT(pthread_join(threads[i], NULL) == 0);
    Trial alone = trials[i];
    run_trial(&alone);
    EXPECT(trials[i].power == alone.power);
    EXPECT(i == 0 ? alone.power == unsteered : alone.power > trials[i - 1].power);
  }

  must(wakes_Farm_step(&farm, &westerly));
  EXPECT(reading_of(&farm, 1).power == unsteered && reading_of(&farm, 0).heading == 270);
  wakes_drop_Farm(&farm);
}

static void a_century_at_the_highest_power_fits_and_no_more_is_taken(void) {
  wakes_CurvePoint cliff[] = {{0, 0, 0.8}, {7.9, 0, 0.8}, {8, 1e9, 0.8}};
  wakes_Model giant = sample_model;
  giant.curve = (wakes_CurvePointList){.data = cliff, .size = COUNT(cliff)};
  wakes_Settings settings = {.step_seconds = 60, .wake_seconds = 120, .drift_ratio = 1};
  wakes_FarmOrProblem made =
    wakes_Farm_new((wakes_ModelSlice){&giant, 1}, (wakes_SiteSlice){row, 2}, &settings);
  EXPECT(made.kind == wakes_FarmOrProblem_ok);

  const int64_t minutes = 36525 * 24 * 60;
  for (int64_t minute = 0; minute < minutes; minute++) must(wakes_Farm_step(&made.ok, &westerly));
  wakes_NothingOrProblem result = wakes_Farm_step(&made.ok, &westerly);
  EXPECT(result.kind == wakes_NothingOrProblem_failed && result.failed.kind == wakes_Problem_accounts_full);

  // The wake takes two steps to arrive, and the loss is rounded to the nearest watt-hour.
  const int64_t lost = ((minutes - 2) * 1000000000 + 30) / 60;
  wakes_StatementOrProblem behind = wakes_Farm_statement(&made.ok, 1);
  EXPECT(behind.kind == wakes_StatementOrProblem_ok && behind.ok.wake_loss == lost);
  wakes_drop_Statement(&behind.ok);
  wakes_drop_Farm(&made.ok);
}

static wakes_FarmOrProblem pair_of(double east, double north, int step_seconds, int wake_seconds) {
  wakes_Site sites[] = {{.heading = 270}, {.east = east, .north = north, .heading = 270}};
  wakes_Settings settings = {.step_seconds = step_seconds, .wake_seconds = wake_seconds, .drift_ratio = 0.85};
  return wakes_Farm_new((wakes_ModelSlice){&sample_model, 1}, (wakes_SiteSlice){sites, 2}, &settings);
}

// Holds each wind for ten minutes, frees the farm, and returns the second turbine's statement.
static wakes_Statement run_records(wakes_Farm *farm, int step_seconds, const wakes_Wind *winds, size_t count) {
  for (size_t i = 0; i < count; i++) {
    for (int second = 0; second < 600; second += step_seconds) must(wakes_Farm_step(farm, &winds[i]));
  }
  wakes_StatementOrProblem result = wakes_Farm_statement(farm, 1);
  EXPECT(result.kind == wakes_StatementOrProblem_ok);
  wakes_drop_Farm(farm);
  return result.ok;
}

static void no_accepted_step_blames_a_wake_that_zigzags_past(void) {
  const wakes_Wind winds[] = {{4, 270, 0.06}, {4, 180, 0.06}, {4, 270, 0.06}, {9, 180, 0.06}};
  for (int step_seconds = 1; step_seconds <= 600; step_seconds++) {
    if (600 % step_seconds != 0) continue;
    wakes_FarmOrProblem made = pair_of(2600, 1300, step_seconds, 1800);
    if (made.kind == wakes_FarmOrProblem_failed) {
      EXPECT(step_seconds > 60);
      continue;
    }

    wakes_Statement second = run_records(&made.ok, step_seconds, winds, COUNT(winds));
    EXPECT(second.wake_loss == 0 && second.shares.size == 0);
    if (step_seconds == 10) EXPECT(second.produced == 370233);
    if (step_seconds == 60) EXPECT(second.produced == 388948);
    wakes_drop_Statement(&second);
  }
}

static void a_wake_is_felt_up_to_a_step_after_the_wind_turns(void) {
  const wakes_Wind winds[] = {{4, 270, 0.06}, {11, 180, 0.06}};
  const struct { int step_seconds; int64_t loss; } cases[] = {{10, 11966}, {60, 14880}};
  for (size_t i = 0; i < COUNT(cases); i++) {
    wakes_FarmOrProblem made = pair_of(840, 0, cases[i].step_seconds, 1800);
    EXPECT(made.kind == wakes_FarmOrProblem_ok);
    wakes_Statement second = run_records(&made.ok, cases[i].step_seconds, winds, COUNT(winds));
    EXPECT(second.wake_loss == cases[i].loss && second.shares.size == 1);
    EXPECT(second.shares.data[0].source == 0 && second.shares.data[0].watt_hours == cases[i].loss);
    wakes_drop_Statement(&second);
  }
}

static bool is_refused(int step_seconds, int wake_seconds, const char *expected) {
  wakes_FarmOrProblem made = pair_of(840, 0, step_seconds, wake_seconds);
  return made.kind == wakes_FarmOrProblem_failed && says(made.failed, expected);
}

static void a_step_is_from_a_second_to_a_minute(void) {
  const char *out_of_range = "step_seconds must be from 1 to 60";
  EXPECT(is_refused(0, 1800, out_of_range));
  EXPECT(is_refused(61, 1800, out_of_range));
  EXPECT(is_refused(600, 1800, out_of_range));
  EXPECT(is_refused(3600, 3600, out_of_range));
  EXPECT(is_refused(1800, 1, out_of_range));
  EXPECT(is_refused(60, 59, "step_seconds can't be more than wake_seconds"));

  const int wake_seconds[] = {60, 14400};
  for (size_t i = 0; i < COUNT(wake_seconds); i++) {
    wakes_FarmOrProblem made = pair_of(840, 0, 60, wake_seconds[i]);
    EXPECT(made.kind == wakes_FarmOrProblem_ok);
    wakes_drop_Farm(&made.ok);
  }
}

static void a_bad_layout_is_refused(void) {
  wakes_Site sites[] = {{.east = 0}, {.east = 100}};
  wakes_FarmOrProblem made = wakes_Farm_new(
    (wakes_ModelSlice){&sample_model, 1}, (wakes_SiteSlice){sites, 2}, &sample_settings);
  EXPECT(made.kind == wakes_FarmOrProblem_failed && made.failed.kind == wakes_Problem_too_close);
  EXPECT(says(made.failed, "sites 0 and 1 are too close for their rotors"));
}

static void a_broken_anemometer_does_not_end_the_process(void) {
  wakes_Farm farm = sample_farm(row, 1);
  wakes_NothingOrProblem result = wakes_Farm_step(&farm, &(wakes_Wind){.speed = NAN});
  EXPECT(result.kind == wakes_NothingOrProblem_failed);
  EXPECT(says(result.failed, "wind_speed must be from 0 to 150"));
  must(wakes_Farm_step(&farm, &westerly));
  wakes_drop_Farm(&farm);
}

int main(void) {
  a_turbine_follows_its_curve();
  a_wake_takes_time_to_arrive();
  shares_add_up_to_the_wake_loss();
  threads_can_try_commands_at_the_same_time();
  a_century_at_the_highest_power_fits_and_no_more_is_taken();
  no_accepted_step_blames_a_wake_that_zigzags_past();
  a_wake_is_felt_up_to_a_step_after_the_wind_turns();
  a_step_is_from_a_second_to_a_minute();
  a_bad_layout_is_refused();
  a_broken_anemometer_does_not_end_the_process();
  puts("The C tests passed.");
}
