// All the helpers of the C tests. Look here before you add one.
#ifndef TESTING_H
#define TESTING_H
#include <string.h>
#include "sample.h"

// ---- Checks ----

#define EXPECT(condition) \
  do { \
    if (!(condition)) { \
      fprintf(stderr, "%s:%d: failed: %s\n", __FILE__, __LINE__, #condition); \
      exit(1); \
    } \
  } while (0)

static bool says(wakes_Problem problem, const char *expected) {
  wakes_Text message = wakes_Problem_message(&problem);
  bool is_same = message.size == strlen(expected) && !memcmp(message.data, expected, message.size);
  wakes_drop_Text(&message);
  return is_same;
}

static bool fails_with(wakes_NothingOrProblem result, const char *expected) {
  return result.kind == wakes_NothingOrProblem_failed && says(result.failed, expected);
}

static bool group_is_refused(const wakes_Farm *farm, wakes_IntSlice group, const char *expected) {
  wakes_StatementOrProblem result = wakes_Farm_group_statement(farm, group);
  return result.kind == wakes_StatementOrProblem_failed && says(result.failed, expected);
}

// ---- Readings and statements ----

#define GROUP(...) ((wakes_IntSlice){(int64_t[]){__VA_ARGS__}, COUNT(((int64_t[]){__VA_ARGS__}))})

static wakes_Reading reading_of(const wakes_Farm *farm, size_t turbine) {
  wakes_ReadingList readings = wakes_Farm_readings(farm);
  EXPECT(turbine < readings.size);
  wakes_Reading reading = readings.data[turbine];
  wakes_drop_ReadingList(&readings);
  return reading;
}

// It checks that the figures add up, so a test needn't name the losses that are 0.
static wakes_Statement statement_of(const wakes_Farm *farm, int64_t turbine) {
  wakes_StatementOrProblem result = wakes_Farm_statement(farm, turbine);
  EXPECT(result.kind == wakes_StatementOrProblem_ok);
  wakes_Statement s = result.ok;
  EXPECT(s.service_loss >= 0 && s.storm_loss >= 0 && s.limit_loss >= 0 && s.misalignment_loss >= 0);
  EXPECT(s.produced + s.wake_loss + s.service_loss + s.storm_loss + s.limit_loss + s.misalignment_loss
         == s.possible);
  return s;
}

// Whether the call gave exactly this statement. It frees the result.
static bool gives(wakes_StatementOrProblem result, wakes_Statement expected) {
  if (result.kind != wakes_StatementOrProblem_ok) return false;
  wakes_Statement s = result.ok;
  bool is_same = s.produced == expected.produced && s.wake_loss == expected.wake_loss
                 && s.possible == expected.possible && s.service_loss == expected.service_loss
                 && s.storm_loss == expected.storm_loss && s.limit_loss == expected.limit_loss
                 && s.misalignment_loss == expected.misalignment_loss && s.shares.size == expected.shares.size;
  for (size_t k = 0; is_same && k < s.shares.size; k++) {
    is_same = s.shares.data[k].source == expected.shares.data[k].source
              && s.shares.data[k].watt_hours == expected.shares.data[k].watt_hours;
  }
  wakes_drop_Statement(&s);
  return is_same;
}

// Whether the second turbine lost just this of its hour, and all of it to the first.
static bool second_lost(const wakes_Farm *farm, int64_t loss) {
  wakes_Share share = {0, loss};
  wakes_Statement hour = {
    .produced = 1650000 - loss, .possible = 1650000, .wake_loss = loss, .shares = {.data = &share, .size = loss != 0},
  };
  return gives(wakes_Farm_statement(farm, 1), hour);
}

// ---- Running a farm ----

static const wakes_Wind westerly = {.speed = 8, .direction = 270, .turbulence = 0.06};
static const wakes_Site row[] = {
  {.east = 0, .heading = 270}, {.east = 804, .heading = 270}, {.east = 1608, .heading = 270},
};

static void run(wakes_Farm *farm, wakes_Wind wind, int steps) {
  for (int step = 0; step < steps; step++) must(wakes_Farm_step(farm, &wind));
}

// Holds each wind for ten minutes, frees the farm, and returns the second turbine's statement.
static wakes_Statement run_records(wakes_Farm *farm, int step_seconds, const wakes_Wind *winds, size_t count) {
  for (size_t i = 0; i < count; i++) {
    for (int second = 0; second < 600; second += step_seconds) must(wakes_Farm_step(farm, &winds[i]));
  }
  wakes_StatementOrProblem result = wakes_Farm_statement(farm, 1);
  EXPECT(result.kind == wakes_StatementOrProblem_ok);
  wakes_drop_Farm(farm);
  return result.ok;
}

static wakes_Statement next_hour(wakes_Farm *farm, int64_t turbine) {
  wakes_Farm_reset_accounts(farm);
  run(farm, westerly, 360);
  wakes_Statement hour = statement_of(farm, turbine);
  EXPECT(hour.possible == 1650000);
  return hour;
}

// Lets the wakes fill the farm, and then accounts for an hour.
static void run_settled_hour(wakes_Farm *farm) {
  run(farm, westerly, 60);
  wakes_Farm_reset_accounts(farm);
  run(farm, westerly, 360);
}

// ---- Making a farm ----

static wakes_FarmOrProblem pair_of(double east, double north, int step_seconds, int wake_seconds) {
  wakes_Site sites[] = {{.heading = 270}, {.east = east, .north = north, .heading = 270}};
  wakes_Settings settings = {.step_seconds = step_seconds, .wake_seconds = wake_seconds, .drift_ratio = 0.85};
  return wakes_Farm_new((wakes_ModelSlice){&sample_model, 1}, (wakes_SiteSlice){sites, 2}, &settings);
}

static bool is_refused(int step_seconds, int wake_seconds, const char *expected) {
  wakes_FarmOrProblem made = pair_of(840, 0, step_seconds, wake_seconds);
  return made.kind == wakes_FarmOrProblem_failed && says(made.failed, expected);
}

// This farm and the next take steps of 10 s.
static wakes_Farm lone_turbine(void) {
  wakes_Settings settings = {.step_seconds = 10, .wake_seconds = 1800, .drift_ratio = 0.85};
  wakes_FarmOrProblem made =
    wakes_Farm_new((wakes_ModelSlice){&sample_model, 1}, (wakes_SiteSlice){row, 1}, &settings);
  EXPECT(made.kind == wakes_FarmOrProblem_ok);
  return made.ok;
}

static wakes_Farm waked_pair(void) {
  wakes_FarmOrProblem made = pair_of(840, 0, 10, 1800);
  EXPECT(made.kind == wakes_FarmOrProblem_ok);
  run(&made.ok, westerly, 30);
  EXPECT(reading_of(&made.ok, 1).power == 776113);
  return made.ok;
}

// Three turbines with steps of 10 s, each this far from the one before.
static wakes_Farm trio_of(const wakes_Model *model, double east, double north, int wake_seconds) {
  wakes_Site sites[3];
  for (int i = 0; i < 3; i++) sites[i] = (wakes_Site){.east = east * i, .north = north * i, .heading = 270};
  wakes_Settings settings = {.step_seconds = 10, .wake_seconds = wake_seconds, .drift_ratio = 0.85};
  wakes_FarmOrProblem made =
    wakes_Farm_new((wakes_ModelSlice){model, 1}, (wakes_SiteSlice){sites, 3}, &settings);
  EXPECT(made.kind == wakes_FarmOrProblem_ok);
  return made.ok;
}

static wakes_Farm trio(double east, double north) { return trio_of(&sample_model, east, north, 1800); }

typedef struct { double diameter, hub_height; } Rotor;

static const Rotor small = {80, 70}, medium = {120, 90}, large = {236, 150};

// Two of the demo's turbines, with these rotors. The first is at the origin, and holds the offset.
typedef struct { Rotor first, second; double east, north, offset; } MixedPair;

static wakes_Farm after_settled_hour(MixedPair pair) {
  wakes_Model models[] = {sample_model, sample_model};
  models[0].rotor_diameter = pair.first.diameter;
  models[0].hub_height = pair.first.hub_height;
  models[1].rotor_diameter = pair.second.diameter;
  models[1].hub_height = pair.second.hub_height;
  wakes_Site sites[] = {{.heading = 270}, {.east = pair.east, .north = pair.north, .model = 1, .heading = 270}};
  wakes_Settings settings = {.step_seconds = 10, .wake_seconds = 1800, .drift_ratio = 0.85};
  wakes_FarmOrProblem made = wakes_Farm_new((wakes_ModelSlice){models, 2}, (wakes_SiteSlice){sites, 2}, &settings);
  EXPECT(made.kind == wakes_FarmOrProblem_ok);
  must(wakes_Farm_steer(&made.ok, 0, pair.offset));
  run_settled_hour(&made.ok);
  return made.ok;
}

// ---- Trying an offset ----

typedef struct { const wakes_Farm *original; double offset; int64_t power; } Trial;

static void *run_trial(void *argument) {
  Trial *trial = argument;
  wakes_Farm fork;
  wakes_Farm_fork(trial->original, &fork);
  must(wakes_Farm_steer(&fork, 0, trial->offset));
  for (int second = 0; second < 5000; second++) must(wakes_Farm_step(&fork, &westerly));
  trial->power = reading_of(&fork, 1).power;
  wakes_drop_Farm(&fork);
  return NULL;
}

static double row_power(double offset, double turbulence) {
  wakes_Farm farm = trio(840, 0);
  must(wakes_Farm_steer(&farm, 0, offset));
  run(&farm, (wakes_Wind){8, 270, turbulence}, 60);
  int64_t power = reading_of(&farm, 0).power + reading_of(&farm, 1).power + reading_of(&farm, 2).power;
  wakes_drop_Farm(&farm);
  return (double)power;
}

#endif
