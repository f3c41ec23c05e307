// All the helpers of the C tests. Look here before you add one.
#ifndef TESTING_H
#define TESTING_H
#include <math.h>
#include <string.h>
#include "sample.h"

// ---- Checks ----

#define EXPECT(condition) \
  do { \
    if (!(condition)) { \
      fprintf(stderr, "%s:%d: failed: %s\n", __FILE__, __LINE__, #condition); \
      exit(1); \
    } \
  } while (0)

static inline bool is_to_four_decimals(double actual, double expected) { return fabs(actual - expected) <= 0.00005; }

static inline bool says(wakes_Problem problem, const char *expected) {
  wakes_Text message = wakes_Problem_message(&problem);
  bool is_same = message.size == strlen(expected) && !memcmp(message.data, expected, message.size);
  wakes_drop_Text(&message);
  return is_same;
}

// Expects a call to be refused with just this message, whichever type of result it has.
#define EXPECT_REFUSAL(call, message) \
  do { \
    __typeof__(call) answer = (call); \
    int failed = _Generic(answer, \
      wakes_FarmOrProblem: wakes_FarmOrProblem_failed, \
      wakes_NothingOrProblem: wakes_NothingOrProblem_failed, \
      wakes_StatementOrProblem: wakes_StatementOrProblem_failed); \
    EXPECT(answer.kind == failed && says(answer.failed, message)); \
  } while (0)

// ---- Making a farm ----

// What a farm is made from. Start from one of those below, change what the test is about, and pass
// it to `new_farm`, or to `try_new_farm` if it may be refused.
typedef struct {
  wakes_Model models[2];
  wakes_Site sites[3];
  size_t model_count, site_count;
  wakes_Settings settings;
} Plan;

// The first one, two or three turbines of README.md's row. They're the demo's, stand 840 m apart from
// west to east, face west, and take steps of 10 s.
static inline Plan row(size_t turbines) {
  Plan plan = {.models = {sample_model}, .model_count = 1, .site_count = turbines, .settings = sample_settings};
  plan.settings.step_seconds = 10;
  EXPECT(turbines <= COUNT(plan.sites));
  for (size_t i = 0; i < turbines; i++) plan.sites[i] = (wakes_Site){.east = 840.0 * i, .heading = 270};
  return plan;
}

// The row's three turbines, but side by side in a west wind.
static inline Plan three_abreast(void) {
  Plan plan = row(3);
  for (size_t i = 0; i < 3; i++) plan.sites[i] = (wakes_Site){.north = 840.0 * i, .heading = 270};
  return plan;
}

typedef struct { double diameter, hub_height; } Rotor;

static const Rotor small = {80, 70}, medium = {120, 90}, large = {236, 150};

// The row's first two turbines, but with these rotors, and with the second at this place.
static inline Plan mixed_pair(Rotor first, Rotor second, double east, double north) {
  const Rotor rotors[] = {first, second};
  Plan plan = row(2);
  plan.model_count = 2;
  for (size_t i = 0; i < 2; i++) {
    plan.models[i] = sample_model;
    plan.models[i].rotor_diameter = rotors[i].diameter;
    plan.models[i].hub_height = rotors[i].hub_height;
  }
  plan.sites[1] = (wakes_Site){.east = east, .north = north, .model = 1, .heading = 270};
  return plan;
}

static inline Plan in_steps_of(int step_seconds, Plan plan) {
  plan.settings.step_seconds = step_seconds;
  return plan;
}

static inline wakes_FarmOrProblem try_new_farm(Plan plan) {
  return wakes_Farm_new(
    (wakes_ModelSlice){plan.models, plan.model_count}, (wakes_SiteSlice){plan.sites, plan.site_count}, &plan.settings);
}

static inline wakes_Farm new_farm(Plan plan) {
  wakes_FarmOrProblem made = try_new_farm(plan);
  if (made.kind == wakes_FarmOrProblem_failed) stop_at(made.failed);
  return made.ok;
}

// ---- Running a farm ----

static const wakes_Wind westerly = {.speed = 8, .direction = 270, .turbulence = 0.06};

static inline void run(wakes_Farm *farm, wakes_Wind wind, int64_t steps) {
  for (int64_t step = 0; step < steps; step++) must(wakes_Farm_step(farm, &wind));
}

// Holds each wind for ten minutes, in a farm whose steps are this long.
static inline void run_records(wakes_Farm *farm, int step_seconds, const wakes_Wind *winds, size_t count) {
  for (size_t i = 0; i < count; i++) run(farm, winds[i], 600 / step_seconds);
}

// Afterward, the statements cover just these steps.
static inline void reset_and_run(wakes_Farm *farm, wakes_Wind wind, int64_t steps) {
  wakes_Farm_reset_accounts(farm);
  run(farm, wind, steps);
}

// Lets the wakes fill a farm whose steps are 10 s, and then accounts for an hour of the westerly.
static inline void run_settled_hour(wakes_Farm *farm) {
  run(farm, westerly, 60);
  reset_and_run(farm, westerly, 360);
}

// ---- Readings and statements ----

#define GROUP(...) ((wakes_IntSlice){(int64_t[]){__VA_ARGS__}, COUNT(((int64_t[]){__VA_ARGS__}))})
#define SHARES(...) {.data = (wakes_Share[]){__VA_ARGS__}, .size = COUNT(((wakes_Share[]){__VA_ARGS__}))}

static inline wakes_Reading reading_of(const wakes_Farm *farm, size_t turbine) {
  wakes_ReadingList readings = wakes_Farm_readings(farm);
  EXPECT(turbine < readings.size);
  wakes_Reading reading = readings.data[turbine];
  wakes_drop_ReadingList(&readings);
  return reading;
}

// Whether its shares add up to its wake loss, its energy and losses add up to its possible, and only its
// wake loss may be negative.
static inline bool adds_up(const wakes_Statement *s) {
  int64_t attributed = 0;
  for (size_t k = 0; k < s->shares.size; k++) attributed += s->shares.data[k].watt_hours;
  int64_t non_wake_losses = s->service_loss + s->storm_loss + s->limit_loss + s->misalignment_loss;
  return attributed == s->wake_loss && s->produced + s->wake_loss + non_wake_losses == s->possible
         && s->service_loss >= 0 && s->storm_loss >= 0 && s->limit_loss >= 0 && s->misalignment_loss >= 0;
}

// Returns the statement that a call gave, for the caller to free. It has to add up, so a test needn't
// name the losses that are 0.
static inline wakes_Statement checked(wakes_StatementOrProblem result) {
  if (result.kind == wakes_StatementOrProblem_failed) stop_at(result.failed);
  EXPECT(adds_up(&result.ok));
  return result.ok;
}

// Whether the call gave exactly this statement. It frees the result.
static inline bool gives(wakes_StatementOrProblem result, wakes_Statement expected) {
  wakes_Statement s = checked(result);
  bool is_same = s.produced == expected.produced && s.wake_loss == expected.wake_loss
                 && s.possible == expected.possible && s.service_loss == expected.service_loss
                 && s.storm_loss == expected.storm_loss && s.limit_loss == expected.limit_loss
                 && s.misalignment_loss == expected.misalignment_loss && s.shares.size == expected.shares.size;
  for (size_t k = 0; is_same && k < s.shares.size; k++) {
    is_same = s.shares.data[k].source == expected.shares.data[k].source
              && s.shares.data[k].watt_hours == expected.shares.data[k].watt_hours;
  }
  wakes_drop_Statement(&s);
  return is_same;
}

// Whether the second turbine lost just this of its hour, and all of it to the first.
static inline bool second_lost(const wakes_Farm *farm, int64_t loss) {
  wakes_Share share = {0, loss};
  wakes_Statement hour = {
    .produced = 1650000 - loss, .possible = 1650000, .wake_loss = loss, .shares = {.data = &share, .size = loss != 0},
  };
  return gives(wakes_Farm_statement(farm, 1), hour);
}

// ---- Trying an offset ----

// One thread's job: to steer the first turbine of a fork, and find the second's power.
typedef struct { const wakes_Farm *original; double offset; int64_t power; } Trial;

static inline void *run_trial(void *argument) {
  Trial *trial = argument;
  wakes_Farm fork;
  wakes_Farm_fork(trial->original, &fork);
  must(wakes_Farm_steer(&fork, 0, trial->offset));
  run(&fork, westerly, 5000);
  trial->power = reading_of(&fork, 1).power;
  wakes_drop_Farm(&fork);
  return NULL;
}

// What the whole row makes, in watts, once its first turbine has held this offset for a while.
static inline double row_power(double offset, double turbulence) {
  wakes_Farm farm = new_farm(row(3));
  must(wakes_Farm_steer(&farm, 0, offset));
  run(&farm, (wakes_Wind){8, 270, turbulence}, 60);
  int64_t power = reading_of(&farm, 0).power + reading_of(&farm, 1).power + reading_of(&farm, 2).power;
  wakes_drop_Farm(&farm);
  return (double)power;
}

#endif
