#include <stdio.h>
#include <stdlib.h>
#include "wakes.h"

static void stop_at(wakes_Problem problem) {
  wakes_Text message = wakes_Problem_message(&problem);
  fprintf(stderr, "Refused: %.*s\n", (int)message.size, message.data);
  wakes_drop_Text(&message);
  exit(1);
}

// Runs a farm in a west wind, and returns what its three turbines produce meanwhile, in watt-hours.
static long long run(wakes_Farm *farm, int steps) {
  wakes_Wind wind = {.speed = 8, .direction = 270, .turbulence = 0.06};
  wakes_Farm_reset_accounts(farm);
  for (int step = 0; step < steps; step++) {
    wakes_NothingOrProblem stepped = wakes_Farm_step(farm, &wind);
    if (stepped.kind == wakes_NothingOrProblem_failed) stop_at(stepped.failed);
  }

  int64_t all[] = {0, 1, 2};
  wakes_StatementOrProblem total = wakes_Farm_group_statement(farm, (wakes_IntSlice){all, 3});
  if (total.kind == wakes_StatementOrProblem_failed) stop_at(total.failed);
  long long produced = total.ok.produced;
  wakes_drop_Statement(&total.ok);
  return produced;
}

int main(void) {
  // Each point is a wind speed in m/s, the power in watts, and the thrust coefficient.
  wakes_CurvePoint curve[] = {
    {3, 40e3, 0.90},   {4, 175e3, 0.85},  {5, 385e3, 0.82},   {6, 690e3, 0.80},   {7, 1100e3, 0.80},
    {8, 1650e3, 0.80}, {9, 2350e3, 0.79}, {10, 3200e3, 0.78}, {11, 4250e3, 0.72}, {12, 5000e3, 0.54},
    {15, 5000e3, 0.25}, {20, 5000e3, 0.11}, {25, 5000e3, 0.06},
  };
  wakes_Model model = {
    .rotor_diameter = 120, .hub_height = 90, .yaw_rate = 0.3, .yaw_exponent = 1.88,
    .storm = {.stop_speed = 25, .restart_speed = 22, .calm_seconds = 600},
    .curve = {.data = curve, .size = sizeof curve / sizeof curve[0]},
  };
  wakes_Site sites[] = {
    {.east = 0, .heading = 270}, {.east = 840, .heading = 270}, {.east = 1680, .heading = 270},
  };
  wakes_Settings settings = {.step_seconds = 10, .wake_seconds = 1800, .drift_ratio = 0.85};
  wakes_FarmOrProblem made = wakes_Farm_new(
    (wakes_ModelSlice){&model, 1}, (wakes_SiteSlice){sites, 3}, &settings);
  if (made.kind == wakes_FarmOrProblem_failed) stop_at(made.failed);

  // A new farm has no wakes in the air, so let them fill it for ten minutes.
  wakes_Farm farm = made.ok, trial;
  run(&farm, 60);

  // Turn the first turbine by 20 degrees in a fork, and run both farms for an hour.
  wakes_Farm_fork(&farm, &trial);
  wakes_NothingOrProblem steered = wakes_Farm_steer(&trial, 0, 20);
  if (steered.kind == wakes_NothingOrProblem_failed) stop_at(steered.failed);
  long long without = run(&farm, 360), with = run(&trial, 360);
  printf("The row makes %lld Wh unsteered and %lld Wh steered, a gain of %lld Wh.\n",
         without, with, with - without);

  wakes_drop_Farm(&trial);
  wakes_drop_Farm(&farm);
}
