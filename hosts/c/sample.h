// What the C programs here share: a made-up 5 MW turbine, and a way to stop at a refused call.
#ifndef SAMPLE_H
#define SAMPLE_H
#include <stdio.h>
#include <stdlib.h>
#include "wakes.h"

#define COUNT(array) (sizeof(array) / sizeof((array)[0]))

// Each point is a wind speed in m/s, the power in watts, and the thrust coefficient.
static wakes_CurvePoint sample_curve[] = {
  {3, 40e3, 0.90},   {4, 175e3, 0.85},  {5, 385e3, 0.82},   {6, 690e3, 0.80},   {7, 1100e3, 0.80},
  {8, 1650e3, 0.80}, {9, 2350e3, 0.79}, {10, 3200e3, 0.78}, {11, 4250e3, 0.72}, {12, 5000e3, 0.54},
  {15, 5000e3, 0.25}, {20, 5000e3, 0.11}, {25, 5000e3, 0.06},
};

static const wakes_Model sample_model = {
  .rotor_diameter = 120,
  .hub_height = 90,
  .yaw_rate = 0.3,
  .yaw_exponent = 1.88,
  .storm = {.stop_speed = 25, .restart_speed = 22, .calm_seconds = 600},
  .curve = {.data = sample_curve, .size = COUNT(sample_curve)},  // Leave `capacity` 0.
};

static const wakes_Settings sample_settings = {
  .step_seconds = 1,
  .wake_seconds = 1800,
  .drift_ratio = 0.85,
};

static inline void stop_at(wakes_Problem problem) {
  wakes_Text message = wakes_Problem_message(&problem);
  fprintf(stderr, "Refused: %.*s\n", (int)message.size, message.data);
  wakes_drop_Text(&message);
  exit(1);
}

static inline void must(wakes_NothingOrProblem result) {
  if (result.kind == wakes_NothingOrProblem_failed) stop_at(result.failed);
}

static inline wakes_Farm sample_farm(const wakes_Site *sites, size_t count) {
  wakes_FarmOrProblem made = wakes_Farm_new(
    (wakes_ModelSlice){&sample_model, 1}, (wakes_SiteSlice){sites, count}, &sample_settings);
  if (made.kind == wakes_FarmOrProblem_failed) stop_at(made.failed);
  return made.ok;
}

#endif
