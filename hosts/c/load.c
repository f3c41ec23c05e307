// Times a square farm in a wind that keeps turning, and checks that its statements add up.
//
//     load TURBINES STEPS [WAKE_SECONDS [DIAMETER]]
//
// With DIAMETER, every second turbine has a rotor of that size.
#include <inttypes.h>
#include <math.h>
#include <time.h>
#include "testing.h"

static double seconds_now(void) {
  struct timespec now;
  clock_gettime(CLOCK_MONOTONIC, &now);
  return (double)now.tv_sec + (double)now.tv_nsec / 1e9;
}

int main(int argc, char **argv) {
  int count = argc > 2 ? atoi(argv[1]) : 0, steps = argc > 2 ? atoi(argv[2]) : 0;
  if (count < 1 || steps < 1) {
    fprintf(stderr, "usage: load TURBINES STEPS [WAKE_SECONDS [DIAMETER]]\n");
    return 2;
  }

  int side = (int)ceil(sqrt(count));
  wakes_Site *sites = calloc((size_t)count, sizeof *sites);
  if (!sites) return 1;
  for (int i = 0; i < count; i++) {
    sites[i] = (wakes_Site){.east = 840.0 * (i % side), .north = 840.0 * (i / side), .model = i % 2, .heading = 270};
  }
  wakes_Settings settings = sample_settings;
  if (argc > 3) settings.wake_seconds = atoi(argv[3]);
  wakes_Model models[] = {sample_model, sample_model};
  if (argc > 4) models[1].rotor_diameter = atof(argv[4]);
  wakes_FarmOrProblem made = wakes_Farm_new(
    (wakes_ModelSlice){models, COUNT(models)}, (wakes_SiteSlice){sites, (size_t)count}, &settings);
  free(sites);
  if (made.kind == wakes_FarmOrProblem_failed) stop_at(made.failed);

  double start = seconds_now();
  for (int step = 0; step < steps; step++) {
    wakes_Wind wind = {9 + 3 * sin(step / 900.0), 270 + 40 * sin(step / 3000.0), 0.06};
    must(wakes_Farm_steer(&made.ok, step % count, 20 * sin(step)));
    must(wakes_Farm_step(&made.ok, &wind));
  }
  double stepped = seconds_now();
  wakes_Farm fork;
  wakes_Farm_fork(&made.ok, &fork);
  double forked = seconds_now();

  int64_t *all = calloc((size_t)count, sizeof *all), produced = 0, lost = 0;
  if (!all) return 1;
  for (int i = 0; i < count; i++) {
    all[i] = i;
    wakes_StatementOrProblem result = wakes_Farm_statement(&fork, i);
    if (result.kind == wakes_StatementOrProblem_failed) stop_at(result.failed);
    if (!adds_up(&result.ok)) {
      fprintf(stderr, "Turbine %d's statement doesn't add up.\n", i);
      return 1;
    }
    produced += result.ok.produced;
    lost += result.ok.wake_loss;
    wakes_drop_Statement(&result.ok);
  }

  double asked = seconds_now();
  wakes_StatementOrProblem total = wakes_Farm_group_statement(&fork, (wakes_IntSlice){all, (size_t)count});
  double answered = seconds_now();
  free(all);
  if (total.kind == wakes_StatementOrProblem_failed) stop_at(total.failed);

  // Each of the turbines' statements, and the farm's, may be half a watt-hour off.
  int64_t most_off = (count + 1) / 2;
  if (!adds_up(&total.ok) || llabs(total.ok.produced - produced) > most_off
      || llabs(total.ok.wake_loss - lost) > most_off) {
    fprintf(stderr, "The whole farm's statement doesn't add up.\n");
    return 1;
  }

  printf("%d turbines made %" PRId64 " Wh and lost %" PRId64 " Wh.", count, total.ok.produced, total.ok.wake_loss);
  printf(" A step took %.1f us, a fork %.1f ms, and the farm's statement %.2f ms.\n",
         1e6 * (stepped - start) / steps, 1e3 * (forked - stepped), 1e3 * (answered - asked));
  wakes_drop_Statement(&total.ok);
  wakes_drop_Farm(&fork);
  wakes_drop_Farm(&made.ok);
}
