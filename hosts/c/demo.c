// Does turning the front rotor aside help the row behind it? This tries the command on a fork of the
// farm, and compares the two minute by minute.
//
//     demo [OFFSET_DEGREES]
#include <inttypes.h>
#include <math.h>
#include "sample.h"

static const wakes_Site row[] = {
  {.east = 0, .north = 0, .model = 0, .heading = 270},
  {.east = 840, .north = 0, .model = 0, .heading = 270},
  {.east = 1680, .north = 0, .model = 0, .heading = 270},
};

// A west wind that wanders a little. A real controller would use its measurements or a forecast.
static wakes_Wind wind_at(int second) {
  return (wakes_Wind){
    .speed = 8.5 + 0.5 * sin(second / 200.0),
    .direction = 270 + 1.5 * sin(second / 130.0),
    .turbulence = 0.06,
  };
}

// Each step is one second, as sample_settings says.
static void run_minute(wakes_Farm *farm, int minute) {
  for (int second = 60 * minute; second < 60 * (minute + 1); second++) {
    wakes_Wind wind = wind_at(second);
    must(wakes_Farm_step(farm, &wind));
  }
}

static void print_power_change(int minute, const wakes_Farm *straight, const wakes_Farm *steered) {
  wakes_ReadingList before = wakes_Farm_readings(straight), after = wakes_Farm_readings(steered);
  printf("%6d", minute);
  for (size_t i = 0; i < after.size; i++) {
    printf("%+10.0f", (double)(after.data[i].power - before.data[i].power) / 1000);
  }
  printf("\n");
  wakes_drop_ReadingList(&before);
  wakes_drop_ReadingList(&after);
}

// Prints the rest of a line. Nothing here is stopped or limited, so those losses are 0.
static void print_statement(const wakes_Statement *statement) {
  printf(" made %7" PRId64 " of %7" PRId64 " Wh,", statement->produced, statement->possible);
  printf(" and lost %6" PRId64 " to misalignment and %6" PRId64 " to wakes",
         statement->misalignment_loss, statement->wake_loss);
  for (size_t k = 0; k < statement->shares.size; k++) {
    wakes_Share share = statement->shares.data[k];
    printf("%s %" PRId64 " to T%" PRId64, k ? "," : ":", share.watt_hours, share.source);
  }
  printf("\n");
}

// Prints each turbine's statement, and then the whole farm's, which it returns for the caller to free.
static wakes_Statement print_statements(const char *title, const wakes_Farm *farm) {
  printf("\n%s\n", title);
  int64_t all[COUNT(row)];
  for (size_t i = 0; i < COUNT(row); i++) {
    all[i] = (int64_t)i;
    wakes_StatementOrProblem own = wakes_Farm_statement(farm, all[i]);
    if (own.kind == wakes_StatementOrProblem_failed) stop_at(own.failed);
    printf("  T%zu ", i);
    print_statement(&own.ok);
    wakes_drop_Statement(&own.ok);
  }

  wakes_StatementOrProblem total = wakes_Farm_group_statement(farm, (wakes_IntSlice){all, COUNT(all)});
  if (total.kind == wakes_StatementOrProblem_failed) stop_at(total.failed);
  printf("  All");
  print_statement(&total.ok);
  return total.ok;
}

int main(int argc, char **argv) {
  double offset = 20;
  char extra;
  if (argc > 2 || (argc == 2 && sscanf(argv[1], "%lf%c", &offset, &extra) != 1)) {
    fprintf(stderr, "usage: demo [OFFSET_DEGREES]\n");
    return 2;
  }

  // A new farm has no wakes in the air, so let them fill it first.
  enum { WARM_UP = 10, TRIAL = 30 };
  wakes_Farm straight = sample_farm(row, COUNT(row)), steered;
  for (int minute = 0; minute < WARM_UP; minute++) run_minute(&straight, minute);
  wakes_Farm_reset_accounts(&straight);

  wakes_Farm_fork(&straight, &steered);
  must(wakes_Farm_steer(&steered, 0, offset));

  printf("Change in power after T0 is told to turn %g degrees, in kW\n", offset);
  printf("minute        T0        T1        T2\n");
  for (int minute = 0; minute < TRIAL; minute++) {
    run_minute(&straight, WARM_UP + minute);
    run_minute(&steered, WARM_UP + minute);
    if (minute < 6) print_power_change(minute + 1, &straight, &steered);
  }

  wakes_Statement without = print_statements("Half an hour facing the wind", &straight);
  wakes_Statement with = print_statements("Half an hour with T0 turned", &steered);
  printf("\nSteering cost %" PRId64 " Wh in misalignment, and changed the wake loss by %+" PRId64 " Wh.\n",
         with.misalignment_loss - without.misalignment_loss, with.wake_loss - without.wake_loss);
  int64_t gain = with.produced - without.produced;
  printf("Steering %s: %+" PRId64 " Wh (%+.1f%%).\n", gain > 0 ? "helps" : "doesn't help", gain,
         100.0 * (double)gain / (double)without.produced);

  wakes_drop_Statement(&without);
  wakes_drop_Statement(&with);
  wakes_drop_Farm(&straight);
  wakes_drop_Farm(&steered);
}
