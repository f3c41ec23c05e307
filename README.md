# Wakes across a wind farm
Each turbine in a wind farm leaves a wake of slower air, which reaches its neighbors minutes later. This library lets a control program in C test whether turning one rotor aside helps those behind it.

You give it the layout, the power curves, the wind, and commands to steer a turbine, limit its power or stop it for service. In each step, every turbine releases a wake marker, which drifts with the wind, widens and fades. You get back each turbine's power and where the rest went, with its wake loss attributed to the turbines that caused it. Choosing the commands is up to you.

The wakes' delays, the accounts, and the rules for turning, limits and stops are [proved](#whats-proved). The physics is [only tested](#whats-only-tested).

## Find what a command gains
This program is hosts/c/example.c. It makes a row of three turbines, lets the wakes fill it, forks it, steers the first turbine in the fork, and compares what the two farms produce.
```c
#include <stdio.h>
#include <stdlib.h>
#include "wakes.h"

static void stop_at(wakes_Problem problem) {
  wakes_Text message = wakes_Problem_message(&problem);
  fprintf(stderr, "Refused: %.*s\n", (int)message.size, message.data);
  wakes_drop_Text(&message);
  exit(1);
}

// Runs a farm in a west wind, and returns what its three turbines produce meanwhile, in watt-hours.
static long long run(wakes_Farm *farm, int steps) {
  wakes_Wind wind = {.speed = 8, .direction = 270, .turbulence = 0.06};
  wakes_Farm_reset_accounts(farm);
  for (int step = 0; step < steps; step++) {
    wakes_NothingOrProblem stepped = wakes_Farm_step(farm, &wind);
    if (stepped.kind == wakes_NothingOrProblem_failed) stop_at(stepped.failed);
  }

  int64_t all[] = {0, 1, 2};
  wakes_StatementOrProblem total = wakes_Farm_group_statement(farm, (wakes_IntSlice){all, 3});
  if (total.kind == wakes_StatementOrProblem_failed) stop_at(total.failed);
  long long produced = total.ok.produced;
  wakes_drop_Statement(&total.ok);
  return produced;
}

int main(void) {
  // Each point is a wind speed in m/s, the power in watts, and the thrust coefficient.
  wakes_CurvePoint curve[] = {
    {3, 40e3, 0.90},   {4, 175e3, 0.85},  {5, 385e3, 0.82},   {6, 690e3, 0.80},   {7, 1100e3, 0.80},
    {8, 1650e3, 0.80}, {9, 2350e3, 0.79}, {10, 3200e3, 0.78}, {11, 4250e3, 0.72}, {12, 5000e3, 0.54},
    {15, 5000e3, 0.25}, {20, 5000e3, 0.11}, {25, 5000e3, 0.06},
  };
  wakes_Model model = {
    .rotor_diameter = 120, .hub_height = 90, .yaw_rate = 0.3, .yaw_exponent = 1.88,
    .storm = {.stop_speed = 25, .restart_speed = 22, .calm_seconds = 600},
    .curve = {.data = curve, .size = sizeof curve / sizeof curve[0]},
  };
  wakes_Site sites[] = {
    {.east = 0, .heading = 270}, {.east = 840, .heading = 270}, {.east = 1680, .heading = 270},
  };
  wakes_Settings settings = {.step_seconds = 10, .wake_seconds = 1800, .drift_ratio = 0.85};
  wakes_FarmOrProblem made = wakes_Farm_new(
    (wakes_ModelSlice){&model, 1}, (wakes_SiteSlice){sites, 3}, &settings);
  if (made.kind == wakes_FarmOrProblem_failed) stop_at(made.failed);

  // A new farm has no wakes in the air, so let them fill it for ten minutes.
  wakes_Farm farm = made.ok, trial;
  run(&farm, 60);

  // Turn the first turbine by 20 degrees in a fork, and run both farms for an hour.
  wakes_Farm_fork(&farm, &trial);
  wakes_NothingOrProblem steered = wakes_Farm_steer(&trial, 0, 20);
  if (steered.kind == wakes_NothingOrProblem_failed) stop_at(steered.failed);
  long long without = run(&farm, 360), with = run(&trial, 360);
  printf("The row makes %lld Wh unsteered and %lld Wh steered, a gain of %lld Wh.\n",
         without, with, with - without);

  wakes_drop_Farm(&trial);
  wakes_drop_Farm(&farm);
}
```
Build the library and run the program from this folder:
```sh
stet build --lib c wakes.stet -o dist/c
cc -O2 -iquote dist/c hosts/c/example.c dist/c/libwakes.a -pthread -lm -o dist/example
dist/example
```
```text
The row makes 3353577 Wh unsteered and 3444900 Wh steered, a gain of 91323 Wh.
```
**Only this comparison gives a command's gain.** A fall in the wake loss doesn't, and nor does a turbine's share of it.

To ship the library, build it with `release` in place of `build`.

## The demo
hosts/c/demo.c makes the same trial in a wind that wanders, and shows where the energy goes. Its turbine is in hosts/c/sample.h, and is the same as the example's.
```sh
cc -O2 -iquote dist/c hosts/c/demo.c dist/c/libwakes.a -pthread -lm -o dist/demo
dist/demo 20
```
The steered turbine, T0, loses power at once. The one behind it starts to gain two minutes later, when the steered wake arrives:
```text
Change in power after T0 is told to turn 20 degrees, in kW
minute        T0        T1        T2
     1      -181        +0        +0
     2      -216        +8        +0
     3      -195      +383        +0
...
Half an hour with T0 turned
  T0  made  862661 of  964375 Wh, and lost 101714 to misalignment and      0 to wakes
  T1  made  623553 of  964375 Wh, and lost      0 to misalignment and 340822 to wakes: 340822 to T0
  T2  made  525766 of  964375 Wh, and lost      0 to misalignment and 438609 to wakes: 76956 to T0, 361653 to T1
  All made 2011980 of 2893125 Wh, and lost 101714 to misalignment and 779431 to wakes: 417778 to T0, 361653 to T1

Steering cost 101714 Wh in misalignment, and changed the wake loss by -139185 Wh.
Steering helps: +37472 Wh (+1.9%).
```
Start your own program from hosts/c/demo.c, and from hosts/c/sample.h, which describes a turbine. To ship the library, build it with `release` in place of `build`.

## The calls
dist/c/wakes.h documents each call and field.

| Call | What it does | Free its result with |
|-|-|-|
| `wakes_Farm_new` | Makes a farm from models, sites and settings, with no wakes in the air yet | `wakes_drop_Farm` |
| `wakes_Farm_steer` | Tells a turbine to hold an offset from the wind | |
| `wakes_Farm_limit_power` | Gives a turbine a limit in watts, or replaces it | |
| `wakes_Farm_lift_limit` | Lifts that limit | |
| `wakes_Farm_stop_for_service` | Stops a turbine for service | |
| `wakes_Farm_release_from_service` | Ends that stop | |
| `wakes_Farm_step` | Runs one step in the given wind | |
| `wakes_Farm_readings` | Gives each turbine's wind, heading, storm and service stops, power, possible power and losses in that step | `wakes_drop_ReadingList` |
| `wakes_Farm_statement` | Gives one turbine's energy, possible energy and losses, and who caused its wake loss, in watt-hours | `wakes_drop_Statement` |
| `wakes_Farm_group_statement` | Gives one such statement for a list of turbines together | `wakes_drop_Statement` |
| `wakes_Farm_reset_accounts` | Starts the statements again from zero | |
| `wakes_Farm_fork` | Copies a farm, so that you can try a command on the copy | `wakes_drop_Farm` |
| `wakes_Problem_message` | Says why a call was refused | `wakes_drop_Text` |

Units are meters, seconds, watts and degrees. **Angles are clockwise from above,** as on a compass, so a positive offset sends the wake to the left, looking downwind. Some other wake tools use the opposite sign. A bad number, such as a NaN, is refused with a `wakes_Problem`, and farm/problem.stet has the ranges. Forks can run on separate threads, but nothing else may use a farm during a call that changes it.

With 100 turbines and one-second steps, a step takes about 0.09 ms, so a day takes 8 seconds, and a fork takes 3 ms. A step's time grows with the square of the number of turbines, to tens of milliseconds at the limit of 2,000. That many turbines take 1.2 GB with the longest `wake_seconds` in one-second steps, and each fork takes as much again. Each turbine also keeps its own copy of its power curve.

## Power limits and service stops
**A limit** is from 0 to 1,000,000,000 W, and is rounded down to whole watts. The turbine makes the lesser of its limit and what it would otherwise make, and still follows the wind. Its wake's thrust, after the cap of 0.9, is multiplied by its power divided by what it would otherwise make. A limit of 0 always leaves no wake, and any other limit that takes no power away leaves the wake as it is.

**With a thrust near the cap of 0.9, a slight limit can deepen the wake, and so cost the turbine behind.** Less thrust usually weakens a wake, but it also starts it narrower. If the demo's turbine had a thrust of 0.9 at 8 m/s, holding it to 92% of its power would cost a neighbor 420 m behind 9.7%.

**A turbine that's stopped for service** makes no power and no wake, and doesn't turn at all. It still accepts offsets and limits, which apply once it's released. It then turns from where it stood, at its yaw rate. Storms and calms are still judged at its rotor, so service neither shortens nor lengthens a calm period, and it runs only when neither holds it. In a reading, `is_stopped_for_service` means service alone, and `is_stopped` a storm alone.

A new farm has no limits and no service stops. These commands take full effect in the next step, and change no reading, statement or wake in the air. Repeating one, or lifting what isn't there, is accepted and changes nothing. A fork keeps limits and service stops, and so does resetting the accounts.

## Where the energy went
Readings have these figures in watts, and statements in watt-hours. **What was produced and the five losses add up exactly to `possible`.**

| Figure | What it is |
|-|-|
| `possible` | What the curve gives for the free wind, facing it, whatever the stop speed |
| `service_loss` | All of the possible while the turbine is stopped for service, even in a storm |
| `storm_loss` | Otherwise, all of the possible while a storm holds it |
| `limit_loss` | Otherwise, whatever of the possible is above its limit |
| `misalignment_loss` | What its heading would then still cost it, in the free wind and under that limit, whether it's steered or just lags the wind |
| `wake_loss` | How much more it would make in the free wind, with the same heading, limit and stops. So a turbine that reaches its limit either way blames nobody |

Only the wake loss can be negative. In a statement, the energy produced and the wake loss are rounded to the nearest watt-hour. Each other loss is its exact total rounded up or down, and the possible is within 1 Wh of its own.

**A share says whose wake it was, and not what a command would win back.** Wake loss can also fall just because the waked turbine turned aside. To find a command's gain, try it on a fork, and compare what the two farms produce.

## One statement for a group
To see whether a row or the whole farm gained, give its turbines to `wakes_Farm_group_statement`:
```c
int64_t row[] = {0, 1, 2};
wakes_StatementOrProblem total = wakes_Farm_group_statement(&farm, (wakes_IntSlice){row, 3});
```
It has the same form as one turbine's statement, and covers the same period. Asking changes nothing in the farm.

- Each figure is the group's total, **rounded once from the exact totals,** so it may differ from the sum of the turbines' own statements. However large the group, the energy produced and the wake loss are to the nearest watt-hour, and every other figure and each share is within 1 Wh.
- There's one share for each turbine that cost the group something, whether it's in the group or not. Shares are in the order of the sites, without zeros, and may be negative.
- The list's order doesn't matter, and a turbine that's named twice counts once. A group of one gives exactly that turbine's own statement, and an empty list gives all zeros and no shares.
- A list with an unknown turbine is refused, and the problem names the first one.

A statement for all of 2,000 turbines takes about 10 ms.

## Choosing a step
`step_seconds` is from 1 to 60, and `wakes_Farm_new` refuses anything else. **To run a ten-minute record, hold its wind for 60 steps of 10 s.**

Three errors remain. A step uses the wakes as they are at its start, so a wake can be felt up to a step late. And one marker stands for a whole step's air, so after a sharp turn of the wind a wake can be misplaced by up to about a step's drift. At 10 m/s with a `drift_ratio` of 0.85, that's 85 m in steps of 10 s, and 510 m in steps of 60 s. Last, a turbine runs a whole step at the heading that it reaches by the end of it. So a turn takes effect up to a step early, and lagging the wind costs too little: in steps of 60 s, the demo's turbine follows a shift of 18 degrees for free. Shorter steps shrink all three.

## Three inputs that can mislead
Each of these may be meant, so it's accepted without a warning. The row here is three of the demo's turbines, 840 m apart, with steps of 10 s and a `drift_ratio` of 0.85.

**Make `wake_seconds` at least the longest distance that matters, divided by the drift speed in the lightest wind that matters.** The drift speed is the wind's speed times `drift_ratio`, so the row's 1,680 m need 495 s at 4 m/s. A wake that needs longer never arrives. At 8 m/s the row loses 1,596,423 Wh an hour, but with a `wake_seconds` of 120 it loses nothing.

**Always set the wind's `turbulence`.** C makes it 0 if you leave it out, and about 0.06 is usual offshore. Too low a value keeps wakes narrow and deep, which flatters steering. At 8 m/s, steering the row's first turbine by 20 degrees gains 34% with a turbulence of 0, against 3% at 0.06.

**Give the curve all the way up to the stop speed.** Above its last point, a turbine keeps that point's thrust as well as its power, so a curve that ends at full power leaves far too deep a wake in strong winds. With the demo's curve cut off at 12 m/s, a gust from 24 to 28 m/s stops only the row's first turbine. With the whole curve it stops all three.

## The model
A marker is a slice of a Gaussian wake. It widens faster in turbulent air, including the turbulence that other wakes add, and moves sideways if its rotor was misaligned. A thrust coefficient above 0.9 makes the same wake as 0.9. farm/marker.stet names the sources. The wakes at a rotor combine as the root of the sum of their squares, and the loss is split by those squares. The constants come from the literature, and haven't been fitted to any farm's measurements.

A wake ends four of its own standard deviations from its center. If no part of a rotor's disc is inside that, the wake gives it no slowing, no turbulence and no share. Hub heights and steering count. Otherwise its slowing and its turbulence are averaged over the disc, which is taken as square to the wake, however its own turbine is turned:

| The rotor is | Each wake's slowing is this close to the true average |
|-|-|
| Larger than the one that made the wake | 0.05% of the free wind |
| The same size, or smaller | 0.65% of the free wind. That's for an equal rotor at the side of the deepest wake, and it's closer for a smaller rotor or a wider wake |

So there's a small jump between an equal rotor and a slightly larger one.

Storms and calms are judged by the wind at each turbine's own rotor, wakes included, so a sheltered turbine may run on after the front row has stopped.

**Blade loads aren't modeled, so your control program has to limit its own offsets in strong winds.** There a rotor can turn aside and still make its full power, so steering looks free, and an optimizer will steer hard.

## What's proved
These hold for the exported calls, on every input, and they take the physics as given. The claims are in wakes.stet, proofs/ and farm/marker.stet. The proofs assume that C passes valid pointers and handles, and only a `wakes_Problem` that the library made.

**Wakes**
- A change at one turbine affects another only after its wake has traveled there. Take two farms with the same sites, rotors, settings and winds, but different commands. A turbine that's the same in both stays the same until a marker that differs reaches it.
- A marker reaches a rotor only if it has drifted as far as the two sites are apart, and toward that rotor's side (farm/proofs/reach_rules.stet). So just after the wind reverses, a wake that blows back can reach a rotor that's now upwind.
- A marker doesn't reach a rotor if no part of the disc is within four standard deviations of its center, whatever the two rotors' sizes. So it doesn't slow that rotor, and isn't blamed.
- A rotor's wind is slowed by each marker that reaches it, and by nothing else. But only one marker of each other turbine counts: the newest that has drifted far enough. So after a turn of more than 90 degrees, an older stretch of the same wake can cross the rotor without being felt.
- In a step, each turbine releases one marker, which depends only on its own model, limit and reading.
- In a step, every marker moves downwind by the wind's speed times the drift ratio and the step's length, and is otherwise unchanged. It's dropped once it's older than `wake_seconds`, rounded up to whole steps, so a wake that needs longer never arrives.

**Accounts**
- In every reading and statement, what was produced and the five losses add up exactly to the possible, and only the wake loss can be negative.
- A reading's possible and losses are as the table above says.
- A step's wake loss is charged only to the turbines whose wakes have reached that rotor. If none has, there's no wake loss.
- That loss is split by the same weights that combine the wakes, to within a watt.
- A statement's figures are what its readings add up to: the energy produced and the wake loss to the nearest watt-hour, and the rest to within 1 Wh. For a group, each turbine counts once.
- A statement's shares add up exactly to its wake loss. Each is within 1 Wh of what that turbine was charged, and no charge of 1 Wh or more is left out. They're in the order of the sites, and none is zero. That goes for a group too.
- A group of one gives exactly that turbine's own statement. The same turbines give the same statement, in any order and however often each is named.

**Turbines**
- A storm stop begins when the wind in a turbine's reading is above its stop speed, and for no other reason, and the turbine makes no power while it lasts. It ends in the first calm step after that wind has been calm for the full period without a break, no sooner and no later, with or without service.
- From a service stop until its release, a turbine makes no power and doesn't turn. Its reading says so in just those steps.
- No turbine makes more than its curve gives for its wind, or anything while it's 90 degrees or more off the wind.
- No turbine exceeds its limit. If neither service nor a storm holds it, it makes the lesser of its limit and what it would otherwise make.
- In a step, a turbine that isn't stopped for service turns toward the wind's direction plus its latest offset, the short way, as far as its yaw rate allows and no further. It runs the whole step at that new heading. Angles are rounded to the nearest 0.001 degrees, and that rate is rounded down to 0.001 degrees a second.

**Calls**
- No farm is made with a step longer than 60 s.
- A new farm has nothing in the air. Each turbine has its own site's place, heading and model, and starts out running, with no offset, no limit and an empty account.
- An accepted command sets that turbine's offset, limit or service stop, and a reset empties the accounts. Neither changes anything else, in any turbine or in the air. A fork starts out identical to its original.
- A farm is made exactly when its settings, models and sites are valid, and no two sites are closer than the sum of their rotors' radii.
- A step or a command is refused only for a number that's out of range, an unknown turbine, or accounts that hold a century. A refused call changes nothing.
- A group is refused exactly when its list has an unknown turbine, and the problem names the first.
- No input can make a sum overflow or a call panic, apart from the one check below.

## What's checked at run time
A step checks that each wake's deficit is a number, and no more than the whole wind (`Hit.of`). A failure there, or running out of memory in any call, isn't a `wakes_Problem`. It aborts the process unless the call is inside `wakes_TRY`.

## What's only tested
None of these is proved, and that includes all of the physics. The proofs take as given what a turbine would make in each wind and at each heading, how wide, deep and turbulent a wake is, and how far steering moves it.

| What is only tested | How it's tested |
|-|-|
| The curve is read correctly, in each wind and at each heading. | It's compared with worked values and with the plain version. |
| A wake has the right width, depth and turbulence. | It's compared with worked values and a momentum balance (farm/marker.tests). |
| A wake never gets stronger with distance, and has no jump anywhere around a turbine. | Drawn wakes are followed downwind (farm/marker.tests) and all the way around (tests/reach.tests). |
| Steering, a limit or a stop changes a wake as it should. | There are examples in wakes.tests, and it's compared with the plain version. |
| A wake gives each rotor that it touches the right slowing and turbulence, to the 0.05% or 0.65% above. | Drawn pairs of rotors from 1 to 1,000 m, with any hub heights and with steering, are compared with the true average over the disc (tests/rotors.tests). |
| A wake that misses a rotor adds no turbulence there. | It's tried on the same drawn pairs. |
| The weight that combines wakes and splits their loss is the square of a wake's deficit. | Winds and shares are compared with the plain version. |
| A refusal gives the right reason. That's proved only for a group. | There are examples in Stet and in C. |
| The check in `Hit.of` never fails. The prover can't follow `exp`, `sin`, `cos` or `hypot`. | Packed and scattered farms are run at the ends of every range (tests/extremes.tests). |
| After a sharp turn, a wake is misplaced by no more than about a step's drift. | A turbine may only be blamed if the widest wake that it could make is within that distance of the rotor (tests/reach.tests). |
| The C interface works, including forks on several threads and large farms. | test/hosts.sh runs the programs in hosts/c. |

Three sets of tests try the whole library on random farms in changing weather, with random offsets, limits and service stops:
- tests/plain.tests is the plain version, which is slow and shares no code with the library. The winds, turbulence, powers, losses and shares are compared with it, as are the shares of every group.
- tests/rules.tests tries the rules in NOTES.md from outside.
- tests/reach.tests follows the air by itself. It checks that steering, a limit, a service stop, an early storm stop, another rotor or another heading is never felt or blamed upwind, off to one side or too soon.

## Working on the library
| Where | What's there |
|-|-|
| wakes.stet | The calls that C makes, with their claims |
| groups.stet, farm/ | The rest of the code that runs |
| proofs/, farm/proofs/ | Rules and lemmas that are only for proofs, and never run. The prover saves its long searches in proofs/found/ |
| wakes.tests, farm/*.tests | Each module's own tests |
| tests/ | Tests of the whole library, mostly on random farms |
| hosts/c/ | The example, the demo, a load test and the C tests, whose helpers are all in testing.h |

To check a change, run `stet prove --thorough` and then `stet test --thorough --scripts`. NOTES.md has the rules that must always hold, and the few others that aren't given here.
