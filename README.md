# Wakes across a wind farm
A library for a control program in C, which tests whether turning one rotor aside helps those behind it. You give it the layout, the power curves, the wind and steering commands. In each step, every turbine releases a wake marker, which drifts with the wind, widens and fades. You get back each turbine's power, and its wake loss attributed to the turbines that caused it. Choosing the commands is up to you.

## Try it
```sh
stet build --lib c wakes.stet -o dist/c
cc -O2 -iquote dist/c hosts/c/demo.c dist/c/libwakes.a -pthread -lm -o dist/demo
dist/demo 20
```
The demo turns the first of three turbines by 20 degrees. It pays at once, and the second gains two minutes later:
```text
Change in power after T0 is told to turn 20 degrees, in kW
minute        T0        T1        T2
     1      -181        +0        +0
     2      -216        +8        +0
     3      -195      +383        +0
...
Half an hour with T0 turned
  T0 made  862661 Wh and lost      0
  T1 made  623553 Wh and lost 340822: 340822 to T0
  T2 made  525766 Wh and lost 438609: 76956 to T0, 361653 to T1

Steering helps: +37471 Wh (+1.9%).
```
Start your own program from hosts/c/demo.c, and from hosts/c/sample.h, which describes a turbine. To ship the library, build it with `release` in place of `build`.

## The calls
dist/c/wakes.h documents each call and field.

| Call | What it does | Free its result with |
|-|-|-|
| `wakes_Farm_new` | Makes a farm from models, sites and settings, with no wakes in the air yet | `wakes_drop_Farm` |
| `wakes_Farm_steer` | Tells a turbine to hold an offset from the wind | |
| `wakes_Farm_step` | Runs one step in the given wind | |
| `wakes_Farm_readings` | Gives each turbine's wind, heading, storm state, power and wake loss in that step | `wakes_drop_ReadingList` |
| `wakes_Farm_statement` | Gives one turbine's energy, its wake loss and who caused that, in watt-hours | `wakes_drop_Statement` |
| `wakes_Farm_reset_accounts` | Starts the statements again from zero | |
| `wakes_Farm_fork` | Copies a farm, so that you can try a command on the copy | `wakes_drop_Farm` |
| `wakes_Problem_message` | Says why a call was refused | `wakes_drop_Text` |

Units are meters, seconds, watts and degrees. **Angles are clockwise from above,** as on a compass, so a positive offset sends the wake to the left, looking downwind. Some other wake tools use the opposite sign. A bad number, such as a NaN, is refused with a `wakes_Problem`, and farm/problem.stet has the ranges. Forks can run on separate threads, but nothing else may use a farm during a call that changes it.

With 100 turbines and one-second steps, a step takes about 0.08 ms, so a day takes 7 seconds, and a fork takes 3 ms. A step's time grows with the square of the number of turbines, to tens of milliseconds at the limit of 2,000.

## The model
A marker is a slice of a Gaussian wake. It widens faster in turbulent air, including the turbulence that other wakes add, and moves sideways if its rotor was misaligned. farm/marker.stet names the sources. The wakes at a rotor combine as the root of the sum of their squares, and the loss is split by those squares. The constants come from the literature, and haven't been fitted to any farm's measurements.

## What's proved
- A statement's shares add up exactly to its wake loss. Its totals are what the readings add up to, to the nearest watt-hour.
- A step's loss is charged only to the turbines whose wakes were found at that rotor. Finding them, and the size of each one's part, are only tested.
- A marker acts on a rotor only once it's at least as far from its own turbine as that rotor is. How markers drift and how those distances are measured are only tested, and so is the rule that follows for the whole farm, that no change is felt early.
- A turbine is stopped whenever the wind in its reading is above its stop speed, and makes no power while it's stopped. It restarts only after that wind has been calm for the full period without a break. That it then does restart is only tested.
- In a step, no turbine turns further than its yaw rate allows, with that rate rounded to 0.001 degrees a second.
- A step or a command is refused only for a number that's out of range, or a century of full accounts, and then it changes nothing. A fork starts out identical to its original.

## What's only tested
The wake formulas are tested against worked values and a momentum balance. On random farms in changing weather, the winds, powers and shares are compared with a plain version, and the rules in NOTES.md are tried from outside. The programs in hosts/c test the C interface, forks on several threads, and large farms.

Indexes and sums are checked at run time, and a failed check, or running out of memory, aborts the process unless the call is inside `wakes_TRY`. That no accepted input fails one is tested at the ends of the ranges, and isn't proved.
