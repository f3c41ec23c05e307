# Reviews
The bug below is fixed, and the owner has settled all twelve questions. NOTES.md and README.md have the
answers.

## 2027-01-08, at 62f272b
**No bug found.**

### What was tried
All of it went through the built C library, with callers that aren't committed.
- 15,000 random farms of up to 9 turbines, for 200 steps each, with random commands, resets and forks.
  They had mixed rotors, curves that cut out or fall, far origins, dead calms, reversals and the ends of
  the ranges. Powers, storm stops and yaw rates matched a separate model, and 300,000 group statements
  matched their readings. Listing the sites in another order changed no reading. Nothing panicked.
- 2,000 pairs with random steps, gaps, directions and changing speeds. An offset, a limit or a service
  stop was never felt before the air had covered the gap, and was always felt as soon as it had.
- One steered row, turned to three directions in steps of 1, 10 and 60 s, gave the same watts in all.
- Empty, repeated and unknown lists, a null list, the ends of `int64_t`, and a farm with no sites.
- Overwriting the models and sites after `wakes_Farm_new`, forks that are made on one thread and freed on
  another, a caller with other rounding modes or floating-point traps, and a full heap in `wakes_TRY`.
- 2,000 turbines: a step took about 50 ms, or 110 ms when packed in a turbulence of 1, and a statement
  for all of them 7 ms. The demo's totals and README.md's 9.7% for a slight limit came out as written.

### For the owner to decide
These follow the rules as they're written, but could mislead a user. Unless it's given, each has the
demo's turbine heading 270, steps of 10 s, wakes kept 1,800 s, a drift ratio of 0.85, and 8 m/s from 270
with turbulence 0.06.

1. **Should a turn take time within a step?** A turbine runs a whole step at the heading that it only
   reaches at the end of it. So long steps hide the cost of lagging the wind, and bring steering's
   effect forward. README.md named only two errors of a long step, and now names this one too.
   - One turbine, with ten minutes of wind from 288: its misalignment loss is 738 Wh in steps of 1 s, 578
     in steps of 10 s, and **0** in steps of 60 s, though the turn takes a minute. Over a day of drawn
     ten-minute records, the three gave 11,294, 7,743 and 182 Wh, of a possible 39,600,000.
   - Sites at (0, 0) and (810, 0), with ten minutes of wind, and then turbine 0 steered by 18. In the
     step that starts 120 s later, turbine 1 gains 110 W with steps of 1 s, and the full 269,993 W with
     steps of 60 s. The turn and the travel together take 179 s.

   It isn't counted as a bug, since the cases of the ticket on long steps have this in their numbers.
2. **Should an older stretch of a wake count after a sharp turn?** NOTES.md says that it's left out if
   the wind reverses, but a turn of 110 degrees is enough. Put sites at (0, 0) and (292, 846), with steps
   of 1 s, and run 900 s from 270 and then 133 s from 160. The old wake is now centered on turbine 1,
   whose wind reads the full 8 m/s. With the site at (444, 886) and a turn to 170, it reads 6.95.
3. **Should a turbine be blamed by one that's now upwind of it?** "Downwind" goes by where a marker has
   drifted, and not by the present wind. Put turbine 0 at (0, 0), and turbine 1 at (840, 0), heading 90
   and stopped for service. Run 20 minutes, release it, reset the accounts, and run two minutes from 90.
   Turbine 1 is now in front, and charges 18,824 Wh to turbine 0, whose old wake is blowing back.
4. **Should the caller be told when `wake_seconds` is too short?** The row at 0, 840 and 1,680 m loses
   1,596,423 Wh an hour to wakes. With `wake_seconds` 120 it loses **nothing**, with no warning, so
   steering could only look like a cost. At 1,800 s the effect is small: of 12 turbines 1 km apart in
   4.5 m/s, the last loses 0.3% too little, and blames none of the first five.
5. **Should a wake fade with time, or as the wind rises?** It fades only with distance, and takes a fixed
   fraction of the present wind. Both cases have sites at (0, 0) and (840, 0), after ten minutes of wind.
   - Stop turbine 0 for service, and run 25 minutes of dead calm and then five at 8 m/s. The old wake is
     as deep as ever, and turbine 0 is charged 31,557 Wh for those five.
   - Or run 30 s at 30 m/s. The wake that was made at 8 m/s now takes 6.7 m/s, so turbine 1 reads
     23.3 m/s and runs through a gust that stops turbine 0.
6. **Should a turbine turn through the wind between two large offsets?** Told to go from +90 to -90, it
   turns clockwise, as in any tie, and so passes with its back to the wind.

The owner has already settled two other gaps, which behave as documented: a slight limit near the thrust
cap can cost the turbine behind, and steering is free in strong winds.

## 2027-01-08, at c0e4a13: a second review
**One small bug found,** in farms that mix sizes of rotor. This review looked where the one above
didn't, and uses the same defaults.

### The bug
**A large rotor blames a smaller turbine whose wake passes clear of it.**
- **Input.** Make two models from the demo's turbine: one with a rotor of 80 m on a hub of 70 m, and one
  with 236 m on 150 m. Put the small one at (0, 0) and the large one at (400, 240). Run 60 steps, reset
  the accounts, and run 360.
- **The right answer** is no wake loss and no shares. NOTES.md says that a wake ends four standard
  deviations from its center, and its rule 3 that a turbine is never blamed unless its wake reached the
  rotor. The standard deviation there is 32.8 m, so the wake ends 131 m from its center, and the nearest
  blade tip is 135 m from it.
- **What it did.** Turbine 1 lost 1,766 Wh, all to turbine 0. At (400, 300), where the wake ends 58 m
  short of the blades, it still lost 134 Wh. With the demo's own turbine at (0, 0), that site is 12 m
  clear, and lost 585 Wh.

The false charges that were seen are under 0.2% of the possible, and there were none between equal
rotors. Question 1 below has larger errors in the same kind of farm.

### What was tried
All of it went through the C library from `stet release`, with callers that aren't committed.
- Rotors of 80 to 236 m were moved across a wake, and compared with a numerical average over the disc.
  Equal rotors, and a small one behind a large one, were within 0.5% of the wind.
- 1,500 random farms, with commands and changing weather, were rotated, halved in size, given a twin farm
  far away, given a turbine that's stopped or limited to 0, given a finer curve, and given negative
  directions. No power changed by a watt. Four changed when mirrored, each after a tie that turns clockwise.
- A full century of four 1 GW turbines, whose joules together pass `int64_t`. The group's possible and
  wake loss were right, the next step was refused, and a reset let it run again.
- Eight threads with small stacks forked and questioned one farm at once. They agreed with each other and
  with `stet build`'s library, and valgrind found no leak, bad access or race, in refused calls either.
- A bad value in each field of a model, a site, the settings and the wind gave the right message. The
  demo took or refused 15 odd arguments as it should, and the header compiles as C99 and as C++.
- 2,000 turbines with the longest `wake_seconds` took 1.27 GB, and a list of ten million turbines 22 ms.
- Winds around the curve's first speed, and slight limits on the demo's turbine from 4 to 11 m/s, which
  never cost the turbine behind.

### For the owner to decide
These break no written rule, but could mislead a user. "The row" is at 0, 840 and 1,680 m. Figures in
watt-hours are for an hour, after ten minutes of wind and a reset, unless another time is given.

1. **How close should a large rotor's wind be to the true average over it?** Take the bug's two models.
   At (500, 0) the large one loses 161,001 Wh, where the same wake averaged over its disc gives about
   202,000. At (500, 180) it loses 12,593 Wh, against about 2,000. So moving a wake off a large rotor
   looks less useful than it is. README.md doesn't say that the average is an approximation.
2. **Should README.md warn that a share isn't what acting on that turbine would win back?** In the row,
   turbine 2 makes 927,464 Wh, and charges 311,177 to turbine 0. Stop turbine 0 for service, and turbine 2
   makes **less**, 776,113 Wh. Steer turbine 0 by 20 instead, and its share falls to 91,215 Wh, while
   turbine 2 again makes less, 892,680 Wh. Only comparing forks tells what a command gains.
3. **Should it also warn that the wake loss can fall when no wake has moved?** Steer the row's last
   turbine by 30. The farm's wake loss falls by 146,754 Wh, and 379,267 Wh go to misalignment, though the
   turn really cost 232,513. The demo's line on what steering cost and changed would mislead for any
   turbine that's in a wake.
4. **Should a curve that ends below the stop speed be refused?** Its last thrust is kept, as well as its
   last power. End the demo's curve at 12 m/s, where it reaches full power. In 14 m/s the row then loses
   217,060 Wh to wakes, and with the whole curve nothing. After ten minutes of 24 m/s, a gust of 28 stops
   only turbine 0, and with the whole curve all three.
5. **Should very low turbulence be refused, or warned of?** A C caller that leaves out `.turbulence` gets
   0. Steering the row's first turbine by 20 then gains **34%**, against 21% at 0.02 and 3.0% at 0.06. A
   lone turbine 10 km downwind loses 37% of its power, against 2.2% at 0.06.
6. **Should the caller be able to start a turbine in a storm stop?** After a gust of 26 m/s, an hour of
   24 m/s makes nothing. A control program that restarts just after the gust has to make a new farm,
   whose turbine makes 5,000,000 Wh in that hour, unless the gust is replayed first.
