# Reviews

## 2027-01-08, at 62f272b
**No bug found.**

### What was tried
All of it went through the built C library, with callers that aren't committed.
- 15,000 random farms of up to 9 turbines, for 200 steps each, with random commands, resets and forks.
  They had mixed rotors, curves that cut out or fall, far origins, dead calms, reversals and the ends of
  the ranges. Powers, storm stops and yaw rates matched a separate model, and 300,000 group statements
  matched their readings. Listing the sites in another order changed no reading. Nothing panicked.
- 2,000 pairs with random steps, gaps, directions and changing speeds. An offset, a limit or a service
  stop was never felt before the air had covered the gap, and was always felt as soon as it had.
- One steered row, turned to three directions in steps of 1, 10 and 60 s, gave the same watts in all.
- Empty, repeated and unknown lists, a null list, the ends of `int64_t`, and a farm with no sites.
- Overwriting the models and sites after `wakes_Farm_new`, forks that are made on one thread and freed on
  another, a caller with other rounding modes or floating-point traps, and a full heap in `wakes_TRY`.
- 2,000 turbines: a step took about 50 ms, or 110 ms when packed in a turbulence of 1, and a statement
  for all of them 7 ms. The demo's totals and README.md's 9.7% for a slight limit came out as written.

### For the owner to decide
These follow the rules as they're written, but could mislead a user. Unless it's given, each has the
demo's turbine heading 270, steps of 10 s, wakes kept 1,800 s, a drift ratio of 0.85, and 8 m/s from 270
with turbulence 0.06.

1. **Should a turn take time within a step?** A turbine runs a whole step at the heading that it only
   reaches at the end of it. So long steps hide the cost of lagging the wind, and bring steering's
   effect forward. README.md named only two errors of a long step, and now names this one too.
   - One turbine, with ten minutes of wind from 288: its misalignment loss is 738 Wh in steps of 1 s, 578
     in steps of 10 s, and **0** in steps of 60 s, though the turn takes a minute. Over a day of drawn
     ten-minute records, the three gave 11,294, 7,743 and 182 Wh, of a possible 39,600,000.
   - Sites at (0, 0) and (810, 0), with ten minutes of wind, and then turbine 0 steered by 18. In the
     step that starts 120 s later, turbine 1 gains 110 W with steps of 1 s, and the full 269,993 W with
     steps of 60 s. The turn and the travel together take 179 s.

   It isn't counted as a bug, since the cases of the ticket on long steps have this in their numbers.
2. **Should an older stretch of a wake count after a sharp turn?** NOTES.md says that it's left out if
   the wind reverses, but a turn of 110 degrees is enough. Put sites at (0, 0) and (292, 846), with steps
   of 1 s, and run 900 s from 270 and then 133 s from 160. The old wake is now centered on turbine 1,
   whose wind reads the full 8 m/s. With the site at (444, 886) and a turn to 170, it reads 6.95.
3. **Should a turbine be blamed by one that's now upwind of it?** "Downwind" goes by where a marker has
   drifted, and not by the present wind. Put turbine 0 at (0, 0), and turbine 1 at (840, 0), heading 90
   and stopped for service. Run 20 minutes, release it, reset the accounts, and run two minutes from 90.
   Turbine 1 is now in front, and charges 18,824 Wh to turbine 0, whose old wake is blowing back.
4. **Should the caller be told when `wake_seconds` is too short?** The row at 0, 840 and 1,680 m loses
   1,596,423 Wh an hour to wakes. With `wake_seconds` 120 it loses **nothing**, with no warning, so
   steering could only look like a cost. At 1,800 s the effect is small: of 12 turbines 1 km apart in
   4.5 m/s, the last loses 0.3% too little, and blames none of the first five.
5. **Should a wake fade with time, or as the wind rises?** It fades only with distance, and takes a fixed
   fraction of the present wind. Both cases have sites at (0, 0) and (840, 0), after ten minutes of wind.
   - Stop turbine 0 for service, and run 25 minutes of dead calm and then five at 8 m/s. The old wake is
     as deep as ever, and turbine 0 is charged 31,557 Wh for those five.
   - Or run 30 s at 30 m/s. The wake that was made at 8 m/s now takes 6.7 m/s, so turbine 1 reads
     23.3 m/s and runs through a gust that stops turbine 0.
6. **Should a turbine turn through the wind between two large offsets?** Told to go from +90 to -90, it
   turns clockwise, as in any tie, and so passes with its back to the wind.

The owner has already settled two other gaps, which behave as documented: a slight limit near the thrust
cap can cost the turbine behind, and steering is free in strong winds.
