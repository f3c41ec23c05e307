# Notes

## Open questions about the spec
None.

## Rules that must always hold
1. A change at one turbine affects another only after its wake has traveled there.
2. The losses attributed to other turbines add up exactly to my turbine's wake loss, in whole
   watt-hours.
3. A turbine is never blamed for a loss unless its wake reached the rotor that lost.
4. A turbine stopped by a storm makes no power, and restarts after the full calm period, no sooner
   and no later.
5. No turbine turns faster than its yaw rate.
6. A bad number is refused with a reason, and the refused call changes nothing.
7. Trying a command on a copy of the farm never disturbs the original.
8. A command changes only its turbine's offset, and a reset only the accounts.
9. No accepted input aborts the control program, unless memory runs out.
10. No turbine makes more than its power curve gives for the wind at its rotor, however it's turned.
11. No farm is ever made with a step longer than 60 s.

## Other rules
- Each step has one free wind for the whole farm, the same at every turbine and height, so a front
  doesn't cross the farm gradually.
- Storms and calms are judged by the wind at the turbine's own rotor, wakes included. A sheltered
  turbine may run on after the front row has stopped.
- Wake loss is measured against the same turbine, with the same heading and storm state, in the free
  wind. What a turbine gives up by turning aside or stopping isn't wake loss.
- A wake loss can be negative. If a power curve falls in high winds, slower air raises the power, and
  the gain is attributed as a loss is.
- Turning aside is free in strong winds, as long as the misaligned rotor can still reach its curve's
  power, and its wake gets weaker too. Blade loads aren't modeled.
- Memory is limited only through the number of sites and `wake_seconds`, and a curve may be any
  length. Running out of memory aborts a caller that doesn't use `wakes_TRY`.
- `Hit.of` checks at run time that each wake's deficit is a number, and no more than the whole wind.
  A failure there is a panic, and not a `wakes_Problem`.
- A rotor feels one marker of each other turbine: the newest that's at least as far from that turbine
  as the rotor is. If the wind reverses, an older stretch of the same wake isn't counted as well.
- A wake only reaches a rotor that's more than a millimeter downwind. If the rotor is further to one
  side than downwind, the wake is scaled by that ratio, so it dies away as the two come abreast.
- A marker waits out a dead calm where it is. It's dropped once it's older than `wake_seconds`,
  rounded up to whole steps, so a wake that needs longer than that never arrives.
- A wake ends four standard deviations from its center, or where it's under 0.003% of the wind.
- A wake keeps its first width and depth for some way, about 4 diameters in usual offshore air and
  longer in smoother air, before it widens and fades. It never gets stronger.
- A thrust coefficient above 0.9 makes the same wake as 0.9.
- A turbine follows the free wind's direction plus its offset, with no dead band, even while it's
  stopped. It turns the short way, and clockwise in a tie. Cable twist isn't modeled.
- A turbine that's stopped, below its curve's first speed, or 90 degrees or more off the wind makes no
  power and no wake. Above its curve's last speed it keeps the last values, until its stop speed.
- Just above its curve's first speed, a misaligned rotor may make no power and still leave a wake.
- Every turbine starts out running. Stopping and restarting are instant.
- The calm period is rounded up to whole steps, and the step of the restart has to be calm too.
- A statement is rounded from exact totals, so a share may move by 1 Wh between two statements while
  that wake is elsewhere. To get a period's own shares, reset the accounts at its start.
- Two sites can't be closer than the sum of their rotors' radii.
