# Notes

## Open questions about the spec
None.

## Rules that must always hold
1. A change at one turbine affects another only after its wake has traveled there. That goes for a
   power limit and a service stop too.
2. The losses attributed to turbines add up exactly to the wake loss of my turbine, or of my group,
   in whole watt-hours.
3. A turbine is never blamed unless its wake touched the disc of the rotor that lost, whatever their
   sizes.
4. A turbine stopped by a storm makes no power, and restarts after the full calm period, no sooner
   and no later. Service doesn't change that period, but a turbine runs only when neither holds it.
5. No turbine turns faster than its yaw rate.
6. A bad number is refused with a reason, and the refused call changes nothing.
7. Trying a command on a copy of the farm never disturbs the original.
8. A command changes only its turbine's offset, limit or service stop, and a reset only the accounts.
9. No accepted input aborts the control program, unless memory runs out.
10. No turbine makes more than its power curve gives for the wind at its rotor, however it's turned.
11. No farm is ever made with a step longer than 60 s.
12. In every reading and statement, what was produced, the wake loss and the service, storm, limit and
    misalignment losses add up exactly to the possible. Those four are never negative.
13. No turbine exceeds its limit, or produces or turns while it's stopped for service.
14. A group of one gives exactly that turbine's own statement.
15. The same turbines give the same statement, in any order and however often each is named.
16. In a farm whose rotors are all one size, every answer is as it was before larger rotors were
    given the true average.

## Other rules
- Each step has one free wind for the whole farm, the same at every turbine and height, so a front
  doesn't cross the farm gradually.
- Storms and calms are judged by the wind at the turbine's own rotor, wakes included. A sheltered
  turbine may run on after the front row has stopped.
- Wake loss is measured against the same turbine, with the same heading, storm state, limit and
  service stop, in the free wind. What it gives up by turning aside, stopping or being held back
  isn't wake loss.
- A share says whose wake it was, and not what a command would win back. Wake loss can also fall just
  because the waked turbine turned aside. Only comparing what forks produce gives a command's gain.
- The possible is what the curve gives for the free wind, whatever the stop speed. Service takes all
  of it, or else a storm does. Otherwise a limit takes what's above it, and misalignment is what the
  heading still costs in the free wind under that limit.
- A limit is from 0 to 1,000,000,000 W. That's checked before it's rounded down to whole watts, so
  1,000,000,000.5 is refused, and 0.9 is a limit of 0.
- A limit scales a wake's thrust, after the cap of 0.9, by the power that's made over the power that
  would be without it. A limit of 0 leaves no wake, even if it takes no power away.
- Less thrust also starts a wake narrower. So with a thrust near the cap of 0.9, a slight limit can
  deepen the wake a few diameters behind, and cost the turbine there.
- A turbine that's stopped for service accepts offsets and limits, which apply once it's released. Its
  reading still gives the wind at its rotor, and how far it faces from the wind.
- A wake loss can be negative. If a power curve falls in high winds, slower air raises the power, and
  the gain is attributed as a loss is.
- Turning aside is free in strong winds, as long as the misaligned rotor can still reach its curve's
  power, and its wake gets weaker too. Blade loads aren't modeled.
- Memory is limited only through the number of sites and `wake_seconds`, and a curve may be any
  length. Running out of memory aborts a caller that doesn't use `wakes_TRY`.
- `Hit.of` checks at run time that each wake's deficit is a number, and no more than the whole wind.
  A failure there is a panic, and not a `wakes_Problem`.
- A rotor feels one marker of each other turbine: the newest that's at least as far from that turbine
  as the rotor is. So after any turn of more than 90 degrees, an older stretch of the same wake can go
  unfelt.
- "Downwind" goes by where a marker has drifted, and not by the present wind. So a wake that blows
  back can be blamed by a turbine that's now in front.
- A wake only reaches a rotor that's more than a millimeter downwind. If the rotor is further to one
  side than downwind, the wake is scaled by that ratio, so it dies away as the two come abreast.
- A marker waits out a dead calm where it is. It's dropped once it's older than `wake_seconds`,
  rounded up to whole steps, so a wake that needs longer than that never arrives.
- A wake ends four of its own standard deviations from its center. If no part of a rotor's disc is
  inside that, the wake gives it no slowing, no turbulence and no share. Hub heights and the wake's
  steering count. The disc is taken as square to the wake, however its own turbine is turned.
- A rotor that's larger than the one that made a wake is slowed by that wake's true average over its
  disc, to within 0.05% of the free wind, and the added turbulence is averaged in the same way. Any
  other rotor gets a rougher average, so there's a small jump between an equal rotor and a larger one.
- A wake that would slow a rotor by under 0.003% of the wind doesn't count at all.
- A wake keeps its first width and depth for some way, about 4 diameters in usual offshore air and
  longer in smoother air, before it widens and fades. It never gets stronger.
- A wake fades only with distance, and not with time. It takes a fraction of the present wind,
  whatever wind it was made in.
- A thrust coefficient above 0.9 makes the same wake as 0.9.
- A turbine follows the free wind's direction plus its offset, with no dead band, even while a storm
  or a limit holds it. It turns the short way, and clockwise in a tie, even from an offset of 90 to
  -90. Cable twist isn't modeled.
- A turbine runs a whole step at the heading that it ends with.
- A turbine that's stopped, below its curve's first speed, or 90 degrees or more off the wind makes no
  power and no wake. Above its curve's last speed it keeps the last values, until its stop speed.
- Just above its curve's first speed, a misaligned rotor may make no power and still leave a wake.
- Every turbine starts out running. Stopping and restarting are instant.
- The calm period is rounded up to whole steps, and the step of the restart has to be calm too.
- A statement is rounded from exact totals, so a share may move by 1 Wh between two statements while
  that wake is elsewhere. To get a period's own shares, reset the accounts at its start.
- A statement's service, storm, limit and misalignment losses are each rounded up or down, so that its
  possible is within 1 Wh. So one may move by 1 Wh, either way, while nothing is added to it.
- A group's statement is rounded once, from the group's exact totals, so it may differ from the sum of
  its turbines' own statements. Asking for it changes nothing.
- A group's share is what that turbine cost all of its members, less what it gained them. So a loss
  and a gain that cancel leave no share, and a cost of under 1 Wh may leave none.
- A group's list may be any length, and is refused only for an unknown turbine, the first in the list.
- Two sites can't be closer than the sum of their rotors' radii.
