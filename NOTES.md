# Notes

## Open questions about the spec
None.

## Rules that must always hold
1. A change at one turbine affects another only after its wake has traveled there. That goes for a
   power limit and a service stop too.
2. The losses attributed to turbines add up exactly to the wake loss of my turbine, or of my group,
   in whole watt-hours.
3. A turbine is never blamed unless its wake touched the disc of the rotor that lost, whatever their
   sizes.
4. A turbine stopped by a storm makes no power, and restarts after the full calm period, no sooner
   and no later. Service doesn't change that period, but a turbine runs only when neither holds it.
5. No turbine turns faster than its yaw rate.
6. A bad number is refused with a reason, and the refused call changes nothing.
7. Trying a command on a copy of the farm never disturbs the original.
8. A command changes only its turbine's offset, limit or service stop, and a reset only the accounts.
9. No accepted input aborts the control program, unless memory runs out.
10. No turbine makes more than its power curve gives for the wind at its rotor, however it's turned.
11. No farm is ever made with a step longer than 60 s.
12. In every reading and statement, what was produced, the wake loss and the service, storm, limit and
    misalignment losses add up exactly to the possible. Those four are never negative.
13. No turbine exceeds its limit, or produces or turns while it's stopped for service.
14. The same turbines give the same statement, in any order and however often each is named, and a
    group of one gives exactly that turbine's own.

## Other rules
These are the ones that neither SPEC.md nor README.md gives.

### Wind and wakes
- Each step has one free wind for the whole farm, the same at every turbine and height, so a front
  doesn't cross the farm gradually.
- A wake keeps its first width and depth for some way, about 4 diameters in usual offshore air and
  longer in smoother air, before it widens and fades. It never gets stronger.
- A wake fades only with distance, and not with time, so it waits out a dead calm where it is, unless
  it gets too old. It takes a fraction of the present wind, whatever wind it was made in.
- A wake only reaches a rotor that's more than a millimeter downwind. If the rotor is further to one
  side than downwind, the wake is scaled by that ratio, so it dies away as the two come abreast.
- A wake that would slow a rotor by under 0.003% of the wind doesn't count at all. Nor does one that
  only grazes a rotor no larger than its own, which it would slow by under 0.023%.

### Turbines
- A turbine follows the wind with no dead band, even while a storm holds it. In a tie it turns
  clockwise, even from an offset of 90 to -90. Cable twist isn't modeled.
- A turbine that's stopped by a storm, below its curve's first speed, or 90 degrees or more off the
  wind makes no power and no wake.
- A misaligned rotor's wake gets weaker even where it still makes full power. Just above its curve's
  first speed, it may make no power and still leave a wake.
- Stopping and restarting are instant, and the calm period is rounded up to whole steps.
- During a service stop, a turbine's reading still gives the wind at its rotor, and how far it faces
  from the wind.

### Statements
- If a power curve falls in high winds, a wake raises the power, and that gain is attributed as a loss
  is. A share is what a turbine cost less what it gained, over all of a group's members. So a loss and a
  gain that cancel leave no share, and a cost of under 1 Wh may leave none.
- Each statement is rounded afresh. So a share, or a service, storm, limit or misalignment loss, may
  move by 1 Wh either way while nothing is added to it. To get a period's own figures, reset the
  accounts at its start.

### Inputs
- A limit's range is checked before it's rounded down, so 1,000,000,000.5 is refused, and 0.9 is a limit
  of 0.
- A curve or a group's list may be any length. Memory is limited only through the number of sites and
  `wake_seconds`.
