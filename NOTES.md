# Notes

## Open questions about the spec
- **Is one wind enough for the whole farm?** The spec says only "changing wind". Each step takes one
  free wind, the same at every turbine and height, so a front doesn't cross the farm gradually.
- **Which wind makes a storm or a calm?** The wind at the turbine's own rotor, wakes included, as its
  own instruments would read it. A sheltered turbine may run on after the front row has stopped.
- **What is wake loss measured against?** The same turbine, with the same heading and the same storm
  state, in the free wind. What a turbine gives up by turning aside or stopping isn't wake loss.
- **Can a wake loss be negative?** Yes. If a power curve falls in high winds, slower air raises the
  power, and the gain is attributed as a loss is.

## Rules that must always hold
1. A change at one turbine affects another only after its wake has traveled there.
2. The losses attributed to other turbines add up exactly to my turbine's wake loss, in whole
   watt-hours.
3. A turbine is never blamed for a loss unless its wake reached the rotor that lost.
4. A turbine stopped by a storm makes no power, and restarts only after the full calm period.
5. No turbine turns faster than its yaw rate.
6. A bad number is refused with a reason, and the refused call changes nothing.
7. Trying a command on a copy of the farm never disturbs the original.
