// The spec's first rule: a change at one turbine affects another only after its wake has traveled
// there. Nothing calls this function, which is here to be proved.

part of wakes

// Steps two farms on the same sites, whose other turbines may differ in any way. If the turbine at
// `target` is the same in both, and no marker that differs has reached it, it stays the same and
// releases the same marker. The markers also stay on one path, so this applies to the next step.
pub fn is_unaffected(take a: Farm, take b: Farm, wind: Wind, target: Size) -> ProofOnly<Bool> {
  proved require identical(a.layout, b.layout), target < a.turbines.size
  proved require identical(a.turbines[target], b.turbines[target])
  proved require a.trail.differs_only_away_from(b.trail, target, a.layout)

  claim if succeeds { result }

  proof trail.bring_the_same_wakes(a.trail, b.trail, target, a.layout)
  (before, wakes) = (copy a.turbines[target], a.trail.hits(a.layout)[target])
  a.step(wind)
  b.step(wind)

  // Farm.step's claim says that both turbines are now this, but only where this call returns.
  _ = before.stepped(wind, wakes)
  proof_only(
    identical(a.turbines[target], b.turbines[target])
      and identical(a.trail.newest_marker(target), b.trail.newest_marker(target))
      and a.trail.has_the_path_of(b.trail)
  )
}
