// Averages a wake's round Gaussian over a rotor's disc, as a fraction of its peak.
//
// `width` is the Gaussian's standard deviation, and `squared_miss` is the square of the distance
// from its center to the disc's.

// The rough average ends this many of its own, wider, standard deviations from the center.
const rough_edge = 4.0

// Up to this radius, in standard deviations, the true average is summed as a series.
const series_radius = 8.0

// The widest such disc needs up to 90 terms, and one in a far wake about six.
const max_terms = 100

// Returns the average for a rotor that the wake touches, or none if it's too faint to count.
// `source_radius` is that of the rotor that made the wake.
//
// A wake is never much narrower than its own rotor, so the rough average is close for any rotor up
// to that size, and it's much cheaper. A larger rotor needs the true average, which for a narrow
// wake is flat on top and falls off sharply at the rim, as no Gaussian does.
pub fn average(width: F64, radius: F64, squared_miss: F64, source_radius: F64) -> F64? {
  if radius > source_radius {
    true_average(width, radius, squared_miss)
  } else {
    rough_average(width, radius, squared_miss)
  }
}

// Averaging a Gaussian over a disc gives nearly a wider Gaussian. The slowing that this gives is
// within 0.65% of the wind.
fn rough_average(width: F64, radius: F64, squared_miss: F64) -> F64? {
  variance = width * width + blur(width, radius)

  // The wider Gaussian stands in for the wake, and so it ends as a wake does, where it would slow
  // the rotor by under 0.023%. For these rotors that's always before the disc clears the wake's
  // real edge, so the caller's test of that edge can't replace this one.
  if squared_miss > rough_edge * rough_edge * variance { return none }
  (-0.5 * squared_miss / variance).exp() * width * width / variance
}

// The variance that the disc adds. It's exact at the center, both for a wake far wider than the
// disc and for one far narrower.
fn blur(width: F64, radius: F64) -> F64 {
  squared = radius * radius
  0.25 * squared * (1.0 + squared / (squared + 12.0 * width * width))
}

// The result is within 0.00005 of the true average. It's for a disc that's within a few standard
// deviations of the center, since the series would overflow for one that's very far off. It takes
// in the tail beyond the wake's edge, which is under 0.023% of the wind.
fn true_average(width: F64, radius: F64, squared_miss: F64) -> F64 {
  scale = 0.5 / (width * width)
  area = radius * radius * scale  // The disc's area, over the Gaussian's integral.
  if radius <= series_radius * width { return series(area, squared_miss * scale) }

  // To so narrow a Gaussian, the rim is nearly a straight line. Its curve moves that line inward.
  rim = (radius * radius - width * width).sqrt()
  0.5 * ((squared_miss.sqrt() - rim) * scale.sqrt()).erfc() / area
}

// The part of a Gaussian that's on a disc is 1 less Marcum's Q function. That makes the average
//   exp(-area - miss) * (the sum over k of area^k / (k + 1)! * (the sum to j = k of miss^j / j!)).
fn series(area: F64, miss: F64) -> F64 {
  var area_term = 1.0, miss_term = 1.0, miss_total = 1.0, total = 1.0
  for k in 1..max_terms {
    area_term *= area / F64(k + 1)
    miss_term *= miss / F64(k)
    miss_total += miss_term
    term = area_term * miss_total
    total += term

    // The terms rise to one peak and then fall, so the rest are smaller still.
    if term < 1e-12 * total { break }
  }

  total * (-area - miss).exp()
}
