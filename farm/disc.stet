// Averages a round Gaussian over a rotor's disc, as a fraction of its peak.
//
// `width` is the Gaussian's standard deviation, and `squared_miss` is the square of the distance
// from its center to the disc's.

// Up to this radius, in standard deviations, the average is summed as a series.
const series_radius = 8.0

// The widest such disc needs up to 90 terms, and one in a far wake about six.
const max_terms = 100

// The result is within 0.00005 of the true average. It's for a disc that's within a few standard
// deviations of the center, since the series would overflow for one that's very far off.
pub fn average(width: F64, radius: F64, squared_miss: F64) -> F64 {
  scale = 0.5 / (width * width)
  area = radius * radius * scale  // The disc's area, over the Gaussian's integral.
  if radius <= series_radius * width { return series(area, squared_miss * scale) }

  // To so narrow a Gaussian, the rim is nearly a straight line. Its curve moves that line inward.
  rim = (radius * radius - width * width).sqrt()
  0.5 * ((squared_miss.sqrt() - rim) * scale.sqrt()).erfc() / area
}

// The part of a Gaussian that's on a disc is 1 less Marcum's Q function. That makes the average
//   exp(-area - miss) * (the sum over k of area^k / (k + 1)! * (the sum to j = k of miss^j / j!)).
fn series(area: F64, miss: F64) -> F64 {
  var area_term = 1.0, miss_term = 1.0, miss_total = 1.0, total = 1.0
  for k in 1..max_terms {
    area_term *= area / F64(k + 1)
    miss_term *= miss / F64(k)
    miss_total += miss_term
    term = area_term * miss_total
    total += term

    // The terms rise to one peak and then fall, so the rest are smaller still.
    if term < 1e-12 * total { break }
  }

  total * (-area - miss).exp()
}
