test "a centered disc of any size has the average that's known exactly" {
  radius = each(0.001, 1.0, 3.0, 8.0, 8.001, 1000.0)
  area = radius * radius / 2.0
  expect true_average(1.0, radius, 0.0).is_near(-(-area).expm1() / area, 1e-12)
}

test "the series and the straight rim agree where one takes over from the other" {
  miss = F64(each(0..=120)) / 10.0
  just_larger = series_radius.nextafter(F64.infinity())
  expect true_average(1.0, just_larger, miss * miss)
    .is_near(true_average(1.0, series_radius, miss * miss), 0.00005)
}
