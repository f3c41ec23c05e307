import ./samples { five_megawatts, site_at }

test "rotors may just clear each other, but not overlap" {
  models = [five_megawatts(), Model { ..five_megawatts(), rotor_diameter: 200.0 }]
  large = Site { ..site_at(0.0, 0.0), model: 1 }
  expect Layout.new(models, [large, site_at(900.0, 0.0), site_at(0.0, 160.0)]) succeeds
  expect Layout.new(models, [
    large,
    site_at(900.0, 0.0),
    site_at(0.0, each(159.0, 0.0)),
  ]) fails :too_close(Neighbors { first: 0, second: 2 })
}

test "a site needs a real place and a known model" {
  models = [five_megawatts()]
  good = site_at(0.0, 0.0)
  expect Layout.new(models, [good, site_at(F64.nan(), 0.0)]) fails :bad_site(BadField {
    index: 1,
    field: :east,
  })

  expect Layout.new(models, [site_at(0.0, 1e9)]) fails :bad_site(BadField {
    index: 0,
    field: :north,
  })

  expect Site { ..good, heading: 361.0 }.bad_field() == :heading
  expect Layout.new(models, [Site { ..good, model: each(-1, 1) }]) fails :unknown_model(0)
}

test "too many sites are refused" {
  sites = List.filled_by(max_turbines + 1, i => site_at(500.0 * F64(i), 0.0))
  expect Layout.new([five_megawatts()], sites) fails :too_many_sites
}
