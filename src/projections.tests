fn lands_at(projection: Projection, latitude: F64, longitude: F64, x: F64, y: F64) -> Bool {
  (projection.project(Place { latitude, longitude }) - vec2(x, y)).length() < 1e-6
}

// These are the worked examples in Snyder's "Map Projections: A Working Manual".
expect lands_at(:mercator, 35.0, 105.0, 1.8325957, 0.6528366)
expect lands_at(:sinusoidal, -50.0, 15.0, 0.1682814, -0.8726646)
expect lands_at(:mollweide, -50.0, 15.0, 0.1788845, -0.9208758)

test "each world map has its known size" {
  (projection, half_width, half_height) = each(
    (Projection.equirectangular, pi, pi / 2.0),
    (Projection.cylindrical_equal_area, pi, 1.0),
    (Projection.sinusoidal, pi, pi / 2.0),
    (Projection.mollweide, 2.8284271, 1.4142136),
    (Projection.equal_earth, 2.7066300, 1.3173628),
    (Projection.hammer, 2.8284271, 1.4142136),
    (Projection.winkel_tripel, 1.0 + pi / 2.0, pi / 2.0),
  )

  expect lands_at(projection, 0.0, 0.0, 0.0, 0.0)
  expect lands_at(projection, 0.0, 180.0, half_width, 0.0)
  expect lands_at(projection, -90.0, 0.0, 0.0, -half_height)
}

test "each azimuthal map has its known radius 60° from the center" {
  (projection, radius) = each(
    (Projection.azimuthal_equidistant, pi / 3.0),
    (Projection.azimuthal_equal_area, 1.0),
    (Projection.stereographic, 1.1547005),
    (Projection.orthographic, 0.8660254),
    (Projection.gnomonic, 1.7320508),
  )

  expect lands_at(projection, 30.0, 0.0, 0.0, -radius)
  expect lands_at(projection, 30.0, 90.0, radius, 0.0)
  expect lands_at(projection, 150.0, 90.0, -radius, 0.0)
}

test "Mollweide's equation is solved at every latitude" {
  for tenths in -900..=900 {
    latitude = F64(tenths) / 10.0
    position = mollweide(Place { latitude, longitude: 90.0 })
    angle = 2.0 * space.angle_of(position)
    expect (angle + angle.sin() - pi * latitude.to_radians().sin()).abs() < 1e-14
  }
}
