type Scale = Int where 1 <= it <= 50

test "it recovers the stretch and the turn that a map was built from" (
  first: Scale,
  second: Scale,
  turn_before: i8,
  turn_after: i8,
  bearing: i8,
) {
  major = F64(max(first, second)) / 10.0
  minor = F64(min(first, second)) / 10.0
  before = space.direction_from_degrees(F64(turn_before))
  axis = space.direction_from_degrees(F64(turn_after))
  jacobian = Jacobian {
    east: before.times(vec2(major, minor)).rotate(axis),
    north: before.perpendicular().times(vec2(major, minor)).rotate(axis),
  }

  found = Indicatrix(jacobian, space.direction_from_degrees(F64(bearing)))
  expect found.major.is_near(major, 1e-12) and found.minor.is_near(minor, 1e-12)
  expect found.area_scale.is_near(major * minor, 1e-12)
  expect found.east.cross(found.north).is_near(major * minor, 1e-12)
  if first != second {
    expect space.direction_from_degrees(found.heading).cross(axis).abs() < 1e-12
  }

  // Tissot's own formula.
  expected_error = 2.0 * ((major - minor) / (major + minor)).asin().to_degrees()
  expect (found.angular_error - expected_error).abs() < 1e-10
}

test "the arms follow the earth's parallel and meridian, and not the map's" {
  found = Indicatrix(Jacobian { east: vec2(2.0, 0.0), north: vec2(0.0, 0.5) }, vec2(0.0, 1.0))
  expect found.east == vec2(0.0, 0.5) and found.north == vec2(-2.0, 0.0)
}

test "a very thin ellipse keeps its width" {
  found = Indicatrix(Jacobian { east: vec2(1e9, 0.0), north: vec2(0.0, 1e-9) }, vec2(1.0, 0.0))
  expect (found.minor * 1e9).is_near(1.0, 1e-12) and found.angular_error < 180.0
}
