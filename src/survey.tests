import ./aspect { north_pole }
import ./grid { Latitude, Longitude }

fn at(latitude: Latitude, longitude: Longitude) -> Point { Point { latitude, longitude } }

fn reason(projection: Projection, pole: Point, point: Point) -> Reason? {
  if survey(projection, Aspect(pole), point) is :skipped(found) { found } else { none }
}

fn ellipse(projection: Projection, pole: Point, point: Point) -> Indicatrix {
  :drawn(_, found) = survey(projection, Aspect(pole), point) else panic("the point was skipped")
  found
}

expect reason(:mercator, north_pole, at(90, 0)) == :infinite
expect reason(:mercator, north_pole, at(85, 0)) is none
expect reason(:mercator, north_pole, at(-86, 0)) == :outside_frame
expect reason(:mercator, north_pole, at(30, 180)) == :seam
expect reason(:hammer, north_pole, at(-90, 0)) == :corner
expect reason(:hammer, at(45, 30), at(60, 30)) == :seam
expect reason(:hammer, at(45, 30), at(30, 180)) is none
expect reason(:orthographic, at(30, 30), at(0, 120)) == :horizon
expect reason(:orthographic, at(30, 30), at(-30, -150)) == :far_side
expect reason(:gnomonic, at(30, 30), at(-60, 30)) == :infinite
expect reason(:azimuthal_equidistant, at(30, 30), at(30, 30)) is none
expect reason(:azimuthal_equidistant, at(30, 30), at(-30, -150)) == :infinite
expect reason(:azimuthal_equal_area, at(30, 30), at(-30.000001, -150)) == :too_near

test "a point a millionth of a degree from the seam is like its neighbor" {
  projection = each(Projection.all.filter(candidate => candidate.family is :world))
  side = each(-1, 1)
  near = ellipse(projection, north_pole, at(30, Longitude(179.999999) * side))
  neighbor = ellipse(projection, north_pole, at(30, Longitude(179.999) * side))
  expect near.area_scale.is_near(neighbor.area_scale, 1e-4)
  expect (near.angular_error - neighbor.angular_error).abs() < 0.005
}

test "a point just short of the one opposite the center has its large, finite scale" {
  found = ellipse(:azimuthal_equidistant, at(30, 30), at(-30.000001, -150))
  expect (found.area_scale / 179_999_999.0).is_near(1.0, 1e-5)
}

fn largest_scale(projection: Projection, from_edge: F64) -> F64 {
  place = Place { latitude: projection.lowest + from_edge, longitude: 40.0 }
  jacobian = differences.jacobian(projection, place) else panic("there's room to measure")
  max(jacobian.east.length(), jacobian.north.length())
}

// This checks that the formulas do what the table of projections says of them.
test "the scale grows without bound toward just the edges that are called infinite" {
  projection = each(Projection.all)
  far = largest_scale(projection, 1.0)
  near = largest_scale(projection, 0.01)
  expect if projection.edge is :infinite { near > 4.0 * far } else { near < 1.1 * far }
}

test "in any aspect, maps keep the areas or the angles that they should" (
  pole: Point,
  point: Point,
) {
  for projection in Projection.all {
    :drawn(center, found) = survey(projection, Aspect(pole), point) else continue
    expect center.is_finite() and found.east.is_finite() and found.north.is_finite()
    expect 0.0 < found.minor and found.major < 1e10 and 0.0 <= found.angular_error <= 180.0
    match projection {
      :mercator | :stereographic => expect found.angular_error < 0.002
      :cylindrical_equal_area | :sinusoidal | :mollweide | :equal_earth | :hammer
        | :azimuthal_equal_area => expect found.area_scale.is_near(1.0, 2e-5)
      else => {}
    }
  }
}
