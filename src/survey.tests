import math { pi }
import ./aspect { north_pole }
import ./grid { Degrees, Latitude, Longitude }
import ./helpers { at, opposite }

fn reason(projection: Projection, pole: Point, point: Point) -> Reason? {
  if survey(projection, Aspect(pole), point) is :skipped(found) { found } else { none }
}

fn ellipse(projection: Projection, pole: Point, point: Point) -> Indicatrix {
  :drawn(_, found) = survey(projection, Aspect(pole), point) else panic("the point was skipped")
  found
}

expect reason(:mercator, north_pole, at(90, 0)) == :infinite
expect reason(:mercator, north_pole, at(85, 0)) is none
expect reason(:mercator, north_pole, at(-86, 0)) == :outside_frame
expect reason(:mercator, north_pole, at(30, 180)) == :seam
expect reason(:hammer, north_pole, at(-90, 0)) == :corner
expect reason(:hammer, at(45, 30), at(60, 30)) == :seam
expect reason(:hammer, at(45, 30), at(30, 180)) is none
expect reason(:orthographic, at(30, 30), at(0, 120)) == :horizon
expect reason(:orthographic, at(30, 30), at(-30, -150)) == :far_side
expect reason(:gnomonic, at(30, 30), at(-60, 30)) == :infinite
expect reason(:azimuthal_equidistant, at(30, 30), at(30, 30)) is none
expect reason(:azimuthal_equidistant, at(30, 30), at(-30, -150)) == :infinite
expect reason(:azimuthal_equal_area, at(30, 30), at(-30.000001, -150)) == :too_near
expect reason(:equal_earth, at(0.000778, 0), at(0, 0)) == :too_near

test "a point a millionth of a degree from the seam is like its neighbor" {
  projection = each(Projection.all.filter(candidate => candidate.family is :world))
  side = each(-1, 1)
  near = ellipse(projection, north_pole, at(30, Longitude(179.999999) * side))
  neighbor = ellipse(projection, north_pole, at(30, Longitude(179.999) * side))
  expect near.area_scale.is_near(neighbor.area_scale, 1e-4)
  expect (near.angular_error - neighbor.angular_error).abs() < 0.005
}

test "a point just short of the one opposite the center has its large, finite scale" {
  found = ellipse(:azimuthal_equidistant, at(30, 30), at(-30.000001, -150))
  expect (found.area_scale / 179_999_999.0).is_near(1.0, 1e-5)
}

test "beside an oblique pole, the scale along the earth's parallel is the model's" {
  world = ellipse(:equirectangular, at(45, -135.000001), at(45, -135))
  expect world.east.length().is_near(1.118034, 1e-6)
  azimuthal = ellipse(:azimuthal_equidistant, at(45, -135.000001), at(-45, 45))
  expect azimuthal.east.length().is_near(1.862096, 1e-6)
}

type MidLatitude = Latitude where -80 <= it <= 80
type Millionths = Int where 1 <= it <= 1000

// A parallel curves away from the great circle to the pole by half the turn times the sine of its
// latitude. The map multiplies that tiny angle by its huge scale around the pole, and what's left
// doesn't depend on the turn.
test "just east or west of an oblique pole, or of the point opposite, the arms have their limits" (
  latitude: MidLatitude,
  longitude: Longitude,
  millionths: Millionths,
) {
  step = Degrees.units(millionths)
  beside = at(latitude, if longitude > 0 { longitude - step } else { longitude + step })
  angle = F64(latitude).to_radians()
  distance = F64(step).to_radians() * angle.cos()
  for (projection, point, stretch) in [
    (Projection.equirectangular, beside, 1.0),
    (Projection.equirectangular, opposite(beside), 1.0),
    (Projection.azimuthal_equidistant, opposite(beside), pi),
  ] {
    found = ellipse(projection, at(latitude, longitude), point)
    expect (found.east.length() / 1.0.hypot(stretch * angle.tan() / 2.0)).is_near(1.0, 2e-5)
    expect (found.north.length() * distance / stretch).is_near(1.0, 2e-5)
  }
}

fn largest_scale(projection: Projection, from_edge: F64) -> F64 {
  place = Place { latitude: projection.lowest + from_edge, longitude: 40.0 }
  jacobian = differences.jacobian(projection, place) else panic("there's room to measure")
  max(jacobian.east.length(), jacobian.north.length())
}

// This checks that the formulas do what the table of projections says of them.
test "the scale grows without bound toward just the edges that are called infinite" {
  projection = each(Projection.all)
  far = largest_scale(projection, 1.0)
  near = largest_scale(projection, 0.01)
  expect if projection.edge is :infinite { near > 4.0 * far } else { near < 1.1 * far }
}

test "in any aspect, maps keep the areas or the angles that they should" (
  pole: Point,
  point: Point,
) {
  for projection in Projection.all {
    :drawn(center, found) = survey(projection, Aspect(pole), point) else continue
    expect center.is_finite() and found.east.is_finite() and found.north.is_finite()
    expect 0.0 < found.minor and found.major < 1e10 and 0.0 <= found.angular_error <= 180.0
    match projection {
      :mercator | :stereographic => expect found.angular_error < 0.002
      :cylindrical_equal_area | :sinusoidal | :mollweide | :equal_earth | :hammer
        | :azimuthal_equal_area => expect found.area_scale.is_near(1.0, 2e-5)
      else => {}
    }
  }
}
