// Finds a projection's derivatives by central differences, with steps that shrink near its cuts:
// the seam, the poles, the horizon and the point opposite the center.
import extra/space
import ./projections { Place, Projection, Vec2 }

// In degrees. Away from the cuts, this step is good to about 11 digits.
const widest_step = 0.02

// A step covers at most this share of the way to the nearest cut.
const step_share = 0.125

// In degrees. Nearer a cut than this, the rounding in the place itself would show in the scale.
const least_clearance = 1e-7

// The share of the area scale that rounding may spoil before a measurement is given up.
const tolerance = 2e-5

// In degrees. This far from every cut, a step is long enough that rounding stays well within that.
const ample_clearance = 0.0099

// Where a short step east and a short step north go on the map, for each unit of their length.
pub data Jacobian { east: Vec2, north: Vec2 }

pub fn Jacobian.area_scale(self) -> F64 { @east.cross(@north) }

pub fn Jacobian.apply(self, step: Vec2) -> Vec2 { @east * step.x + @north * step.y }

// Returns none if the place is on a cut, or so near one that a step that fits is lost in rounding.
pub fn jacobian(projection: Projection, place: Place) -> Jacobian? {
  require place.latitude.abs() <= 90.0, place.longitude.abs() <= 180.0

  claim if is_clear_of_cuts(projection, place) { result is not none }

  // An azimuthal map has no seam, so a step can go any distance along a parallel.
  (to_edge, to_seam) = match projection.family {
    :world => (90.0 - place.latitude.abs(), 180.0 - place.longitude.abs())
    :azimuthal => (place.latitude - projection.lowest, 180.0)
  }

  latitude_step = try step_within(to_edge, latitude_share(projection, to_edge))
  longitude_step = try step_within(to_seam, step_share)
  north = slope(projection, place, :latitude, latitude_step)
  east = if place.latitude == 90.0 {
    // An azimuthal map's center has no parallel, so east is down the meridian a quarter turn on.
    turned = Place { ..place, longitude: place.longitude + 90.0 }
    slope(projection, turned, :latitude, latitude_step).over(-1.0)
  } else {
    parallel_radius = space.direction_from_degrees(place.latitude).x
    slope(projection, place, :longitude, longitude_step).over(parallel_radius)
  }

  found = Jacobian { east: east.value, north: north.value }
  noise = east.noise * north.value.length() + north.noise * east.value.length()
  if noise <= tolerance * found.area_scale() { return found }
  if min(to_edge, to_seam) >= ample_clearance { panic("rounding only matters near a cut") }
  none
}

fn step_within(clearance: F64, share: F64) -> F64? {
  if clearance < least_clearance { return none }
  min(widest_step, clearance * share)
}

// The share of the way to the edge that a step north may cover, from `to_edge` degrees away.
//
// Beside Mollweide's poles, its outline curves ever more sharply, and a step north goes almost the
// same way on the map as a step east. The scale in a direction between them is what's left when the
// two cancel, which multiplies their errors by thousands. So the step is far shorter there.
fn latitude_share(projection: Projection, to_edge: F64) -> F64 {
  if projection is :mollweide and to_edge < 0.25 { step_share / 16.0 } else { step_share }
}

type Axis = latitude | longitude

fn moved(place: Place, axis: Axis, degrees: F64) -> Place {
  match axis {
    :latitude => Place { ..place, latitude: place.latitude + degrees }
    :longitude => Place { ..place, longitude: place.longitude + degrees }
  }
}

// A derivative per radian, and an estimate of how far rounding may have moved it.
type Slope { value: Vec2, noise: F64 }

fn Slope.over(self, divisor: F64) -> Slope {
  Slope { value: @value / divisor, noise: @noise / divisor.abs() }
}

// Combines two central differences so that their leading errors cancel (Richardson extrapolation).
// That allows a much longer step, which matters where the map barely moves, as at the rim of an
// equal-area map.
fn slope(projection: Projection, place: Place, axis: Axis, step: F64) -> Slope {
  proved require 0.0 <= step <= widest_step
  proved require is_between_cuts(projection, moved(place, axis, -step))
  proved require is_between_cuts(projection, moved(place, axis, step))

  wide = difference(projection, moved(place, axis, -step), moved(place, axis, step))
  narrow = difference(projection, moved(place, axis, -step / 2.0), moved(place, axis, step / 2.0))
  Slope {
    value: (narrow.value * 4.0 - wide.value) / 3.0,
    noise: (narrow.noise * 4.0 + wide.noise) / 3.0,
  }
}

// The piece of the sphere that a projection draws without a break. It has no holes or dents, so the
// straight way between two places in it can't meet a cut. This doesn't use the table in
// ./projections, so that a slip there can't move a cut here too.
pub spec fn is_between_cuts(projection: Projection, place: Place) -> Bool {
  match projection {
    :orthographic | :gnomonic => 0.0 < place.latitude < 180.0
    :azimuthal_equidistant | :azimuthal_equal_area | :stereographic =>
      -90.0 < place.latitude < 270.0
    else => -90.0 < place.latitude < 90.0 and -180.0 < place.longitude < 180.0
  }
}

// Whether a place is on the map's side of every cut, by 0.01° or more.
pub spec fn is_clear_of_cuts(projection: Projection, place: Place) -> Bool {
  match projection {
    :orthographic | :gnomonic => place.latitude >= 0.01
    :azimuthal_equidistant | :azimuthal_equal_area | :stereographic => place.latitude >= -89.99
    else => place.latitude.abs() <= 89.99 and place.longitude.abs() <= 179.99
  }
}

// The two places share a latitude or a longitude.
fn difference(projection: Projection, from: Place, to: Place) -> Slope {
  proved require is_between_cuts(projection, from) and is_between_cuts(projection, to)

  // The span is taken from the places, since adding the step to a coordinate rounded it.
  span = ((to.latitude - from.latitude) + (to.longitude - from.longitude)).to_radians()
  start = projection.project(from)
  end = projection.project(to)
  Slope {
    value: (end - start) / span,
    noise: rounding(projection) * (start.length() + end.length()) / span,
  }
}

// How far rounding may move a position, as a share of its distance from the origin. Near the poles,
// Equal Earth's arcsine doubles the rounding before it, and its polynomial adds more.
fn rounding(projection: Projection) -> F64 {
  F64.epsilon() * if projection is :equal_earth { 3.0 } else { 1.0 }
}
