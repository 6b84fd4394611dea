import math { pi }
import vectors { vec2 }

// The derivatives of the textbooks' formulas, in closed form. An azimuthal map's are turned so that
// its meridian is upright, which changes no scale.
fn textbook(projection: Projection, place: Place) -> Jacobian {
  latitude = space.direction_from_degrees(place.latitude)
  cos = latitude.x
  sin = latitude.y
  longitude = place.longitude.to_radians()
  from_center = (90.0 - place.latitude).to_radians()
  half_cos = space.direction_from_degrees((90.0 + place.latitude) / 2.0).y
  match projection {
    :equirectangular => upright(1.0 / cos, 1.0)
    :mercator => upright(1.0 / cos, 1.0 / cos)
    :cylindrical_equal_area => upright(1.0 / cos, cos)
    :sinusoidal => Jacobian { east: vec2(1.0, 0.0), north: vec2(-longitude * sin, 1.0) }
    :azimuthal_equidistant => upright(if from_center == 0.0 { 1.0 } else { from_center / cos }, 1.0)
    :azimuthal_equal_area => upright(1.0 / half_cos, half_cos)
    :stereographic => upright(1.0 / half_cos.powi(2), 1.0 / half_cos.powi(2))
    :orthographic => upright(1.0, sin)
    :gnomonic => upright(1.0 / sin, 1.0 / (sin * sin))
    :mollweide => textbook_mollweide(place)
    :equal_earth => textbook_equal_earth(longitude, cos, sin)
    :hammer => {
      z = cos * (longitude / 2.0).cos()
      stretch = (2.0 / (1.0 + z)).sqrt()
      stretched_view(longitude, cos, sin, stretch, -stretch / (2.0 * (1.0 + z)))
    }
    :winkel_tripel => {
      arc = (cos * (longitude / 2.0).cos()).acos()
      growth = (arc * arc.cos() - arc.sin()) / arc.sin().powi(3)
      aitoff = stretched_view(longitude, cos, sin, arc / arc.sin(), growth)
      Jacobian {
        east: (aitoff.east + vec2(2.0 / pi / cos, 0.0)) / 2.0,
        north: (aitoff.north + vec2(0.0, 1.0)) / 2.0,
      }
    }
  }
}

fn upright(parallel: F64, meridian: F64) -> Jacobian {
  Jacobian { east: vec2(parallel, 0.0), north: vec2(0.0, meridian) }
}

// The textbook's angle is read back from the parallel's half-width, which test/model.py checks.
fn textbook_mollweide(place: Place) -> Jacobian {
  cos = space.direction_from_degrees(place.latitude).x
  on_oval = Projection.mollweide.project(Place { ..place, longitude: 90.0 }) / 2.0.sqrt()
  rate = pi * cos / (4.0 * on_oval.x * on_oval.x)
  Jacobian {
    east: vec2(8.0.sqrt() / pi * on_oval.x / cos, 0.0),
    north: vec2(-place.longitude / 90.0 * on_oval.y, on_oval.x) * (2.0.sqrt() * rate),
  }
}

fn textbook_equal_earth(longitude: F64, cos: F64, sin: F64) -> Jacobian {
  angle = (0.75.sqrt() * sin).asin()
  rate = 0.75.sqrt() * cos / angle.cos()
  var rise = 1.340264, bend = 0.0
  for (power, coefficient) in [(3, -0.081106), (7, 0.000893), (9, 0.003796)] {
    rise += coefficient * F64(power) * angle.powi(power - 1)
    bend += coefficient * F64(power * (power - 1)) * angle.powi(power - 2)
  }

  width = angle.cos() / (0.75.sqrt() * rise)
  Jacobian {
    east: vec2(width / cos, 0.0),
    north: vec2(-longitude * width * (angle.tan() + bend / rise), rise) * rate,
  }
}

// Hammer's and Aitoff's maps multiply a view of the globe by `stretch`, which depends on how far a
// place is toward the viewer. `growth` is its derivative by that.
fn stretched_view(longitude: F64, cos: F64, sin: F64, stretch: F64, growth: F64) -> Jacobian {
  half = space.direction(longitude / 2.0)
  outward = vec2(2.0 * cos * half.y, sin) * growth
  Jacobian {
    east: vec2(half.x, 0.0) * stretch - outward * (half.y / 2.0),
    north: vec2(-2.0 * sin * half.y, cos) * stretch - outward * (sin * half.x),
  }
}

fn is_equal_area(projection: Projection) -> Bool {
  projection is :cylindrical_equal_area | :sinusoidal | :mollweide | :equal_earth | :hammer
    | :azimuthal_equal_area
}

// Checks a place that's `clearance` degrees or more from every cut.
fn check(projection: Projection, place: Place, clearance: F64) {
  if not projection.is_in_frame(place) { return }
  found = jacobian(projection, place) else {
    expect clearance < 0.01
    return
  }

  allowed = if clearance < 1.0 { 2e-5 } else { 1e-8 }
  if is_equal_area(projection) { expect found.area_scale().is_near(1.0, allowed) }
  expected = textbook(projection, place)
  expect (found.east.length() / expected.east.length()).is_near(1.0, allowed)
  expect (found.north.length() / expected.north.length()).is_near(1.0, allowed)

  // In an oblique aspect, the earth's meridian and parallel may run any way. Steps that are spread
  // evenly on the map crowd around the ellipse's short axis on the earth, where an error shows
  // most.
  for turn in 0..16 {
    on_map = space.direction(F64(turn) * pi / 16.0)
    step = vec2(on_map.cross(expected.north), expected.east.cross(on_map)) / expected.area_scale()
    expect found.apply(step).length().is_near(1.0, max(allowed, 1e-7))
  }
}

const clearances: List<F64> = [
  63.0, 20.0, 5.0, 1.0, 0.3, 0.1, 0.01, 3e-3, 1e-3, 1e-4, 1e-5, 1e-6, 2e-7, 1e-9, 1e-12,
]

test "the scales stay right all the way up to the seam and the edges" {
  projection = each(Projection.all)
  for from_edge in clearances {
    for from_seam in clearances + [179.0] {
      for latitude in [projection.lowest + from_edge, 90.0 - from_edge] {
        for longitude in [180.0 - from_seam, from_seam - 180.0] {
          check(projection, Place { latitude, longitude }, min(from_edge, from_seam))
        }
      }
    }
  }
}

type Thousandths = Int where 0 <= it <= 1000

test "at any place beside a cut, every map's scale is right in every direction" (
  nearness: Thousandths,
  way_along: Thousandths,
) {
  // From 1° down to 1e-7°, with as many in each power of ten.
  clearance = 10.0.pow(F64(nearness) * -0.007)
  share = F64(way_along) / 500.0 - 1.0
  for projection in Projection.all {
    for latitude in [projection.lowest + clearance, 90.0 - clearance] {
      check(projection, Place { latitude, longitude: share * (180.0 - clearance) }, clearance)
    }

    if projection.family is :world {
      latitude = share * (90.0 - clearance)
      check(projection, Place { latitude, longitude: 180.0 - clearance }, clearance)
    }
  }
}

test "Mollweide's scales are right on both sides of where its step changes" {
  from_edge = each(0.216, 0.249999, 0.25)
  check(:mollweide, Place { latitude: from_edge - 90.0, longitude: from_edge - 180.0 }, from_edge)
}

// Rounding is at its worst in the first places that aren't given up, and differs at each of them.
test "the nearest places to an edge that are measured at all have the right scales" {
  projection = each(Projection.all)
  longitude = each(0.0, 30.0, 120.0, 179.99, 179.9999)
  var first = least_clearance
  while jacobian(projection, Place { latitude: projection.lowest + first, longitude }) is none {
    first *= 1.01
  }

  for step in 0..5000 {
    from_edge = first * (1.0 + F64(step) / 50_000.0)
    place = Place { latitude: projection.lowest + from_edge, longitude }
    check(projection, place, min(from_edge, 180.0 - longitude))
  }
}

// Past `ample_clearance`, a spoiled measurement would stop the program. This is where it's nearest.
test "every place along the border of the ample clearance can be measured" {
  projection = each(Projection.all)
  lowest = projection.lowest + ample_clearance
  for step in 0..=360 {
    share = F64(step) / 360.0
    along_seam = Place {
      latitude: lowest + share * (90.0 - ample_clearance - lowest),
      longitude: 180.0 - ample_clearance,
    }

    along_edge = Place { latitude: lowest, longitude: share * (180.0 - ample_clearance) }
    for place in [along_seam, along_edge] {
      if projection.is_in_frame(place) { expect jacobian(projection, place) is not none }
      check(projection, place, ample_clearance)
    }
  }
}

test "an azimuthal map is true at its center, and has no seam" (longitude: i8) {
  projection = each(Projection.all.filter(each_one => each_one.family is :azimuthal))
  check(projection, Place { latitude: 90.0, longitude: F64(longitude) }, 90.0)
  check(projection, Place { latitude: 90.0 - 1e-12, longitude: F64(longitude) }, 90.0)
  check(projection, Place { latitude: 45.0, longitude: 180.0 }, 45.0)
}

test "Winkel's map has its known scales at the center" {
  found = jacobian(:winkel_tripel, Place { latitude: 0.0, longitude: 0.0 }) else panic("no cut")
  expect found.east.x.is_near((1.0 + 2.0 / pi) / 2.0, 1e-11)
  expect found.north.y.is_near(1.0, 1e-11)
}

expect jacobian(:hammer, Place { latitude: 10.0, longitude: 180.0 }) is none
expect jacobian(:hammer, Place { latitude: 90.0, longitude: 0.0 }) is none
expect jacobian(:azimuthal_equidistant, Place { latitude: -90.0, longitude: 0.0 }) is none
