import math { pi }

// The scales along the map's own parallel and meridian, from the formulas in Snyder's manual.
fn textbook_scales(projection: Projection, place: Place) -> (F64, F64)? {
  latitude = space.direction_from_degrees(place.latitude)
  cos = latitude.x
  sin = latitude.y
  from_center = (90.0 - place.latitude).to_radians()
  half_cos = space.direction_from_degrees((90.0 + place.latitude) / 2.0).y
  match projection {
    :equirectangular => (1.0 / cos, 1.0)
    :mercator => (1.0 / cos, 1.0 / cos)
    :cylindrical_equal_area => (1.0 / cos, cos)
    :sinusoidal => (1.0, 1.0.hypot(place.longitude.to_radians() * sin))
    :azimuthal_equidistant => (if from_center == 0.0 { 1.0 } else { from_center / cos }, 1.0)
    :azimuthal_equal_area => (1.0 / half_cos, half_cos)
    :stereographic => (1.0 / half_cos.powi(2), 1.0 / half_cos.powi(2))
    :orthographic => (1.0, sin)
    :gnomonic => (1.0 / sin, 1.0 / (sin * sin))
    :mollweide | :equal_earth | :hammer | :winkel_tripel => none
  }
}

fn is_equal_area(projection: Projection) -> Bool {
  projection is :cylindrical_equal_area | :sinusoidal | :mollweide | :equal_earth | :hammer
    | :azimuthal_equal_area
}

// Checks a place that's `clearance` degrees or more from every cut.
fn check(projection: Projection, place: Place, clearance: F64) {
  if not projection.is_in_frame(place) { return }
  found = jacobian(projection, place) else {
    expect clearance < 0.01
    return
  }

  allowed = if clearance < 1.0 { 2e-5 } else { 1e-8 }
  if is_equal_area(projection) { expect found.area_scale().is_near(1.0, allowed) }
  if textbook_scales(projection, place) is some((parallel, meridian)) {
    expect (found.east.length() / parallel).is_near(1.0, allowed)
    expect (found.north.length() / meridian).is_near(1.0, allowed)
  }
}

const clearances: List<F64> = [
  63.0, 20.0, 5.0, 1.0, 0.3, 0.1, 0.01, 3e-3, 1e-3, 1e-4, 1e-5, 1e-6, 2e-7, 1e-9, 1e-12,
]

test "the scales stay right all the way up to the seam and the edges" {
  projection = each(Projection.all)
  for from_edge in clearances {
    for from_seam in clearances + [179.0] {
      for latitude in [projection.lowest + from_edge, 90.0 - from_edge] {
        for longitude in [180.0 - from_seam, from_seam - 180.0] {
          check(projection, Place { latitude, longitude }, min(from_edge, from_seam))
        }
      }
    }
  }
}

// Rounding is at its worst in the first places that aren't given up, and differs at each of them.
test "the nearest places to an edge that are measured at all have the right scales" {
  projection = each(Projection.all)
  longitude = each(0.0, 30.0, 120.0, 179.99, 179.9999)
  var first = least_clearance
  while jacobian(projection, Place { latitude: projection.lowest + first, longitude }) is none {
    first *= 1.01
  }

  for step in 0..5000 {
    from_edge = first * (1.0 + F64(step) / 50_000.0)
    place = Place { latitude: projection.lowest + from_edge, longitude }
    check(projection, place, min(from_edge, 180.0 - longitude))
  }
}

// Past `ample_clearance`, a spoiled measurement would stop the program. This is where it's nearest.
test "every place along the border of the ample clearance can be measured" {
  projection = each(Projection.all)
  lowest = projection.lowest + ample_clearance
  for step in 0..=360 {
    share = F64(step) / 360.0
    along_seam = Place {
      latitude: lowest + share * (90.0 - ample_clearance - lowest),
      longitude: 180.0 - ample_clearance,
    }

    along_edge = Place { latitude: lowest, longitude: share * (180.0 - ample_clearance) }
    for place in [along_seam, along_edge] {
      if projection.is_in_frame(place) { expect jacobian(projection, place) is not none }
      check(projection, place, ample_clearance)
    }
  }
}

test "an azimuthal map is true at its center, and has no seam" (longitude: i8) {
  projection = each(Projection.all.filter(each_one => each_one.family is :azimuthal))
  check(projection, Place { latitude: 90.0, longitude: F64(longitude) }, 90.0)
  check(projection, Place { latitude: 90.0 - 1e-12, longitude: F64(longitude) }, 90.0)
  check(projection, Place { latitude: 45.0, longitude: 180.0 }, 45.0)
}

test "Winkel's map has its known scales at the center" {
  found = jacobian(:winkel_tripel, Place { latitude: 0.0, longitude: 0.0 }) else panic("no cut")
  expect found.east.x.is_near((1.0 + 2.0 / pi) / 2.0, 1e-11)
  expect found.north.y.is_near(1.0, 1e-11)
}

expect jacobian(:hammer, Place { latitude: 10.0, longitude: 180.0 }) is none
expect jacobian(:hammer, Place { latitude: 90.0, longitude: 0.0 }) is none
expect jacobian(:azimuthal_equidistant, Place { latitude: -90.0, longitude: 0.0 }) is none
