// The projections of a sphere of radius 1, and what each says about its own edges.
import math { pi }
import vectors { vec2 }
import extra/space { direction_from_degrees }

pub type Vec2 = vectors.Vec2<F64>

// A position in degrees from the map's own equator and central meridian. It differs from the
// position on the earth if the aspect is oblique.
pub data Place { latitude: F64, longitude: F64 }

// A world map is cut open along longitude 180, and has an edge at each pole. An azimuthal map has
// its north pole at the center, no seam, and one edge, at its lowest latitude.
pub type Family = world | azimuthal

// What the scale does at a projection's edge.
pub type Edge =
  | infinite  // it grows without bound
  | corner    // it stays finite, but depends on the direction of approach
  | horizon   // it falls to 0 across the edge

// `lowest` is the latitude where the projection ends. `frame` is where the drawing ends, which is
// sooner if the whole map would be infinitely large. On a world map, both apply in the north too.
pub table Projection     | title: Str               | family: Family | edge: Edge | lowest: F64 | frame: F64 {
  equirectangular        | "Equirectangular"        | :world         | :infinite  | -90.0       | -90.0
  mercator               | "Mercator"               | :world         | :infinite  | -90.0       | -85.0
  cylindrical_equal_area | "Cylindrical equal-area" | :world         | :infinite  | -90.0       | -90.0
  sinusoidal             | "Sinusoidal"             | :world         | :corner    | -90.0       | -90.0
  mollweide              | "Mollweide"              | :world         | :infinite  | -90.0       | -90.0
  equal_earth            | "Equal Earth"            | :world         | :infinite  | -90.0       | -90.0
  hammer                 | "Hammer"                 | :world         | :corner    | -90.0       | -90.0
  winkel_tripel          | "Winkel tripel"          | :world         | :infinite  | -90.0       | -90.0
  azimuthal_equidistant  | "Azimuthal equidistant"  | :azimuthal     | :infinite  | -90.0       | -90.0
  azimuthal_equal_area   | "Azimuthal equal-area"   | :azimuthal     | :infinite  | -90.0       | -90.0
  stereographic          | "Stereographic"          | :azimuthal     | :infinite  | -90.0       | -35.0
  orthographic           | "Orthographic"           | :azimuthal     | :horizon   | 0.0         | 0.0
  gnomonic               | "Gnomonic"               | :azimuthal     | :infinite  | 0.0         | 25.0
}

// The name as a user types it.
pub fn Projection.word(self) -> Text { @name.replace("_", "-") }

pub fn Projection.is_in_frame(self, place: Place) -> Bool {
  match @family {
    :world => place.latitude.abs() <= -@frame
    :azimuthal => place.latitude >= @frame
  }
}

// Returns the position on the map, with y upward. On an azimuthal map, a latitude above 90 carries
// on through the center.
pub fn Projection.project(self, place: Place) -> Vec2 {
  longitude = place.longitude.to_radians()
  latitude = place.latitude.to_radians()

  // Taken from degrees, the cosine keeps all its digits however near the pole is.
  (cos, sin) = cos_sin(place.latitude)
  from_center = 90.0 - place.latitude
  match self {
    :equirectangular => vec2(longitude, latitude)
    :mercator => vec2(longitude, (sin / cos).asinh())
    :cylindrical_equal_area => vec2(longitude, sin)
    :sinusoidal => vec2(longitude * cos, latitude)
    :mollweide => mollweide(place)
    :equal_earth => equal_earth(longitude, sin)
    :hammer => hammer(place)
    :winkel_tripel => winkel_tripel(place)
    :azimuthal_equidistant => polar(place, from_center.to_radians())
    :azimuthal_equal_area => polar(place, 2.0 * cos_sin(from_center / 2.0).1)
    :stereographic => polar(place, 2.0 * cos / (1.0 + sin))
    :orthographic => polar(place, cos)
    :gnomonic => polar(place, cos / sin)
  }
}

fn cos_sin(degrees: F64) -> (F64, F64) {
  direction = direction_from_degrees(degrees)
  (direction.x, direction.y)
}

// Longitude 0 runs down the page from the center.
fn polar(place: Place, radius: F64) -> Vec2 {
  (cos, sin) = cos_sin(place.longitude)
  vec2(radius * sin, -radius * cos)
}

// The usual equation, 2t + sin 2t = pi sin(latitude), loses its digits near a pole. This solves
// the same one for `angle` = pi - 2t, measured from the nearer pole.
fn mollweide(place: Place) -> Vec2 {
  (_, half_chord) = cos_sin((90.0 - place.latitude.abs()) / 2.0)
  target = 2.0 * pi * half_chord * half_chord
  var angle = (6.0 * target).cbrt()
  if angle > 0.0 {
    // The first guess is within 16%, and each of Newton's steps doubles the digits.
    for _ in 0..5 {
      angle -= (less_sine(angle) - target) / (2.0 * (angle / 2.0).sin().powi(2))
    }
  }

  half = space.direction(angle / 2.0)
  vec2(place.longitude / 90.0 * half.y, half.x.copysign(place.latitude)) * 2.0.sqrt()
}

// Returns x - sin x, by its series where subtracting would cancel.
fn less_sine(x: F64) -> F64 {
  if x > 1.0 { return x - x.sin() }
  var sum = 0.0, term = x
  for n in 1..=9 {
    term *= -x * x / F64(2 * n * (2 * n + 1))
    sum -= term
  }

  sum
}

// The coefficients are from Šavrič, Patterson and Jenny (2018).
fn equal_earth(longitude: F64, sin_latitude: F64) -> Vec2 {
  sine = 3.0.sqrt() / 2.0 * sin_latitude
  angle = sine.asin()
  var height = 0.0, slope = 0.0
  for (power, coefficient) in [(1, 1.340264), (3, -0.081106), (7, 0.000893), (9, 0.003796)] {
    height += coefficient * angle.powi(power)
    slope += coefficient * F64(power) * angle.powi(power - 1)
  }

  vec2(2.0 * longitude * angle.cos() / (3.0.sqrt() * slope), height)
}

// Hammer's and Aitoff's maps halve the longitude, take an azimuthal view of the equator, and double
// the width. This returns the place as that view sees it, with z toward the viewer.
fn halved_view(place: Place) -> vectors.Vec3<F64> {
  (cos, sin) = cos_sin(place.latitude)
  (cos_half, sin_half) = cos_sin(place.longitude / 2.0)
  vectors.vec3(cos * sin_half, sin, cos * cos_half)
}

fn hammer(place: Place) -> Vec2 {
  view = halved_view(place)
  vec2(2.0 * view.x, view.y) * (2.0 / (1.0 + view.z)).sqrt()
}

// The mean of Aitoff's map and an equirectangular one that's true where the cosine is 2 / pi.
fn winkel_tripel(place: Place) -> Vec2 {
  view = halved_view(place)
  sine = view.xy().length()
  stretch = if sine == 0.0 { 1.0 } else { sine.atan2(view.z) / sine }
  aitoff = vec2(2.0 * view.x, view.y) * stretch
  (aitoff + vec2(place.longitude / 90.0, place.latitude.to_radians())) / 2.0
}
