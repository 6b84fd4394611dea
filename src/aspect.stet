// Turns the earth so that a chosen point becomes the map's north pole.
import vectors { vec2, vec3 }
import extra/space { direction_from_degrees }
import ./grid { Degrees, Point }
import ./projections { Family, Place, Vec2 }

type Vec3 = vectors.Vec3<F64>

// Turning the earth is off by up to about 1e-13 degrees. Rounding to this many places puts a point
// that's exactly on a pole or a horizon back on it.
const kept_places = 12

// An enlarged picture follows its lines to places that lie between the values of Degrees.
pub type FineDegrees = Decimal(12)
const fine_per_unit = 1_000_000

pub fn fine(angle: Degrees) -> FineDegrees { FineDegrees.units(angle.units * fine_per_unit) }

pub const north_pole = Point { latitude: 90, longitude: 0 }

// How the user said to turn the earth. `unset` turns it as the North Pole does, but means that
// nobody chose where the seam is.
pub type Anchor = unset | pole(Point) | center(Point)

pub fn Anchor.point(self) -> Point {
  match self {
    :unset => north_pole
    :pole(point) | :center(point) => point
  }
}

pub fn Anchor.aspect(self, family: Family) -> Aspect {
  match (self, family) {
    (:center(point), :world) =>
      tilted(Pole { latitude: fine(point.latitude + 90), longitude: fine(point.longitude) })
    else => Aspect(@point())
  }
}

// The middle of a world map is 90° back down its pole's meridian. To put that north of the equator,
// the latitude goes above 90, which carries on over the North Pole and down the other side.
type Pole { latitude: FineDegrees, longitude: FineDegrees }

pub type Aspect { pole: Pole, tilt: space.Mat3<F64> }

pub fn Aspect.new(pole: Point) -> Aspect {
  tilted(Pole { latitude: fine(pole.latitude), longitude: fine(pole.longitude) })
}

fn tilted(pole: Pole) -> Aspect {
  angle = direction_from_degrees(F64(pole.latitude - 90))
  tilt = space.Mat3.from_axis_cos_sin(vec3(0.0, 1.0, 0.0), angle) else panic("the axis isn't 0")
  Aspect { pole, tilt }
}

pub fn Aspect.place(self, point: Point) -> Place {
  @place_at(fine(point.latitude), fine(point.longitude))
}

pub fn Aspect.place_at(self, latitude: FineDegrees, longitude: FineDegrees) -> Place {
  up = @turned(latitude, longitude)
  Place { latitude: degrees_of(vec2(up.xy().length(), up.z)), longitude: degrees_of(up.xy()) }
}

// Returns the earth's east at `point`, as a unit vector whose x is the map's own east there and
// whose y is the map's own north.
pub fn Aspect.true_east(self, point: Point, place: Place) -> Vec2 {
  proved require identical(place, @place(point))

  east = @tilt.apply(east_at(F64(fine(point.longitude) - @pole.longitude)))
  map_east = east_at(place.longitude)
  map_north = up_at(place).cross(map_east)
  vec2(east.dot(map_east), east.dot(map_north))
}

// Returns the point as a unit vector whose z is toward the map's pole. Beside that pole or the
// point opposite it, x and y are tiny, and the map multiplies any error in their direction by its
// huge scale there. So the work starts from the nearer of the two, and keeps all of their digits.
fn Aspect.turned(self, latitude: FineDegrees, longitude: FineDegrees) -> Vec3 {
  east = longitude - @pole.longitude
  half_turns = nearest_count(east, 180)
  rest = east - FineDegrees(180) * half_turns
  if half_turns % 2 == 0 { return @reach(latitude, rest) }

  // Negating would make a y of -0, and draw a meridian that's on the seam down the western edge.
  vec3(0.0, 0.0, 0.0) - @reach(-latitude, rest)
}

// Goes from the pole along its meridian to `latitude`, and then by a chord of that parallel to
// `east` degrees from it. With no chord, y is exactly 0, so a point on the seam stays on it.
fn Aspect.reach(self, latitude: FineDegrees, east: FineDegrees) -> Vec3 {
  down = exact_direction(@pole.latitude - latitude)
  half = direction_from_degrees(F64(east) / 2.0)
  chord = vec3(-half.y, half.x, 0.0) * (2.0 * exact_direction(latitude).x * half.y)
  vec3(down.y, 0.0, down.x) + @tilt.apply(chord)
}

// Takes off the quarter turns as decimals, since a float near 90 or 180 has lost the digits of
// what's left.
fn exact_direction(angle: FineDegrees) -> Vec2 {
  quarters = nearest_count(angle, 90)
  var direction = direction_from_degrees(F64(angle - FineDegrees(90) * quarters))
  for _ in 0..quarters.floor_mod(4) { direction = direction.perpendicular() }
  direction
}

// Near a tie either count would do, but the choice shows in a report's last digits. So this goes by
// the six places of Degrees, however fine the angle is.
fn nearest_count(angle: FineDegrees, turn: Int) -> Int {
  Degrees.units(angle.units / fine_per_unit).div(turn, :half_even).to_int(:half_even)
}

fn up_at(place: Place) -> Vec3 {
  latitude = direction_from_degrees(place.latitude)
  Vec3.of(direction_from_degrees(place.longitude) * latitude.x, latitude.y)
}

fn east_at(longitude: F64) -> Vec3 {
  Vec3.of(direction_from_degrees(longitude).perpendicular(), 0.0)
}

fn degrees_of(direction: Vec2) -> F64 {
  space.angle_of(direction).to_degrees().round_to(kept_places)
}
