// Turns the earth so that a chosen point becomes the map's north pole.
import vectors { vec2, vec3 }
import extra/space { direction_from_degrees }
import ./grid { Point }
import ./projections { Place, Vec2 }

type Vec3 = vectors.Vec3<F64>

// Turning the earth is off by up to about 1e-13 degrees. Rounding to this many places puts a point
// that's exactly on a pole or a horizon back on it.
const kept_places = 12

pub const north_pole = Point { latitude: 90, longitude: 0 }

pub type Aspect { pole: Point, tilt: space.Mat3<F64> }

pub fn Aspect.new(pole: Point) -> Aspect {
  angle = direction_from_degrees(F64(pole.latitude - 90))
  tilt = space.Mat3.from_axis_cos_sin(vec3(0.0, 1.0, 0.0), angle) else panic("the axis isn't 0")
  Aspect { pole, tilt }
}

pub fn Aspect.place(self, point: Point) -> Place {
  up = @tilt.apply(up_at(@before_tilt(point)))
  Place { latitude: degrees_of(vec2(up.xy().length(), up.z)), longitude: degrees_of(up.xy()) }
}

// Returns the earth's east at `point`, as a unit vector whose x is the map's own east there and
// whose y is the map's own north.
pub fn Aspect.true_east(self, point: Point) -> Vec2 {
  east = @tilt.apply(east_at(@before_tilt(point)))
  place = @place(point)
  map_east = east_at(place)
  map_north = up_at(place).cross(map_east)
  vec2(east.dot(map_east), east.dot(map_north))
}

// The longitudes are subtracted as decimals, so a point on the seam gets a y of exactly 0, which
// the tilt about the y axis keeps.
fn Aspect.before_tilt(self, point: Point) -> Place {
  Place { latitude: F64(point.latitude), longitude: F64(point.longitude - @pole.longitude) }
}

fn up_at(place: Place) -> Vec3 {
  latitude = direction_from_degrees(place.latitude)
  Vec3.of(direction_from_degrees(place.longitude) * latitude.x, latitude.y)
}

fn east_at(place: Place) -> Vec3 {
  Vec3.of(direction_from_degrees(place.longitude).perpendicular(), 0.0)
}

fn degrees_of(direction: Vec2) -> F64 {
  space.angle_of(direction).to_degrees().round_to(kept_places)
}
