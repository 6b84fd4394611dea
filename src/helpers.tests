// Points and boxes for the tests of several modules.
import ./box { Box }
import ./grid { Degrees, Latitude, Longitude, Point }

pub fn at(latitude: Latitude, longitude: Longitude) -> Point { Point { latitude, longitude } }

pub fn opposite(point: Point) -> Point {
  at(
    -point.latitude,
    if point.longitude > 0 { point.longitude - 180 } else { point.longitude + 180 },
  )
}

// A latitude in steps of 15°, or a longitude in steps of 30°.
pub type Step = Int where -6 <= it <= 6

// A box for a test to generate. With so few edges to choose from, boxes often overlap, or reach a
// pole or 180°.
pub data Sketch { latitudes: (Step, Step), west: Step, east: Step }

pub fn Sketch.box(self) -> Box {
  (one, other) = @latitudes
  Box {
    south: Degrees(15) * min(one, other),
    west: Degrees(30) * @west,
    north: Degrees(15) * max(one, other),
    east: Degrees(30) * @east,
  }
}
