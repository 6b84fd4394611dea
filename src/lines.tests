import math { pi }
import ./aspect { north_pole }
import ./grid { Latitude, Longitude }

fn length(line: Line) -> F64 {
  var total = 0.0
  for at in 1..line.size { total += (line[at] - line[at - 1]).length() }
  total
}

fn total_length(lines: [Line]) -> F64 { lines.sum(line => length(line)) }

// Whether some piece of a line passes within `reach` of a position.
fn passes(lines: [Line], position: Vec2, reach: F64) -> Bool {
  for line in lines {
    for at in 1..line.size {
      piece = line[at] - line[at - 1]
      offset = position - line[at - 1]
      share = if piece.length() == 0.0 { 0.0 } else { offset.dot(piece) / piece.dot(piece) }
      if (offset - piece * share.clamp(0.0, 1.0)).length() <= reach { return true }
    }
  }

  false
}

test "an equirectangular map has straight lines of the right number and length" {
  drawn = graticule(:equirectangular, Aspect(north_pole), 30, 0.1)
  expect total_length(drawn).is_near(12.0 * pi + 5.0 * 2.0 * pi, 1e-6)
}

test "a fine grid gets lines at a multiple of its spacing" {
  aspect = Aspect(north_pole)
  expect graticule(:hammer, aspect, 0.7, 0.1) == graticule(:hammer, aspect, 10.5, 0.1)
}

test "an oblique equator is cut once, at the seam" {
  var tracer = Tracer {
    projection: :hammer,
    aspect: Aspect(Point { latitude: 40, longitude: 180 }),
    longest: 100.0,
  }

  tracer.follow(:parallel(0))
  expect tracer.lines.size == 2
  for line in tracer.lines {
    for at in 1..line.size { expect (line[at] - line[at - 1]).length() < 0.2 }
  }
}

test "the middle meridian of an oblique map goes all the way to its pole" {
  projection = each(Projection.hammer, Projection.sinusoidal)
  drawn = graticule(projection, Aspect(Point { latitude: 45, longitude: 0 }), 30, 0.06)
  expect passes(drawn, projection.project(Place { latitude: 90.0, longitude: 0.0 }), 0.001)
}

test "an azimuthal map's lines reach its frame, and neither pass it nor jump" (pole: Point) {
  for projection in Projection.all.filter(candidate => candidate.family is :azimuthal) {
    rim = outline(projection)[0].length()
    var tracer = Tracer { projection, aspect: Aspect(pole), longest: 0.1 }
    tracer.follow(:meridian(pole.longitude))
    tracer.follow(
      :meridian(if pole.longitude > 0 { pole.longitude - 180 } else { pole.longitude + 180 })
    )
    expect total_length(tracer.lines) >= 2.0 * rim - 1e-5
    for line in tracer.lines {
      expect line.all(position => position.length() <= rim + 1e-9)
      for at in 1..line.size { expect (line[at] - line[at - 1]).length() <= 0.1 }
    }
  }
}

// About the size of a pixel on most of the maps. The program's longest piece is ten of them.
const pixel = 0.006

// Checks that the line that's drawn for a course passes each of its points within 3° of `around`.
// Where the course grazes the edge of the map, the outline may stand for it.
fn check_line(projection: Projection, aspect: Aspect, course: Course, around: Degrees) {
  var tracer = Tracer { projection, aspect, longest: 10.0 * pixel }
  tracer.follow(course)
  var border = outline(projection)
  border.push(border[0])
  drawn = tracer.lines + [border]
  for twentieths in -60..=60 {
    along = around + Degrees(0.05) * twentieths
    point = match course {
      :meridian(longitude) => Point { latitude: Latitude.of(along) else continue, longitude }
      :parallel(latitude) => Point { latitude, longitude: Longitude.of(along) else continue }
    }

    place = aspect.place(point)
    if not projection.is_in_frame(place) { continue }
    expect passes(drawn, projection.project(place), pixel / 4.0)
  }
}

// Lines bend most sharply beside the map's pole and the point opposite it.
test "a line is drawn where it really goes, even through or beside a map's poles" (
  projection: Projection,
  pole: Point,
  hundredths: i8,
  elsewhere: Point,
) {
  opposite = Point {
    latitude: -pole.latitude,
    longitude: if pole.longitude > 0 { pole.longitude - 180 } else { pole.longitude + 180 },
  }

  for point in [pole, opposite, elsewhere] {
    for miss in [Degrees(0), Degrees(0.01) * Int(hundredths)] {
      if Longitude.of(point.longitude + miss) is some(longitude) {
        check_line(projection, Aspect(pole), :meridian(longitude), point.latitude)
      }

      if Latitude.of(point.latitude + miss) is some(latitude) {
        check_line(projection, Aspect(pole), :parallel(latitude), point.longitude)
      }
    }
  }
}

test "a parallel that doubles back beside Mollweide's pole is followed to its turn" {
  aspect = Aspect(Point { latitude: 0, longitude: 0.124985 })
  check_line(:mollweide, aspect, :parallel(0.05), -179.875015)
}
