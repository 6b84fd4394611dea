import math { pi }
import vectors { vec2 }
import ./aspect { north_pole }
import ./closeup { Closeup }
import ./grid { Latitude, Longitude, Point }
import ./helpers { opposite }

fn length(line: Line) -> F64 {
  var total = 0.0
  for at in 1..line.size { total += (line[at] - line[at - 1]).length() }
  total
}

fn total_length(lines: [Line]) -> F64 { lines.sum(line => length(line)) }

// Whether some piece of a line passes within `reach` of a position.
fn passes(lines: [Line], position: Vec2, reach: F64) -> Bool {
  for line in lines {
    for at in 1..line.size {
      piece = line[at] - line[at - 1]
      offset = position - line[at - 1]
      share = if piece.length() == 0.0 { 0.0 } else { offset.dot(piece) / piece.dot(piece) }
      if (offset - piece * share.clamp(0.0, 1.0)).length() <= reach { return true }
    }
  }

  false
}

test "an equirectangular map has straight lines of the right number and length" {
  drawn = graticule(:equirectangular, Aspect(north_pole), 30, 0.1)
  expect total_length(drawn).is_near(12.0 * pi + 5.0 * 2.0 * pi, 1e-6)
}

test "a fine grid gets lines at a multiple of its spacing" {
  aspect = Aspect(north_pole)
  expect graticule(:hammer, aspect, 0.7, 0.1) == graticule(:hammer, aspect, 10.5, 0.1)
}

test "an oblique equator is cut once, at the seam" {
  var tracer = Tracer {
    projection: :hammer,
    aspect: Aspect(Point { latitude: 40, longitude: 180 }),
    longest: 100.0,
  }

  tracer.follow(:parallel(0))
  expect tracer.lines.size == 2
  for line in tracer.lines {
    for at in 1..line.size { expect (line[at] - line[at - 1]).length() < 0.2 }
  }
}

test "the middle meridian of an oblique map goes all the way to its pole" {
  projection = each(Projection.hammer, Projection.sinusoidal)
  drawn = graticule(projection, Aspect(Point { latitude: 45, longitude: 0 }), 30, 0.06)
  expect passes(drawn, projection.project(Place { latitude: 90.0, longitude: 0.0 }), 0.001)
}

test "an azimuthal map's lines reach its frame, and neither pass it nor jump" (pole: Point) {
  for projection in Projection.all.filter(candidate => candidate.family is :azimuthal) {
    rim = outline(projection)[0].length()
    var tracer = Tracer { projection, aspect: Aspect(pole), longest: 0.1 }
    tracer.follow(:meridian(pole.longitude))
    tracer.follow(:meridian(opposite(pole).longitude))
    expect total_length(tracer.lines) >= 2.0 * rim - 1e-5
    for line in tracer.lines {
      expect line.all(position => position.length() <= rim + 1e-9)
      for at in 1..line.size { expect (line[at] - line[at - 1]).length() <= 0.1 }
    }
  }
}

// About the size of a pixel on most of the maps. The program's longest piece is ten of them.
const pixel = 0.006

fn closed(border: Line) -> Line { border + [border[0]] }

// Returns none if the course doesn't go that far, or is off the map there.
fn true_position(projection: Projection, aspect: Aspect, course: Course, along: Degrees) -> Vec2? {
  place = aspect.place(match course {
    :meridian(longitude) => Point { latitude: try Latitude.of(along), longitude }
    :parallel(latitude) => Point { latitude, longitude: try Longitude.of(along) }
  })

  if projection.is_in_frame(place) { projection.project(place) } else { none }
}

// Lines bend most sharply beside the map's pole and the point opposite it. Returns the meridians
// and the parallels that pass those and `elsewhere` by each of `misses`, with how far along they do
// so.
fn courses_past(pole: Point, elsewhere: Point, misses: [Degrees]) -> List<(Course, Degrees)> {
  var courses = List<(Course, Degrees)>()
  for point in [pole, opposite(pole), elsewhere] {
    for miss in misses {
      if Longitude.of(point.longitude + miss) is some(longitude) {
        courses.push((:meridian(longitude), point.latitude))
      }

      if Latitude.of(point.latitude + miss) is some(latitude) {
        courses.push((:parallel(latitude), point.longitude))
      }
    }
  }

  courses
}

// Checks that the line that's drawn for a course passes each of its points within 3° of `around`.
// Where the course grazes the edge of the map, the outline may stand for it.
fn check_line(projection: Projection, aspect: Aspect, course: Course, around: Degrees) {
  var tracer = Tracer { projection, aspect, longest: 10.0 * pixel }
  tracer.follow(course)
  drawn = tracer.lines + [closed(outline(projection))]
  for twentieths in -60..=60 {
    along = around + Degrees(0.05) * twentieths
    position = true_position(projection, aspect, course, along) else continue
    expect passes(drawn, position, pixel / 4.0)
  }
}

test "a line is drawn where it really goes, even through or beside a map's poles" (
  projection: Projection,
  pole: Point,
  hundredths: i8,
  elsewhere: Point,
) {
  for (course, around) in courses_past(pole, elsewhere, [0, Degrees(0.01) * Int(hundredths)]) {
    check_line(projection, Aspect(pole), course, around)
  }
}

test "a parallel that doubles back beside Mollweide's pole is followed to its turn" {
  aspect = Aspect(Point { latitude: 0, longitude: 0.124985 })
  check_line(:mollweide, aspect, :parallel(0.05), -179.875015)
}

type Enlargement = Int where 2 <= it <= 100

// Like `check_line`, in a picture that's enlarged about the course's point at `around`. The course
// is tried out to 0.00006°, 0.006° and 0.6° from there, since it may be moving very fast.
fn check_enlarged_line(
  projection: Projection,
  aspect: Aspect,
  course: Course,
  around: Degrees,
  times: Enlargement,
) {
  middle = true_position(projection, aspect, course, around) else return
  enlargement = F64(times)
  small_pixel = pixel / enlargement
  closeup = Closeup { middle, reach: vec2(520.0, 420.0) * small_pixel, enlargement }
  var tracer = Tracer { projection, aspect, longest: 10.0 * small_pixel, view: :enlarged(closeup) }
  tracer.follow(course)
  border = closed(enlarged_outline(projection, 10.0 * small_pixel))
  drawn = tracer.lines + [border]
  for step in [Degrees(0.000002), Degrees(0.0002), Degrees(0.02)] {
    for count in -30..=30 {
      position = true_position(projection, aspect, course, around + step * count) else continue
      if closeup.is_near(position, 0.0) { expect passes(drawn, position, small_pixel / 4.0) }
    }
  }

  // A gap can be too short for those to find. The line may only stop at the border or its own end.
  last = Degrees(if course is :meridian(_) { 90 } else { 180 })
  ends = [-last, last].filter_map(along => true_position(projection, aspect, course, along))
  for line in tracer.lines {
    for stop in [line[0], line[line.size - 1]].filter(stop => closeup.is_near(stop, 0.0)) {
      expect passes([border], stop, small_pixel / 4.0)
        or ends.any(end => (end - stop).length() <= small_pixel / 4.0)
    }
  }
}

test "an enlarged line is as true to the pixel, even through or beside a map's poles" (
  projection: Projection,
  pole: Point,
  steps: i8,
  elsewhere: Point,
  times: Enlargement,
) {
  misses: List<Degrees> = [0, Degrees(0.0001) * Int(steps), Degrees(0.01) * Int(steps)]
  for (course, around) in courses_past(pole, elsewhere, misses) {
    check_enlarged_line(projection, Aspect(pole), course, around, times)
  }
}

test "an enlarged line has no gaps where it sweeps round beside the point opposite the center" {
  aspect = Aspect(Point { latitude: 45.01, longitude: 10 })
  check_enlarged_line(:azimuthal_equidistant, aspect, :parallel(-45), -170, 100)
}

test "an enlarged picture has a line that only just dips into the map's frame" {
  // The equator is in the frame for under a degree either side of 1°E.
  aspect = Aspect(Point { latitude: 64.998, longitude: 1 })
  check_enlarged_line(:gnomonic, aspect, :parallel(0), 1, 100)
}

test "an enlarged border keeps to the map's true edge" {
  projection = each(Projection.all)
  small_pixel = pixel / 100.0
  border = closed(enlarged_outline(projection, 10.0 * small_pixel))
  for step in 0..=200 {
    // The shares crowd toward the ends of each side, where the border bends most.
    share = (pi * F64(step) / 200.0).cos()
    var places: List<Place> = [Place { latitude: projection.frame, longitude: 180.0 * share }]
    if projection.family is :world {
      places.push(Place { latitude: -projection.frame, longitude: 180.0 * share })
      places.push(Place { latitude: projection.frame * share, longitude: 180.0 })
      places.push(Place { latitude: projection.frame * share, longitude: -180.0 })
    }

    for place in places {
      expect passes([border], projection.project(place), small_pixel / 4.0)
    }
  }
}
