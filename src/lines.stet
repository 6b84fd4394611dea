// The lines of the map, as runs of positions in the projection's own units.
import ./aspect { Aspect, FineDegrees, fine }
import ./closeup { View }
import ./grid { Degrees, Spacing }
import ./projections { Place, Projection, Vec2 }

pub type Line = List<Vec2>

// The map's border, as a polygon with a vertex at least every degree.
pub fn outline(projection: Projection) -> Line {
  border_places(projection).map(place => projection.project(place))
}

// Like `outline`, with more vertices wherever it would stray farther than a meridian may.
pub fn enlarged_outline(projection: Projection, longest: F64) -> Line {
  places = border_places(projection)

  // An azimuthal map's border closes a full turn from where it began.
  last = if projection.family is :world {
    places[0]
  } else {
    Place { ..places[0], longitude: 180.0 }
  }

  var border = Line()
  for at, from in places {
    add_edge(edit border, projection, from, places.get(at + 1) else last, stray_share * longest)
  }

  border
}

// Adds the vertices up to `to`, but not that one.
fn add_edge(edit border: Line, projection: Projection, from: Place, to: Place, max_stray: F64) {
  middle = Place {
    latitude: (from.latitude + to.latitude) / 2.0,
    longitude: (from.longitude + to.longitude) / 2.0,
  }

  start = projection.project(from)
  if stray(start, projection.project(middle), projection.project(to)) <= max_stray {
    border.push(start)
  } else {
    add_edge(edit border, projection, from, middle, max_stray)
    add_edge(edit border, projection, middle, to, max_stray)
  }
}

fn border_places(projection: Projection) -> List<Place> {
  south = projection.frame
  corners: List<(F64, F64)> = match projection.family {
    :world => [(south, -180.0), (south, 180.0), (-south, 180.0), (-south, -180.0), (south, -180.0)]
    :azimuthal => [(south, -180.0), (south, 180.0)]
  }

  var border = List<Place>()
  for side in 1..corners.size {
    (from, to) = (corners[side - 1], corners[side])
    for step in 0..360 {
      share = F64(step) / 360.0
      latitude = from.0 + (to.0 - from.0) * share
      longitude = from.1 + (to.1 - from.1) * share
      border.push(Place { latitude, longitude })
    }
  }

  border
}

// A fine grid gets a line only at every few of its meridians and parallels.
const least_line_spacing = 10.0

// How far the middle of a stretch may be from the middle of the piece that's drawn for it, as a
// share of the longest piece.
const stray_share = 0.01

// Returns the earth's meridians and parallels, broken wherever they leave the map or cross a cut.
// No straight piece is longer than `longest`. What's well outside an enlarged view is left out.
pub fn graticule(
  projection: Projection,
  aspect: Aspect,
  spacing: Spacing,
  longest: F64,
  view: View = :whole,
) -> List<Line> {
  least_gap = Degrees.from_float(least_line_spacing / view.enlargement(), :up)
    else panic("no picture is reduced")
  gap = spacing * least_gap.units.ceil_div(spacing.units)
  var tracer = Tracer { projection, aspect, longest, view }
  last = Degrees(180).units / gap.units
  for step in -last..=last {
    angle = gap * step
    if angle != -180 { tracer.follow(:meridian(angle)) }
    if -90 < angle < 90 { tracer.follow(:parallel(angle)) }
  }

  tracer.lines
}

type Course = meridian(longitude: Degrees) | parallel(latitude: Degrees)

// `along` is the coordinate that changes on the course. `position` is none if it's off the map.
type Stop { along: FineDegrees, place: Place, position: Vec2? }

type Tracer {
  projection: Projection,
  aspect: Aspect,
  longest: F64,
  view: View = :whole,
  lines: List<Line> = [],
}

fn Tracer.follow(edit self, course: Course) {
  end = if course is :meridian(_) { 90 } else { 180 }
  for degree in -end..end by 2 {
    @join(course, @stop(course, FineDegrees(degree)), @stop(course, FineDegrees(degree + 2)))
  }
}

fn Tracer.stop(self, course: Course, along: FineDegrees) -> Stop {
  place = match course {
    :meridian(longitude) => @aspect.place_at(along, fine(longitude))
    :parallel(latitude) => @aspect.place_at(fine(latitude), along)
  }

  position: Vec2? = if @projection.is_in_frame(place) { @projection.project(place) } else { none }
  Stop { along, place, position }
}

// Halves the stretch until its pieces can be drawn straight. A piece that can't be halved any more
// has a cut or the map's frame in it or just beside it, and is left as a gap.
fn Tracer.join(edit self, course: Course, from: Stop, to: Stop) {
  if from.position is none and to.position is none and @is_too_short_to_show(from, to) { return }
  step = @finest_step()
  middle = @stop(course, step * (from.along + to.along).units.floor_div(2 * step.units))
  crosses_seam =
    @projection.family is :world and (to.place.longitude - from.place.longitude).abs() > 180.0
  if (from.position, middle.position, to.position) is (some(start), some(halfway), some(end))
      and not crosses_seam {
    if @is_out_of_sight(start, halfway, end) { return }
    if is_straight(start, halfway, end, @longest) {
      @add(start, end)
      return
    }
  }

  if middle.along == from.along { return }
  @join(course, from, middle)
  @join(course, middle, to)
}

// Beside an edge where the scale has no bound, the gaps that are left reach in from the border by
// this step times the square of the enlargement.
fn Tracer.finest_step(self) -> FineDegrees {
  if @view is :whole { 0.000001 } else { 0.0000000001 }
}

// A stretch with both ends off the map may dip into it, by a depth that goes with the square of its
// length. On a whole map, the border hides what 2° can do.
fn Tracer.is_too_short_to_show(self, from: Stop, to: Stop) -> Bool {
  F64(to.along - from.along).powi(2) * @view.enlargement() <= 4.0
}

// Being short isn't enough, since a line can turn a sharp corner beside a map's pole.
fn is_straight(start: Vec2, halfway: Vec2, end: Vec2, longest: F64) -> Bool {
  (end - start).length() <= longest and stray(start, halfway, end) <= stray_share * longest
}

fn stray(start: Vec2, halfway: Vec2, end: Vec2) -> F64 { (halfway - (start + end) / 2.0).length() }

// A stretch that the whole map would draw straight keeps to within a few strays of its piece, so it
// can't come into the picture from farther away than that.
fn Tracer.is_out_of_sight(self, start: Vec2, halfway: Vec2, end: Vec2) -> Bool {
  :enlarged(closeup) = @view else return false
  longest = @longest * closeup.enlargement
  is_straight(start, halfway, end, longest)
    and not closeup.is_near(halfway, (end - start).length() + 5.0 * stray_share * longest)
}

fn Tracer.add(edit self, start: Vec2, end: Vec2) {
  if @lines.last()?.last() != start { @lines.push([start]) }
  @lines[@lines.size - 1].push(end)
}
