// Sums up each projection's distortion over the same points, and ranks the projections as CSV.
import extra/space { direction_from_degrees }
import ./figures { Angle, Thousandths }
import ./grid { Point }
import ./indicatrix { Indicatrix }
import ./projections { Projection }
import ./region { Region }
import ./request { Request }
import ./study { Study }
import ./survey { survey }

const header = "projection,score,mean_angle,max_angle,min_area,max_area,measured,hidden,skipped"

pub fn csv(request: Request) -> Text {
  summaries =
    Projection.all.map(projection => summary_of(Study { projection, request: copy request }))
  var text = "{header}\n"
  for summary in summaries.sorted_by(unranked => unranked.rank()) { text.add("{summary.line()}\n") }
  text
}

// The figures cover the measured points.
type Summary { projection: Projection, measured: Int, hidden: Int, skipped: Int, tally: Tally }

// Counts the points that the report lists as beyond the horizon or outside the map's frame, among
// the grid's first `count`.
spec fn hidden_among(study: Study, count: Int) -> Int {
  if count <= 0 or count > study.request.grid.size() { return 0 }
  point = study.request.grid.point(count - 1)
  is_hidden =
    study.request.region.has(point) and study.outcome(point) is :skipped(:far_side | :outside_frame)
  hidden_among(study, count - 1) + if is_hidden { 1 } else { 0 }
}

// Takes in the region's measured points among the grid's first `count`, in the grid's order.
spec fn tally_among(study: Study, count: Int) -> Tally {
  if count <= 0 or count > study.request.grid.size() { return Tally {} }
  point = study.request.grid.point(count - 1)
  var tally = tally_among(study, count - 1)
  if study.request.region.has(point) and study.outcome(point) is :drawn(_, shape) {
    tally.add(shape, weight_of(point))
  }

  tally
}

spec fn with_region(study: Study, region: Region) -> Study {
  Study { ..study, request: Request { ..study.request, region } }
}

// Only the region's points matter, and not how they're split into boxes or the order of those.
pub proof fn order_of_boxes_is_ignored(study: Study, region: Region, count: Int) {
  require every point: Point { study.request.region.has(point) == region.has(point) }

  claim identical(tally_among(study, count), tally_among(with_region(study, region), count))
  claim hidden_among(study, count) == hidden_among(with_region(study, region), count)
  claim study.total_among(:drawn, count) == with_region(study, region).total_among(:drawn, count)
  claim study.total_among(:skipped, count)
    == with_region(study, region).total_among(:skipped, count)

  if count > 0 { order_of_boxes_is_ignored(study, region, count - 1) }
}

// This makes one pass of its own, which takes half the time of the study's two. It goes in the
// grid's order and not box by box, so the order of the boxes can't even change how a sum is
// rounded.
fn summary_of(study: Study) -> Summary {
  // The counts are those of the projection's own report, and add up to the region's grid points.
  claim result.projection == study.projection and result.measured == study.total(:drawn)
  claim result.hidden == hidden_among(study, study.request.grid.size())
  claim result.hidden + result.skipped == study.total(:skipped)
  claim result.measured + result.hidden + result.skipped == study.request.point_count()

  claim identical(result.tally, tally_among(study, study.request.grid.size()))

  aspect = study.aspect()
  var tally = Tally {}, measured = 0, hidden = 0, skipped = 0
  for index in 0..study.request.grid.size() {
    invariant measured == study.total_among(:drawn, index) and hidden == hidden_among(study, index)
    invariant hidden + skipped == study.total_among(:skipped, index)
    invariant identical(tally, tally_among(study, index))

    point = study.request.grid.point(index)
    if not study.request.region.contains(point) { continue }
    match survey(study.projection, aspect, point) {
      :drawn(_, shape) => {
        measured += 1
        tally.add(shape, weight_of(point))
      }
      :skipped(:far_side | :outside_frame) => hidden += 1
      :skipped(_) => skipped += 1
    }
  }

  Summary { projection: study.projection, measured, hidden, skipped, tally }
}

// Taken from degrees, a pole's cosine is exactly 0.
fn weight_of(point: Point) -> F64 { direction_from_degrees(F64(point.latitude)).x }

// Lower comes first.
fn Summary.rank(self) -> (Bool, Int, Thousandths, Text) {
  score = @tally.score()
  (score is none, @hidden, score else 0, @projection.word())
}

fn Summary.line(self) -> Text {
  score = @tally.score()?.text() else ""
  mean_angle = @tally.mean_angle()?.text() else ""
  extremes = if @measured == 0 { ",," } else { @tally.extremes() }
  "{@projection.word()},{score},{mean_angle},{extremes},{@measured},{@hidden},{@skipped}"
}

type Tally {
  log_scales: Spread = Spread {},
  angles: Spread = Spread {},
  max_angle: F64 = 0.0,
  min_area: F64 = F64.infinity(),
  max_area: F64 = 0.0,
}

fn Tally.add(edit self, shape: Indicatrix, weight: F64) {
  @log_scales.add(shape.major.ln(), weight)
  @log_scales.add(shape.minor.ln(), weight)
  @angles.add(shape.angular_error, weight)
  @max_angle = max(@max_angle, shape.angular_error)
  @min_area = min(@min_area, shape.area_scale)
  @max_area = max(@max_area, shape.area_scale)
}

fn Tally.score(self) -> Thousandths? {
  if @log_scales.weight == 0.0 { return none }
  figures.thousandths(100.0 * (@log_scales.squares / @log_scales.weight).sqrt())
}

fn Tally.mean_angle(self) -> Angle? {
  if @angles.weight == 0.0 { none } else { figures.angle(@angles.mean) }
}

fn Tally.extremes(self) -> Text {
  "{figures.angle(@max_angle)},{figures.scale(@min_area)},{figures.scale(@max_area)}"
}

// A weighted mean, and the weighted sum of the squared distances from it. Updating both as values
// come (West's method) keeps that sum from going below 0 when they're all nearly the same.
type Spread { weight: F64 = 0.0, mean: F64 = 0.0, squares: F64 = 0.0 }

fn Spread.add(edit self, value: F64, weight: F64) {
  if weight == 0.0 { return }
  share = weight / (@weight + weight)
  distance = value - @mean
  @squares += @weight * share * distance * distance
  @mean += share * distance
  @weight += weight
}
