// What becomes of each of a request's points on one projection.
import ./aspect { Aspect }
import ./grid { Point }
import ./indicatrix { Indicatrix }
import ./projections { Projection, Vec2 }
import ./request { Request }
import ./survey { Outcome, Reason, survey }

pub data Study { projection: Projection, request: Request }

pub fn Study.aspect(self) -> Aspect { @request.anchor.aspect(@projection.family) }

// `number` counts from 1, and ties an ellipse to its row in the table.
pub data Drawn { number: Int, point: Point, center: Vec2, indicatrix: Indicatrix }

pub data Skipped { number: Int, point: Point, reason: Reason }

pub spec fn Study.outcome(self, point: Point) -> Outcome {
  opaque
  survey(@projection, @aspect(), point)
}

spec fn Study.draws(self, point: Point) -> Bool { @outcome(point) is :drawn(_, _) }

// Counts the points that have an ellipse, or those that have none, among the grid's first `count`
// and in the region's first `boxes`.
pub spec fn Study.count_among(self, is_drawn: Bool, boxes: Int, count: Int) -> Int {
  claim result >= 0
  claim if boxes == 0 { result == 0 }

  if count <= 0 or count > @request.grid.size() { return 0 }
  point = @request.grid.point(count - 1)
  is_counted = @request.region.first_box_with(point) < boxes and @draws(point) == is_drawn
  @count_among(is_drawn, boxes, count - 1) + if is_counted { 1 } else { 0 }
}

pub spec fn Study.drawn_among(self, count: Int) -> Int {
  @count_among(true, @request.region.boxes.size, count)
}

pub spec fn Study.skipped_among(self, count: Int) -> Int {
  @count_among(false, @request.region.boxes.size, count)
}

pub spec fn Study.drawn_count(self) -> Int { @drawn_among(@request.grid.size()) }

pub spec fn Study.skipped_count(self) -> Int { @skipped_among(@request.grid.size()) }

// Counts the rows for the boxes before `box`, and for its own points that come before the grid's
// point at `index`.
spec fn Study.rows_before(self, is_drawn: Bool, box: Int, index: Int) -> Int {
  own = @count_among(is_drawn, box + 1, index) - @count_among(is_drawn, box, index)
  @count_among(is_drawn, box, @request.grid.size()) + own
}

// A point's number among the drawn points if it's drawn, and otherwise among the skipped ones.
spec fn Study.number_of(self, point: Point) -> Int {
  1 + @rows_before(
    @draws(point),
    @request.region.first_box_with(point),
    @request.grid.index_of(point),
  )
}

// Whether this is the drawn point that has this number, with its own position and figures.
pub spec fn Study.is_nth_drawn(self, drawn: Drawn, number: Int) -> Bool {
  @request.has(drawn.point)
    and identical(@outcome(drawn.point), :drawn(drawn.center, drawn.indicatrix))
    and @number_of(drawn.point) == number
    and drawn.number == number
}

pub spec fn Study.is_nth_skipped(self, skipped: Skipped, number: Int) -> Bool {
  @request.has(skipped.point)
    and identical(@outcome(skipped.point), :skipped(skipped.reason))
    and @number_of(skipped.point) == number
    and skipped.number == number
}

// So to write the drawn points and the skipped ones, each from 1 up to their count, is to write
// each of the region's grid points exactly once.
pub proof fn each_point_has_its_own_number(study: Study, point: Point, other: Point) {
  require study.request.has(point), study.request.has(other)

  claim 1
    <= study.number_of(point)
    <= if study.draws(point) { study.drawn_count() } else { study.skipped_count() }
  claim if point != other and study.draws(point) == study.draws(other) {
    study.number_of(point) != study.number_of(other)
  }

  grid.no_point_is_missed(study.request.grid, point)
  grid.no_point_is_missed(study.request.grid, other)
  box = study.request.region.first_box_with(point)
  number_is_in_its_box(study, point, box)
  counts_grow(
    study,
    study.draws(point),
    box + 1,
    study.request.region.boxes.size,
    study.request.grid.size(),
  )
  numbers_go_box_by_box(study, point, other)
  numbers_go_box_by_box(study, other, point)
}

// Both tables go box by box in the order given, and within a box in the grid's order.
pub proof fn numbers_go_box_by_box(study: Study, point: Point, other: Point) {
  require study.request.has(point), study.request.has(other)

  claim if study.draws(point) == study.draws(other) and study.comes_before(point, other) {
    study.number_of(point) < study.number_of(other)
  }

  grid.no_point_is_missed(study.request.grid, point)
  grid.no_point_is_missed(study.request.grid, other)
  box = study.request.region.first_box_with(point)
  other_box = study.request.region.first_box_with(other)
  number_is_in_its_box(study, point, box)
  number_is_in_its_box(study, other, other_box)
  first = study.request.grid.index_of(point)
  second = study.request.grid.index_of(other)
  if box < other_box {
    counts_grow(study, study.draws(point), box + 1, other_box, study.request.grid.size())
  }

  if first < second { rows_grow(study, study.draws(point), box, first + 1, second) }
}

spec fn Study.comes_before(self, point: Point, other: Point) -> Bool {
  box = @request.region.first_box_with(point)
  other_box = @request.region.first_box_with(other)
  box < other_box
    or (box == other_box and @request.grid.index_of(point) < @request.grid.index_of(other))
}

proof fn number_is_in_its_box(study: Study, point: Point, box: Int) {
  require study.request.has(point), box == study.request.region.first_box_with(point)

  claim study.rows_before(study.draws(point), box, 0)
    < study.number_of(point)
    <= study.rows_before(study.draws(point), box + 1, 0)

  grid.no_point_is_missed(study.request.grid, point)
  index = study.request.grid.index_of(point)

  // The box's rows start no later than this point's, and end no sooner.
  rows_grow(study, study.draws(point), box, 0, index)
  rows_grow(study, study.draws(point), box, index + 1, study.request.grid.size())
}

proof fn rows_grow(study: Study, is_drawn: Bool, box: Int, from: Int, to: Int) {
  require 0 <= from <= to <= study.request.grid.size()

  claim study.rows_before(is_drawn, box, from) <= study.rows_before(is_drawn, box, to)

  if from < to { rows_grow(study, is_drawn, box, from, to - 1) }
}

proof fn counts_grow(study: Study, is_drawn: Bool, fewer: Int, more: Int, count: Int) {
  require fewer <= more

  claim study.count_among(is_drawn, fewer, count) <= study.count_among(is_drawn, more, count)

  if count > 0 { counts_grow(study, is_drawn, fewer, more, count - 1) }
}

pub proof fn counts_add_up(study: Study, count: Int) {
  claim study.drawn_among(count) + study.skipped_among(count) == study.request.points_among(count)

  if count > 0 { counts_add_up(study, count - 1) }
}

// Each pass works the points out again, so that memory doesn't limit how fine the grid can be.
// It goes box by box, and returns how many it handled.
pub fn Study.each_drawn<E>(self, handle: fn(Drawn) fails E) -> Int {
  claim if succeeds { result == @drawn_count() }

  aspect = @aspect()
  var number = 0
  for box in 0..@request.region.boxes.size {
    invariant number == @count_among(true, box, @request.grid.size())

    for index in 0..@request.grid.size() {
      invariant number == @rows_before(true, box, index)

      point = @request.grid.point(index)
      if @request.region.first_box_with(point) != box { continue }
      if survey(@projection, aspect, point) is :drawn(center, indicatrix) {
        number += 1
        drawn = Drawn { number, point, center, indicatrix }
        prove @is_nth_drawn(drawn, number)
        handle(drawn)
      }
    }
  }

  number
}

pub fn Study.each_skipped<E>(self, handle: fn(Skipped) fails E) -> Int {
  claim if succeeds { result == @skipped_count() }

  aspect = @aspect()
  var number = 0
  for box in 0..@request.region.boxes.size {
    invariant number == @count_among(false, box, @request.grid.size())

    for index in 0..@request.grid.size() {
      invariant number == @rows_before(false, box, index)

      point = @request.grid.point(index)
      if @request.region.first_box_with(point) != box { continue }
      if survey(@projection, aspect, point) is :skipped(reason) {
        number += 1
        skipped = Skipped { number, point, reason }
        prove @is_nth_skipped(skipped, number)
        handle(skipped)
      }
    }
  }

  number
}

pub fn Study.count_drawn(self) -> Int {
  claim result == @drawn_count()

  @each_drawn(_ => {})
}
