// What the user asked for, and what becomes of each of its grid points.
import ./aspect { Anchor, Aspect }
import ./grid { Grid, Point }
import ./indicatrix { Indicatrix }
import ./projections { Projection, Vec2 }
import ./box { Box, whole_earth }
import ./survey { Outcome, Reason, survey }

pub data Study { projection: Projection, anchor: Anchor, grid: Grid, region: Box? }

pub fn Study.aspect(self) -> Aspect { @anchor.aspect(@projection.family) }

pub fn Study.extent(self) -> Box { @region else whole_earth }

// `number` counts from 1, and ties an ellipse to its row in the table.
pub data Drawn { number: Int, point: Point, center: Vec2, indicatrix: Indicatrix }

pub data Skipped { number: Int, point: Point, reason: Reason }

pub spec fn Study.outcome(self, point: Point) -> Outcome {
  opaque
  survey(@projection, @aspect(), point)
}

// Whether this is one of the grid points that the user asked about.
spec fn Study.has(self, point: Point) -> Bool { @grid.has(point) and @extent().has(point) }

spec fn Study.draws(self, point: Point) -> Bool {
  @extent().has(point) and @outcome(point) is :drawn(_, _)
}

// Counts the points that have an ellipse, among the grid's first `count`.
pub spec fn Study.drawn_among(self, count: Int) -> Int {
  if count <= 0 or count > @grid.size() { return 0 }
  @drawn_among(count - 1) + if @draws(@grid.point(count - 1)) { 1 } else { 0 }
}

pub spec fn Study.skipped_among(self, count: Int) -> Int {
  @extent().points_among(@grid, count) - @drawn_among(count)
}

pub spec fn Study.drawn_count(self) -> Int { @drawn_among(@grid.size()) }

pub spec fn Study.skipped_count(self) -> Int { @skipped_among(@grid.size()) }

// A point's number among the drawn points if it's drawn, and otherwise among the skipped ones.
spec fn Study.number_of(self, point: Point) -> Int {
  index = @grid.index_of(point)
  1 + if @draws(point) { @drawn_among(index) } else { @skipped_among(index) }
}

// Whether this is the drawn point that has this number, with its own position and figures.
pub spec fn Study.is_nth_drawn(self, drawn: Drawn, number: Int) -> Bool {
  @has(drawn.point)
    and identical(@outcome(drawn.point), :drawn(drawn.center, drawn.indicatrix))
    and @number_of(drawn.point) == number
    and drawn.number == number
}

pub spec fn Study.is_nth_skipped(self, skipped: Skipped, number: Int) -> Bool {
  @has(skipped.point)
    and identical(@outcome(skipped.point), :skipped(skipped.reason))
    and @number_of(skipped.point) == number
    and skipped.number == number
}

// So to write the drawn points and the skipped ones, each from 1 up to their count, is to write
// each of the region's grid points exactly once.
pub proof fn each_point_has_its_own_number(study: Study, point: Point, other: Point) {
  require study.has(point), study.has(other)

  claim 1
    <= study.number_of(point)
    <= if study.draws(point) { study.drawn_count() } else { study.skipped_count() }
  claim if point != other and study.draws(point) == study.draws(other) {
    study.number_of(point) != study.number_of(other)
  }

  grid.no_point_is_missed(study.grid, point)
  grid.no_point_is_missed(study.grid, other)
  first = study.grid.index_of(point)
  second = study.grid.index_of(other)
  counts_grow(study, 0, first)
  counts_grow(study, first + 1, study.grid.size())
  if first < second { counts_grow(study, first + 1, second) }
  if second < first { counts_grow(study, second + 1, first) }
}

proof fn counts_grow(study: Study, from: Int, to: Int) {
  require 0 <= from <= to <= study.grid.size()

  claim study.drawn_among(from) <= study.drawn_among(to)
  claim study.skipped_among(from) <= study.skipped_among(to)

  if from < to { counts_grow(study, from, to - 1) }
}

// Each pass works the points out again, so that memory doesn't limit how fine the grid can be.
// It returns how many it handled.
pub fn Study.each_drawn<E>(self, handle: fn(Drawn) fails E) -> Int {
  claim if succeeds { result == @drawn_count() }

  aspect = @aspect()
  var number = 0
  for index in 0..@grid.size() {
    invariant number == @drawn_among(index)

    point = @grid.point(index)
    if not @extent().contains(point) { continue }
    if survey(@projection, aspect, point) is :drawn(center, indicatrix) {
      number += 1
      drawn = Drawn { number, point, center, indicatrix }
      prove @is_nth_drawn(drawn, number)
      handle(drawn)
    }
  }

  number
}

pub fn Study.each_skipped<E>(self, handle: fn(Skipped) fails E) -> Int {
  claim if succeeds { result == @skipped_count() }

  aspect = @aspect()
  var number = 0
  for index in 0..@grid.size() {
    invariant number == @skipped_among(index)

    point = @grid.point(index)
    if not @extent().contains(point) { continue }
    if survey(@projection, aspect, point) is :skipped(reason) {
      number += 1
      skipped = Skipped { number, point, reason }
      prove @is_nth_skipped(skipped, number)
      handle(skipped)
    }
  }

  number
}

pub fn Study.count_drawn(self) -> Int {
  claim result == @drawn_count()

  @each_drawn(_ => {})
}
