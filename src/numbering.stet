// Says which number each of a study's points has, and proves that no two in a table share one.
// None of this runs.
part of study

pub spec fn Study.outcome(self, point: Point) -> Outcome {
  opaque
  survey(@projection, @aspect(), point)
}

spec fn Study.fate(self, point: Point) -> Fate {
  if @outcome(point) is :drawn(_, _) { :drawn } else { :skipped }
}

// The index of the box that a point is listed under.
spec fn Study.box_of(self, point: Point) -> Int { @request.region.first_box_with(point) }

// Counts the points with this fate that are in one of the region's first boxes, and are among the
// grid's first points.
pub spec fn Study.count_among(self, fate: Fate, first_boxes: Int, first_points: Int) -> Int {
  claim result >= 0
  claim if first_boxes == 0 { result == 0 }

  if first_points <= 0 or first_points > @request.grid.size() { return 0 }
  point = @request.grid.point(first_points - 1)
  is_counted = @box_of(point) < first_boxes and @fate(point) == fate
  @count_among(fate, first_boxes, first_points - 1) + if is_counted { 1 } else { 0 }
}

// The same, in all of the boxes.
pub spec fn Study.total_among(self, fate: Fate, first_points: Int) -> Int {
  @count_among(fate, first_boxes: @request.region.boxes.size, first_points: first_points)
}

pub spec fn Study.total(self, fate: Fate) -> Int { @total_among(fate, @request.grid.size()) }

// Counts the rows for the boxes before `box`, and for its own points that come before the grid's
// point at `index`.
spec fn Study.rows_before(self, fate: Fate, box: Int, index: Int) -> Int {
  own = @count_among(fate, first_boxes: box + 1, first_points: index)
    - @count_among(fate, first_boxes: box, first_points: index)
  @count_among(fate, first_boxes: box, first_points: @request.grid.size()) + own
}

// A point's number among those that have the same fate.
spec fn Study.number_of(self, point: Point) -> Int {
  1 + @rows_before(@fate(point), @box_of(point), @request.grid.index_of(point))
}

// Whether this is the point that has this number in its table, with its own figures or reason.
spec fn Study.is_nth(self, number: Int, point: Point, outcome: Outcome) -> Bool {
  @request.has(point) and identical(@outcome(point), outcome) and @number_of(point) == number
}

pub spec fn Study.is_nth_drawn(self, drawn: Drawn, number: Int) -> Bool {
  drawn.number == number and @is_nth(number, drawn.point, :drawn(drawn.center, drawn.indicatrix))
}

pub spec fn Study.is_nth_skipped(self, skipped: Skipped, number: Int) -> Bool {
  skipped.number == number and @is_nth(number, skipped.point, :skipped(skipped.reason))
}

// So to write the drawn points and the skipped ones, each from 1 up to their total, is to write
// each of the region's grid points exactly once.
pub proof fn each_point_has_its_own_number(study: Study, point: Point, other: Point) {
  require study.request.has(point), study.request.has(other)

  claim 1 <= study.number_of(point) <= study.total(study.fate(point))
  claim if point != other and study.fate(point) == study.fate(other) {
    study.number_of(point) != study.number_of(other)
  }

  grid.no_point_is_missed(study.request.grid, point)
  grid.no_point_is_missed(study.request.grid, other)
  box = study.box_of(point)
  all_boxes = study.request.region.boxes.size
  number_is_in_its_box(study, point, box)
  counts_grow(study, study.fate(point), box + 1, all_boxes, study.request.grid.size())
  numbers_go_box_by_box(study, point, other)
  numbers_go_box_by_box(study, other, point)
}

// Both tables go box by box in the order given, and within a box in the grid's order.
pub proof fn numbers_go_box_by_box(study: Study, point: Point, other: Point) {
  require study.request.has(point), study.request.has(other)

  claim if study.fate(point) == study.fate(other) and study.comes_before(point, other) {
    study.number_of(point) < study.number_of(other)
  }

  grid.no_point_is_missed(study.request.grid, point)
  grid.no_point_is_missed(study.request.grid, other)
  fate = study.fate(point)
  box = study.box_of(point)
  other_box = study.box_of(other)
  number_is_in_its_box(study, point, box)
  number_is_in_its_box(study, other, other_box)
  first = study.request.grid.index_of(point)
  second = study.request.grid.index_of(other)
  if box < other_box {
    counts_grow(study, fate, box + 1, other_box, study.request.grid.size())
  }

  if first < second { rows_grow(study, fate, box, first + 1, second) }
}

spec fn Study.comes_before(self, point: Point, other: Point) -> Bool {
  is_earlier_in_grid = @request.grid.index_of(point) < @request.grid.index_of(other)
  @box_of(point) < @box_of(other) or (@box_of(point) == @box_of(other) and is_earlier_in_grid)
}

proof fn number_is_in_its_box(study: Study, point: Point, box: Int) {
  require study.request.has(point), box == study.box_of(point)

  claim study.rows_before(study.fate(point), box, index: 0)
    < study.number_of(point)
    <= study.rows_before(study.fate(point), box + 1, index: 0)

  grid.no_point_is_missed(study.request.grid, point)
  index = study.request.grid.index_of(point)

  // The box's rows start no later than this point's, and end no sooner.
  rows_grow(study, study.fate(point), box, from: 0, to: index)
  rows_grow(study, study.fate(point), box, from: index + 1, to: study.request.grid.size())
}

proof fn rows_grow(study: Study, fate: Fate, box: Int, from: Int, to: Int) {
  require 0 <= from <= to <= study.request.grid.size()

  claim study.rows_before(fate, box, from) <= study.rows_before(fate, box, to)

  if from < to { rows_grow(study, fate, box, from, to - 1) }
}

proof fn counts_grow(study: Study, fate: Fate, fewer_boxes: Int, more_boxes: Int, points: Int) {
  require fewer_boxes <= more_boxes

  claim study.count_among(fate, fewer_boxes, points) <= study.count_among(fate, more_boxes, points)

  if points > 0 {
    counts_grow(study, fate, fewer_boxes, more_boxes, points - 1)
  }
}

pub proof fn counts_add_up(study: Study, count: Int) {
  claim study.total_among(:drawn, count) + study.total_among(:skipped, count)
    == study.request.points_among(count)

  if count > 0 { counts_add_up(study, count - 1) }
}
