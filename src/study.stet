// What becomes of each of a request's points on one projection. numbering.stet has the terms that
// the claims here use, and proves that each point is listed once.
import ./aspect { Aspect }
import ./grid { Point }
import ./indicatrix { Indicatrix }
import ./projections { Projection, Vec2 }
import ./request { Request }
import ./survey { Outcome, Reason, survey }

part numbering

pub data Study { projection: Projection, request: Request }

pub fn Study.aspect(self) -> Aspect { @request.anchor.aspect(@projection.family) }

// Which of the report's two tables a point goes in.
pub type Fate = drawn | skipped

// `number` counts from 1, and ties an ellipse to its row in the table.
pub data Drawn { number: Int, point: Point, center: Vec2, indicatrix: Indicatrix }

pub data Skipped { number: Int, point: Point, reason: Reason }

// Goes box by box through the points that have this fate, numbers them from 1, and returns how many
// there are. Each pass works them out again, so that memory doesn't limit how fine the grid can be.
fn Study.each_with<E>(self, fate: Fate, handle: fn(Int, Point, Outcome) fails E) -> Int {
  claim if succeeds { result == @total(fate) }

  aspect = @aspect()
  Request { grid, region, .. } = @request
  var number = 0
  for box in 0..region.boxes.size {
    invariant number == @count_among(fate, first_boxes: box, first_points: grid.size())

    for index in 0..grid.size() {
      invariant number == @rows_before(fate, box, index)

      point = grid.point(index)
      if region.first_box_with(point) != box { continue }
      outcome = survey(@projection, aspect, point)

      // Without this step, the proof needs a long search.
      prove fate_of(outcome) == @fate(point)
      if fate_of(outcome) != fate { continue }
      number += 1
      prove @is_nth(number, point, outcome)
      handle(number, point, outcome)
    }
  }

  number
}

fn fate_of(outcome: Outcome) -> Fate {
  match outcome {
    :drawn(_, _) => :drawn
    :skipped(_) => :skipped
  }
}

pub fn Study.each_drawn<E>(self, handle: fn(Drawn) fails E) -> Int {
  claim if succeeds { result == @total(:drawn) }

  @each_with(:drawn, (number, point, outcome) => {
    :drawn(center, indicatrix) = outcome else panic("the point is drawn")
    handle(Drawn { number, point, center, indicatrix })
  })
}

pub fn Study.each_skipped<E>(self, handle: fn(Skipped) fails E) -> Int {
  claim if succeeds { result == @total(:skipped) }

  @each_with(:skipped, (number, point, outcome) => {
    :skipped(reason) = outcome else panic("the point is skipped")
    handle(Skipped { number, point, reason })
  })
}

pub fn Study.count_drawn(self) -> Int {
  claim result == @total(:drawn)

  @each_drawn(_ => {})
}
