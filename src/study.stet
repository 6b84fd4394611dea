// What the user asked for, and what becomes of each of its grid points.
import ./aspect { Aspect }
import ./grid { Grid, Point }
import ./indicatrix { Indicatrix }
import ./projections { Projection, Vec2 }
import ./survey { Reason, survey }

pub data Study { projection: Projection, pole: Point, grid: Grid }

// `number` counts from 1, and ties an ellipse to its row in the table.
pub data Drawn { number: Int, point: Point, center: Vec2, indicatrix: Indicatrix }

pub data Skipped { number: Int, point: Point, reason: Reason }

// Each pass works the points out again, so that memory doesn't limit how fine the grid can be.
pub fn Study.each_drawn<E>(self, handle: fn(Drawn) fails E) {
  aspect = Aspect(@pole)
  var number = 0
  for index in 0..@grid.size() {
    point = @grid.point(index)
    if survey(@projection, aspect, point) is :drawn(center, indicatrix) {
      number += 1
      handle(Drawn { number, point, center, indicatrix })
    }
  }
}

pub fn Study.each_skipped<E>(self, handle: fn(Skipped) fails E) {
  aspect = Aspect(@pole)
  var number = 0
  for index in 0..@grid.size() {
    point = @grid.point(index)
    if survey(@projection, aspect, point) is :skipped(reason) {
      number += 1
      handle(Skipped { number, point, reason })
    }
  }
}

pub fn Study.count_drawn(self) -> Int {
  var count = 0
  @each_drawn(_ => { count += 1 })
  count
}
