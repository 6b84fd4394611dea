// What can make a comparison's ranking bad advice, though all of its figures are right.
import system
import ./grid { Grid }
import ./region { Region }

const enough_points = 30

pub type Warning = few_points(Int)

pub Warning is Shown {
  fn text(self) -> LogLine {
    match self {
      :few_points(count) => {
        points = system.unquoted_line(count.with_noun("grid point"))
        "the ranking rests on only {points}, so try a finer --spacing"
      }
    }
  }
}

pub fn warnings(region: Region, grid: Grid) -> List<Warning> {
  claim every count: Int {
    result.has(:few_points(count))
      == (count == region.points_among(grid, grid.size()) and count < 30)
  }

  var found = List<Warning>()
  count = region.count_points(grid)
  if count < enough_points { found.push(:few_points(count)) }
  found
}
