// What can make a comparison's ranking bad advice, though all of its figures are right.
import system
import ./request { Request }

const enough_points = 30

pub type Warning = few_points(Int) | cut_in_two

pub Warning is Shown {
  fn text(self) -> LogLine {
    match self {
      :few_points(count) => {
        points = system.unquoted_line(count.with_noun("grid point"))
        "the ranking rests on only {points}, so try a finer --spacing"
      }
      :cut_in_two => "the world maps cut the region in two at 180°, so give its middle as --center"
    }
  }
}

pub fn warnings(request: Request) -> List<Warning> {
  claim every count: Int {
    result.has(:few_points(count)) == (count == request.point_count() and count < 30)
  }

  claim result.has(:cut_in_two)
    == (request.anchor is :unset and any box in request.region.boxes { box.is_cut_at_180() })

  var found = List<Warning>()
  count = request.count_points()
  if count < enough_points { found.push(:few_points(count)) }
  if request.anchor is :unset and request.region.boxes.any(box => box.runs_across_180()) {
    found.push(:cut_in_two)
  }

  found
}
