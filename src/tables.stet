// Writes the table of measured points and the list of skipped ones.
import markup
import ./area { Area }
import ./figures
import ./study { Drawn, Skipped, Study }

// In pixels.
const row_height = 15
const title_height = 34
const header_height = 20
const gutter = 30
const measured_width = 508
const skipped_width = 300

// A table grows wider only once its blocks are this many rows long.
const least_full_block = 64

// A column's `edge` is the x of its right side, or of its left if it isn't a column of numbers.
data Column { header: Text, edge: Int, alignment: Alignment = :end }
type Alignment = start | end  // These are SVG's words for it.

const measured_columns: List<Column> = [
  Column { header: "No.", edge: 46 },
  Column { header: "Latitude", edge: 126 },
  Column { header: "Longitude", edge: 212 },
  Column { header: "Meridian", edge: 278 },
  Column { header: "Parallel", edge: 342 },
  Column { header: "Area scale", edge: 416 },
  Column { header: "Angular error", edge: 502 },
]

const skipped_columns: List<Column> = [
  Column { header: "Latitude", edge: 68 },
  Column { header: "Longitude", edge: 150 },
  Column { header: "Reason", edge: 158, alignment: :start },
]

// Where a table goes. Its rows run down one block and then down the next, as in a newspaper.
pub type Layout {
  left: Int,
  top: Int,
  pub readonly row_count: Int,
  block_rows: Int,
  block_width: Int,
}
  claim @block_rows >= 1 and @block_width >= 1

// A long table grows both ways, so that the page keeps a shape that can be printed. It may
// always reach down to `bottom`, since the page is that long anyway.
pub fn measured_layout(row_count: Int, left: Int, top: Int, bottom: Int) -> Layout {
  // It keeps above `bottom`, or is short, or is as wide as it's long.
  claim result.area().bottom <= bottom or result.block_rows <= least_full_block or result.is_squat()

  rows_that_fit = (bottom - top - title_height - header_height) / row_height
  square = rows_of_a_square(row_count, measured_width)
  longest = max(least_full_block, max(rows_that_fit, square))
  blocks = max(1, row_count.ceil_div(longest))
  block_rows = max(1, row_count.ceil_div(blocks))

  // Evening out the blocks only shortens them, so they're still no longer than a square's.
  prove block_rows <= longest
  prove if block_rows <= square {
    block_rows * block_rows * row_height <= row_count * measured_width
  }

  Layout { left, top, row_count, block_rows, block_width: measured_width }
}

// Three blocks fit under the map.
pub fn skipped_layout(row_count: Int, left: Int, top: Int) -> Layout {
  Layout {
    left,
    top,
    row_count,
    block_rows: max(1, row_count.ceil_div(3)),
    block_width: skipped_width,
  }
}

// Fills the room up to `right`, and goes past that if it would be taller than it's wide.
pub fn wide_skipped_layout(row_count: Int, left: Int, top: Int, right: Int) -> Layout {
  require right - left >= skipped_width + gutter

  claim result.is_squat()

  blocks_that_fit = (right - left) / (skipped_width + gutter)
  square = rows_of_a_square(row_count, skipped_width + gutter)
  block_rows = max(1, min(row_count.ceil_div(blocks_that_fit), square))
  Layout { left, top, row_count, block_rows, block_width: skipped_width }
}

// The number of rows in a block at which a table is as tall as it's wide, if each block takes up
// `width`.
fn rows_of_a_square(row_count: Int, width: Int) -> Int { (row_count * width / row_height).isqrt() }

// Whether its rows take up no more height than width.
spec fn Layout.is_squat(self) -> Bool { @block_rows * row_height <= @area().right - @left }

fn Layout.block_count(self) -> Int { @row_count.ceil_div(@block_rows) }

fn Layout.block_left(self, block: Int) -> Int { @left + block * (@block_width + gutter) }

fn Layout.row_top(self, row: Int) -> Int { @top + title_height + header_height + row * row_height }

// The whole table with its heading, and a gutter after the last block.
pub fn Layout.area(self) -> Area {
  Area {
    left: @left,
    top: @top,
    right: @block_left(max(1, @block_count())),
    bottom: @row_top(@block_rows),
  }
}

fn Layout.row_area(self, index: Int) -> Area {
  require 0 <= index < @row_count

  claim @area().contains(result)
  claim result.right - result.left == @block_width and result.bottom - result.top == row_height

  left = @block_left(index / @block_rows)
  top = @row_top(index % @block_rows)
  Area { left, top, right: left + @block_width, bottom: top + row_height }
}

pub proof fn no_rows_overlap(layout: Layout, first: Int, second: Int) {
  require 0 <= first < second < layout.row_count

  claim layout.row_area(first).is_apart_from(layout.row_area(second))
}

// The claims here and on `report.write` number a table's rows by counting the calls of its row's
// function. So each table needs its own pair of functions. With one pair for both, the calls would
// have to be counted by argument, and that proof runs past the prover's limit.
pub fn write_measured<E>(study: Study, layout: Layout, emit: fn(Html) fails E) {
  proved require layout.row_count == study.total(:drawn)

  claim before write_measured_row(drawn, _, _) {
    study.is_nth_drawn(drawn, write_measured_row.calls.size + 1)
  }

  claim if succeeds { write_measured_row.calls.size == study.total(:drawn) }

  emit(layout.opening("measured", "Distortion at {layout.points()}", measured_columns))
  count = study.each_drawn(drawn => write_measured_row(drawn, layout, emit))
  prove write_measured_row.calls.size == count
  emit("</g>")
}

fn write_measured_row<E>(drawn: Drawn, layout: Layout, emit: fn(Html) fails E) {
  shape = drawn.indicatrix
  emit(layout.row(drawn.number - 1, measured_columns, [
    "{drawn.number}",
    figures.latitude(drawn.point),
    figures.longitude(drawn.point),
    figures.scale(shape.north.length()),
    figures.scale(shape.east.length()),
    figures.scale(shape.area_scale),
    "{figures.angle(shape.angular_error)}°",
  ]))
}

pub fn write_skipped<E>(study: Study, layout: Layout, emit: fn(Html) fails E) {
  proved require layout.row_count == study.total(:skipped)

  claim before write_skipped_row(skipped, _, _) {
    study.is_nth_skipped(skipped, write_skipped_row.calls.size + 1)
  }

  claim if succeeds { write_skipped_row.calls.size == study.total(:skipped) }

  emit(layout.opening("skipped", "{layout.points()} skipped", skipped_columns))
  count = study.each_skipped(skipped => write_skipped_row(skipped, layout, emit))
  prove write_skipped_row.calls.size == count
  emit("</g>")
}

fn write_skipped_row<E>(skipped: Skipped, layout: Layout, emit: fn(Html) fails E) {
  emit(layout.row(skipped.number - 1, skipped_columns, [
    figures.latitude(skipped.point),
    figures.longitude(skipped.point),
    skipped.reason.explanation,
  ]))
}

fn Layout.points(self) -> Text { @row_count.with_noun("point", "points") }

// The heading, and the start of the group that holds the rows.
fn Layout.opening(self, id: Literal, title: Str, columns: [Column]) -> Html {
  "{@heading(title, columns)}\n<g id=\"{id}\" font-size=\"11\">"
}

// The title, and the column headers over each block.
fn Layout.heading(self, title: Str, columns: [Column]) -> Html {
  var heading: Html = "<g font-size=\"11\" font-weight=\"bold\">"
  heading.add("<text x=\"{@left}\" y=\"{@top + 18}\" font-size=\"16\">{title}</text>")
  rule = @row_top(0)
  for block in 0..@block_count() {
    left = @block_left(block)
    heading.add(line_of_cells(left, rule - 6, columns, columns.map(column => column.header)))
    heading.add("<rect x=\"{left}\" y=\"{rule - 1}\" width=\"{@block_width}\" height=\"1\"/>")
  }

  heading.add("</g>")
  heading
}

fn Layout.row(self, index: Int, columns: [Column], cells: [Text]) -> Html {
  Area { left, top, bottom, .. } = @row_area(index)
  text = line_of_cells(left, bottom - 4, columns, cells)
  if index % @block_rows % 2 == 0 { return text }
  "<rect x=\"{left}\" y=\"{top}\" width=\"{@block_width}\" height=\"{row_height}\" fill=\"#f2f6fa\"/>{text}"
}

fn line_of_cells(left: Int, baseline: Int, columns: [Column], cells: [Text]) -> Html {
  require cells.size == columns.size

  var spans = List<Html>()
  for at, column in columns {
    spans.push(
      "<tspan x=\"{left + column.edge}\" text-anchor=\"{column.alignment}\">{cells[at]}</tspan>"
    )
  }

  "<text y=\"{baseline}\">{spans}</text>"
}
