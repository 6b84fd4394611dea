// Draws the map: its outline, the meridians and parallels, and an ellipse at each grid point that
// has one.
import markup
import vectors { vec2 }
import ./closeup { Closeup, View }
import ./figures { Angle, coordinate }
import ./lines { Line }
import ./projections { Vec2 }
import ./study { Drawn, Study }

// In pixels. The padding leaves room for the ellipses that hang over the outline.
pub const width = 1040
pub const frame_indent = 10  // keeps an enlarged picture's frame off the page's edge
pub const max_height = 840
const padding = 40
const longest_straight = 10.0
const least_numbered_radius = 5.0

// An undistorted ellipse's radius is this share of the spacing, or of `widest_spacing` if less.
const radius_share = 0.2
const widest_spacing = 30.0

// In pixels. Only an enlarged picture's ellipses would be larger.
const max_radius = 40.0

pub const opacity = 0.75

// The colors of the ellipses. Each band takes the angular errors from its own up to the next one's.
pub table Band | from: Angle | label: Str   | color: Str {
  true_shape   | 0           | "under 1°"   | "#7cc4a8"
  slight       | 1           | "1° to 10°"  | "#e6e88a"
  moderate     | 10          | "10° to 25°" | "#fdc468"
  strong       | 25          | "25° to 50°" | "#f4824e"
  severe       | 50          | "50° and up" | "#c9334f"
}

pub fn band(angular_error: Angle) -> Band {
  bands = Band.all
  bands.last_where(candidate => candidate.from <= angular_error) else panic("no error is below 0")
}

// How the map fits on the page. `radius` is that of an undistorted ellipse, in pixels.
pub type Panel {
  pub readonly height: Int,
  pub readonly radius: F64,
  pixels_per_unit: F64,
  view: View,
}

pub fn Panel.new(study: Study) -> Panel {
  // Every map is symmetric about its origin.
  var reach = vec2(0.0, 0.0)
  for position in lines.outline(study.projection) { reach = reach.max(position.abs()) }
  whole_scale = min(F64(width / 2 - padding) / reach.x, F64(max_height / 2 - padding) / reach.y)
  half_height = (reach.y * whole_scale).round().to_int() else panic("the outline is finite")
  height = 2 * (half_height + padding)
  view = view_of(study, vec2(F64(width), F64(height)) / (2.0 * whole_scale))
  pixels_per_unit = whole_scale * view.enlargement()
  arc = min(F64(study.request.grid.spacing), widest_spacing) * radius_share
  radius = min(arc.to_radians() * pixels_per_unit, max_radius)
  Panel { height, radius, pixels_per_unit, view }
}

fn view_of(study: Study, whole_reach: Vec2) -> View {
  if not study.request.region.is_given { return :whole }
  var low = vec2(F64.infinity(), F64.infinity()), high = -low
  count = study.each_drawn(drawn => {
    low = low.min(drawn.center)
    high = high.max(drawn.center)
  })

  if count < 2 { return :whole }
  if Closeup.around(low, high, whole_reach) is some(closeup) { :enlarged(closeup) } else { :whole }
}

pub fn Panel.is_enlarged(self) -> Bool { @view is :enlarged(_) }

// Whether the ellipses are large enough to show the numbers of their rows.
pub fn Panel.is_numbered(self) -> Bool { @radius >= least_numbered_radius }

// Draws the panel with its top at `top`. An inner <svg> cuts off whatever outgrows the panel.
pub fn Panel.draw<E>(self, study: Study, top: Int, emit: fn(Html) fails E) {
  claim before write_ellipse(drawn, _, _) {
    study.is_nth_drawn(drawn, write_ellipse.calls.size + 1)
  }

  claim if succeeds { write_ellipse.calls.size == study.total(:drawn) }

  // With no indent, the attribute is left out.
  indent: Int? = if @is_enlarged() { frame_indent } else { none }
  emit("""
    <svg id="map" y="{top}" width="{width}" height="{@height}" x="{indent}">
    <g transform="translate({width / 2} {@height / 2})">
    {@backdrop(study)}
    <g id="ellipses" stroke="#22303f" stroke-width="{figures.radius(min(@radius / 16.0, 0.8))}" text-anchor="middle">
    """)
  count = study.each_drawn(drawn => write_ellipse(drawn, self, emit))
  prove write_ellipse.calls.size == count
  emit("</g></g></svg>")
}

fn write_ellipse<E>(drawn: Drawn, panel: Panel, emit: fn(Html) fails E) {
  emit(panel.ellipse(drawn))
}

// All that lies under the ellipses.
fn Panel.backdrop(self, study: Study) -> Html {
  longest = longest_straight / @pixels_per_unit
  border = @path(match @view {
    :whole => lines.outline(study.projection)
    :enlarged(_) => lines.enlarged_outline(study.projection, longest)
  })

  graticule =
    lines.graticule(study.projection, study.aspect(), study.request.grid.spacing, longest, @view)

  // The map's tint goes under the lines and its border over them, so they're separate paths.
  """
    <path d="{border}Z" fill="#f2f6fa"/>
    <path id="graticule" d="{graticule.map(line => @path(line)).join("")}" fill="none" stroke="#8fa3b8" stroke-width="0.6"/>
    <path id="outline" d="{border}Z" fill="none" stroke="#33475b" stroke-width="1.2"/>{@frame()}
    """
}

// Its outer edge is the panel's, where the picture is cut off.
fn Panel.frame(self) -> Html {
  if not @is_enlarged() { return "" }
  corner = vec2(F64(width - 1), F64(@height - 1)) / 2.0
  """
    <rect id="frame" x="{coordinate(-corner.x)}" y="{coordinate(-corner.y)}" width="{width - 1}" height="{@height - 1}" fill="none" stroke="#33475b" stroke-width="1"/>
    """
}

// Returns a position's distance from the middle of the picture.
fn Panel.pixels(self, position: Vec2) -> Vec2 { (position - @view.middle()) * @pixels_per_unit }

fn Panel.path(self, line: Line) -> Text {
  "M" + line.map(position => pair(@pixels(position))).join("L")
}

// The solid arm points north along the meridian, and the pale one east along the parallel.
fn Panel.ellipse(self, drawn: Drawn) -> Html {
  shape = drawn.indicatrix
  color = band(figures.angle(shape.angular_error)).color
  major = figures.radius(shape.major * @radius)
  minor = figures.radius(shape.minor * @radius)
  var group: Html = "<g transform=\"translate({pair(@pixels(drawn.center))})\">"
  group.add("<title>{figures.position(drawn.point)}</title>")
  group.add(
    "<ellipse rx=\"{major}\" ry=\"{minor}\" transform=\"rotate({coordinate(-shape.heading)})\" fill=\"{color}\" fill-opacity=\"{opacity}\"/>"
  )
  group.add("<path d=\"M0 0L{pair(shape.north * @radius)}\"/>")
  group.add("<path d=\"M0 0L{pair(shape.east * @radius)}\" stroke-opacity=\"0.5\"/>")
  if @is_numbered() {
    size = min(@radius * 0.7, 11.0)
    group.add(
      "<text stroke=\"none\" y=\"{coordinate(size)}\" font-size=\"{coordinate(size)}\">{drawn.number}</text>"
    )
  }

  group.add("</g>")
  group
}

// The map's y goes up, and the page's goes down.
fn pair(pixels: Vec2) -> Text { "{coordinate(pixels.x)} {coordinate(-pixels.y)}" }
