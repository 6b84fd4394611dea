// These tests run the real main on a simulated machine, for its help, its files and its reports.
// compare.tests, warnings.tests and refusals.tests use the same helpers for the rest.
import server/scenarios { CommandResult, check_all_or_nothing, read_file, run_command }
import ./projections { Projection }

pub fn with_tool(scene: fn()) {
  scenarios.run(main, autostart: false, files: [("old.svg", "an earlier report")], scene)
}

fn saved_report(command: Str) -> Text {
  expect run_command("{command} -o map.svg") == CommandResult {}
  read_file("map.svg") else panic("the map was saved")
}

// The CSV is the same whether it's printed or saved, and so are the warnings.
pub fn check_comparison(arguments: Str, csv: Str, stderr: Str = "") {
  with_tool(() => {
    expect run_command(arguments) == CommandResult { stdout: "{csv}\n", stderr }
    expect run_command("{arguments} -o plate.csv") == CommandResult { stderr }
    expect read_file("plate.csv") == "{csv}\n"
  })
}

// The folder of `path` is missing. The error is all that's written.
pub fn check_failed_save(command: Str, path: Str) {
  expect run_command("{command} -o {path}")
    == CommandResult { exit_code: 1, stderr: "tissot: \"{path}\": no such file or folder\n" }
}

pub const united_states = "-r 25,-125,49,-67 -r 54,-168,71,-141 -r 19,-160,22,-155 -c 45,-115 -s 5"

// Each has one grid point at a spacing of 10°.
pub fn tiny_boxes(count: Size) -> Text {
  List.filled_by(count, at => "-r 30,{20 * at - 160},30,{20 * at - 160}").join(" ")
}

test "the help names every projection and column, and explains the options and the warnings"
    with scenarios {
  with_tool(() => {
    help = run_command("--help").stdout
    for projection in Projection.all { expect help.contains(projection.word()) }
    header = run_command("compare -s 180").stdout.lines()[0]
    for column in header.split(',') { expect help.contains(column) }
    for words in [
      "compare",
      "-c, --center LAT,LON",
      "-r, --region SOUTH,WEST,NORTH,EAST",
      "--region up to 12 times",
      "box by box",
      "at least 0.25",
      "--out is refused",
      "warnings",
      "fewer than 30 grid points",
      "across 180°",
    ] {
      expect help.contains(words)
    }
  })
}

test "it prints the report, or saves the same one" with scenarios {
  with_tool(() => {
    printed = run_command("hammer --pole -33.9,151.2 --spacing 45")
    expect printed.exit_code == 0 and printed.stderr == ""
    expect printed.stdout.starts_with("<svg ") and printed.stdout.ends_with("</svg>\n")
    expect printed.stdout.contains("pole is at 33.9°S 151.2°E, with a grid point every 45°.")
    expect printed.stdout.count("<ellipse ") == 25
    expect run_command("hammer -p -33.9,151.2 -s 45 -o old.svg") == CommandResult {}
    expect read_file("old.svg") == printed.stdout
  })
}

test "a file that can't be written is reported" with scenarios {
  with_tool(() => check_failed_save("hammer", "no/map.svg"))
}

test "whatever fails, the file has the old report or the whole new one" with scenarios {
  with_tool(() => check_all_or_nothing("orthographic --spacing 180 -o old.svg"))
}

test "a center gives the same report as the pole that it stands for" with scenarios {
  with_tool(() => {
    expect run_command("stereographic -c 52,15") == run_command("stereographic -p 52,15")
    by_pole = run_command("hammer --pole 60,20").stdout
    expect run_command("hammer --center -30,20").stdout
      == by_pole.replace("The map&#39;s pole is at 60°N 20°E", "Centered on 30°S 20°E")
  })
}

test "a spacing with too many zeros to hold gives a single grid point" with scenarios {
  with_tool(() => {
    expect run_command("mercator -s 10000000000000").stdout.count("<ellipse ") == 1
    expect saved_report("equal_earth -s 1e13")
      .contains(">Normal aspect, with a single grid point.<")
  })
}

test "the widest spacings all give the same report, but for its heading" with scenarios {
  with_tool(() => {
    held = run_command("mercator -s 9223372036854.775806").stdout
    expect run_command("mercator -s 9223372036854.775808").stdout
      == held.replace("a grid point every 9223372036854.775806°", "a single grid point")
  })
}

test "a box round the whole earth is named in the heading, and has no frame" with scenarios {
  with_tool(() => {
    svg = saved_report("hammer -r -90,-180,90,180")
    expect svg.contains(">The region is 90°S to 90°N, and east from 180°W to 180°E.<")
    expect not svg.contains("id=\"frame\"")
  })
}

test "a small region's ellipses are large enough to show their numbers" with scenarios {
  with_tool(() => {
    svg = saved_report("hammer -c 46.75,8.25 -r 45.75,6,47.75,10.5 -s 0.25")
    expect svg.count("<ellipse ") == 171 and svg.count("</text></g>\n<g transform") == 170
    expect svg.contains(">171</text></g>")
  })
}

test "the report of the United States goes box by box" with scenarios {
  with_tool(() => {
    svg = saved_report("azimuthal-equal-area {united_states}")
    ellipses = svg.lines().filter(line => line.contains("<ellipse "))
    expect ellipses.size == 82
    for (number, position) in [
      (1, "45°N 125°W"),
      (60, "25°N 70°W"),
      (61, "70°N 165°W"),
      (80, "55°N 145°W"),
      (81, "20°N 160°W"),
      (82, "20°N 155°W"),
    ] {
      expect ellipses[number - 1].contains("<title>{position}</title>")
      expect ellipses[number - 1].ends_with(">{number}</text></g>")
    }
  })
}

test "a saved map's border is painted after the line that runs along it" with scenarios {
  projection = each("equirectangular", "orthographic", "winkel-tripel")
  with_tool(() => {
    svg = saved_report(projection)
    expect svg.cut_text("id=\"outline\"").0.contains("id=\"graticule\"")
  })
}

test "a map that hides half of the earth has a page that can be printed" with scenarios {
  with_tool(() => {
    svg = saved_report("orthographic -s 5")
    [width, height] = svg.lines()[0].split('"').filter_map(value => value.to_int())[..2] else {
      panic("the page has a size")
    }

    expect height <= 2 * width
    expect svg.count("<ellipse ") == 1225 and svg.count("the horizon</tspan>") == 1297
  })
}

test "beside an oblique Mollweide map's pole, a parallel's scale is right" with scenarios {
  // The true scales are 0.1025034, 0.0354458 and 0.0274766.
  (pole, scale) =
    each(("29.985,0.01", "0.103"), ("29.999412,0.000388", "0.035"), ("29.998906,0.000722", "0.027"))

  with_tool(() => {
    svg = saved_report("mollweide -p {pole}")
    row = svg.lines().first_where(line => line.contains(">18</tspan>")) else panic("it has 60 rows")
    cells = row.split_text("</tspan>").map(cell => copy (cell.cut_last('>').1 else ""))
    expect cells[..3] == ["18", "30°N", "0°"] and cells[4] == scale
  })
}
