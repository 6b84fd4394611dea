// These tests run the real main on a simulated machine.
import server/scenarios { CommandResult, check_all_or_nothing, read_file, run_command }

pub fn with_tool(scene: fn()) {
  scenarios.run(main, autostart: false, files: [("old.svg", "an earlier report")], scene)
}

// The folder of `path` is missing. The error is all that's written.
pub fn check_failed_save(command: Str, path: Str) {
  expect run_command("{command} -o {path}")
    == CommandResult { exit_code: 1, stderr: "tissot: \"{path}\": no such file or folder\n" }
}

const united_states = "-r 25,-125,49,-67 -r 54,-168,71,-141 -r 19,-160,22,-155 -c 45,-115 -s 5"

// Each has one grid point at a spacing of 10°.
pub fn tiny_boxes(count: Size) -> Text {
  List.filled_by(count, at => "-r 30,{20 * at - 160},30,{20 * at - 160}").join(" ")
}

test "it prints the report, or saves the same one" with scenarios {
  with_tool(() => {
    printed = run_command("hammer --pole -33.9,151.2 --spacing 45")
    expect printed.exit_code == 0 and printed.stderr == ""
    expect printed.stdout.starts_with("<svg ") and printed.stdout.ends_with("</svg>\n")
    expect printed.stdout.contains("pole is at 33.9°S 151.2°E, with a grid point every 45°.")
    expect printed.stdout.count("<ellipse ") == 25
    expect run_command("hammer -p -33.9,151.2 -s 45 -o old.svg") == CommandResult {}
    expect read_file("old.svg") == printed.stdout
  })
}

test "a center gives the same report as the pole that it stands for" with scenarios {
  with_tool(() => {
    expect run_command("stereographic -c 52,15") == run_command("stereographic -p 52,15")
    by_pole = run_command("hammer --pole 60,20").stdout
    expect run_command("hammer --center -30,20").stdout
      == by_pole.replace("The map&#39;s pole is at 60°N 20°E", "Centered on 30°S 20°E")
  })
}

test "a small region's ellipses are large enough to show their numbers" with scenarios {
  with_tool(() => {
    expect run_command("hammer -c 46.75,8.25 -r 45.75,6,47.75,10.5 -s 0.25 -o alps.svg")
      == CommandResult {}
    svg = read_file("alps.svg") else panic("the map was saved")
    expect svg.count("<ellipse ") == 171 and svg.count("</text></g>\n<g transform") == 170
    expect svg.contains(">171</text></g>")
  })
}

test "a saved map's border is painted after the line that runs along it" with scenarios {
  projection = each("equirectangular", "orthographic", "winkel-tripel")
  with_tool(() => {
    expect run_command("{projection} -o map.svg") == CommandResult {}
    svg = read_file("map.svg") else panic("the map was saved")
    expect svg.cut_text("id=\"outline\"").0.contains("id=\"graticule\"")
  })
}

test "whatever fails, the file has the old report or the whole new one" with scenarios {
  with_tool(() => check_all_or_nothing("orthographic --spacing 180 -o old.svg"))
}

test "the help names every projection, and the finest spacing" with scenarios {
  with_tool(() => {
    help = run_command("--help").stdout
    for projection in Projection.all { expect help.contains(projection.name.replace("_", "-")) }
    expect help.contains("at least 0.25")
  })
}

test "the help explains the center, the region and each column of a comparison" with scenarios {
  with_tool(() => {
    help = run_command("--help").stdout
    for words in ["-c, --center LAT,LON", "-r, --region SOUTH,WEST,NORTH,EAST", "compare"] {
      expect help.contains(words)
    }

    expect help.contains("--region up to 12 times") and help.contains("box by box")
    header = run_command("compare -s 180").stdout.lines()[0]
    for column in header.split(',') { expect help.contains(column) }
  })
}

test "the help explains the warnings, and that a repeated option is refused" with scenarios {
  with_tool(() => {
    help = run_command("--help").stdout
    for words in ["warnings", "fewer than 30 grid points", "across 180°", "--out is refused"] {
      expect help.contains(words)
    }
  })
}

test "every projection is known by its name, with dashes or underscores" {
  for projection in Projection.all {
    expect Subject.read(projection.word()) == Subject { projection }
    expect Subject.read(projection.name) == Subject { projection }
  }
}

test "a spacing with too many zeros to hold gives a single grid point" with scenarios {
  with_tool(() => {
    expect run_command("mercator -s 10000000000000").stdout.count("<ellipse ") == 1
  })
}

test "the widest spacings all give the same report, but for its heading" with scenarios {
  with_tool(() => {
    held = run_command("mercator -s 9223372036854.775806").stdout
    expect run_command("mercator -s 9223372036854.775808").stdout
      == held.replace("a grid point every 9223372036854.775806°", "a single grid point")
  })
}

test "a file that can't be written is reported" with scenarios {
  with_tool(() => check_failed_save("hammer", "no/map.svg"))
}

fn check_comparison(arguments: Str, csv: Str, stderr: Str = "") {
  with_tool(() => {
    expect run_command(arguments) == CommandResult { stdout: "{csv}\n", stderr }
    expect run_command("{arguments} -o plate.csv") == CommandResult { stderr }
    expect read_file("plate.csv") == "{csv}\n"
  })
}

test "compare ranks the projections for the whole earth" with scenarios {
  check_comparison(
    "compare",
    """
      projection,score,mean_angle,max_angle,min_area,max_area,measured,hidden,skipped
      winkel-tripel,21.320,20.27,47.99,0.818,1.241,55,0,7
      equirectangular,23.072,14.26,38.94,1.000,2.000,55,0,7
      equal-earth,25.136,25.00,57.74,1.000,1.000,55,0,7
      mercator,27.311,0.00,0.00,1.000,4.000,55,0,7
      mollweide,32.024,28.40,81.15,1.000,1.000,55,0,7
      hammer,36.508,31.51,85.83,1.000,1.000,55,0,7
      cylindrical-equal-area,37.194,27.38,73.74,1.000,1.000,55,0,7
      sinusoidal,42.738,33.42,97.17,1.000,1.000,55,0,7
      azimuthal-equidistant,46.513,32.59,85.57,1.000,5.236,61,0,1
      azimuthal-equal-area,62.721,48.23,121.96,1.000,1.000,61,0,1
      stereographic,48.230,0.00,0.00,1.000,16.000,49,12,1
      orthographic,30.911,27.70,38.94,0.500,1.000,25,25,12
      gnomonic,48.537,27.70,38.94,1.000,8.000,25,25,12
      """,
  )
}

test "compare ranks the projections for Europe" with scenarios {
  check_comparison(
    "compare --region 35,-10,70,40 --center 52,15 --spacing 5",
    """
      projection,score,mean_angle,max_angle,min_area,max_area,measured,hidden,skipped
      azimuthal-equidistant,0.779,0.66,1.77,1.000,1.031,88,0,0
      azimuthal-equal-area,1.026,0.98,2.67,1.000,1.000,88,0,0
      stereographic,1.124,0.00,0.00,1.001,1.098,88,0,0
      hammer,1.256,1.14,3.38,1.000,1.000,88,0,0
      equirectangular,1.486,1.04,3.39,1.000,1.061,88,0,0
      sinusoidal,1.620,1.37,4.83,1.000,1.000,88,0,0
      mercator,1.667,0.00,0.00,1.000,1.126,88,0,0
      orthographic,2.379,1.99,5.46,0.909,0.999,88,0,0
      cylindrical-equal-area,2.461,2.07,6.78,1.000,1.000,88,0,0
      gnomonic,4.025,1.99,5.46,1.002,1.331,88,0,0
      winkel-tripel,9.564,10.91,11.56,0.819,0.848,88,0,0
      mollweide,9.871,11.27,12.01,1.000,1.000,88,0,0
      equal-earth,13.995,15.95,17.01,1.000,1.000,88,0,0
      """,
  )
}

test "compare ranks the projections for a region that crosses 180°" with scenarios {
  check_comparison(
    "compare -r -50,160,-10,-170 -c -30,175 -s 10",
    """
      projection,score,mean_angle,max_angle,min_area,max_area,measured,hidden,skipped
      azimuthal-equidistant,0.992,0.85,1.74,1.001,1.031,20,0,0
      azimuthal-equal-area,1.313,1.27,2.62,1.000,1.000,20,0,0
      stereographic,1.409,0.00,0.00,1.003,1.096,20,0,0
      hammer,1.708,1.56,3.81,1.000,1.000,20,0,0
      sinusoidal,2.070,1.80,5.08,1.000,1.000,20,0,0
      equirectangular,2.344,1.71,3.81,1.000,1.069,20,0,0
      mercator,2.560,0.00,0.00,1.000,1.142,20,0,0
      orthographic,3.040,2.58,5.36,0.911,0.997,20,0,0
      cylindrical-equal-area,3.928,3.41,7.62,1.000,1.000,20,0,0
      gnomonic,5.093,2.58,5.36,1.009,1.324,20,0,0
      winkel-tripel,9.262,10.53,11.53,0.818,0.852,20,0,0
      mollweide,9.486,10.80,12.01,1.000,1.000,20,0,0
      equal-earth,13.428,15.27,17.01,1.000,1.000,20,0,0
      """,
    few_points_warning("20 grid points"),
  )
}

test "compare ranks the projections for a region that some maps hide" with scenarios {
  check_comparison(
    "compare -r -30,150,30,-180 -c 20,40",
    """
      projection,score,mean_angle,max_angle,min_area,max_area,measured,hidden,skipped
      equirectangular,9.762,6.18,18.95,1.007,1.394,6,0,0
      mercator,11.496,0.00,0.00,1.014,1.943,6,0,0
      cylindrical-equal-area,15.781,12.26,37.39,1.000,1.000,6,0,0
      winkel-tripel,20.715,22.82,33.65,0.890,1.031,6,0,0
      equal-earth,21.447,23.48,37.40,1.000,1.000,6,0,0
      mollweide,27.378,28.01,53.44,1.000,1.000,6,0,0
      hammer,35.046,36.24,63.46,1.000,1.000,6,0,0
      sinusoidal,41.688,41.09,76.26,1.000,1.000,6,0,0
      azimuthal-equidistant,50.815,50.45,74.84,1.688,4.098,6,0,0
      azimuthal-equal-area,77.038,75.13,108.89,1.000,1.000,6,0,0
      stereographic,19.592,0.00,0.00,5.020,13.339,4,2,0
      gnomonic,,,,,,0,6,0
      orthographic,,,,,,0,6,0
      """,
    few_points_warning("6 grid points"),
  )
}

test "compare ranks the projections for a pole, which has no weight" with scenarios {
  check_comparison(
    "compare -r 80,10,90,20 -p 90,50",
    """
      projection,score,mean_angle,max_angle,min_area,max_area,measured,hidden,skipped
      azimuthal-equal-area,,,0.00,1.000,1.000,1,0,0
      azimuthal-equidistant,,,0.00,1.000,1.000,1,0,0
      cylindrical-equal-area,,,,,,0,0,1
      equal-earth,,,,,,0,0,1
      equirectangular,,,,,,0,0,1
      gnomonic,,,0.00,1.000,1.000,1,0,0
      hammer,,,,,,0,0,1
      mercator,,,,,,0,0,1
      mollweide,,,,,,0,0,1
      orthographic,,,0.00,1.000,1.000,1,0,0
      sinusoidal,,,,,,0,0,1
      stereographic,,,0.00,1.000,1.000,1,0,0
      winkel-tripel,,,,,,0,0,1
      """,
    few_points_warning("1 grid point"),
  )
}

test "compare ranks the projections for the United States" with scenarios {
  check_comparison(
    "compare {united_states}",
    """
      projection,score,mean_angle,max_angle,min_area,max_area,measured,hidden,skipped
      azimuthal-equidistant,2.297,1.77,5.91,1.000,1.109,82,0,0
      equirectangular,2.543,1.54,8.58,1.000,1.162,82,0,0
      hammer,2.785,2.47,7.57,1.000,1.000,82,0,0
      azimuthal-equal-area,2.948,2.67,8.91,1.000,1.000,82,0,0
      mercator,3.052,0.00,0.00,1.000,1.350,82,0,0
      stereographic,3.616,0.00,0.00,1.000,1.365,82,0,0
      sinusoidal,3.726,3.16,10.34,1.000,1.000,82,0,0
      cylindrical-equal-area,4.068,3.08,17.12,1.000,1.000,82,0,0
      orthographic,7.315,5.55,19.39,0.712,1.000,82,0,0
      winkel-tripel,9.536,10.82,11.93,0.818,0.896,82,0,0
      mollweide,9.776,11.13,12.15,1.000,1.000,82,0,0
      gnomonic,13.175,5.55,19.39,1.000,2.774,82,0,0
      equal-earth,13.667,15.51,17.01,1.000,1.000,82,0,0
      """,
  )
}

test "compare ranks the projections for islands in three boxes" with scenarios {
  check_comparison(
    "compare --region 32.5,-17.5,33,-16.5 --center 38,-18 --region 37,-9.5,42,-6.5 --spacing 0.5 -r 37,-31,39.5,-25",
    """
      projection,score,mean_angle,max_angle,min_area,max_area,measured,hidden,skipped
      equirectangular,0.082,0.04,0.26,1.000,1.005,161,0,0
      mercator,0.106,0.00,0.00,1.000,1.009,161,0,0
      cylindrical-equal-area,0.126,0.08,0.53,1.000,1.000,161,0,0
      stereographic,0.151,0.00,0.00,1.004,1.016,161,0,0
      hammer,0.160,0.16,0.46,1.000,1.000,161,0,0
      azimuthal-equidistant,0.177,0.19,0.31,1.001,1.005,161,0,0
      sinusoidal,0.218,0.19,0.67,1.000,1.000,161,0,0
      azimuthal-equal-area,0.255,0.28,0.47,1.000,1.000,161,0,0
      orthographic,0.534,0.56,0.94,0.984,0.996,161,0,0
      gnomonic,0.685,0.56,0.94,1.012,1.050,161,0,0
      winkel-tripel,10.024,11.47,11.51,0.818,0.821,161,0,0
      mollweide,10.475,11.98,12.01,1.000,1.000,161,0,0
      equal-earth,14.867,16.97,17.01,1.000,1.000,161,0,0
      """,
  )
}

test "compare ranks the projections for two boxes, one of them on the seam" with scenarios {
  check_comparison(
    "compare -r 50,-8,58,2 -r -20,175,-15,-175 -s 5",
    """
      projection,score,mean_angle,max_angle,min_area,max_area,measured,hidden,skipped
      equirectangular,19.203,12.64,31.45,1.035,1.743,8,0,2
      equal-earth,19.695,21.62,27.66,1.000,1.000,8,0,2
      winkel-tripel,21.749,21.09,32.55,1.033,1.141,8,0,2
      mollweide,21.984,22.41,34.34,1.000,1.000,8,0,2
      mercator,22.132,0.00,0.00,1.072,3.040,8,0,2
      cylindrical-equal-area,31.387,24.62,60.65,1.000,1.000,8,0,2
      azimuthal-equidistant,31.674,27.95,40.09,1.065,2.043,10,0,0
      sinusoidal,34.902,30.72,55.16,1.000,1.000,8,0,2
      hammer,36.739,36.04,54.25,1.000,1.000,8,0,2
      stereographic,43.353,0.00,0.00,1.209,9.239,10,0,0
      azimuthal-equal-area,44.204,42.31,60.65,1.000,1.000,10,0,0
      orthographic,11.981,13.43,15.23,0.766,0.819,4,6,0
      gnomonic,12.882,13.43,15.23,1.819,2.225,4,6,0
      """,
    few_points_warning("10 grid points") + split_warning,
  )
}

test "compare ranks the projections for twelve boxes" with scenarios {
  check_comparison(
    "compare {tiny_boxes(12)} -c 40,-50 -s 10",
    """
      projection,score,mean_angle,max_angle,min_area,max_area,measured,hidden,skipped
      equirectangular,5.646,3.02,11.40,1.000,1.221,12,0,0
      mercator,7.058,0.00,0.00,1.001,1.490,12,0,0
      cylindrical-equal-area,8.813,6.02,22.69,1.000,1.000,12,0,0
      winkel-tripel,12.019,13.22,18.21,0.824,0.947,12,0,0
      azimuthal-equidistant,12.555,9.22,22.43,1.009,1.483,12,0,0
      hammer,14.609,11.13,34.65,1.000,1.000,12,0,0
      mollweide,14.764,15.67,28.54,1.000,1.000,12,0,0
      equal-earth,15.157,17.24,20.53,1.000,1.000,12,0,0
      azimuthal-equal-area,16.098,13.96,34.03,1.000,1.000,12,0,0
      sinusoidal,19.478,14.55,45.29,1.000,1.000,12,0,0
      stereographic,20.805,0.00,0.00,1.026,3.339,12,0,0
      orthographic,68.369,38.62,111.65,0.094,0.975,12,0,0
      gnomonic,37.164,14.57,33.92,1.080,6.067,8,4,0
      """,
    few_points_warning("12 grid points"),
  )
}

test "the report of the United States goes box by box" with scenarios {
  with_tool(() => {
    expect run_command("azimuthal-equal-area {united_states} -o usa.svg") == CommandResult {}
    svg = read_file("usa.svg") else panic("the map was saved")
    ellipses = svg.lines().filter(line => line.contains("<ellipse "))
    expect ellipses.size == 82
    for (number, position) in [
      (1, "45°N 125°W"),
      (60, "25°N 70°W"),
      (61, "70°N 165°W"),
      (80, "55°N 145°W"),
      (81, "20°N 160°W"),
      (82, "20°N 155°W"),
    ] {
      expect ellipses[number - 1].contains("<title>{position}</title>")
      expect ellipses[number - 1].ends_with(">{number}</text></g>")
    }
  })
}

test "boxes that overlap or repeat compare as the one box that they make up" with scenarios {
  with_tool(() => {
    expect run_command("compare -r 0,170,90,-150 -r 0,120,90,180 -r 0,170,90,-150 -r 30,150,30,150")
      == run_command("compare -r 0,120,90,-150")
  })
}

fn few_points_warning(points: Str) -> Text {
  "tissot: warning: the ranking rests on only {points}, so try a finer --spacing\n"
}

test "compare warns that Europe is two points at the default spacing" with scenarios {
  check_comparison(
    "compare -r 35,-10,70,40",
    """
      projection,score,mean_angle,max_angle,min_area,max_area,measured,hidden,skipped
      mercator,0.000,0.00,0.00,4.000,4.000,2,0,0
      stereographic,0.000,0.00,0.00,1.149,1.149,2,0,0
      azimuthal-equidistant,2.306,2.64,2.64,1.047,1.047,2,0,0
      azimuthal-equal-area,3.467,3.97,3.97,1.000,1.000,2,0,0
      gnomonic,7.192,8.23,8.23,1.540,1.540,2,0,0
      orthographic,7.192,8.23,8.23,0.866,0.866,2,0,0
      winkel-tripel,12.165,13.83,15.30,1.239,1.241,2,0,0
      sinusoidal,15.898,12.77,25.55,1.000,1.000,2,0,0
      mollweide,19.296,21.57,25.68,1.000,1.000,2,0,0
      hammer,19.539,21.61,26.79,1.000,1.000,2,0,0
      equal-earth,26.933,30.48,31.40,1.000,1.000,2,0,0
      equirectangular,34.657,38.94,38.94,2.000,2.000,2,0,0
      cylindrical-equal-area,69.315,73.74,73.74,1.000,1.000,2,0,0
      """,
    few_points_warning("2 grid points"),
  )
}

test "compare warns of 29 points, counting once those that boxes share" with scenarios {
  check_comparison(
    "compare -r 40,0,46,8 -r 44,4,48,12 -c 44,6 -s 2",
    """
      projection,score,mean_angle,max_angle,min_area,max_area,measured,hidden,skipped
      azimuthal-equidistant,0.049,0.04,0.10,1.000,1.002,29,0,0
      azimuthal-equal-area,0.065,0.06,0.16,1.000,1.000,29,0,0
      stereographic,0.069,0.00,0.00,1.000,1.005,29,0,0
      hammer,0.079,0.07,0.22,1.000,1.000,29,0,0
      equirectangular,0.090,0.06,0.15,1.000,1.003,29,0,0
      mercator,0.100,0.00,0.00,1.000,1.005,29,0,0
      sinusoidal,0.104,0.08,0.31,1.000,1.000,29,0,0
      orthographic,0.147,0.13,0.31,0.995,1.000,29,0,0
      cylindrical-equal-area,0.148,0.13,0.30,1.000,1.000,29,0,0
      gnomonic,0.246,0.13,0.31,1.000,1.017,29,0,0
      winkel-tripel,9.996,11.44,11.48,0.818,0.820,29,0,0
      mollweide,10.459,11.96,12.01,1.000,1.000,29,0,0
      equal-earth,14.845,16.95,17.01,1.000,1.000,29,0,0
      """,
    few_points_warning("29 grid points"),
  )
}

test "compare doesn't warn of 30 points" with scenarios {
  check_comparison(
    "compare -r -22,174,-14,-176 -c -18,179 -s 2",
    """
      projection,score,mean_angle,max_angle,min_area,max_area,measured,hidden,skipped
      azimuthal-equidistant,0.062,0.05,0.11,1.000,1.002,30,0,0
      azimuthal-equal-area,0.083,0.08,0.17,1.000,1.000,30,0,0
      stereographic,0.086,0.00,0.00,1.000,1.006,30,0,0
      equirectangular,0.094,0.07,0.14,1.000,1.003,30,0,0
      hammer,0.102,0.09,0.23,1.000,1.000,30,0,0
      mercator,0.102,0.00,0.00,1.000,1.005,30,0,0
      sinusoidal,0.140,0.12,0.33,1.000,1.000,30,0,0
      cylindrical-equal-area,0.159,0.14,0.29,1.000,1.000,30,0,0
      orthographic,0.186,0.16,0.34,0.994,1.000,30,0,0
      gnomonic,0.306,0.16,0.34,1.000,1.018,30,0,0
      winkel-tripel,9.993,11.43,11.48,0.818,0.820,30,0,0
      mollweide,10.455,11.96,12.01,1.000,1.000,30,0,0
      equal-earth,14.839,16.94,17.01,1.000,1.000,30,0,0
      """,
  )
}

// A box's edges, in steps of 15° of latitude and 30° of longitude.
data Sketch { latitudes: (Step, Step), west: Step, east: Step }
type Step = Int where -6 <= it <= 6
type Sketches = List<Sketch> where it.size <= 3

fn Sketch.option(self) -> Text {
  (one, other) = @latitudes
  "-r {15 * min(one, other)},{30 * @west},{15 * max(one, other)},{30 * @east}"
}

// Walks east through the box, and looks for a place where it leaves the map at one edge and carries
// on from the other.
fn Sketch.is_cut_in_two(self) -> Bool {
  var at = Int(@west), has_begun = false
  while at != @east {
    if at == 6 {
      at = -6
      if has_begun and at != @east { return true }
    } else {
      at += 1
      has_begun = true
    }
  }

  false
}

type CoarseSpacing = Int where 15 <= it <= 200

test "any comparison warns exactly when it has under 30 points, or a box is cut in two" (
  sketches: Sketches,
  spacing: CoarseSpacing,
  center: Point,
) with scenarios {
  boxes = sketches.map(sketch => sketch.option()).join(" ")
  is_cut = sketches.any(sketch => sketch.is_cut_in_two())
  with_tool(() => {
    for (options, may_be_cut) in [
      ("-s 30", true),
      ("-s {spacing}", true),
      ("-s {spacing} -c {center.latitude},{center.longitude}", false),
      ("-s 30 -p 90,0", false),
    ] {
      run = run_command("compare {boxes} {options}")
      if run.exit_code == 2 {
        expect run.stderr.contains("has no grid point") and not run.stderr.contains("warning")
        continue
      }

      counts = run.stdout.lines()[1].split(',').list()[6..]
      points = counts.sum(count => count.to_int() else panic("a count is a number"))
      var expected = ""
      if points < 30 {
        expected.add(few_points_warning(points.with_noun("grid point")))
      }

      if is_cut and may_be_cut { expected.add(split_warning) }
      expect run.exit_code == 0 and run.stderr == expected
    }
  })
}

test "a box that only reaches 180° isn't cut in two, but a millionth more is" with scenarios {
  with_tool(() => {
    for (west, east) in [
      (170, 180),
      (170, -180),
      (180, -170),
      (-180, -170),
      (180, -180),
      (-180, 180),
    ] {
      expect not run_command("compare -r 0,{west},0,{east}").stderr.contains("--center")
    }

    for (west, east) in [("170", "-179.999999"), ("179.999999", "-170"), ("0.000001", "0")] {
      expect run_command("compare -r 0,{west},0,{east}").stderr.ends_with(split_warning)
    }
  })
}

test "a report never warns, and nor does a comparison that's refused or can't be saved"
    with scenarios {
  with_tool(() => {
    expect run_command("mercator -r 0,150,30,-150 -o map.svg") == CommandResult {}
    expect run_command("compare -r 0,150,30,-150 -o no/plate.csv") == CommandResult {
      exit_code: 1,
      stderr: "tissot: \"no/plate.csv\": no such file or folder\n",
    }
  })
}

const split_warning =
  "tissot: warning: the world maps cut the region in two at 180°, so give its middle as --center\n"

test "compare warns that the world maps cut Fiji in two" with scenarios {
  check_comparison(
    "compare -r -21,176,-12,-178 -s 1",
    """
      projection,score,mean_angle,max_angle,min_area,max_area,measured,hidden,skipped
      mercator,1.490,0.00,0.00,1.045,1.147,60,0,10
      equirectangular,2.403,2.47,3.94,1.022,1.071,60,0,10
      cylindrical-equal-area,4.569,4.95,7.87,1.000,1.000,60,0,10
      stereographic,6.716,0.00,0.00,6.375,9.716,70,0,0
      equal-earth,22.207,25.13,29.00,1.000,1.000,60,0,10
      mollweide,26.443,29.63,36.52,1.000,1.000,60,0,10
      winkel-tripel,27.541,31.11,34.28,1.036,1.047,60,0,10
      azimuthal-equidistant,33.249,37.27,40.93,1.820,2.075,70,0,0
      sinusoidal,43.059,47.22,58.48,1.000,1.000,60,0,10
      hammer,46.278,51.07,57.40,1.000,1.000,60,0,10
      azimuthal-equal-area,51.510,56.44,61.89,1.000,1.000,70,0,0
      gnomonic,,,,,,0,70,0
      orthographic,,,,,,0,70,0
      """,
    split_warning,
  )
}

test "beside an oblique Mollweide map's pole, a parallel's scale is right" with scenarios {
  // The true scales are 0.1025034, 0.0354458 and 0.0274766.
  (pole, scale) =
    each(("29.985,0.01", "0.103"), ("29.999412,0.000388", "0.035"), ("29.998906,0.000722", "0.027"))

  with_tool(() => {
    expect run_command("mollweide -p {pole} -o oblique.svg") == CommandResult {}
    svg = read_file("oblique.svg") else panic("the map was saved")
    row = svg.lines().first_where(line => line.contains(">18</tspan>")) else panic("it has 60 rows")
    cells = row.split_text("</tspan>").map(cell => copy (cell.cut_last('>').1 else ""))
    expect cells[..3] == ["18", "30°N", "0°"] and cells[4] == scale
  })
}

test "a map that hides half of the earth has a page that can be printed" with scenarios {
  with_tool(() => {
    expect run_command("orthographic -s 5 -o globe.svg") == CommandResult {}
    svg = read_file("globe.svg") else panic("the map was saved")
    [width, height] = svg.lines()[0].split('"').filter_map(value => value.to_int())[..2] else {
      panic("the page has a size")
    }

    expect height <= 2 * width
    expect svg.count("<ellipse ") == 1225 and svg.count("the horizon</tspan>") == 1297
  })
}
