// Runs the real main, and checks which comparisons have warnings.
import server/scenarios { CommandResult, run_command }
import ./grid { Point }
import ./helpers { Sketch }
import ./main { check_comparison, check_failed_save, with_tool }

pub fn few_points_warning(points: Str) -> Text {
  "tissot: warning: the ranking rests on only {points}, so try a finer --spacing\n"
}

pub const split_warning =
  "tissot: warning: the world maps cut the region in two at 180°, so give its middle as --center\n"

test "compare warns that Europe is two points at the default spacing" with scenarios {
  check_comparison(
    "compare -r 35,-10,70,40",
    """
      projection,score,mean_angle,max_angle,min_area,max_area,measured,hidden,skipped
      mercator,0.000,0.00,0.00,4.000,4.000,2,0,0
      stereographic,0.000,0.00,0.00,1.149,1.149,2,0,0
      azimuthal-equidistant,2.306,2.64,2.64,1.047,1.047,2,0,0
      azimuthal-equal-area,3.467,3.97,3.97,1.000,1.000,2,0,0
      gnomonic,7.192,8.23,8.23,1.540,1.540,2,0,0
      orthographic,7.192,8.23,8.23,0.866,0.866,2,0,0
      winkel-tripel,12.165,13.83,15.30,1.239,1.241,2,0,0
      sinusoidal,15.898,12.77,25.55,1.000,1.000,2,0,0
      mollweide,19.296,21.57,25.68,1.000,1.000,2,0,0
      hammer,19.539,21.61,26.79,1.000,1.000,2,0,0
      equal-earth,26.933,30.48,31.40,1.000,1.000,2,0,0
      equirectangular,34.657,38.94,38.94,2.000,2.000,2,0,0
      cylindrical-equal-area,69.315,73.74,73.74,1.000,1.000,2,0,0
      """,
    few_points_warning("2 grid points"),
  )
}

test "compare warns of 29 points, counting once those that boxes share" with scenarios {
  check_comparison(
    "compare -r 40,0,46,8 -r 44,4,48,12 -c 44,6 -s 2",
    """
      projection,score,mean_angle,max_angle,min_area,max_area,measured,hidden,skipped
      azimuthal-equidistant,0.049,0.04,0.10,1.000,1.002,29,0,0
      azimuthal-equal-area,0.065,0.06,0.16,1.000,1.000,29,0,0
      stereographic,0.069,0.00,0.00,1.000,1.005,29,0,0
      hammer,0.079,0.07,0.22,1.000,1.000,29,0,0
      equirectangular,0.090,0.06,0.15,1.000,1.003,29,0,0
      mercator,0.100,0.00,0.00,1.000,1.005,29,0,0
      sinusoidal,0.104,0.08,0.31,1.000,1.000,29,0,0
      orthographic,0.147,0.13,0.31,0.995,1.000,29,0,0
      cylindrical-equal-area,0.148,0.13,0.30,1.000,1.000,29,0,0
      gnomonic,0.246,0.13,0.31,1.000,1.017,29,0,0
      winkel-tripel,9.996,11.44,11.48,0.818,0.820,29,0,0
      mollweide,10.459,11.96,12.01,1.000,1.000,29,0,0
      equal-earth,14.845,16.95,17.01,1.000,1.000,29,0,0
      """,
    few_points_warning("29 grid points"),
  )
}

test "compare doesn't warn of 30 points" with scenarios {
  check_comparison(
    "compare -r -22,174,-14,-176 -c -18,179 -s 2",
    """
      projection,score,mean_angle,max_angle,min_area,max_area,measured,hidden,skipped
      azimuthal-equidistant,0.062,0.05,0.11,1.000,1.002,30,0,0
      azimuthal-equal-area,0.083,0.08,0.17,1.000,1.000,30,0,0
      stereographic,0.086,0.00,0.00,1.000,1.006,30,0,0
      equirectangular,0.094,0.07,0.14,1.000,1.003,30,0,0
      hammer,0.102,0.09,0.23,1.000,1.000,30,0,0
      mercator,0.102,0.00,0.00,1.000,1.005,30,0,0
      sinusoidal,0.140,0.12,0.33,1.000,1.000,30,0,0
      cylindrical-equal-area,0.159,0.14,0.29,1.000,1.000,30,0,0
      orthographic,0.186,0.16,0.34,0.994,1.000,30,0,0
      gnomonic,0.306,0.16,0.34,1.000,1.018,30,0,0
      winkel-tripel,9.993,11.43,11.48,0.818,0.820,30,0,0
      mollweide,10.455,11.96,12.01,1.000,1.000,30,0,0
      equal-earth,14.839,16.94,17.01,1.000,1.000,30,0,0
      """,
  )
}

test "compare warns that the world maps cut Fiji in two" with scenarios {
  check_comparison(
    "compare -r -21,176,-12,-178 -s 1",
    """
      projection,score,mean_angle,max_angle,min_area,max_area,measured,hidden,skipped
      mercator,1.490,0.00,0.00,1.045,1.147,60,0,10
      equirectangular,2.403,2.47,3.94,1.022,1.071,60,0,10
      cylindrical-equal-area,4.569,4.95,7.87,1.000,1.000,60,0,10
      stereographic,6.716,0.00,0.00,6.375,9.716,70,0,0
      equal-earth,22.207,25.13,29.00,1.000,1.000,60,0,10
      mollweide,26.443,29.63,36.52,1.000,1.000,60,0,10
      winkel-tripel,27.541,31.11,34.28,1.036,1.047,60,0,10
      azimuthal-equidistant,33.249,37.27,40.93,1.820,2.075,70,0,0
      sinusoidal,43.059,47.22,58.48,1.000,1.000,60,0,10
      hammer,46.278,51.07,57.40,1.000,1.000,60,0,10
      azimuthal-equal-area,51.510,56.44,61.89,1.000,1.000,70,0,0
      gnomonic,,,,,,0,70,0
      orthographic,,,,,,0,70,0
      """,
    split_warning,
  )
}

test "a box across 180° gets both warnings, but giving even the default pole stops the second"
    with scenarios {
  csv = """
    projection,score,mean_angle,max_angle,min_area,max_area,measured,hidden,skipped
    equirectangular,6.072,3.82,8.23,1.000,1.155,4,0,2
    mercator,7.173,0.00,0.00,1.000,1.333,4,0,2
    cylindrical-equal-area,9.799,7.62,16.43,1.000,1.000,4,0,2
    azimuthal-equidistant,18.911,18.79,25.66,1.209,1.571,6,0,0
    stereographic,20.221,0.00,0.00,1.778,4.000,6,0,0
    equal-earth,21.991,23.83,31.71,1.000,1.000,4,0,2
    winkel-tripel,23.497,26.01,32.10,0.964,0.993,4,0,2
    mollweide,27.066,26.22,42.63,1.000,1.000,4,0,2
    azimuthal-equal-area,27.198,28.49,38.94,1.000,1.000,6,0,0
    gnomonic,34.657,38.94,38.94,8.000,8.000,3,0,3
    orthographic,34.657,38.94,38.94,0.500,0.500,3,0,3
    hammer,38.756,40.19,56.23,1.000,1.000,4,0,2
    sinusoidal,41.896,30.82,66.41,1.000,1.000,4,0,2
    """

  few_points = few_points_warning("6 grid points")
  check_comparison("compare -r 0,150,30,-150", csv, few_points + split_warning)
  check_comparison("compare -r 0,150,30,-150 -p 90,0", csv, few_points)
}

test "a box that only reaches 180° isn't cut in two, but a millionth more is" with scenarios {
  with_tool(() => {
    for (west, east) in [
      (170, 180),
      (170, -180),
      (180, -170),
      (-180, -170),
      (180, -180),
      (-180, 180),
    ] {
      expect not run_command("compare -r 0,{west},0,{east}").stderr.contains("--center")
    }

    for (west, east) in [("170", "-179.999999"), ("179.999999", "-170"), ("0.000001", "0")] {
      expect run_command("compare -r 0,{west},0,{east}").stderr.ends_with(split_warning)
    }
  })
}

test "a report never warns, and nor does a comparison that can't be saved" with scenarios {
  with_tool(() => {
    expect run_command("mercator -r 0,150,30,-150 -o map.svg") == CommandResult {}
    check_failed_save("compare -r 0,150,30,-150", "no/plate.csv")
  })
}

type Sketches = List<Sketch> where it.size <= 3

fn option_for(sketch: Sketch) -> Text {
  box = sketch.box()
  "-r {box.south},{box.west},{box.north},{box.east}"
}

// Walks east through the box, and looks for a place where it leaves the map at one edge and carries
// on from the other.
fn is_cut_in_two(sketch: Sketch) -> Bool {
  var at = Int(sketch.west), has_begun = false
  while at != sketch.east {
    if at == 6 {
      at = -6
      if has_begun and at != sketch.east { return true }
    } else {
      at += 1
      has_begun = true
    }
  }

  false
}

type CoarseSpacing = Int where 15 <= it <= 200

test "any comparison warns exactly when it has under 30 points, or a box is cut in two" (
  sketches: Sketches,
  spacing: CoarseSpacing,
  center: Point,
) with scenarios {
  boxes = sketches.map(sketch => option_for(sketch)).join(" ")
  is_cut = sketches.any(sketch => is_cut_in_two(sketch))
  with_tool(() => {
    for (options, may_be_cut) in [
      ("-s 30", true),
      ("-s {spacing}", true),
      ("-s {spacing} -c {center.latitude},{center.longitude}", false),
      ("-s 30 -p 90,0", false),
    ] {
      run = run_command("compare {boxes} {options}")
      if run.exit_code == 2 {
        expect run.stderr.contains("has no grid point") and not run.stderr.contains("warning")
        continue
      }

      counts = run.stdout.lines()[1].split(',').list()[6..]
      points = counts.sum(count => count.to_int() else panic("a count is a number"))
      var expected = ""
      if points < 30 {
        expected.add(few_points_warning(points.with_noun("grid point")))
      }

      if is_cut and may_be_cut { expected.add(split_warning) }
      expect run.exit_code == 0 and run.stderr == expected
    }
  })
}
