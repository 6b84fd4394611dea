// These tests run the real main on a simulated machine.
import server/scenarios { CommandResult, check_all_or_nothing, read_file, run_command }

fn with_tool(scene: fn()) {
  scenarios.run(main, autostart: false, files: [("old.svg", "an earlier report")], scene)
}

test "it prints the report, or saves the same one" with scenarios {
  with_tool(() => {
    printed = run_command("hammer --pole -33.9,151.2 --spacing 45")
    expect printed.exit_code == 0 and printed.stderr == ""
    expect printed.stdout.starts_with("<svg ") and printed.stdout.ends_with("</svg>\n")
    expect printed.stdout.contains("pole is at 33.9°S 151.2°E, with a grid point every 45°.")
    expect printed.stdout.count("<ellipse ") == 25
    expect run_command("hammer -p -33.9,151.2 -s 45 -o old.svg") == CommandResult {}
    expect read_file("old.svg") == printed.stdout
  })
}

test "a center gives the same report as the pole that it stands for" with scenarios {
  with_tool(() => {
    expect run_command("stereographic -c 52,15") == run_command("stereographic -p 52,15")
    by_pole = run_command("hammer --pole 60,20").stdout
    expect run_command("hammer --center -30,20").stdout
      == by_pole.replace("The map&#39;s pole is at 60°N 20°E", "Centered on 30°S 20°E")
  })
}

test "a small region's ellipses are large enough to show their numbers" with scenarios {
  with_tool(() => {
    expect run_command("hammer -c 46.75,8.25 -r 45.75,6,47.75,10.5 -s 0.25 -o alps.svg")
      == CommandResult {}
    svg = read_file("alps.svg") else panic("the map was saved")
    expect svg.count("<ellipse ") == 171 and svg.count("</text></g>\n<g transform") == 170
    expect svg.contains(">171</text></g>")
  })
}

test "a saved map's border is painted after the line that runs along it" with scenarios {
  projection = each("equirectangular", "orthographic", "winkel-tripel")
  with_tool(() => {
    expect run_command("{projection} -o map.svg") == CommandResult {}
    svg = read_file("map.svg") else panic("the map was saved")
    expect svg.cut_text("id=\"outline\"").0.contains("id=\"graticule\"")
  })
}

test "whatever fails, the file has the old report or the whole new one" with scenarios {
  with_tool(() => check_all_or_nothing("orthographic --spacing 180 -o old.svg"))
}

test "the help names every projection, and the finest spacing" with scenarios {
  with_tool(() => {
    help = run_command("--help").stdout
    for projection in Projection.all { expect help.contains(projection.name.replace("_", "-")) }
    expect help.contains("at least 0.25")
  })
}

test "a bad command line is refused, and says which part is wrong" with scenarios {
  (arguments, part) = each(
    ("", "PROJECTION"),
    ("peters", "PROJECTION"),
    ("hammer -s 0", "--spacing"),
    ("hammer -s -30", "--spacing"),
    ("hammer -s NaN", "--spacing"),
    ("hammer -s inf", "--spacing"),
    ("hammer -s 30.0000001", "6 decimal places"),
    ("hammer -p 45", "--pole"),
    ("hammer -p 90.000001,0", "--pole"),
    ("hammer -p 0,-181", "--pole"),
    ("hammer -p 1,2,3", "--pole"),
    ("hammer -c 45", "--center"),
    ("hammer -c 90.000001,0", "--center"),
    ("hammer -c 0,-181", "--center"),
    ("hammer -c 0.0000001,0", "--center"),
    ("hammer -c 1,2,3", "--center"),
    ("hammer --center 52,15 --pole 90,0", "--center"),
    ("hammer -r 0,0,30", "--region"),
    ("hammer -r 0,0,30,30,30", "--region"),
    ("hammer -r 0,,30,30", "--region"),
    ("hammer -r 0,0,30,east", "--region"),
    ("hammer -r -90.000001,0,30,30", "--region"),
    ("hammer -r 0,-181,30,30", "--region"),
    ("hammer -r 0,0,91,30", "--region"),
    ("hammer -r 0,0,30,180.000001", "--region"),
    ("hammer -r 0,0,30,30.0000001", "--region"),
    ("hammer -r 30,0,0,30", "--region has SOUTH above NORTH"),
    ("hammer -r 0,0,1,1 -s 0.1", "--spacing"),
  )

  with_tool(() => {
    refused = run_command(arguments)
    expect refused.exit_code == 2 and refused.stdout == "" and refused.stderr.contains(part)
  })
}

test "a region with no grid point is refused, and nothing is written" with scenarios {
  with_tool(() => {
    refusal = "tissot: --region has no grid point at this spacing (see --help)\n"
    for out in ["", " -o old.svg"] {
      expect run_command("mollweide --region 35,5,55,25{out}")
        == CommandResult { exit_code: 2, stderr: refusal }
    }

    expect read_file("old.svg") == "an earlier report"
    expect run_command("mollweide --region 35,5,55,25 -s 10").stdout.count("<ellipse ") == 4
  })
}

test "a grid that couldn't finish is refused, and nothing is written" with scenarios {
  arguments = each(
    "mercator -s 0.01",
    "hammer --pole 45,10 --spacing 0.249999",
    "orthographic -s 0.000001 -o old.svg",
    "mollweide -s 0",
  )

  with_tool(() => {
    refusal = "tissot: --spacing must be 0.25 or more, with at most 6 decimal places (see --help)\n"
    expect run_command(arguments) == CommandResult { exit_code: 2, stderr: refusal }
    expect read_file("old.svg") == "an earlier report"
  })
}

// The folder is missing, so a spacing that's accepted fails with 1 before any of its grid is made.
fn check_spacing(map: Str, spacing: Str, is_too_fine: Bool) {
  run = run_command("{map} -s {spacing} -o no/map.svg")
  if is_too_fine {
    expect run.exit_code == 2 and run.stdout == ""
    expect run.stderr.contains("--spacing") and run.stderr.contains("0.25")
  } else {
    expect run.exit_code == 1 and run.stderr.contains("no/map.svg")
  }
}

test "a spacing just under 0.25° is refused, and 0.25° isn't" with scenarios {
  with_tool(() => {
    check_spacing("hammer --pole 45,10", "0.249999", is_too_fine: true)
    check_spacing("mercator", "0.25", is_too_fine: false)
  })
}

test "any spacing under 0.25° is refused with the limit, and any other is accepted" (
  projection: Projection,
  pole: Point,
  millionths: Int,
) with scenarios {
  map = "{projection.name.replace("_", "-")} -p {pole.latitude},{pole.longitude}"
  with_tool(() => {
    for spacing in [millionths, millionths % 500_000, 250_000 + millionths % 3] {
      check_spacing(map, "{Degrees.units(spacing)}", is_too_fine: spacing < 250_000)
    }
  })
}

test "a spacing with too many zeros to hold is still judged by the limit" with scenarios {
  with_tool(() => {
    refused = run_command("mercator -s 0.0000001")
    expect refused.exit_code == 2 and refused.stderr.contains("0.25")
    expect run_command("mercator -s 10000000000000").stdout.count("<ellipse ") == 1
  })
}

test "the widest spacings all give the same report, but for its heading" with scenarios {
  with_tool(() => {
    held = run_command("mercator -s 9223372036854.775806").stdout
    expect run_command("mercator -s 9223372036854.775808").stdout
      == held.replace("a grid point every 9223372036854.775806°", "a single grid point")
  })
}

test "the limit is the same at every power of ten" with scenarios {
  with_tool(() => {
    for power in [-400, -20, -7, -6, -2, -1, 0, 3, 12, 13, 20, 308, 400] {
      plain = if power < 0 { "0.{"0".repeat(-power - 1)}3" } else { "3{"0".repeat(power)}" }
      for spacing in [plain, "3e{power}"] {
        check_spacing("hammer", spacing, is_too_fine: power < -1)
        check_spacing("hammer", "-{spacing}", is_too_fine: true)
      }
    }
  })
}

test "a file that can't be written is reported" with scenarios {
  with_tool(() => {
    expect run_command("hammer -o no/map.svg")
      == CommandResult { exit_code: 1, stderr: "tissot: \"no/map.svg\": no such file or folder\n" }
  })
}
