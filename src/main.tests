// These tests run the real main on a simulated machine. Those of stops, buses, days and hours are
// in end_to_end/, and use these helpers too.
import sim
import server/scenarios { CommandResult, run_command, write_file }
import ./end_to_end/output { drawn, rows_of, tables_in }
import ./end_to_end/streets { high_street, mill_lane, narrow, one_corner, period_text }
import ./helpers { minutes, shuffle_lines }

pub fn with_tool(scene: fn()) {
  scenarios.run(main, autostart: false, files: [("narrow", narrow)], scene)
}

pub fn report_on(text: Str, options: Str) -> Text {
  var output = ""
  with_tool(() => {
    write_file("in", text)
    ran = run_command("in {options}")
    expect (ran.exit_code, ran.stderr[..]) == (0, "")
    output = ran.stdout
  })

  output
}

pub fn failure(exit_code: u8, message: Str) -> CommandResult {
  CommandResult { exit_code, stderr: "buslane: {message}\n" }
}

test "the report matches one that was worked out by hand" with scenarios {
  expected = """
    Narrow Way: 300 m, 0 signals, 0 stops
    Every layout faces the same 600 cars and 10 buses, from 7:00 to 7:10.

    RANKING, in people's minutes
    Rank  Proposal  Riders save  Drivers lose  Net saving
       1  All            -1,800         4,500      -6,300
    No proposal saves time overall.

    TOTAL TIME, in people's minutes
    Layout       Riders  Drivers  Everyone  Of that, waiting to enter  and at stops
    No bus lane     200      450       650                          0             0
    All           2,000    4,950     6,950                      6,300             0

    AVERAGE TRIP, in minutes and seconds
    Layout        Bus   Car  Bus lane
    No bus lane  0:30  0:30  -
    All          5:00  5:30  0 to 300 m

    """

  with_tool(() => {
    ran = run_command("narrow")
    expect (ran.exit_code, ran.stderr[..]) == (0, "")
    expect tables_in(ran.stdout) == expected
  })
}

test "a street in miles is reported in feet, and needs no cars or proposals" with scenarios {
  with_tool(() => {
    text = narrow.replace("length 300 m", "length 1 mi").replace("36 km/h", "30 mph")
    write_file("in", text.replace("3600", "0").replace("proposal", "#"))
    output = run_command("in").stdout
    expect output.starts_with("Narrow Way: 5,280 ft, ")
    expect output.contains("No bus lane  2:00    -  -\n") and not output.contains("RANKING")
  })
}

test "a file in feet and mph gets its rounded stretches in feet" {
  lines = """
    street Main Street
    length 0.5 mi
    speed 30 mph
    lanes 3
    section 0 ft to 300 ft lanes 4
    signal at 2400ft cycle 1.5 min green 36 s
    stop at 1000 ft dwell 0.5min on 6 off 2
    cars 2350 per hour from 7:00 to 7:20
    buses every 4 min from 7:00 to 7:20 riders 45
    proposal To the light: 0 ft to 2400 ft
    proposal Set back: 500 ft to 1900 ft
    """

  output = output_for(lines, [])
  expect rows_of("RANKING", output) == [
    "   1  Set back               63             0          63",
    "   2  To the light          -10         4,918      -4,928",
  ]

  expect rows_of("AVERAGE TRIP", output) == [
    "No bus lane   2:45  2:13  -",
    "Set back      2:30  2:13  484 to 1,892 ft",
    "To the light  2:45  7:27  0 to 2,420 ft",
  ]
}

test "a street with one section that's too wide to pack gets its report" {
  lines = """
    street Bridge Approach
    length 1000 m
    speed 60 km/h
    lanes 3
    capacity 1800
    occupancy 1.2
    section 200 m to 400 m lanes 8
    section 800 m to 1000 m lanes 2
    signal at 700 m cycle 60 s green 40 s offset 5 s
    stop at 300 m dwell 15 s on 4 off 1
    stop at 710 m dwell 10 s on 3 off 3
    cars 3900 per hour from 8:00 to 8:15
    buses every 120 s from 8:00 to 8:15 riders 50
    proposal Plaza: 200 m to 400 m
    proposal Plaza and bridge: 200 m to 400 m and 800 m to 1000 m
    """

  output = output_for(lines, [])
  expect rows_of("TOTAL TIME", output) == [
    "No bus lane        1,332    3,238     4,570                          0            37",
    "Plaza              1,058    3,258     4,316                          0            24",
    "Plaza and bridge   2,872   11,728    14,600                      1,507           157",
  ]
}

test "enough proposals to run in batches are ranked, and any can be drawn" {
  var lines = """
    street Sweep Street
    length 400 m
    speed 36 km/h
    lanes 3
    capacity 1800
    occupancy 1.2
    signal at 400 m cycle 60 s green 24 s offset 0 s
    stop at 150 m dwell 10 s on 5 off 2
    cars 2700 per hour from 8:00 to 8:10
    buses every 120 s from 8:00 to 8:10 riders 50
    """

  corners = "ABCDEFGHI".char_list()
  for start in 0..corners.size {
    for end in start + 1..corners.size {
      lines.add("\nproposal {corners[start]} to {corners[end]}: {50 * start} m to {50 * end} m")
    }
  }

  output = output_for(lines, ["H to I", "A to B"])
  expect rows_of("RANKING", output)[..9] == [
    "   1  A to G            140             0         140",
    "   2  B to G            100             0         100",
    "   3  C to G             92             0          92",
    "   4  D to G             88             0          88",
    "   5  A to F             60             0          60",
    "   6  B to F             59             0          59",
    "   7  C to F             54             0          54",
    "   8  A to E             51             0          51",
    "   9  D to F             51             0          51",
  ]

  expect rows_of("RANKING", output).size == 36
  expect drawn(output) == ["No bus lane", "H to I", "A to B"]
}

test "names that repeat their figures, or only seem to have some, are printed as written" {
  lines = """
    street Mill Lane
    length 1500 m
    speed 36 km/h
    lanes 3
    capacity 1800
    occupancy 1.2
    signal at 1400 m cycle 90 s green 36 s offset 0 s
    stop at 700 m dwell 20 s on 4 off 2
    cars 2400 per hour from 7:00 to 7:15
    buses every 180 s from 7:00 to 7:15 riders 50
    proposal East: 1,000 to 1,250 m: 1000 m to 1250 m
    proposal 0 to 0.5km: 0 m to 500 m
    proposal Not (0 to 100 m): 800 m to 1200 m
    day Wet cars 87.5%: cars 90%
    day Late shift 1.5min: shift 90 s
    day Usual capacity 1,700: times 3
    """

  output = output_for(lines.replace("\n", "\r\n"), [])
  expect output.contains("Wet cars 87.5%  Late shift 1.5min  Usual capacity 1,700\n")
  expect rows_of("NET SAVING BY DAY", output) == [
    "East: 1,000 to 1,250 m               0                126                    67",
    "Not (0 to 100 m)                     0                112                    56",
    "0 to 0.5km                           0                  0                     0",
  ]
}

test "the best proposal is drawn, unless others are asked for" with scenarios {
  with_tool(() => {
    wider = "section 0 m to 150 m lanes 3\nproposal Half: 0 m to 150 m"
    write_file("in", "{narrow}\nproposal Late: 290 m to 300 m\n{wider}")
    expect drawn(run_command("in").stdout) == ["No bus lane", "Half"]
    expect drawn(run_command("in --draw Late --draw All").stdout) == ["No bus lane", "Late", "All"]
    expect run_command("in --draw Hal") == failure(2, "--draw: there's no proposal named 'Hal'")
  })
}

// The file has two or more of each kind of line that may be repeated.
test "reordering a file's lines changes no layout's minutes" (_seed: u8) {
  var text = """
    {one_corner}
    section 0 m to 50 m lanes {sim.one_of([2, 4])}
    section 50 m to 90 m lanes 2
    signal at {96 + Sim.below(8)} m cycle 40 s green 25 s
    stop at 280 m dwell {Sim.below(30)} s on 9
    cars {Sim.below(3000)} per hour from 7:00 to 7:02
    cars {Sim.below(3000)} per hour from 7:02 to 7:04
    day A: times 2 shift {Sim.below(70)} s
    day B: cars 120%
    """
  for _ in 0..2 + Sim.below(3) {
    period = period_text(420 + Sim.below(2), 424)
    text.add("\nbuses every {1 + Sim.below(2)} min {period} riders {100 * (1 + Sim.below(4))}")
  }

  shuffled = shuffle_lines(text)
  hours: Period? = if Sim.below(2) == 0 { none } else { minutes(421, 423) }
  expect rows_of("TOTAL TIME", output_for(shuffled, [], none, hours)).sorted()
    == rows_of("TOTAL TIME", output_for(text, [], none, hours)).sorted()
}

test "a mistake gives a message and no numbers" with scenarios {
  with_tool(() => {
    write_file("in", narrow.replace("lanes 2", "lanes 1"))
    expect run_command("in") == failure(1, "line 8: this leaves no lane for cars at 0 m")
    write_file("in", "")
    expect run_command("in") == failure(1, "there's no 'street' line")
    expect run_command("x") == failure(2, "\"x\": no such file or folder")
    expect run_command("").exit_code == 2
  })
}

test "a misplaced colon gives no report" {
  line = each(
    "day Friday cars 80%:",
    "proposal A: 0 to 100 m: 300 m to 450 m",
    "proposal Both 0 m to 100 m: 300 m to 450 m",
  )

  expect output_for("{mill_lane}\n{line}", []) fails Mistake { line: some(13), .. }
}

test "a point between thousands doesn't put a signal at the entrance" {
  expect output_for(high_street.replace("1400 m", "1.400 m"), []) fails Mistake {
    line: some(8),
    ..,
  }
}

test "a second --from doesn't replace the first" with scenarios {
  with_tool(() => {
    write_file("in", mill_lane)
    ran = run_command("in --from 7:30 --from 8:30")
    expect (ran.exit_code, ran.stdout[..]) == (2, "")
    expect ran.stderr.contains("--from was given twice")
  })
}

test "each option that picks what's run is in the heading, or is refused" with scenarios {
  (from, to) = (each("", "--from 7:05"), each("", "--to=7:08"))
  day = each("", "Usual", "Wet")
  given = [from, to, if day == "" { "" } else { "--day {day}" }].filter(option => option != "")
  var expected = List<Text>()
  if from != "" or to != "" {
    hours = minutes(if from == "" { 0 } else { 425 }, if to == "" { 1440 } else { 428 })
    expected.push("This report is for {hours_text(hours)} only.")
  }

  if day != "" { expected.push("This report is for one kind of day: {day}.") }

  with_tool(() => {
    write_file("in", "{narrow}\nday Usual:\nday Wet: capacity 1700")
    command = "in --draw All --draw All {given.join(" ")}"
    expect run_command(command).stdout.cut_text("\n\n").0.lines()[2..].join("\n")
      == expected.join("\n")
    for option in given {
      ran = run_command("{option} {command}")
      expect (ran.exit_code, ran.stdout[..]) == (2, "")
      expect ran.stderr.contains("{option.cut(' ').0.cut('=').0} was given twice")
    }
  })
}
