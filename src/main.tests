// These tests run the real main on a simulated machine.
import sim
import server/scenarios { CommandResult, run_command, write_file }
import ./helpers { minutes, shuffle_lines }

// Every figure for this street can be worked out by hand. It's 30 cells long, so a free trip takes
// 30 s. With one lane, the line outside grows by half a car a second for 600 s, and takes as long
// to go, so the average car waits 300 s, and the average bus 270 s.
const narrow = """
  street Narrow Way
  length 300 m
  speed 36 km/h
  lanes 2
  occupancy 1.5
  cars 3600 per hour from 7:00 to 7:10
  buses every 1 min from 7:00 to 7:10 riders 40
  proposal All: 0 m to 300 m
  """

fn with_tool(scene: fn()) {
  scenarios.run(main, autostart: false, files: [("narrow", narrow)], scene)
}

test "a report that was worked out by hand" with scenarios {
  expected = """
    Narrow Way: 300 m, 0 signals, 0 stops
    Every layout faces the same 600 cars and 10 buses, from 7:00 to 7:10.

    RANKING, in people's minutes
    Rank  Proposal  Riders save  Drivers lose  Net saving
       1  All            -1,800         4,500      -6,300
    No proposal saves time overall.

    TOTAL TIME, in people's minutes
    Layout       Riders  Drivers  Everyone  Of that, waiting to enter  and at stops
    No bus lane     200      450       650                          0             0
    All           2,000    4,950     6,950                      6,300             0

    AVERAGE TRIP, in minutes and seconds
    Layout        Bus   Car  Bus lane
    No bus lane  0:30  0:30  -
    All          5:00  5:30  0 to 300 m

    """

  with_tool(() => {
    ran = run_command("narrow")
    expect (ran.exit_code, ran.stderr[..]) == (0, "")
    expect tables_in(ran.stdout) == expected
  })
}

// The paint holds the only bus outside for seven minutes, and it leaves one second sooner.
const mill_road = """
  street Mill Road
  length 1000 m
  speed 36 km/h
  lanes 2
  signal at 20 m cycle 60 s green 40 s
  signal at 1000 m cycle 60 s green 20 s
  stop at 100 m dwell 0 s on 50
  cars 1800 per hour from 8:00 to 8:20
  buses every 30 min from 8:15 to 8:20 riders 0
  proposal Gate: 0 m to 20 m
  """

// Returns the rows of the report's table that has this title.
fn rows_of(title: Str, output: Str) -> List<Text> {
  rest = output.cut_text("\n{title}, in ").1 else panic("the report has no such table")
  rest.cut_text("\n\n").0.lines()[2..].map(row => "{row}")
}

test "a layout doesn't win by keeping the bus from its riders" {
  output = output_for(mill_road, [])
  expect rows_of("RANKING", output) == ["   1  Gate                1             0           1"]
  expect rows_of("TOTAL TIME", output) == [
    "No bus lane     453    4,836     5,289                         38             8",
    "Gate            452    4,836     5,288                      3,457           367",
  ]

  expect rows_of("AVERAGE TRIP", output)
    == ["No bus lane  9:12  6:43  -", "Gate         9:11  6:43  0 to 20 m"]
}

// One bus with 60 riders, alone on 20 cells.
const short_street = """
  street Short Street
  length 200 m
  speed 36 km/h
  lanes 2
  cars 0 per hour from 8:00 to 8:01
  buses every 5 min from 8:00 to 8:01 riders 60
  """

// The bus is on time at the first stop, and then waits 20 s for green.
test "a red signal makes a bus late, and its dwell doesn't" {
  lines = """
    {short_street}
    stop at 50 m dwell 30 s on 120
    signal at 100 m cycle 60 s green 30 s
    stop at 150 m dwell 10 s on 60 off 30
    """

  expect rows_of("TOTAL TIME", output_for(lines, []))
    == ["No bus lane     260        0       260                          0            20"]
}

// The bus is 20 s late, and its one rider is then aboard for 20 s.
test "riders' time is rounded once, with their wait at stops" {
  lines = """
    {short_street.replace("riders 60", "riders 0")}
    signal at 0 m cycle 60 s green 30 s offset 20 s
    stop at 10 m dwell 0 s on 1
    """

  expect rows_of("TOTAL TIME", output_for(lines, []))
    == ["No bus lane       1        0         1                          0             0"]
}

test "the wait at stops is counted in hours that are skipped" {
  lines = """
    street Long Day
    length 400 m
    speed 36 km/h
    lanes 3
    signal at 200 m cycle 60 s green 25 s offset 30 s
    stop at 250 m dwell 15 s on 12 off 5
    cars 1400 per hour from 6:00 to 12:00
    buses every 10 min from 6:00 to 12:00 riders 20
    buses every 20 min from 6:00 to 12:00 riders 10
    proposal After the signal: 200 m to 400 m
    proposal Before the signal: 0 m to 200 m
    """

  expect rows_of("TOTAL TIME", output_for(lines, [])) == [
    "No bus lane         1,558    9,044    10,602                          3           238",
    "Before the signal   1,384    9,525    10,909                          3           166",
    "After the signal    1,633    9,525    11,158                          3           270",
  ]
}

test "a stop just past a signal doesn't cost the bus its green" {
  lines = "{short_street}\nsignal at 100 m cycle 60 s green 30 s\nstop at 104 m dwell 25 s"
  output = output_for(lines, [])
  expect rows_of("AVERAGE TRIP", output) == ["No bus lane  0:45    -  -"]
  expect rows_of("TOTAL TIME", output)
    == ["No bus lane      45        0        45                          0             0"]
  expect output.contains("\n  Time  Waiting                              S  b\n")
}

// The bus is on time at the first, and stands there until the signal is red.
test "stops a meter apart can be on each side of a signal" {
  lines = """
    {short_street}
    stop at 101 m dwell 10 s on 60
    signal at 100 m cycle 60 s green 30 s
    stop at 100 m dwell 25 s on 30
    """

  output = output_for(lines, [])
  expect rows_of("AVERAGE TRIP", output) == ["No bus lane  1:20    -  -"]
  expect rows_of("TOTAL TIME", output)
    == ["No bus lane     161        0       161                          0            25"]
}

// Returns the name above each picture.
fn drawn(output: Str) -> List<Text> {
  lines = output.lines()
  var names = List<Text>()
  for i, line in lines {
    if line.starts_with("  Time  Waiting") { names.push(lines[i - 1]) }
  }

  names
}

test "the best proposal is drawn, unless others are asked for" with scenarios {
  with_tool(() => {
    wider = "section 0 m to 150 m lanes 3\nproposal Half: 0 m to 150 m"
    write_file("in", "{narrow}\nproposal Late: 290 m to 300 m\n{wider}")
    expect drawn(run_command("in").stdout) == ["No bus lane", "Half"]
    expect drawn(run_command("in --draw Late --draw All").stdout) == ["No bus lane", "Late", "All"]
    expect run_command("in --draw Hal") == failure(2, "--draw: there's no proposal named 'Hal'")
  })
}

test "a street in feet, with no cars and no proposals" with scenarios {
  with_tool(() => {
    text = narrow.replace("length 300 m", "length 1 mi").replace("36 km/h", "30 mph")
    write_file("in", text.replace("3600", "0").replace("proposal", "#"))
    output = run_command("in").stdout
    expect output.starts_with("Narrow Way: 5,280 ft, ")
    expect output.contains("No bus lane  2:00    -  -\n") and not output.contains("RANKING")
  })
}

fn failure(exit_code: u8, message: Str) -> CommandResult {
  CommandResult { exit_code, stderr: "buslane: {message}\n" }
}

test "a mistake gives a message and no numbers" with scenarios {
  with_tool(() => {
    write_file("in", narrow.replace("lanes 2", "lanes 1"))
    expect run_command("in") == failure(1, "line 8: this leaves no lane for cars at 0 m")
    write_file("in", "")
    expect run_command("in") == failure(1, "there's no 'street' line")
    expect run_command("x") == failure(2, "\"x\": no such file or folder")
    expect run_command("").exit_code == 2
  })
}

fn nearest_cell(meters: Int, km_per_hour: Int) -> Int {
  (36 * meters + 5 * km_per_hour) / (10 * km_per_hour)
}

test "an odd but valid street gets a full report, if it has a cell for its stop" (_seed: u8) {
  (speed, capacity) = sim.one_of([(5, 375), (24, 1800), (50, 900), (130, 9750)])
  length = sim.one_of([40, 41, 100])
  places = [0, 1, length / 2, length - 1, length]
  (signal, stop) = (sim.one_of(places), sim.one_of(places))
  (start, end) = sim.one_of([("0:00", "0:01"), ("23:59", "24:00")])
  text = """
    street Odd
    length {length} m
    speed {speed} km/h
    capacity {capacity}
    lanes {sim.one_of([2, 12])}
    signal at {signal} m cycle 3 s green {1 + Sim.below(3)} s offset {Sim.below(3)} s
    stop at {stop} m dwell {sim.one_of([0, 1, 9])} s on 1000
    cars {sim.one_of([0, 1, 2000])} per hour from {start} to {end}
    buses every {sim.one_of([2, 60, 86_400])} s from {start} to {end} riders 0
    proposal P: {Sim.below(2)} m to {length} m
    """

  (corner, exit) = (nearest_cell(signal, speed), nearest_cell(length, speed))
  if (stop < signal and corner == 0) or (stop > signal and corner == exit) {
    expect output_for(text, []) fails Mistake { line: some(7), .. }
  } else {
    expect drawn(output_for(text, [])) == ["No bus lane", "P"]
  }
}

const two_signals = """
  street Mill Road
  length 1000 m
  speed 36 km/h
  lanes 3
  capacity 1800
  occupancy 1.2
  signal at 300 m cycle 60 s green 45 s offset 0 s
  signal at 900 m cycle 60 s green 24 s offset 10 s
  stop at 500 m dwell 15 s on 7 off 3
  cars 2450 per hour from 8:00 to 8:20
  cars 1205 per hour from 8:20 to 8:25
  buses every 3 min from 8:01 to 8:25 riders 45
  proposal Short: 600 m to 780 m
  """

const three_days = """
  {two_signals}
  proposal Long: 400 m to 780 m
  proposal To the corner: 600 m to 900 m
  day Light: cars 70% riders 85%
  day Usual: times 3
  day Wet: capacity 1650 shift 2 min riders 125% cars 110%
  """

test "one day alone gets the usual report" with scenarios {
  expected = """
    Mill Road: 1,000 m, 2 signals, 1 stop
    Every layout faces the same 1,009 cars and 8 buses, from 8:00 to 8:27.
    This report is for one kind of day: Wet.

    RANKING, in people's minutes
    Rank  Proposal       Riders save  Drivers lose  Net saving
       1  Long                   622             0         622
       2  Short                  394             0         394
       3  To the corner       -3,450         9,196     -12,646

    TOTAL TIME, in people's minutes
    Layout         Riders  Drivers  Everyone  Of that, waiting to enter  and at stops
    No bus lane     3,318    7,095    10,413                          4           122
    Long            2,696    7,095     9,791                        651           180
    Short           2,924    7,095    10,019                        189           171
    To the corner   6,768   16,291    23,059                      5,537           685

    AVERAGE TRIP, in minutes and seconds
    Layout           Bus    Car  Bus lane
    No bus lane     6:44   5:52  -
    Long            5:25   5:52  400 to 780 m
    Short           5:53   5:52  600 to 780 m
    To the corner  13:17  13:27  600 to 900 m

    """

  with_tool(() => {
    write_file("in", three_days)
    ran = run_command("in --day Wet")
    expect (ran.exit_code, ran.stderr[..]) == (0, "")
    expect tables_in(ran.stdout) == expected
    expect drawn(ran.stdout) == ["No bus lane", "Long"]
    expect drawn(run_command("in --day Wet --draw Short").stdout) == ["No bus lane", "Short"]
  })
}

test "a day is like a copy of the file that was edited by hand" {
  edited = two_signals
    .replace("1800", "1650")
    .replace("2450", "2695")
    .replace("1205", "1326")
    .replace("8:01 to 8:25 riders 45", "8:03 to 8:27 riders 90")
    .replace("on 7 off 3", "on 14 off 6")
  day = "day A: times 7 capacity 1650 cars 110% shift 2 min riders 200%"
  expect output_for("{two_signals}\n{day}", [], "A")
    == output_for(edited, []).replace("8:27.\n", "8:27.\nThis report is for one kind of day: A.\n")
}

test "a shift costs nobody anything, even past midnight" {
  street =
    "{short_street}\nstop at 50 m dwell 30 s on 120".replace("8:00 to 8:01", "23:50 to 24:00")
  (shift, end) = each(("59 s", "24:00"), ("570 s", "24:09"), ("60 min", "25:00"))
  later = output_for("{street}\nday Late: shift {shift}", [], "Late")
  expect later.contains("0 cars and 2 buses, from 23:50 to {end}.\n")
  expect rows_of("TOTAL TIME", later) == rows_of("TOTAL TIME", output_for(street, []))
}

test "one day isn't run if it's missing, or if another has a mistake" with scenarios {
  with_tool(() => {
    write_file("in", "{two_signals}\nday Usual:")
    expect run_command("in --day Sunday") == failure(2, "--day: there's no day named 'Sunday'")
    expect run_command("narrow --day Usual") == failure(2, "--day: there's no day named 'Usual'")
    write_file("in", "{two_signals.replace("2450", "20000")}\nday Usual:\nday Match: cars 251%")
    expect run_command("in --day Usual")
      == failure(1, "line 15: this makes more than 50,000 cars an hour")
  })
}

test "a day that never clears is named, if it's run" with scenarios {
  with_tool(() => {
    write_file("in", "{two_signals}\nday Usual: times 365\nday Flood: capacity 1")
    jammed = failure(1, "day 'Flood': 'No bus lane' is still jammed after 7 days")
    expect run_command("in") == jammed
    expect run_command("in --day Flood") == jammed
    expect run_command("in --day Usual").exit_code == 0
  })
}

fn tables_in(output: Str) -> Text { output.cut_text("\nQUEUES OVER TIME").0 }

fn pictures_in(output: Str) -> Text {
  output.cut_text("\nQUEUES OVER TIME").1 else panic("the report has no pictures")
}

test "the report with days" {
  expected = """
    Mill Road: 1,000 m, 2 signals, 1 stop
    Every layout faces the same 5 days. The ranking and totals are for the average day.

    DAYS
    Day    Times   Cars  Buses  Best layout
    Light      1    642      8  No bus lane
    Usual      3    917      8  Long
    Wet        1  1,009      8  Long

    RANKING, in people's minutes
    Rank  Proposal       Riders save  Drivers lose  Net saving  Worst day  Saves on
       1  Long                   305             0         305          0    4 of 5
       2  Short                  176             0         176          0    4 of 5
       3  To the corner       -1,878         6,332      -8,210    -12,646    0 of 5

    NET SAVING BY DAY, in people's minutes
    Proposal        Light   Usual      Wet
    Long                0     301      622
    Short               0     162      394
    To the corner  -1,679  -8,909  -12,646

    TOTAL TIME, in people's minutes
    Layout         Riders  Drivers  Everyone  Of that, waiting to enter  and at stops
    No bus lane     1,637    3,913     5,550                          1            24
    Long            1,332    3,913     5,245                        130            40
    Short           1,461    3,913     5,374                         38            38
    To the corner   3,515   10,245    13,760                      1,862           302

    AVERAGE TRIP, in minutes and seconds
    Layout          Bus   Car  Bus lane
    No bus lane    3:57  3:42  -
    Long           3:13  3:42  400 to 780 m
    Short          3:32  3:42  600 to 780 m
    To the corner  8:07  9:42  600 to 900 m

    """

  output = output_for(three_days, [])
  expect tables_in(output) == expected
  expect drawn(output) == ["No bus lane (Usual)", "Long (Usual)"]
  expect pictures_in(output).replace(" (Usual)", "")
    == pictures_in(output_for(three_days, [], "Usual"))
}

test "days without cars or riders, where the first of the most common is drawn" {
  lines = """
    {two_signals}
    proposal Long: 400 m to 780 m
    day Car free: cars 0% times 2
    day Quiet: times 2 cars 50% shift 25 s
    day Empty buses: riders 0%
    """

  expected = """
    Mill Road: 1,000 m, 2 signals, 1 stop
    Every layout faces the same 5 days. The ranking and totals are for the average day.

    DAYS
    Day          Times  Cars  Buses  Best layout
    Car free         2     0      8  No bus lane
    Quiet            2   459      8  No bus lane
    Empty buses      1   917      8  No bus lane

    RANKING, in people's minutes
    Rank  Proposal  Riders save  Drivers lose  Net saving  Worst day  Saves on
       1  Short               0             0           0          0    0 of 5
       2  Long               -2             0          -2         -6    0 of 5
    No proposal saves time overall.

    NET SAVING BY DAY, in people's minutes
    Proposal  Car free  Quiet  Empty buses
    Short            0      0            0
    Long             0     -6            0

    TOTAL TIME, in people's minutes
    Layout       Riders  Drivers  Everyone  Of that, waiting to enter  and at stops
    No bus lane     669    1,150     1,819                          0             3
    Short           669    1,150     1,819                          0             3
    Long            671    1,150     1,821                          0             3

    AVERAGE TRIP, in minutes and seconds
    Layout        Bus   Car  Bus lane
    No bus lane  2:28  2:37  -
    Short        2:23  2:37  600 to 780 m
    Long         2:19  2:37  400 to 780 m

    """

  output = output_for(lines, ["Long"])
  expect tables_in(output) == expected
  expect drawn(output) == ["No bus lane (Car free)", "Long (Car free)"]
  expect output_for(lines, ["Quiet"]) fails NoSuchProposal { name: "Quiet" }
}

test "days with no proposals, and buses after midnight" {
  lines = """
    street Night Street
    length 300 m
    speed 36 km/h
    lanes 2
    capacity 1800
    occupancy 1.2
    signal at 200 m cycle 60 s green 20 s offset 0 s
    stop at 100 m dwell 10 s on 5 off 0
    cars 605 per hour from 23:50 to 24:00
    buses every 240 s from 23:50 to 24:00 riders 21
    day On the dot:
    day Last buses later: shift 570 s cars 150%
    """

  expected = """
    Night Street: 300 m, 1 signal, 1 stop
    Every layout faces the same 2 days. The ranking and totals are for the average day.

    DAYS
    Day               Times  Cars  Buses  Best layout
    On the dot            1   101      3  No bus lane
    Last buses later      1   151      3  No bus lane

    TOTAL TIME, in people's minutes
    Layout       Riders  Drivers  Everyone  Of that, waiting to enter  and at stops
    No bus lane      71      119       190                          0             0

    AVERAGE TRIP, in minutes and seconds
    Layout        Bus   Car  Bus lane
    No bus lane  0:57  0:47  -

    """

  output = output_for(lines, [])
  expect tables_in(output) == expected
  expect drawn(output) == ["No bus lane (On the dot)"]
}

test "the best proposal on average is drawn, though another is first on the day that's shown" {
  lines = three_days.replace("day Light:", "day Light: times 4")
  expect drawn(output_for(lines, [], "Light")) == ["No bus lane", "Short"]
  expect drawn(output_for(lines, [])) == ["No bus lane (Light)", "Long (Light)"]
}

test "a mistake in one day gives no numbers for any" with scenarios {
  with_tool(() => {
    write_file("in", "{two_signals}\nday Usual: times 4\nday Wet: cars 110% capacity 1650 cars 90%")
    expect run_command("in") == failure(1, "line 15: this gives 'cars' twice")
  })
}

const two_peaks = """
  street Mill Road
  length 1000 m
  speed 36 km/h
  lanes 3
  capacity 1800
  occupancy 1.2
  signal at 300 m cycle 60 s green 45 s offset 0 s
  signal at 900 m cycle 70 s green 28 s offset 10 s
  stop at 500 m dwell 15 s on 7 off 3
  cars 2450 per hour from 8:00 to 8:20
  cars 1205 per hour from 8:20 to 8:25
  cars 1500 per hour from 16:40 to 17:00
  cars 2600 per hour from 17:00 to 17:15
  buses every 3 min from 8:01 to 8:25 riders 45
  buses every 30 min from 11:00 to 15:00 riders 20
  buses every 4 min from 16:42 to 17:15 riders 60
  proposal Short: 600 m to 780 m
  proposal Long: 400 m to 780 m
  proposal To the corner: 600 m to 900 m
  """

const peaks_on_days = "{two_peaks}\nday Usual: times 3\nday Late: cars 105% shift 3 min"

fn report_on(text: Str, options: Str) -> Text {
  var output = ""
  with_tool(() => {
    write_file("in", text)
    ran = run_command("in {options}")
    expect (ran.exit_code, ran.stderr[..]) == (0, "")
    output = ran.stdout
  })

  output
}

// Returns the times of the first picture's first and last rows.
fn time_drawn(output: Str) -> Text {
  rows = output.cut_text("└").0.lines().filter(line => line.contains("│"))
  "{rows[0][..6].trim()} to {rows[rows.size - 1][..6].trim()}"
}

test "--to alone leaves out the rest of the day" with scenarios {
  expected = """
    Mill Road: 1,000 m, 2 signals, 1 stop
    Every layout faces the same 917 cars and 8 buses, from 8:00 to 8:25.
    This report is for 0:00 to 10:00 only.

    RANKING, in people's minutes
    Rank  Proposal       Riders save  Drivers lose  Net saving
       1  Long                   251            37         214
       2  Short                  138            37         101
       3  To the corner       -2,030         6,934      -8,964

    TOTAL TIME, in people's minutes
    Layout         Riders  Drivers  Everyone  Of that, waiting to enter  and at stops
    No bus lane     1,334    3,582     4,916                          0             0
    Long            1,083    3,619     4,702                          0             7
    Short           1,196    3,619     4,815                          0             4
    To the corner   3,364   10,516    13,880                      1,215           268

    AVERAGE TRIP, in minutes and seconds
    Layout          Bus   Car  Bus lane
    No bus lane    3:28  3:15  -
    Long           2:49  3:17  400 to 780 m
    Short          3:07  3:17  600 to 780 m
    To the corner  8:21  9:33  600 to 900 m

    """

  output = report_on(two_peaks, "--to 10:00")
  expect tables_in(output) == expected
  expect drawn(output) == ["No bus lane", "Long"]
  expect time_drawn(output) == "8:00 to 8:26"
}

test "--from alone starts with an empty street, partway through a period" with scenarios {
  expected = """
    Mill Road: 1,000 m, 2 signals, 1 stop
    Every layout faces the same 875 cars and 6 buses, from 16:51 to 17:15.
    This report is for 16:51 to 24:00 only.

    RANKING, in people's minutes
    Rank  Proposal       Riders save  Drivers lose  Net saving
       1  Long                   224             3         221
       2  Short                  141             3         138
       3  To the corner         -942         3,870      -4,812

    TOTAL TIME, in people's minutes
    Layout         Riders  Drivers  Everyone  Of that, waiting to enter  and at stops
    No bus lane     1,281    3,295     4,576                          0             3
    Long            1,057    3,298     4,355                          0            11
    Short           1,140    3,298     4,438                          0             7
    To the corner   2,223    7,165     9,388                        282           106

    AVERAGE TRIP, in minutes and seconds
    Layout          Bus   Car  Bus lane
    No bus lane    3:23  3:08  -
    Long           2:48  3:08  400 to 780 m
    Short          3:01  3:08  600 to 780 m
    To the corner  5:43  6:49  600 to 900 m

    """

  output = report_on(two_peaks, "--from 16:51")
  expect tables_in(output) == expected
  expect drawn(output) == ["No bus lane", "Long"]
  expect time_drawn(output) == "16:51 to 17:19"
}

test "in hours with no cars, the buses run alone" with scenarios {
  expected = """
    Mill Road: 1,000 m, 2 signals, 1 stop
    Every layout faces the same 0 cars and 3 buses, from 11:30 to 13:00.
    This report is for 11:30 to 13:00 only.

    RANKING, in people's minutes
    Rank  Proposal       Riders save  Drivers lose  Net saving
       1  Short                    0             0           0
       2  Long                     0             0           0
       3  To the corner            0             0           0
    No proposal saves time overall.

    TOTAL TIME, in people's minutes
    Layout         Riders  Drivers  Everyone  Of that, waiting to enter  and at stops
    No bus lane       148        0       148                          0             0
    Short             148        0       148                          0             0
    Long              148        0       148                          0             0
    To the corner     148        0       148                          0             0

    AVERAGE TRIP, in minutes and seconds
    Layout          Bus  Car  Bus lane
    No bus lane    2:12    -  -
    Short          2:12    -  600 to 780 m
    Long           2:12    -  400 to 780 m
    To the corner  2:12    -  600 to 900 m

    """

  output = report_on(two_peaks, "--from 11:30 --to 13:00")
  expect tables_in(output) == expected
  expect drawn(output) == ["No bus lane", "Short"]
  expect time_drawn(output) == "11:30 to 12:55"
}

test "part of the average day" with scenarios {
  expected = """
    Mill Road: 1,000 m, 2 signals, 1 stop
    Every layout faces the same 4 days. The ranking and totals are for the average day.
    This report is for 8:05 to 11:00 only.

    DAYS
    Day    Times  Cars  Buses  Best layout
    Usual      3   713      6  Long
    Late       1   749      6  Long

    RANKING, in people's minutes
    Rank  Proposal       Riders save  Drivers lose  Net saving  Worst day  Saves on
       1  Long                   178            96          82         76    4 of 4
       2  Short                  125            96          29        -54    3 of 4
       3  To the corner       -1,209         4,220      -5,429     -6,204    0 of 4

    NET SAVING BY DAY, in people's minutes
    Proposal        Usual    Late
    Long               76      98
    Short              57     -54
    To the corner  -5,169  -6,204

    TOTAL TIME, in people's minutes
    Layout         Riders  Drivers  Everyone  Of that, waiting to enter  and at stops
    No bus lane     1,002    2,727     3,729                          0             0
    Long              824    2,823     3,647                          0             5
    Short             877    2,823     3,700                          0             4
    To the corner   2,211    6,947     9,158                         99           159

    AVERAGE TRIP, in minutes and seconds
    Layout          Bus   Car  Bus lane
    No bus lane    3:29  3:09  -
    Long           2:52  3:16  400 to 780 m
    Short          3:03  3:16  600 to 780 m
    To the corner  7:21  8:01  600 to 900 m

    """

  output = report_on(peaks_on_days, "--from 8:05 --to 11:00")
  expect tables_in(output) == expected
  expect drawn(output) == ["No bus lane (Usual)", "Long (Usual)"]
  expect time_drawn(output) == "8:05 to 8:26"
}

test "part of one day, with a proposal to draw" with scenarios {
  expected = """
    Mill Road: 1,000 m, 2 signals, 1 stop
    Every layout faces the same 919 cars and 6 buses, from 16:51 to 17:18.
    This report is for 16:51 to 18:00 only.
    This report is for one kind of day: Late.

    RANKING, in people's minutes
    Rank  Proposal       Riders save  Drivers lose  Net saving
       1  Long                   280             3         277
       2  Short                  194             3         191
       3  To the corner       -1,440         4,620      -6,060

    TOTAL TIME, in people's minutes
    Layout         Riders  Drivers  Everyone  Of that, waiting to enter  and at stops
    No bus lane     1,460    3,831     5,291                          0             4
    Long            1,180    3,834     5,014                          0            19
    Short           1,266    3,834     5,100                          0            16
    To the corner   2,900    8,451    11,351                        782           179

    AVERAGE TRIP, in minutes and seconds
    Layout          Bus   Car  Bus lane
    No bus lane    3:51  3:28  -
    Long           3:06  3:29  400 to 780 m
    Short          3:20  3:29  600 to 780 m
    To the corner  7:24  7:40  600 to 900 m

    """

  output = report_on(peaks_on_days, "--from 16:51 --to 18:00 --day Late --draw Short")
  expect tables_in(output) == expected
  expect drawn(output) == ["No bus lane", "Short"]
  expect time_drawn(output) == "16:51 to 17:21"
}

test "hours that are wrong, or that have no bus, give no report" with scenarios {
  with_tool(() => {
    write_file("in", two_peaks)
    expect run_command("in --from 11:05 --to 11:30")
      == failure(2, "no bus is due from 11:05 to 11:30")
    for hours in ["--from 17:00 --to 8:00", "--from 8:00 --to 8:00", "--from 24:00", "--to 0:00"] {
      expect run_command("in {hours}")
        == failure(2, "--to has to be after --from, on a 24-hour clock")
    }

    for option in ["--from", "--to"] {
      for bad in ["8", "8:5", "8:60", "24:01", "8:00am", "-1:00", ""] {
        expect run_command("in {option}={bad}")
          == failure(2, "{option}: expected a time of day from 0:00 to 24:00, but found '{bad}'")
      }
    }
  })
}

test "a mistake outside the hours is still refused, even if they have no bus" with scenarios {
  (line, message) = each(
    (
      "cars 900 per hour from 17:10 to 17:30",
      "line 20: this overlaps the period of another 'cars' line",
    ),
    ("buses every 5 min from 20:00 to 21:00 riders 2", "line 9: 3 get off a bus that has 2 aboard"),
    (
      "day Match: cars 300%\ncars 20000 per hour from 20:00 to 21:00",
      "line 20: this makes more than 50,000 cars an hour",
    ),
  )

  with_tool(() => {
    write_file("in", "{two_peaks}\n{line}")
    expect run_command("in --to 10:00") == failure(1, message)
    expect run_command("in --to 1:00") == failure(1, message)
  })
}

// The signal's cycle doesn't divide a minute, so it matters that it keeps its timing.
const one_corner = """
  street Corner
  length 300 m
  speed 36 km/h
  lanes 3
  signal at 280 m cycle 70 s green 28 s offset 10 s
  stop at 100 m dwell 5 s on 7 off 3
  proposal Through: 0 m to 300 m
  proposal Setback: 80 m to 200 m
  """

fn period_text(start: Size, end: Size) -> Text { "from {hours_text(minutes(start, end))}" }

// `inside` has only what's due in the hours, like a copy that was edited by hand. `whole` has the
// same lines, which go on past each end that they can, and others. Times are in minutes.
test "cars and buses outside the hours change nothing in the report" (_seed: u8) {
  from = sim.one_of([60, 1370, 60 + Sim.below(1300)])
  to = from + 2 + Sim.below(8)
  (early, late) = (from - Sim.below(30), to + Sim.below(30))
  days = sim.one_of(["", "day A: times 2 shift {Sim.below(600)} s cars 110%\nday B:"])
  var inside = "{one_corner}\n{days}\n"
  var whole = "{inside}cars 45000 per hour {period_text(0, early)}\n"
  whole.add("cars 3000 per hour {period_text(late, 1440)}\n")
  whole.add("buses every 1 min {period_text(0, from)} riders 9\n")
  whole.add("buses every {to - from + 1} min {period_text(from - 1, 1440)} riders 9\n")

  has_cars = Sim.below(4) > 0
  if has_cars {
    (cars, change) = (Sim.below(4000), from + 1 + Sim.below(to - from - 1))
    inside.add("cars {cars} per hour {period_text(from, change)}\n")
    whole.add("cars {cars} per hour {period_text(early, change)}\n")
    if Sim.below(2) == 0 {
      inside.add("cars 900 per hour {period_text(change, to)}\n")
      whole.add("cars 900 per hour {period_text(change, late)}\n")
    }
  } else {
    inside.add("cars 0 per hour from 0:00 to 0:01\n")  // A file has to have such a line.
  }

  for route in 1..=1 + Sim.below(2) {
    headway = 1 + Sim.below(5)
    first = from + Sim.below(min(headway, to - from))
    earliest = first - headway * Sim.below(4)
    inside.add("buses every {headway} min {period_text(first, to)} riders {30 * route}\n")
    whole.add("buses every {headway} min {period_text(earliest, late)} riders {30 * route}\n")
  }

  day: Text? = if not days.is_empty() and Sim.below(2) == 0 { "A" } else { none }
  hours = minutes(from, to)
  output = output_for(whole, [], day, hours)
  expect output == output_for(inside, [], day, hours)
  if has_cars {
    expect output.replace("This report is for {hours_text(hours)} only.\n", "")
      == output_for(inside, [], day)
  }
}

test "the whole day gets the usual report, and its hours are named" with scenarios {
  only = "This report is for 0:00 to 24:00 only.\n"
  expect report_on(two_peaks, each("--from 00:00", "--to 24:00"))
    == output_for(two_peaks, []).replace("to 17:15.\n", "to 17:15.\n{only}")
}

// The 8:00 is left out, though it's shifted into the hours, and the 8:10 is shifted out of them.
test "buses are chosen before a day's shift moves them" {
  lines = "{short_street.replace("8:01 riders", "8:30 riders")}\nday Late: shift 4 min"
  expect output_for(lines, [], "Late", minutes(482, 492))
    .contains("0 cars and 2 buses, from 8:09 to 8:16.\n")
  expect output_for(lines, [], each(none, "Late"), minutes(481, 485)) fails NoBusDue { .. }
}

// The bus is due at 8:01:30. It gets to the signal 10 s later, and waits 20 s for green.
test "the first bus that's left may be due partway through a minute" {
  lines = """
    {short_street.replace("5 min from 8:00 to 8:01", "90 s from 8:00 to 8:03")}
    signal at 100 m cycle 60 s green 30 s
    """

  output = output_for(lines, [], none, minutes(481, 490))
  expect output.contains("0 cars and 1 bus, from 8:01 to 8:03.\n")
  expect rows_of("AVERAGE TRIP", output) == ["No bus lane  0:40    -  -"]
  expect time_drawn(output) == "8:01 to 8:02"
}

test "a jam outside the hours isn't run" {
  lines = "{short_street}\ncapacity 1\ncars 50000 per hour from 9:00 to 10:00"
  expect output_for(lines, []) fails NeverClears { .. }
  expect output_for(lines, [], none, minutes(0, 540))
    .contains("0 cars and 1 bus, from 8:00 to 8:01.")
}

test "frequent buses keep up with the cars, and a lane takes them past the queue" {
  lines = """
    street Station Road
    length 2000 m
    speed 50 km/h
    lanes 4
    signal at 2000 m cycle 90 s green 10 s
    cars 900 per hour from 7:00 to 9:00
    buses every 30 s from 7:00 to 9:00 riders 40
    proposal Past the queue: 0 m to 1900 m
    """

  output = output_for(lines, [])
  expect rows_of("RANKING", output)
    == ["   1  Past the queue       38,531             0      38,531"]
  expect rows_of("AVERAGE TRIP", output)
    == ["No bus lane     10:27  10:28  -", "Past the queue   6:27  10:28  0 to 1,903 m"]
}

const high_street = """
  street High Street
  length 1500 m
  speed 36 km/h
  lanes 3
  capacity 1800
  occupancy 1.2
  signal at 700 m cycle 90 s green 50 s offset 20 s
  signal at 1400 m cycle 90 s green 20 s offset 0 s
  stop at 300 m dwell 0 s on 1 off 0
  stop at 700 m dwell 15 s on 5 off 3
  stop at 1100 m dwell 20 s on 5 off 3
  cars 1350 per hour from 7:00 to 8:00
  buses every 60 s from 7:00 to 8:00 riders 40
  buses every 120 s from 7:00 to 8:00 riders 30
  buses every 180 s from 7:00 to 8:00 riders 20
  proposal Long: 0 m to 1300 m
  proposal Short: 800 m to 1300 m
  """

test "bunched buses take turns at a stop with no dwell, one at a signal and one in a queue" {
  expect rows_of("TOTAL TIME", output_for(high_street, [])) == [
    "No bus lane  34,791   11,069    45,860                         25           942",
    "Long         20,707   11,069    31,776                         25           444",
    "Short        22,396   11,069    33,465                         25           589",
  ]
}

const mill_lane = """
  street Mill Lane
  length 600 m
  speed 36 km/h
  lanes 3
  capacity 1800
  occupancy 1.2
  signal at 500 m cycle 90 s green 40 s offset 80 s
  stop at 300 m dwell 30 s on 0 off 0
  cars 1200 per hour from 7:00 to 9:00
  buses every 360 s from 7:00 to 9:00 riders 60
  buses every 360 s from 7:00 to 9:00 riders 15
  proposal To the signal: 0 m to 500 m
  """

test "of two buses that are due together, the fuller goes first, whichever is listed first" {
  var lines = mill_lane.lines()
  if each(false, true) { lines.swap(9, 10) }
  expect rows_of("RANKING", output_for(lines.join("\n"), []))
    == ["   1  To the signal          215           142          73"]
}

// The file has two or more of each kind of line that may be repeated.
test "reordering a file's lines changes no layout's minutes" (_seed: u8) {
  var text = """
    {one_corner}
    section 0 m to 50 m lanes {sim.one_of([2, 4])}
    section 50 m to 90 m lanes 2
    signal at {96 + Sim.below(8)} m cycle 40 s green 25 s
    stop at 280 m dwell {Sim.below(30)} s on 9
    cars {Sim.below(3000)} per hour from 7:00 to 7:02
    cars {Sim.below(3000)} per hour from 7:02 to 7:04
    day A: times 2 shift {Sim.below(70)} s
    day B: cars 120%
    """
  for _ in 0..2 + Sim.below(3) {
    period = period_text(420 + Sim.below(2), 424)
    text.add("\nbuses every {1 + Sim.below(2)} min {period} riders {100 * (1 + Sim.below(4))}")
  }

  shuffled = shuffle_lines(text)
  hours: Period? = if Sim.below(2) == 0 { none } else { minutes(421, 423) }
  expect rows_of("TOTAL TIME", output_for(shuffled, [], none, hours)).sorted()
    == rows_of("TOTAL TIME", output_for(text, [], none, hours)).sorted()
}

test "a misplaced colon gives no report" {
  line = each(
    "day Friday cars 80%:",
    "proposal A: 0 to 100 m: 300 m to 450 m",
    "proposal Both 0 m to 100 m: 300 m to 450 m",
  )

  expect output_for("{mill_lane}\n{line}", []) fails Mistake { line: some(13), .. }
}

test "a point between thousands doesn't put a signal at the entrance" {
  expect output_for(high_street.replace("1400 m", "1.400 m"), []) fails Mistake {
    line: some(8),
    ..,
  }
}

test "a report for one day says which, after its hours" with scenarios {
  lines = """
    {mill_lane.replace("600 m", "0.600 km").replace("300 m", "300.25 m")}
    proposal Plan 2: blocks 3 to 4: 200 m to 400 m
    day Night shift:
    day Friday, cars 80%: cars 80% times 2
    """

  expected = """
    Mill Lane: 600 m, 1 signal, 1 stop
    Every layout faces the same 960 cars and 20 buses, from 8:00 to 9:00.
    This report is for 8:00 to 24:00 only.
    This report is for one kind of day: Friday, cars 80%.

    RANKING, in people's minutes
    Rank  Proposal               Riders save  Drivers lose  Net saving
       1  0 to 500 m                      86            38          48
       2  Plan 2: blocks 3 to 4            0             0           0

    """

  output =
    report_on(lines.replace("To the signal", "0 to 500 m"), "--day 'Friday, cars 80%' --from 8:00")
  expect output.cut_text("\nTOTAL TIME").0 == expected
}

test "a second --from doesn't replace the first" with scenarios {
  with_tool(() => {
    write_file("in", mill_lane)
    ran = run_command("in --from 7:30 --from 8:30")
    expect (ran.exit_code, ran.stdout[..]) == (2, "")
    expect ran.stderr.contains("--from was given twice")
  })
}

test "each option that picks what's run is in the heading, or is refused" with scenarios {
  (from, to) = (each("", "--from 7:05"), each("", "--to=7:08"))
  day = each("", "Usual", "Wet")
  given = [from, to, if day == "" { "" } else { "--day {day}" }].filter(option => option != "")
  var expected = List<Text>()
  if from != "" or to != "" {
    hours = minutes(if from == "" { 0 } else { 425 }, if to == "" { 1440 } else { 428 })
    expected.push("This report is for {hours_text(hours)} only.")
  }

  if day != "" { expected.push("This report is for one kind of day: {day}.") }

  with_tool(() => {
    write_file("in", "{narrow}\nday Usual:\nday Wet: capacity 1700")
    command = "in --draw All --draw All {given.join(" ")}"
    expect run_command(command).stdout.cut_text("\n\n").0.lines()[2..].join("\n")
      == expected.join("\n")
    for option in given {
      ran = run_command("{option} {command}")
      expect (ran.exit_code, ran.stdout[..]) == (2, "")
      expect ran.stderr.contains("{option.cut(' ').0.cut('=').0} was given twice")
    }
  })
}
