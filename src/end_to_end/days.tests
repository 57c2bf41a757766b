// Files with `day` lines, and the option --day.
import server/scenarios { run_command, write_file }
import ../main { NoSuchProposal, failure, output_for, report_on, with_tool }
import ./output { drawn, pictures_in, rows_of, tables_in }
import ./streets { mill_lane, short_street }

const two_signals = """
  street Two Signals
  length 1000 m
  speed 36 km/h
  lanes 3
  capacity 1800
  occupancy 1.2
  signal at 300 m cycle 60 s green 45 s offset 0 s
  signal at 900 m cycle 60 s green 24 s offset 10 s
  stop at 500 m dwell 15 s on 7 off 3
  cars 2450 per hour from 8:00 to 8:20
  cars 1205 per hour from 8:20 to 8:25
  buses every 3 min from 8:01 to 8:25 riders 45
  proposal Short: 600 m to 780 m
  """

const three_days = """
  {two_signals}
  proposal Long: 400 m to 780 m
  proposal To the corner: 600 m to 900 m
  day Light: cars 70% riders 85%
  day Usual: times 3
  day Wet: capacity 1650 shift 2 min riders 125% cars 110%
  """

test "a file with days is ranked on the average day, and shows each day's saving" {
  expected = """
    Two Signals: 1,000 m, 2 signals, 1 stop
    Every layout faces the same 5 days. The ranking and totals are for the average day.

    DAYS
    Day    Times   Cars  Buses  Best layout
    Light      1    642      8  No bus lane
    Usual      3    917      8  Long
    Wet        1  1,009      8  Long

    RANKING, in people's minutes
    Rank  Proposal       Riders save  Drivers lose  Net saving  Worst day  Saves on
       1  Long                   305             0         305          0    4 of 5
       2  Short                  176             0         176          0    4 of 5
       3  To the corner       -1,878         6,332      -8,210    -12,646    0 of 5

    NET SAVING BY DAY, in people's minutes
    Proposal        Light   Usual      Wet
    Long                0     301      622
    Short               0     162      394
    To the corner  -1,679  -8,909  -12,646

    TOTAL TIME, in people's minutes
    Layout         Riders  Drivers  Everyone  Of that, waiting to enter  and at stops
    No bus lane     1,637    3,913     5,550                          1            24
    Long            1,332    3,913     5,245                        130            40
    Short           1,461    3,913     5,374                         38            38
    To the corner   3,515   10,245    13,760                      1,862           302

    AVERAGE TRIP, in minutes and seconds
    Layout          Bus   Car  Bus lane
    No bus lane    3:57  3:42  -
    Long           3:13  3:42  400 to 780 m
    Short          3:32  3:42  600 to 780 m
    To the corner  8:07  9:42  600 to 900 m

    """

  output = output_for(three_days, [])
  expect tables_in(output) == expected
  expect drawn(output) == ["No bus lane (Usual)", "Long (Usual)"]
  expect pictures_in(output).replace(" (Usual)", "")
    == pictures_in(output_for(three_days, [], "Usual"))
}

test "days may have no cars or riders, and the first of the most common is drawn" {
  lines = """
    {two_signals}
    proposal Long: 400 m to 780 m
    day Car free: cars 0% times 2
    day Quiet: times 2 cars 50% shift 25 s
    day Empty buses: riders 0%
    """

  expected = """
    Two Signals: 1,000 m, 2 signals, 1 stop
    Every layout faces the same 5 days. The ranking and totals are for the average day.

    DAYS
    Day          Times  Cars  Buses  Best layout
    Car free         2     0      8  No bus lane
    Quiet            2   459      8  No bus lane
    Empty buses      1   917      8  No bus lane

    RANKING, in people's minutes
    Rank  Proposal  Riders save  Drivers lose  Net saving  Worst day  Saves on
       1  Short               0             0           0          0    0 of 5
       2  Long               -2             0          -2         -6    0 of 5
    No proposal saves time overall.

    NET SAVING BY DAY, in people's minutes
    Proposal  Car free  Quiet  Empty buses
    Short            0      0            0
    Long             0     -6            0

    TOTAL TIME, in people's minutes
    Layout       Riders  Drivers  Everyone  Of that, waiting to enter  and at stops
    No bus lane     669    1,150     1,819                          0             3
    Short           669    1,150     1,819                          0             3
    Long            671    1,150     1,821                          0             3

    AVERAGE TRIP, in minutes and seconds
    Layout        Bus   Car  Bus lane
    No bus lane  2:28  2:37  -
    Short        2:23  2:37  600 to 780 m
    Long         2:19  2:37  400 to 780 m

    """

  output = output_for(lines, ["Long"])
  expect tables_in(output) == expected
  expect drawn(output) == ["No bus lane (Car free)", "Long (Car free)"]
  expect output_for(lines, ["Quiet"]) fails NoSuchProposal { name: "Quiet" }
}

test "a file with days may have no proposals, and buses after midnight" {
  lines = """
    street Night Street
    length 300 m
    speed 36 km/h
    lanes 2
    capacity 1800
    occupancy 1.2
    signal at 200 m cycle 60 s green 20 s offset 0 s
    stop at 100 m dwell 10 s on 5 off 0
    cars 605 per hour from 23:50 to 24:00
    buses every 240 s from 23:50 to 24:00 riders 21
    day On the dot:
    day Last buses later: shift 570 s cars 150%
    """

  expected = """
    Night Street: 300 m, 1 signal, 1 stop
    Every layout faces the same 2 days. The ranking and totals are for the average day.

    DAYS
    Day               Times  Cars  Buses  Best layout
    On the dot            1   101      3  No bus lane
    Last buses later      1   151      3  No bus lane

    TOTAL TIME, in people's minutes
    Layout       Riders  Drivers  Everyone  Of that, waiting to enter  and at stops
    No bus lane      71      119       190                          0             0

    AVERAGE TRIP, in minutes and seconds
    Layout        Bus   Car  Bus lane
    No bus lane  0:57  0:47  -

    """

  output = output_for(lines, [])
  expect tables_in(output) == expected
  expect drawn(output) == ["No bus lane (On the dot)"]
}

test "the best proposal on average is drawn, though another is first on the day that's shown" {
  lines = three_days.replace("day Light:", "day Light: times 4")
  expect drawn(output_for(lines, [], "Light")) == ["No bus lane", "Short"]
  expect drawn(output_for(lines, [])) == ["No bus lane (Light)", "Long (Light)"]
}

test "one day alone gets the usual report" with scenarios {
  expected = """
    Two Signals: 1,000 m, 2 signals, 1 stop
    Every layout faces the same 1,009 cars and 8 buses, from 8:00 to 8:27.
    This report is for one kind of day: Wet.

    RANKING, in people's minutes
    Rank  Proposal       Riders save  Drivers lose  Net saving
       1  Long                   622             0         622
       2  Short                  394             0         394
       3  To the corner       -3,450         9,196     -12,646

    TOTAL TIME, in people's minutes
    Layout         Riders  Drivers  Everyone  Of that, waiting to enter  and at stops
    No bus lane     3,318    7,095    10,413                          4           122
    Long            2,696    7,095     9,791                        651           180
    Short           2,924    7,095    10,019                        189           171
    To the corner   6,768   16,291    23,059                      5,537           685

    AVERAGE TRIP, in minutes and seconds
    Layout           Bus    Car  Bus lane
    No bus lane     6:44   5:52  -
    Long            5:25   5:52  400 to 780 m
    Short           5:53   5:52  600 to 780 m
    To the corner  13:17  13:27  600 to 900 m

    """

  with_tool(() => {
    write_file("in", three_days)
    ran = run_command("in --day Wet")
    expect (ran.exit_code, ran.stderr[..]) == (0, "")
    expect tables_in(ran.stdout) == expected
    expect drawn(ran.stdout) == ["No bus lane", "Long"]
    expect drawn(run_command("in --day Wet --draw Short").stdout) == ["No bus lane", "Short"]
  })
}

test "a report for one day says which, after its hours" with scenarios {
  lines = """
    {mill_lane.replace("600 m", "0.600 km").replace("300 m", "300.25 m")}
    proposal Plan 2: blocks 3 to 4: 200 m to 400 m
    day Night shift:
    day Friday, cars 80%: cars 80% times 2
    """

  expected = """
    Mill Lane: 600 m, 1 signal, 1 stop
    Every layout faces the same 960 cars and 20 buses, from 8:00 to 9:00.
    This report is for 8:00 to 24:00 only.
    This report is for one kind of day: Friday, cars 80%.

    RANKING, in people's minutes
    Rank  Proposal               Riders save  Drivers lose  Net saving
       1  0 to 500 m                      86            38          48
       2  Plan 2: blocks 3 to 4            0             0           0

    """

  output =
    report_on(lines.replace("To the signal", "0 to 500 m"), "--day 'Friday, cars 80%' --from 8:00")
  expect output.cut_text("\nTOTAL TIME").0 == expected
}

test "a day is like a copy of the file that was edited by hand" {
  edited = two_signals
    .replace("1800", "1650")
    .replace("2450", "2695")
    .replace("1205", "1326")
    .replace("8:01 to 8:25 riders 45", "8:03 to 8:27 riders 90")
    .replace("on 7 off 3", "on 14 off 6")
  day = "day A: times 7 capacity 1650 cars 110% shift 2 min riders 200%"
  expect output_for("{two_signals}\n{day}", [], "A")
    == output_for(edited, []).replace("8:27.\n", "8:27.\nThis report is for one kind of day: A.\n")
}

test "a shift costs nobody anything, even past midnight" {
  street =
    "{short_street}\nstop at 50 m dwell 30 s on 120".replace("8:00 to 8:01", "23:50 to 24:00")
  (shift, end) = each(("59 s", "24:00"), ("570 s", "24:09"), ("60 min", "25:00"))
  later = output_for("{street}\nday Late: shift {shift}", [], "Late")
  expect later.contains("0 cars and 2 buses, from 23:50 to {end}.\n")
  expect rows_of("TOTAL TIME", later) == rows_of("TOTAL TIME", output_for(street, []))
}

test "a mistake in one day gives no numbers for any" with scenarios {
  with_tool(() => {
    write_file("in", "{two_signals}\nday Usual: times 4\nday Wet: cars 110% capacity 1650 cars 90%")
    expect run_command("in") == failure(1, "line 15: this gives 'cars' twice")
  })
}

test "one day isn't run if it's missing, or if another has a mistake" with scenarios {
  with_tool(() => {
    write_file("in", "{two_signals}\nday Usual:")
    expect run_command("in --day Sunday") == failure(2, "--day: there's no day named 'Sunday'")
    expect run_command("narrow --day Usual") == failure(2, "--day: there's no day named 'Usual'")
    write_file("in", "{two_signals.replace("2450", "20000")}\nday Usual:\nday Match: cars 251%")
    expect run_command("in --day Usual")
      == failure(1, "line 15: this makes more than 50,000 cars an hour")
  })
}

test "a day that never clears is named, if it's run" with scenarios {
  with_tool(() => {
    write_file("in", "{two_signals}\nday Usual: times 365\nday Flood: capacity 1")
    jammed = failure(1, "day 'Flood': 'No bus lane' is still jammed after 7 days")
    expect run_command("in") == jammed
    expect run_command("in --day Flood") == jammed
    expect run_command("in --day Usual").exit_code == 0
  })
}

test "a day with more buses than a stop can serve in a week is named" with scenarios {
  lines = """
    street Mill Lane
    length 1500 m
    speed 36 km/h
    lanes 3
    capacity 1800
    occupancy 1.2
    signal at 1400 m cycle 90 s green 36 s offset 0 s
    stop at 700 m dwell 3600 s on 4 off 2
    cars 2400 per hour from 7:00 to 7:15
    buses every 300 s from 0:00 to 24:00 riders 50
    proposal East: 1000 m to 1250 m
    day Usual:
    day Wet: cars 110%
    """

  with_tool(() => {
    write_file("in", lines)
    expect run_command("in --day Wet")
      == failure(1, "day 'Wet': 'No bus lane' is still jammed after 7 days")
  })
}
