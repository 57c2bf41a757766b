// The options --from and --to.
import sim
import server/scenarios { run_command, write_file }
import ../helpers { minutes }
import ../jam { NeverClears }
import ../main { failure, output_for, report_on, with_tool }
import ../report { hours_text }
import ../study { NoBusDue }
import ./output { drawn, rows_of, tables_in, time_drawn }
import ./streets { one_corner, period_text, short_street }

const two_peaks = """
  street Two Peaks
  length 1000 m
  speed 36 km/h
  lanes 3
  capacity 1800
  occupancy 1.2
  signal at 300 m cycle 60 s green 45 s offset 0 s
  signal at 900 m cycle 70 s green 28 s offset 10 s
  stop at 500 m dwell 15 s on 7 off 3
  cars 2450 per hour from 8:00 to 8:20
  cars 1205 per hour from 8:20 to 8:25
  cars 1500 per hour from 16:40 to 17:00
  cars 2600 per hour from 17:00 to 17:15
  buses every 3 min from 8:01 to 8:25 riders 45
  buses every 30 min from 11:00 to 15:00 riders 20
  buses every 4 min from 16:42 to 17:15 riders 60
  proposal Short: 600 m to 780 m
  proposal Long: 400 m to 780 m
  proposal To the corner: 600 m to 900 m
  """

const peaks_on_days = "{two_peaks}\nday Usual: times 3\nday Late: cars 105% shift 3 min"

test "--to alone leaves out the rest of the day" with scenarios {
  expected = """
    Two Peaks: 1,000 m, 2 signals, 1 stop
    Every layout faces the same 917 cars and 8 buses, from 8:00 to 8:25.
    This report is for 0:00 to 10:00 only.

    RANKING, in people's minutes
    Rank  Proposal       Riders save  Drivers lose  Net saving
       1  Long                   251            37         214
       2  Short                  138            37         101
       3  To the corner       -2,030         6,934      -8,964

    TOTAL TIME, in people's minutes
    Layout         Riders  Drivers  Everyone  Of that, waiting to enter  and at stops
    No bus lane     1,334    3,582     4,916                          0             0
    Long            1,083    3,619     4,702                          0             7
    Short           1,196    3,619     4,815                          0             4
    To the corner   3,364   10,516    13,880                      1,215           268

    AVERAGE TRIP, in minutes and seconds
    Layout          Bus   Car  Bus lane
    No bus lane    3:28  3:15  -
    Long           2:49  3:17  400 to 780 m
    Short          3:07  3:17  600 to 780 m
    To the corner  8:21  9:33  600 to 900 m

    """

  output = report_on(two_peaks, "--to 10:00")
  expect tables_in(output) == expected
  expect drawn(output) == ["No bus lane", "Long"]
  expect time_drawn(output) == "8:00 to 8:26"
}

test "--from alone starts with an empty street, partway through a period" with scenarios {
  expected = """
    Two Peaks: 1,000 m, 2 signals, 1 stop
    Every layout faces the same 875 cars and 6 buses, from 16:51 to 17:15.
    This report is for 16:51 to 24:00 only.

    RANKING, in people's minutes
    Rank  Proposal       Riders save  Drivers lose  Net saving
       1  Long                   224             3         221
       2  Short                  141             3         138
       3  To the corner         -942         3,870      -4,812

    TOTAL TIME, in people's minutes
    Layout         Riders  Drivers  Everyone  Of that, waiting to enter  and at stops
    No bus lane     1,281    3,295     4,576                          0             3
    Long            1,057    3,298     4,355                          0            11
    Short           1,140    3,298     4,438                          0             7
    To the corner   2,223    7,165     9,388                        282           106

    AVERAGE TRIP, in minutes and seconds
    Layout          Bus   Car  Bus lane
    No bus lane    3:23  3:08  -
    Long           2:48  3:08  400 to 780 m
    Short          3:01  3:08  600 to 780 m
    To the corner  5:43  6:49  600 to 900 m

    """

  output = report_on(two_peaks, "--from 16:51")
  expect tables_in(output) == expected
  expect drawn(output) == ["No bus lane", "Long"]
  expect time_drawn(output) == "16:51 to 17:19"
}

test "in hours with no cars, the buses run alone" with scenarios {
  expected = """
    Two Peaks: 1,000 m, 2 signals, 1 stop
    Every layout faces the same 0 cars and 3 buses, from 11:30 to 13:00.
    This report is for 11:30 to 13:00 only.

    RANKING, in people's minutes
    Rank  Proposal       Riders save  Drivers lose  Net saving
       1  Short                    0             0           0
       2  Long                     0             0           0
       3  To the corner            0             0           0
    No proposal saves time overall.

    TOTAL TIME, in people's minutes
    Layout         Riders  Drivers  Everyone  Of that, waiting to enter  and at stops
    No bus lane       148        0       148                          0             0
    Short             148        0       148                          0             0
    Long              148        0       148                          0             0
    To the corner     148        0       148                          0             0

    AVERAGE TRIP, in minutes and seconds
    Layout          Bus  Car  Bus lane
    No bus lane    2:12    -  -
    Short          2:12    -  600 to 780 m
    Long           2:12    -  400 to 780 m
    To the corner  2:12    -  600 to 900 m

    """

  output = report_on(two_peaks, "--from 11:30 --to 13:00")
  expect tables_in(output) == expected
  expect drawn(output) == ["No bus lane", "Short"]
  expect time_drawn(output) == "11:30 to 12:55"
}

test "the whole day gets the usual report, and its hours are named" with scenarios {
  only = "This report is for 0:00 to 24:00 only.\n"
  expect report_on(two_peaks, each("--from 00:00", "--to 24:00"))
    == output_for(two_peaks, []).replace("to 17:15.\n", "to 17:15.\n{only}")
}

// The bus is due at 8:01:30. It gets to the signal 10 s later, and waits 20 s for green.
test "the first bus that's left may be due partway through a minute" {
  lines = """
    {short_street.replace("5 min from 8:00 to 8:01", "90 s from 8:00 to 8:03")}
    signal at 100 m cycle 60 s green 30 s
    """

  output = output_for(lines, [], none, minutes(481, 490))
  expect output.contains("0 cars and 1 bus, from 8:01 to 8:03.\n")
  expect rows_of("AVERAGE TRIP", output) == ["No bus lane  0:40    -  -"]
  expect time_drawn(output) == "8:01 to 8:02"
}

// `inside` has only what's due in the hours, like a copy that was edited by hand. `whole` has the
// same lines, which go on past each end that they can, and others. Times are in minutes.
test "cars and buses outside the hours change nothing in the report" (_seed: u8) {
  from = sim.one_of([60, 1370, 60 + Sim.below(1300)])
  to = from + 2 + Sim.below(8)
  (early, late) = (from - Sim.below(30), to + Sim.below(30))
  days = sim.one_of(["", "day A: times 2 shift {Sim.below(600)} s cars 110%\nday B:"])
  var inside = "{one_corner}\n{days}\n"
  var whole = "{inside}cars 45000 per hour {period_text(0, early)}\n"
  whole.add("cars 3000 per hour {period_text(late, 1440)}\n")
  whole.add("buses every 1 min {period_text(0, from)} riders 9\n")
  whole.add("buses every {to - from + 1} min {period_text(from - 1, 1440)} riders 9\n")

  has_cars = Sim.below(4) > 0
  if has_cars {
    (cars, change) = (Sim.below(4000), from + 1 + Sim.below(to - from - 1))
    inside.add("cars {cars} per hour {period_text(from, change)}\n")
    whole.add("cars {cars} per hour {period_text(early, change)}\n")
    if Sim.below(2) == 0 {
      inside.add("cars 900 per hour {period_text(change, to)}\n")
      whole.add("cars 900 per hour {period_text(change, late)}\n")
    }
  } else {
    inside.add("cars 0 per hour from 0:00 to 0:01\n")  // A file has to have such a line.
  }

  for route in 1..=1 + Sim.below(2) {
    headway = 1 + Sim.below(5)
    first = from + Sim.below(min(headway, to - from))
    earliest = first - headway * Sim.below(4)
    inside.add("buses every {headway} min {period_text(first, to)} riders {30 * route}\n")
    whole.add("buses every {headway} min {period_text(earliest, late)} riders {30 * route}\n")
  }

  day: Text? = if not days.is_empty() and Sim.below(2) == 0 { "A" } else { none }
  hours = minutes(from, to)
  output = output_for(whole, [], day, hours)
  expect output == output_for(inside, [], day, hours)
  if has_cars {
    expect output.replace("This report is for {hours_text(hours)} only.\n", "")
      == output_for(inside, [], day)
  }
}

test "a jam outside the hours isn't run" {
  lines = "{short_street}\ncapacity 1\ncars 50000 per hour from 9:00 to 10:00"
  expect output_for(lines, []) fails NeverClears { .. }
  expect output_for(lines, [], none, minutes(0, 540))
    .contains("0 cars and 1 bus, from 8:00 to 8:01.")
}

test "--from and --to cut each day of the average" with scenarios {
  expected = """
    Two Peaks: 1,000 m, 2 signals, 1 stop
    Every layout faces the same 4 days. The ranking and totals are for the average day.
    This report is for 8:05 to 11:00 only.

    DAYS
    Day    Times  Cars  Buses  Best layout
    Usual      3   713      6  Long
    Late       1   749      6  Long

    RANKING, in people's minutes
    Rank  Proposal       Riders save  Drivers lose  Net saving  Worst day  Saves on
       1  Long                   178            96          82         76    4 of 4
       2  Short                  125            96          29        -54    3 of 4
       3  To the corner       -1,209         4,220      -5,429     -6,204    0 of 4

    NET SAVING BY DAY, in people's minutes
    Proposal        Usual    Late
    Long               76      98
    Short              57     -54
    To the corner  -5,169  -6,204

    TOTAL TIME, in people's minutes
    Layout         Riders  Drivers  Everyone  Of that, waiting to enter  and at stops
    No bus lane     1,002    2,727     3,729                          0             0
    Long              824    2,823     3,647                          0             5
    Short             877    2,823     3,700                          0             4
    To the corner   2,211    6,947     9,158                         99           159

    AVERAGE TRIP, in minutes and seconds
    Layout          Bus   Car  Bus lane
    No bus lane    3:29  3:09  -
    Long           2:52  3:16  400 to 780 m
    Short          3:03  3:16  600 to 780 m
    To the corner  7:21  8:01  600 to 900 m

    """

  output = report_on(peaks_on_days, "--from 8:05 --to 11:00")
  expect tables_in(output) == expected
  expect drawn(output) == ["No bus lane (Usual)", "Long (Usual)"]
  expect time_drawn(output) == "8:05 to 8:26"
}

test "--from and --to work with --day and --draw" with scenarios {
  expected = """
    Two Peaks: 1,000 m, 2 signals, 1 stop
    Every layout faces the same 919 cars and 6 buses, from 16:51 to 17:18.
    This report is for 16:51 to 18:00 only.
    This report is for one kind of day: Late.

    RANKING, in people's minutes
    Rank  Proposal       Riders save  Drivers lose  Net saving
       1  Long                   280             3         277
       2  Short                  194             3         191
       3  To the corner       -1,440         4,620      -6,060

    TOTAL TIME, in people's minutes
    Layout         Riders  Drivers  Everyone  Of that, waiting to enter  and at stops
    No bus lane     1,460    3,831     5,291                          0             4
    Long            1,180    3,834     5,014                          0            19
    Short           1,266    3,834     5,100                          0            16
    To the corner   2,900    8,451    11,351                        782           179

    AVERAGE TRIP, in minutes and seconds
    Layout          Bus   Car  Bus lane
    No bus lane    3:51  3:28  -
    Long           3:06  3:29  400 to 780 m
    Short          3:20  3:29  600 to 780 m
    To the corner  7:24  7:40  600 to 900 m

    """

  output = report_on(peaks_on_days, "--from 16:51 --to 18:00 --day Late --draw Short")
  expect tables_in(output) == expected
  expect drawn(output) == ["No bus lane", "Short"]
  expect time_drawn(output) == "16:51 to 17:21"
}

// The 8:00 is left out, though it's shifted into the hours, and the 8:10 is shifted out of them.
test "buses are chosen before a day's shift moves them" {
  lines = "{short_street.replace("8:01 riders", "8:30 riders")}\nday Late: shift 4 min"
  expect output_for(lines, [], "Late", minutes(482, 492))
    .contains("0 cars and 2 buses, from 8:09 to 8:16.\n")
  expect output_for(lines, [], each(none, "Late"), minutes(481, 485)) fails NoBusDue { .. }
}

test "hours that are wrong, or that have no bus, give no report" with scenarios {
  with_tool(() => {
    write_file("in", two_peaks)
    expect run_command("in --from 11:05 --to 11:30")
      == failure(2, "no bus is due from 11:05 to 11:30")
    for hours in ["--from 17:00 --to 8:00", "--from 8:00 --to 8:00", "--from 24:00", "--to 0:00"] {
      expect run_command("in {hours}")
        == failure(2, "--to has to be after --from, on a 24-hour clock")
    }

    for option in ["--from", "--to"] {
      for bad in ["8", "8:5", "8:60", "24:01", "8:00am", "-1:00", ""] {
        expect run_command("in {option}={bad}")
          == failure(2, "{option}: expected a time of day from 0:00 to 24:00, but found '{bad}'")
      }
    }
  })
}

test "a mistake outside the hours is still refused, even if they have no bus" with scenarios {
  (line, message) = each(
    (
      "cars 900 per hour from 17:10 to 17:30",
      "line 20: this overlaps the period of another 'cars' line",
    ),
    ("buses every 5 min from 20:00 to 21:00 riders 2", "line 9: 3 get off a bus that has 2 aboard"),
    (
      "day Match: cars 300%\ncars 20000 per hour from 20:00 to 21:00",
      "line 20: this makes more than 50,000 cars an hour",
    ),
  )

  with_tool(() => {
    write_file("in", "{two_peaks}\n{line}")
    expect run_command("in --to 10:00") == failure(1, message)
    expect run_command("in --to 1:00") == failure(1, message)
  })
}
