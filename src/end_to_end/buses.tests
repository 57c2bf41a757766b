// What the report says when buses come close together.
import ../main { output_for }
import ./output { rows_of }
import ./streets { high_street, mill_lane }

test "frequent buses keep up with the cars, and a lane takes them past the queue" {
  lines = """
    street Station Road
    length 2000 m
    speed 50 km/h
    lanes 4
    signal at 2000 m cycle 90 s green 10 s
    cars 900 per hour from 7:00 to 9:00
    buses every 30 s from 7:00 to 9:00 riders 40
    proposal Past the queue: 0 m to 1900 m
    """

  output = output_for(lines, [])
  expect rows_of("RANKING", output)
    == ["   1  Past the queue       38,531             0      38,531"]
  expect rows_of("AVERAGE TRIP", output)
    == ["No bus lane     10:27  10:28  -", "Past the queue   6:27  10:28  0 to 1,903 m"]
}

test "bunched buses take turns at a stop with no dwell, one at a signal and one in a queue" {
  expect rows_of("TOTAL TIME", output_for(high_street, [])) == [
    "No bus lane  34,791   11,069    45,860                         25           942",
    "Long         20,707   11,069    31,776                         25           444",
    "Short        22,396   11,069    33,465                         25           589",
  ]
}

test "of two buses that are due together, the fuller goes first, whichever is listed first" {
  var lines = mill_lane.lines()
  if each(false, true) { lines.swap(9, 10) }
  expect rows_of("RANKING", output_for(lines.join("\n"), []))
    == ["   1  To the signal          215           142          73"]
}

test "a lane saves nothing when buses pile up behind a stop" {
  lines = """
    street Stadium Way
    length 300 m
    speed 36 km/h
    lanes 2
    capacity 1800
    occupancy 1.2
    signal at 250 m cycle 60 s green 30 s offset 0 s
    stop at 200 m dwell 40 s on 30 off 0
    cars 600 per hour from 22:00 to 22:10
    buses every 10 s from 22:00 to 22:10 riders 5
    proposal At the stop: 150 m to 210 m
    """

  output = output_for(lines, [])
  expect rows_of("TOTAL TIME", output) == [
    "No bus lane  34,168       78    34,246                          0        27,435",
    "At the stop  34,168       78    34,246                          0        27,435",
  ]
}
