// Where stops are run, and what their riders' wait adds to the report.
import sim
import ../main { output_for }
import ../mistake { Mistake }
import ./output { drawn, rows_of }
import ./streets { short_street }

// The paint holds the only bus outside for seven minutes, and it leaves one second sooner.
const gate_street = """
  street Gate Street
  length 1000 m
  speed 36 km/h
  lanes 2
  signal at 20 m cycle 60 s green 40 s
  signal at 1000 m cycle 60 s green 20 s
  stop at 100 m dwell 0 s on 50
  cars 1800 per hour from 8:00 to 8:20
  buses every 30 min from 8:15 to 8:20 riders 0
  proposal Gate: 0 m to 20 m
  """

test "a layout doesn't win by keeping the bus from its riders" {
  output = output_for(gate_street, [])
  expect rows_of("RANKING", output) == ["   1  Gate                1             0           1"]
  expect rows_of("TOTAL TIME", output) == [
    "No bus lane     453    4,836     5,289                         38             8",
    "Gate            452    4,836     5,288                      3,457           367",
  ]

  expect rows_of("AVERAGE TRIP", output)
    == ["No bus lane  9:12  6:43  -", "Gate         9:11  6:43  0 to 20 m"]
}

// The bus is on time at the first stop, and then waits 20 s for green.
test "a red signal makes a bus late, and its dwell doesn't" {
  lines = """
    {short_street}
    stop at 50 m dwell 30 s on 120
    signal at 100 m cycle 60 s green 30 s
    stop at 150 m dwell 10 s on 60 off 30
    """

  expect rows_of("TOTAL TIME", output_for(lines, []))
    == ["No bus lane     260        0       260                          0            20"]
}

// The bus is 20 s late, and its one rider is then aboard for 20 s.
test "riders' time is rounded once, with their wait at stops" {
  lines = """
    {short_street.replace("riders 60", "riders 0")}
    signal at 0 m cycle 60 s green 30 s offset 20 s
    stop at 10 m dwell 0 s on 1
    """

  expect rows_of("TOTAL TIME", output_for(lines, []))
    == ["No bus lane       1        0         1                          0             0"]
}

test "the wait at stops is counted in hours that are skipped" {
  lines = """
    street Long Day
    length 400 m
    speed 36 km/h
    lanes 3
    signal at 200 m cycle 60 s green 25 s offset 30 s
    stop at 250 m dwell 15 s on 12 off 5
    cars 1400 per hour from 6:00 to 12:00
    buses every 10 min from 6:00 to 12:00 riders 20
    buses every 20 min from 6:00 to 12:00 riders 10
    proposal After the signal: 200 m to 400 m
    proposal Before the signal: 0 m to 200 m
    """

  expect rows_of("TOTAL TIME", output_for(lines, [])) == [
    "No bus lane         1,558    9,044    10,602                          3           238",
    "Before the signal   1,384    9,525    10,909                          3           166",
    "After the signal    1,633    9,525    11,158                          3           270",
  ]
}

test "a stop just past a signal doesn't cost the bus its green" {
  lines = "{short_street}\nsignal at 100 m cycle 60 s green 30 s\nstop at 104 m dwell 25 s"
  output = output_for(lines, [])
  expect rows_of("AVERAGE TRIP", output) == ["No bus lane  0:45    -  -"]
  expect rows_of("TOTAL TIME", output)
    == ["No bus lane      45        0        45                          0             0"]
  expect output.contains("\n  Time  Waiting                              S  b\n")
}

// The bus is on time at the first, and stands there until the signal is red.
test "stops a meter apart can be on each side of a signal" {
  lines = """
    {short_street}
    stop at 101 m dwell 10 s on 60
    signal at 100 m cycle 60 s green 30 s
    stop at 100 m dwell 25 s on 30
    """

  output = output_for(lines, [])
  expect rows_of("AVERAGE TRIP", output) == ["No bus lane  1:20    -  -"]
  expect rows_of("TOTAL TIME", output)
    == ["No bus lane     161        0       161                          0            25"]
}

fn nearest_cell(meters: Int, km_per_hour: Int) -> Int {
  (36 * meters + 5 * km_per_hour) / (10 * km_per_hour)
}

test "an odd but valid street gets a full report, if it has a cell for its stop" (_seed: u8) {
  (speed, capacity) = sim.one_of([(5, 375), (24, 1800), (50, 900), (130, 9750)])
  length = sim.one_of([40, 41, 100])
  places = [0, 1, length / 2, length - 1, length]
  (signal, stop) = (sim.one_of(places), sim.one_of(places))
  (start, end) = sim.one_of([("0:00", "0:01"), ("23:59", "24:00")])
  text = """
    street Odd
    length {length} m
    speed {speed} km/h
    capacity {capacity}
    lanes {sim.one_of([2, 12])}
    signal at {signal} m cycle 3 s green {1 + Sim.below(3)} s offset {Sim.below(3)} s
    stop at {stop} m dwell {sim.one_of([0, 1, 9])} s on 1000
    cars {sim.one_of([0, 1, 2000])} per hour from {start} to {end}
    buses every {sim.one_of([2, 60, 86_400])} s from {start} to {end} riders 0
    proposal P: {Sim.below(2)} m to {length} m
    """

  (corner, exit) = (nearest_cell(signal, speed), nearest_cell(length, speed))
  if (stop < signal and corner == 0) or (stop > signal and corner == exit) {
    expect output_for(text, []) fails Mistake { line: some(7), .. }
  } else {
    expect drawn(output_for(text, [])) == ["No bus lane", "P"]
  }
}
