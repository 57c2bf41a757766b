import sim
import ./helpers { shuffle_lines }

// At 36 km/h, a cell is 10 m.
pub const smallest = """
  street Elm
  length 500 m
  speed 36 km/h
  lanes 2
  cars 900 per hour from 7:00 to 7:10
  buses every 5 min from 7:00 to 7:10 riders 20
  """

pub fn mistake_in(text: Str) -> Text {
  _ = read_study(text) catch mistake { return "{mistake.line else 0}: {mistake.message}" }
  "none"
}

test "the smallest file takes the defaults" {
  study = read_study(smallest)
  expect study.street == Street {
    lane: Lane { capacity: 1800, room: 5400 },
    lanes: List.filled(50, 2),
    signals: [],
    stops: [],
  }

  expect (study.weights.occupancy, study.proposals.size) == (120, 0)
  expect (study.demand.start, study.demand.traffic(), study.demand.trips.size)
    == (25_200, 900 * 600, 2)
}

test "every kind of line is read, in any order" {
  lines = """
    # A comment, and then a blank line.

    proposal 5th  to 9th: plan B: 300 m to 0.5km and 0 m to 104 m  # with two stretches
    stop at 400 m dwell 20 s on 3 off 25
    stop at 0 m dwell 0.5 min on 5
    signal at 500 m cycle 90 s green 40 s offset 15 s
    signal at 96 m cycle 1 min green 60 s
    section 110 m to 130 m lanes 1
    capacity 1700
    occupancy 1.35
    {smallest}
    """

  study = read_study("\u{feff}" + lines.replace("\n", each("\n", "\r\n")))
  expect (study.name[..], study.weights.occupancy, study.street.lane.capacity) == ("Elm", 135, 1700)
  expect study.street.lanes[10..14] == [2, 1, 1, 2]
  expect study.street.signals == [
    Signal { boundary: 50, cycle: 90, green: 40, offset: 15 },
    Signal { boundary: 10, cycle: 60, green: 60, offset: 0 },
  ]

  expect study.street.stops == [
    Stop { boundary: 1, dwell: 30, on: 5, off: 0 },
    Stop { boundary: 40, dwell: 20, on: 3, off: 25 },
  ]

  stretches: List<Stretch> = [Stretch { start: 30, end: 50 }, Stretch { start: 0, end: 10 }]
  expect study.proposals == [Layout { name: "5th to 9th: plan B", stretches }]
}

test "a line that's needed can't be left out" {
  keyword = each("street", "length", "speed", "lanes", "cars", "buses")
  expect mistake_in(smallest.replace(keyword, "#")) == "0: there's no '{keyword}' line"
}

// The lines are added after the six of the smallest file.
const mistakes: List<(Text, Text)> = [
  ("lanes 3", "7: line 4 has already given the lanes"),
  (
    "capacity 2701",
    "7: at this speed, a lane can't carry 2701 cars an hour: give a 'capacity' of at most 2700",
  ),
  ("section 0 m to 20 m lanes 3\nsection 10 m to 30 m lanes 1", "8: this overlaps another section"),
  ("signal at 501 m cycle 60 s green 30 s", "7: that's past the end of the street"),
  (
    "signal at 5 m cycle 60 s green 61 s",
    "7: the green has to be a whole number of seconds from 1 to 60",
  ),
  (
    "signal at 5 m cycle 60 s green 0 s",
    "7: the green has to be a whole number of seconds from 1 to 60",
  ),
  (
    "signal at 5 m cycle 9 s green 5 s ofset 2 s",
    "7: expected the end of the line, but found 'ofset'",
  ),
  (
    "signal at 5m cycle 9s green 5s\nsignal at 14m cycle 9s green 5s",
    "8: there's already a signal in this cell",
  ),
  ("stop at 0 m dwell 9 s\nstop at 10 m dwell 9 s", "8: there's already a stop in this cell"),
  (
    "signal at 100 m cycle 60 s green 30 s\nstop at 104 m dwell 25 s\nstop at 110 m dwell 25 s",
    "9: there's already a stop in this cell",
  ),
  (
    "signal at 498 m cycle 60 s green 30 s\nstop at 500 m dwell 25 s",
    "8: the stop is past a signal at the exit, so there's no cell for it",
  ),
  (
    "stop at 1 m dwell 25 s\nsignal at 4 m cycle 60 s green 30 s",
    "7: the stop is before a signal at the entrance, so there's no cell for it",
  ),
  (
    "stop at 90 m dwell 9 s on 9 off 6\nstop at 50 m dwell 9 s off 15",
    "7: 6 get off a bus that has 5 aboard",
  ),
  ("stop at 90 m dwell 9 s on 981", "7: this puts more than 1000 riders on a bus"),
  ("cars 5 per hour from 7:09 to 8:00", "7: this overlaps the period of another 'cars' line"),
  ("proposal 0 m to 50 m", "7: expected a name and then a colon"),
  ("proposal : 0 m to 50 m", "7: the name is missing"),
  ("proposal \u{a0}: 0 m to 50 m", "7: the name is missing"),
  ("proposal \u{200b}: 0 m to 50 m", "7: the name is missing"),
  ("proposal \u{1b}[2J: 0 m to 50 m", "7: the name has a control character"),
  ("proposal A: 50 m to 0 m", "7: the stretch ends before it starts"),
  ("proposal A: 50 m to 54 m", "7: the stretch is shorter than a cell, which is 10 m"),
  ("proposal A: 0 m to 50 m and 40 m to 90 m", "7: the stretches overlap"),
  ("proposal A: 0 m to 50 m\nproposal A: 0 m to 90 m", "8: there's already a layout named 'A'"),
  ("proposal No bus lane: 0 m to 50 m", "7: there's already a layout named 'No bus lane'"),
  (
    "proposal A: 0 m to 50 m\nsection 40 m to 60 m lanes 1",
    "7: this leaves no lane for cars at 40 m",
  ),
  ("day Wet", "7: expected a name and then a colon"),
  ("day : times 2", "7: the name is missing"),
  ("day Wet: cars 110%: times 2", "7: a day has just one colon, after its name"),
  ("day Wet day:\nday Wet  day: times 2", "8: there's already a day named 'Wet day'"),
  ("day A: cars 110% times 2 cars 110%", "7: this gives 'cars' twice"),
  ("day A: lanes 2", "7: expected one of times, cars, riders, capacity, shift, but found 'lanes'"),
  ("day A: times 0", "7: expected a whole number from 1 to 366, but found '0'"),
  ("day A: times 367", "7: expected a whole number from 1 to 366, but found '367'"),
  ("day A: riders 301%", "7: expected a whole percentage from 0% to 300%, but found '301%'"),
  ("day A: cars 110 times 2", "7: expected '%', but found 'times'"),
  ("day A: capacity 0", "7: expected a whole number from 1 to 50000, but found '0'"),
  (
    "day A: capacity 2701",
    "7: at this speed, a lane can't carry 2701 cars an hour: give a 'capacity' of at most 2700",
  ),
  ("day A: shift 3601 s", "7: the shift has to be a whole number of seconds from 0 to 3600"),
  ("day A: shift 0.5 s", "7: the shift has to be a whole number of seconds from 0 to 3600"),
]

test "each mistake is reported with its line" {
  for (lines, expected) in mistakes { expect mistake_in("{smallest}\n{lines}") == expected }

  expect mistake_in("{smallest}\nsignals 4").starts_with("7: expected one of street, length, ")
  expect mistake_in(smallest.replace("500 m", "4 m"))
    == "2: the street is shorter than a cell, which is 10 m"
  expect mistake_in(smallest.replace("36 km/h", "20 km/h")).starts_with("3: at this speed")
}

test "a day's parts are optional, and come in any order" {
  lines = """
    day Usual:
    day Most of all: times 366 cars 300% riders 299% capacity 2700 shift 60 min
    {smallest}
    day Least: shift 0.5min capacity 1 riders 1% cars 0%
    """

  lane = Lane { capacity: 1800, room: 5400 }
  (best, worst) = (Lane { ..lane, capacity: 2700 }, Lane { ..lane, capacity: 1 })
  expect read_study(lines).days == [
    Day { name: "Usual", times: 1, cars: 100, riders: 100, lane, shift: 0 },
    Day { name: "Most of all", times: 366, cars: 300, riders: 299, lane: best, shift: 3600 },
    Day { name: "Least", times: 1, cars: 0, riders: 1, lane: worst, shift: 30 },
  ]
}

test "a file may have 31 days" {
  days = List.filled_by(31, i => "\nday {i}:").join("")
  expect read_study("{smallest}{days}").days.size == 31
  expect mistake_in("{smallest}{days}\nday More:") == "38: a file can have at most 31 'day' lines"
}

// These make 50,000.32 and 50,000.5 cars an hour.
test "a day's cars are held to the limit once they're rounded" {
  expect mistake_in("day A: cars 103%\n{smallest}\ncars 48544 per hour from 8:00 to 8:01") == "none"
  expect mistake_in("day A: cars 110%\n{smallest}\ncars 45455 per hour from 8:00 to 8:01")
    == "1: this makes more than 50,000 cars an hour"
}

test "a file has to be valid without its days" {
  day = "day A: capacity 1000 cars 1%"
  expect mistake_in("{smallest.replace("36 km/h", "20 km/h")}\n{day}")
    .starts_with("3: at this speed")
  expect mistake_in("{smallest.replace("900", "50001")}\n{day}").starts_with("5: expected a whole")
}

const example: [u8] = embed "../examples/harbor.street"

test "a damaged file is read or refused, and never causes a panic" (
  position: u16,
  insert: Text,
  removed: u8,
) {
  at = Int(position) % example.size
  damaged = concat([example[..at], insert, example[min(at + removed % 4, example.size)..]])
  _ = mistake_in(damaged.utf8_lossy())
}

test "a line that follows an odd line break isn't lost in a comment or a name" {
  odd = each("\r", "\u{2028}")
  signal = "signal at 100 m cycle 60 s green 30 s"
  message = "this has a line break of an unusual kind: retype it, or save the file as plain text"
  expect mistake_in("{smallest}\n# The bridge{odd}{signal}") == "7: {message}"
  expect mistake_in(smallest.replace("Elm", "Elm{odd}{signal}")) == "1: {message}"
}

// Apart from the tab, the spaces that are unsafe to print are those that move to a new line.
const line_ends: List<Char> = List
  .filled_by(0x3001, code => Char.of(u32(code)))
  .filter_map(c => c)
  .filter(c => c.is_space() and c.is_unsafe_to_print() and c != '\t')

test "whatever ends a line, the file is read in full or refused" (_seed: u8) {
  lines = example.utf8_lossy().lines().filter(line => not line.is_blank()).map(line => "{line}")
  (odd_line, odd_end) = (Sim.below(lines.size), sim.one_of(line_ends))
  var text = ""
  for i, line in lines {
    end = if i == odd_line { odd_end } else { '\n' }
    text.add("{line}{sim.one_of(["", " ", "  # a note"])}{end}")
  }

  study = read_study(text) catch _ {
    expect odd_end != '\n'
    return
  }

  expect study == read_study(lines.join("\n"))
}

test "anywhere that a distance goes, m and ft take two decimals at most" (_seed: u8) {
  line = each(
    "length _",
    "signal at _ cycle 60 s green 30 s",
    "stop at _ dwell 9 s",
    "section _ to 9 km lanes 3",
    "section 0 m to _ lanes 3",
    "proposal A: _ to 9 km",
    "proposal A: 8 km to 9 km and 0 m to _",
    "proposal 0 to _: 0 m to _",
  )

  unit = sim.one_of(["m", "ft", "km", "mi"])
  is_short = unit is "m" | "ft"
  decimals = Sim.below(if is_short { 7 } else { 4 })
  digits = List.filled_by(decimals, _ => "{sim.one_of([0, Sim.below(10)])}").join("")
  distance = "{if is_short { 100 } else { 1 }}.{digits}{sim.one_of(["", " "])}{unit}"
  length = if line.starts_with("length") { "" } else { "length 9 km" }
  found = mistake_in("{smallest.replace("length 500 m", length)}\n{line.replace("_", distance)}")
  if is_short and decimals >= 3 {
    expect found.starts_with("7: ") and found.contains("write thousands with no separator")
  } else {
    expect found == "none"
  }
}

// Seven of these days are a bus for each second of the week that a run may take.
test "more buses than could ever enter are refused" {
  day = "buses every 1 s from 0:00 to 24:00 riders 1000\n"
  expect mistake_in("{smallest}\n{day.repeat(7)}")
    == "13: this makes more than 604,800 buses, which can't all enter in 7 days"

  most = "{smallest.replace("buses", "#")}\n{day.repeat(7)}"
  expect read_study(most).demand.trips.size == 604_800
}

// The street is 30 m long, so that places often meet each other and its ends.
test "in any order of lines, each stop is on its side of every signal, or is refused" (_seed: u8) {
  signals = List
    .filled_by(4, i => 10 * i + Sim.below(10) - 5)
    .filter(at => 0 <= at <= 30 and Sim.below(2) == 0)
  stops = List.filled_by(1 + Sim.below(2), _ => Sim.below(31))
  lines = signals.map(at => "signal at {at} m cycle 9 s green 5 s")
    + stops.map(at => "stop at {at} m dwell {at} s")
  text = "{smallest.replace("500 m", "30 m")}\n{shuffle_lines(lines.join("\n"))}"

  // Each stop takes the nearest cell that keeps it on its side of the signals, if there is one.
  places = stops.map(at => {
    [1, 2, 3]
      .filter(
        place => signals.all(
          signal => at == signal or (at < signal) == (place <= (signal + 5) / 10)
        )
      )
      .min_by(place => (place - (at + 5) / 10).abs())
  })

  study = read_study(text) catch mistake {
    if mistake.message == "there's already a stop in this cell" {
      expect stops.size == 2 and places[0] == places[1] and places[0] is not none
    } else {
      expect mistake.message.contains("signal")
      refused = text.lines()[(mistake.line else 0) - 1]
      expect any i in 0..stops.size {
        places[i] is none and refused.starts_with("stop at {stops[i]} m")
      }
    }

    return
  }

  expect study.street.stops.size == stops.size
  for i, at in stops {
    expect study.street.stops.any(stop => stop.dwell == at and stop.boundary == places[i])
  }
}
