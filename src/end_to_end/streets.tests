// The street files that tests of more than one topic use.
import ../helpers { minutes }
import ../report { hours_text }

// Every figure for this street can be worked out by hand. It's 30 cells long, so a free trip takes
// 30 s. With one lane, the line outside grows by half a car a second for 600 s, and takes as long
// to go, so the average car waits 300 s, and the average bus 270 s.
pub const narrow = """
  street Narrow Way
  length 300 m
  speed 36 km/h
  lanes 2
  occupancy 1.5
  cars 3600 per hour from 7:00 to 7:10
  buses every 1 min from 7:00 to 7:10 riders 40
  proposal All: 0 m to 300 m
  """

// One bus with 60 riders, alone on 20 cells.
pub const short_street = """
  street Short Street
  length 200 m
  speed 36 km/h
  lanes 2
  cars 0 per hour from 8:00 to 8:01
  buses every 5 min from 8:00 to 8:01 riders 60
  """

// The signal's cycle doesn't divide a minute, so it matters that it keeps its timing.
pub const one_corner = """
  street One Corner
  length 300 m
  speed 36 km/h
  lanes 3
  signal at 280 m cycle 70 s green 28 s offset 10 s
  stop at 100 m dwell 5 s on 7 off 3
  proposal Through: 0 m to 300 m
  proposal Setback: 80 m to 200 m
  """

pub const mill_lane = """
  street Mill Lane
  length 600 m
  speed 36 km/h
  lanes 3
  capacity 1800
  occupancy 1.2
  signal at 500 m cycle 90 s green 40 s offset 80 s
  stop at 300 m dwell 30 s on 0 off 0
  cars 1200 per hour from 7:00 to 9:00
  buses every 360 s from 7:00 to 9:00 riders 60
  buses every 360 s from 7:00 to 9:00 riders 15
  proposal To the signal: 0 m to 500 m
  """

pub const high_street = """
  street High Street
  length 1500 m
  speed 36 km/h
  lanes 3
  capacity 1800
  occupancy 1.2
  signal at 700 m cycle 90 s green 50 s offset 20 s
  signal at 1400 m cycle 90 s green 20 s offset 0 s
  stop at 300 m dwell 0 s on 1 off 0
  stop at 700 m dwell 15 s on 5 off 3
  stop at 1100 m dwell 20 s on 5 off 3
  cars 1350 per hour from 7:00 to 8:00
  buses every 60 s from 7:00 to 8:00 riders 40
  buses every 120 s from 7:00 to 8:00 riders 30
  buses every 180 s from 7:00 to 8:00 riders 20
  proposal Long: 0 m to 1300 m
  proposal Short: 800 m to 1300 m
  """

pub fn period_text(start: Size, end: Size) -> Text { "from {hours_text(minutes(start, end))}" }
