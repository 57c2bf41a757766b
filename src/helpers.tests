// What the tests of several modules share.
import sim
import ./demand { Period }
import ./road { Lane }
import ./signal { Signal }

// A lane at 40 km/h, which carries 1,800 cars an hour.
pub const city_lane = Lane { capacity: 1800, room: 6000 }

// The times are in minutes after midnight.
pub fn minutes(start: Size, end: Size) -> Period { Period { start: 60 * start, end: 60 * end } }

pub fn any_signal(cell_count: Size) -> Signal {
  cycle = 1 + Sim.below(40)
  boundary = sim.one_of([0, cell_count, Sim.below(cell_count)])
  Signal { boundary, cycle, green: 1 + Sim.below(cycle), offset: Sim.below(cycle) }
}

pub fn shuffle_lines(text: Str) -> Text {
  var lines = text.lines(), shuffled = ""
  while not lines.is_empty() { shuffled.add("{lines.remove(Sim.below(lines.size))}\n") }
  shuffled
}
