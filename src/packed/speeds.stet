// The local speed in a queue, for every amount of traffic, so that a bus needn't divide to find it.
import ../road { Lane, Lanes, Speed, cell_parts, max_lanes, wave_bits }

// A cell of so many lanes flows freely with up to `free` units. With more, its speed is that far
// after `offset` in the table.
pub data Curve { free: u16, offset: i32 }

// Nothing slows a bus in a bus lane, or beyond the exit.
pub const always_free = Curve { free: u16.max_value(), offset: 0 }

pub type Speeds { curves: [Curve?; max_lanes + 1], slow: List<u16> }

// Covers each of these widths, with and without a bus lane.
pub fn Speeds.new(lane: Lane, lanes: [Lanes]) -> Speeds {
  var widths = List<Lanes>()
  for width in 1..=max_lanes {
    if lanes.has(width) or lanes.any(each => each == width + 1) { widths.push(width) }
  }

  var speeds = Speeds { curves: [none; max_lanes + 1], slow: [] }
  speeds.slow.reserve(widths.sum() * (lane.room - lane.capacity))
  wave = lane.wave()
  for width in widths {
    (free, room) = (u32(width * lane.capacity), u32(width * lane.room))
    speeds.curves[width] = Curve { free: u16(free), offset: i32(speeds.slow.size - free - 1) }
    for traffic in free + 1..=room {
      flow = min(((room - traffic) * wave) >> wave_bits, free)
      speeds.slow.push(u16(flow * cell_parts / traffic))
    }
  }

  speeds
}

pub fn Speeds.curve(self, width: Lanes) -> Curve {
  @curves[width] else panic("a layout only takes one of the street's lanes")
}

pub inline fn Speeds.at(self, curve: Curve, traffic: u16) -> Speed {
  if traffic <= curve.free { cell_parts } else { @slow[Int(curve.offset) + traffic] }
}
