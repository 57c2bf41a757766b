// Moves a bus of each layout at once, by the same rule as ../buses.stet.
import hint
import cpu/simd
import cpu/simd512
import ../road as plain { cell_parts, wave_bits }
import ./grid { row_slots }

// So that a position fits in an i32.
pub const max_cells = 32_000

// In parts of a cell. A bus that's exactly on a boundary hasn't crossed it.
pub type Position = i32 where 0 <= it <= (max_cells + 1) * cell_parts

type Units = i32 where 0 <= it <= 65_535
type Speed = i32 where 0 <= it <= cell_parts
type Wave = i32 where 0 <= it <= 1 << wave_bits

// A cell's traffic flows freely up to `free`, and slows to nothing at `room`.
pub data Curve { free: Units, room: Units }

// Nothing slows a bus in a bus lane, or off the street.
pub const always_free = Curve { free: 65_535, room: 0 }

// What it takes to move one bus. With its defaults, this stands for no bus, and never moves.
pub data Motion {
  position: Position = 0,
  stops_at: Position = 0,
  // The bus is reported when it gets this far, and in the last second of `rest`.
  report_at: i32 = i32.max_value(),
  rest: u32 = 0,
  // The two cells that meet at the first boundary that it hasn't crossed.
  here: Curve = always_free,
  ahead: Curve = always_free,
}

// A Motion for each layout. The first Rank has the bus that's furthest along in each, and so on.
pub type Rank<n> {
  position: [Position; n] = [0; n],
  stops_at: [Position; n] = [0; n],
  report_at: [i32; n] = [i32.max_value(); n],
  rest: [u32; n] = [0; n],
  free_here: [Units; n] = [always_free.free; n],
  room_here: [Units; n] = [always_free.room; n],
  free_ahead: [Units; n] = [always_free.free; n],
  room_ahead: [Units; n] = [always_free.room; n],
}

pub fn Rank.new<n>() -> Rank<n> { Rank {} }

pub inline fn Rank.get(self, k: Size) -> Motion {
  Motion {
    position: @position[k],
    stops_at: @stops_at[k],
    report_at: @report_at[k],
    rest: @rest[k],
    here: Curve { free: @free_here[k], room: @room_here[k] },
    ahead: Curve { free: @free_ahead[k], room: @room_ahead[k] },
  }
}

pub inline fn Rank.set(edit self, k: Size, motion: Motion) {
  (@position[k], @stops_at[k]) = (motion.position, motion.stops_at)
  (@report_at[k], @rest[k]) = (motion.report_at, motion.rest)
  (@free_here[k], @room_here[k]) = (motion.here.free, motion.here.room)
  (@free_ahead[k], @room_ahead[k]) = (motion.ahead.free, motion.ahead.room)
}

// Drives every bus for a second, and sets a bit in its rank's report for each that needs attention.
pub simd fn drive<n>(
  edit ranks: [Rank<n>],
  edit reports: [u32],
  cells: [u8],
  gates: [u32],
  wave: Wave,
) {
  require reports.size == ranks.size

  hint.no_inline()
  simd512.enable()
  simd.enable_gathers()
  var limit = [i32.max_value(); n]
  for i in 0..ranks.size {
    edit rank = ranks[i]
    var gate = [u32(0); n], here: [Units; n] = [0; n], ahead: [Units; n] = [0; n]
    for k in 0..n { gate[k] = gates[(rank.position[k] + (cell_parts - 1)) >> 16] }
    var at = [u32(0); n]
    for k in 0..n { at[k] = (gate[k] & 0xff_fffe) + u32(2 * k) }
    for k in 0..n {
      here[k] = i32(cells.load_le32(at[k] -% (2 * row_slots)) & 0xffff)
    }

    for k in 0..n { ahead[k] = i32(cells.load_le32(at[k]) & 0xffff) }

    var report: u32 = 0
    for k in 0..n {
      position = rank.position[k]
      speed = speed_in(here[k], rank.free_here[k], rank.room_here[k], wave)
      open_speed = speed_in(ahead[k], rank.free_ahead[k], rank.room_ahead[k], wave)
      next_speed = if gate[k] & 1 == 1 { 0 } else { open_speed }
      goal = min(reach(position, speed, next_speed), min(limit[k], rank.stops_at[k]))
      rank.position[k] = max(position, goal)
      limit[k] = rank.position[k] - cell_parts
    }

    for k in 0..n {
      report |= if (rank.position[k] >= rank.report_at[k]) | (rank.rest[k] == 1) {
        u32(1) << k
      } else {
        0
      }
    }

    for k in 0..n { rank.rest[k] = max(rank.rest[k], 1) - 1 }
    reports[i] = report
  }
}

// The local speed: the flow that this much traffic can keep up, over that traffic.
inline fn speed_in(traffic: Units, free: Units, room: Units, wave: Wave) -> Speed {
  flow = min((max(room - traffic, 0) * wave) >> wave_bits, free)
  slow = scaled(cell_parts, flow, traffic)
  if traffic <= free { cell_parts } else { slow }
}

// Returns where a second's driving ends. That crosses at most one boundary, and any time that's
// left after it is spent at the next cell's speed.
inline fn reach(position: Position, speed: Speed, next_speed: Speed) -> i32 {
  gap = -position & (cell_parts - 1)
  beyond = scaled(next_speed, max(speed - gap, 0), speed)
  position + if gap == 0 { next_speed } else if speed <= gap { speed } else { gap + beyond }
}

// Returns amount * part / whole, rounded down, if part <= whole and whole isn't 0. Vectors have no
// integer division, so this guesses in floats. The guess is exact or one too many, and the sign of
// the remainder says which. That's small, so it comes out right though the products may wrap.
inline fn scaled(amount: Speed, part: Speed, whole: Speed) -> Speed {
  guess = i32((F32(amount) * F32(part) / F32(whole) + 0.25).to_int_clamped(0, cell_parts))
  remainder = amount *% part -% guess *% whole
  max(guess + (remainder >> 31), 0)
}
