// The same road as ../road.stet, with each cell in 16 bits, so that a vector holds 32 of them.
import cpu/simd512
import ../road { Lane, Lanes, wave_bits }
import ./grid { Grid, columns }

// The most traffic that a cell may have room for. That's 6 lanes at 72 km/h, or 10 at 43.
pub const max_room = 65_534

type Row = [u16; columns]

// The spare cells after the exit are like the last one, so nothing ever queues in them.
pub type Road {
  pub readonly grid: Grid,
  pub readonly cells: List<u16>,  // the traffic in each slot
  room: List<u16>,                // what fills each cell, plus the wave's `extra_room`
  limits: List<u16>,              // the most that can cross each boundary in a second
  wave: u16,
  exit: Size,  // a slot
}

// What crossed the two ends of the road in a second.
pub data Crossings { entered: u16, departed: u16 }

// A cell receives its free room times `speed` over 2^16, which takes one vector instruction.
data Wave { speed: u16, extra_room: Int }

fn Wave.of(lane: Lane) -> Wave {
  speed = lane.wave() << (16 - wave_bits)

  // A whole cell a second doesn't fit, but (n + 1) * 65,535 / 65,536 rounds down to n.
  if speed == 1 << 16 { return Wave { speed: 65_535, extra_room: 1 } }
  Wave { speed: u16(speed), extra_room: 0 }
}

// Returns an empty road, with a cell for each item of `lanes`.
pub fn Road.new(lane: Lane, lanes: [Lanes]) -> Road {
  require not lanes.is_empty(), lanes.all(count => count * lane.room <= max_room)

  grid = Grid.holding(lanes.size)
  wave = Wave.of(lane)
  var room = List.filled(grid.size(), u16(0)), limits = List.filled(grid.size(), u16(0))
  var behind = lanes[0]
  for cell in 0..grid.size() {
    here = lanes.get(cell) else behind
    slot = grid.slot_of(cell)
    room[slot] = u16(here * lane.room + wave.extra_room)
    limits[slot] = u16(min(behind, here) * lane.capacity)
    behind = here
  }

  cells = List.filled(grid.size(), u16(0))
  Road { grid, cells, room, limits, wave: wave.speed, exit: grid.slot_of(lanes.size) }
}

// Lets no more than `limit` cross a boundary in a second, and returns the limit that it had.
pub fn Road.close_lane(edit self, boundary: Size, limit: u16) -> u16 {
  edit current = @limits[@grid.slot_of(boundary)]
  replace(edit current, min(current, limit))
}

pub fn Road.open_lane(edit self, boundary: Size, limit: u16) {
  @limits[@grid.slot_of(boundary)] = limit
}

// Runs a second, in which `waiting` units want to enter. `green` has a mask for each row.
pub inline fn Road.step(edit self, green: [u32], waiting: Size) -> Crossings {
  simd512.enable()
  sent = u16(min(waiting, max_room))  // No cell could receive more.
  entered = pass_traffic(edit @cells, @room, @limits, green, @wave, sent)
  Crossings { entered, departed: @cells[@exit] }
}

// Moves the traffic in every cell, and returns how much of `sent` entered the first.
inline fn pass_traffic(
  edit cells: [u16],
  room: [u16],
  limits: [u16],
  green: [u32],
  wave: u16,
  sent: u16,
) -> u16 {
  require green.size >= 1, cells.size == green.size * columns
  require room.size == cells.size, limits.size == cells.size

  last = cells.size - columns
  var behind: Row = [0; columns], here = row_at(cells, 0)
  for k in 0..columns {
    behind[k] = if k == 0 { sent } else { cells[last + k - 1] }
  }

  first_flows = flows_into(here, behind, row_at(room, 0), row_at(limits, 0), green[0], wave)

  var inflow = first_flows
  for row in 1..green.size {
    at = row * columns
    ahead = row_at(cells, at)
    outflow = flows_into(ahead, here, row_at(room, at), row_at(limits, at), green[row], wave)
    for k in 0..columns { cells[at - columns + k] = here[k] +% inflow[k] -% outflow[k] }
    (here, inflow) = (ahead, outflow)
  }

  var outflow: Row = [0; columns]
  for k in 0..columns {
    outflow[k] = if k == columns - 1 { here[k] } else { first_flows[k + 1] }
  }

  for k in 0..columns { cells[last + k] = here[k] +% inflow[k] -% outflow[k] }
  first_flows[0]
}

inline fn row_at(slots: [u16], at: Size) -> Row {
  require at + columns <= slots.size

  var row: Row = [0; columns]
  for k in 0..columns { row[k] = slots[at + k] }
  row
}

// The lesser of what's sent from behind and received here, or nothing at a red signal.
inline fn flows_into(here: Row, behind: Row, room: Row, limits: Row, green: u32, wave: u16) -> Row {
  var flows: Row = [0; columns]
  for k in 0..columns {
    space = u16((u32(room[k] -% here[k]) * u32(wave)) >> 16)
    flows[k] = if (green >> k) & 1 == 1 { min(behind[k], min(space, limits[k])) } else { 0 }
  }

  flows
}
