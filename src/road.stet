// The general lanes of a street, as a row of cells that pass traffic forward once a second. This is
// Daganzo's cell transmission model, in whole numbers.
//
// A cell is as long as a car travels in one second at the speed limit. Boundary i is the way into
// cell i, so boundary 0 is the entrance, and the last boundary is the exit.
import cpu/simd512
import ./signal { Signal, has_red_at }

// Traffic is counted in units of 1/3600 of a car. So a rate of n cars an hour is exactly n units a
// second, and neither demand nor capacity is ever rounded.
pub const units_per_car = 3600

// With these two limits, a cell's room times the wave's speed fits in the 32 bits of a vector lane.
pub const max_lanes = 12
pub const max_lane_room = 20_000

pub const wave_bits = 14

// Positions and speeds are counted in these parts of a cell.
pub const cell_part_bits = 16
pub const cell_parts = 1 << cell_part_bits

// In parts of a cell a second, so that its largest value is the speed limit.
pub type Speed = Int where 0 <= it <= cell_parts

pub type Lanes = Int where 1 <= it <= max_lanes

// One lane of one cell: the units that it can pass on in a second, and those that fill it.
pub data Lane { capacity: Int, room: Int }
  where 1 <= capacity and 2 * capacity <= room <= max_lane_room

// How fast free space travels backward through a queue, in cells a second, times 2^wave_bits.
pub type Wave = u32 where 1 <= it <= 1 << wave_bits

pub fn Lane.wave(self) -> Wave {
  // It's the slowest at which a cell that's running at capacity can receive all of it.
  claim space(@capacity, @room, @capacity, result) == @capacity
  claim space(@capacity, @room, @capacity, result - 1) < @capacity

  u32((@capacity << wave_bits).ceil_div(@room - @capacity))
}

pub type Road {
  pub readonly cells: List<u32>,   // the traffic in each cell
  pub readonly flows: List<u32>,   // what crossed each boundary in the latest second
  pub readonly waiting: Size = 0,  // in line outside the entrance
  pub readonly arrived: Size = 0,
  pub readonly departed: Size = 0,
  pub readonly signals: List<Signal>,
  signals_at: List<List<Signal>>,  // the same signals, by boundary
  lane: Lane,
  room: List<u32>,      // the traffic that fills each cell
  capacity: List<u32>,  // the most that can leave or enter each cell in a second
  wave: Wave,
}
  // No traffic appears or vanishes.
  claim @arrived == @waiting + @cells.sum() + @departed

  claim @cells.size >= 1 and @flows.size == @cells.size + 1
  claim fits(@cells, @room, @capacity)
  claim every signal in @signals { signal.boundary <= @cells.size }
  claim @signals_at.size == @flows.size and every boundary, here in @signals_at {
    here == @signals.filter(signal => signal.boundary == boundary)
  }

// No cell holds more than it has room for.
spec fn fits(cells: [u32], room: [u32], capacity: [u32]) -> Bool {
  room.size == cells.size
    and capacity.size == cells.size
    and every i in 0..cells.size { cells[i] <= room[i] <= max_lanes * max_lane_room }
}

// What a cell can receive, in arithmetic that's exact.
spec fn space(traffic: Int, room: Int, capacity: Int, wave: Int) -> Int {
  min((room - traffic) * wave / (1 << wave_bits), capacity)
}

// The model's rule: a boundary passes the lesser of what's sent from behind and received ahead.
spec fn Road.open_flow(self, boundary: Int, arriving: Int) -> Int {
  require 0 <= boundary <= @cells.size

  sent = if boundary == 0 {
    @waiting + arriving
  } else {
    Int(min(@cells[boundary - 1], @capacity[boundary - 1]))
  }

  if boundary == @cells.size { return sent }
  min(sent, space(@cells[boundary], @room[boundary], @capacity[boundary], @wave))
}

// A standing bus takes one lane from the way out of its cell, and no more.
pub spec fn Road.green_flow(self, boundary: Int, arriving: Int, blocked: [Size]) -> Int {
  require 0 <= boundary <= @cells.size

  open = @open_flow(boundary, arriving)
  if not (any cell in blocked { cell + 1 == boundary }) { return open }
  min(open, @capacity[boundary - 1] - @lane.capacity)
}

// The road has so many lanes of this kind in each cell.
pub spec fn Road.has_lanes(self, lane: Lane, lanes: [Int]) -> Bool {
  @lane == lane and @wave == lane.wave() and @cells.size == lanes.size and every i, count in lanes {
    @room[i] == count * lane.room and @capacity[i] == count * lane.capacity
  }
}

// Returns an empty road, with a cell for each item of `lanes`.
pub fn Road.new(lane: Lane, lanes: [Lanes], take signals: List<Signal>) -> Road {
  require not lanes.is_empty(), signals.all(signal => signal.boundary <= lanes.size)
  claim result.arrived == 0 and result.signals == old signals
  claim result.has_lanes(lane, lanes)

  Road {
    cells: List.filled(lanes.size, u32(0)),
    flows: List.filled(lanes.size + 1, u32(0)),
    signals_at: List.filled_by(lanes.size + 1, at => signals.filter(each => each.boundary == at)),
    signals,
    lane,
    room: lanes.map(count => u32(count * lane.room)),
    capacity: lanes.map(count => u32(count * lane.capacity)),
    wave: lane.wave(),
  }
}

// Runs the second that starts at `now`, in which `arriving` units join the line at the entrance.
// In each of the `blocked` cells, a standing bus closes one lane of the way out.
pub fn Road.step(edit self, now: Size, arriving: Size, blocked: [Size] = []) {
  claim @arrived == old @arrived + arriving and @signals == old @signals

  // Traffic moves only by the flows, from each place to the next.
  claim @cells.size == old @cells.size
  claim @waiting == old @waiting + arriving - @flows[0]
  claim every i in 0..@cells.size { @cells[i] == (old @cells)[i] + @flows[i] - @flows[i + 1] }
  claim @departed == old @departed + @flows[@cells.size]

  // Nothing crosses a red signal.
  claim every signal in @signals {
    if signal.is_red(now) { @flows[signal.boundary] == 0 }
  }

  // Nothing else holds traffic back, apart from the lane that a standing bus takes.
  claim every boundary in 0..@flows.size {
    @flows[boundary] == (old self).green_flow(boundary, arriving, blocked)
      or has_red_at(@signals, boundary, now)
  }

  exit = @cells.size
  @arrived += arriving
  @waiting += arriving

  @flows[0] = u32(min(@waiting, can_receive(@cells[0], @room[0], @capacity[0], @wave)))
  @flows[exit] = can_send(@cells[exit - 1], @capacity[exit - 1])
  find_inner_flows(@cells, @room, @capacity, @wave, edit @flows)
  spec open = @flows
  for done, cell in blocked {
    invariant @flows.size == open.size and every boundary in 0..open.size {
      if any each in blocked[..done] { each + 1 == boundary } {
        @flows[boundary] == min(Int(open[boundary]), @capacity[boundary - 1] - @lane.capacity)
      } else {
        @flows[boundary] == open[boundary]
      }
    }

    @flows[cell + 1] = min(@flows[cell + 1], @capacity[cell] - u32(@lane.capacity))
  }

  for signal in @signals {
    if signal.is_red(now) { @flows[signal.boundary] = 0 }
  }

  prove every i in 0..exit {
    @flows[i + 1] <= @cells[i] and @flows[i] <= @room[i] - @cells[i]
  }

  apply_flows(edit @cells, @flows)
  @waiting -= @flows[0]
  @departed += @flows[exit]
}

pub fn Road.on_street(self) -> Int { @arrived - @waiting - @departed }

pub fn Road.entered(self) -> Int { @arrived - @waiting }

pub fn Road.is_red_at(self, boundary: Size, now: Size) -> Bool {
  claim result == has_red_at(@signals, boundary, now)

  @signals_at[boundary].any(signal => signal.is_red(now))
}

// The local speed: the flow that this much traffic can keep up, over that traffic.
pub spec fn Road.local_speed(self, cell: Int) -> Int {
  require 0 <= cell < @cells.size

  traffic = Int(@cells[cell])
  flow = min(traffic, space(traffic, @room[cell], @capacity[cell], @wave))
  if traffic == 0 { cell_parts } else { flow * cell_parts / traffic }
}

pub fn Road.speed_in(self, cell: Size) -> Speed {
  claim result == @local_speed(cell)

  traffic = @cells[cell]
  flow = can_receive(traffic, @room[cell], @capacity[cell], @wave)
  if traffic <= flow { cell_parts } else { Int(flow) * cell_parts / Int(traffic) }
}

// Adds each cell's queue to its total. The queue is the traffic beyond what can flow freely. As a
// share of the most that the cell can queue, it's the share of the time that the cell is at a
// standstill.
pub simd fn Road.add_queued(self, edit totals: [Int]) {
  require totals.size == @cells.size

  for i in 0..totals.size { totals[i] += @cells[i] - can_send(@cells[i], @capacity[i]) }
}

inline fn can_send(traffic: u32, capacity: u32) -> u32 { min(traffic, capacity) }

// The claims show that nothing wraps here or in apply_flows. Overflow checks would halve the speed
// of the vector loops.
inline fn can_receive(traffic: u32, room: u32, capacity: u32, wave: Wave) -> u32 {
  proved require traffic <= room <= max_lanes * max_lane_room
  claim result == space(traffic, room, capacity, wave) and result <= room - traffic

  min(((room -% traffic) *% wave) >> wave_bits, capacity)
}

simd fn find_inner_flows(
  cells: [u32],
  room: [u32],
  capacity: [u32],
  wave: Wave,
  edit flows: [u32],
) {
  require room.size == cells.size, capacity.size == cells.size, flows.size == cells.size + 1
  proved require fits(cells, room, capacity)
  claim flows[0] == (old flows)[0] and flows[cells.size] == (old flows)[cells.size]
  claim every i in 1..cells.size {
    flows[i]
      == min(Int(min(cells[i - 1], capacity[i - 1])), space(cells[i], room[i], capacity[i], wave))
  }

  simd512.enable()
  for i in 1..cells.size {
    sent = can_send(cells[i - 1], capacity[i - 1])
    flows[i] = min(sent, can_receive(cells[i], room[i], capacity[i], wave))
  }
}

simd fn apply_flows(edit cells: [u32], flows: [u32]) {
  require flows.size == cells.size + 1
  proved require every i in 0..cells.size {
    flows[i + 1] <= cells[i] and cells[i] + flows[i] <= max_lanes * max_lane_room
  }

  claim every i in 0..cells.size { cells[i] == (old cells)[i] + flows[i] - flows[i + 1] }
  claim cells.sum() == (old cells).sum() + flows[0] - flows[cells.size]

  simd512.enable()
  for i in 0..cells.size { cells[i] = cells[i] +% flows[i] -% flows[i + 1] }
}
