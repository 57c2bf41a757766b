// The same road as ../road.stet, for n layouts at once. Each cell is 16 bits, so that a vector
// holds 32 of them.
part proofs/road

import cpu/simd512
import ../road { Lane, Lanes, wave_bits }
import ./gate_bits
import ./grid { Grid, row_slots, rows_per_block }
import ./plan { Plan, lanes_at }

// The most traffic that a cell may have room for. That's 6 lanes at 72 km/h, or 10 at 43.
pub const max_room = 65_534

type Row = [u16; row_slots]

// The spare cells after the exit are like the last one, so nothing ever queues in them.
pub type Road<n> {
  pub readonly grid: Grid,
  // The traffic in each slot, in two bytes. Vectors can gather from bytes, but not from u16s.
  pub readonly cells: List<u8>,
  // One for each boundary, as ./gate_bits.stet describes.
  pub readonly gates: List<u32>,
  room: List<u16>,         // what fills each cell, plus the wave's `extra_room`
  limits: List<u16>,       // the most that can cross each boundary in this second
  open_limits: List<u16>,  // the same, if every signal were green
  wave: u16,
  pub readonly plan: ProofOnly<Plan>,
}
  claim @grid.width == n and 1 <= @plan.cell_count < @grid.places()
  claim @room.size == (@grid.rows + 1) * row_slots and @gates.size == @plan.cell_count + 1
  claim fits(@cells, @room, n) and @limits.size == @room.size and @open_limits.size == @room.size
  claim @wave == wave_of(@plan.lane).speed
  claim every boundary, gate in @gates { gate / 2 == @grid.first_slot(boundary) - row_slots }
  claim every k in 0..n {
    every cell in 0..@grid.places() { @is_as_planned(k, cell) }
  }

  claim is_in_bounds(@cells, @grid, @plan)

// The cell has its layout's room. Its way in is shut at a red signal, and never wider than its
// lanes. Past the exit, nothing narrows it.
spec fn Road.is_as_planned(self, k: Int, cell: Int) -> Bool {
  slot = @grid.first_slot(cell) + k
  open = @open_limits.get(slot) else return false
  @room.get(slot) is some(room)
    and room == @plan.room_in(k, cell) + wave_of(@plan.lane).extra_room
    and open <= @plan.full_limit(k, cell)
    and (cell <= @plan.cell_count or open == @plan.full_limit(k, cell))
    and @limits.get(slot) == if @is_red(cell) { 0 } else { open }
}

// No cell is over its room, and those past the exit have no more than a second can bring.
pub spec fn is_in_bounds(cells: [u8], grid: Grid, plan: Plan) -> Bool {
  every k in 0..grid.width {
    every cell in 0..grid.places() {
      traffic = traffic_at(cells, grid, k, cell)
      traffic <= plan.room_in(k, cell)
        and (cell < plan.cell_count or traffic <= plan.full_limit(k, plan.cell_count))
    }
  }
}

pub spec fn shows_red(gates: [u32], boundary: Int) -> Bool {
  gates.get(boundary) is some(gate) and gate % 2 == 1
}

pub spec fn Road.is_red(self, boundary: Int) -> Bool { shows_red(@gates, boundary) }

spec fn traffic_at(cells: [u8], grid: Grid, k: Int, cell: Int) -> Int {
  slot = grid.first_slot(cell) + k
  if 0 <= slot and 2 * slot + 2 <= cells.size { traffic_in(cells, slot) } else { 0 }
}

// The traffic in all of layout k's cells before `end`.
pub spec fn traffic_before(cells: [u8], grid: Grid, k: Int, end: Int) -> Int {
  decreases end
  claim result >= 0

  if end <= 0 {
    0
  } else {
    traffic_before(cells, grid, k, end - 1) + traffic_at(cells, grid, k, end - 1)
  }
}

pub spec fn Road.traffic(self, k: Int, cell: Int) -> Int { traffic_at(@cells, @grid, k, cell) }

pub spec fn Road.on_street(self, k: Int) -> Int {
  traffic_before(@cells, @grid, k, @plan.cell_count)
}

// The model's rule. Nothing crosses a red signal. Any other boundary passes the lesser of what's
// sent from behind and received ahead, up to its limit.
pub spec fn Road.flow(self, k: Int, boundary: Int, sent: Int) -> Int {
  if @is_red(boundary) { return 0 }
  behind = if boundary == 0 { sent } else { @traffic(k, boundary - 1) }
  limit = @open_limits.get(@grid.first_slot(boundary) + k) else 0
  min(min(behind, limit), @plan.space_in(k, boundary, @traffic(k, boundary)))
}

spec fn traffic_in(cells: [u8], slot: Int) -> Int {
  require 0 <= slot, 2 * slot + 2 <= cells.size

  cells.load_le16(2 * slot)
}

// No cell holds more than it has room for, and the top row is a shifted copy of the last.
spec fn fits(cells: [u8], room: [u16], n: Int) -> Bool {
  1 <= n <= row_slots
    and room.size > row_slots
    and room.size % (rows_per_block * row_slots) == row_slots
    and cells.size == 2 * room.size + 2
    and (every slot in row_slots..room.size { traffic_in(cells, slot) <= room[slot] })
    and every k in n..row_slots {
      traffic_in(cells, k) == traffic_in(cells, room.size - row_slots + k - n)
    }
}

// What crossed the two ends of the road in a second.
pub data Crossings<n> { entered: [u16; n], departed: [u16; n] }

// A cell receives its free room times `speed` over 2^16, which takes one vector instruction.
data Wave { speed: u16, extra_room: Int }

spec fn wave_of(lane: Lane) -> Wave {
  opaque

  Wave.of(lane)
}

fn Wave.of(lane: Lane) -> Wave {
  claim never panics
  claim 0 <= result.extra_room <= 1

  // It receives just what the plain road's cell would.
  claim every free in 0..(1 << 16) - result.extra_room {
    (free + result.extra_room) * result.speed / (1 << 16) == free * lane.wave() / (1 << wave_bits)
  }

  speed = lane.wave() << (16 - wave_bits)

  // A whole cell a second doesn't fit, but (x + 1) * 65,535 / 65,536 rounds down to x.
  if speed == 1 << 16 { return Wave { speed: 65_535, extra_room: 1 } }
  Wave { speed: u16(speed), extra_room: 0 }
}

// Returns an empty road with every signal green. `lanes_of` gives a layout's lanes in each cell.
pub fn Road.new<n>(lane: Lane, cell_count: Size, lanes_of: fn(Size) -> List<Lanes>) -> Road<n> {
  require cell_count >= 1
  claim result.plan.lane == lane and result.plan.cell_count == cell_count
  claim result.plan.layouts.size == n and every k in 0..n { result.plan.layouts[k] == lanes_of(k) }
  claim every k in 0..n { result.on_street(k) == 0 }
  claim every boundary: Int { not result.is_red(boundary) }

  grid = Grid.holding(cell_count, n)
  wave = Wave.of(lane)
  prove wave == wave_of(lane)
  proof slots_are_apart(grid)
  spec var layouts: List<List<Int>> = []
  slots = List.filled_by(grid.cell_count(), cell => u32(grid.slot_of(cell)))
  var room = List.filled(grid.slot_count(), u16(0)), limits = List.filled(grid.slot_count(), u16(0))
  for layout in 0..n {
    invariant layouts.size == layout
      and every k, lanes in layouts { lanes == lanes_of(k) and lanes.size == cell_count }
    invariant every k in 0..layout {
      is_filled(room, limits, grid, lane, layouts[k], k, slots.size)
    }

    lanes = lanes_of(layout)
    if lanes.size != cell_count { panic("a layout has lanes for each cell") }
    var behind = lanes[0]
    for cell, slot in slots {
      invariant behind == lanes_at(lanes, cell - 1)
      invariant every k in 0..layout {
        is_filled(room, limits, grid, lane, layouts[k], k, slots.size)
      }

      invariant is_filled(room, limits, grid, lane, lanes, layout, cell)

      here = lanes.get(cell) else behind
      room[slot + layout] = u16(here * lane.room + wave.extra_room)
      limits[slot + layout] = u16(min(behind, here) * lane.capacity)
      behind = here
    }

    spec layouts = layouts + [lanes]
  }

  cells = List.filled(2 * grid.slot_count() + 2, u8(0))  // A gather reads two bytes more.

  Road {
    grid,
    cells,
    gates: slots[..cell_count + 1].map(slot => 2 * (slot - row_slots)),
    room,
    open_limits: limits,
    limits,
    wave: wave.speed,
    plan: proof_only(Plan { lane, cell_count, layouts }),
  }
}

fn Road.slot_of(self, boundary: Size) -> Size {
  claim boundary <= @plan.cell_count and result == @grid.first_slot(boundary)

  Int(gate_bits.offset(@gates[boundary]) / 2) + row_slots
}

// Goes back to what `cells` once held.
pub fn Road.restore(edit self, cells: [u8]) {
  proved require is_in_bounds(cells, @grid, @plan)
  require cells.size == @cells.size
  require every slot in row_slots..@room.size { cells.load_le16(2 * slot) <= @room[slot] }
  require every k in n..row_slots {
    cells.load_le16(2 * k) == cells.load_le16(2 * (@room.size - row_slots + k - n))
  }

  claim @cells == cells

  @cells.copy_from(cells)
}

pub fn Road.set_red(edit self, boundary: Size, is_red: Bool) {
  claim every each: Int {
    @is_red(each) == if each == boundary { is_red } else { (old self).is_red(each) }
  }

  proof slots_are_apart(@grid)
  slot = @slot_of(boundary)
  @gates[boundary] = gate_bits.with_red(@gates[boundary], is_red)
  edit limits = @limits[slot..slot + n]
  if is_red { limits.fill(0) } else { limits.copy_from(@open_limits[slot..slot + n]) }
}

// Only the limits may differ.
pub spec fn Road.has_traffic_of(self, other: Road<n>) -> Bool {
  @cells == other.cells
    and @gates == other.gates
    and @grid == other.grid
    and identical(@plan, other.plan)
}

// The most that can cross a boundary in a second of green.
pub fn Road.limit(self, layout: Size, boundary: Size) -> u16 {
  require layout < n
  claim result <= @plan.full_limit(layout, boundary)

  @open_limits[@slot_of(boundary) + layout]
}

pub fn Road.set_limit(edit self, layout: Size, boundary: Size, limit: u16) {
  require layout < n
  proved require limit <= @plan.full_limit(layout, boundary)

  proof slots_are_apart(@grid)
  slot = @slot_of(boundary) + layout
  @open_limits[slot] = limit
  @limits[slot] = if gate_bits.is_red(@gates[boundary]) { 0 } else { limit }
}

// Runs a second, in which each layout is sent so much from the line at its entrance.
pub inline fn Road.step(edit self, sent: [u16; n]) -> Crossings<n> {
  spec before = old self

  // Traffic moves only by the flows, from each place to the next.
  claim every k in 0..n {
    result.entered[k] == before.flow(k, 0, sent[k])
      and result.departed[k] == before.flow(k, @plan.cell_count, sent[k])
      and every cell in 0..@plan.cell_count {
        @traffic(k, cell)
          == before.traffic(k, cell)
            + before.flow(k, cell, sent[k])
            - before.flow(k, cell + 1, sent[k])
      }
  }

  // So the cells before any boundary gain just what enters, less what crosses it.
  claim every k in 0..n {
    every end in 0..=@plan.cell_count {
      traffic_before(@cells, @grid, k, end)
        == traffic_before(before.cells, @grid, k, end)
          + result.entered[k]
          - before.flow(k, end, sent[k])
    }
  }

  entered = pass_traffic(edit @cells, @room, @limits, @wave, sent)
  prove every k in 0..n {
    every cell in 0..@grid.places() { has_passed(before, @cells, sent, k, cell) }
  } by {
    cell_passes(before, @cells, sent, k, cell)
  }

  prove every k in 0..n { entered[k] == before.flow(k, 0, sent[k]) } by {
    flow_in_is(before, sent, k, 0)
  }

  exit = 2 * @slot_of(@gates.size - 1)
  spare = @cells[exit..exit + 2 * n]
  var departed = [u16(0); n]
  for layout in 0..n { departed[layout] = spare.load_le16(2 * layout) }
  Crossings { entered, departed }
}

// Adds each slot's queue to its total. That's the traffic beyond what can flow `free`.
pub simd fn Road.add_queued(self, free: [u16], edit totals: [u32]) {
  require totals.size == free.size, @cells.size >= 2 * free.size, free.size % row_slots == 0

  simd512.enable()
  for at in row_slots..free.size by row_slots {
    row = load_row(@cells, at)
    for k in 0..row_slots { totals[at + k] += row[k].saturating_sub(free[at + k]) }
  }
}

// The model's rule: a boundary passes the lesser of what's sent from behind and received ahead, up
// to its limit. That's 0 at a red signal.
spec fn flow_into(
  cells: [u8],
  room: [u16],
  limits: [u16],
  wave: Int,
  sent: [u16],
  slot: Int,
) -> Int {
  require row_slots <= slot < room.size, limits.size == room.size, cells.size >= 2 * room.size

  above = slot - row_slots
  behind = if above < sent.size { Int(sent[above]) } else { traffic_in(cells, above) }
  min(min(behind, limits[slot]), (room[slot] - traffic_in(cells, slot)) * wave / (1 << 16))
}

// What leaves a cell is what enters the next. The last spare cell lets everything go.
spec fn flow_out_of(
  cells: [u8],
  room: [u16],
  limits: [u16],
  wave: Int,
  sent: [u16],
  slot: Int,
) -> Int {
  require row_slots <= slot < room.size, limits.size == room.size, cells.size >= 2 * room.size

  next = if slot + row_slots < room.size {
    slot + row_slots
  } else {
    slot - room.size + 2 * row_slots + sent.size
  }

  if slot + sent.size >= room.size { return traffic_in(cells, slot) }
  flow_into(cells, room, limits, wave, sent, next)
}

// Moves the traffic in every cell, and returns how much of `sent` entered the first.
simd fn pass_traffic<n>(
  edit cells: [u8],
  room: [u16],
  limits: [u16],
  wave: u16,
  sent: [u16; n],
) -> [u16; n] {
  require room.size >= 2 * row_slots, limits.size == room.size, cells.size >= 2 * room.size
  proved require fits(cells, room, n)
  claim fits(cells, room, n)
  claim every k in 0..n {
    result[k] == flow_into(old cells, room, limits, wave, sent, row_slots + k)
  }

  claim every slot in row_slots..room.size {
    traffic_in(cells, slot)
      == traffic_in(old cells, slot)
        + flow_into(old cells, room, limits, wave, sent, slot)
        - flow_out_of(old cells, room, limits, wave, sent, slot)
  }

  simd512.enable()
  var here = load_row(cells, 0)
  for k in 0..n { here[k] = sent[k] }
  first_flows = flows_into(load_row(cells, row_slots), here, room, limits, wave, row_slots)

  // A row is stored once the flows out of it are known. The top row gets nonsense until the end.
  block = rows_per_block * row_slots
  var inflow: Row = [0; row_slots], at: Size = 0
  while at + row_slots + block <= room.size {
    invariant at % block == 0 and is_done_up_to(cells, old cells, room, here, inflow, at)
    invariant every k in 0..row_slots {
      if at == 0 {
        here[k] == if k < n { Int(sent[k]) } else { traffic_in(old cells, k) }
      } else {
        inflow[k] == flow_into(old cells, room, limits, wave, sent, at + k)
      }
    }

    invariant every slot in row_slots..at {
      traffic_in(cells, slot)
        == traffic_in(old cells, slot)
          + flow_into(old cells, room, limits, wave, sent, slot)
          - flow_into(old cells, room, limits, wave, sent, slot + row_slots)
    }

    pass_row(edit cells, room, limits, wave, at, edit here, edit inflow)
    pass_row(edit cells, room, limits, wave, at + row_slots, edit here, edit inflow)
    pass_row(edit cells, room, limits, wave, at + 2 * row_slots, edit here, edit inflow)
    pass_row(edit cells, room, limits, wave, at + 3 * row_slots, edit here, edit inflow)
    at += block
  }

  var outflow: Row = [0; row_slots], shifted: Row = [0; row_slots], entered = [u16(0); n]
  for k in 0..row_slots {
    outflow[k] = if k + n < row_slots { first_flows[k + n] } else { here[k] }
  }

  last = after_flows(here, inflow, outflow)
  for k in 0..row_slots {
    shifted[k] = if k < n { 0 } else { last[k - n] }
  }

  store_row(edit cells, at, last)
  store_row(edit cells, 0, shifted)
  for k in 0..n { entered[k] = first_flows[k] }
  entered
}

// The rows before `at` have their new traffic, and the later ones their old. `here` is the old
// traffic of the row at `at`, which has room for `inflow`.
spec fn is_done_up_to(
  cells: [u8],
  before: [u8],
  room: [u16],
  here: Row,
  inflow: Row,
  at: Int,
) -> Bool {
  0 <= at <= room.size - row_slots
    and cells.size == before.size
    and cells.size >= 2 * room.size
    and (every slot in row_slots..room.size { traffic_in(cells, slot) <= room[slot] })
    and (every slot in at..room.size { traffic_in(cells, slot) == traffic_in(before, slot) })
    and every k in 0..row_slots {
      if at == 0 {
        inflow[k] == 0
      } else {
        here[k] == traffic_in(before, at + k) and here[k] + inflow[k] <= room[at + k]
      }
    }
}

// Stores the row at `at`, and moves `here` and `inflow` on to the next.
inline fn pass_row(
  edit cells: [u8],
  room: [u16],
  limits: [u16],
  wave: u16,
  at: Size,
  edit here: Row,
  edit inflow: Row,
) {
  require at + 2 * row_slots <= room.size, limits.size == room.size, cells.size >= 2 * room.size
  proved require at == 0 or at >= row_slots
  proved require is_done_up_to(cells, cells, room, here, inflow, at)
  claim is_done_up_to(cells, old cells, room, here, inflow, at + row_slots)

  ahead = load_row(cells, at + row_slots)
  outflow = flows_into(ahead, here, room, limits, wave, at + row_slots)
  store_row(edit cells, at, after_flows(here, inflow, outflow))
  (here, inflow) = (ahead, outflow)
}

inline fn load_row(cells: [u8], at: Size) -> Row {
  require 2 * (at + row_slots) <= cells.size
  claim every k in 0..row_slots { result[k] == traffic_in(cells, at + k) }

  var row: Row = [0; row_slots]
  for k in 0..row_slots { row[k] = cells.load_le16(2 * (at + k)) }
  row
}

inline fn store_row(edit cells: [u8], at: Size, row: Row) {
  require 2 * (at + row_slots) <= cells.size
  claim every slot in 0..cells.size / 2 {
    traffic_in(cells, slot)
      == if at <= slot < at + row_slots { Int(row[slot - at]) } else { traffic_in(old cells, slot) }
  }

  for k in 0..row_slots { cells.store_le16(2 * (at + k), row[k]) }
}

// The lesser of what's sent from behind and received here, in the row at `at`. The claims show that
// nothing wraps here or in after_flows.
inline fn flows_into(
  here: Row,
  behind: Row,
  room: [u16],
  limits: [u16],
  wave: u16,
  at: Size,
) -> Row {
  require at + row_slots <= room.size, limits.size == room.size
  proved require every k in 0..row_slots { here[k] <= room[at + k] }
  claim every k in 0..row_slots {
    result[k]
        == min(Int(min(behind[k], limits[at + k])), (room[at + k] - here[k]) * wave / (1 << 16))
      and here[k] + result[k] <= room[at + k]
  }

  var flows: Row = [0; row_slots]
  for k in 0..row_slots {
    space = u16((u32(room[at + k] -% here[k]) * u32(wave)) >> 16)
    flows[k] = min(behind[k], min(space, limits[at + k]))
  }

  flows
}

inline fn after_flows(here: Row, inflow: Row, outflow: Row) -> Row {
  proved require every k in 0..row_slots { outflow[k] <= here[k] and here[k] + inflow[k] < 1 << 16 }
  claim every k in 0..row_slots { result[k] == here[k] + inflow[k] - outflow[k] }

  var row: Row = [0; row_slots]
  for k in 0..row_slots { row[k] = here[k] +% inflow[k] -% outflow[k] }
  row
}
