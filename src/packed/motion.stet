// Moves a bus of each layout at once, by the same rule as ../buses.stet.
import cpu/simd
import cpu/simd512
import ../road as plain { cell_part_bits, cell_parts, wave_bits }
import ./gate_bits
import ./grid { row_slots }
import ./road { shows_red }

// So that a position fits in an i32.
pub const max_cells = 32_000

// A bus gets at most a cell past the exit before it's removed, so it never gets this many. That's
// where its last zone ends, and where its next stop is once it has served them all.
pub const out_of_reach = 2

// In parts of a cell. A bus that's exactly on a boundary hasn't crossed it.
pub type Position = i32 where 0 <= it <= (max_cells + out_of_reach) * cell_parts

// No bus is ever at this position.
const nowhere: i32 = -1

// The first boundary that a bus here hasn't crossed.
inline fn next_boundary(position: Position) -> i32 {
  (position + (cell_parts - 1)) >> cell_part_bits
}

// How far it is to that boundary.
inline fn gap_to_boundary(position: Position) -> i32 { -position & (cell_parts - 1) }

type Units = i32 where 0 <= it <= 65_535
type Wave = i32 where 0 <= it <= 1 << wave_bits

// A cell's traffic flows freely up to `free`, and slows to nothing at `room`.
pub data Curve { free: Units, room: Units }

// Nothing slows a bus in a bus lane, or off the street.
pub const always_free = Curve { free: 65_535, room: 0 }

// What it takes to move one bus. With its defaults, this stands for no bus, and never moves.
pub data Motion {
  position: Position = 0,
  stops_at: Position = 0,
  stopped_at: i32 = nowhere,  // the latest stop at which it has finished its dwell
  // The bus raises an alert when it gets this far, and in the last second of `rest`.
  alert_at: i32 = i32.max_value(),
  rest: u32 = 0,
  // The two cells that meet at the first boundary that it hasn't crossed.
  here: Curve = always_free,
  ahead: Curve = always_free,
}

// A Motion for each layout. The first Tier has the bus that's furthest along in each, and so on.
pub type Tier<n> {
  pub readonly position: [Position; n] = [0; n],
  pub readonly stops_at: [Position; n] = [0; n],
  stopped_at: [i32; n] = [nowhere; n],
  alert_at: [i32; n] = [i32.max_value(); n],
  rest: [u32; n] = [0; n],
  free_here: [Units; n] = [always_free.free; n],
  room_here: [Units; n] = [always_free.room; n],
  free_ahead: [Units; n] = [always_free.free; n],
  room_ahead: [Units; n] = [always_free.room; n],
}

pub fn Tier.new<n>() -> Tier<n> { Tier {} }

pub inline fn Tier.get(self, k: Size) -> Motion {
  Motion {
    position: @position[k],
    stops_at: @stops_at[k],
    stopped_at: @stopped_at[k],
    alert_at: @alert_at[k],
    rest: @rest[k],
    here: Curve { free: @free_here[k], room: @room_here[k] },
    ahead: Curve { free: @free_ahead[k], room: @room_ahead[k] },
  }
}

pub inline fn Tier.set(edit self, k: Size, motion: Motion) {
  @position[k] = motion.position
  (@stops_at[k], @stopped_at[k]) = (motion.stops_at, motion.stopped_at)
  (@alert_at[k], @rest[k]) = (motion.alert_at, motion.rest)
  (@free_here[k], @room_here[k]) = (motion.here.free, motion.here.room)
  (@free_ahead[k], @room_ahead[k]) = (motion.ahead.free, motion.ahead.room)
}

// How far layout k's next bus may go. That's level with this one, unless this one is at a stop.
inline fn Tier.limit_behind(self, k: Size) -> i32 {
  position = @position[k]
  is_at_stop = (position == @stops_at[k]) | (position == @stopped_at[k])
  if is_at_stop { position - cell_parts } else { position }
}

// What a tier's buses find around them in one second.
pub type Outlook<n> {
  gate: [u32; n] = [0; n],
  traffic_here: [Units; n] = [0; n],
  traffic_ahead: [Units; n] = [0; n],
  speed_here: [F32; n] = [0.0; n],
  speed_ahead: [F32; n] = [0.0; n],
}

pub fn Outlook.new<n>() -> Outlook<n> { Outlook {} }

// The layouts, as bits, whose bus in this tier needs attention.
pub data Alert { tier: u32, layouts: u16 }

// A bus goes forward by at most a cell, and stays behind a red gate.
pub spec fn obeys_gates(gates: [u32], from: Int, to: Int) -> Bool {
  boundary = (from + cell_parts - 1) / cell_parts
  from <= to <= from + cell_parts
    and (to <= boundary * cell_parts or not shows_red(gates, boundary))
}

// Each bus of the tier has done that, and hasn't gone past its stop.
pub spec fn Tier.has_driven(self, before: Tier<n>, gates: [u32]) -> Bool {
  @stops_at == before.stops_at and every k in 0..n {
    obeys_gates(gates, before.position[k], @position[k])
      and @position[k] <= max(before.position[k], @stops_at[k])
  }
}

// Each bus of the tier that has moved is within the limit that the one `ahead` sets.
pub spec fn Tier.keeps_behind(self, before: Tier<n>, ahead: Tier<n>) -> Bool {
  every k in 0..n {
    @position[k] <= max(before.position[k], ahead.limit_behind(k))
  }
}

// So it is with the first so many tiers, and the others haven't been touched.
pub spec fn have_driven<n>(tiers: [Tier<n>], before: [Tier<n>], gates: [u32], count: Int) -> Bool {
  tiers.size == before.size and every i, tier in tiers {
    if i < count {
      tier.has_driven(before[i], gates) and (i == 0 or tier.keeps_behind(before[i], tiers[i - 1]))
    } else {
      tier == before[i]
    }
  }
}

// After so many tiers, `drive` looks for a pile of buses to skip.
const tiers_at_once = 32

// Drives every bus for a second, and returns how many of the alerts it has filled in.
// Each stage takes long to answer, so it has a loop of its own, in which the tiers can overlap.
pub simd fn drive<n>(
  edit tiers: [Tier<n>],
  edit outlooks: [Outlook<n>],
  edit alerts: [Alert],
  cells: [u8],
  gates: [u32],
  wave: Wave,
) -> Size {
  require outlooks.size == tiers.size, alerts.size == tiers.size, cells.size >= 2 * row_slots
  claim have_driven(tiers, old tiers, gates, tiers.size)

  simd512.enable()
  simd.enable_gathers()
  if n == 1 {
    return drive_singly(edit tiers, edit alerts, cells, gates, wave)
  }

  var start = 0, alert_count = 0
  while start < tiers.size {
    // A tier that was skipped counts as driven, since its buses had to stand still.
    invariant start >= 0 and have_driven(tiers, old tiers, gates, start)

    end = min(start + tiers_at_once, tiers.size)
    for i in start..end {
      invariant every j in start..i { outlooks[j].has_gates(tiers[j], gates) }

      outlooks[i].find_gates(tiers[i], gates)
    }

    for i in start..end { outlooks[i].find_traffic(cells) }

    for i in start..end { outlooks[i].find_speeds(tiers[i], wave) }

    var limit = [i32.max_value(); n]
    if start > 0 {
      for k in 0..n { limit[k] = tiers[start - 1].limit_behind(k) }
    }

    last_before = tiers[end - 1].position
    for i in start..end {
      invariant have_driven(tiers, old tiers, gates, i)
      invariant every k in 0..n { i == 0 or limit[k] == tiers[i - 1].limit_behind(k) }

      layouts = tiers[i].move(outlooks[i], edit limit)
      alerts[alert_count] = Alert { tier: u32(i), layouts }
      alert_count += Int(layouts != 0)
    }

    // The stages work on a group of tiers at once, so a pile can only be skipped between groups.
    // It's one if the group's last tier has stood still in every layout.
    is_pile = end < tiers.size and tiers[end - 1].position == last_before
    start = if is_pile { end_of_pile(tiers, end - 1) } else { end }
  }

  alert_count
}

// Thousands of buses can pile up behind a stop. Those that are level with one that hasn't moved
// can't move either, and aren't at the stop, so they're skipped. This returns the tier after them.
fn end_of_pile<n>(tiers: [Tier<n>], standing: Size) -> Size {
  claim standing < result <= tiers.size

  position = tiers[standing].position
  standing + 1 + tiers[standing + 1..].partition_point(tier => tier.position == position)
}

spec fn Outlook.has_gates(self, tier: Tier<n>, gates: [u32]) -> Bool {
  every k in 0..n {
    gates.get((tier.position[k] + cell_parts - 1) / cell_parts) == @gate[k]
  }
}

inline fn Outlook.find_gates(edit self, tier: Tier<n>, gates: [u32]) {
  claim @has_gates(tier, gates)

  for k in 0..n { @gate[k] = gates[next_boundary(tier.position[k])] }
}

inline fn Outlook.find_traffic(edit self, cells: [u8]) {
  require cells.size >= 2 * row_slots

  ahead = cells[2 * row_slots..]
  var at = [u32(0); n]
  for k in 0..n { at[k] = gate_bits.offset_in_layout(@gate[k], k) }
  for k in 0..n { @traffic_here[k] = i32(cells.load_le32(at[k]) & 0xffff) }
  for k in 0..n { @traffic_ahead[k] = i32(ahead.load_le32(at[k]) & 0xffff) }
}

inline fn Outlook.find_speeds(edit self, tier: Tier<n>, wave: Wave) {
  for k in 0..n {
    @speed_here[k] = speed_in(@traffic_here[k], tier.free_here[k], tier.room_here[k], wave)
    @speed_ahead[k] = speed_in(@traffic_ahead[k], tier.free_ahead[k], tier.room_ahead[k], wave)
  }
}

// No bus passes a red gate, or its `limit`, which is then set for the one behind. Returns the
// layouts, as bits, whose bus needs attention.
inline fn Tier.move(edit self, outlook: Outlook<n>, edit limit: [i32; n]) -> u16 {
  claim every k in 0..n {
    from = Int((old @position)[k])
    gap = (cell_parts - from % cell_parts) % cell_parts
    from <= @position[k] <= from + cell_parts
      and (@position[k] <= from + gap or outlook.gate[k] % 2 == 0)
      and @position[k] <= max(from, min(@stops_at[k], (old limit)[k]))
      and limit[k] == @limit_behind(k)
  }

  for k in 0..n {
    position = @position[k]
    distance = advance(position, outlook.speed_here[k], outlook.speed_ahead[k])
    gap = gap_to_boundary(position)
    goal = position + if gate_bits.is_red(outlook.gate[k]) { min(distance, gap) } else { distance }
    @position[k] = max(position, min(min(goal, @stops_at[k]), limit[k]))
    limit[k] = @limit_behind(k)
  }

  var layouts: u32 = 0
  for k in 0..n {
    is_due = (@position[k] >= @alert_at[k]) | (@rest[k] == 1)
    layouts |= if is_due { u32(1) << k } else { 0 }
  }

  for k in 0..n { @rest[k] = max(@rest[k], 1) - 1 }
  u16(layouts)
}

// With only one layout, it's quicker to skip the work that a bus doesn't need.
inline fn drive_singly<n>(
  edit tiers: [Tier<n>],
  edit alerts: [Alert],
  cells: [u8],
  gates: [u32],
  wave: Wave,
) -> Size {
  claim if n == 1 { have_driven(tiers, old tiers, gates, tiers.size) }

  var ahead = Int.max_value(), i = 0, alert_count = 0
  while i < tiers.size {
    invariant 0 <= i <= tiers.size and if n == 1 { have_driven(tiers, old tiers, gates, i) }
    invariant ahead == if i == 0 { Int.max_value() } else { Int(tiers[i - 1].position[0]) }

    // A bus that's two cells ahead can't hold this one up, even at a stop.
    before = tiers[i].position[0]
    var end: i32 = tiers[i].stops_at[0]
    if Int(before) + 2 * cell_parts > ahead { end = min(end, tiers[i - 1].limit_behind(0)) }

    edit tier = tiers[i]
    var position = before, is_due = false
    if before < end {
      distance = max(advance_singly(tier.get(0), cells, gates, wave), 0)
      position = i32(min(before + distance, end))
      tier.position[0] = position
      is_due = position >= tier.alert_at[0]
    } else if tier.rest[0] > 0 {
      tier.rest[0] -= 1
      is_due = tier.rest[0] == 0
    }

    if is_due {
      alerts[alert_count] = Alert { tier: u32(i), layouts: 1 }
      alert_count += 1
    }

    // Unlike `drive`, this can skip after any bus. Many stand still alone, and a search after each
    // would be wasted, so it's only a pile if this one was already level with the bus ahead.
    is_pile = before == ahead
    i = if is_pile { end_of_pile(tiers, i) } else { i + 1 }
    ahead = position
  }

  alert_count
}

inline fn advance_singly(motion: Motion, cells: [u8], gates: [u32], wave: Wave) -> Int {
  claim obeys_gates(gates, motion.position, motion.position + max(result, 0))

  gate = gates[next_boundary(motion.position)]
  at = Int(gate_bits.offset(gate))
  gap = Int(gap_to_boundary(motion.position))
  speed = if gap == 0 { cell_parts } else { motion.here.speed(cells.load_le16(at), wave) }
  if speed <= gap { return speed }
  if gate_bits.is_red(gate) { return gap }

  next_speed = motion.ahead.speed(cells.load_le16(at + 2 * row_slots), wave)
  if next_speed == speed { speed } else { gap + next_speed * (speed - gap) / speed }
}

inline fn Curve.speed(self, traffic: Units, wave: Wave) -> Int {
  if traffic <= @free { cell_parts } else { Int(@flow(traffic, wave)) * cell_parts / traffic }
}

// The flow that a queue of this much traffic can keep up. The local speed is that over the traffic.
inline fn Curve.flow(self, traffic: Units, wave: Wave) -> i32 {
  min(((@room - traffic) * wave) >> wave_bits, @free)
}

// Vectors have no integer division, so speeds are whole numbers in floats.
const full_speed = F32(cell_parts)

inline fn speed_in(traffic: Units, free: Units, room: Units, wave: Wave) -> F32 {
  flow = Curve { free, room }.flow(traffic, wave)
  slow = quotient(F32(flow) * full_speed, F32(traffic))
  if traffic <= free { full_speed } else { slow }
}

// Returns how far a second's driving goes. That crosses at most one boundary, and any time that's
// left after it is spent at the next cell's speed.
inline fn advance(position: Position, speed: F32, next_speed: F32) -> i32 {
  claim 0 <= result <= cell_parts

  gap = F32(gap_to_boundary(position))
  crossing = gap + scaled(next_speed, speed - gap, speed)
  distance = if gap == 0.0 { next_speed } else if speed <= gap { speed } else { crossing }
  i32(distance.to_int_clamped(0, cell_parts))
}

// Divides whole numbers and rounds down, if that's at most 2^16. The floats' own quotient may have
// been rounded up to the next whole number, and then the remainder is negative.
inline fn quotient(amount: F32, divisor: F32) -> F32 {
  guess = (amount / divisor).floor()
  if guess.mul_add(divisor, -amount) > 0.0 { guess - 1.0 } else { guess }
}

// The same for amount * part / whole, whose product may be too long for a float.
inline fn scaled(amount: F32, part: F32, whole: F32) -> F32 {
  product = amount * part
  lost = amount.mul_add(part, -product)
  guess = (product / whole + 0.25).floor()
  if guess.mul_add(whole, -product) > lost { guess - 1.0 } else { guess }
}
