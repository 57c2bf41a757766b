// The same buses as ../buses.stet, for n layouts at once. ./motion.stet drives them, and this sees
// to the few that have just entered, left, or got to a stop or another kind of lane.
import ../demand { Demand }
import ../road as plain { cell_parts }
import ../street { Layout, Street }
import ./motion { Curve, Motion, Outlook, Position, Rank, Report, always_free, drive }
import ./road { Road }

// Counts something over time, without being told of each second that passes.
pub type Tally { count: Int = 0, head_start: Int = 0 }

fn Tally.add(edit self, change: Int, now: Size) {
  @count += change
  @head_start += change * now
}

// The sum of the count over all the seconds before `now`.
pub fn Tally.total(self, now: Size) -> Size { @count * now - @head_start }

// Adds the time of so many more `rounds`, each like the one of so many `seconds` from `first` to
// `last`.
fn Tally.repeat(edit self, first: Tally, last: Tally, rounds: Size, seconds: Size) {
  each_round = first.count * seconds - (last.head_start - first.head_start)
  @head_start += rounds * (@count * seconds - each_round)
}

// The cells before `end` that have one curve.
data Zone { end: Size, curve: Curve }

type Stage =
  | at_entrance
  | driving
  | at_stop(u16?)  // If it has closed a general lane, this is the limit that it replaced.

data Bus { riders: i32, stage: Stage = :at_entrance, next_stop: u32 = 0, zone_ends_at: i32 = 0 }

// One layout's buses.
pub type Line {
  buses: List<Bus> = [],  // from the furthest along, to any that may enter next
  pub readonly entered: Size = 0,
  pub readonly riders_waiting: Tally = Tally {},
  pub readonly riders_on_street: Tally = Tally {},
  pub readonly vehicles: Tally = Tally {},
}

pub fn Line.is_empty(self) -> Bool { @vehicles.count == 0 }

// Counts the buses that are waiting to enter or on the street.
pub fn Line.size(self) -> Int { @vehicles.count }

pub type Fleet<n> {
  street: read Street,
  demand: read Demand,
  wave: i32,
  zones: List<List<Zone>>,
  pub readonly lines: List<Line>,
  pub readonly next_trip: Size = 0,
  ranks: List<Rank<n>> = [],
  outlooks: List<Outlook<n>> = [],
  reports: List<Report> = [],
  report_count: Size = 0,
  // How much traffic has to have entered before each layout's next bus may, if it's waiting for
  // that.
  next_turn: [Int; n] = [Int.max_value(); n],
}

pub fn Fleet.new<n>(street: read Street, demand: read Demand, layouts: [Layout]) -> Fleet<n> {
  from street, demand
  require layouts.size == n

  zones = layouts.map(layout => zones_of(street, layout))
  Fleet { street, demand, wave: i32(street.lane.wave()), zones, lines: List.filled(n, Line {}) }
}

fn zones_of(street: Street, layout: Layout) -> List<Zone> {
  var zones: List<Zone> = [Zone { end: 0, curve: always_free }]
  for cell, lanes in street.lanes {
    curve = if layout.has_bus_lane(cell) {
      always_free
    } else {
      Curve { free: i32(lanes * street.lane.capacity), room: i32(lanes * street.lane.room) }
    }

    if cell > 0 and zones[zones.size - 1].curve == curve { _ = zones.pop() }
    zones.push(Zone { end: cell + 1, curve })
  }

  zones.push(Zone { end: street.lanes.size + 2, curve: always_free })
  zones
}

// Begins the second that starts at `now`, before the road runs it. So far, `arrived` units have
// come, and in each layout so many of them are `waiting` to enter.
pub inline fn Fleet.start_second(
  edit self,
  road: Road<n>,
  arrived: Size,
  waiting: [Size; n],
  now: Size,
) {
  while @demand.trips.get(@next_trip) is some(trip) and trip.due <= now {
    @arrive(trip.riders, arrived, now)
  }

  var may_enter: u32 = 0
  for k in 0..n {
    may_enter |= if arrived - waiting[k] >= @next_turn[k] { u32(1) << k } else { 0 }
  }

  while may_enter != 0 {
    @bring_to_entrance(may_enter.trailing_zeros())
    may_enter &= may_enter - 1
  }

  @report_count = drive(edit @ranks, edit @outlooks, edit @reports, road.cells, road.gates, @wave)
}

// Ends that second, after the road has run it.
pub inline fn Fleet.end_second(edit self, edit road: Road<n>, now: Size) {
  // A bus that leaves moves the others up a rank, so the first rank goes last.
  for i in reverse 0..@report_count {
    report = @reports[i]
    var layouts = report.layouts
    while layouts != 0 {
      @attend_to(layouts.trailing_zeros(), report.rank, edit road, now)
      layouts &= layouts - 1
    }
  }
}

fn Fleet.arrive(edit self, riders: Size, turn: Size, now: Size) {
  for k in 0..n {
    edit line = @lines[k]
    if line.entered == @next_trip { @next_turn[k] = turn }
    line.riders_waiting.add(riders, now)
    line.vehicles.add(1, now)
  }

  @next_trip += 1
}

// The bus waits behind every car that came before it.
fn turn_of(demand: Demand, trip: Size, next_trip: Size) -> Int {
  if trip < next_trip { demand.traffic_before(demand.trips[trip].due) } else { Int.max_value() }
}

fn Fleet.bring_to_entrance(edit self, k: Size) {
  if @lines[k].buses.size == @ranks.size {
    @ranks.push(Rank.new<n>())
    @size_scratch()
  }

  edit line = @lines[k]
  var bus = Bus { riders: i32(@demand.trips[line.entered].riders) }
  var motion = Motion { stops_at: stop_position(@street, 0) }
  look_ahead(@zones[k], edit bus, edit motion)
  motion.report_at = bus.zone_ends_at
  @ranks[line.buses.size].set(k, motion)
  line.buses.push(bus)
  @next_turn[k] = Int.max_value()
}

fn Fleet.attend_to(edit self, k: Size, rank: Size, edit road: Road<n>, now: Size) {
  street = @street
  var motion = @ranks[rank].get(k)
  boundary = Int(motion.position).ceil_div(cell_parts)
  if boundary > street.lanes.size { return @remove_first(k, now) }

  edit line = @lines[k]
  edit bus = line.buses[rank]
  if bus.stage is :at_entrance {
    bus.stage = :driving
    line.riders_waiting.add(-bus.riders, now)
    line.riders_on_street.add(bus.riders, now)
    line.entered += 1
    @next_turn[k] = turn_of(@demand, line.entered, @next_trip)
  }

  if motion.position >= bus.zone_ends_at { look_ahead(@zones[k], edit bus, edit motion) }

  if bus.stage is :driving and motion.position == motion.stops_at {
    stop = street.stops[bus.next_stop]
    bus.riders += i32(stop.on - stop.off)
    line.riders_on_street.add(stop.on - stop.off, now)
    motion.rest = u32(stop.dwell)
    bus.stage = :at_stop(none)
    if motion.here != always_free {
      open = road.limit(k, boundary)
      road.set_limit(k, boundary, closed_limit(street, motion, open))
      bus.stage = :at_stop(open)
    }
  }

  if bus.stage is :at_stop(closed) and motion.rest == 0 {
    if closed is some(open) { road.set_limit(k, boundary, open) }
    bus.stage = :driving
    bus.next_stop += 1
    motion.stops_at = stop_position(street, bus.next_stop)
  }

  motion.report_at = if bus.stage is :driving {
    min(bus.zone_ends_at, motion.stops_at)
  } else {
    bus.zone_ends_at
  }

  @ranks[rank].set(k, motion)
}

fn Fleet.remove_first(edit self, k: Size, now: Size) {
  edit line = @lines[k]
  bus = line.buses.remove(0)
  line.riders_on_street.add(-bus.riders, now)
  line.vehicles.add(-1, now)
  for rank in 0..line.buses.size { @ranks[rank].set(k, @ranks[rank + 1].get(k)) }
  @ranks[line.buses.size].set(k, Motion {})
  if @lines.all(each => each.buses.size < @ranks.size) {
    _ = @ranks.pop()
    @size_scratch()
  }
}

// The most that can pass a bus that's standing in a general lane.
fn closed_limit(street: Street, motion: Motion, open: u16) -> u16 {
  min(open, u16(motion.here.free - street.lane.capacity))
}

// All of a fleet that changes.
pub type Snapshot<n> { ranks: List<Rank<n>>, lines: List<Line>, next_trip: Size }

pub fn Fleet.snapshot(self) -> Snapshot<n> {
  Snapshot { ranks: @ranks, lines: @lines, next_trip: @next_trip }
}

// Says whether the buses are just as they were then, with none still in line either time.
pub fn Fleet.is_like(self, before: Snapshot<n>) -> Bool {
  for k, line in @lines {
    other = before.lines[k]
    if line.buses != other.buses or max(line.size(), other.size()) > line.buses.size {
      return false
    }
  }

  @ranks == before.ranks
}

// Goes to where it would be so many `rounds` after `landing`, if each is like the one since
// `first`.
pub fn Fleet.jump(
  edit self,
  first: Snapshot<n>,
  take landing: Snapshot<n>,
  rounds: Size,
  seconds: Size,
  edit road: Road<n>,
) {
  @set_stop_limits(edit road, closed: false)
  trips = rounds * (@next_trip - first.next_trip)
  for k, edit line in landing.lines {
    (before, after) = (first.lines[k], @lines[k])
    line.entered += trips
    line.riders_waiting.repeat(before.riders_waiting, after.riders_waiting, rounds, seconds)
    line.riders_on_street.repeat(before.riders_on_street, after.riders_on_street, rounds, seconds)
    line.vehicles.repeat(before.vehicles, after.vehicles, rounds, seconds)
  }

  @next_trip = landing.next_trip + trips
  (@ranks, @lines) = (landing.ranks, landing.lines)
  @size_scratch()
  for k, line in @lines {
    is_at_entrance = line.buses.last()?.stage is some(:at_entrance)
    @next_turn[k] = if is_at_entrance {
      Int.max_value()
    } else {
      turn_of(@demand, line.entered, @next_trip)
    }
  }

  @set_stop_limits(edit road, closed: true)
}

// Closes or opens each lane that a bus is standing in.
fn Fleet.set_stop_limits(self, edit road: Road<n>, closed: Bool) {
  for k, line in @lines {
    for rank, bus in line.buses {
      :at_stop(some(open)) = bus.stage else continue
      motion = @ranks[rank].get(k)
      limit = if closed { closed_limit(@street, motion, open) } else { open }
      road.set_limit(k, motion.position / cell_parts, limit)
    }
  }
}

// `drive` needs one of each for every rank.
fn Fleet.size_scratch(edit self) {
  @outlooks.truncate(@ranks.size)
  @outlooks.grow_to(@ranks.size, Outlook.new<n>())
  @reports.truncate(@ranks.size)
  @reports.grow_to(@ranks.size, Report { rank: 0, layouts: 0 })
}

// After the last stop, this is past the exit.
fn stop_position(street: Street, index: Size) -> Position {
  i32((street.stops.get(index)?.boundary else street.lanes.size + 1) * cell_parts)
}

// Finds the curves on both sides of the bus's next boundary, and how far it can go with those.
fn look_ahead(zones: [Zone], edit bus: Bus, edit motion: Motion) {
  boundary = Int(motion.position).ceil_div(cell_parts)
  index = zones.partition_point(zone => zone.end < boundary)
  here = zones[index]
  is_at_end = here.end == boundary
  (motion.here, motion.ahead) = (here.curve, zones[index + Int(is_at_end)].curve)
  bus.zone_ends_at = i32((here.end - Int(not is_at_end)) * cell_parts + 1)
}
