// Buses, which move one by one at the local speed of their lane. They may draw level, but never
// pass each other.
part proofs/buses

import ./road { Road, Speed, cell_parts }
import ./signal { Signal, has_red_at }

// A bus serves a stop in the cell before its boundary, so before any signal that's there.
pub data Stop { boundary: Size, dwell: Size, on: Size, off: Size } where boundary >= 1

// One bus of the timetable, with the riders who are aboard when it reaches the entrance.
pub data Trip { due: Size, riders: Size }

// `turn` is how much traffic has to have entered the road before this bus may.
data WaitingBus { riders: Size, turn: Size }

data Bus {
  riders: Size,
  riders_ahead: Size,
  position: Size = 0,  // in parts of a cell. A bus that's exactly on a boundary hasn't crossed it
  next_stop: Size = 0,
  dwell_left: Size = 0,
}

// The street as a bus sees it. has_bus_lane has an item for each cell.
pub data Course { stops: List<Stop>, has_bus_lane: List<Bool> }
  where every i in 1..stops.size { stops[i - 1].boundary < stops[i].boundary },
    every stop in stops { stop.boundary <= has_bus_lane.size }

// In the second that starts at `now`, a bus only goes forward, no faster than the speed limit, and
// not across a red signal.
pub spec fn is_lawful(signals: [Signal], now: Size, from: Int, to: Int) -> Bool {
  from <= to <= from + cell_parts and every signal in signals {
    if from <= signal.boundary * cell_parts < to { not signal.is_red(now) }
  }
}

// How many more are aboard after so many stops than at the entrance.
pub spec fn riders_gained(stops: [Stop], served: Int) -> Int {
  require 0 <= served <= stops.size

  stops[..served].sum(stop => stop.on - stop.off)
}

// How many get on one bus at the stops that are left after so many.
pub spec fn riders_beyond(stops: [Stop], served: Int) -> Int {
  require 0 <= served <= stops.size

  stops.sum(stop => stop.on) - stops[..served].sum(stop => stop.on)
}

// All who take these trips from anywhere, less those who have got off. The first buses have
// `served` so many stops each, and the rest none. When anyone got on makes no difference.
pub spec fn riders_not_off(stops: [Stop], trips: [Trip], served: [Int]) -> Int {
  require every count in served { 0 <= count <= stops.size }

  trips.sum(trip => trip.riders)
    + trips.size * stops.sum(stop => stop.on)
    - served.sum(count => stops[..count].sum(stop => stop.off))
}

// A bus is due at a stop so many seconds after it's due at the entrance. Alone on an empty street,
// it drives the first cell in the second that it's due, and stands its dwell at each earlier stop.
pub spec fn due_after(stops: [Stop], index: Int) -> Int {
  require 0 <= index < stops.size

  stops[index].boundary - 1 + stops[..index].sum(stop => stop.dwell)
}

// For each rider who gets on one bus at a stop, the time from when it's due at the entrance until
// it's due there. They haven't come yet, so they aren't charged for it.
pub spec fn time_until_due(stops: [Stop]) -> Int {
  range_list(0, stops.size).sum(i => stops[i].on * due_after(stops, i))
}

// A run counts each stop's riders as ahead of their bus from when it's due at the entrance until
// it gets to them. Given that time for so many buses, this returns the part when they were late.
pub fn time_at_stops(stops: [Stop], bus_count: Size, time_ahead: i128) -> i128 {
  claim result == time_ahead - bus_count * time_until_due(stops)

  var until_due = 0, stood = 0
  for i, stop in stops {
    invariant stood == stops[..i].sum(each => each.dwell)
    invariant until_due == range_list(0, i).sum(j => stops[j].on * due_after(stops, j))

    until_due += stop.on * (stop.boundary - 1 + stood)
    stood += stop.dwell
  }

  time_ahead - i128(bus_count) * until_due
}

pub type Fleet {
  pub readonly course: Course,
  pub readonly trips: ProofOnly<List<Trip>> = proof_only([]),  // all that have arrived, in order
  waiting: Deque<WaitingBus> = Deque(),
  buses: Deque<Bus> = Deque(),  // those on the street, with the furthest along first
  pub readonly riders_waiting: Size = 0,
  pub readonly riders_on_street: Size = 0,
  pub readonly riders_ahead: Size = 0,    // who get on these buses at the stops still to come
  on_per_bus: Size,                       // at all the stops together
  pub readonly blocked: List<Size> = [],  // cells where a bus stood in a general lane this second
}
  // Buses keep their order, so the latest trips are waiting, and those before them on the street.
  claim @waiting.size + @buses.size <= @trips.size
  claim every i, bus in @waiting.items() {
    bus.riders == @trips[@trips.size - @waiting.size + i].riders
  }
  claim every i, bus in @buses.items() {
    bus.is_on(@course, @trips[@trips.size - @waiting.size - @buses.size + i])
  }

  // No bus passes another, and no two are at one stop.
  claim every i in 1..@buses.size {
    @course.lets_follow(@buses.items()[i - 1].position, @buses.items()[i].position)
  }

  // Every rider is counted once.
  claim @riders_waiting == @waiting.items().sum(bus => bus.riders)
  claim @riders_on_street == @buses.items().sum(bus => bus.riders)
  claim @on_per_bus == riders_beyond(@course.stops, 0)
  claim @riders_ahead == @waiting.size * @on_per_bus + @buses.items().sum(bus => bus.riders_ahead)

// The bus has missed no stop, only stands at one, and has its trip's riders and the stops' so far.
spec fn Bus.is_on(self, course: Course, trip: Trip) -> Bool {
  stops = course.stops
  @next_stop <= stops.size
    and course.is_before_stop(@position, @next_stop)
    and (@dwell_left == 0 or course.has_stop_at(@position))
    and @riders == trip.riders + riders_gained(stops, @next_stop)
    and @riders_ahead == riders_beyond(stops, @next_stop)
}

// So many seconds after it was due at the entrance, the bus has had time for all its driving and
// standing. So it got to no stop before it was due there.
spec fn Bus.is_not_early(self, stops: [Stop], elapsed: Int) -> Bool {
  @next_stop <= stops.size
    and @position
      <= (elapsed - stops[..@next_stop].sum(stop => stop.dwell) + @dwell_left) * cell_parts
    and every i in 0..@next_stop { due_after(stops, i) < elapsed }
}

pub spec fn Fleet.is_not_early(self, now: Int) -> Bool {
  every i, bus in @buses.items() {
    bus.is_not_early(@course.stops, now - @trips[@gone() + i].due)
  }
}

spec fn Course.has_stop_at(self, position: Int) -> Bool {
  any stop in @stops { position == stop.boundary * cell_parts }
}

// A bus at this position has got to all the stops before this one, and to no other.
spec fn Course.is_before_stop(self, position: Int, next_stop: Int) -> Bool {
  every i, stop in @stops { (i < next_stop) == (stop.boundary * cell_parts <= position) }
}

// One bus is behind the other, or level with it away from any stop.
spec fn Course.lets_follow(self, ahead: Int, behind: Int) -> Bool {
  behind < ahead or (behind == ahead and not @has_stop_at(ahead))
}

// A bus may draw level with the one `ahead`, but stays a cell behind while that one is at a stop.
spec fn Course.limit_behind(self, ahead: Int) -> Int {
  if @has_stop_at(ahead) { ahead - cell_parts } else { ahead }
}

// A bus goes as far as it's `free` to, up to its `limit`, and stands if it's already past that. If
// it goes less far, it's at a stop.
spec fn Course.ends_at(self, to: Int, from: Int, free: Int, limit: Int) -> Bool {
  goal = max(from, min(free, limit))
  to == goal or (to < goal and @has_stop_at(to))
}

// The riders of every bus that has arrived, less those who have got off.
pub spec fn Fleet.not_off(self) -> Int {
  riders_not_off(@course.stops, @trips[@gone()..], @buses.items().map(bus => bus.next_stop))
}

// The trips before this one have left the street.
pub spec fn Fleet.gone(self) -> Int { @trips.size - @waiting.size - @buses.size }

// Where a trip's bus is, on a street of so many cells. That's the entrance until it has entered,
// and just past the exit once it's gone.
pub spec fn Fleet.position_of(self, trip: Int, cell_count: Int) -> Int {
  outside = cell_count * cell_parts + 1
  if trip < @gone() { return outside }
  bus = @buses.items().get(trip - @gone()) else return 0
  min(bus.position, outside)
}

pub fn Fleet.new(take course: Course) -> Fleet {
  claim result.course == old course and result.trips == []

  Fleet { on_per_bus: course.stops.sum(stop => stop.on), course }
}

// Counts the buses that are waiting to enter or on the street.
pub fn Fleet.size(self) -> Int { @waiting.size + @buses.size }

// The bus waits behind every car that came before it, even if a bus lane starts at the entrance.
pub fn Fleet.arrive(edit self, trip: Trip, road: Road) {
  claim @trips == old @trips + [trip]
  claim every now: Int { @is_not_early(now) == (old self).is_not_early(now) }
  claim every cell: Int { @blocks(cell) == (old self).blocks(cell) }
  claim every each: Int {
    @position_of(each, road.cells.size) == (old self).position_of(each, road.cells.size)
  }

  @trips = proof_only(@trips + [trip])
  @waiting.push_back(WaitingBus { riders: trip.riders, turn: road.arrived })
  @riders_waiting += trip.riders
  @riders_ahead += @on_per_bus
}

// Runs the second that starts at `now`. The road has to be as it was at that time.
pub fn Fleet.step(edit self, road: Road, now: Size) {
  spec cell_count = road.cells.size
  proved require @course.has_bus_lane.size == cell_count

  // No bus speeds or runs a red signal. So none can be gone unless it has driven through the exit.
  claim every trip in 0..@trips.size {
    from = (old self).position_of(trip, cell_count)
    is_lawful(road.signals, now, from, @position_of(trip, cell_count))
  }

  claim every trip in 0..@trips.size {
    @has_kept_pace(trip, (old self).position_of(trip, cell_count), road, now)
  }

  // Every bus that has passed the exit is gone, however many did so in this second.
  claim every trip in 0..@trips.size {
    (trip < @gone()) == (@position_of(trip, cell_count) > cell_count * cell_parts)
  }

  claim if (old self).is_not_early(now) and every trip in @trips { trip.due <= now } {
    @is_not_early(now + 1)
  }

  // Cars are blocked just where a bus is standing at a stop in their lanes.
  claim every cell: Int {
    (any each in @blocked { each == cell }) == (old self).blocks(cell)
  }

  limit = @drive_all(road, now)
  @let_out(road.cells.size)
  @admit(road, now, limit)
}

// If a trip's bus is on the street, it has come `from` there at its lane's speed. Only a stop or
// the bus ahead cuts that short.
pub spec fn Fleet.has_kept_pace(self, trip: Int, from: Int, road: Road, now: Size) -> Bool {
  cell_count = road.cells.size
  to = @position_of(trip, cell_count)
  if to == 0 or to > cell_count * cell_parts { return true }

  free = @course.driven_to(road, now, from)
  limit = if trip == 0 { free } else { @course.limit_behind(@position_of(trip - 1, cell_count)) }
  @course.ends_at(to, from, free, limit)
}

pub spec fn Fleet.blocks(self, cell: Int) -> Bool { stands_in(@buses.items(), @course, cell) }

spec fn stands_in(buses: [Bus], course: Course, cell: Int) -> Bool {
  course.has_bus_lane.get(cell) == false and any bus in buses {
    bus.dwell_left > 0 and bus.position == (cell + 1) * cell_parts
  }
}

// Returns how far another bus could go behind them.
fn Fleet.drive_all(edit self, road: Road, now: Size) -> Int {
  claim if (old self).is_not_early(now) { @is_not_early(now + 1) }
  claim @buses.size == old @buses.size and result == @course.limit_for(@buses.items(), @buses.size)
  claim every i, bus in @buses.items() {
    from = (old @buses).items()[i].position
    @course.allows(road, now, from, bus.position, @course.limit_for(@buses.items(), i))
  }

  claim every cell: Int {
    (any each in @blocked { each == cell }) == (old self).blocks(cell)
  }

  @blocked.clear()
  var limit = Int.max_value()
  for i in 0..@buses.size {
    invariant @buses.size == old @buses.size and limit == @course.limit_for(@buses.items(), i)
    invariant @riders_on_street == @buses.items().sum(bus => bus.riders)
    invariant @riders_ahead
      == @waiting.size * @on_per_bus + @buses.items().sum(bus => bus.riders_ahead)
    invariant every j, bus in @buses.items() {
      bus.is_on(@course, @trips[@trips.size - @waiting.size - @buses.size + j])
    }

    invariant every cell: Int {
      (any each in @blocked { each == cell }) == stands_in((old @buses).items()[..i], @course, cell)
    }

    invariant every j in i..@buses.size { @buses.items()[j] == (old @buses).items()[j] }
    invariant every j in 0..i {
      (from, to) = ((old @buses).items()[j].position, @buses.items()[j].position)
      @course.allows(road, now, from, to, @course.limit_for(@buses.items(), j))
    }

    invariant if (old self).is_not_early(now) {
      every j in 0..i {
        @buses.items()[j].is_not_early(@course.stops, now + 1 - @trips[@gone() + j].due)
      }
    }

    spec before = @buses.items()
    edit bus = @buses[i]
    if bus.dwell_left > 0 {
      bus.dwell_left -= 1
      cell = bus.position / cell_parts - 1
      if not @course.has_bus_lane[cell] { @blocked.push(cell) }
    } else {
      @riders_on_street -= bus.riders
      @riders_ahead -= bus.riders_ahead
      bus.drive(@course, road, now, limit)
      @riders_on_street += bus.riders
      @riders_ahead += bus.riders_ahead
    }

    limit = if bus.is_at_stop(@course) { bus.position - cell_parts } else { bus.position }

    // Only this bus has changed, so the sums have changed by just its riders.
    prove @buses.items() == before.with_item_at(i, @buses.items()[i])
    proof sum_with(before, i, @buses.items()[i], each => each.riders)
    proof sum_with(before, i, @buses.items()[i], each => each.riders_ahead)
  }

  limit
}

spec fn Course.limit_for(self, buses: [Bus], index: Int) -> Int {
  require 0 <= index <= buses.size

  if index == 0 { Int.max_value() } else { @limit_behind(buses[index - 1].position) }
}

// The move is lawful, and at the lane's speed unless it ends at a stop or at `limit`.
spec fn Course.allows(self, road: Road, now: Size, from: Int, to: Int, limit: Int) -> Bool {
  is_lawful(road.signals, now, from, to) and @ends_at(to, from, @driven_to(road, now, from), limit)
}

// Removes the buses that have passed the exit.
fn Fleet.let_out(edit self, cell_count: Size) {
  spec before = (old @buses).items()
  proved require @course.has_bus_lane.size == cell_count
  claim are_left_of(@buses.items(), before, cell_count)
  claim every bus in @buses.items() { bus.position <= cell_count * cell_parts }

  while @buses.first() is some(bus) and bus.position > cell_count * cell_parts {
    invariant are_left_of(@buses.items(), before, cell_count)

    @riders_on_street -= bus.riders
    _ = @buses.pop_front()
  }
}

// These are the last of the buses from `before`, and the others have passed the exit.
spec fn are_left_of(buses: [Bus], before: [Bus], cell_count: Int) -> Bool {
  gone = before.size - buses.size
  gone >= 0
    and buses == before[gone..]
    and every i in 0..gone { before[i].position > cell_count * cell_parts }
}

fn Fleet.admit(edit self, road: Road, now: Size, limit: Int) {
  spec before = (old @buses).items()
  proved require @buses.size == 0 or limit == @course.limit_for(@buses.items(), @buses.size)
  claim @gone() == (old self).gone()
  claim before.size <= @buses.size <= before.size + 1
  claim every i, bus in @buses.items() {
    if i < before.size {
      bus == before[i]
    } else {
      @course.allows(road, now, 0, bus.position, limit) and bus.is_not_early(@course.stops, 1)
    }
  }

  next = @waiting.first() else return
  if road.entered() < next.turn { return }

  var bus = Bus { riders: next.riders, riders_ahead: @on_per_bus }
  bus.drive(@course, road, now, limit)
  if bus.position == 0 { return }

  @riders_waiting -= next.riders
  @riders_on_street += bus.riders
  @riders_ahead += bus.riders_ahead - @on_per_bus
  @buses.push_back(bus)
  _ = @waiting.pop_front()
}

// That lasts until it moves off, which may be long after its dwell.
fn Bus.is_at_stop(self, course: Course) -> Bool {
  proved require course.is_before_stop(@position, @next_stop)
  claim result == course.has_stop_at(@position)

  @next_stop > 0 and @position == course.stops[@next_stop - 1].boundary * cell_parts
}

// Only this moves a bus. It goes for a second, but not past `limit` or the next stop, where riders
// get off and on.
fn Bus.drive(edit self, course: Course, road: Road, now: Size, limit: Int) {
  proved require course.is_before_stop(@position, @next_stop)
  claim course.allows(road, now, old @position, @position, limit)
  claim every trip: Trip {
    if (old self).is_on(course, trip) and old @dwell_left == 0 { @is_on(course, trip) }
  }

  claim every elapsed: Int {
    if (old self).is_not_early(course.stops, elapsed) and old @dwell_left == 0 {
      @is_not_early(course.stops, elapsed + 1)
    }
  }

  if limit <= @position { return }

  @position = min(course.reach(road, now, @position), limit)
  if course.stops.get(@next_stop) is some(stop) and @position >= stop.boundary * cell_parts {
    @position = stop.boundary * cell_parts
    @riders += stop.on - stop.off
    @riders_ahead -= stop.on
    @dwell_left = stop.dwell
    @next_stop += 1
  }
}

// The speed of the lane that a bus is in. Nothing slows it in a bus lane, or beyond the exit.
spec fn Course.lane_speed(self, road: Road, cell: Int) -> Int {
  is_shared = 0 <= cell < road.cells.size and @has_bus_lane.get(cell) == false
  if is_shared { road.local_speed(cell) } else { cell_parts }
}

// Where a second's driving ends. That crosses at most one boundary, and any time that's left after
// it is spent at the next cell's speed.
spec fn Course.driven_to(self, road: Road, now: Size, from: Int) -> Int {
  opaque

  cell = (from + cell_parts - 1) / cell_parts - 1
  edge = (cell + 1) * cell_parts
  speed = @lane_speed(road, cell)
  next_speed = if has_red_at(road.signals, cell + 1, now) { 0 } else { @lane_speed(road, cell + 1) }
  if from == edge { return edge + next_speed }
  if from + speed <= edge { return from + speed }
  edge + next_speed * (from + speed - edge) / speed
}

fn Course.reach(self, road: Road, now: Size, position: Size) -> Size {
  claim result == @driven_to(road, now, position)
  claim is_lawful(road.signals, now, position, result)

  boundary = position.ceil_div(cell_parts)
  edge = boundary * cell_parts
  speed = if position == edge { cell_parts } else { @speed_in(road, boundary - 1) }
  if position + speed <= edge { return position + speed }
  if road.is_red_at(boundary, now) { return edge }

  edge + @speed_in(road, boundary) * (position + speed - edge) / speed
}

fn Course.speed_in(self, road: Road, cell: Size) -> Speed {
  claim result == @lane_speed(road, cell)

  if cell >= road.cells.size or @has_bus_lane[cell] { cell_parts } else { road.speed_in(cell) }
}
