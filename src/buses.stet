// Buses, which move one by one at the local speed of their lane, and never pass each other.
import ./road { Road, Speed, cell_parts }

// A bus serves a stop in the cell before its boundary, so before any signal that's there.
pub data Stop { boundary: Size, dwell: Size, on: Size, off: Size } where boundary >= 1

// One bus of the timetable, with the riders who are aboard when it reaches the entrance.
pub data Trip { due: Size, riders: Size }

// `turn` is how much traffic has to have entered the road before this bus may.
data WaitingBus { riders: Size, turn: Size }

data Bus {
  riders: Size,
  position: Size = 0,  // in parts of a cell. A bus that's exactly on a boundary hasn't crossed it
  next_stop: Size = 0,
  dwell_left: Size = 0,
}

// The street as a bus sees it. The stops are in order, and has_bus_lane has an item for each cell.
pub data Course { stops: List<Stop>, has_bus_lane: List<Bool> }

pub type Fleet {
  course: Course,
  line: Deque<WaitingBus> = Deque(),
  buses: Deque<Bus> = Deque(),  // those on the street, with the furthest along first
  pub readonly riders_waiting: Size = 0,
  pub readonly riders_on_street: Size = 0,
  pub readonly blocked: List<Size> = [],  // cells where a bus stood in a general lane this second
}

pub fn Fleet.new(take course: Course) -> Fleet { Fleet { course } }

// Counts the buses that are waiting to enter or on the street.
pub fn Fleet.size(self) -> Int { @line.size + @buses.size }

// The bus waits behind every car that came before it, even if a bus lane starts at the entrance.
pub fn Fleet.arrive(edit self, trip: Trip, road: Road) {
  @line.push_back(WaitingBus { riders: trip.riders, turn: road.arrived })
  @riders_waiting += trip.riders
}

// Runs the second that starts at `now`. The road has to be as it was at that time.
pub fn Fleet.step(edit self, road: Road, now: Size) {
  @blocked.clear()
  var limit = Int.max_value()
  for i in 0..@buses.size {
    edit bus = @buses[i]
    if bus.dwell_left > 0 {
      bus.dwell_left -= 1
      cell = bus.position / cell_parts - 1
      if not @course.has_bus_lane[cell] { @blocked.push(cell) }
    } else {
      @riders_on_street -= bus.riders
      bus.drive(@course, road, now, limit)
      @riders_on_street += bus.riders
    }

    limit = bus.position - cell_parts
  }

  if @buses.first() is some(bus) and bus.position > road.cells.size * cell_parts {
    @riders_on_street -= bus.riders
    _ = @buses.pop_front()
  }

  @admit(road, now, limit)
}

fn Fleet.admit(edit self, road: Road, now: Size, limit: Int) {
  next = @line.first() else return
  if road.entered() < next.turn { return }

  var bus = Bus { riders: next.riders }
  bus.drive(@course, road, now, limit)
  if bus.position == 0 { return }

  @riders_waiting -= next.riders
  @riders_on_street += bus.riders
  @buses.push_back(bus)
  _ = @line.pop_front()
}

// Only this moves a bus. It goes for a second, but not past `limit` or the next stop, where riders
// get off and on.
fn Bus.drive(edit self, course: Course, road: Road, now: Size, limit: Int) {
  claim @position <= old @position + cell_parts
  claim not runs_red(road, now, old @position, @position)

  if limit <= @position { return }

  @position = min(course.reach(road, now, @position), limit)
  if course.stops.get(@next_stop) is some(stop) and @position >= stop.boundary * cell_parts {
    @position = stop.boundary * cell_parts
    @riders += stop.on - stop.off
    @dwell_left = stop.dwell
    @next_stop += 1
  }
}

spec fn runs_red(road: Road, now: Size, from: Int, to: Int) -> Bool {
  any signal in road.signals {
    signal.is_red(now) and from <= signal.boundary * cell_parts < to
  }
}

// Returns where a second's driving ends. That crosses at most one boundary, and any time that's
// left after it is spent at the next cell's speed.
fn Course.reach(self, road: Road, now: Size, position: Size) -> Size {
  claim position <= result <= position + cell_parts
  claim not runs_red(road, now, position, result)

  boundary = position.ceil_div(cell_parts)
  edge = boundary * cell_parts
  speed = if position == edge { cell_parts } else { @speed_in(road, boundary - 1) }
  if position + speed <= edge { return position + speed }
  if road.is_red_at(boundary, now) { return edge }

  edge + @speed_in(road, boundary) * (position + speed - edge) / speed
}

// Nothing slows a bus in a bus lane, or beyond the exit.
fn Course.speed_in(self, road: Road, cell: Size) -> Speed {
  if cell >= road.cells.size or @has_bus_lane[cell] { cell_parts } else { road.speed_in(cell) }
}
