// The same buses as ../buses.stet, on a packed road. A bus that's standing at a stop or a red
// signal sleeps, and one that's moving only looks at signals and stops when it gets to one.
import ../buses { Trip }
import ../road as plain { Speed, cell_parts }
import ../signal { Signal }
import ../street { Layout, Street }
import ./road { Road }
import ./speeds { Curve, Speeds, always_free }

// What buses need to know about a street, whatever its layout.
pub type Route {
  street: read Street,
  speeds: Speeds,
  signals_at: List<List<Signal>>,  // by boundary
}

pub fn Route.new(street: read Street) -> Route {
  var signals_at = List.filled(street.lanes.size + 1, List<Signal>())
  for signal in street.signals { signals_at[signal.boundary].push(signal) }
  Route { street, speeds: Speeds.new(street.lane, street.lanes), signals_at }
}

// Counts something over time, without being told of each second that passes.
pub type Tally { count: Int = 0, head_start: Int = 0 }

fn Tally.add(edit self, change: Int, now: Size) {
  @count += change
  @head_start += change * now
}

// The sum of the count over all the seconds before `now`.
pub fn Tally.total(self, now: Size) -> Size { @count * now - @head_start }

// A cell as a bus sees it. `mark` is the next boundary that has a signal or a stop, or is the exit.
data Place { slot: u32, mark: u32, curve: Curve }

// `turn` is how much traffic has to have entered the road before this bus may.
data WaitingBus { riders: Size, turn: Size }

// A bus closes a general lane from the second after it gets to a stop. It keeps the open limit.
type Blocking = no | soon | instead_of(u16)

data Bus {
  position: Size = 0,  // in parts of a cell. A bus that's exactly on a boundary hasn't crossed it
  wakes: Size = 0,     // it stands still until then
  riders: Size,
  next_stop: u32 = 0,
  blocking: Blocking = :no,
}

pub type Fleet {
  route: read Route,
  places: List<Place>,  // for each cell, and one beyond the exit
  line: Deque<WaitingBus> = Deque(),
  buses: List<Bus> = [],  // those on the street, with the furthest along first
  pub readonly riders_waiting: Tally = Tally {},
  pub readonly riders_on_street: Tally = Tally {},
  pub readonly vehicles: Tally = Tally {},
}

pub fn Fleet.new(route: read Route, layout: Layout, road: Road) -> Fleet {
  from route

  street = route.street
  var mark = u32(street.lanes.size)
  var places = List.filled(street.lanes.size + 1, Place { slot: 0, mark, curve: always_free })
  var stops = street.stops[..]
  for cell in reverse 0..street.lanes.size {
    if not route.signals_at[cell + 1].is_empty() { mark = u32(cell + 1) }
    while stops.last()?.boundary == cell + 1 {
      (mark, stops) = (u32(cell + 1), stops[..stops.size - 1])
    }

    curve = if layout.has_bus_lane(cell) {
      always_free
    } else {
      route.speeds.curve(street.lanes[cell])
    }

    places[cell] = Place { slot: u32(road.grid.slot_of(cell)), mark, curve }
  }

  Fleet { route, places }
}

pub fn Fleet.is_empty(self) -> Bool { @vehicles.count == 0 }

// The bus waits until `turn` units have entered the road.
pub fn Fleet.arrive(edit self, trip: Trip, turn: Size, now: Size) {
  @line.push_back(WaitingBus { riders: trip.riders, turn })
  @riders_waiting.add(trip.riders, now)
  @vehicles.add(1, now)
}

// Runs the second that starts at `now`, before the road does. So far, `entered` units have got on.
pub inline fn Fleet.step(edit self, edit road: Road, entered: Size, now: Size) {
  var limit = Int.max_value(), has_left = false
  for edit bus in @buses {
    if bus.wakes <= now {
      cell = (bus.position - 1) >> 16
      reach = reach_from(bus.position, cell, @places, @route.speeds, road.cells)
      if reach < Int(@places[cell].mark) * cell_parts {
        bus.position = max(bus.position, min(reach, limit))
      } else {
        riders = bus.riders
        bus.drive_with_care(min(reach, limit), @route, @places, edit road, now)
        @riders_on_street.add(bus.riders - riders, now)
        if bus.position > (@places.size - 1) * cell_parts { has_left = true }
      }
    }

    limit = bus.position - cell_parts
  }

  if has_left {
    @riders_on_street.add(-@buses.remove(0).riders, now)
    @vehicles.add(-1, now)
  }

  if @line.first() is some(next) and next.turn <= entered { @admit(edit road, now, limit) }
}

fn Fleet.admit(edit self, edit road: Road, now: Size, limit: Int) {
  riders = @line[0].riders
  var bus = Bus { riders }
  reach = speed_in(@places[0], @route.speeds, road.cells)
  bus.drive_with_care(min(reach, limit), @route, @places, edit road, now)
  if bus.position == 0 { return }

  @riders_waiting.add(-riders, now)
  @riders_on_street.add(bus.riders, now)
  @buses.push(bus)
  _ = @line.pop_front()
}

inline fn speed_in(place: Place, speeds: Speeds, traffic: [u16]) -> Speed {
  speeds.at(place.curve, traffic[place.slot])
}

// Returns where a second's driving would end, if there were no signals, stops or other buses.
inline fn reach_from(
  position: Size,
  cell: Size,
  places: [Place],
  speeds: Speeds,
  traffic: [u16],
) -> Size {
  edge = (cell + 1) * cell_parts
  speed = speed_in(places[cell], speeds, traffic)
  beyond = position + speed - edge
  if beyond < 0 { return position + speed }

  next_speed = speed_in(places[cell + 1], speeds, traffic)
  if speed == cell_parts { return edge + next_speed * beyond / cell_parts }
  if position == edge { return edge + next_speed }
  edge + next_speed * beyond / speed
}

// Moves the bus as far toward `goal` as signals and stops let it.
fn Bus.drive_with_care(
  edit self,
  goal: Int,
  route: Route,
  places: [Place],
  edit road: Road,
  now: Size,
) {
  stops = route.street.stops
  boundary = @position.ceil_div(cell_parts)
  match @blocking {
    :no => {}
    :soon => {
      open =
        road.close_lane(boundary, places[boundary - 1].curve.free - u16(route.street.lane.capacity))
      @blocking = :instead_of(open)
      @wakes = now + stops[@next_stop - 1].dwell
      return
    }
    :instead_of(open) => {
      road.open_lane(boundary, open)
      @blocking = :no
    }
  }

  var red_for = 0
  for signal in route.signals_at[boundary] { red_for = max(red_for, signal.red_for(now)) }
  @position = max(@position, if red_for > 0 { min(goal, boundary * cell_parts) } else { goal })
  if stops.get(@next_stop) is some(stop) and @position >= stop.boundary * cell_parts {
    @position = stop.boundary * cell_parts
    @riders += stop.on - stop.off
    @next_stop += 1
    if stop.dwell > 0 and places[stop.boundary - 1].curve != always_free {
      @blocking = :soon
    } else {
      @wakes = now + 1 + stop.dwell
    }
  } else if @position == boundary * cell_parts {
    @wakes = now + red_for
  }
}
