// The same run as ../simulation.stet, on a packed road.
import cpu/simd512
import ../demand { Demand }
import ../simulation { Outcome, TimeSpent }
import ../street { Layout, Street }
import ./fleet { Fleet, Route }
import ./lights { Lights }
import ./road { Road }

pub type Run {
  demand: read Demand,
  road: Road,
  lights: Lights,
  fleet: Fleet,
  now: Size,
  next_trip: Size = 0,
  arrived: Size = 0,
  entered: Size = 0,
  departed: Size = 0,
  cars: TimeSpent = TimeSpent {},
}

pub fn Run.new(street: Street, route: read Route, layout: Layout, demand: read Demand) -> Run {
  from route, demand

  road = Road.new(street.lane, street.general_lanes(layout))
  Run {
    demand,
    lights: Lights.new(street.signals, road.grid, demand.start),
    fleet: Fleet.new(route, layout, road),
    road,
    now: demand.start,
  }
}

// Runs until everyone has left, or returns none if that takes longer than `max_seconds`.
pub fn Run.finish(edit self, max_seconds: Size) -> Outcome? {
  @run_until(@demand.start + max_seconds)
  if not @is_over() { return none }

  Outcome {
    cars: @cars,
    riders: TimeSpent {
      waiting: @fleet.riders_waiting.total(@now),
      on_street: @fleet.riders_on_street.total(@now),
    },
    bus_seconds: @fleet.vehicles.total(@now),
    traffic_served: @departed,
    buses_served: @next_trip,
    cleared_at: @now,
  }
}

fn Run.is_over(self) -> Bool {
  @now >= @demand.start + @demand.seconds and @departed == @arrived and @fleet.is_empty()
}

// Stops early if the run is over.
fn Run.run_until(edit self, end: Size) {
  demand = @demand
  while @now < end and not @is_over() {
    while demand.trips.get(@next_trip) is some(trip) and trip.due <= @now {
      @fleet.arrive(trip, @arrived, @now)
      @next_trip += 1
    }

    var until = min(end, @now + @lights.advance_to(@now))
    if demand.trips.get(@next_trip) is some(trip) { until = min(until, trip.due) }
    spell = demand.spell_at(@now - demand.start)
    if spell is some(current) { until = min(until, demand.start + current.end) }
    @run_steadily(until, spell?.per_hour else 0, spell is none)
  }
}

// Runs seconds in which no bus arrives, and `arriving` units do in each.
simd fn Run.run_steadily(edit self, until: Size, arriving: Size, has_all_arrived: Bool) {
  simd512.enable()
  rows = @road.grid.rows
  var masks = @lights.masks_from(@now)
  var now = @now, arrived = @arrived, entered = @entered, departed = @departed, cars = @cars
  while now < until {
    @fleet.step(edit @road, entered, now)
    arrived += arriving
    crossings = @road.step(masks[..rows], arrived - entered)
    masks = masks[rows..]
    entered += crossings.entered
    departed += crossings.departed
    cars.waiting += arrived - entered
    cars.on_street += entered - departed
    now += 1
    if has_all_arrived and departed == arrived and @fleet.is_empty() { break }
  }

  (@now, @arrived, @entered, @departed, @cars) = (now, arrived, entered, departed, cars)
}
