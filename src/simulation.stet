// Runs one layout until everyone has left the street, and adds up the time that they spent.
import ./buses { Course, Fleet }
import ./demand { Demand, seconds_per_day }
import ./road { Road }
import ./street { Layout, Street }

// A jam that outlasts this comes from a mistake in the file, and could take hours to simulate.
pub const max_days = 7

pub data NeverClears { layout: Text }

// Each second adds whatever is waiting to enter, and whatever is on the street.
pub data TimeSpent { waiting: Size = 0, on_street: Size = 0 }

pub fn TimeSpent.total(self) -> Int { @waiting + @on_street }

pub data Outcome {
  cars: TimeSpent,    // in units of traffic times seconds
  riders: TimeSpent,  // in seconds
  bus_seconds: Size,
  traffic_served: Size,  // in units of traffic
  buses_served: Size,
  cleared_at: Size,
}

pub type Run {
  pub readonly road: Road,
  fleet: Fleet,
  pub readonly elapsed: Size = 0,  // seconds since the demand started
  next_trip: Size = 0,
  cars: TimeSpent = TimeSpent {},
  riders: TimeSpent = TimeSpent {},
  bus_seconds: Size = 0,
}

pub fn Run.new(street: Street, layout: Layout) -> Run {
  claim result.road.signals == street.signals

  has_bus_lane = List.filled_by(street.lanes.size, cell => layout.has_bus_lane(cell))
  Run {
    road: Road.new(street.lane, street.general_lanes(layout), street.signals),
    fleet: Fleet.new(Course { stops: street.stops, has_bus_lane }),
  }
}

pub fn Run.step(edit self, demand: Demand) {
  // The second is charged to all the traffic that has arrived and not left, wherever it is.
  claim @cars.total() == (old @cars).total() + @road.arrived - @road.departed
  claim @cars.waiting == old @cars.waiting + @road.waiting

  claim @elapsed == old @elapsed + 1
  claim @road.arrived == old @road.arrived + demand.cars_at(old @elapsed)

  // The road obeys the street's signals by the time of day.
  claim @road.signals == old @road.signals
  claim every signal in @road.signals {
    if signal.is_red(demand.start + old @elapsed) { @road.flows[signal.boundary] == 0 }
  }

  now = demand.start + @elapsed
  while demand.trips.get(@next_trip) is some(trip) and trip.due <= now {
    @fleet.arrive(trip, @road)
    @next_trip += 1
  }

  @fleet.step(@road, now)
  @road.step(now, demand.cars_at(@elapsed), @fleet.blocked)
  @elapsed += 1

  @cars.waiting += @road.waiting
  @cars.on_street += @road.on_street()
  @riders.waiting += @fleet.riders_waiting
  @riders.on_street += @fleet.riders_on_street
  @bus_seconds += @fleet.size()
}

// What a picture shows of some seconds. `queued` has each cell's sum of Road.add_queued.
pub data Queues { queued: List<Int>, most_waiting: Size }

pub fn Run.watch(edit self, demand: Demand, seconds: Size) -> Queues {
  var queues = Queues { queued: List.filled(@road.cells.size, 0), most_waiting: 0 }
  for _ in 0..seconds {
    @step(demand)
    @road.add_queued(edit queues.queued)
    queues.most_waiting = max(queues.most_waiting, @road.waiting)
  }

  queues
}

fn Run.is_over(self, demand: Demand) -> Bool {
  has_all_arrived = @elapsed >= demand.seconds and @next_trip == demand.trips.size
  has_all_arrived and @road.departed == @road.arrived and @fleet.size() == 0
}

// Every car and bus of the demand, and nothing else, has left by the exit.
pub spec fn serves_all(outcome: Outcome, demand: Demand) -> Bool {
  outcome.traffic_served == demand.cars_before(demand.seconds)
    and outcome.buses_served == demand.trips.size
}

pub fn simulate_layout(
  street: Street,
  layout: Layout,
  demand: Demand,
  max_seconds: Size = max_days * seconds_per_day,
) -> Outcome {
  claim if succeeds { serves_all(result, demand) }

  var run = Run.new(street, layout)
  while not run.is_over(demand) {
    invariant run.road.arrived == demand.cars_before(min(run.elapsed, demand.seconds))
    decreases max_seconds - run.elapsed

    if run.elapsed >= max_seconds { fail NeverClears { layout: layout.name } }
    run.step(demand)
  }

  Outcome {
    cars: run.cars,
    riders: run.riders,
    bus_seconds: run.bus_seconds,
    traffic_served: run.road.departed,
    buses_served: run.next_trip - run.fleet.size(),
    cleared_at: demand.start + run.elapsed,
  }
}
