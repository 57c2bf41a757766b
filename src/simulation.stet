// Runs one layout until everyone has left the street, and adds up the time that they spent.
import ./buses { Course, Fleet, is_lawful, time_at_stops, time_until_due }
import ./demand { Demand }
import ./history { Census, History, Source, Trial, left_after, total_of }
import ./jam { NeverClears, max_seconds_to_clear }
import ./road { Road }
import ./signal { has_red_at }
import ./street { Layout, Street }

// Each second adds whatever is waiting to enter, and whatever is on the street.
pub data TimeSpent { waiting: Size = 0, on_street: Size = 0 }

pub fn TimeSpent.total(self) -> Int { @waiting + @on_street }

pub data Outcome {
  cars: TimeSpent,    // in units of traffic times seconds
  riders: TimeSpent,  // in seconds
  at_stops: i128,     // the seconds that riders waited there. The largest files overflow an Int
  bus_seconds: Size,
  traffic_served: Size,  // in units of traffic
  buses_served: Size,
  cleared_at: Size,
  source: Source,
}

// It comes from a run of this layout on this street, which served the whole demand and ended with
// nobody left. Each second of that run is charged to everyone who was waiting to enter or on the
// street, and to the riders ahead of each bus, apart from the time until it was due at their stop.
pub spec fn Outcome.is_of(self, street: Street, layout: Layout, demand: Demand) -> Bool {
  history = @source.history()
  total = total_of(history.seconds)
  history.trial == Trial { street, layout, demand }
    and history.seconds.size >= demand.seconds
    and left_after(history.seconds) == (0, 0, 0)
    and @traffic_served == demand.cars_before(demand.seconds)
    and @buses_served == demand.trips.size
    and @cleared_at == demand.start + history.seconds.size
    and @cars.waiting == total.cars_waiting
    and @cars.on_street == total.cars_on_street
    and @riders.waiting == total.riders_waiting
    and @riders.on_street == total.riders_on_street
    and @at_stops == total.riders_ahead - demand.trips.size * time_until_due(street.stops)
    and @bus_seconds == total.buses
}

pub type Run {
  pub readonly road: Road,
  fleet: Fleet,
  history: ProofOnly<History>,
  pub readonly elapsed: Size = 0,  // seconds since the demand started
  next_trip: Size = 0,
  cars: TimeSpent = TimeSpent {},
  riders: TimeSpent = TimeSpent {},
  time_ahead: i128 = 0,  // of the riders ahead of their bus
  bus_seconds: Size = 0,
}
  claim is_laid_out(@road, @fleet.course, @history.trial)

  // Just the demand's cars and buses have arrived so far.
  claim @road.arrived == @history.trial.demand.cars_before(@elapsed)
  claim @history.trial.demand.has_sent(@next_trip, @history.trial.demand.start + @elapsed)
  claim @fleet.trips == @history.trial.demand.trips[..@next_trip]

  // No bus gets to a stop before it's due, so nobody is charged less than nothing for their wait.
  claim @fleet.is_not_early(@history.trial.demand.start + @elapsed)

  // The time so far is that of every second's census.
  claim @history.seconds.size == @elapsed
  claim left_after(@history.seconds)
    == (@road.waiting, @road.cells.sum(), @fleet.trips.size - @fleet.gone())
  claim total_of(@history.seconds) == Census {
    cars_waiting: @cars.waiting,
    cars_on_street: @cars.on_street,
    riders_waiting: @riders.waiting,
    riders_on_street: @riders.on_street,
    riders_ahead: @time_ahead,
    buses: @bus_seconds,
  }

spec fn is_laid_out(road: Road, course: Course, trial: Trial) -> Bool {
  street = trial.street
  road.has_lanes(street.lane, street.lanes_left(trial.layout))
    and road.signals == street.signals
    and course.stops == street.stops
    and course.has_bus_lane.size == street.lanes.size
    and every cell in 0..street.lanes.size {
      course.has_bus_lane[cell] == trial.layout.has_bus_lane(cell)
    }
}

spec fn census_of(road: Road, fleet: Fleet) -> Census {
  Census {
    cars_waiting: road.waiting,
    cars_on_street: road.cells.sum(),
    riders_waiting: fleet.riders_waiting,
    riders_on_street: fleet.riders_on_street,
    riders_ahead: fleet.riders_ahead,
    buses: fleet.trips.size - fleet.gone(),
  }
}

pub fn Run.new(street: Street, layout: Layout, demand: Demand) -> Run {
  claim result.history.trial == Trial { street, layout, demand } and result.elapsed == 0

  has_bus_lane = List.filled_by(street.lanes.size, cell => layout.has_bus_lane(cell))
  Run {
    road: Road.new(street.lane, street.general_lanes(layout), street.signals),
    fleet: Fleet.new(Course { stops: street.stops, has_bus_lane }),
    history: proof_only(History { trial: Trial { street, layout, demand }, seconds: [] }),
  }
}

pub fn Run.step(edit self, demand: Demand) {
  proved require demand == @history.trial.demand
  claim @history == (old @history).plus(census_of(@road, @fleet))

  // The second is charged to all the traffic that has arrived and not left, wherever it is.
  claim @cars.total() == (old @cars).total() + @road.arrived - @road.departed
  claim @cars.waiting == old @cars.waiting + @road.waiting

  // It's charged to every rider who hasn't got off, even one whom the bus has yet to reach.
  claim census_of(@road, @fleet).riders() == @fleet.not_off() by { @fleet.counts_all_riders() }

  claim @elapsed == old @elapsed + 1
  claim @road.arrived == old @road.arrived + demand.cars_at(old @elapsed)

  // The road obeys the street's signals by the time of day.
  claim @road.signals == old @road.signals
  claim every signal in @road.signals {
    if signal.is_red(demand.start + old @elapsed) { @road.flows[signal.boundary] == 0 }
  }

  // Anywhere else, traffic flows by the model's rule, past the buses that the fleet has standing.
  claim every boundary in 0..=@road.cells.size {
    @road.flows[boundary]
        == (old @road).green_flow(boundary, demand.cars_in(old @elapsed), @fleet.blocked)
      or has_red_at(@road.signals, boundary, demand.start + old @elapsed)
  }

  claim every cell: Int {
    (any each in @fleet.blocked { each == cell }) == (old @fleet).blocks(cell)
  }

  // Every bus obeys the signals too, and goes at the speed that its lane had as the second began.
  claim every trip in 0..@next_trip {
    from = (old @fleet).position_of(trip, @road.cells.size)
    to = @fleet.position_of(trip, @road.cells.size)
    is_lawful(@road.signals, demand.start + old @elapsed, from, to)
      and @fleet.has_kept_pace(trip, from, old @road, demand.start + old @elapsed)
  }

  now = demand.start + @elapsed
  while demand.trips.get(@next_trip) is some(trip) and trip.due <= now {
    invariant @next_trip <= demand.trips.size and @fleet.trips == demand.trips[..@next_trip]
    invariant every i in 0..@next_trip { demand.trips[i].due <= now }
    invariant @fleet.is_not_early(now)
    invariant every cell: Int { @fleet.blocks(cell) == (old @fleet).blocks(cell) }
    invariant every each: Int {
      @fleet.position_of(each, @road.cells.size) == (old @fleet).position_of(each, @road.cells.size)
    }

    @fleet.arrive(trip, @road)
    @next_trip += 1
  }

  @fleet.step(@road, now)
  @road.step(now, demand.cars_at(@elapsed), @fleet.blocked)
  @elapsed += 1

  @cars.waiting += @road.waiting
  @cars.on_street += @road.on_street()
  @riders.waiting += @fleet.riders_waiting
  @riders.on_street += @fleet.riders_on_street
  @time_ahead += @fleet.riders_ahead
  @bus_seconds += @fleet.size()
  @history = proof_only(@history.plus(census_of(@road, @fleet)))
}

// What a picture shows of some seconds. `queued` has each cell's sum of Road.add_queued.
pub data Queues { queued: List<Int>, most_waiting: Size }

pub fn Run.watch(edit self, demand: Demand, seconds: Size) -> Queues {
  proved require demand == @history.trial.demand
  claim @history.trial == old @history.trial

  var queues = Queues { queued: List.filled(@road.cells.size, 0), most_waiting: 0 }
  for _ in 0..seconds {
    @step(demand)
    @road.add_queued(edit queues.queued)
    queues.most_waiting = max(queues.most_waiting, @road.waiting)
  }

  queues
}

fn Run.is_over(self, demand: Demand) -> Bool {
  has_all_arrived = @elapsed >= demand.seconds and @next_trip == demand.trips.size
  has_all_arrived and @road.departed == @road.arrived and @fleet.size() == 0
}

pub fn simulate_layout(
  street: Street,
  layout: Layout,
  demand: Demand,
  max_seconds: Size = max_seconds_to_clear,
) -> Outcome {
  claim if succeeds { result.is_of(street, layout, demand) }

  var run = Run.new(street, layout, demand)
  while not run.is_over(demand) {
    invariant run.history.trial == Trial { street, layout, demand }
    decreases max_seconds - run.elapsed

    if run.elapsed >= max_seconds { fail NeverClears { layout: layout.name } }
    run.step(demand)
  }

  proof demand.is_all_in(run.elapsed)
  Outcome {
    cars: run.cars,
    riders: run.riders,
    at_stops: time_at_stops(street.stops, demand.trips.size, run.time_ahead),
    bus_seconds: run.bus_seconds,
    traffic_served: run.road.departed,
    buses_served: run.next_trip - run.fleet.size(),
    cleared_at: demand.start + run.elapsed,
    source: Source(run.history),
  }
}
