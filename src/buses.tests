import sim
import ./demand { BusService, CarFlow, Demand, Period }
import ./ranking { Weights, rank, score_all }
import ./helpers { city_lane }
import ./road { Lanes }
import ./signal { Signal }
import ./street { Layout, Street, Stretch }

const cell_count = 20

// A street of two lanes, with a fleet on it.
type Scene { road: Road, fleet: Fleet, cars_per_hour: Size = 0, now: Size = 0 }

fn scene_of(
  signals: List<Signal> = [],
  stops: List<Stop> = [],
  has_bus_lane: Bool = false,
  last_lanes: Lanes = 2,
) -> Scene {
  lanes: List<Lanes> = List.filled(cell_count - 1, 2) + [last_lanes]
  Scene {
    road: Road.new(city_lane, lanes, signals),
    fleet: Fleet.new(Course { stops, has_bus_lane: List.filled(cell_count, has_bus_lane) }),
  }
}

fn Scene.step(edit self) {
  @fleet.step(@road, @now)
  @road.step(@now, @cars_per_hour, @fleet.blocked)
  @now += 1
}

fn Scene.send_bus(edit self) { @fleet.arrive(Trip { due: @now, riders: 30 }, @road) }

// Returns the seconds until the last bus has left.
fn Scene.finish(edit self) -> Int {
  start = @now
  while @fleet.size() > 0 { @step() }
  @now - 1 - start
}

test "on an empty street, a bus takes a second for each cell, and its time at stops" {
  stops = [
    Stop { boundary: 1, dwell: 7, on: 5, off: 0 },
    Stop { boundary: 20, dwell: 4, on: 0, off: 9 },
  ]
  var scene = scene_of(stops: stops, has_bus_lane: each(false, true))
  scene.send_bus()
  for _ in 0..10 { scene.step() }
  expect scene.fleet.riders_on_street == 35
  expect scene.finish() == cell_count + 7 + 4 - 10
  expect scene.fleet.riders_on_street == 0
}

test "a bus waits for green, wherever the signal is" {
  boundary = each(0, 5, cell_count)
  signal = Signal { boundary, cycle: 100, green: 10, offset: 60 }
  var scene = scene_of(signals: [signal], has_bus_lane: each(false, true))
  scene.send_bus()
  expect scene.finish() == 60 + cell_count - boundary
}

test "a stop serves one bus at a time" {
  var scene = scene_of(stops: [Stop { boundary: 5, dwell: 30, on: 0, off: 0 }], has_bus_lane: true)
  scene.send_bus()
  scene.send_bus()
  expect scene.finish() == cell_count + 30 + 1 + 30
}

test "buses that have drawn level cross a green signal and leave together" {
  boundary = each(5, cell_count)
  signal = Signal { boundary, cycle: 100, green: 1, offset: 60 }
  var scene = scene_of(signals: [signal], has_bus_lane: each(false, true))
  for _ in 0..3 { scene.send_bus() }
  expect scene.finish() == 60 + cell_count - boundary
}

test "a bus that's waiting for green at a stop keeps the rest a cell behind" {
  signal = Signal { boundary: 5, cycle: 100, green: 10, offset: 60 }
  var scene = scene_of([signal], [Stop { boundary: 5, dwell: each(0, 9), on: 0, off: 0 }])
  for _ in 0..3 { scene.send_bus() }
  for _ in 0..60 { scene.step() }
  expect scene.fleet.buses.map(bus => bus.position) == [5, 4, 4].map(at => at * cell_parts)
  scene.step()
  expect scene.fleet.buses.map(bus => bus.position) == [6, 5, 4].map(at => at * cell_parts)
}

test "a bus at a stop blocks cars only where it has no lane of its own" {
  has_bus_lane = each(false, true)
  var scene =
    scene_of(stops: [Stop { boundary: 5, dwell: 30, on: 0, off: 0 }], has_bus_lane: has_bus_lane)
  scene.cars_per_hour = 3000
  scene.send_bus()
  for _ in 0..20 { scene.step() }
  expect scene.road.flows[5] == if has_bus_lane { 3000 } else { 1800 }
}

// The cars' own counts say when the car beside the bus leaves, with no use of any speed.
test "in a queue, a bus keeps its place among the cars, and a bus lane takes it past them" {
  has_bus_lane = each(false, true)
  var scene = scene_of(has_bus_lane: has_bus_lane, last_lanes: 1)
  scene.cars_per_hour = 2700
  for _ in 0..400 { scene.step() }
  outside = scene.road.waiting / 1800
  inside = scene.road.on_street() / 1800
  expect outside > 60 and inside > 3 * cell_count

  scene.send_bus()
  expected = outside + if has_bus_lane { cell_count } else { inside }
  expect (scene.finish() - expected).abs() <= 1
}

test "no bus runs a red signal, speeds, reverses, passes another or crowds a stop" (seed: u8) {
  signals = List.filled_by(3, _ => Signal {
    boundary: Sim.below(cell_count + 1),
    cycle: 30,
    green: 1 + Sim.below(30),
    offset: Sim.below(30),
  })

  var scene = scene_of(signals, [Stop { boundary: 1 + seed % cell_count, dwell: 6, on: 1, off: 2 }])
  scene.fleet.course.has_bus_lane = List.filled_by(cell_count, _ => Sim.below(3) == 0)
  scene.cars_per_hour = sim.one_of([0, 1, 1500, 4000])
  var positions = List<Int>()  // of every bus that has been sent, in order
  for now in 0..150 {
    if Sim.below(10) == 0 {
      scene.send_bus()
      positions.push(0)
    }

    var gone = positions.size - scene.fleet.size()
    scene.step()
    fleet = scene.fleet
    while gone < positions.size - fleet.size() {
      expect positions[gone] > (cell_count - 1) * cell_parts
      expect not signals.any(signal => signal.boundary == cell_count and signal.is_red(now))
      gone += 1
    }

    for i, bus in fleet.buses {
      before = replace(edit positions[gone + i], bus.position)
      expect before <= bus.position <= before + cell_parts
      if i > 0 {
        ahead = fleet.buses[i - 1].position
        expect bus.position <= ahead
        if ahead == fleet.course.stops[0].boundary * cell_parts {
          expect bus.position < ahead and bus.position <= max(before, ahead - cell_parts)
        }
      }

      for signal in signals {
        if before <= signal.boundary * cell_parts < bus.position { expect not signal.is_red(now) }
      }
    }

    expect fleet.riders_waiting == 30 * fleet.waiting.size
    expect fleet.riders_on_street == fleet.buses.map(bus => bus.riders).sum()
  }
}

// Watches a run, and returns the second in which each trip's bus gets to each stop, and then the
// one in which it leaves.
fn calls_in(street: Street, layout: Layout, demand: Demand) -> List<List<Int>> {
  has_bus_lane = List.filled_by(cell_count, cell => layout.has_bus_lane(cell))
  var scene = Scene {
    road: Road.new(street.lane, street.general_lanes(layout), street.signals),
    fleet: Fleet.new(Course { stops: street.stops, has_bus_lane }),
    now: demand.start,
  }

  places = street.stops.map(stop => stop.boundary * cell_parts) + [cell_count * cell_parts + 1]
  var calls = List<List<Int>>()
  while calls.size < demand.trips.size or scene.fleet.size() > 0 {
    now = scene.now
    for trip in demand.trips.filter(each => each.due == now) {
      scene.fleet.arrive(trip, scene.road)
      calls.push([])
    }

    scene.cars_per_hour = demand.cars_at(now - demand.start)
    scene.step()
    gone = calls.size - scene.fleet.size()
    for i, edit seconds in calls[..gone + scene.fleet.buses.size] {
      place = places.get(seconds.size) else continue
      if i < gone or scene.fleet.buses[i - gone].position >= place { seconds.push(now) }
    }
  }

  calls
}

// Adds up the seconds at which riders get off, and takes away those at which they start. No layout
// has any say in the second sum. A stop's riders start when a lone bus gets there on a bare street.
fn door_to_door(street: Street, layout: Layout, demand: Demand) -> (Int, Int) {
  lone_bus = BusService { period: Period { start: 0, end: 1 }, headway: 1, riders: 600 }
  bare = Street { ..street, signals: [] }
  alone = calls_in(bare, Layout.without_bus_lane(), Demand.new([], [lone_bus]))[0]

  var in_all = 0, at_stops = 0
  for i, calls in calls_in(street, layout, demand) {
    trip = demand.trips[i]
    var aboard = trip.riders
    in_all -= aboard * trip.due
    for at, stop in street.stops {
      due = trip.due + alone[at]
      expect calls[at] >= due
      at_stops += stop.on * (calls[at] - due)
      in_all += stop.off * calls[at] - stop.on * due
      aboard += stop.on - stop.off
    }

    in_all += aboard * calls[street.stops.size]
  }

  (in_all, at_stops)
}

// Riders come in sixties, so that their minutes are exact.
test "under any layout, each rider counts from the same second until they get off" (_seed: u8) {
  boundaries = List.filled_by(cell_count, i => i + 1).filter(_ => Sim.below(6) == 0)
  street = Street {
    lane: city_lane,
    lanes: List.filled(cell_count, sim.one_of([2, 3, 12])),  // Twelve are too many to pack.
    signals: List.filled_by(Sim.below(4), i => Signal {
      boundary: 7 * i + Sim.below(7),
      cycle: 30,
      green: 15 + Sim.below(16),
      offset: Sim.below(30),
    }),
    stops: boundaries.map(boundary => Stop {
      boundary,
      dwell: sim.one_of([0, 1, Sim.below(20)]),
      on: 60 * Sim.below(4),
      off: 60 * Sim.below(2),
    }),
  }

  period = Period { start: 100, end: 100 + sim.one_of([1, 60, 60, 500]) }
  per_hour = Sim.below(if period.end < 200 { 6000 } else { 1200 })
  services = List.filled_by(1 + Sim.below(2), _ => BusService {
    period,
    headway: sim.one_of([15, 30, 60]),
    riders: 60 * (boundaries.size + Sim.below(2)),
  })

  demand = Demand.new([CarFlow { period, per_hour }], services)
  start = sim.one_of([0, Sim.below(cell_count)])
  stretch = Stretch { start, end: start + 1 + Sim.below(cell_count - start) }
  proposal = Layout { name: "A", stretches: [stretch] }
  comparison = rank(score_all(street, demand, Weights { occupancy: 120 }, [proposal]))
  for score in [comparison.baseline, comparison.ranked[0]] {
    (in_all, at_stops) = door_to_door(street, score.layout, demand)
    expect 60 * score.riders.total == in_all
    expect 60 * score.at_stops == at_stops
  }
}
