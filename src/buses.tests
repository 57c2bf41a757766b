import sim
import ./road { Lane, Lanes }
import ./signal { Signal }

const cell_count = 20

// A street of two lanes, with a fleet on it.
type Scene { road: Road, fleet: Fleet, cars_per_hour: Size = 0, now: Size = 0 }

fn scene_of(
  signals: List<Signal> = [],
  stops: List<Stop> = [],
  has_bus_lane: Bool = false,
  last_lanes: Lanes = 2,
) -> Scene {
  lanes: List<Lanes> = List.filled(cell_count - 1, 2) + [last_lanes]
  Scene {
    road: Road.new(Lane { capacity: 1800, room: 6000 }, lanes, signals),
    fleet: Fleet.new(Course { stops, has_bus_lane: List.filled(cell_count, has_bus_lane) }),
  }
}

fn Scene.step(edit self) {
  @fleet.step(@road, @now)
  @road.step(@now, @cars_per_hour, @fleet.blocked)
  @now += 1
}

fn Scene.send_bus(edit self) { @fleet.arrive(Trip { due: @now, riders: 30 }, @road) }

// Returns the seconds until the last bus has left.
fn Scene.finish(edit self) -> Int {
  start = @now
  while @fleet.size() > 0 { @step() }
  @now - 1 - start
}

test "on an empty street, a bus takes a second for each cell, and its time at stops" {
  stops = [
    Stop { boundary: 1, dwell: 7, on: 5, off: 0 },
    Stop { boundary: 20, dwell: 4, on: 0, off: 9 },
  ]
  var scene = scene_of(stops: stops, has_bus_lane: each(false, true))
  scene.send_bus()
  for _ in 0..10 { scene.step() }
  expect scene.fleet.riders_on_street == 35
  expect scene.finish() == cell_count + 7 + 4 - 10
  expect scene.fleet.riders_on_street == 0
}

test "a bus waits for green, wherever the signal is" {
  boundary = each(0, 5, cell_count)
  signal = Signal { boundary, cycle: 100, green: 10, offset: 60 }
  var scene = scene_of(signals: [signal], has_bus_lane: each(false, true))
  scene.send_bus()
  expect scene.finish() == 60 + cell_count - boundary
}

test "a stop serves one bus at a time" {
  var scene = scene_of(stops: [Stop { boundary: 5, dwell: 30, on: 0, off: 0 }], has_bus_lane: true)
  scene.send_bus()
  scene.send_bus()
  expect scene.finish() == cell_count + 30 + 1 + 30
}

test "a bus at a stop blocks cars only where it has no lane of its own" {
  has_bus_lane = each(false, true)
  var scene =
    scene_of(stops: [Stop { boundary: 5, dwell: 30, on: 0, off: 0 }], has_bus_lane: has_bus_lane)
  scene.cars_per_hour = 3000
  scene.send_bus()
  for _ in 0..20 { scene.step() }
  expect scene.road.flows[5] == if has_bus_lane { 3000 } else { 1800 }
}

// The cars' own counts say when the car beside the bus leaves, with no use of any speed.
test "in a queue, a bus keeps its place among the cars, and a bus lane takes it past them" {
  has_bus_lane = each(false, true)
  var scene = scene_of(has_bus_lane: has_bus_lane, last_lanes: 1)
  scene.cars_per_hour = 2700
  for _ in 0..400 { scene.step() }
  outside = scene.road.waiting / 1800
  inside = scene.road.on_street() / 1800
  expect outside > 60 and inside > 3 * cell_count

  scene.send_bus()
  expected = outside + if has_bus_lane { cell_count } else { inside }
  expect (scene.finish() - expected).abs() <= 1
}

test "no bus runs a red signal, speeds, reverses or catches up with another" (seed: u8) {
  signals = List.filled_by(3, _ => Signal {
    boundary: Sim.below(cell_count + 1),
    cycle: 30,
    green: 1 + Sim.below(30),
    offset: Sim.below(30),
  })

  var scene = scene_of(signals, [Stop { boundary: 1 + seed % cell_count, dwell: 6, on: 1, off: 2 }])
  scene.fleet.course.has_bus_lane = List.filled_by(cell_count, _ => Sim.below(3) == 0)
  scene.cars_per_hour = sim.one_of([0, 1, 1500, 4000])
  var positions = List<Int>()  // of every bus that has been sent, in order
  for now in 0..150 {
    if Sim.below(10) == 0 {
      scene.send_bus()
      positions.push(0)
    }

    var gone = positions.size - scene.fleet.size()
    scene.step()
    fleet = scene.fleet
    if gone < positions.size - fleet.size() {
      expect positions[gone] > (cell_count - 1) * cell_parts
      expect not signals.any(signal => signal.boundary == cell_count and signal.is_red(now))
      gone += 1
    }

    for i, bus in fleet.buses {
      before = replace(edit positions[gone + i], bus.position)
      expect before <= bus.position <= before + cell_parts
      if i > 0 {
        expect bus.position <= fleet.buses[i - 1].position - cell_parts
      }

      for signal in signals {
        if before <= signal.boundary * cell_parts < bus.position { expect not signal.is_red(now) }
      }
    }

    expect fleet.riders_waiting == 30 * fleet.line.size
    expect fleet.riders_on_street == fleet.buses.map(bus => bus.riders).sum()
  }
}
