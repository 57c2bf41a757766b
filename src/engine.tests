import sim
import ./buses { Stop }
import ./demand { BusService, CarFlow, Period }
import ./road { Lane, Lanes }
import ./signal { Signal }
import ./street { Stretch }

// Favors the two ends, and the places that others have, such as a stop at a signal.
fn any_boundary(cell_count: Size) -> Size {
  sim.one_of([0, 1, cell_count / 2, cell_count, Sim.below(cell_count), Sim.below(cell_count)])
}

fn any_street(cell_count: Size) -> Street {
  lane = sim.one_of([
    Lane { capacity: 1800, room: 6000 },
    Lane { capacity: 1800, room: 3600 },
    Lane { capacity: 375, room: 751 },
    Lane { capacity: 1 + Sim.below(8000), room: 16_383 },
  ])

  var width: Lanes = 2 + Sim.below(3)
  lanes: List<Lanes> = List.filled_by(cell_count, _ => {
    if Sim.below(12) == 0 { width = 1 + Sim.below(4) }
    width
  })

  signals = List.filled_by(Sim.below(5), _ => {
    cycle = sim.one_of([2, 10, 20, 30, 1 + Sim.below(70)])
    green = cycle - Sim.below(cycle * 2 / 3 + 1)
    Signal { boundary: any_boundary(cell_count), cycle, green, offset: Sim.below(cycle) }
  })

  var stops = List.filled_by(Sim.below(5), _ => Stop {
    boundary: max(any_boundary(cell_count), 1),
    dwell: sim.one_of([0, 1, 2, Sim.below(25)]),
    on: Sim.below(9),
    off: Sim.below(5),
  })

  stops.sort_by(stop => stop.boundary)
  stops.dedup_by(stop => stop.boundary)
  Street { lane, lanes, signals, stops }
}

fn any_layout(street: Street) -> Layout {
  var stretches = List<Stretch>()
  for _ in 0..Sim.below(3) {
    start = any_boundary(street.lanes.size)
    wide = street.lanes[start..].find(1) else street.lanes.size - start
    end = start + sim.one_of([wide, Sim.below(wide + 1)])
    if start < end { stretches.push(Stretch { start, end }) }
  }

  Layout { name: "A", stretches }
}

fn any_demand(street: Street, seconds: Size) -> Demand {
  start = Sim.below(80_000)
  times = [start, start + 1 + Sim.below(seconds), start + seconds + 1]
  flows = List.filled_by(2, i => CarFlow {
    period: Period { start: times[i], end: times[i + 1] },
    per_hour: sim.one_of([
      0,
      1,
      Sim.below(street.lane.capacity),
      Sim.below(3 * street.lane.capacity),
    ]),
  })

  services = List.filled_by(Sim.below(3), _ => BusService {
    period: Period { start: times[Sim.below(2)], end: times[2] },
    headway: sim.one_of([1, 10, 30, 60, 1 + Sim.below(90)]),
    riders: 20 + Sim.below(20),
  })

  Demand.new(flows, services)
}

fn expect_same_as_plain(street: Street, layout: Layout, demand: Demand, max_seconds: Size) {
  engine = Engine.new(street, demand)
  expect engine.route is not none
  expected: Outcome? = simulate_layout(street, layout, demand, max_seconds) catch _ { none }
  found: Outcome? = engine.simulate(layout, max_seconds) catch _ { none }
  expect found == expected
}

test "a packed run has the plain run's outcome" (size: u8) {
  street = any_street(sim.one_of([1, 2, 1 + size % 70, 1 + size % 70]))
  expect_same_as_plain(street, any_layout(street), any_demand(street, 150), 1500)
}

test "a run may use its last second, and no more" {
  street = Street {
    lane: Lane { capacity: 1800, room: 6000 },
    lanes: [2, 2],
    signals: [],
    stops: [],
  }

  demand = Demand.new([CarFlow { period: Period { start: 5, end: 15 }, per_hour: 9 }], [])
  engine = Engine.new(street, demand)
  expect engine.simulate(Layout.without_bus_lane(), 12).cleared_at == 17
  expect engine.simulate(Layout.without_bus_lane(), each(0, 9, 11)) fails NeverClears { .. }
}

test "only a street that's too wide to pack runs on the plain road" {
  room = each(10_922, 10_923)
  street = Street { lane: Lane { capacity: 1800, room }, lanes: [6, 1], signals: [], stops: [] }
  period = Period { start: 0, end: 60 }
  demand =
    Demand.new([CarFlow { period, per_hour: 9000 }], [BusService { period, headway: 9, riders: 1 }])
  (engine, layout) = (Engine.new(street, demand), Layout.without_bus_lane())
  expect (engine.route is none) == (room == 10_923)
  expect engine.simulate(layout) == simulate_layout(street, layout, demand)
}
