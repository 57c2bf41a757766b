import sim
import ./buses { Stop }
import ./demand { BusService, CarFlow, Period, seconds_per_day }
import ./helpers { city_lane }
import ./road { Lane, Lanes }
import ./signal { Signal }
import ./street { Stretch }

// Favors the two ends, and the places that others have, such as a stop at a signal.
fn any_boundary(cell_count: Size) -> Size {
  sim.one_of([0, 1, cell_count / 2, cell_count, Sim.below(cell_count), Sim.below(cell_count)])
}

fn any_street(cell_count: Size) -> Street {
  lane = sim.one_of([
    city_lane,
    Lane { capacity: 1800, room: 3600 },
    Lane { capacity: 375, room: 751 },
    Lane { capacity: 1 + Sim.below(8000), room: 16_383 },
  ])

  var width: Lanes = 2 + Sim.below(3)
  lanes: List<Lanes> = List.filled_by(cell_count, _ => {
    if Sim.below(12) == 0 { width = 1 + Sim.below(4) }
    width
  })

  var signals = List.filled_by(Sim.below(5), _ => {
    cycle = sim.one_of([2, 10, 20, 30, 1 + Sim.below(70)])
    green = cycle - Sim.below(cycle * 2 / 3 + 1)
    Signal { boundary: any_boundary(cell_count), cycle, green, offset: Sim.below(cycle) }
  })

  var stops = List.filled_by(Sim.below(5), _ => Stop {
    boundary: max(any_boundary(cell_count), 1),
    dwell: sim.one_of([0, 1, 2, Sim.below(25)]),
    on: Sim.below(9),
    off: Sim.below(5),
  })

  signals.sort_by(signal => signal.boundary)
  signals.dedup_by(signal => signal.boundary)
  stops.sort_by(stop => stop.boundary)
  stops.dedup_by(stop => stop.boundary)
  Street { lane, lanes, signals, stops }
}

fn any_layout(street: Street) -> Layout {
  var stretches = List<Stretch>()
  for _ in 0..Sim.below(3) {
    start = any_boundary(street.lanes.size)
    wide = street.lanes[start..].find(1) else street.lanes.size - start
    end = start + sim.one_of([wide, Sim.below(wide + 1)])
    if start < end { stretches.push(Stretch { start, end }) }
  }

  Layout { name: "A", stretches }
}

// A day's shift can take its buses past 24:00.
fn around_midnight() -> Size { seconds_per_day - 100 + Sim.below(200) }

fn any_demand(street: Street, seconds: Size) -> Demand {
  start = sim.one_of([Sim.below(80_000), around_midnight()])
  times = [start, start + 1 + Sim.below(seconds), start + seconds + 1]
  flows = List.filled_by(2, i => CarFlow {
    period: Period { start: times[i], end: times[i + 1] },
    per_hour: sim.one_of([
      0,
      1,
      Sim.below(street.lane.capacity),
      Sim.below(3 * street.lane.capacity),
    ]),
  })

  services = List.filled_by(Sim.below(3), _ => BusService {
    period: Period { start: times[Sim.below(2)], end: times[2] },
    headway: sim.one_of([1, 10, 30, 60, 1 + Sim.below(90)]),
    riders: 20 + Sim.below(20),
  })

  Demand.new(flows, services)
}

fn plain_outcome(street: Street, demand: Demand, layout: Layout, max_seconds: Size) -> Outcome? {
  simulate_layout(street, layout, demand, max_seconds) catch _ { none }
}

// Runs n layouts side by side, of which so many are different.
fn expect_same_as_plain<n>(street: Street, demand: Demand, different: Size, max_seconds: Size) {
  layouts = List.filled_by(different, _ => any_layout(street))
  expected = layouts.map(layout => plain_outcome(street, demand, layout, max_seconds))
  members = List.filled_by(n, k => layouts[k % different])
  expect can_pack(street)
  var run = packed.Run.new<n>(street, demand, members)
  for k, found in run.finish(max_seconds) { expect found == expected[k % different] }
}

test "a packed run has the plain run's outcome" (size: u8) {
  street = any_street(sim.one_of([1, 2, 1 + size % 70, 1 + size % 70]))
  expect_same_as_plain<1>(street, any_demand(street, 150), 1, 1500)
}

test "each layout of a batch has the plain run's outcome" (size: u8) {
  street = any_street(sim.one_of([1, 2, 1 + size % 30, 1 + size % 30]))
  expect_same_as_plain<batch_size>(street, any_demand(street, 80), batch_size, 400)
}

test "each layout gets its own outcome, however they're sorted into batches" (size: u8) {
  street = any_street(1 + size % 8)
  demand = any_demand(street, 20)
  layouts = List.filled_by(sim.one_of([0, 1, 31, 32, 33, 50]), i => {
    Layout { ..any_layout(street), name: "{i}" }
  })

  expected = layouts.map(layout => plain_outcome(street, demand, layout, 200))
  if expected.find_where(outcome => outcome is none) is some(first) {
    expect simulate_all(street, demand, layouts, 200) fails NeverClears {
      layout: "{first}",
      day: none,
    }
  } else {
    expect simulate_all(street, demand, layouts, 200) == expected.filter_map(outcome => outcome)
  }
}

test "skipping the rounds that repeat changes no outcome" (size: u8) {
  var street = any_street(1 + size % 12)
  for edit signal in street.signals {
    cycle = sim.one_of([4, 20, 30, 60])
    green = cycle - Sim.below(cycle / 2)
    signal = Signal { boundary: signal.boundary, cycle, green, offset: Sim.below(cycle) }
  }

  start = sim.one_of([Sim.below(1000), around_midnight()])
  times = [start, start + 300 + Sim.below(300), start + 900 + Sim.below(120)]
  flows = List.filled_by(2, i => CarFlow {
    period: Period { start: times[i], end: times[i + 1] },
    per_hour: Sim.below(street.lane.capacity),
  })

  services = List.filled_by(1 + Sim.below(2), _ => BusService {
    period: Period { start: start + sim.one_of([0, Sim.below(60)]), end: times[2] },
    headway: sim.one_of([30, 40, 60, 120]),
    riders: 20 + Sim.below(20),
  })

  demand = Demand.new(flows, services)
  expect_same_as_plain<1>(street, demand, 1, 2000)
  expect_same_as_plain<batch_size>(street, demand, 3, 2000)
}

// A bus comes each second, so most of them end up waiting for the stop.
test "skipping the buses that stand in a pile changes no outcome" (size: u8) {
  boundary = 2 + size % 8
  stop = Stop { boundary, dwell: 1 + Sim.below(3), on: 1, off: 0 }
  street = Street { ..any_street(boundary + Sim.below(3)), stops: [stop] }
  period = Period { start: 0, end: 60 + Sim.below(60) }
  demand = Demand.new(
    [CarFlow { period, per_hour: Sim.below(2 * street.lane.capacity) }],
    [BusService { period, headway: 1, riders: 1 }],
  )

  expect_same_as_plain<1>(street, demand, 1, 2000)
  expect_same_as_plain<batch_size>(street, demand, 3, 2000)
}

test "a packed run has the plain run's queues" (size: u8) {
  street = any_street(1 + size % 70)
  (demand, layout) = (any_demand(street, 100), any_layout(street))
  spans: List<Size> = List.filled_by(4, _ => Sim.below(60))
  var plain = Run.new(street, layout, demand), shown = 0
  watch(street, demand, layout, spans, (i, queues) => {
    expect queues == plain.watch(demand, spans[i])
    shown += 1
  })

  expect shown == 4
}

fn bare_street(take lanes: List<Lanes>, room: Int = 6000) -> Street {
  Street { lane: Lane { capacity: 1800, room }, lanes, signals: [], stops: [] }
}

// There are too few cars for their queue to reach the entrance, where buses do take turns.
test "with no stops, buses take just as long together as each does alone" (_seed: u8) {
  signals = List.filled_by(2, i => Signal {
    boundary: 21 + 5 * i + Sim.below(5),
    cycle: 40,
    green: 5 + Sim.below(30),
    offset: Sim.below(40),
  })

  width: Lanes = sim.one_of([2, 3, 12])  // Twelve are too many to pack.
  street = Street { ..bare_street([width] + List.filled(29, 2)), signals }
  layout = any_layout(street)
  period = Period { start: 0, end: 60 }
  flows = [CarFlow { period, per_hour: Sim.below(1500) }]
  together = Demand.new(flows, [BusService { period, headway: 1 + Sim.below(12), riders: 1 }])
  alone = together.trips.map(trip => {
    second = Period { start: trip.due, end: trip.due + 1 }
    Demand.new(flows, [BusService { period: second, headway: 1, riders: 1 }])
  })

  expect simulate_all(street, together, [layout])[0].bus_seconds
    == alone.sum(demand => simulate_all(street, demand, [layout])[0].bus_seconds)
}

test "a run may use its last second, and no more" {
  demand = Demand.new([CarFlow { period: Period { start: 5, end: 15 }, per_hour: 9 }], [])
  (street, layouts) = (bare_street([2, 2]), [Layout.without_bus_lane()])
  expect simulate_all(street, demand, layouts, 12)[0].cleared_at == 17
  expect simulate_all(street, demand, layouts, each(0, 9, 11)) fails NeverClears { .. }
}

test "a stop may be busy until a run's last second" {
  dwell = each(0, 7)
  street = Street { ..bare_street([2]), stops: [Stop { boundary: 1, dwell, on: 0, off: 0 }] }
  buses = BusService { period: Period { start: 0, end: 10 }, headway: 1, riders: 1 }
  (demand, layouts) = (Demand.new([], [buses]), [Layout.without_bus_lane()])
  needed = 10 * (dwell + 1) + 1
  expect simulate_all(street, demand, layouts, needed)[0].cleared_at == needed
  expect simulate_all(street, demand, layouts, needed - each(1, 2)) fails NeverClears { .. }
}

test "of the layouts that never clear, the first in the file is named" {
  demand = Demand.new([CarFlow { period: Period { start: 0, end: 10 }, per_hour: 5400 }], [])
  layouts = List.filled_by(2 * batch_size, i => Layout {
    name: "{i}",
    stretches: if i < 5 { [] } else { [Stretch { start: 0, end: 1 + i % 2 }] },
  })

  expect simulate_all(bare_street([4, 3]), demand, layouts, 12) fails NeverClears {
    layout: "5",
    day: none,
  }
}

test "only a street that's too wide to pack runs on the plain road" {
  room = each(10_922, 10_923)
  (street, layout) = (bare_street([6, 1], room), Layout.without_bus_lane())
  period = Period { start: 0, end: 60 }
  demand =
    Demand.new([CarFlow { period, per_hour: 9000 }], [BusService { period, headway: 9, riders: 1 }])
  expect can_pack(street) == (room == 10_922)
  expect simulate_all(street, demand, [layout]) == [simulate_layout(street, layout, demand)]
}
