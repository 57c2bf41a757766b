import sim
import ./buses { Stop }
import ./demand { BusService, CarFlow, Period }
import ./helpers { city_lane }
import ./road { units_per_car }
import ./signal { Signal }
import ./street { Stretch }

const cell_count = 30
const ten_minutes = Period { start: 0, end: 600 }

fn street_of(signals: List<Signal> = [], stops: List<Stop> = []) -> Street {
  Street { lane: city_lane, lanes: List.filled(cell_count, 2), signals, stops }
}

// Ten minutes of cars, and a bus with 40 riders each minute.
fn demand_of(per_hour: Size) -> Demand {
  Demand.new(
    [CarFlow { period: ten_minutes, per_hour }],
    [BusService { period: ten_minutes, headway: 60, riders: 40 }],
  )
}

fn bus_lane(start: Size, end: Size) -> Layout {
  Layout { name: "A", stretches: [Stretch { start, end }] }
}

test "in light traffic, everyone takes a second for each cell" {
  layout = each(Layout.without_bus_lane(), bus_lane(5, 20))
  outcome = simulate_layout(street_of(), layout, demand_of(600))
  expect outcome.cars == TimeSpent { on_street: 100 * units_per_car * cell_count }
  expect outcome.riders == TimeSpent { on_street: 10 * 40 * cell_count }
  expect outcome.bus_seconds == 10 * cell_count
  expect outcome.cleared_at == 600 + cell_count
}

// The line grows by half a car a second for 600 seconds, and takes as long to go.
test "a bus lane at the entrance can't hide its queue outside the street" {
  outcome = simulate_layout(street_of(), bus_lane(0, cell_count), demand_of(3600))
  expect outcome.cars.on_street == 600 * units_per_car * cell_count
  expect outcome.cars.waiting == 300 * units_per_car * 1200 / 2

  // A bus that's due after t seconds waits t more.
  expect outcome.riders.waiting == 40 * (0 + 540) * 10 / 2
  expect outcome.riders.on_street == 10 * 40 * cell_count
}

// A bus that's due after t seconds waits outside for t more.
test "riders at a stop count for as long as their bus is held outside" {
  street = street_of(stops: [Stop { boundary: 1, dwell: 0, on: 40, off: 0 }])
  demand = Demand.new(
    [CarFlow { period: ten_minutes, per_hour: 3600 }],
    [BusService { period: ten_minutes, headway: 60, riders: 0 }],
  )

  outcome = simulate_layout(street, bus_lane(0, cell_count), demand)
  expect outcome.bus_seconds == (0 + 540) * 10 / 2 + 10 * cell_count
  expect outcome.riders == TimeSpent { on_street: 10 * 40 * cell_count }
  expect outcome.at_stops == 40 * (0 + 540) * 10 / 2
}

test "a bottleneck costs cars the same, whether its queue is on the street or outside" {
  start = each(0, 1, 15, 29)
  cars_only = Demand.new([CarFlow { period: ten_minutes, per_hour: 3600 }], [])
  outcome = simulate_layout(street_of(), bus_lane(start, cell_count), cars_only)
  expect outcome.cars.total() == (600 * cell_count + 300 * 1200 / 2) * units_per_car
}

// The uniform delay of Webster's formula is red^2 / (2 * cycle * (1 - demand / capacity)).
test "the delay at a signal is the textbook's" {
  signal = Signal { boundary: cell_count, cycle: 60, green: 30, offset: 0 }
  cars_only = Demand.new([CarFlow { period: ten_minutes, per_hour: 900 }], [])
  outcome = simulate_layout(street_of([signal]), Layout.without_bus_lane(), cars_only)
  delay = 30 * 30 * 4 / (2 * 60 * 3)
  expect outcome.cars.total() == outcome.traffic_served * (cell_count + delay)
}

test "a street that doesn't clear gives no totals" {
  expect simulate_layout(street_of(), bus_lane(0, 1), demand_of(3600), 1000) fails NeverClears {
    layout: "A",
    day: none,
  }
}

fn any_street() -> Street {
  signals = List.filled_by(3, i => Signal {
    boundary: 10 * i + Sim.below(11),
    cycle: 40,
    green: 21 + Sim.below(20),
    offset: Sim.below(40),
  })

  street_of(signals, [
    Stop { boundary: 1 + Sim.below(cell_count), dwell: Sim.below(30), on: 0, off: 0 },
  ])
}

fn any_layout() -> Layout {
  start = Sim.below(cell_count)
  bus_lane(start, start + 1 + Sim.below(cell_count - start))
}

test "every layout serves all the demand, and nobody beats the speed limit" (load: u8) {
  per_hour = Int(load) * 8
  outcome = simulate_layout(any_street(), any_layout(), demand_of(per_hour))
  expect outcome.traffic_served == per_hour * 600
  expect outcome.buses_served == 10
  expect outcome.cars.on_street >= outcome.traffic_served * cell_count
  expect outcome.riders.on_street >= 10 * 40 * cell_count
  expect outcome.riders.total() == 40 * outcome.bus_seconds
}

test "with next to no cars, a bus lane saves riders nothing" (_seed: u8) {
  street = any_street()
  demand = demand_of(sim.one_of([0, 1]))
  before = simulate_layout(street, Layout.without_bus_lane(), demand)
  expect simulate_layout(street, any_layout(), demand).riders == before.riders
}

// Buses move by the local speed and cars by flows, so any bias between them would tilt the ranking.
test "in shared lanes, with no stops, the average bus takes as long as the average car" {
  signals = List.filled_by(3, i => Signal {
    boundary: 9 * i + 10,
    cycle: 40,
    green: 28 - 4 * i,
    offset: 13 * i,
  })

  demand = Demand.new(
    [CarFlow { period: ten_minutes, per_hour: each(600, 1700, 2400, 3500) }],
    [BusService { period: ten_minutes, headway: 7, riders: 1 }],
  )

  outcome = simulate_layout(street_of(signals), Layout.without_bus_lane(), demand)
  bus_tenths = 10 * outcome.bus_seconds / outcome.buses_served
  car_tenths = 10 * outcome.cars.total() / outcome.traffic_served
  expect (bus_tenths - car_tenths).abs() <= 20
}
