import sim
import ./helpers { any_signal, city_lane }

fn road_of(lanes: [Lanes]) -> Road { Road.new(city_lane, lanes, []) }

test "light traffic moves one cell a second" {
  var road = road_of([2, 2, 2])
  road.step(0, 500)
  expect road.cells == [500, 0, 0]
  road.step(1, 0)
  road.step(2, 7)
  expect road.cells == [7, 0, 500]
  road.step(3, 0)
  expect road.cells == [0, 7, 0]
  expect (road.departed, road.on_street()) == (500, 7)
}

test "what doesn't fit waits outside" {
  var road = road_of([1, 1])
  road.step(0, 5000)
  expect (road.cells[0], road.waiting) == (1800, 3200)
}

test "a full road carries exactly its narrowest part's capacity, and queues behind it" {
  var road = road_of([3, 3, 3, 2, 2, 3])
  for now in 0..200 { road.step(now, 9000) }
  expect road.flows.all(flow => flow == 3600)
  expect road.cells[..3].all(traffic => traffic > 5400)
  expect road.cells[3..] == [3600, 3600, 3600]
}

test "a red signal stops everything, and its queue then leaves at capacity" {
  signal = Signal { boundary: 3, cycle: 120, green: 20, offset: 100 }
  var road = Road.new(city_lane, [2, 2, 2, 2], [signal])
  for now in 0..100 {
    road.step(now, 3000)
    expect road.cells[3] == 0 and road.departed == 0
  }

  // The cells are full, but for less than a thousandth of a car.
  expect road.cells[..3].all(traffic => 11_997 <= traffic <= 12_000)

  for now in 100..120 {
    road.step(now, 3000)
    expect road.flows[3] == 3600
  }
}

test "a standing bus closes one lane" {
  lanes = each(1, 2, 3)
  var road = road_of([lanes, lanes, lanes])
  for now in 0..100 { road.step(now, 9000, blocked: [1]) }
  expect road.flows[3] == (lanes - 1) * 1800
}

test "the local speed falls from the limit, at capacity, to nothing in a jam" {
  var road = road_of([1])
  for (traffic, percent) in [(0, 100), (1, 100), (1800, 100), (3900, 23), (6000, 0)] {
    (road.cells[0], road.arrived) = (u32(traffic), traffic)
    expect road.speed_in(0) * 100 / cell_parts == percent
  }
}

// The textbook's rule, a cell at a time, in arithmetic that can't wrap.
type PlainRoad { lane: Lane, lanes: List<Lanes>, cells: List<Int>, waiting: Int = 0 }

fn PlainRoad.sends(self, cell: Int) -> Int { min(@cells[cell], @lanes[cell] * @lane.capacity) }

fn PlainRoad.receives(self, cell: Int) -> Int {
  wave = (@lane.capacity * 16_384).ceil_div(@lane.room - @lane.capacity)
  free = @lanes[cell] * @lane.room - @cells[cell]
  min(free * wave / 16_384, @lanes[cell] * @lane.capacity)
}

fn PlainRoad.step(edit self, arriving: Int, closed: [Size], blocked: [Size]) {
  @waiting += arriving
  before = copy self
  for boundary in 0..=@cells.size {
    var flow = if boundary == 0 { before.waiting } else { before.sends(boundary - 1) }
    if boundary < @cells.size { flow = min(flow, before.receives(boundary)) }
    if boundary > 0 and blocked.has(boundary - 1) {
      flow = min(flow, (@lanes[boundary - 1] - 1) * @lane.capacity)
    }

    if closed.has(boundary) { flow = 0 }

    if boundary == 0 { @waiting -= flow } else { @cells[boundary - 1] -= flow }
    if boundary < @cells.size { @cells[boundary] += flow }
  }
}

fn any_lane() -> Lane {
  room = sim.one_of([2, 6000, max_lane_room, 2 + Sim.below(max_lane_room - 1)])
  Lane { capacity: sim.one_of([1, room / 2, 1 + Sim.below(room / 2)]), room }
}

test "the vector code agrees with the plain rule, and loses nothing" (size: u8) {
  lane = any_lane()
  lanes: List<Lanes> = List.filled_by(1 + size % 40, _ => 1 + Sim.below(max_lanes))
  signals = List.filled_by(Sim.below(4), _ => any_signal(lanes.size))
  var road = Road.new(lane, lanes, signals)
  var plain = PlainRoad { lane, lanes, cells: List.filled(lanes.size, 0) }
  for now in 0..80 {
    arriving = Sim.below(lane.capacity * max_lanes)
    red = signals.filter(signal => (now - signal.offset).floor_mod(signal.cycle) >= signal.green)
    blocked: List<Size> = List.filled_by(Sim.below(3), _ => Sim.below(lanes.size))
    road.step(now, arriving, blocked)
    plain.step(arriving, red.map(signal => signal.boundary), blocked)
    expect road.cells.map(traffic => Int(traffic)) == plain.cells
    expect road.waiting == plain.waiting
    expect road.on_street() == plain.cells.sum()
  }
}
