import sim
import ../road as plain
import ../signal { Signal }
import ./lights { Lights }

// Favors the fullest cells that fit, and the fastest and slowest waves.
fn any_lane(most_lanes: Lanes) -> Lane {
  most = min(max_room / most_lanes, plain.max_lane_room)
  room = sim.one_of([2, 3, most, 2 + Sim.below(most - 1)])
  Lane { capacity: sim.one_of([1, room / 2, 1 + Sim.below(room / 2)]), room }
}

fn any_signal(cell_count: Size) -> Signal {
  cycle = 1 + Sim.below(40)
  boundary = sim.one_of([0, cell_count, Sim.below(cell_count)])
  Signal { boundary, cycle, green: 1 + Sim.below(cycle), offset: Sim.below(cycle) }
}

test "every cell agrees with the plain road, each second" (size: u8) {
  most_lanes = 1 + Sim.below(plain.max_lanes)
  lane = any_lane(most_lanes)
  cell_count = sim.one_of([1, 31, 32, 33, 63, 64, 1 + Int(size)])
  lanes: List<Lanes> =
    List.filled_by(cell_count, _ => { sim.one_of([most_lanes, 1 + Sim.below(most_lanes)]) })

  signals = List.filled_by(Sim.below(4), _ => any_signal(cell_count))
  var expected = plain.Road.new(lane, lanes, signals), road = Road.new(lane, lanes)
  var lights = Lights.new(signals, road.grid, 0)
  for now in 0..cell_count + 60 {
    arriving = Sim.below(2 * lane.capacity * most_lanes)
    _ = lights.advance_to(now)
    crossings = road.step(lights.masks_from(now)[..road.grid.rows], expected.waiting + arriving)
    expected.step(now, arriving)
    expect u32(crossings.entered) == expected.flows[0]
    expect u32(crossings.departed) == expected.flows[cell_count]
    expect List.filled_by(cell_count, i => u32(road.cells[road.grid.slot_of(i)])) == expected.cells
  }
}
