import sim
import ../helpers { any_signal }
import ../road as plain
import ./lights { Lights }

// Favors the fullest cells that fit, and the fastest and slowest waves.
fn any_lane(most_lanes: Lanes) -> Lane {
  most = min(max_room / most_lanes, plain.max_lane_room)
  room = sim.one_of([2, 3, most, 2 + Sim.below(most - 1)])
  Lane { capacity: sim.one_of([1, room / 2, 1 + Sim.below(room / 2)]), room }
}

fn Road.read_cell(self, layout: Size, cell: Size) -> u16 {
  @cells.load_le16(2 * (@slot_of(cell) + layout))
}

fn expect_same_as_plain<n>(cell_count: Size) {
  most_lanes = 1 + Sim.below(plain.max_lanes)
  lane = any_lane(most_lanes)
  layouts: List<List<Lanes>> = List.filled_by(n, _ => {
    List.filled_by(cell_count, _ => sim.one_of([most_lanes, 1 + Sim.below(most_lanes)]))
  })

  var signals = List.filled_by(Sim.below(4), _ => any_signal(cell_count))
  signals.sort_by(signal => signal.boundary)
  signals.dedup_by(signal => signal.boundary)

  start = Sim.below(86_400)
  var expected = layouts.map(lanes => plain.Road.new(lane, lanes, signals))
  var road = Road.new<n>(lane, cell_count, k => layouts[k])
  var lights = Lights.new(signals, edit road, start)
  for now in start..start + cell_count + 40 {
    arriving = Sim.below(2 * lane.capacity * most_lanes)
    var sent = [u16(0); n]
    for k in 0..n { sent[k] = u16(min(expected[k].waiting + arriving, max_room)) }
    lights.show(edit road, now)
    crossings = road.step(sent)
    for k, edit each in expected {
      each.step(now, arriving)
      expect u32(crossings.entered[k]) == each.flows[0]
      expect u32(crossings.departed[k]) == each.flows[cell_count]
      expect List.filled_by(cell_count, cell => u32(road.read_cell(k, cell))) == each.cells
    }
  }
}

test "every cell of a packed road agrees with the plain road, each second" (size: u8) {
  expect_same_as_plain<1>(sim.one_of([1, 31, 32, 127, 128, 1 + Int(size)]))
}

test "every cell of layouts that run side by side agrees with the plain road" (size: u8) {
  expect_same_as_plain<16>(sim.one_of([1, 7, 8, 1 + size % 40]))
}
