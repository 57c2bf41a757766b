// What a packed road is meant to be, in the plain road's terms. Only proofs use this.
import ../road { Lane, wave_bits }
import ../street { Layout, Street }

// `layouts` has each one's general lanes, cell by cell.
pub spec data Plan { lane: Lane, cell_count: Int, layouts: List<List<Int>> }
  where every lanes in layouts { lanes.size == cell_count }

pub spec fn plan_of(street: Street, layouts: [Layout]) -> Plan {
  opaque

  claim result.cell_count == street.lanes.size

  Plan {
    lane: street.lane,
    cell_count: street.lanes.size,
    layouts: layouts.map(layout => street.lanes_left(layout)),
  }
}

// Off either end, the street is like its nearest cell.
pub spec fn lanes_at(lanes: [Int], cell: Int) -> Int {
  lanes.get(max(min(cell, lanes.size - 1), 0)) else 0
}

pub spec fn Plan.lanes_in(self, k: Int, cell: Int) -> Int {
  lanes = @layouts.get(k) else return 0
  lanes_at(lanes, cell)
}

// The most that can cross a boundary in a second, with nothing in the way.
pub spec fn Plan.full_limit(self, k: Int, boundary: Int) -> Int {
  opaque

  min(@lanes_in(k, boundary - 1), @lanes_in(k, boundary)) * @lane.capacity
}

pub spec fn Plan.room_in(self, k: Int, cell: Int) -> Int {
  opaque

  @lanes_in(k, cell) * @lane.room
}

// What a cell with this much traffic has space to receive.
pub spec fn Plan.space_in(self, k: Int, cell: Int, traffic: Int) -> Int {
  opaque

  (@room_in(k, cell) - traffic) * @lane.wave() / (1 << wave_bits)
}

// Past the exit, all that can come has space to go on.
pub proof fn Plan.flows_freely(self, k: Int, cell: Int, traffic: Int) {
  require cell >= @cell_count, 0 <= traffic <= @full_limit(k, @cell_count)
  claim @full_limit(k, cell) == @full_limit(k, @cell_count)
  claim @space_in(k, cell, traffic) >= @full_limit(k, @cell_count)

  spec lanes = @lanes_in(k, cell)
  prove (@room_in(k, cell) - traffic) * @lane.wave()
    >= lanes * ((@lane.room - @lane.capacity) * @lane.wave())
}
