// Why moving the traffic slot by slot moves it cell by cell, and loses none.
part of road

// Road.new has done layout k's cells before `end`.
spec fn is_filled(
  room: [u16],
  limits: [u16],
  grid: Grid,
  lane: Lane,
  lanes: [Int],
  k: Int,
  end: Int,
) -> Bool {
  every cell in 0..end {
    slot = grid.first_slot(cell) + k
    0 <= slot < min(room.size, limits.size)
      and room[slot] == lanes_at(lanes, cell) * lane.room + wave_of(lane).extra_room
      and limits[slot] == min(lanes_at(lanes, cell - 1), lanes_at(lanes, cell)) * lane.capacity
  }
}

// Each cell has slots of its own.
proof fn slots_are_apart(grid: Grid) {
  claim every a in 0..grid.places() {
    row_slots <= grid.first_slot(a) <= (grid.rows + 1) * row_slots - grid.width
  }

  claim every a in 0..grid.places() {
    every b in 0..grid.places() {
      a == b or (grid.first_slot(a) - grid.first_slot(b)).abs() >= grid.width
    }
  } by {
    if a != b { grid.are_apart(a, b) }
  }
}

// `after` is what pass_traffic makes of the road's cells.
spec fn Road.passes_to(self, after: [u8], sent: [u16; n]) -> Bool {
  fits(after, @room, n) and every slot in row_slots..@room.size {
    traffic_in(after, slot)
      == traffic_in(@cells, slot)
        + flow_into(@cells, @room, @limits, @wave, sent, slot)
        - flow_out_of(@cells, @room, @limits, @wave, sent, slot)
  }
}

proof fn receives_alike(lane: Lane, free: Int) {
  spec wave = wave_of(lane)

  require 0 <= free, free + wave.extra_room < 1 << 16

  claim 0 <= wave.extra_room <= 1
  claim (free + wave.extra_room) * wave.speed / (1 << 16) == free * lane.wave() / (1 << wave_bits)
  claim 0 <= free * lane.wave() / (1 << wave_bits) <= free
}

proof fn flow_in_is<n>(road: Road<n>, sent: [u16; n], k: Int, cell: Int) {
  require 0 <= k < n, 0 <= cell < road.grid.places()

  spec slot = road.grid.first_slot(cell) + k
  claim row_slots <= slot < road.room.size
  claim flow_into(road.cells, road.room, road.limits, road.wave, sent, slot)
    == road.flow(k, cell, sent[k])
  claim 0 <= road.flow(k, cell, sent[k]) <= road.plan.room_in(k, cell) - road.traffic(k, cell)

  if cell > 0 { road.grid.leads_on(cell - 1) }

  spec traffic = traffic_in(road.cells, slot)
  prove traffic == road.traffic(k, cell)
  receives_alike(road.plan.lane, road.plan.room_in(k, cell) - traffic)
  prove (road.room[slot] - traffic) * road.wave / (1 << 16) == road.plan.space_in(k, cell, traffic)
}

// A cell past the exit lets all of its old traffic go, so it has just what came in.
spec fn has_passed<n>(road: Road<n>, after: [u8], sent: [u16; n], k: Int, cell: Int) -> Bool {
  require 0 <= k < n

  now = traffic_at(after, road.grid, k, cell)
  now <= road.plan.room_in(k, cell)
    and if cell < road.plan.cell_count {
      now == road.traffic(k, cell) + road.flow(k, cell, sent[k]) - road.flow(k, cell + 1, sent[k])
    } else {
      now == road.flow(k, cell, sent[k]) and now <= road.plan.full_limit(k, road.plan.cell_count)
    }
}

proof fn cell_passes<n>(road: Road<n>, after: [u8], sent: [u16; n], k: Int, cell: Int) {
  require road.passes_to(after, sent), 0 <= k < n, 0 <= cell < road.grid.places()
  claim has_passed(road, after, sent, k, cell)

  road.grid.leads_on(cell)
  flow_in_is(road, sent, k, cell)
  if cell + 1 < road.grid.places() { flow_in_is(road, sent, k, cell + 1) }
  if cell >= road.plan.cell_count {
    road.plan.flows_freely(k, cell, road.traffic(k, cell))
    if cell + 1 < road.grid.places() {
      road.plan.flows_freely(k, cell + 1, road.traffic(k, cell + 1))
    }
  }
}
