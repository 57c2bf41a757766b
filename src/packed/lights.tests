import sim

test "a bit is clear exactly when its boundary is red" (cell_count: u8) {
  signals = List.filled_by(Sim.below(5), _ => {
    cycle = sim.one_of([1, 2, 90, 1 + Sim.below(3600)])
    boundary = Sim.below(Int(cell_count) + 1)
    Signal { boundary, cycle, green: 1 + Sim.below(cycle), offset: Sim.below(cycle) }
  })

  grid = Grid.holding(cell_count)
  var now = Sim.below(86_400)
  var lights = Lights.new(signals, grid, now)
  for _ in 0..20 {
    now += sim.one_of([0, 1, 63, 64, Sim.below(5000)])
    seconds = lights.advance_to(now)
    masks = lights.masks_from(now)
    expect seconds >= 1 and masks.size == seconds * grid.rows

    later = sim.one_of([0, seconds - 1])
    for slot in 0..grid.size() {
      is_red = signals.any(each => each.boundary == grid.cell_in(slot) and each.is_red(now + later))
      expect (masks[later * grid.rows + slot / columns] >> (slot % columns)) & 1 == u32(not is_red)
    }
  }
}
