import sim

fn any_speed() -> Speed {
  i32(sim.one_of([1, 2, cell_parts - 1, cell_parts, Sim.below(300), Sim.below(cell_parts)]))
}

test "dividing in floats is exact" (_seed: u8) {
  for _ in 0..200 {
    (amount, whole) = (any_speed(), max(any_speed(), 1))
    part = sim.one_of([whole, whole - 1, min(any_speed(), whole)])
    expect Int(scaled(amount, part, whole)) == Int(amount) * part / whole
  }
}
