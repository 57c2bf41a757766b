import sim

fn any_speed() -> Int {
  sim.one_of([1, 2, cell_parts - 1, cell_parts, 1 + Sim.below(300), 1 + Sim.below(cell_parts)])
}

test "dividing in floats is exact" (_seed: u8) {
  for _ in 0..200 {
    (amount, whole) = (any_speed(), any_speed())
    part = sim.one_of([0, whole, whole - 1, min(any_speed(), whole)])
    expect scaled(F32(amount), F32(part), F32(whole)) == F32(amount * part / whole)
    expect quotient(F32(part) * full_speed, F32(whole)) == F32(part * cell_parts / whole)
  }
}
