import sim

fn any_speed() -> Int {
  sim.one_of([1, 2, cell_parts - 1, cell_parts, 1 + Sim.below(300), 1 + Sim.below(cell_parts)])
}

test "dividing in floats is exact" (_seed: u8) {
  for _ in 0..200 {
    (amount, whole) = (any_speed(), any_speed())
    part = sim.one_of([0, whole, whole - 1, min(any_speed(), whole)])
    expect scaled(F32(amount), F32(part), F32(whole)) == F32(amount * part / whole)
    expect quotient(F32(part) * full_speed, F32(whole)) == F32(part * cell_parts / whole)
  }
}

// Buses may be level, so a street can hold more of them than it has cells. Here the last is ending
// its dwell, and the others are at a red signal.
fn expect_alert_from_last<n>(count: Size) {
  var tiers = List.filled(count, Tier.new<n>()), outlooks = List.filled(count, Outlook.new<n>())
  var alerts = List.filled(count, Alert { tier: 0, layouts: 0 })
  for edit tier in tiers {
    tier.set(0, Motion { position: 2 * cell_parts, stops_at: 4 * cell_parts })
  }

  tiers[count - 1].set(0, Motion { position: cell_parts, stops_at: cell_parts, rest: 1 })
  cells = List.filled(8 * row_slots, u8(0))
  expect drive(edit tiers, edit outlooks, edit alerts, cells, [0, 0, 1], 1) == 1
  expect alerts[0].tier == count - 1
}

test "a bus raises its alert, however many are ahead of it" {
  expect_alert_from_last<1>(70_000)
  expect_alert_from_last<2>(70_000)
}
