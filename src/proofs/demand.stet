// Why the spells bring just the cars of the flows, and why their running totals are right.
part of demand

spec fn is_rising(times: [Size]) -> Bool {
  every later in 0..times.size {
    every earlier in 0..later { times[earlier] < times[later] }
  }
}

// All through each spell, its rate is the flows'.
spec fn follows(spells: [Spell], flows: [CarFlow], start: Int) -> Bool {
  every i, spell in spells {
    every now in start + start_of(spells, i)..start + spell.end {
      cars_due(flows, now) == spell.per_hour
    }
  }
}

proof fn traffic_adds_up(demand: Demand, elapsed: Int) {
  decreases elapsed
  claim every i, spell in demand.spells {
    if start_of(demand.spells, i) <= elapsed <= spell.end {
      demand.cars_before(elapsed) == spell.traffic - spell.per_hour * (spell.end - elapsed)
    }
  }

  claim if elapsed >= demand.seconds {
    demand.cars_before(elapsed) == (demand.spells.last()?.traffic else 0)
  }

  if elapsed > 0 { traffic_adds_up(demand, elapsed - 1) }
}
