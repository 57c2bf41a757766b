// Runs layouts on a packed road if the street's cells fit in one, and otherwise on the plain road.
// The two give the same answers.
import ./demand { Demand, seconds_per_day }
import ./packed/fleet { Route }
import ./packed/road as packed_road
import ./packed/run as packed
import ./simulation { NeverClears, Outcome, max_days, simulate_layout }
import ./street { Layout, Street }

// What all the layouts of one street share.
pub type Engine {
  pub readonly street: read Street,
  pub readonly demand: read Demand,
  route: Route?,  // none if the street is too wide to pack
}

pub fn Engine.new(street: read Street, demand: read Demand) -> Engine {
  fits = street.lanes.all(count => count * street.lane.room <= packed_road.max_room)
  Engine { street, demand, route: if fits { Route.new(street) } else { none } }
}

pub fn Engine.simulate(
  self,
  layout: Layout,
  max_seconds: Size = max_days * seconds_per_day,
) -> Outcome {
  some(route) = @route else return simulate_layout(@street, layout, @demand, max_seconds)
  var run = packed.Run.new(@street, route, layout, @demand)
  run.finish(max_seconds) else fail NeverClears { layout: layout.name }
}
