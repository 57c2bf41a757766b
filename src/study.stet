// A street with its demand and proposals, and how that's cut to some hours or changed for a day.
part proofs/study

import ./buses { Trip }
import ./day { Day }
import ./demand { BusService, CarFlow, Demand, Period, cars_due }
import ./measures { Scale }
import ./ranking { Weights }
import ./street { Layout, Street }

// Everything that a street file says, or its part for some hours or one day.
pub data Study {
  name: Text,
  scale: Scale,
  street: Street,
  flows: List<CarFlow>,
  services: List<BusService>,
  demand: Demand,  // of those flows and services
  weights: Weights,
  proposals: List<Layout>,
  days: List<Day>,
  hours: Period? = none,   // that the flows and services have been cut to
  only_day: Text? = none,  // the name of the day that it's for
}

pub data NoBusDue { hours: Period }

// Returns the study of those hours alone. A day's shift moves the buses that are left.
pub fn Study.during(take self, hours: Period) -> Study {
  spec whole = old self

  // Just the cars and buses that the file has in those hours arrive.
  claim if succeeds {
    every now: Size {
      result.demand.cars_in(now - result.demand.start)
        == hours.only(now, cars_due(whole.flows, now))
    }
  }

  claim if succeeds {
    every trip: Trip {
      result.demand.trips.count_of(trip)
        == hours.only(trip.due, whole.services.count(each => each.runs(trip)))
    }
  }

  // That's so on any day too. The timetable chooses the buses, wherever a shift then takes them.
  claim if succeeds {
    every day: Day {
      every now: Size {
        result.flows.sum(flow => day.cars_in(flow, now))
          == hours.only(now, whole.flows.sum(flow => day.cars_in(flow, now)))
      }
    }
  }

  claim if succeeds {
    every day: Day {
      every trip: Trip {
        result.services.count(each => day.runs(each, trip))
          == hours.only(trip.due - day.shift, whole.services.count(each => day.runs(each, trip)))
      }
    }
  }

  claim if succeeds {
    result.street == whole.street
      and result.weights == whole.weights
      and result.proposals == whole.proposals
      and result.days == whole.days
  }

  // It's refused just if no bus is due then.
  claim if succeeds { not result.demand.trips.is_empty() }
  claim if fails {
    every trip: Trip {
      if hours.start <= trip.due < hours.end { not whole.services.any(each => each.runs(trip)) }
    }
  }

  flows = @flows.filter_map(flow => flow.during(hours))
  services = @services.filter_map(service => service.during(hours))
  if services.is_empty() { fail NoBusDue { hours } }

  proof keeps_cars(@flows, hours)
  proof keeps_buses(@services, hours)
  Study { ..self, demand: Demand.new(flows, services), flows, services, hours }
}

// Returns the study of that day alone.
pub fn Study.on(self, day: Day) -> Study {
  claim result.street == Street { ..@street, lane: day.lane } and result.proposals == @proposals
  claim result.weights == Weights { ..@weights, riders: day.riders, times: day.times }
  claim day.brings(result.demand, @flows, @services)

  flows = @flows.map(flow => day.flow(flow))
  services = @services.map(service => day.service(service))
  prove every now: Size {
    cars_due(flows, now) == @flows.sum(flow => day.cars_in(flow, now))
  }

  Study {
    ..self,
    street: Street { ..@street, lane: day.lane },
    demand: Demand.new(flows, services),
    flows,
    services,
    weights: Weights { ..@weights, riders: day.riders, times: day.times },
    days: [],
    only_day: day.name,
  }
}
