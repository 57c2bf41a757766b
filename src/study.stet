// A street with its demand and proposals, which can be cut to some hours, changed for a day and
// run.
part proofs/study

import ./buses { Trip }
import ./day { Day }
import ./demand { BusService, CarFlow, Demand, Period, cars_due }
import ./jam { NeverClears }
import ./measures { Scale }
import ./ranking {
  Comparison, Score, Weights, are_for_proposals, is_fair, is_ranked, is_ranked_by_time, rank,
  ranks_by_time, score_all,
}
import ./street { Layout, Street }

// Everything that a street file says, or its part for some hours or one day.
pub data Study {
  name: Text,
  scale: Scale,
  street: Street,
  flows: List<CarFlow>,
  services: List<BusService>,
  demand: Demand,  // of those flows and services
  weights: Weights,
  proposals: List<Layout>,
  days: List<Day>,
  hours: Period? = none,   // that the flows and services have been cut to
  only_day: Text? = none,  // the name of the day that it's for
}

pub data NoBusDue { hours: Period }

// Returns the study of those hours alone. A day's shift moves the buses that are left.
pub fn Study.during(take self, hours: Period) -> Study {
  spec whole = old self

  // Just the cars and buses that the file has in those hours arrive.
  claim if succeeds {
    every now: Size {
      result.demand.cars_in(now - result.demand.start)
        == hours.only(now, cars_due(whole.flows, now))
    }
  }

  claim if succeeds {
    every trip: Trip {
      result.demand.trips.count_of(trip)
        == hours.only(trip.due, whole.services.count(each => each.runs(trip)))
    }
  }

  // That's so on any day too. The timetable chooses the buses, wherever a shift then takes them.
  claim if succeeds {
    every day: Day {
      every now: Size {
        result.flows.sum(flow => day.cars_in(flow, now))
          == hours.only(now, whole.flows.sum(flow => day.cars_in(flow, now)))
      }
    }
  }

  claim if succeeds {
    every day: Day {
      every trip: Trip {
        result.services.count(each => day.runs(each, trip))
          == hours.only(trip.due - day.shift, whole.services.count(each => day.runs(each, trip)))
      }
    }
  }

  claim if succeeds {
    result.street == whole.street
      and result.weights == whole.weights
      and result.proposals == whole.proposals
      and result.days == whole.days
  }

  // It's refused just if no bus is due then.
  claim if succeeds { not result.demand.trips.is_empty() }
  claim if fails {
    every trip: Trip {
      if hours.start <= trip.due < hours.end { not whole.services.any(each => each.runs(trip)) }
    }
  }

  flows = @flows.filter_map(flow => flow.during(hours))
  services = @services.filter_map(service => service.during(hours))
  if services.is_empty() { fail NoBusDue { hours } }

  proof keeps_cars(@flows, hours)
  proof keeps_buses(@services, hours)
  Study { ..self, demand: Demand.new(flows, services), flows, services, hours }
}

// Returns the study of that day alone.
pub fn Study.on(self, day: Day) -> Study {
  claim result.street == Street { ..@street, lane: day.lane } and result.proposals == @proposals
  claim result.weights == Weights { ..@weights, riders: day.riders, times: day.times }
  claim day.brings(result.demand, @flows, @services)

  flows = @flows.map(flow => day.flow(flow))
  services = @services.map(service => day.service(service))
  prove every now: Size {
    cars_due(flows, now) == @flows.sum(flow => day.cars_in(flow, now))
  }

  Study {
    ..self,
    street: Street { ..@street, lane: day.lane },
    demand: Demand.new(flows, services),
    flows,
    services,
    weights: Weights { ..@weights, riders: day.riders, times: day.times },
    days: [],
    only_day: day.name,
  }
}

// Runs no bus lane, and then each proposal. If the study is of one day, a jam names that too.
pub fn Study.scores(self) -> List<Score> {
  claim if succeeds {
    are_for_proposals(result, @proposals)
      and every score in result { is_fair(score, @street, @demand, @weights) }
  }

  score_all(@street, @demand, @weights, @proposals) catch NeverClears { layout, .. } {
    fail NeverClears { layout, day: @only_day }
  }
}

pub fn Study.compare(self) -> Comparison {
  claim if succeeds {
    is_ranked(result)
      and is_fair(result.baseline, @street, @demand, @weights)
      and every score in result.ranked { is_fair(score, @street, @demand, @weights) }
  }

  claim if succeeds { is_ranked_by_time(result.ranked, @weights.times) }

  // Each proposal is ranked once, against the street with no bus lane.
  claim if succeeds {
    result.baseline.layout.stretches.is_empty()
      and is_permutation(result.ranked.map(score => score.layout), @proposals)
  }

  scores = @scores()
  prove scores[1..].map(score => score.layout) == @proposals
  comparison = rank(scores)
  proof ranks_by_time(comparison, @weights.times)
  comparison
}
