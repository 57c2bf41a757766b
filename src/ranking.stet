// Turns each layout's outcome into people's minutes, and ranks the proposals by them.
import ./demand { Demand }
import ./engine { simulate_all }
import ./road { units_per_car }
import ./simulation { Outcome }
import ./street { Layout, Street }

// People in a car, in hundredths. "Drivers" always includes their passengers.
pub type Occupancy = Int where 100 <= it <= 1000

// A group's time, to the nearest minute. `waiting` is the part of `total` spent waiting to enter.
pub data Minutes { total: Int, waiting: Int }

// Savings are worked out from these rounded minutes, so that the report's figures add up.
// `at_stops` is the part of the riders' total spent waiting there.
pub data Score {
  layout: Layout,
  outcome: Outcome,
  riders: Minutes,
  drivers: Minutes,
  at_stops: Int,
}

pub fn Score.total(self) -> Int { @riders.total + @drivers.total }

pub data Comparison { baseline: Score, ranked: List<Score> }

pub fn Comparison.riders_save(self, score: Score) -> Int {
  @baseline.riders.total - score.riders.total
}

pub fn Comparison.drivers_lose(self, score: Score) -> Int {
  score.drivers.total - @baseline.drivers.total
}

pub fn Comparison.net_saving(self, score: Score) -> Int {
  claim result == net(@baseline, score)

  @riders_save(score) - @drivers_lose(score)
}

// No proposal is listed below one that saves less.
spec fn is_ranked(comparison: Comparison) -> Bool {
  ranked = comparison.ranked
  every later in 0..ranked.size {
    every earlier in 0..later {
      net(comparison.baseline, ranked[earlier]) >= net(comparison.baseline, ranked[later])
    }
  }
}

spec fn net(before: Score, after: Score) -> Int {
  (before.riders.total - after.riders.total) - (after.drivers.total - before.drivers.total)
}

// Rounding never puts a proposal above one whose people spend two whole minutes less.
spec fn is_ranked_by_time(ranked: [Score], occupancy: Int) -> Bool {
  every later in 0..ranked.size {
    every earlier in 0..later {
      exact_time(ranked[earlier].outcome, occupancy)
        < exact_time(ranked[later].outcome, occupancy) + 2 * 21_600_000
    }
  }
}

// Everyone's time, with 21,600,000 to the minute.
spec fn exact_time(outcome: Outcome, occupancy: Int) -> Int {
  (cars, riders) = (outcome.cars, outcome.riders)
  (riders.waiting + riders.on_street + outcome.at_stops) * 360_000
    + (cars.waiting + cars.on_street) * occupancy
}

// The score is for a run of its own layout that served the whole demand, and has the time spent
// waiting, to enter or at a stop, as well as on the street.
spec fn is_fair(score: Score, street: Street, demand: Demand, occupancy: Int) -> Bool {
  score.outcome.is_of(street, score.layout, demand)
    and score.outcome.traffic_served == demand.traffic()
    and has_its_minutes(score, occupancy)
}

spec fn has_its_minutes(score: Score, occupancy: Int) -> Bool {
  (cars, riders) = (score.outcome.cars, score.outcome.riders)
  is_nearest(score.riders.waiting, riders.waiting, 60)
    and is_nearest(score.at_stops, score.outcome.at_stops, 60)
    and is_nearest(score.drivers.waiting, cars.waiting * occupancy, 21_600_000)
    and is_nearest(
      score.riders.total,
      riders.waiting + riders.on_street + score.outcome.at_stops,
      60,
    )
    and is_nearest(score.drivers.total, (cars.waiting + cars.on_street) * occupancy, 21_600_000)
}

// Half a minute rounds up.
spec fn is_nearest(minutes: Int, time: Int, per_minute: Int) -> Bool {
  -per_minute < 2 * (minutes * per_minute - time) <= per_minute
}

// If riders get off in the same seconds under two layouts, neither saves them anything.
pub proof fn only_getting_off_sooner_saves(
  a: Score,
  b: Score,
  street: Street,
  demand: Demand,
  occupancy: Int,
) {
  spec first = a.outcome.source.history()
  spec second = b.outcome.source.history()

  require is_fair(a, street, demand, occupancy), is_fair(b, street, demand, occupancy)
  require every at: Int { first.riders_after(at) == second.riders_after(at) }

  claim a.riders.total == b.riders.total

  spec end = max(first.seconds.size, second.seconds.size)
  first.adds_up_riders(end)
  second.adds_up_riders(end)
}

pub fn compare(
  street: Street,
  demand: Demand,
  occupancy: Occupancy,
  proposals: [Layout],
) -> Comparison {
  claim if succeeds {
    is_ranked(result)
      and is_fair(result.baseline, street, demand, occupancy)
      and every score in result.ranked { is_fair(score, street, demand, occupancy) }
  }

  claim if succeeds { is_ranked_by_time(result.ranked, occupancy) }

  // Each proposal is ranked once, against the street with no bus lane.
  claim if succeeds {
    result.baseline.layout.stretches.is_empty()
      and is_permutation(result.ranked.map(score => score.layout), proposals)
  }

  layouts = [Layout.without_bus_lane()] + copy proposals
  outcomes = simulate_all(street, demand, layouts)
  var scores = List.filled_by(layouts.size, i => score_of(layouts[i], outcomes[i], occupancy))
  baseline = scores.remove(0)
  prove scores.map(score => score.layout) == proposals
  rank(baseline, scores)
}

// The best comes first, and proposals that tie keep their order.
fn rank(take baseline: Score, take proposals: List<Score>) -> Comparison {
  claim identical(result.baseline, old baseline) and is_permutation(result.ranked, old proposals)
  claim is_ranked(result)

  proposals.sort_by(score => score.total())
  Comparison { baseline, ranked: proposals }
}

fn score_of(layout: Layout, outcome: Outcome, occupancy: Occupancy) -> Score {
  claim result.layout == layout
    and identical(result.outcome, outcome)
    and has_its_minutes(result, occupancy)

  riders = Minutes {
    total: divide_to_nearest(outcome.riders.total() + outcome.at_stops, 60),
    waiting: divide_to_nearest(outcome.riders.waiting, 60),
  }

  per_minute = 60 * units_per_car * 100
  drivers = Minutes {
    total: divide_to_nearest(outcome.cars.total() * occupancy, per_minute),
    waiting: divide_to_nearest(outcome.cars.waiting * occupancy, per_minute),
  }

  Score { layout, outcome, riders, drivers, at_stops: divide_to_nearest(outcome.at_stops, 60) }
}

pub fn divide_to_nearest(amount: i128, divisor: Int) -> Int {
  require amount >= 0, divisor >= 1

  Int((amount + divisor / 2) / divisor)
}
