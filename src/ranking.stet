// Turns each layout's outcome into people's minutes, and ranks the proposals by them.
import parallel
import ./demand { Demand }
import ./road { units_per_car }
import ./simulation { Outcome, simulate_layout }
import ./street { Layout, Street }

// People in a car, in hundredths. "Drivers" always includes their passengers.
pub type Occupancy = Int where 100 <= it <= 1000

// A group's time, to the nearest minute. `waiting` is the part of `total` spent waiting to enter.
pub data Minutes { total: Size, waiting: Size }

// Savings are worked out from these rounded minutes, so that the report's figures add up.
pub data Score { layout: Layout, outcome: Outcome, riders: Minutes, drivers: Minutes }

pub fn Score.total(self) -> Int { @riders.total + @drivers.total }

pub data Comparison { baseline: Score, ranked: List<Score> }

pub fn Comparison.riders_save(self, score: Score) -> Int {
  @baseline.riders.total - score.riders.total
}

pub fn Comparison.drivers_lose(self, score: Score) -> Int {
  score.drivers.total - @baseline.drivers.total
}

pub fn Comparison.net_saving(self, score: Score) -> Int {
  @riders_save(score) - @drivers_lose(score)
}

pub fn compare(
  street: Street,
  demand: Demand,
  occupancy: Occupancy,
  proposals: [Layout],
) -> Comparison {
  layouts = [Layout.without_bus_lane()] + copy proposals
  var scores = parallel.map(layouts, layout => {
    score_of(layout, simulate_layout(street, layout, demand), occupancy)
  })

  baseline = scores.remove(0)
  rank(baseline, scores)
}

// The best comes first, and proposals that tie keep their order.
fn rank(take baseline: Score, take proposals: List<Score>) -> Comparison {
  proposals.sort_by(score => score.total())
  Comparison { baseline, ranked: proposals }
}

fn score_of(layout: Layout, outcome: Outcome, occupancy: Occupancy) -> Score {
  riders = Minutes {
    total: divide_to_nearest(outcome.riders.total(), 60),
    waiting: divide_to_nearest(outcome.riders.waiting, 60),
  }

  per_minute = 60 * units_per_car * 100
  drivers = Minutes {
    total: divide_to_nearest(outcome.cars.total() * occupancy, per_minute),
    waiting: divide_to_nearest(outcome.cars.waiting * occupancy, per_minute),
  }

  Score { layout, outcome, riders, drivers }
}

pub fn divide_to_nearest(amount: Int, divisor: Int) -> Int {
  require amount >= 0, divisor >= 1

  (amount + divisor / 2) / divisor
}
