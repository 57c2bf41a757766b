// Turns each layout's outcome into people's minutes, and ranks the proposals by them.
part proofs/ranking

import ./demand { Demand }
import ./engine { simulate_all }
import ./road { units_per_car }
import ./simulation { Outcome }
import ./street { Layout, Street }

// People in a car, in hundredths. "Drivers" always includes their passengers.
pub type Occupancy = Int where 100 <= it <= 1000

pub const max_percent = 300
pub const max_times = 366

pub type Percent = Int where 0 <= it <= max_percent
pub type Times = Int where 1 <= it <= max_times

// What a run counts for. `riders` scales their time, and `times` is how many days are like this.
pub data Weights { occupancy: Occupancy, riders: Percent = 100, times: Times = 1 }

// A layout's run on one kind of day.
pub data Sample { outcome: Outcome, weights: Weights }

// A group's time, to the nearest minute. `waiting` is the part of `total` spent waiting to enter.
pub data Minutes { total: Int, waiting: Int }

// A layout's minutes on the average day of its samples. Savings are worked out from these rounded
// minutes, so that the report's figures add up. `at_stops` is the part of the riders' total spent
// waiting there.
pub data Score {
  layout: Layout,
  samples: List<Sample>,
  riders: Minutes,
  drivers: Minutes,
  at_stops: Int,
}

pub fn Score.total(self) -> Int { @riders.total + @drivers.total }

// Returns the run of a score that's for one day.
pub fn Score.outcome(self) -> Outcome {
  require @samples.size == 1

  @samples[0].outcome
}

// Returns the score of one sample alone.
pub fn Score.on_day(self, day: Size) -> Score { score_of(@layout, [@samples[day]]) }

pub data Comparison { baseline: Score, ranked: List<Score> }

pub fn Comparison.riders_save(self, score: Score) -> Int {
  @baseline.riders.total - score.riders.total
}

pub fn Comparison.drivers_lose(self, score: Score) -> Int {
  score.drivers.total - @baseline.drivers.total
}

pub fn Comparison.net_saving(self, score: Score) -> Int {
  claim result == net(@baseline, score)

  @riders_save(score) - @drivers_lose(score)
}

// Returns the proposal that ranks first, or the baseline if none saves time.
pub fn Comparison.best(self) -> Score {
  claim if is_ranked(self) {
    net(@baseline, result) >= 0 and every score in @ranked { net(score, result) >= 0 }
  }

  if @ranked.first() is some(first) and @net_saving(first) > 0 { first } else { @baseline }
}

// No proposal is listed below one that saves less.
pub spec fn is_ranked(comparison: Comparison) -> Bool {
  ranked = comparison.ranked
  every later in 0..ranked.size {
    every earlier in 0..later {
      net(comparison.baseline, ranked[earlier]) >= net(comparison.baseline, ranked[later])
    }
  }
}

spec fn net(before: Score, after: Score) -> Int {
  (before.riders.total - after.riders.total) - (after.drivers.total - before.drivers.total)
}

// Rounding never puts a proposal above one whose people spend two whole minutes less a day.
pub spec fn is_ranked_by_time(ranked: [Score], days: Int) -> Bool {
  every later in 0..ranked.size {
    every earlier in 0..later {
      exact_time(ranked[earlier].samples).total()
        < exact_time(ranked[later].samples).total() + 2 * exact_driver_minute * days
    }
  }
}

// One person's minute in an ExactTime. Riders' seconds are scaled by a percentage. Drivers' are
// counted in 3,600ths of a car, and scaled by an occupancy in hundredths. These are only for the
// claims: score_of works out its own, so that a slip in either is caught.
const exact_rider_minute = 6000
const exact_driver_minute = 21_600_000

// People's time over so many days, before it's rounded.
spec data ExactTime {
  days: Int,
  riders: Int,
  riders_waiting: Int,
  at_stops: Int,
  drivers: Int,
  drivers_waiting: Int,
}

// Everyone's time, in the drivers' units.
spec fn ExactTime.total(self) -> Int {
  @riders * (exact_driver_minute / exact_rider_minute) + @drivers
}

spec fn Sample.exact_time(self) -> ExactTime {
  (cars, riders) = (@outcome.cars, @outcome.riders)
  days = @weights.times
  ExactTime {
    days,
    riders: (riders.waiting + riders.on_street + @outcome.at_stops) * @weights.riders * days,
    riders_waiting: riders.waiting * @weights.riders * days,
    at_stops: @outcome.at_stops * @weights.riders * days,
    drivers: (cars.waiting + cars.on_street) * @weights.occupancy * days,
    drivers_waiting: cars.waiting * @weights.occupancy * days,
  }
}

spec fn exact_time(samples: [Sample]) -> ExactTime {
  ExactTime {
    days: samples.sum(each => each.exact_time().days),
    riders: samples.sum(each => each.exact_time().riders),
    riders_waiting: samples.sum(each => each.exact_time().riders_waiting),
    at_stops: samples.sum(each => each.exact_time().at_stops),
    drivers: samples.sum(each => each.exact_time().drivers),
    drivers_waiting: samples.sum(each => each.exact_time().drivers_waiting),
  }
}

// It's a run of this layout that served the whole demand, and has these weights.
pub spec fn Sample.is_of(
  self,
  street: Street,
  layout: Layout,
  demand: Demand,
  weights: Weights,
) -> Bool {
  @outcome.is_of(street, layout, demand)
    and @outcome.traffic_served == demand.traffic()
    and @weights == weights
}

// The score is for one run of its own layout.
pub spec fn is_fair(score: Score, street: Street, demand: Demand, weights: Weights) -> Bool {
  score.samples.size == 1
    and score.samples[0].is_of(street, score.layout, demand, weights)
    and has_its_minutes(score)
}

// It has the time spent waiting, to enter or at a stop, as well as on the street. Nothing is
// rounded until the days have been averaged.
pub spec fn has_its_minutes(score: Score) -> Bool {
  time = exact_time(score.samples)
  is_nearest(score.riders.waiting, time.riders_waiting, exact_rider_minute * time.days)
    and is_nearest(score.at_stops, time.at_stops, exact_rider_minute * time.days)
    and is_nearest(score.drivers.waiting, time.drivers_waiting, exact_driver_minute * time.days)
    and is_nearest(score.riders.total, time.riders, exact_rider_minute * time.days)
    and is_nearest(score.drivers.total, time.drivers, exact_driver_minute * time.days)
}

// Half a minute rounds up.
spec fn is_nearest(minutes: Int, time: Int, per_minute: Int) -> Bool {
  -per_minute < 2 * (minutes * per_minute - time) <= per_minute
}

pub spec fn is_average(score: Score, days: Int) -> Bool {
  has_its_minutes(score) and score.samples.sum(each => each.weights.times) == days
}

// If riders get off in the same seconds under two layouts, neither saves them anything.
pub proof fn only_getting_off_sooner_saves(
  a: Score,
  b: Score,
  street: Street,
  demand: Demand,
  weights: Weights,
) {
  spec first = a.samples[0].outcome.source.history()
  spec second = b.samples[0].outcome.source.history()

  require is_fair(a, street, demand, weights), is_fair(b, street, demand, weights)
  require every at: Int { first.riders_after(at) == second.riders_after(at) }

  claim a.riders.total == b.riders.total

  spec end = max(first.seconds.size, second.seconds.size)
  first.adds_up_riders(end)
  second.adds_up_riders(end)
  spec one = a.samples[0].outcome
  spec other = b.samples[0].outcome
  prove range_list(0, end).sum(at => first.riders_after(at))
    == range_list(0, end).sum(at => second.riders_after(at))
  prove one.riders.waiting + one.riders.on_street + one.at_stops
    == other.riders.waiting + other.riders.on_street + other.at_stops
  prove a.samples[0].exact_time().riders == b.samples[0].exact_time().riders
  prove exact_time(a.samples) == a.samples[0].exact_time()
  prove exact_time(b.samples) == b.samples[0].exact_time()
  one_is_nearest(
    a.riders.total,
    b.riders.total,
    exact_time(a.samples).riders,
    exact_rider_minute * weights.times,
  )
}

// The order of the days changes none of a layout's minutes.
pub proof fn order_of_days_is_ignored(a: Score, b: Score) {
  require has_its_minutes(a), has_its_minutes(b), is_permutation(a.samples, b.samples)
  claim have_same_minutes(a, b)

  same_time_gives_same_minutes(a, b)
}

// Nor does splitting a day into two that are alike, and have the same total `times`.
pub proof fn splitting_a_day_is_ignored(
  a: Score,
  b: Score,
  others: [Sample],
  whole: Sample,
  first: Sample,
  second: Sample,
) {
  require has_its_minutes(a), identical(a.samples, others + [whole])
  require has_its_minutes(b), identical(b.samples, others + [first, second])
  require first.is_like(whole), second.is_like(whole)
  require first.weights.times + second.weights.times == whole.weights.times
  claim have_same_minutes(a, b)

  spec all = whole.exact_time()
  spec one = first.exact_time()
  spec other = second.exact_time()
  prove all == one.plus(other)
  adds_sample(others, whole)

  // The two parts are added to the other days in turn.
  adds_sample(others, first)
  adds_sample(others + [first], second)

  same_time_gives_same_minutes(a, b)
}

// They differ in nothing but `times`.
spec fn Sample.is_like(self, other: Sample) -> Bool {
  @outcome == other.outcome and @weights == Weights { ..other.weights, times: @weights.times }
}

spec fn have_same_minutes(a: Score, b: Score) -> Bool {
  a.riders == b.riders and a.drivers == b.drivers and a.at_stops == b.at_stops
}

// The first is for no bus lane, and the rest are for these proposals.
pub spec fn are_for_proposals(scores: [Score], proposals: [Layout]) -> Bool {
  scores.size == 1 + proposals.size
    and scores[0].layout == Layout { name: "No bus lane", stretches: [] }
    and every i in 1..scores.size { scores[i].layout == proposals[i - 1] }
}

pub fn score_all(
  street: Street,
  demand: Demand,
  weights: Weights,
  proposals: [Layout],
) -> List<Score> {
  claim if succeeds {
    are_for_proposals(result, proposals)
      and every score in result { is_fair(score, street, demand, weights) }
  }

  layouts = [Layout.without_bus_lane()] + copy proposals
  outcomes = simulate_all(street, demand, layouts)
  samples = outcomes.map(outcome => Sample { outcome, weights })
  List.filled_by(layouts.size, i => score_of(layouts[i], samples[i..i + 1]))
}

// The first score is the baseline's. Of the rest, the best comes first, and ties keep their order.
pub fn rank(take scores: List<Score>) -> Comparison {
  require not scores.is_empty()
  claim identical(result.baseline, (old scores)[0])
    and is_permutation(result.ranked, (old scores)[1..])
  claim is_ranked(result)

  baseline = scores.remove(0)
  scores.sort_by(score => score.total())
  Comparison { baseline, ranked: scores }
}

pub fn score_of(layout: Layout, samples: [Sample]) -> Score {
  require not samples.is_empty()
  claim result.layout == layout and identical(result.samples, samples) and has_its_minutes(result)

  days = day_count(samples)
  riders = rider_time(samples, outcome => outcome.riders.total() + outcome.at_stops)
  riders_waiting = rider_time(samples, outcome => outcome.riders.waiting)
  at_stops = rider_time(samples, outcome => outcome.at_stops)
  drivers = driver_time(samples, outcome => outcome.cars.total())
  drivers_waiting = driver_time(samples, outcome => outcome.cars.waiting)
  prove exact_time(samples)
    == ExactTime { days, riders, riders_waiting, at_stops, drivers, drivers_waiting }

  (rider_minute, driver_minute) = (60 * 100 * days, 60 * units_per_car * 100 * days)
  Score {
    layout,
    samples,
    riders: Minutes {
      total: divide_to_nearest(riders, rider_minute),
      waiting: divide_to_nearest(riders_waiting, rider_minute),
    },
    drivers: Minutes {
      total: divide_to_nearest(drivers, driver_minute),
      waiting: divide_to_nearest(drivers_waiting, driver_minute),
    },
    at_stops: divide_to_nearest(at_stops, rider_minute),
  }
}

fn rider_time(samples: [Sample], time: fn(Outcome) -> i128) -> i128 {
  sum_over_days(samples, each => time(each.outcome) * each.weights.riders)
}

fn driver_time(samples: [Sample], time: fn(Outcome) -> i128) -> i128 {
  sum_over_days(samples, each => time(each.outcome) * each.weights.occupancy)
}

// Counts each sample once for every day that's like it.
pub fn sum_over_days(samples: [Sample], amount: fn(Sample) -> i128) -> i128 {
  samples.sum(each => amount(each) * each.weights.times)
}

pub fn day_count(samples: [Sample]) -> Int { samples.sum(each => each.weights.times) }

pub fn divide_to_nearest(amount: i128, divisor: i128) -> Int {
  require amount >= 0, divisor >= 1
  claim is_nearest(result, amount, divisor)

  Int((amount + divisor / 2) / divisor)
}
