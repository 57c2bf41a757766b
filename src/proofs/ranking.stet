// Why the same time gives the same minutes, and why rounding can barely change a ranking.
part of ranking

proof fn one_is_nearest(a: Int, b: Int, time: Int, per_minute: Int) {
  require is_nearest(a, time, per_minute), is_nearest(b, time, per_minute)
  claim a == b
}

proof fn same_time_gives_same_minutes(a: Score, b: Score) {
  require has_its_minutes(a), has_its_minutes(b), exact_time(a.samples) == exact_time(b.samples)
  claim have_same_minutes(a, b)

  spec time = exact_time(a.samples)

  // Each figure is the one whole number that's nearest to its time.
  one_is_nearest(a.riders.total, b.riders.total, time.riders, exact_rider_minute * time.days)
  one_is_nearest(
    a.riders.waiting,
    b.riders.waiting,
    time.riders_waiting,
    exact_rider_minute * time.days,
  )
  one_is_nearest(a.at_stops, b.at_stops, time.at_stops, exact_rider_minute * time.days)
  one_is_nearest(a.drivers.total, b.drivers.total, time.drivers, exact_driver_minute * time.days)
  one_is_nearest(
    a.drivers.waiting,
    b.drivers.waiting,
    time.drivers_waiting,
    exact_driver_minute * time.days,
  )
}

// Each of the four totals is rounded by at most half a minute.
proof fn rounding_is_small(a: Score, b: Score, days: Int) {
  require is_average(a, days), is_average(b, days), net(b, a) >= 0
  claim exact_time(a.samples).total()
    < exact_time(b.samples).total() + 2 * exact_driver_minute * days

  prove (a.riders.total + a.drivers.total) * days <= (b.riders.total + b.drivers.total) * days
}

pub proof fn ranks_by_time(comparison: Comparison, days: Int) {
  require is_ranked(comparison), every score in comparison.ranked { is_average(score, days) }
  claim is_ranked_by_time(comparison.ranked, days)

  spec ranked = comparison.ranked
  prove every later in 0..ranked.size {
    every earlier in 0..later {
      exact_time(ranked[earlier].samples).total()
        < exact_time(ranked[later].samples).total() + 2 * exact_driver_minute * days
    }
  } by {
    rounding_is_small(ranked[earlier], ranked[later], days)
  }
}

spec fn ExactTime.plus(self, other: ExactTime) -> ExactTime {
  ExactTime {
    days: @days + other.days,
    riders: @riders + other.riders,
    riders_waiting: @riders_waiting + other.riders_waiting,
    at_stops: @at_stops + other.at_stops,
    drivers: @drivers + other.drivers,
    drivers_waiting: @drivers_waiting + other.drivers_waiting,
  }
}

proof fn adds_sample(samples: [Sample], last: Sample) {
  claim exact_time(samples + [last]) == exact_time(samples).plus(last.exact_time())
}
