import ./demand { BusService, CarFlow, Period }
import ./helpers { city_lane }
import ./road { Lanes }
import ./signal { Signal }
import ./simulation { TimeSpent }
import ./street { Stretch }

fn proposal(name: Str, start: Size, end: Size) -> Layout {
  Layout { name, stretches: [Stretch { start, end }] }
}

// A signal at the exit is green half the time, and a sixth more cars come than it can pass.
fn compare_on_jammed_street(
  riders: Size,
  occupancy: Occupancy,
  proposals: [Layout],
  lanes: Lanes = 3,
) -> Comparison {
  street = Street {
    lane: city_lane,
    lanes: List.filled(60, lanes),
    signals: [Signal { boundary: 60, cycle: 60, green: 30, offset: 0 }],
    stops: [],
  }

  period = Period { start: 0, end: 600 }
  demand = Demand.new(
    [CarFlow { period, per_hour: 1050 * lanes }],
    [BusService { period, headway: 120, riders }],
  )
  rank(score_all(street, demand, Weights { occupancy }, proposals))
}

test "a lane that ends before the bottleneck beats one that narrows it" {
  proposals = [proposal("through", 0, 60), proposal("short", 40, 45), proposal("setback", 20, 45)]
  comparison = compare_on_jammed_street(50, 120, proposals)
  expect comparison.ranked.map(score => score.layout.name) == ["setback", "short", "through"]
  expect comparison.net_saving(comparison.ranked[0]) > 0
  expect comparison.net_saving(comparison.ranked[2]) < 0
}

test "a lane that becomes the bottleneck moves the queue to where buses can't pass it" {
  comparison = compare_on_jammed_street(50, 120, [proposal("setback", 20, 45)], lanes: 2)
  expect comparison.riders_save(comparison.ranked[0]) <= 0
}

test "a layout that keeps people outside is charged for them" {
  comparison = compare_on_jammed_street(50, 120, [proposal("through", 0, 60)], lanes: 2)
  (before, after) = (comparison.baseline, comparison.ranked[0])
  expect after.riders.total - after.riders.waiting < before.riders.total - before.riders.waiting
  expect comparison.riders_save(after) < 0
}

test "proposals that tie keep their order, and don't affect each other" {
  proposals = [proposal("b", 20, 45), proposal("worst", 0, 60), proposal("a", 20, 45)]
  ranked = compare_on_jammed_street(50, 120, proposals).ranked
  expect ranked.map(score => score.layout.name) == ["b", "a", "worst"]
  expect ranked[1] == compare_on_jammed_street(50, 120, proposals[2..]).ranked[0]
}

test "minutes count people, and not vehicles" {
  one = compare_on_jammed_street(6, 100, []).baseline
  many = compare_on_jammed_street(60, 1000, []).baseline
  expect (many.riders.total - 10 * one.riders.total).abs() <= 5
  expect (many.drivers.total - 10 * one.drivers.total).abs() <= 5
  expect many.riders.total == many.samples[0].outcome.bus_seconds
}

// With a busy stop in each of 72,000 cells, a week's line of buses comes to about this much.
test "the wait at stops may be more seconds than an Int holds" {
  score = compare_on_jammed_street(50, 120, []).baseline
  minutes = 200_000_000_000_000_000
  outcome = Outcome { ..score.samples[0].outcome, at_stops: i128(minutes) * 60 }
  longest = score_of(score.layout, [Sample { outcome, weights: Weights { occupancy: 120 } }])
  expect (longest.at_stops, longest.riders.total) == (minutes, minutes + score.riders.total)
}

// Riders and cars spend this many seconds in each place where they can.
fn sample_of(seconds: Size, weights: Weights) -> Sample {
  outcome = Outcome {
    ..compare_on_jammed_street(0, 100, []).baseline.samples[0].outcome,
    cars: TimeSpent { waiting: seconds * units_per_car, on_street: seconds * units_per_car },
    riders: TimeSpent { waiting: seconds, on_street: seconds },
    at_stops: seconds,
  }

  Sample { outcome, weights }
}

fn minutes_of(samples: [Sample]) -> List<Int> {
  score = score_of(Layout.without_bus_lane(), samples)
  [
    score.riders.total,
    score.riders.waiting,
    score.at_stops,
    score.drivers.total,
    score.drivers.waiting,
  ]
}

test "all of the riders' time is scaled before it's rounded, and none of the drivers'" {
  expect minutes_of([sample_of(29, Weights { occupancy: 100 })]) == [1, 0, 0, 1, 0]
  expect minutes_of([sample_of(29, Weights { occupancy: 100, riders: 300 })]) == [4, 1, 1, 1, 0]
  expect minutes_of([sample_of(29, Weights { occupancy: 100, riders: 0 })]) == [0, 0, 0, 1, 0]
}

// The days alone have waits of 0 and 1 minutes, and the average is just half a minute or just
// under.
test "days are weighed before they're rounded" {
  usual = sample_of(20, Weights { occupancy: 100, times: 4 })
  expect minutes_of([usual, sample_of(70, Weights { occupancy: 100 })]) == [2, 1, 1, 1, 1]
  expect minutes_of([usual, sample_of(69, Weights { occupancy: 100 })]) == [1, 0, 0, 1, 0]
}

// That's the most cars that a day can bring, for half a week in each place.
test "the days' time may add up to more than an Int holds" {
  minutes = 1_200_000 * 5040
  most = sample_of(minutes * 60, Weights { occupancy: 1000, riders: 300, times: 366 })
  expect minutes_of(List.filled(31, most)) == [9, 3, 3, 20, 10].map(factor => factor * minutes)
}

expect [0, 29, 30, 89, 90].map(seconds => divide_to_nearest(seconds, 60)) == [0, 0, 1, 1, 2]
