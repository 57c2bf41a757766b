// The books that proofs keep of a run.
part of run

// `seconds` has each layout's census in each second so far.
spec data Books { setup: Setup, grid: Grid, seconds: List<List<Census>> }

// These books are those, with any later seconds added.
spec fn Books.follow(self, earlier: Books) -> Bool {
  @setup == earlier.setup
    and @grid == earlier.grid
    and @seconds.size == earlier.seconds.size
    and every k, seconds in earlier.seconds { seconds.is_prefix_of(@seconds[k]) }
}

proof fn follow_on(first: Books, second: Books, third: Books) {
  about second.follow(first), third.follow(second)
  claim if second.follow(first) and third.follow(second) { third.follow(first) }
}

// Adds so many seconds, each a copy of the one a `round` before it.
spec fn repeated(seconds: [Census], round: Int, count: Int) -> List<Census> {
  require 1 <= round <= seconds.size, count >= 0
  decreases count
  claim result.size == seconds.size + count and seconds.is_prefix_of(result)
  claim repeats_from(result, seconds.size, round)

  if count == 0 { return seconds }
  before = repeated(seconds, round, count - 1)
  before + [before[before.size - round]]
}

// Any so many rounds in a row take that many times as long as the first.
proof fn sum_of_rounds(
  seconds: [Census],
  first: Int,
  round: Int,
  at: Int,
  rounds: Int,
  f: fn(Census) -> Int,
) {
  require 0 <= first <= at,
    round >= 1,
    rounds >= 0,
    first + round <= seconds.size,
    at + rounds * round <= seconds.size
  require repeats_from(seconds, first + round, round)
  decreases rounds
  claim seconds[..at + rounds * round].sum(f)
    == seconds[..at].sum(f) + rounds * (seconds[..first + round].sum(f) - seconds[..first].sum(f))

  if rounds > 0 {
    sum_of_rounds(seconds, first, round, at, rounds - 1, f)
    sum_of_a_round(seconds, first, round, at + (rounds - 1) * round, f)
  }
}

proof fn sum_of_a_round(seconds: [Census], first: Int, round: Int, at: Int, f: fn(Census) -> Int) {
  require 0 <= first <= at, round >= 1, at + round <= seconds.size
  require repeats_from(seconds, first + round, round)
  decreases at
  claim seconds[..at + round].sum(f) - seconds[..at].sum(f)
    == seconds[..first + round].sum(f) - seconds[..first].sum(f)

  if at > first { sum_of_a_round(seconds, first, round, at - 1, f) }
}

spec fn total_at_end(skip: Skip, landing: Census, first: Census, last: Census) -> Census {
  Census {
    cars_waiting: skip.time_at_end(landing.cars_waiting, first.cars_waiting, last.cars_waiting),
    cars_on_street: skip.time_at_end(
      landing.cars_on_street, first.cars_on_street, last.cars_on_street,
    ),
    riders_waiting: skip.time_at_end(
      landing.riders_waiting, first.riders_waiting, last.riders_waiting,
    ),
    riders_on_street: skip.time_at_end(
      landing.riders_on_street, first.riders_on_street, last.riders_on_street,
    ),
    riders_ahead: skip.time_at_end(landing.riders_ahead, first.riders_ahead, last.riders_ahead),
    buses: skip.time_at_end(landing.buses, first.buses, last.buses),
  }
}

// The totals at a skip's end are those of all the seconds, with the skipped ones.
proof fn skip_adds_up(
  all: [Census],
  landing: [Census],
  first: [Census],
  last: [Census],
  skip: Skip,
) {
  require landing.is_prefix_of(last), first.is_prefix_of(last), last.is_prefix_of(all)
  require first.size <= landing.size, skip.seconds >= 1, last.size == first.size + skip.seconds
  require all.size == landing.size + skip.rounds * skip.seconds,
    repeats_from(all, last.size, skip.seconds)
  claim total_of(all) == total_at_end(skip, total_of(landing), total_of(first), total_of(last))

  prove all[..first.size] == first and all[..landing.size] == landing and all[..last.size] == last

  sum_of_rounds(all, first.size, skip.seconds, landing.size, skip.rounds, each => each.cars_waiting)
  sum_of_rounds(
    all,
    first.size,
    skip.seconds,
    landing.size,
    skip.rounds,
    each => each.cars_on_street,
  )
  sum_of_rounds(
    all,
    first.size,
    skip.seconds,
    landing.size,
    skip.rounds,
    each => each.riders_waiting,
  )
  sum_of_rounds(
    all,
    first.size,
    skip.seconds,
    landing.size,
    skip.rounds,
    each => each.riders_on_street,
  )
  sum_of_rounds(all, first.size, skip.seconds, landing.size, skip.rounds, each => each.riders_ahead)
  sum_of_rounds(all, first.size, skip.seconds, landing.size, skip.rounds, each => each.buses)
}

// If the round ends with as many there as it began with, a skip ends with those of its landing.
proof fn skip_ends_as_it_lands(
  all: [Census],
  landing: [Census],
  first: [Census],
  last: [Census],
  skip: Skip,
) {
  require landing.is_prefix_of(last), first.is_prefix_of(last), last.is_prefix_of(all)
  require first.size <= landing.size, skip.seconds >= 1, last.size == first.size + skip.seconds
  require all.size == landing.size + skip.rounds * skip.seconds,
    repeats_from(all, last.size, skip.seconds)
  require left_after(last) == left_after(first)
  claim left_after(all) == left_after(landing)

  left_after_rounds(all, first.size, skip.seconds, landing.size, skip.rounds)
}

proof fn left_after_rounds(seconds: [Census], first: Int, round: Int, at: Int, rounds: Int) {
  require 0 <= first <= at, round >= 1, rounds >= 0
  require first + round <= seconds.size, at + rounds * round <= seconds.size
  require repeats_from(seconds, first + round, round)
  require left_after(seconds[..first + round]) == left_after(seconds[..first])
  decreases rounds
  claim left_after(seconds[..at + rounds * round]) == left_after(seconds[..at])

  if rounds > 0 {
    left_after_rounds(seconds, first, round, at + round, rounds - 1)
  }
}

proof fn arrives_steadily(demand: Demand, start: Int, end: Int, arriving: Int) {
  require demand.start <= start <= end, demand.is_steady(start, end, arriving)
  decreases end - start
  claim demand.cars_before(end - demand.start)
    == demand.cars_before(start - demand.start) + arriving * (end - start)

  if start < end { arrives_steadily(demand, start, end - 1, arriving) }
}
