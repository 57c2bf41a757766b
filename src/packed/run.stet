// The same run as ../simulation.stet, for n layouts at once on a packed road.
part proofs/run

import cpu/simd512
import ../buses as plain_buses { is_lawful, time_at_stops }
import ../demand { Demand, Spell, common_period, divides_multiples, start_of }
import ../history { Census, History, Source, Trial, left_after, total_of }
import ../simulation { Outcome, Queues, TimeSpent }
import ../street { Layout, Street }
import ./fleet as buses { Fleet, Convoy, Setup, Skip }
import ./grid { Grid }
import ./lights { Lights, are_apart }
import ./plan { plan_of }
import ./road { Road, is_in_bounds, max_room, traffic_before }

// Comparing the street with itself more often than this would cost more than it saves.
const shortest_round = 120

// The street may take longer to settle than it seems to, so it gets this many chances in a round.
const tries = 2

// Each layout's car traffic, in units, and its time so far, in units times seconds.
data Cars<n> {
  arrived: Size = 0,
  waiting: [Size; n] = [0; n],
  on_street: [Size; n] = [0; n],
  time_waiting: [Size; n] = [0; n],
  time_on_street: [Size; n] = [0; n],
}

// All the traffic that has crossed a boundary: whatever has arrived, and isn't still before it.
spec fn Cars.past(self, road: Road<n>, k: Int, boundary: Int) -> Int {
  require 0 <= k < n

  @arrived - @waiting[k] - traffic_before(road.cells, road.grid, k, boundary)
}

// Runs the road for a second, in which `arriving` units join the line at the entrance.
simd fn Cars.step(edit self, edit road: Road<n>, arriving: Size) {
  proved require every k in 0..n { @on_street[k] == road.on_street(k) }
  claim every k in 0..n { @on_street[k] == road.on_street(k) }

  // No traffic appears or vanishes. It gets past a boundary, even the exit, only by its flow.
  claim every k in 0..n {
    sent = min((old @waiting)[k] + arriving, max_room)
    every boundary in 0..=road.plan.cell_count {
      @past(road, k, boundary)
        == (old self).past(old road, k, boundary) + (old road).flow(k, boundary, sent)
    }
  }

  // The second is charged to the traffic that's waiting to enter, as well as that on the street.
  claim @arrived == old @arrived + arriving
  claim every k in 0..n {
    @time_waiting[k] == (old @time_waiting)[k] + @waiting[k]
      and @time_on_street[k] == (old @time_on_street)[k] + @on_street[k]
  }

  simd512.enable()
  @arrived += arriving
  var sent = [u16(0); n]
  for k in 0..n { sent[k] = u16(min(@waiting[k] + arriving, max_room)) }  // No cell takes more.
  crossings = road.step(sent)
  for k in 0..n { @waiting[k] += arriving - crossings.entered[k] }
  for k in 0..n {
    @on_street[k] += Int(crossings.entered[k]) - crossings.departed[k]
  }

  for k in 0..n { @time_waiting[k] += @waiting[k] }
  for k in 0..n { @time_on_street[k] += @on_street[k] }
}

pub type Run<n> {
  street: read Street,
  demand: read Demand,
  road: Road<n>,
  lights: Lights,
  fleet: Fleet<n>,
  now: Size,
  cars: Cars<n> = Cars {},
  books: ProofOnly<Books>,
}
  claim @street == @books.setup.street and @demand == @books.setup.demand
  claim @fleet.setup == @books.setup and @road.grid == @books.grid
  claim @road.plan == plan_of(@street, @books.setup.layouts)
  claim @lights.signals() == @street.signals
    and @lights.are_ready(@street.signals, @road.gates, @now)
  claim adds_up(@books, @now, @road.cells, @cars, @fleet.convoys, @fleet.next_trip)

// Just the demand's cars and buses have arrived by `now`. The traffic that's counted as on the
// street is what's in the cells, and the time so far is that of every second's census.
spec fn adds_up<n>(
  books: Books,
  now: Int,
  cells: [u8],
  cars: Cars<n>,
  convoys: [Convoy],
  next_trip: Int,
) -> Bool {
  demand = books.setup.demand
  cars.arrived == demand.cars_before(now - demand.start)
    and demand.has_sent(next_trip, now)
    and convoys.size == n
    and books.seconds.size == n
    and every k in 0..n {
      cars.on_street[k] == traffic_before(cells, books.grid, k, books.setup.street.lanes.size)
        and books.seconds[k].size == now - demand.start
        and left_after(books.seconds[k])
          == (cars.waiting[k], cars.on_street[k], convoys[k].vehicles.count)
        and total_of(books.seconds[k]) == time_so_far(cars, convoys[k], k, now)
    }
}

spec fn time_so_far<n>(cars: Cars<n>, convoy: Convoy, k: Int, now: Int) -> Census {
  require 0 <= k < n

  (riders_waiting, riders_on_street, riders_ahead, buses) = convoy.times_until(now)
  Census {
    cars_waiting: cars.time_waiting[k],
    cars_on_street: cars.time_on_street[k],
    riders_waiting,
    riders_on_street,
    riders_ahead,
    buses,
  }
}

spec fn census_of<n>(cars: Cars<n>, convoy: Convoy, k: Int) -> Census {
  require 0 <= k < n

  Census {
    cars_waiting: cars.waiting[k],
    cars_on_street: cars.on_street[k],
    riders_waiting: convoy.riders_waiting.count,
    riders_on_street: convoy.riders_on_street.count,
    riders_ahead: convoy.riders_ahead.count,
    buses: convoy.vehicles.count,
  }
}

pub spec fn Run.is_new(self, street: Street, demand: Demand, layouts: [Layout]) -> Bool {
  @books.setup == Setup { street, demand, layouts } and @now == demand.start
}

pub fn Run.new<n>(street: read Street, demand: read Demand, layouts: [Layout]) -> Run<n> {
  from street, demand
  require layouts.size == n
  proved require are_apart(street.signals)
  claim result.is_new(street, demand, layouts)

  var road = Road.new<n>(street.lane, street.lanes.size, k => street.general_lanes(layouts[k]))
  lights = Lights.new(street.signals, edit road, demand.start)
  spec setup = Setup { street, demand, layouts }
  spec grid = road.grid
  Run {
    street,
    demand,
    road,
    lights,
    fleet: Fleet.new<n>(street, demand, layouts),
    now: demand.start,
    books: proof_only(Books { setup, grid, seconds: range_list(0, n).map(_ => []) }),
  }
}

spec fn are_of(outcomes: [Outcome?], setup: Setup) -> Bool {
  outcomes.size == setup.layouts.size and every k, outcome in outcomes {
    if outcome is some(found) { found.is_of(setup.street, setup.layouts[k], setup.demand) }
  }
}

// Runs until everyone has left. A layout has no outcome if that takes it over `max_seconds`.
pub fn Run.finish(edit self, max_seconds: Size) -> List<Outcome?> {
  proved require @now == @demand.start
  claim are_of(result, (old @books).setup)

  (start, spells) = (@demand.start, @demand.spells[..])
  var outcomes = List<Outcome?>.filled(n, none)
  if @demand.seconds > max_seconds { return outcomes }

  for index, spell in spells {
    invariant @books.setup == (old @books).setup and @now == start + start_of(spells, index)

    @run_spell(spell)
  }

  loop {
    invariant @books.setup == (old @books).setup and @now >= start + @demand.seconds
    invariant are_of(outcomes, @books.setup)

    for k, edit outcome in outcomes {
      if outcome is none and @is_empty(k) { outcome = @outcome(k) }
    }

    if @now - start >= max_seconds or outcomes.all(each => each is not none) { return outcomes }
    @run_until(@now + 1, 0)
  }
}

// Signals and buses come round again, and the street often settles into repeating itself with them.
// Once a round has ended exactly as it began, the rest of the spell is known, and isn't run.
fn Run.run_spell(edit self, spell: Spell) {
  proved require @now <= @demand.start + spell.end
  proved require @demand.is_steady(@now, @demand.start + spell.end, spell.per_hour)
  claim @now == @demand.start + spell.end and @books.follow(old @books)

  end = @demand.start + spell.end
  if @round_of(spell) is some(round) {
    @settle(end - round, spell.per_hour)
    while @now + round < end {
      invariant old @now <= @now <= end and @books.follow(old @books)

      @try_to_skip(round, end, spell.per_hour)
    }
  }

  @run_until(end, spell.per_hour)
}

// Notes the street at a few times, and jumps to the `end` if it's the same a round after any of
// them.
fn Run.try_to_skip(edit self, round: Size, end: Size, arriving: Size) {
  proved require @now + round < end and @demand.is_steady(@now, end, arriving)
  proved require signals_repeat(@street, round)
  claim old @now <= @now <= end and @books.follow(old @books)

  (start, offset) = (@now, (end - @now) % round)
  var firsts = List<Snapshot<n>>()
  for i in 0..tries {
    invariant start <= @now <= start + offset * i / (tries + 1) and @books.follow(old @books)
    invariant every first in firsts { start <= first.now <= @now and @books.follow(first.books) }
    invariant every later in 0..firsts.size {
      every earlier in 0..later { firsts[earlier].now <= firsts[later].now }
    }

    @run_until(start + offset * i / (tries + 1), arriving)
    firsts.push(@snapshot())
  }

  @run_until(start + offset, arriving)
  landing = @snapshot()  // It's a whole number of rounds before the end.
  rounds = (end - start) / round
  prove landing.now + rounds * round == end and rounds * round >= round
  for done, first in firsts {
    invariant every each in firsts[done..] { @now <= each.now + round }
    invariant landing.now <= @now <= end
      and @books.follow(old @books)
      and @books.follow(landing.books)
    invariant every each in firsts { @books.follow(each.books) }

    @run_until(first.now + round, arriving)
    skip = Skip { start: first.now, seconds: round, landing: landing.now, rounds }
    if @is_like(first) and @fleet.trips_repeat(first.fleet, landing.fleet, skip) {
      return @jump(first, landing, skip)
    }
  }
}

// Returns a time after which the signals and the spell's buses all repeat.
fn Run.round_of(self, spell: Spell) -> Size? {
  claim if result is some(round) { signals_repeat(@street, round) }

  periods = @street.signals.map(signal => signal.cycle) + [try spell.repeats_in]
  common = try common_period(periods)
  times = shortest_round.ceil_div(common)
  prove every i, signal in @street.signals { common * times % signal.cycle == 0 } by {
    divides_multiples(periods[i], common, times)
  }

  common * times
}

// Runs until what came before the spell has probably left, but no later than `latest`.
fn Run.settle(edit self, latest: Int, arriving: Size) {
  proved require @demand.is_steady(@now, latest, arriving)
  claim old @now <= @now <= max(old @now, latest) and @books.follow(old @books)

  (start, earlier_trips) = (@now, @fleet.next_trip)
  while @now < latest {
    newer_trips = @fleet.next_trip - earlier_trips
    has_old_buses = @fleet.convoys.any(convoy => convoy.size() > newer_trips)
    if @now - start >= @street.lanes.size and not has_old_buses { return }
    @run_until(min(@now + 10, latest), arriving)
  }
}

// All of a run that changes, apart from the signals, which go by the time.
type Snapshot<n> {
  now: Size,
  cells: List<u8>,
  cars: Cars<n>,
  fleet: buses.Snapshot<n>,
  books: ProofOnly<Books>,
}
  claim @fleet.setup == @books.setup
  claim is_in_bounds(@cells, @books.grid, plan_of(@books.setup.street, @books.setup.layouts))
  claim adds_up(@books, @now, @cells, @cars, @fleet.convoys, @fleet.next_trip)

fn Run.snapshot(self) -> Snapshot<n> {
  claim result.now == @now and result.books == @books
  claim result.cells == @road.cells and result.cars == @cars
  claim result.fleet.convoys == @fleet.convoys and @fleet.has_places_of(result.fleet)

  Snapshot { now: @now, cells: @road.cells, cars: @cars, fleet: @fleet.snapshot(), books: @books }
}

// The cells, the buses and the traffic that's waiting to enter are just as they were then.
spec fn Run.is_as_in(self, before: Snapshot<n>) -> Bool {
  @cars.waiting == before.cars.waiting
    and @road.cells == before.cells
    and @fleet.is_as_in(before.fleet)
}

fn Run.is_like(self, before: Snapshot<n>) -> Bool {
  claim result == @is_as_in(before)

  @cars.waiting == before.cars.waiting
    and @road.cells == before.cells
    and @fleet.is_like(before.fleet)
}

spec fn signals_repeat(street: Street, seconds: Int) -> Bool {
  seconds >= 1 and every signal in street.signals { seconds % signal.cycle == 0 }
}

// From `start` on, each second is a copy of the one a `round` before it.
spec fn repeats_from(seconds: [Census], start: Int, round: Int) -> Bool {
  0 <= round <= start and every i in start..seconds.size { seconds[i] == seconds[i - round] }
}

// Goes to where it would be at the skip's end, if each round is like the one since `first`.
fn Run.jump(edit self, first: Snapshot<n>, take landing: Snapshot<n>, skip: Skip) {
  spec end = skip.landing + skip.rounds * skip.seconds
  proved require @books.follow(first.books) and @books.follow(landing.books)
  proved require skip.start == first.now <= landing.now == skip.landing
  proved require @now == skip.start + skip.seconds and landing.now <= @now <= end

  // It only skips when the street is as it was a round ago, and all that's to come repeats too.
  proved require @is_as_in(first) and signals_repeat(@street, skip.seconds)
  proved require @demand.is_steady(first.now, end, @demand.cars_in(first.now - @demand.start))
  proved require @fleet.has_same_trips(first.fleet, landing.fleet, skip)

  // It ends as it was at the landing, a whole number of rounds before.
  claim @road.cells == landing.cells and @cars.waiting == landing.cars.waiting
  claim @fleet.has_places_of(landing.fleet)

  // Each second that's skipped is charged just as the one a round before it was.
  claim @now == end and @books.follow(old @books)
  claim every seconds in @books.seconds {
    repeats_from(seconds, old @now - @demand.start, skip.seconds)
  }

  spec arriving = @demand.cars_in(first.now - @demand.start)
  proof arrives_steadily(@demand, first.now, @now, arriving)
  proof arrives_steadily(@demand, landing.now, end, arriving)
  proof @lights.can_restart(@street.signals, @road.gates, @now)
  spec seconds = range_list(0, n).map(k => repeated(@books.seconds[k], skip.seconds, end - @now))
  prove every k in 0..n {
    (at_landing, at_first) = (total_of(landing.books.seconds[k]), total_of(first.books.seconds[k]))
    total_of(seconds[k]) == total_at_end(skip, at_landing, at_first, total_of(@books.seconds[k]))
  } by {
    skip_adds_up(
      seconds[k],
      landing.books.seconds[k],
      first.books.seconds[k],
      @books.seconds[k],
      skip,
    )
  }

  prove every k in 0..n {
    left_after(@books.seconds[k]) == left_after(first.books.seconds[k])
  }

  prove every k in 0..n {
    left_after(seconds[k]) == left_after(landing.books.seconds[k])
  } by {
    skip_ends_as_it_lands(
      seconds[k],
      landing.books.seconds[k],
      first.books.seconds[k],
      @books.seconds[k],
      skip,
    )
  }

  prove @cars.arrived - first.cars.arrived == arriving * skip.seconds
  @cars = landing.cars.repeated(first.cars, @cars, skip)
  prove @cars.arrived == landing.cars.arrived + arriving * (end - landing.now)
  @now = skip.end()

  // allow(slow-guard): checking that the cells fit costs about as much as copying them, once a skip
  @road.restore(landing.cells)
  @fleet.jump(first.fleet, landing.fleet, skip, edit @road)
  @lights = Lights.new(@street.signals, edit @road, @now)
  @books = proof_only(Books { ..@books, seconds })
}

// Goes from the skip's landing to its end. The round went from `first` to `last`.
fn Cars.repeated(self, first: Cars<n>, last: Cars<n>, skip: Skip) -> Cars<n> {
  claim result.waiting == @waiting and result.on_street == @on_street
  claim result.arrived == @arrived + skip.rounds * (last.arrived - first.arrived)
  claim every k in 0..n {
    result.time_waiting[k]
        == skip.time_at_end(@time_waiting[k], first.time_waiting[k], last.time_waiting[k])
      and result.time_on_street[k]
        == skip.time_at_end(@time_on_street[k], first.time_on_street[k], last.time_on_street[k])
  }

  var cars = copy self
  cars.arrived += skip.rounds * (last.arrived - first.arrived)
  for k in 0..n {
    cars.time_waiting[k] += skip.rounds * (last.time_waiting[k] - first.time_waiting[k])
    cars.time_on_street[k] += skip.rounds * (last.time_on_street[k] - first.time_on_street[k])
  }

  cars
}

fn Run.is_empty(self, k: Size) -> Bool {
  @cars.waiting[k] == 0 and @cars.on_street[k] == 0 and @fleet.convoys[k].is_empty()
}

fn Run.outcome(self, k: Size) -> Outcome {
  proved require k < n and @now >= @demand.start + @demand.seconds
  proved require @cars.waiting[k] == 0 and @road.on_street(k) == 0 and @fleet.convoys[k].size() == 0
  claim result.is_of(@street, @books.setup.layouts[k], @demand)

  proof @demand.has_sent_all(@fleet.next_trip, @now)
  proof @demand.is_all_in(@now - @demand.start)
  spec trial = Trial { street: @street, layout: @books.setup.layouts[k], demand: @demand }
  convoy = @fleet.convoys[k]
  Outcome {
    cars: TimeSpent { waiting: @cars.time_waiting[k], on_street: @cars.time_on_street[k] },
    riders: TimeSpent {
      waiting: convoy.riders_waiting.total(@now),
      on_street: convoy.riders_on_street.total(@now),
    },
    at_stops: time_at_stops(@street.stops, @demand.trips.size, convoy.riders_ahead.total(@now)),
    bus_seconds: convoy.vehicles.total(@now),
    traffic_served: @cars.arrived - @cars.waiting[k] - @cars.on_street[k],
    buses_served: convoy.entered,
    cleared_at: @now,
    source: Source(proof_only(History { trial, seconds: @books.seconds[k] })),
  }
}

// Runs on for up to 18 hours, and returns the first layout's queues. Each of its cells flows freely
// with up to so many units.
pub fn Run.watch(edit self, seconds: Size, free: [u16]) -> Queues {
  require seconds <= 1 << 16

  grid = @road.grid
  var free_slots = List.filled(grid.slot_count(), u16.max_value())
  for cell, units in free { free_slots[grid.slot_of(cell)] = units }

  var totals = List.filled(grid.slot_count(), u32(0)), most_waiting = 0
  end = @now + seconds
  while @now < end {
    spell = @demand.spell_at(@now - @demand.start)
    until = if spell is some(current) { min(@demand.start + current.end, end) } else { end }
    while @now < until {
      @step(spell?.per_hour else 0)
      @road.add_queued(free_slots, edit totals)
      most_waiting = max(most_waiting, @cars.waiting[0])
    }
  }

  Queues {
    queued: List.filled_by(free.size, cell => Int(totals[grid.slot_of(cell)])),
    most_waiting,
  }
}

fn Run.run_until(edit self, end: Size, arriving: Size) {
  proved require @demand.is_steady(@now, end, arriving)
  claim @now == max(old @now, end) and @books.follow(old @books)

  while @now < end {
    invariant old @now <= @now <= max(old @now, end) and @books.follow(old @books)

    @step(arriving)
  }
}

// Runs a second, in which `arriving` units join the line at the entrance.
inline fn Run.step(edit self, arriving: Size) {
  proved require arriving == @demand.cars_in(@now - @demand.start)
  claim @now == old @now + 1 and @books.follow(old @books)

  // The second is charged to everyone who's there as it ends.
  claim every k in 0..n {
    @books.seconds[k] == (old @books).seconds[k] + [census_of(@cars, @fleet.convoys[k], k)]
  }

  // That's every rider who hasn't got off, even one whom the bus has yet to reach.
  claim every k in 0..n {
    census_of(@cars, @fleet.convoys[k], k).riders() == @fleet.not_off(k)
  } by {
    @fleet.counts_all_riders(k)
  }

  // No car crosses a red signal.
  claim every k in 0..n {
    every signal in @street.signals {
      if signal.is_red(old @now) {
        @cars.past(@road, k, signal.boundary) == (old @cars).past(old @road, k, signal.boundary)
      }
    }
  }

  // No bus does, or speeds. So none can be gone unless it has driven through the exit.
  claim every k in 0..n {
    every trip in 0..@fleet.next_trip {
      from = (old @fleet).position_of(k, trip)
      is_lawful(@street.signals, old @now, from, @fleet.position_of(k, trip))
    }
  }

  now = @now
  @lights.show(edit @road, now)
  @fleet.start_second(@road, @cars.arrived, @cars.waiting, now)
  prove every signal in @street.signals {
    if signal.is_red(now) {
      @road.is_red(signal.boundary) and signal.boundary <= @road.plan.cell_count
    }
  }

  @cars.step(edit @road, arriving)
  @fleet.end_second(edit @road, now)
  @now += 1
  @books = proof_only(
    Books {
      ..@books,
      seconds: range_list(0, n)
        .map(k => @books.seconds[k] + [census_of(@cars, @fleet.convoys[k], k)]),
    }
  )
}
