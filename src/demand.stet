// Who wants to use the street, and when. It's worked out once, and every layout reads the same one.
part proofs/demand

import ./buses { Trip }

pub const seconds_per_day = 86_400

// The most seconds by which a day's buses can be put off, which may take them past 24:00.
pub const max_shift = 3600

// From `start` up to `end`, in seconds after midnight.
pub data Period { start: Size, end: Size } where start < end <= seconds_per_day + max_shift

fn Period.has(self, now: Size) -> Bool { @start <= now < @end }

// What's left of an amount that's due at this time, if only what's due in the period is run.
pub spec fn Period.only(self, due: Int, amount: Int) -> Int {
  if @start <= due < @end { amount } else { 0 }
}

// Returns none if no time is left between them.
fn Period.between(start: Size, end: Size) -> Period? {
  if start < end { Period { start, end } } else { none }
}

pub data CarFlow { period: Period, per_hour: Size }

// Returns the part that's in these hours, if any is.
pub fn CarFlow.during(self, hours: Period) -> CarFlow? {
  claim if result is some(cut) { cut.per_hour == @per_hour }
  claim every now: Int {
    (result is some(cut) and cut.period.start <= now < cut.period.end)
      == (@period.start <= now < @period.end and hours.start <= now < hours.end)
  }

  start = max(@period.start, hours.start)
  CarFlow { ..self, period: try Period.between(start, min(@period.end, hours.end)) }
}

// The units that these flows bring in the second that starts at `now`.
pub spec fn cars_due(flows: [CarFlow], now: Int) -> Int {
  flows.sum(flow => if flow.period.start <= now < flow.period.end { flow.per_hour } else { 0 })
}

// The first bus is due as the period starts, and none is due as it ends.
pub data BusService { period: Period, headway: Size, riders: Size } where headway >= 1

pub spec fn BusService.runs(self, trip: Trip) -> Bool {
  trip.riders == @riders
    and @period.start <= trip.due < @period.end
    and (trip.due - @period.start) % @headway == 0
}

pub fn BusService.bus_count(self) -> Size { (@period.end - @period.start).ceil_div(@headway) }

// Returns the buses that are due in these hours, if any are. It starts with the first of them, so
// they keep their timetable.
pub fn BusService.during(self, hours: Period) -> BusService? {
  claim every trip: Trip {
    (result is some(cut) and cut.runs(trip))
      == (@runs(trip) and hours.start <= trip.due < hours.end)
  }

  claim if result is some(cut) { cut.period.end == min(@period.end, hours.end) }

  start = @period.start + max(hours.start - @period.start, 0).round_up(@headway)
  BusService { ..self, period: try Period.between(start, min(@period.end, hours.end)) }
}

// A time in which the cars' rate doesn't change, and no bus service starts or ends.
pub data Spell {
  end: Size,  // in seconds after the demand starts. It begins where the one before ends
  per_hour: Size,
  traffic: Size,      // the units that have arrived by its end
  repeats_in: Size?,  // the seconds after which its buses come the same way again, if under a day
}

pub type Demand {
  pub readonly start: Size,
  pub readonly seconds: Size,        // until all demand has ended
  pub readonly spells: List<Spell>,  // in order of time
  pub readonly trips: List<Trip>,    // in order of time
}
  claim has_no_gaps(@spells) and @seconds == start_of(@spells, @spells.size)
  claim every trip in @trips { @start <= trip.due < @start + @seconds }
  claim are_in_entry_order(@trips)

// Of buses that are due together, the fuller goes first. Only trips that are just alike can tie, so
// the order of the file's lines has no say.
spec fn are_in_entry_order(trips: [Trip]) -> Bool {
  every later in 0..trips.size {
    every earlier in 0..later {
      (first, second) = (trips[earlier], trips[later])
      first.due < second.due or (first.due == second.due and first.riders >= second.riders)
    }
  }
}

// Where a spell begins, or for one past the last, where they all end.
pub spec fn start_of(spells: [Spell], index: Int) -> Int {
  require 0 <= index <= spells.size

  if index == 0 { 0 } else { spells[index - 1].end }
}

// Each spell takes some time, and adds its own traffic to that of the ones before.
spec fn has_no_gaps(spells: [Spell]) -> Bool {
  (every later in 0..spells.size {
    every earlier in 0..later { spells[earlier].end < spells[later].end }
  })
    and every i, spell in spells {
      before = if i == 0 { 0 } else { spells[i - 1].traffic }
      spell.end > 0 and spell.traffic == before + spell.per_hour * (spell.end - start_of(spells, i))
    }
}

pub fn Demand.new(flows: [CarFlow], services: [BusService]) -> Demand {
  // In every second, just the cars of the flows arrive. That's none before the demand starts.
  claim every now: Size { result.cars_in(now - result.start) == cars_due(flows, now) }

  // There's one trip for each bus of each service, and no other.
  claim every trip: Trip {
    result.trips.count_of(trip) == services.count(service => service.runs(trip))
  }

  claim result.trips.size == services.sum(service => service.bus_count())

  changes = times_of_change(flows, services)
  start = changes.first() else return Demand { start: 0, seconds: 0, spells: [], trips: [] }
  demand = Demand {
    start,
    seconds: changes[changes.size - 1] - start,
    spells: spells_between(changes, flows, services),
    trips: trips_of(services),
  }

  demand
}

// Returns the times at which any period starts or ends, in order.
fn times_of_change(flows: [CarFlow], services: [BusService]) -> List<Size> {
  claim is_rising(result)
  claim every flow in flows {
    result.has(flow.period.start) and result.has(flow.period.end)
  }

  claim every each in services {
    result.has(each.period.start) and result.has(each.period.end)
  }

  periods = flows.map(flow => flow.period) + services.map(service => service.period)
  var changes = periods.map(period => period.start) + periods.map(period => period.end)
  prove every i, each in services { periods[flows.size + i] == each.period }

  changes.sort()
  changes.dedup()
  changes
}

fn spells_between(changes: [Size], flows: [CarFlow], services: [BusService]) -> List<Spell> {
  require not changes.is_empty()
  proved require is_rising(changes)
  proved require every flow in flows {
    changes.has(flow.period.start) and changes.has(flow.period.end)
  }

  claim has_no_gaps(result) and follows(result, flows, changes[0])
  claim start_of(result, result.size) == changes[changes.size - 1] - changes[0]

  start = changes[0]
  var spells = List<Spell>(), traffic = 0
  for i in 1..changes.size {
    invariant has_no_gaps(spells)
    invariant start_of(spells, spells.size) == changes[i - 1] - start
    invariant traffic == (spells.last()?.traffic else 0)

    now = changes[i - 1]
    per_hour = flows.sum(flow => if flow.period.has(now) { flow.per_hour } else { 0 })
    prove every later in now..changes[i] { cars_due(flows, later) == per_hour }

    traffic += per_hour * (changes[i] - now)
    buses_change = services.any(each => each.period.start == now or each.period.end == now)
    if spells.last()?.per_hour == per_hour and not buses_change { _ = spells.pop() }

    headways = services.filter(each => each.period.has(now)).map(each => each.headway)
    spells.push(Spell {
      end: changes[i] - start,
      per_hour,
      traffic,
      repeats_in: common_period(headways),
    })
  }

  spells
}

fn trips_of(services: [BusService]) -> List<Trip> {
  claim result.size == services.sum(service => service.bus_count())
  claim every trip: Trip {
    result.count_of(trip) == services.count(service => service.runs(trip))
  }

  claim every trip in result {
    any service in services { service.runs(trip) }
  }

  claim are_in_entry_order(result)

  var trips = List<Trip>()
  for service in services { trips.append(service.trips()) }

  trips.sort_by(trip => (trip.due, -trip.riders))
  trips
}

fn BusService.trips(self) -> List<Trip> {
  claim every trip: Trip { result.count_of(trip) == Int(@runs(trip)) }
  claim every trip in result { @runs(trip) }
  claim result.size == @bus_count()

  var trips = List<Trip>(), due = @period.start
  while due < @period.end {
    invariant due == @period.start + trips.size * @headway
    invariant every trip: Trip { trips.count_of(trip) == Int(@runs(trip) and trip.due < due) }

    trips.push(Trip { due, riders: @riders })
    due += @headway
  }

  trips
}

// Returns the spell that a second is in, counting from the start of the demand.
pub fn Demand.spell_at(self, elapsed: Size) -> Spell? {
  claim (result is none) == (elapsed >= @seconds)
  claim if result is some(spell) {
    any i in 0..@spells.size {
      @spells[i] == spell and start_of(@spells, i) <= elapsed < spell.end
    }
  }

  @spells.get(@spells.partition_point(spell => spell.end <= elapsed))
}

// The units that arrive in that second.
pub fn Demand.cars_at(self, elapsed: Size) -> Size {
  claim never panics
  claim result == @cars_in(elapsed)

  if elapsed >= @seconds {
    0
  } else {
    @spell_at(elapsed)?.per_hour else panic("spells have no gaps")
  }
}

// The same, for claims. None arrive before the demand starts, or after it has ended.
pub spec fn Demand.cars_in(self, elapsed: Int) -> Int {
  if elapsed < 0 { return 0 }
  at = @spells.find_where(spell => elapsed < spell.end) else return 0
  @spells[at].per_hour
}

// The units that arrive in the first so many seconds.
pub spec fn Demand.cars_before(self, elapsed: Int) -> Int {
  decreases elapsed

  if elapsed <= 0 { 0 } else { @cars_before(elapsed - 1) + @cars_in(elapsed - 1) }
}

// The units that arrive before the second that starts at `now`.
pub fn Demand.traffic_before(self, now: Size) -> Size {
  claim result == @cars_before(now - @start)

  proof traffic_adds_up(self, now - @start)
  spell = @spell_at(now - @start) else return @traffic()
  spell.traffic - spell.per_hour * (@start + spell.end - now)
}

// All the units that arrive.
pub fn Demand.traffic(self) -> Size {
  claim result == @cars_before(@seconds)

  proof traffic_adds_up(self, @seconds)
  @spells.last()?.traffic else 0
}

// Once the demand has ended, no more cars come.
pub proof fn Demand.is_all_in(self, elapsed: Int) {
  require elapsed >= @seconds
  claim @cars_before(elapsed) == @cars_before(@seconds)
}

// So many units arrive in each second from `start` up to `end`.
pub spec fn Demand.is_steady(self, start: Int, end: Int, arriving: Int) -> Bool {
  every now in start..end { @cars_in(now - @start) == arriving }
}

// The first `count` trips are just those that are due before `now`.
pub spec fn Demand.has_sent(self, count: Int, now: Int) -> Bool {
  0 <= count <= @trips.size and every i, trip in @trips { (i < count) == (trip.due < now) }
}

// Once the demand has ended, every bus has come.
pub proof fn Demand.has_sent_all(self, count: Int, now: Int) {
  require @has_sent(count, now), now >= @start + @seconds
  claim count == @trips.size
}

// Returns how many trips are due before `now`.
pub fn Demand.trips_before(self, now: Size) -> Size {
  claim @has_sent(result, now)

  @trips.partition_point(trip => trip.due < now)
}

pub proof fn divides_multiples(divisor: Int, amount: Int, factor: Int) {
  require divisor >= 1, amount >= 0, factor >= 0, amount % divisor == 0
  claim amount * factor % divisor == 0
}

// Returns the least time that's a whole number of each of these, unless that's over a day.
pub fn common_period(periods: [Int]) -> Size? {
  require periods.all(period => period >= 1)
  claim if result is some(common) {
    common >= 1 and every period in periods { common % period == 0 }
  }

  var common = 1
  for done, period in periods {
    invariant common >= 1 and every each in periods[..done] { common % each == 0 }

    factor = period / common.gcd(period)
    prove every each in periods[..done] { common * factor % each == 0 } by {
      divides_multiples(each, common, factor)
    }

    common *= factor
    if common > seconds_per_day { return none }
  }

  common
}

test "periods may come in any order, with gaps between them" {
  flows = [
    CarFlow { period: Period { start: 104, end: 106 }, per_hour: 9 },
    CarFlow { period: Period { start: 101, end: 103 }, per_hour: 7 },
  ]

  services = [
    BusService { period: Period { start: 102, end: 108 }, headway: 3, riders: 1 },
    BusService { period: Period { start: 100, end: 105 }, headway: 4, riders: 2 },
  ]

  demand = Demand.new(flows, services)
  expect demand.start == 100
  expect List.filled_by(demand.seconds, i => demand.cars_at(i)) == [0, 7, 7, 0, 9, 9, 0, 0]
  expect List.filled_by(9, i => demand.traffic_before(100 + i)) == [0, 0, 7, 14, 14, 23, 32, 32, 32]
  expect demand.spells.map(spell => spell.repeats_in else 0) == [4, 4, 12, 12, 12, 3, 3]
  expect demand.trips.map(trip => (trip.due, trip.riders))
    == [(100, 2), (102, 1), (104, 2), (105, 1)]
}
