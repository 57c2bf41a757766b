// Who wants to use the street, and when. It's worked out once, and every layout reads the same one.
import ./buses { Trip }

pub const seconds_per_day = 86_400

// From `start` up to `end`, in seconds after midnight.
pub data Period { start: Size, end: Size } where start < end <= seconds_per_day

fn Period.has(self, now: Size) -> Bool { @start <= now < @end }

pub data CarFlow { period: Period, per_hour: Size }

// The first bus is due as the period starts, and none is due as it ends.
pub data BusService { period: Period, headway: Size, riders: Size } where headway >= 1

// A time in which the cars' rate doesn't change, and no bus service starts or ends.
pub data Spell {
  end: Size,  // in seconds after the demand starts. It begins where the one before ends
  per_hour: Size,
  traffic: Size,      // the units that have arrived by its end
  repeats_in: Size?,  // the seconds after which its buses come the same way again, if under a day
}

pub type Demand {
  pub readonly start: Size,
  pub readonly seconds: Size,        // until all demand has ended
  pub readonly spells: List<Spell>,  // in order of time
  pub readonly trips: List<Trip>,    // in order of time
}

pub fn Demand.new(flows: [CarFlow], services: [BusService]) -> Demand {
  periods = flows.map(flow => flow.period) + services.map(service => service.period)
  var changes = periods.map(period => period.start) + periods.map(period => period.end)
  changes.sort()
  changes.dedup()
  start = changes.first() else return Demand { start: 0, seconds: 0, spells: [], trips: [] }

  var spells = List<Spell>(), traffic = 0
  for i in 1..changes.size {
    now = changes[i - 1]
    per_hour = flows.sum(flow => if flow.period.has(now) { flow.per_hour } else { 0 })
    traffic += per_hour * (changes[i] - now)
    buses_change = services.any(each => each.period.start == now or each.period.end == now)
    if spells.last()?.per_hour == per_hour and not buses_change { _ = spells.pop() }

    headways = services.filter(each => each.period.has(now)).map(each => each.headway)
    spells.push(Spell {
      end: changes[i] - start,
      per_hour,
      traffic,
      repeats_in: common_period(headways),
    })
  }

  var trips = List<Trip>()
  for service in services {
    for due in service.period.start..service.period.end by service.headway {
      trips.push(Trip { due, riders: service.riders })
    }
  }

  trips.sort_by_int(trip => trip.due)
  Demand { start, seconds: changes[changes.size - 1] - start, spells, trips }
}

// Returns the spell that a second is in, counting from the start of the demand.
pub fn Demand.spell_at(self, elapsed: Size) -> Spell? {
  @spells.get(@spells.partition_point(spell => spell.end <= elapsed))
}

// The units that arrive in that second.
pub fn Demand.cars_at(self, elapsed: Size) -> Size {
  if elapsed >= @seconds {
    0
  } else {
    @spell_at(elapsed)?.per_hour else panic("spells have no gaps")
  }
}

// The units that arrive in the first so many seconds.
pub spec fn Demand.cars_before(self, elapsed: Size) -> Int {
  decreases elapsed

  if elapsed == 0 { 0 } else { @cars_before(elapsed - 1) + @cars_at(elapsed - 1) }
}

// The units that arrive before the second that starts at `now`.
pub fn Demand.traffic_before(self, now: Size) -> Size {
  spell = @spell_at(now - @start) else return @traffic()
  spell.traffic - spell.per_hour * (@start + spell.end - now)
}

// All the units that arrive.
pub fn Demand.traffic(self) -> Size { @spells.last()?.traffic else 0 }

// Returns the least time that's a whole number of each of these, unless that's over a day.
pub fn common_period(periods: [Int]) -> Size? {
  var common = 1
  for period in periods {
    common *= period / common.gcd(period)
    if common > seconds_per_day { return none }
  }

  common
}

test "periods may come in any order, with gaps between them" {
  flows = [
    CarFlow { period: Period { start: 104, end: 106 }, per_hour: 9 },
    CarFlow { period: Period { start: 101, end: 103 }, per_hour: 7 },
  ]

  services = [
    BusService { period: Period { start: 102, end: 108 }, headway: 3, riders: 1 },
    BusService { period: Period { start: 100, end: 105 }, headway: 4, riders: 2 },
  ]

  demand = Demand.new(flows, services)
  expect demand.start == 100
  expect List.filled_by(demand.seconds, i => demand.cars_at(i)) == [0, 7, 7, 0, 9, 9, 0, 0]
  expect List.filled_by(9, i => demand.traffic_before(100 + i)) == [0, 0, 7, 14, 14, 23, 32, 32, 32]
  expect demand.spells.map(spell => spell.repeats_in else 0) == [4, 4, 12, 12, 12, 3, 3]
  expect demand.trips.map(trip => (trip.due, trip.riders))
    == [(100, 2), (102, 1), (104, 2), (105, 1)]
}
