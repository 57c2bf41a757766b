// Who wants to use the street, and when. It's worked out once, and every layout reads the same one.
import ./buses { Trip }

pub const seconds_per_day = 86_400

// From `start` up to `end`, in seconds after midnight.
pub data Period { start: Size, end: Size } where start < end <= seconds_per_day

fn Period.has(self, now: Size) -> Bool { @start <= now < @end }

pub data CarFlow { period: Period, per_hour: Size }

// The first bus is due as the period starts, and none is due as it ends.
pub data BusService { period: Period, headway: Size, riders: Size } where headway >= 1

// A time in which no flow or service starts or ends. It lasts from the end of the one before until
// `end` seconds after the demand starts.
pub data Spell { end: Size, per_hour: Size }

pub type Demand {
  pub readonly start: Size,
  pub readonly seconds: Size,        // until all demand has ended
  pub readonly spells: List<Spell>,  // in order of time
  pub readonly trips: List<Trip>,    // in order of time
}

pub fn Demand.new(flows: [CarFlow], services: [BusService]) -> Demand {
  periods = flows.map(flow => flow.period) + services.map(service => service.period)
  var changes = periods.map(period => period.start) + periods.map(period => period.end)
  changes.sort()
  changes.dedup()
  start = changes.first() else return Demand { start: 0, seconds: 0, spells: [], trips: [] }

  spells = List.filled_by(changes.size - 1, i => Spell {
    end: changes[i + 1] - start,
    per_hour: flows.sum(flow => if flow.period.has(changes[i]) { flow.per_hour } else { 0 }),
  })

  var trips = List<Trip>()
  for service in services {
    for due in service.period.start..service.period.end by service.headway {
      trips.push(Trip { due, riders: service.riders })
    }
  }

  trips.sort_by_int(trip => trip.due)
  Demand { start, seconds: changes[changes.size - 1] - start, spells, trips }
}

// Returns the spell that a second is in, counting from the start of the demand.
pub fn Demand.spell_at(self, elapsed: Size) -> Spell? {
  @spells.get(@spells.partition_point(spell => spell.end <= elapsed))
}

// The units that arrive in that second.
pub fn Demand.cars_at(self, elapsed: Size) -> Size {
  if elapsed >= @seconds {
    0
  } else {
    @spell_at(elapsed)?.per_hour else panic("spells have no gaps")
  }
}

// The units that arrive in the first so many seconds.
pub spec fn Demand.cars_before(self, elapsed: Size) -> Int {
  decreases elapsed

  if elapsed == 0 { 0 } else { @cars_before(elapsed - 1) + @cars_at(elapsed - 1) }
}

// All the units that arrive.
pub fn Demand.traffic(self) -> Size {
  var total = 0, start = 0
  for spell in @spells {
    total += spell.per_hour * (spell.end - start)
    start = spell.end
  }

  total
}

test "periods may come in any order, with gaps between them" {
  flows = [
    CarFlow { period: Period { start: 104, end: 106 }, per_hour: 9 },
    CarFlow { period: Period { start: 101, end: 103 }, per_hour: 7 },
  ]

  services = [
    BusService { period: Period { start: 102, end: 108 }, headway: 3, riders: 1 },
    BusService { period: Period { start: 100, end: 105 }, headway: 4, riders: 2 },
  ]

  demand = Demand.new(flows, services)
  expect demand.start == 100
  expect List.filled_by(demand.seconds, i => demand.cars_at(i)) == [0, 7, 7, 0, 9, 9, 0, 0]
  expect demand.traffic() == 32
  expect demand.trips.map(trip => (trip.due, trip.riders))
    == [(100, 2), (102, 1), (104, 2), (105, 1)]
}
