// Who wants to use the street, and when. It's worked out once, and every layout reads the same one.
import ./buses { Trip }

pub const seconds_per_day = 86_400

// From `start` up to `end`, in seconds after midnight.
pub data Period { start: Size, end: Size } where start < end <= seconds_per_day

pub data CarFlow { period: Period, per_hour: Size }

// The first bus is due as the period starts, and none is due as it ends.
pub data BusService { period: Period, headway: Size, riders: Size } where headway >= 1

pub type Demand {
  pub readonly start: Size,
  // the units that arrive in each second, until all demand has ended
  pub readonly cars: List<Size>,
  pub readonly trips: List<Trip>,  // in order of time
}

pub fn Demand.new(flows: [CarFlow], services: [BusService]) -> Demand {
  periods = flows.map(flow => flow.period) + services.map(service => service.period)
  start = periods.map(period => period.start).min()
    else return Demand { start: 0, cars: [], trips: [] }

  var cars = List<Size>()
  for period in periods { cars.grow_to(period.end - start, 0) }
  for flow in flows {
    for now in flow.period.start..flow.period.end { cars[now - start] += flow.per_hour }
  }

  var trips = List<Trip>()
  for service in services {
    for due in service.period.start..service.period.end by service.headway {
      trips.push(Trip { due, riders: service.riders })
    }
  }

  trips.sort_by_int(trip => trip.due)
  Demand { start, cars, trips }
}

test "periods may come in any order, with gaps between them" {
  flows = [
    CarFlow { period: Period { start: 104, end: 106 }, per_hour: 9 },
    CarFlow { period: Period { start: 101, end: 103 }, per_hour: 7 },
  ]

  services = [
    BusService { period: Period { start: 102, end: 108 }, headway: 3, riders: 1 },
    BusService { period: Period { start: 100, end: 105 }, headway: 4, riders: 2 },
  ]

  demand = Demand.new(flows, services)
  expect demand.start == 100
  expect demand.cars == [0, 7, 7, 0, 9, 9, 0, 0]
  expect demand.trips.map(trip => (trip.due, trip.riders))
    == [(100, 2), (102, 1), (104, 2), (105, 1)]
}
