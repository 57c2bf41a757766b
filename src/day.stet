// A kind of day, and how it differs from the rest of its street file.
import ./buses { Trip }
import ./demand { BusService, CarFlow, Demand, Period, max_shift }
import ./ranking { Percent, Times }
import ./road { Lane }

// In seconds.
pub type Shift = Int where 0 <= it <= max_shift

pub data Day {
  name: Text,
  times: Times = 1,
  cars: Percent = 100,
  riders: Percent = 100,
  lane: Lane,  // the street's, unless the day has its own capacity
  shift: Shift = 0,
}

// What a `day` line may give.
pub type DayPart = times | cars | riders | capacity | shift

// The demand has just the cars and buses of these flows and services, as the day changes them.
pub spec fn Day.brings(self, demand: Demand, flows: [CarFlow], services: [BusService]) -> Bool {
  opaque

  (every now: Size {
    demand.cars_in(now - demand.start) == flows.sum(flow => @cars_in(flow, now))
  })
    and every trip: Trip {
      demand.trips.count_of(trip) == services.count(service => @runs(service, trip))
    }
}

pub spec fn Day.cars_in(self, usual: CarFlow, now: Int) -> Int {
  if usual.period.start <= now < usual.period.end { (usual.per_hour * @cars + 50) / 100 } else { 0 }
}

pub spec fn Day.runs(self, usual: BusService, trip: Trip) -> Bool {
  trip.due >= @shift and usual.runs(Trip { ..trip, due: trip.due - @shift })
}

// Scales a `cars` line to the nearest whole car an hour. Half a car rounds up.
pub fn Day.cars_per_hour(self, usual: Size) -> Size {
  claim -50 < 100 * result - usual * @cars <= 50

  (usual * @cars + 50) / 100
}

pub fn Day.flow(self, usual: CarFlow) -> CarFlow {
  CarFlow { ..usual, per_hour: @cars_per_hour(usual.per_hour) }
}

// Riders count from when their bus is due, so they move with it.
pub fn Day.service(self, usual: BusService) -> BusService {
  claim every trip: Trip { result.runs(trip) == @runs(usual, trip) }

  period = Period { start: usual.period.start + @shift, end: usual.period.end + @shift }
  BusService { ..usual, period }
}
