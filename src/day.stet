// A kind of day, and how it differs from the rest of its street file.
import ./demand { BusService, CarFlow, Period, max_shift }
import ./ranking { Percent, Times }
import ./road { Lane }

// In seconds.
pub type Shift = Int where 0 <= it <= max_shift

pub data Day {
  name: Text,
  times: Times = 1,
  cars: Percent = 100,
  riders: Percent = 100,
  lane: Lane,  // the street's, unless the day has its own capacity
  shift: Shift = 0,
}

pub data JammedDay { layout: Text, day: Text }

// Scales a `cars` line to the nearest whole car an hour. Half a car rounds up.
pub fn Day.cars_per_hour(self, usual: Size) -> Size {
  claim -50 < 100 * result - usual * @cars <= 50

  (usual * @cars + 50) / 100
}

pub fn Day.flow(self, usual: CarFlow) -> CarFlow {
  CarFlow { ..usual, per_hour: @cars_per_hour(usual.per_hour) }
}

// Riders count from when their bus is due, so they move with it.
pub fn Day.service(self, usual: BusService) -> BusService {
  period = Period { start: usual.period.start + @shift, end: usual.period.end + @shift }
  BusService { ..usual, period }
}
