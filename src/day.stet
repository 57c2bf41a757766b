// A kind of day, and how it differs from the rest of its street file.
import ./ranking { Percent, Times }
import ./road { Lane }

pub const max_shift = 3600

// In seconds.
pub type Shift = Int where 0 <= it <= max_shift

pub data Day {
  name: Text,
  times: Times = 1,
  cars: Percent = 100,
  riders: Percent = 100,
  lane: Lane,  // the street's, unless the day has its own capacity
  shift: Shift = 0,
}

// Scales a `cars` line to the nearest whole car an hour. Half a car rounds up.
pub fn Day.cars_per_hour(self, usual: Size) -> Size {
  claim -50 < 100 * result - usual * @cars <= 50

  (usual * @cars + 50) / 100
}
