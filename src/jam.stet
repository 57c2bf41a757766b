// When to give up on a street that doesn't clear.
import ./demand { Demand, seconds_per_day }
import ./street { Layout, Street }

// A jam that outlasts this comes from a mistake in the file, and could take hours to simulate.
pub const max_days_to_clear = 7
pub const max_seconds_to_clear = max_days_to_clear * seconds_per_day

// `day` is the name of the day that was run, if the file has days.
pub data NeverClears { layout: Text, day: Text? = none }

pub fn NeverClears.message(self) -> Text {
  jammed = "'{@layout}' is still jammed after {max_days_to_clear} days"
  if @day is some(day) { "day '{day}': {jammed}" } else { jammed }
}

// A stop takes its dwell and a second for each bus. If that's too long, every layout jams, so this
// fails with the first. A run would find the same, but so many buses may pile up behind the stop
// that it would take minutes.
pub fn check_stops_can_clear(street: Street, demand: Demand, layouts: [Layout], max_seconds: Size) {
  first = layouts.first() else return
  if street.stops.any(stop => demand.trips.size * (stop.dwell + 1) > max_seconds) {
    fail NeverClears { layout: first.name }
  }
}
