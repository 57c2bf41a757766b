// The same run as ../simulation.stet, for n layouts at once on a packed road.
import cpu/simd512
import ../demand { Demand }
import ../simulation { Outcome, TimeSpent }
import ../street { Layout, Street }
import ./fleet { Fleet }
import ./lights { Lights }
import ./road { Road, max_room }

// Each layout's car traffic so far, in units, and in units times seconds.
data Cars<n> {
  arrived: Int = 0,
  entered: [Int; n] = [0; n],
  departed: [Int; n] = [0; n],
  time_waiting: [Int; n] = [0; n],
  time_on_street: [Int; n] = [0; n],
}

pub type Run<n> {
  demand: read Demand,
  road: Road<n>,
  lights: Lights,
  fleet: Fleet<n>,
  now: Size,
  cars: Cars<n> = Cars {},
}

pub fn Run.new<n>(street: read Street, demand: read Demand, layouts: [Layout]) -> Run<n> {
  from street, demand

  var road = Road.new<n>(street.lane, street.lanes.size, k => street.general_lanes(layouts[k]))
  lights = Lights.new(street.signals, edit road, demand.start)
  Run { demand, road, lights, fleet: Fleet.new<n>(street, demand, layouts), now: demand.start }
}

// Runs until everyone has left. A layout has no outcome if that takes it over `max_seconds`.
pub fn Run.finish(edit self, max_seconds: Size) -> List<Outcome?> {
  (start, spells) = (@demand.start, @demand.spells[..])
  var outcomes = List<Outcome?>.filled(n, none)
  if @demand.seconds > max_seconds { return outcomes }

  for spell in spells { @run_until(start + spell.end, spell.per_hour) }
  loop {
    for k, edit outcome in outcomes {
      if outcome is none and @is_empty(k) { outcome = @outcome(k) }
    }

    if @now - start >= max_seconds or outcomes.all(each => each is not none) { return outcomes }
    @run_until(@now + 1, 0)
  }
}

fn Run.is_empty(self, k: Size) -> Bool {
  @cars.departed[k] == @cars.arrived and @fleet.lines[k].is_empty()
}

fn Run.outcome(self, k: Size) -> Outcome {
  line = @fleet.lines[k]
  Outcome {
    cars: TimeSpent { waiting: @cars.time_waiting[k], on_street: @cars.time_on_street[k] },
    riders: TimeSpent {
      waiting: line.riders_waiting.total(@now),
      on_street: line.riders_on_street.total(@now),
    },
    bus_seconds: line.vehicles.total(@now),
    traffic_served: @cars.departed[k],
    buses_served: line.entered,
    cleared_at: @now,
  }
}

// In each second, `arriving` units join the line at the entrance.
simd fn Run.run_until(edit self, end: Size, arriving: Size) {
  simd512.enable()
  for now in @now..end {
    @lights.show(edit @road, now)
    @fleet.start_second(@road, @cars.arrived, @cars.entered, now)

    edit cars = @cars
    cars.arrived += arriving
    var sent = [u16(0); n]
    for k in 0..n { sent[k] = u16(min(cars.arrived - cars.entered[k], max_room)) }
    crossings = @road.step(sent)
    for k in 0..n {
      cars.entered[k] += crossings.entered[k]
      cars.departed[k] += crossings.departed[k]
      cars.time_waiting[k] += cars.arrived - cars.entered[k]
      cars.time_on_street[k] += cars.entered[k] - cars.departed[k]
    }

    @fleet.end_second(edit @road, now)
  }

  @now = end
}
