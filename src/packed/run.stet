// The same run as ../simulation.stet, for n layouts at once on a packed road.
import cpu/simd512
import ../demand { Demand, Spell, common_period }
import ../simulation { Outcome, Queues, TimeSpent }
import ../street { Layout, Street }
import ./fleet as buses { Fleet }
import ./lights { Lights }
import ./road { Road, max_room }

// Comparing the street with itself more often than this would cost more than it saves.
const shortest_round = 120

// The street may take longer to settle than it seems to, so it gets this many chances in a round.
const tries = 2

// Each layout's car traffic, in units, and its time so far, in units times seconds.
data Cars<n> {
  arrived: Size = 0,
  waiting: [Size; n] = [0; n],
  on_street: [Size; n] = [0; n],
  time_waiting: [Size; n] = [0; n],
  time_on_street: [Size; n] = [0; n],
}

// Runs the road for a second, in which `arriving` units join the line at the entrance.
simd fn Cars.step(edit self, edit road: Road<n>, arriving: Size) {
  // The second is charged to the traffic that's waiting to enter, as well as that on the street.
  claim @arrived == old @arrived + arriving
  claim every k in 0..n {
    @time_waiting[k] == (old @time_waiting)[k] + @waiting[k]
      and @time_on_street[k] == (old @time_on_street)[k] + @on_street[k]
  }

  simd512.enable()
  @arrived += arriving
  var sent = [u16(0); n]
  for k in 0..n { sent[k] = u16(min(@waiting[k] + arriving, max_room)) }  // No cell takes more.
  crossings = road.step(sent)
  for k in 0..n { @waiting[k] += arriving - crossings.entered[k] }
  for k in 0..n {
    @on_street[k] += Int(crossings.entered[k]) - crossings.departed[k]
  }

  for k in 0..n { @time_waiting[k] += @waiting[k] }
  for k in 0..n { @time_on_street[k] += @on_street[k] }
}

pub type Run<n> {
  street: read Street,
  demand: read Demand,
  road: Road<n>,
  lights: Lights,
  fleet: Fleet<n>,
  now: Size,
  cars: Cars<n> = Cars {},
}

pub fn Run.new<n>(street: read Street, demand: read Demand, layouts: [Layout]) -> Run<n> {
  from street, demand

  var road = Road.new<n>(street.lane, street.lanes.size, k => street.general_lanes(layouts[k]))
  lights = Lights.new(street.signals, edit road, demand.start)
  Run {
    street,
    demand,
    road,
    lights,
    fleet: Fleet.new<n>(street, demand, layouts),
    now: demand.start,
  }
}

// Runs until everyone has left. A layout has no outcome if that takes it over `max_seconds`.
pub fn Run.finish(edit self, max_seconds: Size) -> List<Outcome?> {
  (start, spells) = (@demand.start, @demand.spells[..])
  var outcomes = List<Outcome?>.filled(n, none)
  if @demand.seconds > max_seconds { return outcomes }

  for spell in spells { @run_spell(spell) }
  loop {
    for k, edit outcome in outcomes {
      if outcome is none and @is_empty(k) { outcome = @outcome(k) }
    }

    if @now - start >= max_seconds or outcomes.all(each => each is not none) { return outcomes }
    @run_until(@now + 1, 0)
  }
}

// Signals and buses come round again, and the street often settles into repeating itself with them.
// Once a round has ended exactly as it began, the rest of the spell is known, and isn't run.
fn Run.run_spell(edit self, spell: Spell) {
  end = @demand.start + spell.end
  if @round_of(spell) is some(round) {
    @settle(end - round, spell.per_hour)
    while @now + round < end { @try_to_skip(round, end, spell.per_hour) }
  }

  @run_until(end, spell.per_hour)
}

// Notes the street at a few times, and jumps to the `end` if it's the same a round after any of
// them.
fn Run.try_to_skip(edit self, round: Size, end: Size, arriving: Size) {
  (start, offset) = (@now, (end - @now) % round)
  var firsts = List<Snapshot<n>>()
  for i in 0..tries {
    @run_until(start + offset * i / (tries + 1), arriving)
    firsts.push(@snapshot())
  }

  @run_until(start + offset, arriving)
  landing = @snapshot()  // It's a whole number of rounds before the end.
  for first in firsts {
    @run_until(first.now + round, arriving)
    if @is_like(first) { return @jump(first, landing, (end - landing.now) / round) }
  }
}

// Returns a time after which the signals and the spell's buses all repeat.
fn Run.round_of(self, spell: Spell) -> Size? {
  common = try common_period(@street.signals.map(signal => signal.cycle) + [try spell.repeats_in])
  shortest_round.round_up(common)
}

// Runs until what came before the spell has probably left, but no later than `latest`.
fn Run.settle(edit self, latest: Int, arriving: Size) {
  (start, earlier_trips) = (@now, @fleet.next_trip)
  while @now < latest {
    newer_trips = @fleet.next_trip - earlier_trips
    has_old_buses = @fleet.lines.any(line => line.size() > newer_trips)
    if @now - start >= @street.lanes.size and not has_old_buses { return }
    @run_until(min(@now + 10, latest), arriving)
  }
}

// All of a run that changes, apart from the signals, which go by the time.
data Snapshot<n> { now: Size, cells: List<u8>, cars: Cars<n>, fleet: buses.Snapshot<n> }

fn Run.snapshot(self) -> Snapshot<n> {
  Snapshot { now: @now, cells: @road.cells, cars: @cars, fleet: @fleet.snapshot() }
}

fn Run.is_like(self, before: Snapshot<n>) -> Bool {
  @cars.waiting == before.cars.waiting
    and @road.cells == before.cells
    and @fleet.is_like(before.fleet)
}

// Goes to where it would be so many `rounds` after `landing`, if each is like the one since
// `first`.
fn Run.jump(edit self, first: Snapshot<n>, take landing: Snapshot<n>, rounds: Size) {
  edit cars = landing.cars
  cars.arrived += rounds * (@cars.arrived - first.cars.arrived)
  for k in 0..n {
    cars.time_waiting[k] += rounds * (@cars.time_waiting[k] - first.cars.time_waiting[k])
    cars.time_on_street[k] += rounds * (@cars.time_on_street[k] - first.cars.time_on_street[k])
  }

  @cars = cars
  seconds = @now - first.now
  @now = landing.now + rounds * seconds
  @road.restore(landing.cells)
  @fleet.jump(first.fleet, landing.fleet, rounds, seconds, edit @road)
  @lights = Lights.new(@street.signals, edit @road, @now)
}

fn Run.is_empty(self, k: Size) -> Bool {
  @cars.waiting[k] == 0 and @cars.on_street[k] == 0 and @fleet.lines[k].is_empty()
}

fn Run.outcome(self, k: Size) -> Outcome {
  line = @fleet.lines[k]
  Outcome {
    cars: TimeSpent { waiting: @cars.time_waiting[k], on_street: @cars.time_on_street[k] },
    riders: TimeSpent {
      waiting: line.riders_waiting.total(@now),
      on_street: line.riders_on_street.total(@now),
    },
    bus_seconds: line.vehicles.total(@now),
    traffic_served: @cars.arrived - @cars.waiting[k] - @cars.on_street[k],
    buses_served: line.entered,
    cleared_at: @now,
  }
}

// Runs on for up to 18 hours, and returns the first layout's queues. Each of its cells flows freely
// with up to so many units.
pub fn Run.watch(edit self, seconds: Size, free: [u16]) -> Queues {
  require seconds <= 1 << 16

  grid = @road.grid
  var free_slots = List.filled(grid.slot_count(), u16.max_value())
  for cell, units in free { free_slots[grid.slot_of(cell)] = units }

  var totals = List.filled(grid.slot_count(), u32(0)), most_waiting = 0
  end = @now + seconds
  while @now < end {
    spell = @demand.spell_at(@now - @demand.start)
    until = if spell is some(current) { min(@demand.start + current.end, end) } else { end }
    while @now < until {
      @step(spell?.per_hour else 0)
      @road.add_queued(free_slots, edit totals)
      most_waiting = max(most_waiting, @cars.waiting[0])
    }
  }

  Queues {
    queued: List.filled_by(free.size, cell => Int(totals[grid.slot_of(cell)])),
    most_waiting,
  }
}

fn Run.run_until(edit self, end: Size, arriving: Size) {
  while @now < end { @step(arriving) }
}

// Runs a second, in which `arriving` units join the line at the entrance.
inline fn Run.step(edit self, arriving: Size) {
  now = @now
  @lights.show(edit @road, now)
  @fleet.start_second(@road, @cars.arrived, @cars.waiting, now)
  @cars.step(edit @road, arriving)
  @fleet.end_second(edit @road, now)
  @now += 1
}
