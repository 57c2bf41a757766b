// The same buses as ../buses.stet, for n layouts at once. ./motion.stet drives them, and this sees
// to the few that have just entered, left, or got to a stop or another kind of lane.
part proofs/fleet

import ../buses as plain_buses { Trip, add_up_riders, riders_beyond, riders_gained, riders_not_off }
import ../demand { Demand }
import ../road as plain { cell_parts }
import ../street { Layout, Street }
import ./motion {
  Alert, Curve, Motion, Outlook, Position, Tier, always_free, drive, obeys_gates, out_of_reach,
}
import ./plan { plan_of }
import ./road { Road }

// Counts something over time, without being told of each second that passes.
pub type Tally { pub readonly count: Int = 0, head_start: Int = 0 }

fn Tally.add(edit self, change: Int, now: Size) {
  claim @count == old @count + change and @time_until(now) == (old self).time_until(now)

  @count += change
  @head_start += change * now
}

// The sum of the count over all the seconds before `now`.
pub fn Tally.total(self, now: Size) -> Int {
  claim result == @time_until(now)

  @count * now - @head_start
}

// The same, for claims.
pub spec fn Tally.time_until(self, now: Int) -> Int { @count * now - @head_start }

// The round of so many `seconds` from `start` is repeated so many times, from `landing` on.
pub data Skip { start: Size, seconds: Size, landing: Size, rounds: Size }

pub fn Skip.end(self) -> Size { @landing + @rounds * @seconds }

// The time at a skip's end, from the time at the `landing` and at each end of the round.
pub spec fn Skip.time_at_end(self, landing: Int, first: Int, last: Int) -> Int {
  landing + @rounds * (last - first)
}

// Goes from the skip's landing to its end. The round went from `first` to `last`.
fn Tally.repeat(edit self, first: Tally, last: Tally, skip: Skip) {
  claim @repeats(old self, first, last, skip)

  each_round = last.total(skip.start + skip.seconds) - first.total(skip.start)
  @head_start += skip.rounds * (@count * skip.seconds - each_round)
}

pub spec fn Tally.repeats(self, landing: Tally, first: Tally, last: Tally, skip: Skip) -> Bool {
  @count == landing.count
    and @time_until(skip.landing + skip.rounds * skip.seconds) == skip.time_at_end(
      landing.time_until(skip.landing),
      first.time_until(skip.start),
      last.time_until(skip.start + skip.seconds),
    )
}

pub spec fn Convoy.repeats(self, landing: Convoy, first: Convoy, last: Convoy, skip: Skip) -> Bool {
  @riders_waiting.repeats(landing.riders_waiting, first.riders_waiting, last.riders_waiting, skip)
    and @riders_on_street.repeats(
      landing.riders_on_street, first.riders_on_street, last.riders_on_street, skip,
    )
    and @riders_ahead.repeats(landing.riders_ahead, first.riders_ahead, last.riders_ahead, skip)
    and @vehicles.repeats(landing.vehicles, first.vehicles, last.vehicles, skip)
}

// The cells before `end` that have one curve.
data Zone { end: Size, curve: Curve }

type Stage =
  | at_entrance
  | driving
  | at_stop(u16?)  // If it has closed a general lane, this is the limit that it replaced.

data Bus {
  riders: i32,
  riders_ahead: i32,
  stage: Stage = :at_entrance,
  next_stop: u32 = 0,
  zone_ends_at: i32 = 0,
}

// One layout's buses.
pub type Convoy {
  buses: List<Bus> = [],  // from the furthest along, to any that may enter next
  pub readonly entered: Size = 0,
  pub readonly riders_waiting: Tally = Tally {},
  pub readonly riders_on_street: Tally = Tally {},
  pub readonly riders_ahead: Tally = Tally {},
  pub readonly vehicles: Tally = Tally {},
}

pub fn Convoy.is_empty(self) -> Bool { @vehicles.count == 0 }

// Counts the buses that are waiting to enter or on the street.
pub fn Convoy.size(self) -> Int { @vehicles.count }

// The time that riders have spent waiting, on the street and ahead of their bus, and that of the
// buses themselves.
pub spec fn Convoy.times_until(self, now: Int) -> (Int, Int, Int, Int) {
  (
    @riders_waiting.time_until(now),
    @riders_on_street.time_until(now),
    @riders_ahead.time_until(now),
    @vehicles.time_until(now),
  )
}

// What a fleet is of, which never changes.
pub spec data Setup { street: Street, demand: Demand, layouts: List<Layout> }

// This is layout k's convoy, once so many trips have `arrived`. Buses keep their order: the
// earliest trips have gone, the next are in `buses`, and the rest wait. Every rider is counted
// once.
spec fn Convoy.is_sound<n>(self, k: Int, tiers: [Tier<n>], arrived: Int, setup: Setup) -> Bool {
  (gone, trips) = (arrived - @vehicles.count, setup.demand.trips)
  0 <= k < n
    and 0 <= gone <= @entered <= gone + @buses.size <= arrived <= trips.size
    and gone + @buses.size <= @entered + 1
    and @buses.size <= tiers.size
    and @riders_waiting.count == trips[@entered..arrived].sum(trip => trip.riders)
    and @riders_on_street.count == @buses.sum(bus => bus.riders_on_street())
    and @riders_ahead.count
      == (@vehicles.count - @buses.size) * riders_beyond(setup.street.stops, 0)
        + @buses.sum(bus => Int(bus.riders_ahead))
    and (every i, bus in @buses {
      (bus.stage is :at_entrance) == (gone + i == @entered)
        and bus.is_on(trips[gone + i].riders, k, tiers[i].position[k], tiers[i].stops_at[k], setup)
    })
    and every i in 1..@buses.size { tiers[i].position[k] <= tiers[i - 1].position[k] }
}

spec fn Bus.riders_on_street(self) -> Int {
  if @stage is :at_entrance { 0 } else { Int(@riders) }
}

spec fn Bus.stops_served(self) -> Int { @next_stop + Int(@stage is :at_stop(_)) }

// The bus has the riders that it `came_with` and those of its stops so far. It misses no stop and
// only stands at one, and the limit that it will put back there fits the layout's lanes.
spec fn Bus.is_on(
  self,
  came_with: Int,
  k: Int,
  position: Int,
  stops_at: Int,
  setup: Setup,
) -> Bool {
  stops = setup.street.stops
  served = @stops_served()
  boundary = stops.get(@next_stop)?.boundary else setup.street.lanes.size + out_of_reach
  served <= stops.size
    and @riders == came_with + riders_gained(stops, served)
    and @riders_ahead == riders_beyond(stops, served)
    and position <= stops_at
    and stops_at == boundary * cell_parts
    and match @stage {
      :at_entrance => served == 0 and @riders == came_with
      :driving => true
      :at_stop(none) => position == stops_at
      :at_stop(some(open)) => position == stops_at
        and open <= plan_of(setup.street, setup.layouts).full_limit(k, boundary)
    }
}

// A bus is waiting, and none is at the entrance yet.
spec fn Convoy.can_bring_one(self, arrived: Int) -> Bool {
  arrived - @vehicles.count + @buses.size == @entered < arrived
}

pub type Fleet<n> {
  street: read Street,
  demand: read Demand,
  pub readonly setup: ProofOnly<Setup>,
  wave: i32,
  on_per_bus: Size,  // at all the stops together
  zones: List<List<Zone>>,
  pub readonly convoys: List<Convoy>,
  pub readonly next_trip: Size = 0,
  tiers: List<Tier<n>> = [],
  outlooks: List<Outlook<n>> = [],
  alerts: List<Alert> = [],
  alert_count: Size = 0,
  // How much traffic has to have entered before each layout's next bus may, if it's waiting for
  // that.
  next_turn: [Int; n] = [Int.max_value(); n],
}
  claim @street == @setup.street and @demand == @setup.demand and @setup.layouts.size == n
  claim @on_per_bus == riders_beyond(@street.stops, 0)
  claim @zones.size == n and every k in 0..n { has_zones(@zones[k], @street, @setup.layouts[k]) }
  claim @convoys.size == n
    and every k in 0..n { @convoys[k].is_sound(k, @tiers, @next_trip, @setup) }
  claim every k in 0..n {
    @next_turn[k] == Int.max_value() or @convoys[k].can_bring_one(@next_trip)
  }

// The riders of every bus that has arrived, less those who have got off in layout k.
pub spec fn Fleet.not_off(self, k: Int) -> Int {
  require 0 <= k < n

  trips = @demand.trips[@next_trip - @convoys[k].vehicles.count..@next_trip]
  riders_not_off(@street.stops, trips, @convoys[k].buses.map(bus => bus.stops_served()))
}

// Where a trip's bus is in layout k. That's the entrance until it has entered, and just past the
// exit once it's gone.
pub spec fn Fleet.position_of(self, k: Int, trip: Int) -> Int {
  require 0 <= k < n

  outside = @street.lanes.size * cell_parts + 1
  tier = trip - (@next_trip - @convoys[k].vehicles.count)
  if tier < 0 { return outside }
  if tier >= @convoys[k].buses.size { return 0 }
  min(Int(@tiers[tier].position[k]), outside)
}

// No bus has moved, and no time has been gained or lost.
pub spec fn Fleet.stands_as(self, before: Fleet<n>, now: Int) -> Bool {
  every k in 0..n {
    @convoys[k].times_until(now) == before.convoys[k].times_until(now)
      and every trip: Int { @position_of(k, trip) == before.position_of(k, trip) }
  }
}

pub fn Fleet.new<n>(street: read Street, demand: read Demand, layouts: [Layout]) -> Fleet<n> {
  from street, demand
  require layouts.size == n
  claim result.setup == Setup { street, demand, layouts } and result.next_trip == 0
  claim every convoy in result.convoys { convoy == Convoy {} }

  zones = layouts.map(layout => zones_of(street, layout))
  Fleet {
    street,
    demand,
    setup: proof_only(Setup { street, demand, layouts }),
    wave: i32(street.lane.wave()),
    on_per_bus: street.stops.sum(stop => stop.on),
    zones,
    convoys: List.filled(n, Convoy {}),
  }
}

// Each cell of each zone has the curve of the lane that this layout's buses use there.
spec fn has_zones(zones: [Zone], street: Street, layout: Layout) -> Bool {
  opaque

  every i in 1..zones.size {
    every cell in zones[i - 1].end..min(zones[i].end, street.lanes.size) {
      (curve, lanes) = (zones[i].curve, street.lanes[cell])
      if layout.has_bus_lane(cell) {
        curve == always_free
      } else {
        curve.free == lanes * street.lane.capacity and curve.room == lanes * street.lane.room
      }
    }
  }
}

fn zones_of(street: Street, layout: Layout) -> List<Zone> {
  claim has_zones(result, street, layout)

  var zones: List<Zone> = [Zone { end: 0, curve: always_free }]
  for cell, lanes in street.lanes {
    invariant zones.size > min(cell, 1) and zones[zones.size - 1].end == cell
    invariant has_zones(zones, street, layout)

    curve = if layout.has_bus_lane(cell) {
      always_free
    } else {
      Curve { free: i32(lanes * street.lane.capacity), room: i32(lanes * street.lane.room) }
    }

    if cell > 0 and zones[zones.size - 1].curve == curve { _ = zones.pop() }
    zones.push(Zone { end: cell + 1, curve })
  }

  zones.push(Zone { end: street.lanes.size + out_of_reach, curve: always_free })
  zones
}

// Begins the second that starts at `now`, before the road runs it. So far, `arrived` units have
// come, and in each layout so many of them are `waiting` to enter.
pub inline fn Fleet.start_second(
  edit self,
  road: Road<n>,
  arrived: Size,
  waiting: [Size; n],
  now: Size,
) {
  proved require @demand.has_sent(@next_trip, now)
  claim @demand.has_sent(@next_trip, now + 1)
  claim every k in 0..n {
    @convoys[k].times_until(now) == (old @convoys)[k].times_until(now)
  }

  claim every k in 0..n {
    every trip: Int {
      obeys_gates(road.gates, (old self).position_of(k, trip), @position_of(k, trip))
    }
  }

  while @demand.trips.get(@next_trip) is some(trip) and trip.due <= now {
    @arrive(trip.riders, arrived, now)
  }

  var may_enter: u32 = 0
  for k in 0..n {
    may_enter |= if arrived - waiting[k] >= @next_turn[k] { u32(1) << k } else { 0 }
  }

  while may_enter != 0 {
    invariant @stands_as(old self, now)
    invariant every j in 0..32 {
      if has_bit(may_enter, j) { j < n and @next_turn[j] != Int.max_value() }
    }

    @bring_to_entrance(may_enter.trailing_zeros())
    may_enter &= may_enter - 1
  }

  @drive_all(road)
}

inline fn Fleet.drive_all(edit self, road: Road<n>) {
  claim every k in 0..n {
    every trip: Int {
      obeys_gates(road.gates, (old self).position_of(k, trip), @position_of(k, trip))
    }
  }

  @alert_count = drive(edit @tiers, edit @outlooks, edit @alerts, road.cells, road.gates, @wave)
}

// Ends that second, after the road has run it.
pub inline fn Fleet.end_second(edit self, edit road: Road<n>, now: Size) {
  proved require road.plan == plan_of(@setup.street, @setup.layouts)
  claim @stands_as(old self, now)

  // A bus that leaves moves the others up a tier, so the first tier goes last. If several leave,
  // each of their alerts removes whichever is first.
  for i in reverse 0..@alert_count {
    alert = @alerts[i]
    var layouts = alert.layouts
    while layouts != 0 {
      @attend_to(layouts.trailing_zeros(), alert.tier, edit road, now)
      layouts &= layouts - 1
    }
  }
}

fn Fleet.arrive(edit self, riders: Size, turn: Size, now: Size) {
  proved require @demand.trips.get(@next_trip)?.riders == riders
  claim @next_trip == old @next_trip + 1 and @stands_as(old self, now)

  for k in 0..n {
    invariant @convoys.size == n and every j in 0..n {
      (convoy, before) = (@convoys[j], (old @convoys)[j])
      if j < k {
        convoy.has_one_more(before, riders, @on_per_bus, now)
          and (@next_turn[j] == (old @next_turn)[j] or convoy.entered == @next_trip)
      } else {
        convoy == before and @next_turn[j] == (old @next_turn)[j]
      }
    }

    edit convoy = @convoys[k]
    if convoy.entered == @next_trip { @next_turn[k] = turn }
    convoy.riders_waiting.add(riders, now)
    convoy.riders_ahead.add(@on_per_bus, now)
    convoy.vehicles.add(1, now)
  }

  @next_trip += 1
}

// The bus waits behind every car that came before it.
fn turn_of(demand: Demand, trip: Size, next_trip: Size) -> Int {
  if trip < next_trip { demand.traffic_before(demand.trips[trip].due) } else { Int.max_value() }
}

fn Fleet.bring_to_entrance(edit self, k: Size) {
  proved require k < n and @next_turn[k] != Int.max_value()
  claim every now: Int { @stands_as(old self, now) }
  claim every j in 0..n { j == k or @next_turn[j] == (old @next_turn)[j] }

  if @convoys[k].buses.size == @tiers.size {
    @tiers.push(Tier.new<n>())
    @size_scratch()
  }

  edit convoy = @convoys[k]
  var bus = Bus {
    riders: i32(@demand.trips[convoy.entered].riders),
    riders_ahead: i32(@on_per_bus),
  }

  var motion = Motion { stops_at: stop_position(@street, 0) }
  look_ahead(@zones[k], edit bus, edit motion)
  motion.alert_at = bus.zone_ends_at
  @tiers[convoy.buses.size].set(k, motion)
  convoy.buses.push(bus)
  @next_turn[k] = Int.max_value()
}

fn Fleet.attend_to(edit self, k: Size, tier: Size, edit road: Road<n>, now: Size) {
  proved require road.plan == plan_of(@setup.street, @setup.layouts)
  claim @stands_as(old self, now)

  if @convoys[k].buses[tier].stage is :at_entrance { @let_in(k, tier, now) }
  if @tiers[tier].position[k] > @street.lanes.size * cell_parts {
    @remove_first(k, now)
  } else {
    @see_to_stops(k, tier, edit road, now)
  }
}

inline fn Fleet.let_in(edit self, k: Size, tier: Size, now: Size) {
  proved require k < n and tier < @convoys[k].buses.size and not @is_on_street(k, tier)
  claim @stands_as(old self, now) and @is_on_street(k, tier)

  edit convoy = @convoys[k]
  edit bus = convoy.buses[tier]
  bus.stage = :driving
  convoy.riders_waiting.add(-bus.riders, now)
  convoy.riders_on_street.add(bus.riders, now)
  convoy.entered += 1
  @next_turn[k] = turn_of(@demand, convoy.entered, @next_trip)
}

// The bus may have got to a stop or another kind of lane, or be done at its stop.
inline fn Fleet.see_to_stops(edit self, k: Size, tier: Size, edit road: Road<n>, now: Size) {
  proved require @is_on_street(k, tier) and road.plan == plan_of(@setup.street, @setup.layouts)
  claim @stands_as(old self, now)

  street = @street
  var motion = @tiers[tier].get(k)
  boundary = Int(motion.position).ceil_div(cell_parts)
  edit convoy = @convoys[k]
  edit bus = convoy.buses[tier]
  spec came_with = @demand.trips[@next_trip - convoy.vehicles.count + tier].riders
  if motion.position >= bus.zone_ends_at { look_ahead(@zones[k], edit bus, edit motion) }
  prove bus.is_on(came_with, k, motion.position, motion.stops_at, @setup)

  if bus.stage is :driving and motion.position == motion.stops_at {
    stop = street.stops[bus.next_stop]
    bus.riders += i32(stop.on - stop.off)
    convoy.riders_on_street.add(stop.on - stop.off, now)
    bus.riders_ahead -= i32(stop.on)
    convoy.riders_ahead.add(-stop.on, now)
    motion.rest = u32(stop.dwell)
    bus.stage = :at_stop(none)
    if motion.here != always_free {
      open = road.limit(k, boundary)
      road.set_limit(k, boundary, closed_limit(street, motion, open))
      bus.stage = :at_stop(open)
    }
  }

  prove bus.is_on(came_with, k, motion.position, motion.stops_at, @setup)
  if bus.stage is :at_stop(closed) and motion.rest == 0 {
    if closed is some(open) { road.set_limit(k, boundary, open) }
    bus.stage = :driving
    bus.next_stop += 1
    motion.stopped_at = motion.stops_at
    motion.stops_at = stop_position(street, bus.next_stop)
  }

  prove bus.is_on(came_with, k, motion.position, motion.stops_at, @setup)
  motion.alert_at = if bus.stage is :driving {
    min(bus.zone_ends_at, motion.stops_at)
  } else {
    bus.zone_ends_at
  }

  @tiers[tier].set(k, motion)
}

fn Fleet.remove_first(edit self, k: Size, now: Size) {
  proved require @is_on_street(k, 0) and @tiers[0].position[k] > @street.lanes.size * cell_parts
  claim @stands_as(old self, now)

  edit convoy = @convoys[k]
  bus = convoy.buses.remove(0)
  convoy.riders_on_street.add(-bus.riders, now)
  convoy.vehicles.add(-1, now)
  move_up(edit @tiers, k, convoy.buses.size)
  if @convoys.all(each => each.buses.size < @tiers.size) {
    _ = @tiers.pop()
    @size_scratch()
  }
}

// Moves so many of layout k's buses up a tier, over the first.
inline fn move_up<n>(edit tiers: [Tier<n>], k: Size, count: Size) {
  claim every i in 0..tiers.size {
    every j in 0..n {
      (j == k and i == count)
        or has_same_place(tiers[i], (old tiers)[i + Int(j == k and i < count)], j)
    }
  }

  for tier in 0..count { tiers[tier].set(k, tiers[tier + 1].get(k)) }

  tiers[count].set(k, Motion {})
}

// The most that can pass a bus that's standing in a general lane.
fn closed_limit(street: Street, motion: Motion, open: u16) -> u16 {
  min(open, u16(motion.here.free - street.lane.capacity))
}

// All of a fleet that changes.
pub type Snapshot<n> {
  tiers: List<Tier<n>>,
  pub readonly convoys: List<Convoy>,
  pub readonly next_trip: Size,
  pub readonly setup: ProofOnly<Setup>,
}
  claim @convoys.size == n
    and every k in 0..n { @convoys[k].is_sound(k, @tiers, @next_trip, @setup) }

pub fn Fleet.snapshot(self) -> Snapshot<n> {
  claim result.convoys == @convoys and result.next_trip == @next_trip and result.setup == @setup
  claim @has_places_of(result)

  Snapshot { tiers: @tiers, convoys: @convoys, next_trip: @next_trip, setup: @setup }
}

pub spec fn Fleet.has_places_of(self, other: Snapshot<n>) -> Bool {
  @tiers == other.tiers and every k, convoy in @convoys { convoy.buses == other.convoys[k].buses }
}

// The buses are just as they were then, with none still waiting either time.
pub spec fn Fleet.is_as_in(self, before: Snapshot<n>) -> Bool {
  @has_places_of(before) and every k, convoy in @convoys {
    max(convoy.size(), before.convoys[k].size()) <= convoy.buses.size
  }
}

pub fn Fleet.is_like(self, before: Snapshot<n>) -> Bool {
  claim result == @is_as_in(before)

  for k, convoy in @convoys {
    other = before.convoys[k]
    if convoy.buses != other.buses or max(convoy.size(), other.size()) > convoy.buses.size {
      return false
    }
  }

  @tiers == before.tiers
}

// Until the skip's end, each round's trips are those of the one before, a round later. The buses
// that were there at the landing stand for trips that came with as many riders.
pub spec fn Fleet.has_same_trips(
  self,
  first: Snapshot<n>,
  landing: Snapshot<n>,
  skip: Skip,
) -> Bool {
  (trips, each_round) = (@demand.trips, @next_trip - first.next_trip)
  skipped = skip.rounds * each_round
  each_round >= 0
    and @demand.has_sent(landing.next_trip + skipped, skip.landing + skip.rounds * skip.seconds)
    and (every i in @next_trip..landing.next_trip + skipped {
      earlier = trips[i - each_round]
      trips[i].due == earlier.due + skip.seconds and trips[i].riders == earlier.riders
    })
    and every convoy in landing.convoys {
      every i in landing.next_trip - convoy.size()..landing.next_trip {
        trips.get(i + skipped)?.riders == trips.get(i)?.riders
      }
    }
}

// A spell's buses always repeat, but that isn't proved, so it's checked before each skip.
pub fn Fleet.trips_repeat(self, first: Snapshot<n>, landing: Snapshot<n>, skip: Skip) -> Bool {
  require first.next_trip <= @next_trip
  claim if result { @has_same_trips(first, landing, skip) }

  (trips, each_round) = (@demand.trips[..], @next_trip - first.next_trip)
  skipped = skip.rounds * each_round
  if @demand.trips_before(skip.end()) != landing.next_trip + skipped { return false }
  for i in @next_trip..landing.next_trip + skipped {
    earlier = trips[i - each_round]
    if trips[i].due != earlier.due + skip.seconds or trips[i].riders != earlier.riders {
      return false
    }
  }

  for convoy in landing.convoys {
    for i in landing.next_trip - convoy.size()..landing.next_trip {
      if trips[i + skipped].riders != trips[i].riders { return false }
    }
  }

  true
}

// Goes to where it would be at the skip's end, if each round is like the one since `first`.
pub fn Fleet.jump(
  edit self,
  first: Snapshot<n>,
  take landing: Snapshot<n>,
  skip: Skip,
  edit road: Road<n>,
) {
  proved require landing.setup == @setup and road.plan == plan_of(@setup.street, @setup.layouts)
  proved require @has_same_trips(first, landing, skip)
  claim @demand.has_sent(@next_trip, skip.landing + skip.rounds * skip.seconds)
  claim every k, convoy in @convoys {
    convoy.repeats(landing.convoys[k], first.convoys[k], (old @convoys)[k], skip)
  }

  claim @has_places_of(landing)

  @set_stop_limits(edit road, closed: false)
  trips = skip.rounds * (@next_trip - first.next_trip)
  var convoys = List<Convoy>()
  for k in 0..n {
    invariant convoys.size == k and every j, convoy in convoys {
      convoy.repeats(landing.convoys[j], first.convoys[j], @convoys[j], skip)
        and convoy.buses == landing.convoys[j].buses
        and convoy.is_sound(j, landing.tiers, landing.next_trip + trips, @setup)
    }

    var convoy = landing.convoys[k]
    (before, after) = (first.convoys[k], @convoys[k])
    convoy.entered += trips
    convoy.riders_waiting.repeat(before.riders_waiting, after.riders_waiting, skip)
    convoy.riders_on_street.repeat(before.riders_on_street, after.riders_on_street, skip)
    convoy.riders_ahead.repeat(before.riders_ahead, after.riders_ahead, skip)
    convoy.vehicles.repeat(before.vehicles, after.vehicles, skip)
    proof same_riders(@demand.trips, landing.convoys[k].entered, landing.next_trip, trips)
    convoys.push(convoy)
  }

  @next_trip = landing.next_trip + trips
  (@tiers, @convoys) = (landing.tiers, convoys)
  for k, convoy in @convoys {
    invariant every j in 0..k {
      @next_turn[j] == Int.max_value() or @convoys[j].can_bring_one(@next_trip)
    }

    is_at_entrance = convoy.buses.last()?.stage is some(:at_entrance)
    @next_turn[k] = if is_at_entrance {
      Int.max_value()
    } else {
      turn_of(@demand, convoy.entered, @next_trip)
    }
  }

  @size_scratch()
  @set_stop_limits(edit road, closed: true)
}

// Closes or opens each lane that a bus is standing in.
fn Fleet.set_stop_limits(self, edit road: Road<n>, closed: Bool) {
  proved require road.plan == plan_of(@setup.street, @setup.layouts)
  claim road.has_traffic_of(old road)

  for k, convoy in @convoys {
    for tier, bus in convoy.buses {
      :at_stop(some(open)) = bus.stage else continue
      motion = @tiers[tier].get(k)
      limit = if closed { closed_limit(@street, motion, open) } else { open }
      road.set_limit(k, motion.position / cell_parts, limit)
    }
  }
}

// `drive` needs one of each for every tier.
fn Fleet.size_scratch(edit self) {
  @outlooks.truncate(@tiers.size)
  @outlooks.grow_to(@tiers.size, Outlook.new<n>())
  @alerts.truncate(@tiers.size)
  @alerts.grow_to(@tiers.size, Alert { tier: 0, layouts: 0 })
}

// After the last stop, this is out of reach, so no bus seems to be at it.
fn stop_position(street: Street, index: Size) -> Position {
  i32((street.stops.get(index)?.boundary else street.lanes.size + out_of_reach) * cell_parts)
}

// Finds the curves on both sides of the bus's next boundary, and how far it can go with those.
fn look_ahead(zones: [Zone], edit bus: Bus, edit motion: Motion) {
  claim bus == Bus { ..old bus, zone_ends_at: bus.zone_ends_at }
  claim motion == Motion { ..old motion, here: motion.here, ahead: motion.ahead }

  boundary = Int(motion.position).ceil_div(cell_parts)
  index = zones.partition_point(zone => zone.end < boundary)
  here = zones[index]
  is_at_end = here.end == boundary
  (motion.here, motion.ahead) = (here.curve, zones[index + Int(is_at_end)].curve)
  bus.zone_ends_at = i32((here.end - Int(not is_at_end)) * cell_parts + 1)
}
