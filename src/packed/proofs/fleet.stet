// What the fleet's helpers need in their proofs.
part of fleet

spec fn has_bit(mask: u32, k: Int) -> Bool { 0 <= k < 32 and (mask >> k) & 1 == 1 }

spec fn Convoy.has_one_more(self, before: Convoy, riders: Int, ahead: Int, now: Int) -> Bool {
  @buses == before.buses
    and @entered == before.entered
    and @riders_on_street == before.riders_on_street
    and @riders_waiting.count == before.riders_waiting.count + riders
    and @riders_ahead.count == before.riders_ahead.count + ahead
    and @vehicles.count == before.vehicles.count + 1
    and @times_until(now) == before.times_until(now)
}

spec fn Fleet.is_on_street(self, k: Int, tier: Int) -> Bool {
  0 <= k < n
    and 0 <= tier < @convoys[k].buses.size
    and @convoys[k].buses[tier].stage is not :at_entrance
}

spec fn has_same_place<n>(a: Tier<n>, b: Tier<n>, k: Int) -> Bool {
  0 <= k < n and a.position[k] == b.position[k] and a.stops_at[k] == b.stops_at[k]
}

proof fn same_riders(trips: [Trip], start: Int, end: Int, shift: Int) {
  require 0 <= start <= end, shift >= 0, end + shift <= trips.size
  require every i in start..end { trips[i + shift].riders == trips[i].riders }
  decreases end - start
  claim trips[start + shift..end + shift].sum(trip => trip.riders)
    == trips[start..end].sum(trip => trip.riders)

  if start < end { same_riders(trips, start, end - 1, shift) }
}

pub proof fn Fleet.counts_all_riders(self, k: Int) {
  require 0 <= k < n

  spec convoy = @convoys[k]
  claim convoy.riders_waiting.count + convoy.riders_on_street.count + convoy.riders_ahead.count
    == @not_off(k)

  spec gone = @next_trip - convoy.vehicles.count
  spec end = gone + convoy.buses.size
  spec (stops, trips) = (@street.stops, @demand.trips)
  spec served = convoy.buses.map(bus => bus.stops_served())
  spec aboard = convoy.buses.map(bus => Int(bus.riders))
  spec ahead = convoy.buses.map(bus => Int(bus.riders_ahead))
  add_up_riders(stops, trips[gone..end], served, aboard, ahead)
  prove convoy.buses.sum(bus => Int(bus.riders))
      == convoy.riders_on_street.count + trips[convoy.entered..end].sum(trip => trip.riders) by {
    sum_same(
      convoy.buses[..convoy.entered - gone],
      bus => Int(bus.riders),
      bus => bus.riders_on_street(),
    )
  }

  prove aboard.sum() == convoy.buses.sum(bus => Int(bus.riders))
  prove ahead.sum() == convoy.buses.sum(bus => Int(bus.riders_ahead))
  spec outside = trips[end..@next_trip].sum(trip => trip.riders)
  prove convoy.riders_waiting.count == trips[convoy.entered..end].sum(trip => trip.riders) + outside
  prove trips[gone..@next_trip].sum(trip => trip.riders)
    == trips[gone..end].sum(trip => trip.riders) + outside
  prove convoy.riders_ahead.count == (@next_trip - end) * stops.sum(stop => stop.on) + ahead.sum()
  prove @not_off(k)
    == riders_not_off(stops, trips[gone..end], served)
      + outside
      + (@next_trip - end) * stops.sum(stop => stop.on)
}
