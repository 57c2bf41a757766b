// What the fleet's helpers need in their proofs.
part of fleet

spec fn has_bit(mask: u32, k: Int) -> Bool { 0 <= k < 32 and (mask >> k) & 1 == 1 }

spec fn Line.has_one_more(self, before: Line, riders: Int, ahead: Int, now: Int) -> Bool {
  @buses == before.buses
    and @entered == before.entered
    and @riders_on_street == before.riders_on_street
    and @riders_waiting.count == before.riders_waiting.count + riders
    and @riders_ahead.count == before.riders_ahead.count + ahead
    and @vehicles.count == before.vehicles.count + 1
    and @times_until(now) == before.times_until(now)
}

spec fn Fleet.is_on_street(self, k: Int, rank: Int) -> Bool {
  0 <= k < n
    and 0 <= rank < @lines[k].buses.size
    and @lines[k].buses[rank].stage is not :at_entrance
}

spec fn has_same_place<n>(a: Rank<n>, b: Rank<n>, k: Int) -> Bool {
  0 <= k < n and a.position[k] == b.position[k] and a.stops_at[k] == b.stops_at[k]
}

proof fn same_riders(trips: [Trip], start: Int, end: Int, shift: Int) {
  require 0 <= start <= end, shift >= 0, end + shift <= trips.size
  require every i in start..end { trips[i + shift].riders == trips[i].riders }
  decreases end - start
  claim trips[start + shift..end + shift].sum(trip => trip.riders)
    == trips[start..end].sum(trip => trip.riders)

  if start < end { same_riders(trips, start, end - 1, shift) }
}
