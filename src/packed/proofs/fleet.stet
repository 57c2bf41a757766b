// Facts about the masks of layouts, and about the sums of riders.
part of fleet

spec fn has_bit(mask: u32, k: Int) -> Bool { 0 <= k < 32 and (mask >> k) & 1 == 1 }

proof fn same_riders(trips: [Trip], start: Int, end: Int, shift: Int) {
  require 0 <= start <= end, shift >= 0, end + shift <= trips.size
  require every i in start..end { trips[i + shift].riders == trips[i].riders }
  decreases end - start
  claim trips[start + shift..end + shift].sum(trip => trip.riders)
    == trips[start..end].sum(trip => trip.riders)

  if start < end { same_riders(trips, start, end - 1, shift) }
}
