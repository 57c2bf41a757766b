// Facts about the masks of layouts, and about the sums of riders.
part of fleet

spec fn has_bit(mask: u32, k: Int) -> Bool { 0 <= k < 32 and (mask >> k) & 1 == 1 }

proof fn sets_a_bit(mask: u32, k: Int) {
  require 0 <= k < 32
  claim every j in 0..32 {
    has_bit(mask | (u32(1) << k), j) == (j == k or has_bit(mask, j))
  }
}

proof fn clears_the_lowest(mask: u32) {
  require mask != 0

  spec lowest = mask.trailing_zeros()
  claim has_bit(mask, lowest)
  claim every j in 0..32 {
    has_bit(mask & (mask - 1), j) == (j != lowest and has_bit(mask, j))
  }
}

proof fn same_riders(trips: [Trip], start: Int, end: Int, shift: Int) {
  require 0 <= start <= end, shift >= 0, end + shift <= trips.size
  require every i in start..end { trips[i + shift].riders == trips[i].riders }
  decreases end - start
  claim trips[start + shift..end + shift].sum(trip => trip.riders)
    == trips[start..end].sum(trip => trip.riders)

  if start < end { same_riders(trips, start, end - 1, shift) }
}
