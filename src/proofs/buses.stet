// Why the riders who are counted are just those who haven't got off.
part of buses

// Those `aboard` each bus and those `ahead` of it are all who haven't got off.
pub proof fn add_up_riders(
  stops: [Stop],
  trips: [Trip],
  served: [Int],
  aboard: [Int],
  ahead: [Int],
) {
  require served.size == trips.size, aboard.size == trips.size, ahead.size == trips.size
  require every i, count in served {
    0 <= count <= stops.size
      and aboard[i] == trips[i].riders + riders_gained(stops, count)
      and ahead[i] == riders_beyond(stops, count)
  }

  decreases trips.size
  claim aboard.sum() + ahead.sum() == riders_not_off(stops, trips, served)

  if trips.size > 0 {
    spec last = trips.size - 1
    add_up_riders(stops, trips[..last], served[..last], aboard[..last], ahead[..last])
  }
}

pub proof fn Fleet.counts_all_riders(self) {
  claim @riders_waiting + @riders_on_street + @riders_ahead == @not_off()

  spec entered = @gone() + @buses.size
  add_up_riders(
    @course.stops,
    @trips[@gone()..entered],
    @buses.items().map(bus => bus.next_stop),
    @buses.items().map(bus => bus.riders),
    @buses.items().map(bus => bus.riders_ahead),
  )
  prove @waiting.items().map(bus => bus.riders) == @trips[entered..].map(trip => trip.riders)
  prove @trips[@gone()..] == @trips[@gone()..entered] + @trips[entered..]
}
