import ../buses as plain_buses { Stop }
import ../demand as timetable { BusService, CarFlow, Period }
import ../helpers { city_lane }
import ../signal { Signal }

const whole_day = Period { start: 0, end: 86_400 }

fn buses_for(start: Size, end: Size, riders: Size = 9) -> BusService {
  BusService { period: Period { start, end }, headway: 90, riders }
}

// Says whether one try gets to the end of a whole day, on a street that can carry 1,800 an hour.
fn skips(per_hour: Size, services: List<BusService> = [buses_for(0, 86_400)]) -> Bool {
  street = Street {
    lane: city_lane,
    lanes: List.filled(20, 2),
    signals: [Signal { boundary: 15, cycle: 60, green: 30, offset: 0 }],
    stops: [Stop { boundary: 5, dwell: 10, on: 1, off: 0 }],
  }

  demand = Demand.new([CarFlow { period: whole_day, per_hour }], services)
  var run = Run.new<1>(street, demand, [Layout.without_bus_lane()])
  expect run.round_of(demand.spells[0]) == 180
  run.run_until(400, per_hour)  // It starts empty, which it never is again.
  run.try_to_skip(180, 86_400, per_hour)
  run.now == 86_400
}

test "a steady street is skipped, and one whose queue keeps growing isn't" {
  expect skips(900) and not skips(2000)
}

test "nothing is skipped if a bus that's still to come would be missed" {
  start = each(2000, 86_399)
  expect not skips(900, [buses_for(0, 86_400), buses_for(start, start + 1)])
}

test "nothing is skipped if later buses come at other times or with other riders" {
  morning = buses_for(0, 43_200)
  expect skips(900, [morning, buses_for(43_200, 86_400)])
  expect not skips(900, [morning, buses_for(43_201, 86_400)])
  expect not skips(900, [morning, buses_for(43_200, 86_400, riders: 10)])
}
