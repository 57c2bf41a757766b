import ../buses as plain_buses { Stop }
import ../demand as timetable { BusService, CarFlow, Period }
import ../road as plain { Lane }
import ../signal { Signal }

const whole_day = Period { start: 0, end: 86_400 }

// Says whether one try gets to the end of a whole day, on a street that can carry 1,800 an hour.
fn skips(per_hour: Size, later_services: List<BusService> = []) -> Bool {
  street = Street {
    lane: Lane { capacity: 1800, room: 6000 },
    lanes: List.filled(20, 2),
    signals: [Signal { boundary: 15, cycle: 60, green: 30, offset: 0 }],
    stops: [Stop { boundary: 5, dwell: 10, on: 1, off: 0 }],
  }

  services = [BusService { period: whole_day, headway: 90, riders: 9 }] + later_services
  demand = Demand.new([CarFlow { period: whole_day, per_hour }], services)
  var run = Run.new<1>(street, demand, [Layout.without_bus_lane()])
  expect run.round_of(demand.spells[0]) == 180
  run.run_until(400, per_hour)  // It starts empty, which it never is again.
  run.try_to_skip(180, 86_400, per_hour)
  run.now == 86_400
}

test "a steady street is skipped, and one whose queue keeps growing isn't" {
  expect skips(900) and not skips(2000)
}

test "nothing is skipped if a bus that's still to come would be missed" {
  start = each(2000, 86_399)
  period = Period { start, end: start + 1 }
  expect not skips(900, [BusService { period, headway: 1, riders: 9 }])
}
