// Why cutting each line to some hours leaves just the cars and buses that are due in them.
part of study

proof fn keeps_cars(flows: [CarFlow], hours: Period) {
  decreases flows.size

  spec cut = flows.filter_map(flow => flow.during(hours))
  claim every now: Size { cars_due(cut, now) == hours.only(now, cars_due(flows, now)) }
  claim every day: Day {
    every now: Size {
      cut.sum(flow => day.cars_in(flow, now))
        == hours.only(now, flows.sum(flow => day.cars_in(flow, now)))
    }
  }

  if flows.size > 0 { keeps_cars(flows[..flows.size - 1], hours) }
}

proof fn keeps_buses(services: [BusService], hours: Period) {
  decreases services.size

  spec cut = services.filter_map(service => service.during(hours))
  claim every trip: Trip {
    cut.count(each => each.runs(trip))
      == hours.only(trip.due, services.count(each => each.runs(trip)))
  }

  claim every day: Day {
    every trip: Trip {
      cut.count(each => day.runs(each, trip))
        == hours.only(trip.due - day.shift, services.count(each => day.runs(each, trip)))
    }
  }

  if services.size > 0 { keeps_buses(services[..services.size - 1], hours) }
}
