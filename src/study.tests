import sim
import ./helpers { minutes }
import ./street_file { read_study, smallest }

test "buses keep their timetable in part of the day" {
  study = read_study(smallest.replace("5 min from 7:00 to 7:10", "10 min from 7:02 to 9:00"))
  (start, end, first, count) = each(
    (450, 480, 452, 3),  // 7:30 begins with the 7:32
    (452, 482, 452, 3),  // one that's due as the hours start is in, and as they end is out
    (453, 483, 462, 3),
    (0, 423, 422, 1),
    (532, 1440, 532, 1),
  )

  cut = study.during(minutes(start, end))
  expect cut.services.map(service => service.period) == [minutes(first, min(end, 540))]
  expect cut.demand.trips.map(trip => trip.due) == List.filled_by(count, i => 60 * first + 600 * i)
  expect study.during(each(minutes(0, 422), minutes(453, 462), minutes(533, 1440))) fails NoBusDue {
    ..,
  }
}

fn cars_at(demand: Demand, now: Size) -> Size {
  if now < demand.start { 0 } else { demand.cars_at(now - demand.start) }
}

// Times are in seconds, in the first five minutes of the day.
test "part of the day has just the cars and buses that the whole day has then" (_seed: u8) {
  var text = smallest.replace("7:00 to 7:10", "0:01 to 0:03")
  text.add("\ncars 7 per hour from 0:03 to 0:04")
  for riders in 0..Sim.below(4) {
    period = "0:0{Sim.below(3)} to 0:0{3 + Sim.below(3)}"
    text.add("\nbuses every {1 + Sim.below(200)} s from {period} riders {riders}")
  }

  whole = read_study(text)
  start = sim.one_of([60 * Sim.below(5), Sim.below(300)])
  hours = Period { start, end: start + sim.one_of([60, 120, 1 + Sim.below(300)]) }
  trips = whole.demand.trips.filter(trip => hours.start <= trip.due < hours.end)
  if trips.is_empty() {
    expect whole.during(hours) fails NoBusDue { .. }
    return
  }

  demand = whole.during(hours).demand
  expect demand.trips == trips
  expect hours.start <= demand.start and demand.start + demand.seconds <= hours.end
  for now in hours.start..hours.end { expect cars_at(demand, now) == cars_at(whole.demand, now) }
}
