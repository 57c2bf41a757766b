test "a stretch is found as a line gives it, or as the report prints it" {
  expect stretches_in(each("1600m to 2050 m", "1,600 to 2,050 m", "A:1600 to 2050m: B"))
    == ["1600 m to 2050 m"]
  expect stretches_in("From 0 to 900 ft to 1.5 mi north") == ["0 ft to 900 ft", "900 ft to 1.5 mi"]
}

test "what only looks like a stretch isn't one" {
  name = each(
    "Plan 2: blocks 3 to 4",
    "90 m to the bridge",
    "90 m to 5th",
    "0 m to 100",
    "0 to 100 meters",
    "0 to 100 m, east",
    "(0 to 100 m)",
    "A1 to 100 m",
    "5th to 100 m",
    "1,6 to 2,5 km",
    "... to 100 m",
    "Plan 2: to 100 m",
  )

  expect stretches_in(name) == []
}

test "a day's part is found, even if it's out of range" {
  expect day_parts_in("Wet cars 400 % times times 0 Night shift 1.5min")
    == ["cars 400%", "times 0", "shift 1.5 min"]
}

test "what only looks like a day's part isn't one" {
  name = each(
    "Night shift",
    "Night shift 2",
    "shift 2 minutes",
    "cars 80",
    "cars 80%, wet",
    "cars 87.5%",
    "Cars 80%",
    "sidecars 80%",
    "80% cars",
    "Peak times 7am",
    "capacity 1,700",
  )

  expect day_parts_in(name) == []
}
