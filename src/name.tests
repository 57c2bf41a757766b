import sim
import ./street { Layout, Stretch }
import ./street_file { mistake_in, read_study, smallest }

fn found_stretches(name: Str) -> List<Text> { stretches_in(name, 1).map(figure => "{figure}") }

fn found_parts(name: Str) -> List<Text> { day_parts_in(name, 1).map(figure => "{figure}") }

test "a stretch is found as a line gives it, or as the report prints it" {
  expect found_stretches(each("1600m to 2050 m", "1,600 to 2,050 m", "A:1600 to 2050m: B"))
    == ["1600 m to 2050 m"]
  expect found_stretches("From 0 to 900 ft to 1.5 mi north")
    == ["0 ft to 900 ft", "900 ft to 1.5 mi"]
}

test "what only looks like a stretch isn't one" {
  name = each(
    "Plan 2: blocks 3 to 4",
    "90 m to the bridge",
    "90 m to 5th",
    "0 m to 100",
    "0 to 100 meters",
    "0 to 100 m, east",
    "(0 to 100 m)",
    "A1 to 100 m",
    "5th to 100 m",
    "1,6 to 2,5 km",
    "... to 100 m",
    "Plan 2: to 100 m",
  )

  expect found_stretches(name) == []
}

test "a day's part is found, even if it's out of range" {
  expect found_parts("Wet cars 400 % times times 0 Night shift 1.5min")
    == ["cars 400%", "times 0", "shift 1.5 min"]
}

test "what only looks like a day's part isn't one" {
  name = each(
    "Night shift",
    "Night shift 2",
    "shift 2 minutes",
    "cars 80",
    "cars 80%, wet",
    "cars 87.5%",
    "Cars 80%",
    "sidecars 80%",
    "80% cars",
    "Peak times 7am",
    "capacity 1,700",
  )

  expect found_parts(name) == []
}

test "a stretch isn't taken for part of its proposal's name" {
  slip = each(":", " and:", " proposal B:")
  expect mistake_in("{smallest}\nproposal A: 0 m to 50 m{slip} 90 m to 200 m")
    == "7: there's a colon after a stretch: join stretches with 'and', and give each proposal a line"
}

test "whatever is between them, a proposal gets all its stretches or is refused" (_seed: u8) {
  name = sim.one_of(["A", "Plan 2: east", "0 m to 50 m", "B: 90 m to the bridge"])
  count = 1 + Sim.below(4)
  var text = "{smallest}\nproposal {name}:", is_right = true
  for i in 0..count {
    if i > 0 {
      between = sim.one_of([" and", " and", ":", " and:", ", and", ";", "", " proposal C:"])
      is_right = is_right and between == " and"
      text.add(between)
    }

    text.add(sim.one_of([" {100 * i} m to {100 * i + 50} m", " 0.{i}km to 0.{i}5km"]))
  }

  study = read_study(text) catch _ {
    expect not is_right
    return
  }

  stretches = List.filled_by(count, i => Stretch { start: 10 * i, end: 10 * i + 5 })
  expect study.proposals == [Layout { name, stretches }]
}

test "a figure in a name has to follow the colon exactly, even if it would change nothing" {
  (line, figure) = each(
    ("proposal 0 to 100 m: 0 m to 101 m", "0 m to 100 m"),
    ("proposal 0 to 100 m: 0 m to 50 m and 50 m to 100 m", "0 m to 100 m"),
    ("proposal 100 to 0 m: 0 m to 100 m", "100 m to 0 m"),
    ("day Friday cars 80%: cars 90%", "cars 80%"),
    ("day Usual cars 100%:", "cars 100%"),
    ("day Match cars 400%:", "cars 400%"),
  )

  expect mistake_in("{smallest}\n{line}")
    == "7: the name gives '{figure}', which isn't after the colon: move the colon, or change the name"
}

test "a name may have numbers that aren't figures, but no figure that's a mistake" {
  expect mistake_in("{smallest}\nproposal Plan 2: blocks 3 to 4: 0 m to 50 m\nday Night shift:")
    == "none"
  expect mistake_in("{smallest}\nproposal 0 to 600 m: 0 m to 50 m")
    == "7: the name gives '0 m to 600 m': that's past the end of the street"
  expect mistake_in("{smallest}\nproposal A: {each("0 m to 50 m", "0.000 m to 50")}: 0 m to 50 m")
    .starts_with("7: there's a colon after a stretch")
}

// Each row has one figure: first as a line gives it, and then as a name might repeat it.
const stretch_spellings: List<List<Text>> = [
  ["0 m to 100 m", "0 to 100 m", "0m to 100m", "0 km to 0.1 km", "0 to .1km", "0 ft to 100.0 m"],
  ["304.8 m to 457.2 m", "1,000 to 1,500 ft", "1000ft to 457.20 m"],
  ["1600 m to 2050 m", "1,600 to 2,050 m", "1,600m to 2,050m", "1600 m to 2.050 km"],
]

const part_spellings: List<List<Text>> = [
  ["times 1", "times 01"],
  ["cars 80%", "cars 80 %"],
  ["riders 80%", "riders\t80%"],
  ["capacity 1800"],
  ["shift 90 s", "shift 90s", "shift 1.5 min"],
]

test "a name may repeat its line's figures in any spelling, and give no others" (_seed: u8) {
  is_day = Sim.below(2) == 0
  figures = if is_day { part_spellings } else { stretch_spellings }
  var name = "Plan 2", given = List<Text>(), has_others = false
  for spellings in figures {
    is_given = Sim.below(3) > 0
    if is_given { given.push(spellings[0]) }
    if Sim.below(2) == 0 {
      name.add("{sim.one_of([" ", " and ", " east, "])}{sim.one_of(spellings)}")
      has_others = has_others or not is_given
    }
  }

  line = if is_day {
    "day {name}: {given.join(" ")}"
  } else {
    "proposal {name}: {(given + ["2200 m to 2300 m"]).join(" and ")}"
  }

  text = "{smallest.replace("500 m", "2400 m")}\n{line}"
  if has_others {
    expect read_study(text) fails Mistake { line: some(7), .. }
  } else {
    expect mistake_in(text) == "none"
  }
}

test "a figure in a name is refused in the words that it would be after the colon" {
  (line, figure, message) = each(
    ("proposal 0 to 3 km: 0 m to 500 m", "0 km to 3 km", "that's past the end of the street"),
    ("proposal 0 to 1,000km: 0 m to 50 m", "0 km to 1000 km", "a distance can be at most 100 km"),
    ("day times 0: times 2", "times 0", "expected a whole number from 1 to 366, but found '0'"),
    (
      "day cars 400 %: cars 90%",
      "cars 400%",
      "expected a whole percentage from 0% to 300%, but found '400%'",
    ),
    (
      "day shift 0.5s: shift 1 s",
      "shift 0.5 s",
      "the shift has to be a whole number of seconds from 0 to 3600",
    ),
  )

  expect mistake_in("{smallest}\n{line}") == "7: the name gives '{figure}': {message}"
}

test "a mistake after the colon is reported before a figure in the name" {
  expect mistake_in("{smallest}\nproposal 0 to 90 m: 0 m to 50 m east")
    == "7: expected the end of the line, but found 'east'"
}

test "a stretch between two colons is refused only if it starts as a line's does" {
  expect mistake_in("{smallest}\nproposal A: 0 to 500 m: 0 m to 500 m") == "none"
  line = each("proposal A: 0 m to 500 m: 0 m to 500 m", "day A: 0 m to 500 m: times 2")
  expect mistake_in("{smallest}\n{line}").starts_with("7: there's a colon after a stretch")
}

test "a name may have figures of a kind that its line doesn't take" {
  street = smallest.replace("Elm", "Elm: 0 m to 50 m: cars 80%")
  expect mistake_in("{street}\nproposal cars 80%: 0 m to 50 m\nday 0 m to 50 m:") == "none"
}
