import sim
import ./jam { NeverClears }
import ./street_file { read_study }

// The two setbacks always tie, and which proposal is best depends on the day.
const corner = """
  street Corner
  length 300 m
  speed 36 km/h
  lanes 3
  signal at 280 m cycle 60 s green 24 s
  stop at 100 m dwell 5 s on 7 off 3
  cars 3500 per hour from 8:00 to 8:04
  buses every 50 s from 8:01 to 8:04 riders 145
  proposal Through: 0 m to 300 m
  proposal Setback: 80 m to 200 m
  proposal Short: 150 m to 200 m
  proposal Another setback: 80 m to 200 m
  """

// Returns the parts of a day's line, apart from its `times`.
fn any_parts() -> Text {
  (cars, riders) = (sim.one_of([0, 100, Sim.below(301)]), sim.one_of([0, 100, Sim.below(301)]))
  "cars {cars}% riders {riders}% capacity {1200 + Sim.below(1501)} shift {Sim.below(200)} s"
}

fn any_days() -> List<(Int, Text)> {
  List.filled_by(1 + Sim.below(3), _ => (sim.one_of([1, 2, 366, 1 + Sim.below(366)]), any_parts()))
}

fn study_of(days: [(Int, Text)]) -> Study {
  var text: Text = corner
  for i, (times, parts) in days { text.add("\nday {i}: times {times} {parts}") }
  read_study(text)
}

fn figures(comparison: Comparison) -> List<Text> {
  ([comparison.baseline] + comparison.ranked).map(
    score => "{score.layout.name} {score.riders} {score.drivers} {score.at_stops}"
  )
}

test "a day's figures are what it gives alone" (_seed: u8) {
  days = any_days()
  average = compare_days(study_of(days))
  for i, (_, parts) in days {
    single = study_of([(1, parts)])
    study = single.on(single.days[0])
    alone = study.compare()
    expect figures(average.by_day[i]) == figures(alone)
    for score in average.overall.ranked {
      same = alone.ranked.first_where(each => each.layout == score.layout) else panic("it's ranked")
      expect average.savings(score)[i] == alone.net_saving(same)
    }
  }
}

test "reordering or splitting the days changes no average and no rank" (_seed: u8) {
  days = any_days()
  var others = List<(Int, Text)>()
  for (times, parts) in days {
    split = Sim.below(times)
    for share in [split, times - split] {
      if share > 0 { others.insert(Sim.below(others.size + 1), (share, parts)) }
    }
  }

  (before, after) = (compare_days(study_of(days)), compare_days(study_of(others)))
  expect figures(after.overall) == figures(before.overall)
  for i, score in before.overall.ranked {
    expect after.worst_saving(after.overall.ranked[i]) == before.worst_saving(score)
    expect after.days_saving(after.overall.ranked[i]) == before.days_saving(score)
  }
}

// "Through" loses 53 minutes on the first day, which rounds to nothing over the year.
test "proposals that tie on average keep the file's order, whichever wins on a day" {
  average = compare_days(study_of([(1, "cars 50% riders 10%"), (366, "cars 0%")]))
  expect average.by_day[0].ranked[0].layout.name != "Through"
  expect average.overall.ranked.map(score => score.layout.name)
    == ["Through", "Setback", "Short", "Another setback"]
}

// At a car an hour of green, 163 cars take under a week in three lanes, but not in two.
test "only the listed days are run, and the first that never clears is named" {
  flooded = "{corner}\ncapacity 1\nday Dry: capacity 1800"
  expect compare_days(read_study(flooded)).by_day.size == 1
  expect compare_days(read_study("{flooded}\nday Few: cars 70%\nday All:")) fails NeverClears {
    layout: "Through",
    day: "Few",
  }
}
