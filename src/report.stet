// The ranking and its totals, as text.
import unicode { Align, format_table }
import ./average { Average }
import ./day { Day }
import ./demand { Demand, Period }
import ./measures { Scale }
import ./ranking { Comparison, Sample, Score, day_count, divide_to_nearest, sum_over_days }
import ./road { units_per_car }
import ./simulation { Outcome }
import ./street { Layout }
import ./study { Study }

pub fn report(study: Study, comparison: Comparison) -> Text {
  var sections: List<Text> = [heading(study, demand_text(study.demand))]
  if not comparison.ranked.is_empty() { sections.push(ranking_table(comparison, [], _ => [])) }

  (sections + time_tables(study.scale, comparison)).join("\n")
}

pub fn report_of_days(study: Study, average: Average) -> Text {
  overall = average.overall
  days = day_count(overall.baseline.samples)
  var sections: List<Text> = [
    heading(study, "{days.with_noun("day")}. The ranking and totals are for the average day"),
    days_table(study.days, average),
  ]

  if not overall.ranked.is_empty() {
    sections.push(ranking_table(overall, ["Worst day", "Saves on"], score => [
      average.worst_saving(score).with_commas(),
      "{average.days_saving(score).with_commas()} of {days.with_commas()}",
    ]))
    sections.push(savings_table(study.days, average))
  }

  (sections + time_tables(study.scale, overall)).join("\n")
}

fn heading(study: Study, faced: Str) -> Text {
  street = study.street
  signals = street.signals.size.with_noun("signal", "signals")
  stops = street.stops.size.with_noun("stop", "stops")
  only = study.hours.map(hours => "This report is for {hours_text(hours)} only.\n") else ""
  day = study.only_day.map(name => "This report is for one kind of day: {name}.\n") else ""
  """
    {study.name}: {study.scale.place(street.lanes.size)}, {signals}, {stops}
    Every layout faces the same {faced}.
    {only}{day}
    """
}

fn demand_text(demand: Demand) -> Text {
  cars = divide_to_nearest(demand.traffic(), units_per_car).with_noun("car", "cars")
  buses = demand.trips.size.with_noun("bus", "buses")
  "{cars} and {buses}, from {clock(demand.start)} to {clock(demand.start + demand.seconds)}"
}

fn days_table(days: [Day], average: Average) -> Text {
  var rows: List<List<Text>> = [["Day", "Times", "Cars", "Buses", "Best layout"]]
  for index, day in days {
    alone = average.by_day[index]
    outcome = alone.baseline.outcome()
    rows.push([
      day.name,
      "{day.times}",
      divide_to_nearest(outcome.traffic_served, units_per_car).with_commas(),
      outcome.buses_served.with_commas(),
      alone.best().layout.name,
    ])
  }

  "DAYS\n{format_table(rows, [Align.left, :right, :right, :right, :left])}"
}

// `more_cells` fills any columns that come after the usual ones.
fn ranking_table(
  comparison: Comparison,
  more_titles: [Text],
  more_cells: fn(Score) -> List<Text>,
) -> Text {
  var rows: List<List<Text>> = [["Rank", "Proposal", "Riders save", "Drivers lose", "Net saving"]]
  rows[0].extend(more_titles)
  for index, score in comparison.ranked {
    cells: List<Text> = [
      "{index + 1}",
      score.layout.name,
      comparison.riders_save(score).with_commas(),
      comparison.drivers_lose(score).with_commas(),
      comparison.net_saving(score).with_commas(),
    ]
    rows.push(cells + more_cells(score))
  }

  body = format_table(rows, [Align.right, :left] + List.filled(rows[0].size - 2, Align.right))
  has_winner = comparison.ranked.any(score => comparison.net_saving(score) > 0)
  verdict = if has_winner { "" } else { "No proposal saves time overall.\n" }
  "RANKING, in people's minutes\n{body}{verdict}"
}

fn savings_table(days: [Day], average: Average) -> Text {
  var rows: List<List<Text>> = [["Proposal"] + days.map(day => day.name)]
  for score in average.overall.ranked {
    rows.push([score.layout.name] + average.savings(score).map(saving => saving.with_commas()))
  }

  body = format_table(rows, [Align.left] + List.filled(days.size, Align.right))
  "NET SAVING BY DAY, in people's minutes\n{body}"
}

fn time_tables(scale: Scale, comparison: Comparison) -> List<Text> {
  scores = [comparison.baseline] + comparison.ranked
  [totals_table(scores), trips_table(scale, scores)]
}

fn totals_table(scores: [Score]) -> Text {
  var rows: List<List<Text>> = [
    ["Layout", "Riders", "Drivers", "Everyone", "Of that, waiting to enter", "and at stops"],
  ]
  for score in scores {
    rows.push([
      score.layout.name,
      score.riders.total.with_commas(),
      score.drivers.total.with_commas(),
      score.total().with_commas(),
      (score.riders.waiting + score.drivers.waiting).with_commas(),
      score.at_stops.with_commas(),
    ])
  }

  body = format_table(rows, [Align.left, :right, :right, :right, :right, :right])
  "TOTAL TIME, in people's minutes\n{body}"
}

fn trips_table(scale: Scale, scores: [Score]) -> Text {
  var rows: List<List<Text>> = [["Layout", "Bus", "Car", "Bus lane"]]
  for score in scores {
    rows.push([
      score.layout.name,
      average_trip(score.samples, run => run.bus_seconds, run => run.buses_served),
      average_trip(score.samples, run => run.cars.total(), run => run.traffic_served),
      stretches_text(scale, score.layout),
    ])
  }

  "AVERAGE TRIP, in minutes and seconds\n{format_table(rows, [Align.left, :right, :right, :left])}"
}

// It's over all the trips of all the days, so a day with more of them weighs more.
fn average_trip(samples: [Sample], time: fn(Outcome) -> Int, trips: fn(Outcome) -> Int) -> Text {
  count = sum_over_days(samples, each => trips(each.outcome))
  if count == 0 { return "-" }

  seconds = divide_to_nearest(sum_over_days(samples, each => time(each.outcome)), count)
  "{seconds / 60}:{(seconds % 60).zero_pad(2)}"
}

// The places are those that were simulated, so they're rounded to cells.
fn stretches_text(scale: Scale, layout: Layout) -> Text {
  if layout.stretches.is_empty() { return "-" }

  layout.stretches
    .map(
      stretch => "{scale.distance_to(stretch.start).with_commas()} to {scale.place(stretch.end)}"
    )
    .join(" and ")
}

pub fn hours_text(hours: Period) -> Text { "{clock(hours.start)} to {clock(hours.end)}" }

// Writes a time of day. Hours go on counting after midnight, as they do in a bus timetable.
pub fn clock(time: Size) -> Text { "{time / 3600}:{(time / 60 % 60).zero_pad(2)}" }
