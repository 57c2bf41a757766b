// The ranking and its totals, as text.
import unicode { Align, format_table }
import ./measures { Scale }
import ./ranking { Comparison, Sample, Score, divide_to_nearest, sum_over_days }
import ./road { units_per_car }
import ./simulation { Outcome }
import ./street { Layout }
import ./street_file { Study }

pub fn report(study: Study, comparison: Comparison) -> Text {
  var sections: List<Text> = [heading(study)]
  if not comparison.ranked.is_empty() { sections.push(ranking_table(comparison)) }

  scores = [comparison.baseline] + comparison.ranked
  sections.push(totals_table(scores))
  sections.push(trips_table(study.scale, scores))
  sections.join("\n")
}

fn heading(study: Study) -> Text {
  (street, demand) = (study.street, study.demand)
  signals = street.signals.size.with_noun("signal", "signals")
  stops = street.stops.size.with_noun("stop", "stops")
  cars = divide_to_nearest(demand.traffic(), units_per_car).with_noun("car", "cars")
  buses = demand.trips.size.with_noun("bus", "buses")
  period = "from {clock(demand.start)} to {clock(demand.start + demand.seconds)}"
  """
    {study.name}: {study.scale.place(street.lanes.size)}, {signals}, {stops}
    Every layout faces the same {cars} and {buses}, {period}.

    """
}

fn ranking_table(comparison: Comparison) -> Text {
  var rows: List<List<Text>> = [["Rank", "Proposal", "Riders save", "Drivers lose", "Net saving"]]
  for index, score in comparison.ranked {
    rows.push([
      "{index + 1}",
      score.layout.name,
      comparison.riders_save(score).with_commas(),
      comparison.drivers_lose(score).with_commas(),
      comparison.net_saving(score).with_commas(),
    ])
  }

  body = format_table(rows, [Align.right, :left, :right, :right, :right])
  has_winner = comparison.ranked.any(score => comparison.net_saving(score) > 0)
  verdict = if has_winner { "" } else { "No proposal saves time overall.\n" }
  "RANKING, in people's minutes\n{body}{verdict}"
}

fn totals_table(scores: [Score]) -> Text {
  var rows: List<List<Text>> = [
    ["Layout", "Riders", "Drivers", "Everyone", "Of that, waiting to enter", "and at stops"],
  ]
  for score in scores {
    rows.push([
      score.layout.name,
      score.riders.total.with_commas(),
      score.drivers.total.with_commas(),
      score.total().with_commas(),
      (score.riders.waiting + score.drivers.waiting).with_commas(),
      score.at_stops.with_commas(),
    ])
  }

  body = format_table(rows, [Align.left, :right, :right, :right, :right, :right])
  "TOTAL TIME, in people's minutes\n{body}"
}

fn trips_table(scale: Scale, scores: [Score]) -> Text {
  var rows: List<List<Text>> = [["Layout", "Bus", "Car", "Bus lane"]]
  for score in scores {
    rows.push([
      score.layout.name,
      average_trip(score.samples, run => run.bus_seconds, run => run.buses_served),
      average_trip(score.samples, run => run.cars.total(), run => run.traffic_served),
      stretches_text(scale, score.layout),
    ])
  }

  "AVERAGE TRIP, in minutes and seconds\n{format_table(rows, [Align.left, :right, :right, :left])}"
}

// It's over all the trips of all the days, so a day with more of them weighs more.
fn average_trip(samples: [Sample], time: fn(Outcome) -> Int, trips: fn(Outcome) -> Int) -> Text {
  count = sum_over_days(samples, each => trips(each.outcome))
  if count == 0 { return "-" }

  seconds = divide_to_nearest(sum_over_days(samples, each => time(each.outcome)), count)
  "{seconds / 60}:{(seconds % 60).zero_pad(2)}"
}

// The places are those that were simulated, so they're rounded to cells.
fn stretches_text(scale: Scale, layout: Layout) -> Text {
  if layout.stretches.is_empty() { return "-" }

  layout.stretches
    .map(
      stretch => "{scale.distance_to(stretch.start).with_commas()} to {scale.place(stretch.end)}"
    )
    .join(" and ")
}

// Writes a time of day. Hours go on counting after midnight, as they do in a bus timetable.
pub fn clock(time: Size) -> Text { "{time / 3600}:{(time / 60 % 60).zero_pad(2)}" }
