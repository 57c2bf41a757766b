// Runs each of a file's days alone, and ranks the proposals on the average day.
import ./day { Day, JammedDay }
import ./ranking { Comparison, Score, rank, score_all, score_of, with_baseline }
import ./simulation { NeverClears }
import ./street { Layout }
import ./street_file { Study }

// `by_day` is in the file's order, and so are the samples of each score in `overall`.
pub data Average { overall: Comparison, by_day: List<Comparison> }

pub fn compare_days(study: Study) -> Average {
  require not study.days.is_empty()

  layouts = with_baseline(study.proposals)
  by_day = study.days.map(day => score_day(study, day, layouts))
  Average {
    overall: rank(average_scores(layouts, by_day)),
    by_day: by_day.map(scores => rank(scores)),
  }
}

fn score_day(study: Study, day: Day, layouts: [Layout]) -> List<Score> {
  alone = study.on(day)
  score_all(alone.street, alone.demand, alone.weights, layouts) catch NeverClears { layout } {
    fail JammedDay { layout, day: day.name }
  }
}

// Each day's scores are in the layouts' order, so no day's ranking can settle a tie on average.
fn average_scores(layouts: [Layout], by_day: [List<Score>]) -> List<Score> {
  List.filled_by(
    layouts.size,
    i => score_of(layouts[i], by_day.map(scores => scores[i].samples[0])),
  )
}

// Returns the net saving on each day, for a score of `overall`.
pub fn Average.savings(self, score: Score) -> List<Int> {
  List.filled_by(@by_day.size, day => @by_day[day].net_saving(score.on_day(day)))
}

pub fn Average.worst_saving(self, score: Score) -> Int {
  @savings(score).min() else panic("there's a day")
}

// Counts, by their `times`, the days on which it saves something.
pub fn Average.days_saving(self, score: Score) -> Int {
  var count = 0
  for day, saving in @savings(score) {
    if saving > 0 { count += score.samples[day].weights.times }
  }

  count
}
