// Runs each of a file's days alone, and ranks the proposals on the average day.
part proofs/average

import ./day { Day }
import ./ranking {
  Comparison, Sample, Score, Weights, are_for_proposals, has_its_minutes, is_average, is_ranked,
  is_ranked_by_time, rank, ranks_by_time, score_of,
}
import ./street { Layout, Street }
import ./study { Study }

// `by_day` is in the file's order, and so are the samples of each score in `overall`.
pub data Average { overall: Comparison, by_day: List<Comparison> }

// It's a run of this layout on that day, with the day's weights. The other days play no part.
spec fn is_run_on(sample: Sample, layout: Layout, study: Study, day: Day) -> Bool {
  opaque

  claim if result { sample.weights.times == day.times }

  demand = sample.outcome.source.history().trial.demand
  street = Street { ..study.street, lane: day.lane }
  weights = Weights { ..study.weights, riders: day.riders, times: day.times }
  day.brings(demand, study.flows, study.services) and sample.is_of(street, layout, demand, weights)
}

// The score is the average of one run of its own layout on each of these days.
spec fn is_over(score: Score, study: Study, days: [Day]) -> Bool {
  has_its_minutes(score)
    and score.samples.size == days.size
    and every i, day in days { is_run_on(score.samples[i], score.layout, study, day) }
}

// They're for no bus lane, and then for each proposal in the file's order.
spec fn are_scores(scores: [Score], study: Study, days: [Day]) -> Bool {
  are_for_proposals(scores, study.proposals)
    and every score in scores { is_over(score, study, days) }
}

// Each proposal is ranked once, against the street with no bus lane, and all on the same days.
spec fn compares(comparison: Comparison, study: Study, days: [Day]) -> Bool {
  is_ranked(comparison)
    and comparison.baseline.layout.stretches.is_empty()
    and is_permutation(comparison.ranked.map(score => score.layout), study.proposals)
    and is_over(comparison.baseline, study, days)
    and every score in comparison.ranked { is_over(score, study, days) }
}

pub fn compare_days(study: Study) -> Average {
  require not study.days.is_empty()
  claim if succeeds { compares(result.overall, study, study.days) }
  claim if succeeds {
    is_ranked_by_time(result.overall.ranked, study.days.sum(day => day.times))
  }

  claim if succeeds {
    result.by_day.size == study.days.size
      and every i, day in study.days { compares(result.by_day[i], study, [day]) }
  }

  by_day = study.days.map(day => score_day(study, day))
  averages = average_scores(study, by_day)
  spec unranked = averages
  overall = rank(averages)
  proof ranking_compares(unranked, overall, study, study.days)
  prove every score in overall.ranked { is_average(score, study.days.sum(day => day.times)) } by {
    counts_every_day(score, study, study.days)
  }

  proof ranks_by_time(overall, study.days.sum(day => day.times))
  Average { overall, by_day: by_day.map(scores => rank(scores)) }
}

fn score_day(study: Study, day: Day) -> List<Score> {
  claim if succeeds { are_scores(result, study, [day]) }

  study.on(day).scores()
}

// Each day's scores are in the file's order, so no day's ranking can settle a tie on average.
fn average_scores(study: Study, by_day: [List<Score>]) -> List<Score> {
  proved require by_day.size == study.days.size
  proved require every i, day in study.days { are_scores(by_day[i], study, [day]) }
  claim are_scores(result, study, study.days)

  List.filled_by(1 + study.proposals.size, i => {
    score_of(by_day[0][i].layout, by_day.map(scores => scores[i].samples[0]))
  })
}

// Returns the net saving on each day, for a score of `overall`.
pub fn Average.savings(self, score: Score) -> List<Int> {
  List.filled_by(@by_day.size, day => @by_day[day].net_saving(score.on_day(day)))
}

pub fn Average.worst_saving(self, score: Score) -> Int {
  @savings(score).min() else panic("there's a day")
}

// Counts, by their `times`, the days on which it saves something.
pub fn Average.days_saving(self, score: Score) -> Int {
  var count = 0
  for day, saving in @savings(score) {
    if saving > 0 { count += score.samples[day].weights.times }
  }

  count
}
