// Why scores are still for the same layouts and days once they're ranked.
part of average

proof fn ranking_compares(scores: [Score], comparison: Comparison, study: Study, days: [Day]) {
  require are_scores(scores, study, days), is_ranked(comparison)
  require identical(comparison.baseline, scores[0]), is_permutation(comparison.ranked, scores[1..])
  claim compares(comparison, study, days)

  prove scores[1..].map(score => score.layout) == study.proposals
}

proof fn counts_every_day(score: Score, study: Study, days: [Day]) {
  require is_over(score, study, days)
  claim is_average(score, days.sum(day => day.times))

  prove score.samples.map(each => each.weights.times) == days.map(day => day.times)
}
