import ./speech { Speech }
import ./timeline { Span, Timing }

test "a survey that found nothing rules out only its own speeds and floors" {
  cues = [Timing { start: 1000, end: 3000 }]
  speech = Speech([Span { start: 1000, end: 5000 }])
  bounds = Bounds(Film(cues, speech, 60_000, 6000), 10)
  double = Speed { numerator: 2, denominator: 1 }
  survey = each(
    bounds.rough_survey(speed.unchanged, speed.unchanged, 3500),
    bounds.close_survey(speed.unchanged, speed.unchanged, 3500),
  ) else panic("there are samples for both")

  expect survey.best() is none
  expect bounds.estimate(speed.unchanged, 10, 3500, [survey]) is none
  expect bounds.estimate(speed.unchanged, 10, 2000, [survey]) is not none
  expect bounds.estimate(double, 10, 3500, [survey]) is not none
}
