import ./alignment { Settings }
import ./exhaustive
import ./plain { SmallProblem }
import ./samples { Grid }
import ./speech { Speech }
import ./timeline { Span }

test "no plan beats the estimate" (seed: u32, small: SmallProblem) {
  truth = speed.frame_rate_speeds[seed % 7]
  clip = exhaustive.drawn_clip(seed, 16, 12, 1, truth)
  max_offset = 10 * small.steps_each_way
  settings = Settings { speeds: [], max_offset, step: small.step, penalty: small.penalty }
  best = exhaustive.table_at(truth, clip.cues, clip.speech, settings).score()
  plans = Plans {
    cues: clip.cues,
    speed: truth,
    step: small.step,
    max_offset,
    break_cost: small.penalty + 1,
  }

  for direction in Direction.all {
    for (lane, tick, cell) in [(1, 1, 1), (4, 1, 2), (12, 2, 4)] {
      expect best_possible(plans, Samples(clip.speech, Grid { lane, tick }, direction), cell)
        >= best
    }
  }
}

test "with one millisecond to a lane, a plan that fits has its exact score" {
  cues = [Timing { start: 5, end: 15 }, Timing { start: 100, end: 130 }]
  speech = Speech(plain.spans([(10, 20), (170, 200)]))
  plans = Plans { cues, speed: speed.unchanged, step: 1, max_offset: 100, break_cost: 4 }
  samples = Samples(speech, Grid { lane: 1, tick: 1 }, each(Direction.all))
  expect best_possible(plans, samples, 1) == 10 + 30 - 4
}

test "a lead fits 16 bits, with long cues that overlap and a break that's never worth it" {
  cues = List.filled_by(12, i => Timing { start: 100 * i, end: 100 * i + 50_000 })
  double = Speed { numerator: 2, denominator: 1 }
  plans = Plans { cues, speed: double, step: 7, max_offset: 0, break_cost: 3_600_000 }
  speech = Speech([Span { start: 0, end: 300_000 }])
  samples = Samples(speech, Grid { lane: 4000, tick: 1000 }, each(Direction.all))
  expect best_possible(plans, samples, 1000) >= 12 * 100_000
}
