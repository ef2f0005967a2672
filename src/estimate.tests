import ./alignment { Settings }
import ./film { Film }
import ./exhaustive { Clip }
import ./plan
import ./speed { Speed }
import ./plain { SmallProblem }
import ./samples { Direction, Grid }
import ./speech { Speech }
import ./timeline { Span }

// A search under the ceiling finds the exhaustive plan, even with the highest floor that allows it.
fn expect_same_plan(clip: Clip, speed: Speed, settings: Settings, ceiling: Ceiling) {
  scores = exhaustive.table_at(speed, clip.cues, clip.speech, settings)
  if scores.score() == 0 { return }
  film = Film {
    cues: clip.cues,
    speech: clip.speech,
    max_offset: settings.max_offset,
    penalty: settings.penalty,
  }

  search = film.search_at(speed, settings.step)
  expect search.solve(Target { floor: scores.score() + 1, ceiling }, 1) is none
  found = search.solve(Target { floor: scores.score(), ceiling }, 3) else panic("the plan was lost")
  expect plan.best_plan(search, ceiling, found) == scores.plan()
}

test "no plan beats the estimate, and its ceiling keeps the best one" (
  seed: u32,
  small: SmallProblem,
) {
  truth = speed.frame_rate_speeds[seed % 7]
  clip = exhaustive.drawn_clip(seed, 16, 12, 1, truth)
  max_offset = 10 * small.steps_each_way
  settings = Settings { speeds: [], max_offset, step: small.step, penalty: small.penalty }
  best = exhaustive.table_at(truth, clip.cues, clip.speech, settings).score()
  plans = Plans {
    cues: clip.cues,
    slowest: truth,
    fastest: truth,
    step: small.step,
    max_offset,
    break_cost: small.penalty + 1,
  }

  for (lane, tick, cell, block) in [(1, 1, 1, 1), (4, 1, 2, 3), (12, 2, 4, 2)] {
    // Each pass goes the other way, under the last one's ceiling, and with the highest floor.
    var ceiling = plain_ceiling(plans, Supply(clip.speech.spans, :backward), 2)
    for direction in [Direction.backward, :forward, :backward] {
      samples = Samples(clip.speech.spans, Grid { lane, tick }, direction)
      found = estimate(plans, samples, Detail { cell, block }, Target { floor: best, ceiling })
        else panic("the best plan was lost")
      ceiling = found.ceiling
      if direction is :backward { expect_same_plan(clip, truth, settings, ceiling) }
    }
  }
}

test "a ceiling for a range of speeds keeps the best plan at each" (
  seed: u32,
  small: SmallProblem,
) {
  speeds = [980, 991, 1003, 1020].map(top => speed.ratio(top, 1000) else panic("it's near 1"))
  truth = speeds[seed % 4]
  clip = exhaustive.drawn_clip(seed, 24, 12, 1, truth)
  max_offset = 10 * small.steps_each_way
  settings = Settings { speeds: [], max_offset, step: small.step, penalty: small.penalty }
  best = exhaustive.table_at(truth, clip.cues, clip.speech, settings).score()
  plans = Plans {
    cues: clip.cues,
    slowest: speeds[0],
    fastest: speeds[3],
    step: 1,
    max_offset,
    break_cost: small.penalty + 1,
  }

  for (lane, cell, block) in [(1, 1, 1), (6, 2, 3)] {
    var ceiling = plain_ceiling(plans, Supply(clip.speech.spans, :backward), 2)
    for direction in [Direction.backward, :forward, :backward] {
      samples = Samples(clip.speech.spans, Grid { lane, tick: 1 }, direction)
      found = estimate(plans, samples, Detail { cell, block }, Target { floor: best, ceiling })
        else panic("the best plan was lost")
      ceiling = found.ceiling
    }

    expect_same_plan(clip, truth, settings, ceiling)
  }
}

test "slips follow a long stretch across lanes and tiles, with no break" {
  (slowest, fastest) = (speed.unchanged, Speed { numerator: 21, denominator: 20 })
  cues = List.filled_by(30, i => Timing { start: 200 * i, end: 200 * i + 40 })
  speech = Speech(cues.map(cue => fastest.scale_cue(cue).shifted(9)))
  plans = Plans { cues, slowest, fastest, step: 1, max_offset: 9, break_cost: 5000 }
  samples = Samples(speech.spans, Grid { lane: each(1, 3), tick: 1 }, each(Direction.all))
  expect best_possible(plans, samples, 1) == 30 * 42
}

test "a score stays in the band until its block's slips have moved it" {
  (slowest, fastest) = (speed.unchanged, Speed { numerator: 21, denominator: 20 })
  cues = [Timing { start: 0, end: 40 }, Timing { start: 4000, end: 4040 }]
  speech = Speech(cues.map(cue => fastest.scale_cue(cue)))
  plans = Plans { cues, slowest, fastest, step: 1, max_offset: 0, break_cost: 5000 }
  samples = Samples(speech.spans, Grid { lane: 1, tick: 1 }, :forward)
  ceiling = Ceiling.unlimited(cues.size)
  var pass = Pass(plans, samples, 1), outlines = List<Outline>()
  expect pass.take_block(edit outlines, 1, Target { floor: 0, ceiling })

  // This is the most that a pass may know: the second cue arrives just when it does. That's 200
  // slips, or six tiles, from where the first cue's score is.
  pass.earliest = 4200
  expect pass.take_block(edit outlines, 1, Target { floor: 0, ceiling })
  expect pass.endings.best == 2 * 42
}

fn best_possible(plans: Plans, samples: Samples, cell: Step) -> Int {
  target = Target { floor: 0, ceiling: Ceiling.unlimited(plans.cues.size) }
  estimate(plans, samples, Detail { cell, block: 1 }, target)?.best
    else panic("any plan reaches zero")
}

test "with one millisecond to a lane, a plan that fits has its exact score" {
  cues = [Timing { start: 5, end: 15 }, Timing { start: 100, end: 130 }]
  speech = Speech(plain.spans([(10, 20), (170, 200)]))
  plans = Plans {
    cues,
    slowest: speed.unchanged,
    fastest: speed.unchanged,
    step: 1,
    max_offset: 100,
    break_cost: 4,
  }

  samples = Samples(speech.spans, Grid { lane: 1, tick: 1 }, each(Direction.all))
  expect best_possible(plans, samples, 1) == 10 + 30 - 4
}

test "a lead fits 16 bits, with long cues that overlap and a break that's never worth it" {
  cues = List.filled_by(12, i => Timing { start: 100 * i, end: 100 * i + 50_000 })
  double = Speed { numerator: 2, denominator: 1 }
  plans = Plans {
    cues,
    slowest: double,
    fastest: double,
    step: 7,
    max_offset: 0,
    break_cost: 3_600_000,
  }

  speech = Speech([Span { start: 0, end: 300_000 }])
  samples = Samples(speech.spans, Grid { lane: 4000, tick: 1000 }, each(Direction.all))
  expect best_possible(plans, samples, 1000) >= 12 * 100_000
}
