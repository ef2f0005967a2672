import ./alignment { Settings }
import ./exhaustive
import ./helpers { stretch }
import ./pins { Pin }
import ./plain { SmallProblem, spans }
import ./speech { Speech }
import ./speed

fn plan_for(
  cues: [Span],
  intervals: [Span],
  penalty: Int,
  step: Int = 1,
  steps_each_way: Int = 100,
) -> List<Stretch> {
  speech = Speech(intervals)
  offsets = Offsets { first: -steps_each_way * step, step, count: 2 * steps_each_way + 1 }
  search = Search { cues, speech, offsets, penalty }
  exhaustive.unpruned_plan(search)
}

test "a break that gains exactly the penalty isn't made" {
  cues = spans([(0, 50), (200, 220)])
  speech = spans([(0, 50), (230, 250)])
  expect plan_for(cues, speech, penalty: 20) == [stretch(0, 2, 0)]
  expect plan_for(cues, speech, penalty: 18) == [stretch(0, 1, 0), stretch(1, 2, 30)]
}

test "the cues of a cut scene are left out" {
  cues = spans([(50, 80), (100, 130), (132, 142), (144, 154), (156, 196), (210, 240)])
  speech = spans([(50, 80), (100, 130), (132, 172), (186, 216)])
  expect plan_for(cues, speech, penalty: 0) == [stretch(0, 2, 0), stretch(4, 6, -24)]
}

test "a tie leaves a cue alone, or else centers it on the nearest speech" {
  expect plan_for(spans([(10, 20)]), spans([(8, 40)]), penalty: 0) == [stretch(0, 1, 0)]
  expect plan_for(spans([(10, 20)]), spans([(30, 50), (70, 90)]), penalty: 0) == [stretch(0, 1, 25)]
}

fn expect_best_plan(small: SmallProblem) {
  cues = small.cues()
  plan = plan_for(cues, small.intervals(), small.penalty, small.step, small.steps_each_way)
  expect plan[0].from == 0 and plan[plan.size - 1].to == cues.size
  for index in 1..plan.size {
    (earlier, later) = (plan[index - 1], plan[index])
    expect earlier.to <= later.from
    expect cues[earlier.to - 1].end + earlier.offset <= cues[later.from].start + later.offset
  }

  covered = plan.sum(
    part => cues[part.from..part.to].sum(cue => plain.overlap(cue, part.offset, small.intervals()))
  )
  for other_breaks, other_covered in small.best_overlaps() {
    extra_breaks = plan.size - 1 - other_breaks
    gain = covered - other_covered
    expect gain >= extra_breaks * (small.penalty + 1)
    if extra_breaks > 0 { expect gain > extra_breaks * small.penalty }
  }
}

test "no plan is better, and each break gains more than the penalty" (
  small: SmallProblem,
  seed: u32,
) {
  expect_best_plan(small)
  expect_best_plan(plain.drawn_problem(seed))
}

// The offsets go up to six seconds each way, in steps of 250 ms.
fn pinned_plan(
  cues: [Span],
  speech: Speech,
  penalty: Int,
  pins: [Pin],
  parts: Int = 1,
) -> List<Stretch>? {
  offsets = Offsets { first: -6000, step: 250, count: 49 }
  search = Search { cues, speech, offsets, penalty, pins, head_start: 2_000_000 }
  ceiling = Ceiling.unlimited(cues.size)
  best_plan(search, ceiling, try search.solve(Target { floor: -1_000_000, ceiling }, parts))
}

test "pins force a break that gains nothing, and it's made though an unbroken plan would tie" {
  cues = spans([(1000, 2000), (5000, 6000)])
  pins = [Pin { cue: 0, time: 1000 }, Pin { cue: 1, time: 8000 }]
  expect pinned_plan(cues, Speech(spans([(0, 1)])), 9000, pins)
    == [stretch(0, 1, 0), stretch(1, 2, 3000)]

  // The break gains just its cost over moving the first cue along with the second.
  expect pinned_plan(cues, Speech(spans([(500, 1500), (4000, 4500)])), 499, pins)
    == [stretch(0, 1, -500), stretch(1, 2, 3000)]
}

test "with pins, the plan is the exhaustive search's, ties included" (seed: u32) {
  clip = exhaustive.drawn_clip(seed, 12, 1000, [1, 250][seed % 2], speed.unchanged)
  pins = exhaustive.drawn_pins(seed, clip.cues, 2 + seed % 5, [700, 2000, 6000][seed / 2 % 3])
  settings = Settings {
    speeds: [],
    max_offset: 6000,
    step: 250,
    penalty: [0, 249, 30_000][seed / 6 % 3],
  }

  scores = exhaustive.table_at(speed.unchanged, clip.cues, clip.speech, settings, pins)
  expect pinned_plan(scores.cues, clip.speech, settings.penalty, pins, 1 + seed % 7)
    == if scores.has_plan() { some(scores.plan()) } else { none }
}
