import ./exhaustive
import ./plain { SmallProblem, spans }
import ./speech { Speech }

fn plan_for(
  cues: [Span],
  intervals: [Span],
  penalty: Int,
  step: Int = 1,
  steps_each_way: Int = 100,
) -> List<Stretch> {
  speech = Speech(intervals)
  offsets = Offsets { first: -steps_each_way * step, step, count: 2 * steps_each_way + 1 }
  search = Search { cues, speech, offsets, penalty }
  exhaustive.unpruned_plan(search)
}

fn stretch(from: Int, to: Int, offset: Int) -> Stretch { Stretch { from, to, offset } }

test "a break that gains exactly the penalty isn't made" {
  cues = spans([(0, 50), (200, 220)])
  speech = spans([(0, 50), (230, 250)])
  expect plan_for(cues, speech, penalty: 20) == [stretch(0, 2, 0)]
  expect plan_for(cues, speech, penalty: 18) == [stretch(0, 1, 0), stretch(1, 2, 30)]
}

test "the cues of a cut scene are left out" {
  cues = spans([(50, 80), (100, 130), (132, 142), (144, 154), (156, 196), (210, 240)])
  speech = spans([(50, 80), (100, 130), (132, 172), (186, 216)])
  expect plan_for(cues, speech, penalty: 0) == [stretch(0, 2, 0), stretch(4, 6, -24)]
}

test "a tie leaves a cue alone, or else centers it on the nearest speech" {
  expect plan_for(spans([(10, 20)]), spans([(8, 40)]), penalty: 0) == [stretch(0, 1, 0)]
  expect plan_for(spans([(10, 20)]), spans([(30, 50), (70, 90)]), penalty: 0) == [stretch(0, 1, 25)]
}

fn expect_best_plan(small: SmallProblem) {
  cues = small.cues()
  plan = plan_for(cues, small.intervals(), small.penalty, small.step, small.steps_each_way)
  expect plan[0].from == 0 and plan[plan.size - 1].to == cues.size
  for index in 1..plan.size {
    (earlier, later) = (plan[index - 1], plan[index])
    expect earlier.to <= later.from
    expect cues[earlier.to - 1].end + earlier.offset <= cues[later.from].start + later.offset
  }

  covered = plan.sum(
    part => cues[part.from..part.to].sum(cue => plain.overlap(cue, part.offset, small.intervals()))
  )
  for other_breaks, other_covered in small.best_overlaps() {
    extra_breaks = plan.size - 1 - other_breaks
    gain = covered - other_covered
    expect gain >= extra_breaks * (small.penalty + 1)
    if extra_breaks > 0 { expect gain > extra_breaks * small.penalty }
  }
}

test "no plan is better, and each break gains more than the penalty" (
  small: SmallProblem,
  seed: u32,
) {
  expect_best_plan(small)
  expect_best_plan(plain.drawn_problem(seed))
}
