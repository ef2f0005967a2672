import ./ceiling { Ceiling }
import ./plain { SmallProblem }

fn expect_best_score(small: SmallProblem) {
  speech = Speech(small.intervals())
  offsets = Offsets {
    first: -small.steps_each_way * small.step,
    step: small.step,
    count: 2 * small.steps_each_way + 1,
  }

  search = Search { cues: small.cues(), speech, offsets, penalty: small.penalty }
  scores = small.best_overlaps().map((breaks, covered) => covered - breaks * (small.penalty + 1))
  target = Target { floor: 0, ceiling: Ceiling.unlimited(search.cues.size) }
  expect search.solve(target, 2)?.final_scores.best() == scores.max()
}

test "finds the best score of any plan" (small: SmallProblem, seed: u32) {
  expect_best_score(small)
  expect_best_score(plain.drawn_problem(seed))
}
