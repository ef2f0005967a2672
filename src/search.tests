import ./alignment { Settings }
import ./ceiling { Ceiling }
import ./exhaustive
import ./plain { SmallProblem }
import ./speed

fn expect_best_score(small: SmallProblem) {
  speech = Speech(small.intervals())
  offsets = Offsets {
    first: -small.steps_each_way * small.step,
    step: small.step,
    count: 2 * small.steps_each_way + 1,
  }

  search = Search { cues: small.cues(), speech, offsets, penalty: small.penalty }
  scores = small.best_overlaps().map((breaks, covered) => covered - breaks * (small.penalty + 1))
  target = Target { floor: 0, ceiling: Ceiling.unlimited(search.cues.size) }
  expect search.solve(target, 2)?.final_scores.best() == scores.max()
}

test "finds the best score of any plan" (small: SmallProblem, seed: u32) {
  expect_best_score(small)
  expect_best_score(plain.drawn_problem(seed))
}

test "counts the pins that can be kept, even where cues overlap or nest" (seed: u32) {
  clip = exhaustive.drawn_clip(seed, 10, 1000, [1, 250][seed % 2], speed.unchanged)
  pins = exhaustive.drawn_pins(seed, clip.cues, 1 + seed % 3, [600, 1000, 3000][seed / 6 % 3])
  settings = Settings { speeds: [], max_offset: 2000, step: [100, 250][seed / 18 % 2], penalty: 0 }
  tables = List.filled_by(pins.size, last => {
    exhaustive.table_at(speed.unchanged, clip.cues, clip.speech, settings, pins[..last + 1])
  })

  offsets = Offsets { first: -2000, step: settings.step, count: 4000 / settings.step + 1 }
  search = Search {
    cues: tables[0].cues,
    speech: clip.speech,
    offsets,
    penalty: 0,
    pins,
    head_start: 1,
  }

  expect search.pins_kept() == tables.count(scores => scores.has_plan())
}

test "a pinned cue that overlaps the one before has to keep its offset, or else clear its end" {
  cues = plain.spans([(1000, 5000), (2000, 3000)])
  speech = Speech([])
  (time, kept) = each((999, 1), (1000, 2), (3000, 2), (3001, 1), (3999, 1), (4000, 2))
  pins = [Pin { cue: 0, time: 1000 }, Pin { cue: 1, time }]
  offsets = Offsets { first: -5000, step: 1, count: 10_001 }
  search = Search { cues, speech, offsets, penalty: 0, pins, head_start: 1 }
  expect search.pins_kept() == kept
}
