import ./exhaustive
import ./helpers { stretch }
import ./overlap { Offsets }
import ./pins { Pin }
import ./plain { spans }
import ./speech { Speech }

// The times are in seconds.
fn settled(cues: [(Int, Int)], spoken: [(Int, Int)]) -> (List<Stretch>, List<Gap>) {
  speech = Speech(in_ms(spoken))
  offsets = Offsets { first: -30_000, step: 1000, count: 61 }
  search = Search { cues: in_ms(cues), speech, offsets, penalty: 500 }
  var stretches = exhaustive.unpruned_plan(search)
  doubts = settle_breaks(search, edit stretches)
  (stretches, doubts)
}

fn in_ms(seconds: [(Int, Int)]) -> List<Span> {
  spans(seconds.map(((start, end)) => (start * 1000, end * 1000)))
}

test "a cut cue doesn't take the place of one that fits better, which is still in doubt" {
  // The third cue could give way to the fifth, which would cover the same speech. The sixth
  // could give way to the fourth, at a loss of one second.
  cues = [(0, 9), (12, 19), (22, 25), (27, 35), (41, 46), (48, 56), (60, 70)]
  expect settled(cues, [(0, 9), (12, 19), (22, 25), (28, 36), (40, 50)])
    == ([stretch(0, 3, 0), stretch(5, 7, -20_000)], [Gap { from: 2, to: 6 }])
}

test "a silent cue is removed if the cut could have held it, and kept if it couldn't" {
  cues = [(0, 9), (12, 19), (25, 35), (60, 68), (80, 90)]
  expect settled(cues, [(0, 9), (12, 19), (48, 56), (68, 78)]).0
    == [stretch(0, 2, 0), stretch(3, 5, -12_000)]
  (stretches, doubts) = settled(cues, [(0, 9), (12, 19), (54, 62), (74, 84)])
  expect stretches[0].to == stretches[1].from and doubts == [Gap { from: 2, to: 4 }]
}

test "settling keeps the score and the order, and doubts every removed cue" (seed: u32) {
  small = plain.drawn_problem(seed)
  cues = small.cues()
  speech = Speech(small.intervals())
  offsets = Offsets { first: -10 * small.step, step: small.step, count: 21 }
  search = Search { cues, speech, offsets, penalty: small.penalty }
  planned = exhaustive.unpruned_plan(search)
  var stretches = copy planned
  doubts = settle_breaks(search, edit stretches)

  expect stretches.sum(part => part.overlap(search)) == planned.sum(part => part.overlap(search))
  expect doubts.size == stretches.size - 1
  for index, doubt in doubts {
    (earlier, later) = (stretches[index], stretches[index + 1])
    expect cues[earlier.to - 1].end + earlier.offset <= cues[later.from].start + later.offset
    expect doubt.from <= earlier.to <= later.from <= doubt.to
  }
}

// The same, from a given plan. Each pin is a cue and its time in milliseconds.
fn settled_from(
  take stretches: List<Stretch>,
  cues: [(Int, Int)],
  spoken: [(Int, Int)],
  pinned: [(Int, Int)],
) -> (List<Stretch>, List<Gap>) {
  speech = Speech(in_ms(spoken))
  offsets = Offsets { first: -30_000, step: 100, count: 601 }
  pins = pinned.map(((cue, time)) => Pin { cue, time })
  search = Search { cues: in_ms(cues), speech, offsets, penalty: 500, pins, head_start: pins.size }
  doubts = settle_breaks(search, edit stretches)
  (stretches, doubts)
}

test "a pinned cue isn't removed or moved across the break, though that would fit better" {
  cues = [(0, 9), (12, 19), (25, 35), (60, 68), (80, 90)]
  planned = [stretch(0, 3, 0), stretch(3, 5, -12_000)]
  spoken = each([(0, 9), (12, 19), (48, 56), (68, 78)], [(0, 9), (13, 23), (48, 56), (68, 78)])
  expect settled_from(planned, cues, spoken, []).0 != planned
  expect settled_from(planned, cues, spoken, [(2, 25_000)]) == (planned, [Gap { from: 3, to: 3 }])
}

test "no pinned cue is in doubt, nor any beyond it, even if its pin allows both offsets" {
  cues = [(0, 1), (2, 3), (4, 5), (6, 7), (8, 9), (10, 11)]
  planned = [stretch(0, 3, 0), stretch(3, 6, 200)]
  spoken = [(0, 1), (2, 3), (4, 5), (6, 12)]
  expect settled_from(planned, cues, spoken, []) == (planned, [Gap { from: 1, to: 5 }])
  expect settled_from(planned, cues, spoken, [(1, 2100), (4, 8100)])
    == (planned, [Gap { from: 2, to: 4 }])
}
