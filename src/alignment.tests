import random
import ./exhaustive { Clip }
import ./plain { SmallProblem, spans }

const usual = Settings { speeds: [], max_offset: 5000, step: 100, penalty: 6000 }

fn timings(pairs: [(Int, Int)]) -> List<Timing> {
  pairs.map(((start, end)) => Timing { start, end })
}

fn film_of(cues: [Timing], speech: Speech, settings: Settings, pins: [Pin] = []) -> Film {
  Film(cues, speech, settings.max_offset, settings.penalty, pins)
}

fn best_score(cues: [Timing], speech: Speech, settings: Settings) -> Int? {
  bounds = Bounds(film_of(cues, speech, settings), settings.step)
  speed_choice.winner(bounds, settings.speeds, settings.step)?.score()
}

test "finds each change of frame rate, and the offset with it" {
  truth = each(speed.frame_rate_speeds)
  cues = timings([(10_000, 12_000), (200_000, 201_500), (450_000, 454_000), (900_000, 903_000)])
  speech = Speech(cues.map(cue => truth.scale_cue(cue).shifted(-1300)))
  found = align(cues, speech, usual)
  expect found.speed == truth
  expect found.stretches == [Stretch { from: 0, to: 4, offset: -1300 }]
}

test "measures an odd drift, but only uses it if that gains more than the penalty" {
  truth = speed.ratio(10_124, 10_000) else panic("it's in range")
  cues = List.filled_by(30, i => Timing { start: i * i * 3000, end: i * i * 3000 + 2000 })
  speech = Speech(cues.map(cue => truth.scale_cue(cue).shifted(2000)))
  found = align(cues, speech, usual)
  expect found.speed == truth
  expect found.stretches == [Stretch { from: 0, to: 30, offset: 2000 }]
  expect speed.frame_rate_speeds.has(
    align(cues, speech, Settings { ..usual, penalty: 60_000 }).speed
  )
}

test "tries only the speeds that it's given, and the first wins a tie" {
  speeds: List<Speed> = [Speed { numerator: 3, denominator: 2 }, speed.unchanged]
  found = align(timings([(0, 4000)]), Speech(spans([(1000, 2000)])), Settings { ..usual, speeds })
  expect found.speed == speeds[0]
}

test "leaving out the useless offsets loses nothing" (small: SmallProblem) {
  settings = Settings {
    speeds: [speed.unchanged],
    max_offset: small.steps_each_way * small.step,
    step: small.step,
    penalty: small.penalty,
  }

  speech = Speech(small.intervals())
  if speech.spans.is_empty() { return }
  cues = small.cues().map(cue => Timing { start: cue.start, end: cue.end })
  scores = small.best_overlaps().map((breaks, covered) => covered - breaks * (small.penalty + 1))
  expect scores.max() == best_score(cues, speech, settings)
}

test "says why there's nothing to align" {
  speech = Speech(spans([(60_000, 61_000)]))
  expect align([], speech, usual) fails :no_cues
  expect align(timings([(0, 1)]), Speech([]), usual) fails :no_speech
  expect align(timings([(0, 1000)]), speech, usual) fails :out_of_reach
}

test "250 hours of cues are scored exactly at double speed, and more are refused" {
  hour = 3_600_000
  cues = timings([(0, 25 * hour)]).repeat(10)
  speech = Speech(spans([(0, 50 * hour)]))
  settings = Settings { ..usual, speeds: [Speed { numerator: 2, denominator: 1 }] }
  expect best_score(cues, speech, settings) == 500 * hour
  expect align(cues, speech, settings).stretches == [Stretch { from: 0, to: 10, offset: 0 }]
  expect align(cues + timings([(0, 1)]), speech, settings) fails :too_long
}

// The exhaustive search's answer without the pins, if it happens to keep them all.
fn exhaustive_confirmed(clip: Clip, settings: Settings, pins: [Pin]) -> (Speed, List<Stretch>)? {
  speed = exhaustive.best_speed(clip.cues, clip.speech, settings)
  scores = exhaustive.table_at(speed, clip.cues, clip.speech, settings)
  if scores.score() == 0 { return none }
  var stretches = scores.plan()
  search = film_of(clip.cues, clip.speech, settings).search_at(speed, settings.step)
  _ = edits.settle_breaks(search, edit stretches)
  for pin in pins {
    own = try stretches.first_where(stretch => stretch.from <= pin.cue < stretch.to)
    if not plain.keeps_pin(pins, pin.cue, scores.cues[pin.cue], own.offset) { return none }
  }

  (speed, stretches)
}

fn expect_exhaustive_answer(clip: Clip, settings: Settings, pins: [Pin] = []) {
  speed = exhaustive.best_speed(clip.cues, clip.speech, settings, pins)
  scores = exhaustive.table_at(speed, clip.cues, clip.speech, settings, pins)
  film = film_of(clip.cues, clip.speech, settings, pins)
  bounds = Bounds(film, settings.step)
  if not scores.has_plan() {
    if exhaustive_confirmed(clip, settings, pins) is some(expected) {
      found = align(clip.cues, clip.speech, settings, pins)
      expect (found.speed, found.stretches) == expected
      return
    }

    tried = exhaustive.tried_speeds(clip.cues, clip.speech, settings, pins)
    kept = tried.map(other => exhaustive.pins_kept(other, clip.cues, clip.speech, settings, pins))
    line = pins[kept.max() else panic("there's a speed")].line
    refused = align(clip.cues, clip.speech, settings, pins) catch BadLine(bad) {
      expect bad == BadLine { number: line, problem: :unkeepable_pin }
      return
    }

    panic("the pins were kept in {refused.stretches.size} stretches")
  }

  if scores.score() == 0 and pins.is_empty() {
    expect align_within(bounds, settings) fails :out_of_reach
    expect align(clip.cues, clip.speech, settings) fails :out_of_reach
    return
  }

  var stretches = scores.plan()
  doubts = edits.settle_breaks(film.search_at(speed, settings.step), edit stretches)
  expected = Alignment { speed, cues: scores.cues, stretches, doubts }

  // A clip this small usually goes without estimates, so try it with them too.
  expect align(clip.cues, clip.speech, settings, pins) == expected
  expect align_within(bounds, settings) == expected
}

test "the plan is the exhaustive search's, ties included" (seed: u32, small: SmallProblem) {
  clip = exhaustive.drawn_clip(seed, 16, 12, 1 + seed % 4, speed.unchanged)
  expect_exhaustive_answer(clip, Settings {
    speeds: [speed.unchanged, Speed { numerator: 25, denominator: 24 }],
    max_offset: 10 * small.steps_each_way,
    step: small.step,
    penalty: small.penalty,
  })
}

test "the speed is the exhaustive search's, ties included" {
  seed = u32(each(0..6))
  truth = speed.ratio(960 + 17 * seed, 1000) else panic("it's in range")
  clip = exhaustive.drawn_clip(seed, 12, 1500, [1, 500][seed % 2], truth)
  expect_exhaustive_answer(clip, Settings { speeds: [], max_offset: 4000, step: 40, penalty: 300 })
}

test "every level of estimate keeps the exhaustive plan, across many tiles" (seed: u32) {
  truth = speed.frame_rate_speeds[seed % 7]
  clip = exhaustive.drawn_clip(seed, 14, [2000, 9000][seed / 7 % 2], [1, 250][seed / 14 % 2], truth)
  expect_exhaustive_answer(clip, Settings {
    speeds: [truth],
    max_offset: 140_000,
    step: [200, 249, 250, 999][seed / 28 % 4],
    penalty: [0, 1500, 60_000][seed / 112 % 3],
  })
}

test "a wrong hunch doesn't change the speed" {
  // The cues are so short that no climb from a change of frame rate leads to the true speed.
  truth = speed.ratio(each(978, 1022), 1000) else panic("it's in range")
  cues = List.filled_by(16, i => Timing { start: i * i * 2500, end: i * i * 2500 + 400 + 50 * i })
  speech = Speech(cues.map(cue => truth.scale_cue(cue).shifted(700)))
  settings = Settings { speeds: [], max_offset: 3000, step: 100, penalty: 500 }
  expect_exhaustive_answer(Clip { cues, speech }, settings)
}

test "a measured speed that gains exactly the penalty isn't used" {
  cues = timings([(0, 2000), (800_000, 802_000)])
  speech = Speech(spans([(0, 2000), (810_000, 812_000)]))
  settings = Settings { speeds: [], max_offset: 0, step: 100, penalty: each(1999, 2000) }
  expect (align(cues, speech, settings).speed == speed.unchanged) == (settings.penalty == 2000)
  expect_exhaustive_answer(Clip { cues, speech }, settings)
}

test "at a higher penalty, a measured speed is used once it gains over a minute" {
  gain = each(60_000, 60_001)
  cues = timings([(0, 2000), (8_000_000, 8_061_000)])
  speech = Speech(spans([(0, 2000), (8_100_000, 8_100_000 + gain)]))
  penalty = each(60_000, 60_001, timeline.max_time)
  settings = Settings { speeds: [], max_offset: 0, step: 100, penalty }
  expect (align(cues, speech, settings).speed == speed.unchanged) == (gain == 60_000)
  expect_exhaustive_answer(Clip { cues, speech }, settings)
}

test "sparing a forced break gains the whole penalty, however short the cues are" {
  // At a usual speed the pins force a break, and then the middle cue meets its speech too.
  cues = timings([(0, 2000), (500_000, 502_000), (1_000_000, 1_002_000)])
  speech = Speech(spans([(0, 2000), (500_000, 502_000), (1_012_000, 1_014_000)]))
  pins = [Pin { cue: 0, time: 0, line: 1 }, Pin { cue: 2, time: 1_012_000, line: 2 }]
  penalty = each(61_998, 62_000, timeline.max_time)
  settings = Settings { speeds: [], max_offset: 13_000, step: 250, penalty }
  expect speed.frame_rate_speeds.has(align(cues, speech, settings, pins).speed)
    == (penalty < 62_000)
  expect_exhaustive_answer(Clip { cues, speech }, settings, pins)
}

test "the speed is the exhaustive search's at any penalty" (seed: u32) {
  // These cues are long and far apart, so a drift may gain either more or less than a minute.
  var rng = random.new(seed)
  truth = speed.ratio(rng.between(950, 1050), 1000) else panic("it's in range")
  starts = List.filled_by(8, i => 600_000 * i + rng.below(500_000))
  cues = starts.map(start => Timing { start, end: start + rng.below(25_000) })
  speech = Speech(cues.map(cue => truth.scale_cue(cue).shifted(rng.below(3000))))
  penalty = [30_000, 60_000, 90_000, 1_200_000, timeline.max_time][rng.below(5)]
  settings = Settings { speeds: [], max_offset: 3000, step: 1000, penalty }
  expect_exhaustive_answer(Clip { cues, speech }, settings)
}

test "a change of frame rate wins even if the last step scores well below the last sweep's" {
  // The offset is a multiple of the last sweep's step, and 9 ms from any multiple of the real one.
  truth = Speed { numerator: 25, denominator: 24 }
  cues = List.filled_by(200, i => Timing { start: 240 * i + i * i % 97, end: 240 * i + 150 })
  speech = Speech(cues.map(cue => truth.scale_cue(cue).shifted(200)))
  settings = Settings { speeds: [], max_offset: 300, step: 19, penalty: 300 }
  expect speed.frame_rate_speeds.has(align(cues, speech, settings).speed)
  expect_exhaustive_answer(Clip { cues, speech }, settings)
}

// Compares the settled plan, found with estimates, with a model that shares none of the search's
// code or reasoning. Returns the number of breaks.
fn expect_breaks_to_pay(seed: u32, penalty: Time) -> Int {
  truth = speed.frame_rate_speeds[seed % 7]
  clip = exhaustive.drawn_clip(seed, 20, 12, 1, truth)
  settings = Settings { speeds: [truth], max_offset: 48, step: 4, penalty }
  found = align_within(Bounds(film_of(clip.cues, clip.speech, settings), settings.step), settings)
  expect_best_trade(
    found,
    clip.speech.spans,
    penalty,
    plain.best_overlaps(found.cues, clip.speech.spans, 4, 12),
  )
}

// `best` has the most overlap for each number of breaks.
fn expect_best_trade(found: Alignment, spoken: [Span], penalty: Time, best: Map<Int, Int>) -> Int {
  covered = found.stretches.sum(part => {
    found.cues[part.from..part.to].sum(cue => plain.overlap(cue, part.offset, spoken))
  })

  breaks = found.stretches.size - 1
  expect best.get(breaks) == covered
  for other_breaks, other_covered in best {
    extra = breaks - other_breaks
    if extra > 0 { expect covered - other_covered > extra * penalty }
    if extra < 0 { expect other_covered - covered <= -extra * (penalty + 1) }
  }

  breaks
}

test "each break of a settled plan gains more than the penalty" (seed: u32, penalty: u8) {
  set_time_limit(120s)
  _ = expect_breaks_to_pay(seed, penalty % 20)
}

test "each break gains more than the penalty in a plan that has several" {
  expect expect_breaks_to_pay(u32(each(1..4)), 1) >= 2
}

test "with pins, the plan or the refusal is the exhaustive search's, ties included" (seed: u32) {
  truth = speed.frame_rate_speeds[seed % 7]
  clip = exhaustive.drawn_clip(seed, 12, 1200, [1, 250][seed / 7 % 2], truth)
  pins = exhaustive.drawn_pins(seed, clip.cues, 1 + seed % 9, [700, 2500, 70_000][seed / 14 % 3])
  settings = Settings {
    speeds: [speed.unchanged, truth],
    max_offset: [3000, 70_000][seed / 42 % 2],
    step: [200, 250, 999][seed / 84 % 3],
    penalty: [0, 1500, 20_000, 200_000][seed / 252 % 4],
  }

  expect_exhaustive_answer(clip, settings, pins)
}

test "with pins, the speed or the refusal is the exhaustive search's" {
  seed = u32(each(0..12))
  truth = speed.ratio(960 + 7 * seed, 1000) else panic("it's in range")
  clip = exhaustive.drawn_clip(seed, 8, 1500, [1, 500][seed % 2], truth)
  pins = exhaustive.drawn_pins(seed, clip.cues, 3, [800, 2000][seed / 2 % 2])
  settings = Settings {
    speeds: [],
    max_offset: [200, 1000, 3000][seed % 3],
    step: 80,
    penalty: 300,
  }

  expect_exhaustive_answer(clip, settings, pins)
}

test "pins that only a measured drift can keep choose it, though it gains nothing" {
  cues = timings([(0, 2000), (1_000_000, 1_002_000), (2_000_000, 2_002_000)])
  speech = Speech(cues.map(cue => speed.unchanged.scale_cue(cue)))
  pins = [Pin { cue: 1, time: 1_012_000, line: 1 }, Pin { cue: 2, time: 2_024_000, line: 2 }]
  settings = Settings { ..usual, max_offset: 0 }
  expect align(cues, speech, settings, pins).speed == speed.ratio(1012, 1000)

  // The first pin can be kept at that speed, so it's the second that's at fault.
  wrong = [pins[0], Pin { ..pins[1], time: 2_000_000 }]
  expect align(cues, speech, settings, wrong) fails BadLine { number: 2, .. }
}

test "a pin that leads the sweeps astray is kept if the run without it keeps it, and only then" {
  truth = speed.ratio(1003, 1000) else panic("it's in range")
  cues = List.filled_by(10, i => Timing { start: 550_000 * i, end: 550_000 * i + 5000 })
  speech =
    Speech(List.filled_by(10, i => truth.scale_cue(cues[i]).shifted(if i < 5 { 0 } else { 1000 })))
  settings = Settings { speeds: [], max_offset: 1000, step: 100, penalty: 500 }
  error = each(-501, -500, 0, 500, 501)
  pins = [Pin { cue: 9, time: speech.spans[9].start + error, line: 1 }]
  expect (align(cues, speech, settings, pins) succeeds) == (error.abs() <= 500)
  expect_exhaustive_answer(Clip { cues, speech }, settings, pins)
}

// Each cue is pinned two seconds later than the one before it would put it, away from the speech.
fn align_staircase(count: Int, length: Int, penalty: Time) -> Alignment {
  cues = List.filled_by(count, i => Timing { start: i * length, end: (i + 1) * length })
  pins = List.filled_by(count, cue => Pin { cue, time: cue * (length + 2000) + 1000 })
  settings = Settings { speeds: [speed.unchanged], max_offset: 200_000, step: 1000, penalty }
  align(cues, Speech(spans([(0, 1)])), settings, pins)
}

test "pins force their breaks at any penalty, for as long as a score can hold the cost" {
  found = align_staircase(60, 3000, each(0, 6000, timeline.max_time))
  expect found.stretches
    == List.filled_by(60, i => Stretch { from: i, to: i + 1, offset: 1000 + 2000 * i })
  expect align_staircase(60, 3_600_000, 6000).stretches.size == 60
  expect align_staircase(60, 3_600_000, timeline.max_time) fails :too_costly
}

test "250 hours of cues can be pinned" {
  hour = 3_600_000
  cues = timings([(0, 25 * hour)]).repeat(10)
  settings = Settings { ..usual, speeds: each(List<Speed>(), [speed.double]) }
  found = align(cues, Speech(spans([(0, 50 * hour)])), settings, [Pin { cue: 3, time: 3000 }])
  expect found.stretches.size == 1 and 2500 <= found.stretches[0].offset <= 3500
}

test "a pin that confirms a run is kept, though its score leaves no room for a head start" {
  cues = timings([(0, 25 * 3_600_000)]).repeat(10)
  (speech, settings) = (Speech(spans([(0, 1000)])), Settings { ..usual, speeds: [speed.double] })
  expect align(cues, speech, settings, [Pin { cue: 3, time: 0 }]) == align(cues, speech, settings)
}

test "each break gains more than the penalty over the plans that keep the pins" (seed: u32) {
  clip = exhaustive.drawn_clip(seed, 8, 300, 1, speed.unchanged)
  pins = exhaustive.drawn_pins(seed, clip.cues, 2, 1000)
  penalty = [0, 150, timeline.max_time][seed % 3]
  settings = Settings { speeds: [speed.unchanged], max_offset: 1200, step: 300, penalty }
  cues = clip.cues.map(cue => speed.unchanged.scale_cue(cue))
  best = plain.best_overlaps(cues, clip.speech.spans, 300, 4, pins)
  found = align(clip.cues, clip.speech, settings, pins) catch BadLine(_) {
    expect best.is_empty()
    return
  }

  _ = expect_best_trade(found, clip.speech.spans, penalty, best)
}
