// The whole alignment, done the plain way: every cue at every offset and every speed, with all the
// scores kept. The real search has to give just these answers, ties included.
import random
import ./alignment { Settings }
import ./ceiling { Ceiling, Target }
import ./pins { Pin }
import ./plain
import ./plan { Stretch }
import ./search { Search }
import ./speech { Speech }
import ./speed { Speed }
import ./timeline { Span, Timing }

// `totals[i][k]` is the best score of a plan that ends with cue i at `offsets[k]`.
pub data Table {
  cues: List<Span>,
  offsets: List<Int>,
  step: Int,
  break_cost: Int,
  overlaps: List<List<Int>> = [],
  totals: List<List<Int>> = [],
}

// Any score under half of this stands for no plan at all.
const impossible = -(1 << 60)

pub fn table_at(
  speed: Speed,
  timings: [Timing],
  speech: Speech,
  settings: Settings,
  pins: [Pin] = [],
) -> Table {
  cues = timings.map(cue => speed.scale_cue(cue))
  step = settings.step
  last_end = cues.map(cue => Int(cue.end)).max() else 0
  (back, on) = if pins.is_empty() {
    (last_end - speech.spans[0].start, speech.spans[speech.spans.size - 1].end - cues[0].start)
  } else {
    (Int(settings.max_offset), Int(settings.max_offset))
  }

  first = -(back.clamp(0, settings.max_offset) / step)
  count = on.clamp(0, settings.max_offset) / step - first + 1
  offsets = List.filled_by(count, k => (first + k) * step)
  var scores = Table { cues, offsets, step, break_cost: settings.penalty + 1 }

  // For each cell, the best score of a plan that ends there.
  var endings = List.filled(last_end / step + count + 1, impossible)
  for i, cue in cues {
    start = cue.start / step
    overlaps = offsets.map(offset => speech.overlap(cue.shifted(offset)))
    var ended = endings[..start].max() else impossible, totals = List<Int>()
    for k in 0..count {
      ended = max(ended, endings[start + k])
      total = max(scores.before(i, k), ended - scores.break_cost) + overlaps[k]
      totals.push(if plain.keeps_pin(pins, i, cue, offsets[k]) { total } else { impossible })
    }

    if pins.any(pin => pin.cue == i) { endings.fill(impossible) }
    end = cue.end.ceil_div(step)
    for k in 0..count { endings[end + k] = max(endings[end + k], totals[k]) }
    scores.overlaps.push(overlaps)
    scores.totals.push(totals)
  }

  scores
}

fn Table.before(self, cue: Int, k: Int) -> Int {
  if cue == 0 { 0 } else { @totals[cue - 1][k] }
}

pub fn Table.score(self) -> Int {
  best = @totals[@cues.size - 1].max() else panic("there's an offset")
  if best > impossible / 2 { best } else { impossible }
}

pub fn Table.has_plan(self) -> Bool { @score() != impossible }

// Walks back from the last cue. It breaks only where it has to, and removes as few cues as it can.
pub fn Table.plan(self) -> List<Stretch> {
  var stretches = List<Stretch>(), cue = @cues.size - 1, to = @cues.size
  var k = @preferred(@totals[cue], @score()) else panic("the best is a score")
  loop {
    needed = @totals[cue][k] - @overlaps[cue][k]
    if cue > 0 and @before(cue, k) == needed {
      cue -= 1
      continue
    }

    stretches.insert(0, Stretch { from: cue, to, offset: @offsets[k] })
    if cue == 0 { return stretches }
    cell = @cues[cue].start / @step + k
    loop {
      to = cue
      cue -= 1
      fitting = @totals[cue].first_items(max(cell - @cues[cue].end.ceil_div(@step) + 1, 0))
      k = @preferred(fitting, needed + @break_cost) else continue
      break
    }
  }
}

fn Table.preferred(self, totals: [Int], score: Int) -> Int? {
  tied = List.filled_by(totals.size, k => k).filter(k => totals[k] == score)
  nearest = try tied.min_by(k => @offsets[k].abs())
  if @offsets[nearest] == 0 { return nearest }
  low = (totals[..nearest].find_last_where(total => total != score) else -1) + 1
  high =
    nearest + (totals[nearest..].find_where(total => total != score) else (totals.size - nearest))
  (low + high - 1) / 2
}

// The speeds that are compared at the real step. Any measured one comes last.
pub fn tried_speeds(
  cues: [Timing],
  speech: Speech,
  settings: Settings,
  pins: [Pin],
) -> List<Speed> {
  if not settings.speeds.is_empty() { return settings.speeds }
  speed.frame_rate_speeds + [measured_speed(cues, speech, settings, pins)]
}

pub fn best_speed(cues: [Timing], speech: Speech, settings: Settings, pins: [Pin] = []) -> Speed {
  listed = if settings.speeds.is_empty() { speed.frame_rate_speeds } else { settings.speeds }
  usual = listed.min_by(speed => -table_at(speed, cues, speech, settings, pins).score())
    else panic("there's a speed")
  if not settings.speeds.is_empty() { return usual }

  measured = measured_speed(cues, speech, settings, pins)
  gain = table_at(measured, cues, speech, settings, pins).score()
    - table_at(usual, cues, speech, settings, pins).score()
  if gain > settings.penalty or gain > 60_000 { measured } else { usual }
}

pub fn measured_speed(
  cues: [Timing],
  speech: Speech,
  settings: Settings,
  pins: [Pin] = [],
) -> Speed {
  var center = 1_000_000
  for (spacing, each_way, step) in [(2000, 25, 250), (400, 4, 100), (80, 4, 50), (20, 3, 20)] {
    coarser = Settings { ..settings, step: max(step, settings.step) }
    moves = List.filled_by(2 * each_way + 1, i => (i - each_way) * spacing)
    center += moves.max_by(move => {
      candidate = of_millionths(center + move)
      kept = pins_kept(candidate, cues, speech, settings, pins)
      (kept, table_at(candidate, cues, speech, coarser, pins).score(), -move.abs())
    }) else panic("there's a speed")
  }

  of_millionths(center)
}

// How many of the pins, from the first, a plan can keep.
pub fn pins_kept(
  speed: Speed,
  cues: [Timing],
  speech: Speech,
  settings: Settings,
  pins: [Pin],
) -> Int {
  var count = pins.size
  while count > 0 and not table_at(speed, cues, speech, settings, pins[..count]).has_plan() {
    count -= 1
  }

  count
}

fn of_millionths(count: Int) -> Speed { speed.ratio(count, 1_000_000) else panic("it's near 1") }

// What the real search finds when nothing is ruled out.
pub fn unpruned_plan(search: Search) -> List<Stretch> {
  ceiling = Ceiling.unlimited(search.cues.size)
  solution = search.solve(Target { floor: 0, ceiling }, 1) else panic("any plan reaches zero")
  plan.best_plan(search, ceiling, solution)
}

pub data Clip { cues: List<Timing>, speech: Speech }

// Cues that may overlap, nest or be empty, and rough speech for an edit of them at this speed.
// Times are multiples of `grain`, so a large one makes ties. A typical cue is `length` long.
pub fn drawn_clip(seed: u32, count: Int, length: Int, grain: Int, truth: Speed) -> Clip {
  var rng = random.new(seed), cues = List<Timing>(), spoken = List<Span>()
  var start = 0, offset = rng.below(2 * length)
  for _ in 0..count {
    start += rng.below(if rng.below(8) == 0 { 8 * length } else { 3 * length })
    end = start + rng.below(if rng.below(12) == 0 { 8 * length } else { 2 * length })
    cue = Timing { start: start.round_down(grain), end: end.round_down(grain) }
    cues.push(cue)
    if rng.below(6) == 0 { offset += rng.between(-4 * length, 4 * length) }
    if rng.below(8) == 0 { continue }
    moved = truth.scale_cue(cue).shifted(offset + rng.below(length / 4 + 1))
    from = max(moved.start, 0).round_down(grain)
    spoken.push(Span { start: from, end: from + moved.length().round_up(grain) })
  }

  Clip { cues, speech: Speech(spoken + [Span { start: 0, end: grain }]) }
}

// Pins for about one cue in `rarity`, and at least one. Each is up to `spread` from its cue's
// start.
pub fn drawn_pins(seed: u32, cues: [Timing], rarity: Int, spread: Int) -> List<Pin> {
  var rng = random.new(seed), pins = List<Pin>()
  certain = rng.below(cues.size)
  for index, cue in cues {
    time = max(cue.start + rng.between(-spread, spread), 0).round_down([1, 250][rng.below(2)])
    if index == certain or rng.below(rarity) == 0 {
      pins.push(Pin { cue: index, time, line: 100 - index })
    }
  }

  pins
}
