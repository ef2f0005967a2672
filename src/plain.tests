// The slow and obvious calculations that the tests compare the real ones with, and small inputs for
// them. Nothing here calls the program's own arithmetic.
import random
import ./pins { Pin }
import ./timeline { Span }

// An interval on a timeline so short that generated ones often touch, overlap and nest.
pub data SmallSpan { start: Int where 0 <= it <= 60, length: Int where 1 <= it <= 25 }

pub fn SmallSpan.span(self) -> Span { Span { start: @start, end: @start + @length } }

pub fn spans(pairs: [(Int, Int)]) -> List<Span> { pairs.map(((start, end)) => Span { start, end }) }

// Counts the milliseconds of the moved cue that are inside any of the intervals.
pub fn overlap(cue: Span, offset: Int, intervals: [Span]) -> Int {
  var count = 0
  for ms in cue.start + offset..cue.end + offset {
    if intervals.any(interval => interval.start <= ms < interval.end) { count += 1 }
  }

  count
}

// Whether this offset leaves the cue whole, and within half a second of any pin that it has.
pub fn keeps_pin(pins: [Pin], index: Int, cue: Span, offset: Int) -> Bool {
  pin = pins.first_where(pin => pin.cue == index) else return true
  pin.time - 500 <= cue.start + offset <= pin.time + 500
    and cue.start + offset >= 0
    and cue.end + offset < 360_000_000
}

// A problem so small that every plan for it can be tried.
pub data SmallProblem {
  small_cues: List<SmallSpan> where 1 <= it.size <= 6,
  small_speech: List<SmallSpan> where it.size <= 6,
  step: Int where 1 <= it <= 6,
  steps_each_way: Int where 0 <= it <= 10,
  penalty: Int where 0 <= it <= 8,
}

pub fn SmallProblem.cues(self) -> List<Span> {
  @small_cues.map(cue => cue.span()).sorted_by(cue => cue.start)
}

pub fn SmallProblem.intervals(self) -> List<Span> { @small_speech.map(spoken => spoken.span()) }

// Evenly drawn problems, with short cues, need breaks far more often than generated ones do.
pub fn drawn_problem(seed: u32) -> SmallProblem {
  var rng = random.new(seed)
  SmallProblem {
    small_cues: List.filled_by(6, _ => SmallSpan {
      start: rng.below(61),
      length: rng.between(1, 12),
    }),
    small_speech: List.filled_by(5, _ => SmallSpan {
      start: rng.below(61),
      length: rng.between(1, 12),
    }),
    step: rng.between(1, 4),
    steps_each_way: rng.between(3, 10),
    penalty: rng.below(5),
  }
}

pub fn SmallProblem.best_overlaps(self) -> Map<Int, Int> {
  best_overlaps(@cues(), @intervals(), @step, @steps_each_way)
}

// For each number of breaks that's possible, the most overlap that a plan with that many can have.
pub fn best_overlaps(
  cues: [Span],
  intervals: [Span],
  step: Int,
  steps_each_way: Int,
  pins: [Pin] = [],
) -> Map<Int, Int> {
  // The key is a plan's last cue, that cue's offset and the number of breaks.
  var plans = Map<(Int, Int, Int), Int>(), whole_plans = Map<Int, Int>()
  for index, cue in cues {
    for steps in -steps_each_way..=steps_each_way {
      offset = steps * step
      if not keeps_pin(pins, index, cue, offset) { continue }
      var before: List<(Int, Int)> = if index == 0 { [(0, 0)] } else { [] }
      for (last, last_offset, breaks), total in plans {
        if pins.any(pin => last < pin.cue < index) { continue }
        if last == index - 1 and last_offset == offset { before.push((breaks, total)) }
        free_from = (cues[last].end + last_offset).ceil_div(step) * step
        if last < index and free_from <= cue.start + offset { before.push((breaks + 1, total)) }
      }

      covered = overlap(cue, offset, intervals)
      for (breaks, total) in before {
        raise(edit plans.get_or_insert((index, offset, breaks), 0), total + covered)
        if index == cues.size - 1 {
          raise(edit whole_plans.get_or_insert(breaks, 0), total + covered)
        }
      }
    }
  }

  whole_plans
}

fn raise(edit best: Int, candidate: Int) { best = max(best, candidate) }

// The times of the frames that are within a few of this time, at a rate as `--fps` spells it.
pub fn frames_around(rate: Str, time: Int) -> List<Int> {
  (count, ms) = match rate {
    "23.976" => (24, 1001)
    "29.97" => (30, 1001)
    "59.94" => (60, 1001)
    else => (rate.to_int() else panic("that's no rate"), 1000)
  }

  first = max(time * count / ms - 3, 0)
  List.filled_by(8, n => (first + n) * ms).map(whole => {
    whole / count + if 2 * (whole % count) >= count { 1 } else { 0 }
  })
}

// Of two that are equally near, it's the later.
pub fn nearest_of(frames: [Int], time: Int) -> Int {
  frames.min_by(frame => ((frame - time).abs(), -frame)) else panic("there's a frame")
}
