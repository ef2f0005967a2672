// Turns a plan into times that a file can hold, with one for every cue, even a removed one.
part proofs/placement

import ./alignment { Alignment }
import ./frames { Rate }
import ./input { BadLine }
import ./overlap
import ./pins { leeway }
import ./plan { Stretch, are_laid_out }
import ./rulings { Ruling }
import ./timeline { Span, Time, Timing, max_time }

// Its cues are in order, and so are its stretches, even with the finest step.
pub spec fn is_orderly(alignment: Alignment) -> Bool {
  cues = alignment.cues
  are_laid_out(alignment.stretches, cues, 1) and every j in 0..cues.size {
    every i in 0..j { cues[i].start <= cues[j].start }
  }
}

// Where each cue is shown, in order of time. It's none if the film has no place for the cue.
pub fn showings(alignment: Alignment) -> List<Timing?> {
  proved require is_orderly(alignment)
  claim are_shown(result, alignment.cues, alignment.stretches) and are_in_order(result)
  claim every showing in result { is_positive(showing) }

  var shown = List<Timing?>.filled(alignment.cues.size, none)
  proof stretches_keep_order(alignment)
  for stretch in alignment.stretches {
    for index in stretch.from..stretch.to {
      shown[index] = visible_part(alignment.cues[index].shifted(stretch.offset))
    }
  }

  shown
}

// Each cue of a stretch is moved by its offset, and no other cue is shown.
pub spec fn are_shown(shown: [Timing?], cues: [Span], stretches: [Stretch]) -> Bool {
  shown.size == cues.size and every i in 0..cues.size {
    (shown[i] is none or any stretch in stretches { stretch.from <= i < stretch.to })
      and every stretch in stretches {
        not stretch.from <= i < stretch.to or is_visible_part(shown[i], cues[i], stretch.offset)
      }
  }
}

pub spec fn is_visible_part(showing: Timing?, cue: Span, offset: Int) -> Bool {
  (start, end) = (max(cue.start + offset, 0), min(cue.end + offset, max_time))
  if showing is some(timing) {
    start < end and timing.start == start and timing.end == end
  } else {
    start >= end
  }
}

spec fn are_in_order(shown: [Timing?]) -> Bool {
  every j in 0..shown.size {
    every i in 0..j {
      if shown[i] is some(earlier) and shown[j] is some(later) { earlier.start <= later.start }
    }
  }
}

spec fn is_positive(showing: Timing?) -> Bool {
  if showing is some(timing) { timing.start < timing.end } else { true }
}

fn visible_part(span: Span) -> Timing? {
  start = max(span.start, 0)
  end = min(span.end, max_time)
  if start < end { Timing { start, end } } else { none }
}

// Moves each start and end to its nearest frame, or else as far as it takes to keep the pins, the
// order and a positive length. It fails with the first pin that no frames can keep.
pub fn on_frames(shown: [Timing?], rulings: [Ruling], rate: Rate) -> List<Timing?> {
  require rulings.size == shown.size

  last_end = rate.at_or_before(max_time)
  starts = unlate_starts(shown, rulings, rate, rate.at_or_before(last_end - 1))
  var framed = List<Timing?>.filled(shown.size, none), start = 0
  for index, showing in shown {
    timing = showing else continue
    start = max(start, starts[index])
    if rulings[index] is :pinned(time, line) {
      start = max(start, rate.at_or_after(max(time - leeway, 0)))
      if start > time + leeway { fail BadLine { number: line, problem: :frameless_pin } }
    }

    end = max(min(rate.nearest(timing.end), last_end), rate.at_or_after(start + 1))
    framed[index] = Timing { start, end }
  }

  framed
}

// Each shown cue's nearest frame to start on, unless that's too late for its pin or a later cue's.
fn unlate_starts(shown: [Timing?], rulings: [Ruling], rate: Rate, last_start: Int) -> List<Int> {
  var starts = List.filled(shown.size, 0), start = last_start
  for index, showing in reverse shown {
    timing = showing else continue
    start = min(start, rate.nearest(timing.start))
    if rulings[index] is :pinned(time, _) { start = min(start, rate.at_or_before(time + leeway)) }
    starts[index] = start
  }

  starts
}

// Parks each cue that has no place for one millisecond, where the last shown cue ends or the next
// one starts, whichever is first.
pub fn timings(shown: [Timing?]) -> List<Timing> {
  proved require are_in_order(shown) and every showing in shown { is_positive(showing) }
  claim result.size == shown.size
  claim every timing in result { timing.start < timing.end }
  claim every i in 0..shown.size { shown[i] is none or shown[i] == result[i] }
  claim every i in 0..shown.size { shown[i] is not none or result[i].end == result[i].start + 1 }
  claim timeline.are_in_order(result)

  var placed = List<Timing>(), previous = Timing { start: 0, end: 0 }
  for index, showing in shown {
    invariant placed.size <= index

    invariant every later in shown[index..] { (later?.start else max_time) >= previous.start }
    invariant every earlier in placed { earlier.start <= previous.start }

    timing = showing else continue
    placed.grow_to(index, parked_at(min(previous.end, timing.start)))
    placed.push(timing)
    previous = timing
  }

  placed.grow_to(shown.size, parked_at(min(previous.end, max_time - 1)))
  placed
}

fn parked_at(start: Time) -> Timing { Timing { start, end: start + 1 } }
