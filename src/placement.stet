// Turns a plan into times that a file can hold, with one for every cue, even a removed one.
part proofs/placement

import ./alignment { Alignment }
import ./overlap
import ./plan { Stretch, are_laid_out }
import ./timeline { Span, Time, Timing, max_time }

// Its cues are in order, and so are its stretches, even with the finest step.
pub spec fn is_orderly(alignment: Alignment) -> Bool {
  cues = alignment.cues
  are_laid_out(alignment.stretches, cues, 1) and every j in 0..cues.size {
    every i in 0..j { cues[i].start <= cues[j].start }
  }
}

// Where each cue is shown, in order of time. It's none if the film has no place for the cue.
pub fn showings(alignment: Alignment) -> List<Timing?> {
  proved require is_orderly(alignment)
  claim are_shown(result, alignment.cues, alignment.stretches) and are_in_order(result)
  claim every showing in result { is_positive(showing) }

  var shown = List<Timing?>.filled(alignment.cues.size, none)
  proof stretches_keep_order(alignment)
  for stretch in alignment.stretches {
    for index in stretch.from..stretch.to {
      shown[index] = visible_part(alignment.cues[index].shifted(stretch.offset))
    }
  }

  shown
}

// Each cue of a stretch is moved by its offset, and no other cue is shown.
pub spec fn are_shown(shown: [Timing?], cues: [Span], stretches: [Stretch]) -> Bool {
  shown.size == cues.size and every i in 0..cues.size {
    (shown[i] is none or any stretch in stretches { stretch.from <= i < stretch.to })
      and every stretch in stretches {
        not stretch.from <= i < stretch.to or is_visible_part(shown[i], cues[i], stretch.offset)
      }
  }
}

pub spec fn is_visible_part(showing: Timing?, cue: Span, offset: Int) -> Bool {
  (start, end) = (max(cue.start + offset, 0), min(cue.end + offset, max_time))
  if showing is some(timing) {
    start < end and timing.start == start and timing.end == end
  } else {
    start >= end
  }
}

spec fn are_in_order(shown: [Timing?]) -> Bool {
  every j in 0..shown.size {
    every i in 0..j {
      if shown[i] is some(earlier) and shown[j] is some(later) { earlier.start <= later.start }
    }
  }
}

spec fn is_positive(showing: Timing?) -> Bool {
  if showing is some(timing) { timing.start < timing.end } else { true }
}

fn visible_part(span: Span) -> Timing? {
  start = max(span.start, 0)
  end = min(span.end, max_time)
  if start < end { Timing { start, end } } else { none }
}

// Parks each cue that has no place for one millisecond, where the last shown cue ends or the next
// one starts, whichever is first.
pub fn timings(shown: [Timing?]) -> List<Timing> {
  proved require are_in_order(shown) and every showing in shown { is_positive(showing) }
  claim result.size == shown.size
  claim every timing in result { timing.start < timing.end }
  claim every i in 0..shown.size { shown[i] is none or shown[i] == result[i] }
  claim every i in 0..shown.size { shown[i] is not none or result[i].end == result[i].start + 1 }
  claim timeline.are_in_order(result)

  var placed = List<Timing>(), previous = Timing { start: 0, end: 0 }
  for index, showing in shown {
    invariant placed.size <= index

    invariant every later in shown[index..] { (later?.start else max_time) >= previous.start }
    invariant every earlier in placed { earlier.start <= previous.start }

    timing = showing else continue
    placed.grow_to(index, parked_at(min(previous.end, timing.start)))
    placed.push(timing)
    previous = timing
  }

  placed.grow_to(shown.size, parked_at(min(previous.end, max_time - 1)))
  placed
}

fn parked_at(start: Time) -> Timing { Timing { start, end: start + 1 } }
