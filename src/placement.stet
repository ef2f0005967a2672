// Turns a plan into times that a file can hold, with one for every cue, even a removed one.
part proofs/placement

import ./alignment { Alignment }
import ./frames { Rate }
import ./input { BadLine }
import ./overlap
import ./pins { leeway }
import ./plan { Stretch, are_laid_out }
import ./rulings { Ruling }
import ./timeline { Span, Time, Timing, max_time }

// Its cues are in order, and so are its stretches, even with the finest step.
pub spec fn is_orderly(alignment: Alignment) -> Bool {
  cues = alignment.cues
  are_laid_out(alignment.stretches, cues, 1) and every j in 0..cues.size {
    every i in 0..j { cues[i].start <= cues[j].start }
  }
}

// Where each cue is shown, in order of time. It's none if the film has no place for the cue.
pub fn showings(alignment: Alignment) -> List<Timing?> {
  proved require is_orderly(alignment)
  claim are_shown(result, alignment.cues, alignment.stretches) and are_in_order(result)
  claim every showing in result { is_positive(showing) }

  var shown = List<Timing?>.filled(alignment.cues.size, none)
  proof stretches_keep_order(alignment)
  for stretch in alignment.stretches {
    for index in stretch.from..stretch.to {
      shown[index] = visible_part(alignment.cues[index].shifted(stretch.offset))
    }
  }

  shown
}

// Each cue of a stretch is moved by its offset, and no other cue is shown.
pub spec fn are_shown(shown: [Timing?], cues: [Span], stretches: [Stretch]) -> Bool {
  shown.size == cues.size and every i in 0..cues.size {
    (shown[i] is none or any stretch in stretches { stretch.from <= i < stretch.to })
      and every stretch in stretches {
        not stretch.from <= i < stretch.to or is_visible_part(shown[i], cues[i], stretch.offset)
      }
  }
}

pub spec fn is_visible_part(showing: Timing?, cue: Span, offset: Int) -> Bool {
  (start, end) = (max(cue.start + offset, 0), min(cue.end + offset, max_time))
  if showing is some(timing) {
    start < end and timing.start == start and timing.end == end
  } else {
    start >= end
  }
}

spec fn are_in_order(shown: [Timing?]) -> Bool {
  every j in 0..shown.size {
    every i in 0..j {
      if shown[i] is some(earlier) and shown[j] is some(later) { earlier.start <= later.start }
    }
  }
}

spec fn is_positive(showing: Timing?) -> Bool {
  if showing is some(timing) { timing.start < timing.end } else { true }
}

fn visible_part(span: Span) -> Timing? {
  start = max(span.start, 0)
  end = min(span.end, max_time)
  if start < end { Timing { start, end } } else { none }
}

// The timing to write for each cue, in order of time. It's on frames if there's a rate.
pub fn written_timings(shown: [Timing?], rulings: [Ruling], fps: Rate?) -> List<Timing> {
  proved require rulings.size == shown.size
  proved require are_in_order(shown) and every showing in shown { is_positive(showing) }
  proved require every i in 0..shown.size { is_near_pin(shown[i], rulings[i]) }

  if fps is some(rate) { timings(on_frames(shown, rulings, rate)) } else { timings(shown) }
}

// Moves each start and end to its nearest frame, or else as far as it takes to keep the pins, the
// order and a positive length. It fails with the first pin that no frames can keep.
pub fn on_frames(shown: [Timing?], rulings: [Ruling], rate: Rate) -> List<Timing?> {
  require rulings.size == shown.size
  proved require are_in_order(shown) and every showing in shown { is_positive(showing) }
  proved require every i in 0..shown.size { is_near_pin(shown[i], rulings[i]) }
  claim if succeeds { result.size == shown.size and are_in_order(result) }
  claim if succeeds {
    every i in 0..shown.size {
      is_framed(result[i], shown[i], rate) and is_near_pin(result[i], rulings[i])
    }
  }

  // It only refuses two pins that leave no frames to start on in order, whatever the plan.
  claim if fails {
    any j in 0..shown.size {
      any i in 0..j { leave_no_frame(rulings[i], rulings[j], rate) }
    }
  }

  proof rate.two_gaps_are_close()
  last_end = rate.at_or_before(max_time)
  starts = unlate_starts(shown, rulings, rate, rate.at_or_before(last_end - 1))
  var framed = List<Timing?>.filled(shown.size, none), start = 0
  spec var setter = -1  // The cue that last raised `start`.
  for index, showing in shown {
    invariant every i in 0..index {
      is_framed(framed[i], shown[i], rate) and is_near_pin(framed[i], rulings[i])
    }

    invariant are_in_order(framed) and every earlier in framed { (earlier?.start else 0) <= start }
    invariant -1 <= setter < index and 0 <= start < last_end
    invariant if setter < 0 {
      start == 0
    } else {
      shown[setter] is some(own)
        and rate.is_frame(start)
        and start < own.start + rate.gap()
        and (start == starts[setter] or is_first_for(start, rulings[setter], rate))
    }

    timing = showing else continue
    spec setter = if starts[index] >= start { index } else { setter }
    start = max(start, starts[index])
    if rulings[index] is :pinned(time, line) {
      earliest = rate.at_or_after(max(time - leeway, 0))
      spec setter = if earliest > start { index } else { setter }
      start = max(start, earliest)
      if start > time + leeway { fail BadLine { number: line, problem: :frameless_pin } }
    }

    end = max(min(rate.nearest(timing.end), last_end), rate.at_or_after(start + 1))
    framed[index] = Timing { start, end }
  }

  framed
}

pub spec fn is_framed(framed: Timing?, showing: Timing?, rate: Rate) -> Bool {
  some(timing) = showing else return framed is none
  framed is some(moved)
    and moved.start < moved.end
    and rate.stands_for(moved.start, timing.start)
    and rate.stands_for(moved.end, timing.end)
}

pub spec fn is_near_pin(showing: Timing?, ruling: Ruling) -> Bool {
  :pinned(time, _) = ruling else return true
  showing is some(timing) and (timing.start - time).abs() <= 500
}

spec fn leave_no_frame(earlier: Ruling, later: Ruling, rate: Rate) -> Bool {
  (:pinned(first, _), :pinned(second, _)) = (earlier, later) else return false
  every time: Int {
    not (rate.is_frame(time) and max(first - 500, 0) <= time <= second + 500)
  }
}

// Each shown cue's nearest frame to start on, unless that's too late for its pin or a later cue's.
fn unlate_starts(shown: [Timing?], rulings: [Ruling], rate: Rate, last_start: Int) -> List<Int> {
  proved require rulings.size == shown.size and are_in_order(shown)
  proved require every i in 0..shown.size { is_near_pin(shown[i], rulings[i]) }
  proved require rate.is_frame(last_start) and last_start >= 0
  claim result.size == shown.size
  claim every i in 0..shown.size { is_unlate(result[i], shown[i], rulings[i], rate, last_start) }
  claim every j in 0..shown.size {
    every i in 0..j {
      shown[i] is none or shown[j] is none or result[i] <= result[j]
    }
  }

  var starts = List.filled(shown.size, 0), start = last_start
  for index, showing in reverse shown {
    invariant starts.size == shown.size and rate.is_frame(start) and 0 <= start <= last_start
    invariant every i in 0..index {
      if shown[i] is some(earlier) { min(earlier.start - rate.gap() + 1, last_start) <= start }
    }

    invariant every j in index..shown.size {
      is_unlate(starts[j], shown[j], rulings[j], rate, last_start)
        and (shown[j] is none or start <= starts[j])
    }

    timing = showing else continue
    start = min(start, rate.nearest(timing.start))
    if rulings[index] is :pinned(time, _) { start = min(start, rate.at_or_before(time + leeway)) }
    starts[index] = start
  }

  starts
}

// Parks each cue that has no place for one millisecond, where the last shown cue ends or the next
// one starts, whichever is first.
pub fn timings(shown: [Timing?]) -> List<Timing> {
  proved require are_in_order(shown) and every showing in shown { is_positive(showing) }
  claim result.size == shown.size
  claim every timing in result { timing.start < timing.end }
  claim every i in 0..shown.size { shown[i] is none or shown[i] == result[i] }
  claim every i in 0..shown.size { shown[i] is not none or result[i].end == result[i].start + 1 }
  claim timeline.are_in_order(result)

  var placed = List<Timing>(), previous = Timing { start: 0, end: 0 }
  for index, showing in shown {
    invariant placed.size <= index

    invariant every later in shown[index..] { (later?.start else max_time) >= previous.start }
    invariant every earlier in placed { earlier.start <= previous.start }

    timing = showing else continue
    placed.grow_to(index, parked_at(min(previous.end, timing.start)))
    placed.push(timing)
    previous = timing
  }

  placed.grow_to(shown.size, parked_at(min(previous.end, max_time - 1)))
  placed
}

fn parked_at(start: Time) -> Timing { Timing { start, end: start + 1 } }
