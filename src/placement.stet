// Turns a plan into times that a file can hold, with one for every cue, even a removed one.
import ./alignment { Alignment }
import ./timeline { Span, Time, Timing, max_time }

// Where each cue is shown, in order of time. It's none if the film has no place for the cue.
pub fn showings(alignment: Alignment) -> List<Timing?> {
  claim result.size == alignment.cues.size
  claim every showing in result { is_positive(showing) }

  var shown = List<Timing?>.filled(alignment.cues.size, none)
  for stretch in alignment.stretches {
    for index in stretch.from..stretch.to {
      shown[index] = visible_part(alignment.cues[index].shifted(stretch.offset))
    }
  }

  shown
}

spec fn is_positive(showing: Timing?) -> Bool {
  if showing is some(timing) { timing.start < timing.end } else { true }
}

fn visible_part(span: Span) -> Timing? {
  claim is_positive(result)

  start = max(span.start, 0)
  end = min(span.end, max_time)
  if start < end { Timing { start, end } } else { none }
}

// Parks each cue that has no place for one millisecond, where the last shown cue ends or the next
// one starts, whichever is first.
pub fn timings(shown: [Timing?]) -> List<Timing> {
  proved require every showing in shown { is_positive(showing) }
  claim result.size == shown.size
  claim every timing in result { timing.start < timing.end }
  claim every i in 0..shown.size { shown[i] is none or shown[i] == result[i] }
  claim every i in 1..result.size { result[i - 1].start <= result[i].start }

  var placed = List<Timing>(), previous = Timing { start: 0, end: 0 }
  for index, showing in shown {
    invariant placed.size <= index
    invariant every i in 0..index {
      shown[i] is none or (i < placed.size and shown[i] == placed[i])
    }

    invariant every earlier in placed { earlier.start <= previous.start }

    timing = showing else continue
    if timing.start < previous.start { panic("the plan puts the cues out of order") }
    placed.grow_to(index, parked_at(min(previous.end, timing.start)))
    placed.push(timing)
    previous = timing
  }

  placed.grow_to(shown.size, parked_at(min(previous.end, max_time - 1)))
  placed
}

fn parked_at(start: Time) -> Timing { Timing { start, end: start + 1 } }
