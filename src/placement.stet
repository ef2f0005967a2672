// Turns a plan into times that a file can hold, with one for every cue, even a removed one.
import ./alignment { Alignment }
import ./timeline { Span, Time, Timing, max_time }

// Where each cue is shown, in order of time. It's none if the film has no place for the cue.
pub fn showings(alignment: Alignment) -> List<Timing?> {
  claim result.size == alignment.cues.size
  claim every showing in result { is_positive(showing) }

  var shown = List<Timing?>.filled(alignment.cues.size, none)
  for stretch in alignment.stretches {
    for index in stretch.from..stretch.to {
      shown[index] = visible_part(alignment.cues[index].shifted(stretch.offset))
    }
  }

  shown
}

spec fn is_positive(showing: Timing?) -> Bool {
  if showing is some(timing) { timing.start < timing.end } else { true }
}

fn visible_part(span: Span) -> Timing? {
  claim is_positive(result)

  start = max(span.start, 0)
  end = min(span.end, max_time)
  if start < end { Timing { start, end } } else { none }
}

// Parks each cue that has no place for one millisecond, where the last shown cue ends.
pub fn timings(shown: [Timing?]) -> List<Timing> {
  proved require every showing in shown { is_positive(showing) }
  claim result.size == shown.size
  claim every timing in result { timing.start < timing.end }
  claim every i in 0..shown.size { shown[i] is none or shown[i] == result[i] }
  claim every i in 1..result.size { result[i - 1].start <= result[i].start }

  var placed = List<Timing>(), parking: Time = 0
  for showing in shown {
    timing = showing else Timing { start: parking, end: parking + 1 }
    if placed.last() is some(previous) and timing.start < previous.start {
      panic("the plan puts the cues out of order")
    }

    placed.push(timing)
    if showing is not none { parking = min(timing.end, max_time - 1) }
  }

  placed
}
