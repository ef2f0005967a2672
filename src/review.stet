// Decides which cues a person should look at.
import ./alignment { Alignment }
import ./chance { is_weak_match }
import ./pins { Pin, is_pinned }
import ./speech { Speech }
import ./timeline { Span, Time, Timing }

pub table Reason | label: Str {
  removed        | "removed"
  very_long      | "very long"
  near_edit      | "near an edit"
  shortened      | "shortened"
  little_speech  | "little speech"
  weak_match     | "weak match"
}

// For each rank, why that cue needs review, if it does. The given timings are the input file's.
pub fn reasons(
  alignment: Alignment,
  given: [Timing],
  shown: [Timing?],
  pins: [Pin],
  speech: Speech,
  max_offset: Time,
) -> List<Reason?> {
  require given.size == shown.size
  claim result.size == shown.size
  claim every i in 0..shown.size { (shown[i] is none) == (result[i] is some(:removed)) }
  claim every i in 0..shown.size {
    (shown[i] is not none and given[i].is_very_long()) == (result[i] is some(:very_long))
  }

  weak = alignment.stretches.filter(stretch => {
    is_weak_match(alignment.cues[stretch.from..stretch.to], stretch.offset, speech, max_offset)
  })

  List.filled_by(shown.size, index => {
    timing = shown[index] else return Reason.removed
    span = Span { start: timing.start, end: timing.end }
    if given[index].is_very_long() {
      :very_long
    } else if alignment.doubts.any(gap => gap.from <= index < gap.to) {
      :near_edit
    } else if span.length() < alignment.cues[index].length() {
      :shortened
    } else if has_little_speech(span, speech) {
      :little_speech
    } else if weak.any(stretch => stretch.from <= index < stretch.to)
        and not is_pinned(pins, index) {
      :weak_match
    } else {
      none
    }
  })
}

// This is the only sign of a scene that was cut from the film's start or end, as no break marks it.
fn has_little_speech(cue: Span, speech: Speech) -> Bool { 4 * speech.overlap(cue) < cue.length() }
