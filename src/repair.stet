// The whole job, from parsed inputs to what's written. It uses no ports.
import ./alignment { Settings }
import ./placement
import ./report { Outcome }
import ./review
import ./speech { Speech }
import ./srt { Subtitles }

pub data Repair { retimed: List<u8>, report: Text }

pub fn repair(subtitles: Subtitles, speech: Speech, settings: Settings) -> Repair {
  // Every cue is written, and each ends after it starts.
  claim before Subtitles.with_timings(_, written) {
    written.size == subtitles.cues.size and every timing in written { timing.start < timing.end }
  }

  // A file's cues needn't be in order of time. They're sorted to be aligned, and then put back.
  by_time = subtitles.cues.sorted_indexes((a, b) => a.timing.start < b.timing.start)
  cues = by_time.map(index => subtitles.cues[index])
  aligned = alignment.align(cues.map(cue => cue.timing), speech, settings)
  shown = placement.showings(aligned)
  timings = placement.timings(shown)
  reasons = review.reasons(aligned, shown, speech)
  outcomes =
    List.filled_by(cues.size, i => Outcome { cue: cues[i], timing: timings[i], reason: reasons[i] })

  var ranks = List.filled(subtitles.cues.size, 0)
  for rank, index in by_time { ranks[index] = rank }
  Repair {
    retimed: subtitles.with_timings(ranks.map(rank => timings[rank])),
    report: report.text(aligned, outcomes, speech),
  }
}
