// The whole job, from parsed inputs to what's written. It uses no ports.
import ./alignment { Settings }
import ./placement
import ./speech { Speech }
import ./srt { Subtitles }

pub data Repair { retimed: List<u8> }

pub fn repair(subtitles: Subtitles, speech: Speech, settings: Settings) -> Repair {
  // Every cue is written, and each ends after it starts.
  claim before Subtitles.with_timings(_, written) {
    written.size == subtitles.cues.size and every timing in written { timing.start < timing.end }
  }

  // A file's cues needn't be in order of time. They're aligned in that order, and written in
  // theirs.
  by_time = subtitles.cues.sorted_indexes((a, b) => a.timing.start < b.timing.start)
  cues = by_time.map(index => subtitles.cues[index])
  aligned = alignment.align(cues.map(cue => cue.timing), speech, settings)
  timings = placement.timings(placement.showings(aligned))

  var ranks = List.filled(subtitles.cues.size, 0)
  for rank, index in by_time { ranks[index] = rank }
  Repair { retimed: subtitles.with_timings(ranks.map(rank => timings[rank])) }
}
