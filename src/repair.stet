// The whole job, from parsed inputs to what's written. It uses no ports.
import ./alignment { Settings }
import ./placement
import ./report { Outcome }
import ./review
import ./speech { Speech }
import ./srt { Cue, Subtitles }
import ./timeline { Timing }

pub data Repair { retimed: List<u8>, report: Text }

spec fn keeps_order(cues: [Cue], written: [Timing]) -> Bool {
  written.size == cues.size and every i, one in cues {
    every j, other in cues {
      if (one.timing.start, i) < (other.timing.start, j) { written[i].start <= written[j].start }
    }
  }
}

pub fn repair(subtitles: Subtitles, speech: Speech, settings: Settings) -> Repair {
  // Every cue is written, and each ends after it starts.
  claim before Subtitles.with_timings(_, written) {
    written.size == subtitles.cues.size and every timing in written { timing.start < timing.end }
  }

  // No cue starts before one that it used to follow. Of two that tied, that's the later in the
  // file.
  claim before Subtitles.with_timings(_, written) { keeps_order(subtitles.cues, written) }

  // A file's cues needn't be in order of time. They're sorted to be aligned, and then put back.
  by_time = subtitles.cues.sorted_indexes((a, b) => a.timing.start < b.timing.start)
  cues = by_time.map(index => subtitles.cues[index])
  given = cues.map(cue => cue.timing)
  aligned = alignment.align(given, speech, settings)
  proof placement.aligned_is_orderly(aligned, given, settings.step)
  shown = placement.showings(aligned)
  timings = placement.timings(shown)
  reasons = review.reasons(aligned, shown, speech)
  outcomes =
    List.filled_by(cues.size, i => Outcome { cue: cues[i], timing: timings[i], reason: reasons[i] })

  var ranks = List.filled(subtitles.cues.size, 0)
  for rank, index in by_time {
    invariant ranks.size == by_time.size
      and every earlier in 0..rank { ranks[by_time[earlier]] == earlier }

    ranks[index] = rank
  }

  prove every index in 0..ranks.size {
    0 <= ranks[index] < ranks.size and by_time[ranks[index]] == index
  }

  Repair {
    retimed: subtitles.with_timings(ranks.map(rank => timings[rank])),
    report: report.text(aligned, outcomes, speech),
  }
}
