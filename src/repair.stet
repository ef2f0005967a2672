// The whole job, from parsed inputs to what's written. It uses no ports.
import ./alignment { Alignment, Settings }
import ./placement { is_visible_part }
import ./report { Outcome, lists_removed, lists_very_long, warns_of_length }
import ./review
import ./speech { Speech }
import ./srt { Cue, Subtitles }
import ./timeline { Timing }

// The claims also know each cue's new timing and its rank in order of time, and the alignment.
pub data Repair {
  retimed: List<u8>,
  report: Text,
  timings: ProofOnly<List<Timing>>,
  ranks: ProofOnly<List<Int>>,
  aligned: ProofOnly<Alignment>,
}

pub spec fn Repair.keeps_the_rules(self, subtitles: Subtitles) -> Bool {
  cues = subtitles.cues
  @timings.size == cues.size
    and @ranks.size == cues.size
    // No cue is lost, and every byte but its times is as it was.
    and @retimed == subtitles.rewritten(@timings)
    // Each cue ends after it starts.
    and (every timing in @timings { timing.start < timing.end })
    // No cue starts before one that it used to follow. Of two that tied, that's the later in the
    // file.
    and (every i, one in cues {
      every j, other in cues {
        if (one.timing.start, i) < (other.timing.start, j) {
          @ranks[i] < @ranks[j] and @timings[i].start <= @timings[j].start
        }
      }
    })
    // The list begins with a warning about length if any cue is over a minute long, and only then.
    and warns_of_length(@report.bytes) == (any cue in cues { is_over_a_minute(cue) })
    // Each cue moves with its stretch. One that has no place is listed as removed, and any other
    // that's over a minute long is listed as very long.
    and every i, cue in cues { @accounts_for(cue, @ranks[i], @timings[i]) }
}

spec fn Repair.accounts_for(self, cue: Cue, rank: Int, timing: Timing) -> Bool {
  some(span) = @aligned.cues.get(rank) else return false
  (speed, own) = (@aligned.speed, @aligned.stretches.filter(part => part.from <= rank < part.to))
  if span.start != speed.scaled(cue.timing.start) { return false }
  if span.end != speed.scaled_end(cue.timing) { return false }
  if any stretch in own { is_visible_part(timing, span, stretch.offset) } {
    return not is_over_a_minute(cue) or lists_very_long(@report.bytes, cue, timing)
  }

  (every stretch in own { is_visible_part(none, span, stretch.offset) })
    and timing.end == timing.start + 1
    and lists_removed(@report.bytes, cue, timing)
}

spec fn is_over_a_minute(cue: Cue) -> Bool { cue.timing.end - cue.timing.start > 60_000 }

pub fn repair(subtitles: Subtitles, speech: Speech, settings: Settings) -> Repair {
  // Every cue is written, and each ends after it starts.
  claim before Subtitles.with_timings(_, written) {
    written.size == subtitles.cues.size and every timing in written { timing.start < timing.end }
  }

  // No other cue is called very long.
  claim before report.text(_, listed, _, _) {
    every outcome in listed {
      if outcome.reason == :very_long { is_over_a_minute(outcome.cue) }
    }
  }

  claim if succeeds { result.keeps_the_rules(subtitles) }
  claim if succeeds {
    any alignment.align(_, spoken, used) returned aligned {
      identical(spoken, speech) and used == settings and aligned == result.aligned
    }
  }

  // A file's cues needn't be in order of time. They're sorted to be aligned, and then put back.
  by_time = subtitles.cues.sorted_indexes((a, b) => a.timing.start < b.timing.start)
  cues = by_time.map(index => subtitles.cues[index])
  given = cues.map(cue => cue.timing)
  aligned = alignment.align(given, speech, settings)
  proof placement.aligned_is_orderly(aligned, given, settings.step)
  shown = placement.showings(aligned)
  timings = placement.timings(shown)
  reasons = review.reasons(aligned, given, shown, speech, settings.max_offset)
  outcomes =
    List.filled_by(cues.size, i => Outcome { cue: cues[i], timing: timings[i], reason: reasons[i] })

  var ranks = List.filled(subtitles.cues.size, 0)
  for rank, index in by_time {
    invariant ranks.size == by_time.size
      and every earlier in 0..rank { ranks[by_time[earlier]] == earlier }

    ranks[index] = rank
  }

  prove every index in 0..ranks.size {
    0 <= ranks[index] < ranks.size and by_time[ranks[index]] == index
  }

  written = ranks.map(rank => timings[rank])
  repaired = Repair {
    retimed: subtitles.with_timings(written),
    report: report.text(aligned, outcomes, speech, subtitles.is_renumbered),
    timings: proof_only(written),
    ranks: proof_only(ranks),
    aligned: proof_only(aligned),
  }

  prove every i, cue in subtitles.cues { repaired.accounts_for(cue, ranks[i], written[i]) }

  repaired
}
