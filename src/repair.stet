// The whole job, from parsed inputs to what's written. It uses no ports.
part proofs/repair

import ./alignment { Alignment, Settings, Unalignable }
import ./frames { Rate }
import ./lineup { Entry, Lineup, are_rising, is_pin_of, ruling_at }
import ./overlap
import ./pins { Pin }
import ./placement { is_visible_part }
import ./plan
import ./report { Outcome, lists_removed, lists_very_long, warns_of_length }
import ./review { Reason }
import ./rulings { Ruling }
import ./speech { Speech }
import ./srt { Cue, Subtitles }
import ./timeline { Span, Timing }

// The claims also know the alignment, the frame rate, and each cue's new timing and its rank among
// the cues that were aligned, which a cut one lacks.
pub data Repair {
  retimed: List<u8>,
  report: Text,
  timings: ProofOnly<List<Timing>>,
  ranks: ProofOnly<List<Int?>>,
  aligned: ProofOnly<Alignment>,
  fps: ProofOnly<Rate?>,
}

pub spec fn Repair.keeps_the_rules(self, subtitles: Subtitles, rulings: [Ruling]?) -> Bool {
  cues = subtitles.cues
  @timings.size == cues.size
    and @ranks.size == cues.size
    // No cue is lost, and every byte but its times is as it was.
    and @retimed == subtitles.rewritten(@timings)
    // Each cue ends after it starts.
    and (every timing in @timings { timing.start < timing.end })
    // No cue starts before one that it used to follow. Of two that tied, that's the later in the
    // file.
    and (every i, one in cues {
      every j, other in cues {
        if (one.timing.start, i) < (other.timing.start, j) {
          are_rising(@ranks[i], @ranks[j]) and @timings[i].start <= @timings[j].start
        }
      }
    })
    // The list begins with a warning about length if any cue is over a minute long, and only then.
    and warns_of_length(@report.bytes) == (any cue in cues { is_over_a_minute(cue) })
    // Each cue moves with its stretch. One that has no place is listed as removed, and any other
    // that's over a minute long is listed as very long. A cut cue is always removed, and a pinned
    // one never is.
    and every i, cue in cues { @obeys(ruling_at(rulings, i), cue, @ranks[i], @timings[i]) }
}

spec fn Repair.obeys(self, ruling: Ruling, cue: Cue, rank: Int?, timing: Timing) -> Bool {
  some(own) = rank else return ruling is :cut and @removes(cue, timing)
  @accounts_for(cue, own, timing) and match ruling {
    :free => true
    :pinned(time, _) => (timing.start - time).abs() <= 500 and @is_whole(cue, own, timing)
    :cut => false
  }
}

// Whether both of its ends have moved by its stretch's offset, with neither cut short.
spec fn Repair.is_whole(self, cue: Cue, rank: Int, timing: Timing) -> Bool {
  any stretch in @aligned.stretches {
    stretch.from <= rank < stretch.to
      and stands_for(@fps, timing.start, @aligned.speed.scaled(cue.timing.start) + stretch.offset)
      and stands_for(@fps, timing.end, @aligned.speed.scaled_end(cue.timing) + stretch.offset)
  }
}

// A time is written as it is, unless there's a frame rate. It's then on a frame that's close by.
spec fn stands_for(fps: Rate?, written: Int, time: Int) -> Bool {
  if fps is some(rate) { rate.stands_for(written, time) } else { written == time }
}

spec fn shows(fps: Rate?, timing: Timing, span: Span, offset: Int) -> Bool {
  (start, end) = (max(span.start + offset, 0), min(span.end + offset, timeline.max_time))
  start < end and stands_for(fps, timing.start, start) and stands_for(fps, timing.end, end)
}

// Whether each cue that was aligned is one of the file's, and each pin is one of the rulings.
spec fn Repair.adds_nothing(self, pins: [Pin], rulings: [Ruling]?) -> Bool {
  (every rank in 0..@aligned.cues.size {
    any own in @ranks { own == rank }
  })
    and every pin in pins {
      any i in 0..@ranks.size { is_pin_of(pin, ruling_at(rulings, i), @ranks[i]) }
    }
}

spec fn Repair.removes(self, cue: Cue, timing: Timing) -> Bool {
  timing.end == timing.start + 1 and lists_removed(@report.bytes, cue, timing)
}

spec fn Repair.accounts_for(self, cue: Cue, rank: Int, timing: Timing) -> Bool {
  some(span) = @aligned.cues.get(rank) else return false
  (speed, own) = (@aligned.speed, @aligned.stretches.filter(part => part.from <= rank < part.to))
  if span.start != speed.scaled(cue.timing.start) { return false }
  if span.end != speed.scaled_end(cue.timing) { return false }
  if any stretch in own { shows(@fps, timing, span, stretch.offset) } {
    return not is_over_a_minute(cue) or lists_very_long(@report.bytes, cue, timing)
  }

  (every stretch in own { is_visible_part(none, span, stretch.offset) }) and @removes(cue, timing)
}

spec fn is_over_a_minute(cue: Cue) -> Bool { cue.timing.end - cue.timing.start > 60_000 }

// If there's a pins file, it has given a ruling for each cue. A frame rate has no say in the plan
// or in the reasons for review.
pub fn repair(
  subtitles: Subtitles,
  speech: Speech,
  settings: Settings,
  rulings: [Ruling]? = none,
  fps: Rate? = none,
) -> Repair {
  require rulings is none or rulings?.size == subtitles.cues.size

  // Every cue is written, and each ends after it starts.
  claim before Subtitles.with_timings(_, written) {
    written.size == subtitles.cues.size and every timing in written { timing.start < timing.end }
  }

  // No other cue is called very long.
  claim before report.text(listed, _, _, _, _) {
    every outcome in listed {
      if outcome.reason == :very_long { is_over_a_minute(outcome.cue) }
    }
  }

  claim if succeeds {
    result.fps == fps and result.keeps_the_rules(subtitles, rulings)
  }

  claim if succeeds {
    any alignment.align(_, spoken, used, pinned) returned aligned {
      identical(spoken, speech)
        and used == settings
        and aligned == result.aligned
        and result.adds_nothing(pinned, rulings)
    }
  }

  lineup = Lineup(subtitles.cues, rulings)
  if lineup.uncut.is_empty() and not subtitles.cues.is_empty() { fail Unalignable.all_cut }
  aligned = alignment.align(lineup.uncut, speech, settings, lineup.pins)
  outcomes = outcomes_of(lineup, aligned, speech, settings, fps)
  in_file = lineup.in_file_order(outcomes)
  written = in_file.map(outcome => outcome.timing)
  repaired = Repair {
    retimed: subtitles.with_timings(written),
    report: report.text(outcomes, aligned, subtitles, speech, rulings),
    timings: proof_only(written),
    ranks: proof_only(in_file.map(outcome => outcome.rank)),
    aligned: proof_only(aligned),
    fps: proof_only(fps),
  }

  prove every i, entry in lineup.entries {
    repaired.ranks[entry.place] == entry.rank
      and repaired.timings[entry.place] == outcomes[i].timing
  }

  prove every i, entry in lineup.entries {
    repaired.obeys(entry.ruling, entry.cue, entry.rank, outcomes[i].timing)
  } by {
    repaired.obeys_entry(lineup, i, outcomes[i], settings.step)
  }

  prove repaired.adds_nothing(lineup.pins, rulings)
  repaired
}

// What becomes of each of the lineup's entries.
fn outcomes_of(
  lineup: Lineup,
  aligned: Alignment,
  speech: Speech,
  settings: Settings,
  fps: Rate?,
) -> List<Outcome> {
  proved require lineup.is_ranked() and timeline.are_in_order(lineup.uncut)
  proved require is_plan_for(aligned, lineup, settings.step)
  claim if succeeds {
    result.size == lineup.entries.size
      and every i, entry in lineup.entries { is_outcome_of(result[i], entry, aligned, fps) }
  }

  claim if succeeds {
    every j, later in result {
      every i in 0..j { result[i].timing.start <= later.timing.start }
    }
  }

  proof placement.aligned_is_orderly(aligned, lineup.uncut, settings.step)
  shown = placement.showings(aligned)
  timings = placement.written_timings(
    lineup.entries.map(entry => shown[try entry.rank]),
    lineup.entries.map(entry => entry.ruling),
    fps,
  )
  reasons = review.reasons(aligned, lineup.uncut, shown, lineup.pins, speech, settings.max_offset)
  List.filled_by(timings.size, i => {
    Entry { cue, rank, .. } = lineup.entries[i]
    reason = if rank is some(own) { reasons[own] } else { Reason.removed }
    Outcome { cue, rank, timing: timings[i], reason }
  })
}
