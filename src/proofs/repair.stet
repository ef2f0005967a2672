// Why the outcomes of a lineup's entries keep the rules.
part of repair

spec fn is_plan_for(aligned: Alignment, lineup: Lineup, step: overlap.Step) -> Bool {
  aligned.is_of(lineup.uncut, step) and plan.are_kept(lineup.pins, aligned.stretches, aligned.cues)
}

// Whether the cue has moved with its stretch, or else is parked, and has the reason that goes with
// that.
spec fn is_outcome_of(outcome: Outcome, entry: Entry, aligned: Alignment, fps: Rate?) -> Bool {
  Outcome { timing, reason, .. } = outcome
  if not identical(outcome.cue, entry.cue) or outcome.rank != entry.rank { return false }
  if timing.start >= timing.end or not placement.is_near_pin(timing, entry.ruling) { return false }
  is_parked = reason == :removed and timing.end == timing.start + 1
  some(rank) = entry.rank else return is_parked
  some(span) = aligned.cues.get(rank) else return false
  if reason == :removed {
    is_parked and every stretch in aligned.stretches {
      not stretch.from <= rank < stretch.to or is_visible_part(none, span, stretch.offset)
    }
  } else {
    (reason == :very_long) == is_over_a_minute(entry.cue) and any stretch in aligned.stretches {
      stretch.from <= rank < stretch.to and shows(fps, timing, span, stretch.offset)
    }
  }
}

proof fn Repair.obeys_entry(self, lineup: Lineup, at: Int, outcome: Outcome, step: overlap.Step) {
  require lineup.is_ranked(), is_plan_for(@aligned, lineup, step), 0 <= at < lineup.entries.size

  spec entry = lineup.entries[at]

  require is_outcome_of(outcome, entry, @aligned, @fps)
  require if outcome.reason == :removed {
    lists_removed(@report.bytes, outcome.cue, outcome.timing)
  }

  require if outcome.reason == :very_long {
    lists_very_long(@report.bytes, outcome.cue, outcome.timing)
  }

  claim @obeys(entry.ruling, entry.cue, entry.rank, outcome.timing)
}
