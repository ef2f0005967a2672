// The whole job, from parsed inputs to what's written. It uses no ports.
import ./alignment { Alignment, Settings, Unalignable }
import ./frames { Rate }
import ./pins { Pin }
import ./placement { is_visible_part }
import ./report { Outcome, lists_removed, lists_very_long, warns_of_length }
import ./review { Reason }
import ./rulings { Ruling }
import ./speech { Speech }
import ./srt { Cue, Subtitles }
import ./timeline { Span, Timing }

// The claims also know the alignment, the frame rate, and each cue's new timing and its rank among
// the cues that were aligned, which a cut one lacks.
pub data Repair {
  retimed: List<u8>,
  report: Text,
  timings: ProofOnly<List<Timing>>,
  ranks: ProofOnly<List<Int?>>,
  aligned: ProofOnly<Alignment>,
  fps: ProofOnly<Rate?>,
}

pub spec fn Repair.keeps_the_rules(self, subtitles: Subtitles, rulings: [Ruling]?) -> Bool {
  cues = subtitles.cues
  @timings.size == cues.size
    and @ranks.size == cues.size
    // No cue is lost, and every byte but its times is as it was.
    and @retimed == subtitles.rewritten(@timings)
    // Each cue ends after it starts.
    and (every timing in @timings { timing.start < timing.end })
    // No cue starts before one that it used to follow. Of two that tied, that's the later in the
    // file.
    and (every i, one in cues {
      every j, other in cues {
        if (one.timing.start, i) < (other.timing.start, j) {
          are_rising(@ranks[i], @ranks[j]) and @timings[i].start <= @timings[j].start
        }
      }
    })
    // The list begins with a warning about length if any cue is over a minute long, and only then.
    and warns_of_length(@report.bytes) == (any cue in cues { is_over_a_minute(cue) })
    // Each cue moves with its stretch. One that has no place is listed as removed, and any other
    // that's over a minute long is listed as very long. A cut cue is always removed, and a pinned
    // one never is.
    and every i, cue in cues { @obeys(ruling_at(rulings, i), cue, @ranks[i], @timings[i]) }
}

spec fn Repair.obeys(self, ruling: Ruling, cue: Cue, rank: Int?, timing: Timing) -> Bool {
  some(own) = rank else return ruling is :cut and @removes(cue, timing)
  @accounts_for(cue, own, timing) and match ruling {
    :free => true
    :pinned(time, _) => (timing.start - time).abs() <= 500 and @is_whole(cue, own, timing)
    :cut => false
  }
}

// Whether both of its ends have moved by its stretch's offset, with neither cut short.
spec fn Repair.is_whole(self, cue: Cue, rank: Int, timing: Timing) -> Bool {
  any stretch in @aligned.stretches {
    stretch.from <= rank < stretch.to
      and @stands_for(timing.start, @aligned.speed.scaled(cue.timing.start) + stretch.offset)
      and @stands_for(timing.end, @aligned.speed.scaled_end(cue.timing) + stretch.offset)
  }
}

// A time is written as it is, unless there's a frame rate. It's then on a frame that's close by.
spec fn Repair.stands_for(self, written: Int, time: Int) -> Bool {
  if @fps is some(rate) { rate.stands_for(written, time) } else { written == time }
}

spec fn Repair.shows(self, timing: Timing, span: Span, offset: Int) -> Bool {
  (start, end) = (max(span.start + offset, 0), min(span.end + offset, timeline.max_time))
  start < end and @stands_for(timing.start, start) and @stands_for(timing.end, end)
}

// Whether each cue that was aligned is one of the file's, and each pin is one of the rulings.
spec fn Repair.adds_nothing(self, pins: [Pin], rulings: [Ruling]?) -> Bool {
  (every rank in 0..@aligned.cues.size {
    any own in @ranks { own == rank }
  })
    and every pin in pins {
      any i in 0..@ranks.size { is_pin_of(pin, ruling_at(rulings, i), @ranks[i]) }
    }
}

spec fn is_pin_of(pin: Pin, ruling: Ruling, rank: Int?) -> Bool {
  rank == pin.cue and ruling is :pinned(time, line) and time == pin.time and line == pin.line
}

spec fn ruling_at(rulings: [Ruling]?, index: Int) -> Ruling { rulings?.get(index) else :free }

spec fn are_rising(rank: Int?, later: Int?) -> Bool {
  if rank is some(low) and later is some(high) { low < high } else { true }
}

spec fn Repair.removes(self, cue: Cue, timing: Timing) -> Bool {
  timing.end == timing.start + 1 and lists_removed(@report.bytes, cue, timing)
}

spec fn Repair.accounts_for(self, cue: Cue, rank: Int, timing: Timing) -> Bool {
  some(span) = @aligned.cues.get(rank) else return false
  (speed, own) = (@aligned.speed, @aligned.stretches.filter(part => part.from <= rank < part.to))
  if span.start != speed.scaled(cue.timing.start) { return false }
  if span.end != speed.scaled_end(cue.timing) { return false }
  if any stretch in own { @shows(timing, span, stretch.offset) } {
    return not is_over_a_minute(cue) or lists_very_long(@report.bytes, cue, timing)
  }

  (every stretch in own { is_visible_part(none, span, stretch.offset) }) and @removes(cue, timing)
}

spec fn is_over_a_minute(cue: Cue) -> Bool { cue.timing.end - cue.timing.start > 60_000 }

// If there's a pins file, it has given a ruling for each cue. A frame rate has no say in the plan
// or in the reasons for review.
pub fn repair(
  subtitles: Subtitles,
  speech: Speech,
  settings: Settings,
  rulings: [Ruling]? = none,
  fps: Rate? = none,
) -> Repair {
  require rulings is none or rulings?.size == subtitles.cues.size

  // Every cue is written, and each ends after it starts.
  claim before Subtitles.with_timings(_, written) {
    written.size == subtitles.cues.size and every timing in written { timing.start < timing.end }
  }

  // No other cue is called very long.
  claim before report.text(listed, _, _, _, _) {
    every outcome in listed {
      if outcome.reason == :very_long { is_over_a_minute(outcome.cue) }
    }
  }

  claim if succeeds {
    result.fps == fps and result.keeps_the_rules(subtitles, rulings)
  }

  claim if succeeds {
    any alignment.align(_, spoken, used, pinned) returned aligned {
      identical(spoken, speech)
        and used == settings
        and aligned == result.aligned
        and result.adds_nothing(pinned, rulings)
    }
  }

  // A file's cues needn't be in order of time. They're sorted to be aligned, and then put back.
  by_time = subtitles.cues.sorted_indexes((a, b) => a.timing.start < b.timing.start)
  cues = by_time.map(index => subtitles.cues[index])
  ruled = by_time.map(index => rulings?.get(index) else Ruling.free)
  Uncut { given, pins, ranks } = uncut(cues, ruled)
  if given.is_empty() and not cues.is_empty() { fail Unalignable.all_cut }
  aligned = alignment.align(given, speech, settings, pins)
  proof placement.aligned_is_orderly(aligned, given, settings.step)
  shown = placement.showings(aligned)
  all_shown = ranks.map(rank => shown[try rank])
  spec unframed = all_shown
  framed = if fps is some(rate) { placement.on_frames(all_shown, ruled, rate) } else { all_shown }
  timings = placement.timings(framed)
  reasons = review.reasons(aligned, given, shown, pins, speech, settings.max_offset)
  outcomes = List.filled_by(cues.size, i => Outcome {
    cue: cues[i],
    rank: ranks[i],
    timing: timings[i],
    reason: if ranks[i] is some(rank) { reasons[rank] } else { Reason.removed },
  })

  var places = List.filled(subtitles.cues.size, 0)
  for place, index in by_time {
    invariant places.size == by_time.size
      and every earlier in 0..place { places[by_time[earlier]] == earlier }

    places[index] = place
  }

  prove every index in 0..places.size {
    0 <= places[index] < places.size and by_time[places[index]] == index
  }

  written = places.map(place => timings[place])
  repaired = Repair {
    retimed: subtitles.with_timings(written),
    report: report.text(outcomes, aligned, subtitles, speech, rulings),
    timings: proof_only(written),
    ranks: proof_only(places.map(place => ranks[place])),
    aligned: proof_only(aligned),
    fps: proof_only(fps),
  }

  prove every place in 0..cues.size {
    if unframed[place] is some(showing) {
      repaired.stands_for(timings[place].start, showing.start)
        and repaired.stands_for(timings[place].end, showing.end)
    } else {
      timings[place].end == timings[place].start + 1
    }
  }

  prove every place in 0..cues.size { placement.is_near_pin(timings[place], ruled[place]) }
  prove every place, cue in cues {
    if ruled[place] is :pinned(_, _) and ranks[place] is some(rank) {
      repaired.is_whole(cue, rank, timings[place])
    }
  }

  prove every place, cue in cues {
    if ranks[place] is some(rank) { repaired.accounts_for(cue, rank, timings[place]) }
  }

  prove every place, cue in cues {
    repaired.obeys(ruled[place], cue, ranks[place], timings[place])
  }

  prove every i, cue in subtitles.cues {
    repaired.obeys(ruling_at(rulings, i), cue, repaired.ranks[i], written[i])
  }

  prove every place in 0..cues.size {
    places[by_time[place]] == place and repaired.ranks[by_time[place]] == ranks[place]
  }

  prove every rank in 0..given.size {
    any place in 0..cues.size { repaired.ranks[by_time[place]] == rank }
  }

  prove every pin in pins {
    any place in 0..cues.size {
      is_pin_of(pin, ruling_at(rulings, by_time[place]), repaired.ranks[by_time[place]])
    }
  }

  prove repaired.adds_nothing(pins, rulings)
  repaired
}

// The timings and the pins of the cues that aren't cut, and each cue's rank among those.
data Uncut { given: List<Timing>, pins: List<Pin>, ranks: List<Int?> }

// Whether it's right for the first `count` of these cues.
spec fn Uncut.is_of(self, cues: [Cue], rulings: [Ruling], count: Int) -> Bool {
  0 <= count <= min(cues.size, rulings.size)
    and @ranks.size == count
    and (every i in 0..count {
      if @ranks[i] is some(rank) {
        rulings[i] is not :cut and @given.get(rank) == cues[i].timing
      } else {
        rulings[i] is :cut
      }
    })
    and (every j in 0..count {
      every i in 0..j { are_rising(@ranks[i], @ranks[j]) }
    })
    and (every rank in 0..@given.size {
      any i in 0..count { @ranks[i] == rank }
    })
    and (every pin in @pins {
      any i in 0..count { is_pin_of(pin, rulings[i], @ranks[i]) }
    })
    and every i in 0..count {
      rulings[i] is not :pinned(_, _) or any pin in @pins { is_pin_of(pin, rulings[i], @ranks[i]) }
    }
}

fn uncut(cues: [Cue], rulings: [Ruling]) -> Uncut {
  require rulings.size == cues.size
  claim result.is_of(cues, rulings, cues.size)

  var given = List<Timing>(), pins = List<Pin>(), ranks = List<Int?>()
  for index, cue in cues {
    // It's right for the cues so far.
    invariant Uncut { given, pins, ranks }.is_of(cues, rulings, index)

    if rulings[index] is :pinned(time, line) { pins.push(Pin { cue: given.size, time, line }) }
    if rulings[index] is :cut {
      ranks.push(none)
    } else {
      ranks.push(given.size)
      given.push(cue.timing)
    }
  }

  Uncut { given, pins, ranks }
}
