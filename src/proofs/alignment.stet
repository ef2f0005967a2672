// Why capping the penalty changes no answer.
part of alignment

// Whether no scheme that keeps the pins scores more, at its speed or any listed one.
spec fn Alignment.is_best(
  self,
  cues: [Timing],
  speech: Speech,
  pins: [Pin],
  settings: Settings,
) -> Bool {
  every scheme: Scheme {
    if settings.allows(scheme, cues, pins)
        and (scheme.speed == @speed or settings.listed().has(scheme.speed)) {
      settings.score(scheme.overlap(speech), scheme.breaks())
        <= settings.score(@overlap(speech), @breaks())
    }
  }
}

proof fn Alignment.is_best_uncapped(
  self,
  cues: [Timing],
  speech: Speech,
  pins: [Pin],
  capped: Settings,
  settings: Settings,
) {
  require @is_of(cues, settings.step), capped == Settings { ..settings, penalty: capped.penalty }
  require min(2 * cues.sum(cue => max(cue.end - cue.start, 1)), settings.penalty)
    <= capped.penalty
    <= settings.penalty
  require @is_best(cues, speech, pins, capped) or @is_best(cues, speech, [], capped)
  claim @is_best(cues, speech, pins, settings)

  @overlap_fits(cues, speech, settings.step)
  prove every scheme: Scheme {
    if settings.allows(scheme, cues, pins)
        and (scheme.speed == @speed or settings.listed().has(scheme.speed)) {
      settings.score(scheme.overlap(speech), scheme.breaks())
        <= settings.score(@overlap(speech), @breaks())
    }
  } by {
    prove scheme.overlap(speech) >= 0
    scheme.without_pins_is_alike(speech, settings.step, settings.max_offset)
    if capped.penalty < settings.penalty {
      dearer_breaks(
        scheme.overlap(speech) - @overlap(speech),
        scheme.breaks() - @breaks(),
        capped.penalty,
        settings.penalty,
      )
    }
  }
}

proof fn Alignment.overlap_fits(self, cues: [Timing], speech: Speech, step: Step) {
  require @is_of(cues, step)
  claim @overlap(speech) <= 2 * cues.sum(cue => max(cue.end - cue.start, 1))

  plan.overlap_fits(@stretches, @cues, speech, step)
  @lengths_fit(cues, cues.size)
}

proof fn Alignment.lengths_fit(self, cues: [Timing], count: Int) {
  require are_scaled(@cues, cues, @speed), 0 <= count <= cues.size
  claim @cues[..count].sum(cue => cue.end - cue.start)
    <= 2 * cues[..count].sum(cue => max(cue.end - cue.start, 1))
  decreases count

  if count > 0 {
    @lengths_fit(cues, count - 1)
    @speed.keeps_cue(cues[count - 1])
  }
}

// A scheme that loses, at a penalty that's more than any overlap, loses at a higher one too.
proof fn dearer_breaks(gain: Int, extra_breaks: Int, penalty: Int, higher: Int) {
  require 0 <= penalty <= higher, -penalty <= gain <= extra_breaks * (penalty + 1)
  claim gain <= extra_breaks * (higher + 1)
}
