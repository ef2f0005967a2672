// Finds the speed and the stretches that fit the cues to the speech.
part proofs/alignment

import ./bounds { Bounds, are_worthwhile }
import ./film { Film, are_scaled, is_useful }
import ./drift
import ./edits { Gap }
import ./input { BadLine }
import ./overlap { Step }
import ./pins { Pin }
import ./plan { Stretch, are_kept, are_laid_out, total_overlap }
import ./scheme { Scheme }
import ./search { Search }
import ./speech { Speech }
import ./speed { Speed }
import ./speed_choice
import ./timeline { Span, Time, Timing, are_in_order }

pub data Settings { speeds: List<Speed>, max_offset: Time, step: Step, penalty: Time }

pub data Alignment {
  speed: Speed,
  cues: List<Span>,  // scaled by the speed, in order of time
  stretches: List<Stretch>,
  doubts: List<Gap>,  // for each break, the cues that it may have removed or misplaced
}

// Whether it has these cues at its speed, in stretches that don't run into each other.
pub spec fn Alignment.is_of(self, cues: [Timing], step: Step) -> Bool {
  are_scaled(@cues, cues, @speed) and are_laid_out(@stretches, @cues, step)
}

pub spec fn Alignment.breaks(self) -> Int { @stretches.size - 1 }

pub spec fn Alignment.overlap(self, speech: Speech) -> Int {
  total_overlap(@stretches, @cues, speech)
}

// Each break costs a millisecond more than the penalty, so one that only earns the penalty loses.
pub spec fn Settings.score(self, overlap: Int, breaks: Int) -> Int {
  overlap - breaks * (@penalty + 1)
}

pub spec fn Settings.allows(self, scheme: Scheme, cues: [Timing], pins: [Pin]) -> Bool {
  scheme.cues == cues
    and scheme.pins == pins
    and scheme.is_allowed(@step, @max_offset)
    and scheme.keeps_its_pins()
}

// The speeds that are always tried.
pub spec fn Settings.listed(self) -> [Speed] {
  if @speeds.is_empty() { speed.frame_rate_speeds } else { @speeds }
}

pub table Unalignable | message: Str {
  no_cues             | "there are no cues"
  all_cut             | "every cue is cut"
  no_speech           | "there are no speech intervals"
  too_long            | "the cues last over 250 hours in all, which is more than a score can hold"
  out_of_reach        | "no cue comes within --max-offset of any speech"
  too_costly          | "the breaks that the pins force cost more than a score can hold; lower --penalty"
}

// A score has to fit an i32, which is 596 hours, even when the speed doubles every length.
const max_total_length = 250 * 3_600_000

// With no speeds in the settings, it finds its own. The pins are in the order of their cues, with
// no more than one for each. If they can't be kept, it fails with the line of the first that can't.
pub fn align(cues: [Timing], speech: Speech, settings: Settings, pins: [Pin] = []) -> Alignment {
  proved require are_in_order(cues)
  claim if succeeds { result.is_of(cues, settings.step) }
  claim if succeeds {
    settings.speeds.is_empty() or settings.speeds.has(result.speed)
  }

  // This holds because it's checked on every call.
  claim if succeeds { are_kept(pins, result.stretches, result.cues) }

  // No scheme that keeps the pins scores more, at the chosen speed or any listed one, whatever the
  // search skipped.
  claim every scheme: Scheme {
    if succeeds
        and settings.allows(scheme, cues, pins)
        and (scheme.speed == result.speed or settings.listed().has(scheme.speed)) {
      settings.score(scheme.overlap(speech), scheme.breaks())
        <= settings.score(result.overlap(speech), result.breaks())
    }
  }

  // Beside any such scheme with fewer breaks, each extra break gains more overlap than the penalty.
  claim every scheme: Scheme {
    if succeeds
        and settings.allows(scheme, cues, pins)
        and scheme.speed == result.speed
        and scheme.breaks() < result.breaks() {
      result.overlap(speech) - scheme.overlap(speech)
        > (result.breaks() - scheme.breaks()) * settings.penalty
    }
  }

  // It refuses only for the reasons that it gives.
  claim if fails :no_cues { cues.is_empty() }
  claim if fails :no_speech { speech.spans.is_empty() }
  claim if fails :too_long {
    cues.sum(cue => max(cue.end - cue.start, 1)) > max_total_length
  }

  claim every scheme: Scheme {
    if fails :out_of_reach
        and settings.allows(scheme, cues, pins)
        and settings.listed().has(scheme.speed) {
      settings.score(scheme.overlap(speech), scheme.breaks()) <= 0
    }
  }

  claim if fails :out_of_reach { pins.is_empty() }
  claim if fails :too_costly { not pins.is_empty() }
  claim every scheme: Scheme {
    if fails :too_costly
        and settings.allows(scheme, cues, pins)
        and settings.listed().has(scheme.speed) {
      settings.score(scheme.overlap(speech), scheme.breaks())
        <= 6 * cues.sum(cue => max(cue.end - cue.start, 1)) - i32.max_value() + 1
    }
  }

  claim every scheme: Scheme {
    if fails BadLine and settings.listed().has(scheme.speed) {
      not settings.allows(scheme, cues, pins)
    }
  }

  refuse_unalignable(cues, speech)
  capped = with_capped_penalty(settings, cues)
  aligned = best_alignment(cues, speech, capped, pins) catch refusal {
    // Pins steer the search for a drift, and can lead it away from the very speed that they were
    // read from. So before they're refused, see whether a run without them keeps them.
    if pins.is_empty() or (refusal is BadLine(_) and not settings.speeds.is_empty()) {
      fail refusal
    }

    unpinned_alignment_keeping(pins, cues, speech, capped) else fail refusal
  }

  proof aligned.is_best_uncapped(cues, speech, pins, capped, settings)
  aligned
}

// Pins that only confirm a run are never refused. If the speeds are given, `align` has its own
// claim that it refuses a pin only if no scheme at all keeps them.
pub proof fn confirming_pins_are_kept(
  cues: [Timing],
  speech: Speech,
  settings: Settings,
  pins: [Pin],
) {
  require are_in_order(cues)
  claim if align(cues, speech, settings) returns unpinned
      and align(cues, speech, settings, pins) fails refusal {
    not are_kept(pins, unpinned.stretches, unpinned.cues)
      or (refusal is BadLine(_) and not settings.speeds.is_empty())
  }
}

fn refuse_unalignable(cues: [Timing], speech: Speech) {
  if cues.is_empty() { fail Unalignable.no_cues }
  if speech.spans.is_empty() { fail Unalignable.no_speech }
  if total_length(cues) > max_total_length { fail Unalignable.too_long }
}

// An empty cue is given a millisecond.
fn total_length(cues: [Timing]) -> Int { cues.sum(cue => max(cue.end - cue.start, 1)) }

// No overlap can be more than twice the length, so all penalties from there up choose the same
// plan, and with a drift's margin added, the same speed. The least of them leaves a score the most
// room for breaks that pins force.
fn with_capped_penalty(settings: Settings, cues: [Timing]) -> Settings {
  cap = 2 * total_length(cues) + speed_choice.max_drift_margin
  Settings { ..settings, penalty: min(settings.penalty, cap) }
}

fn film_for(cues: [Timing], speech: Speech, settings: Settings, pins: [Pin]) -> Film {
  fastest = settings.speeds.first_where(one => settings.speeds.all(other => other.is_at_most(one)))
    else drift.top_speed
  Film(cues, speech, settings.max_offset, settings.penalty, pins, fastest)
}

// One whole search, with just these pins.
fn best_alignment(cues: [Timing], speech: Speech, settings: Settings, pins: [Pin]) -> Alignment {
  proved require are_in_order(cues)
  proved require cues.sum(cue => max(cue.end - cue.start, 1)) <= max_total_length

  align_within(bounds_for(film_for(cues, speech, settings, pins), settings.step), settings)
}

fn bounds_for(film: Film, step: Step) -> Bounds {
  proved require are_in_order(film.cues)
  claim identical(result.film, film)

  if are_worthwhile(film, step) { Bounds(film, step) } else { Bounds.without_estimates(film) }
}

// The alignment that's found without the pins, if it happens to keep them all.
fn unpinned_alignment_keeping(
  pins: [Pin],
  cues: [Timing],
  speech: Speech,
  settings: Settings,
) -> Alignment? {
  proved require are_in_order(cues)
  proved require cues.sum(cue => max(cue.end - cue.start, 1)) <= max_total_length

  unpinned = best_alignment(cues, speech, settings, []) catch _ { return none }
  alignment_under_pins(unpinned, film_for(cues, speech, settings, pins), settings.step)
}

// The same plan, if it keeps the film's pins. They then settle some of the doubt about its breaks.
fn alignment_under_pins(take unpinned: Alignment, film: Film, step: Step) -> Alignment? {
  proved require unpinned.is_of(film.cues, step)
  claim (result is none) == not are_kept(film.pins, unpinned.stretches, unpinned.cues)
  claim if result is some(aligned) {
    aligned.is_of(film.cues, step)
      and aligned.speed == unpinned.speed
      and are_kept(film.pins, aligned.stretches, aligned.cues)
      and aligned.breaks() == unpinned.breaks()
      and aligned.overlap(film.speech) >= unpinned.overlap(film.speech)
  }

  search = film.search_at(unpinned.speed, step)
  if not plan.keeps_pins(unpinned.stretches, search) { return none }
  alignment_from_plan(search, unpinned.speed, unpinned.stretches)
}

// Decides just where each of the plan's breaks goes, and which cues that leaves in doubt.
fn alignment_from_plan(
  take search: Search,
  speed: Speed,
  take planned: List<Stretch>,
) -> Alignment {
  proved require are_laid_out(planned, search.cues, search.offsets.step)

  var stretches = planned
  doubts = edits.settle_breaks(search, edit stretches)
  if not plan.keeps_pins(stretches, search) { panic("the plan has lost a pin") }
  Alignment { speed, cues: search.cues, stretches, doubts }
}

// The search itself. The bounds have the film, and any estimates that speed the search up.
fn align_within(bounds: Bounds, settings: Settings) -> Alignment {
  spec film = bounds.film
  proved require film.penalty == settings.penalty
    and film.cues.sum(cue => max(cue.end - cue.start, 1)) <= max_total_length
  proved require every speed: Speed {
    every offset in -settings.max_offset..=settings.max_offset {
      if is_useful(film.cues, film.pins, film.speech, speed, offset) {
        offset.abs() <= film.max_offset
      }
    }
  }

  claim if succeeds {
    result.is_of(film.cues, settings.step) and are_kept(film.pins, result.stretches, result.cues)
  } else if fails :out_of_reach {
    film.pins.is_empty()
  } else {
    fails BadLine or (fails :too_costly and not film.pins.is_empty())
  }

  claim every scheme: Scheme {
    if fails BadLine and settings.listed().has(scheme.speed) {
      not settings.allows(scheme, film.cues, film.pins)
    }
  }

  claim every scheme: Scheme {
    if fails :too_costly
        and settings.allows(scheme, film.cues, film.pins)
        and settings.listed().has(scheme.speed) {
      settings.score(scheme.overlap(film.speech), scheme.breaks()) <= film.lowest_score()
    }
  }

  claim if succeeds {
    settings.speeds.is_empty() or settings.speeds.has(result.speed)
  }

  claim every scheme: Scheme {
    if (succeeds or fails :out_of_reach)
        and settings.allows(scheme, film.cues, film.pins)
        and (settings.listed().has(scheme.speed) or (succeeds and scheme.speed == result.speed)) {
      settings.score(scheme.overlap(film.speech), scheme.breaks())
        <= if succeeds { settings.score(result.overlap(film.speech), result.breaks()) } else { 0 }
    }
  }

  found = speed_choice.winner(bounds, settings.speeds, settings.step) catch refusal {
    prove every scheme: Scheme {
      if settings.allows(scheme, film.cues, film.pins) { not settings.listed().has(scheme.speed) }
    } by {
      if settings.listed().has(scheme.speed) {
        scheme.is_no_better(
          film,
          settings.step,
          settings.max_offset,
          settings.score(scheme.overlap(film.speech), scheme.breaks()) - 1,
        )
      }
    }

    fail refusal
  }

  spec top = found?.top() else film.lowest_score()
  prove every scheme: Scheme {
    if settings.allows(scheme, film.cues, film.pins)
        and (settings.listed().has(scheme.speed) or scheme.speed == found?.speed) {
      settings.score(scheme.overlap(film.speech), scheme.breaks()) <= top
    }
  } by {
    scheme.is_no_better(film, settings.step, settings.max_offset, top)
  }

  best = found else fail Unalignable.too_costly
  if best.score() == 0 and bounds.film.pins.is_empty() { fail Unalignable.out_of_reach }
  search = bounds.film.search_at(best.speed, settings.step)
  alignment_from_plan(search, best.speed, plan.best_plan(search, best.ceiling, best.solution))
}
