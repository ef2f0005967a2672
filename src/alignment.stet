// Tries each candidate speed, and keeps the one whose plan scores best.
import parallel
import ./drift
import ./edits { Gap }
import ./overlap { Offsets, Step }
import ./plan { Stretch }
import ./search { Search }
import ./speech { Speech }
import ./speed { Speed }
import ./timeline { Span, Time, Timing }

pub data Settings { speeds: List<Speed>, max_offset: Time, step: Step, penalty: Time }

pub data Alignment {
  speed: Speed,
  cues: List<Span>,  // scaled by the speed, in order of time
  stretches: List<Stretch>,
  doubts: List<Gap>,  // for each break, the cues that it may have removed or misplaced
}

pub table Unalignable | message: Str {
  no_cues             | "there are no cues"
  no_speech           | "there are no speech intervals"
  too_long            | "the cues last over 250 hours in all, which is more than a score can hold"
  out_of_reach        | "no cue comes within --max-offset of any speech"
}

// A score has to fit an i32, which is 596 hours, even when the speed doubles every length.
const max_total_length = 250 * 3_600_000

data Trial { speed: Speed, final_scores: List<i32> }

fn Trial.score(self) -> Int { @final_scores.max() else panic("there's always an offset") }

// The cues have to be in order of time. With no speeds in the settings, it finds its own.
pub fn align(cues: [Timing], speech: Speech, settings: Settings) -> Alignment {
  if cues.is_empty() { fail Unalignable.no_cues }
  if speech.spans.is_empty() { fail Unalignable.no_speech }
  if cues.sum(cue => max(cue.end - cue.start, 1)) > max_total_length { fail Unalignable.too_long }

  best = if settings.speeds.is_empty() {
    find_speed(cues, speech, settings)
  } else {
    best_trial(settings.speeds, cues, speech, settings)
  }

  if best.score() == 0 { fail Unalignable.out_of_reach }
  search = search_at(best.speed, cues, speech, settings)
  var stretches = plan.best_plan(search, best.final_scores)
  doubts = edits.settle_breaks(search, edit stretches)
  Alignment { speed: best.speed, cues: search.cues, stretches, doubts }
}

// A measured speed can always fit the noise a little better than the true one. So, like a break, it
// has to gain more than the penalty.
fn find_speed(cues: [Timing], speech: Speech, settings: Settings) -> Trial {
  usual = best_trial(speed.frame_rate_speeds, cues, speech, settings)
  proposal = drift.measure((speed, step) => {
    try_speed(speed, cues, speech, Settings { ..settings, step: max(step, settings.step) }).score()
  })

  measured = try_speed(proposal, cues, speech, settings)
  if measured.score() - usual.score() > settings.penalty { measured } else { usual }
}

// A tie goes to the earlier speed.
fn best_trial(speeds: [Speed], cues: [Timing], speech: Speech, settings: Settings) -> Trial {
  trials = parallel.map(speeds, speed => try_speed(speed, cues, speech, settings))
  trials.min_by(trial => -trial.score()) else panic("there's always a speed")
}

fn try_speed(speed: Speed, cues: [Timing], speech: Speech, settings: Settings) -> Trial {
  Trial { speed, final_scores: search_at(speed, cues, speech, settings).final_scores() }
}

fn search_at(speed: Speed, cues: [Timing], speech: Speech, settings: Settings) -> Search {
  scaled = cues.map(cue => speed.scale_cue(cue))
  offsets = useful_offsets(scaled, speech.spans, settings)

  // allow(slow-guard): one pass over the cues is nothing beside the search
  Search { cues: scaled, speech, offsets, penalty: settings.penalty }
}

// The multiples of the step that are within the limit, without those that move every cue clear of
// all the speech. No stretch of a best plan has one of those, as it would pay for no break.
fn useful_offsets(cues: [Span], spoken: [Span], settings: Settings) -> Offsets {
  cues_end = cues.map(cue => cue.end).max() else panic("there's always a cue")
  speech_end = spoken[spoken.size - 1].end
  steps_back = (cues_end - spoken[0].start).clamp(0, settings.max_offset) / settings.step
  steps_on = (speech_end - cues[0].start).clamp(0, settings.max_offset) / settings.step
  Offsets {
    first: -steps_back * settings.step,
    step: settings.step,
    count: steps_back + steps_on + 1,
  }
}
