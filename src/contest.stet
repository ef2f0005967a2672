// Finds which of some speeds has the best plan, without searching those that can't win.
import parallel
import ./ceiling { Ceiling }
import ./estimate { Estimate, Plans }
import ./overlap { Offsets, Step }
import ./samples { Grid, Samples }
import ./search { Scores, Search, Target }
import ./speech { Speech }
import ./speed { Speed }
import ./timeline { Span, Time, Timing }

// What every speed is tried on. The cues are in order of time, and there's some of each.
pub data Film { cues: [Timing], speech: read Speech, max_offset: Time, penalty: Time }

pub data Trial { speed: Speed, ceiling: Ceiling, final_scores: Scores }

pub fn Trial.score(self) -> Int { @final_scores.best() }

const coarse_grid = Grid { lane: 4000, tick: 25 }
const coarse_cell = 250

// It has no samples if an estimate might not fit an i32.
pub type Judge { film: Film, coarse: Samples? }

pub fn Judge.new(film: Film) -> Judge {
  coarse = if estimate.can_hold(film.cues) {
    Samples(film.speech, coarse_grid, :backward)
  } else {
    none
  }

  Judge { film, coarse }
}

// A tie goes to the earlier speed.
pub fn Judge.best(self, speeds: [Speed], step: Step) -> Trial {
  estimates = parallel.map(speeds, speed => @estimate(speed, step))

  // A higher floor makes a search quicker, so start near the top and come down.
  top = estimates.map(found => found.best).max() else panic("there's always a speed")
  var shortfall = @film.cues.size * coarse_grid.tick
  loop {
    floor = if @coarse is none { 0 } else { max(top - shortfall, 0) }
    trials = parallel.filled_by(speeds.size, index => {
      @film.try_speed(speeds[index], step, estimates[index], floor)
    })

    if trials.filter_map(trial => trial).max_by(trial => trial.score()) is some(best) {
      return best
    }

    shortfall *= 2
  }
}

fn Judge.estimate(self, speed: Speed, step: Step) -> Estimate {
  some(coarse) = @coarse
    else return Estimate { best: i32.max_value(), ceiling: Ceiling.unlimited(@film.cues.size) }

  plans = Plans {
    cues: @film.cues,
    speed,
    step,
    max_offset: @film.max_offset,
    break_cost: @film.penalty + 1,
  }

  estimate.estimate(plans, coarse, coarse_cell)
}

fn Film.try_speed(self, speed: Speed, step: Step, found: Estimate, floor: Int) -> Trial? {
  if found.best < floor { return none }
  final_scores = try @search_at(speed, step).final_scores(Target { floor, ceiling: found.ceiling })
  Trial { speed, ceiling: found.ceiling, final_scores }
}

pub fn Film.search_at(self, speed: Speed, step: Step) -> Search {
  scaled = @cues.map(cue => speed.scale_cue(cue))

  // allow(slow-guard): one pass over the cues is nothing beside the search
  Search {
    cues: scaled,
    speech: @speech,
    offsets: @useful_offsets(scaled, step),
    penalty: @penalty,
  }
}

// The multiples of the step that are within the limit, without those that move every cue clear of
// all the speech. No stretch of a best plan has one of those, as it would pay for no break.
fn Film.useful_offsets(self, cues: [Span], step: Step) -> Offsets {
  spoken = @speech.spans[..]
  cues_end = cues.map(cue => cue.end).max() else panic("there's always a cue")
  speech_end = spoken[spoken.size - 1].end
  steps_back = (cues_end - spoken[0].start).clamp(0, @max_offset) / step
  steps_on = (speech_end - cues[0].start).clamp(0, @max_offset) / step
  Offsets { first: -steps_back * step, step, count: steps_back + steps_on + 1 }
}
