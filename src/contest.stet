// Finds which of some speeds has the best plan, without searching those that can't win.
import parallel
import ./estimate { Plans }
import ./overlap { Offsets, Step }
import ./samples { Grid, Samples }
import ./search { Search }
import ./speech { Speech }
import ./speed { Speed }
import ./timeline { Span, Time, Timing }

// What every speed is tried on. The cues are in order of time, and there's some of each.
pub data Film { cues: [Timing], speech: read Speech, max_offset: Time, penalty: Time }

pub data Trial { speed: Speed, final_scores: List<i32> }

pub fn Trial.score(self) -> Int { @final_scores.max() else panic("there's always an offset") }

const coarse_grid = Grid { lane: 4000, tick: 25 }
const coarse_cell = 250

// It has no samples if an estimate might not fit an i32.
pub type Judge { film: Film, coarse: Samples? }

pub fn Judge.new(film: Film) -> Judge {
  coarse = if estimate.can_hold(film.cues) {
    Samples(film.speech, coarse_grid, :backward)
  } else {
    none
  }

  Judge { film, coarse }
}

// A tie goes to the earlier speed.
pub fn Judge.best(self, speeds: [Speed], step: Step) -> Trial {
  bounds = parallel.map(speeds, speed => @best_possible(speed, step))
  favorite = bounds.find_max_by(bound => bound) else panic("there's always a speed")
  to_beat = @film.try_speed(speeds[favorite], step)
  floor = to_beat.score()
  trials = parallel.filled_by(speeds.size, index => {
    if index == favorite { return some(to_beat) }
    if bounds[index] < floor { none } else { @film.try_speed(speeds[index], step) }
  })

  trials.filter_map(trial => trial).max_by(trial => trial.score()) else panic("one was tried")
}

fn Judge.best_possible(self, speed: Speed, step: Step) -> Int {
  some(coarse) = @coarse else return Int.max_value()
  plans = Plans {
    cues: @film.cues,
    speed,
    step,
    max_offset: @film.max_offset,
    break_cost: @film.penalty + 1,
  }

  estimate.best_possible(plans, coarse, coarse_cell)
}

fn Film.try_speed(self, speed: Speed, step: Step) -> Trial {
  Trial { speed, final_scores: @search_at(speed, step).final_scores() }
}

pub fn Film.search_at(self, speed: Speed, step: Step) -> Search {
  scaled = @cues.map(cue => speed.scale_cue(cue))

  // allow(slow-guard): one pass over the cues is nothing beside the search
  Search {
    cues: scaled,
    speech: @speech,
    offsets: @useful_offsets(scaled, step),
    penalty: @penalty,
  }
}

// The multiples of the step that are within the limit, without those that move every cue clear of
// all the speech. No stretch of a best plan has one of those, as it would pay for no break.
fn Film.useful_offsets(self, cues: [Span], step: Step) -> Offsets {
  spoken = @speech.spans[..]
  cues_end = cues.map(cue => cue.end).max() else panic("there's always a cue")
  speech_end = spoken[spoken.size - 1].end
  steps_back = (cues_end - spoken[0].start).clamp(0, @max_offset) / step
  steps_on = (speech_end - cues[0].start).clamp(0, @max_offset) / step
  Offsets { first: -steps_back * step, step, count: steps_back + steps_on + 1 }
}
