// Finds which of some speeds has the best plan, without searching those that can't win.
import parallel
import ./ceiling { Ceiling, Supply, Target }
import ./estimate { Detail, Estimate, Plans }
import ./overlap { Offsets, Step }
import ./samples { Grid, Samples }
import ./search { Scores, Search }
import ./speech { Speech }
import ./speed { Speed }
import ./timeline { Span, Time, Timing }

// What every speed is tried on. The cues are in order of time, and there's some of each.
pub data Film { cues: [Timing], speech: read Speech, max_offset: Time, penalty: Time }

pub data Trial { speed: Speed, ceiling: Ceiling, final_scores: Scores }

pub fn Trial.score(self) -> Int { @final_scores.best() }

const coarse_grid = Grid { lane: 4000, tick: 25 }
const coarse_detail = Detail { cell: 250, block: 4 }

// It has no samples if an estimate might not fit an i32.
pub type Judge { film: Film, supply: Supply, coarse: Samples? }

pub fn Judge.new(film: Film) -> Judge {
  coarse = if estimate.can_hold(film.cues) {
    Samples(film.speech, coarse_grid, :backward)
  } else {
    none
  }

  Judge { film, supply: Supply(film.speech), coarse }
}

// The best of the speeds, where a tie goes to the earlier one. It's found soonest if the guess at
// its score is a little low.
pub fn Judge.best(self, speeds: [Speed], step: Step, guess: Int = 0) -> Trial {
  var margin = 1000
  loop {
    floor = max(guess - margin, 0)
    if @best_reaching(speeds, step, floor) is some(best) { return best }
    margin *= 16
  }
}

// Like `best`, but none if no speed's score reaches the floor.
pub fn Judge.best_reaching(self, speeds: [Speed], step: Step, floor: Int) -> Trial? {
  var estimates = parallel.map(speeds, speed => @estimate(speed, step, floor))
  top = try estimates.filter_map(found => found?.best).max()

  // A higher floor makes a search quicker, so start near the top and come down.
  var shortfall = if @coarse is none { top } else { @film.cues.size * coarse_grid.tick }
  loop {
    hope = max(top - shortfall, floor)
    var finals = parallel.filled_by(speeds.size, index => {
      some(found) = estimates[index] else return none
      if found.best < hope { return none }
      @film.search_at(speeds[index], step)
        .final_scores(Target { floor: hope, ceiling: found.ceiling })
    })

    winner = finals.find_max_by(scores => scores?.best() else -1) else panic("there's a speed")
    if finals.swap_remove(winner) is some(final_scores) {
      found = estimates.swap_remove(winner) else panic("only an estimated speed is searched")
      return Trial { speed: speeds[winner], ceiling: found.ceiling, final_scores }
    }

    if hope == floor { return none }
    shortfall *= 2
  }
}

fn Judge.estimate(self, speed: Speed, step: Step, floor: Int) -> Estimate? {
  some(coarse) = @coarse
    else return Estimate { best: i32.max_value(), ceiling: Ceiling.unlimited(@film.cues.size) }

  plans = Plans {
    cues: @film.cues,
    speed,
    step,
    max_offset: @film.max_offset,
    break_cost: @film.penalty + 1,
  }

  ceiling = estimate.plain_ceiling(plans, @supply, coarse_detail.block)
  estimate.estimate(plans, coarse, coarse_detail, Target { floor, ceiling })
}

pub fn Film.search_at(self, speed: Speed, step: Step) -> Search {
  scaled = @cues.map(cue => speed.scale_cue(cue))

  // allow(slow-guard): one pass over the cues is nothing beside the search
  Search {
    cues: scaled,
    speech: @speech,
    offsets: @useful_offsets(scaled, step),
    penalty: @penalty,
  }
}

// The multiples of the step that are within the limit, without those that move every cue clear of
// all the speech. No stretch of a best plan has one of those, as it would pay for no break.
fn Film.useful_offsets(self, cues: [Span], step: Step) -> Offsets {
  spoken = @speech.spans[..]
  cues_end = cues.map(cue => cue.end).max() else panic("there's always a cue")
  speech_end = spoken[spoken.size - 1].end
  steps_back = (cues_end - spoken[0].start).clamp(0, @max_offset) / step
  steps_on = (speech_end - cues[0].start).clamp(0, @max_offset) / step
  Offsets { first: -steps_back * step, step, count: steps_back + steps_on + 1 }
}
