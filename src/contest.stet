// Finds which of some speeds has the best plan, without searching those that can't win.
import parallel
import ./ceiling { Ceiling, Supply, Target }
import ./estimate { Detail, Estimate }
import ./outline { Plans }
import ./overlap { Offsets, Step }
import ./samples { Direction, Grid, Samples }
import ./search { Scores, Search }
import ./speech { Speech }
import ./speed { Speed }
import ./timeline { Span, Time, Timing }

// What every speed is tried on. The cues are in order of time, and there's some of each.
pub data Film { cues: [Timing], speech: read Speech, max_offset: Time, penalty: Time }

pub data Trial { speed: Speed, ceiling: Ceiling, final_scores: Scores }

pub fn Trial.score(self) -> Int { @final_scores.best() }

// A step this long is served by one coarse estimate. A shorter one takes a coarse, a medium and a
// fine one in turn. Each goes the other way, and looks only where the last one left any hope.
pub const coarse_step = 250

table Level | grid: Grid                    | direction: Direction | block: Int {
  coarse    | Grid { lane: 4000, tick: 25 } | :backward            | 4
  medium    | Grid { lane: 1024, tick: 32 } | :forward             | 4
  fine      | Grid { lane: 800, tick: 10 }  | :backward            | 2
}

table Level.cell(self, step: Step) -> Step {
  :coarse | _          => coarse_step
  :medium | _          => 64
  :fine   | 100..=1000 => 100
  :fine   | 50..=99    => 50
  :fine   | _          => 20
}

// A medium estimate's ceiling, which serves every speed in a range and every floor from this one
// up.
data Survey { slowest: Speed, fastest: Speed, floor: Int, ceiling: Ceiling }

// It has samples for each level that it needs, or none if an estimate might not fit an i32.
pub type Judge { film: Film, supply: Supply, samples: List<Samples>, survey: Survey? = none }

// It will be asked about no step that's shorter than this one.
pub fn Judge.new(film: Film, step: Step) -> Judge {
  needed = if not estimate.can_hold(film.cues) { 0 } else if step >= coarse_step { 1 } else { 3 }
  samples =
    parallel.map(Level.all[..needed], level => Samples(film.speech, level.grid, level.direction))
  Judge { film, supply: Supply(film.speech), samples }
}

// Does at once, for a narrow range of speeds, the work that each would otherwise repeat.
pub fn Judge.survey_range(edit self, slowest: Speed, fastest: Speed, floor: Int) {
  if @samples.size < Level.all.size { return }
  found = @medium_estimate(@film.plans(slowest, fastest, 1), floor) else return
  @survey = Survey { slowest, fastest, floor, ceiling: found.ceiling }
}

// The best of the speeds, where a tie goes to the earlier one. It's found soonest if the guess at
// its score is a little low.
pub fn Judge.best(self, speeds: [Speed], step: Step, guess: Int = 0) -> Trial {
  var margin = 1000
  loop {
    floor = max(guess - margin, 0)
    if @best_reaching(speeds, step, floor) is some(best) { return best }
    margin *= 16
  }
}

// Like `best`, but none if no speed's score reaches the floor.
pub fn Judge.best_reaching(self, speeds: [Speed], step: Step, floor: Int) -> Trial? {
  var estimates = parallel.map(speeds, speed => @estimate(speed, step, floor))
  top = try estimates.filter_map(found => found?.best).max()

  // A higher floor makes a search quicker, so start near the top and come down.
  level = if step >= coarse_step { Level.coarse } else { :fine }
  var shortfall = if @samples.is_empty() { top } else { @film.cues.size * level.grid.tick }
  loop {
    hope = max(top - shortfall, floor)
    var finals = parallel.filled_by(speeds.size, index => {
      some(found) = estimates[index] else return none
      if found.best < hope { return none }
      @film.search_at(speeds[index], step)
        .final_scores(Target { floor: hope, ceiling: found.ceiling })
    })

    winner = finals.find_max_by(scores => scores?.best() else -1) else panic("there's a speed")
    if finals.swap_remove(winner) is some(final_scores) {
      found = estimates.swap_remove(winner) else panic("only an estimated speed is searched")
      return Trial { speed: speeds[winner], ceiling: found.ceiling, final_scores }
    }

    if hope == floor { return none }
    shortfall *= 2
  }
}

// The estimate that goes before a search, or none if no plan reaches the floor.
fn Judge.estimate(self, speed: Speed, step: Step, floor: Int) -> Estimate? {
  if @samples.is_empty() {
    return Estimate { best: i32.max_value(), ceiling: Ceiling.unlimited(@film.cues.size) }
  }

  plans = @film.plans(speed, speed, step)
  if step >= coarse_step { return @coarse_estimate(plans, floor) }
  if @survey is some(survey) and survey.covers(speed, floor) {
    return @estimate_at(:fine, plans, Target { floor, ceiling: survey.ceiling })
  }

  medium = try @medium_estimate(plans, floor)
  @estimate_at(:fine, plans, Target { floor, ceiling: medium.ceiling })
}

fn Survey.covers(self, speed: Speed, floor: Int) -> Bool {
  @slowest.is_at_most(speed) and speed.is_at_most(@fastest) and floor >= @floor
}

fn Judge.coarse_estimate(self, plans: Plans, floor: Int) -> Estimate? {
  ceiling = estimate.plain_ceiling(plans, @supply, Level.coarse.block)
  @estimate_at(:coarse, plans, Target { floor, ceiling })
}

fn Judge.medium_estimate(self, plans: Plans, floor: Int) -> Estimate? {
  coarse = try @coarse_estimate(plans, floor)
  @estimate_at(:medium, plans, Target { floor, ceiling: coarse.ceiling })
}

fn Judge.estimate_at(self, level: Level, plans: Plans, target: Target) -> Estimate? {
  // An estimate's slack grows with the cues, so a longer film loses little by longer blocks.
  block = level.block * plans.cues.size.ceil_div(2500)
  detail = Detail { cell: level.cell(plans.step), block }
  estimate.estimate(plans, @samples[Int(level)], detail, target)
}

fn Film.plans(self, slowest: Speed, fastest: Speed, step: Step) -> Plans {
  Plans { cues: @cues, slowest, fastest, step, max_offset: @max_offset, break_cost: @penalty + 1 }
}

pub fn Film.search_at(self, speed: Speed, step: Step) -> Search {
  scaled = @cues.map(cue => speed.scale_cue(cue))

  // allow(slow-guard): one pass over the cues is nothing beside the search
  Search {
    cues: scaled,
    speech: @speech,
    offsets: @useful_offsets(scaled, step),
    penalty: @penalty,
  }
}

// The multiples of the step that are within the limit, without those that move every cue clear of
// all the speech. No stretch of a best plan has one of those, as it would pay for no break.
fn Film.useful_offsets(self, cues: [Span], step: Step) -> Offsets {
  spoken = @speech.spans[..]
  cues_end = cues.map(cue => cue.end).max() else panic("there's always a cue")
  speech_end = spoken[spoken.size - 1].end
  steps_back = (cues_end - spoken[0].start).clamp(0, @max_offset) / step
  steps_on = (speech_end - cues[0].start).clamp(0, @max_offset) / step
  Offsets { first: -steps_back * step, step, count: steps_back + steps_on + 1 }
}
