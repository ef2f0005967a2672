// Chooses the estimates that go before a search.
//
// Each estimate goes the other way from the last, in more detail, and looks only where that one
// left any hope. A forward one can be made once for a range of speeds, and is then called a survey.
import parallel
import ./ceiling { Ceiling, Supply, Target }
import ./estimate { Detail, Estimate }
import ./film { Film }
import ./outline { Plans }
import ./overlap { Step }
import ./samples { Direction, Grid, Samples }
import ./speed { Speed }

// A search with a step this long follows a coarse estimate. Any other follows a fine one.
pub const coarse_step = 250

table Level | grid: Grid                    | direction: Direction | block: Int {
  rough     | Grid { lane: 4000, tick: 50 } | :forward             | 4
  coarse    | Grid { lane: 4000, tick: 25 } | :backward            | 4
  medium    | Grid { lane: 1024, tick: 32 } | :forward             | 4
  fine      | Grid { lane: 800, tick: 10 }  | :backward            | 2
}

table Level.cell(self, step: Step) -> Step {
  :rough or :coarse | _          => coarse_step
  :medium           | _          => 64
  :fine             | 100..=1000 => 100
  :fine             | 50..=99    => 50
  :fine             | _          => 20
}

// It serves every speed in its range and every floor from its own up. It has no estimate if no plan
// reaches that floor.
pub type Survey { level: Level, slowest: Speed, fastest: Speed, floor: Int, found: Estimate? }

pub fn Survey.best(self) -> Int? { @found?.best }

fn Survey.serves(self, level: Level, plans: Plans, floor: Int) -> Bool {
  is_in_range = @slowest.is_at_most(plans.slowest) and plans.fastest.is_at_most(@fastest)
  @level == level and is_in_range and floor >= @floor
}

// It has samples for the levels that it needs, or none if an estimate might not fit an i32.
pub type Bounds {
  pub readonly film: Film,
  samples: List<Samples>,
  forward: Supply,
  backward: Supply,
}

// It will be asked about no step that's shorter than this one.
pub fn Bounds.new(film: Film, step: Step) -> Bounds {
  needed = if not estimate.can_hold(film.cues) { 0 } else if step >= coarse_step { 2 } else { 4 }
  Bounds {
    film,
    samples: parallel.map(
      Level.all[..needed],
      level => Samples(film.speech, level.grid, level.direction),
    ),
    forward: Supply(film.speech, :forward),
    backward: Supply(film.speech, :backward),
  }
}

// A survey that's quick to make, for speeds that are unlikely to reach the floor.
pub fn Bounds.rough_survey(self, slowest: Speed, fastest: Speed, floor: Int) -> Survey? {
  @survey(:rough, slowest, fastest, floor)
}

// A survey for a narrow range of likely speeds, that will be searched with short steps.
pub fn Bounds.close_survey(self, slowest: Speed, fastest: Speed, floor: Int) -> Survey? {
  @survey(:medium, slowest, fastest, floor)
}

fn Bounds.survey(self, level: Level, slowest: Speed, fastest: Speed, floor: Int) -> Survey? {
  if Int(level) >= @samples.size { return none }
  found = @estimate_at(level, @film.plans(slowest, fastest, 1), floor, [])
  Survey { level, slowest, fastest, floor, found }
}

// The estimate that goes before a search, or none if no plan reaches the floor.
pub fn Bounds.estimate(self, speed: Speed, step: Step, floor: Int, surveys: [Survey]) -> Estimate? {
  if @samples.is_empty() {
    return Estimate { best: i32.max_value(), ceiling: Ceiling.unlimited(@film.cues.size) }
  }

  @estimate_at(last_level(step), @film.plans(speed, speed, step), floor, surveys)
}

fn last_level(step: Step) -> Level {
  if step >= coarse_step { :coarse } else { :fine }
}

// How far the estimate for this step is likely to be above the score, at most. Most of that comes
// of rounding each cue out to whole ticks.
pub fn Bounds.likely_slack(self, step: Step) -> Int {
  if @samples.is_empty() { return i32.max_value() }
  @film.cues.size * last_level(step).grid.tick * 3 / 5
}

fn Bounds.estimate_at(
  self,
  level: Level,
  plans: Plans,
  floor: Int,
  surveys: [Survey],
) -> Estimate? {
  // An estimate's slack grows with the cues, so a longer film loses little by longer blocks.
  block = level.block * plans.cues.size.ceil_div(2500)
  detail = Detail { cell: level.cell(plans.step), block }
  samples = @samples[Int(level)]
  previous = Level.all.get(Int(level) - 1)
  if previous is some(earlier)
      and surveys.first_where(survey => survey.serves(earlier, plans, floor)) is some(survey) {
    some(found) = survey.found else return none
    return estimate.estimate(plans, samples, detail, Target { floor, ceiling: found.ceiling })
  }

  // For one speed, a rough estimate would cost more than it saves.
  ceiling = match level {
    :rough => estimate.plain_ceiling(plans, @forward, block)
    :coarse => estimate.plain_ceiling(plans, @backward, block)
    :medium => (try @estimate_at(:coarse, plans, floor, surveys)).ceiling
    :fine => (try @estimate_at(:medium, plans, floor, surveys)).ceiling
  }

  estimate.estimate(plans, samples, detail, Target { floor, ceiling })
}
