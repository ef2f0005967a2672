// Chooses the estimates that go before a search.
//
// Each estimate goes the other way from the last, in more detail, and looks only where that one
// left any hope. A forward one can be made once for a range of speeds, and is then called a survey.
import parallel
import ./ceiling { Ceiling, Supply, Target }
import ./estimate { Detail, Estimate, can_estimate, has_kept }
import ./film { Film }
import ./outline { Plans }
import ./overlap { Step }
import ./rival { Rival }
import ./samples { Direction, Grid, Samples }
import ./speed { Speed }
import ./timeline { are_in_order }

// A search with a step this long follows a coarse estimate. Any other follows a fine one.
pub const coarse_step = 250

table Level | grid: Grid                     | direction: Direction | block: Int {
  rough     | Grid { lane: 4000, tick: 125 } | :forward             | 4
  coarse    | Grid { lane: 4000, tick: 25 }  | :backward            | 4
  medium    | Grid { lane: 1024, tick: 32 }  | :forward             | 4
  fine      | Grid { lane: 800, tick: 10 }   | :backward            | 2
}

table Level.cell(self, step: Step) -> Step {
  :rough or :coarse | _          => coarse_step
  :medium           | _          => 64
  :fine             | 100..=1000 => 100
  :fine             | 50..=99    => 50
  :fine             | _          => 20
}

// It serves every speed in its range and every floor from its own up. It has no estimate if no plan
// reaches that floor.
pub type Survey { level: Level, slowest: Speed, fastest: Speed, floor: Int, found: Estimate? }

spec fn Survey.is_of(self, film: Film) -> Bool {
  every rival: Rival {
    if film.has_plan(rival)
        and @slowest.is_at_most(rival.speed)
        and rival.speed.is_at_most(@fastest)
        and rival.score >= max(@floor, 1) {
      has_kept(@found, rival.facing(@level.direction))
    }
  }
}

// Whether each survey has kept all of this film's plans that it should.
pub spec fn Bounds.trusts(self, surveys: [Survey]) -> Bool {
  every survey in surveys { @trusts_survey(survey) }
}

pub spec fn Bounds.trusts_survey(self, survey: Survey) -> Bool {
  opaque

  survey.is_of(@film)
}

pub fn Survey.best(self) -> Int? { @found?.best }

fn Survey.serves(self, level: Level, plans: Plans, floor: Int) -> Bool {
  is_in_range = @slowest.is_at_most(plans.slowest) and plans.fastest.is_at_most(@fastest)
  @level == level and is_in_range and floor >= @floor
}

// The samples are for the levels that are needed, in order.
pub type Bounds { pub readonly film: Film, samples: List<Samples>, supplies: List<Supply> }
  claim are_in_order(@film.cues) and (@samples.size == 0 or can_estimate(@film.cues))
  claim every at, samples in @samples {
    @film.is_heard_in(samples.spans)
      and Level.all.get(at) is some(level)
      and samples.direction == level.direction
  }
  claim every at, supply in @supplies {
    @film.is_heard_in(supply.spans) and Int(supply.direction) == at
  }

// It will be asked about no step that's shorter than this one.
pub fn Bounds.new(film: Film, step: Step) -> Bounds {
  proved require are_in_order(film.cues)
  claim identical(result.film, film)

  spoken = film.reachable_speech()
  if spoken.is_empty() or not estimate.can_hold(film.cues) { return Bounds.without_estimates(film) }
  levels = Level.all[..Int(last_level(step)) + 1]
  Bounds {
    film,
    samples: parallel.map(levels, level => Samples(spoken, level.grid, level.direction)),
    supplies: Direction.all.map(direction => Supply(spoken, direction)),
  }
}

// Every speed is then searched in full.
pub fn Bounds.without_estimates(film: Film) -> Bounds {
  proved require are_in_order(film.cues)

  Bounds { film, samples: [], supplies: [] }
}

pub fn Bounds.has_estimates(self) -> Bool { not @samples.is_empty() }

// Whether estimates are likely to save more time than they take.
pub fn are_worthwhile(film: Film, step: Step) -> Bool {
  spoken = film.reachable_speech()
  if spoken.is_empty() { return false }
  sample_count = (spoken[spoken.size - 1].end - spoken[0].start) / last_level(step).grid.tick

  // A tile covers minutes of offsets, so it's slow and slack beside a search of a few seconds.
  is_narrow = film.max_offset <= min(40_000, 4000 * step)

  // An estimate's breaks can go back over a lane's worth of speech, which pays if they're cheap.
  has_cheap_breaks = film.penalty < Level.coarse.grid.lane / 10
  is_sparse = film.cues.size * (film.max_offset / step) < sample_count / 4
  not is_narrow and not has_cheap_breaks and not is_sparse
}

// A survey that's quick to make, for speeds that are unlikely to reach the floor.
pub fn Bounds.rough_survey(self, slowest: Speed, fastest: Speed, floor: Int) -> Survey? {
  @survey(:rough, slowest, fastest, floor)
}

// A survey for a narrow range of likely speeds, that will be searched with short steps.
pub fn Bounds.close_survey(self, slowest: Speed, fastest: Speed, floor: Int) -> Survey? {
  @survey(:medium, slowest, fastest, floor)
}

fn Bounds.survey(self, level: Level, slowest: Speed, fastest: Speed, floor: Int) -> Survey? {
  claim if result is some(survey) { @trusts_survey(survey) }

  if Int(level) >= @samples.size { return none }
  plans = @film.plans(slowest, fastest, 1)
  found = @estimate_at(level, plans, floor, [])

  Survey { level, slowest, fastest, floor, found }
}

// The estimate that goes before a search, or none if no plan reaches the floor.
pub fn Bounds.estimate(self, speed: Speed, step: Step, floor: Int, surveys: [Survey]) -> Estimate? {
  require @has_estimates()
  proved require @trusts(surveys)
  claim every rival: Rival {
    if @film.has_plan(rival)
        and rival.is_on_grid(step)
        and rival.speed == speed
        and rival.score >= max(floor, 1) {
      result is some(found) and found.best >= rival.score and found.ceiling.admits(rival)
    }
  }

  plans = @film.plans(speed, speed, step)
  prove every rival: Rival {
    if rival.is_sound() { rival.mirrored().mirrored() == rival }
  }

  @estimate_at(last_level(step), plans, floor, surveys)
}

// A ceiling for a search that has no estimate.
pub fn Bounds.plain_ceiling(self, speed: Speed) -> Ceiling {
  supply = Supply(@film.speech.spans, :forward)
  estimate.plain_ceiling(@film.plans(speed, speed, 1), supply, Level.rough.block)
}

fn last_level(step: Step) -> Level {
  if step >= coarse_step { :coarse } else { :fine }
}

// How far the estimate for this step is likely to be above the score, at most. Most of that comes
// of rounding each cue out to whole ticks.
pub fn Bounds.likely_slack(self, step: Step) -> Int {
  @film.cues.size * last_level(step).grid.tick * 3 / 5
}

fn Bounds.estimate_at(
  self,
  level: Level,
  plans: Plans,
  floor: Int,
  surveys: [Survey],
) -> Estimate? {
  proved require @film.has_plans(plans) and @trusts(surveys)
  claim every rival: Rival {
    if @wants(rival, plans, floor) { has_kept(result, rival.facing(level.direction)) }
  }

  decreases Int(level)

  // An estimate's slack grows with the cues, so a longer film loses little by longer blocks.
  block = level.block * plans.cues.size.ceil_div(2500)
  detail = Detail { cell: level.cell(plans.step), block }
  samples = @samples[Int(level)]
  prove every rival: Rival {
    if @wants(rival, plans, floor) {
      plans.has_plan(rival.facing(level.direction), samples.spans, level.direction)
        and rival.mirrored().mirrored() == rival
    }
  } by {
    @film.is_estimated(rival, plans, samples.spans, level.direction)
  }

  previous = Level.all.get(Int(level) - 1)
  if previous is some(earlier)
      and surveys.first_where(survey => survey.serves(earlier, plans, floor)) is some(survey) {
    prove every rival: Rival {
      if @wants(rival, plans, floor) { has_kept(survey.found, rival.facing(earlier.direction)) }
    }

    some(found) = survey.found else return none
    return estimate.estimate(plans, samples, detail, Target { floor, ceiling: found.ceiling })
  }

  // For one speed, a rough estimate would cost more than it saves.
  ceiling = match level {
    :rough | :coarse => @first_ceiling(plans, level.direction, block)
    :medium => (try @estimate_at(:coarse, plans, floor, surveys)).ceiling
    :fine => (try @estimate_at(:medium, plans, floor, surveys)).ceiling
  }

  estimate.estimate(plans, samples, detail, Target { floor, ceiling })
}

fn Bounds.first_ceiling(self, plans: Plans, direction: Direction, block: Int) -> Ceiling {
  proved require @film.has_plans(plans) and block >= 1
  claim every rival: Rival {
    if @has_plan(rival, plans) { result.admits(rival.facing(direction)) }
  }

  supply = @supplies[Int(direction)]
  prove every rival: Rival {
    if @has_plan(rival, plans) {
      plans.has_plan(rival.facing(direction), supply.spans, direction)
    }
  } by {
    @film.is_estimated(rival, plans, supply.spans, direction)
  }

  estimate.plain_ceiling(plans, supply, block)
}

spec fn Bounds.has_plan(self, rival: Rival, plans: Plans) -> Bool {
  @film.has_plan(rival)
    and plans.has_speed(rival.speed)
    and (plans.step == 1 or rival.is_on_grid(plans.step))
}

spec fn Bounds.wants(self, rival: Rival, plans: Plans, floor: Int) -> Bool {
  @has_plan(rival, plans) and rival.score >= max(floor, 1)
}
