// Finds which of some speeds has the best plan, without searching those that can't win.
import parallel
import ./bounds { Bounds, Survey }
import ./ceiling { Ceiling, Target }
import ./estimate { Estimate }
import ./overlap { Step }
import ./film { Film }
import ./rival { Rival }
import ./search { Solution }
import ./speed { Speed }

pub data Trial { speed: Speed, ceiling: Ceiling, solution: Solution }

pub spec fn Trial.top(self) -> Int { @solution.top() }

pub fn Trial.score(self) -> Int {
  claim result == @top()

  @solution.score()
}

// Whether no plan at any of these speeds scores more than the limit.
pub spec fn none_beats(limit: Int, film: Film, speeds: [Speed], step: Step) -> Bool {
  every rival: Rival {
    if is_entered(rival, film, step) and speeds.has(rival.speed) { rival.score <= limit }
  }
}

pub spec fn is_entered(rival: Rival, film: Film, step: Step) -> Bool {
  film.has_plan(rival) and rival.is_on_grid(step)
}

// The surveys and the parts, like the guesses below, only affect how long things take. A search is
// split in parts if its plan may be wanted, and not just its score.
pub data Contest {
  bounds: read Bounds,
  speeds: [Speed],
  step: Step,
  surveys: [Survey] = [],
  parts: Int where it >= 1 = 1,
}

pub spec fn Contest.is_won(self, trial: Trial) -> Bool {
  @speeds.has(trial.speed) and none_beats(trial.top(), @bounds.film, @speeds, @step)
}

// There's a winner that reaches the floor, or else no plan above the lowest score does.
pub spec fn Contest.is_settled(self, winner: Trial?, floor: Int) -> Bool {
  some(trial) = winner else return none_beats(
    max(floor - 1, @bounds.film.lowest_score()),
    @bounds.film,
    @speeds,
    @step,
  )
  @is_won(trial) and trial.top() >= floor
}

// Whether the estimate for this speed has kept each plan that reaches the floor.
spec fn Contest.is_estimate(self, found: Estimate?, speed: Speed, floor: Int) -> Bool {
  every rival: Rival {
    if is_entered(rival, @bounds.film, @step)
        and rival.speed == speed
        and rival.score >= max(floor, 1) {
      found is some(estimate) and estimate.best >= rival.score and estimate.ceiling.admits(rival)
    }
  }
}

spec fn Contest.are_estimates(self, estimates: [Estimate?], floor: Int) -> Bool {
  estimates.size == @speeds.size
    and every at in 0..estimates.size { @is_estimate(estimates[at], @speeds[at], floor) }
}

// A finer step, or a slightly better speed, seldom scores this much less than the last one did.
pub const likely_loss = 1000

// The best of the speeds, where a tie goes to the earlier one. The guess is at its score. Only pins
// can leave it with no winner.
pub fn Contest.winner(self, guess: Int) -> Trial? {
  proved require @bounds.trusts(@surveys)
  claim @is_settled(result, @bounds.film.lowest_score())
  claim result is not none or not @bounds.film.pins.is_empty()

  if not @bounds.has_estimates() or guess < 0 { return @search_in_full() }
  lowest = @bounds.film.lowest_estimate()
  likely = max(guess - likely_loss, lowest)
  if @winner_reaching(likely, guess) is some(best) { return best }
  safe = max(likely - 2 * @bounds.likely_slack(@step), lowest)
  if safe < likely and @winner_above(safe) is some(best) { return best }
  if lowest < safe and @winner_above(lowest) is some(best) { return best }
  @search_in_full()
}

// Like `winner`, but none if no speed's score reaches the floor.
pub fn Contest.winner_reaching(self, floor: Int, guess: Int) -> Trial? {
  proved require @bounds.trusts(@surveys)
  claim @is_settled(result, floor)

  if not @bounds.has_estimates() or floor < @bounds.film.lowest_estimate() {
    best = try @search_in_full()
    return if best.score() >= floor { best } else { none }
  }

  // A higher floor makes a search quicker, so try near the top estimate first. But an estimate can
  // be far too high, as with a cue that's minutes long, and then many tries would cost more than
  // one.
  var estimates = @estimates(floor)
  top = try estimates.filter_map(found => found?.best).max()
  slack = @bounds.likely_slack(@step)
  first_hope = max(top - slack, min(guess, top) - likely_loss)
  for hope in [first_hope, min(top - 2 * slack, first_hope - slack)] {
    invariant @are_estimates(estimates, floor)

    if hope > floor and @search(edit estimates, hope) is some(best) { return best }
  }

  @search(edit estimates, floor)
}

fn Contest.winner_above(self, floor: Int) -> Trial? {
  proved require @bounds.trusts(@surveys) and floor >= @bounds.film.lowest_estimate()
  claim @is_settled(result, floor)

  var estimates = @estimates(floor)
  @search(edit estimates, floor)
}

fn Contest.estimates(self, floor: Int) -> List<Estimate?> {
  proved require @bounds.trusts(@surveys)
  claim @are_estimates(result, floor)

  parallel.map(@speeds, speed => @bounds.estimate(speed, @step, floor, @surveys))
}

// Searches each speed whose estimate reaches the floor. If there's a winner, it takes that
// estimate.
fn Contest.search(self, edit estimates: List<Estimate?>, floor: Int) -> Trial? {
  proved require @are_estimates(estimates, floor) and floor >= @bounds.film.lowest_estimate()
  claim @is_settled(result, floor)
  claim result is not none or identical(estimates, old estimates)

  var solutions = parallel.filled_by(@speeds.size, index => {
    some(found) = estimates[index] else return none
    if found.best < floor { return none }
    @solve(@speeds[index], Target { floor, ceiling: found.ceiling })
  })

  best = best_of(solutions)
  solution = try solutions.swap_remove(best)
  found = estimates[best].take() else panic("only an estimated speed is searched")
  Trial { speed: @speeds[best], ceiling: found.ceiling, solution }
}

fn Contest.search_in_full(self) -> Trial? {
  claim @is_settled(result, @bounds.film.lowest_score())
  claim result is not none or not @bounds.film.pins.is_empty()

  (floor, ceiling) = (@bounds.film.lowest_score(), Ceiling.unlimited(@bounds.film.cues.size))
  var solutions = parallel.map(@speeds, speed => @solve(speed, Target { floor, ceiling }))
  best = best_of(solutions)
  solution = solutions.swap_remove(best) else {
    if @bounds.film.pins.is_empty() { panic("any plan reaches zero") }
    return none
  }

  // Once the score is known, even a plain ceiling makes the plan quicker to recover.
  speed = @speeds[best]
  Trial { speed, ceiling: @bounds.plain_ceiling(speed), solution }
}

fn Contest.solve(self, speed: Speed, target: Target) -> Solution? {
  claim (result?.top() else target.floor) >= target.floor
  claim every rival: Rival {
    if is_entered(rival, @bounds.film, @step)
        and rival.speed == speed
        and rival.score >= max(target.floor, 1 - @bounds.film.head_start)
        and target.ceiling.admits(rival) {
      result is some(solution) and solution.top() >= rival.score
    }
  }

  @bounds.film.search_at(speed, @step).solve(target, @parts)
}

// The index of the first with the best score.
fn best_of(solutions: [Solution?]) -> Size {
  claim result < solutions.size
  claim every solved in solutions {
    if solved is some(solution) {
      solutions[result] is some(best) and solution.top() <= best.top()
    }
  }

  solutions.find_max_by(solved => solved?.score() else Int.min_value())
    else panic("there's a speed")
}
