// Finds which of some speeds has the best plan, without searching those that can't win.
import parallel
import ./bounds { Bounds, Survey }
import ./ceiling { Ceiling, Target }
import ./estimate { Estimate }
import ./overlap { Step }
import ./search { Solution }
import ./speed { Speed }

pub data Trial { speed: Speed, ceiling: Ceiling, solution: Solution }

pub fn Trial.score(self) -> Int { @solution.final_scores.best() }

// The surveys and the parts, like the guesses below, only affect how long things take. A search is
// split in parts if its plan may be wanted, and not just its score.
pub data Contest {
  bounds: read Bounds,
  speeds: [Speed],
  step: Step,
  surveys: [Survey] = [],
  parts: Int where it >= 1 = 1,
}

// A finer step, or a slightly better speed, seldom scores this much less than the last one did.
pub const likely_loss = 1000

// The best of the speeds, where a tie goes to the earlier one. The guess is at its score.
pub fn Contest.winner(self, guess: Int) -> Trial {
  if not @bounds.has_estimates() { return @search_in_full() }
  @winner_reaching(max(guess - likely_loss, 0), guess)
    else @winner_above(max(guess - 2 * @bounds.likely_slack(@step) - likely_loss, 0))
    else @winner_above(0)
    else panic("any plan reaches zero")
}

// Like `winner`, but none if no speed's score reaches the floor.
pub fn Contest.winner_reaching(self, floor: Int, guess: Int) -> Trial? {
  if not @bounds.has_estimates() {
    best = @search_in_full()
    return if best.score() >= floor { best } else { none }
  }

  // A higher floor makes a search quicker, so try near the top estimate first. But an estimate can
  // be far too high, as with a cue that's minutes long, and then many tries would cost more than
  // one.
  var estimates = @estimates(floor)
  top = try estimates.filter_map(found => found?.best).max()
  slack = @bounds.likely_slack(@step)
  first_hope = max(top - slack, min(guess, top) - likely_loss)
  for hope in [first_hope, min(top - 2 * slack, first_hope - slack)] {
    if hope > floor and @search(edit estimates, hope) is some(best) { return best }
  }

  @search(edit estimates, floor)
}

fn Contest.winner_above(self, floor: Int) -> Trial? {
  var estimates = @estimates(floor)
  @search(edit estimates, floor)
}

fn Contest.estimates(self, floor: Int) -> List<Estimate?> {
  parallel.map(@speeds, speed => @bounds.estimate(speed, @step, floor, @surveys))
}

// Searches each speed whose estimate reaches the floor. If there's a winner, it takes that
// estimate.
fn Contest.search(self, edit estimates: List<Estimate?>, floor: Int) -> Trial? {
  var solutions = parallel.filled_by(@speeds.size, index => {
    some(found) = estimates[index] else return none
    if found.best < floor { return none }
    @bounds.film.search_at(@speeds[index], @step)
      .solve(Target { floor, ceiling: found.ceiling }, @parts)
  })

  best = solutions.find_max_by(solved => solved?.final_scores.best() else -1)
    else panic("there's a speed")
  solution = try solutions.swap_remove(best)
  found = estimates[best].take() else panic("only an estimated speed is searched")
  Trial { speed: @speeds[best], ceiling: found.ceiling, solution }
}

fn Contest.search_in_full(self) -> Trial {
  ceiling = Ceiling.unlimited(@bounds.film.cues.size)
  var solutions = parallel.map(@speeds, speed => {
    @bounds.film.search_at(speed, @step).solve(Target { floor: 0, ceiling }, @parts)
      else panic("any plan reaches zero")
  })

  best =
    solutions.find_max_by(solution => solution.final_scores.best()) else panic("there's a speed")

  // Once the score is known, even a plain ceiling makes the plan quicker to recover.
  speed = @speeds[best]
  Trial { speed, ceiling: @bounds.plain_ceiling(speed), solution: solutions.swap_remove(best) }
}
