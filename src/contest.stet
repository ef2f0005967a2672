// Finds which of some speeds has the best plan, without searching those that can't win.
import parallel
import ./bounds { Bounds, Survey }
import ./ceiling { Ceiling, Target }
import ./overlap { Step }
import ./search { Solution }
import ./speed { Speed }

pub data Trial { speed: Speed, ceiling: Ceiling, solution: Solution }

pub fn Trial.score(self) -> Int { @solution.final_scores.best() }

// The surveys and the parts, like the guesses below, only affect how long things take. A search is
// split in parts if its plan may be wanted, and not just its score.
pub data Contest {
  bounds: read Bounds,
  speeds: [Speed],
  step: Step,
  surveys: [Survey] = [],
  parts: Int where it >= 1 = 1,
}

// A finer step, or a slightly better speed, seldom scores this much less than the last one did.
pub const likely_loss = 1000

// The best of the speeds, where a tie goes to the earlier one. The guess is at its score.
pub fn Contest.winner(self, guess: Int) -> Trial {
  if not @bounds.has_estimates() { return @search_in_full() }
  var margin = likely_loss
  loop {
    if @winner_reaching(max(guess - margin, 0), guess) is some(best) { return best }
    margin *= 16
  }
}

// Like `winner`, but none if no speed's score reaches the floor.
pub fn Contest.winner_reaching(self, floor: Int, guess: Int) -> Trial? {
  if not @bounds.has_estimates() {
    best = @search_in_full()
    return if best.score() >= floor { best } else { none }
  }

  var estimates = parallel.map(@speeds, speed => @bounds.estimate(speed, @step, floor, @surveys))
  top = try estimates.filter_map(found => found?.best).max()

  // A higher floor makes a search quicker, so start near the top and come down.
  var shortfall = max(min(@bounds.likely_slack(@step), top - guess + likely_loss), likely_loss)
  loop {
    hope = max(top - shortfall, floor)
    var finals = parallel.filled_by(@speeds.size, index => {
      some(found) = estimates[index] else return none
      if found.best < hope { return none }
      @bounds.film.search_at(@speeds[index], @step)
        .solve(Target { floor: hope, ceiling: found.ceiling }, @parts)
    })

    best = finals.find_max_by(solved => solved?.final_scores.best() else -1)
      else panic("there's a speed")
    if finals.swap_remove(best) is some(solution) {
      found = estimates.swap_remove(best) else panic("only an estimated speed is searched")
      return Trial { speed: @speeds[best], ceiling: found.ceiling, solution }
    }

    if hope == floor { return none }
    shortfall *= 3
  }
}

fn Contest.search_in_full(self) -> Trial {
  ceiling = Ceiling.unlimited(@bounds.film.cues.size)
  var solutions = parallel.map(@speeds, speed => {
    @bounds.film.search_at(speed, @step).solve(Target { floor: 0, ceiling }, @parts)
      else panic("any plan reaches zero")
  })

  best =
    solutions.find_max_by(solution => solution.final_scores.best()) else panic("there's a speed")

  // Once the score is known, even a plain ceiling makes the plan quicker to recover.
  speed = @speeds[best]
  Trial { speed, ceiling: @bounds.plain_ceiling(speed), solution: solutions.swap_remove(best) }
}
