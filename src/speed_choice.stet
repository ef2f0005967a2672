// Chooses the film's speed. Of speeds that were given, that's the one whose plan scores best.
// Otherwise it's the best of the frame-rate speeds, unless a measured drift beats them by a margin.
import parallel
import ./bounds { Bounds, coarse_step }
import ./contest { Contest, Trial, is_entered, none_beats }
import ./drift { Proposal }
import ./film { Film }
import ./input { BadLine }
import ./overlap { Step }
import ./rival { Rival }
import ./speed { Speed }

// A measured drift never has to gain more than this, however high the penalty.
pub const max_drift_margin = 60_000

// With this many checkpoints, most parts of a film have no break to look for.
const parts = 48

// With no speeds given, it finds its own. It fails if none that it tries can keep the pins, and
// returns none if their breaks cost more than a score can hold.
pub fn winner(bounds: Bounds, given: [Speed], step: Step) -> Trial? {
  spec listed = if given.is_empty() { speed.frame_rate_speeds[..] } else { given }
  claim if fails {
    not bounds.film.pins.is_empty() and none_is_entered(bounds.film, listed, step)
  }

  claim if succeeds {
    is_usable(result, bounds.film)
      and none_beats(result?.top() else bounds.film.lowest_score(), bounds.film, listed, step)
  }

  claim if succeeds and result is some(best) {
    (given.is_empty() or given.has(best.speed))
      and none_beats(best.top(), bounds.film, [best.speed], step)
  }

  if not given.is_empty() {
    refuse_unkeepable_pins(bounds.film, given, step)
    return best_given_speed(bounds, given, step)
  }

  proposal = drift.measure(bounds, step)
  refuse_unkeepable_pins(bounds.film, speed.frame_rate_speeds + [proposal.speed], step)
  usual_or_measured_speed(bounds, proposal, step)
}

// Whether no plan at any of these speeds keeps the pins.
pub spec fn none_is_entered(film: Film, speeds: [Speed], step: Step) -> Bool {
  every rival: Rival {
    not (is_entered(rival, film, step) and speeds.has(rival.speed))
  }
}

// Fails with the first pin that no plan at these speeds can keep, along with those before it.
fn refuse_unkeepable_pins(film: Film, speeds: [Speed], step: Step) {
  claim if fails {
    not film.pins.is_empty() and none_is_entered(film, speeds, step)
  }

  kept = speeds.map(speed => film.pins_kept(speed, step)).max() else panic("there's a speed")
  if film.pins.get(kept) is some(pin) {
    fail BadLine { number: pin.line, problem: :unkeepable_pin }
  }
}

// Without pins there's always a winner, and its score isn't negative.
pub spec fn is_usable(winner: Trial?, film: Film) -> Bool {
  not film.pins.is_empty() or (winner is some(trial) and trial.top() >= 0)
}

// The score at a coarse step is quick to find, and is a good guess at the score for a finer one.
fn best_given_speed(bounds: Bounds, speeds: [Speed], step: Step) -> Trial? {
  claim is_usable(result, bounds.film)
  claim if result is some(best) { speeds.has(best.speed) }
  claim none_beats(result?.top() else bounds.film.lowest_score(), bounds.film, speeds, step)

  listed = Contest { bounds, speeds, step, parts }
  guess = if step >= coarse_step or not bounds.has_estimates() {
    0
  } else {
    Contest { ..listed, step: coarse_step, parts: 1 }.winner(0)?.score() else 0
  }

  listed.winner(guess)
}

// A measured speed can always fit the noise a little better than the true one. So, like a break, it
// has to gain more than the penalty, or more than a minute if that's less.
fn usual_or_measured_speed(bounds: Bounds, proposal: Proposal, step: Step) -> Trial? {
  proved require bounds.trusts(proposal.surveys)
  claim is_usable(result, bounds.film)
  claim if result is some(best) { none_beats(best.top(), bounds.film, [best.speed], step) }

  claim none_beats(
    result?.top() else bounds.film.lowest_score(),
    bounds.film,
    speed.frame_rate_speeds,
    step,
  )

  // A measured speed gains more than that over every plan at a usual one.
  claim if result is some(best) and not speed.frame_rate_speeds.has(best.speed) {
    none_beats(
      max(best.top() - min(bounds.film.penalty, 60_000) - 1, bounds.film.lowest_score()),
      bounds.film,
      speed.frame_rate_speeds,
      step,
    )
  }

  // Whatever the penalty, no more than a minute is ever given up for a usual speed.
  claim none_beats(
    (result?.top() else bounds.film.lowest_score()) + min(bounds.film.penalty, 60_000),
    bounds.film,
    [proposal.speed],
    step,
  )

  Proposal { speed: proposed, score: guess, surveys } = proposal
  usual = Contest { bounds, speeds: speed.frame_rate_speeds, step, surveys, parts }

  // The usual speeds don't wait for the measured one's score, but assume that it's near the guess.
  (lowest, margin) = (bounds.film.lowest_score(), min(bounds.film.penalty, max_drift_margin))
  assumed = max(guess - contest.likely_loss - margin, lowest)
  (measured, found) = parallel.both_complete(
    () => Contest { ..usual, speeds: [proposed] }.winner(guess),
    () => usual.winner_reaching(assumed, guess),
  )

  // Each contest has accounted for all of its own plans.
  prove if measured is some(trial) { none_beats(trial.top(), bounds.film, [trial.speed], step) }

  needed = max((measured?.score() else lowest) - margin, lowest)
  match take found {
    some(best) => if best.score() >= needed { some(best) } else { measured }
    none if needed < assumed => usual.winner_reaching(needed, needed) else measured
    none => measured
  }
}
