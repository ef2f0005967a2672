// Measures a drift that no change of frame rate explains, such as a tape's or a slow clock's.
//
// At a speed that's a little off, a plan can still follow the speech with a staircase of breaks. So
// the score falls away gradually on each side of the true speed, and a coarse sweep can find it.
import parallel
import ./bounds { Bounds, Survey }
import ./contest { Contest, Trial }
import ./film { Film }
import ./overlap { Step }
import ./speed { Speed }

const million = 1_000_000

// A sweep tries `each_way` speeds on each side of the best so far, `spacing` millionths apart, with
// offsets that are `step` milliseconds apart. The first covers the speeds from 0.95 to 1.05.
table Sweep | spacing: Int | each_way: Size | step: Step {
  wide      | 2000         | 25             | 250
  near      | 400          | 4              | 100
  close     | 80           | 4              | 50
  fine      | 20           | 3              | 20
}

// No sweep goes above this speed.
pub const top_speed =
  of_millionths(million + Sweep.all.sum(sweep => sweep.each_way * sweep.spacing))

// A speed and about what it scores, with the surveys that were made on the way to it.
pub data Proposal { speed: Speed, score: Int, surveys: List<Survey> = [] }

// Proposes the last sweep's winner. No sweep's offsets are closer than the step.
pub fn measure(bounds: Bounds, step: Step) -> Proposal {
  claim bounds.trusts(result.surveys)

  wide_step = max(Sweep.wide.step, step)

  // A hunch comes from estimates, which know nothing of pins.
  if not bounds.has_estimates() or not bounds.film.pins.is_empty() {
    var start = Proposal { speed: speed.unchanged, score: 0 }
    Sweep.wide.improve(edit start, bounds, step)
    return close_in(bounds, step, start)
  }

  hunch = scout(bounds, wide_step)

  // The hunch is nearly always right, so the later sweeps don't wait for it to be confirmed.
  (wide, (start, hasty)) = parallel.both_complete(
    () => sweep_wide(bounds, wide_step, hunch),
    () => {
      (start, surveys) = parallel.both_complete(
        () => hunch.settled(bounds, wide_step),
        () => survey_around(bounds, hunch.speeds, hunch.score),
      )

      (start, close_in(bounds, step, Proposal { speed: start, score: hunch.score, surveys }))
    },
  )

  var proposal = if wide.speed == start {
    hasty
  } else {
    close_in(bounds, step, Proposal {
      ..wide,
      surveys: survey_around(bounds, [wide.speed], wide.score),
    })
  }

  proposal.surveys.append(wide.surveys)
  proposal
}

// The speed with the best estimate, followed by any that are too close to call, and about what it
// scores. A true speed that's halfway between two of the wide sweep's makes them nearly tie.
data Hunch { speeds: List<Speed>, score: Int }

// The score is very seldom below this.
fn Hunch.low(self, bounds: Bounds, step: Step) -> Int {
  max(@score - 3 * bounds.likely_slack(step) / 2, 0)
}

fn Hunch.winner_of(self, speeds: [Speed], bounds: Bounds, step: Step) -> Trial {
  leaders = Contest { bounds, speeds, step }
  leaders.winner_reaching(@low(bounds, step), @score)
    else leaders.winner(0)
    else panic("there are no pins")
}

fn Hunch.settled(self, bounds: Bounds, step: Step) -> Speed {
  if @speeds.size == 1 { @speeds[0] } else { @winner_of(@speeds, bounds, step).speed }
}

// Guesses the wide sweep's winner from estimates alone. It starts with the speeds nearest to a
// change of frame rate, and climbs from the best of them.
fn scout(bounds: Bounds, step: Step) -> Hunch {
  var untried = Sweep.wide.speeds_around(million)
  var next = untried.filter(candidate => {
    speed.frame_rate_speeds.any(usual => distance(candidate, usual) < Sweep.wide.spacing / 2)
  })

  slack = bounds.likely_slack(step)
  var highs = List<(Speed, Int)>(), leader = speed.unchanged, top = 0
  while not next.is_empty() {
    floor = max(top - slack, 0)
    found = parallel.map(next, candidate => bounds.estimate(candidate, step, floor, [])?.best)
    for index, high in found { highs.push((next[index], high else continue)) }

    (leader, top) = highs.max_by(pair => pair.1) else panic("the first floor is zero")
    untried.retain(candidate => not next.has(candidate))
    next = untried.filter(candidate => distance(candidate, leader) <= Sweep.wide.spacing)
  }

  close = highs.filter(
    ((other, high)) => distance(other, leader) == Sweep.wide.spacing and high >= top - slack / 2
  )
  Hunch { speeds: [leader] + close.map(pair => pair.0), score: max(top - slack, 0) }
}

fn sweep_wide(bounds: Bounds, step: Step, hunch: Hunch) -> Proposal {
  claim bounds.trusts(result.surveys)

  favorite = hunch.speeds[0]
  speeds = Sweep.wide.speeds_around(million)
  low = hunch.low(bounds, step)
  (floor, surveys) = parallel.both_complete(
    () => hunch.winner_of([favorite], bounds, step).score(),
    () => survey_in_groups(bounds, speeds, low),
  )

  others = speeds.filter(candidate => candidate != favorite)
  rivals = Contest { bounds, speeds: others, step, surveys }
  if rivals.winner_reaching(floor, floor) is some(rival) {
    takes_tie = speeds.first_where(one => one == rival.speed or one == favorite) == rival.speed
    if rival.score() > floor or takes_tie {
      return Proposal { speed: rival.speed, score: rival.score(), surveys }
    }
  }

  Proposal { speed: favorite, score: floor, surveys }
}

// The wide sweep's speeds are surveyed in this many groups. Most groups fall well short of the
// hunch's score, and then none of their speeds needs an estimate of its own.
const groups = 5

fn survey_in_groups(bounds: Bounds, speeds: [Speed], floor: Int) -> List<Survey> {
  claim bounds.trusts(result)

  in_order = speeds.sorted_by(candidate => candidate.millionths())
  surveys = parallel.filled_by(groups, group => {
    members = in_order[group * speeds.size / groups..(group + 1) * speeds.size / groups]
    bounds.rough_survey(members[0], members[members.size - 1], floor)
  })

  surveys.filter_map(survey => survey)
}

// A survey serves scores down to this far below the wide sweep's. Any lower one is only slower.
const survey_margin = 10_000

// Surveys all the speeds that the later sweeps could reach from any of these, if that's of use.
fn survey_around(bounds: Bounds, centers: [Speed], score: Int) -> List<Survey> {
  claim bounds.trusts(result)

  reach = Sweep.all[1..].sum(sweep => sweep.each_way * sweep.spacing)
  in_order = centers.map(center => center.millionths()).sorted()
  (slowest, fastest) =
    (of_millionths(in_order[0] - reach), of_millionths(in_order[in_order.size - 1] + reach))
  if bounds.close_survey(slowest, fastest, max(score - survey_margin, 0)) is some(survey) {
    [survey]
  } else {
    []
  }
}

// A survey is seldom above the best score by more than this many milliseconds for each cue.
const survey_slack = 36

// Runs the sweeps after the wide one.
fn close_in(bounds: Bounds, step: Step, take start: Proposal) -> Proposal {
  proved require bounds.trusts(start.surveys)
  claim bounds.trusts(result.surveys)

  var best = start
  for sweep in Sweep.all[1..] { sweep.improve(edit best, bounds, step) }

  best
}

// Moves the proposal to the best of the speeds around it.
fn Sweep.improve(self, edit best: Proposal, bounds: Bounds, step: Step) {
  proved require bounds.trusts(best.surveys)
  claim bounds.trusts(best.surveys)

  speeds = keeping_most_pins(@speeds_around(best.speed.millionths()), bounds.film, step)
  next = Contest { bounds, speeds, step: max(@step, step), surveys: best.surveys }

  // The estimates ignore pins, so they'd take long to find that there's no winner.
  if speeds.all(candidate => bounds.film.pins_kept(candidate, next.step) < bounds.film.pins.size) {
    best.speed = speeds[0]
    return
  }

  // The near sweep may gain a lot on the wide one's score, and then the survey is a better guide.
  hope = (best.surveys.first()?.best() else 0) - survey_slack * bounds.film.cues.size
  hopeful = if self is :near and hope > max(best.score, 0) {
    next.winner_reaching(hope, hope)
  } else {
    none
  }

  winner = hopeful else next.winner(best.score)
  best.speed = winner?.speed else speeds[0]
  best.score = winner?.score() else best.score
}

// This goes by the real step and not a sweep's. So the proposal keeps all the pins if any speed
// that was tried does, and otherwise as many as any.
fn keeping_most_pins(speeds: [Speed], film: Film, step: Step) -> List<Speed> {
  counted = speeds.map(candidate => (candidate, film.pins_kept(candidate, step)))
  most = counted.map(pair => pair.1).max()
  counted.filter(pair => pair.1 == most).map(pair => pair.0)
}

fn distance(a: Speed, b: Speed) -> Int { (a.millionths() - b.millionths()).abs() }

// In the order that settles a tie: the nearest to the center first, and then the slower.
fn Sweep.speeds_around(self, center: Int) -> List<Speed> {
  List.filled_by(2 * @each_way + 1, rank => {
    away = (rank + 1) / 2 * @spacing
    of_millionths(if rank % 2 == 1 { center - away } else { center + away })
  })
}

fn of_millionths(count: Int) -> Speed {
  speed.ratio(count, million) else panic("the sweeps stay near 1")
}
