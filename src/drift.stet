// Measures a drift that no change of frame rate explains, such as a tape's or a slow clock's.
//
// At a speed that's a little off, a plan can still follow the speech with a staircase of breaks. So
// the score falls away gradually on each side of the true speed, and a coarse sweep can find it.
import parallel
import ./bounds { Bounds, Survey }
import ./contest { Contest }
import ./overlap { Step }
import ./speed { Speed }

const million = 1_000_000

// A sweep tries `each_way` speeds on each side of the best so far, `spacing` millionths apart, with
// offsets that are `step` milliseconds apart. The first covers the speeds from 0.95 to 1.05.
table Sweep | spacing: Int | each_way: Size | step: Step {
  wide      | 2000         | 25             | 250
  near      | 400          | 4              | 100
  close     | 80           | 4              | 50
  fine      | 20           | 3              | 20
}

// A speed and about what it scores, with the surveys that were made on the way to it.
pub data Proposal { speed: Speed, score: Int, surveys: List<Survey> = [] }

// Proposes the last sweep's winner. No sweep's offsets are closer than the step.
pub fn measure(bounds: Bounds, step: Step) -> Proposal {
  wide_step = max(Sweep.wide.step, step)
  hunch = scout(bounds, wide_step)

  // The hunch is nearly always right, so the later sweeps don't wait for it to be confirmed.
  (wide, hasty) = parallel.both_complete(
    () => sweep_wide(bounds, wide_step, hunch),
    () => close_in(bounds, step, hunch),
  )

  var proposal = if wide.speed == hunch.speed { hasty } else { close_in(bounds, step, wide) }
  proposal.surveys.append(wide.surveys)
  proposal
}

// Guesses the wide sweep's winner from estimates alone. It starts with the speeds nearest to a
// change of frame rate, and climbs from the best of them.
fn scout(bounds: Bounds, step: Step) -> Proposal {
  var untried = Sweep.wide.speeds_around(million)
  var next = untried.filter(candidate => {
    speed.frame_rate_speeds.any(usual => distance(candidate, usual) < Sweep.wide.spacing / 2)
  })

  var best = Proposal { speed: speed.unchanged, score: 0 }
  while not next.is_empty() {
    highs = parallel.map(next, candidate => bounds.estimate(candidate, step, best.score, [])?.best)
    for index, high in highs {
      score = (high else continue) - bounds.likely_slack(step)
      if score > best.score { best = Proposal { speed: next[index], score } }
    }

    untried.retain(candidate => not next.has(candidate))
    next = untried.filter(candidate => distance(candidate, best.speed) <= 2 * Sweep.wide.spacing)
  }

  best
}

// The wide sweep's speeds are surveyed in this many groups. Most groups fall well short of the
// hunch's score, and then none of their speeds needs an estimate of its own.
const groups = 5

fn sweep_wide(bounds: Bounds, step: Step, hunch: Proposal) -> Proposal {
  floor = Contest { bounds, speeds: [hunch.speed], step }.winner(hunch.score).score()
  speeds = Sweep.wide.speeds_around(million)
  in_order = speeds.sorted_by(candidate => candidate.millionths())
  surveys = parallel
    .filled_by(groups, group => {
      members = in_order[group * speeds.size / groups..(group + 1) * speeds.size / groups]
      bounds.rough_survey(members[0], members[members.size - 1], floor)
    })
    .filter_map(survey => survey)

  rivals = speeds.filter(candidate => candidate != hunch.speed)
  if Contest { bounds, speeds: rivals, step, surveys }.winner_reaching(floor, floor)
      is some(rival) {
    takes_tie = speeds.first_where(one => one == rival.speed or one == hunch.speed) == rival.speed
    if rival.score() > floor or takes_tie {
      return Proposal { speed: rival.speed, score: rival.score(), surveys }
    }
  }

  Proposal { speed: hunch.speed, score: floor, surveys }
}

// Runs the sweeps after the wide one.
fn close_in(bounds: Bounds, step: Step, start: Proposal) -> Proposal {
  sweeps = Sweep.all[1..]
  reach = sweeps.sum(sweep => sweep.each_way * sweep.spacing)
  center = start.speed.millionths()
  floor = max(start.score - survey_margin, 0)
  var surveys = List<Survey>(), best = start.speed, score = start.score
  if bounds.close_survey(of_millionths(center - reach), of_millionths(center + reach), floor)
      is some(survey) {
    surveys.push(survey)
  }

  for sweep in sweeps {
    speeds = sweep.speeds_around(best.millionths())
    winner = Contest { bounds, speeds, step: max(sweep.step, step), surveys }.winner(score)
    (best, score) = (winner.speed, winner.score())
  }

  Proposal { speed: best, score, surveys }
}

// A survey serves scores down to this far below the wide sweep's. Any lower one is only slower.
const survey_margin = 10_000

fn distance(a: Speed, b: Speed) -> Int { (a.millionths() - b.millionths()).abs() }

// In the order that settles a tie: the nearest to the center first, and then the slower.
fn Sweep.speeds_around(self, center: Int) -> List<Speed> {
  List.filled_by(2 * @each_way + 1, rank => {
    away = (rank + 1) / 2 * @spacing
    of_millionths(if rank % 2 == 1 { center - away } else { center + away })
  })
}

fn of_millionths(count: Int) -> Speed {
  speed.ratio(count, million) else panic("the sweeps stay near 1")
}
