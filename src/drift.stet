// Measures a drift that no change of frame rate explains, such as a tape's or a slow clock's.
//
// At a speed that's a little off, a plan can still follow the speech with a staircase of breaks. So
// the score falls away gradually on each side of the true speed, and a coarse sweep can find it.
import ./contest { Judge, Trial }
import ./overlap { Step }
import ./speed { Speed }

const million = 1_000_000

// A sweep tries `each_way` speeds on each side of the best so far, `spacing` millionths apart, with
// offsets that are `step` milliseconds apart. The first covers the speeds from 0.95 to 1.05.
table Sweep | spacing: Int | each_way: Size | step: Step {
  wide      | 2000         | 25             | 250
  near      | 400          | 4              | 100
  close     | 80           | 4              | 50
  fine      | 20           | 3              | 20
}

// A later sweep seldom scores this much less than the first. If it does, it's only slower.
const survey_margin = 10_000

// Returns the last sweep's winner. No sweep's offsets are closer than the step.
pub fn measure(edit judge: Judge, step: Step) -> Trial {
  var best = first_sweep(judge, max(Sweep.wide.step, step))
  later = Sweep.all[1..]
  reach = later.sum(sweep => sweep.each_way * sweep.spacing)
  center = best.speed.millionths()
  floor = max(best.score() - survey_margin, 0)
  judge.survey_range(of_millionths(center - reach), of_millionths(center + reach), floor)
  for sweep in later {
    best =
      judge.best(sweep.speeds_around(best.speed.millionths()), max(sweep.step, step), best.score())
  }

  best
}

// A good score lets the judge dismiss the other speeds early. So this starts with the speeds
// nearest to a change of frame rate, and climbs from the best of them, before it tries the rest.
fn first_sweep(judge: Judge, step: Step) -> Trial {
  speeds = Sweep.wide.speeds_around(million)
  var tried = speeds.filter(candidate => {
    speed.frame_rate_speeds.any(usual => distance(candidate, usual) < Sweep.wide.spacing / 2)
  })

  var best = judge.best(tried, step)
  while tried.size < speeds.size {
    untried = speeds.filter(candidate => not tried.has(candidate))
    nearby = untried.filter(candidate => distance(candidate, best.speed) <= 2 * Sweep.wide.spacing)
    next = if nearby.is_empty() { untried } else { nearby }
    if judge.best_reaching(next, step, best.score()) is some(rival) {
      is_preferred =
        speeds.first_where(one => one == rival.speed or one == best.speed) == rival.speed
      if rival.score() > best.score() or is_preferred { best = rival }
    }

    tried.extend(next)
  }

  best
}

fn distance(a: Speed, b: Speed) -> Int { (a.millionths() - b.millionths()).abs() }

// In the order that settles a tie: the nearest to the center first, and then the slower.
fn Sweep.speeds_around(self, center: Int) -> List<Speed> {
  List.filled_by(2 * @each_way + 1, rank => {
    away = (rank + 1) / 2 * @spacing
    of_millionths(if rank % 2 == 1 { center - away } else { center + away })
  })
}

fn of_millionths(count: Int) -> Speed {
  speed.ratio(count, million) else panic("the sweeps stay near 1")
}
