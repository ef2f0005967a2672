// Measures a drift that no change of frame rate explains, such as a tape's or a slow clock's.
//
// At a speed that's a little off, a plan can still follow the speech with a staircase of breaks. So
// the score falls away gradually on each side of the true speed, and a coarse sweep can find it.
import parallel
import ./overlap { Step }
import ./speed { Speed }

const million = 1_000_000

// A sweep tries `each_way` speeds on each side of the best so far, `spacing` millionths apart, with
// offsets that are `step` milliseconds apart. The first covers the speeds from 0.95 to 1.05.
table Sweep | spacing: Int | each_way: Size | step: Step {
  wide      | 2000         | 25             | 250
  near      | 400          | 4              | 100
  close     | 80           | 4              | 50
  fine      | 20           | 3              | 20
}

// Proposes the speed for which `score` is highest.
pub fn measure(score: pure fn(Speed, Step) -> Int) -> Speed {
  var best = million
  for sweep in Sweep.all {
    center = best
    candidates =
      List.filled_by(2 * sweep.each_way + 1, i => center + (i - sweep.each_way) * sweep.spacing)
    scores = parallel.map(candidates, candidate => {
      (score(of_millionths(candidate), sweep.step), -(candidate - center).abs())
    })

    best = candidates[scores.find_max_by(rank => rank) else panic("a sweep is never empty")]
  }

  of_millionths(best)
}

fn of_millionths(count: Int) -> Speed {
  speed.ratio(count, million) else panic("the sweeps stay near 1")
}
