// Measures a drift that no change of frame rate explains, such as a tape's or a slow clock's.
//
// At a speed that's a little off, a plan can still follow the speech with a staircase of breaks. So
// the score falls away gradually on each side of the true speed, and a coarse sweep can find it.
import ./contest { Judge }
import ./overlap { Step }
import ./speed { Speed }

const million = 1_000_000

// A sweep tries `each_way` speeds on each side of the best so far, `spacing` millionths apart, with
// offsets that are `step` milliseconds apart. The first covers the speeds from 0.95 to 1.05.
table Sweep | spacing: Int | each_way: Size | step: Step {
  wide      | 2000         | 25             | 250
  near      | 400          | 4              | 100
  close     | 80           | 4              | 50
  fine      | 20           | 3              | 20
}

// Proposes a speed. No sweep's offsets are closer than the step.
pub fn measure(judge: Judge, step: Step) -> Speed {
  var best = million
  for sweep in Sweep.all {
    winner = judge.best(sweep.speeds_around(best), max(sweep.step, step)).speed
    best = winner.numerator * million / winner.denominator
  }

  of_millionths(best)
}

// In the order that settles a tie: the nearest to the center first, and then the slower.
fn Sweep.speeds_around(self, center: Int) -> List<Speed> {
  List.filled_by(2 * @each_way + 1, rank => {
    distance = (rank + 1) / 2 * @spacing
    of_millionths(if rank % 2 == 1 { center - distance } else { center + distance })
  })
}

fn of_millionths(count: Int) -> Speed {
  speed.ratio(count, million) else panic("the sweeps stay near 1")
}
