// Works out quickly a score that no plan can beat, so that the exact search can often be skipped.
//
// It runs the search's own recurrence, on an easier problem that every real plan also solves:
// - Offsets are grouped in cells, and a cue is widened to cover all that it could from its cell.
// - Cells are grouped in lanes, and breaks only have to keep the cues in order to within a lane.
// - A plan may leave out cues at its start and its end.
import ./band { Band, Covers }
import ./ceiling { Ceiling, Demand, Outlook, Supply, Target }
import ./endings { Endings }
import ./outline { Core, Outline, Plans, max_scored }
import ./overlap { Step }
import ./samples { Cover, Samples, lanes }
import ./timeline { Timing }

// A cue is widened by at most a cell, two ticks, a slip, and the drift over its own length.
const max_widening = 6000

// Whether an estimate is sure to fit an i32, even with every cue widened at double speed.
pub fn can_hold(cues: [Timing]) -> Bool {
  cues.sum(cue => 2 * min(cue.end - cue.start, max_scored) + max_widening) <= i32.max_value()
}

// No plan scores more than `best`. The ceiling is for a pass in the other direction.
pub data Estimate { best: Int, ceiling: Ceiling }

// A cell is in milliseconds. The offsets to keep are chosen once for each block of cues.
pub data Detail { cell: Step, block: Int where it >= 1 }

// Returns none if no plan reaches the target.
pub fn estimate(plans: Plans, samples: Samples, detail: Detail, target: Target) -> Estimate? {
  var pass = Pass(plans, samples, detail.cell), cues = List<Outline>()
  var ceiling = Ceiling(plans.cues.size, detail.block)
  for from in 0..plans.cues.size by detail.block {
    to = min(from + detail.block, plans.cues.size)
    cues.clear()
    for index in from..to {
      cues.push(plans.outline(index, samples.direction, detail.cell))
    }

    deadline = target.ceiling.outlook(to - 1).deadline()
    if not pass.choose_lanes(cues, target.ceiling.outlook(from), deadline, target.floor) {
      return none
    }

    for cue in cues { pass.add_cue(cue) }
    ceiling.add_row(edit pass.endings, pass.earliest, pass.first_speech, pass.unscored)
  }

  best = pass.endings.best + pass.unscored
  if best < target.floor { none } else { Estimate { best, ceiling } }
}

// The ceiling for a first estimate, in the supply's direction.
pub fn plain_ceiling(plans: Plans, supply: Supply, block: Int) -> Ceiling {
  speed = plans.fastest
  var demands = List<Demand>(), length = 0, shared = 0
  for from in 0..plans.cues.size by block {
    to = min(from + block, plans.cues.size)
    for back in from..to {
      index = if supply.direction is :backward { back } else { plans.cues.size - 1 - back }
      length += plans.cues[index].end - plans.cues[index].start
      shared += plans.cues[index].end - plans.leaving_time(index)
    }

    // Rounding can add up to two milliseconds to each cue.
    demands.push(Demand {
      length: length * speed.numerator / speed.denominator + 2 * to,
      shared: shared * speed.numerator / speed.denominator + 2 * to,
    })
  }

  supply.ceiling(plans.cues.size, block, demands)
}

// One run through the cues. Its times are in the mirror if the samples are.
type Pass {
  samples: read Samples,
  cell: Step,
  widening: Int,
  reach: Int,  // the largest offset in each direction, with its slips
  break_cost: i32,

  // A cue that arrives outside these times meets no speech.
  first_speech: Int,
  last_speech: Int,

  band: Band,
  endings: Endings,
  unscored: Int = 0,
  slips: Int,
  earliest: Int,  // a plan that reaches the target has no later cue arrive before this
}

fn Pass.new(plans: Plans, samples: Samples, cell: Step) -> Pass {
  lane = samples.grid.lane
  first = plans.outline(0, samples.direction, cell)
  last = plans.outline(plans.cues.size - 1, samples.direction, cell)
  reach = plans.max_offset + max(first.slips.abs(), last.slips.abs()) * cell
  earliest = first.first_arrival - reach

  var longest = 0
  for cue in plans.cues { longest = max(longest, cue.end - cue.start) }
  widest = plans.fastest.scale(min(longest, max_scored)) + max_widening

  // At one speed, the offsets are multiples of the step, so a cell may have only its first in use.
  grain = if plans.slowest == plans.fastest { cell.gcd(plans.step) } else { 0 }
  Pass {
    samples,
    cell,
    widening: cell - grain,
    reach,

    // A cheaper break only makes the estimate higher.
    break_cost: i32(min(plans.break_cost, u16.max_value() - widest)),
    first_speech: samples.speech_start - widest,
    last_speech: samples.speech_end + widest,
    band: Band(samples, cell),
    endings: Endings(lane, (earliest - max_widening).floor_div(lane) - lanes),
    slips: first.slips,
    earliest,
  }
}

// Moves the band to the offsets that may put one of a block's cues on the way to the floor. Returns
// false if no cue from here on has a place.
fn Pass.choose_lanes(
  edit self,
  cues: [Outline],
  outlook: Outlook,
  deadline: Int,
  floor: Int,
) -> Bool {
  var first = cues[0].first_arrival, last = cues[0].last_arrival
  for cue in cues[1..] {
    (first, last) = (min(first, cue.first_arrival), max(last, cue.last_arrival))
  }

  needed = floor - @unscored
  from = max(@earliest, first - @reach)
  @earliest = outlook.first_chance(edit @endings, from, needed, 0) else return false

  // The block's earlier cues may add to a plan's score before it breaks to a later time.
  early_gain = cues[..cues.size - 1].sum(cue => cue.end - cue.start + cue.unscored)
  until = min(min(deadline, @last_speech), last + @reach)
  start = max(@earliest, @first_speech)
  end = outlook.last_chance(edit @endings, until, needed - early_gain, 0) else (start - 1)

  slipped = (cues[cues.size - 1].slips - @slips) * @cell
  tile = lanes * @samples.grid.lane
  first_tile = max(start - last - slipped, -@reach).floor_div(tile)
  end_tile = if end < start { first_tile } else { min(end - first, @reach).floor_div(tile) + 1 }

  @band.cover(first_tile, max(end_tile, first_tile))
  true
}

fn Pass.inner_cover(self, core: Core) -> (Cover, u16) {
  start = @samples.place_after(core.start + @widening)
  end = @samples.place_before(core.end)
  (Cover { start, end }, u16(core.longest - @samples.time_between(start, end)))
}

fn Pass.add_cue(edit self, cue: Outline) {
  @unscored += cue.unscored
  slips = cue.slips - replace(edit @slips, cue.slips)
  if @band.peaks.is_empty() { return }
  lane = @samples.grid.lane
  for _ in 0..slips { @band.slip() }
  outer = Cover {
    start: @samples.place_before(cue.start),
    end: @samples.place_after(cue.end + @widening),
  }

  // The widened cue overstates most where both its ends are in speech. But no cue can cover more
  // than its length, less the silence in its core.
  inner = if @widening == 0 { none } else { some(@inner_cover(cue.core)) }
  @endings.with_run(cue.last_arrival.ceil_div(lane) + @band.first_lane, @band.peaks.size, ended => {
    @band.add_cue(Covers { outer, inner }, ended, @break_cost)
  })

  @endings.record(cue.leaves.floor_div(lane) + @band.first_lane, @band.peaks)
}
