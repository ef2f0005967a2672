// Works out quickly a score that no plan can beat, so that the exact search can often be skipped.
//
// It runs the search's own recurrence, on an easier problem that every real plan also solves:
// - Offsets are grouped in cells, and a cue is widened to cover all that it could from its cell.
// - Cells are grouped in lanes, and breaks only have to keep the cues in order to within a lane.
// - A plan may leave out cues at its start and its end.
import ./ceiling { Ceiling, Demand, Outlook, Supply, Target }
import ./endings { Endings }
import ./overlap { Step }
import ./samples { Direction, Place, Samples, lanes }
import ./speed { Speed }
import ./timeline { Time, Timing }
import ./window

// The plans to consider. The cues are in order of time.
pub data Plans { cues: [Timing], speed: Speed, step: Step, max_offset: Time, break_cost: Size }

// A cue is scored for at most this long, before it's scaled. The rest is taken to be all speech.
const max_scored = 10_000

// A cue is widened by at most a cell and two ticks.
const max_widening = 3000
const max_widened = 2 * max_scored + max_widening

const max_cells_per_lane = 80

// Whether an estimate is sure to fit an i32, even with every cue widened at double speed.
pub fn can_hold(cues: [Timing]) -> Bool {
  cues.sum(cue => 2 * min(cue.end - cue.start, max_scored) + max_widening) <= i32.max_value()
}

// No plan scores more than `best`. The ceiling is for a pass in the other direction.
pub data Estimate { best: Int, ceiling: Ceiling }

// A cell is in milliseconds. The offsets to keep are chosen once for each block of cues.
pub data Detail { cell: Step, block: Int where it >= 1 }

// Returns none if no plan reaches the target. A cell has to be whole ticks, and to divide a lane.
pub fn estimate(plans: Plans, samples: Samples, detail: Detail, target: Target) -> Estimate? {
  require detail.cell % samples.grid.tick == 0, samples.grid.lane % detail.cell == 0
  require samples.grid.lane / detail.cell <= max_cells_per_lane

  var pass = Pass(plans, samples, detail.cell), cues = List<Outline>()
  var ceiling = Ceiling(plans.cues.size, detail.block)
  for from in 0..plans.cues.size by detail.block {
    to = min(from + detail.block, plans.cues.size)
    cues.clear()
    for index in from..to { cues.push(outline(plans, index, samples.direction)) }
    deadline = target.ceiling.outlook(to - 1).deadline()
    if not pass.choose_lanes(cues, target.ceiling.outlook(from), deadline, target.floor) {
      return none
    }

    for cue in cues { pass.add_cue(cue) }
    ceiling.add_row(edit pass.endings, pass.earliest, pass.first_speech, pass.unscored)
  }

  best = pass.endings.best + pass.unscored
  if best < target.floor { none } else { Estimate { best, ceiling } }
}

// The ceiling for a first estimate, which has to go backward.
pub fn plain_ceiling(plans: Plans, supply: Supply, block: Int) -> Ceiling {
  speed = plans.speed
  var demands = List<Demand>(), length = 0, shared = 0
  for from in 0..plans.cues.size by block {
    to = min(from + block, plans.cues.size)
    for index in from..to {
      length += plans.cues[index].end - plans.cues[index].start
      shared += plans.cues[index].end - leaving_time(plans.cues, index)
    }

    // Rounding can add up to two milliseconds to each cue.
    demands.push(Demand {
      length: length * speed.numerator / speed.denominator + 2 * to,
      shared: shared * speed.numerator / speed.denominator + 2 * to,
    })
  }

  supply.ceiling(plans.cues.size, block, demands)
}

// One run through the cues. Its times are in the mirror if the samples are.
type Pass {
  samples: read Samples,
  cell: Step,
  widening: Int,
  max_offset: Int,
  break_cost: i32,

  // A cue that arrives outside these times meets no speech.
  first_speech: Int,
  last_speech: Int,

  band: Band = Band {},
  endings: Endings,
  unscored: Int = 0,
  earliest: Int,  // a plan that reaches the target has no later cue arrive before this
}

fn Pass.new(plans: Plans, samples: Samples, cell: Step) -> Pass {
  lane = samples.grid.lane
  earliest = outline(plans, 0, samples.direction).arrives - plans.max_offset
  Pass {
    samples,
    cell,
    widening: cell - cell.gcd(plans.step),
    max_offset: plans.max_offset,

    // A cheaper break only makes the estimate higher.
    break_cost: i32(min(plans.break_cost, u16.max_value() - max_widened)),
    first_speech: samples.speech_start - max_widened,
    last_speech: samples.speech_end + max_widened,
    endings: Endings(lane, earliest.floor_div(lane) - lanes),
    earliest,
  }
}

// Moves the band to the offsets that may put one of a block's cues on the way to the floor. Returns
// false if no cue from here on has a place.
fn Pass.choose_lanes(
  edit self,
  cues: [Outline],
  outlook: Outlook,
  deadline: Int,
  floor: Int,
) -> Bool {
  (first, last) = (cues[0].arrives, cues[cues.size - 1].arrives)
  needed = floor - @unscored
  from = max(@earliest, first - @max_offset)
  @earliest = outlook.first_chance(edit @endings, from, needed, 0) else return false

  // The block's earlier cues may add to a plan's score before it breaks to a later time.
  early_gain = cues[..cues.size - 1].sum(cue => cue.end - cue.start + cue.unscored)
  until = min(min(deadline, @last_speech), last + @max_offset)
  start = max(@earliest, @first_speech)
  end = outlook.last_chance(edit @endings, until, needed - early_gain, 0) else (start - 1)

  tile = lanes * @samples.grid.lane
  first_tile = max(start - last, -@max_offset).floor_div(tile)
  end_tile = if end < start {
    first_tile
  } else {
    min(end - first, @max_offset).floor_div(tile) + 1
  }

  @band.cover(first_tile * lanes, max(end_tile, first_tile) * lanes, @samples.grid.lane / @cell)
  true
}

fn Pass.add_cue(edit self, cue: Outline) {
  @unscored += cue.unscored
  if @band.bases.is_empty() { return }
  lane = @samples.grid.lane
  start = @samples.place_before(cue.start)
  end = @samples.place_after(cue.end + @widening)
  @endings.with_run(cue.arrives.ceil_div(lane) + @band.first_lane, @band.bases.size, ended => {
    @band.add_cue(@samples, @cell, start, end, ended, @break_cost)
  })

  @endings.record(cue.leaves.floor_div(lane) + @band.first_lane, @band.peaks)
}

// A cue is scored from `start` to `end`. It has the timeline to itself from when it `arrives` until
// it `leaves`, which is no later than the next cue arrives.
data Outline { start: Int, end: Int, arrives: Int, leaves: Int, unscored: Int }

// The index counts cues in the order that the pass meets them.
fn outline(plans: Plans, index: Int, direction: Direction) -> Outline {
  at = if direction is :forward { index } else { plans.cues.size - 1 - index }
  cue = plans.cues[at]
  scored = Timing { start: cue.start, end: min(cue.end, cue.start + max_scored) }
  span = plans.speed.scale_cue(scored)
  unscored = if scored == cue { 0 } else { plans.speed.scale(cue.end) - span.end + 1 }
  leaves = plans.speed.scale(leaving_time(plans.cues, at))
  match direction {
    :forward => Outline { start: span.start, end: span.end, arrives: span.start, leaves, unscored }
    :backward => Outline {
      start: -span.end,
      end: -span.start,
      arrives: -leaves,
      leaves: -span.start,
      unscored,
    }
  }
}

fn leaving_time(cues: [Timing], index: Int) -> Time {
  end = min(cues[index].end, cues[index].start + max_scored)
  if cues.get(index + 1) is some(next) { min(end, next.start) } else { end }
}

// The best score for each cell, of a plan that puts the latest cue there.
//
// A tile is a vector's worth of lanes, and has a row of `leads` for each cell of a lane. So no
// vector needs a shuffle. A cell's score is its lane's base plus its lead. The base is what a break
// can reach, and a lane's own peak is open to the next cue's break, so a lead is never more than a
// break's cost and one cue. That's why it fits 16 bits, and the operators below never wrap.
type Band {
  first_lane: Int = 0,
  bases: List<i32> = [],
  peaks: List<i32> = [],
  leads: List<u16> = [],
}

// Keeps the tiles that are in these lanes, and starts the others from zero.
fn Band.cover(edit self, from: Int, to: Int, rows: Int) {
  if from == @first_lane and to - from == @bases.size { return }
  window.move(edit @bases, @first_lane, from, to, 0)
  window.move(edit @peaks, @first_lane, from, to, 0)
  window.move(edit @leads, @first_lane * rows, from * rows, to * rows, 0)
  @first_lane = from
}

simd fn Band.add_cue(
  edit self,
  samples: Samples,
  cell: Step,
  start: Place,
  end: Place,
  ended: [i32],
  break_cost: i32,
) {
  rows = samples.grid.lane / cell
  start_rows = row_starts(samples, start, cell)
  end_rows = row_starts(samples, end, cell)
  for first in 0..@bases.size by lanes {
    edit bases = @bases[first..first + lanes]
    edit peaks = @peaks[first..first + lanes]
    edit leads = @leads[first * rows..(first + lanes) * rows]
    entries = ended[first..first + lanes]
    var base = [i32(0); lanes], rise = [u16(0); lanes], peak = [u16(0); lanes]
    for k in 0..lanes { base[k] = max(bases[k], entries[k] -% break_cost) }
    for k in 0..lanes {
      rise[k] = u16.wrap(min(base[k] -% bases[k], i32(u16.max_value())))
    }

    for k in 0..lanes { bases[k] = base[k] }

    at_start = samples.spoken[samples.nearest_column(start.column + @first_lane + first)..]
    at_end = samples.spoken[samples.nearest_column(end.column + @first_lane + first)..]
    for row in 0..rows {
      edit lead = leads[row * lanes..(row + 1) * lanes]
      before = at_start[start_rows[row]..start_rows[row] + lanes]
      after = at_end[end_rows[row]..end_rows[row] + lanes]
      var sum = [u16(0); lanes]
      for k in 0..lanes {
        sum[k] = lead[k].saturating_sub(rise[k]) +% (after[k] -% before[k])
      }

      for k in 0..lanes { lead[k] = sum[k] }
      for k in 0..lanes { peak[k] = max(peak[k], sum[k]) }
    }

    for k in 0..lanes { peaks[k] = base[k] +% i32(peak[k]) }
  }
}

// For each cell of a lane, how far its samples are from the top of the place's column. A cell
// that's past the column's last row is near the top of the next one.
inline fn row_starts(samples: Samples, place: Place, cell: Step) -> [u32; max_cells_per_lane] {
  size = u32(samples.spoken.size)
  stride = u32(cell / samples.grid.tick * samples.columns)
  first = u32(place.row * samples.columns)
  var starts = [u32(0); max_cells_per_lane]
  for row in 0..max_cells_per_lane {
    at = first +% u32(row) *% stride
    starts[row] = if at < size { at } else { at -% size +% 1 }
  }

  starts
}
