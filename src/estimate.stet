// Works out quickly a score that no plan can beat, so that the exact search can often be skipped.
//
// It runs the search's own recurrence, on an easier problem that every real plan also solves:
// - Offsets are grouped in cells, and a cue is widened to cover all that it could from its cell.
// - Cells are grouped in lanes, and breaks only have to keep the cues in order to within a lane.
// - A plan may leave out cues at its start and its end.
import ./ceiling { Ceiling }
import ./endings { Endings }
import ./overlap { Step }
import ./samples { Direction, Place, Samples, lanes }
import ./speed { Speed }
import ./timeline { Time, Timing }

// The plans to consider. The cues are in order of time.
pub data Plans { cues: [Timing], speed: Speed, step: Step, max_offset: Time, break_cost: Size }

// A cue is scored for at most this long, before it's scaled. The rest is taken to be all speech.
const max_scored = 10_000

// A cue is widened by at most a cell and two ticks.
const max_widening = 3000
const max_widened = 2 * max_scored + max_widening

const max_cells_per_lane = 80

// Whether an estimate is sure to fit an i32, even with every cue widened at double speed.
pub fn can_hold(cues: [Timing]) -> Bool {
  cues.sum(cue => 2 * min(cue.end - cue.start, max_scored) + max_widening) <= i32.max_value()
}

// No plan scores more than `best`. The ceiling is for a pass in the other direction.
pub data Estimate { best: Int, ceiling: Ceiling }

const block = 2

// The cell is in milliseconds. It has to be whole ticks, and to divide a lane.
pub fn estimate(plans: Plans, samples: Samples, cell: Step) -> Estimate {
  require cell % samples.grid.tick == 0, samples.grid.lane % cell == 0
  require samples.grid.lane / cell <= max_cells_per_lane

  lane = samples.grid.lane

  // A cheaper break only makes the estimate higher.
  break_cost = i32(min(plans.break_cost, u16.max_value() - max_widened))
  first_tile = (-plans.max_offset).floor_div(lanes * lane)
  tiles = plans.max_offset.floor_div(lanes * lane) + 1 - first_tile
  var band = Band {
    first_lane: first_tile * lanes,
    bases: List.filled(tiles * lanes, 0),
    peaks: List.filled(tiles * lanes, 0),
    leads: List.filled(tiles * lanes * (lane / cell), 0),
  }

  arrival = outline(plans, 0, samples.direction).arrives.floor_div(lane)
  var endings = Endings(lane, arrival + band.first_lane), unscored = 0
  var ceiling = Ceiling(plans.cues.size, block)
  for index in 0..plans.cues.size {
    cue = outline(plans, index, samples.direction)
    start = samples.place_before(cue.start)
    end = samples.place_after(cue.end + cell - cell.gcd(plans.step))
    endings.with_run(cue.arrives.ceil_div(lane) + band.first_lane, band.bases.size, ended => {
      band.add_cue(samples, cell, start, end, ended, break_cost)
    })

    endings.record(cue.leaves.floor_div(lane) + band.first_lane, band.peaks)
    unscored += cue.unscored
    if (index + 1) % block == 0 or index + 1 == plans.cues.size {
      first = outline(plans, index.round_down(block), samples.direction)
      ceiling.add_row(
        edit endings,
        first.arrives - plans.max_offset,
        samples.speech_start - max_widened,
        unscored,
      )
    }
  }

  Estimate { best: endings.best + unscored, ceiling }
}

// A cue is scored from `start` to `end`. It has the timeline to itself from when it `arrives` until
// it `leaves`, which is no later than the next cue arrives.
data Outline { start: Int, end: Int, arrives: Int, leaves: Int, unscored: Int }

// The index counts cues in the order that the pass meets them.
fn outline(plans: Plans, index: Int, direction: Direction) -> Outline {
  at = if direction is :forward { index } else { plans.cues.size - 1 - index }
  cue = plans.cues[at]
  scored = Timing { start: cue.start, end: min(cue.end, cue.start + max_scored) }
  span = plans.speed.scale_cue(scored)
  unscored = if scored == cue { 0 } else { plans.speed.scale(cue.end) - span.end + 1 }
  leaves = if plans.cues.get(at + 1) is some(next) and next.start <= scored.end {
    plans.speed.scale(next.start)
  } else {
    plans.speed.scale(scored.end)
  }

  match direction {
    :forward => Outline { start: span.start, end: span.end, arrives: span.start, leaves, unscored }
    :backward => Outline {
      start: -span.end,
      end: -span.start,
      arrives: -leaves,
      leaves: -span.start,
      unscored,
    }
  }
}

// The best score for each cell, of a plan that puts the latest cue there.
//
// A tile is a vector's worth of lanes, and has a row of `leads` for each cell of a lane. So no
// vector needs a shuffle. A cell's score is its lane's base plus its lead. The base is what a break
// can reach, and a lane's own peak is open to the next cue's break, so a lead is never more than a
// break's cost and one cue. That's why it fits 16 bits, and the operators below never wrap.
type Band { first_lane: Int, bases: List<i32>, peaks: List<i32>, leads: List<u16> }

simd fn Band.add_cue(
  edit self,
  samples: Samples,
  cell: Step,
  start: Place,
  end: Place,
  ended: [i32],
  break_cost: i32,
) {
  rows = samples.grid.lane / cell
  start_rows = row_starts(samples, start, cell)
  end_rows = row_starts(samples, end, cell)
  for first in 0..@bases.size by lanes {
    edit bases = @bases[first..first + lanes]
    edit peaks = @peaks[first..first + lanes]
    edit leads = @leads[first * rows..(first + lanes) * rows]
    entries = ended[first..first + lanes]
    var base = [i32(0); lanes], rise = [u16(0); lanes], peak = [u16(0); lanes]
    for k in 0..lanes { base[k] = max(bases[k], entries[k] -% break_cost) }
    for k in 0..lanes {
      rise[k] = u16.wrap(min(base[k] -% bases[k], i32(u16.max_value())))
    }

    for k in 0..lanes { bases[k] = base[k] }

    at_start = samples.spoken[samples.nearest_column(start.column + @first_lane + first)..]
    at_end = samples.spoken[samples.nearest_column(end.column + @first_lane + first)..]
    for row in 0..rows {
      edit lead = leads[row * lanes..(row + 1) * lanes]
      before = at_start[start_rows[row]..start_rows[row] + lanes]
      after = at_end[end_rows[row]..end_rows[row] + lanes]
      var sum = [u16(0); lanes]
      for k in 0..lanes {
        sum[k] = lead[k].saturating_sub(rise[k]) +% (after[k] -% before[k])
      }

      for k in 0..lanes { lead[k] = sum[k] }
      for k in 0..lanes { peak[k] = max(peak[k], sum[k]) }
    }

    for k in 0..lanes { peaks[k] = base[k] +% i32(peak[k]) }
  }
}

// For each cell of a lane, how far its samples are from the top of the place's column. A cell
// that's past the column's last row is near the top of the next one.
inline fn row_starts(samples: Samples, place: Place, cell: Step) -> [u32; max_cells_per_lane] {
  size = u32(samples.spoken.size)
  stride = u32(cell / samples.grid.tick * samples.columns)
  first = u32(place.row * samples.columns)
  var starts = [u32(0); max_cells_per_lane]
  for row in 0..max_cells_per_lane {
    at = first +% u32(row) *% stride
    starts[row] = if at < size { at } else { at -% size +% 1 }
  }

  starts
}
