// An estimate's scores: for each cell of offsets, the best of a plan that puts the latest cue
// there.
//
// A tile is a vector's worth of lanes, and has a row for each cell of a lane. So no vector needs a
// shuffle. A cell's score is its lane's base plus its lead. The base is what a break can reach, and
// a lane's own peak is open to the next cue's break, so a lead is never more than a break's cost
// and one cue. That's why it fits 16 bits, and the wrapping operators here never wrap a score.
import ./endings
import ./overlap { Step }
import ./samples { Cover, Reader, Routes, Samples, lanes }
import ./window

type Row = [u16; lanes]

pub type Band {
  samples: read Samples,
  rows: Int where 1 <= it <= 1024,
  routes: Routes,
  pub readonly first_lane: Int = 0,
  pub readonly peaks: List<i32> = [],  // the best score in each lane
  bases: List<i32> = [],
  leads: List<Row> = [],
}

// A cell has to be whole ticks, and to divide a lane.
pub fn Band.new(samples: Samples, cell: Step) -> Band {
  Band { samples, rows: samples.grid.lane / cell, routes: samples.routes(cell) }
}

// Keeps the tiles from `from` up to `to`, counted from offset zero. Any new ones start from
// nothing.
pub fn Band.cover(edit self, from: Int, to: Int) {
  if from * lanes == @first_lane and (to - from) * lanes == @bases.size { return }
  window.move(edit @bases, @first_lane, from * lanes, to * lanes, 0)
  window.move(edit @peaks, @first_lane, from * lanes, to * lanes, 0)
  window.move(edit @leads, @first_lane / lanes * @rows, from * @rows, to * @rows, [0; lanes])
  @first_lane = from * lanes

  // A break that reaches one lane reaches the later ones too. Slips rely on the bases never
  // falling.
  endings.keep_running_max(edit @bases, 0)
}

// Gives each cell the score of the one before it, if that's better.
pub simd fn Band.slip(edit self) {
  // The score of the last cell before each of a tile's lanes, and before the next tile's first.
  var crossing = [i32(0); lanes + 1]
  for tile in 0..@bases.size / lanes {
    bases = @bases[tile * lanes..(tile + 1) * lanes]
    edit leads = @leads[tile * @rows..(tile + 1) * @rows]
    crossing[0] = crossing[lanes]
    for k in 0..lanes { crossing[k + 1] = bases[k] +% i32(leads[@rows - 1][k]) }

    var before = [u16(0); lanes]
    for k in 0..lanes { before[k] = u16.wrap(max(crossing[k] -% bases[k], 0)) }
    for edit lead in leads {
      var own = [u16(0); lanes]
      for k in 0..lanes { own[k] = lead[k] }
      for k in 0..lanes { lead[k] = max(own[k], before[k]) }
      before = copy own
    }
  }
}

// Lets each lane take a break from its ending, and then adds what a cue covers. That's no more than
// the outer cover, or than the inner one plus its allowance.
pub simd fn Band.add_cue(
  edit self,
  outer: Cover,
  inner: (Cover, u16)?,
  ended: [i32],
  break_cost: i32,
) {
  for tile in 0..@bases.size / lanes {
    first = tile * lanes
    edit bases = @bases[first..first + lanes]
    edit peaks = @peaks[first..first + lanes]
    edit leads = @leads[tile * @rows..(tile + 1) * @rows]
    entries = ended[first..first + lanes]
    var base = [i32(0); lanes], rise = [u16(0); lanes], peak = [u16(0); lanes]
    for k in 0..lanes { base[k] = max(bases[k], entries[k] -% break_cost) }
    for k in 0..lanes {
      rise[k] = u16.wrap(min(base[k] -% bases[k], i32(u16.max_value())))
    }

    for k in 0..lanes { bases[k] = base[k] }

    wide = Reader(@samples, @routes, outer, @first_lane + first)
    if inner is some((cover, allowance)) {
      narrow = Reader(@samples, @routes, cover, @first_lane + first)
      for row, edit lead in leads {
        var gain = wide.row(row)
        other = narrow.row(row)
        for k in 0..lanes { gain[k] = min(gain[k], other[k] +% allowance) }
        advance(edit lead, rise, gain, edit peak)
      }
    } else {
      for row, edit lead in leads { advance(edit lead, rise, wide.row(row), edit peak) }
    }

    for k in 0..lanes { peaks[k] = base[k] +% i32(peak[k]) }
  }
}

inline fn advance(edit lead: Row, rise: Row, gain: Row, edit peak: Row) {
  var sum = [u16(0); lanes]
  for k in 0..lanes { sum[k] = lead[k].saturating_sub(rise[k]) +% gain[k] }
  for k in 0..lanes { lead[k] = sum[k] }
  for k in 0..lanes { peak[k] = max(peak[k], sum[k]) }
}
