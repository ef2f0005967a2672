// An estimate's scores: for each cell of offsets, the best of a plan that puts the latest cue
// there.
//
// A tile is a vector's worth of lanes, and has a row for each cell of a lane. So no vector needs a
// shuffle. A cell's score is its lane's base plus its lead. The base is what a break can reach, and
// a lane's own peak is open to the next cue's break, so a lead is never more than a break's cost
// and one cue. That's why it fits 16 bits, and the wrapping operators here never wrap a score.
part proofs/band

import ./endings { peak }
import ./overlap { Step }
import ./samples { Cover, Reader, Routes, Samples, lanes }
import ./window

type Row = [u16; lanes]

pub type Band {
  pub readonly samples: read Samples,
  pub readonly rows: Int where 1 <= it <= 1024,
  pub readonly routes: Routes,
  pub readonly first_lane: Int = 0,
  pub readonly peaks: List<i32> = [],  // the best score in each lane
  bases: List<i32> = [],
  leads: List<Row> = [],
}
  claim @routes.fit(@samples) and @rows == @samples.grid.lane / @routes.cell
  claim @first_lane % lanes == 0 and @bases.size % lanes == 0
  claim @peaks.size == @bases.size and @leads.size == @bases.size / lanes * @rows
  claim are_rising(@bases)

pub spec fn are_rising(scores: [i32]) -> Bool {
  every j in 0..scores.size {
    scores[j] >= 0 and every i in 0..j { scores[i] <= scores[j] }
  }
}

// The score of a cell. The lane is counted from the band's first.
pub spec fn Band.score(self, lane: Int, row: Int) -> Int {
  opaque

  claim result >= 0

  if 0 <= lane < @bases.size { @bases[lane] + lead_in(@leads, @rows, lane, row) } else { 0 }
}

// The band has the offsets from `low` up to `high`.
pub spec fn Band.low(self) -> Int { @first_lane * @samples.grid.lane }

pub spec fn Band.high(self) -> Int { (@first_lane + @peaks.size) * @samples.grid.lane }

pub spec fn Band.has(self, offset: Int) -> Bool { @low() <= offset < @high() }

pub spec fn Band.lane_of(self, offset: Int) -> Int {
  offset.floor_div(@samples.grid.lane) - @first_lane
}

pub spec fn Band.row_of(self, offset: Int) -> Int {
  offset.floor_mod(@samples.grid.lane) / @routes.cell
}

// The score of the cell that this offset is in.
pub spec fn Band.at(self, offset: Int) -> Int {
  opaque

  claim result >= 0

  @score(@lane_of(offset), @row_of(offset))
}

// No cell is above the best peak up to its lane. The next cue's break can reach that peak.
pub spec fn Band.is_under_peaks(self) -> Bool {
  every lane in 0..@peaks.size {
    every row in 0..@rows { @score(lane, row) <= peak(@peaks, lane + 1, 0) }
  }
}

// No cell is above its own lane's peak, as is so after each cue.
pub spec fn Band.is_peaked(self) -> Bool {
  every lane in 0..@peaks.size {
    every row in 0..@rows { @score(lane, row) <= @peaks[lane] }
  }
}

pub spec fn Band.has_shape_of(self, other: Band) -> Bool {
  @has_cells_of(other) and @first_lane == other.first_lane and @peaks.size == other.peaks.size
}

pub spec fn Band.has_cells_of(self, other: Band) -> Bool {
  identical(@samples, other.samples) and @rows == other.rows and @routes.cell == other.routes.cell
}

// A cell has to be whole ticks, and to divide a lane.
pub fn Band.new(samples: Samples, cell: Step) -> Band {
  claim identical(result.samples, samples) and result.routes.cell == cell and result.peaks.size == 0

  Band { samples, rows: samples.grid.lane / cell, routes: samples.routes(cell) }
}

// Keeps the tiles from `from` up to `to`, counted from offset zero. Any new ones start from
// nothing.
pub fn Band.cover(edit self, from: Int, to: Int) {
  spec was = old self
  proved require from <= to and @is_peaked()
  claim @has_cells_of(was) and @first_lane == from * lanes and @peaks.size == (to - from) * lanes
  claim @is_under_peaks()
  claim every lane in 0..@peaks.size {
    @peaks[lane] == (was.peaks.get(lane + @first_lane - was.first_lane) else 0)
  }

  claim every lane in 0..@peaks.size {
    every row in 0..@rows {
      @score(lane, row) >= was.score(lane + @first_lane - was.first_lane, row)
    }
  }

  if from * lanes == @first_lane and (to - from) * lanes == @bases.size { return }
  window.move(edit @bases, @first_lane, from * lanes, to * lanes, 0)
  window.move(edit @peaks, @first_lane, from * lanes, to * lanes, 0)
  window.move(edit @leads, @first_lane / lanes * @rows, from * @rows, to * @rows, [0; lanes])
  @first_lane = from * lanes

  // A break that reaches one lane reaches the later ones too. Slips rely on the bases never
  // falling.
  spec moved = @bases
  endings.keep_running_max(edit @bases, 0)
  prove @leads.size == @bases.size / lanes * @rows
  prove every lane in 0..@peaks.size {
    every row in 0..@rows {
      was.score(lane + @first_lane - was.first_lane, row)
        <= @score(lane, row)
        <= peak(@peaks, lane + 1, 0)
    }
  } by {
    moved_cell(was, self, moved, lane, row)
  }
}

// Lets each score move on by up to this many cells.
pub fn Band.slip_by(edit self, count: Int) {
  spec was = old self
  proved require @is_under_peaks() and count >= 0
  claim @has_shape_of(was) and @peaks == was.peaks and @is_under_peaks()
  claim @has_slipped(was, count)

  for done in 0..count {
    spec before = self
    @slip()
    prove every to in @low()..@high() {
      every from in @low()..=to {
        if to <= from + (done + 1) * @routes.cell { @at(to) >= was.at(from) }
      }
    } by {
      middle = max(from, to - @routes.cell)
      slips_a_cell(before, self, middle, to)
    }
  }
}

pub spec fn Band.has_slipped(self, was: Band, count: Int) -> Bool {
  every to in @low()..@high() {
    every from in @low()..=to {
      if to <= from + count * @routes.cell { @at(to) >= was.at(from) }
    }
  }
}

// Gives each cell the score of the one before it, if that's better.
simd fn Band.slip(edit self) {
  spec was = old self
  proved require @is_under_peaks()
  claim @has_shape_of(was) and @peaks == was.peaks and @is_under_peaks()
  claim every lane in 0..@peaks.size {
    every row in 0..@rows {
      @score(lane, row) == max(was.score(lane, row), was.score_before(lane, row))
    }
  }

  // The score of the last cell before the tile.
  var crossing = i32(0)
  for tile in 0..@bases.size / lanes {
    invariant @leads.size == was.leads.size and crossing == was.score(tile * lanes - 1, @rows - 1)
    invariant every lane in 0..tile * lanes {
      every row in 0..@rows {
        @bases[lane] + lead_in(@leads, @rows, lane, row)
          == max(was.score(lane, row), was.score_before(lane, row))
      }
    }

    spec earlier = @leads
    proof was.look_at_tile(tile, @leads)
    bases = @bases[tile * lanes..(tile + 1) * lanes]
    crossing = slip_tile(edit @leads[tile * @rows..(tile + 1) * @rows], bases, crossing)
    proof tile_is_apart(earlier, @leads, @rows, tile)
  }

  prove every lane in 0..@peaks.size {
    every row in 0..@rows { @score(lane, row) <= peak(@peaks, lane + 1, 0) }
  } by {
    prove was.score(lane, row) <= peak(@peaks, lane + 1, 0)
    prove peak(@peaks, lane, 0) <= peak(@peaks, lane + 1, 0)
    prove was.score_before(lane, row) <= peak(@peaks, lane + 1, 0)
  }
}

pub spec fn Band.score_before(self, lane: Int, row: Int) -> Int {
  if row > 0 { @score(lane, row - 1) } else { @score(lane - 1, @rows - 1) }
}

// Returns the score that the tile's last cell had.
inline fn slip_tile(edit leads: [Row], bases: [i32], first: i32) -> i32 {
  spec last = (old leads).size - 1
  proved require leads.size >= 1 and bases.size == lanes and are_rising(bases)
  proved require 0 <= first <= bases[0] + u16.max_value()
  proved require every k in 0..lanes { bases[k] + leads[leads.size - 1][k] <= i32.max_value() }
  claim result == bases[lanes - 1] + (old leads)[last][lanes - 1]
  claim every row in 0..leads.size {
    every k in 0..lanes {
      leads[row][k] == max(Int((old leads)[row][k]), lead_before(old leads, bases, first, row, k))
    }
  }

  // The score of the last cell before each of the lanes, and before the next tile's first.
  var crossing = [first; lanes + 1]
  for k in 0..lanes { crossing[k + 1] = bases[k] +% i32(leads[leads.size - 1][k]) }

  var before = [u16(0); lanes]
  for k in 0..lanes { before[k] = u16.wrap(max(crossing[k] -% bases[k], 0)) }
  for row in 0..leads.size {
    invariant every k in 0..lanes { before[k] == lead_before(old leads, bases, first, row, k) }
    invariant every later in row..leads.size { leads[later] == (old leads)[later] }

    edit lead = leads[row]
    var own = [u16(0); lanes]
    for k in 0..lanes { own[k] = lead[k] }
    for k in 0..lanes { lead[k] = max(own[k], before[k]) }
    before = copy own
  }

  crossing[lanes]
}

// What a cue covers. That's no more than the outer cover, or than the inner one plus its allowance.
pub data Covers { outer: Cover, inner: (Cover, u16)? }

pub spec fn Covers.gain(self, samples: Samples, shift: Int) -> Int {
  opaque

  claim 0 <= result <= samples.within(@outer, shift)

  wide = samples.within(@outer, shift)
  some((cover, allowance)) = @inner else return wide
  min(wide, (samples.within(cover, shift) + allowance).floor_mod(65_536))
}

pub spec fn Covers.are_in(self, samples: Samples) -> Bool {
  samples.has_places(@outer)
    and if @inner is some((cover, _)) { samples.has_places(cover) } else { true }
}

// What the cue gains in a cell.
pub spec fn Band.gain(self, covers: Covers, lane: Int, row: Int) -> Int {
  covers.gain(@samples, (@first_lane + lane) * @samples.grid.lane + row * @routes.cell)
}

// Lets each lane take a break from its ending, and then adds what a cue covers.
pub simd fn Band.add_cue(edit self, covers: Covers, ended: [i32], break_cost: i32) {
  spec was = old self
  spec most = was.samples.length_of(covers.outer)
  proved require covers.are_in(@samples)
    and break_cost >= 0
    and break_cost + most <= u16.max_value()
  proved require ended.size == @peaks.size and are_rising(ended)
  proved require every lane in 0..ended.size { ended[lane] + most <= i32.max_value() }
  proved require every lane in 0..ended.size {
    every row in 0..@rows {
      @score(lane, row) <= ended[lane] and @gain(covers, lane, row) <= most
    }
  }

  claim @has_shape_of(was) and @is_peaked()
  claim every lane in 0..ended.size { @peaks[lane] <= ended[lane] + most }
  claim every lane in 0..ended.size {
    every row in 0..@rows {
      @score(lane, row)
        == max(was.score(lane, row), ended[lane] - break_cost) + was.gain(covers, lane, row)
    }
  }

  for tile in 0..@bases.size / lanes {
    invariant @leads.size == was.leads.size
      and @bases.size == ended.size
      and @peaks.size == ended.size
    invariant every lane in 0..tile * lanes {
      @bases[lane] == max(Int(was.bases[lane]), ended[lane] - break_cost)
        and @peaks[lane] <= ended[lane] + most
    }

    invariant every lane in 0..tile * lanes {
      every row in 0..@rows {
        @bases[lane] + lead_in(@leads, @rows, lane, row)
            == max(was.score(lane, row), ended[lane] - break_cost) + was.gain(covers, lane, row)
          and @bases[lane] + lead_in(@leads, @rows, lane, row) <= @peaks[lane]
      }
    }

    spec earlier = @leads
    proof was.look_at_tile(tile, @leads)
    first = tile * lanes
    edit bases = @bases[first..first + lanes]
    edit peaks = @peaks[first..first + lanes]
    edit leads = @leads[tile * @rows..(tile + 1) * @rows]
    (base, rise) = take_breaks(edit bases, ended[first..first + lanes], break_cost)
    top = add_gains(edit leads, rise, @samples, @routes, covers, @first_lane + first)

    prove every k in 0..lanes { base[k] + top[k] <= ended[first + k] + most } by {
      prove every row in 0..@rows { base[k] + leads[row][k] <= ended[first + k] + most }
      prove base[k] + leads[0][k] <= ended[first + k] + most
    }

    for k in 0..lanes { peaks[k] = base[k] +% i32(top[k]) }
    proof tile_is_apart(earlier, @leads, @rows, tile)
  }
}

// Returns the new bases, and how far each rose.
inline fn take_breaks(edit bases: [i32], entries: [i32], break_cost: i32) -> ([i32; lanes], Row) {
  proved require bases.size == lanes and entries.size == lanes and break_cost >= 0
  proved require every k in 0..lanes { bases[k] >= 0 and entries[k] >= 0 }
  claim every k in 0..lanes {
    bases[k] == max(Int((old bases)[k]), entries[k] - break_cost)
      and result.0[k] == bases[k]
      and result.1[k] == min(bases[k] - (old bases)[k], 65_535)
  }

  var base = [i32(0); lanes], rise = [u16(0); lanes]
  for k in 0..lanes { base[k] = max(bases[k], entries[k] -% break_cost) }
  for k in 0..lanes {
    rise[k] = u16.wrap(min(base[k] -% bases[k], i32(u16.max_value())))
  }

  for k in 0..lanes { bases[k] = base[k] }
  (base, rise)
}

// Returns the best lead in each lane.
inline fn add_gains(
  edit leads: [Row],
  rise: Row,
  samples: Samples,
  routes: Routes,
  covers: Covers,
  lane: Int,
) -> Row {
  spec sweep = Sweep { leads: old leads, rise, samples, cell: routes.cell, covers, lane }
  proved require routes.fit(samples)
    and covers.are_in(samples)
    and leads.size == samples.grid.lane / routes.cell
  claim sweep.has_reached(leads, result, leads.size)

  var top = [u16(0); lanes]
  wide = Reader(samples, routes, covers.outer, lane)
  if covers.inner is some((cover, allowance)) {
    narrow = Reader(samples, routes, cover, lane)
    for row in 0..leads.size {
      var gain = wide.row(row)
      other = narrow.row(row)
      for k in 0..lanes { gain[k] = min(gain[k], other[k] +% allowance) }
      prove every k in 0..lanes { gain[k] == sweep.gain(row, k) }
      advance(edit leads[row], rise, gain, edit top)
    }
  } else {
    for row in 0..leads.size {
      gain = wide.row(row)
      prove every k in 0..lanes { gain[k] == sweep.gain(row, k) }
      advance(edit leads[row], rise, gain, edit top)
    }
  }

  top
}

inline fn advance(edit lead: Row, rise: Row, gain: Row, edit top: Row) {
  claim every k in 0..lanes {
    lead[k] == (max((old lead)[k] - rise[k], 0) + gain[k]) % 65_536
      and top[k] == max((old top)[k], lead[k])
  }

  var sum = [u16(0); lanes]
  for k in 0..lanes { sum[k] = lead[k].saturating_sub(rise[k]) +% gain[k] }
  for k in 0..lanes { lead[k] = sum[k] }
  for k in 0..lanes { top[k] = max(top[k], sum[k]) }
}
