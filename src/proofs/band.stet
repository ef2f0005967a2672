// How the band's cells lie in its tiles.
part of band

spec fn lead_in(leads: [Row], rows: Int, lane: Int, row: Int) -> Int {
  opaque

  claim 0 <= result <= u16.max_value()

  some(lead) = leads.get(lane / lanes * rows + row) else return 0
  lead[lane.floor_mod(lanes)]
}

// The score of the cell before one of a tile's, less the lane's base.
spec fn lead_before(leads: [Row], bases: [i32], first: Int, row: Int, k: Int) -> Int {
  require 0 <= row <= leads.size, leads.size >= 1, bases.size == lanes, 0 <= k < lanes

  if row > 0 { return leads[row - 1][k] }
  max((if k == 0 { first } else { bases[k - 1] + leads[leads.size - 1][k - 1] }) - bases[k], 0)
}

// A cue's pass over the rows of a tile, with the leads as they were before it.
spec data Sweep {
  leads: [Row],
  rise: Row,
  samples: read Samples,
  cell: Int,
  covers: Covers,
  lane: Int,
}

spec fn Sweep.gain(self, row: Int, k: Int) -> Int {
  @covers.gain(@samples, (@lane + k) * @samples.grid.lane + row * @cell)
}

spec fn Sweep.has_reached(self, leads: [Row], top: Row, count: Int) -> Bool {
  leads.size == @leads.size
    and 0 <= count <= leads.size
    and (every row in count..leads.size { leads[row] == @leads[row] })
    and (every row in 0..count {
      every k in 0..lanes {
        leads[row][k] == (max(@leads[row][k] - @rise[k], 0) + @gain(row, k)) % 65_536
          and leads[row][k] <= top[k]
      }
    })
    and every k in 0..lanes {
      top[k] == 0 or any row in 0..count { leads[row][k] == top[k] }
    }
}

// The leads are the band's own from this tile on.
proof fn Band.look_at_tile(self, tile: Int, leads: [Row]) {
  require 0 <= tile < @bases.size / lanes, leads.size == @leads.size
  require every at in tile * @rows..leads.size { leads[at] == @leads[at] }
  claim (tile + 1) * @rows <= leads.size
  claim every row in 0..@rows {
    every k in 0..lanes {
      @score(tile * lanes + k, row) == @bases[tile * lanes + k] + leads[tile * @rows + row][k]
    }
  }

  claim tile == 0 or @score(tile * lanes - 1, @rows - 1) <= @bases[tile * lanes] + u16.max_value()
}

proof fn tile_is_apart(was: [Row], now: [Row], rows: Int, tile: Int) {
  require now.size == was.size, rows >= 1, tile >= 0, (tile + 1) * rows <= now.size
  require every at in 0..tile * rows { now[at] == was[at] }
  claim every lane in 0..tile * lanes {
    every row in 0..rows {
      lead_in(now, rows, lane, row) == lead_in(was, rows, lane, row)
    }
  }

  claim every lane in tile * lanes..(tile + 1) * lanes {
    every row in 0..rows {
      lead_in(now, rows, lane, row) == now[tile * rows + row][lane - tile * lanes]
    }
  }
}

// `moved` is the bases before their running maximum was taken.
proof fn moved_cell(was: Band, now: Band, moved: [i32], lane: Int, row: Int) {
  spec shift = now.first_lane - was.first_lane

  require now.rows == was.rows, was.is_peaked(), moved.size == now.bases.size
  require 0 <= lane < moved.size, 0 <= row < now.rows
  require every at in 0..moved.size {
    moved[at] == (was.bases.get(at + shift) else 0)
      and now.peaks[at] == (was.peaks.get(at + shift) else 0)
      and now.bases[at] == peak(moved, at + 1, 0)
  }

  require every at in 0..now.leads.size {
    identical(now.leads[at], was.leads.get(at + shift / lanes * now.rows) else [0; lanes])
  }

  claim was.score(lane + shift, row) <= now.score(lane, row) <= peak(now.peaks, lane + 1, 0)

  (rows, tile, was_tile) = (now.rows, lane / lanes, lane / lanes + shift / lanes)
  prove 0 <= tile * rows + row < now.leads.size
  prove every at in 0..moved.size { moved[at] <= now.peaks[at] } by {
    prove if 0 <= at + shift < was.bases.size {
      was.bases[at + shift] <= was.score(at + shift, 0) <= was.peaks[at + shift]
    }
  }

  if 0 <= lane + shift < was.bases.size {
    prove 0 <= was_tile * rows + row < was.leads.size and (lane + shift) / lanes == was_tile
    prove was.score(lane + shift, row) <= now.peaks[lane]
  } else {
    prove not (0 <= was_tile * rows + row < was.leads.size)
  }
}

// The first offset of the cell that this one is in.
pub spec fn Band.cell_start(self, offset: Int) -> Int {
  (@first_lane + @lane_of(offset)) * @samples.grid.lane + @row_of(offset) * @routes.cell
}

pub proof fn Band.locate(self, offset: Int) {
  claim @has(offset) == (0 <= @lane_of(offset) < @peaks.size) and 0 <= @row_of(offset) < @rows
  claim @cell_start(offset) <= offset < @cell_start(offset) + @routes.cell
  claim @cell_start(offset)
    == (offset.floor_div(@samples.grid.lane) * @rows + @row_of(offset)) * @routes.cell
  claim @at(offset) == @score(@lane_of(offset), @row_of(offset))
    and (@has(offset) or @at(offset) == 0)

  prove @rows * @routes.cell == @samples.grid.lane
}

proof fn slips_a_cell(was: Band, now: Band, from: Int, to: Int) {
  require now.has_shape_of(was), now.has(from), now.has(to), from <= to <= from + now.routes.cell
  require every lane in 0..now.peaks.size {
    every row in 0..now.rows {
      now.score(lane, row) == max(was.score(lane, row), was.score_before(lane, row))
    }
  }

  claim now.at(to) >= was.at(from)

  was.locate(from)
  now.locate(to)
  (lanes_on, rows_on) = (now.lane_of(to) - was.lane_of(from), now.row_of(to) - was.row_of(from))
  prove now.cell_start(to) - was.cell_start(from)
    == (lanes_on * now.rows + rows_on) * now.routes.cell
  prove 0 <= lanes_on * now.rows + rows_on <= 1
  prove 0 <= lanes_on <= 1
}
