// Why each sample is where the readers look for it.
part of samples

spec fn are_counts(
  spoken: [u16],
  spans: [Span],
  direction: Direction,
  grid: Grid,
  origin: Int,
  columns: Int,
) -> Bool {
  spoken.size == grid.rows() * columns and every row in 0..grid.rows() {
    every column in 0..columns {
      is_count(spoken, spans, direction, grid, origin, columns, row, column)
    }
  }
}

spec fn is_count(
  spoken: [u16],
  spans: [Span],
  direction: Direction,
  grid: Grid,
  origin: Int,
  columns: Int,
  row: Int,
  column: Int,
) -> Bool {
  spoken.get(row * columns + column) is some(sample)
    and sample
      == count_at(spans, direction, origin + column * grid.lane + row * grid.tick).floor_mod(65_536)
}

spec fn sample_along(samples: [u16], route: [u32], row: Int, k: Int) -> Int {
  samples.get((route.get(row) else 0) + k) else 0
}

proof fn mirrored_counts(
  was: [u16],
  now: [u16],
  spans: [Span],
  grid: Grid,
  origin: Int,
  columns: Int,
) {
  require are_counts(was, spans, :forward, grid, origin, columns), now.size == was.size
  require every at in 0..now.size { now[at] == 0 -% was[now.size - 1 - at] }
  claim are_counts(
    now,
    spans,
    :backward,
    grid,
    -(origin + columns * grid.lane - grid.tick),
    columns,
  )

  last = origin + columns * grid.lane - grid.tick
  prove every row in 0..grid.rows() {
    every column in 0..columns {
      is_count(now, spans, :backward, grid, -last, columns, row, column)
    }
  } by {
    (r, c) = (grid.rows() - 1 - row, columns - 1 - column)
    prove is_count(was, spans, :forward, grid, origin, columns, r, c)
  }
}

// The count stands still before the speech and after it.
pub proof fn Samples.is_silent(self, one: Int, other: Int) {
  require max(one, other) <= @speech_start or min(one, other) >= @speech_end
  claim count_at(@spans, @direction, one) == count_at(@spans, @direction, other)
}

spec fn Samples.stands_in(self, column: Int, ticks: Int, k: Int) -> Bool {
  @distance(ticks) >= 0
    and @spoken.get(column.clamp(0, @columns - margin) + @distance(ticks) + k) is some(sample)
    and sample == @at(@origin + (column + k) * @grid.lane + ticks * @grid.tick)
}

proof fn Samples.margin_stands_in(self, column: Int, ticks: Int, k: Int) {
  require 0 <= ticks < 2 * @grid.rows(), 0 <= k < lanes
  claim @stands_in(column, ticks, k)

  (rows, lane, tick) = (@grid.rows(), @grid.lane, @grid.tick)
  top = column.clamp(0, @columns - margin)
  (row, over) = if ticks < rows { (ticks, 0) } else { (ticks - rows, 1) }
  prove is_count(@spoken, @spans, @direction, @grid, @origin, @columns, row, top + k + over)
  prove (top + k + over) * lane + row * tick == (top + k) * lane + ticks * tick
  if top != column {
    @is_silent(
      @origin + (top + k) * lane + ticks * tick,
      @origin + (column + k) * lane + ticks * tick,
    )
  }
}

proof fn ticks_in_cells(grid: Grid, cell: Step) {
  require cell % grid.tick == 0, grid.lane % cell == 0
  claim grid.rows() == cell / grid.tick * (grid.lane / cell)
    and cell / grid.tick * grid.tick == cell
  claim cell / grid.tick >= 1 and grid.lane / cell >= 1
}

proof fn route_is_direct(ticks: Int, cells: Int, row: Int, step: Int) {
  require ticks >= 1, cells >= 1, 0 <= row < ticks * cells, 0 <= step < cells

  spec at = row % ticks * 2 * cells + row / ticks + step
  claim 0 <= at < 2 * ticks * cells
    and at % (2 * cells) * ticks + at / (2 * cells) == row + step * ticks
}

pub proof fn counts_rise_slowly(spans: [Span], direction: Direction, start: Int, end: Int) {
  require are_apart(spans), start <= end
  claim 0 <= count_at(spans, direction, end) - count_at(spans, direction, start) <= end - start

  overlap.shared_is_difference(spans, start, end)
  overlap.shared_is_difference(spans, -end, -start)
}

pub proof fn Samples.differences_wrap(self, cover: Cover, shift: Int) {
  spec spoken = count_at(@spans, @direction, @time_of(cover.end) + shift)
    - count_at(@spans, @direction, @time_of(cover.start) + shift)
  claim @within(cover, shift) == spoken.floor_mod(65_536)
  claim min(@length_of(cover), 0) <= spoken <= max(@length_of(cover), 0)

  (start, end) = (@time_of(cover.start) + shift, @time_of(cover.end) + shift)
  counts_rise_slowly(@spans, @direction, min(start, end), max(start, end))
}
