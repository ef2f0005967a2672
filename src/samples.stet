// The speech before each tick of the timeline, laid out for the estimates to read as vectors.
import ./overlap { Counts, Step, Tally }
import ./speech { are_apart }
import ./timeline { Span, max_time }

// A vector holds this many samples, which are each a lane's length apart.
pub const lanes = 32

// A pass that goes backward works in a mirror, where the time t is -t.
pub type Direction = forward | backward

// Both lengths are in milliseconds.
pub data Grid { lane: Int, tick: Int where 1 <= it <= 1000 }
  where lane % tick == 0, 1 <= lane / tick <= overlap.batch

// Sample `row * columns + column` is for the time `origin + column * lane + row * tick`. It keeps
// only its low 16 bits, which is enough for the difference across a cue. There's more than a
// vector of silence on each side, which stands for all the time beyond it.
pub type Samples {
  pub readonly grid: Grid,
  pub readonly direction: Direction,
  pub readonly speech_start: Int,
  pub readonly speech_end: Int,
  columns: Size,
  spoken: List<u16>,
  origin: Int,
}

const margin = lanes + 1

// There has to be at least one span.
pub fn Samples.new(spans: [Span], grid: Grid, direction: Direction) -> Samples {
  proved require are_apart(spans)

  (start, end) = (spans[0].start, spans[spans.size - 1].end)
  columns = (end - start).ceil_div(grid.lane) + 2 * margin
  origin = start - margin * grid.lane
  var spoken = count_speech(spans, grid, origin, columns)
  if direction is :forward {
    return Samples {
      grid,
      direction,
      speech_start: start,
      speech_end: end,
      columns,
      spoken,
      origin,
    }
  }

  mirror(edit spoken)
  last = origin + columns * grid.lane - grid.tick
  Samples {
    grid,
    direction,
    speech_start: -end,
    speech_end: -start,
    columns,
    spoken,
    origin: -last,
  }
}

simd fn count_speech(spans: [Span], grid: Grid, origin: Int, columns: Size) -> List<u16> {
  proved require are_apart(spans) and origin >= -2 * max_time

  rows = grid.lane / grid.tick
  var spoken = List.filled(rows * columns, u16(0)), tally = Tally(), counts = Counts()
  for column in 0..columns {
    invariant tally.is_ready(spans, origin + column * grid.lane)

    tally.count_up_to(edit counts, rows, spans, origin + column * grid.lane, grid.tick)
    for row in 0..rows {
      spoken[row * columns + column] = u16.wrap(counts.spoken[row])
    }
  }

  spoken
}

// In the mirror, what came after a time comes before it. A constant cancels in every difference.
simd fn mirror(edit spoken: [u16]) {
  spoken.reverse()
  for edit count in spoken { count = 0 -% count }
}

// Where a tick's sample is. The column may be beyond the margins.
pub data Place { row: Size, column: Int }

pub fn Samples.place_before(self, time: Int) -> Place {
  since = time - @origin
  column = since.floor_div(@grid.lane)
  Place { row: (since - column * @grid.lane) / @grid.tick, column }
}

pub fn Samples.time_between(self, start: Place, end: Place) -> Int {
  (end.column - start.column) * @grid.lane + (end.row - start.row) * @grid.tick
}

pub fn Samples.place_after(self, time: Int) -> Place { @place_before(time + @grid.tick - 1) }

// The samples from the top of this column on, or of one in the margin that stands for it.
pub fn Samples.from_column(self, column: Int) -> [u16] {
  @spoken[column.clamp(0, @columns - margin)..]
}

// For each row of a column, where to find it and the samples that are whole cells later, as far as
// a lane goes. The rows that are a cell apart share one list, which runs on into the next column.
pub type Routes { cells: Size, starts: List<u32>, distances: List<u32> }

pub fn Samples.routes(self, cell: Step) -> Routes {
  require cell % @grid.tick == 0, @grid.lane % cell == 0

  (rows, ticks, cells) = (@grid.lane / @grid.tick, cell / @grid.tick, @grid.lane / cell)
  Routes {
    cells,
    starts: List.filled_by(rows, row => u32(row % ticks * 2 * cells + row / ticks)),
    distances: List.filled_by(2 * rows, at => {
      row = at % (2 * cells) * ticks + at / (2 * cells)
      u32(row % rows * @columns + row / rows)
    }),
  }
}

pub fn Routes.from(self, place: Place) -> [u32] {
  @distances[Int(@starts[place.row])..Int(@starts[place.row]) + @cells]
}
