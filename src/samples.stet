// The speech before each tick of the timeline, laid out for the estimates to read as vectors.
part proofs/samples

import ./overlap { Counts, Step, Tally, spoken_before }
import ./speech { are_apart }
import ./timeline { Span, max_time }

// A vector holds this many samples, which are each a lane's length apart.
pub const lanes = 32

// A pass that goes backward works in a mirror, where the time t is -t.
pub type Direction = forward | backward

// Both lengths are in milliseconds.
pub data Grid { lane: Int, tick: Int where 1 <= it <= 1000 }
  where lane % tick == 0, 1 <= lane / tick <= overlap.batch

// Sample `row * columns + column` is for the time `origin + column * lane + row * tick`. It keeps
// only its low 16 bits, which is enough for the difference across a cue. There's more than a
// vector of silence on each side, which stands for all the time beyond it.
pub type Samples {
  pub readonly grid: Grid,
  pub readonly direction: Direction,
  pub readonly speech_start: Int,
  pub readonly speech_end: Int,
  pub readonly spans: ProofOnly<List<Span>>,
  columns: Size,
  spoken: List<u16>,
  origin: Int,
}
  claim @spans.size > 0 and are_apart(@spans)
  claim @speech_start
    == if @direction is :forward { @spans[0].start } else { -@spans[@spans.size - 1].end }
  claim @speech_end
    == if @direction is :forward { @spans[@spans.size - 1].end } else { -@spans[0].start }
  claim @origin + margin * @grid.lane - @grid.tick <= @speech_start
  claim @origin + (@columns - margin) * @grid.lane >= @speech_end and @columns >= margin
  claim are_counts(@spoken, @spans, @direction, @grid, @origin, @columns)

// The speech before a time, give or take a constant.
pub spec fn count_at(spans: [Span], direction: Direction, time: Int) -> Int {
  opaque

  if direction is :forward { spoken_before(spans, time) } else { -spoken_before(spans, -time) }
}

// The sample that a tick at this time has.
pub spec fn Samples.at(self, time: Int) -> Int {
  count_at(@spans, @direction, time).floor_mod(65_536)
}

pub spec fn Samples.time_of(self, place: Place) -> Int {
  @origin + place.column * @grid.lane + place.row * @grid.tick
}

pub spec fn Grid.rows(self) -> Int { @lane / @tick }

const margin = lanes + 1

// There has to be at least one span.
pub fn Samples.new(spans: [Span], grid: Grid, direction: Direction) -> Samples {
  proved require are_apart(spans)
  claim result.spans == spans and result.grid == grid and result.direction == direction

  (start, end) = (spans[0].start, spans[spans.size - 1].end)
  columns = (end - start).ceil_div(grid.lane) + 2 * margin
  origin = start - margin * grid.lane
  var spoken = count_speech(spans, grid, origin, columns)
  if direction is :forward {
    return Samples {
      grid,
      direction,
      speech_start: start,
      speech_end: end,
      spans: proof_only(spans),
      columns,
      spoken,
      origin,
    }
  }

  spec forward = spoken
  mirror(edit spoken)
  last = origin + columns * grid.lane - grid.tick
  proof mirrored_counts(forward, spoken, spans, grid, origin, columns)
  Samples {
    grid,
    direction,
    speech_start: -end,
    speech_end: -start,
    spans: proof_only(spans),
    columns,
    spoken,
    origin: -last,
  }
}

simd fn count_speech(spans: [Span], grid: Grid, origin: Int, columns: Size) -> List<u16> {
  proved require are_apart(spans) and origin >= -2 * max_time
  claim are_counts(result, spans, :forward, grid, origin, columns)

  rows = grid.lane / grid.tick
  var spoken = List.filled(rows * columns, u16(0)), tally = Tally(), counts = Counts()
  for column in 0..columns {
    tally.count_up_to(edit counts, rows, spans, origin + column * grid.lane, grid.tick)
    for row in 0..rows {
      invariant every r in 0..rows {
        every c in 0..column {
          is_count(spoken, spans, :forward, grid, origin, columns, r, c)
        }
      }

      invariant every r in 0..row {
        is_count(spoken, spans, :forward, grid, origin, columns, r, column)
      }

      spoken[row * columns + column] = u16.wrap(counts.spoken[row])
    }
  }

  spoken
}

// In the mirror, what came after a time comes before it. A constant cancels in every difference.
simd fn mirror(edit spoken: [u16]) {
  claim every at in 0..spoken.size { spoken[at] == 0 -% (old spoken)[spoken.size - 1 - at] }

  spoken.reverse()
  for edit count in spoken { count = 0 -% count }
}

// Where a tick's sample is. The column may be beyond the margins.
pub data Place { row: Size, column: Int }

pub fn Samples.place_before(self, time: Int) -> Place {
  claim result.row < @grid.rows() and time - @grid.tick < @time_of(result) <= time

  since = time - @origin
  column = since.floor_div(@grid.lane)
  Place { row: (since - column * @grid.lane) / @grid.tick, column }
}

pub fn Samples.time_between(self, start: Place, end: Place) -> Int {
  claim result == @time_of(end) - @time_of(start)

  (end.column - start.column) * @grid.lane + (end.row - start.row) * @grid.tick
}

pub fn Samples.place_after(self, time: Int) -> Place { @place_before(time + @grid.tick - 1) }

// The samples from the top of this column on, or of one in the margin that stands for it.
fn Samples.from_column(self, column: Int) -> [u16] {
  claim every ticks in 0..2 * @grid.rows() {
    every k in 0..lanes {
      result.get(@distance(ticks) + k) is some(sample)
        and sample == @at(@time_of(Place { row: 0, column }) + k * @grid.lane + ticks * @grid.tick)
    }
  }

  prove every ticks in 0..2 * @grid.rows() {
    every k in 0..lanes { @stands_in(column, ticks, k) }
  } by {
    @margin_stands_in(column, ticks, k)
  }

  @spoken[column.clamp(0, @columns - margin)..]
}

// How far on in the list the sample is that comes this many ticks after the top of a column.
pub spec fn Samples.distance(self, ticks: Int) -> Int {
  opaque

  ticks % @grid.rows() * @columns + ticks / @grid.rows()
}

// For each row of a column, where to find it and the samples that are whole cells later, as far as
// a lane goes. The rows that are a cell apart share one list, which runs on into the next column.
pub type Routes { pub readonly cell: Step, cells: Size, starts: List<u32>, distances: List<u32> }

pub spec fn Routes.fit(self, samples: Samples) -> Bool {
  (grid, cell) = (samples.grid, @cell)
  cell % grid.tick == 0
    and grid.lane % cell == 0
    and @cells == grid.lane / cell
    and every row in 0..grid.rows() {
      every step in 0..@cells {
        @distance(row, step) == samples.distance(row + step * (cell / grid.tick))
      }
    }
}

pub spec fn Routes.distance(self, row: Int, step: Int) -> Int {
  opaque

  @distances.get((@starts.get(row) else 0) + step) else 0
}

pub fn Samples.routes(self, cell: Step) -> Routes {
  require cell % @grid.tick == 0, @grid.lane % cell == 0
  claim result.cell == cell and result.fit(self)

  (rows, ticks, cells) = (@grid.lane / @grid.tick, cell / @grid.tick, @grid.lane / cell)
  routes = Routes {
    cell,
    cells,
    starts: List.filled_by(rows, row => u32(row % ticks * 2 * cells + row / ticks)),
    distances: List.filled_by(2 * rows, at => {
      row = at % (2 * cells) * ticks + at / (2 * cells)
      u32(row % rows * @columns + row / rows)
    }),
  }

  prove rows == ticks * cells
  prove every row in 0..rows {
    every step in 0..cells { routes.distance(row, step) == @distance(row + step * ticks) }
  } by {
    route_is_direct(ticks, cells, row, step)
  }

  routes
}

fn Routes.from(self, place: Place) -> [u32] {
  claim result.size == @cells
    and every step in 0..@cells { result[step] == @distance(place.row, step) }

  @distances[Int(@starts[place.row])..Int(@starts[place.row]) + @cells]
}

// Reads the speech between two places, for each row of one tile.
pub type Reader { at_start: [u16], at_end: [u16], start_route: [u32], end_route: [u32] }

// The speech between two places.
pub data Cover { start: Place, end: Place }

// The low 16 bits of that speech, when both places are moved on by this much.
pub spec fn Samples.within(self, cover: Cover, shift: Int) -> Int {
  opaque

  claim 0 <= result < 65_536

  (@at(@time_of(cover.end) + shift) - @at(@time_of(cover.start) + shift)).floor_mod(65_536)
}

pub spec fn Samples.length_of(self, cover: Cover) -> Int {
  @time_of(cover.end) - @time_of(cover.start)
}

pub spec fn Samples.has_places(self, cover: Cover) -> Bool {
  cover.start.row < @grid.rows() and cover.end.row < @grid.rows()
}

pub spec fn Reader.reads(self, row: Int, k: Int) -> Int {
  opaque

  (
    sample_along(@at_end, @end_route, row, k) - sample_along(@at_start, @start_route, row, k)
  ).floor_mod(65_536)
}

pub inline fn Reader.new(samples: Samples, routes: Routes, cover: Cover, lane: Int) -> Reader {
  proved require routes.fit(samples) and samples.has_places(cover)
  claim every row in 0..samples.grid.lane / routes.cell {
    every k in 0..lanes {
      result.reads(row, k)
        == samples.within(cover, (lane + k) * samples.grid.lane + row * routes.cell)
    }
  }

  (at_start, start_route) = samples.along(routes, cover.start, lane)
  (at_end, end_route) = samples.along(routes, cover.end, lane)
  Reader { at_start, at_end, start_route, end_route }
}

inline fn Samples.along(self, routes: Routes, place: Place, lane: Int) -> ([u16], [u32]) {
  proved require routes.fit(self) and place.row < @grid.rows()
  claim every row in 0..@grid.lane / routes.cell {
    every k in 0..lanes {
      sample_along(result.0, result.1, row, k)
        == @at(@time_of(place) + (lane + k) * @grid.lane + row * routes.cell)
    }
  }

  (samples, route) = (@from_column(place.column + lane), routes.from(place))
  proof ticks_in_cells(@grid, routes.cell)

  (samples, route)
}

pub inline fn Reader.row(self, row: Size) -> [u16; lanes] {
  claim every k in 0..lanes { result[k] == @reads(row, k) }

  before = @at_start[Int(@start_route[row])..Int(@start_route[row]) + lanes]
  after = @at_end[Int(@end_route[row])..Int(@end_route[row]) + lanes]
  var spoken = [u16(0); lanes]
  for k in 0..lanes { spoken[k] = after[k] -% before[k] }
  spoken
}
