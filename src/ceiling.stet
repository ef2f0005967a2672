// How much the cues that are still to come can add to a plan's score, from each point on.
//
// An estimate records this as it goes, for the next pass to use in the other direction. That pass
// aims at a floor, and leaves out each place from which the floor can't be reached. A ceiling holds
// only for the plans that reach the floor that it was made with.
import ./endings { Endings }
import ./samples { Direction }
import ./timeline { Span }

// Further from the timeline than any cue can be.
const far = 1 << 40

// A row is thinned out to about this many scores, so memory doesn't grow with the range of offsets.
const max_row_size = 32

// There's a row for each block of cues, in the order that the estimate met them.
pub type Ceiling {
  cue_count: Size,
  block: Int where it >= 1,
  rows: List<Row> = [],
  scores: List<i32> = [],
}

// From the time `first + j * spacing` on, the cues can add no more than `scores[from + j] + extra`,
// or than `most`. The scores fall, and the first holds at any time. No cue up to the block's end
// arrives after `latest`.
data Row {
  first: Int,
  spacing: Int where it >= 1,
  from: Size,
  to: Size,
  extra: Int,
  most: Int = far,
  latest: Int = far,
}

// Only a plan that scores at least the floor is wanted.
pub data Target { floor: Int, ceiling: read Ceiling }

pub fn Ceiling.new(cue_count: Size, block: Int) -> Ceiling {
  // Growing the lists would leave each of their old sizes behind in memory.
  var ceiling = Ceiling { cue_count, block }
  ceiling.rows.reserve_exact(cue_count.ceil_div(block))
  ceiling.scores.reserve_exact(cue_count.ceil_div(block) * (max_row_size + 1))
  ceiling
}

// A ceiling that rules nothing out.
pub fn Ceiling.unlimited(cue_count: Size) -> Ceiling {
  row = Row { first: 0, spacing: 1, from: 0, to: 1, extra: far }
  Ceiling { cue_count, block: cue_count, rows: [row], scores: [0] }
}

// The speech that's left for a pass to meet, at evenly spaced times.
pub type Supply { pub readonly direction: Direction, first: Int, left: List<i32> }

const supply_spacing = 8000

pub fn Supply.new(spans: [Span], direction: Direction) -> Supply {
  (start, end) = (spans[0].start, spans[spans.size - 1].end)
  first: Int = if direction is :forward { start } else { -end }
  var left = List.filled((end - start) / supply_spacing + 2, i32(0))
  for span in spans {
    last: Int = if direction is :forward { span.end - 1 } else { -span.start - 1 }
    left[(last - first) / supply_spacing] += i32(span.length())
  }

  for j in reverse 1..left.size { left[j - 1] += left[j] }
  Supply { direction, first, left }
}

// How long some cues last, and for how much of that they may cover the same speech as another.
pub data Demand { length: Int, shared: Int }

// The ceiling for a pass that has no estimate before it: the cues can't cover more than
// their own length, or more speech than there is. Each demand is of one more block, from the far
// end.
pub fn Supply.ceiling(self, cue_count: Size, block: Int, demands: [Demand]) -> Ceiling {
  rows = demands.map(demand => Row {
    first: @first,
    spacing: supply_spacing,
    from: 0,
    to: @left.size,
    extra: demand.shared,
    most: demand.length,
  })

  Ceiling { cue_count, block, rows, scores: @left }
}

// Records what an estimate has found by the end of a block, mirrored for the next pass. No cue of
// this block or a later one arrives before `earliest`, and no plan scores anything before `silent`.
pub fn Ceiling.add_row(edit self, edit endings: Endings, earliest: Int, silent: Int, extra: Int) {
  low = max(earliest, silent)
  summit = endings.first_reaching(low, endings.best) else panic("some plan has the best score")
  cells = (summit - low) / endings.width
  stride = cells / max_row_size + 1
  from = @scores.size
  endings.sample_back(summit, stride, cells / stride + 2, edit @scores)
  @rows.push(Row {
    first: 1 - (summit + 1).round_up(endings.width),
    spacing: stride * endings.width,
    from,
    to: @scores.size,
    extra,
    latest: -earliest,
  })
}

// What one cue, and those after it, can add.
pub type Outlook { row: Row, scores: [i32] }

// The index counts cues in the order that the pass which uses the ceiling meets them.
pub fn Ceiling.outlook(self, index: Int) -> Outlook {
  row = @rows[(@cue_count - 1 - index) / @block]
  Outlook { row, scores: @scores[row.from..row.to] }
}

// The cue arrives by this time, in any plan that reaches the floor.
pub fn Outlook.deadline(self) -> Int { @row.latest }

pub fn Outlook.most_from(self, time: Int) -> Int {
  at = ((time - @row.first) / @row.spacing).clamp(0, @scores.size - 1)
  min(@scores[at] + @row.extra, @row.most)
}

// The last time from which the cues might add this much.
fn Outlook.last_worth(self, wanted: Int) -> Int? {
  count = @scores.partition_point(score => score + @row.extra >= wanted)
  if count == 0 or @row.most < wanted { return none }
  if count == @scores.size { far } else { @row.first + count * @row.spacing - 1 }
}

// The first time, not before `from`, at which a plan could go on to score `needed`. It goes on from
// one of the endings after paying the toll, or else from nothing.
pub fn Outlook.first_chance(
  self,
  edit endings: Endings,
  from: Int,
  needed: Int,
  toll: Int,
) -> Int? {
  var time = from
  loop {
    wanted = needed - @most_from(time)
    if wanted <= 0 { return time }
    reached = try endings.first_reaching(time, wanted + toll)
    if reached == time { return time }
    time = reached
  }
}

// The last such time, up to `until`.
pub fn Outlook.last_chance(
  self,
  edit endings: Endings,
  until: Int,
  needed: Int,
  toll: Int,
) -> Int? {
  var time = min(until, try @last_worth(needed - max(endings.best - toll, 0)))
  loop {
    worthwhile = try @last_worth(needed - max(endings.best_by(time) - toll, 0))
    if worthwhile >= time { return time }
    time = worthwhile
  }
}
