// How much the cues that are still to come can add to a plan's score, from each point on.
//
// An estimate records this as it goes, for the next pass to use in the other direction. That pass
// aims at a floor, and leaves out each place from which the floor can't be reached. A ceiling holds
// only for the plans that reach the floor that it was made with.
part proofs/ceiling

import ./endings { Endings }
import ./rival { Rival, far }
import ./overlap { spoken_before }
import ./samples { Direction, count_at }
import ./speech { are_apart }
import ./timeline { Span }

// A row is thinned out to about this many scores, so memory doesn't grow with the range of offsets.
const max_row_size = 32

// There's a row for each block of cues, in the order that the estimate met them.
pub type Ceiling {
  pub readonly cue_count: Size,
  pub readonly block: Int where it >= 1,
  rows: List<Row> = [],
  scores: List<i32> = [],
}

// From the time `first + j * spacing` on, the cues can add no more than `scores[from + j] + extra`,
// or than `most`. The scores fall, and the first holds at any time. No cue up to the block's end
// arrives after `latest`.
data Row {
  first: Int,
  spacing: Int where it >= 1,
  from: Size,
  to: Size,
  extra: Int,
  most: Int = far,
  latest: Int = far,
}

// Some cues that arrive at this time or later, and what they add to a plan's score.
pub spec data Hope { time: Int, gain: Int }

pub spec fn hope_at(rival: Rival, at: Int) -> Hope {
  Hope { time: rival.mark(at).until, gain: rival.mark(at).left }
}

spec fn Row.allows(self, scores: [i32], hope: Hope) -> Bool {
  opaque

  -far <= hope.time <= far
    and hope.gain <= @most
    and scores.size > 0
    and every at in 0..scores.size {
      if at == 0 or @first + at * @spacing <= hope.time { hope.gain <= scores[at] + @extra }
    }
}

// Whether the row for the cue with this index leaves room for all that the rival has still to do.
spec fn Ceiling.admits_at(self, index: Int, rival: Rival) -> Bool {
  some(row) = @rows.get((@cue_count - 1 - index) / @block) else return false
  row.from <= row.to <= @scores.size and row.admits(@scores[row.from..row.to], index, rival)
}

spec fn Row.admits(self, scores: [i32], index: Int, rival: Rival) -> Bool {
  (every at in index..rival.size() { @allows(scores, hope_at(rival, at)) })
    and every at in 0..=index {
      not rival.stop(at).is_placed or rival.mark(at).until <= @latest
    }
}

// Whether it rules out no part of the rival.
pub spec fn Ceiling.admits(self, rival: Rival) -> Bool {
  opaque

  every index in 0..rival.size() { @admits_at(index, rival) }
}

// How many cues it has rows for.
pub spec fn Ceiling.filled(self) -> Int { min(@rows.size * @block, @cue_count) }

// Like `admits`, for just those cues. They're the last that the next pass will meet.
pub spec fn Ceiling.admits_so_far(self, rival: Rival) -> Bool {
  every index in @cue_count - @filled()..@cue_count { @admits_at(index, rival) }
}

// Only a plan that scores at least the floor is wanted.
pub data Target { floor: Int, ceiling: read Ceiling }

// Whether a pass that aims at this target has to keep the rival. One that scores nothing is no
// loss.
pub spec fn Target.wants(self, rival: Rival) -> Bool {
  rival.is_sound() and rival.score >= max(@floor, 1) and @ceiling.admits(rival)
}

pub fn Ceiling.new(cue_count: Size, block: Int) -> Ceiling {
  claim result.cue_count == cue_count and result.block == block and result.filled() == 0

  // Growing the lists would leave each of their old sizes behind in memory.
  var ceiling = Ceiling { cue_count, block }
  ceiling.rows.reserve_exact(cue_count.ceil_div(block))
  ceiling.scores.reserve_exact(cue_count.ceil_div(block) * (max_row_size + 1))
  ceiling
}

// A ceiling that rules nothing out.
pub fn Ceiling.unlimited(cue_count: Size) -> Ceiling {
  claim every rival: Rival {
    if rival.is_sound() and rival.size() == cue_count { result.admits(rival) }
  }

  row = Row { first: 0, spacing: 1, from: 0, to: 1, extra: far }
  ceiling = Ceiling { cue_count, block: cue_count, rows: [row], scores: [0] }

  ceiling
}

// The speech that's left for a pass to meet, at evenly spaced times.
pub type Supply {
  pub readonly direction: Direction,
  pub readonly spans: ProofOnly<List<Span>>,
  first: Int,
  left: List<i32>,
}
  claim @left.size >= 1 and are_apart(@spans)
  claim @left[0] >= @spans.sum(span => span.end - span.start)
  claim every at in 0..@left.size {
    @left[at] >= spoken_after(@spans, @direction, @first + at * supply_spacing)
  }

// The speech that a pass meets from this time on.
pub spec fn spoken_after(spans: [Span], direction: Direction, time: Int) -> Int {
  spans.sum(span => span_after(span, direction, time))
}

spec fn span_after(span: Span, direction: Direction, time: Int) -> Int {
  (if direction is :forward { span.end - time } else { -span.start - time }).clamp(
    0,
    span.end - span.start,
  )
}

const supply_spacing = 8000

pub fn Supply.new(spans: [Span], direction: Direction) -> Supply {
  proved require are_apart(spans)
  claim result.spans == spans and result.direction == direction

  (start, end) = (spans[0].start, spans[spans.size - 1].end)
  first: Int = if direction is :forward { start } else { -end }
  var left = List.filled((end - start) / supply_spacing + 2, i32(0))
  spec size = left.size
  for index, span in spans {
    invariant every at in 0..size {
      left[at] == slot_total(spans[..index], direction, first, at, at + 1)
    }

    last: Int = if direction is :forward { span.end - 1 } else { -span.start - 1 }
    left[(last - first) / supply_spacing] += i32(span.length())
  }

  for j in reverse 1..left.size {
    invariant every at in 0..j - 1 { left[at] == slot_total(spans, direction, first, at, at + 1) }
    invariant every at in j - 1..size { left[at] == slot_total(spans, direction, first, at, size) }

    left[j - 1] += left[j]
  }

  prove every at in 0..size {
    left[at] >= spoken_after(spans, direction, first + at * supply_spacing)
  } by {
    slots_hold_the_rest(spans, direction, first, at, size)
  }

  Supply { direction, spans: proof_only(spans), first, left }
}

// How long some cues last, and for how much of that they may cover the same speech as another.
pub data Demand { length: Int, shared: Int }

// Whether it's enough for what the rival has left at each of these marks.
pub spec fn Demand.covers(self, rival: Rival, supply: Supply, from: Int) -> Bool {
  every at in from..rival.size() {
    rival.mark(at).left
      <= min(@length, @shared + spoken_after(supply.spans, supply.direction, rival.mark(at).until))
  }
}

pub spec fn Supply.meets(self, demands: [Demand], rival: Rival, block: Int) -> Bool {
  rival.is_sound() and every row in 0..demands.size {
    demands[row].covers(rival, self, max(rival.size() - (row + 1) * block, 0))
  }
}

// The ceiling for a pass that has no estimate before it: the cues can't cover more than
// their own length, or more speech than there is. Each demand is of one more block, from the far
// end.
pub fn Supply.ceiling(self, cue_count: Size, block: Int, demands: [Demand]) -> Ceiling {
  proved require demands.size * block >= cue_count
  claim every rival: Rival {
    if @meets(demands, rival, block) and rival.size() == cue_count { result.admits(rival) }
  }

  rows = demands.map(demand => Row {
    first: @first,
    spacing: supply_spacing,
    from: 0,
    to: @left.size,
    extra: demand.shared,
    most: demand.length,
  })

  ceiling = Ceiling { cue_count, block, rows, scores: @left }
  prove every rival: Rival {
    if @meets(demands, rival, block) and rival.size() == cue_count { ceiling.admits(rival) }
  } by {
    prove every index in 0..cue_count { ceiling.admits_at(index, rival) } by {
      row = (cue_count - 1 - index) / block
      @row_admits(ceiling.rows[row], demands[row], rival, index)
    }
  }

  ceiling
}

// Whether the endings have the rival's score at each of its first marks, less the extra.
pub spec fn are_ended(endings: Endings, extra: Int, rival: Rival, count: Int) -> Bool {
  every at in 0..=count {
    endings.ended_at(rival.mark(at).since) + extra >= rival.mark(at).done
  }
}

// Records what an estimate has found by the end of a block, mirrored for the next pass. No cue of
// this block or a later one arrives before `earliest`, and no plan scores anything before `silent`.
pub fn Ceiling.add_row(edit self, edit endings: Endings, earliest: Int, silent: Int, extra: Int) {
  spec was = old self
  proved require @filled() < @cue_count
  claim endings.is_like(old endings) and @cue_count == was.cue_count and @block == was.block
  claim @filled() == min(was.filled() + @block, @cue_count)
  claim every rival: Rival {
    if rival.is_sound()
        and rival.size() == @cue_count
        and was.admits_so_far(rival.mirrored())
        and earliest <= rival.mark(was.filled()).until
        and are_ended(old endings, extra, rival, @filled()) {
      @admits_so_far(rival.mirrored())
    }
  }

  low = max(earliest, silent)
  summit = endings.first_reaching(low, endings.best) else panic("some plan has the best score")
  cells = (summit - low) / endings.width
  stride = cells / max_row_size + 1
  from = @scores.size
  endings.sample_back(summit, stride, cells / stride + 2, edit @scores)
  @rows.push(Row {
    first: 1 - (summit + 1).round_up(endings.width),
    spacing: stride * endings.width,
    from,
    to: @scores.size,
    extra,
    latest: -earliest,
  })

  spec row = @rows[@rows.size - 1]
  prove every hope: Hope {
    if -far <= hope.time <= far
        and hope.gain <= min(far, (old endings).ended_at(-hope.time) + extra) {
      row.allows(@scores[from..], hope)
    }
  } by {
    samples_allow(row, @scores[from..], old endings, summit, stride, hope)
  }

  prove every rival: Rival {
    if rival.is_sound()
        and rival.size() == @cue_count
        and was.admits_so_far(rival.mirrored())
        and earliest <= rival.mark(was.filled()).until
        and are_ended(old endings, extra, rival, @filled()) {
      @admits_so_far(rival.mirrored())
    }
  } by {
    new_row_admits(was, self, row, old endings, rival)
  }
}

// What one cue, and those after it, can add.
pub type Outlook { row: Row, scores: [i32] }

pub spec fn Outlook.allows(self, hope: Hope) -> Bool { @row.allows(@scores, hope) }

pub spec fn Outlook.admits(self, index: Int, rival: Rival) -> Bool {
  @row.admits(@scores, index, rival)
}

// The block's row serves for all the later cues too.
pub proof fn Outlook.serves(self, index: Int, rival: Rival, at: Int) {
  require @admits(index, rival), 0 <= index <= at < rival.size()
  claim @allows(hope_at(rival, at))
  claim every earlier in 0..=index {
    not rival.stop(earlier).is_placed or rival.mark(earlier).until <= @deadline()
  }
}

// Whether the hope would bring a plan's score up to `needed`, from the endings or from nothing.
pub spec fn Outlook.is_chance(self, hope: Hope, endings: Endings, needed: Int, toll: Int) -> Bool {
  @allows(hope)
    and -far <= hope.time <= far
    and max(endings.ended_at(hope.time) - toll, 0) + hope.gain >= needed
}

// The index counts cues in the order that the pass which uses the ceiling meets them.
pub fn Ceiling.outlook(self, index: Int) -> Outlook {
  claim every rival: Rival {
    if @admits(rival) and 0 <= index < rival.size() { result.admits(index, rival) }
  }

  row = @rows[(@cue_count - 1 - index) / @block]
  Outlook { row, scores: @scores[row.from..row.to] }
}

// The cue arrives by this time, in any plan that reaches the floor.
pub fn Outlook.deadline(self) -> Int { @row.latest }

pub fn Outlook.most_from(self, time: Int) -> Int {
  claim every hope: Hope {
    if @allows(hope) and time <= hope.time { hope.gain <= result }
  }

  at = ((time - @row.first) / @row.spacing).clamp(0, @scores.size - 1)
  min(@scores[at] + @row.extra, @row.most)
}

// The last time from which the cues might add this much.
fn Outlook.last_worth(self, wanted: Int) -> Int? {
  claim every hope: Hope {
    if @allows(hope) and hope.gain >= wanted { result is some(last) and hope.time <= last }
  }

  count = @scores.partition_point(score => score + @row.extra >= wanted)
  if count == 0 or @row.most < wanted { return none }
  prove count == @scores.size or @scores[count] + @row.extra < wanted

  if count == @scores.size { far } else { @row.first + count * @row.spacing - 1 }
}

// The first time, not before `from`, at which a plan could go on to score `needed`. It goes on from
// one of the endings after paying the toll, or else from nothing.
pub fn Outlook.first_chance(
  self,
  edit endings: Endings,
  from: Int,
  needed: Int,
  toll: Int,
) -> Int? {
  claim endings.is_like(old endings) and (result else from) >= from
  claim every hope: Hope {
    if @is_chance(hope, old endings, needed, toll) and from <= hope.time {
      result is some(first) and first <= hope.time
    }
  }

  var time = from
  loop {
    wanted = needed - @most_from(time)
    if wanted <= 0 { return time }
    reached = try endings.first_reaching(time, wanted + toll)
    if reached == time { return time }
    time = reached
  }
}

// The last such time, up to `until`.
pub fn Outlook.last_chance(
  self,
  edit endings: Endings,
  until: Int,
  needed: Int,
  toll: Int,
) -> Int? {
  claim endings.is_like(old endings)
  claim every hope: Hope {
    if @is_chance(hope, old endings, needed, toll) and hope.time <= until {
      result is some(last) and hope.time <= last
    }
  }

  var time = min(until, try @last_worth(needed - max(endings.best - toll, 0)))
  loop {
    invariant endings.is_like(old endings)
    invariant every hope: Hope {
      if @is_chance(hope, old endings, needed, toll) and hope.time <= until { hope.time <= time }
    }

    prove every hope: Hope {
      if hope.time <= time {
        (old endings).ended_at(hope.time) <= (old endings).ended_at(time)
      }
    }

    worthwhile = try @last_worth(needed - max(endings.best_by(time) - toll, 0))
    if worthwhile >= time { return time }
    time = worthwhile
  }
}
