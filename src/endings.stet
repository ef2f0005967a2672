// The best score of a plan that has ended by each point of the reference timeline.
part proofs/endings

import masks

// The number of i32s in a 512-bit vector, or in two of 256 bits.
const lanes = 16

// The timeline is divided into cells that are `width` milliseconds long, and `scores[0]` is for the
// cell `first` and all that come before it. A cell where no plan ends holds zero.
//
// The first `settled` scores are each the best up to their own cell. The others catch up only when
// they're read, or one cue that ends hours ahead would slow down all the cues after it.
pub type Endings {
  pub readonly width: Int where it >= 1,
  first: Int,
  scores: List<i32> = [0],
  settled: Size = 1,
  pub readonly best: i32 = 0,
}
  claim 1 <= @settled <= @scores.size
  claim every at in 0..@settled { @scores[at] == peak(@scores, at + 1, 0) }
  claim @best == peak(@scores, @scores.size, 0)

// The best of `least` and the first `count` scores.
pub spec fn peak(scores: [i32], count: Int, least: Int) -> Int {
  claim result >= least and every at in 0..min(count, scores.size) { scores[at] <= result }
  claim result == least or any at in 0..min(count, scores.size) { scores[at] == result }
  decreases max(count, 0)

  if count <= 0 { return least }
  if count > scores.size { return peak(scores, scores.size, least) }
  max(peak(scores, count - 1, least), scores[count - 1])
}

// What it stands for: the best score of a plan that has ended by this cell.
pub spec fn Endings.ended_by(self, cell: Int) -> Int {
  opaque

  claim 0 <= result <= @best

  peak(@scores, max(cell - @first, 0) + 1, 0)
}

// The same by the cell that this time is in.
pub spec fn Endings.ended_at(self, time: Int) -> Int { @ended_by(time.floor_div(@width)) }

// Reading a score may settle others, but that changes nothing that they stand for.
pub spec fn Endings.is_like(self, other: Endings) -> Bool {
  @width == other.width
    and @best == other.best
    and @first == other.first
    and (every count in 0..=far_count() { peak(@scores, count, 0) == peak(other.scores, count, 0) })
    and every cell: Int { @ended_by(cell) == other.ended_by(cell) }
}

pub fn Endings.new(width: Int, first: Int) -> Endings { Endings { width, first } }

// How many scores it holds.
pub fn Endings.size(self) -> Size { @scores.size }

// Notes that a plan with `totals[k]` ends in the cell `cell + k`.
pub fn Endings.record(edit self, cell: Int, totals: [i32]) {
  claim @width == old @width and @best == peak(totals, totals.size, old @best)
  claim every k in 0..totals.size { @ended_by(cell + k) >= totals[k] }
  claim every other: Int {
    @ended_by(other) == peak(totals, max(other, @first) - cell + 1, (old self).ended_by(other))
  }

  at = cell - @first
  @scores.grow_to(at + totals.size, 0)
  spec grown = @scores
  edit scores = @scores[at..at + totals.size]

  // Most plans are no better than ones that have ended already, and those leave the scores settled.
  unchanged = count_no_better(totals, scores)
  if unchanged == totals.size { return }
  @best = max(@best, raise(edit scores[unchanged..], totals[unchanged..]))
  @settled = min(@settled, max(at + unchanged, 1))
  proof peaks_after_raising(grown, @scores, totals, at)
}

// Lends the best scores by `count` cells in a row, which have to be ones that aren't forgotten.
pub inline fn Endings.with_run(edit self, cell: Int, count: Size, use_scores: fn([i32])) {
  at = @settle_run(cell, count)
  use_scores(@scores[at..at + count])
}

// Returns where the run is.
inline fn Endings.settle_run(edit self, cell: Int, count: Size) -> Int {
  claim @is_like(old self) and result + count <= @scores.size
  claim if result >= 0 {
    every k in 0..count { @scores[result + k] == (old self).ended_by(cell + k) }
  }

  at = cell - @first
  @settle(at + count)

  at
}

// The best score by the cell that this time is in.
pub fn Endings.best_by(edit self, time: Int) -> i32 {
  claim @is_like(old self) and result == @ended_at(time)

  at = @index_of(time)
  if at >= @scores.size - 1 { return @best }
  @settle(at + 1)
  @scores[at]
}

// The first time, not before `from`, by which a plan has scored this much.
pub fn Endings.first_reaching(edit self, from: Int, score: Int) -> Int? {
  claim @is_like(old self) and (result is none) == (score > @best)
  claim if result is some(first) {
    first >= from
      and @ended_at(first) >= score
      and every time in from..first { @ended_at(time) < score }
  }

  if score > @best { return none }
  if @best_by(from) >= score { return from }
  at = @index_of(from)
  (@first + at + count_below(@scores[at..], i32(score))) * @width
}

// Appends `count` best scores: by this time's cell, and then by every `stride`th cell before it.
pub fn Endings.sample_back(edit self, time: Int, stride: Size, count: Size, edit out: List<i32>) {
  claim @is_like(old self) and out.size == old out.size + count and (old out).is_prefix_of(out)
  claim every taken in 0..count {
    out[old out.size + taken] == @ended_by(time.floor_div(@width) - taken * stride)
  }

  at = @index_of(time)
  @settle(at + 1)
  for taken in 0..count { out.push(@scores[max(at - taken * stride, 0)]) }
}

fn Endings.index_of(self, time: Int) -> Size { max(time.floor_div(@width) - @first, 0) }

// Frees the cells before this one, once there are enough of them to be worth moving the rest.
pub fn Endings.forget_before(edit self, cell: Int) {
  claim @width == old @width and @best == old @best
  claim every other: Int { @ended_by(other) >= (old self).ended_by(other) }
  claim every other: Int {
    other < cell or @ended_by(other) == (old self).ended_by(other)
  }

  at = cell - @first
  if at <= @scores.size / 2 { return }
  forgotten = min(at, @scores.size - 1)
  @settle(forgotten + 1)
  spec was = @scores
  @scores.remove_range(0, forgotten)
  @settled -= forgotten
  @first = cell
  proof peaks_after_removal(was, @scores, forgotten)
}

// Makes the first `count` scores the best up to their own cells, adding any that are missing.
fn Endings.settle(edit self, count: Size) {
  claim @is_like(old self) and @settled >= count and @scores.size == max(old @scores.size, count)

  if count <= @settled { return }
  @scores.grow_to(count, 0)
  spec grown = @scores
  keep_running_max(edit @scores[@settled..count], @scores[@settled - 1])
  proof peaks_after_settling(grown, @scores, @settled, count)
  @settled = count
}

// How many scores come before the first that's at least this high.
simd fn count_below(scores: [i32], limit: i32) -> Size {
  claim result <= scores.size and every at in 0..result { scores[at] < limit }
  claim result == scores.size or scores[result] >= limit

  var at: Size = 0
  while at + lanes <= scores.size {
    reaching = masks.bitmask_x16(k => scores[at + k] >= limit)
    if reaching != 0 { return at + reaching.trailing_zeros() }
    at += lanes
  }

  while at < scores.size and scores[at] < limit { at += 1 }
  at
}

// How many of the totals, in whole vectors, come before the first that's above its score.
simd fn count_no_better(totals: [i32], scores: [i32]) -> Size {
  require scores.size == totals.size
  claim result <= totals.size and every at in 0..result { totals[at] <= scores[at] }

  var at: Size = 0
  while at + lanes <= totals.size and masks.bitmask_x16(k => totals[at + k] > scores[at + k]) == 0 {
    at += lanes
  }

  at
}

// Raises each score to its total, and returns the best of the totals.
simd fn raise(edit scores: [i32], totals: [i32]) -> i32 {
  require scores.size == totals.size
  claim every at in 0..scores.size { scores[at] == max((old scores)[at], totals[at]) }
  claim result == peak(totals, totals.size, 0)

  var best = i32(0)
  for index in 0..totals.size {
    scores[index] = max(scores[index], totals[index])
    best = max(best, totals[index])
  }

  best
}

// Raises each score to the best of `passed` and the scores before it.
pub simd fn keep_running_max(edit scores: [i32], passed: i32) {
  claim every i in 0..scores.size { scores[i] == peak(old scores, i + 1, passed) }

  var earlier = [passed; lanes], at: Size = 0
  while at + lanes <= scores.size {
    invariant at <= scores.size
      and every k in 0..lanes { earlier[k] == peak(old scores, at, passed) }
    invariant every i in at..scores.size { scores[i] == (old scores)[i] }

    var row = [i32(0); lanes], spread = [i32(0); lanes]
    for k in 0..lanes { row[k] = scores[at + k] }
    spread_through(edit row)
    prove every k in 0..lanes {
      max(row[k], earlier[k]) == peak(old scores, at + k + 1, passed)
    }

    for k in 0..lanes { scores[at + k] = max(row[k], earlier[k]) }
    for k in 0..lanes { spread[k] = row[lanes - 1] }
    for k in 0..lanes { earlier[k] = max(earlier[k], spread[k]) }
    at += lanes
  }

  var best = earlier[0]
  for i in at..scores.size {
    invariant best == peak(old scores, i, passed)
    invariant every j in 0..i { scores[j] == peak(old scores, j + 1, passed) }

    best = max(best, scores[i])
    scores[i] = best
  }
}

// The running maximum within a vector takes four shuffles, which spread it through pairs, fours,
// eights and then all sixteen.
inline fn spread_through(edit row: [i32; lanes]) {
  claim row[0] == (old row)[0] and every k in 1..lanes { row[k] == max(row[k - 1], (old row)[k]) }

  raise_from(edit row, [0, 0, 2, 2, 4, 4, 6, 6, 8, 8, 10, 10, 12, 12, 14, 14])
  raise_from(edit row, [0, 1, 1, 1, 4, 5, 5, 5, 8, 9, 9, 9, 12, 13, 13, 13])
  raise_from(edit row, [0, 1, 2, 3, 3, 3, 3, 3, 8, 9, 10, 11, 11, 11, 11, 11])
  raise_from(edit row, [0, 1, 2, 3, 4, 5, 6, 7, 7, 7, 7, 7, 7, 7, 7, 7])
}

type Lane = Int where 0 <= it < lanes

inline fn raise_from(edit row: [i32; lanes], sources: [Lane; lanes]) {
  claim every k in 0..lanes { row[k] == max((old row)[k], (old row)[sources[k]]) }

  var spread = [i32(0); lanes]
  for k in 0..lanes { spread[k] = row[sources[k]] }
  for k in 0..lanes { row[k] = max(row[k], spread[k]) }
}
