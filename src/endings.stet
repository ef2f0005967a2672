// The best score of a plan that has ended by each point of the reference timeline.
import masks

// The number of i32s in a 512-bit vector, or in two of 256 bits.
const lanes = 16

// The timeline is divided into cells that are `width` milliseconds long, and `scores[0]` is for the
// cell `first` and all that come before it. A cell where no plan ends holds zero.
//
// The first `settled` scores are each the best up to their own cell. The others catch up only when
// they're read, or one cue that ends hours ahead would slow down all the cues after it.
pub type Endings {
  pub readonly width: Int where it >= 1,
  first: Int,
  scores: List<i32> = [0],
  settled: Size = 1,
  pub readonly best: i32 = 0,
}

pub fn Endings.new(width: Int, first: Int) -> Endings { Endings { width, first } }

// How many scores it holds.
pub fn Endings.size(self) -> Size { @scores.size }

// Notes that a plan with `totals[k]` ends in the cell `cell + k`.
pub fn Endings.record(edit self, cell: Int, totals: [i32]) {
  at = cell - @first
  @scores.grow_to(at + totals.size, 0)
  edit scores = @scores[at..at + totals.size]

  // Most plans are no better than ones that have ended already, and those leave the scores settled.
  unchanged = count_no_better(totals, scores)
  if unchanged == totals.size { return }
  @best = max(@best, raise(edit scores[unchanged..], totals[unchanged..]))
  @settled = min(@settled, max(at + unchanged, 1))
}

// Lends the best scores by `count` cells in a row, which have to be ones that aren't forgotten.
pub inline fn Endings.with_run(edit self, cell: Int, count: Size, use_scores: fn([i32])) {
  at = cell - @first
  @scores.grow_to(at + count, 0)
  @settle(at + count)
  use_scores(@scores[at..at + count])
}

// The best score by the cell that this time is in.
pub fn Endings.best_by(edit self, time: Int) -> i32 {
  at = @index_of(time)
  if at >= @scores.size - 1 { return @best }
  @settle(at + 1)
  @scores[at]
}

// The first time, not before `from`, by which a plan has scored this much.
pub fn Endings.first_reaching(edit self, from: Int, score: Int) -> Int? {
  if score > @best { return none }
  if @best_by(from) >= score { return from }
  at = @index_of(from)
  (@first + at + count_below(@scores[at..], i32(score))) * @width
}

// Appends `count` best scores: by this time's cell, and then by every `stride`th cell before it.
pub fn Endings.sample_back(edit self, time: Int, stride: Size, count: Size, edit out: List<i32>) {
  at = @index_of(time)
  @scores.grow_to(at + 1, 0)
  @settle(at + 1)
  for taken in 0..count { out.push(@scores[max(at - taken * stride, 0)]) }
}

fn Endings.index_of(self, time: Int) -> Size { max(time.floor_div(@width) - @first, 0) }

// Frees the cells before this one, once there are enough of them to be worth moving the rest.
pub fn Endings.forget_before(edit self, cell: Int) {
  at = cell - @first
  if at <= @scores.size / 2 { return }
  forgotten = min(at, @scores.size - 1)
  @settle(forgotten + 1)
  @scores.remove_range(0, forgotten)
  @settled -= forgotten
  @first = cell
}

fn Endings.settle(edit self, count: Size) {
  if count <= @settled { return }
  keep_running_max(edit @scores[@settled..count], @scores[@settled - 1])
  @settled = count
}

// How many scores come before the first that's at least this high.
simd fn count_below(scores: [i32], limit: i32) -> Size {
  var at: Size = 0
  while at + lanes <= scores.size {
    reaching = masks.bitmask_x16(k => scores[at + k] >= limit)
    if reaching != 0 { return at + reaching.trailing_zeros() }
    at += lanes
  }

  while at < scores.size and scores[at] < limit { at += 1 }
  at
}

// How many of the totals, in whole vectors, come before the first that's above its score.
simd fn count_no_better(totals: [i32], scores: [i32]) -> Size {
  require scores.size == totals.size

  var at: Size = 0
  while at + lanes <= totals.size and masks.bitmask_x16(k => totals[at + k] > scores[at + k]) == 0 {
    at += lanes
  }

  at
}

// Raises each score to its total, and returns the best of the totals.
simd fn raise(edit scores: [i32], totals: [i32]) -> i32 {
  require scores.size == totals.size

  var best = i32(0)
  for index in 0..totals.size {
    scores[index] = max(scores[index], totals[index])
    best = max(best, totals[index])
  }

  best
}

// Raises each score to the best of `passed` and the scores before it. Within a vector, that takes
// four shuffles, which spread it through pairs, fours, eights and then all sixteen.
pub simd fn keep_running_max(edit scores: [i32], passed: i32) {
  var earlier = [passed; lanes], at: Size = 0
  while at + lanes <= scores.size {
    var row = [i32(0); lanes], spread = [i32(0); lanes]
    for k in 0..lanes { row[k] = scores[at + k] }
    for k in 0..lanes {
      spread[k] = row[[0, 0, 2, 2, 4, 4, 6, 6, 8, 8, 10, 10, 12, 12, 14, 14][k]]
    }

    for k in 0..lanes { row[k] = max(row[k], spread[k]) }
    for k in 0..lanes {
      spread[k] = row[[0, 1, 1, 1, 4, 5, 5, 5, 8, 9, 9, 9, 12, 13, 13, 13][k]]
    }

    for k in 0..lanes { row[k] = max(row[k], spread[k]) }
    for k in 0..lanes {
      spread[k] = row[[0, 1, 2, 3, 3, 3, 3, 3, 8, 9, 10, 11, 11, 11, 11, 11][k]]
    }

    for k in 0..lanes { row[k] = max(row[k], spread[k]) }
    for k in 0..lanes {
      spread[k] = row[[0, 1, 2, 3, 4, 5, 6, 7, 7, 7, 7, 7, 7, 7, 7, 7][k]]
    }

    for k in 0..lanes { row[k] = max(row[k], spread[k]) }
    for k in 0..lanes { scores[at + k] = max(row[k], earlier[k]) }
    for k in 0..lanes { spread[k] = row[lanes - 1] }
    for k in 0..lanes { earlier[k] = max(earlier[k], spread[k]) }
    at += lanes
  }

  var best = earlier[0]
  for edit score in scores[at..] {
    best = max(best, score)
    score = best
  }
}
