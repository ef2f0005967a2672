// Finds the best score that any plan can reach at one speed.
//
// A plan divides the cues into stretches, each with its own offset. After a break, the next cue has
// to start no earlier than the last one ended, and any cues between those two are left out. That's
// what a cut scene looks like. A plan's score is its overlap with speech, less a cost per break.
//
// The search is dynamic programming, one cue at a time, with all the offsets side by side.
import ./overlap { Offsets, Scratch, add_overlaps }
import ./speech { Speech }
import ./timeline { Span, Time }

// The number of i32s in a 256-bit vector.
const lanes = 8

// Scores are kept in i32 lanes, and none can be more than the cues' total length.
pub data Search { cues: List<Span>, speech: read Speech, offsets: Offsets, penalty: Time }
  where not cues.is_empty(),
    cues.is_sorted_by(cue => cue.start),
    cues.sum(cue => cue.length()) <= i32.max_value()

// Gains are whole milliseconds, so a break that earns this cost has exceeded the penalty. One that
// only equals the penalty loses, however ties are settled.
pub fn Search.break_cost(self) -> Int { @penalty + 1 }

// The reference timeline is divided into cells one step long, so that trying the next offset moves
// a cue on by one cell. At the offset with index k, a cue lies in the cells from `start_cell + k`
// up to `end_cell + k`.
pub fn Search.start_cell(self, cue: Span) -> Int { cue.start.floor_div(@offsets.step) }

pub fn Search.end_cell(self, cue: Span) -> Int { cue.end.ceil_div(@offsets.step) }

// All that the search has to remember about the cues so far.
pub type Frontier {
  // For each offset, the best score of a plan that gives it to the latest cue.
  totals: List<i32>,

  // For each cell, the best score that a plan ending there has left after paying for a break.
  // `endings[head]` is for `cell`, the earliest where the latest cue can start. No later cue can
  // tell the cells before that apart, so `best_passed` stands for them all. A cell where no plan
  // ends holds zero, which improves on no total.
  endings: List<i32> = [],
  head: Size = 0,
  cell: Int,
  best_passed: i32 = 0,
}

pub fn Frontier.new(search: Search) -> Frontier {
  Frontier { totals: List.filled(search.offsets.count, 0), cell: search.start_cell(search.cues[0]) }
}

pub fn Frontier.scores(self, search: Search) -> [i32] { @totals[..search.offsets.count] }

// Takes in the cues from `from` up to `to`, which have to be the next ones.
pub fn Frontier.advance(edit self, search: Search, from: Int, to: Int) {
  count = search.offsets.count
  var scratch = Scratch()
  for cue in search.cues[from..to] {
    @move_to(search.start_cell(cue))
    @endings.grow_to(@head + count, 0)
    take_breaks(edit @totals[..count], @endings[@head..@head + count], @best_passed)
    moved = cue.shifted(search.offsets.first)
    spans = search.speech.between(moved.start, cue.end + search.offsets.last())
    add_overlaps(edit @totals, moved, spans, search.offsets.step, edit scratch)

    // A cue that stays up for hours past the others would only fill memory with unread endings.
    if not search.can_be_followed(cue) { continue }
    end = @head + search.end_cell(cue) - @cell
    @endings.grow_to(end + count, 0)
    record_endings(edit @endings[end..end + count], @totals[..count], i32(search.break_cost()))
  }
}

fn Search.can_be_followed(self, cue: Span) -> Bool {
  @end_cell(cue) < @start_cell(@cues[@cues.size - 1]) + @offsets.count
}

fn Frontier.move_to(edit self, cell: Int) {
  new_head = min(@head + cell - @cell, @endings.size)
  for score in @endings[@head..new_head] { @best_passed = max(@best_passed, score) }
  @head = new_head
  @cell = cell
  if @head > @endings.size / 4 {
    @endings.remove_range(0, @head)
    @head = 0
  }
}

// For each offset, the best score of a whole plan whose last stretch has that offset.
pub fn Search.final_scores(self) -> List<i32> {
  var frontier = Frontier(self)
  frontier.advance(self, 0, @cues.size)
  frontier.scores(self).list()
}

// Raises each total to the best of `passed` and the endings up to its own. Within a vector, that
// running maximum takes three shuffles, which spread it through pairs, fours and then all eight.
simd fn take_breaks(edit totals: [i32], endings: [i32], passed: i32) {
  require endings.size == totals.size

  var earlier = [passed; lanes], at: Size = 0
  while at + lanes <= totals.size {
    var row = [i32(0); lanes], spread = [i32(0); lanes]
    for k in 0..lanes { row[k] = endings[at + k] }
    for k in 0..lanes { spread[k] = row[[0, 0, 2, 2, 4, 4, 6, 6][k]] }
    for k in 0..lanes { row[k] = max(row[k], spread[k]) }
    for k in 0..lanes { spread[k] = row[[0, 1, 1, 1, 4, 5, 5, 5][k]] }
    for k in 0..lanes { row[k] = max(row[k], spread[k]) }
    for k in 0..lanes { spread[k] = row[[0, 1, 2, 3, 3, 3, 3, 3][k]] }
    for k in 0..lanes { row[k] = max(row[k], spread[k]) }
    for k in 0..lanes {
      totals[at + k] = max(totals[at + k], max(row[k], earlier[k]))
    }

    for k in 0..lanes { spread[k] = row[[7, 7, 7, 7, 7, 7, 7, 7][k]] }
    for k in 0..lanes { earlier[k] = max(earlier[k], spread[k]) }
    at += lanes
  }

  var best = earlier[0]
  for index in at..totals.size {
    best = max(best, endings[index])
    totals[index] = max(totals[index], best)
  }
}

// Neither a total nor the cost is negative, so their difference never wraps.
simd fn record_endings(edit endings: [i32], totals: [i32], break_cost: i32) {
  require endings.size == totals.size

  for index in 0..totals.size {
    endings[index] = max(endings[index], totals[index] -% break_cost)
  }
}
