// Finds the best score that any plan can reach at one speed.
//
// A plan divides the cues into stretches, each with its own offset. After a break, the next cue has
// to start no earlier than the last one ended, and any cues between those two are left out. That's
// what a cut scene looks like. A plan's score is its overlap with speech, less a cost per break.
//
// The search is dynamic programming, one cue at a time, with all the offsets side by side.
import ./endings { Endings }
import ./overlap { Offsets, Scratch, add_overlaps }
import ./speech { Speech }
import ./timeline { Span, Time }

// Scores are kept in i32 lanes, and none can be more than the cues' total length.
pub data Search { cues: List<Span>, speech: read Speech, offsets: Offsets, penalty: Time }
  where not cues.is_empty(),
    cues.is_sorted_by(cue => cue.start),
    cues.sum(cue => cue.length()) <= i32.max_value()

// Gains are whole milliseconds, so a break that earns this cost has exceeded the penalty. One that
// only equals the penalty loses, however ties are settled.
pub fn Search.break_cost(self) -> Int { @penalty + 1 }

// The reference timeline is divided into cells one step long, so that trying the next offset moves
// a cue on by one cell. At the offset with index k, a cue lies in the cells from `start_cell + k`
// up to `end_cell + k`.
pub fn Search.start_cell(self, cue: Span) -> Int { cue.start.floor_div(@offsets.step) }

pub fn Search.end_cell(self, cue: Span) -> Int { cue.end.ceil_div(@offsets.step) }

// All that the search has to remember about the cues so far.
pub type Frontier {
  // For each offset, the best score of a plan that gives it to the latest cue.
  totals: List<i32>,

  endings: Endings,
}

pub fn Frontier.new(search: Search) -> Frontier {
  Frontier {
    totals: List.filled(search.offsets.count, 0),
    endings: Endings(search.offsets.step, search.start_cell(search.cues[0])),
  }
}

pub fn Frontier.scores(self, search: Search) -> [i32] { @totals[..search.offsets.count] }

// Takes in the cues from `from` up to `to`, which have to be the next ones.
pub fn Frontier.advance(edit self, search: Search, from: Int, to: Int) {
  count = search.offsets.count
  var scratch = Scratch()
  for cue in search.cues[from..to] {
    cell = search.start_cell(cue)
    @endings.forget_before(cell)
    @endings.with_run(
      cell,
      count,
      ended => take_breaks(edit @totals, ended, i32(search.break_cost())),
    )
    moved = cue.shifted(search.offsets.first)
    spans = search.speech.between(moved.start, cue.end + search.offsets.last())
    add_overlaps(edit @totals, moved, spans, search.offsets.step, edit scratch)

    // A cue that stays up for hours past the others would only fill memory with unread endings.
    if search.can_be_followed(cue) { @endings.record(search.end_cell(cue), @totals) }
  }
}

fn Search.can_be_followed(self, cue: Span) -> Bool {
  @end_cell(cue) < @start_cell(@cues[@cues.size - 1]) + @offsets.count
}

// For each offset, the best score of a whole plan whose last stretch has that offset.
pub fn Search.final_scores(self) -> List<i32> {
  var frontier = Frontier(self)
  frontier.advance(self, 0, @cues.size)
  frontier.scores(self).list()
}

// Neither an ending nor the cost is negative, so their difference never wraps.
simd fn take_breaks(edit totals: [i32], endings: [i32], break_cost: i32) {
  require endings.size == totals.size

  for index in 0..totals.size {
    totals[index] = max(totals[index], endings[index] -% break_cost)
  }
}
