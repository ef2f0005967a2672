// Recovers the plan behind the search's best score.
//
// Keeping every cue's scores would take gigabytes for a film. So this walks back from the last cue,
// and works out again only the frontiers that it needs, halving the cues to find each break.
import ./overlap { Offset, Offsets }
import ./search { Frontier, Search }
import ./timeline { Span }

// The cues from `from` up to `to`, counted in order of time, which all move by one offset.
pub data Stretch { from: Size, to: Size, offset: Offset } where from < to

// Returns the stretches in order. The cues between two of them have been removed.
pub fn best_plan(search: Search, final_scores: [i32]) -> List<Stretch> {
  best = final_scores.max() else panic("there's always an offset")
  index = preferred_index(final_scores, best, search.offsets) else panic("the best is a score")
  var walk = Walk { goal: :continues(index, best) }
  walk.back_through(search, Frontier(search), 0, search.cues.size)
  stretches = walk.stretches.reversed()

  covered = stretches.sum(stretch => stretch.overlap(search))
  if covered - (stretches.size - 1) * search.break_cost() != best {
    panic("the vector score differs from the plain one")
  }

  stretches
}

// The milliseconds of speech that the stretch's cues cover, worked out without vectors.
pub fn Stretch.overlap(self, search: Search) -> Int {
  search.cues[@from..@to].sum(cue => search.speech.overlap(cue.shifted(@offset)))
}

// What's known about the part of the plan that the walk hasn't reached.
type Goal =
  // It scores this much, and its last cue has the offset with this index.
  | continues(index: Int, score: Int)
  // It scores this much, and ends before this cell begins, perhaps with removed cues after it.
  | ends_by(cell: Int, score: Int)

// The stretches are in reverse order.
type Walk { goal: Goal, stretches: List<Stretch> = [] }

// Settles the cues from `from` up to `to`, given the frontier before them.
fn Walk.back_through(edit self, search: Search, before: Frontier, from: Int, to: Int) {
  if @goal is :continues(index, score) {
    stretch = Stretch { from, to, offset: search.offsets.at(index) }
    score_before = score - stretch.overlap(search)
    is_unbroken = before.scores(search)[index] == score_before
    if is_unbroken or to - from == 1 {
      @add(stretch)
      @goal = if is_unbroken {
        :continues(index, score_before)
      } else {
        :ends_by(search.start_cell(search.cues[from]) + index, score_before + search.break_cost())
      }

      return
    }
  }

  middle = (from + to + 1) / 2
  var after = copy before
  after.advance(search, from, middle)
  if middle < to {
    @back_through(search, after, middle, to)
  } else if not @ends_with(search, search.cues[from], after.scores(search)) {
    return
  }

  @back_through(search, before, from, middle)
}

// If this cue can be the last one before the break, makes it the goal and returns true.
fn Walk.ends_with(edit self, search: Search, cue: Span, scores: [i32]) -> Bool {
  :ends_by(cell, score) = @goal else panic("only a break is looking for its cue")
  fitting = scores.first_items(max(cell - search.end_cell(cue) + 1, 0))
  index = preferred_index(fitting, score, search.offsets) else return false
  @goal = :continues(index, score)
  true
}

fn Walk.add(edit self, stretch: Stretch) {
  if @stretches.last() is some(next) and next.from == stretch.to and next.offset == stretch.offset {
    @stretches[@stretches.size - 1] = Stretch { ..next, from: stretch.from }
  } else {
    @stretches.push(stretch)
  }
}

// Chooses among the offsets that have this score. Zero wins, so that good subtitles are left alone.
// Otherwise it's the middle of the run nearest to zero, which centers the cues on their speech.
fn preferred_index(scores: [i32], score: Int, offsets: Offsets) -> Int? {
  var tied = List<Int>()
  for index, candidate in scores {
    if candidate == score { tied.push(index) }
  }

  nearest = try tied.min_by(index => offsets.at(index).abs())
  if offsets.at(nearest) == 0 { return nearest }
  var low = nearest, high = nearest
  while low > 0 and scores[low - 1] == score { low -= 1 }
  while high + 1 < scores.size and scores[high + 1] == score { high += 1 }
  (low + high) / 2
}
