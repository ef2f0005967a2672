// Recovers the plan behind the search's best score.
//
// Keeping every cue's scores would take gigabytes for a film. So this walks back from the last cue,
// and works out again only the frontiers that it needs, from the checkpoint before each break.
// It halves the cues after that to find the break.
import ./ceiling { Ceiling, Target }
import ./overlap { Offset, Offsets }
import ./pins { Pin }
import ./search { Frontier, Scores, Search, Solution, cells_move }
import ./speech { Speech, shared, shared_fits }
import ./timeline { Span }

// The cues from `from` up to `to`, counted in order of time, which all move by one offset.
pub data Stretch { from: Size, to: Size, offset: Offset } where from < to

// Whether the later stretch's first cue starts no earlier than the other's last one ends, when
// that's rounded up to a step.
pub spec fn Stretch.fits_before(self, later: Stretch, cues: [Span], step: Int) -> Bool {
  step >= 1
    and @to <= later.from
    and later.to <= cues.size
    and (cues[@to - 1].end + @offset).ceil_div(step)
      <= (cues[later.from].start + later.offset).floor_div(step)
}

pub spec fn are_laid_out(stretches: [Stretch], cues: [Span], step: Int) -> Bool {
  stretches.size >= 1
    and (every stretch in stretches { stretch.to <= cues.size })
    and every at in 1..stretches.size { stretches[at - 1].fits_before(stretches[at], cues, step) }
}

// The overlap of the cues from `from` up to `to`, at one offset.
pub spec fn covered(cues: [Span], speech: Speech, from: Int, to: Int, offset: Int) -> Int {
  opaque

  claim result >= 0

  if not 0 <= from <= to <= cues.size { return 0 }
  cues[from..to].sum(cue => shared(speech.spans, cue.start + offset, cue.end + offset))
}

pub proof fn covered_adds_up(
  cues: [Span],
  speech: Speech,
  from: Int,
  middle: Int,
  to: Int,
  offset: Int,
) {
  require 0 <= from <= middle <= to <= cues.size
  claim covered(cues, speech, from, to, offset)
    == covered(cues, speech, from, middle, offset) + covered(cues, speech, middle, to, offset)
}

pub spec fn total_overlap(stretches: [Stretch], cues: [Span], speech: Speech) -> Int {
  stretches.sum(stretch => covered(cues, speech, stretch.from, stretch.to, stretch.offset))
}

// Stretches that are laid out cover no more than their cues' length.
pub proof fn overlap_fits(stretches: [Stretch], cues: [Span], speech: Speech, step: Int) {
  require are_laid_out(stretches, cues, step)

  spec last = stretches[stretches.size - 1]
  claim total_overlap(stretches, cues, speech) <= cues[..last.to].sum(cue => cue.end - cue.start)

  decreases stretches.size

  covered_fits(cues, speech, last.from, last.to, last.offset)
  if stretches.size > 1 {
    overlap_fits(stretches[..stretches.size - 1], cues, speech, step)
  }
}

proof fn covered_fits(cues: [Span], speech: Speech, from: Int, to: Int, offset: Int) {
  require 0 <= from <= to <= cues.size
  claim covered(cues, speech, from, to, offset) <= cues[from..to].sum(cue => cue.end - cue.start)

  prove every cue in cues {
    shared(speech.spans, cue.start + offset, cue.end + offset) <= cue.end - cue.start
  } by {
    shared_fits(speech.spans, cue.start + offset, cue.end + offset)
  }
}

// Returns the stretches in order. The cues between two of them have been removed.
pub fn best_plan(search: Search, ceiling: Ceiling, solution: Solution) -> List<Stretch> {
  claim are_laid_out(result, search.cues, search.offsets.step)

  // This holds because it's checked below.
  claim total_overlap(result, search.cues, search.speech) - (result.size - 1) * (search.penalty + 1)
    >= solution.top()

  // Like each score in the walk, this includes any head start.
  best = solution.final_scores.best()

  // The search may keep no offset at all if none meets any speech. Then they all tie.
  if best == 0 {
    return [Stretch { from: 0, to: search.cues.size, offset: 0 }]
  }

  index = preferred_index(solution.final_scores, search.offsets.count, best, search.offsets)
    else panic("the best is a score")
  var walk = Walk {
    target: Target { floor: solution.score(), ceiling },
    goal: :continues(index, best),
  }

  var to = search.cues.size
  for checkpoint in reverse solution.checkpoints {
    walk.back_through(search, checkpoint, to)
    to = checkpoint.taken
  }

  stretches = walk.stretches.reversed()

  overlap = stretches.sum(stretch => stretch.overlap(search))
  if stretches.is_empty()
      or overlap - (stretches.size - 1) * search.break_cost() != solution.score() {
    panic("the vector score differs from the plain one")
  }

  stretches
}

// The milliseconds of speech that the stretch's cues cover, worked out without vectors.
pub fn Stretch.overlap(self, search: Search) -> Int {
  claim result == covered(search.cues, search.speech, @from, @to, @offset)

  search.cues[@from..@to].sum(cue => search.speech.overlap(cue.shifted(@offset)))
}

// Whether each pinned cue is in a stretch whose offset its pin allows.
pub spec fn are_kept(pins: [Pin], stretches: [Stretch], cues: [Span]) -> Bool {
  every pin in pins {
    cues.get(pin.cue) is some(cue) and any stretch in stretches {
      stretch.from <= pin.cue < stretch.to
        and pin.is_kept(cue.start + stretch.offset, cue.end + stretch.offset)
    }
  }
}

pub fn keeps_pins(stretches: [Stretch], search: Search) -> Bool {
  claim result == are_kept(search.pins, stretches, search.cues)

  search.pins.all(pin => stretches.any(stretch => {
    stretch.from <= pin.cue < stretch.to and pin.allows(search.cues, stretch.offset)
  }))
}

fn Stretch.keeps_its_pins(self, search: Search) -> Bool {
  pins.between(search.pins, @from, @to).all(pin => pin.allows(search.cues, @offset))
}

// What's known about the part of the plan that the walk hasn't reached.
type Goal =
  // It scores this much, and its last cue has the offset with this index.
  | continues(index: Int, score: Int)
  // It scores this much, and ends before this cell begins, perhaps with removed cues after it.
  | ends_by(cell: Int, score: Int)

// The stretches are in reverse order.
type Walk { target: Target, goal: Goal, stretches: List<Stretch> = [] }

// The cues from `to` on are settled, and what the goal allows next will fit before them.
spec fn Walk.is_at(self, search: Search, to: Int) -> Bool {
  (cues, step) = (search.cues, search.offsets.step)
  if not (0 <= to <= cues.size and every stretch in @stretches { stretch.to <= cues.size }) {
    return false
  }

  if not (every at in 1..@stretches.size {
    @stretches[at].fits_before(@stretches[at - 1], cues, step)
  }) {
    return false
  }

  some(next) = @stretches.last() else return @goal is :continues(_, _)
  free = (cues[next.from].start + next.offset).floor_div(step)
  to <= next.from and match @goal {
    :ends_by(cell, _) => cell == free
    :continues(index, _) => {
      offset = search.offsets.first + index * step
      (next.from == to and next.offset == offset)
        or (to > 0 and (cues[to - 1].end + offset).ceil_div(step) <= free)
    }
  }
}

// Settles the cues from a frontier up to `to`.
fn Walk.back_through(edit self, search: Search, before: Frontier, to: Int) {
  require before.taken < to
  proved require @is_at(search, to)
  claim @is_at(search, before.taken)

  from = before.taken
  if @goal is :continues(index, score) {
    stretch = Stretch { from, to, offset: search.offsets.at(index) }
    score_before = score - stretch.overlap(search)
    is_unbroken = before.scores.at(index) == score_before and stretch.keeps_its_pins(search)
    if is_unbroken or to - from == 1 {
      @add(stretch)
      @goal = if is_unbroken {
        :continues(index, score_before)
      } else {
        cell = search.start_cell(search.cues[from].shifted(stretch.offset))
        :ends_by(cell, score_before + search.break_cost())
      }

      return
    }
  }

  middle = (from + to + 1) / 2
  var after = copy before
  if not after.advance(search, @target, middle) { panic("the best plan has been lost") }
  if middle < to {
    @back_through(search, after, to)
  } else if not @ends_with(search, search.cues[from], after.scores) {
    return
  }

  @back_through(search, before, middle)
}

// If this cue can be the last one before the break, makes it the goal and returns true.
fn Walk.ends_with(edit self, search: Search, cue: Span, scores: Scores) -> Bool {
  claim old @goal is :ends_by(cell, _)
    and if result {
      @goal is :continues(index, _)
        and (cue.end + search.offsets.first + index * search.offsets.step).ceil_div(
          search.offsets.step
        ) <= cell
    } else {
      @goal == old @goal
    }

  :ends_by(cell, score) = @goal else panic("only a break is looking for its cue")
  fitting = cell - search.end_cell(cue.shifted(search.offsets.first)) + 1
  index = preferred_index(scores, fitting, score, search.offsets) else return false
  @goal = :continues(index, score)
  true
}

fn Walk.add(edit self, stretch: Stretch) {
  if @stretches.last() is some(next) and next.from == stretch.to and next.offset == stretch.offset {
    @stretches[@stretches.size - 1] = Stretch { ..next, from: stretch.from }
  } else {
    @stretches.push(stretch)
  }
}

// Chooses among the first `count` offsets that have this score. Zero wins, so that good subtitles
// are left alone. Otherwise it's the middle of the run nearest to zero, which centers the cues on
// their speech.
fn preferred_index(scores: Scores, count: Int, score: Int, offsets: Offsets) -> Int? {
  claim if result is some(index) { index < count }

  totals = scores.totals.first_items(max(count - scores.first, 0))
  var tied = List<Int>()
  for at, total in totals {
    if total == score { tied.push(at) }
  }

  nearest = try tied.min_by(at => offsets.at(scores.first + at).abs())
  if offsets.at(scores.first + nearest) == 0 { return scores.first + nearest }
  var low = nearest, high = nearest
  while low > 0 and totals[low - 1] == score { low -= 1 }
  while high + 1 < totals.size and totals[high + 1] == score { high += 1 }
  scores.first + (low + high) / 2
}
