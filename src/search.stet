// Finds the best score that any plan can reach at one speed.
//
// A plan divides the cues into stretches, each with its own offset. After a break, the next cue has
// to start no earlier than the last one ended, and any cues between those two are left out. That's
// what a cut scene looks like. A plan's score is its overlap with speech, less a cost per break.
//
// The search is dynamic programming, one cue at a time, with the offsets side by side. It keeps
// only the run of offsets from which its target might be reached. A score on the way to the target
// is exact, so ties fall as they would in a full search. Any other score is never too high.
//
// A pinned cue has only the offsets that its pin allows, and no plan from before it goes on without
// it. An offset that no plan can then reach still counts up from zero, while pins may force a real
// plan's score below that. So with pins, the real plans get a head start that can't be caught up.
part proofs/search

import ./ceiling { Hope, Outlook, Target, hope_at }
import ./endings { Endings }
import ./overlap { Offsets, Scratch, Step, add_overlaps }
import ./pins { Pin }
import ./rival { Rival }
import ./speech { Speech, shared }
import ./timeline { Span, Time }
import ./window

// Scores are kept in i32 lanes, and none can be more than the head start and the cues' total
// length.
pub data Search {
  cues: List<Span>,
  speech: read Speech,
  offsets: Offsets,
  penalty: Time,
  pins: [Pin] = [],
  head_start: Size = 0,
}
  where not cues.is_empty(),
    offsets.first % offsets.step == 0,
    cues.is_sorted_by(cue => cue.start),
    pins.is_empty() == (head_start == 0),
    head_start + cues.sum(cue => cue.length()) <= i32.max_value()

// Gains are whole milliseconds, so a break that earns this cost has exceeded the penalty. One that
// only equals the penalty loses, however ties are settled.
pub fn Search.break_cost(self) -> Int { @penalty + 1 }

// The reference timeline is divided into cells one step long, so that trying the next offset moves
// a cue on by one cell. A moved cue lies in the cells from `start_cell` up to `end_cell`.
pub fn Search.start_cell(self, cue: Span) -> Int { cue.start.floor_div(@offsets.step) }

pub fn Search.end_cell(self, cue: Span) -> Int { cue.end.ceil_div(@offsets.step) }

// Whether the rival is a plan for these cues, with these offsets and pins, and has its true score.
pub spec fn Search.has_plan(self, rival: Rival) -> Bool {
  rival.is_sound()
    and rival.size() == @cues.size
    and rival.cost == @penalty + 1
    and rival.keeps_pins(@pins)
    and every at in 0..@cues.size { @has_stop(rival, at) }
}

// Whether a search that aims at this target has to keep the rival. One that scores nothing, even
// with the head start, is no loss.
pub spec fn Search.wants(self, target: Target, rival: Rival) -> Bool {
  @has_plan(rival)
    and rival.score >= max(target.floor, 1 - @head_start)
    and target.ceiling.admits(rival)
}

pub spec fn Search.has_stop(self, rival: Rival, at: Int) -> Bool {
  opaque

  some(cue) = @cues.get(at) else return false
  (mark, stop, step) = (rival.mark(at), rival.stop(at), @offsets.step)
  index = @index_of(stop.offset)
  if mark.toll > 0 and mark.ended.ceil_div(step) > mark.until.floor_div(step) { return false }
  if not stop.is_placed { return true }
  0 <= index < @offsets.count
    and stop.offset == @offsets.first + index * step
    and mark.until == cue.start + stop.offset
    and rival.mark(at + 1).ended == cue.end + stop.offset
    and stop.gain == shared(@speech.spans, cue.start + stop.offset, cue.end + stop.offset)
}

pub spec fn Search.index_of(self, offset: Int) -> Int {
  opaque

  (offset - @offsets.first) / @offsets.step
}

// How many of the pins, from the first, one plan can keep. It takes no scores to tell.
pub fn Search.pins_kept(self) -> Size {
  claim result <= @pins.size
  claim every rival: Rival { not @has_plan(rival) or result == @pins.size }

  // The offsets that the last pinned cue can have.
  var open: List<Run> = [Run { from: 0, to: @offsets.count }]
  for count, pin in @pins {
    invariant every rival: Rival {
      if @has_plan(rival) and count > 0 {
        are_open(open, @index_of(rival.stop(@pins[count - 1].cue).offset))
      }
    }

    invariant count > 0 or open == [Run { from: 0, to: @offsets.count }]

    if count > 0 {
      // A break leaves the most room if it follows the cue that ends first, and removes the rest.
      between = @cues[@pins[count - 1].cue..pin.cue]
      free = between.map(cue => @end_cell(cue)).min() else panic("no cue is pinned twice")
      lowest = open.map(run => run.from).min() else panic("the last pin was kept")
      from = lowest + free - @start_cell(@cues[pin.cue])
      open.retain(run => run.from < from)
      open.push(Run { from, to: @offsets.count })
      prove every rival: Rival {
        if @has_plan(rival) { are_open(open, @index_of(rival.stop(pin.cue).offset)) }
      } by {
        pin_is_placed(self, rival, pin)
        pin_is_placed(self, rival, @pins[count - 1])
        stays_or_clears(self, rival, @pins[count - 1].cue, pin.cue, free)
      }
    }

    allowed = @limits(pin.cue).run
    open = open.map(run => run.within(allowed)).filter(run => run.from < run.to)
    prove every rival: Rival {
      if @has_plan(rival) { are_open(open, @index_of(rival.stop(pin.cue).offset)) }
    } by {
      pin_is_placed(self, rival, pin)
    }

    if open.is_empty() { return count }
  }

  @pins.size
}

// For the offsets from the index `first` on, the best score of a plan that gives one to a cue. Each
// includes the head start.
pub data Scores { first: Int, totals: List<i32> }

// Any offset that isn't held has zero. Without pins, some plan scores that much there.
pub fn Scores.at(self, index: Int) -> Int { @totals.get(index - @first) else 0 }

// All that the search has to remember about the cues so far.
pub type Frontier {
  pub readonly taken: Size = 0,  // how many cues that is
  pub readonly scores: Scores,   // of the latest cue
  endings: Endings,

  // A plan that reaches the target starts no later cue before this time, unless the plan has scored
  // nothing yet. The first `passed` spans of speech have ended by then.
  earliest: Int,
  passed: Size = 0,
}

pub fn Frontier.new(search: Search) -> Frontier {
  claim result.taken == 0 and result.is_at(search, 0)
  claim every rival: Rival {
    if search.has_plan(rival) and rival.score + search.head_start > 0 {
      result.holds(search, rival, 0)
    }
  }

  longest = search.cues.map(cue => cue.length()).max() else panic("there's always a cue")
  first_speech = search.speech.spans.first()?.start else 0
  first_start = search.cues[0].start + search.offsets.first

  // A plan has scored something from the outset if it has a head start.
  (earliest, totals) = if search.head_start == 0 {
    (max(first_start, first_speech - longest), List<i32>())
  } else {
    (first_start, List.filled(search.offsets.count, i32(search.head_start)))
  }

  prove every rival: Rival {
    if search.has_plan(rival) and rival.score + search.head_start > 0 {
      earliest <= rival.mark(search.opening(rival)).until
    }
  } by {
    if search.head_start == 0 {
      opens_in_speech(search, rival, longest)
    } else {
      arrives_in_range(search, rival, 0)
    }
  }

  Frontier {
    scores: Scores { first: 0, totals },
    endings: Endings(search.offsets.step, earliest.floor_div(search.offsets.step)),
    earliest,
  }
}

// Takes in the cues up to `to`. Returns false if it finds that no plan reaches the target.
pub fn Frontier.advance(edit self, search: Search, target: Target, to: Size) -> Bool {
  spec was_ready = old @taken <= to and (old self).is_at(search, old @taken)
  claim if result { @taken == to }
  claim if result and was_ready { @is_at(search, to) }
  claim every rival: Rival {
    if was_ready and search.wants(target, rival) and (old self).holds(search, rival, old @taken) {
      result and @holds(search, rival, to)
    }
  }

  var scratch = Scratch()
  for index in @taken..to {
    invariant if was_ready { @is_at(search, index) }
    invariant every rival: Rival {
      if was_ready and search.wants(target, rival) and (old self).holds(search, rival, old @taken) {
        @holds(search, rival, index)
      }
    }

    if not @take_cue(search, target, index, edit scratch) { return false }
  }

  @taken = to
  true
}

inline fn Frontier.take_cue(
  edit self,
  search: Search,
  target: Target,
  index: Size,
  edit scratch: Scratch,
) -> Bool {
  spec was = old self
  spec was_ready = was.is_at(search, index)
  claim if result and was_ready { @is_at(search, index + 1) }
  claim every rival: Rival {
    if was_ready and search.wants(target, rival) and was.holds(search, rival, index) {
      result and @holds(search, rival, index + 1)
    }
  }

  cue = search.cues[index].shifted(search.offsets.first)
  outlook = target.ceiling.outlook(index)
  floor = target.floor + search.head_start
  limits = search.limits(index)
  has_place = @choose_offsets(search, cue, limits, outlook, floor)
  spec chosen = self
  prove every rival: Rival {
    if was_ready and search.wants(target, rival) and was.holds(search, rival, index) {
      has_place and chosen.awaits(search, rival, index)
    }
  } by {
    choice_keeps(was, chosen, has_place, search, cue, limits, outlook, floor, rival, index)
  }

  if not has_place { return false }
  if not @scores.totals.is_empty() { @add_cue(search, cue, index, edit scratch) }
  prove if was_ready { @is_at(search, index + 1) } by {
    scores_still_fit(chosen, self, search, index)
  }

  prove every rival: Rival {
    if was_ready and search.has_plan(rival) and chosen.awaits(search, rival, index) {
      @holds(search, rival, index + 1)
    }
  } by {
    cue_keeps(chosen, self, search, rival, index)
  }

  true
}

// The offsets with the indexes from `from` up to `to`.
data Run { from: Int, to: Int }

fn Run.within(self, other: Run) -> Run {
  Run { from: max(@from, other.from), to: min(@to, other.to) }
}

// The offsets that the pins leave a cue.
data Limits { run: Run, is_pinned: Bool }

// No cue can start after the next pinned one.
fn Search.limits(self, index: Size) -> Limits {
  claim 0 <= result.run.from and result.run.to <= @offsets.count
  claim every rival: Rival {
    if @has_plan(rival) and index < @cues.size { result.allow(self, rival, index) }
  }

  all = Run { from: 0, to: @offsets.count }
  pin = pins.next(@pins, index) else return Limits { run: all, is_pinned: false }
  (start, is_pinned) = (@cues[index].start + @offsets.first, pin.cue == index)
  from = if is_pinned { (pin.first_start() - start).ceil_div(@offsets.step) } else { 0 }
  to = (pin.last_start(@cues[pin.cue]) - start).floor_div(@offsets.step) + 1
  limits = Limits { run: Run { from, to }.within(all), is_pinned }
  prove every rival: Rival {
    if @has_plan(rival) { limits.allow(self, rival, index) }
  } by {
    starts_by_pin(self, rival, pin, index)
  }

  limits
}

// Keeps the offsets that may be worth going on with, and adds those that may be worth a break.
// Returns false if this cue has no place, and either it's pinned or no later one has a place. The
// cue is at the first offset.
fn Frontier.choose_offsets(
  edit self,
  search: Search,
  cue: Span,
  limits: Limits,
  outlook: Outlook,
  floor: Int,
) -> Bool {
  proved require 0 <= limits.run.from
  claim @is_chosen(old self, result, search, cue, limits, outlook, floor)

  (step, cost) = (search.offsets.step, search.break_cost())
  from = max(@earliest, cue.start)
  first_entry = outlook.first_chance(edit @endings, from, floor, cost)
  entries = @entries_from(first_entry, search, cue, limits.run, outlook, floor)
  held = @scores.run()
  run = @scores.widen(
    entries,
    Run { ..held, from: max(held.from, (from - cue.start).ceil_div(step)) },
    Prospect { outlook, start: cue.start, step, floor },
  ).within(limits.run)

  @scores.cover(run)
  first_kept = if run.from < run.to { some(cue.start + run.from * step) } else { none }
  next_entry = if limits.is_pinned { none } else { first_entry }
  @earliest = min(next_entry else first_kept else return false, first_kept else Int.max_value())
  true
}

// The offsets that may be worth a break, given the first time that is.
inline fn Frontier.entries_from(
  edit self,
  first_entry: Int?,
  search: Search,
  cue: Span,
  allowed: Run,
  outlook: Outlook,
  floor: Int,
) -> Run? {
  claim @endings.is_like(old @endings)
  claim if result is some(run) {
    first_entry is some(first) and first <= cue.start + run.from * search.offsets.step
  }

  claim every hope: Hope {
    every index in 0..allowed.to {
      if first_entry is some(first)
          and first <= hope.time <= outlook.deadline()
          and hope.time == cue.start + index * search.offsets.step
          and outlook.is_chance(hope, old @endings, floor, search.penalty + 1) {
        result is some(run) and run.has(index)
      }
    }
  }

  first = try first_entry
  step = search.offsets.step
  until = min(outlook.deadline(), cue.start + (allowed.to - 1) * step)
  last = try outlook.last_chance(edit @endings, until, floor, search.break_cost())
  if first > last { return none }
  Run { from: (first - cue.start).ceil_div(step), to: (last - cue.start) / step + 1 }
}

// What's needed of a cue's offsets. With the index zero, the cue is at `start`.
data Prospect { outlook: Outlook, start: Int, step: Step, floor: Int }

// Whether a group of offsets may reach the floor, given its first index and its best score.
inline fn Prospect.has_hope(self, index: Int, best: Int) -> Bool {
  claim every hope: Hope {
    if @outlook.allows(hope)
        and @start + index * @step <= hope.time
        and best + hope.gain >= @floor {
      result
    }
  }

  best + @outlook.most_from(@start + index * @step) >= @floor
}

fn Scores.run(self) -> Run { Run { from: @first, to: @first + @totals.size } }

// Offsets are given up this many at a time.
const group = 16

// The run that covers the entries, and the outermost groups of `held` that have hope.
inline fn Scores.widen(self, entries: Run?, held: Run, prospect: Prospect) -> Run {
  claim result.from >= min(held.from, entries?.from else held.from)
  claim every index: Int {
    if entries is some(run) and run.has(index) { result.has(index) }
  }

  claim every hope: Hope {
    every index in held.from..held.to {
      if @is_hopeful(index, hope, prospect) { result.has(index) }
    }
  }

  var from = held.from, to = held.to
  while from < min(to, entries?.from else to) {
    if prospect.has_hope(from, @best_of(from, min(from + group, to))) { break }
    from += group
  }

  while to > max(from, entries?.to else from) {
    first = max(to - group, from)
    if prospect.has_hope(first, @best_of(first, to)) { break }
    to = first
  }

  if entries is not some(run) { return Run { from, to: max(from, to) } }
  if from < to { Run { from: min(from, run.from), to: max(to, run.to) } } else { run }
}

fn Scores.best_of(self, from: Int, to: Int) -> Int {
  claim result >= 0 and every index in from..to { @held(index) <= result }
  claim result == 0 or any total in @totals { total == result }

  var best = i32(0)
  for total in @totals[from - @first..to - @first] { best = max(best, total) }
  best
}

// Keeps the scores that are in the run, and gives its other offsets zero.
fn Scores.cover(edit self, run: Run) {
  claim @first == run.from and @totals.size == max(run.to - run.from, 0)
  claim every index in run.from..run.to { @held(index) == (old self).held(index) }

  window.move(edit @totals, @first, run.from, run.to, 0)
  @first = run.from
}

// The cue is at the first offset.
fn Frontier.add_cue(edit self, search: Search, cue: Span, index: Size, edit scratch: Scratch) {
  spec was = old self
  proved require index < search.cues.size
    and cue.start == search.cues[index].start + search.offsets.first
    and cue.end == search.cues[index].end + search.offsets.first
  proved require @earliest <= cue.start + @scores.first * search.offsets.step
  claim if was.is_at(search, index) { @is_after(was, search, index) }

  moved = cue.shifted(@scores.first * search.offsets.step)
  edit totals = @scores.totals[..]
  @endings.forget_before(@earliest.floor_div(search.offsets.step))
  spans = search.speech.spans[..]
  while @passed < spans.size and spans[@passed].end <= @earliest { @passed += 1 }

  cost = i32(search.break_cost())
  @endings.with_run(search.start_cell(moved), totals.size, ended => {
    add_overlaps(
      edit totals,
      ended,
      cost,
      moved,
      spans[@passed..],
      search.offsets.step,
      edit scratch,
    )
  })

  spec ended = @endings
  prove if was.is_at(search, index) {
    every k in 0..totals.size {
      totals[k]
        == max(was.scores.totals[k], ended.ended_by(search.start_cell(moved) + k) - cost) + shared(
          spans,
          moved.start + k * search.offsets.step,
          moved.end + k * search.offsets.step,
        )
    }
  } by {
    room_grows(search, index)
  }

  // The plans that have ended so far would leave out a pinned cue.
  if pins.is_pinned(search.pins, index) {
    @endings = Endings(search.offsets.step, @earliest.floor_div(search.offsets.step))
  }

  // A cue that stays up for hours past the others would only fill memory with unread endings.
  if moved.end <= search.cues[search.cues.size - 1].start + search.offsets.last() {
    @endings.record(search.end_cell(moved), totals)
  }

  prove if was.is_at(search, index) {
    every at in 0..@scores.totals.size { @follows(was, search, index, at) }
  } by {
    prove every at in 0..@scores.totals.size { @follows(was, search, index, at) } by {
      step = search.offsets.step
      cells_move(moved.start, at, step)
      cells_move(moved.end, at, step)
      prove search.start_cell(moved) + at >= @earliest.floor_div(step)
      prove ended.ended_by(search.start_cell(moved) + at)
        == was.endings.ended_at(moved.start + at * step)
    }
  }
}

// The last cue's scores are those of whole plans. The checkpoints are frontiers on the way, in
// order, from which the best plan can be recovered without starting again.
pub data Solution { final_scores: Scores, head_start: Size, checkpoints: List<Frontier> }

pub spec fn Solution.top(self) -> Int { @final_scores.top() - @head_start }

// The best plan's own score.
pub fn Solution.score(self) -> Int {
  claim result == @top()

  @final_scores.best() - @head_start
}

// A frontier with more scores than this isn't worth its memory as a checkpoint, unless it's
// the first.
const max_checkpoint_size = 4096

// Returns none if no plan reaches the target. There's up to one checkpoint for each part.
pub fn Search.solve(self, target: Target, parts: Int) -> Solution? {
  proved require parts >= 1
  claim if result is some(solution) {
    solution.top() >= target.floor and solution.head_start == @head_start
  }

  claim every rival: Rival {
    if @wants(target, rival) { result is some(solution) and solution.top() >= rival.score }
  }

  if @pins_kept() < @pins.size { return none }
  var frontier = Frontier(self), checkpoints = List<Frontier>()
  for part in 0..parts {
    invariant frontier.taken == @cues.size * part / parts and frontier.is_at(self, frontier.taken)
    invariant every rival: Rival {
      if @wants(target, rival) { frontier.holds(self, rival, frontier.taken) }
    }

    to = @cues.size * (part + 1) / parts
    if to == frontier.taken { continue }
    size = frontier.scores.totals.size + frontier.endings.size()
    if frontier.taken == 0 or size <= max_checkpoint_size { checkpoints.push(frontier) }

    if not frontier.advance(self, target, to) { return none }
  }

  prove every rival: Rival {
    if @wants(target, rival) { frontier.scores.top() >= rival.score + @head_start }
  } by {
    prove rival.is_sound_mark(@cues.size)
  }

  solution = Solution { final_scores: frontier.scores, head_start: @head_start, checkpoints }
  if solution.score() < target.floor { none } else { solution }
}

pub spec fn Scores.top(self) -> Int { endings.peak(@totals, @totals.size, 0) }

pub fn Scores.best(self) -> Int {
  claim result == @top()

  @best_of(@first, @run().to)
}
