// Finds the best score that any plan can reach at one speed.
//
// A plan divides the cues into stretches, each with its own offset. After a break, the next cue has
// to start no earlier than the last one ended, and any cues between those two are left out. That's
// what a cut scene looks like. A plan's score is its overlap with speech, less a cost per break.
//
// The search is dynamic programming, one cue at a time, with the offsets side by side. It keeps
// only the run of offsets from which its target might be reached. A score on the way to the target
// is exact, so ties fall as they would in a full search. Any other score is never too high.
import ./ceiling { Outlook, Target }
import ./endings { Endings }
import ./overlap { Offsets, Scratch, add_overlaps }
import ./speech { Speech }
import ./timeline { Span, Time }
import ./window

// Scores are kept in i32 lanes, and none can be more than the cues' total length.
pub data Search { cues: List<Span>, speech: read Speech, offsets: Offsets, penalty: Time }
  where not cues.is_empty(),
    offsets.first % offsets.step == 0,
    cues.is_sorted_by(cue => cue.start),
    cues.sum(cue => cue.length()) <= i32.max_value()

// Gains are whole milliseconds, so a break that earns this cost has exceeded the penalty. One that
// only equals the penalty loses, however ties are settled.
pub fn Search.break_cost(self) -> Int { @penalty + 1 }

// The reference timeline is divided into cells one step long, so that trying the next offset moves
// a cue on by one cell. A moved cue lies in the cells from `start_cell` up to `end_cell`.
pub fn Search.start_cell(self, cue: Span) -> Int { cue.start.floor_div(@offsets.step) }

pub fn Search.end_cell(self, cue: Span) -> Int { cue.end.ceil_div(@offsets.step) }

// For the offsets from the index `first` on, the best score of a plan that gives one to a cue.
pub data Scores { first: Int, totals: List<i32> }

// Any offset has a plan that scores zero or more.
pub fn Scores.at(self, index: Int) -> Int { @totals.get(index - @first) else 0 }

// All that the search has to remember about the cues so far.
pub type Frontier {
  pub readonly taken: Size = 0,  // how many cues that is
  pub readonly scores: Scores,   // of the latest cue
  endings: Endings,

  // A plan that reaches the target starts no later cue before this time, unless the plan has scored
  // nothing yet. The first `passed` spans of speech have ended by then.
  earliest: Int,
  passed: Size = 0,
}

pub fn Frontier.new(search: Search) -> Frontier {
  longest = search.cues.map(cue => cue.length()).max() else panic("there's always a cue")
  first_speech = search.speech.spans.first()?.start else 0
  earliest = max(search.cues[0].start + search.offsets.first, first_speech - longest)
  Frontier {
    scores: Scores { first: 0, totals: [] },
    endings: Endings(search.offsets.step, earliest.floor_div(search.offsets.step)),
    earliest,
  }
}

// Takes in the cues up to `to`. Returns false if it finds that no plan reaches the target.
pub fn Frontier.advance(edit self, search: Search, target: Target, to: Size) -> Bool {
  var scratch = Scratch()
  for index in @taken..to {
    cue = search.cues[index].shifted(search.offsets.first)
    if not @choose_offsets(search, cue, target.ceiling.outlook(index), target.floor) {
      return false
    }

    if not @scores.totals.is_empty() { @add_cue(search, cue, edit scratch) }
  }

  @taken = to
  true
}

// The offsets with the indexes from `from` up to `to`.
data Run { from: Int, to: Int }

// Keeps the offsets that may be worth going on with, and adds those that may be worth a break.
// Returns false if neither this cue nor any later one has a place. The cue is at the first offset.
fn Frontier.choose_offsets(
  edit self,
  search: Search,
  cue: Span,
  outlook: Outlook,
  floor: Int,
) -> Bool {
  (step, cost) = (search.offsets.step, search.break_cost())
  from = max(@earliest, cue.start)
  first_entry = outlook.first_chance(edit @endings, from, floor, cost)
  var entries: Run? = none
  if first_entry is some(first) {
    until = min(outlook.deadline(), cue.start + (search.offsets.count - 1) * step)
    if outlook.last_chance(edit @endings, until, floor, cost) is some(last) and first <= last {
      entries = Run { from: (first - cue.start).ceil_div(step), to: (last - cue.start) / step + 1 }
    }
  }

  held = @scores.run()
  run = @scores.widen(
    entries,
    Run { ..held, from: max(held.from, (from - cue.start).ceil_div(step)) },
    (index, best) => { best + outlook.most_from(cue.start + index * step) >= floor },
  )

  @scores.cover(run)
  first_kept = if run.from < run.to { some(cue.start + run.from * step) } else { none }
  @earliest = min(first_entry else first_kept else return false, first_kept else Int.max_value())
  true
}

fn Scores.run(self) -> Run { Run { from: @first, to: @first + @totals.size } }

// Offsets are given up this many at a time.
const group = 16

// The run that covers the entries, and the outermost groups of `held` that have hope. That's asked
// of a group's first index and its best score.
inline fn Scores.widen(self, entries: Run?, held: Run, has_hope: fn(Int, Int) -> Bool) -> Run {
  var from = held.from, to = held.to
  while from < min(to, entries?.from else to) {
    if has_hope(from, @best_of(from, min(from + group, to))) { break }
    from += group
  }

  while to > max(from, entries?.to else from) {
    first = max(to - group, from)
    if has_hope(first, @best_of(first, to)) { break }
    to = first
  }

  if entries is not some(run) { return Run { from, to: max(from, to) } }
  if from < to { Run { from: min(from, run.from), to: max(to, run.to) } } else { run }
}

fn Scores.best_of(self, from: Int, to: Int) -> Int {
  var best = i32(0)
  for total in @totals[from - @first..to - @first] { best = max(best, total) }
  best
}

// Keeps the scores that are in the run, and gives its other offsets zero.
fn Scores.cover(edit self, run: Run) {
  window.move(edit @totals, @first, run.from, run.to, 0)
  @first = run.from
}

// The cue is at the first offset.
fn Frontier.add_cue(edit self, search: Search, cue: Span, edit scratch: Scratch) {
  moved = cue.shifted(@scores.first * search.offsets.step)
  edit totals = @scores.totals[..]
  @endings.forget_before(@earliest.floor_div(search.offsets.step))
  spans = search.speech.spans[..]
  while @passed < spans.size and spans[@passed].end <= @earliest { @passed += 1 }
  cost = i32(search.break_cost())
  @endings.with_run(search.start_cell(moved), totals.size, ended => {
    add_overlaps(
      edit totals,
      ended,
      cost,
      moved,
      spans[@passed..],
      search.offsets.step,
      edit scratch,
    )
  })

  // A cue that stays up for hours past the others would only fill memory with unread endings.
  if moved.end <= search.cues[search.cues.size - 1].start + search.offsets.last() {
    @endings.record(search.end_cell(moved), totals)
  }
}

// The last cue's scores are those of whole plans. The checkpoints are frontiers on the way, in
// order, from which the best plan can be recovered without starting again.
pub data Solution { final_scores: Scores, checkpoints: List<Frontier> }

// A frontier with more scores than this isn't worth its memory as a checkpoint.
const max_checkpoint_size = 4096

// Returns none if no plan reaches the target. There's up to one checkpoint for each part.
pub fn Search.solve(self, target: Target, parts: Int) -> Solution? {
  var frontier = Frontier(self), checkpoints = List<Frontier>()
  for part in 1..=parts {
    to = @cues.size * part / parts
    if to == frontier.taken { continue }
    if frontier.scores.totals.size + frontier.endings.size() <= max_checkpoint_size {
      checkpoints.push(frontier)
    }

    if not frontier.advance(self, target, to) { return none }
  }

  if frontier.scores.best() < target.floor { return none }
  Solution { final_scores: frontier.scores, checkpoints }
}

pub fn Scores.best(self) -> Int { @best_of(@first, @run().to) }
