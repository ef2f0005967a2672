// Why the search loses no plan that its target wants.
part of search

spec fn Run.has(self, index: Int) -> Bool { @from <= index < @to }

spec fn Scores.has(self, index: Int) -> Bool { @first <= index < @first + @totals.size }

spec fn Scores.held(self, index: Int) -> Int { @totals.get(index - @first) else 0 }

// The most that the first cues can score.
spec fn room(search: Search, count: Int) -> Int {
  opaque

  search.head_start
    + search.cues[..count.clamp(0, search.cues.size)].sum(cue => cue.end - cue.start)
}

proof fn room_grows(search: Search, index: Int) {
  require 0 <= index < search.cues.size
  claim room(search, index + 1)
    == room(search, index) + search.cues[index].end - search.cues[index].start
  claim 0 <= room(search, index) and room(search, index + 1) <= i32.max_value()
}

// The first cue that the search has to hold the rival's offset for.
spec fn Search.opening(self, rival: Rival) -> Int {
  if @head_start == 0 { rival.opening(0) } else { 0 }
}

// Whether they leave room for what the rival does with this cue.
spec fn Limits.allow(self, search: Search, rival: Rival, at: Int) -> Bool {
  if rival.stop(at).is_placed {
    @run.has(search.index_of(rival.stop(at).offset)) and (not @is_pinned or search.head_start > 0)
  } else {
    not @is_pinned
  }
}

// What's true of a frontier that has taken this many cues, whatever the plan.
spec fn Frontier.is_at(self, search: Search, taken: Int) -> Bool {
  spans = search.speech.spans
  @endings.width == search.offsets.step
    and @endings.best <= room(search, taken)
    and (every total in @scores.totals { 0 <= total <= room(search, taken) })
    and @passed <= spans.size
    and (@passed == 0 or spans[@passed - 1].end <= @earliest)
}

// The frontier has all that the rival has scored so far, where the rival will look for it.
spec fn Frontier.holds(self, search: Search, rival: Rival, taken: Int) -> Bool {
  opaque

  mark = rival.mark(taken)
  done = mark.done + search.head_start
  @earliest <= rival.mark(max(taken, search.opening(rival))).until
    and (done <= 0
      or if mark.toll > 0 {
        @endings.ended_by(mark.ended.ceil_div(search.offsets.step)) >= done
      } else {
        @scores.held(search.index_of(rival.stop(max(taken - 1, 0)).offset)) >= done
      })
}

// It also has the rival's offset for the next cue, unless that comes before the rival's opening.
spec fn Frontier.awaits(self, search: Search, rival: Rival, taken: Int) -> Bool {
  @holds(search, rival, taken)
    and (taken < search.opening(rival)
      or not rival.stop(taken).is_placed
      or @scores.has(search.index_of(rival.stop(taken).offset)))
}

spec fn Scores.is_hopeful(self, index: Int, hope: Hope, prospect: Prospect) -> Bool {
  prospect.outlook.allows(hope)
    and hope.time == prospect.start + index * prospect.step
    and @held(index) + hope.gain >= prospect.floor
}

// What `choose_offsets` does. It keeps each offset and each time from which there's hope.
spec fn Frontier.is_chosen(
  self,
  was: Frontier,
  has_place: Bool,
  search: Search,
  cue: Span,
  limits: Limits,
  outlook: Outlook,
  floor: Int,
) -> Bool {
  step = search.offsets.step
  from = max(was.earliest, cue.start)
  prospect = Prospect { outlook, start: cue.start, step, floor }
  @endings.is_like(was.endings)
    and @passed == was.passed
    and @earliest >= was.earliest
    and (@scores.totals.size == 0 or (has_place and @earliest <= cue.start + @scores.first * step))
    and (every at in 0..@scores.totals.size {
      @scores.totals[at] == was.scores.held(@scores.first + at)
    })
    and (every hope: Hope {
      if from <= hope.time and outlook.is_chance(hope, was.endings, floor, search.penalty + 1) {
        (limits.is_pinned or (has_place and @earliest <= hope.time))
          and every index in limits.run.from..limits.run.to {
            if hope.time == cue.start + index * step and hope.time <= outlook.deadline() {
              @scores.has(index)
            }
          }
      }
    })
    and every hope: Hope {
      every index in limits.run.from..limits.run.to {
        if from <= hope.time
            and was.scores.has(index)
            and was.scores.is_hopeful(index, hope, prospect) {
          @scores.has(index)
        }
      }
    }
}

// What taking a cue does.
spec fn Frontier.is_after(self, was: Frontier, search: Search, taken: Int) -> Bool {
  spans = search.speech.spans
  0 <= taken < search.cues.size
    and @earliest == was.earliest
    and @endings.width == search.offsets.step
    and @passed <= spans.size
    and (@passed == 0 or spans[@passed - 1].end <= @earliest)
    and @scores.first == was.scores.first
    and @scores.totals.size == was.scores.totals.size
    and (@endings.best <= max(was.endings.best, 0) or @scores.totals.has(@endings.best))
    and ((any pin in search.pins { pin.cue == taken })
      or every cell: Int { @endings.ended_by(cell) >= was.endings.ended_by(cell) })
    and every at in 0..@scores.totals.size { @follows(was, search, taken, at) }
}

// The score follows the recurrence exactly, and any later break can start from it.
spec fn Frontier.follows(self, was: Frontier, search: Search, taken: Int, at: Int) -> Bool {
  some(cue) = search.cues.get(taken) else return false
  (some(total), some(before)) =
    (@scores.totals.get(at), was.scores.totals.get(at)) else return false
  Offsets { first, step, count } = search.offsets
  offset = first + (@scores.first + at) * step
  entry = was.endings.ended_at(cue.start + offset) - (search.penalty + 1)
  last_start = search.cues[search.cues.size - 1].start + first + (count - 1) * step
  total == max(before, entry) + shared(search.speech.spans, cue.start + offset, cue.end + offset)
    and (cue.end + offset > last_start
      or @endings.ended_by((cue.end + offset).ceil_div(step)) >= total)
}

pub proof fn cells_move(time: Int, count: Int, step: Int) {
  require step >= 1
  claim (time + count * step).floor_div(step) == time.floor_div(step) + count
  claim (time + count * step).ceil_div(step) == time.ceil_div(step) + count
}

proof fn scores_still_fit(was: Frontier, now: Frontier, search: Search, taken: Int) {
  require was.is_at(search, taken), now.is_after(was, search, taken)
  claim now.is_at(search, taken + 1)

  cue = search.cues[taken]
  prove every at in 0..now.scores.totals.size {
    0 <= now.scores.totals[at] <= room(search, taken + 1)
  } by {
    offset = search.offsets.first + (now.scores.first + at) * search.offsets.step
    speech.shared_fits(search.speech.spans, cue.start + offset, cue.end + offset)
  }
}

pub proof fn cues_in_order(search: Search, earlier: Int, later: Int) {
  require 0 <= earlier <= later < search.cues.size
  claim search.cues[earlier].start <= search.cues[later].start
  decreases later - earlier

  if earlier < later { cues_in_order(search, earlier, later - 1) }
}

// The next placed cue is this one or a later one, at one of the search's offsets.
proof fn arrives_in_range(search: Search, rival: Rival, at: Int) {
  require search.has_plan(rival), 0 <= at < search.cues.size
  claim rival.mark(at).until >= search.cues[at].start + search.offsets.first
  claim rival.mark(at).until
    <= search.cues[search.cues.size - 1].start
      + search.offsets.first
      + (search.offsets.count - 1) * search.offsets.step
  decreases search.cues.size - at

  rival.look_at(at)
  cues_in_order(search, at, search.cues.size - 1)
  if not rival.stop(at).is_placed { arrives_in_range(search, rival, at + 1) }
}

proof fn pin_is_placed(search: Search, rival: Rival, pin: Pin) {
  require search.has_plan(rival), search.pins.has(pin)
  claim rival.keeps(pin) and search.has_stop(rival, pin.cue) and search.head_start > 0
  claim 0 <= search.index_of(rival.stop(pin.cue).offset) < search.offsets.count
}

// No placed cue starts after a later one's pin allows.
proof fn starts_by_pin(search: Search, rival: Rival, pin: Pin, at: Int) {
  require search.has_plan(rival), search.pins.has(pin), 0 <= at <= pin.cue

  spec (index, step) = (search.index_of(rival.stop(at).offset), search.offsets.step)
  claim pin.cue < search.cues.size and search.head_start > 0
  claim at < pin.cue or rival.stop(at).is_placed
  claim if rival.stop(at).is_placed {
    start = search.cues[at].start + search.offsets.first + index * step
    0 <= index < search.offsets.count
      and start <= min(pin.time + 500, timeline.max_time - search.cues[pin.cue].length())
      and (at < pin.cue or start >= max(pin.time - 500, 0))
  }

  pin_is_placed(search, rival, pin)
  rival.moves_forward(at, pin.cue)
}

spec fn are_open(runs: [Run], index: Int) -> Bool {
  any run in runs { run.has(index) }
}

// A later cue has the same offset, or else starts after some cue between them has ended at that
// one.
proof fn stays_or_clears(search: Search, rival: Rival, from: Int, to: Int, free: Int) {
  require search.has_plan(rival), 0 <= from < to < search.cues.size
  require rival.stop(from).is_placed, rival.stop(to).is_placed
  require every at in from..to { free <= search.cues[at].end.ceil_div(search.offsets.step) }

  spec (earlier, later) =
    (search.index_of(rival.stop(from).offset), search.index_of(rival.stop(to).offset))
  claim later == earlier
    or free + earlier <= search.cues[to].start.floor_div(search.offsets.step) + later

  decreases to - from

  Offsets { first, step, .. } = search.offsets
  rival.look_at(from)
  prove search.has_stop(rival, from)
    and search.has_stop(rival, from + 1)
    and search.has_stop(rival, to)
  if rival.mark(from + 1).toll > 0 {
    rival.moves_forward(from + 1, to)
    prove rival.mark(from + 1).ended.ceil_div(step) <= rival.mark(to).until.floor_div(step)
    cells_move(search.cues[from].end, first / step + earlier, step)
    cells_move(search.cues[to].start, first / step + later, step)
  } else if from + 1 < to {
    stays_or_clears(search, rival, from + 1, to, free)
  }
}

proof fn opens_in_speech(search: Search, rival: Rival, longest: Int) {
  require search.has_plan(rival),
    rival.score > 0,
    every cue in search.cues { cue.end - cue.start <= longest }
  claim rival.mark(rival.opening(0)).until >= search.cues[0].start + search.offsets.first
  claim search.speech.spans.first() is some(span)
    and rival.mark(rival.opening(0)).until >= span.start - longest

  at = rival.opening(0)
  rival.has_an_opening()
  cues_in_order(search, 0, at)
}

proof fn choice_keeps(
  was: Frontier,
  now: Frontier,
  has_place: Bool,
  search: Search,
  cue: Span,
  limits: Limits,
  outlook: Outlook,
  floor: Int,
  rival: Rival,
  taken: Int,
) {
  require search.has_plan(rival),
    rival.score + search.head_start >= max(floor, 1),
    0 <= taken < search.cues.size
  require cue.start == search.cues[taken].start + search.offsets.first, outlook.admits(taken, rival)
  require was.is_at(search, taken), was.holds(search, rival, taken)
  require now.is_chosen(was, has_place, search, cue, limits, outlook, floor),
    limits.allow(search, rival, taken)
  claim has_place and now.awaits(search, rival, taken)

  if search.head_start == 0 { rival.has_an_opening() }
  at = max(taken, search.opening(rival))
  (mark, hope, step) = (rival.mark(at), hope_at(rival, at), search.offsets.step)
  index = search.index_of(rival.stop(at).offset)
  rival.look_at(taken)
  arrives_in_range(search, rival, at)
  cues_in_order(search, taken, at)
  prove search.has_stop(rival, at)
  prove max(was.earliest, cue.start) <= hope.time
  if search.head_start == 0 and taken <= rival.opening(0) { rival.scores_nothing_before(at) }

  if mark.done + search.head_start > 0 and mark.toll == 0 {
    prove was.scores.has(index) and hope.time == cue.start + index * step
    prove was.scores.is_hopeful(index, hope, Prospect { outlook, start: cue.start, step, floor })
  } else {
    prove outlook.is_chance(hope, was.endings, floor, search.penalty + 1)
    if at == taken and rival.stop(at).is_placed { prove now.scores.has(index) }
  }
}

proof fn cue_keeps(was: Frontier, now: Frontier, search: Search, rival: Rival, taken: Int) {
  require search.has_plan(rival), 0 <= taken < search.cues.size, was.is_at(search, taken)
  require was.awaits(search, rival, taken), now.is_after(was, search, taken)
  claim now.holds(search, rival, taken + 1)

  (mark, stop, next, step) =
    (rival.mark(taken), rival.stop(taken), rival.mark(taken + 1), search.offsets.step)
  rival.look_at(taken)
  prove search.has_stop(rival, taken)
  if taken < search.opening(rival) {
    rival.scores_nothing_before(taken + 1)
  } else if stop.is_placed {
    index = search.index_of(stop.offset)
    at = index - was.scores.first
    prove now.follows(was, search, taken, at)

    if next.toll > 0 {
      arrives_in_range(search, rival, taken + 1)
      prove search.has_stop(rival, taken + 1)
      prove next.ended <= next.until
    }
  }
}
