// What every speed is tried on.
part proofs/film

import ./outline { Plans, time_to_leave }
import ./overlap { Offsets, Step }
import ./pins { Pin, leeway }
import ./rival { Rival }
import ./samples { Direction }
import ./search { Search }
import ./speech { Speech, are_apart, shared }
import ./speed { Speed }
import ./timeline { Span, Time, Timing, are_in_order }

// The head start is the search's. With pins, it's all the room that the cues leave in an i32.
pub data Film {
  cues: [Timing],
  speech: read Speech,
  max_offset: Time,
  penalty: Time,
  pins: [Pin] = [],
  head_start: Int where 0 <= it <= i32.max_value() = 0,
}

// The lowest score that a search can tell from no plan at all. Without pins, that's any plan's.
pub fn Film.lowest_score(self) -> Int {
  if @pins.is_empty() { return 0 }
  longest = i32.max_value() - @head_start
  longest - @head_start + 1
}

// An estimate may lose a plan that scores zero or less. Without pins, no such plan is wanted.
pub fn Film.lowest_estimate(self) -> Int {
  if @pins.is_empty() { 0 } else { max(@lowest_score(), 1) }
}

// Whether the rival is a plan for these cues and pins at its own speed, and has its true score.
pub spec fn Film.has_plan(self, rival: Rival) -> Bool {
  are_in_order(@cues)
    and rival.is_sound()
    and rival.size() == @cues.size
    and rival.cost == @penalty + 1
    and rival.keeps_pins(@pins)
    and every at in 0..@cues.size { @has_stop(rival, at) }
}

pub spec fn Film.has_stop(self, rival: Rival, at: Int) -> Bool {
  opaque

  some(cue) = @cues.get(at) else return false
  (speed, stop, next) = (rival.speed, rival.stop(at), rival.mark(at + 1))
  if not stop.is_placed { return true }
  stop.offset.abs() <= @max_offset
    and is_useful(@cues, @pins, @speech, speed, stop.offset)
    and rival.mark(at).until == speed.scaled(cue.start) + stop.offset
    and next.since == speed.scaled(time_to_leave(@cues, at)) + stop.offset
    and next.ended == speed.scaled_end(cue) + stop.offset
    and stop.gain == shared(@speech.spans, rival.mark(at).until, next.ended)
}

// Whether the offset keeps some pin, or leaves some cue that's not clear of all the speech, on the
// side that it moves to.
pub spec fn is_useful(
  cues: [Timing],
  pins: [Pin],
  speech: Speech,
  speed: Speed,
  offset: Int,
) -> Bool {
  opaque

  if any pin in pins { suits(pin, cues, speed, offset) } { return true }
  (some(first), some(last)) = (speech.spans.first(), speech.spans.last()) else return false
  if offset < 0 {
    return any cue in cues { speed.scaled_end(cue) + offset >= first.start }
  }

  offset == 0 or any cue in cues { speed.scaled(cue.start) + offset <= last.end }
}

spec fn suits(pin: Pin, cues: [Timing], speed: Speed, offset: Int) -> Bool {
  cues.get(pin.cue) is some(cue)
    and pin.is_kept(speed.scaled(cue.start) + offset, speed.scaled_end(cue) + offset)
}

// The cues are in order of time. There's at least one, and some speech. No speed will be faster
// than `fastest`.
pub fn Film.new(
  cues: [Timing],
  speech: Speech,
  max_offset: Time,
  penalty: Time,
  pins: [Pin] = [],
  fastest: Speed = speed.double,
) -> Film {
  claim result.cues == cues and identical(result.speech, speech) and result.penalty == penalty
  claim result.max_offset <= max_offset and result.pins == pins
  claim pins.is_empty()
    or result.head_start >= i32.max_value() - 3 * cues.sum(cue => max(cue.end - cue.start, 1))
  claim every speed: Speed {
    every offset in -max_offset..=max_offset {
      if is_useful(cues, pins, speech, speed, offset) { offset.abs() <= result.max_offset }
    }
  }

  // Any larger offset moves every cue clear of all the speech and all the pins.
  useful = max(latest_end(cues), extent(speech, pins).1)
  prove every speed: Speed {
    every cue in cues {
      0 <= speed.scaled(cue.start) and speed.scaled_end(cue) <= useful
    }
  }

  // Rounding can add a millisecond to each cue.
  head_start = if pins.is_empty() {
    0
  } else {
    i32.max_value() - cues.sum(cue => fastest.scale(cue.end - cue.start) + 1)
  }

  Film { cues, speech, max_offset: min(max_offset, useful), penalty, pins, head_start }
}

// The first and the last time at which there's speech, or a pinned cue may start.
fn extent(speech: Speech, pins: [Pin]) -> (Int, Int) {
  claim result.0 <= speech.spans[0].start and speech.spans[speech.spans.size - 1].end <= result.1
  claim every pin in pins {
    result.0 <= pin.time - leeway and pin.time + leeway <= result.1
  }

  var first: Int = speech.spans[0].start, last: Int = speech.spans[speech.spans.size - 1].end
  for pin in pins {
    (first, last) = (min(first, pin.time - leeway), max(last, pin.time + leeway))
  }

  (first, last)
}

// Whether every cue has the same overlap with these spans as with all the speech, wherever it's
// put.
pub spec fn Film.is_heard_in(self, spans: [Span]) -> Bool {
  opaque

  are_apart(spans) and every moved: Span {
    if @can_reach(moved) {
      shared(spans, moved.start, moved.end) == shared(@speech.spans, moved.start, moved.end)
    }
  }
}

spec fn Film.can_reach(self, moved: Span) -> Bool {
  @cues.first() is some(first)
    and first.start / 2 - @max_offset <= moved.start
    and any cue in @cues { moved.end <= 2 * cue.end + 1 + @max_offset }
}

// The speech that some cue can meet, at any speed from a half to two.
pub fn Film.reachable_speech(self) -> [Span] {
  claim @is_heard_in(result) and are_apart(result)

  @speech.between(@cues[0].start / 2 - @max_offset, latest_end(@cues) + @max_offset)
}

fn latest_end(cues: [Timing]) -> Int {
  claim every cue in cues { 2 * cue.end + 1 <= result }

  2 * (cues.map(cue => cue.end).max() else panic("there's always a cue")) + 1
}

pub spec fn Film.has_plans(self, plans: Plans) -> Bool {
  plans.cues == @cues and plans.max_offset == @max_offset and plans.break_cost == @penalty + 1
}

pub fn Film.plans(self, slowest: Speed, fastest: Speed, step: Step) -> Plans {
  Plans { cues: @cues, slowest, fastest, step, max_offset: @max_offset, break_cost: @penalty + 1 }
}

pub spec fn are_scaled(scaled: [Span], cues: [Timing], speed: Speed) -> Bool {
  scaled.size == cues.size and every at in 0..cues.size {
    scaled[at].start == speed.scaled(cues[at].start)
      and scaled[at].end == speed.scaled_end(cues[at])
  }
}

pub fn Film.search_at(self, speed: Speed, step: Step) -> Search {
  claim are_scaled(result.cues, @cues, speed) and identical(result.speech, @speech)
  claim result.penalty == @penalty and result.offsets.step == step
  claim result.pins == @pins and result.head_start == @head_start
  claim -@max_offset
    <= result.offsets.first
    <= 0
    <= result.offsets.first + (result.offsets.count - 1) * step
    <= @max_offset
  claim every rival: Rival {
    if @has_plan(rival) and rival.is_on_grid(step) and rival.speed == speed {
      result.has_plan(rival)
    }
  }

  scaled = @cues.map(cue => speed.scale_cue(cue))

  // allow(slow-guard): one pass over the cues is nothing beside the search
  search = Search {
    cues: scaled,
    speech: @speech,
    offsets: @useful_offsets(scaled, step),
    penalty: @penalty,
    pins: @pins,
    head_start: @head_start,
  }

  prove every rival: Rival {
    if @has_plan(rival) and rival.is_on_grid(step) and rival.speed == speed {
      search.has_plan(rival)
    }
  } by {
    @is_searched(rival, search)
  }

  search
}

// How many of the pins, from the first, one plan at this speed can keep.
pub fn Film.pins_kept(self, speed: Speed, step: Step) -> Size {
  claim every rival: Rival {
    if @has_plan(rival) and rival.is_on_grid(step) and rival.speed == speed { result == @pins.size }
  }

  if @pins.is_empty() { 0 } else { @search_at(speed, step).pins_kept() }
}

// The multiples of the step that are within the limit, without those that move every cue clear of
// all the speech and all the pins. No stretch of a best plan has one of those, as it would pay for
// no break.
fn Film.useful_offsets(self, cues: [Span], step: Step) -> Offsets {
  claim result.step == step and @are_useful_offsets(result, cues)
  claim -@max_offset <= result.first <= 0 <= result.first + (result.count - 1) * step <= @max_offset

  (first, last) = extent(@speech, @pins)
  cues_end = cues.map(cue => cue.end).max() else panic("there's always a cue")
  steps_back = (cues_end - first).clamp(0, @max_offset) / step
  steps_on = (last - cues[0].start).clamp(0, @max_offset) / step
  Offsets { first: -steps_back * step, step, count: steps_back + steps_on + 1 }
}
