// What an estimate knows about a cue: times that hold at every speed in a range.
//
// An estimate lays the cues out at the slowest speed. At a faster one they fall further and further
// behind that. So every so often the estimate lets an offset *slip* forward for free, and widens
// each cue by what may have built up since.
part proofs/outline

import ./overlap { Step }
import ./rival { Rival }
import ./samples { Direction, count_at }
import ./speed { Speed }
import ./timeline { Span, Time, Timing, are_in_order }

// The plans to consider, at any speed from the slowest to the fastest. The cues are in order of
// time.
pub data Plans {
  cues: [Timing],
  slowest: Speed,
  fastest: Speed,
  step: Step,
  max_offset: Time,
  break_cost: Size,
} where slowest.is_at_most(fastest), fastest.millionths() - slowest.millionths() <= 50_000

// A cue is scored for at most this long, before it's scaled. The rest is taken to be all speech.
pub const max_scored = 25_000

// A cue is scored from `start` to `end`. It has the timeline to itself from when it arrives until
// it leaves, which is no later than the next cue arrives. Each time is the one that favors a plan.
pub data Outline {
  start: Int,
  end: Int,
  first_arrival: Int,
  last_arrival: Int,
  leaves: Int,
  unscored: Int,
  core: Core,
  slips: Int = 0,  // counted from time zero
}

// At every speed, the cue covers the time from `start` to `end`, and is no longer than `longest`.
pub data Core { start: Int, end: Int, longest: Int }

// A cue's real times at one speed, as a pass meets it.
pub spec data Sighting { start: Int, end: Int, arrives: Int, leaves: Int, unscored: Int }

// The cue with this index in the order that the pass meets them.
pub spec fn Plans.cue(self, index: Int, direction: Direction) -> Timing {
  @cues.get(@position(index, direction)) else Timing { start: 0, end: 0 }
}

pub spec fn Plans.position(self, index: Int, direction: Direction) -> Int {
  if direction is :forward { index } else { @cues.size - 1 - index }
}

pub spec fn scored_end(cue: Timing) -> Int { min(cue.end, cue.start + max_scored) }

pub spec fn Plans.leaving(self, at: Int) -> Int { time_to_leave(@cues, at) }

pub spec fn time_to_leave(cues: [Timing], at: Int) -> Int {
  opaque

  end = scored_end(cues.get(at) else Timing { start: 0, end: 0 })
  if cues.get(at + 1) is some(next) { min(end, next.start) } else { end }
}

pub spec fn Plans.sighting(self, speed: Speed, index: Int, direction: Direction) -> Sighting {
  opaque

  cue = @cue(index, direction)
  start = speed.scaled(cue.start)
  end = max(speed.scaled(scored_end(cue)), start + 1)
  leaves = speed.scaled(@leaving(@position(index, direction)))
  unscored = max(speed.scaled(cue.end), start + 1) - end
  match direction {
    :forward => Sighting { start, end, arrives: start, leaves, unscored }
    :backward => Sighting { start: -end, end: -start, arrives: -leaves, leaves: -start, unscored }
  }
}

pub spec fn Plans.has_speed(self, speed: Speed) -> Bool {
  opaque

  @slowest.is_at_most(speed) and speed.is_at_most(@fastest)
}

// Whether the rival, facing this way, is one of the plans, and scores no more than it should.
pub spec fn Plans.has_plan(self, rival: Rival, spans: [Span], direction: Direction) -> Bool {
  rival.is_sound()
    and rival.size() == @cues.size
    and rival.cost >= @break_cost
    and @has_speed(rival.speed)
    and every at in 0..@cues.size { @has_stop(rival, spans, direction, at) }
}

pub spec fn Plans.has_stop(
  self,
  rival: Rival,
  spans: [Span],
  direction: Direction,
  at: Int,
) -> Bool {
  opaque

  (stop, seen) = (rival.stop(at), @sighting(rival.speed, at, direction))
  if not stop.is_placed { return true }
  stop.offset.abs() <= @max_offset
    and stop.offset % @step == 0
    and rival.mark(at).until == seen.arrives + stop.offset
    and rival.mark(at + 1).since == seen.leaves + stop.offset
    and stop.gain <= seen.spoken(spans, direction, stop.offset) + seen.unscored
}

pub spec fn Sighting.spoken(self, spans: [Span], direction: Direction, offset: Int) -> Int {
  count_at(spans, direction, @end + offset) - count_at(spans, direction, @start + offset)
}

// Whether each time favors a plan, whose offset has slipped on by `lag`.
pub spec fn Outline.favors(self, seen: Sighting, lag: Int) -> Bool {
  @start + lag <= seen.start <= @core.start + lag
    and @core.end + lag <= seen.end <= @end + lag
    and @first_arrival + lag <= seen.arrives <= @last_arrival + lag
    and @leaves + lag <= seen.leaves
    and seen.unscored <= @unscored
    and seen.end - seen.start <= @core.longest
}

// An outline is at most this much longer than its cue.
pub const max_spread = 3000

pub spec fn Plans.is_outline(
  self,
  outline: Outline,
  index: Int,
  direction: Direction,
  slip: Step,
) -> Bool {
  cue = @cue(index, direction)
  outline.slips == @slips(index, direction, slip)
    and outline.core.longest <= outline.end - outline.start
    and 0 < outline.end - outline.start <= @fastest.scaled(scored_end(cue) - cue.start) + max_spread
    and every speed: Speed {
      if @has_speed(speed) {
        outline.favors(@sighting(speed, index, direction), @lag(speed, outline.slips * slip))
      }
    }
}

// The index counts cues in the order that the pass meets them. A slip is up to `slip` milliseconds.
pub inline fn Plans.outline(self, index: Int, direction: Direction, slip: Step) -> Outline {
  proved require are_in_order(@cues)
  claim @is_outline(result, index, direction, slip)

  at = if direction is :forward { index } else { @cues.size - 1 - index }
  slow = @outline_at(@slowest, at, direction)
  if @fastest == @slowest {
    proof @one_speed_suffices(slow, index, direction, slip)
    return slow
  }

  fast = @outline_at(@fastest, at, direction)
  arrival: Int = if direction is :forward { @cues[at].start } else { -@leaving_time(at) }
  slips = (arrival * (@fastest.millionths() - @slowest.millionths())).floor_div(1_000_000 * slip)
  slipped = slips * slip
  outline = Outline {
    start: min(slow.start, fast.start - slipped) - rounding,
    end: max(slow.end, fast.end - slipped) + rounding,
    first_arrival: min(slow.first_arrival, fast.first_arrival - slipped) - rounding,
    last_arrival: max(slow.last_arrival, fast.last_arrival - slipped) + rounding,
    leaves: min(slow.leaves, fast.leaves - slipped) - rounding,
    unscored: if slow.unscored == 0 { 0 } else { fast.unscored + rounding },
    core: Core {
      start: max(slow.start, fast.start - slipped) + rounding,
      end: min(slow.end, fast.end - slipped) - rounding,
      longest: fast.end - fast.start + rounding,
    },
    slips,
  }

  prove slips == @slips(index, direction, slip)
  prove every speed: Speed {
    if @has_speed(speed) {
      outline.favors(@sighting(speed, index, direction), @lag(speed, slipped))
    }
  } by {
    @is_between(speed, index, direction, slipped)
  }

  proof @slips_keep_up(index, direction, slip)
  proof @look_at(@slowest, index, direction)
  proof @look_at(@fastest, index, direction)
  outline
}

// Rounding moves a time by up to half a millisecond at each speed, and an empty cue gets one more.
const rounding = 2

inline fn Plans.outline_at(self, speed: Speed, at: Int, direction: Direction) -> Outline {
  claim @is_exact(result, speed, @position(at, direction), direction)

  cue = @cues[at]
  scored = Timing { start: cue.start, end: min(cue.end, cue.start + max_scored) }
  Span { start, end } = speed.scale_cue(scored)
  unscored = if scored == cue { 0 } else { speed.scale(cue.end) - end + 1 }
  leaves = speed.scale(@leaving_time(at))
  longest = end - start
  proof speed.keeps_lengths(scored.start, scored.end)
  proof speed.keeps_lengths(scored.end, cue.end)
  match direction {
    :forward => Outline {
      start,
      end,
      first_arrival: start,
      last_arrival: start,
      leaves,
      unscored,
      core: Core { start, end, longest },
    }
    :backward => Outline {
      start: -end,
      end: -start,
      first_arrival: -leaves,
      last_arrival: -leaves,
      leaves: -start,
      unscored,
      core: Core { start: -end, end: -start, longest },
    }
  }
}

// When the cue with this index in order of time leaves, before it's scaled.
pub inline fn Plans.leaving_time(self, at: Int) -> Time {
  claim result == @leaving(at)

  end = min(@cues[at].end, @cues[at].start + max_scored)
  if @cues.get(at + 1) is some(next) { min(end, next.start) } else { end }
}
