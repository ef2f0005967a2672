// What an estimate knows about a cue: times that hold at every speed in a range.
//
// An estimate lays the cues out at the slowest speed. At a faster one they fall further and further
// behind that. So every so often the estimate lets an offset *slip* forward for free, and widens
// each cue by what may have built up since.
import ./overlap { Step }
import ./samples { Direction }
import ./speed { Speed }
import ./timeline { Span, Time, Timing }

// The plans to consider, at any speed from the slowest to the fastest. The cues are in order of
// time.
pub data Plans {
  cues: [Timing],
  slowest: Speed,
  fastest: Speed,
  step: Step,
  max_offset: Time,
  break_cost: Size,
} where slowest.is_at_most(fastest), fastest.millionths() - slowest.millionths() <= 50_000

// A cue is scored for at most this long, before it's scaled. The rest is taken to be all speech.
pub const max_scored = 25_000

// A cue is scored from `start` to `end`. It has the timeline to itself from when it arrives until
// it leaves, which is no later than the next cue arrives. Each time is the one that favors a plan.
pub data Outline {
  start: Int,
  end: Int,
  first_arrival: Int,
  last_arrival: Int,
  leaves: Int,
  unscored: Int,
  core: Core,
  slips: Int = 0,  // counted from time zero
}

// At every speed, the cue covers the time from `start` to `end`, and is no longer than `longest`.
pub data Core { start: Int, end: Int, longest: Int }

// The index counts cues in the order that the pass meets them. A slip is up to `slip` milliseconds.
pub inline fn Plans.outline(self, index: Int, direction: Direction, slip: Step) -> Outline {
  at = if direction is :forward { index } else { @cues.size - 1 - index }
  slow = @outline_at(@slowest, at, direction)
  if @fastest == @slowest { return slow }

  fast = @outline_at(@fastest, at, direction)
  arrival: Int = if direction is :forward { @cues[at].start } else { -@leaving_time(at) }
  slips = (arrival * (@fastest.millionths() - @slowest.millionths())).floor_div(1_000_000 * slip)
  slipped = slips * slip
  Outline {
    start: min(slow.start, fast.start - slipped) - rounding,
    end: max(slow.end, fast.end - slipped) + rounding,
    first_arrival: min(slow.first_arrival, fast.first_arrival - slipped) - rounding,
    last_arrival: max(slow.last_arrival, fast.last_arrival - slipped) + rounding,
    leaves: min(slow.leaves, fast.leaves - slipped) - rounding,
    unscored: if slow.unscored == 0 { 0 } else { fast.unscored + rounding },
    core: Core {
      start: max(slow.start, fast.start - slipped) + rounding,
      end: min(slow.end, fast.end - slipped) - rounding,
      longest: fast.end - fast.start + rounding,
    },
    slips,
  }
}

// Rounding moves a time by up to half a millisecond at each speed, and an empty cue gets one more.
const rounding = 2

inline fn Plans.outline_at(self, speed: Speed, at: Int, direction: Direction) -> Outline {
  cue = @cues[at]
  scored = Timing { start: cue.start, end: min(cue.end, cue.start + max_scored) }
  Span { start, end } = speed.scale_cue(scored)
  unscored = if scored == cue { 0 } else { speed.scale(cue.end) - end + 1 }
  leaves = speed.scale(@leaving_time(at))
  longest = end - start
  match direction {
    :forward => Outline {
      start,
      end,
      first_arrival: start,
      last_arrival: start,
      leaves,
      unscored,
      core: Core { start, end, longest },
    }
    :backward => Outline {
      start: -end,
      end: -start,
      first_arrival: -leaves,
      last_arrival: -leaves,
      leaves: -start,
      unscored,
      core: Core { start: -end, end: -start, longest },
    }
  }
}

// When the cue with this index in order of time leaves, before it's scaled.
pub inline fn Plans.leaving_time(self, at: Int) -> Time {
  end = min(@cues[at].end, @cues[at].start + max_scored)
  if @cues.get(at + 1) is some(next) { min(end, next.start) } else { end }
}
