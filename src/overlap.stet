// Scores one cue against the speech at a run of candidate offsets, a vector of them at a time.
//
// A cue's overlap is the speech before its end, less the speech before its start. Each of those is
// level through a silence and rises through an interval, so an interval takes a few vector stores.
import ./timeline { Span, max_time }

pub type Offset = Int where -max_time <= it <= max_time
pub type Step = Int where 1 <= it <= 1000

// The candidate offsets: `count` of them, `step` milliseconds apart.
pub data Offsets { first: Offset, step: Step, count: Size } where count >= 1

pub fn Offsets.at(self, index: Int) -> Offset { @first + index * @step }

pub fn Offsets.last(self) -> Offset { @at(@count - 1) }

// This many counts are stored at once, which covers a spoken word at the usual steps.
const run = 32

// This many offsets are scored at once, so that their counts stay in the first-level cache.
pub const batch = 1024

// The speech before each time of a batch, and room for a run that goes past its end.
pub type Counts { pub readonly spoken: [i32; batch + run] }

pub fn Counts.new() -> Counts { Counts { spoken: [0; batch + run] } }

// Room for `add_overlaps` to work in. It keeps nothing between calls.
pub type Scratch { at_start: Counts, at_end: Counts }

pub fn Scratch.new() -> Scratch { Scratch { at_start: Counts(), at_end: Counts() } }

// Adds to total k the milliseconds of speech that the cue covers when it's moved on by k steps. A
// total is first raised to its entry, less the toll, if that's better. Neither is negative. The
// spans are in order and apart. The caller keeps every total at least the cue's length below the
// largest i32, so the wrapping operators only keep overflow tests out of the vector loop.
pub simd fn add_overlaps(
  edit totals: [i32],
  entries: [i32],
  toll: i32,
  cue: Span,
  spans: [Span],
  step: Step,
  edit scratch: Scratch,
) {
  var start = Tally(), end = Tally()
  for from in 0..totals.size by batch {
    count = min(totals.size - from, batch)
    start.count_up_to(edit scratch.at_start, count, spans, cue.start + from * step, step)
    end.count_up_to(edit scratch.at_end, count, spans, cue.end + from * step, step)
    edit part = totals[from..from + count]
    offered = entries[from..from + count]
    for k in 0..count {
      part[k] =
        max(part[k], offered[k] -% toll) +% scratch.at_end.spoken[k] -% scratch.at_start.spoken[k]
    }
  }
}

// The first `passed` spans last `spoken` milliseconds.
pub type Tally { passed: Size, spoken: i32 }

pub fn Tally.new() -> Tally { Tally { passed: 0, spoken: 0 } }

// Sets count k to the speech before `time + k * step`. Each call has to go on from the last one.
//
// A run that's stored past a span's end is wrong there, until the next span overwrites it. Nothing
// wraps, as no time is over 300 hours from a span.
pub inline fn Tally.count_up_to(
  edit self,
  edit counts: Counts,
  count: Size,
  spans: [Span],
  time: Int,
  step: Step,
) {
  require count <= batch

  var ramp = [i32(0); run], at: Size = 0
  for k in 0..run { ramp[k] = i32(k) * i32(step) }
  while @passed < spans.size {
    span = spans[@passed]
    if span.end > time {
      to = min(Int(u32(span.end - time + step - 1) / u32(step)), count)
      while at < to {
        into_span = i32.wrap(time + at * step - span.start)
        for k in 0..run {
          counts.spoken[at + k] = @spoken +% max(into_span +% ramp[k], 0)
        }

        at += run
      }

      if to == count { return }
      at = to
    }

    @passed += 1
    @spoken += i32(span.length())
  }

  counts.spoken[at..count].fill(@spoken)
}
