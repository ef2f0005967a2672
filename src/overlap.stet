// Scores one cue against the speech at a run of candidate offsets, a vector of them at a time.
//
// A cue's overlap is the speech before its end, less the speech before its start. Each of those is
// level through a silence and rises through an interval, so an interval takes a few vector stores.
part proofs/overlap

import ./speech { are_apart, shared }
import ./timeline { Span, max_time }

pub type Offset = Int where -max_time <= it <= max_time
pub type Step = Int where 1 <= it <= 1000

// The candidate offsets: `count` of them, `step` milliseconds apart.
pub data Offsets { first: Offset, step: Step, count: Size } where count >= 1

pub fn Offsets.at(self, index: Int) -> Offset { @first + index * @step }

pub fn Offsets.last(self) -> Offset { @at(@count - 1) }

// This many counts are stored at once, which covers a spoken word at the usual steps.
const run = 32

// This many offsets are scored at once, so that their counts stay in the first-level cache.
pub const batch = 1024

// The speech before each time of a batch, and room for a run that goes past its end.
pub type Counts { pub readonly spoken: [i32; batch + run] }

pub fn Counts.new() -> Counts { Counts { spoken: [0; batch + run] } }

// Room for `add_overlaps` to work in. It keeps nothing between calls.
pub type Scratch { at_start: Counts, at_end: Counts }

pub fn Scratch.new() -> Scratch { Scratch { at_start: Counts(), at_end: Counts() } }

// Adds to total k the milliseconds of speech that the cue covers when it's moved on by k steps. A
// total is first raised to its entry, less the toll, if that's better. The wrapping operators only
// keep overflow tests out of the vector loop.
pub simd fn add_overlaps(
  edit totals: [i32],
  entries: [i32],
  toll: i32,
  cue: Span,
  spans: [Span],
  step: Step,
  edit scratch: Scratch,
) {
  proved require are_apart(spans) and entries.size == totals.size
  claim every k in 0..totals.size {
    is_added(totals[k], (old totals)[k], entries[k], toll, cue, spans, k * step)
  }

  var start = Tally(), end = Tally()
  for from in 0..totals.size by batch {
    invariant every k in from..totals.size { totals[k] == (old totals)[k] }

    count = min(totals.size - from, batch)
    start.count_up_to(edit scratch.at_start, count, spans, cue.start + from * step, step)
    end.count_up_to(edit scratch.at_end, count, spans, cue.end + from * step, step)
    add_differences(edit totals[from..from + count], entries[from..from + count], toll, scratch)
    prove every k in from..from + count {
      is_added(totals[k], (old totals)[k], entries[k], toll, cue, spans, k * step)
    } by {
      shared_is_difference(spans, cue.start + k * step, cue.end + k * step)
    }
  }
}

// The total is exact, as long as it had room for the cue's whole length.
pub spec fn is_added(
  total: Int,
  was: Int,
  entry: Int,
  toll: Int,
  cue: Span,
  spans: [Span],
  offset: Int,
) -> Bool {
  if entry >= 0 and toll >= 0 and max(was, entry) + cue.length() <= i32.max_value() {
    total == max(was, entry - toll) + shared(spans, cue.start + offset, cue.end + offset)
  } else {
    true
  }
}

inline fn add_differences(edit totals: [i32], entries: [i32], toll: i32, scratch: Scratch) {
  require entries.size == totals.size, totals.size <= batch
  claim every k in 0..totals.size {
    totals[k]
      == max((old totals)[k], entries[k] -% toll)
        +% scratch.at_end.spoken[k]
        -% scratch.at_start.spoken[k]
  }

  for k in 0..totals.size {
    totals[k] =
      max(totals[k], entries[k] -% toll) +% scratch.at_end.spoken[k] -% scratch.at_start.spoken[k]
  }
}

// The milliseconds of speech before this time.
pub spec fn spoken_before(spans: [Span], time: Int) -> Int {
  spans.sum(span => max(min(span.end, time) - span.start, 0))
}

// The first `passed` spans last `spoken` milliseconds.
pub type Tally { passed: Size, spoken: i32 }

pub fn Tally.new() -> Tally { Tally { passed: 0, spoken: 0 } }

// Whether it can go on counting from this time.
pub spec fn Tally.is_ready(self, spans: [Span], time: Int) -> Bool {
  @passed <= spans.size
    and @spoken == spans[..@passed].sum(span => span.end - span.start)
    and (@passed == 0 or spans[@passed - 1].end <= time)
}

// Sets count k to the speech before `time + k * step`.
//
// A run that's stored past a span's end is wrong there, until the next span overwrites it.
pub inline fn Tally.count_up_to(
  edit self,
  edit counts: Counts,
  count: Size,
  spans: [Span],
  time: Int,
  step: Step,
) {
  require count <= batch
  proved require are_apart(spans) and time >= -2 * max_time and @is_ready(spans, time)
  claim @is_ready(spans, time + count * step)
  claim every k in 0..count { counts.spoken[k] == spoken_before(spans, time + k * step) }

  var ramp = [i32(0); run], at: Size = 0
  for k in 0..run { ramp[k] = i32(k) * i32(step) }
  while @passed < spans.size {
    invariant at <= count and @is_ready(spans, time + at * step)
    invariant every k in 0..at { counts.spoken[k] == spoken_before(spans, time + k * step) }

    span = spans[@passed]
    if span.end > time {
      to = min(Int(u32(span.end - time + step - 1) / u32(step)), count)

      prove @spoken + span.end - span.start <= 4 * max_time + 1 and @spoken >= 0 by {
        lengths_fit(spans, @passed + 1)
      }

      while at < to {
        invariant every k in 0..min(at, to) {
          counts.spoken[k] == spoken_before(spans, time + k * step)
        }

        into_span = i32.wrap(time + at * step - span.start)
        for k in 0..run {
          counts.spoken[at + k] = @spoken +% max(into_span +% ramp[k], 0)
        }

        at += run
      }

      if to == count { return }
      at = to
    }

    @passed += 1
    @spoken += i32(span.length())
  }

  prove every k in at..count { spoken_before(spans, time + k * step) == @spoken } by {
    counted_all(self, spans, time + k * step)
  }

  counts.spoken[at..count].fill(@spoken)
}
