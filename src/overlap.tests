import ./plain { SmallSpan }
import ./speech { Speech }

data SmallOffsets {
  first: Int where -90 <= it <= 90,
  step: Int where 1 <= it <= 9,
  count: Int where 1 <= it <= 70,
}

fn totals_of(cues: [Span], intervals: [Span], offsets: Offsets) -> List<i32> {
  var totals = List.filled(offsets.count, i32(0)), scratch = Scratch()
  spans = Speech(intervals).spans
  for cue in cues {
    add_overlaps(
      edit totals,
      List.filled(offsets.count, 0),
      0,
      cue.shifted(offsets.first),
      spans,
      offsets.step,
      edit scratch,
    )
  }

  totals
}

test "the totals equal a count of spoken milliseconds" (
  small_cues: List<SmallSpan>,
  spoken: List<SmallSpan>,
  small: SmallOffsets,
) {
  offsets = Offsets { first: small.first, step: small.step, count: small.count }
  cues = small_cues.map(cue => cue.span())
  intervals = spoken.map(interval => interval.span())
  for index, total in totals_of(cues, intervals, offsets) {
    offset = small.first + index * small.step
    expect total == cues.sum(cue => plain.overlap(cue, offset, intervals))
  }
}

test "the counts carry over from one batch of offsets to the next" {
  step = each(1, 3)
  cue = Span { start: 5, end: each(6, 40, 90) }
  intervals = List.filled_by(40, i => Span { start: 2 * i * i, end: 2 * i * i + i + 1 })
  for index, total in totals_of([cue], intervals, Offsets {
    first: 0,
    step,
    count: 2 * batch + 7,
  }) {
    expect total == Speech(intervals).overlap(cue.shifted(index * step))
  }
}

test "nothing wraps at the largest times, lengths and offsets" {
  latest = 2 * max_time + 1
  cue = Span { start: each(0, latest - 1), end: latest }
  spoken = each(Span { start: 0, end: max_time }, Span { start: max_time - 1, end: max_time })
  offsets = Offsets { first: each(-max_time, -5000, max_time - 10_000), step: 1000, count: 11 }
  for index, total in totals_of([cue], [spoken], offsets) {
    offset = offsets.first + index * 1000
    common = min(cue.end + offset, spoken.end) - max(cue.start + offset, spoken.start)
    expect total == max(common, 0)
  }
}
