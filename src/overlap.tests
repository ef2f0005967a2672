import ./plain { SmallSpan }

data SmallOffsets {
  first: Int where -90 <= it <= 90,
  step: Int where 1 <= it <= 9,
  count: Int where 1 <= it <= 70,
}

test "the totals equal a count of spoken milliseconds" (
  cues: List<SmallSpan>,
  spoken: List<SmallSpan>,
  small: SmallOffsets,
) {
  offsets = Offsets { first: small.first, step: small.step, count: small.count }
  intervals = spoken.map(interval => interval.span())
  var totals = offsets.zero_totals()
  for cue in cues {
    add_overlaps(edit totals, cue.span(), Speech(intervals), offsets)
  }

  for index in 0..small.count {
    offset = small.first + index * small.step
    expect totals[index] == cues.sum(cue => plain.overlap(cue.span(), offset, intervals))
  }
}

test "nothing wraps at the largest times, lengths and offsets" {
  latest = 2 * max_time + 1
  cue = Span { start: each(0, latest - 1), end: latest }
  spoken = each(Span { start: 0, end: max_time }, Span { start: max_time - 1, end: max_time })
  offsets = Offsets { first: each(-max_time, -5000, max_time - 10_000), step: 1000, count: 11 }
  var totals = offsets.zero_totals()
  add_overlaps(edit totals, cue, Speech([spoken]), offsets)
  for index in 0..11 {
    offset = offsets.first + index * 1000
    common = min(cue.end + offset, spoken.end) - max(cue.start + offset, spoken.start)
    expect totals[index] == max(common, 0)
  }
}
