// Why adding up overlaps with spans that are apart counts each spoken millisecond once.
part of speech

proof fn shared_once(spans: [Span], time: Int) {
  require are_apart(spans)
  claim shared(spans, time, time + 1) == if is_spoken(spans, time) { 1 } else { 0 }

  if spans.size > 0 { shared_once(spans[..spans.size - 1], time) }
}

proof fn shared_is_count(spans: [Span], intervals: [Span], start: Position, end: Position) {
  require are_apart(spans), start <= end
  require every time: Position { is_spoken(spans, time) == is_spoken(intervals, time) }
  claim shared(spans, start, end) == spoken_count(intervals, start, end)
  decreases end - start

  if start < end {
    shared_is_count(spans, intervals, start, end - 1)
    shared_once(spans, end - 1)
  }
}

pub proof fn shared_fits(spans: [Span], start: Int, end: Int) {
  require are_apart(spans), start <= end
  claim 0 <= shared(spans, start, end) <= end - start
  decreases end - start

  if start < end { shared_fits(spans, start, end - 1) }
}

pub proof fn shared_needs_speech(spans: [Span], start: Int, end: Int) {
  require are_apart(spans), shared(spans, start, end) > 0
  claim spans.size > 0 and spans[0].start < end and start < spans[spans.size - 1].end
}
