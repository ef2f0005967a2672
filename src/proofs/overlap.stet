// Why a tally's counts are the speech before each time.
part of overlap

pub proof fn shared_is_difference(spans: [Span], start: Int, end: Int) {
  require are_apart(spans), start <= end
  claim shared(spans, start, end) == spoken_before(spans, end) - spoken_before(spans, start)
  claim 0 <= shared(spans, start, end) <= end - start

  speech.shared_fits(spans, start, end)
}

proof fn lengths_fit(spans: [Span], count: Int) {
  require are_apart(spans), 1 <= count <= spans.size
  claim 0
    <= spans[..count - 1].sum(span => span.end - span.start)
    <= spans[count - 1].start + max_time

  if count > 1 { lengths_fit(spans, count - 1) }
}

proof fn counted_all(tally: Tally, spans: [Span], time: Int) {
  require are_apart(spans), tally.is_ready(spans, time), tally.passed == spans.size
  claim spoken_before(spans, time) == tally.spoken
}
