// The reference track: the times when someone is speaking.
part proofs/speech

import ./input { BadLine }
import ./timeline { Position, Span, Time, Timing, max_time }

// The spans are in order, with silence between them, so no moment is counted twice. The long lines
// are those of the file that have an interval over a minute long, whose end may have been mistyped.
pub type Speech { pub readonly spans: List<Span>, pub readonly long_lines: List<Int> = [] }
  claim are_apart(@spans) and are_in_film(@spans)

// Whether the millisecond that begins at this time is in any of the intervals.
pub spec fn is_spoken(intervals: [Span], time: Int) -> Bool {
  any interval in intervals { interval.start <= time < interval.end }
}

// How many milliseconds from `start` up to `end` are in any of the intervals, counted one by one.
pub spec fn spoken_count(intervals: [Span], start: Int, end: Int) -> Int {
  range_list(start, end).count(time => is_spoken(intervals, time))
}

// What the time from `start` up to `end` shares with each span, added up.
pub spec fn shared(spans: [Span], start: Int, end: Int) -> Int {
  spans.sum(span => max(min(span.end, end) - max(span.start, start), 0))
}

pub spec fn are_apart(spans: [Span]) -> Bool {
  every j in 0..spans.size {
    every i in 0..j { spans[i].end < spans[j].start }
  }
}

pub spec fn are_in_film(spans: [Span]) -> Bool {
  every span in spans { 0 <= span.start and span.end <= max_time }
}

// Sorts the intervals, and merges those that touch or overlap.
pub fn Speech.new(intervals: [Span]) -> Speech {
  proved require are_in_film(intervals)

  // No spoken moment is lost, and no silent one is added.
  claim every time: Position { is_spoken(result.spans, time) == is_spoken(intervals, time) }

  // So a cue's overlap is the count of its milliseconds that are in any of the given intervals.
  claim every cue: Span {
    shared(result.spans, cue.start, cue.end) == spoken_count(intervals, cue.start, cue.end)
  }

  var spans = List<Span>()
  sorted = intervals.sorted_by(span => span.start)
  for index, interval in sorted {
    invariant every time: Position { is_spoken(spans, time) == is_spoken(sorted[..index], time) }

    if spans.last() is some(last) and interval.start <= last.end {
      spans[spans.size - 1] = Span { start: last.start, end: max(last.end, interval.end) }
    } else {
      spans.push(interval)
    }
  }

  prove every cue: Span {
    shared(spans, cue.start, cue.end) == spoken_count(intervals, cue.start, cue.end)
  } by {
    shared_is_count(spans, intervals, cue.start, cue.end)
  }

  Speech { spans }
}

// The spans that share a millisecond with the time from start up to end.
pub fn Speech.between(self, start: Int, end: Int) -> [Span] {
  claim are_apart(result) and every span in result { start < span.end and span.start < end }
  claim every cue: Span {
    if start <= cue.start and cue.end <= end {
      shared(result, cue.start, cue.end) == shared(@spans, cue.start, cue.end)
    }
  }

  from = @spans.partition_point(span => span.end <= start)
  to = from + @spans[from..].partition_point(span => span.start < end)
  @spans[from..to]
}

// The milliseconds of the cue during which someone is speaking.
pub fn Speech.overlap(self, cue: Span) -> Int {
  // That's what comparing the cue with every span would give.
  claim result == shared(@spans, cue.start, cue.end)

  @between(cue.start, cue.end).sum(span => min(span.end, cue.end) - max(span.start, cue.start))
}

// Reads lines of a start, an end and an optional label. Blank lines and # comments are skipped.
pub fn parse(file: [u8]) -> Speech {
  var intervals = List<Span>(), long_lines = List<Int>()
  for index, line in input.without_mark(file).lines() {
    text = line.trim()
    if text.is_empty() or text.starts_with("#") { continue }
    number = index + 1
    (start, end) = parse_interval(text) else fail BadLine { number, problem: :bad_interval }
    if end < start { fail BadLine { number, problem: :backward } }
    if start < end { intervals.push(Span { start, end }) }
    if Timing { start, end }.is_very_long() { long_lines.push(number) }
  }

  Speech { ..Speech(intervals), long_lines }
}

fn parse_interval(line: [u8]) -> (Time, Time)? {
  // A file whose lines end in a lone CR would otherwise read as one interval with a long label.
  if line.has('\r') { return none }
  [start, end, ..] = line.words_n(3) else return none
  (try timeline.parse_time(start), try timeline.parse_time(end))
}
