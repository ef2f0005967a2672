// The slow and obvious calculations that the tests compare the real ones with, and small inputs for
// them. Nothing here calls the program's own arithmetic.
import ./timeline { Span }

// An interval on a timeline so short that generated ones often touch, overlap and nest.
pub data SmallSpan { start: Int where 0 <= it <= 60, length: Int where 1 <= it <= 25 }

pub fn SmallSpan.span(self) -> Span { Span { start: @start, end: @start + @length } }

pub fn spans(pairs: [(Int, Int)]) -> List<Span> { pairs.map(((start, end)) => Span { start, end }) }

// Counts the milliseconds of the moved cue that are inside any of the intervals.
pub fn overlap(cue: Span, offset: Int, intervals: [Span]) -> Int {
  var count = 0
  for ms in cue.start + offset..cue.end + offset {
    if intervals.any(interval => interval.start <= ms < interval.end) { count += 1 }
  }

  count
}
