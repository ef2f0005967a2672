import ./plain { SmallSpan, spans }

test "reads seconds, clock times, labels and comments" {
  file = "\u{feff}# reel 1\r\n1.5\t2.250000\tAnn and Bo\r\n\r\n00:00:03,000 0:00:04.5\n7 7\n"
  expect parse(file).spans == spans([(1500, 2250), (3000, 4500)])
}

test "merges intervals that touch, overlap or nest, in any order" {
  expect parse("8 9\n2 3\n1 2\n2.5 6\n4 5\n").spans == spans([(1000, 6000), (8000, 9000)])
}

test "names the line that it can't read" {
  expect parse("1 2\n3\n") fails BadLine { number: 2, problem: :bad_interval }
  expect parse("1 360000\n") fails BadLine { number: 1, problem: :bad_interval }
  expect parse("1 2\r3 4\r") fails BadLine { number: 1, problem: :bad_interval }
  expect parse("\n2 1\n") fails BadLine { number: 2, problem: :backward }
  expect parse([0xff, 0xfe, '1', 0]) fails BadLine { number: 1, problem: :wide_encoding }
}

test "a cue's overlap is the count of its spoken milliseconds" (
  cue: SmallSpan,
  spoken: List<SmallSpan>,
) {
  intervals = spoken.map(interval => interval.span())
  expect Speech(intervals).overlap(cue.span()) == plain.overlap(cue.span(), 0, intervals)
}

test "a file's speech is the moments that its lines cover" (spoken: List<SmallSpan>) {
  intervals = spoken.map(interval => interval.span())
  lines = intervals.map(span => "0.{span.start.zero_pad(3)} 0:00:00,{span.end.zero_pad(3)} Ann\n")
  speech = parse(lines.join(""))
  for time in 0..90 {
    moment = Span { start: time, end: time + 1 }
    expect speech.overlap(moment) == plain.overlap(moment, 0, intervals)
  }
}
