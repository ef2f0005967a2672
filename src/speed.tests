fn reread(text: Str) -> Text? { Speed.read(text).map(speed => "{speed}") }

test reread {
  "1"         => "1"
  "0.5"       => "1/2"
  "1.001"     => "1001/1000"
  "25/23.976" => "3125/2997"
  "2.000001"  => none
  "0.499999"  => none
  "1.0000001" => none
  "1/0"       => none
  "-1"        => none
  "fast"      => none
  ""          => none
}

test "a cue is scaled to the nearest millisecond" {
  pal = Speed { numerator: 25, denominator: 24 }
  expect pal.scale_cue(Timing { start: 11, end: 12 }) == Span { start: 11, end: 13 }
  expect pal.scale_cue(Timing { start: 24_000, end: 48_000 }) == Span { start: 25_000, end: 50_000 }
}

test "a cue that would round to nothing keeps a millisecond" {
  half = Speed { numerator: 1, denominator: 2 }
  expect half.scale_cue(Timing { start: 1, end: 2 }) == Span { start: 1, end: 2 }
}

test "the last time can be doubled" {
  last = Timing { start: timeline.max_time, end: timeline.max_time }
  expect Speed { numerator: 1_000_000_000, denominator: 500_000_000 }.scale_cue(last).start
    == 719_999_998
}
