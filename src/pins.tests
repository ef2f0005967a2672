fn allows(time: Time, start: Int) -> Bool {
  Pin { cue: 0, time }.allows([Span { start: 0, end: 2000 }], start)
}

test allows {
  10_000, 9499                     => false
  10_000, 9500                     => true
  10_000, 10_500                   => true
  10_000, 10_501                   => false
  100, 0                           => true
  100, -1                          => false
  max_time - 2000, max_time - 2000 => true
  max_time - 2000, max_time - 1999 => false
}
