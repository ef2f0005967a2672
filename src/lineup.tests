import ./srt

test "cues are lined up by time and then by place, and a cut one has no rank" {
  file =
    "0:00:09 --> 0:00:10\n\n0:00:05 --> 0:00:08\n\n0:00:01 --> 0:00:02\n\n0:00:05 --> 0:00:06\n"
  cues = srt.parse(file).cues
  rulings: List<Ruling> = [:pinned(9500, 7), :cut, :free, :free]
  lined_up = Lineup(cues, some(rulings))
  expect lined_up.entries.map(entry => entry.place) == [2, 1, 3, 0]
  expect lined_up.uncut == [cues[2].timing, cues[3].timing, cues[0].timing]
  expect lined_up.pins == [Pin { cue: 2, time: 9500, line: 7 }]
  expect lined_up.in_file_order(lined_up.entries.map(entry => entry.rank))
    == [some(2), none, some(0), some(1)]
}
