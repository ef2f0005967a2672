import ./plain { SmallProblem, spans }
import ./speed
import ./timeline { Span, Timing, max_time }

fn file_of(cues: [(Int, Int)]) -> Text {
  var file = ""
  for index, (start, end) in cues {
    file.add("{index + 1}\n{srt.timing_text(Timing { start, end })}\nLine {index + 1}\n\n")
  }

  file
}

fn times_in(file: [u8]) -> List<(Int, Int)> {
  srt.parse(file).cues.map(cue => (Int(cue.timing.start), Int(cue.timing.end)))
}

fn retimed(cues: [(Int, Int)], spoken: [(Int, Int)]) -> List<(Int, Int)> {
  settings = Settings { speeds: [speed.unchanged], max_offset: 200, step: 1, penalty: 15 }
  times_in(repair(srt.parse(file_of(cues)), Speech(spans(spoken)), settings).retimed)
}

test "the cues of a cut scene are parked at the cut" {
  cues = [(50, 80), (100, 130), (132, 142), (144, 154), (156, 196), (210, 240)]
  expect retimed(cues, [(50, 80), (100, 130), (132, 172), (186, 216)])
    == [(50, 80), (100, 130), (130, 131), (130, 131), (132, 172), (186, 216)]
}

test "cues that move before the film's start are parked or shortened" {
  expect retimed([(0, 10), (90, 105), (120, 170)], [(20, 70)]) == [(0, 1), (0, 5), (20, 70)]
}

test "cues that move past the last time are shortened or parked" {
  last = max_time
  cues = [(last - 100, last - 50), (last - 45, last - 35), (last - 10, last)]
  expect retimed(cues, [(last - 60, last - 10)])
    == [(last - 60, last - 10), (last - 5, last), (last - 1, last)]
}

test "unsorted cues stay where they are in the file, and an empty one gets a length" {
  expect retimed([(100, 150), (0, 30), (40, 40)], [(7, 37), (107, 157)])
    == [(107, 157), (7, 37), (47, 48)]
}

fn expect_rules_hold(small: SmallProblem) {
  cues = small.small_cues.map(cue => (Int(cue.start), cue.start + cue.length - 1))
  settings = Settings { speeds: [], max_offset: 100, step: small.step, penalty: small.penalty }
  speech = Speech(small.intervals() + spans([(30, 40)]))
  output = repair(srt.parse(file_of(cues)), speech, settings).retimed
  after = times_in(output)
  expect after.size == cues.size and output == file_of(after).bytes
  for i in 0..cues.size {
    expect after[i].0 < after[i].1
    for j in 0..cues.size {
      if (cues[i].0, i) < (cues[j].0, j) { expect after[i].0 <= after[j].0 }
    }
  }
}

test "text and order never change, and every length is positive" (small: SmallProblem, seed: u32) {
  expect_rules_hold(small)
  expect_rules_hold(plain.drawn_problem(seed))
}
