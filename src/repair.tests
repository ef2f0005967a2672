import random
import ./exhaustive
import ./helpers { file_of }
import ./input { BadLine }
import ./plain { SmallProblem, SmallSpan, spans }
import ./speed
import ./timeline { Span, max_time }

fn times_in(file: [u8]) -> List<(Int, Int)> {
  srt.parse(file).cues.map(cue => (Int(cue.timing.start), Int(cue.timing.end)))
}

fn retimed(cues: [(Int, Int)], spoken: [(Int, Int)]) -> List<(Int, Int)> {
  settings = Settings { speeds: [speed.unchanged], max_offset: 200, step: 1, penalty: 15 }
  times_in(repair(srt.parse(file_of(cues)), Speech(spans(spoken)), settings).retimed)
}

test "the cues of a cut scene are parked at the cut" {
  cues = [(50, 80), (100, 130), (132, 142), (144, 154), (156, 196), (210, 240)]
  expect retimed(cues, [(50, 80), (100, 130), (132, 172), (186, 216)])
    == [(50, 80), (100, 130), (130, 131), (130, 131), (132, 172), (186, 216)]
}

test "cues that move before the film's start are parked or shortened" {
  expect retimed([(0, 10), (90, 105), (120, 170)], [(20, 70)]) == [(0, 1), (0, 5), (20, 70)]
}

test "a short cue that falls before the start, inside a long one, is parked in order" {
  shown: List<Timing?> = [Timing { start: 0, end: 50 }, none, Timing { start: 10, end: 90 }]
  expect placement.timings(shown)[1] == Timing { start: 10, end: 11 }
  expect_rules_hold(SmallProblem {
    small_cues: [(0, 6), (3, 5), (6, 10), (0, 1)].map(((start, length)) => SmallSpan {
      start,
      length,
    }),
    small_speech: [SmallSpan { start: 0, length: 4 }],
    step: 1,
    steps_each_way: 0,
    penalty: 0,
  })
}

test "cues that move past the last time are shortened or parked" {
  last = max_time
  cues = [(last - 100, last - 50), (last - 45, last - 35), (last - 10, last)]
  expect retimed(cues, [(last - 60, last - 10)])
    == [(last - 60, last - 10), (last - 5, last), (last - 1, last)]
}

test "unsorted cues stay where they are in the file, and an empty one gets a length" {
  expect retimed([(100, 150), (0, 30), (40, 40)], [(7, 37), (107, 157)])
    == [(107, 157), (7, 37), (47, 48)]
}

test "the report has an added scene, each reason for review, and a poor match's warning" {
  cues = [
    (0, 500),
    (900, 1500),
    (2000, 9000),
    (10_000, 11_000),
    (12_000, 20_000),
    (21_000, 24_000),
    (40_000, 41_000),
  ]
  file = file_of(cues).replace("Line 7", "Two\n\u{1b}lines")
  speech = Speech(spans([(1000, 8000), (32_000, 40_000), (41_000, 44_000)]))
  settings = Settings { speeds: [speed.unchanged], max_offset: 20_000, step: 500, penalty: 3000 }
  expect repair(srt.parse(file), speech, settings).report == """
    Warning: over a third of the cues need review. Check that the speech is from this film,
    and that --max-offset is large enough.

    Speed: times multiplied by 1 (1.000000)

    Stretches: 2
      cues 1-3: offset -1.000 s, overlap 7.000 s (86%)
      cues 4-7: offset +20.000 s, overlap 11.000 s (84%)

    Suspected edits: 1
      00:00:08,000  21.000 s added after cue 3

    Cues to review: 4
      00:00:00,000  removed        cue 1, was 00:00:00,000: Line 1
      00:00:00,000  shortened      cue 2, was 00:00:00,900: Line 2
      00:00:30,000  near an edit   cue 4, was 00:00:10,000: Line 4
      00:01:00,000  little speech  cue 7, was 00:00:40,000: Two / \u{fffd}lines

    """
}

test "cues that would fit other speech just as well are listed" {
  file = file_of([(1000, 3000), (4000, 5000)])
  speech = Speech(spans([(1000, 3000), (4000, 5000), (21_000, 25_000)]))
  near = Settings { speeds: [speed.unchanged], max_offset: 10_000, step: 500, penalty: 3000 }
  expect repair(srt.parse(file), speech, near).report.ends_with("Cues to review: 0\n")

  listed = """
    Cues to review: 2
      00:00:01,000  weak match     cue 1, was 00:00:01,000: Line 1
      00:00:04,000  weak match     cue 2, was 00:00:04,000: Line 2

    """

  far = Settings { ..near, max_offset: 30_000 }
  expect repair(srt.parse(file), speech, far).report.ends_with(listed)
}

fn expect_rules_hold(small: SmallProblem) {
  cues = small.small_cues.map(cue => (Int(cue.start), cue.start + cue.length - 1))
  settings = Settings { speeds: [], max_offset: 100, step: small.step, penalty: small.penalty }
  speech = Speech(small.intervals() + spans([(30, 40)]))
  Repair { retimed: output, report: listing, .. } =
    repair(srt.parse(file_of(cues)), speech, settings)
  after = times_in(output)
  expect after.size == cues.size and output == file_of(after).bytes
  for i in 0..cues.size {
    expect after[i].0 < after[i].1
    is_parked = after[i].1 - after[i].0 == 1 and cues[i].1 - cues[i].0 > 2
    is_silent = plain.overlap(Span { start: after[i].0, end: after[i].1 }, 0, speech.spans) == 0
    if is_parked or is_silent { expect listing.contains("cue {i + 1}, was") }
    for j in 0..cues.size {
      if (cues[i].0, i) < (cues[j].0, j) { expect after[i].0 <= after[j].0 }
    }
  }
}

test "text and order never change, and every length is positive" (small: SmallProblem, seed: u32) {
  expect_rules_hold(small)
  expect_rules_hold(plain.drawn_problem(seed))
}

// The new times of a clip's cues, or none if its pins are refused.
fn ruled_times(cues: [Timing], speech: Speech, rulings: [Ruling]) -> List<(Int, Int)>? {
  file = file_of(cues.map(cue => (Int(cue.start), Int(cue.end))))
  settings = Settings { speeds: [speed.unchanged], max_offset: 8000, step: 50, penalty: 500 }
  repaired = repair(srt.parse(file), speech, settings, some(rulings)) catch BadLine(_) {
    return none
  }

  times = times_in(repaired.retimed)
  expect repaired.retimed == file_of(times).bytes
  times
}

test "whatever is pinned or cut, the order is kept, and a cut cue might not be there" (seed: u32) {
  var rng = random.new(seed)
  clip = exhaustive.drawn_clip(seed, 12, 1000, 1, speed.unchanged)
  var rulings = List.filled_by(12, _ => if rng.below(3) == 0 { Ruling.cut } else { :free })
  for pin in exhaustive.drawn_pins(seed, clip.cues, 5, 2500) {
    rulings[pin.cue] = :pinned(pin.time, pin.line)
  }

  kept = List.filled_by(12, i => i).filter(i => rulings[i] is not :cut)
  alone = ruled_times(kept.map(i => clip.cues[i]), clip.speech, kept.map(i => rulings[i]))
  some(times) = ruled_times(clip.cues, clip.speech, rulings) else {
    expect alone is none
    return
  }

  expect alone == kept.map(i => times[i])
  expect times.is_sorted_by(time => time.0) and times.all(((start, end)) => start < end)
  for i, (start, end) in times {
    match rulings[i] {
      :pinned(time, _) => {
        expect (start - time).abs() <= 500
        expect end - start == max(clip.cues[i].end - clip.cues[i].start, 1)
      }
      :cut => expect end == start + 1
      :free => {}
    }
  }
}

test "a pinned cue keeps its whole length at either end of time, or is refused" {
  speech = Speech(spans([(0, 1000), (max_time - 1000, max_time)]))
  early = [Timing { start: 5000, end: 7000 }]
  expect ruled_times(early, speech, [:pinned(0, 1)]) == [(0, 2000)]
  late = [Timing { start: max_time - 6999, end: max_time - 4999 }]
  expect ruled_times(late, speech, [:pinned(max_time - 1600, 1)])
    == [(max_time - 2049, max_time - 49)]
  expect ruled_times(late, speech, [:pinned(max_time - 1000, 1)]) is none
}

fn expect_on_frame(time: Int, unframed: Int, rate: Rate) {
  expect plain.frames_around(rate.label, time).has(time)
  expect (time - unframed).abs() * rate.frames < 2000 * rate.seconds
}

// The same list, with the times of these cues at the start of its edits' and its reviews' lines.
fn with_times(listing: Str, times: [(Int, Int)]) -> Text {
  lines = listing.split('\n').map(line => {
    if not line.starts_with("  0") { return "{line}" }
    after_cue = line.cut_text(" cue ").1 else panic("it names a cue")
    (start, end) = times[(after_cue.cut(',').0.to_int() else panic("that's no number")) - 1]
    "  {timeline.clock_text(if line.contains("after cue") { end } else { start })}{line[14..]}"
  })

  lines.join("\n")
}

// Runs an unsorted clip with frames and without. Its cues last about `length`, and its pins hold
// them back from their speech. Returns how many pinned cues aren't on their nearest frames.
fn expect_only_times_move(seed: u32, length: Int, rate: Rate) -> Int {
  var rng = random.new(seed)
  clip = exhaustive.drawn_clip(seed, 16, length, 1, speed.unchanged)
  var cues = clip.cues.map(cue => (Int(cue.start), Int(cue.end)))
  rng.shuffle(edit cues)
  rulings = List.filled_by(cues.size, i => match rng.below(8) {
    0 if i > 0 => Ruling.cut
    1 => :pinned(cues[i].0 + 500 + length, i)
    else => :free
  })

  file = file_of(cues)
  settings = Settings { speeds: [speed.unchanged], max_offset: 8 * length, step: 1, penalty: 3 }
  unframed = repair(srt.parse(file), clip.speech, settings, some(rulings))
  framed = repair(srt.parse(file), clip.speech, settings, some(rulings), rate)
  (before, after) = (times_in(unframed.retimed), times_in(framed.retimed))
  expect framed.retimed == file_of(after).bytes
  expect framed.report == with_times(unframed.report, after)

  by_time = List.filled_by(cues.size, i => i).sorted_by(i => cues[i].0)
  is_shown =
    List.filled_by(cues.size, i => { not unframed.report.contains("removed        cue {i + 1},") })

  expect by_time.map(i => after[i].0).is_sorted()
  var held_back = 0
  for position, i in by_time {
    (start, end) = after[i]
    if not is_shown[i] {
      last_end = by_time[..position].last_where(j => is_shown[j]).map(j => after[j].1) else 0
      next_start = by_time[position..].first_where(j => is_shown[j]).map(j => after[j].0)
      expect start == min(last_end, next_start else last_end) and end == start + 1
      continue
    }

    expect start < end
    expect_on_frame(start, before[i].0, rate)
    expect_on_frame(end, before[i].1, rate)
    :pinned(time, _) = rulings[i] else continue
    expect (start - time).abs() <= 500
    if start != rate.nearest(before[i].0) { held_back += 1 }
  }

  held_back
}

test "frames move the times a little, and change nothing else" (seed: u32, rate: Rate) {
  for length in [8, 60] { _ = expect_only_times_move(seed, length, rate) }
}

test "frames change only the times, even where pins keep cues off their nearest frames" {
  rate = each(Rate.all)
  expect List.filled_by(20, seed => expect_only_times_move(u32(seed), 30, rate)).sum() > 0
}

// Runs a sparse film that drifts, and then pins some of its cues near where they were written. So
// few offsets are allowed that often no other speed keeps the pins.
test "pins that only confirm a run are never refused" (seed: u32, fps: Rate?) {
  var rng = random.new(seed)
  truth = speed.ratio(rng.between(9950, 10_050), 10_000) else panic("it's in range")
  starts = List.filled_by(10, i => 600_000 * i + rng.below(500_000))
  cues = starts.map(start => (start, start + rng.between(2000, 9000)))
  (edited, jump) = (starts[rng.below(10)], rng.between(-1000, 1000))
  spoken = Speech(cues.map(((start, end)) => {
    truth.scale_cue(Timing { start, end }).shifted(if start > edited { jump } else { 0 })
  }))

  settings = Settings {
    speeds: [],
    max_offset: [0, 500, 1000, 3000][rng.below(4)],
    step: [50, 250][rng.below(2)],
    penalty: [0, 500, 6000, max_time][rng.below(4)],
  }

  var rulings =
    List.filled_by(10, i => if i > 0 and rng.below(8) == 0 { Ruling.cut } else { :free })
  file = file_of(cues)
  unpinned = repair(
    srt.parse(file),
    spoken,
    settings,
    some(rulings),
  ) catch Unalignable.out_of_reach {
    return
  }

  written = repair(srt.parse(file), spoken, settings, some(rulings), fps)
  for i, (start, end) in times_in(unpinned.retimed) {
    time = max(start + rng.between(-500, 500), 0)
    is_kept = start > 0 and end > start + 1 and (times_in(written.retimed)[i].0 - time).abs() <= 500
    if is_kept and rng.below(5) == 0 { rulings[i] = :pinned(time, i + 1) }
  }

  pinned = repair(srt.parse(file), spoken, settings, some(rulings), fps)
  for i, (start, _) in times_in(pinned.retimed) {
    :pinned(time, _) = rulings[i] else continue
    expect (start - time).abs() <= 500
    expect not pinned.report.contains("near an edit   cue {i + 1},")
  }
}
