import random
import ./plain

// A pin is a cue's index and a time. Its line is the index too.
fn framed_at_25(cues: [(Int, Int)], pinned: [(Int, Int)] = []) -> List<(Int, Int)> {
  var rulings = List.filled(cues.size, Ruling.free)
  for (index, time) in pinned { rulings[index] = :pinned(time, index) }
  shown = cues.map(((start, end)) => some(Timing { start, end }))
  on_frames(shown, rulings, :fps_25)
    .filter_map(framed => { framed.map(timing => (Int(timing.start), Int(timing.end))) })
}

test "a cue that would round to nothing ends a frame later, and moves no other" {
  expect framed_at_25([(1000, 1001), (1001, 1019), (1025, 1030), (1030, 2020)])
    == [(1000, 1040), (1000, 1040), (1040, 1080), (1040, 2040)]
}

test "no cue is moved past the last time that a file can hold" {
  (last, last_frame) = (max_time, max_time - 39)
  expect framed_at_25([(last - 999, last), (last - 1, last)])
    == [(last - 999, last_frame), (last_frame - 40, last_frame)]
}

test "a pinned cue takes the other frame if the nearest is over half a second from its pin" {
  expect framed_at_25([(1030, 2000)], [(0, 539)]) == [(1000, 2000)]
  expect framed_at_25([(1030, 2000)], [(0, 540)]) == [(1040, 2000)]
  expect framed_at_25([(1010, 2000)], [(0, 1501)]) == [(1040, 2000)]
  expect framed_at_25([(1010, 2000)], [(0, 1500)]) == [(1000, 2000)]
}

test "a pinned cue takes along just the starts that it would pass" {
  expect framed_at_25([(1025, 2000), (1030, 2000), (1030, 2000)], [(1, 530)])
    == [(1000, 2000), (1000, 2000), (1040, 2000)]
  expect framed_at_25([(1010, 2000), (1010, 2000), (1015, 1016)], [(1, 1510)])
    == [(1000, 2000), (1040, 2000), (1040, 1080)]
}

test "pins that no frames can keep in order are refused, with the later cue's line" {
  expect framed_at_25(
    [(1010, 2000), (1020, 2000), (1030, 2000)],
    [(0, 1510), (2, 530)],
  ) fails BadLine { number: 2, problem: :frameless_pin }
}

// The frames that a cue could start on, going by the pins of the cues before `pin_count`.
fn plain_starts(
  start: Int,
  index: Int,
  rulings: [Ruling],
  pin_count: Int,
  rate: Rate,
) -> List<Int> {
  var starts = plain.frames_around(rate.label, start).filter(frame => frame < 360_000_000)
  _ = starts.pop()
  for other, ruling in rulings[..pin_count] {
    :pinned(time, _) = ruling else continue
    if other <= index { starts.retain(frame => frame >= time - 500) }
    if other >= index { starts.retain(frame => frame <= time + 500) }
  }

  starts
}

// Cues that crowd a few frames, some with no place, and some with a pin that they barely keep.
fn drawn_crowd(seed: u32, from: Int) -> (List<Timing?>, List<Ruling>) {
  var rng = random.new(seed), shown = List<Timing?>(), rulings = List<Ruling>(), start = from
  for index in 0..10 {
    start = min(start + rng.below(25), max_time - 1)
    end = min(start + 1 + rng.below(60), max_time)
    is_shown = rng.below(6) > 0
    time = start + [-1, 1][rng.below(2)] * (500 - rng.below(15))
    shown.push(if is_shown { Timing { start, end } } else { none })
    is_pinned = is_shown and rng.below(3) == 0 and 0 <= time <= max_time
    rulings.push(if is_pinned { :pinned(time, index) } else { :free })
  }

  (shown, rulings)
}

// Returns whether the pins could be kept.
fn expect_plain_frames(seed: u32, from: Int, rate: Rate) -> Bool {
  (shown, rulings) = drawn_crowd(seed, from)
  for index, showing in shown {
    timing = showing else continue
    if plain_starts(timing.start, index, rulings, index + 1, rate).is_empty() {
      expect on_frames(shown, rulings, rate) fails BadLine {
        number: index,
        problem: :frameless_pin,
      }

      return false
    }
  }

  expect on_frames(shown, rulings, rate) == List.filled_by(shown.size, index => {
    timing = try shown[index]
    starts = plain_starts(timing.start, index, rulings, rulings.size, rate)
    start = plain.nearest_of(starts, timing.start)
    ends = plain.frames_around(rate.label, timing.end).filter(frame => start < frame < 360_000_000)
    some(Timing { start, end: plain.nearest_of(ends, timing.end) })
  })

  true
}

test "each time is on the nearest frame that the rules allow" (seed: u32, from: Time, rate: Rate) {
  for place in [0, from, max_time - 120] { _ = expect_plain_frames(seed, place, rate) }
}

test "the crowds that are drawn have pins that can be kept, and pins that can't" {
  rate = each(Rate.all)
  kept = List.filled_by(200, seed => expect_plain_frames(u32(seed), 1000, rate))
  expect kept.has(true) and kept.has(false)
}
