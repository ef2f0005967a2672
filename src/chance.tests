import random
import ./plain { spans }

fn drawn_spans(edit rng: random.Rng, count: Int, latest: Int) -> List<Span> {
  List.filled_by(count, _ => {
    start = rng.below(latest)
    Span { start, end: start + rng.between(500, 9000) }
  })
}

test "a match is weak just when another offset comes close" (seed: u32) {
  var rng = random.new(seed)
  cues = drawn_spans(edit rng, 1 + seed % 12, 60_000)
  max_offset = [0, 4000, 300_000, 1_500_000][rng.below(4)]
  offset = rng.between(-max_offset, max_offset) / 2
  heard = cues.filter(cue => cue.start + offset >= 0 and rng.below(5) > 0)
  speech = Speech(heard.map(cue => cue.shifted(offset)) + drawn_spans(edit rng, 40, 1_500_000))

  own = cues.sum(cue => speech.overlap(cue.shifted(offset)))
  margin = min(cues.sum(cue => cue.length()) - own, 15_000)
  var is_close = false
  for distance in 3000..=1_200_000 by 250 {
    for other in [offset - distance, offset + distance] {
      if other.abs() > max_offset { continue }
      if own - cues.sum(cue => speech.overlap(cue.shifted(other))) <= margin { is_close = true }
    }
  }

  expect is_weak_match(cues, offset, speech, max_offset) == is_close
}

// The cue fits its speech exactly. Other speech begins this far on, and is this long.
fn is_weak_beside(distance: Int, length: Int) -> Bool {
  start = 2_000_000
  speech = Speech(spans([(start, start + 250), (start + distance, start + distance + length)]))
  is_weak_match(spans([(start, start + 250)]), 0, speech, 2_000_000)
}

test is_weak_beside {
  2750, 250       => false
  3000, 250       => true
  3000, 249       => false
  -3000, 250      => true
  1_200_000, 250  => true
  1_200_250, 250  => false
  -1_200_000, 250 => true
  -1_200_250, 250 => false
}

test "a lead of over 15 s is safe, however much of the stretch is over silence" {
  // Each cue has a second of speech, and the first may have a millisecond more. At the other
  // offsets, they have none.
  extra = each(0, 1)
  cues = List.filled_by(15, i => Span { start: 60_000 * i, end: 60_000 * i + 2500 })
  heard = cues.map(cue => Span { ..cue, end: cue.start + 1000 }) + spans([(0, 1000 + extra)])
  expect is_weak_match(cues, 0, Speech(heard), 10_000) == (extra == 0)
}
