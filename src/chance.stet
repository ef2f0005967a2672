// Finds the stretches that may fit the speech only by chance.
//
// Among thousands of offsets, some will suit any few dozen cues. Where there's speech to spare, the
// best plan may put a cut scene's cues on it, and take the cues that follow along too. What gives
// such a stretch away is that an unrelated offset suits it nearly as well.
import parallel
import ./overlap { Offsets, Scratch, add_overlaps, batch }
import ./speech { Speech }
import ./timeline { Span, Time }

// The other offsets are this far apart. They're far enough from the stretch's own to put its cues
// on other speech, and go as far as is needed for a fair sample.
const spacing = 250
const nearest = 3000
const farthest = 20 * 60_000

// In films like those of test/chance.py, none of 2,000 chance matches had so large a lead.
const safe_lead = 15_000

// Whether another offset comes close to this one's overlap. A rough match leaves more room for
// chance, so that's within the time that the cues spend over silence, up to the safe lead.
pub fn is_weak_match(cues: [Span], offset: Int, speech: Speech, max_offset: Time) -> Bool {
  silence = cues.sum(cue => cue.length() - speech.overlap(cue.shifted(offset)))
  allowed = silence + min(silence, safe_lead)
  batches = other_offsets(offset, max_offset)
  parallel.map(batches, offsets => any_fits(cues, offsets, speech, allowed)).has(true)
}

fn other_offsets(offset: Int, max_offset: Time) -> List<Offsets> {
  back = min(max_offset + offset, farthest) / spacing * spacing
  on = min(max_offset - offset, farthest)
  in_batches(offset - back, offset - nearest) + in_batches(offset + nearest, offset + on)
}

fn in_batches(lowest: Int, highest: Int) -> List<Offsets> {
  var batches = List<Offsets>()
  for first in lowest..=highest by batch * spacing {
    batches.push(Offsets {
      first,
      step: spacing,
      count: min((highest - first) / spacing + 1, batch),
    })
  }

  batches
}

// Whether any of these offsets leaves the cues over silence for no longer than is allowed.
fn any_fits(cues: [Span], offsets: Offsets, speech: Speech, allowed: Int) -> Bool {
  var totals = List.filled(offsets.count, i32(0)), scratch = Scratch(), length = 0
  no_entries = List.filled(offsets.count, i32(0))
  for cue in cues {
    moved = cue.shifted(offsets.first)
    spans = speech.between(moved.start, cue.end + offsets.last())
    add_overlaps(edit totals, no_entries, 0, moved, spans, offsets.step, edit scratch)
    length += cue.length()
    if totals.all(total => length - total > allowed) { return false }
  }

  true
}
