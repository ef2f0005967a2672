// Works out where each break falls among the cues, and how sure that is.
//
// Many cues vote for a stretch's offset, but only a few for its edge. A cue from a cut scene may
// well cover the speech of the cue that really comes next, and then the two score about the same.
import ./plan { Stretch }
import ./search { Search }
import ./timeline { Span }

// The cues from `from` up to `to`, between two stretches. It's empty if no cue is removed.
pub data Gap { from: Int, to: Int }

// `overlap` is that of both stretches, and `removed` is the total length of the cues in the gap.
data Candidate { gap: Gap, overlap: Int, removed: Int }

// Moves each break to the best fit among the places that score the same, which is the one that
// leaves the least of the cues over silence. Returns the cues that each break may have removed or
// put on the wrong side.
pub fn settle_breaks(search: Search, edit stretches: [Stretch]) -> List<Gap> {
  var doubts = List<Gap>()
  for index in 1..stretches.size {
    (earlier, later) = (stretches[index - 1], stretches[index])
    candidates = candidates_between(search, earlier, later)
    best = candidates.max_by(candidate => (candidate.overlap, candidate.removed))
      else panic("the plan's break fits")
    stretches[index - 1] = Stretch { ..earlier, to: best.gap.from }
    stretches[index] = Stretch { ..later, from: best.gap.to }

    margin = doubt_margin(search, stretches[index - 1..index + 1])
    var doubt = best.gap
    for candidate in candidates {
      if candidate.overlap < best.overlap - margin { continue }
      doubt = Gap { from: min(doubt.from, candidate.gap.from), to: max(doubt.to, candidate.gap.to) }
    }

    doubts.push(doubt)
  }

  doubts
}

// How much overlap another place for a break may lose, and still be plausible. A rough match leaves
// more room for chance, so this is what 16 average cues spend over silence, from 2 to 6 seconds.
// The numbers were chosen on the films of test/films.py, where 2 seconds often missed a cut cue.
fn doubt_margin(search: Search, stretches: [Stretch]) -> Int {
  var count = 0, silence = 0
  for stretch in stretches {
    cues = search.cues[stretch.from..stretch.to]
    count += cues.size
    silence += cues.sum(cue => cue.length()) - stretch.overlap(search)
  }

  (16 * silence / count).clamp(2000, 6000)
}

// Each way to share the cues between two stretches, keeping their offsets. A gap has either as few
// cues as will fit, or no more than the scene that was cut could have held.
fn candidates_between(search: Search, earlier: Stretch, later: Stretch) -> List<Candidate> {
  cues = search.cues[earlier.from..later.to]
  before = running_overlaps(search, cues, earlier.offset)
  after = running_overlaps(search, cues, later.offset)
  cut_length = earlier.offset - later.offset

  var candidates = List<Candidate>()
  for from in 1..cues.size {
    free_cell = search.end_cell(cues[from - 1].shifted(earlier.offset))
    first_fit = from + cues[from..].partition_point(
      cue => search.start_cell(cue.shifted(later.offset)) < free_cell
    )
    var removed = cues[from..first_fit].sum(cue => cue.length())
    for to in first_fit..cues.size {
      gap = Gap { from: earlier.from + from, to: earlier.from + to }
      candidates.push(Candidate {
        gap,
        overlap: before[from] + after[cues.size] - after[to],
        removed,
      })

      if cues[to].end - cues[from].start > cut_length { break }
      removed += cues[to].length()
    }
  }

  candidates
}

// Item n is the overlap of the first n cues.
fn running_overlaps(search: Search, cues: [Span], offset: Int) -> List<Int> {
  var totals: List<Int> = [0]
  for index, cue in cues {
    totals.push(totals[index] + search.speech.overlap(cue.shifted(offset)))
  }

  totals
}
