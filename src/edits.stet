// Works out where each break falls among the cues, and how sure that is.
//
// Many cues vote for a stretch's offset, but only a few for its edge. A cue from a cut scene may
// well cover the speech of the cue that really comes next, and then the two score about the same.
import ./pins
import ./plan { Stretch, are_laid_out, covered, covered_adds_up, total_overlap }
import ./search { Search, cues_in_order }
import ./timeline { Span }

// The cues from `from` up to `to`, between two stretches. It's empty if no cue is removed.
pub data Gap { from: Int, to: Int }

fn Gap.holds(self, other: Gap) -> Bool { @from <= other.from and other.to <= @to }

// `overlap` is that of both stretches, and `removed` is the total length of the cues in the gap.
data Candidate { gap: Gap, overlap: Int, removed: Int }

// The overlap of two stretches, if the cues from `from` up to `to` are between them.
spec fn overlap_around(
  search: Search,
  earlier: Stretch,
  later: Stretch,
  from: Int,
  to: Int,
) -> Int {
  covered(search.cues, search.speech, earlier.from, from, earlier.offset)
    + covered(search.cues, search.speech, to, later.to, later.offset)
}

// Whether it leaves each stretch a cue, keeps them apart, and has its true overlap.
spec fn Candidate.joins(self, search: Search, earlier: Stretch, later: Stretch) -> Bool {
  earlier.from < @gap.from <= @gap.to < later.to
    and fits(search, @gap.from, earlier.offset, @gap.to, later.offset)
    and @overlap == overlap_around(search, earlier, later, @gap.from, @gap.to)
}

// Whether it's as good as the planned break, and removes no other cues.
spec fn Candidate.matches(self, earlier: Stretch, later: Stretch, planned: Int) -> Bool {
  @overlap >= planned and @gap.from == earlier.to and @gap.to <= later.from
}

// Moves each break to the best fit among the places that score the same, which is the one that
// leaves the least of the cues over silence. Returns the cues that each break may have removed or
// put on the wrong side. Those stop short of any pinned cue.
pub fn settle_breaks(search: Search, edit stretches: [Stretch]) -> List<Gap> {
  spec planned = total_overlap(old stretches, search.cues, search.speech)
  proved require are_laid_out(stretches, search.cues, search.offsets.step)
  claim are_laid_out(stretches, search.cues, search.offsets.step)
  claim total_overlap(stretches, search.cues, search.speech) >= planned

  var doubts = List<Gap>()
  for index in 1..stretches.size {
    invariant total_overlap(stretches, search.cues, search.speech) >= planned

    (earlier, later) = (stretches[index - 1], stretches[index])
    candidates = keeping_pins(candidates_between(search, earlier, later), search, earlier, later)
    best = candidates.max_by(candidate => (candidate.overlap, candidate.removed))
      else panic("the plan's break fits")
    stretches[index - 1] = Stretch { ..earlier, to: best.gap.from }
    stretches[index] = Stretch { ..later, from: best.gap.to }

    margin = doubt_margin(search, stretches[index - 1..index + 1])
    unpinned = Gap {
      from: (pins.between(search.pins, 0, best.gap.from).last()?.cue else -1) + 1,
      to: pins.next(search.pins, best.gap.to)?.cue else later.to,
    }

    var doubt = best.gap
    for candidate in candidates {
      if candidate.overlap < best.overlap - margin or not unpinned.holds(candidate.gap) { continue }
      doubt = Gap { from: min(doubt.from, candidate.gap.from), to: max(doubt.to, candidate.gap.to) }
    }

    doubts.push(doubt)
  }

  doubts
}

// The candidates that remove no pinned cue, and move none to an offset that its pin doesn't allow.
fn keeping_pins(
  take candidates: List<Candidate>,
  search: Search,
  earlier: Stretch,
  later: Stretch,
) -> List<Candidate> {
  claim every candidate in result { (old candidates).has(candidate) }
  claim every candidate in old candidates {
    if candidate.gap.from == earlier.to and candidate.gap.to <= later.from { result.has(candidate) }
  }

  last_fixed = pins.between(search.pins, earlier.from, earlier.to)
    .last_where(pin => not pin.allows(search.cues, later.offset))
  first_fixed = pins.between(search.pins, later.from, later.to)
    .first_where(pin => not pin.allows(search.cues, earlier.offset))
  movable = Gap { from: (last_fixed?.cue else -1) + 1, to: first_fixed?.cue else later.to }
  planned = Gap { from: earlier.to, to: later.from }
  if not (movable.holds(planned) and planned.spares_pins(search)) {
    panic("the plan has lost a pin")
  }

  candidates.retain(candidate => movable.holds(candidate.gap) and candidate.gap.spares_pins(search))
  candidates
}

fn Gap.spares_pins(self, search: Search) -> Bool {
  (pins.next(search.pins, @from)?.cue else search.cues.size) >= @to
}

// How much overlap another place for a break may lose, and still be plausible. A rough match leaves
// more room for chance, so this is what 16 average cues spend over silence, from 2 to 6 seconds.
// The numbers were chosen on the films of test/films.py, where 2 seconds often missed a cut cue.
fn doubt_margin(search: Search, stretches: [Stretch]) -> Int {
  var count = 0, silence = 0
  for stretch in stretches {
    cues = search.cues[stretch.from..stretch.to]
    count += cues.size
    silence += cues.sum(cue => cue.length()) - stretch.overlap(search)
  }

  (16 * silence / count).clamp(2000, 6000)
}

// Each way to share the cues between two stretches, keeping their offsets. A gap has either as few
// cues as will fit, or no more than the scene that was cut could have held.
fn candidates_between(search: Search, earlier: Stretch, later: Stretch) -> List<Candidate> {
  spec planned = overlap_around(search, earlier, later, earlier.to, later.from)
  proved require earlier.fits_before(later, search.cues, search.offsets.step)
  claim every candidate in result { candidate.joins(search, earlier, later) }
  claim any candidate in result { candidate.matches(earlier, later, planned) }

  (cues, first, last) = (search.cues[..], earlier.from, later.to)
  before = running_overlaps(search, first, last, earlier.offset)
  after = running_overlaps(search, first, last, later.offset)
  cut_length = earlier.offset - later.offset

  var candidates = List<Candidate>()
  spec var found = 0
  for from in first + 1..last {
    invariant from <= earlier.to
      or (0 <= found < candidates.size and candidates[found].matches(earlier, later, planned))

    first_fit = first_fitting(search, Stretch { ..earlier, to: from }, later)
    spec found = if from == earlier.to { candidates.size } else { found }
    proof if from == earlier.to {
      covered_adds_up(cues, search.speech, first_fit, later.from, last, later.offset)
    }

    var removed = cues[from..first_fit].sum(cue => cue.length())
    for to in first_fit..last {
      invariant if from == earlier.to and to == first_fit {
        found == candidates.size
      } else {
        from < earlier.to
          or (0 <= found < candidates.size and candidates[found].matches(earlier, later, planned))
      }

      overlap = before[from - first] + after[last - first] - after[to - first]
      candidate = Candidate { gap: Gap { from, to }, overlap, removed }
      prove candidate.joins(search, earlier, later) by {
        covered_adds_up(cues, search.speech, first, to, last, later.offset)
      }

      candidates.push(candidate)
      if cues[to].end - cues[from].start > cut_length { break }
      removed += cues[to].length()
    }
  }

  candidates
}

// The first cue after the earlier stretch that could begin the later one, or else that one's end.
fn first_fitting(search: Search, earlier: Stretch, later: Stretch) -> Size {
  claim earlier.to <= result <= later.to
  claim every from in earlier.to..later.to {
    (from >= result) == fits(search, earlier.to, earlier.offset, from, later.offset)
  }

  step = search.offsets.step
  free_from = search.end_cell(search.cues[earlier.to - 1].shifted(earlier.offset)) * step
  count =
    search.cues[earlier.to..later.to].partition_point(cue => cue.start + later.offset < free_from)
  prove every from in earlier.to..later.to {
    (from >= earlier.to + count) == fits(search, earlier.to, earlier.offset, from, later.offset)
  } by {
    prove (from >= earlier.to + count) == (search.cues[from].start + later.offset >= free_from)
  }

  earlier.to + count
}

// Whether a stretch that ends with the cue before `to` leaves room for one that begins at `from`.
spec fn fits(search: Search, to: Int, earlier_offset: Int, from: Int, later_offset: Int) -> Bool {
  (some(last), some(first)) = (search.cues.get(to - 1), search.cues.get(from)) else return false
  (last.end + earlier_offset).ceil_div(search.offsets.step)
    <= (first.start + later_offset).floor_div(search.offsets.step)
}

// Item n is the overlap of the first n of the cues from `from` up to `to`.
fn running_overlaps(search: Search, from: Size, to: Size, offset: Int) -> List<Int> {
  claim result.size == to - from + 1
  claim every n in 0..result.size {
    result[n] == covered(search.cues, search.speech, from, from + n, offset)
  }

  var totals: List<Int> = [0]
  for index, cue in search.cues[from..to] {
    totals.push(totals[index] + search.speech.overlap(cue.shifted(offset)))
  }

  totals
}
