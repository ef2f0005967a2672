// Writes the list of suspected edits, for the person who checks the result.
part proofs/report

import printf
import ./alignment { Alignment }
import ./plan { Stretch }
import ./ranges { CueNumbers, line_ranges }
import ./review { Reason }
import ./rulings { Ruling }
import ./speech { Speech }
import ./speed { Speed }
import ./srt { Cue, Subtitles }
import ./timeline { Timing, clock, clock_text }

// What became of one cue. Its rank is its position among the alignment's cues, unless it was cut.
pub data Outcome { cue: read Cue, rank: Int?, timing: Timing, reason: Reason? }

// Whether the list has a line for the cue as a removed one, with its new time and its old one.
pub spec fn lists_removed(report: [u8], cue: Cue, timing: Timing) -> Bool {
  report.contains("\n  ".bytes + entry("removed      ", cue, timing))
}

// The same, as a very long one.
pub spec fn lists_very_long(report: [u8], cue: Cue, timing: Timing) -> Bool {
  report.contains("\n  ".bytes + entry("very long    ", cue, timing))
}

pub spec fn warns_of_length(report: [u8]) -> Bool {
  report.starts_with("Warning: check the end time of ")
}

spec fn entry(label: [u8], cue: Cue, timing: Timing) -> [u8] {
  opaque

  clock(timing.start)
    + "  ".bytes
    + label
    + "  cue ".bytes
    + signed_decimal(cue.number)
    + ", was ".bytes
    + clock(cue.timing.start)
    + ": ".bytes
}

// There's an outcome for each cue, in order of time. There are rulings if there's a pins file.
pub fn text(
  outcomes: [Outcome],
  alignment: Alignment,
  subtitles: Subtitles,
  speech: Speech,
  rulings: [Ruling]?,
) -> Text {
  claim every outcome in outcomes {
    if outcome.reason == :removed { lists_removed(result.bytes, outcome.cue, outcome.timing) }
  }

  claim every outcome in outcomes {
    if outcome.reason == :very_long { lists_very_long(result.bytes, outcome.cue, outcome.timing) }
  }

  claim warns_of_length(result.bytes)
    == (any outcome in outcomes { outcome.cue.timing.is_very_long() })

  numbers = CueNumbers(subtitles.cues.map(cue => cue.number))
  passages = passages_of(alignment.stretches, outcomes, numbers)
  stretches =
    section("Stretches", passages.map(passage => stretch_line(passage, alignment, speech)))
  edits = section(
    "Suspected edits",
    List.filled_by(passages.size - 1, i => edit_line(passages[i], passages[i + 1])),
  )
  reviews = section("Cues to review", outcomes.filter_map(review_line))
  prove every outcome in outcomes {
    if outcome.reason == :removed { lists_removed(reviews.bytes, outcome.cue, outcome.timing) }
  }

  rest = speech_warning(speech)
    + poor_match_warning(outcomes)
    + heading(alignment.speed, subtitles, rulings)
    + stretches
    + edits
    + reviews
  proof other_openings_differ(rest.bytes)
  length_warning(outcomes, numbers) + rest
}

// It's empty if no cue is very long. It goes by length and not by reason, to name removed cues too.
fn length_warning(outcomes: [Outcome], numbers: CueNumbers) -> Text {
  claim if outcomes.any(outcome => outcome.cue.timing.is_very_long()) {
    warns_of_length(result.bytes)
  } else {
    result.is_empty()
  }

  long = outcomes.filter(outcome => outcome.cue.timing.is_very_long())
  if long.is_empty() { return "" }
  "Warning: check the end time of {name_all(numbers, long)}. "
    + "A cue over a minute long can move or remove the others.\n\n"
}

// It's empty if no interval is very long.
fn speech_warning(speech: Speech) -> Text {
  claim result.is_empty() or result.bytes.starts_with("Warning: check line")

  if speech.long_lines.is_empty() { return "" }
  "Warning: check {line_ranges(speech.long_lines)} of the speech. "
    + "An interval over a minute long can hide an edit.\n\n"
}

// It's empty unless the match is poor. Even another film's speech has a best plan, which follows
// chance matches through many breaks.
fn poor_match_warning(outcomes: [Outcome]) -> Text {
  claim result.is_empty() or result.bytes.starts_with("Warning: over a third")

  uncut = outcomes.count(outcome => outcome.rank is not none)
  to_review = outcomes.count(outcome => outcome.rank is not none and outcome.reason is not none)
  if 3 * to_review <= uncut { return "" }
  "Warning: over a third of the cues need review. Check that the speech is from this film,\n"
    + "and that --max-offset is large enough.\n\n"
}

fn heading(speed: Speed, subtitles: Subtitles, rulings: [Ruling]?) -> Text {
  claim result.bytes.starts_with("Speed")

  multiplier = F64(speed.numerator) / F64(speed.denominator)
  var lines = "Speed: times multiplied by {speed} ({multiplier.to_fixed(6)})\n"
  if rulings is some(given) {
    pinned = given.count(ruling => ruling is :pinned(_, _))
    lines += "Pins: {pinned} pinned, {given.count(ruling => ruling is :cut)} cut\n"
  }

  if subtitles.is_renumbered {
    lines += "Cues are numbered here by their place in the file, as its own numbers repeat.\n"
  }

  lines
}

fn section(title: Str, lines: [Text]) -> Text {
  claim every line in lines { result.bytes.contains("\n  ".bytes + line.bytes) }

  var written = "\n{title}: {lines.size}"
  for line in lines { written.add("\n  {line}") }

  written + "\n"
}

// A stretch, with its cues as the list knows them.
data Passage {
  stretch: Stretch,
  cues: Text,          // such as "cues 1-3, 5"
  last: read Outcome,  // that of its last cue
  skipped: Text?,      // the cues between it and the stretch before, if there are any
}

fn passages_of(stretches: [Stretch], outcomes: [Outcome], numbers: CueNumbers) -> List<Passage> {
  var passages = List<Passage>(), rest = outcomes
  for stretch in stretches {
    first = rest.find_where(outcome => outcome.rank == stretch.from) else panic("it has a cue")
    last = rest.find_where(outcome => outcome.rank == stretch.to - 1) else panic("it has a cue")
    passages.push(Passage {
      stretch,
      cues: name_all(numbers, rest[first..last + 1].filter(outcome => outcome.rank is not none)),
      last: rest[last],
      skipped: if first > 0 { name_all(numbers, rest[..first]) } else { none },
    })

    rest = rest[last + 1..]
  }

  passages
}

fn stretch_line(passage: Passage, alignment: Alignment, speech: Speech) -> Text {
  Stretch { from, to, offset } = passage.stretch
  spans = alignment.cues[from..to]
  overlap = spans.sum(span => speech.overlap(span.shifted(offset)))
  percent = 100 * overlap / spans.sum(span => span.length())
  sign = if offset < 0 { "-" } else { "+" }
  "{passage.cues}: offset {sign}{seconds(offset.abs())}, overlap {seconds(overlap)} ({percent}%)"
}

fn edit_line(earlier: Passage, later: Passage) -> Text {
  last = earlier.last
  jump = later.stretch.offset - earlier.stretch.offset
  kind = if jump < 0 { "cut" } else { "added" }
  line = "{clock_text(last.timing.end)}  {seconds(jump.abs())} {kind} after cue {last.cue.number}"
  if later.skipped is some(cues) { "{line}, removing {cues}" } else { line }
}

fn review_line(outcome: Outcome) -> Text? {
  claim if outcome.reason == :removed {
    result is some(line)
      and line.bytes.starts_with(entry("removed      ", outcome.cue, outcome.timing))
  }

  claim if outcome.reason == :very_long {
    result is some(line)
      and line.bytes.starts_with(entry("very long    ", outcome.cue, outcome.timing))
  }

  reason = try outcome.reason
  cue = outcome.cue
  quote = printf.replace_control_chars(cue.lines.map(line => line.utf8_lossy()).join(" / "))
  label = reason.label.pad_end(13)
  (now, was) = (clock_text(outcome.timing.start), clock_text(cue.timing.start))
  opening = "{now}  {label}  cue {cue.number}, was {was}: "
  prove if reason is :removed { label.bytes == "removed      ".bytes }
  prove if reason is :very_long { label.bytes == "very long    ".bytes }

  opening + quote
}

fn name_all(numbers: CueNumbers, outcomes: [Outcome]) -> Text {
  numbers.cue_ranges(outcomes.map(outcome => outcome.cue.number))
}

fn seconds(ms: Size) -> Text { "{ms / 1000}.{(ms % 1000).zero_pad(3)} s" }
