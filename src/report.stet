// Writes the list of suspected edits, for the person who checks the result.
import printf
import ./alignment { Alignment }
import ./plan { Stretch }
import ./ranges { CueNumbers, line_ranges }
import ./review { Reason, is_very_long }
import ./rulings { Ruling }
import ./speech { Speech }
import ./srt { Cue }
import ./timeline { Timing, clock, clock_text }

// What became of one cue.
pub data Outcome { cue: read Cue, ruling: Ruling = :free, timing: Timing, reason: Reason? }

// Whether the list has a line for the cue as a removed one, with its new time and its old one.
pub spec fn lists_removed(report: [u8], cue: Cue, timing: Timing) -> Bool {
  report.contains("\n  ".bytes + entry("removed      ", cue, timing))
}

// The same, as a very long one.
pub spec fn lists_very_long(report: [u8], cue: Cue, timing: Timing) -> Bool {
  report.contains("\n  ".bytes + entry("very long    ", cue, timing))
}

pub spec fn warns_of_length(report: [u8]) -> Bool {
  report.starts_with("Warning: check the end time of ")
}

spec fn entry(label: [u8], cue: Cue, timing: Timing) -> [u8] {
  opaque

  clock(timing.start)
    + "  ".bytes
    + label
    + "  cue ".bytes
    + signed_decimal(cue.number)
    + ", was ".bytes
    + clock(cue.timing.start)
    + ": ".bytes
}

// The outcomes are in order of time, as the alignment's cues are. It has all but the cut ones.
pub fn text(
  alignment: Alignment,
  outcomes: [Outcome],
  speech: Speech,
  is_renumbered: Bool,
  has_pins_file: Bool,
) -> Text {
  claim every outcome in outcomes {
    if outcome.reason == :removed { lists_removed(result.bytes, outcome.cue, outcome.timing) }
  }

  claim every outcome in outcomes {
    if outcome.reason == :very_long { lists_very_long(result.bytes, outcome.cue, outcome.timing) }
  }

  claim warns_of_length(result.bytes)
    == (any outcome in outcomes { is_very_long(outcome.cue.timing) })

  stretches = alignment.stretches
  places = List.filled_by(outcomes.size, i => i).filter(i => outcomes[i].ruling is not :cut)
  cut = outcomes.size - places.size
  numbers = CueNumbers(outcomes.map(outcome => outcome.cue.number))
  multiplier = F64(alignment.speed.numerator) / F64(alignment.speed.denominator)
  var report = "Speed: times multiplied by {alignment.speed} ({multiplier.to_fixed(6)})\n"
  pinned = outcomes.count(outcome => outcome.ruling is :pinned(_, _))
  if has_pins_file { report += "Pins: {pinned} pinned, {cut} cut\n" }
  if is_renumbered {
    report += "Cues are numbered here by their place in the file, as its own numbers repeat.\n"
  }

  report += section(
    "Stretches",
    stretches.map(stretch => stretch_line(stretch, alignment, outcomes, places, numbers, speech)),
  )
  report += section(
    "Suspected edits",
    List.filled_by(
      stretches.size - 1,
      i => edit_line(stretches[i], stretches[i + 1], outcomes, places, numbers),
    ),
  )
  reviews = outcomes.filter_map(review_line)
  to_review = section("Cues to review", reviews)
  prove every outcome in outcomes {
    if outcome.reason == :removed { lists_removed(to_review.bytes, outcome.cue, outcome.timing) }
  }

  // Even another film's speech has a best plan, which follows chance matches through many breaks.
  is_poor = 3 * (reviews.size - cut) > outcomes.size - cut
  opening = if is_poor { poor_match_warning + report } else { report }

  // These are the first bytes at which each opening differs from the warning about cues.
  rest = speech_warning(speech) + opening
  prove rest.size > 15 and (rest[0] == 'S' or rest[9] == 'o' or rest[15] == 'l')

  length_warning(outcomes, numbers) + rest + to_review
}

// It's empty if no cue is very long. It goes by length and not by reason, to name removed cues too.
fn length_warning(outcomes: [Outcome], numbers: CueNumbers) -> Text {
  claim if outcomes.any(outcome => is_very_long(outcome.cue.timing)) {
    warns_of_length(result.bytes)
  } else {
    result.is_empty()
  }

  long = outcomes.filter(outcome => is_very_long(outcome.cue.timing))
  if long.is_empty() { return "" }
  "Warning: check the end time of {name_all(numbers, long)}. "
    + "A cue over a minute long can move or remove the others.\n\n"
}

// It's empty if no interval is very long.
fn speech_warning(speech: Speech) -> Text {
  claim result.is_empty() or result.bytes.starts_with("Warning: check line")

  if speech.long_lines.is_empty() { return "" }
  "Warning: check {line_ranges(speech.long_lines)} of the speech. "
    + "An interval over a minute long can hide an edit.\n\n"
}

const poor_match_warning = """
  Warning: over a third of the cues need review. Check that the speech is from this film,
  and that --max-offset is large enough.


  """

fn section(title: Str, lines: [Text]) -> Text {
  claim every line in lines { result.bytes.contains("\n  ".bytes + line.bytes) }

  var written = "\n{title}: {lines.size}"
  for line in lines { written.add("\n  {line}") }

  written + "\n"
}

// The places say which outcome is that of each of the alignment's cues.
fn stretch_line(
  stretch: Stretch,
  alignment: Alignment,
  outcomes: [Outcome],
  places: [Int],
  numbers: CueNumbers,
  speech: Speech,
) -> Text {
  spans = alignment.cues[stretch.from..stretch.to]
  overlap = spans.sum(span => speech.overlap(span.shifted(stretch.offset)))
  percent = 100 * overlap / spans.sum(span => span.length())
  sign = if stretch.offset < 0 { "-" } else { "+" }
  name_all(numbers, places[stretch.from..stretch.to].map(place => outcomes[place]))
    + ": offset {sign}{seconds(stretch.offset.abs())}, overlap {seconds(overlap)} ({percent}%)"
}

fn edit_line(
  earlier: Stretch,
  later: Stretch,
  outcomes: [Outcome],
  places: [Int],
  numbers: CueNumbers,
) -> Text {
  last = outcomes[places[earlier.to - 1]]
  jump = later.offset - earlier.offset
  kind = if jump < 0 { "cut" } else { "added" }
  line = "{clock_text(last.timing.end)}  {seconds(jump.abs())} {kind} after cue {last.cue.number}"
  removed = outcomes[places[earlier.to - 1] + 1..places[later.from]]
  if removed.is_empty() { line } else { "{line}, removing {name_all(numbers, removed)}" }
}

fn review_line(outcome: Outcome) -> Text? {
  claim if outcome.reason == :removed {
    result is some(line)
      and line.bytes.starts_with(entry("removed      ", outcome.cue, outcome.timing))
  }

  claim if outcome.reason == :very_long {
    result is some(line)
      and line.bytes.starts_with(entry("very long    ", outcome.cue, outcome.timing))
  }

  reason = try outcome.reason
  cue = outcome.cue
  quote = printf.replace_control_chars(cue.lines.map(line => line.utf8_lossy()).join(" / "))
  label = reason.label.pad_end(13)
  (now, was) = (clock_text(outcome.timing.start), clock_text(cue.timing.start))
  heading = "{now}  {label}  cue {cue.number}, was {was}: "
  prove if reason is :removed { label.bytes == "removed      ".bytes }
  prove if reason is :very_long { label.bytes == "very long    ".bytes }

  heading + quote
}

fn name_all(numbers: CueNumbers, outcomes: [Outcome]) -> Text {
  numbers.cue_ranges(outcomes.map(outcome => outcome.cue.number))
}

fn seconds(ms: Size) -> Text { "{ms / 1000}.{(ms % 1000).zero_pad(3)} s" }
