// Writes the list of suspected edits, for the person who checks the result.
import printf
import ./alignment { Alignment }
import ./plan { Stretch }
import ./review { Reason }
import ./speech { Speech }
import ./srt { Cue }
import ./timeline { Timing, clock_text }

// What became of one cue.
pub data Outcome { cue: read Cue, timing: Timing, reason: Reason? }

// The outcomes are in order of time, as the alignment's cues are.
pub fn text(alignment: Alignment, outcomes: [Outcome], speech: Speech) -> Text {
  stretches = alignment.stretches
  multiplier = F64(alignment.speed.numerator) / F64(alignment.speed.denominator)
  var report = "Speed: times multiplied by {alignment.speed} ({multiplier.to_fixed(6)})\n"
  report += section(
    "Stretches",
    stretches.map(stretch => stretch_line(stretch, alignment, outcomes, speech)),
  )
  report += section(
    "Suspected edits",
    List.filled_by(stretches.size - 1, i => edit_line(stretches[i], stretches[i + 1], outcomes)),
  )
  reviews = outcomes.filter_map(review_line)
  report += section("Cues to review", reviews)

  // Even another film's speech has a best plan, which follows chance matches through many breaks.
  if 3 * reviews.size > outcomes.size { poor_match_warning + report } else { report }
}

const poor_match_warning = """
  Warning: over a third of the cues need review. Check that the speech is from this film,
  and that --max-offset is large enough.


  """

fn section(title: Str, lines: [Text]) -> Text {
  var written = "\n{title}: {lines.size}\n"
  for line in lines { written.add("  {line}\n") }
  written
}

fn stretch_line(
  stretch: Stretch,
  alignment: Alignment,
  outcomes: [Outcome],
  speech: Speech,
) -> Text {
  spans = alignment.cues[stretch.from..stretch.to]
  overlap = spans.sum(span => speech.overlap(span.shifted(stretch.offset)))
  percent = 100 * overlap / spans.sum(span => span.length())
  sign = if stretch.offset < 0 { "-" } else { "+" }
  "{cue_range(outcomes[stretch.from..stretch.to])}: offset {sign}{seconds(stretch.offset.abs())}, "
    + "overlap {seconds(overlap)} ({percent}%)"
}

fn edit_line(earlier: Stretch, later: Stretch, outcomes: [Outcome]) -> Text {
  last = outcomes[earlier.to - 1]
  jump = later.offset - earlier.offset
  kind = if jump < 0 { "cut" } else { "added" }
  line = "{clock_text(last.timing.end)}  {seconds(jump.abs())} {kind} after cue {last.cue.number}"
  removed = outcomes[earlier.to..later.from]
  if removed.is_empty() { line } else { "{line}, removing {cue_range(removed)}" }
}

fn review_line(outcome: Outcome) -> Text? {
  reason = try outcome.reason
  cue = outcome.cue
  quote = printf.replace_control_chars(cue.lines.map(line => line.utf8_lossy()).join(" / "))
  "{clock_text(outcome.timing.start)}  {reason.label.pad_end(13)}  "
    + "cue {cue.number}, was {clock_text(cue.timing.start)}: {quote}"
}

fn cue_range(outcomes: [Outcome]) -> Text {
  first = outcomes[0].cue.number
  last = outcomes[outcomes.size - 1].cue.number
  if outcomes.size == 1 { "cue {first}" } else { "cues {first}-{last}" }
}

fn seconds(ms: Size) -> Text { "{ms / 1000}.{(ms % 1000).zero_pad(3)} s" }
