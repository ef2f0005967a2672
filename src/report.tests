// Reads the list back as its user would, and compares every figure in it with the retimed file.
import random
import ./alignment { Settings }
import ./exhaustive
import ./plain
import ./repair { repair }
import ./speed { Speed }
import ./timeline { Span }

// A cue's place and the number that the list would call it by, and its times in the file that was
// given and in the one that was written.
data Entry { place: Int, number: Int, ruling: Ruling, before: Timing, after: Timing }

data ListedStretch { entries: List<Entry>, offset: Int }

fn between(line: Str, opening: Str, closing: Str) -> Str {
  rest = line.cut_text(opening).1 else panic("the line lacks a part")
  if closing.is_empty() { rest } else { rest.cut_text(closing).0 }
}

fn number_in(text: Str) -> Int {
  text.replace(".", "").to_int() else panic("that's no number")
}

fn lines_under(title: Str, listing: Str) -> List<Text> {
  lines = between(listing, "\n{title}: ", "\n\n").lines()
  expect number_in(lines[0]) == lines.size - 1
  lines[1..].map(line => "{line.trim()}")
}

// The first and the last number of each range in a text such as "cues 1-3, 5".
fn ranges_in(text: Str) -> List<(Int, Int)> {
  between(text, " ", "").split_text(", ").map(range => {
    (first, last) = range.cut('-')
    (number_in(first), number_in(last else first))
  })
}

// The cues that such a text names.
fn named(ranges: Str, entries: [Entry]) -> List<Entry> {
  pairs = ranges_in(ranges)
  found = entries.filter(entry => pairs.any(((first, last)) => first <= entry.number <= last))
  expect ranges.starts_with(if found.size == 1 { "cue " } else { "cues " })
  found
}

// Where a cue would be at this speed and offset, if time could be negative.
fn moved(cue: Timing, speed: Speed, offset: Int) -> Span {
  [start, end] = [cue.start, cue.end].map(time => {
    (2 * time * speed.numerator + speed.denominator) / (2 * speed.denominator) + offset
  }) else panic("there are two")

  Span { start, end: max(end, start + 1) }
}

// There's no need to count through the silence after the last speech, which may last hours.
fn spoken_in(timing: Timing, spoken: [Span]) -> Int {
  end = min(timing.end, spoken[spoken.size - 1].end)
  if timing.start < end { plain.overlap(Span { start: timing.start, end }, 0, spoken) } else { 0 }
}

fn Entry.is_over_a_minute(self) -> Bool { @before.end > @before.start + 60_000 }

fn expect_stretch(line: Str, entries: [Entry], speed: Speed, spoken: [Span]) -> ListedStretch {
  members = named(line.cut(':').0, entries)
  offset = number_in(between(line, "offset ", " s"))
  var overlap = 0, length = 0
  for entry in members {
    span = moved(entry.before, speed, offset)
    length += span.length()
    if span.end <= 0 { continue }
    expect entry.after == Timing { start: max(span.start, 0), end: span.end }
    overlap += spoken_in(entry.after, spoken)
  }

  expect number_in(between(line, "overlap ", " s")) == overlap
  expect number_in(between(line, "(", "%")) == 100 * overlap / length
  ListedStretch { entries: members, offset }
}

// Returns the cues that the edit removes.
fn expect_edit(
  line: Str,
  earlier: ListedStretch,
  later: ListedStretch,
  entries: [Entry],
) -> List<Entry> {
  last = earlier.entries[earlier.entries.size - 1]
  expect line.starts_with("{clock_text(last.after.end)}  ")
  expect number_in(between(line, "after cue ", ",")) == last.number
  jump = number_in(between(line, "  ", " s"))
  expect later.offset - earlier.offset == if line.contains(" s cut ") { -jump } else { jump }
  if line.contains("removing") { named(between(line, "removing ", ""), entries) } else { [] }
}

// The entries are in order of time. Returns how many cues the edits remove.
fn expect_true_list(listing: Str, entries: [Entry], speed: Speed, spoken: [Span]) -> Int {
  expect between(listing, "multiplied by ", " ") == "{speed}"
  stretches =
    lines_under("Stretches", listing).map(line => expect_stretch(line, entries, speed, spoken))
  edits = lines_under("Suspected edits", listing)
  expect edits.size == stretches.size - 1

  // Each cue is in one stretch or one edit. It has the offset of its stretch, if it's in one.
  // An edit also names the cut cues that are between its stretches, and nothing names the others.
  var accounted = List<Entry>(), offsets = List<Int?>()
  for index, stretch in stretches {
    if index > 0 {
      earlier = stretches[index - 1]
      removed = expect_edit(edits[index - 1], earlier, stretch, entries)
      last = entries.find(earlier.entries[earlier.entries.size - 1]) else panic("it's a cue")
      next = entries.find(stretch.entries[0]) else panic("it's a cue")
      expect removed == entries[last + 1..next]
      accounted += removed.filter(entry => entry.ruling is not :cut)
    }

    offsets.grow_to(accounted.size, none)
    accounted += stretch.entries
    offsets.grow_to(accounted.size, stretch.offset)
  }

  expect accounted == entries.filter(entry => entry.ruling is not :cut)
  cut = entries.size - accounted.size

  reviews = lines_under("Cues to review", listing)
  var listed = 0
  for entry in entries {
    stretch_offset = if accounted.find(entry) is some(index) { offsets[index] } else { none }
    span = stretch_offset.map(offset => moved(entry.before, speed, offset))
    if entry.ruling is :pinned(time, _) {
      expect span == Span { start: entry.after.start, end: entry.after.end }
      expect (entry.after.start - time).abs() <= 500
    }

    reason = reason_for(entry, span, spoken)
    if reason == "removed" { expect entry.after.end == entry.after.start + 1 }
    some(line) = reviews.first_where(line => line.contains("cue {entry.number}, ")) else {
      expect reason is none
      continue
    }

    is_free = entry.ruling is :free and reason != "removed" and reason != "very long"
    label = if is_free and line.contains("near an edit") { "near an edit" } else { reason else "" }

    expect line
      == "{clock_text(entry.after.start)}  {label.pad_end(13)}  cue {entry.number}, "
        + "was {clock_text(entry.before.start)}: Line {entry.place}"
    listed += 1
  }

  expect listed == reviews.size
  rest = after_length_warning(listing, entries)
  expect rest.starts_with(
    if 3 * (listed - cut) > entries.size - cut { "Warning: over a third" } else { "Speed" }
  )
  offsets.count(offset => offset is none)
}

// The warning has to name just the cues that are over a minute long, if there are any.
fn after_length_warning(listing: Str, entries: [Entry]) -> Text {
  long = entries.filter(entry => entry.is_over_a_minute())
  if long.is_empty() { return listing }
  ranges = between(listing, "end time of ", ".")
  expect named(ranges, entries) == long
  warning = "Warning: check the end time of {ranges}. "
    + "A cue over a minute long can move or remove the others.\n\n"
  expect listing.starts_with(warning)
  listing[warning.size..]
}

fn reason_for(entry: Entry, span: Span?, spoken: [Span]) -> Str? {
  some(whole) = span else return "removed"
  if whole.end <= 0 { return "removed" }
  if entry.is_over_a_minute() { return "very long" }
  if whole.start < 0 { return "shortened" }
  if 4 * spoken_in(entry.after, spoken) < whole.length() { "little speech" } else { none }
}

type Numbering = by_place | by_time | in_tens | missing | restarting | all_one | partly_missing

// A change of frame rate takes some of these across a minute, in each direction.
const long_lengths = [58_000, 59_999, 60_000, 60_001, 62_000, 100_000]

type LongCount = Int where 1 <= it <= 16

// Up to `long_count` cues are given a long length. With `has_pins`, some are pinned and some cut.
// Returns how many cues the edits remove.
fn expect_true_list_for(
  seed: u32,
  is_shuffled: Bool,
  numbering: Numbering,
  long_count: Int,
  has_pins: Bool = false,
) -> Int {
  truth = speed.frame_rate_speeds[seed % 7]
  clip = exhaustive.drawn_clip(seed, 24, 12, 1, truth)
  var rng = random.new(seed), ranks = List.filled_by(clip.cues.size, rank => rank)
  if is_shuffled { rng.shuffle(edit ranks) }
  numbers = List.filled_by(ranks.size, place => match numbering {
    :by_place => some(place + 1)
    :by_time => ranks[place] + 1
    :in_tens => 10 * place
    :missing => none
    :restarting => place % 9 + 1
    :all_one => 1
    :partly_missing => if place == 3 { none } else { place }
  })

  var cues = copy clip.cues
  for _ in 0..long_count {
    edit cue = cues[rng.below(cues.size)]
    cue.end = cue.start + long_lengths[rng.below(long_lengths.size)]
  }

  var file = ""
  for place, rank in ranks {
    if numbers[place] is some(number) { file.add("{number}\n") }
    file.add("{srt.timing_text(cues[rank])}\nLine {place}\n\n")
  }

  settings = Settings { speeds: [truth], max_offset: 90, step: 1 + seed % 3, penalty: 3 }
  ruled = ranks.map(rank => match if has_pins { rng.below(8) } else { 7 } {
    0 | 1 if rank > 0 => Ruling.cut

    // These clips are so short that a pin only sets the earliest start.
    2 => :pinned(max(truth.scale(cues[rank].start) + 500 + rng.between(-60, 60), 0), rank)
    else => :free
  })

  repaired =
    repair(srt.parse(file), clip.speech, settings, if has_pins { some(ruled) } else { none })
  counts = "\nPins: {ruled.count(ruling => ruling is :pinned(_, _))} pinned, {ruled.count(ruling => ruling is :cut)} cut\n"
  expect repaired.report.contains(counts) == has_pins
  written = srt.parse(repaired.retimed).cues
  is_by_place = repaired.report.contains("numbered here by their place in the file")
  if is_by_place { expect numbering is :restarting | :all_one | :partly_missing }
  entries = List.filled_by(written.size, place => Entry {
    place,
    number: if is_by_place { place + 1 } else { numbers[place] else (place + 1) },
    ruling: ruled[place],
    before: cues[ranks[place]],
    after: written[place].timing,
  })

  by_time = entries.sorted_by(entry => entry.before.start)
  expect_true_list(repaired.report, by_time, truth, clip.speech.spans)
}

test "the list agrees with the retimed file" (seed: u32, is_shuffled: Bool, numbering: Numbering) {
  _ = expect_true_list_for(seed, is_shuffled, numbering, 0)
}

test "the list calls just the cues that are over a minute long very long" (
  seed: u32,
  is_shuffled: Bool,
  numbering: Numbering,
  long_count: LongCount,
) {
  _ = expect_true_list_for(seed, is_shuffled, numbering, long_count)
}

test "the list agrees with the retimed file and the pins" (
  seed: u32,
  is_shuffled: Bool,
  numbering: Numbering,
) {
  _ = expect_true_list_for(seed, is_shuffled, numbering, seed % 3, has_pins: true)
}

test "the list agrees with the retimed file where edits remove unsorted cues" {
  numbering = each(Numbering.all)
  removed = List.filled_by(20, seed => expect_true_list_for(u32(seed), true, numbering, 0))
  expect removed.count(count => count >= 2) >= 2
}

// A line of the speech. The intervals start so close together that most of them are merged.
type SpeechLine = blank | comment | interval(start: u16, length: SpokenLength)

table SpokenLength | ms: Int {
  empty            | 0
  short            | 2000
  just_under       | 59_999
  minute           | 60_000
  just_over        | 60_001
  hour             | 3_600_000
}

test "a warning names just the intervals that are over a minute long, and nothing else changes" (
  lines: List<SpeechLine>,
) {
  newline = each("\n", "\r\n")
  var file = "1 3{newline}", intervals = plain.spans([(1000, 3000)]), long = List<Int>()
  for index, line in lines {
    if line is :comment { file.add("# 0 4000") }
    if line is :interval(from, length) {
      (start, end) = (Int(from), from + length.ms)
      file.add("{start / 1000}.{(start % 1000).zero_pad(3)} {clock_text(end)} Ann")
      if start < end { intervals.push(Span { start, end }) }
      if length is :just_over | :hour { long.push(index + 2) }
    }

    file.add(newline)
  }

  subtitles = srt.parse("00:00:01,000 --> 00:00:03,000\nHello.\n")
  settings = Settings {
    speeds: [Speed { numerator: 2, denominator: 1 }],
    max_offset: 5000,
    step: 500,
    penalty: 3,
  }

  repaired = repair(subtitles, speech.parse(file), settings)
  unnumbered = repair(subtitles, Speech(intervals), settings)
  expect repaired.retimed == unnumbered.retimed
  if long.is_empty() {
    expect repaired.report == unnumbered.report and not repaired.report.contains("of the speech.")
    return
  }

  expect repaired.report.starts_with("Warning: check line")
  ranges = between(repaired.report, "Warning: check ", " of the speech.")
  expect ranges.starts_with(if long.size == 1 { "line " } else { "lines " })
  expect ranges_in(ranges)
      .flat_map(((first, last)) => List.filled_by(last - first + 1, i => first + i))
    == long
  expect repaired.report
    == "Warning: check {ranges} of the speech. An interval over a minute long can hide an edit.\n\n"
      + unnumbered.report
}
