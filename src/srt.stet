// SubRip files. Only the times are ever written anew. Every other byte is copied from the input, so
// numbering, markup, line endings and the encoding all survive.
import unicode
import ./input { BadLine }
import ./timeline { Span, Time, Timing, clock, clock_text }

pub data Cue {
  lead: [u8],   // all the bytes between the previous cue's times and this one's
  times: [u8],  // the bytes that a new timing replaces
  number: Int,  // as the file gives it, or else the cue's position. No other cue has it
  timing: Timing,
  lines: List<[u8]> = [],  // the text, for quoting in the report
}

// If any numbers would repeat, it's renumbered: each cue's number is then its position.
pub data Subtitles { cues: List<Cue>, tail: [u8], is_renumbered: Bool }

// The two times at the start of a line, and the number of bytes that they take.
data TimingLine { start: Time, end: Time, size: Size }

const arrow = "-->"
const blanks = ascii_set(" \t")
const digits = ascii_set("0123456789")
const whole_clock_characters = ascii_set("0123456789:")
const clock_characters = ascii_set("0123456789:,.")

// Whether these bytes could only be times. They have no letter, no markup and no end of a line.
pub spec fn are_times(bytes: [u8]) -> Bool {
  every byte in bytes {
    byte is '0'..='9' | ':' | ',' | '.' | '-' | '>' | ' ' | '\t' | '\r' | 0x0c
  }
}

// Whether the cues and the tail make up the file, and only times would be replaced.
pub spec fn Subtitles.are_from(self, file: [u8]) -> Bool {
  joined(@cues) + @tail == file and every cue in @cues { are_times(cue.times) }
}

spec fn joined(cues: [Cue]) -> [u8] { cues.flat_map(cue => cue.lead + cue.times) }

// The same bytes, with these timings in place of the old times.
pub spec fn Subtitles.rewritten(self, timings: [Timing]) -> [u8] {
  rewritten(@cues, timings) + @tail
}

spec fn rewritten(cues: [Cue], timings: [Timing]) -> [u8] {
  (some(cue), some(timing)) = (cues.last(), timings.last()) else return []
  rewritten(cues[..cues.size - 1], timings[..timings.size - 1])
    + cue.lead
    + clock(timing.start)
    + " --> ".bytes
    + clock(timing.end)
}

pub fn parse(file: [u8]) -> Subtitles {
  claim if succeeds { result.are_from(file) }

  body = input.without_mark(file)
  lines = body.split_inclusive('\n')
  proof lines_rejoin(body)
  var cues = List<Cue>(), lead_start = 0, line_start = file.size - body.size
  for index, line in lines {
    invariant file[line_start..] == lines[index..].flat_map(rest => rest)

    prove line_start + line.size <= file.size and file[line_start..line_start + line.size] == line
    if starts_cue(lines, index) {
      times = parse_timing(line) else fail BadLine { number: index + 1, problem: :bad_timing }
      if times.end < times.start { fail BadLine { number: index + 1, problem: :backward } }
      cues.push(Cue {
        lead: file[lead_start..line_start],
        times: line[..times.size],
        number: number_above(lines, index) else (cues.size + 1),
        timing: Timing { start: times.start, end: times.end },
      })

      lead_start = line_start + times.size
    } else if is_text(lines, index) {
      // A player would show this as a cue, so it can't be left with its old times.
      if (line.contains("->") and has_two_clocks(line)) or has_paired_times(line) {
        fail BadLine { number: index + 1, problem: :stray_timing }
      }

      edit cue = cues.last() else fail BadLine { number: index + 1, problem: :bad_timing }
      cue.lines.push(line.trim())
    }

    line_start += line.size
  }

  is_renumbered = Set.of(cues.map(cue => cue.number)).size < cues.size
  if is_renumbered { renumber(edit cues) }
  Subtitles { cues, tail: file[lead_start..], is_renumbered }
}

fn renumber(edit cues: [Cue]) {
  claim joined(cues) == joined(old cues)
  claim every i, cue in cues { cue.times == (old cues)[i].times }

  for index, edit cue in cues { cue.number = index + 1 }
}

proof fn lines_rejoin(text: [u8]) {
  claim text.split_inclusive('\n').flat_map(line => line) == text
  decreases text.size

  if text.find('\n') is some(at) { lines_rejoin(text[at + 1..]) }
}

// Whether a line is meant as a cue's timing. Where it stands matters as well as what it says, so
// that a damaged timing is an error and not text, and an arrow in the dialogue is text.
fn starts_cue(lines: [[u8]], index: Int) -> Bool {
  line = lines[index]
  if opens_block(lines, index) { return resembles_timing(line) or has_two_clocks(line) }
  if number_above(lines, index) is none { return false }
  resembles_timing(line) or (opens_block(lines, index - 1) and not is_blank(line))
}

fn resembles_timing(line: [u8]) -> Bool {
  (line.contains("->") and line.count(byte => byte == ':') >= 2) or has_paired_times(line)
}

// Whether two times with milliseconds have no letter or digit between them, as in a timing whose
// arrow is damaged or missing.
fn has_paired_times(line: [u8]) -> Bool {
  if line.count(byte => byte == ':') < 4 { return false }
  for at in 0..line.size {
    rest = after_milliseconds(line[at..]) else continue
    if after_milliseconds(rest) is not none { return true }

    // The first time may have more than three decimals.
    beyond = rest[rest.skip(0, digits)..]
    next = beyond.find_in(digits) else return false
    if after_milliseconds(beyond[next..]) is not none and not has_letter_or_digit(beyond[..next]) {
      return true
    }
  }

  false
}

// If the text begins with a time that has milliseconds, this is the rest of it.
fn after_milliseconds(text: [u8]) -> [u8]? {
  size = text.first_items("HH:MM:SS".size).skip(0, whole_clock_characters) + ",mmm".size
  time = try text.slice(0, size)
  if time[size - 4] is not ',' | '.' or timeline.parse_clock(time) is none { return none }
  text[size..]
}

// Bytes that aren't UTF-8 are read as Latin-1, which has its letters about where other code pages
// do.
fn has_letter_or_digit(bytes: [u8]) -> Bool {
  characters = bytes.utf8()?.char_list() else bytes.map(byte => Char(byte))
  characters.any(character => unicode.is_letter(character) or unicode.is_digit(character))
}

fn has_two_clocks(line: [u8]) -> Bool {
  words = line.split_where(byte => not clock_characters.has(byte))
  words.count(word => timeline.parse_clock(word) is not none) >= 2
}

fn is_text(lines: [[u8]], index: Int) -> Bool {
  numbers_next_cue = index + 1 < lines.size and starts_cue(lines, index + 1)
  not is_blank(lines[index]) and not numbers_next_cue
}

fn opens_block(lines: [[u8]], index: Int) -> Bool { index == 0 or is_blank(lines[index - 1]) }

fn is_blank(line: [u8]) -> Bool { line.trim().is_empty() }

// Where two files were joined, the second one's byte-order mark comes before its first number.
fn number_above(lines: [[u8]], index: Int) -> Int? {
  line = try lines.get(index - 1)
  (line.strip_prefix(input.utf8_mark) else line).trim().parse_digits(10)
}

// Screen coordinates or other settings may follow the times.
fn parse_timing(line: [u8]) -> TimingLine? {
  proved require every at in 0..line.size - 1 { line[at] != '\n' }
  claim if result is some(times) { times.size <= line.size and are_times(line[..times.size]) }

  // A file whose lines end in a lone CR would otherwise read as one cue with long settings.
  if line.trim().has('\r') { return none }
  arrow_at = try line.find_bytes(arrow)
  end_at = line.skip(arrow_at + arrow.size, blanks)
  size = line.skip(end_at, clock_characters)
  if line.get(size) is some(next) and not next.is_space() { return none }
  start = try timeline.parse_clock(line[..arrow_at].trim())
  TimingLine { start, end: try timeline.parse_clock(line[end_at..size]), size }
}

// Returns the file with a new timing for each cue.
pub fn Subtitles.with_timings(self, timings: [Timing]) -> List<u8> {
  require timings.size == @cues.size
  claim result == @rewritten(timings)

  var file = List<u8>()
  for index, cue in @cues {
    invariant file == rewritten(@cues[..index], timings[..index])

    file.extend(cue.lead)
    file.extend(timing_text(timings[index]))
  }

  file.extend(@tail)
  file
}

pub fn timing_text(timing: Timing) -> Text {
  claim result.bytes == clock(timing.start) + " --> ".bytes + clock(timing.end)

  "{clock_text(timing.start)} {arrow} {clock_text(timing.end)}"
}
