// Decides what each line of a SubRip file is meant as, whether or not it's sound. A damaged timing
// has to be refused, or its cue would keep its old times, yet dialogue may have arrows and times.
import unicode
import ./input
import ./timeline

// A stray timing is one that a player would show as a cue, though it stands among the dialogue.
pub type Role = blank | cue_number | timing | stray_timing | text

// Where a line stands. A block begins the file, or follows a blank line.
type Context = under_opening_number | opening_block | under_later_number | under_text

pub const clock_characters = ascii_set("0123456789:,.")
const whole_clock_characters = ascii_set("0123456789:")
const digits = ascii_set("0123456789")

pub fn role(lines: [[u8]], index: Int) -> Role {
  if is_blank(lines[index]) { return :blank }
  context = context_of(lines, index)
  if is_meant_as_timing(lines[index], context) {
    return if context is :under_text { :stray_timing } else { :timing }
  }

  numbers_a_timing = number_above(lines, index + 1) is not none
    and lines.get(index + 1) is some(next)
    and is_meant_as_timing(next, context_of(lines, index + 1))
  if numbers_a_timing { :cue_number } else { :text }
}

// This is the whole rule. The more a timing is expected, the less a line has to look like one.
fn is_meant_as_timing(line: [u8], context: Context) -> Bool {
  looks_like_one = match context {
    // Nothing else belongs here.
    :under_opening_number => not is_blank(line)

    // A cue may have no number, and then either its arrow or its times may be damaged.
    :opening_block => (has_arrowhead(line) and has_two_colons(line)) or has_two_clocks(line)

    // A blank line may be missing. But the number may be dialogue, such as a year, so it takes an
    // arrow.
    :under_later_number => has_arrowhead(line) and has_two_colons(line)

    // Dialogue such as "10:30 -> 11:45" is allowed, so it takes an arrow and both whole times.
    :under_text => has_arrowhead(line) and has_two_clocks(line)
  }

  // These are never dialogue, wherever they stand and whatever has become of the arrow.
  looks_like_one or has_adjacent_exact_times(line)
}

fn context_of(lines: [[u8]], index: Int) -> Context {
  if opens_block(lines, index) { return :opening_block }
  if number_above(lines, index) is none { return :under_text }
  if opens_block(lines, index - 1) { :under_opening_number } else { :under_later_number }
}

fn opens_block(lines: [[u8]], index: Int) -> Bool { index == 0 or is_blank(lines[index - 1]) }

fn is_blank(line: [u8]) -> Bool { line.trim().is_empty() }

// Where two files were joined, the second one's byte-order mark comes before its first number.
pub fn number_above(lines: [[u8]], index: Int) -> Int? {
  line = try lines.get(index - 1)
  (line.strip_prefix(input.utf8_mark) else line).trim().parse_digits(10)
}

// A sound arrow has one, and so does an arrow that has lost a dash.
fn has_arrowhead(line: [u8]) -> Bool { line.contains("->") }

// This much is left of two times, even if neither can be read.
fn has_two_colons(line: [u8]) -> Bool { line.count(byte => byte == ':') >= 2 }

// Whether two times can be read as H:MM:SS, with or without a fraction, anywhere in the line.
fn has_two_clocks(line: [u8]) -> Bool {
  words = line.split_where(byte => not clock_characters.has(byte))
  words.count(word => timeline.parse_clock(word) is not none) >= 2
}

// Whether two times with milliseconds have no letter or digit between them.
fn has_adjacent_exact_times(line: [u8]) -> Bool {
  if line.count(byte => byte == ':') < 4 { return false }
  for at in 0..line.size {
    rest = after_milliseconds(line[at..]) else continue
    if after_milliseconds(rest) is not none { return true }

    // The first time may have more than three decimals.
    beyond = rest[rest.skip(0, digits)..]
    next = beyond.find_in(digits) else return false
    if after_milliseconds(beyond[next..]) is not none and not has_letter_or_digit(beyond[..next]) {
      return true
    }
  }

  false
}

// If the text begins with a time that has milliseconds, this is the rest of it.
fn after_milliseconds(text: [u8]) -> [u8]? {
  size = text.first_items("HH:MM:SS".size).skip(0, whole_clock_characters) + ",mmm".size
  time = try text.slice(0, size)
  if time[size - 4] is not ',' | '.' or timeline.parse_clock(time) is none { return none }
  text[size..]
}

// Bytes that aren't UTF-8 are read as Latin-1, which has its letters about where other code pages
// do.
fn has_letter_or_digit(bytes: [u8]) -> Bool {
  characters = bytes.utf8()?.char_list() else bytes.map(byte => Char(byte))
  characters.any(character => unicode.is_letter(character) or unicode.is_digit(character))
}
