// Times and intervals in whole milliseconds, and how they're written.

// 99:59:59,999, the last time that SubRip's two-digit hours can hold.
pub const max_time = 100 * 3_600_000 - 1

// A time that a file can hold.
pub type Time = Int where 0 <= it <= max_time

// A time after a change of speed, up to double, and an offset in either direction. It fits an i32.
pub type Position = Int where -max_time <= it <= 3 * max_time + 1

// An interval as a file gives it, which may be empty.
pub data Timing { start: Time, end: Time } where start <= end

// Whether a cue or a speech interval is over a minute long, so that its end may have been mistyped.
pub fn Timing.is_very_long(self) -> Bool { @end - @start > 60_000 }

pub spec fn are_in_order(cues: [Timing]) -> Bool {
  every j in 0..cues.size {
    every i in 0..j { cues[i].start <= cues[j].start }
  }
}

// The milliseconds from start up to, but not including, end.
pub data Span { start: Position, end: Position } where start < end

pub fn Span.length(self) -> Int { @end - @start }

pub fn Span.shifted(self, offset: Int) -> Span {
  Span { start: @start + offset, end: @end + offset }
}

// Reads either seconds or a clock's time.
pub fn parse_time(word: [u8]) -> Time? { parse_seconds(word) else parse_clock(word) }

// Reads seconds, such as 12 or 12.345678, to the nearest millisecond.
pub fn parse_seconds(text: [u8]) -> Time? {
  (whole, fraction) = text.cut('.')
  seconds = try whole.parse_digits_max(10, max_time / 1000)
  Time.of(seconds * 1000 + try fraction_ms(fraction))
}

// Reads H:MM:SS, with an optional fraction after a comma or a point.
pub fn parse_clock(text: [u8]) -> Time? {
  claim result is none or every byte in text { byte is '0'..='9' | ':' | ',' | '.' }
  claim every time: Time {
    if text == clock(time) { result == time }
  }

  prove every time: Time {
    if text == clock(time) { is_clock(text, time) }
  } by {
    clock_has_its_parts(time)
  }

  (whole, fraction) = text.cut_in(ascii_set(",."))
  (hours, some(rest)) = whole.cut(':') else return none
  (minutes, some(seconds)) = rest.cut(':') else return none
  total_minutes = (try hours.parse_digits_max(10, 99)) * 60 + (try minutes.parse_digits_max(10, 59))
  total_seconds = total_minutes * 60 + (try seconds.parse_digits_max(10, 59))
  Time.of(total_seconds * 1000 + try fraction_ms(fraction))
}

// Rounds the digits after a decimal point to milliseconds. Only the first four can affect that.
fn fraction_ms(fraction: [u8]?) -> Int? {
  claim result is none or every byte in fraction else [] { byte is '0'..='9' }
  claim if fraction is some(digits) and digits.size == 3 and digits.parse_digits(10) is some(ms) {
    result == ms
  }

  digits = fraction else return 0
  if not digits.all(digit => digit.is_digit()) { return none }
  leading = digits.first_items(4)
  tenths_of_ms = (try leading.parse_digits(10)) * 10.pow(4 - leading.size)
  (tenths_of_ms + 5) / 10
}

pub spec fn clock(time: Time) -> [u8] {
  opaque

  zero_padded(time / 3_600_000, 2)
    + [':']
    + zero_padded(time / 60_000 % 60, 2)
    + [':']
    + zero_padded(time / 1000 % 60, 2)
    + [',']
    + zero_padded(time % 1000, 3)
}

spec fn is_clock(text: [u8], time: Time) -> Bool {
  text.size == 12
    and text[2] == ':'
    and text[5] == ':'
    and text[8] == ','
    and (every at in 0..12 { at is 2 | 5 | 8 or text[at] is '0'..='9' })
    and text[..2].parse_digits(10) == time / 3_600_000
    and text[3..5].parse_digits(10) == time / 60_000 % 60
    and text[6..8].parse_digits(10) == time / 1000 % 60
    and text[9..].parse_digits(10) == time % 1000
}

proof fn clock_has_its_parts(time: Time) {
  claim is_clock(clock(time), time)

  (hours, minutes, seconds, ms) =
    (time / 3_600_000, time / 60_000 % 60, time / 1000 % 60, time % 1000)
  padded_reads_back(hours, 2)
  padded_reads_back(minutes, 2)
  padded_reads_back(seconds, 2)
  padded_reads_back(ms, 3)
}

proof fn padded_reads_back(number: Int, width: Int) {
  require (width == 2 and 0 <= number < 100) or (width == 3 and 0 <= number < 1000)

  spec digits = zero_padded(number, width)
  claim digits.size == width and every digit in digits { digit is '0'..='9' }
  claim digits.parse_digits(10) == number
}

// Writes HH:MM:SS,mmm.
pub fn clock_text(time: Time) -> Text {
  claim result.bytes == clock(time)

  hours = time / 3_600_000
  minutes = time / 60_000 % 60
  seconds = time / 1000 % 60
  "{hours.zero_pad(2)}:{minutes.zero_pad(2)}:{seconds.zero_pad(2)},{(time % 1000).zero_pad(3)}"
}
