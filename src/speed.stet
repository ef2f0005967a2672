// The drift between two edits of a film, as an exact fraction that every time is multiplied by.
part proofs/speed

import ./timeline { Position, Span, Time, Timing }

// Small enough that its product with any time fits an Int.
type Term = Int where 1 <= it <= 1_000_000_000

pub data Speed { numerator: Term, denominator: Term }
  where denominator <= 2 * numerator and numerator <= 2 * denominator

pub const unchanged = Speed { numerator: 1, denominator: 1 }
pub const double = Speed { numerator: 2, denominator: 1 }

// No change, and then each conversion between 23.976, 24 and 25 frames a second, smallest first.
pub const frame_rate_speeds: List<Speed> = [
  unchanged,
  Speed { numerator: 1001, denominator: 1000 },
  Speed { numerator: 1000, denominator: 1001 },
  Speed { numerator: 25, denominator: 24 },
  Speed { numerator: 24, denominator: 25 },
  Speed { numerator: 1001, denominator: 960 },
  Speed { numerator: 960, denominator: 1001 },
]

// Returns the fraction in its lowest terms, if it's from a half to two.
pub fn ratio(top: Int, bottom: Int) -> Speed? {
  if top <= 0 or bottom <= 0 { return none }
  divisor = top.gcd(bottom)
  numerator = try Term.of(top / divisor)
  denominator = try Term.of(bottom / divisor)
  if denominator > 2 * numerator or numerator > 2 * denominator { return none }
  Speed { numerator, denominator }
}

// Rounds down.
pub fn Speed.millionths(self) -> Int { @numerator * 1_000_000 / @denominator }

pub fn Speed.is_at_most(self, other: Speed) -> Bool {
  @numerator * other.denominator <= other.numerator * @denominator
}

pub spec fn Speed.scaled(self, time: Int) -> Int {
  opaque

  (2 * time * @numerator + @denominator).floor_div(2 * @denominator)
}

pub spec fn Speed.scaled_end(self, cue: Timing) -> Int {
  max(@scaled(cue.end), @scaled(cue.start) + 1)
}

// Rounds to the nearest millisecond, and a half upward.
pub fn Speed.scale(self, time: Time) -> Position {
  claim 2 * (result * @denominator - time * @numerator).abs() <= @denominator
  claim result == @scaled(time)

  (2 * time * @numerator + @denominator) / (2 * @denominator)
}

// A cue that's empty, or would round to nothing, gets one millisecond.
pub fn Speed.scale_cue(self, cue: Timing) -> Span {
  claim result.start == @scaled(cue.start) and result.end == @scaled_end(cue)

  start = @scale(cue.start)
  Span { start, end: max(@scale(cue.end), start + 1) }
}

pub Speed is Shown {
  fn text(self) -> Text {
    if @denominator == 1 { "{@numerator}" } else { "{@numerator}/{@denominator}" }
  }
}

pub Speed is FromText {
  misfit = "must be from 0.5 to 2, with up to six decimals, such as 1.0004 or 25/23.976"

  fn read(text: Str) -> Speed? {
    (top, bottom) = text.cut('/')
    ratio(try parse_millionths(top), try parse_millionths(bottom else "1"))
  }
}

fn parse_millionths(decimal: Str) -> Int? {
  (whole, fraction) = decimal.cut('.')
  decimals = fraction else ""
  if decimals.size > 6 { return none }
  "{whole}{decimals.pad_end(6, '0')}".parse_digits(10)
}
