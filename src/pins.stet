// The cues whose starts a person has found in the picture.
import ./timeline { Span, Time, max_time }

// A pinned cue starts within this many milliseconds of its pin.
pub const leeway = 500

// The cue is given by its rank, and the line is that of the pins file.
pub data Pin { cue: Size, time: Time, line: Int = 0 }

// Whether a cue with these new times is near enough to the pin, and has its whole length.
pub spec fn Pin.is_kept(self, start: Int, end: Int) -> Bool {
  (start - @time).abs() <= 500 and 0 <= start and end <= max_time
}

pub fn Pin.first_start(self) -> Int { max(@time - leeway, 0) }

pub fn Pin.last_start(self, cue: Span) -> Int { min(@time + leeway, max_time - cue.length()) }

pub fn Pin.allows(self, cues: [Span], offset: Int) -> Bool {
  claim result == @is_kept(cues[@cue].start + offset, cues[@cue].end + offset)

  @first_start() <= cues[@cue].start + offset <= @last_start(cues[@cue])
}

// Here and below, the pins are in the order of their cues. This is the first from that cue on.
pub fn next(pins: [Pin], cue: Int) -> Pin? {
  claim if result is some(pin) { pins.has(pin) and pin.cue >= cue }

  pins.get(pins.partition_point(pin => pin.cue < cue))
}

// The pins of the cues from `from` up to `to`.
pub fn between(pins: [Pin], from: Int, to: Int) -> [Pin] {
  later = pins[pins.partition_point(pin => pin.cue < from)..]
  later[..later.partition_point(pin => pin.cue < to)]
}

pub fn is_pinned(pins: [Pin], cue: Int) -> Bool {
  claim not result or any pin in pins { pin.cue == cue }

  next(pins, cue)?.cue == cue
}
