// Every way to retime the cues that the program could have chosen, said as plainly as it can be.
// The claims on `align` compare its answer with all of these. Nothing here is compiled.
part proofs/scheme

import ./film { Film, is_useful }
import ./outline { time_to_leave }
import ./pins { Pin }
import ./rival { Mark, Rival, Stop, far }
import ./speech { Speech, shared, shared_fits, shared_needs_speech }
import ./speed { Speed }
import ./timeline { Timing, are_in_order }

// A speed for the cues, which are in order of time, and an offset for each one that isn't removed.
pub spec data Scheme { cues: [Timing], pins: [Pin], speed: Speed, offsets: List<Int?> }

pub spec fn Scheme.size(self) -> Int { @cues.size }

pub spec fn Scheme.offset(self, at: Int) -> Int? { @offsets.get(at) else none }

pub spec fn Scheme.is_placed(self, at: Int) -> Bool { @offset(at) is not none }

pub spec fn Scheme.cue(self, at: Int) -> Timing { @cues.get(at) else Timing { start: 0, end: 0 } }

pub spec fn Scheme.start(self, at: Int) -> Int {
  @speed.scaled(@cue(at).start) + (@offset(at) else 0)
}

pub spec fn Scheme.end(self, at: Int) -> Int { @speed.scaled_end(@cue(at)) + (@offset(at) else 0) }

// Whether a new stretch begins with this cue.
pub spec fn Scheme.breaks_at(self, at: Int) -> Bool {
  at > 0 and @is_placed(at) and @offset(at) != @offset(at - 1)
}

pub spec fn Scheme.gain(self, speech: Speech, at: Int) -> Int {
  if @is_placed(at) { shared(speech.spans, @start(at), @end(at)) } else { 0 }
}

pub spec fn Scheme.breaks(self) -> Int { range_list(0, @size()).count(at => @breaks_at(at)) }

pub spec fn Scheme.overlap(self, speech: Speech) -> Int {
  range_list(0, @size()).sum(at => @gain(speech, at))
}

// Cues are removed only between stretches. The offsets are multiples of the step, within the limit.
// No cue starts before an earlier stretch's last cue has ended, rounded up to a step.
pub spec fn Scheme.is_allowed(self, step: Int, max_offset: Int) -> Bool {
  step >= 1
    and @offsets.size == @size()
    and @is_placed(0)
    and @is_placed(@size() - 1)
    and (every at in 0..@size() {
      (@offset(at) else 0) % step == 0 and (@offset(at) else 0).abs() <= max_offset
    })
    and every later in 0..@size() {
      every at in 0..later { @keeps_apart(at, later, step) }
    }
}

// No pinned cue is removed, and each is whole and starts near its pin.
pub spec fn Scheme.keeps_its_pins(self) -> Bool {
  every pin in @pins {
    @is_placed(pin.cue) and pin.is_kept(@start(pin.cue), @end(pin.cue))
  }
}

pub spec fn Scheme.keeps_apart(self, at: Int, later: Int, step: Int) -> Bool {
  opaque

  ends_stretch = @is_placed(at) and @offset(at + 1) != @offset(at)
  step >= 1
    and (not ends_stretch
      or not @is_placed(later)
      or @end(at).ceil_div(step) <= @start(later).floor_div(step))
}

// So without pins there's always something to compare with: moving every cue by any one offset is
// allowed.
pub proof fn Scheme.may_have_one_offset(self, offset: Int, step: Int, max_offset: Int) {
  require step >= 1, offset % step == 0, offset.abs() <= max_offset, @size() >= 1
  require @offsets.size == @size(), every own in @offsets { own == offset }
  claim @is_allowed(step, max_offset) and @breaks() == 0
  claim not @pins.is_empty() or @keeps_its_pins()
}

pub spec fn Scheme.without_pins(self) -> Scheme { Scheme { ..self, pins: [] } }

// So the best scheme without pins is at least as good as any with them.
pub proof fn Scheme.without_pins_is_alike(self, speech: Speech, step: Int, max_offset: Int) {
  require @is_allowed(step, max_offset)

  spec free = @without_pins()
  claim free.is_allowed(step, max_offset)
  claim free.overlap(speech) == @overlap(speech) and free.breaks() == @breaks()
}
