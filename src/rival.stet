// How the proofs follow a plan that the search mustn't lose. Nothing here is compiled.
//
// A rival is any plan at all, laid out cue by cue. Each estimate and the search prove that they
// keep every rival whose score reaches their floor, so the plan that wins is as good as any.
import ./pins { Pin }
import ./samples { Direction }
import ./speed { Speed }

// What the plan does with one cue. The gain is its overlap with the speech.
pub spec data Stop { is_placed: Bool, offset: Int, gain: Int }

// The plan at a point between two cues.
pub spec data Mark {
  done: Int,   // the score of the cues before it
  left: Int,   // the score of the cues after it
  toll: Int,   // the cost of a break if it's at one, which is in neither score
  since: Int,  // when the last placed cue left, in the sense of an Outline
  ended: Int,  // when that cue ended
  until: Int,  // when the next placed cue arrives
}

// Mark i comes just before stop i, and there's one more after the last stop.
pub spec data Rival { speed: Speed, cost: Int, score: Int, stops: List<Stop>, marks: List<Mark> }

// Further from zero than any time or score can be.
pub const far = 1 << 40

pub spec fn Rival.size(self) -> Int { @stops.size }

pub spec fn Rival.stop(self, at: Int) -> Stop {
  opaque

  @stops.get(at) else Stop { is_placed: false, offset: 0, gain: 0 }
}

pub spec fn Rival.mark(self, at: Int) -> Mark {
  opaque

  @marks.get(at) else Mark { done: 0, left: 0, toll: 0, since: 0, ended: 0, until: 0 }
}

// The marks agree with the stops. The first and the last cue are always placed.
pub spec fn Rival.is_sound(self) -> Bool {
  @size() >= 1
    and @marks.size == @size() + 1
    and @cost >= 1
    and @stop(0).is_placed
    and @stop(@size() - 1).is_placed
    and @mark(0).done == 0
    and @mark(0).toll == 0
    and @mark(@size()).left == 0
    and @mark(@size()).toll == 0
    and (every at in 0..=@size() { @is_sound_mark(at) })
    and (every at in 0..@size() { @is_sound_stop(at) })
}

pub spec fn Rival.is_sound_mark(self, at: Int) -> Bool {
  opaque

  mark = @mark(at)
  stays =
    @stop(at - 1).is_placed and @stop(at).is_placed and @stop(at - 1).offset == @stop(at).offset
  mark.done + mark.left - mark.toll == @score
    and mark.done <= far
    and mark.left <= far
    and -far <= mark.since <= mark.until <= far
    and -far <= mark.ended <= far
    and mark.toll == if stays or at == 0 or at == @size() { 0 } else { @cost }
}

pub spec fn Rival.is_sound_stop(self, at: Int) -> Bool {
  opaque

  (before, stop, after) = (@mark(at), @stop(at), @mark(at + 1))
  if not stop.is_placed { return stop.gain == 0 and after == before }
  stop.gain >= 0
    and after.done == before.done - before.toll + stop.gain
    and before.until <= after.since
}

// Its offsets are multiples of the step, and no cue starts in a step that's in use before a break.
pub spec fn Rival.is_on_grid(self, step: Int) -> Bool {
  opaque

  step >= 1 and every at in 0..@size() {
    (not @stop(at).is_placed or @stop(at).offset % step == 0)
      and (@mark(at).toll == 0 or @mark(at).ended.ceil_div(step) <= @mark(at).until.floor_div(step))
  }
}

pub spec fn Rival.keeps(self, pin: Pin) -> Bool {
  pin.cue < @size()
    and @stop(pin.cue).is_placed
    and pin.is_kept(@mark(pin.cue).until, @mark(pin.cue + 1).ended)
}

pub spec fn Rival.keeps_pins(self, pins: [Pin]) -> Bool {
  opaque

  every pin in pins { @keeps(pin) }
}

pub proof fn Rival.look_at(self, at: Int) {
  require @is_sound(), 0 <= at < @size()
  claim @is_sound_mark(at) and @is_sound_stop(at) and @is_sound_mark(at + 1)
  claim @mark(at).since <= @mark(at + 1).since and @mark(at).until <= @mark(at + 1).until
  claim @mark(at + 1).done <= @mark(at).done + @stop(at).gain and @stop(at).gain >= 0
}

pub proof fn Rival.moves_forward(self, from: Int, to: Int) {
  require @is_sound(), 0 <= from <= to <= @size()
  claim @mark(from).since <= @mark(to).since and @mark(from).until <= @mark(to).until
  decreases to - from

  if from < to { @moves_forward(from, to - 1) }
}

// The first cue from this one on that meets any speech.
pub spec fn Rival.opening(self, from: Int) -> Int {
  opaque

  claim result >= from and (result <= @size() or result == from)
  claim result >= @size() or @stop(result).gain > 0
  claim every at in from..result { @stop(at).gain <= 0 }
  decreases max(@size() - from, 0)

  if from >= @size() or @stop(from).gain > 0 { from } else { @opening(from + 1) }
}

pub proof fn Rival.scores_nothing_before(self, at: Int) {
  require @is_sound(), 0 <= at <= @opening(0)
  claim @mark(at).done <= 0
  decreases at

  if at > 0 { @scores_nothing_before(at - 1) }
}

pub proof fn Rival.has_an_opening(self) {
  require @is_sound(), @score > 0
  claim @opening(0) < @size() and @stop(@opening(0)).is_placed and @mark(@opening(0)).left >= @score

  @scores_nothing_before(@opening(0))
}

// The same plan as a backward pass meets it.
pub spec fn Rival.mirrored(self) -> Rival {
  opaque

  claim result.size() == @size()
    and result.speed == @speed
    and result.cost == @cost
    and result.score == @score
  claim result.marks.size == @marks.size

  Rival {
    ..self,
    stops: @stops.reversed().map(stop => stop.mirrored()),
    marks: @marks.reversed().map(mark => mark.mirrored()),
  }
}

pub spec fn Rival.facing(self, direction: Direction) -> Rival {
  if direction is :forward { self } else { @mirrored() }
}

pub spec fn Stop.mirrored(self) -> Stop { Stop { ..self, offset: -@offset } }

pub spec fn Mark.mirrored(self) -> Mark {
  Mark { ..self, done: @left, left: @done, since: -@until, until: -@since }
}

pub proof fn Rival.look_in_mirror(self, at: Int) {
  require @is_sound(), 0 <= at <= @size()
  claim @mirrored().mark(at) == @mark(@size() - at).mirrored()
  claim @mirrored().mark(at + 1) == @mark(@size() - at - 1).mirrored()
  claim @mirrored().stop(at) == @stop(@size() - 1 - at).mirrored()
  claim @mirrored().stop(at - 1) == @stop(@size() - at).mirrored()
}

pub proof fn Rival.mirror_is_sound(self) {
  require @is_sound()
  claim @mirrored().is_sound() and @mirrored().mirrored() == self

  (mirror, size) = (@mirrored(), @size())
  prove every at in 0..=size { mirror.is_sound_mark(at) }

  prove every at in 0..size { mirror.is_sound_stop(at) }
}
