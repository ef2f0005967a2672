// Why an outline holds at every speed in its range.
part of outline

// How many slips have been allowed by this cue.
pub spec fn Plans.slips(self, index: Int, direction: Direction, slip: Step) -> Int {
  opaque

  (@arrival(index, direction) * (@fastest.millionths() - @slowest.millionths())).floor_div(
    1_000_000 * slip
  )
}

spec fn Plans.arrival(self, index: Int, direction: Direction) -> Int {
  if direction is :forward {
    @cue(index, direction).start
  } else {
    -@leaving(@position(index, direction))
  }
}

// How much of what may have slipped a plan at this speed has used.
pub spec fn Plans.lag(self, speed: Speed, slipped: Int) -> Int {
  opaque

  share = speed.share(@slowest, @fastest)
  (slipped * share.part).floor_div(share.whole)
}

pub proof fn Plans.lag_keeps_up(self, speed: Speed, earlier: Int, later: Int) {
  require earlier <= later
  claim 0 <= @lag(speed, later) - @lag(speed, earlier) <= later - earlier and @lag(speed, 0) == 0

  share = speed.share(@slowest, @fastest)
  prove 0 <= earlier * share.part - @lag(speed, earlier) * share.whole < share.whole
  prove 0 <= later * share.part - @lag(speed, later) * share.whole < share.whole
}

pub proof fn Plans.slowest_has_no_lag(self, slipped: Int) {
  claim @lag(@slowest, slipped) == 0 and @has_speed(@slowest) and @has_speed(@fastest)
}

pub proof fn Plans.one_speed_has_no_slips(self, index: Int, direction: Direction, slip: Step) {
  require @slowest == @fastest
  claim @slips(index, direction, slip) == 0
}

pub proof fn Plans.leaves_in_time(self, at: Int) {
  require are_in_order(@cues), 0 <= at < @cues.size
  claim @cues[at].start <= @leaving(at) <= scored_end(@cues[at])
  claim at + 1 == @cues.size or @leaving(at) <= @cues[at + 1].start
}

// A sighting's times are in order, and its lengths are no more than the fastest speed makes them.
pub proof fn Plans.look_at(self, speed: Speed, index: Int, direction: Direction) {
  require are_in_order(@cues), 0 <= index < @cues.size, speed.is_at_most(@fastest)

  spec seen = @sighting(speed, index, direction)
  spec cue = @cue(index, direction)
  spec length = seen.end - seen.start + seen.unscored
  claim seen.start <= seen.arrives <= seen.leaves <= seen.end
    and seen.start < seen.end
    and seen.unscored >= 0
  claim seen.end - seen.start <= @fastest.scaled(scored_end(cue) - cue.start) + 1
  claim (length - 1) * @fastest.denominator <= (cue.end - cue.start) * @fastest.numerator
  claim (length - (seen.leaves - seen.arrives) - 1) * @fastest.denominator
    <= (cue.end - @leaving(@position(index, direction))) * @fastest.numerator

  leaving = @leaving(@position(index, direction))
  speed.keeps_lengths(cue.start, leaving)
  speed.keeps_lengths(leaving, scored_end(cue))
  speed.keeps_lengths(scored_end(cue), cue.end)
  @fastest.keeps_lengths(0, scored_end(cue) - cue.start)
  speed.is_shorter(@fastest, cue.start, scored_end(cue))
  speed.is_shorter(@fastest, cue.start, cue.end)
  speed.is_shorter(@fastest, leaving, cue.end)
  prove length - (seen.leaves - seen.arrives)
    <= max(speed.scaled(cue.end) - speed.scaled(leaving), 1)
}

pub proof fn Plans.leaves_before_next(self, speed: Speed, index: Int, direction: Direction) {
  require are_in_order(@cues), 0 <= index, index + 1 < @cues.size
  claim @sighting(speed, index, direction).leaves <= @sighting(speed, index + 1, direction).arrives

  at = min(@position(index, direction), @position(index + 1, direction))
  speed.keeps_lengths(@leaving(at), @cues[at + 1].start)
}

pub proof fn Plans.slips_only_grow(
  self,
  earlier: Int,
  later: Int,
  direction: Direction,
  slip: Step,
) {
  require are_in_order(@cues), 0 <= earlier <= later < @cues.size
  claim @slips(earlier, direction, slip) * slip <= @slips(later, direction, slip) * slip
  claim @slips(earlier, direction, slip) <= @slips(later, direction, slip)

  @slowest.millionths_keep_order(@fastest)
}

// The outline of a cue at one speed.
spec fn Plans.is_exact(
  self,
  outline: Outline,
  speed: Speed,
  index: Int,
  direction: Direction,
) -> Bool {
  (seen, cue) = (@sighting(speed, index, direction), @cue(index, direction))
  0 <= index < @cues.size
    and outline.slips == 0
    and outline.start == seen.start
    and outline.core.start == seen.start
    and outline.end == seen.end
    and outline.core.end == seen.end
    and outline.core.longest == seen.end - seen.start
    and outline.first_arrival == seen.arrives
    and outline.last_arrival == seen.arrives
    and outline.leaves == seen.leaves
    and if scored_end(cue) == cue.end {
      outline.unscored == 0
    } else {
      outline.unscored == seen.unscored + 1 and seen.unscored >= 0
    }
}

proof fn Plans.one_speed_suffices(
  self,
  outline: Outline,
  index: Int,
  direction: Direction,
  slip: Step,
) {
  require are_in_order(@cues), @slowest == @fastest, @is_exact(outline, @slowest, index, direction)
  claim @is_outline(outline, index, direction, slip)

  @one_speed_has_no_slips(index, direction, slip)
  @look_at(@slowest, index, direction)
  cue = @cue(index, direction)
  prove every speed: Speed {
    if @has_speed(speed) {
      outline.favors(@sighting(speed, index, direction), @lag(speed, 0))
    }
  } by {
    @scales_alike(speed, cue.start)
  }
}

proof fn Plans.scales_alike(self, speed: Speed, time: Int) {
  require @slowest == @fastest, @has_speed(speed)
  claim speed.scaled(time) == @slowest.scaled(time)

  (d, ds) = (Int(speed.denominator), Int(@slowest.denominator))
  speed.rounds(time)
  prove speed.numerator * ds == @slowest.numerator * d
}

spec fn is_near(time: Int, one: Int, other: Int, margin: Int) -> Bool {
  min(one, other) - margin <= time <= max(one, other) + margin
}

// Less its lag, a scaled time is between the slowest one and the fastest one less all the slips.
proof fn Plans.time_is_between(self, speed: Speed, time: Int, slipped: Int) {
  require @has_speed(speed)

  spec lag = @lag(speed, slipped)
  claim is_near(speed.scaled(time) - lag, @slowest.scaled(time), @fastest.scaled(time) - slipped, 1)
  claim is_near(
    -speed.scaled(time) - lag,
    -@slowest.scaled(time),
    -@fastest.scaled(time) - slipped,
    1,
  )

  share = speed.share(@slowest, @fastest)
  speed.blends(@slowest, @fastest, time)
  blend_is_between(
    speed.scaled(time),
    @slowest.scaled(time),
    @fastest.scaled(time),
    slipped,
    lag,
    share.part,
    share.whole,
  )
  blend_is_between(
    -speed.scaled(time),
    -@slowest.scaled(time),
    -@fastest.scaled(time),
    slipped,
    lag,
    share.part,
    share.whole,
  )
}

proof fn blend_is_between(
  time: Int,
  slow: Int,
  fast: Int,
  slipped: Int,
  lag: Int,
  part: Int,
  whole: Int,
) {
  require 0 <= part <= whole, 0 <= slipped * part - lag * whole < whole
  require (whole * time - ((whole - part) * slow + part * fast)).abs() <= whole
  claim is_near(time - lag, slow, fast - slipped, 1)
}

proof fn Plans.is_between(self, speed: Speed, index: Int, direction: Direction, slipped: Int) {
  require are_in_order(@cues), 0 <= index < @cues.size, @has_speed(speed)

  spec seen = @sighting(speed, index, direction)
  spec slow = @sighting(@slowest, index, direction)
  spec fast = @sighting(@fastest, index, direction)
  spec lag = @lag(speed, slipped)
  spec cue = @cue(index, direction)
  claim is_near(seen.start - lag, slow.start, fast.start - slipped, rounding)
  claim is_near(seen.end - lag, slow.end, fast.end - slipped, rounding)
  claim is_near(seen.arrives - lag, slow.arrives, fast.arrives - slipped, rounding)
  claim is_near(seen.leaves - lag, slow.leaves, fast.leaves - slipped, rounding)
  claim seen.end - seen.start <= fast.end - fast.start + rounding
  claim seen.unscored <= if scored_end(cue) == cue.end { 0 } else { fast.unscored + rounding }

  @time_is_between(speed, cue.start, slipped)
  @time_is_between(speed, scored_end(cue), slipped)
  @time_is_between(speed, @leaving(@position(index, direction)), slipped)
  speed.is_shorter(@fastest, cue.start, scored_end(cue))
  speed.is_shorter(@fastest, scored_end(cue), cue.end)
  speed.keeps_lengths(scored_end(cue), cue.end)
  @slowest.keeps_lengths(cue.start, scored_end(cue))
}

// The fastest speed puts a cue near where the slowest does with all the slips.
proof fn Plans.slips_keep_up(self, index: Int, direction: Direction, slip: Step) {
  require are_in_order(@cues), 0 <= index < @cues.size

  spec slow = @sighting(@slowest, index, direction)
  spec fast = @sighting(@fastest, index, direction)
  spec slipped = @slips(index, direction, slip) * slip
  claim (fast.start - slipped - slow.start).abs() <= 2900
    or (fast.end - slipped - slow.end).abs() <= 2900

  (start, leaving) = (@cue(index, direction).start, @leaving(@position(index, direction)))
  range = @fastest.millionths() - @slowest.millionths()
  @slowest.millionths_keep_order(@fastest)
  @slowest.millionths_are_close(start)
  prove 0 <= (leaving - start) * range <= max_scored * 50_000
}

// A backward pass meets the mirror image of the plans that a forward one does.
pub proof fn Plans.has_mirror(
  self,
  rival: Rival,
  spans: [Span],
  direction: Direction,
  other: Direction,
) {
  require @has_plan(rival, spans, direction), other != direction
  claim @has_plan(rival.mirrored(), spans, other) and rival.mirrored().mirrored() == rival

  rival.mirror_is_sound()
  prove every at in 0..@cues.size { @has_stop(rival.mirrored(), spans, other, at) } by {
    back = @cues.size - 1 - at
    (seen, mirror) = (@sighting(rival.speed, back, direction), @sighting(rival.speed, at, other))
    offset = rival.stop(back).offset
    rival.look_in_mirror(at)
    prove @has_stop(rival, spans, direction, back)

    prove mirror.spoken(spans, other, -offset) == seen.spoken(spans, direction, offset)
  }
}

// The next placed cue is this one or a later one.
pub proof fn Plans.arrives_late_enough(
  self,
  rival: Rival,
  spans: [Span],
  direction: Direction,
  at: Int,
) {
  require are_in_order(@cues), @has_plan(rival, spans, direction), 0 <= at < @cues.size
  claim rival.mark(at).until >= @sighting(rival.speed, at, direction).arrives - @max_offset
  decreases @cues.size - at

  rival.look_at(at)
  prove @has_stop(rival, spans, direction, at)
  if not rival.stop(at).is_placed {
    @arrives_late_enough(rival, spans, direction, at + 1)
    @look_at(rival.speed, at, direction)
    @leaves_before_next(rival.speed, at, direction)
  }
}
