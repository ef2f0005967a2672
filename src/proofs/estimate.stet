// Why a pass keeps every rival that its target wants.
//
// The rival is in the band at its own offset plus its lag, which is its share of the slips. The
// band's score there, plus what's unscored, is never below the rival's.
part of estimate

// What a pass never changes.
spec fn Pass.is_set_up(self) -> Bool {
  opaque

  widest = @samples.speech_start - @first_speech
  can_estimate(@plans.cues)
    and identical(@band.samples, @samples)
    and @band.routes.cell == @cell
    and @endings.width == @samples.grid.lane
    and @last_speech == @samples.speech_end + widest
    and 0 <= @break_cost <= min(@plans.break_cost, u16.max_value() - widest)
    and (@widening == @cell
      or (@plans.slowest == @plans.fastest and @widening == @cell - @cell.gcd(@plans.step)))
    and (every cue in @plans.cues {
      @plans.fastest.scaled(scored_end(cue) - cue.start) + max_widening <= widest
    })
    and every index in 0..@plans.cues.size {
      (@slips_at(index) * @cell).abs() + @plans.max_offset <= @reach
    }
}

spec fn Pass.is_like(self, was: Pass) -> Bool {
  identical(@plans, was.plans)
    and identical(@samples, was.samples)
    and @cell == was.cell
    and @widening == was.widening
    and @reach == was.reach
    and @break_cost == was.break_cost
    and @first_speech == was.first_speech
    and @last_speech == was.last_speech
    and @band.has_cells_of(was.band)
    and @endings.width == was.endings.width
}

spec fn Pass.slips_at(self, index: Int) -> Int {
  @plans.slips(max(index, 0), @samples.direction, @cell)
}

spec fn Pass.is_outline(self, cue: Outline, index: Int) -> Bool {
  opaque

  0 <= index < @plans.cues.size and @plans.is_outline(cue, index, @samples.direction, @cell)
}

spec fn Pass.are_next(self, cues: [Outline]) -> Bool {
  every at in 0..cues.size { @is_outline(cues[at], @taken + at) }
}

// The most that the first cues can score.
spec fn spent(cues: [Timing], direction: Direction, taken: Int) -> Int {
  opaque

  count = taken.clamp(0, cues.size)
  if direction is :forward { budget(cues[..count]) } else { budget(cues[cues.size - count..]) }
}

// Nothing will wrap: the scores are within their budget, and the next cue's break can reach each
// peak.
spec fn Pass.is_ready(self) -> Bool {
  arrives = @plans.sighting(@plans.slowest, @taken, @samples.direction).arrives
  @is_set_up()
    and @taken <= @plans.cues.size
    and @slips == @slips_at(@taken - 1)
    and @unscored >= 0
    and @band.is_under_peaks()
    and @endings.best <= spent(@plans.cues, @samples.direction, @taken)
    and (@taken == @plans.cues.size or every k in 0..@band.peaks.size {
      @band.peaks[k]
        <= @endings.ended_by(arrives.floor_div(@samples.grid.lane) + @band.first_lane + k)
    })
}

spec fn Pass.is_between_cues(self) -> Bool { @is_ready() and @band.is_peaked() }

spec fn Pass.follows(self, rival: Rival) -> Bool {
  @plans.has_plan(rival, @samples.spans, @samples.direction)
}

// Where the band has the rival's cue with this index, after the slips up to another.
spec fn Pass.offset_of(self, rival: Rival, at: Int, slipped_to: Int) -> Int {
  rival.stop(at).offset + @plans.lag(rival.speed, @slips_at(slipped_to) * @cell)
}

spec fn Pass.holds(self, rival: Rival) -> Bool {
  opaque

  mark = rival.mark(@taken)
  needs_band = @taken < rival.size()
    and mark.toll == 0
    and mark.done > @unscored
    and mark.until <= @last_speech
  are_ended(@endings, @unscored, rival, @taken)
    and @earliest <= mark.until
    and (mark.until >= @first_speech or mark.done <= @unscored)
    and (not needs_band or @band.at(@offset_of(rival, @taken, @taken - 1)) + @unscored >= mark.done)
}

spec fn Pass.meets_speech(self, rival: Rival, at: Int) -> Bool {
  rival.stop(at).is_placed and @first_speech <= rival.mark(at).until <= @last_speech
}

spec fn Pass.has_room_for(self, rival: Rival, at: Int) -> Bool {
  not @meets_speech(rival, at)
    or (@band.has(@offset_of(rival, at, at - 1)) and @band.has(@offset_of(rival, at, at)))
}

spec fn Pass.has_room(self, rival: Rival, to: Int) -> Bool {
  every at in @taken..to { @has_room_for(rival, at) }
}

// The outlook and the deadline for a block allow the rival.
spec fn is_expected(rival: Rival, outlook: Outlook, deadline: Int, from: Int, to: Int) -> Bool {
  outlook.admits(from, rival) and every at in from..to {
    not rival.stop(at).is_placed or rival.mark(at).until <= deadline
  }
}

spec fn most_gain(cues: [Outline]) -> Int { cues.sum(cue => cue.end - cue.start + cue.unscored) }

proof fn Pass.reading_keeps(self, now: Pass, rival: Rival) {
  require now.is_like(self),
    now.endings.is_like(@endings),
    identical(now.band, @band),
    @holds(rival)
  require now.taken == @taken, now.unscored == @unscored, now.earliest == @earliest
  claim now.holds(rival)
}

// What an outline says about the rival's speed.
proof fn Pass.look_at(self, cue: Outline, at: Int, speed: Speed) {
  require @is_set_up(), @is_outline(cue, at), @plans.has_speed(speed)

  spec seen = @plans.sighting(speed, at, @samples.direction)
  spec lag = @plans.lag(speed, @slips_at(at) * @cell)
  claim 0 <= at < @plans.cues.size and cue.favors(seen, lag) and cue.slips == @slips_at(at)
  claim seen.start <= seen.arrives <= seen.leaves <= seen.end and seen.unscored >= 0
  claim lag.abs() + @plans.max_offset <= @reach
  claim cue.core.longest <= cue.end - cue.start
    and cue.end - cue.start + 3000 <= @samples.speech_start - @first_speech

  @plans.look_at(speed, at, @samples.direction)
  @plans.lag_keeps_up(speed, min(@slips_at(at) * @cell, 0), max(@slips_at(at) * @cell, 0))
}

proof fn Pass.arrives_within_reach(self, rival: Rival, cue: Outline) {
  require @is_set_up(), @follows(rival), @is_outline(cue, @taken)
  claim cue.first_arrival - @reach <= rival.mark(@taken).until

  @look_at(cue, @taken, rival.speed)
  @plans.arrives_late_enough(rival, @samples.spans, @samples.direction, @taken)
}

proof fn Pass.is_placed_within(self, rival: Rival, cue: Outline, at: Int) {
  require @is_set_up(), @follows(rival), @is_outline(cue, at), rival.stop(at).is_placed

  spec before = @offset_of(rival, at, at - 1)
  spec after = @offset_of(rival, at, at)
  claim cue.first_arrival + after <= rival.mark(at).until <= cue.last_arrival + after
  claim cue.leaves + after <= rival.mark(at + 1).since
  claim -@reach <= before <= after <= @reach
  claim after - before <= (@slips_at(at) - @slips_at(at - 1)) * @cell

  (earlier, later) = (@slips_at(at - 1) * @cell, @slips_at(at) * @cell)
  @look_at(cue, at, rival.speed)
  prove @plans.has_stop(rival, @samples.spans, @samples.direction, at)
  @plans.slips_only_grow(max(at - 1, 0), at, @samples.direction, @cell)
  @plans.lag_keeps_up(rival.speed, earlier, later)
  @plans.lag_keeps_up(rival.speed, min(earlier, 0), max(earlier, 0))
  prove (@slips_at(max(at - 1, 0)) * @cell).abs() + @plans.max_offset <= @reach
}

// A cue gains no more than its outline's length, and only what's unscored if it's clear of the
// speech.
proof fn Pass.gains_little(self, rival: Rival, cue: Outline, at: Int) {
  require @is_set_up(), @follows(rival), @is_outline(cue, at)
  claim cue.unscored >= 0
    and cue.end > cue.start
    and rival.stop(at).gain <= cue.end - cue.start + cue.unscored
  claim @meets_speech(rival, at) or rival.stop(at).gain <= cue.unscored

  (seen, offset) = (@plans.sighting(rival.speed, at, @samples.direction), rival.stop(at).offset)
  @look_at(cue, at, rival.speed)
  rival.look_at(at)
  prove @plans.has_stop(rival, @samples.spans, @samples.direction, at)
  samples.counts_rise_slowly(
    @samples.spans,
    @samples.direction,
    seen.start + offset,
    seen.end + offset,
  )
  if rival.stop(at).is_placed and not @meets_speech(rival, at) {
    @samples.is_silent(seen.start + offset, seen.end + offset)
  }
}

proof fn Pass.gains_in_block(self, rival: Rival, cues: [Outline], count: Int) {
  require @is_set_up(), @follows(rival), @are_next(cues), 0 <= count <= cues.size
  claim rival.mark(@taken + count).done <= rival.mark(@taken).done + most_gain(cues[..count])
  decreases count

  if count > 0 {
    @gains_in_block(rival, cues, count - 1)
    @gains_little(rival, cues[count - 1], @taken + count - 1)
    rival.look_at(@taken + count - 1)
  }
}

proof fn Pass.has_a_chance(
  self,
  rival: Rival,
  cues: [Outline],
  outlook: Outlook,
  at: Int,
  floor: Int,
) {
  require @is_set_up(), @follows(rival), @holds(rival), rival.score >= floor
  require @are_next(cues), @taken <= at < @taken + cues.size, outlook.admits(@taken, rival)
  claim outlook.is_chance(
    hope_at(rival, at),
    @endings,
    floor - @unscored - most_gain(cues[..at - @taken]),
    0,
  )
  claim most_gain(cues[..at - @taken]) <= most_gain(cues[..cues.size - 1])

  prove @is_outline(cues[at - @taken], at)

  @gains_in_block(rival, cues, at - @taken)
  rival.look_at(at)
  rival.moves_forward(@taken, at)
  prove every k in 0..cues.size { cues[k].end - cues[k].start + cues[k].unscored >= 0 } by {
    @gains_little(rival, cues[k], @taken + k)
  }
}

// What `choose_lanes` does.
spec fn Pass.has_moved(self, was: Pass) -> Bool {
  shift = @band.first_lane - was.band.first_lane
  @is_like(was)
    and @endings.is_like(was.endings)
    and @band.is_under_peaks()
    and @taken == was.taken
    and @unscored == was.unscored
    and @slips == was.slips
    and (every k in 0..@band.peaks.size {
      @band.peaks[k] == (was.band.peaks.get(k + shift) else 0)
    })
    and every k in 0..@band.peaks.size {
      every row in 0..@band.rows { @band.score(k, row) >= was.band.score(k + shift, row) }
    }
}

// The block's cues arrive from `first` to `last` at offset zero, and the rival's from `start` to
// `end`.
proof fn Pass.has_room_in(
  self,
  now: Pass,
  rival: Rival,
  cues: [Outline],
  first: Int,
  last: Int,
  start: Int,
  end: Int,
) {
  require @is_ready(), @follows(rival), now.has_moved(self), cues.size >= 1, @are_next(cues)
  require every cue in cues { first <= cue.first_arrival and cue.last_arrival <= last }
  require every at in @taken..@taken + cues.size {
    if @meets_speech(rival, at) { start <= rival.mark(at).until <= end }
  }

  require now.band.low()
    <= max(start - last - (cues[cues.size - 1].slips - @slips) * @cell, -@reach)
  require end < start or min(end - first, @reach) < now.band.high()
  claim now.has_room(rival, @taken + cues.size)

  @look_at(cues[cues.size - 1], @taken + cues.size - 1, rival.speed)
  prove every at in @taken..@taken + cues.size { now.has_room_for(rival, at) } by {
    if @meets_speech(rival, at) {
      @is_placed_within(rival, cues[at - @taken], at)
      @plans.slips_only_grow(max(@taken - 1, 0), max(at - 1, 0), @samples.direction, @cell)
      @plans.slips_only_grow(at, @taken + cues.size - 1, @samples.direction, @cell)
    }
  }
}

proof fn Pass.stays_set_up(self, now: Pass) {
  require @is_set_up(), now.is_like(self)
  claim now.is_set_up()
}

proof fn Pass.moving_keeps_ready(self, now: Pass) {
  require @is_ready(), now.has_moved(self)
  claim now.is_ready()

  @stays_set_up(now)
  cell = @plans.sighting(@plans.slowest, @taken, @samples.direction).arrives
    .floor_div(@samples.grid.lane)
  prove every k in 0..now.band.peaks.size {
    @taken == @plans.cues.size
      or now.band.peaks[k] <= now.endings.ended_by(cell + now.band.first_lane + k)
  }
}

proof fn Pass.moving_keeps(self, now: Pass, rival: Rival) {
  require @is_set_up(), @follows(rival), @holds(rival), now.has_moved(self), @taken < rival.size()
  require now.has_room_for(rival, @taken), now.earliest <= rival.mark(@taken).until
  claim now.holds(rival)

  offset = @offset_of(rival, @taken, @taken - 1)
  rival.look_at(@taken)
  now.band.locate(offset)
  prove not now.band.has(offset) or now.band.at(offset) >= @band.at(offset)
}

spec fn Pass.are_covers(self, covers: Covers, cue: Outline) -> Bool {
  tick = @samples.grid.tick
  if covers.inner is some((cover, allowance)) {
    if @samples.time_of(cover.start) < cue.core.start + @widening { return false }
    if @samples.time_of(cover.end) > cue.core.end { return false }
    if allowance != cue.core.longest - @samples.length_of(cover) { return false }
  }

  cue.start - tick < @samples.time_of(covers.outer.start) <= cue.start
    and cue.end + @widening <= @samples.time_of(covers.outer.end) < cue.end + @widening + tick
}

proof fn Pass.budget_grows(self, cue: Outline) {
  require @is_set_up(), @is_outline(cue, @taken)

  spec after = spent(@plans.cues, @samples.direction, @taken + 1)
  claim spent(@plans.cues, @samples.direction, @taken) + cue.end - cue.start + 3000
    <= after
    <= i32.max_value()
  claim cue.unscored >= 0
    and cue.end > cue.start
    and cue.slips == @slips_at(@taken)
    and @taken < @plans.cues.size

  timing = @plans.cue(@taken, @samples.direction)
  @look_at(cue, @taken, @plans.slowest)
  @plans.fastest.keeps_lengths(0, scored_end(timing) - timing.start)
}

// The score that a lane can break from.
spec fn Pass.entry(self, cue: Outline, k: Int) -> Int {
  @endings.ended_by(cue.last_arrival.ceil_div(@samples.grid.lane) + @band.first_lane + k)
}

// All that the band asks before it adds a cue.
proof fn Pass.can_add(self, band: Band, cue: Outline, covers: Covers) {
  require @is_ready(), @is_outline(cue, @taken), @are_covers(covers, cue)
  require band.has_shape_of(@band), band.peaks == @band.peaks, band.is_under_peaks()

  spec most = @samples.length_of(covers.outer)
  claim @break_cost >= 0
    and @break_cost + most <= u16.max_value()
    and @endings.best + most <= i32.max_value()
  claim identical(band.samples, @samples) and most <= cue.end - cue.start + 3000
  claim every k in 0..band.peaks.size {
    every j in 0..k { @entry(cue, j) <= @entry(cue, k) }
  }

  claim every k in 0..band.peaks.size {
    every row in 0..band.rows {
      band.score(k, row) <= @entry(cue, k) and band.gain(covers, k, row) <= most
    }
  }

  lane = @samples.grid.lane
  arrives = @plans.sighting(@plans.slowest, @taken, @samples.direction).arrives
  @plans.slowest_has_no_lag(@slips_at(@taken) * @cell)
  @look_at(cue, @taken, @plans.slowest)
  @budget_grows(cue)
  prove arrives.floor_div(lane) <= cue.last_arrival.ceil_div(lane)
  prove every k in 0..band.peaks.size {
    every j in 0..=k {
      @entry(cue, j) <= @entry(cue, k) and band.peaks[j] <= @entry(cue, k)
    }
  }

  prove every k in 0..band.peaks.size {
    every row in 0..band.rows { band.gain(covers, k, row) <= most }
  } by {
    @samples.differences_wrap(covers.outer, (band.first_lane + k) * lane + row * band.routes.cell)
  }
}

// What `add_cue` does to the other fields.
spec fn Pass.is_after(self, was: Pass, cue: Outline) -> Bool {
  @is_like(was)
    and @band.has_shape_of(was.band)
    and @taken == was.taken + 1
    and @unscored == was.unscored + cue.unscored
    and @slips == cue.slips
    and @earliest == was.earliest
    and every cell: Int { @endings.ended_by(cell) >= was.endings.ended_by(cell) }
}

// And what it does to the band, and the endings that it records.
spec fn Pass.has_scored(self, was: Pass, slipped: Band, cue: Outline, covers: Covers) -> Bool {
  first = cue.leaves.floor_div(@samples.grid.lane) + @band.first_lane
  slipped.has_shape_of(was.band)
    and @band.is_peaked()
    and @endings.best == endings.peak(@band.peaks, @band.peaks.size, was.endings.best)
    and (every k in 0..@band.peaks.size {
      @band.peaks[k]
        <= min(@endings.ended_by(first + k), was.entry(cue, k) + @samples.length_of(covers.outer))
    })
    and every k in 0..@band.peaks.size {
      every row in 0..@band.rows {
        @band.score(k, row)
          == max(slipped.score(k, row), was.entry(cue, k) - @break_cost)
            + slipped.gain(covers, k, row)
      }
    }
}

proof fn Pass.has_added(self, now: Pass, slipped: Band, cue: Outline, covers: Covers) {
  require @is_ready(),
    @is_outline(cue, @taken),
    now.is_after(self, cue),
    now.has_scored(self, slipped, cue, covers)
  require @samples.length_of(covers.outer) <= cue.end - cue.start + 3000
  claim now.is_between_cues()

  lane = @samples.grid.lane
  arrives = @plans.sighting(@plans.slowest, now.taken, @samples.direction).arrives
  @stays_set_up(now)
  @budget_grows(cue)
  if now.taken < @plans.cues.size {
    @plans.slowest_has_no_lag(@slips_at(@taken) * @cell)
    @look_at(cue, @taken, @plans.slowest)
    @plans.leaves_before_next(@plans.slowest, @taken, @samples.direction)
    prove cue.leaves.floor_div(lane) <= arrives.floor_div(lane)
    prove every k in 0..now.band.peaks.size {
      now.band.peaks[k] <= now.endings.ended_by(arrives.floor_div(lane) + now.band.first_lane + k)
    } by {
      now.endings.only_rise(
        cue.leaves.floor_div(lane) + now.band.first_lane + k,
        arrives.floor_div(lane) + now.band.first_lane + k,
      )
    }
  }
}

// From anywhere in a cell, the cue covers no more than the band adds to that cell.
proof fn Pass.covers_suffice(
  self,
  covers: Covers,
  cue: Outline,
  seen: Sighting,
  lag: Int,
  offset: Int,
  shift: Int,
) {
  require @are_covers(covers, cue),
    cue.favors(seen, lag),
    seen.start <= seen.end,
    shift <= offset + lag <= shift + @widening
  require @samples.length_of(covers.outer) <= u16.max_value(), cue.core.longest <= u16.max_value()
  claim covers.gain(@samples, shift) >= seen.spoken(@samples.spans, @samples.direction, offset)

  (spans, direction, start, end) =
    (@samples.spans, @samples.direction, seen.start + offset, seen.end + offset)
  @samples.differences_wrap(covers.outer, shift)
  samples.counts_rise_slowly(spans, direction, @samples.time_of(covers.outer.start) + shift, start)
  samples.counts_rise_slowly(spans, direction, end, @samples.time_of(covers.outer.end) + shift)
  if covers.inner is some((cover, allowance)) {
    (from, to) = (@samples.time_of(cover.start) + shift, @samples.time_of(cover.end) + shift)
    @samples.differences_wrap(cover, shift)
    samples.counts_rise_slowly(spans, direction, start, from)
    samples.counts_rise_slowly(spans, direction, to, end)
  }
}

// Multiples of the step don't reach the end of a cell.
proof fn stays_in_grain(offset: Int, step: Step, cell: Step, index: Int) {
  require offset % step == 0, index * cell <= offset < index * cell + cell
  claim offset <= index * cell + cell - cell.gcd(step)

  grain = cell.gcd(step)
  (grains, end) = (offset / step * (step / grain), (index + 1) * (cell / grain))
  prove grains * grain == offset and end * grain == index * cell + cell
}

// The band and the endings have the rival's score after a cue that meets the speech.
spec fn Pass.has_caught(self, rival: Rival) -> Bool {
  mark = rival.mark(@taken)
  min(@band.at(@offset_of(rival, @taken - 1, @taken - 1)), @endings.ended_at(mark.since))
      + @unscored
    >= mark.done
}

proof fn lanes_add_up(time: Int, offset: Int, lane: Int) {
  require lane >= 1
  claim time.floor_div(lane) + offset.floor_div(lane)
    <= (time + offset).floor_div(lane)
    <= time.ceil_div(lane) + offset.floor_div(lane)
}

proof fn Pass.band_keeps(
  self,
  now: Pass,
  slipped: Band,
  cue: Outline,
  covers: Covers,
  rival: Rival,
) {
  require @is_ready(), @is_outline(cue, @taken), @are_covers(covers, cue)
  require now.is_after(self, cue),
    now.has_scored(self, slipped, cue, covers),
    slipped.has_slipped(@band, cue.slips - @slips)
  require @follows(rival), @holds(rival), @meets_speech(rival, @taken), @has_room_for(rival, @taken)
  claim now.has_caught(rival)

  (mark, stop, next, lane) =
    (rival.mark(@taken), rival.stop(@taken), rival.mark(@taken + 1), @samples.grid.lane)
  (offset, seen) =
    (@offset_of(rival, @taken, @taken), @plans.sighting(rival.speed, @taken, @samples.direction))
  (k, row, shift) = (@band.lane_of(offset), @band.row_of(offset), @band.cell_start(offset))
  @look_at(cue, @taken, rival.speed)
  @is_placed_within(rival, cue, @taken)
  rival.look_at(@taken)
  prove @plans.has_stop(rival, @samples.spans, @samples.direction, @taken)
  @band.locate(offset)
  slipped.locate(offset)
  now.band.locate(offset)

  // It gains enough.
  if @widening != @cell {
    @plans.one_speed_has_no_slips(@taken, @samples.direction, @cell)
    @plans.lag_keeps_up(rival.speed, 0, 0)
    stays_in_grain(offset, @plans.step, @cell, offset.floor_div(lane) * @band.rows + row)
  }

  @covers_suffice(covers, cue, seen, offset - stop.offset, stop.offset, shift)
  prove slipped.gain(covers, k, row) + cue.unscored >= stop.gain

  // It starts from enough, with a break or without one.
  lanes_add_up(cue.last_arrival, offset, lane)
  @endings.only_rise(mark.since, cue.last_arrival + offset)
  @endings.only_rise(
    (cue.last_arrival + offset).floor_div(lane),
    cue.last_arrival.ceil_div(lane) + @band.first_lane + k,
  )
  prove @entry(cue, k) + @unscored >= mark.done
  prove slipped.at(offset) >= @band.at(@offset_of(rival, @taken, @taken - 1))
  prove now.band.at(offset) + now.unscored >= next.done

  // And it's recorded in time.
  lanes_add_up(cue.leaves, offset, lane)
  now.endings.only_rise(cue.leaves + offset, next.since)
  now.endings.only_rise(
    cue.leaves.floor_div(lane) + @band.first_lane + k,
    (cue.leaves + offset).floor_div(lane),
  )
  prove now.band.at(offset) <= now.band.peaks[k] <= now.endings.ended_at(next.since)
}

proof fn Pass.cue_keeps(self, now: Pass, cue: Outline, rival: Rival) {
  require @is_set_up(),
    @is_outline(cue, @taken),
    now.is_after(self, cue),
    @follows(rival),
    @holds(rival)
  require not @meets_speech(rival, @taken) or now.has_caught(rival)
  claim now.holds(rival)

  @gains_little(rival, cue, @taken)
  rival.look_at(@taken)
  prove every at in 0..=@taken {
    now.endings.ended_at(rival.mark(at).since) + now.unscored >= rival.mark(at).done
  }
}

// The total length of the last cues that a pass meets, before they're scaled.
spec fn lengths(plans: Plans, direction: Direction, count: Int) -> Int {
  claim result >= 0
  decreases max(count, 0)

  if count <= 0 { return 0 }
  cue = plans.cue(plans.cues.size - count, direction)
  lengths(plans, direction, count - 1) + cue.end - cue.start
}

// How long those cues stay up after they leave.
spec fn overhangs(plans: Plans, direction: Direction, count: Int) -> Int {
  claim result >= 0
  decreases max(count, 0)

  if count <= 0 { return 0 }
  index = plans.cues.size - count
  overhangs(plans, direction, count - 1)
    + plans.cue(index, direction).end
    - plans.leaving(plans.position(index, direction))
}

// The last cues gain no more than their length, or than the speech that's left plus their overhang.
proof fn gains_in_all(plans: Plans, supply: Supply, rival: Rival, count: Int) {
  require are_in_order(plans.cues),
    plans.has_plan(rival, supply.spans, supply.direction),
    0 <= count <= plans.cues.size

  spec mark = rival.mark(plans.cues.size - count)
  spec left = ceiling.spoken_after(supply.spans, supply.direction, mark.until)
  claim (mark.left - count) * plans.fastest.denominator
    <= lengths(plans, supply.direction, count) * plans.fastest.numerator
  claim (mark.left - left - count) * plans.fastest.denominator
    <= overhangs(plans, supply.direction, count) * plans.fastest.numerator

  decreases count

  (spans, direction, at) = (supply.spans, supply.direction, plans.cues.size - count)
  ceiling.speech_runs_out(spans, direction, mark.until, mark.until)
  if count > 0 {
    (seen, stop, next) =
      (plans.sighting(rival.speed, at, direction), rival.stop(at), rival.mark(at + 1))
    gains_in_all(plans, supply, rival, count - 1)
    rival.look_at(at)
    plans.look_at(rival.speed, at, direction)
    plans.leaves_in_time(plans.position(at, direction))
    prove plans.has_stop(rival, spans, direction, at)
    if stop.is_placed {
      ceiling.speech_runs_out(spans, direction, mark.until, next.since)
      ceiling.speech_runs_out(spans, direction, next.since, next.until)
      samples.counts_rise_slowly(spans, direction, seen.start + stop.offset, mark.until)
      samples.counts_rise_slowly(spans, direction, mark.until, next.since)
      samples.counts_rise_slowly(spans, direction, next.since, seen.end + stop.offset)
      length = seen.end - seen.start + seen.unscored
      later = ceiling.spoken_after(spans, direction, next.until)
      prove mark.left <= next.left + length
      prove mark.left - left <= next.left - later + length - (seen.leaves - seen.arrives)
      d = Int(plans.fastest.denominator)
      prove (mark.left - count) * d <= (next.left - (count - 1)) * d + (length - 1) * d
    }
  }
}

proof fn totals_grow(plans: Plans, direction: Direction, count: Int, more: Int) {
  require 0 <= count <= more
  claim lengths(plans, direction, count) <= lengths(plans, direction, more)
  claim overhangs(plans, direction, count) <= overhangs(plans, direction, more)
  decreases more - count

  if count < more { totals_grow(plans, direction, count, more - 1) }
}

proof fn demand_suffices(plans: Plans, supply: Supply, rival: Rival, demand: Demand, count: Int) {
  spec fastest = plans.fastest

  require are_in_order(plans.cues),
    plans.has_plan(rival, supply.spans, supply.direction),
    0 <= count <= plans.cues.size
  require demand.length
    >= lengths(plans, supply.direction, count) * fastest.numerator / fastest.denominator + count
  require demand.shared
    >= overhangs(plans, supply.direction, count) * fastest.numerator / fastest.denominator + count

  claim demand.covers(rival, supply, plans.cues.size - count)

  prove every at in plans.cues.size - count..plans.cues.size {
    rival.mark(at).left <= min(
      demand.length,
      demand.shared + ceiling.spoken_after(supply.spans, supply.direction, rival.mark(at).until),
    )
  } by {
    (fewer, mark) = (plans.cues.size - at, rival.mark(at))
    gains_in_all(plans, supply, rival, fewer)
    totals_grow(plans, supply.direction, fewer, count)
    divides_out(
      mark.left - fewer,
      lengths(plans, supply.direction, fewer),
      lengths(plans, supply.direction, count),
      fastest,
    )
  }
}

proof fn divides_out(scaled: Int, length: Int, longer: Int, fastest: Speed) {
  require scaled * fastest.denominator <= length * fastest.numerator, 0 <= length <= longer
  claim scaled <= longer * fastest.numerator / fastest.denominator
}
