// Why each scheme that scores anything, or has a pin, has a rival that's at least as good.
//
// A stretch that's clear of all the speech, and keeps no pin, is dropped first, since the search
// leaves out its offset.
part of scheme

// The score of the first cues.
spec fn Scheme.score(self, speech: Speech, cost: Int, count: Int) -> Int {
  decreases max(count, 0)

  if count <= 0 { return 0 }
  @score(speech, cost, count - 1)
    + @gain(speech, count - 1)
    - if @breaks_at(count - 1) { cost } else { 0 }
}

proof fn Scheme.score_adds_up(self, speech: Speech, cost: Int, count: Int) {
  require count >= 0
  claim @score(speech, cost, count)
    == range_list(0, count).sum(at => @gain(speech, at))
      - cost * range_list(0, count).count(at => @breaks_at(at))
  decreases count

  if count > 0 { @score_adds_up(speech, cost, count - 1) }
}

spec fn Scheme.is_useful_at(self, speech: Speech, at: Int) -> Bool {
  @offset(at) is some(offset) and is_useful(@cues, @pins, speech, @speed, offset)
}

proof fn Scheme.useless_gains_nothing(self, speech: Speech, at: Int) {
  require 0 <= at < @size()
  claim 0 <= @gain(speech, at) <= 2 * max(@cue(at).end - @cue(at).start, 1)
  claim @is_useful_at(speech, at) or @gain(speech, at) == 0

  @speed.keeps_cue(@cue(at))
  shared_fits(speech.spans, @start(at), @end(at))
}

// The cues up to `first` take its offset, and those from `last` on take that one's.
spec fn Scheme.trimmed_offset(self, speech: Speech, first: Int, last: Int, at: Int) -> Int? {
  if @is_useful_at(speech, at.clamp(first, max(first, last))) {
    @offset(at.clamp(first, max(first, last)))
  } else {
    none
  }
}

spec fn Scheme.trimmed(self, speech: Speech, first: Int, last: Int) -> Scheme {
  opaque

  claim result.cues == @cues
    and result.pins == @pins
    and result.speed == @speed
    and result.offsets.size == @size()
  claim every at in 0..@size() {
    result.offset(at) == @trimmed_offset(speech, first, last, at)
  }

  Scheme {
    ..self,
    offsets: range_list(0, @size()).map(at => @trimmed_offset(speech, first, last, at)),
  }
}

// `first` and `last` are the outermost cues with useful offsets.
spec fn Scheme.has_useful_part(self, speech: Speech, first: Int, last: Int) -> Bool {
  0 <= first <= last < @size()
    and @is_useful_at(speech, first)
    and @is_useful_at(speech, last)
    and every at in 0..@size() { first <= at <= last or not @is_useful_at(speech, at) }
}

proof fn Scheme.trimming_is_allowed(
  self,
  speech: Speech,
  first: Int,
  last: Int,
  step: Int,
  max_offset: Int,
) {
  require are_in_order(@cues), @is_allowed(step, max_offset), @has_useful_part(speech, first, last)

  spec trimmed = @trimmed(speech, first, last)
  claim trimmed.is_allowed(step, max_offset)
  claim every at in 0..@size() {
    not trimmed.is_placed(at) or trimmed.is_useful_at(speech, at)
  }

  prove every later in 0..@size() {
    every at in 0..later { trimmed.keeps_apart(at, later, step) }
  } by {
    if trimmed.is_placed(at)
        and trimmed.offset(at + 1) != trimmed.offset(at)
        and trimmed.is_placed(later) {
      prove first <= at < last and @offset(at + 1) != @offset(at)
      prove @keeps_apart(at, min(later, last), step)
      @speed.keeps_lengths(@cue(min(later, last)).start, @cue(later).start)
      prove @start(min(later, last)) <= trimmed.start(later) and trimmed.end(at) == @end(at)
      prove @start(min(later, last)).floor_div(step) <= trimmed.start(later).floor_div(step)
    }
  }
}

proof fn Scheme.pins_are_useful(self, speech: Speech) {
  require @keeps_its_pins(), @offsets.size == @size()
  claim every pin in @pins { pin.cue < @size() and @is_useful_at(speech, pin.cue) }
}

proof fn Scheme.trimming_keeps_pins(self, speech: Speech, first: Int, last: Int) {
  require @keeps_its_pins(), @offsets.size == @size(), @has_useful_part(speech, first, last)
  claim @trimmed(speech, first, last).keeps_its_pins()
}

proof fn Scheme.trimming_loses_nothing(
  self,
  speech: Speech,
  first: Int,
  last: Int,
  cost: Int,
  count: Int,
) {
  require @has_useful_part(speech, first, last), cost >= 0, 0 <= count <= @size()

  spec trimmed = @trimmed(speech, first, last)
  claim trimmed.score(speech, cost, count) >= @score(speech, cost, count)

  decreases count

  if count > 0 {
    @trimming_loses_nothing(speech, first, last, cost, count - 1)
    @useless_gains_nothing(speech, count - 1)
    prove trimmed.gain(speech, count - 1) >= @gain(speech, count - 1)
  }
}

// The first cue from this one on, or the last up to it, that has a useful offset.
spec fn Scheme.next_useful(self, speech: Speech, from: Int) -> Int {
  claim result >= from and (result >= @size() or @is_useful_at(speech, result))
  claim every at in from..result { not @is_useful_at(speech, at) }
  decreases max(@size() - from, 0)

  if from >= @size() or @is_useful_at(speech, from) { from } else { @next_useful(speech, from + 1) }
}

spec fn Scheme.last_useful(self, speech: Speech, upto: Int) -> Int {
  claim result <= upto and (result < 0 or @is_useful_at(speech, result))
  claim every at in result + 1..=upto { not @is_useful_at(speech, at) }
  decreases max(upto + 1, 0)

  if upto < 0 or @is_useful_at(speech, upto) { upto } else { @last_useful(speech, upto - 1) }
}

proof fn Scheme.scores_nothing(self, speech: Speech, cost: Int, count: Int) {
  require cost >= 0, 0 <= count <= @size(), every at in 0..count { not @is_useful_at(speech, at) }
  claim @score(speech, cost, count) <= 0
  decreases count

  if count > 0 { @scores_nothing(speech, cost, count - 1) }
}

proof fn Scheme.score_is_bounded(self, speech: Speech, cost: Int, from: Int, to: Int) {
  require cost >= 0, 0 <= from <= to <= @size()
  claim @score(speech, cost, to) - @score(speech, cost, from)
    <= 2 * @cues[from..to].sum(cue => max(cue.end - cue.start, 1))
  decreases to

  if from < to {
    @score_is_bounded(speech, cost, from, to - 1)
    @useless_gains_nothing(speech, to - 1)
  }
}

// The rest is about a scheme whose placed cues all have useful offsets.
spec fn Scheme.is_for(self, film: Film, step: Int) -> Bool {
  @cues == film.cues
    and @pins == film.pins
    and are_in_order(@cues)
    and @is_allowed(step, film.max_offset)
    and @cues.sum(cue => max(cue.end - cue.start, 1)) <= i32.max_value()
    and every at in 0..@size() { not @is_placed(at) or @is_useful_at(film.speech, at) }
}

spec fn Scheme.mark(self, film: Film, at: Int) -> Mark {
  opaque

  (speech, cost) = (film.speech, film.penalty + 1)
  (before, after) = (@last_useful(speech, at - 1), @next_useful(speech, at))
  stays = @is_placed(at) and @offset(at) == @offset(at - 1)
  toll = if stays or at == 0 or at == @size() { 0 } else { cost }
  leaves = @speed.scaled(time_to_leave(@cues, before)) + (@offset(before) else 0)
  Mark {
    done: @score(speech, cost, at),
    left: @score(speech, cost, @size()) - @score(speech, cost, at) + toll,
    toll,
    since: if at == 0 { @start(0) } else { leaves },
    ended: if at == 0 { 0 } else { @end(before) },
    until: if at == @size() { leaves } else { @start(after) },
  }
}

spec fn Scheme.stop(self, film: Film, at: Int) -> Stop {
  Stop { is_placed: @is_placed(at), offset: @offset(at) else 0, gain: @gain(film.speech, at) }
}

spec fn Scheme.as_rival(self, film: Film) -> Rival {
  opaque

  claim result.speed == @speed and result.cost == film.penalty + 1
  claim result.score == @score(film.speech, film.penalty + 1, @size())
  claim result.size() == @size() and result.marks.size == @size() + 1
  claim every at in 0..@size() { result.stop(at) == @stop(film, at) }
  claim every at in 0..=@size() { result.mark(at) == @mark(film, at) }
  claim not result.stop(-1).is_placed and not result.stop(@size()).is_placed

  Rival {
    speed: @speed,
    cost: film.penalty + 1,
    score: @score(film.speech, film.penalty + 1, @size()),
    stops: range_list(0, @size()).map(at => @stop(film, at)),
    marks: range_list(0, @size() + 1).map(at => @mark(film, at)),
  }
}

proof fn Scheme.times_are_in_order(self, film: Film, step: Int, at: Int) {
  require @is_for(film, step), 0 <= at < @size()

  spec leaves = @speed.scaled(time_to_leave(@cues, at)) + (@offset(at) else 0)
  claim -timeline.max_time <= @start(at) <= leaves <= @end(at) <= 4 * timeline.max_time
  claim at + 1 == @size() or @offset(at + 1) != @offset(at) or leaves <= @start(at + 1)

  (cue, leaving) = (@cue(at), time_to_leave(@cues, at))
  @speed.keeps_cue(cue)
  @speed.keeps_lengths(cue.start, leaving)
  @speed.keeps_lengths(leaving, cue.end)
  if at + 1 < @size() { @speed.keeps_lengths(leaving, @cue(at + 1).start) }
}

proof fn Scheme.mark_is_sound(self, film: Film, step: Int, at: Int) {
  require @is_for(film, step), 0 <= at <= @size()

  spec mark = @mark(film, at)
  claim @as_rival(film).is_sound_mark(at)
  claim mark.toll == 0 or mark.ended.ceil_div(step) <= mark.until.floor_div(step)

  (before, after) = (@last_useful(film.speech, at - 1), @next_useful(film.speech, at))
  @score_is_bounded(film.speech, film.penalty + 1, 0, at)
  @score_is_bounded(film.speech, film.penalty + 1, at, @size())
  prove (at == 0 or before >= 0) and (at == @size() or after < @size())
  if at > 0 { @times_are_in_order(film, step, before) }
  if at < @size() { @times_are_in_order(film, step, after) }
  if mark.toll > 0 {
    prove @keeps_apart(before, after, step) and @offset(before + 1) != @offset(before)
    prove mark.ended.ceil_div(step) <= mark.until.floor_div(step)
    prove mark.ended <= mark.until
  }
}

proof fn Scheme.stop_is_sound(self, film: Film, step: Int, at: Int) {
  require @is_for(film, step), 0 <= at < @size()
  claim @as_rival(film).is_sound_stop(at) and film.has_stop(@as_rival(film), at)

  (mark, next) = (@mark(film, at), @mark(film, at + 1))
  @useless_gains_nothing(film.speech, at)
  @times_are_in_order(film, step, at)
  if not @is_placed(at) { prove 0 < at < @size() - 1 and next == mark }
}

proof fn Scheme.is_a_rival(self, film: Film, step: Int) {
  require @is_for(film, step), @keeps_its_pins()

  spec rival = @as_rival(film)
  claim film.has_plan(rival) and rival.is_on_grid(step)

  prove every at in 0..=@size() {
    rival.is_sound_mark(at)
      and (rival.mark(at).toll == 0
        or rival.mark(at).ended.ceil_div(step) <= rival.mark(at).until.floor_div(step))
  } by {
    @mark_is_sound(film, step, at)
  }

  prove every at in 0..@size() { rival.is_sound_stop(at) and film.has_stop(rival, at) } by {
    @stop_is_sound(film, step, at)
  }

  prove every pin in @pins { rival.keeps(pin) }
}

// The film's limit on offsets may be less than the scheme's, if it leaves out only useless ones.
pub proof fn Scheme.is_no_better(self, film: Film, step: Int, max_offset: Int, limit: Int) {
  require @cues == film.cues, are_in_order(@cues), @is_allowed(step, max_offset)
  require @pins == film.pins, @keeps_its_pins(), limit >= 0 or not @pins.is_empty()
  require @cues.sum(cue => max(cue.end - cue.start, 1)) <= i32.max_value()
  require every offset in -max_offset..=max_offset {
    if is_useful(@cues, @pins, film.speech, @speed, offset) { offset.abs() <= film.max_offset }
  }

  require every rival: Rival {
    if film.has_plan(rival) and rival.is_on_grid(step) and rival.speed == @speed {
      rival.score <= limit
    }
  }

  claim @overlap(film.speech) - @breaks() * (film.penalty + 1) <= limit

  (speech, cost) = (film.speech, film.penalty + 1)
  (first, last) = (@next_useful(speech, 0), @last_useful(speech, @size() - 1))
  @score_adds_up(speech, cost, @size())
  @pins_are_useful(speech)
  if first >= @size() {
    prove @pins.is_empty()
    @scores_nothing(speech, cost, @size())
  } else {
    trimmed = @trimmed(speech, first, last)
    @trimming_is_allowed(speech, first, last, step, max_offset)
    @trimming_loses_nothing(speech, first, last, cost, @size())
    @trimming_keeps_pins(speech, first, last)
    trimmed.is_a_rival(film, step)
  }
}
