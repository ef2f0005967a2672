// Why the rows of a ceiling leave room for every plan that its maker kept.
part of ceiling

spec fn slot(span: Span, direction: Direction, first: Int) -> Int {
  ((if direction is :forward { span.end - 1 } else { -span.start - 1 }) - first) / supply_spacing
}

// The length of the spans whose last milliseconds are in these slots of a supply.
spec fn slot_total(spans: [Span], direction: Direction, first: Int, from: Int, to: Int) -> Int {
  spans.sum(span => if from <= slot(span, direction, first) < to {
    span.end - span.start
  } else {
    0
  })
}

proof fn slots_hold_the_rest(spans: [Span], direction: Direction, first: Int, from: Int, to: Int) {
  require from >= 0, every span in spans { 0 <= slot(span, direction, first) < to }
  claim slot_total(spans, direction, first, from, to)
    >= spoken_after(spans, direction, first + from * supply_spacing)
  claim slot_total(spans, direction, first, 0, to) == spans.sum(span => span.end - span.start)
}

pub proof fn speech_runs_out(spans: [Span], direction: Direction, earlier: Int, later: Int) {
  require earlier <= later
  claim 0 <= spoken_after(spans, direction, later) <= spoken_after(spans, direction, earlier)
  claim spoken_after(spans, direction, earlier) <= spans.sum(span => span.end - span.start)
  claim spoken_after(spans, direction, earlier) - spoken_after(spans, direction, later)
    == count_at(spans, direction, later) - count_at(spans, direction, earlier)

  after_and_before(spans, earlier)
  after_and_before(spans, later)
  after_and_before(spans, -earlier)
  after_and_before(spans, -later)
}

proof fn after_and_before(spans: [Span], time: Int) {
  claim spoken_after(spans, :forward, time) + spoken_before(spans, time)
    == spans.sum(span => span.end - span.start)
  claim spoken_after(spans, :backward, -time) == spoken_before(spans, time)
}

proof fn Supply.row_admits(self, row: Row, demand: Demand, rival: Rival, index: Int) {
  require rival.is_sound(), 0 <= index < rival.size(), demand.covers(rival, self, index)
  require row.first == @first, row.spacing == supply_spacing, row.latest == far
  require row.extra == demand.shared, row.most == demand.length
  claim row.admits(@left, index, rival)

  prove every at in index..rival.size() { row.allows(@left, hope_at(rival, at)) } by {
    until = rival.mark(at).until
    prove every j in 0..@left.size {
      if @first + j * supply_spacing <= until {
        @left[j] >= spoken_after(@spans, @direction, until)
      }
    } by {
      speech_runs_out(@spans, @direction, @first + j * supply_spacing, until)
    }
  }
}

proof fn samples_allow(
  row: Row,
  scores: [i32],
  endings: Endings,
  summit: Int,
  stride: Int,
  hope: Hope,
) {
  require stride >= 1, row.spacing == stride * endings.width, row.most == far, scores.size > 0
  require row.first == 1 - (summit.floor_div(endings.width) + 1) * endings.width
  require endings.ended_at(summit) >= endings.best
  require every at in 0..scores.size {
    scores[at] == endings.ended_by(summit.floor_div(endings.width) - at * stride)
  }

  require -far <= hope.time <= far, hope.gain <= min(far, endings.ended_at(-hope.time) + row.extra)
  claim row.allows(scores, hope)

  prove every at in 0..scores.size {
    if row.first + at * row.spacing <= hope.time { hope.gain <= scores[at] + row.extra }
  } by {
    cell = summit.floor_div(endings.width) - at * stride
    prove -hope.time < (cell + 1) * endings.width
  }
}

proof fn new_row_admits(was: Ceiling, now: Ceiling, row: Row, endings: Endings, rival: Rival) {
  require now.cue_count == was.cue_count, now.block == was.block, was.filled() < was.cue_count
  require now.rows == was.rows + [row], was.scores.is_prefix_of(now.scores)
  require row.from == was.scores.size, row.to == now.scores.size
  require every hope: Hope {
    if -far <= hope.time <= far
        and hope.gain <= min(far, endings.ended_at(-hope.time) + row.extra) {
      row.allows(now.scores[row.from..], hope)
    }
  }

  require rival.is_sound(), rival.size() == now.cue_count, was.admits_so_far(rival.mirrored())
  require -row.latest <= rival.mark(was.filled()).until,
    are_ended(endings, row.extra, rival, now.filled())
  claim now.admits_so_far(rival.mirrored())

  (mirror, size) = (rival.mirrored(), rival.size())

  prove every at in size - now.filled()..size {
    row.allows(now.scores[row.from..], hope_at(mirror, at))
  } by {
    prove rival.is_sound_mark(size - at)
  }

  prove every at in 0..size - was.filled() {
    not mirror.stop(at).is_placed or mirror.mark(at).until <= row.latest
  } by {
    rival.look_at(size - 1 - at)
    rival.moves_forward(was.filled(), size - 1 - at)
  }
}

pub proof fn Ceiling.is_complete(self, rival: Rival) {
  require @filled() == @cue_count, rival.size() == @cue_count, @admits_so_far(rival)
  claim @admits(rival)
}
