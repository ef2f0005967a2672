// Why a film's plan is also a plan for its search and for its estimates.
part of film

// They leave out no multiple of the step that's within the limit, and that some cue could use.
spec fn Film.are_useful_offsets(self, offsets: Offsets, cues: [Span]) -> Bool {
  (some(first), some(last)) = (@speech.spans.first(), @speech.spans.last()) else return false
  (before, after) = (offsets.first - offsets.step, offsets.first + offsets.count * offsets.step)
  cues.size > 0
    and before < 0 < after
    and (before < -@max_offset or every cue in cues {
      cue.end + before < first.start and every pin in @pins { cue.end + before < pin.time - 500 }
    })
    and (after > @max_offset
      or (cues[0].start + after > last.end
        and every pin in @pins { cues[0].start + after > pin.time + 500 }))
}

proof fn Film.is_searched(self, rival: Rival, search: Search) {
  require @has_plan(rival),
    rival.is_on_grid(search.offsets.step),
    are_scaled(search.cues, @cues, rival.speed)
  require identical(search.speech, @speech),
    search.penalty == @penalty,
    search.pins == @pins,
    @are_useful_offsets(search.offsets, search.cues)
  claim search.has_plan(rival)

  Offsets { first, step, count } = search.offsets

  prove every at in 0..@cues.size { search.has_stop(rival, at) } by {
    offset = rival.stop(at).offset
    if rival.stop(at).is_placed {
      @useful_is_in_range(search.offsets, search.cues, rival.speed, offset)
      is_an_offset(offset, first, step, count)
    }
  }
}

proof fn Film.useful_is_in_range(
  self,
  offsets: Offsets,
  scaled: [Span],
  speed: Speed,
  offset: Int,
) {
  require are_in_order(@cues),
    are_scaled(scaled, @cues, speed),
    @are_useful_offsets(offsets, scaled)
  require offset.abs() <= @max_offset, is_useful(@cues, @pins, @speech, speed, offset)

  spec (before, after) =
    (offsets.first - offsets.step, offsets.first + offsets.count * offsets.step)
  claim before < offset < after

  prove every at in 0..@cues.size { scaled[0].start <= scaled[at].start } by {
    speed.keeps_lengths(@cues[0].start, @cues[at].start)
  }
}

proof fn is_an_offset(offset: Int, first: Int, step: Int, count: Int) {
  require step >= 1,
    offset % step == 0,
    first % step == 0,
    first - step < offset < first + count * step

  spec index = (offset - first) / step
  claim 0 <= index < count and offset == first + index * step
}

// An estimate counts the part of a cue that it doesn't score as all speech.
pub proof fn Film.is_estimated(
  self,
  rival: Rival,
  plans: Plans,
  spans: [Span],
  direction: Direction,
) {
  require @has_plan(rival), @has_plans(plans), plans.has_speed(rival.speed), @is_heard_in(spans)
  require plans.step == 1 or rival.is_on_grid(plans.step)
  claim plans.has_plan(rival.facing(direction), spans, direction)
  claim rival.mirrored().mirrored() == rival and rival.mirrored().is_sound()

  prove every at in 0..@cues.size { plans.has_stop(rival, spans, :forward, at) } by {
    (seen, offset, cue) =
      (plans.sighting(rival.speed, at, :forward), rival.stop(at).offset, @cues[at])
    prove @has_stop(rival, at)
    if rival.stop(at).is_placed {
      plans.look_at(rival.speed, at, :forward)
      rival.speed.keeps_cue(cue)
      moved = Span {
        start: rival.speed.scaled(cue.start) + offset,
        end: rival.speed.scaled_end(cue) + offset,
      }

      prove @can_reach(moved)
      prove moved.start == seen.start + offset and moved.end == seen.end + seen.unscored + offset
      overlap.shared_is_difference(spans, moved.start, moved.end)
      samples.counts_rise_slowly(spans, :forward, seen.end + offset, moved.end)
    }
  }

  plans.has_mirror(rival, spans, :forward, :backward)
}
