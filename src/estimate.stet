// Works out quickly a score that no plan can beat, so that the exact search can often be skipped.
//
// It runs the search's own recurrence, on an easier problem that every real plan also solves:
// - Offsets are grouped in cells, and a cue is widened to cover all that it could from its cell.
// - Cells are grouped in lanes, and breaks only have to keep the cues in order to within a lane.
// - A plan may leave out cues at its start and its end.
part proofs/estimate

import ./band { Band, Covers }
import ./ceiling { Ceiling, Demand, Outlook, Supply, Target, are_ended, hope_at }
import ./endings { Endings }
import ./outline { Core, Outline, Plans, Sighting, max_scored, scored_end }
import ./overlap { Step }
import ./rival { Rival }
import ./samples { Cover, Direction, Samples, count_at, lanes }
import ./speed { Speed }
import ./timeline { Span, Timing, are_in_order }

// A cue is widened by at most a cell, two ticks, a slip, and the drift over its own length.
const max_widening = 6000

// Whether an estimate is sure to fit an i32, even with every cue widened at double speed.
pub fn can_hold(cues: [Timing]) -> Bool {
  claim result == (budget(cues) <= i32.max_value())

  cues.sum(cue => 2 * min(cue.end - cue.start, max_scored) + max_widening) <= i32.max_value()
}

pub spec fn budget(cues: [Timing]) -> Int {
  cues.sum(cue => 2 * min(cue.end - cue.start, max_scored) + max_widening)
}

pub spec fn can_estimate(cues: [Timing]) -> Bool {
  are_in_order(cues) and budget(cues) <= i32.max_value()
}

// No plan scores more than `best`. The ceiling is for a pass in the other direction.
pub data Estimate { best: Int, ceiling: Ceiling }

// A cell is in milliseconds. The offsets to keep are chosen once for each block of cues.
pub data Detail { cell: Step, block: Int where it >= 1 }

// Whether the estimate has kept a rival that its pass met.
pub spec fn has_kept(found: Estimate?, rival: Rival) -> Bool {
  found is some(estimate)
    and estimate.best >= rival.score
    and estimate.ceiling.admits(rival.mirrored())
}

// Returns none if no plan reaches the target.
pub fn estimate(plans: Plans, samples: Samples, detail: Detail, target: Target) -> Estimate? {
  proved require can_estimate(plans.cues)
  claim every rival: Rival {
    if plans.has_plan(rival, samples.spans, samples.direction) and target.wants(rival) {
      has_kept(result, rival)
    }
  }

  var pass = Pass(plans, samples, detail.cell), cues = List<Outline>()
  var ceiling = Ceiling(plans.cues.size, detail.block)
  while pass.taken < plans.cues.size {
    invariant identical(pass.plans, plans)
      and identical(pass.samples, samples)
      and pass.is_between_cues()
    invariant ceiling.cue_count == plans.cues.size
      and ceiling.block == detail.block
      and ceiling.filled() == pass.taken
    invariant every rival: Rival {
      if pass.follows(rival) and target.wants(rival) {
        pass.holds(rival) and ceiling.admits_so_far(rival.mirrored())
      }
    }

    if not pass.take_block(edit cues, detail.block, target) { return none }
    spec found = pass
    ceiling.add_row(edit pass.endings, pass.earliest, pass.first_speech, pass.unscored)
    prove every rival: Rival {
      if found.holds(rival) { pass.holds(rival) }
    } by {
      found.reading_keeps(pass, rival)
    }
  }

  best = pass.endings.best + pass.unscored
  prove every rival: Rival {
    if pass.follows(rival) and target.wants(rival) {
      best >= rival.score and ceiling.admits(rival.mirrored())
    }
  } by {
    prove rival.is_sound_mark(pass.taken)
    ceiling.is_complete(rival.mirrored())
  }

  if best < target.floor { none } else { Estimate { best, ceiling } }
}

// The ceiling for a first estimate, in the supply's direction.
pub fn plain_ceiling(plans: Plans, supply: Supply, block: Int) -> Ceiling {
  proved require are_in_order(plans.cues) and block >= 1
  claim every rival: Rival {
    if plans.has_plan(rival, supply.spans, supply.direction) { result.admits(rival) }
  }

  speed = plans.fastest
  var demands = List<Demand>(), length = 0, shared = 0, from = 0
  while from < plans.cues.size {
    invariant from == min(demands.size * block, plans.cues.size)
    invariant length == lengths(plans, supply.direction, from)
      and shared == overhangs(plans, supply.direction, from)
    invariant every rival: Rival {
      if plans.has_plan(rival, supply.spans, supply.direction) {
        supply.meets(demands, rival, block)
      }
    }

    to = min(from + block, plans.cues.size)
    for back in from..to {
      invariant length == lengths(plans, supply.direction, back)
        and shared == overhangs(plans, supply.direction, back)

      index = if supply.direction is :backward { back } else { plans.cues.size - 1 - back }
      length += plans.cues[index].end - plans.cues[index].start
      shared += plans.cues[index].end - plans.leaving_time(index)
    }

    // Rounding can add up to two milliseconds to each cue.
    demand = Demand {
      length: length * speed.numerator / speed.denominator + 2 * to,
      shared: shared * speed.numerator / speed.denominator + 2 * to,
    }

    prove every rival: Rival {
      if plans.has_plan(rival, supply.spans, supply.direction) {
        demand.covers(rival, supply, plans.cues.size - to)
      }
    } by {
      demand_suffices(plans, supply, rival, demand, to)
    }

    demands.push(demand)
    from = to
  }

  supply.ceiling(plans.cues.size, block, demands)
}

// One run through the cues. Its times are in the mirror if the samples are.
type Pass {
  plans: Plans,
  samples: read Samples,
  cell: Step,
  widening: Int,
  reach: Int,  // the largest offset in each direction, with its slips
  break_cost: i32,

  // A cue that arrives outside these times meets no speech.
  first_speech: Int,
  last_speech: Int,

  band: Band,
  endings: Endings,
  taken: Size = 0,  // how many cues it has added
  unscored: Int = 0,
  slips: Int,
  earliest: Int,  // a plan that reaches the target has no later cue arrive before this
}

fn Pass.new(plans: Plans, samples: Samples, cell: Step) -> Pass {
  proved require can_estimate(plans.cues)
  claim identical(result.plans, plans) and identical(result.samples, samples)
  claim result.taken == 0 and result.is_between_cues()
  claim every rival: Rival {
    if result.follows(rival) { result.holds(rival) }
  }

  lane = samples.grid.lane
  first = plans.outline(0, samples.direction, cell)
  last = plans.outline(plans.cues.size - 1, samples.direction, cell)
  reach = plans.max_offset + max(first.slips.abs(), last.slips.abs()) * cell
  earliest = first.first_arrival - reach

  var longest = 0
  for cue in plans.cues { longest = max(longest, cue.end - cue.start) }
  widest = plans.fastest.scale(min(longest, max_scored)) + max_widening

  // At one speed, the offsets are multiples of the step, so a cell may have only its first in use.
  grain = if plans.slowest == plans.fastest { cell.gcd(plans.step) } else { 0 }
  pass = Pass {
    plans,
    samples,
    cell,
    widening: cell - grain,
    reach,

    // A cheaper break only makes the estimate higher.
    break_cost: i32(min(plans.break_cost, u16.max_value() - widest)),
    first_speech: samples.speech_start - widest,
    last_speech: samples.speech_end + widest,
    band: Band(samples, cell),
    endings: Endings(lane, (earliest - max_widening).floor_div(lane) - lanes),
    slips: first.slips,
    earliest,
  }

  prove every cue in plans.cues {
    plans.fastest.scaled(scored_end(cue) - cue.start) + max_widening <= widest
  } by {
    plans.fastest.keeps_lengths(scored_end(cue) - cue.start, min(longest, max_scored))
  }

  prove every index in 0..plans.cues.size {
    (pass.slips_at(index) * cell).abs() + plans.max_offset <= reach
  } by {
    plans.slips_only_grow(0, index, samples.direction, cell)
    plans.slips_only_grow(index, plans.cues.size - 1, samples.direction, cell)
  }

  prove pass.is_set_up()
  prove every rival: Rival {
    if pass.follows(rival) { pass.holds(rival) }
  } by {
    pass.arrives_within_reach(rival, first)
  }

  pass
}

// Adds the next block of cues, with the list as room for their outlines. Returns false if it finds
// that no plan reaches the target.
fn Pass.take_block(edit self, edit cues: List<Outline>, block: Int, target: Target) -> Bool {
  spec was = old self
  proved require @is_between_cues() and @taken < @plans.cues.size and block >= 1
  claim if result {
    @is_between_cues() and @taken == min(was.taken + block, @plans.cues.size)
  }

  claim every rival: Rival {
    if was.follows(rival) and target.wants(rival) and was.holds(rival) {
      result and @holds(rival) and @earliest <= rival.mark(was.taken).until
    }
  }

  (from, to) = (@taken, min(@taken + block, @plans.cues.size))
  cues.clear()
  for index in from..to { cues.push(@plans.outline(index, @samples.direction, @cell)) }

  (outlook, last_outlook) = (target.ceiling.outlook(from), target.ceiling.outlook(to - 1))
  deadline = last_outlook.deadline()
  if not @choose_lanes(cues, outlook, deadline, target.floor) { return false }

  for cue in cues { @add_cue(cue) }

  true
}

// Moves the band to the offsets that may put one of a block's cues on the way to the floor. Returns
// false if no cue from here on has a place.
fn Pass.choose_lanes(
  edit self,
  cues: [Outline],
  outlook: Outlook,
  deadline: Int,
  floor: Int,
) -> Bool {
  spec was = old self
  proved require @is_between_cues() and cues.size >= 1 and @are_next(cues)
  claim if result { @is_ready() }
  claim every rival: Rival {
    if was.follows(rival)
        and rival.score >= floor
        and was.holds(rival)
        and is_expected(rival, outlook, deadline, @taken, @taken + cues.size) {
      result and @holds(rival) and @has_room(rival, @taken + cues.size)
    }
  }

  var first = cues[0].first_arrival, last = cues[0].last_arrival
  for at, cue in cues {
    invariant every earlier in cues[..at] {
      first <= earlier.first_arrival and earlier.last_arrival <= last
    }

    (first, last) = (min(first, cue.first_arrival), max(last, cue.last_arrival))
  }

  needed = floor - @unscored
  from = max(@earliest, first - @reach)
  prove every rival: Rival {
    if was.follows(rival)
        and rival.score >= floor
        and was.holds(rival)
        and outlook.admits(@taken, rival) {
      from <= rival.mark(@taken).until
        and outlook.is_chance(hope_at(rival, @taken), was.endings, needed, 0)
    }
  } by {
    was.arrives_within_reach(rival, cues[0])
    was.has_a_chance(rival, cues, outlook, @taken, floor)
  }

  @earliest = outlook.first_chance(edit @endings, from, needed, 0) else return false

  // The block's earlier cues may add to a plan's score before it breaks to a later time.
  early_gain = cues[..cues.size - 1].sum(cue => cue.end - cue.start + cue.unscored)
  until = min(min(deadline, @last_speech), last + @reach)
  start = max(@earliest, @first_speech)
  spec looked = @endings
  end = outlook.last_chance(edit @endings, until, needed - early_gain, 0) else (start - 1)

  // A score has to be in the band before the block's slips move it, as well as after.
  slipped = (cues[cues.size - 1].slips - @slips) * @cell
  tile = lanes * @samples.grid.lane
  first_tile = max(start - last - slipped, -@reach).floor_div(tile)
  end_tile = if end < start { first_tile } else { min(end - first, @reach).floor_div(tile) + 1 }

  @band.cover(first_tile, max(end_tile, first_tile))
  prove @band.low() == first_tile * tile and @band.high() == max(end_tile, first_tile) * tile
  prove @band.low() <= max(start - last - slipped, -@reach)
  prove end < start or min(end - first, @reach) < @band.high()
  proof was.moving_keeps_ready(self)
  prove every rival: Rival {
    if was.follows(rival)
        and rival.score >= floor
        and was.holds(rival)
        and is_expected(rival, outlook, deadline, @taken, @taken + cues.size) {
      @holds(rival) and @has_room(rival, @taken + cues.size)
    }
  } by {
    prove every at in @taken..@taken + cues.size {
      if was.meets_speech(rival, at) { start <= rival.mark(at).until <= end }
    } by {
      was.has_a_chance(rival, cues, outlook, at, floor)
      was.is_placed_within(rival, cues[at - @taken], at)
      rival.moves_forward(@taken, at)
      prove outlook.is_chance(hope_at(rival, at), looked, needed - early_gain, 0)
    }

    was.has_room_in(self, rival, cues, first, last, start, end)
    was.moving_keeps(self, rival)
  }

  true
}

fn Pass.covers(self, cue: Outline) -> Covers {
  claim result.are_in(@samples) and @are_covers(result, cue)

  outer = Cover {
    start: @samples.place_before(cue.start),
    end: @samples.place_after(cue.end + @widening),
  }

  // The widened cue overstates most where both its ends are in speech. But no cue can cover more
  // than its length, less the silence in its core.
  Covers { outer, inner: if @widening == 0 { none } else { some(@inner_cover(cue.core)) } }
}

fn Pass.inner_cover(self, core: Core) -> (Cover, u16) {
  start = @samples.place_after(core.start + @widening)
  end = @samples.place_before(core.end)
  (Cover { start, end }, u16(core.longest - @samples.time_between(start, end)))
}

fn Pass.add_cue(edit self, cue: Outline) {
  spec was = old self
  proved require @is_ready() and @is_outline(cue, @taken)
  claim @taken == was.taken + 1 and @is_between_cues() and @band.has_shape_of(was.band)
  claim every rival: Rival {
    if was.follows(rival) and was.holds(rival) and was.has_room_for(rival, was.taken) {
      @holds(rival)
    }
  }

  @taken += 1
  @unscored += cue.unscored
  slips = cue.slips - replace(edit @slips, cue.slips)
  if @band.peaks.is_empty() {
    proof was.budget_grows(cue)
    prove every rival: Rival {
      if was.follows(rival) and was.holds(rival) and was.has_room_for(rival, was.taken) {
        @holds(rival)
      }
    } by {
      was.cue_keeps(self, cue, rival)
    }

    return
  }

  proof was.plans.slips_only_grow(max(was.taken - 1, 0), was.taken, was.samples.direction, was.cell)
  @band.slip_by(slips)
  spec slipped = @band
  (lane, covers) = (@samples.grid.lane, @covers(cue))
  proof was.can_add(slipped, cue, covers)
  @endings.with_run(cue.last_arrival.ceil_div(lane) + @band.first_lane, @band.peaks.size, ended => {
    prove every k in 0..ended.size { ended[k] == was.entry(cue, k) }
    @band.add_cue(covers, ended, @break_cost)
  })

  @endings.record(cue.leaves.floor_div(lane) + @band.first_lane, @band.peaks)
  proof was.has_added(self, slipped, cue, covers)
  prove every rival: Rival {
    if was.follows(rival) and was.holds(rival) and was.has_room_for(rival, was.taken) {
      @holds(rival)
    }
  } by {
    if was.meets_speech(rival, was.taken) { was.band_keeps(self, slipped, cue, covers, rival) }
  }
}
