// Why stretches that don't run into each other keep the cues in order, and frames do too.
part of placement

pub proof fn aligned_is_orderly(alignment: Alignment, cues: [Timing], step: overlap.Step) {
  require alignment.is_of(cues, step), timeline.are_in_order(cues)
  claim is_orderly(alignment)

  prove every j in 0..cues.size {
    every i in 0..j { alignment.cues[i].start <= alignment.cues[j].start }
  } by {
    alignment.speed.keeps_lengths(cues[i].start, cues[j].start)
  }

  prove every at in 1..alignment.stretches.size {
    alignment.stretches[at - 1].fits_before(alignment.stretches[at], alignment.cues, 1)
  } by {
    prove alignment.stretches[at - 1].fits_before(alignment.stretches[at], alignment.cues, step)
  }
}

proof fn stretches_keep_order(alignment: Alignment) {
  require is_orderly(alignment)
  claim every second in 0..alignment.stretches.size {
    every first in 0..second {
      alignment.stretches[first].fits_before(alignment.stretches[second], alignment.cues, 1)
    }
  }
}

// Whether the cue is pinned, and its pin allows no frame before this time.
spec fn is_first_for(start: Int, ruling: Ruling, rate: Rate) -> Bool {
  :pinned(pin, _) = ruling else return false
  every time: Int {
    not (rate.is_frame(time) and max(pin - 500, 0) <= time < start)
  }
}

// Whether it's a frame beside the cue's start, or else the last, and not too late for its pin.
spec fn is_unlate(start: Int, showing: Timing?, ruling: Ruling, rate: Rate, last: Int) -> Bool {
  some(timing) = showing else return true
  rate.is_frame(start)
    and 0 <= start <= last
    and min(timing.start - rate.gap() + 1, last) <= start < timing.start + rate.gap()
    and if ruling is :pinned(time, _) { start <= time + 500 } else { true }
}
