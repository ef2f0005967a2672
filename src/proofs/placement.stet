// Why stretches that don't run into each other keep the cues in order.
part of placement

pub proof fn aligned_is_orderly(alignment: Alignment, cues: [Timing], step: overlap.Step) {
  require alignment.is_of(cues, step), timeline.are_in_order(cues)
  claim is_orderly(alignment)

  prove every j in 0..cues.size {
    every i in 0..j { alignment.cues[i].start <= alignment.cues[j].start }
  } by {
    alignment.speed.keeps_lengths(cues[i].start, cues[j].start)
  }

  prove every at in 1..alignment.stretches.size {
    alignment.stretches[at - 1].fits_before(alignment.stretches[at], alignment.cues, 1)
  } by {
    prove alignment.stretches[at - 1].fits_before(alignment.stretches[at], alignment.cues, step)
  }
}

proof fn stretches_keep_order(alignment: Alignment) {
  require is_orderly(alignment)
  claim every second in 0..alignment.stretches.size {
    every first in 0..second {
      alignment.stretches[first].fits_before(alignment.stretches[second], alignment.cues, 1)
    }
  }
}
