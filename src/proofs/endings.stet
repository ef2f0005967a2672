// What each change to the scores does to their peaks.
part of endings

proof fn peaks_after_settling(was: [i32], now: [i32], from: Int, to: Int) {
  require now.size == was.size, 1 <= from <= to <= was.size, was[from - 1] == peak(was, from, 0)
  require every at in 0..was.size { from <= at < to or now[at] == was[at] }
  require every at in from..to { now[at] == peak(was[from..to], at - from + 1, was[from - 1]) }
  claim every at in from..to { now[at] == peak(was, at + 1, 0) }
  claim every count in 0..=far_count() { peak(now, count, 0) == peak(was, count, 0) }
}

proof fn peaks_after_raising(was: [i32], now: [i32], totals: [i32], from: Int) {
  require now.size == was.size, 0 <= from <= was.size - totals.size
  require every at in 0..was.size {
    now[at]
      == if from <= at < from + totals.size { max(was[at], totals[at - from]) } else { was[at] }
  }

  claim every count in 0..=far_count() {
    peak(now, count, 0) == peak(totals, count - from, peak(was, count, 0))
  }
}

proof fn peaks_after_removal(was: [i32], now: [i32], removed: Int) {
  require 0 <= removed < was.size, now == was[removed..], was[removed] == peak(was, removed + 1, 0)
  claim every count in 1..=far_count() { peak(now, count, 0) == peak(was, removed + count, 0) }
}

spec fn far_count() -> Int { 1 << 65 }

pub proof fn Endings.only_rise(self, earlier: Int, later: Int) {
  require earlier <= later
  claim @ended_by(earlier) <= @ended_by(later) and @ended_at(earlier) <= @ended_at(later)
}
