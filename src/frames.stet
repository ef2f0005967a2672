// A film's frame rate, and the times of its frames in whole milliseconds.

// So many frames take so many seconds.
pub table Rate | label: Str | frames: Int | seconds: Int {
  fps_23_976   | "23.976"   | 24_000      | 1001
  fps_24       | "24"       | 24          | 1
  fps_25       | "25"       | 25          | 1
  fps_29_97    | "29.97"    | 30_000      | 1001
  fps_30       | "30"       | 30          | 1
  fps_50       | "50"       | 50          | 1
  fps_59_94    | "59.94"    | 60_000      | 1001
  fps_60       | "60"       | 60          | 1
}

pub Rate is Shown {
  fn text(self) -> Text { @label }
}

pub Rate is FromText {
  misfit = "must be 23.976, 24, 25, 29.97, 30, 50, 59.94 or 60"

  fn read(text: Str) -> Rate? { Rate.all.first_where(rate => rate.label == text) }
}

// The time of the last frame that isn't after this time.
pub fn Rate.at_or_before(self, time: Size) -> Int { @time_of(@count_before(time + 1) - 1) }

// The time of the first frame that isn't before this time.
pub fn Rate.at_or_after(self, time: Size) -> Int { @time_of(@count_before(time)) }

// The time of the nearest frame, or of the later of two that are equally near.
pub fn Rate.nearest(self, time: Size) -> Int {
  (earlier, later) = (@at_or_before(time), @at_or_after(time))
  if time - earlier < later - time { earlier } else { later }
}

// Frames count from 0. It rounds to the nearest millisecond, and a half upward.
fn Rate.time_of(self, frame: Int) -> Int { (2000 * frame * @seconds + @frames) / (2 * @frames) }

// A frame's time rounds to less than this one if it's over half a millisecond before it.
fn Rate.count_before(self, time: Int) -> Int {
  ((2 * time - 1) * @frames).ceil_div(2000 * @seconds)
}
