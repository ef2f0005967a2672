// A film's frame rate, and the times of its frames in whole milliseconds.

// So many frames take so many seconds.
pub table Rate | label: Str | frames: Int | seconds: Int {
  fps_23_976   | "23.976"   | 24_000      | 1001
  fps_24       | "24"       | 24          | 1
  fps_25       | "25"       | 25          | 1
  fps_29_97    | "29.97"    | 30_000      | 1001
  fps_30       | "30"       | 30          | 1
  fps_50       | "50"       | 50          | 1
  fps_59_94    | "59.94"    | 60_000      | 1001
  fps_60       | "60"       | 60          | 1
}

pub Rate is Shown {
  fn text(self) -> Text { @label }
}

pub Rate is FromText {
  misfit = "must be 23.976, 24, 25, 29.97, 30, 50, 59.94 or 60"

  fn read(text: Str) -> Rate? { Rate.all.first_where(rate => rate.label == text) }
}

// Whether the frame's number over the rate rounds to this time, with halves going up.
spec fn Rate.is_time_of(self, frame: Int, time: Int) -> Bool {
  frame >= 0 and -@frames < 2 * (time * @frames - 1000 * frame * @seconds) <= @frames
}

pub spec fn Rate.is_frame(self, time: Int) -> Bool {
  opaque

  any frame: Int { @is_time_of(frame, time) }
}

// Whether the time is a frame's, less than two frames from the one that it stands for.
pub spec fn Rate.stands_for(self, time: Int, unframed: Int) -> Bool {
  @is_frame(time) and (time - unframed).abs() * @frames < 2000 * @seconds
}

// The most milliseconds from one frame's time to the next.
pub spec fn Rate.gap(self) -> Int {
  opaque

  claim 17 <= result <= 42

  (1000 * @seconds).ceil_div(@frames)
}

pub proof fn Rate.two_gaps_are_close(self) {
  claim every time: Int, unframed: Int {
    if @is_frame(time) and (time - unframed).abs() <= 2 * @gap() - 2 { @stands_for(time, unframed) }
  }
}

// The time of the last frame that isn't after this time.
pub fn Rate.at_or_before(self, time: Size) -> Int {
  claim @is_frame(result) and 0 <= result <= time < result + @gap()
  claim every other: Int { not (@is_frame(other) and result < other <= time) }

  frame = @count_before(time + 1) - 1
  prove @is_time_of(frame, @time_of(frame))
  @time_of(frame)
}

// The time of the first frame that isn't before this time.
pub fn Rate.at_or_after(self, time: Size) -> Int {
  claim @is_frame(result) and time <= result < time + @gap()
  claim every other: Int { not (@is_frame(other) and time <= other < result) }

  frame = @count_before(time)
  prove @is_time_of(frame, @time_of(frame))
  @time_of(frame)
}

// The time of the nearest frame, or of the later of two that are equally near.
pub fn Rate.nearest(self, time: Size) -> Int {
  claim @is_frame(result) and result >= 0 and (result - time).abs() < @gap()
  claim every other: Int {
    if @is_frame(other) {
      ((result - time).abs(), other) <= ((other - time).abs(), result)
    }
  }

  (earlier, later) = (@at_or_before(time), @at_or_after(time))
  if time - earlier < later - time { earlier } else { later }
}

// Frames count from 0. It rounds to the nearest millisecond, and a half upward.
fn Rate.time_of(self, frame: Int) -> Int { (2000 * frame * @seconds + @frames) / (2 * @frames) }

// A frame's time rounds to less than this one if it's over half a millisecond before it.
fn Rate.count_before(self, time: Int) -> Int {
  ((2 * time - 1) * @frames).ceil_div(2000 * @seconds)
}
