// Scores one cue against the speech at every candidate offset, eight offsets at a time.
import ./speech { Speech }
import ./timeline { Span, max_time }

// The number of i32s in a 256-bit vector.
pub const lanes = 8

pub type Offset = Int where -max_time <= it <= max_time
pub type Step = Int where 1 <= it <= 1000

// The candidate offsets: `count` of them, `step` milliseconds apart.
pub data Offsets { first: Offset, step: Step, count: Size } where count >= 1

pub fn Offsets.at(self, index: Int) -> Offset { @first + index * @step }

pub fn Offsets.last(self) -> Offset { @at(@count - 1) }

// A zero for each offset, and some spare ones to fill the last vector.
pub fn Offsets.zero_totals(self) -> List<i32> { List.filled(@count.round_up(lanes), i32(0)) }

// Adds to each offset's total the milliseconds of speech that the cue covers when it's moved by
// that offset. The caller keeps every total at least the cue's length below the largest i32.
//
// As the offset grows, the cue's overlap with one speech interval rises, stays level and falls.
// Everywhere else it's zero, so each interval visits only the vectors under that trapezoid.
pub simd fn add_overlaps(edit totals: [i32], cue: Span, speech: Speech, offsets: Offsets) {
  stride = lanes * offsets.step
  for spoken in speech.between(cue.start + offsets.first, cue.end + offsets.last()) {
    // How far past the first offset the cue reaches the interval, and leaves it.
    reaches = spoken.start - cue.end - offsets.first
    leaves = spoken.end - cue.start - offsets.first

    from = max(reaches, 0) / stride
    to = min(leaves / stride + 1, totals.size / lanes)
    shape = Trapezoid {
      rise: i32(from * stride - reaches),
      fall: i32(leaves - from * stride),
      height: i32(min(cue.length(), spoken.length())),
    }

    add_trapezoid(edit totals[from * lanes..to * lanes], shape, offsets.step)
  }
}

// The least of a rising line, a falling line and a height, but never below zero. The lines are
// given by their values at the first total.
data Trapezoid { rise: i32, fall: i32, height: i32 }

// Nothing here wraps: both lines stay within two strides of the trapezoid's base, which is at most
// 300 hours wide. The wrapping operators only keep overflow tests out of the vector loop.
inline fn add_trapezoid(edit totals: [i32], shape: Trapezoid, step: Step) {
  stride = i32(lanes * step)
  var rise = [i32(0); lanes], fall = [i32(0); lanes], at: Size = 0
  for k in 0..lanes { rise[k] = shape.rise +% i32(k) * i32(step) }
  for k in 0..lanes { fall[k] = shape.fall -% i32(k) * i32(step) }
  while at + lanes <= totals.size {
    for k in 0..lanes {
      totals[at + k] = totals[at + k] +% max(min(min(rise[k], fall[k]), shape.height), 0)
    }

    for k in 0..lanes { rise[k] = rise[k] +% stride }
    for k in 0..lanes { fall[k] = fall[k] -% stride }
    at += lanes
  }
}
