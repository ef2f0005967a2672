// Builds values that several modules' tests need.
import ./plan { Stretch }
import ./srt
import ./timeline { Timing }

// A SubRip file with a cue at each of these times, whose text is "Line 1", "Line 2" and so on.
pub fn file_of(cues: [(Int, Int)]) -> Text {
  var file = ""
  for index, (start, end) in cues {
    file.add("{index + 1}\n{srt.timing_text(Timing { start, end })}\nLine {index + 1}\n\n")
  }

  file
}

pub fn stretch(from: Int, to: Int, offset: Int) -> Stretch { Stretch { from, to, offset } }
