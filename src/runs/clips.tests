// The subtitles and the speech that the runs share.
import ../timeline

pub const early =
  "1\n00:00:01,000 --> 00:00:03,000\nHello.\n\n2\n00:00:05,000 --> 00:00:06,000\nBye.\n"

pub const on_time =
  "1\n00:00:02,500 --> 00:00:04,500\nHello.\n\n2\n00:00:06,500 --> 00:00:07,500\nBye.\n"

pub const talk = "2.5 4.5\n6.5 7.5\n"

pub const no_edits = """
  Speed: times multiplied by 1 (1.000000)

  Stretches: 1
    cues 1-2: offset +1.500 s, overlap 3.000 s (100%)

  Suspected edits: 0

  Cues to review: 0

  """

pub const boat = "1\n00:00:10,000 --> 00:00:12,000\nIs anyone aboard?\n\n"
  + "2\n00:00:13,000 --> 00:00:14,000\nOnly me.\n\n"
  + "3\n00:00:16,000 --> 00:00:19,000\nThen help me with this rope.\n\n"

pub const boat_talk = "15 17\n18 19\n21 24\n"

// The cues of `boat`, moved to these times in the first minutes.
pub fn boat_at(times: [Str]) -> Text {
  "1\n00:{times[0]} --> 00:{times[1]}\nIs anyone aboard?\n\n"
    + "2\n00:{times[2]} --> 00:{times[3]}\nOnly me.\n\n"
    + "3\n00:{times[4]} --> 00:{times[5]}\nThen help me with this rope.\n\n"
}

pub const ferry_cues: [u8] = embed "../../sample/ferry.srt"
pub const ferry_speech: [u8] = embed "../../sample/ferry.speech"
pub const ferry_pins: [u8] = embed "../../sample/ferry.pins"

// Speech that's exactly at these times.
pub fn spoken_at(times: [(Int, Int)]) -> Text {
  times.map(((start, end)) => "{timeline.clock_text(start)} {timeline.clock_text(end)}\n").join("")
}
