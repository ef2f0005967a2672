// What the readers of the input files share.

pub table Problem | message: Str {
  wide_encoding   | "this is UTF-16 or UTF-32; save it as UTF-8 first"
  bad_timing      | "expected a timing such as 00:01:02,500 --> 00:01:04,000"
  stray_timing    | "a timing has to begin its line, under a cue number or a blank line"
  bad_interval    | "expected a start and an end, in seconds or as HH:MM:SS.mmm, under 100 hours"
  backward        | "the end is before the start"
  bad_pin         | "expected a line such as 412 at 00:31:07,250 or 430-455 cut"
  backward_range  | "the range ends before it begins"
  no_such_cue     | "no cue has that number"
  pinned_range    | "a range can be cut, but only a single cue can be pinned"
  pinned_twice    | "an earlier line has pinned this cue"
  pinned_and_cut  | "a cue can't be both pinned and cut"
  unkeepable_pin  | "this pin can't be kept with those of any earlier cues; check the pins and --max-offset"
  frameless_pin   | "no frame of --fps keeps this pin with those of the earlier cues; check the pins"
}

pub data BadLine { number: Int, problem: Problem }

pub const utf8_mark: [u8] = [0xef, 0xbb, 0xbf]

// Returns the text after any byte-order mark. Every encoding that extends ASCII is accepted.
pub fn without_mark(file: [u8]) -> [u8] {
  claim if succeeds {
    result.size <= file.size and result == file[file.size - result.size..]
  }

  if file.first_items(4).has(0) { fail BadLine { number: 1, problem: :wide_encoding } }
  file.strip_prefix(utf8_mark) else file
}
