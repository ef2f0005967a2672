import random

const first = "00:00:01,000 --> 00:00:02,000"
const second = "00:00:03,000 --> 00:00:04,000"

fn summary(file: [u8]) -> List<(Int, Int, Text)> {
  parse(file).cues.map(cue => {
    (cue.number, Int(cue.timing.start), cue.lines.map(line => line.utf8_lossy()).join("|"))
  })
}

test "reads each cue's number, time and text" {
  expect summary("\u{feff}7\r\n{first} X1:4\r\nHi\r\nyou\r\n\r\n9\r\n{second}")
    == [(7, 1000, "Hi|you"), (9, 3000, "")]
}

test "accepts a missing number, a missing blank line and a blank line in the text" {
  expect summary("{first}\nHi\n\n{second}\nBye\n") == [(1, 1000, "Hi"), (2, 3000, "Bye")]
  expect summary("1\n{first}\nHi\n2\n{second}\nBye\n") == [(1, 1000, "Hi"), (2, 3000, "Bye")]
  expect summary("1\n{first}\nIn\n\n1984\n\nor so\n") == [(1, 1000, "In|1984|or so")]
}

test "reads the first cue of a file that was joined on, after its byte-order mark" {
  expect summary("1\n{first}\nHi\n\n\u{feff}7\n{second}\nBye\n")
    == [(1, 1000, "Hi"), (7, 3000, "Bye")]
}

test "a timing under a damaged number, or under text, is refused" {
  above = each("Hi\n\n2.", "Hi\nyou\nExit -->")
  expect parse("1\n{first}\n{above}\n{second}\n") fails BadLine {
    number: 6,
    problem: :stray_timing,
  }
}

test "an arrow in the dialogue is text" {
  line = each("Exit -->", "9:00 -> 9:30, 10:00 -> 10:30", "From 10:00:00 to 11:00:00")
  expect summary("1\n{first}\n{line}\n") == [(1, 1000, line)]
  expect summary("1\n{first}\n1942\nParis --> Oran\n") == [(1, 1000, "1942|Paris --> Oran")]
}

test "a damaged timing is refused, and never left behind as text" {
  damaged = each(
    "00:00:03,000 -> 00:00:04,000",
    "{second}x",
    "00:00:03,000 --> 100:00:04,000",
    "00:00:03,000 \u{2013}> 00:00:04,000",
  )
  number = each("2", "")
  expect parse("1\n{first}\nHi\n\n{number}\n{damaged}\n") fails BadLine {
    number: 6,
    problem: :bad_timing,
  }
}

test "refuses other formats, and a cue that ends before it starts" {
  expect parse("WEBVTT\n\n{first}\n") fails BadLine { number: 1, problem: :bad_timing }
  expect parse("{first}\rHi\r\r{second}\r") fails BadLine { number: 1, problem: :bad_timing }
  expect parse([0xfe, 0xff, 0, '1']) fails BadLine { number: 1, problem: :wide_encoding }
  expect parse("1\n0:00:02 --> 0:00:01\n") fails BadLine { number: 2, problem: :backward }
}

data SampleCue { text: List<u8>, before: Timing, after: Timing }

fn sample_file(cues: [SampleCue], newline: Str, timing_of: fn(SampleCue) -> Timing) -> List<u8> {
  var file = copy "\u{feff}".bytes
  for index, cue in cues {
    file.extend("{index}{newline}{timing_text(timing_of(cue))} X1:4{newline}- ")
    file.extend(cue.text.replace("\n", "\n- "))
    file.extend(newline.repeat(2))
  }

  file
}

test "new timings change no other byte, whatever the text" (cues: List<SampleCue>) {
  newline = each("\n", "\r\n")
  file = sample_file(cues, newline, cue => cue.before)
  subtitles = parse(file)
  expect subtitles.cues.map(cue => cue.timing) == cues.map(cue => cue.before)
  expect subtitles.with_timings(cues.map(cue => cue.after))
    == sample_file(cues, newline, cue => cue.after)
}

// What may come between one cue's text and the next cue's timing.
table Opening     | text: Str         | is_sound: Bool {
  usual           | "\n\n7\n"         | true
  unnumbered      | "\n\n"            | true
  no_blank        | "\n7\n"           | true
  joined          | "\n\n\u{feff}7\n" | true
  joined_closely  | "\n\u{feff}7\n"   | true
  joined_mid_line | "\u{feff}7\n"     | false
  marked_timing   | "\n\n\u{feff}"    | false
  neither         | "\n"              | false
  dotted          | "\n\n7.\n"        | false
  hard_space      | "\n\n7\u{a0}\n"   | false
  hard_blank      | "\n\u{a0}\n"      | false
  number_in_line  | "\n\n7 "          | false
  lone_returns    | "\r\r7\r"         | false
}

data LooseCue { opening: Opening, timing: Timing, has_short_arrow: Bool }

test "each cue is read, or else the file is refused at the first that can't be" (
  cues: List<LooseCue>,
) {
  var file = "1\n{first}\nHi", first_bad: Int? = none
  for cue in cues {
    file.add(cue.opening.text)
    if cue.has_short_arrow or not cue.opening.is_sound {
      first_bad = first_bad else (file.count("\n") + 1)
    }

    file.add(timing_text(cue.timing).replace("-->", if cue.has_short_arrow { "->" } else { "-->" }))
    file.add("\nTrains\n10:30 -> 11:45")
  }

  subtitles = parse(file) catch refused {
    expect refused.number == first_bad
    return
  }

  expect subtitles.cues[1..].map(cue => cue.timing) == cues.map(cue => cue.timing)
  expect first_bad is none
}

// What may stand where an arrow was, in UTF-8 or in a single-byte encoding.
const utf8_signs: List<Text> = [
  "-",
  ">",
  " ",
  "\t",
  "=",
  ",",
  ".",
  ":",
  "_",
  "\u{2014}",
  "\u{2192}",
  "\u{a0}",
  "\u{200b}",
]

const utf8_words: List<Text> = ["to", "x", " 5 ", "\u{e0}", "\u{434}\u{43e}", "\u{81f3}", "\u{665}"]
const byte_signs: [u8] = ['-', '>', ' ', 0x96, 0x97, 0xa0, 0xbb]
const byte_words: [u8] = ['a', 0xe0, 0xc0]

fn drawn_gap(edit rng: random.Rng, has_word: Bool) -> List<u8> {
  is_utf8 = rng.below(3) > 0
  (signs, words) = if is_utf8 {
    (utf8_signs.map(sign => copy sign.bytes), utf8_words.map(word => copy word.bytes))
  } else {
    (byte_signs.map(sign => List.filled(1, sign)), byte_words.map(word => List.filled(1, word)))
  }

  var pieces = List.filled_by(rng.below(5), _ => signs[rng.below(signs.size)])
  if has_word {
    pieces.insert(rng.below(pieces.size + 1), words[rng.below(words.size)])
  }

  // Single bytes may happen to spell a UTF-8 character. A dash before them rules that reading out.
  gap = pieces.flat_map(piece => piece)
  if not is_utf8 and not gap.is_ascii() and gap.utf8() is not none { [0x97] + gap } else { gap }
}

fn drawn_clock(edit rng: random.Rng) -> Text {
  written = clock_text(rng.below(timeline.max_time + 1))
  match rng.below(4) {
    0 => written.replace(",", ".")
    1 => written[1..]
    else => written
  }
}

test "two times with milliseconds are never dialogue, unless a letter or a digit parts them" (
  seed: u32,
  opening: Opening,
) {
  var rng = random.new(seed)
  (before, after) = (["", "<i>", "At ", "15"][rng.below(4)], ["", ".", "x", " X1:4"][rng.below(4)])
  (start, end) = (drawn_clock(edit rng), drawn_clock(edit rng))
  above = "1\n{first}\nHi{opening.text}"
  gap = if rng.below(8) == 0 { copy " --> ".bytes } else { drawn_gap(edit rng, false) }
  file = concat([above, before, start, gap, end, after, "\nBye\n"])
  subtitles = parse(file) catch refused {
    expect refused.number == above.count("\n") + 1
    return
  }

  // The line was sound, so it's a cue.
  expect subtitles.cues.size == 2
}

test "times are dialogue if a word parts them, or if either has no milliseconds" (seed: u32) {
  var rng = random.new(seed), clocks = [drawn_clock(edit rng), drawn_clock(edit rng)]
  has_word = rng.below(2) == 0
  if not has_word {
    edit shortened = clocks[rng.below(2)]
    shortened.truncate(shortened.size - [1, 2, 4][rng.below(3)])
  }

  // With an arrow, any two times make a timing.
  line =
    concat([clocks[0], " ", drawn_gap(edit rng, has_word).replace("->", "- >"), " ", clocks[1]])
  above = each("", "Hi\n", "Hi\n1984\n")
  expect parse(concat(["1\n{first}\n{above}", line, "\n"])).cues[0].lines.last() == line[..]
}

test "bytes between two times are read as UTF-8 if they can be" {
  // In Windows-1252 these are a letter, a hard space and a dash. In UTF-8 they're one accent.
  gap: [u8] = [0xe0, 0xa0, 0x97]
  file = concat(["1\n{first}\n00:00:03,000 ", gap, " 00:00:04,000\n"])
  expect parse(file) fails BadLine { number: 3, problem: :stray_timing }
}
