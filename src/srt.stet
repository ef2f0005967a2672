// SubRip files. Only the times are ever written anew. Every other byte is copied from the input, so
// numbering, markup, line endings and the encoding all survive.
import ./input { BadLine }
import ./srt_lines { clock_characters }
import ./timeline { Span, Time, Timing, clock, clock_text }

pub data Cue {
  lead: [u8],   // all the bytes between the previous cue's times and this one's
  times: [u8],  // the bytes that a new timing replaces
  number: Int,  // as the file gives it, or else the cue's position. No other cue has it
  timing: Timing,
  lines: List<[u8]> = [],  // the text, for quoting in the report
}

// If any numbers would repeat, it's renumbered: each cue's number is then its position.
pub data Subtitles { cues: List<Cue>, tail: [u8], is_renumbered: Bool }

// The two times at the start of a line, and the number of bytes that they take.
data TimingLine { start: Time, end: Time, size: Size }

const arrow = "-->"
const blanks = ascii_set(" \t")

// Whether these bytes could only be times. They have no letter, no markup and no end of a line.
pub spec fn are_times(bytes: [u8]) -> Bool {
  every byte in bytes {
    byte is '0'..='9' | ':' | ',' | '.' | '-' | '>' | ' ' | '\t' | '\r' | 0x0c
  }
}

// Whether the cues and the tail make up the file, and only times would be replaced.
pub spec fn Subtitles.are_from(self, file: [u8]) -> Bool {
  joined(@cues) + @tail == file and every cue in @cues { are_times(cue.times) }
}

spec fn joined(cues: [Cue]) -> [u8] { cues.flat_map(cue => cue.lead + cue.times) }

// The same bytes, with these timings in place of the old times.
pub spec fn Subtitles.rewritten(self, timings: [Timing]) -> [u8] {
  rewritten(@cues, timings) + @tail
}

spec fn rewritten(cues: [Cue], timings: [Timing]) -> [u8] {
  (some(cue), some(timing)) = (cues.last(), timings.last()) else return []
  rewritten(cues[..cues.size - 1], timings[..timings.size - 1])
    + cue.lead
    + clock(timing.start)
    + " --> ".bytes
    + clock(timing.end)
}

pub fn parse(file: [u8]) -> Subtitles {
  claim if succeeds { result.are_from(file) }

  body = input.without_mark(file)
  lines = body.split_inclusive('\n')
  proof lines_rejoin(body)
  var cues = List<Cue>(), lead_start = 0, line_start = file.size - body.size
  for index, line in lines {
    invariant file[line_start..] == lines[index..].flat_map(rest => rest)

    prove line_start + line.size <= file.size and file[line_start..line_start + line.size] == line
    match srt_lines.role(lines, index) {
      :timing => {
        times = parse_timing(line) else fail BadLine { number: index + 1, problem: :bad_timing }
        if times.end < times.start { fail BadLine { number: index + 1, problem: :backward } }
        cues.push(Cue {
          lead: file[lead_start..line_start],
          times: line[..times.size],
          number: srt_lines.number_above(lines, index) else (cues.size + 1),
          timing: Timing { start: times.start, end: times.end },
        })

        lead_start = line_start + times.size
      }
      :stray_timing => fail BadLine { number: index + 1, problem: :stray_timing }
      :text => {
        edit cue = cues.last() else fail BadLine { number: index + 1, problem: :bad_timing }
        cue.lines.push(line.trim())
      }
      :blank | :cue_number => {}
    }

    line_start += line.size
  }

  is_renumbered = Set.of(cues.map(cue => cue.number)).size < cues.size
  if is_renumbered { renumber(edit cues) }
  Subtitles { cues, tail: file[lead_start..], is_renumbered }
}

fn renumber(edit cues: [Cue]) {
  claim joined(cues) == joined(old cues)
  claim every i, cue in cues { cue.times == (old cues)[i].times }

  for index, edit cue in cues { cue.number = index + 1 }
}

proof fn lines_rejoin(text: [u8]) {
  claim text.split_inclusive('\n').flat_map(line => line) == text
  decreases text.size

  if text.find('\n') is some(at) { lines_rejoin(text[at + 1..]) }
}

// Screen coordinates or other settings may follow the times.
fn parse_timing(line: [u8]) -> TimingLine? {
  proved require every at in 0..line.size - 1 { line[at] != '\n' }
  claim if result is some(times) { times.size <= line.size and are_times(line[..times.size]) }

  // A file whose lines end in a lone CR would otherwise read as one cue with long settings.
  if line.trim().has('\r') { return none }
  arrow_at = try line.find_bytes(arrow)
  end_at = line.skip(arrow_at + arrow.size, blanks)
  size = line.skip(end_at, clock_characters)
  if line.get(size) is some(next) and not next.is_space() { return none }
  start = try timeline.parse_clock(line[..arrow_at].trim())
  TimingLine { start, end: try timeline.parse_clock(line[end_at..size]), size }
}

// Returns the file with a new timing for each cue.
pub fn Subtitles.with_timings(self, timings: [Timing]) -> List<u8> {
  require timings.size == @cues.size
  claim result == @rewritten(timings)

  var file = List<u8>()
  for index, cue in @cues {
    invariant file == rewritten(@cues[..index], timings[..index])

    file.extend(cue.lead)
    file.extend(timing_text(timings[index]))
  }

  file.extend(@tail)
  file
}

pub fn timing_text(timing: Timing) -> Text {
  claim result.bytes == clock(timing.start) + " --> ".bytes + clock(timing.end)

  "{clock_text(timing.start)} {arrow} {clock_text(timing.end)}"
}
