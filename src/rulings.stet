// The pins file, in which a person says what they know about some of the cues.
import ./input { BadLine, Problem }
import ./srt { Cue }
import ./timeline { Time }

pub type Ruling = free | pinned(time: Time, line: Int) | cut

// Returns a ruling for each cue. Blank lines and # comments are skipped.
pub fn parse(file: [u8], cues: [Cue]) -> List<Ruling> {
  claim if succeeds { result.size == cues.size }

  by_number = cues.sorted_indexes((a, b) => a.number < b.number)
  numbers = by_number.map(index => cues[index].number)
  var rulings = List.filled(cues.size, Ruling.free)
  for index, line in input.without_mark(file).lines() {
    (text, number) = (line.trim(), index + 1)

    // A file whose lines end in a lone CR would otherwise read as one long comment.
    if text.has('\r') { fail BadLine { number, problem: :bad_pin } }
    if text.is_empty() or text.starts_with("#") { continue }
    entry = parse_entry(text, number) else fail BadLine { number, problem: :bad_pin }
    if entry.ruling is :pinned(_, _) and entry.is_range {
      fail BadLine { number, problem: :pinned_range }
    }

    if entry.last < entry.first { fail BadLine { number, problem: :backward_range } }
    (some(first), some(last)) = (
      position_of(entry.first, numbers),
      position_of(entry.last, numbers),
    ) else fail BadLine { number, problem: :no_such_cue }
    for cue in by_number[first..last + 1] {
      if clash(rulings[cue], entry.ruling) is some(problem) { fail BadLine { number, problem } }
      rulings[cue] = entry.ruling
    }
  }

  rulings
}

// What one line says of the cues that are numbered from `first` to `last`.
data Entry { first: Int, last: Int, is_range: Bool, ruling: Ruling }

fn parse_entry(line: [u8], number: Int) -> Entry? {
  (named, ruling) = match line.words_n(4) {
    [cues, "cut"] => (cues, Ruling.cut)
    [cue, "at", time] => (cue, Ruling.pinned(try timeline.parse_time(time), number))
    else => return none
  }

  (first, last) = named.cut('-')
  Entry {
    first: try first.parse_digits(10),
    last: try (last else first).parse_digits(10),
    is_range: last is not none,
    ruling,
  }
}

table clash(earlier: Ruling, later: Ruling) -> Problem? {
  :free         | _             => none
  :cut          | :cut          => none
  :pinned(_, _) | :pinned(_, _) => Problem.pinned_twice
  _             | _             => Problem.pinned_and_cut
}

// The numbers are in order.
fn position_of(number: Int, numbers: [Int]) -> Int? {
  position = numbers.partition_point(other => other < number)
  if numbers.get(position) == number { position } else { none }
}
