// The pins file, in which a person says what they know about some of the cues.
import ./input { BadLine }
import ./srt { Cue }

pub type Ruling = free | cut

// Returns a ruling for each cue. Blank lines and # comments are skipped.
pub fn parse(file: [u8], cues: [Cue]) -> List<Ruling> {
  claim if succeeds { result.size == cues.size }

  by_number = cues.sorted_indexes((a, b) => a.number < b.number)
  numbers = by_number.map(index => cues[index].number)
  var rulings = List.filled(cues.size, Ruling.free)
  for index, line in input.without_mark(file).lines() {
    (text, number) = (line.trim(), index + 1)

    // A file whose lines end in a lone CR would otherwise read as one long comment.
    if text.has('\r') { fail BadLine { number, problem: :bad_pin } }
    if text.is_empty() or text.starts_with("#") { continue }
    entry = parse_entry(text) else fail BadLine { number, problem: :bad_pin }
    if entry.last < entry.first { fail BadLine { number, problem: :backward_range } }
    (some(first), some(last)) = (place_of(entry.first, numbers), place_of(entry.last, numbers))
      else fail BadLine { number, problem: :no_such_cue }
    for cue in by_number[first..last + 1] { rulings[cue] = entry.ruling }
  }

  rulings
}

// What one line says of the cues that are numbered from `first` to `last`.
data Entry { first: Int, last: Int, ruling: Ruling }

fn parse_entry(line: [u8]) -> Entry? {
  [named, "cut"] = line.words_n(3) else return none
  (first, last) = named.cut('-')
  Entry {
    first: try first.parse_digits(10),
    last: try (last else first).parse_digits(10),
    ruling: :cut,
  }
}

// The numbers are in order.
fn place_of(number: Int, numbers: [Int]) -> Int? {
  place = numbers.partition_point(other => other < number)
  if numbers.get(place) == number { place } else { none }
}
