// Names some cues or lines briefly, as in "cues 1-3, 5".

// The numbers of all of a file's cues, in order. No two are the same.
pub type CueNumbers { numbers: List<Int> }

pub fn CueNumbers.new(numbers: [Int]) -> CueNumbers { CueNumbers { numbers: numbers.sorted() } }

// Names these cues and no others. A range stands for all of the file's numbers that are within it.
pub fn CueNumbers.cue_ranges(self, numbers: [Int]) -> Text {
  ranges("cue", numbers.sorted(), number => @after(number))
}

fn CueNumbers.after(self, number: Int) -> Int? {
  @numbers.get(@numbers.partition_point(other => other <= number))
}

// The lines are in order.
pub fn line_ranges(lines: [Int]) -> Text {
  claim result.bytes.starts_with("line")

  ranges("line", lines, line => line + 1)
}

// The numbers are in order, and a range goes on for as long as each is the one after the last.
fn ranges(noun: Str, numbers: [Int], after: fn(Int) -> Int?) -> Text {
  claim result.bytes.starts_with(noun.bytes)

  var runs = List<(Int, Int)>()
  for number in numbers {
    if edit runs.last() is some(run) and after(run.1) == number {
      run.1 = number
    } else {
      runs.push((number, number))
    }
  }

  names = runs.map(((first, last)) => if first == last { "{first}" } else { "{first}-{last}" })
  "{noun}{if numbers.size == 1 { "" } else { "s" }} {names.join(", ")}"
}
