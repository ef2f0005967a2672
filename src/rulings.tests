import ./input { Problem }
import ./timeline { Timing }

// The file's cues have these numbers, in this order.
fn rulings_for(file: Str, numbers: [Int] = [1, 2, 3, 4]) -> List<Ruling> {
  timing = Timing { start: 0, end: 1 }
  parse(file, numbers.map(number => Cue { lead: [], times: [], number, timing }))
}

fn refusal(file: Str, numbers: [Int] = [1, 2, 3, 4]) -> (Int, Problem)? {
  _ = rulings_for(file, numbers) catch line { return (line.number, line.problem) }
  none
}

test "cuts come in any order and may overlap, among comments and blank lines" {
  expect rulings_for("\u{feff}# gone\r\n4 cut\r\n\r\n  1-2\tcut \n2-2 cut")
    == [:cut, :cut, :free, :cut]
  expect rulings_for("") == [:free, :free, :free, :free]
}

test "a range means every cue with a number in it, wherever that is in the file" {
  expect rulings_for("0-20 cut", [20, 30, 0, 10]) == [:cut, :free, :cut, :cut]
}

test "a malformed line is refused" {
  line =
    each("1", "cut", "1 Cut", "1 cut now", "1- cut", "-1 cut", "1 - 2 cut", "1,2 cut", "#\r1 cut")
  expect refusal("# one\n{line}\n") == (2, :bad_pin)
}

test "a range has to go forward, between numbers that cues have" {
  expect refusal("3-2 cut") == (1, :backward_range)
  expect refusal(each("0 cut", "5 cut", "0-2 cut", "2-5 cut")) == (1, :no_such_cue)
  expect refusal("10-25 cut", [10, 20, 30]) == (1, :no_such_cue)
}
