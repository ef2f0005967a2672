import ./input { Problem }
import ./timeline { Timing }

// The file's cues have these numbers, in this order.
fn rulings_for(file: Str, numbers: [Int] = [1, 2, 3, 4]) -> List<Ruling> {
  timing = Timing { start: 0, end: 1 }
  parse(file, numbers.map(number => Cue { lead: [], times: [], number, timing }))
}

fn refusal(file: Str, numbers: [Int] = [1, 2, 3, 4]) -> (Int, Problem)? {
  _ = rulings_for(file, numbers) catch line { return (line.number, line.problem) }
  none
}

test "cuts come in any order and may overlap, among comments and blank lines" {
  expect rulings_for("\u{feff}# gone\r\n4 cut\r\n\r\n  1-2\tcut \n2-2 cut")
    == [:cut, :cut, :free, :cut]
  expect rulings_for("") == [:free, :free, :free, :free]
}

test "a range means every cue with a number in it, wherever that is in the file" {
  expect rulings_for("0-20 cut", [20, 30, 0, 10]) == [:cut, :free, :cut, :cut]
}

test "a malformed line is refused" {
  line =
    each("1", "cut", "1 Cut", "1 cut now", "1- cut", "-1 cut", "1 - 2 cut", "1,2 cut", "#\r1 cut")
  expect refusal("# one\n{line}\n") == (2, :bad_pin)
}

test "a range has to go forward, between numbers that cues have" {
  expect refusal("3-2 cut") == (1, :backward_range)
  expect refusal(each("0 cut", "5 cut", "0-2 cut", "2-5 cut")) == (1, :no_such_cue)
  expect refusal("10-25 cut", [10, 20, 30]) == (1, :no_such_cue)
}

test "a pin's time is in seconds, or as the speech file or the list has it" {
  expect rulings_for("3 at 00:31:07,250\n\n1 at 61.25\n4 at 0:01:01.25\n2 cut")
    == [:pinned(61_250, 3), :cut, :pinned(1_867_250, 1), :pinned(61_250, 4)]
}

test "a pin has one cue and one time" {
  line = each("1 at", "1 at -5", "1 at 1:00", "1 at 5 6", "1 at 5 # why", "1 at 100:00:00", "at 5")
  expect refusal(line) == (1, :bad_pin)
  expect refusal(each("1-2 at 5", "1-1 at 5")) == (1, :pinned_range)
}

test "the later of two lines that clash is refused" {
  expect refusal("2 at 5\n1 cut\n2 at 5\n") == (3, :pinned_twice)
  expect refusal(each("2 at 5\n\n1-3 cut\n", "1-3 cut\n\n2 at 5\n")) == (3, :pinned_and_cut)
}
