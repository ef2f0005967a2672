fn ranges_for(own: [Int], numbers: [Int]) -> Text { CueNumbers(numbers).cue_ranges(own) }

test ranges_for {
  [2], [1, 2, 3]                 => "cue 2"
  [5, 1, 3, 2], [1, 2, 3, 4, 5]  => "cues 1-3, 5"
  [10, 20, 30], [10, 20, 30]     => "cues 10-30"
  [30, 10, 40], [40, 20, 30, 10] => "cues 10, 30-40"
}
