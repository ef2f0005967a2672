test "the items that stay keep their numbers, and the new ones are blank" (
  original: List<u8>,
  first: i8,
  from: i8,
  count: u8,
) {
  var items = copy original
  move(edit items, first, from, Int(from) + count, 7)
  expect items == List.filled_by(count, at => original.get(from + at - first) else 7)
}
