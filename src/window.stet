// A list that holds only a run of a much longer sequence, whose other items are all blank.

// The items are numbered from `first`. Afterward they're the ones from `from` up to `to`.
pub fn move<T: Plain>(edit items: List<T>, first: Int, from: Int, to: Int, blank: T) {
  claim items.size == max(to - from, 0)
  claim every at in 0..items.size {
    identical(items[at], (old items).get(from + at - first) else blank)
  }

  kept_from = max(from, first)
  kept = min(to, first + items.size) - kept_from
  if kept <= 0 {
    items.clear()
  } else if from != first {
    at = kept_from - from
    items.grow_to(at + kept, blank)
    items.copy_items(kept_from - first, at, kept)
    items[..at].fill(blank)
    items.truncate(at + kept)
  } else {
    items.truncate(kept)
  }

  items.grow_to(to - from, blank)
}
