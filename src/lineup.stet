// Puts a file's cues in order of time, and picks out those that are to be aligned.
//
// A cue's *place* is its position in the file, which needn't be in order of time. Its *rank* is its
// position among the cues that are aligned, which are in order of time and leave out the cut ones.
import ./pins { Pin }
import ./rulings { Ruling }
import ./srt { Cue }
import ./timeline { Timing, are_in_order }

pub data Entry { cue: read Cue, place: Int, ruling: Ruling, rank: Int? }

pub data Lineup {
  entries: List<Entry>,  // one for each cue, in order of time
  uncut: List<Timing>,   // for each rank, that cue's timing in the file
  pins: List<Pin>,
}

// Whether it has each of the file's cues once, in order of time and then of place.
pub spec fn Lineup.is_of(self, cues: [Cue], rulings: [Ruling]?) -> Bool {
  @entries.size == cues.size
    and (every entry in @entries {
      0 <= entry.place < cues.size
        and identical(entry.cue, cues[entry.place])
        and entry.ruling == ruling_at(rulings, entry.place)
    })
    and (every place in 0..cues.size {
      any entry in @entries { entry.place == place }
    })
    and every j, later in @entries {
      every i in 0..j {
        (@entries[i].cue.timing.start, @entries[i].place) < (later.cue.timing.start, later.place)
      }
    }
}

// Whether the ranks count the entries that aren't cut, and the pins are those of the entries.
pub spec fn Lineup.is_ranked(self) -> Bool {
  (every entry in @entries {
    if entry.rank is some(rank) {
      entry.ruling is not :cut and @uncut.get(rank) == entry.cue.timing
    } else {
      entry.ruling is :cut
    }
  })
    and (every j, later in @entries {
      every i in 0..j { are_rising(@entries[i].rank, later.rank) }
    })
    and (every rank in 0..@uncut.size {
      any entry in @entries { entry.rank == rank }
    })
    and (every pin in @pins {
      any entry in @entries { is_pin_of(pin, entry.ruling, entry.rank) }
    })
    and every entry in @entries {
      entry.ruling is not :pinned(_, _)
        or any pin in @pins { is_pin_of(pin, entry.ruling, entry.rank) }
    }
}

pub spec fn is_pin_of(pin: Pin, ruling: Ruling, rank: Int?) -> Bool {
  rank == pin.cue and ruling is :pinned(time, line) and time == pin.time and line == pin.line
}

pub spec fn ruling_at(rulings: [Ruling]?, index: Int) -> Ruling { rulings?.get(index) else :free }

pub spec fn are_rising(rank: Int?, later: Int?) -> Bool {
  if rank is some(low) and later is some(high) { low < high } else { true }
}

// If there's a pins file, it has given a ruling for each cue.
pub fn Lineup.new(cues: [Cue], rulings: [Ruling]?) -> Lineup {
  claim result.is_of(cues, rulings) and result.is_ranked()
  claim are_in_order(result.uncut)

  by_time = cues.sorted_indexes((a, b) => a.timing.start < b.timing.start)
  var entries = List<Entry>(), uncut = List<Timing>(), pins = List<Pin>()
  for done, place in by_time {
    invariant entries.size == done and every i, entry in entries {
      entry.place == by_time[i]
        and identical(entry.cue, cues[entry.place])
        and entry.ruling == ruling_at(rulings, entry.place)
    }

    ruling = rulings?.get(place) else Ruling.free
    rank: Int? = if ruling is :cut { none } else { uncut.size }
    entries.push(Entry { cue: cues[place], place, ruling, rank })
    if ruling is :pinned(time, line) { pins.push(Pin { cue: uncut.size, time, line }) }
    if ruling is not :cut { uncut.push(cues[place].timing) }
  }

  Lineup { entries, uncut, pins }
}

// Given an item for each entry, it returns them with each at its cue's place.
pub fn Lineup.in_file_order<T: Copy>(self, items: [T]) -> List<T> {
  require items.size == @entries.size
  proved require @entries.all_distinct(entry => entry.place)
  claim result.size == items.size
  claim every i, entry in @entries { identical(result[entry.place], items[i]) }

  var moved = copy items
  for i, entry in @entries { moved[entry.place] = items[i] }

  moved
}
