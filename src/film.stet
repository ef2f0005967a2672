// What every speed is tried on.
import ./outline { Plans }
import ./overlap { Offsets, Step }
import ./search { Search }
import ./speech { Speech }
import ./speed { Speed }
import ./timeline { Span, Time, Timing }

pub data Film { cues: [Timing], speech: read Speech, max_offset: Time, penalty: Time }

// The cues are in order of time. There's at least one, and some speech.
pub fn Film.new(cues: [Timing], speech: Speech, max_offset: Time, penalty: Time) -> Film {
  // Any larger offset moves every cue clear of all the speech.
  useful = max(latest_end(cues), speech.spans[speech.spans.size - 1].end)
  Film { cues, speech, max_offset: min(max_offset, useful), penalty }
}

// The speech that some cue can meet, at any speed from a half to two.
pub fn Film.reachable_speech(self) -> [Span] {
  @speech.between(@cues[0].start / 2 - @max_offset, latest_end(@cues) + @max_offset)
}

fn latest_end(cues: [Timing]) -> Int {
  2 * (cues.map(cue => cue.end).max() else panic("there's always a cue")) + 1
}

pub fn Film.plans(self, slowest: Speed, fastest: Speed, step: Step) -> Plans {
  Plans { cues: @cues, slowest, fastest, step, max_offset: @max_offset, break_cost: @penalty + 1 }
}

pub fn Film.search_at(self, speed: Speed, step: Step) -> Search {
  scaled = @cues.map(cue => speed.scale_cue(cue))

  // allow(slow-guard): one pass over the cues is nothing beside the search
  Search {
    cues: scaled,
    speech: @speech,
    offsets: @useful_offsets(scaled, step),
    penalty: @penalty,
  }
}

// The multiples of the step that are within the limit, without those that move every cue clear of
// all the speech. No stretch of a best plan has one of those, as it would pay for no break.
fn Film.useful_offsets(self, cues: [Span], step: Step) -> Offsets {
  spoken = @speech.spans[..]
  cues_end = cues.map(cue => cue.end).max() else panic("there's always a cue")
  speech_end = spoken[spoken.size - 1].end
  steps_back = (cues_end - spoken[0].start).clamp(0, @max_offset) / step
  steps_on = (speech_end - cues[0].start).clamp(0, @max_offset) / step
  Offsets { first: -steps_back * step, step, count: steps_back + steps_on + 1 }
}
