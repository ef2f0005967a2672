import ./alignment { Settings }
import ./exhaustive
import ./film { Film }

// In a clip this short many speeds tie, though their estimates differ.
test "the proposal is the exhaustive sweeps' winner, ties included" (seed: u32) {
  clip = exhaustive.drawn_clip(seed, 1 + seed % 3, 1500, 500, speed.unchanged)
  settings = Settings { speeds: [], max_offset: 1000, step: 100, penalty: 500 }
  film = Film(clip.cues, clip.speech, settings.max_offset, settings.penalty)
  expected = exhaustive.measured_speed(clip.cues, clip.speech, settings)
  expect measure(Bounds(film, settings.step), settings.step).speed == expected
  expect measure(Bounds.without_estimates(film), settings.step).speed == expected
}
