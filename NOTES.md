# Notes

## Open questions
- **Should a cue from a removed scene leave the output?** The spec says that text and order never
  change, so it stays, 1 ms long at the cut, and is listed for a person to delete.
- **Which file formats?** The spec names none. Cues are SubRip (.srt), and speech is a start and an
  end on each line.
- **Does a moment when two people speak count twice?** It counts once: speech intervals that overlap
  are merged before anything is scored.

## Rules that must always hold
1. My subtitles' text never changes, and no cue is lost.
2. My cues stay in the same order, in the file and on the screen.
3. Every retimed cue has a positive length in whole milliseconds.
4. An overlap score is exactly what I'd get by comparing every cue with every speech interval.
5. A break is introduced only when its gain exceeds the penalty.
6. Every cue from a removed scene is listed for me to review.
7. My input files are never overwritten.
