# Notes

## Open questions
- **Should a cue from a removed scene leave the output?** The spec says that text and order never
  change, so it stays, 1 ms long at the cut, and is listed for a person to delete.
- **Which file formats?** The spec names none. Cues are SubRip (.srt), and speech is a start and an
  end on each line.
- **Does a moment when two people speak count twice?** It counts once: speech intervals that overlap
  are merged before anything is scored.
- **How long may the review list be?** Timing alone can't show exactly where a cut falls, so rule 6
  can't be certain. The list errs on the long side: with noisy speech, about eight cues on each side
  of an edit. A cut that gains no more than the penalty isn't reported as an edit.
  Some misplaced cues still go unlisted. In trials, that was up to 21 cues in 14 of 100 films with
  subtitles for only their first half, and up to 12 in 18 of 100 whose speech intervals were all
  300 ms too wide at each end. At 700 ms, one film had 162. Listing more around each edit would
  catch more, but a noisy film's list already has 15 to 40% of its cues.
- **Should a score count the silence under a cue against it?** The spec scores overlap alone, so
  cues that cover little of the speech, such as those for just a film's foreign lines, are moved to
  wherever they cover most, even if they were right. They're then nearly always listed as weak
  matches, with the warning. `--speed 1` and a small `--max-offset` keep them near their places.
- **Should a very long cue be left out of the score?** It counts in full. One whose end was mistyped
  by ten hours outweighed 190 good cues, which were removed and listed, to move it over more speech.
- **May a stretch begin under a long cue from before the break?** It may, if a shorter cue came
  last. Both are then on the screen, and both score for the same speech. Ruling that out would let
  one cue that stays up all through a film forbid every break.

## Rules that must always hold
1. My subtitles' text never changes, and no cue is lost.
2. My cues stay in the same order, in the file and on the screen.
3. Every retimed cue has a positive length in whole milliseconds.
4. An overlap score is exactly what I'd get by comparing every cue with every speech interval.
5. A break is introduced only when its gain exceeds the penalty.
6. Every cue from a removed scene is listed for me to review.
7. My input files are never overwritten.

## Other rules
- One speed applies to the whole film. A new time is the old one times the speed, plus an offset.
- Gain is measured against every plan with fewer breaks at that speed: each extra break has to add
  more overlap than the penalty.
- Offsets are multiples of the step. Across a break, the next cue starts no earlier than the last
  one's end, rounded up to a step.
- A measured drift is used only if it beats every frame-rate speed by more than the penalty.
- Among equal scores, the earlier speed wins, and then offset zero, or else the middle of the run of
  offsets that's nearest to zero.
- Cues may be unsorted, overlapping, unnumbered or empty. An empty one gets 1 ms. A cue or a speech
  interval that ends before it starts is refused, with its line.
- A timing has to begin its line, under a cue number or a blank line. One that's anywhere else is
  refused, with its line, since it could be either a cue or dialogue.
- Times are under 100 hours, and the cues' lengths add up to at most 250 hours.
- It's an error if there are no cues, there's no speech, or no cue can reach any speech.
- The list names cues by their numbers. A range such as `1-3` means every cue in the file with a
  number in it, so the cues of an unsorted file may take several, as in `cues 1-3, 5`.
- A cue with no number is named by its place in the file. If any two cues would then share a number,
  they're all named by their places, and the list says so. The file keeps its own numbers.
- A stretch is a weak match if another offset loses no more overlap than the stretch spends over
  silence, and no more than 15 s. The offsets are tried every 250 ms, from 3 s to 20 minutes on
  either side of its own, within `--max-offset`. All of its cues are then listed.
- The list of edits is written before the cues, and each file is replaced whole or not at all.
- If over a third of the cues need review, the list begins with a warning. The exit code is still 0.
