# Notes

## Rules that must always hold
1. My subtitles' text never changes, and no cue is lost.
2. My cues stay in the same order, in the file and on the screen.
3. Every retimed cue has a positive length in whole milliseconds.
4. An overlap score is exactly what I'd get by comparing every cue with every speech interval, where
   two people who speak at once count once.
5. No plan that keeps my pins scores better, at the chosen speed or a listed one. A break is
   introduced, and reported as an edit, only when its gain exceeds the penalty, over every such plan
   with fewer breaks at that speed.
6. Every cue from a removed scene is listed for me to review. Each one that I cut, or that the run
   removes, is listed as removed, however long it is.
7. My input files are never overwritten, and the pins are one of them.
8. Every cue and every speech interval that's over a minute long is named in a warning at the top of
   the list, and no other is. Each such cue has a line for review, and no other is called very long.
   That means over 60.000 s, as read from its own line to the nearest millisecond, before any speed,
   offset or merging.
9. Every cue that I pin keeps its whole length and starts within half a second of its pin, or else
   nothing is written. With `--fps`, its length changes only by its ends' moves to frames, and the
   half second is of the written start.
10. Pins that only confirm a run are never refused: that is, if the run without my `at` lines keeps
    all of them, before and after any move to frames.
11. Times move to frames only with `--fps`. Every cue that isn't removed then starts and ends on a
    frame, each less than two frames from where it would have without it.

## Other rules
These are the ones that SPEC.md and README.md don't give.

### The inputs
- Cues may be unsorted, overlapping, unnumbered or empty. An empty one gets 1 ms. A cue or a speech
  interval that ends before it starts is refused, with its line.
- A timing has to begin its line, under a cue number or a blank line. One that's anywhere else is
  refused, with its line, since it could be either a cue or dialogue.
- Where README.md says that two times with milliseconds are never dialogue, such a time is H:MM:SS
  or HH:MM:SS, a comma or a point, and three or more decimals. Letters and digits are those of any
  script. If what's between the times isn't UTF-8, it's read as Latin-1.
- Times are under 100 hours, and the cues' lengths add up to at most 250 hours, without cut ones.
- It's an error if there are no cues, every cue is cut, or there's no speech, even with pins. So it
  is if no cue can reach any speech, unless a cue is pinned.
- A second `--pins` exits 2 and writes nothing, even if it names the same file. Any other option
  takes its last value, but for `--speed`, which takes them all.

### The plan
- A stretch may begin under a long cue from before the break, if a shorter cue came last. Both are
  then on the screen, and both score for the same speech.
- Among equal scores of plans that keep the pins, the earlier speed wins, and then offset zero, or
  else the middle of the run of offsets that's nearest to zero.
- A removed cue is parked at the cut, by its neighbors' written times.

### The list
- The list names cues by their numbers. A range such as `1-3` means every cue in the file with a
  number in it, so the cues of an unsorted file may take several, as in `cues 1-3, 5`.
- A cue with no number is named by its place in the file. If any two cues would then share a number,
  they're all named by their places, and the list says so. The file keeps its own numbers.
- The warning about the speech counts lines from 1, with blank ones and comments. A range has only
  lines whose intervals are too long.
- If over a third of the cues need review, counting very long ones, a warning says so, after the
  other two. Cut cues are in neither count. With any warning, the exit code is still 0.
- A stretch is a weak match if another offset loses no more overlap than the stretch spends over
  silence, and no more than 15 s. The offsets are tried every 250 ms, from 3 s to 20 minutes on
  either side of its own, within `--max-offset`. All of its cues are then listed, but for the
  pinned ones.
- The list is long enough, so "near an edit" and "weak match" aren't to be tuned again. Timing alone
  can't show exactly where a cut falls, so rule 6 can't be certain. With noisy speech, about eight
  cues on each side of an edit are listed.

### Pins
- A line of the pins file has nothing after its time or `cut`. The first faulty line is the one
  that's refused. Of two lines that pin a cue, or pin and cut it, that's the later, even if their
  times agree. Cuts may overlap.
- With `--pins`, even an empty file, the line after `Speed:` counts the pinned and the cut cues.
- A stretch's ranges skip a cut cue, and an edit names it if it lies between that edit's two
  stretches.
- An edit doesn't make any cue beyond a pinned one "near an edit".
- The search for a drift prefers the speeds that keep more pins, and then those that score more.
- Pins can't be kept if no plan keeps them at any speed tried. The earliest cue, whose line is then
  refused, goes by the cues' times in the subtitles, and then by their places.
- The breaks that pins force may cost 596 hours, less about twice the cues' total length. A penalty
  counts for no more than twice that length, plus a minute.
- Before pins are refused, as unkeepable or too costly, the run is made without the `at` lines. If
  that keeps them all, as rule 9 has it, its plan is used. So a pin doesn't confirm a cue that was
  shortened or removed. Otherwise that run has no say in the refusal or its line.

### Frames
- `--fps` takes its eight rates only as they're spelled, so `24.0` and `24000/1001` are refused.
- Frame n's time is n over the rate, to the nearest millisecond, with halves going up. Nearness goes
  by those rounded times.
- A start goes to the frame on its other side if the nearest is over half a second from its pin, and
  so does any other start that would then be out of order. Pins that no frames can keep exit 1.
- No cue starts on the last frame under 100 hours, or after it.
