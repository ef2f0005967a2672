# Notes

## Open questions
1. Should pins that change a run also be tried at the drift that it finds without them? With a
   `--max-offset` of a few seconds, that speed may be the only one to keep them. They're refused
   for now, as rule 15 covers only pins that confirm a run. Giving that `--speed` gets round it.

## Rules that must always hold
1. My subtitles' text never changes, and no cue is lost.
2. My cues stay in the same order, in the file and on the screen.
3. Every retimed cue has a positive length in whole milliseconds.
4. An overlap score is exactly what I'd get by comparing every cue with every speech interval.
5. A break is introduced only when its gain exceeds the penalty, over every plan with fewer breaks
   that keeps my pins.
6. Every cue from a removed scene is listed for me to review.
7. My input files are never overwritten, and the pins are one of them.
8. Every cue that's over a minute long in my file is named at the top of the list, and has a line
   for review. No other cue is called very long.
9. A removed cue is listed as removed, however long it is.
10. Every cue that I pin keeps its whole length and starts within half a second of its pin, and
    every cue that I cut is listed as removed. Otherwise nothing is written. With `--fps`, its
    length changes only by its ends' moves to frames, and the half second is of the written start.
11. No plan that keeps my pins scores better, at the chosen speed or a listed one.
12. With `--fps`, every cue that isn't removed starts and ends on a frame, each less than two frames
    from where it would have without it.
13. Without `--fps`, nothing is moved to a frame, in the cues or in the list.
14. Every speech interval over a minute long is named in a warning, and no other is.
15. Pins that only confirm a run are never refused: that is, if the run without my `at` lines keeps
    all of them, before and after any move to frames.

## Other rules
- Cues are SubRip (.srt), and speech is a start and an end on each line.
- A cue from a removed scene stays in the file, 1 ms long at the cut, for a person to delete.
- Two people speaking at once count once: intervals that overlap are merged before they're scored.
- The score is overlap alone. Silence under a cue doesn't count against it, and a very long cue
  counts in full.
- One speed applies to the whole film. A new time is the old one times the speed, plus an offset.
- Gain is measured against every plan with fewer breaks at that speed: each extra break has to add
  more overlap than the penalty. A cut that gains no more isn't reported as an edit. Only plans that
  keep the pins count, here and for speeds and ties, so pins can force a break.
- Offsets are multiples of the step. Across a break, the next cue starts no earlier than the last
  one's end, rounded up to a step.
- A stretch may begin under a long cue from before the break, if a shorter cue came last. Both are
  then on the screen, and both score for the same speech.
- A measured drift is used if it beats every frame-rate speed by more than the penalty or a minute,
  whichever is less, and only then. Breaks still have to gain more than the whole penalty.
- Among equal scores, the earlier speed wins, and then offset zero, or else the middle of the run of
  offsets that's nearest to zero.
- Cues may be unsorted, overlapping, unnumbered or empty. An empty one gets 1 ms. A cue or a speech
  interval that ends before it starts is refused, with its line.
- A timing has to begin its line, under a cue number or a blank line. One that's anywhere else is
  refused, with its line, since it could be either a cue or dialogue.
- A line is never dialogue if it has two times with milliseconds, with no letter or digit between
  them. Such a time is H:MM:SS or HH:MM:SS, a comma or a point, and three or more decimals. Letters
  and digits are those of any script. If what's between the times isn't UTF-8, it's read as Latin-1.
- Times are under 100 hours, and the cues' lengths add up to at most 250 hours, without cut ones.
- It's an error if there are no cues, every cue is cut, or there's no speech, even with pins. So it
  is if no cue can reach any speech, unless a cue is pinned.
- Pins are refused if the breaks that they force cost more than a score can hold. That's 596 hours,
  less about twice the cues' total length. A penalty counts for no more than twice that length, plus
  a minute.
- The list names cues by their numbers. A range such as `1-3` means every cue in the file with a
  number in it, so the cues of an unsorted file may take several, as in `cues 1-3, 5`.
- A cue with no number is named by its place in the file. If any two cues would then share a number,
  they're all named by their places, and the list says so. The file keeps its own numbers.
- A stretch is a weak match if another offset loses no more overlap than the stretch spends over
  silence, and no more than 15 s. The offsets are tried every 250 ms, from 3 s to 20 minutes on
  either side of its own, within `--max-offset`. All of its cues are then listed, but for the
  pinned ones.
- The list is long enough, so "near an edit" and "weak match" aren't to be tuned again. Timing alone
  can't show exactly where a cut falls, so rule 6 can't be certain, and a misplaced cue may go
  unlisted. With noisy speech, about eight cues on each side of an edit are listed.
- The list of edits is written before the cues, and each file is replaced whole or not at all.
- A cue is very long if its end is more than 60.000 s after its start, as they're read from the file
  to the nearest millisecond, before any speed or offset. It may be meant, so it's scored and
  retimed like any other. "Very long" comes before every other reason for review but "removed".
- If any cues are very long, the list begins with a warning that names them all, even removed ones.
- An interval is over a minute long if its end is more than 60.000 s after its start, as they're
  read from its own line, before any merging. It's scored like any other. Its warning comes next,
  and counts lines from 1, with blank ones and comments. A range has only lines that are that long.
- If over a third of the cues need review, counting very long ones, a warning says so. Cut cues are
  in neither count. It comes after those two. With any warning, the exit code is still 0.
- Giving `--pins` more than once exits 2 and writes nothing, even if it's the same file. Any other
  option takes its last value, but for `--speed`, which takes them all.
- A line of the pins file has one cue or one range, and nothing after its time or `cut`. The first
  faulty line is the one that's refused. Of two lines that pin a cue, or pin and cut it, that's the
  later, even if their times agree. Cuts may overlap.
- The other cues are aligned as if a cut one weren't in the file. A stretch's ranges skip it, and an
  edit names it if it lies between that edit's two stretches.
- With `--pins`, even an empty file, the line after `Speed:` counts the pinned and the cut cues.
- An edit doesn't make a pinned cue, or any cue beyond it, "near an edit".
- If no plan keeps the pins at any speed tried, the line that's refused is that of the earliest cue
  whose pin can't be kept with those before it. That's by the cues' times in the subtitles, and then
  by their places.
- The search for a drift prefers the speeds that keep more pins, and then those that score more.
- Before pins are refused, as unkeepable or too costly, the run is made without the `at` lines. If
  that keeps them all, as rule 10 has it, its plan is used. So a pin doesn't confirm a cue that was
  shortened or removed. Otherwise that run has no say in the refusal or its line.
- `--fps` takes its eight rates only as they're spelled, so `24.0` and `24000/1001` are refused.
- Frame n's time is n over the rate, to the nearest millisecond, with halves going up. A cue's start
  or end goes to the nearest of those rounded times, or the later of two, with three exceptions:
  - A start goes to the frame on its other side if the nearest is over half a second from its pin.
    So does any other start that would then be out of order.
  - No end is after the last frame under 100 hours, and no start is on that frame or after it.
  - An end that wouldn't be after its start goes to the frame after the start.
- With `--fps`, a removed cue is parked by its neighbors' written times, and the list's times for
  edits and reviews are the written ones. The plan and the rest of the list are as without it.
- With `--fps`, two pins that leave their cues no frames to start on in order exit 1, with the later
  cue's line. Cues that didn't overlap may come to share a frame or two.
