# Reviews

## 2027-01-08, at 6bcfe4b

### What was tried
- About 28,000 made-up clips of 1 to 300 cues, with ties, empty, repeated, unsorted and hour-long
  cues, times near 0 and 100 hours, pins, cuts, and the edges of each option. The 19,700 that
  weren't refused were compared with a plain calculation of their times, scores and list, and run
  again with `--fps`. None panicked, differed or was slow. Of a refusal, only its kind was
  checked.
- Two-hour films with drift, edits, a cue for each word, times that begin at 1 or 10 hours, a stray
  time at 99 hours, every cue pinned, and another film's speech, and a 100-hour one with a long cut.
  The slowest took 11 s, with `--step 1ms --penalty 0s`.
- Dialogue that looks like numbers or timings, files that were joined, doubled, swapped or cut
  short, outputs that lead to an input or to each other, a full disk, and the program's own output.

### Bugs
**1. A cue with a damaged arrow can be left at its old times, with no error.** It's a small one, as
it takes a second slip just above the timing. In sample/ferry.srt, drop the blank line before cue
15, and put a space in its arrow:

```
sed -e '/^Next time, we read/{n;d}' -e 's/^00:01:35,000 -->/00:01:35,000 -- >/' sample/ferry.srt > d.srt
retime d.srt sample/ferry.speech
```

- *Right:* exit 1 with that line, or else cue 15 at 00:01:17,500. README.md says that malformed
  input exits 1, and src/srt.tests that a damaged timing is "never left behind as text". The damaged
  arrow alone is refused, and the missing blank line alone is retimed.
- *Did:* exit 0, and cue 15 isn't in the list. It's written as `00:01:35,000 -- > 00:01:36,800`,
  under cue 14's text, and is 17.5 s late once its arrow is mended. The sample does get the warning
  about a third of the cues, as it's now a cue short, but a full film gets no warning. The same
  happens with the blank line kept, the number `15.` and the arrow `—>`.

### For the owner to decide
These keep to the written rules, but could hurt a user. A film here is `make_film(seed, 1500, 1, 6)`
of test/films.py, for seeds 1 to 40. As they're made, none has a misplaced cue that isn't listed.

1. **Should a very long speech interval get a warning, as a very long cue does?** One mistyped end,
   or a detector that takes music for speech, hides the edits under it. With an hour added to the
   end of `speech[700]`, 12 films had misplaced cues unlisted and no warning, up to 800 of them.
   Seed 1 has 630, in a stretch that's listed at 98%. With ten minutes that's 7 films and up to 110
   cues, and with three minutes, 5 and up to 24. README.md doesn't name this case.
2. **Should a high `--penalty` also turn off the search for drift?** NOTES.md says that it does, but
   README.md and `--help` speak only of breaks. Someone who knows that there are no cuts may well
   raise it. `make_film(1, 1500, 1.003, 0)` is right with `10m`. With `20m` it gets the speed 1.001,
   and 1,140 cues are from 0.5 to 8 s out and unlisted, with no warning.
3. **Are the gaps that README.md names still acceptable?** They're as it says. With intervals 300 ms
   too wide on each side, 7 films had misplaced cues unlisted and no warning, and at 700 ms, 36 did,
   up to 289 cues. With half the subtitles, one did. It doesn't name a file with every cue twice,
   as for two languages, where two did, up to 14 cues. Sparse subtitles were listed or warned of.
4. **Should a second `--pins` be refused?** Only the last file is read. The other's pins are
   dropped, which shows only in the list's count, and `--pins a --pins b -o a` overwrites `a`.
5. **Should a file that's UTF-16 only after its start be refused?** If one is joined onto a UTF-8
   file, its cues are taken as text and keep their old times, with exit 0.
6. **Should README.md warn against running it on its own output, to add `--fps`?** The removed cues
   then last a whole frame, and the list no longer calls them removed. The sample's are listed as
   "little speech".

NOTES.md's open questions 2 and 3 were tried, and the program does as they say.

## 2027-01-08, second review, at 93cbaa0

### What was tried
- Whether pins are rightly refused. On 4,000 small clips at one speed, the 882 refusals and their
  lines matched a plain search. In 735 runs of full films, a run's own times were given back as pins.
- Drifts from 0.95 to 1.05 and beyond, in clips, episodes and films. Cues that linger or have no
  gaps, fast dialogue, small edits, adverts beyond `--max-offset`, and scenes that were replaced,
  swapped, or cut from either end.
- Speech with an interval for each 10 ms, and pins with `--max-offset 99h`, `--step 1ms` or times
  that begin at 10 hours. Nothing panicked, and the slowest took 10 s.
- One core, and valgrind, which has no AVX-512. Both gave the same times and list as a plain run.
- Odd file names, pipes, links as outputs, closed streams, the shell's redirections, other ways to
  write a time, and speech with other columns.

### Bugs
**1. A right pin can be refused, if the film drifts and `--max-offset` is a few seconds.** Here the
pin is the very time that the same command gives that cue without it. In an empty folder, with test/
in PYTHONPATH and the program in PROGRAM:

```
python3 -c 'from films import *; retime(*make_film(60, 1500, 1.003, 0))'
$PROGRAM film.srt film.speech --max-offset 2s 2> list | grep -A1 -x 1000
echo '1000 at 01:16:25,408' > film.pins
$PROGRAM film.srt film.speech --max-offset 2s --pins film.pins
```

- *Right:* the first run's times again. It finds the speed 1.003, puts every cue right, and starts
  cue 1000 at 01:16:25,408. README.md has pins refused "if no plan can keep all the pins", and that
  plan keeps this one. NOTES.md says "at any speed tried", which allows the refusal, but no owner
  would want a pin that confirms a run to stop it.
- *Did:* exit 1, with `film.pins:1: this pin can't be kept with those of any earlier cues`. It's
  kept if `--speed 1.003` is added.
- *How often:* of 40 films that start in time and drift by up to 0.5%, one such pin was refused in
  21 at `0s`, 8 at `2s`, 5 at `3s` and none at `5s`. At the default, none of 135 runs was refused.

**2. A result is lost, with exit 0, if the shell sends the other one to the same file.** It's a
small one, as it takes a slip in the command.

```
retime sample/ferry.srt sample/ferry.speech -e out > out
retime sample/ferry.srt sample/ferry.speech -o out 2> out
```

- *Right:* exit 2, as for `-o out -e out`, or both results in the file. README.md gives 0 only "if
  both results were written". What it says of the shell's `>` is about the inputs.
- *Did:* exit 0 both times. The first leaves the list and no cues. The second leaves the cues, three
  of them removed, and no list.

**3. An end time with a space for its comma, or before it, is misread and not refused.** It's small
too. In sample/ferry.srt, change cue 1's end from `00:00:07,200` to `00:00:07 200`.

- *Right:* exit 1 with line 2, as for `00:00:07, 200`, since README.md says that malformed input
  exits 1. Or else the end 00:00:09,700.
- *Did:* exit 0, with `00:00:06,500 --> 00:00:09,500 200`, and the cue isn't listed. It's 200 ms
  short, and can be up to 999. `00:00:07 ,200` does the same.

### For the owner to decide
NOTES.md says that a misplaced cue may go unlisted, but "Where the list can't be trusted" in
README.md names none of these cases. Should it, or should they be listed or warned of? The counts
are of made-up films of 1,500 cues that had misplaced cues unlisted, and no warning.

1. **A scene that's replaced by another,** such as a different recap. With another film's speech in
   place of cues 701-730 of `make_film(seed, 1500, 1, 0)`, that was 18 films of 20. Seed 7 reports
   no edit, and lists none of the 30 cues. In place of the first 30 cues, it was 8 of 20. SPEC.md
   has the cues of removed scenes listed. Those cut from either end, and not replaced, always were.
2. **Two scenes that change places.** With the speech of cues 601-640 and 641-700 swapped in those
   films, it was 17 of 20. Edits are reported there, but up to 29 cues are unlisted, and some are
   five minutes out. The cues' order can't change, so they can't all be put right.
3. **Fast dialogue, even with tight intervals.** With 80 to 300 ms between lines, a pause after one
   in twenty, and six edits, it was 8 of 40. One had 38 cues unlisted, up to 33 s out. A wrong
   offset covers nearly as much speech there, so a cut can go unreported.
