# Reviews

## 2027-01-08, at 6bcfe4b

### What was tried
- About 28,000 made-up clips of 1 to 300 cues, with ties, empty, repeated, unsorted and hour-long
  cues, times near 0 and 100 hours, pins, cuts, and the edges of each option. The 19,700 that
  weren't refused were compared with a plain calculation of their times, scores and list, and run
  again with `--fps`. None panicked, differed or was slow. Of a refusal, only its kind was
  checked.
- Two-hour films with drift, edits, a cue for each word, times that begin at 1 or 10 hours, a stray
  time at 99 hours, every cue pinned, and another film's speech, and a 100-hour one with a long cut.
  The slowest took 11 s, with `--step 1ms --penalty 0s`.
- Dialogue that looks like numbers or timings, files that were joined, doubled, swapped or cut
  short, outputs that lead to an input or to each other, a full disk, and the program's own output.

### Bugs
**1. A cue with a damaged arrow can be left at its old times, with no error.** It's a small one, as
it takes a second slip just above the timing. In sample/ferry.srt, drop the blank line before cue
15, and put a space in its arrow:

```
sed -e '/^Next time, we read/{n;d}' -e 's/^00:01:35,000 -->/00:01:35,000 -- >/' sample/ferry.srt > d.srt
retime d.srt sample/ferry.speech
```

- *Right:* exit 1 with that line, or else cue 15 at 00:01:17,500. README.md says that malformed
  input exits 1, and src/srt.tests that a damaged timing is "never left behind as text". The damaged
  arrow alone is refused, and the missing blank line alone is retimed.
- *Did:* exit 0, and cue 15 isn't in the list. It's written as `00:01:35,000 -- > 00:01:36,800`,
  under cue 14's text, and is 17.5 s late once its arrow is mended. The sample does get the warning
  about a third of the cues, as it's now a cue short, but a full film gets no warning. The same
  happens with the blank line kept, the number `15.` and the arrow `—>`.

### For the owner to decide
These keep to the written rules, but could hurt a user. A film here is `make_film(seed, 1500, 1, 6)`
of test/films.py, for seeds 1 to 40. As they're made, none has a misplaced cue that isn't listed.

1. **Should a very long speech interval get a warning, as a very long cue does?** One mistyped end,
   or a detector that takes music for speech, hides the edits under it. With an hour added to the
   end of `speech[700]`, 12 films had misplaced cues unlisted and no warning, up to 800 of them.
   Seed 1 has 630, in a stretch that's listed at 98%. With ten minutes that's 7 films and up to 110
   cues, and with three minutes, 5 and up to 24. README.md doesn't name this case.
2. **Should a high `--penalty` also turn off the search for drift?** NOTES.md says that it does, but
   README.md and `--help` speak only of breaks. Someone who knows that there are no cuts may well
   raise it. `make_film(1, 1500, 1.003, 0)` is right with `10m`. With `20m` it gets the speed 1.001,
   and 1,140 cues are from 0.5 to 8 s out and unlisted, with no warning.
3. **Are the gaps that README.md names still acceptable?** They're as it says. With intervals 300 ms
   too wide on each side, 7 films had misplaced cues unlisted and no warning, and at 700 ms, 36 did,
   up to 289 cues. With half the subtitles, one did. It doesn't name a file with every cue twice,
   as for two languages, where two did, up to 14 cues. Sparse subtitles were listed or warned of.
4. **Should a second `--pins` be refused?** Only the last file is read. The other's pins are
   dropped, which shows only in the list's count, and `--pins a --pins b -o a` overwrites `a`.
5. **Should a file that's UTF-16 only after its start be refused?** If one is joined onto a UTF-8
   file, its cues are taken as text and keep their old times, with exit 0.
6. **Should README.md warn against running it on its own output, to add `--fps`?** The removed cues
   then last a whole frame, and the list no longer calls them removed. The sample's are listed as
   "little speech".

NOTES.md's open questions 2 and 3 were tried, and the program does as they say.
