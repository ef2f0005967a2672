# retime

Subtitles made for one edit of a film drift or jump when they're played against another. Given the
cues and a list of times when someone is speaking, `retime` finds the drift and the places where
scenes were cut or added. It writes the retimed cues, and a list of suspected edits.

```
$ stet build -o tmp/retime
$ tmp/retime sample/ferry.srt sample/ferry.speech -o tmp/ferry.srt
Speed: times multiplied by 1 (1.000000)

Stretches: 2
  cues 1-6: offset +2.500 s, overlap 16.300 s (100%)
  cues 10-15: offset -17.500 s, overlap 17.700 s (100%)

Suspected edits: 1
  00:00:37,100  20.000 s cut after cue 6, removing cues 7-9

Cues to review: 5
  00:00:35,500  near an edit   cue 6, was 00:00:33,000: Does it float?
  00:00:37,100  removed        cue 7, was 00:00:37,000: Who's out there?
  00:00:37,100  removed        cue 8, was 00:00:40,200: It's me, Uncle. We need the boat.
  00:00:37,100  removed        cue 9, was 00:00:47,000: Bring it back dry.
  00:00:38,500  near an edit   cue 10, was 00:00:56,000: Keep the lighthouse on your left.
```

## Using it
`retime [options] CUES SPEECH`

CUES is a SubRip (.srt) file, in UTF-8 or any other encoding that extends ASCII. Only its times are
rewritten. A line that has two times with milliseconds, and no letter or digit between them, is
never dialogue: if it isn't a sound timing, it's refused.

SPEECH has a start and an end on each line, in seconds (`61.25`) or as `00:01:01.250`.
A label may follow them, and lines that begin with `#` are skipped.

| Option | Default | Meaning |
|-|-|-|
| `-o`, `--out PATH` | standard output | Where the retimed cues go |
| `-e`, `--edits PATH` | standard error | Where the list of edits goes |
| `--pins PATH` | none | A file of cues that you've found in the picture, or know to be cut. A second is refused |
| `--penalty TIME` | `6s` | A break has to gain more overlap than this. Lower it for a short clip |
| `--max-offset TIME` | `20m` | The largest offset to try, in each direction |
| `--step TIME` | `10ms` | The distance between offsets, from `1ms` to `1s` |
| `--speed RATIO` | found | Try only this multiplier of time, such as `1` or `25/23.976`. Can be repeated |
| `--fps RATE` | none | Put the times on the film's frames. It doesn't choose the speed |

Without `--speed`, it tries each conversion between 23.976, 24 and 25 frames a second, and searches
for any other drift from about 0.95 to 1.05. Such a drift is used if it beats the others by more
than the penalty or a minute, whichever is less.

| A cue is listed as | When |
|-|-|
| removed | The film has no place for it, or you cut it. It stays in the file, 1 ms long, for you to delete |
| very long | It lasts over a minute in your file. Its end may be mistyped |
| near an edit | The edit could nearly as well be on its other side, or have removed it |
| shortened | Part of it moved before time zero, or past 99:59:59,999 |
| little speech | Under a quarter of it is over speech. It may be a sign, or from a scene cut at either end |
| weak match | Its stretch fits nearly as well at an unrelated offset, so it may be in the wrong place |

A cue gets the first of those that applies. A very long cue is scored and retimed like any other, so
it can move or remove good ones. The list therefore begins with a warning that names every such cue,
even a removed one. If its end is wrong, correct it and run again. Likewise, a speech interval over
a minute long can hide the edits under it, so the next warning names each line of SPEECH that has
one.

The exit code is 0 if both results were written, 1 if the inputs are malformed or can't be aligned,
2 for a bad command line or an unreadable file, and 3 if a result couldn't be written.

## Correcting a run with pins
If a run has guessed wrong, tell it what you know, and run it again on the **original** subtitles.
Here too high a penalty hides the sample's cut, so its first nine cues are misplaced:

```
$ tmp/retime sample/ferry.srt sample/ferry.speech --penalty 60s -o tmp/ferry.srt
...
Stretches: 1
  cues 1-15: offset -17.500 s, overlap 23.600 s (56%)
...
```

Find a misplaced line in the picture, and pin it at about the time when it starts. Its neighbors
follow it. Cut the cues of any scene that's gone. A pin on each side of an edit settles where it is.

```
$ cat sample/ferry.pins
# checked against the picture
6 at 35.3
7-9 cut
10 at 00:00:38,900
$ tmp/retime sample/ferry.srt sample/ferry.speech --penalty 60s --pins sample/ferry.pins -o tmp/ferry.srt
Speed: times multiplied by 1 (1.000000)
Pins: 2 pinned, 3 cut

Stretches: 2
  cues 1-6: offset +2.500 s, overlap 16.300 s (100%)
  cues 10-15: offset -17.500 s, overlap 17.700 s (100%)

Suspected edits: 1
  00:00:37,100  20.000 s cut after cue 6, removing cues 7-9

Cues to review: 3
  00:00:37,100  removed        cue 7, was 00:00:37,000: Who's out there?
  00:00:37,100  removed        cue 8, was 00:00:40,200: It's me, Uncle. We need the boat.
  00:00:37,100  removed        cue 9, was 00:00:47,000: Bring it back dry.
```

Lines come in any order, and blank ones and those that begin with `#` are skipped. Name cues as the
list does, with one cue or range on a line, and write times as in SPEECH or as the list prints them.

- **A pinned cue** keeps its whole length, and starts within half a second of its pin, where the
  speech suits it best. Pins can force a break, whatever the penalty, so a wrong pin is obeyed too.
  A pinned cue is never "near an edit" or a "weak match".
- **A cut cue** is removed, and the others are aligned as if it weren't in the file.

A faulty line is refused with its number, as is a cue that's pinned twice, or pinned and cut. If no
plan is found that keeps all the pins, the line is that of the earliest cue whose pin doesn't go
with those before it. The mistake may be in one of those, or `--max-offset` may be too small. If
that's only a few seconds, pins that change a run can also hide the film's drift, so give it by
`--speed`. Pins are also refused if the breaks that they force cost nearly 600 hours of penalty,
which a score can't hold. But pins that the run without them already keeps are never refused.

## Putting the times on frames
`--fps` takes the frame rate of the film that the speech is from: `23.976`, `24`, `25`, `29.97`,
`30`, `50`, `59.94` or `60`. The three with a point stand for 24000/1001, 30000/1001 and 60000/1001.
**It doesn't choose the speed.** The cues are retimed as they would be without it, and then each
start and end moves to the nearest frame's time, to the millisecond, or to the later of two.

```
$ tmp/retime sample/ferry.srt sample/ferry.speech --fps 23.976 -o tmp/ferry.srt
...
Suspected edits: 1
  00:00:37,120  20.000 s cut after cue 6, removing cues 7-9
...
```

The list's times for edits and for cues to review are the written ones, and the rest of it doesn't
change. A cue's length may change a little, even a pinned one's, which doesn't make it "shortened".
A removed cue is still 1 ms long, so delete those before a delivery check.

A time goes to another frame, still less than two away, where the nearest won't do:
- A cue that would have no length ends on the frame after its start.
- A pinned cue still starts within half a second of its pin, and takes along any start that it would
  pass. If two pins leave their cues no frames to start on in order, the later cue's is refused.
- No cue ends after the last frame under 100 hours.

The first two can make a cue overlap its neighbor by a frame or two.

## Where the list can't be trusted
A cue that isn't listed may still be in the wrong place. What follows was seen on made-up films.

- **Loose speech intervals.** Misplaced cues go unlisted more often when the intervals start early
  and end late. At 300 ms on each side, that happened in about one film in five, and at 700 ms in
  most, usually with no warning. It helps to make the intervals tight: turn off your detector's
  padding, or trim it from each end. A lower `--penalty` doesn't help.
- **Subtitles for only part of a film.** Misplaced cues go unlisted more often here too, as they can
  land on the speech that has no subtitles. No option reliably helps. Cutting the speech down to
  that part, to within seconds, helps somewhat, but not with a minute to spare. Retime the whole
  film's subtitles together if you have them, and otherwise watch the result.
- **Sparse subtitles,** such as those for just a film's foreign lines, may be moved though they were
  right, to wherever they cover the most speech. They're then nearly always listed as weak matches.
  If you know that they're close already, `--speed 1 --max-offset 2s` keeps them near their places.
- **A scene that's replaced by another,** such as a different recap, usually leaves its cues on the
  new speech, unlisted. Cut them in a pins file.
- **Two scenes that change places** can't both be put right, as the cues' order never changes. Edits
  are reported there, but some misplaced cues usually go unlisted.
- **Fast dialogue** with few pauses fits a wrong offset nearly as well, even with tight intervals,
  so a cut can go unreported. That happened in about one such film in five.
- **Doubled cues,** as in a file with two languages, now and then leave misplaced cues unlisted.

## Slips that aren't caught
Each of these exits 0.

- **Running it on its own output.** Removed cues are then taken as real ones, and are no longer
  listed as removed. With `--fps` they last a whole frame. Always start from the original.
- **UTF-16 that's joined onto a file.** Only a file that begins in UTF-16 is refused. Cues that
  follow in it are taken as text, and keep their old times.
- **An end time with a space in it.** `00:00:07 200` and `00:00:07 ,200` are read as 7 seconds, so
  the cue is up to 999 ms short, and isn't listed.
- **The shell sending one result to the other's file.** `-e out > out` loses the cues, and
  `-o out 2> out` loses the list.

## How it works
src/overlap.stet scores a cue against the speech at a run of offsets, with vector code.
src/search.stet uses those scores to find the best division into stretches exactly, and
src/plan.stet recovers it. A stretch can't begin before the previous one's last cue has ended, which
is how the cues of a cut scene come to be left out. src/chance.stet then tries each stretch at other
offsets, to see whether it fits only by chance. src/placement.stet turns the plan into times, and
puts them on the frames of src/frames.stet.

Most speeds and offsets are never searched. src/estimate.stet quickly finds a score that no plan can
beat, on an easier problem that fits 16-bit lanes, and src/bounds.stet chains such estimates from
rough to fine. Only what might still reach the best score is kept, so the answer is the one that a
search of everything would give, ties included. src/contest.stet and src/drift.stet guess at scores
and try likely speeds first. A wrong guess only costs time.

With pins, the search gives a pinned cue only the offsets that its pin allows, and drops every plan
that leaves it out. The estimates ignore pins, so they rule out less when the pins are wrong. Before
pins are refused, a search without them shows whether they only confirm its plan.

On four cores with AVX-512, the two-hour films of test/batch.py take about 100 ms and 10 MB each, or
200 ms and 12 MB with half an hour of adverts and `--max-offset 60m`. The estimates help less when
no plan stands out. Another film's speech takes a second or two, and a `--penalty` near zero or of
several minutes takes up to seven. A film with a cue for each word takes about three, and one with
a cue for each frame takes minutes. 100 hours of cues take half a minute and 180 MB.

With fifty right pins, a two-hour film takes about 200 ms, and with fifty wrong ones under a second
if they're spread through it. The slowest that were found are all at its end, and take up to four
seconds, or sixteen with `--max-offset 60m` and `--penalty 99h`. Fifty wrong pins take 100 hours of
cues from half a minute to just over one. Refusing pins takes about as long as a run without them.

## What's proved, checked and tested
The proofs take the input as it was read, and are about runs that finish. So these are only tested:
which lines are cues, the numbers and times that are read from the three files, what each option's
value stands for, and that a run never panics, hangs or refuses good input.

**Proved, of the two results** (src/repair.stet, src/srt.stet and src/main.stet):
- Only the cues' times change. Every other byte is copied, and what a new timing replaces has only
  digits, blanks and the characters `:,.->`, within one line.
- Each cue has a positive length in whole milliseconds, and each written time reads back as itself.
- No cue starts before one that it used to follow.
- Each cue is either retimed or removed. A retimed one is scaled by the speed, moved by its
  stretch's offset, and trimmed to fit from 0 to 99:59:59,999. A removed one is 1 ms long, and has a
  "removed" line in the list. Whether its scene was really cut is only tested.
- Each cue that you cut is removed. Each that you pin keeps its whole scaled length, and starts
  within half a second of its pin, which rests on a check below.
- With `--fps`, each retimed cue's start and end then move to frames, by less than two frames. A
  pinned cue still starts within half a second of its pin. Frames make it refuse pins only if two
  of them leave their cues no frames to start on in order.
- A cue that's over a minute long in your file has a "very long" line, unless it's removed. The list
  begins with the warning about cues if any is that long, removed or not, and only then.
- The list is written before the cues. That the cues don't then overwrite it is only tested.
- Nothing is written to a path until the system has said that it's none of the inputs. That doesn't
  cover a file that's swapped during the run, or the shell's own `>`.

**Proved, of the scores** (src/speech.stet and src/overlap.stet):
- A cue's overlap is the count of its milliseconds that are in any speech interval.
- The search's vector code adds exactly that overlap at each offset, and the totals never overflow.

**Proved, of the plan** (`align` in src/alignment.stet, and src/scheme.stet). A *plan* keeps every
pin, and divides the cues that you haven't cut into stretches, with offsets that `--step` and
`--max-offset` allow. It removes cues only between stretches, and no stretch begins until the last
cue of the one before has ended, rounded up to a step. Its *score* is its overlap, and each break
takes off 1 ms more than the penalty. The best score isn't always the true timing: see "Where the
list can't be trusted".

The *listed speeds* are those that you give by `--speed`, or else 1 and the conversions between
23.976, 24 and 25 frames a second.
- No plan scores more than the chosen one, at its speed or at a listed speed.
- Beside any plan with fewer breaks at that same speed, the chosen one gains more than the penalty
  for each extra break.
- If `--speed` is given, the chosen speed is one of those.
- It says that no cue can reach the speech only if no cue is pinned, and no plan at a listed speed
  scores above zero.
- It says that a pin can't be kept only if no plan at a listed speed keeps all the pins.
- If the plan that's chosen without the pins keeps them all, it never says that they cost too much.
  Without `--speed`, it never says that one of them can't be kept, either.
- It says that the pins' breaks cost too much only if they do in every plan at a listed speed. Too
  much is at least 596 hours of penalty, less six times the cues' total length.

Two things are **checked on every run**, and if either fails, the run stops and writes nothing. The
chosen plan, added up the plain way, has to have the score that the search found. The rules about
best scores and breaks rest on that. And the plan has to keep every pin.

The proof follows any one plan, a *rival* (src/rival.stet), through each estimate and the search,
and shows that none of them drops it if it reaches their floor. Most lemmas are in src/proofs/.
`stet doc FILE --code` prints a module without its proofs.

**Only tested:**
- That the chosen plan's own offsets keep to `--step` and `--max-offset`, and that it removes cues
  only between stretches.
- Which plan or speed wins a tie, and which drift is proposed. Both are compared with an exhaustive
  search's on generated clips, with pins and without, and with its recorded output on a dozen full
  films. A drift that no sweep tries may score better.
- When a measured drift is used. The rule is proved of the function that chooses (in src/speed_choice.stet), and
  whole alignments are compared with the exhaustive search's, at low penalties and high.
- Which line of the pins file is named when pins can't be kept, and that no drift that was tried
  with them would have kept them.
- That a whole run, with its cuts and frames, accepts pins that only confirm it. With `--speed`,
  that rests on the plan's own offsets, above.
- The rest of the list: its speed, ranges of cues, offsets, scores, edits and counts of pins, the
  cues that a warning names, the other reasons for review, and that no shorter cue is called "very
  long". The list is read back and compared with the retimed file on generated clips, sorted and
  not, with pins and without.
  A "weak match" is compared with a plain calculation. Which cues are "near an edit" is tested by
  examples and on the films below.
- That the warning about the speech names just the lines with an interval over a minute long, and
  changes nothing else. It's read back on generated files.
- That `--fps` takes the nearest frame that the rules allow, which is compared with a plain
  calculation. That it changes nothing in the list but its times, and where it parks removed cues,
  are compared with runs without it, on generated clips and full films (test/frames.py).
- Refusing malformed files and options, and that a file is replaced whole or not at all.
- That pins put their neighbors right, and how long they take, on made-up films (test/pins.py).
- Finding the true speed, edits and removed cues, on made-up noisy films (test/films.py and
  test/chance.py). This can't be certain, since a cue from a cut scene may happen to fit other
  speech. Of 200 films with eight edits each, two had a misplaced cue that was not listed. It's more
  common in the cases under "Where the list can't be trusted". It hasn't been tried on real films.
