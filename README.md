# retime

Subtitles made for one edit of a film drift or jump when they're played against another. Given the
subtitles and a list of times when someone is speaking, `retime` finds the drift and the places
where scenes were cut or added. It writes the retimed subtitles, and a list of edits and cues to
check. It has only been tried on made-up films.

## Running it
Build it with `stet build -o tmp/retime`, and try it on the sample, which has lost a scene:

```
$ tmp/retime sample/ferry.srt sample/ferry.speech -o tmp/ferry.srt
Speed: times multiplied by 1 (1.000000)

Stretches: 2
  cues 1-6: offset +2.500 s, overlap 16.300 s (100%)
  cues 10-15: offset -17.500 s, overlap 17.700 s (100%)

Suspected edits: 1
  00:00:37,100  20.000 s cut after cue 6, removing cues 7-9

Cues to review: 5
  00:00:35,500  near an edit   cue 6, was 00:00:33,000: Does it float?
  00:00:37,100  removed        cue 7, was 00:00:37,000: Who's out there?
  00:00:37,100  removed        cue 8, was 00:00:40,200: It's me, Uncle. We need the boat.
  00:00:37,100  removed        cue 9, was 00:00:47,000: Bring it back dry.
  00:00:38,500  near an edit   cue 10, was 00:00:56,000: Keep the lighthouse on your left.
```

The retimed subtitles are now in tmp/ferry.srt. Every time is multiplied by one *speed*, and each
*stretch* of cues then moves by its own *offset*. A *break* between stretches is a suspected edit.

The first file is SubRip (.srt), in UTF-8 or another encoding that extends ASCII. The second has a
start and an end on each line, as `61.25` or `00:01:01.250`. A label may follow them, and lines that
begin with `#` are skipped.

| Option | Default | Meaning |
|-|-|-|
| `-o`, `--out PATH` | standard output | Write the retimed cues here. |
| `-e`, `--edits PATH` | standard error | Write the list here. |
| `--penalty TIME` | `6s` | A break has to gain more overlap with the speech than this. Lower it for a short clip. |
| `--max-offset TIME` | `20m` | Try offsets up to this, in each direction. |
| `--step TIME` | `10ms` | Try offsets this far apart, from `1ms` to `1s`. |
| `--speed RATIO` | found | Try only this speed, such as `1` or `25/23.976`. It can be repeated. |
| `--pins PATH` | none | Obey the [pins](#correcting-a-run-with-pins) in this file. Only one may be given. |
| `--fps RATE` | none | Put the times on the film's [frames](#putting-the-times-on-frames). |

Without `--speed`, it tries 1 and each conversion between 23.976, 24 and 25 frames a second. It also
looks for a drift from about 0.95 to 1.05, which is used just when it beats those by more than the
penalty or a minute, whichever is less.

A cue to review gets the first of these reasons that applies.

| Reason | Meaning |
|-|-|
| removed | The film has no place for it, or you cut it. It stays in the file, 1 ms long, for you to delete. |
| very long | It lasts over a minute in your file, so its end may be mistyped. |
| near an edit | The edit could nearly as well be on its other side, or have removed it. |
| shortened | Part of it moved before time zero, or past 99:59:59,999. |
| little speech | Under a quarter of it is over speech. It may be a sign, or from a scene cut at either end. |
| weak match | Its stretch fits nearly as well at an unrelated offset. |

A cue or a speech interval over a minute long counts like any other, so it can move or remove good
cues, or hide an edit. Warnings at the top of the list name such cues, and then such intervals. If
an end is wrong, correct it and run again.

The exit code is 0 if both results were written, 1 if the inputs are malformed or can't be aligned,
2 for a bad command line or an unreadable file, and 3 if a result couldn't be written.

## What's proved, and what's only tested
The proofs are about the inputs as they were read, and about runs that finish.

**These are proved of the results:**
- Only the cues' times change. Each cue has a positive length in whole milliseconds, its times read
  back as written, and it starts no earlier than any cue that it used to follow.
- Each cue either moves by the speed and its stretch's offset, trimmed to fit from 0 to
  99:59:59,999, or is 1 ms long and listed as removed.
- Each cue that you cut is removed. Each that you pin keeps its whole scaled length, and starts
  within half a second of its pin.
- With `--fps`, each retimed start and end then moves to a frame less than two frames away, and
  pinned cues stay within their half second. Frames refuse pins only if two of them leave their cues
  no frames to start on in order.
- A cue over a minute long is listed as very long, unless it's removed. The list begins with the
  warning about such cues if there are any, and only then.
- The list is written before the cues. Nothing is written to a path until the system has said that
  it's none of the inputs. That doesn't cover a file swapped during the run, or the shell's `>`.

**These are proved of the search.** A *plan* keeps every pin, and divides the uncut cues into
stretches, at offsets that `--step` and `--max-offset` allow. It removes cues only between
stretches, and no stretch begins until the previous one's last cue has ended, rounded up to a step.
Its *score* is its overlap, less the penalty and 1 ms for each break. The *listed speeds* are those
of `--speed`, or else 1 and the frame-rate conversions.
- A cue's overlap is the count of its milliseconds that are in any speech interval. The vector code
  adds exactly that, and its totals never overflow.
- No plan scores more than the chosen one, at its speed or a listed speed. With `--speed`, the
  chosen speed is one of yours.
- Each extra break gains more than the penalty, over any plan with fewer at the same speed.
- It says that no cue reaches the speech only if nothing is pinned and no plan at a listed speed
  scores above zero.
- It refuses pins only if no plan at a listed speed keeps them, or if in each one that does, the
  breaks cost at least 596 hours less six times the cues' total length.
- Pins that the plan without them keeps are never called too costly. Without `--speed`, they're
  never called unkeepable either.

**Two things are checked on every run,** which stops and writes nothing if either fails. The chosen
plan has to keep every pin, and to have the score that the search found when it's added up plainly.
The rules above about pins, best scores and breaks rest on those checks.

**These are only tested:**
- It finds the true speed, edits and removed scenes. The best score isn't always the truth: of 200
  made-up films with eight edits each, two had a misplaced cue that wasn't listed.
- It reads the files and options rightly, refuses malformed ones, and never panics, hangs or refuses
  good input.
- Each file is replaced whole or not at all, and the cues never overwrite the list.
- The chosen plan's own offsets keep to `--step` and `--max-offset`, and it removes cues only
  between stretches.
- Ties, the drift that's proposed and whether a whole run uses it agree with an exhaustive search. A
  drift that's never tried may score better.
- The rest of the list is true, including its figures and ranges, the other reasons for review, what
  the warnings name, and that no shorter cue is called very long.
- Pins put their neighbors right, and a whole run accepts pins that only confirm it. A refusal names
  the right line, and no drift that was tried with the pins would have kept them.
- `--fps` takes the nearest frame that the rules allow, parks removed cues by the new times, and
  changes nothing in the list but its times.

To run the proofs and then the tests, which takes a few minutes the first time:

```
stet prove --thorough
stet test --thorough --scripts
```

Always give `--thorough` with `--scripts`. Without it the scripts in test/ run far slower, and
test/pins.py fails its time limit. While you work, `stet test` alone runs the quick tests.

## Correcting a run with pins
If a run has guessed wrong, find a misplaced line in the picture and pin it at about the time when
it starts. Its neighbors follow it, and a pin on each side of an edit settles where that is. Cut the
cues of any scene that's gone. Then run it again on the **original** subtitles. In the sample,
`--penalty 60s` hides the cut, and these pins bring it back:

```
$ cat sample/ferry.pins
# checked against the picture
6 at 35.3
7-9 cut
10 at 00:00:38,900
$ tmp/retime sample/ferry.srt sample/ferry.speech --penalty 60s --pins sample/ferry.pins -o tmp/ferry.srt
...
Suspected edits: 1
  00:00:37,100  20.000 s cut after cue 6, removing cues 7-9
...
```

Each line names one cue or range, as the list does, and a time is written as in the speech or the
list. Lines come in any order, and blank ones and comments are skipped. A pinned cue starts where
the speech suits it best, within half a second of its pin, and is never "near an edit" or a "weak
match". Pins can force a break whatever the penalty, so a wrong pin is obeyed too. The other cues
are aligned as if a cut one weren't in the file.

A faulty line is refused with its number, as is a cue that's pinned twice, or pinned and cut. If the
pins can't all be kept, the line is that of the earliest cue whose pin doesn't go with those before
it. The mistake may be in one of those, or `--max-offset` may be too small. If that's only a few
seconds, pins that change a run can hide the film's drift and be refused, so give the drift by
`--speed`. Pins are also refused if their breaks cost nearly 600 hours of penalty.

## Putting the times on frames
`--fps` takes the rate of the film that the speech is from: `23.976`, `24`, `25`, `29.97`, `30`,
`50`, `59.94` or `60`. Those with a point stand for 24000/1001, 30000/1001 and 60000/1001. **It
doesn't choose the speed.** The cues are retimed as usual, and then each start and end moves to the
nearest frame, or the later of two. That may change a cue's length a little, even a pinned one's,
but doesn't make it "shortened". The list has the times that were written. Removed cues are still
1 ms long, so delete them before a delivery check.

There are three exceptions, and the first two can make a cue overlap its neighbor by a frame or two.
- A cue that would have no length ends on the frame after its start.
- A pinned cue stays within half a second of its pin, and takes along any start that it would pass.
  If two pins leave their cues no frames to start on in order, the later cue's is refused.
- No cue ends after the last frame under 100 hours.

## Limits
A cue that isn't listed may still be in the wrong place. That's more likely in these cases.
- **The speech intervals are loose.** With 300 ms extra on each side, one film in five had misplaced
  cues unlisted, and with 700 ms most did, usually with no warning. Turn off or trim your detector's
  padding. A lower `--penalty` doesn't help.
- **The subtitles cover only part of the film,** so they can land on other speech. No option
  reliably helps, though trimming the speech to within seconds of that part does somewhat. Retime
  the whole film's subtitles together if you can, and otherwise watch the result.
- **The subtitles are sparse,** as for just the foreign lines. They may be moved though they were
  right, nearly always as weak matches. If they're close already, use `--speed 1 --max-offset 2s`.
- **A scene was replaced by another.** Its cues usually stay on the new speech, so cut them by pins.
- **Two scenes changed places.** The cues' order never changes, so both can't be put right.
- **The dialogue is fast,** with few pauses. A cut went unreported in one such film in five.
- **The cues are doubled,** as in a file with two languages.

These slips aren't caught, and exit 0.
- **You run it on its own output.** Removed cues are then taken as real ones, and with `--fps` they
  last a whole frame.
- **UTF-16 is joined onto a file.** Its cues are taken as text, and keep their old times. Only a
  file that begins in UTF-16 is refused.
- **An end time has a space in it.** `00:00:07 200` and `00:00:07 ,200` are read as 7 seconds.
- **The shell sends one result to the other's file.** `-e out > out` loses the cues, and
  `-o out 2> out` loses the list.

A line that has two times with milliseconds, and no letter or digit between them, is never dialogue.
If it isn't a sound timing, it's refused.

## How long it takes
On four cores with AVX-512, a two-hour film takes about 100 ms and 10 MB. These take longer.

| Case | Time |
|-|-|
| Half an hour of adverts with `--max-offset 60m`, or fifty right pins | 200 ms |
| Fifty wrong pins | under 1 s, or 4 s if they're all at the end, and 16 s if also at `--max-offset 60m --penalty 99h` |
| Another film's speech, or a cue for each word | 1 to 3 s |
| A `--penalty` near zero, or of several minutes | up to 7 s |
| 100 hours of cues, which need 180 MB | half a minute, or just over one with fifty wrong pins |
| A cue for each frame | minutes |

Refusing pins takes about as long as a run without them.

## How it works
src/repair.stet does the whole job. It puts the cues in order of time (src/lineup.stet), aligns them
(src/alignment.stet), turns the plan into times (src/placement.stet) and writes the list
(src/report.stet). src/speed_choice.stet chooses the speed. At each speed, src/search.stet finds the
best plan exactly, from overlaps that src/overlap.stet scores with vector code.

Most speeds and offsets are never searched. src/estimate.stet quickly finds a score that no plan can
beat, and only what might still reach the best score is kept. The estimates help less when no plan
stands out, or when pins are wrong. The proof follows any one *rival* plan (src/rival.stet) through
each estimate and the search, and shows that none drops it while it could still win.

Most lemmas are in src/proofs/, and `stet doc FILE --code` prints a module without its proofs. Each
module's tests are beside it, and those of the whole command are in src/runs/. NOTES.md has the
rules that must always hold, and the finer ones that this page leaves out.
