# retime

Subtitles made for one edit of a film drift or jump when they're played against another. Given the
cues and a list of times when someone is speaking, `retime` finds the drift and the places where
scenes were cut or added. It writes the retimed cues, and a list of suspected edits.

```
$ stet build -o tmp/retime
$ tmp/retime sample/ferry.srt sample/ferry.speech -o tmp/ferry.srt
Speed: times multiplied by 1 (1.000000)

Stretches: 2
  cues 1-6: offset +2.500 s, overlap 16.300 s (100%)
  cues 10-15: offset -17.500 s, overlap 17.700 s (100%)

Suspected edits: 1
  00:00:37,100  20.000 s cut after cue 6, removing cues 7-9

Cues to review: 5
  00:00:35,500  near an edit   cue 6, was 00:00:33,000: Does it float?
  00:00:37,100  removed        cue 7, was 00:00:37,000: Who's out there?
  00:00:37,100  removed        cue 8, was 00:00:40,200: It's me, Uncle. We need the boat.
  00:00:37,100  removed        cue 9, was 00:00:47,000: Bring it back dry.
  00:00:38,500  near an edit   cue 10, was 00:00:56,000: Keep the lighthouse on your left.
```

## Using it
`retime [options] CUES SPEECH`

CUES is a SubRip (.srt) file, in UTF-8 or any other encoding that extends ASCII. Only its times are
rewritten. SPEECH has a start and an end on each line, in seconds (`61.25`) or as `00:01:01.250`.
A label may follow them, and lines that begin with `#` are skipped.

| Option | Default | Meaning |
|-|-|-|
| `-o`, `--out PATH` | standard output | Where the retimed cues go |
| `-e`, `--edits PATH` | standard error | Where the list of edits goes |
| `--penalty TIME` | `6s` | A break has to gain more overlap than this. Lower it for a short clip |
| `--max-offset TIME` | `20m` | The largest offset to try, in each direction |
| `--step TIME` | `10ms` | The distance between offsets, from `1ms` to `1s` |
| `--speed RATIO` | found | Try only this multiplier of time, such as `1` or `25/23.976`. Can be repeated |

Without `--speed`, it tries each conversion between 23.976, 24 and 25 frames a second, and searches
for any other drift from 0.95 to 1.05.

| A cue is listed as | When |
|-|-|
| removed | The film has no place for it. It stays in the file, 1 ms long, for you to delete |
| near an edit | The edit could nearly as well be on its other side, or have removed it |
| shortened | Part of it moved before time zero, or past 99:59:59,999 |
| little speech | Under a quarter of it is over speech. It may be a sign, or from a scene cut at either end |

The exit code is 0 if both results were written, 1 if the inputs are malformed or can't be aligned,
2 for a bad command line or an unreadable file, and 3 if a result couldn't be written.

## How it works
src/overlap.stet scores a cue against the speech at a run of offsets, with vector code.
src/search.stet uses those scores to find the best division into stretches exactly, and
src/plan.stet recovers it. Cues can't run into each other across a break, which is how the cues of a
cut scene come to be left out.

Most speeds and offsets are never searched. src/estimate.stet quickly finds a score that no plan can
beat, on an easier problem that fits 16-bit lanes, and src/bounds.stet chains such estimates from
rough to fine. Only what might still reach the best score is kept, so the answer is the one that a
search of everything would give, ties included. src/contest.stet and src/drift.stet guess at scores
and try likely speeds first. A wrong guess only costs time.

On four cores with AVX-512, the two-hour films of test/batch.py take about 60 ms and 10 MB each, or
120 ms and 12 MB with half an hour of adverts and `--max-offset 60m`. The estimates help less when
no plan stands out. Another film's speech takes about a second, and a `--penalty` near zero or of
several minutes takes two. 100 hours of cues take 20 seconds and 180 MB.

## What's proved, checked and tested
**Proved:**
- The writer is given a time for every cue, and each has a positive length in whole milliseconds.
- A change of speed rounds each time to the nearest millisecond.
- The merged speech intervals never overlap, and a cue's plain score is the sum of its overlaps with
  every one of them.
- A cue is marked as removed exactly when it was given no place.

**Checked on every run,** which stops without writing anything if a check fails:
- No cue starts before one that it used to follow.
- The vector code's score for the chosen stretches equals the plain score.

**Only tested:**
- Reading and writing the files and the list, merging the speech, that no byte of text changes, and
  that an input is never overwritten.
- That the vector scores at every offset equal a count of spoken milliseconds.
- That no plan scores better, and that each break gains more than the penalty. A slow model finds
  the best plans for small generated problems.
- That skipping speeds and offsets changes no answer. The speed and the plan are compared with an
  exhaustive search's on generated clips, and with its recorded output on a dozen full films. The
  check on every run would catch a wrong score, but not a better plan that was skipped.
- Finding the true speed, edits and removed cues, on made-up noisy films (test/films.py). This can't
  be certain, since a cue from a cut scene may happen to fit other speech. Of 100 films with eight
  edits each, two had a misplaced cue that was not listed. It hasn't been tried on real films.
