"""Compares a run with a made-up film's truth. It's a library for the scripts beside it."""
import re

from made_up import make_film
from program import retime


def gone(cues):
    """The numbers of the cues whose scenes were cut."""
    return {number for number, cue in enumerate(cues, 1) if cue.true_start is None}


def misplaced(cues, times, leeway=500):
    """The numbers of the cues that are still in the film, and were given the wrong times."""
    return {
        number
        for number, (cue, (start, _)) in enumerate(zip(cues, times), 1)
        if cue.true_start is not None and abs(start - cue.true_start) > leeway
    }


def check_scores(report, times, speech):
    """Counts each stretch's spoken milliseconds in the file that was written."""
    spoken = bytearray(max(end for _, end in speech))
    for start, end in speech:
        spoken[start:end] = b"\1" * (end - start)
    stretches = re.findall(r"cues (\d+)-(\d+): offset .* overlap (\d+)\.(\d+) s", report)
    assert f"Stretches: {len(stretches)}\n" in report, report
    for first, last, seconds, ms in stretches:
        plain = sum(spoken.count(1, start, end) for start, end in times[int(first) - 1 : int(last)])
        assert plain == int(seconds + ms), f"cues {first}-{last} cover {plain} ms"


def check_film(seed, cue_count, speed, edit_count, options=()):
    cues, speech = make_film(seed, cue_count, speed, edit_count)
    run = retime(cues, speech, *options)
    print(f"film {seed}: {cue_count} cues in {run.seconds:.2f} s")
    assert f"Suspected edits: {edit_count}\n" in run.report, run.report[:2000]
    check_scores(run.report, run.times(), speech)

    unlisted = (gone(cues) | misplaced(cues, run.times(), leeway=100)) - set(run.listed())
    assert not unlisted, f"these are wrong and aren't listed: {sorted(unlisted)}"
    false_alarms = len(set(run.listed("removed|near an edit")) - gone(cues))
    assert false_alarms <= 20 * edit_count, f"{false_alarms} good cues are listed at the edits"
