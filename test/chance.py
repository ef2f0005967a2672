#!/usr/bin/env python3
"""Retimes made-up films where wrong offsets can score well, and checks that the list admits it.

Run it in an empty folder, with the built program's path in PROGRAM.
"""
import re

from made_up import make_film
from program import retime
from truth import gone, misplaced

POOR_MATCH = "Warning: over"


def wrong_cues(cues, run):
    return gone(cues) | misplaced(cues, run.times())


def check_first_half():
    """A scene is cut near the end of the cues, and the rest of the film's speech is to spare."""
    cues, speech = make_film(seed=2, cue_count=1500, speed=1, edit_count=6)
    run = retime(cues[:750], speech)
    unlisted = wrong_cues(cues[:750], run) - set(run.listed())
    assert not unlisted, f"these are wrong and aren't listed: {sorted(unlisted)}"


def check_stretches(name, cues, run):
    """A stretch that's all wrong is all listed."""
    wrong, listed = wrong_cues(cues, run), set(run.listed())
    for first, last in re.findall(r"cues? (\d+)(?:-(\d+))?: offset", run.report):
        stretch = set(range(int(first), int(last or first) + 1))
        assert not stretch <= wrong or stretch <= listed, f"{name}: cues {first}-{last} are wrong"


def check_admitted(name, cues, speech):
    """The list admits to each wrong stretch, and to a film that's mostly wrong."""
    run = retime(cues, speech)
    check_stretches(name, cues, run)
    assert 2 * len(wrong_cues(cues, run)) <= len(cues) or run.report.startswith(POOR_MATCH), f"{name}: no warning"


def check_no_pause(name, strangers):
    """The speech is one long interval, so the list warns of that and then of the match."""
    run = retime(strangers, [(0, strangers[-1].end + 600_000)])
    check_stretches(name, strangers, run)
    too_long = "Warning: check line 1 of the speech. An interval over a minute long can hide an edit.\n\n"
    assert run.report.startswith(too_long + POOR_MATCH), f"{name}: no warning"


def check_kinds(seed):
    cues, speech = make_film(seed, cue_count=1500, speed=1, edit_count=8)
    _, other_speech = make_film(seed + 100, cue_count=1500, speed=1, edit_count=8)
    strangers = [cue._replace(true_start=None) for cue in cues]
    check_admitted(f"film {seed}, first half", cues[:750], speech)
    check_admitted(f"film {seed}, second half", cues[750:], speech)
    check_admitted(f"film {seed}, one cue in 50", cues[::50], speech)
    check_admitted(f"film {seed}, another film's speech", strangers, other_speech)
    check_no_pause(f"film {seed}, speech with no pause", strangers)


if __name__ == "__main__":
    check_first_half()
    for seed in range(1, 7):
        check_kinds(seed)
