#!/usr/bin/env python3
"""Retimes made-up films where wrong offsets can score well, and checks that the list admits it.

Run it in an empty folder, with the built program's path in PROGRAM.
"""
import re

from films import make_film, read_clock, retime


def review(cues, speech):
    """Returns the numbers of the misplaced cues and of the listed ones, and the list."""
    output, report = retime(cues, speech)
    starts = [read_clock(start) for start in re.findall(r"(\S+) -->", output)]
    misplaced = {
        number
        for number, (cue, start) in enumerate(zip(cues, starts), 1)
        if cue.true_start is None or abs(start - cue.true_start) > 500
    }
    return misplaced, {int(number) for number in re.findall(r"cue (\d+), was", report)}, report


def check_first_half():
    """A scene is cut near the end of the cues, and the rest of the film's speech is to spare."""
    cues, speech = make_film(seed=2, cue_count=1500, speed=1, edit_count=6)
    misplaced, listed, _ = review(cues[:750], speech)
    assert misplaced <= listed, f"these are misplaced and not listed: {sorted(misplaced - listed)}"


def check_admitted(name, cues, speech, opening=""):
    """A stretch that's all wrong is all listed, and a film that's mostly wrong has a warning."""
    misplaced, listed, report = review(cues, speech)
    for first, last in re.findall(r"cues? (\d+)(?:-(\d+))?: offset", report):
        stretch = set(range(int(first), int(last or first) + 1))
        assert not stretch <= misplaced or stretch <= listed, f"{name}: cues {first}-{last} are wrong"
    assert 2 * len(misplaced) <= len(cues) or report.startswith(f"{opening}Warning: over"), f"{name}: no warning"


def check_kinds(seed):
    cues, speech = make_film(seed, cue_count=1500, speed=1, edit_count=8)
    _, other_speech = make_film(seed + 100, cue_count=1500, speed=1, edit_count=8)
    strangers = [cue._replace(true_start=None) for cue in cues]
    check_admitted(f"film {seed}, first half", cues[:750], speech)
    check_admitted(f"film {seed}, second half", cues[750:], speech)
    check_admitted(f"film {seed}, one cue in 50", cues[::50], speech)
    check_admitted(f"film {seed}, another film's speech", strangers, other_speech)
    too_long = "Warning: check line 1 of the speech. An interval over a minute long can hide an edit.\n\n"
    check_admitted(f"film {seed}, speech with no pause", strangers, [(0, cues[-1].end + 600_000)], too_long)


if __name__ == "__main__":
    check_first_half()
    for seed in range(1, 7):
        check_kinds(seed)
