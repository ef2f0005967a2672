#!/usr/bin/env python3
"""Retimes made-up films where wrong offsets can score well, and checks that the list admits it.

Run it in an empty folder, with the built program's path in PROGRAM.
"""
import re

from films import make_film, read_clock, retime


def review(cues, speech):
    """Returns the numbers of the misplaced cues and of the listed ones, and the list."""
    output, report = retime(cues, speech)
    starts = [read_clock(start) for start in re.findall(r"(\S+) -->", output)]
    misplaced = {
        number
        for number, (cue, start) in enumerate(zip(cues, starts), 1)
        if cue.true_start is None or abs(start - cue.true_start) > 500
    }
    return misplaced, {int(number) for number in re.findall(r"cue (\d+), was", report)}, report


def check_first_half():
    """A scene is cut near the end of the cues, and the rest of the film's speech is to spare."""
    cues, speech = make_film(seed=2, cue_count=1500, speed=1, edit_count=6)
    misplaced, listed, _ = review(cues[:750], speech)
    assert misplaced <= listed, f"these are misplaced and not listed: {sorted(misplaced - listed)}"


if __name__ == "__main__":
    check_first_half()
