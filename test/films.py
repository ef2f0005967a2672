#!/usr/bin/env python3
"""Retimes made-up films of real size, and compares each answer with the truth.

Run it in an empty folder, with the built program's path in PROGRAM.
"""
from made_up import make_film
from program import retime
from truth import check_film


def check_mistyped_end(seed, number):
    """One cue of an edited film ends an hour late."""
    cues, speech = make_film(seed, cue_count=1500, speed=1, edit_count=8)
    cues[number - 1] = cues[number - 1]._replace(end=cues[number - 1].end + 3_600_000)
    run = retime(cues, speech)
    assert run.report.startswith(f"Warning: check the end time of cue {number}. "), run.report[:2000]
    assert run.listed("very long") == [number], run.report[:2000]


def check_mistyped_speech(seed, line):
    """One interval of an edited film's speech ends an hour late."""
    cues, speech = make_film(seed, cue_count=1500, speed=1, edit_count=6)
    start, end = speech[line - 1]
    speech[line - 1] = (start, end + 3_600_000)
    report = retime(cues, speech).report
    assert report.startswith(f"Warning: check line {line} of the speech. "), report[:2000]


if __name__ == "__main__":
    check_film(seed=1, cue_count=1500, speed=1, edit_count=0)
    check_film(seed=2, cue_count=1500, speed=1001 / 960, edit_count=6)
    check_film(seed=3, cue_count=1500, speed=0.99937, edit_count=12)
    check_film(seed=4, cue_count=6000, speed=24 / 25, edit_count=15)
    check_film(seed=1, cue_count=1500, speed=1.003, edit_count=0, options=["--penalty", "20m"])
    for number in [1, 750, 1500]:
        check_mistyped_end(seed=6, number=number)
    check_mistyped_speech(seed=1, line=701)
