#!/usr/bin/env python3
"""Retimes made-up two-hour films with pins, right and wrong, and times each run.

Run it in an empty folder, with the built program's path in PROGRAM.
"""
import pathlib
import random

from made_up import make_film
from program import clock, retime
from truth import gone, misplaced


def retime_with_pins(name, cues, speech, pinned, cut=()):
    """Checks the rules that hold whatever is pinned, and returns the new times."""
    lines = [f"{number} at {clock(at)}\n" for number, at in pinned.items()] + [f"{n} cut\n" for n in cut]
    pathlib.Path("film.pins").write_text("".join(lines))
    run = retime(cues, speech, "--pins", "film.pins")
    print(f"{name}: {run.seconds:.2f} s")
    assert run.seconds < 30, f"{name}: too slow"

    times = run.times()
    assert all(abs(times[number - 1][0] - at) <= 500 for number, at in pinned.items()), name
    assert set(cut) <= set(run.listed("removed")), name
    return times


def check_correction():
    """Half a film's subtitles, where a cut scene leads the cues after it onto other speech."""
    cues, speech = make_film(seed=2, cue_count=1500, speed=1, edit_count=6)
    cues = cues[:750]
    wrong = misplaced(cues, retime(cues, speech).times())
    assert len(wrong) > 20, "there's little to correct"

    # One line is found in the picture, and the scenes that are gone are cut.
    found, cut = max(wrong), sorted(gone(cues))
    times = retime_with_pins("corrected", cues, speech, {found: cues[found - 1].true_start + 300}, cut)
    left = misplaced(cues, times)
    assert not left, f"these are still misplaced: {sorted(left)}"


def check_fifty_pins():
    cues, speech = make_film(seed=3, cue_count=1500, speed=0.99937, edit_count=12)
    before = retime(cues, speech).times()
    shown = [n for n, (start, end) in enumerate(before, 1) if end - start > 1]
    spread, rng = shown[10 :: len(shown) // 50][:50], random.Random(1)

    def pin(name, numbers, error):
        pinned = {n: before[n - 1][0] + error(rank) for rank, n in enumerate(numbers)}
        return retime_with_pins(name, cues, speech, pinned)

    assert pin("right", spread, lambda _: rng.randint(-300, 300)) == before, "right pins moved a cue"
    pin("up to 10 s out", spread, lambda _: rng.randint(-10_000, 10_000))
    pin("5 minutes late", spread, lambda _: 300_000)
    pin("the last cues, 5 minutes early", shown[-50:], lambda _: -300_000)
    pin("the last cues, each with a break", shown[-50:], lambda rank: 2000 * rank)


def check_confirming_pin(*options):
    """The film drifts, and so few offsets are allowed that only speeds near its own keep the pin."""
    cues, speech = make_film(seed=60, cue_count=1500, speed=1.003, edit_count=0)
    first = retime(cues, speech, "--max-offset", "2s", *options)
    start, _ = first.times()[999]
    pathlib.Path("film.pins").write_text(f"1000 at {clock(start)}\n")
    again = retime(cues, speech, "--max-offset", "2s", "--pins", "film.pins", *options)
    assert again.output == first.output, "a pin that confirms the run moved a cue"


if __name__ == "__main__":
    check_correction()
    check_fifty_pins()
    check_confirming_pin()
    check_confirming_pin("--fps", "24")
