#!/usr/bin/env python3
"""Retimes made-up films of two and of nearly 100 hours, and compares runs with --fps and without.

Run it in an empty folder, with the built program's path in PROGRAM.
"""
import math
import re
from fractions import Fraction

from made_up import make_film
from program import clock, retime, srt

RATES = {label: Fraction(label) for label in ["24", "25", "30", "50", "60"]} | {
    "23.976": Fraction(24000, 1001),
    "29.97": Fraction(30000, 1001),
    "59.94": Fraction(60000, 1001),
}


def nearest_frame(ms, rate):
    frame = math.floor(ms * rate / 1000)
    times = [math.floor(1000 * n / rate + Fraction(1, 2)) for n in (frame + 1, frame)]
    return min(times, key=lambda time: abs(time - ms))


def check_frames(cues, speech, labels, *options):
    """The film has no pins and no cue under a frame long, so each time goes to its nearest frame."""
    unframed = retime(cues, speech, *options)
    before = unframed.times()
    removed = {number - 1 for number in unframed.listed("removed")}
    assert removed, "no cue is parked"
    for label in labels:
        times = [tuple(nearest_frame(ms, RATES[label]) for ms in timing) for timing in before]
        for index in removed:
            times[index] = (times[index][0], times[index][0] + 1)

        def with_new_time(line):
            start, end = times[int(line[2]) - 1]
            return f"  {clock(end if 'after' in line[1] else start)}{line[1]}"

        listed = re.sub(r"(?m)^  \d\S+(.*? cue (\d+))", with_new_time, unframed.report)
        framed = retime(cues, speech, *options, "--fps", label)
        assert (framed.output, framed.report) == (srt(times), listed), f"at {label}"


if __name__ == "__main__":
    check_frames(*make_film(seed=2, cue_count=1500, speed=1001 / 960, edit_count=6), RATES)
    longest = make_film(seed=5, cue_count=74_000, speed=1, edit_count=20)
    check_frames(*longest, ["59.94"], "--speed", "1", "--step", "100ms")
