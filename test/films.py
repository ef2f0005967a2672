#!/usr/bin/env python3
"""Retimes made-up films of real size with the built program, and compares it with the truth."""
import os
import random
import re
import subprocess
import time
from typing import NamedTuple, Optional


class Cue(NamedTuple):
    start: int
    end: int
    true_start: Optional[int]  # None if its scene was cut


def make_film(seed, cue_count, speed, edit_count):
    """Returns the cues, and speech as a rough detector would report it for another edit."""
    rng = random.Random(seed)
    spacing = cue_count // (edit_count + 1)
    edits = {n * spacing + rng.randrange(spacing // 3) for n in range(1, edit_count + 1)}
    cues, speech = [], []
    end, offset, left_to_cut = 30_000, rng.randrange(-20_000, 20_000), 0

    def chatter(start, stop, mean_gap):
        while (start := start + int(rng.expovariate(1 / mean_gap))) < stop - 3000:
            length = rng.randrange(300, 3000)
            speech.append((start, start + length))
            start += length

    for index in range(cue_count):
        if index in edits and rng.random() < 0.6:
            left_to_cut = rng.randrange(2, 30)
        elif index in edits:
            added = rng.randrange(5000, 180_000)
            scene = round(end * speed) + offset
            chatter(scene, scene + added, 2000)
            offset += added

        previous_end = end
        start = end + (rng.randrange(3000, 25_000) if rng.random() < 0.1 else rng.randrange(80, 1500))
        end = start + rng.randrange(900, 4500)
        if left_to_cut:
            left_to_cut -= 1
            offset -= round((end - previous_end) * speed)
            cues.append(Cue(start, end, None))
            continue

        true_start, true_end = round(start * speed) + offset, round(end * speed) + offset
        cues.append(Cue(start, end, true_start))
        if rng.random() < 0.92:
            speech.append((true_start + rng.randint(-150, 300), true_end - rng.randint(-150, 300)))

    chatter(0, speech[-1][1], 30_000)
    return cues, speech


def clock(ms):
    return f"{ms // 3_600_000:02}:{ms // 60_000 % 60:02}:{ms // 1000 % 60:02},{ms % 1000:03}"


def read_clock(text):
    hours, minutes, seconds, ms = map(int, re.split("[:,]", text))
    return ((hours * 60 + minutes) * 60 + seconds) * 1000 + ms


def srt(times):
    return "".join(f"{n}\n{clock(t[0])} --> {clock(t[1])}\nLine {n}\n\n" for n, t in enumerate(times, 1))


def retime(cues, speech, *options):
    with open("film.srt", "w") as file:
        file.write(srt(cues))
    with open("film.speech", "w") as file:
        file.writelines(f"{start / 1000:.3f} {end / 1000:.3f}\n" for start, end in speech)
    command = [os.environ["PROGRAM"], "film.srt", "film.speech", *options]
    done = subprocess.run(command, capture_output=True, text=True)
    assert done.returncode == 0, done.stderr
    return done.stdout, done.stderr


def check_scores(report, times, speech):
    """Counts each stretch's spoken milliseconds in the file that was written."""
    spoken = bytearray(max(end for _, end in speech))
    for start, end in speech:
        spoken[start:end] = b"\1" * (end - start)
    stretches = re.findall(r"cues (\d+)-(\d+): offset .* overlap (\d+)\.(\d+) s", report)
    assert f"Stretches: {len(stretches)}\n" in report, report
    for first, last, seconds, ms in stretches:
        plain = sum(spoken.count(1, start, end) for start, end in times[int(first) - 1 : int(last)])
        assert plain == int(seconds + ms), f"cues {first}-{last} cover {plain} ms"


def check_film(seed, cue_count, speed, edit_count, options=()):
    cues, speech = make_film(seed, cue_count, speed, edit_count)
    began = time.monotonic()
    output, report = retime(cues, speech, *options)
    print(f"film {seed}: {cue_count} cues in {time.monotonic() - began:.2f} s")

    times = [(read_clock(a), read_clock(b)) for a, b in re.findall(r"(\S+) --> (\S+)", output)]
    assert len(times) == cue_count and output == srt(times), "the text changed"
    assert all(start < end for start, end in times), "a length isn't positive"
    assert times == sorted(times, key=lambda t: t[0]), "the order changed"
    assert f"Suspected edits: {edit_count}\n" in report, report[:2000]
    check_scores(report, times, speech)

    listed = {int(number) for number in re.findall(r"cue (\d+), was", report)}
    for number, (cue, (start, _)) in enumerate(zip(cues, times), 1):
        is_right = cue.true_start is not None and abs(start - cue.true_start) <= 100
        assert is_right or number in listed, f"cue {number} is at {start} and isn't listed: {cue}"
    suspects = re.findall(r"(?:removed|near an edit) +cue (\d+)", report)
    false_alarms = sum(cues[int(number) - 1].true_start is not None for number in suspects)
    assert false_alarms <= 20 * edit_count, f"{false_alarms} good cues are listed at the edits"


def check_mistyped_end(seed, number):
    """One cue of an edited film ends an hour late."""
    cues, speech = make_film(seed, cue_count=1500, speed=1, edit_count=8)
    cues[number - 1] = cues[number - 1]._replace(end=cues[number - 1].end + 3_600_000)
    _, report = retime(cues, speech)
    assert report.startswith(f"Warning: check the end time of cue {number}. "), report[:2000]
    assert re.findall(r"very long +cue (\d+)", report) == [str(number)], report[:2000]


def check_mistyped_speech(seed, line):
    """One interval of an edited film's speech ends an hour late."""
    cues, speech = make_film(seed, cue_count=1500, speed=1, edit_count=6)
    start, end = speech[line - 1]
    speech[line - 1] = (start, end + 3_600_000)
    _, report = retime(cues, speech)
    assert report.startswith(f"Warning: check line {line} of the speech. "), report[:2000]


if __name__ == "__main__":
    check_film(seed=1, cue_count=1500, speed=1, edit_count=0)
    check_film(seed=2, cue_count=1500, speed=1001 / 960, edit_count=6)
    check_film(seed=3, cue_count=1500, speed=0.99937, edit_count=12)
    check_film(seed=4, cue_count=6000, speed=24 / 25, edit_count=15)
    check_film(seed=1, cue_count=1500, speed=1.003, edit_count=0, options=["--penalty", "20m"])
    for number in [1, 750, 1500]:
        check_mistyped_end(seed=6, number=number)
    check_mistyped_speech(seed=1, line=701)
