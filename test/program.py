"""Runs the built program, whose path is in PROGRAM. It's a library for the scripts beside it."""
import os
import pathlib
import re
import subprocess
import time
from typing import NamedTuple


def clock(ms):
    return f"{ms // 3_600_000:02}:{ms // 60_000 % 60:02}:{ms // 1000 % 60:02},{ms % 1000:03}"


def read_clock(text):
    hours, minutes, seconds, ms = map(int, re.split("[:,]", text))
    return ((hours * 60 + minutes) * 60 + seconds) * 1000 + ms


def srt(times):
    return "".join(f"{n}\n{clock(t[0])} --> {clock(t[1])}\nLine {n}\n\n" for n, t in enumerate(times, 1))


class Run(NamedTuple):
    output: str
    report: str
    seconds: float

    def times(self):
        """The start and the end that were written for each cue."""
        return [(read_clock(a), read_clock(b)) for a, b in re.findall(r"(\S+) --> (\S+)", self.output)]

    def listed(self, reason=".*?"):
        """The numbers of the cues to review, in order. The reason is a regular expression."""
        return [int(n) for n in re.findall(rf"(?m)^  \S+  (?:{reason}) +cue (\d+), was", self.report)]


def run_program(*arguments):
    began = time.monotonic()
    done = subprocess.run([os.environ["PROGRAM"], *arguments], capture_output=True)
    seconds = time.monotonic() - began
    assert done.returncode == 0, done.stderr.decode()
    return Run(done.stdout.decode(), done.stderr.decode(), seconds)


def retime(cues, speech, *options):
    """Retimes a film, and checks that the text and the order are kept and each length is positive."""
    pathlib.Path("film.srt").write_text(srt(cues))
    pathlib.Path("film.speech").write_text("".join(f"{a / 1000:.3f} {b / 1000:.3f}\n" for a, b in speech))
    run = run_program("film.srt", "film.speech", *options)
    times = run.times()
    assert len(times) == len(cues) and run.output == srt(times), "the text changed"
    assert all(start < end for start, end in times), "a length isn't positive"
    assert times == sorted(times, key=lambda t: t[0]), "the order changed"
    return run
