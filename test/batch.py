#!/usr/bin/env python3
"""Times a day's batch of a dozen made-up two-hour films, one after another, and checks each answer.

Run it in an empty folder, with the built program's path in PROGRAM.
"""
import hashlib
import pathlib
import random
from typing import NamedTuple

from made_up import draw_film
from program import run_program, srt

FRAME_RATE_SPEEDS = [1001 / 1000, 1000 / 1001, 25 / 24, 24 / 25, 1001 / 960, 960 / 1001]

# The share of the film that has a cue up, the longest gap in a run of dialogue, and the chance
# that a scene ends after a cue. The denser the dialogue, the better a wrong speed scores.
PACES = [(0.56, 1200, 0.1), (0.62, 600, 0.04), (0.6, 900, 0.06)]

# The start of a SHA-256 of all that was written for each film by a search that left nothing out.
EXHAUSTIVE_ANSWERS = """
    4c92783ca1b9 13d30d9940b7 59b4551f8942 a78ecebf4162 fba87b8e8a46 417da56092bf
    d57dac5576fd 6cdb762a71aa d01907138e81 1a5c5db51123 41ce402b0d6e 80078950b2eb
""".split()


class PacedDialogue(NamedTuple):
    """Like made_up.Dialogue, with a cue every period on average, and perhaps an interval for each word."""

    period: float
    share: float
    longest_gap: int
    scene_chance: float
    by_word: bool

    def gap(self, rng):
        if rng.random() >= self.scene_chance:
            return int(rng.uniform(80, self.longest_gap))
        in_scenes = (1 - self.scene_chance) * (80 + self.longest_gap) / 2
        pause = (self.period * (1 - self.share) - in_scenes) / self.scene_chance
        return int(pause * rng.uniform(0.25, 1.75))

    def length(self, rng):
        return int(self.period * self.share * rng.uniform(1 / 3, 5 / 3))

    def intervals(self, rng, start, stop):
        while start < stop - 60:
            end = min(stop, start + rng.randint(150, 500)) if self.by_word else stop
            yield start, end
            start = end + rng.randint(20, 140)


def two_hour_film(seed, by_word, has_adverts):
    rng = random.Random(seed)
    count = rng.randint(1500, 2000)
    speed = rng.choice(FRAME_RATE_SPEEDS) if seed % 3 else 1 + rng.uniform(-0.003, 0.003)
    dialogue = PacedDialogue(7_200_000 / count, *PACES[seed // 2 % 3], by_word)
    edits = rng.sample(range(40, count - 40, 45), rng.randint(5, 12))
    adverts = [count * n // 7 + 3 for n in range(1, 7)] if has_adverts else []
    cues, speech = draw_film(rng, dialogue, count, speed, edits, adverts)
    return cues, sorted(speech)


def main():
    total = 0
    for seed, expected in enumerate(EXHAUSTIVE_ANSWERS):
        is_broadcast = seed >= 9
        cues, speech = two_hour_film(seed, by_word=seed % 2 == 1, has_adverts=is_broadcast)
        pathlib.Path(f"{seed}.srt").write_text(srt(cues))
        pathlib.Path(f"{seed}.speech").write_text("".join(f"{a / 1000} {b / 1000}\n" for a, b in speech))
        arguments = [f"{seed}.srt", f"{seed}.speech"] + ["--max-offset", "60m"] * is_broadcast
        run = run_program(*arguments)
        total += run.seconds
        print(f"film {seed}: {len(cues)} cues, {len(speech)} intervals, {run.seconds * 1000:.1f} ms")
        assert hashlib.sha256((run.output + run.report).encode()).hexdigest().startswith(expected), run.report
    print(f"in all: {total:.3f} s")


if __name__ == "__main__":
    main()
