#!/usr/bin/env python3
"""Times a day's batch of a dozen made-up two-hour films, one after another, and checks each answer.

Run it in an empty folder, with the built program's path in PROGRAM.
"""
import hashlib
import os
import pathlib
import random
import subprocess
import time

from films import srt

FRAME_RATE_SPEEDS = [1001 / 1000, 1000 / 1001, 25 / 24, 24 / 25, 1001 / 960, 960 / 1001]

# The share of the film that has a cue up, the longest gap in a run of dialogue, and the chance
# that a scene ends after a cue. The denser the dialogue, the better a wrong speed scores.
PACES = [(0.56, 1200, 0.1), (0.62, 600, 0.04), (0.6, 900, 0.06)]

# The start of a SHA-256 of all that was written for each film by a search that left nothing out.
EXHAUSTIVE_ANSWERS = """
    4c92783ca1b9 13d30d9940b7 59b4551f8942 a78ecebf4162 fba87b8e8a46 417da56092bf
    d57dac5576fd 6cdb762a71aa d01907138e81 1a5c5db51123 41ce402b0d6e 80078950b2eb
""".split()


def make_film(seed, by_word, has_adverts):
    """Returns the cues, and the speech that a rough detector would report for another edit."""
    rng = random.Random(seed)
    count = rng.randint(1500, 2000)
    speed = rng.choice(FRAME_RATE_SPEEDS) if seed % 3 else 1 + rng.uniform(-0.003, 0.003)
    share, longest_gap, scene_chance = PACES[seed // 2 % 3]
    period = 7_200_000 / count
    pause = (period * (1 - share) - (1 - scene_chance) * (80 + longest_gap) / 2) / scene_chance
    edits = rng.sample(range(40, count - 40, 45), rng.randint(5, 12))
    adverts = [count * n // 7 + 3 for n in range(1, 7)] if has_adverts else []
    cues, speech = [], []

    def say(start, stop):
        while start < stop - 60:
            end = min(stop, start + rng.randint(150, 500)) if by_word else stop
            speech.append((start, end))
            start = end + rng.randint(20, 140)

    def chatter(start, stop, mean_gap):
        while (start := start + int(rng.expovariate(1 / mean_gap))) < stop - 3000:
            say(start, start := start + rng.randrange(300, 3000))

    end, offset, left_to_cut = 30_000, rng.randrange(-20_000, 20_000), 0
    for index in range(count):
        if index in edits and rng.random() < 0.6:
            left_to_cut = rng.randrange(2, 30)
        elif index in edits or index in adverts:
            added = 300_000 if index in adverts else rng.randrange(5000, 180_000)
            scene = round(end * speed) + offset
            chatter(scene, scene + added, 2000)
            offset += added

        previous_end = end
        ends_scene = rng.random() < scene_chance
        start = end + int(pause * rng.uniform(0.25, 1.75) if ends_scene else rng.uniform(80, longest_gap))
        end = start + int(period * share * rng.uniform(1 / 3, 5 / 3))
        cues.append((start, end))
        if left_to_cut:
            left_to_cut -= 1
            offset -= round((end - previous_end) * speed)
        elif rng.random() < 0.92:
            true_start, true_end = round(start * speed) + offset, round(end * speed) + offset
            say(true_start + rng.randint(-150, 300), true_end - rng.randint(-150, 300))

    chatter(0, speech[-1][1], 30_000)
    return cues, sorted(speech)


def main():
    total = 0
    for seed, expected in enumerate(EXHAUSTIVE_ANSWERS):
        is_broadcast = seed >= 9
        cues, speech = make_film(seed, by_word=seed % 2 == 1, has_adverts=is_broadcast)
        pathlib.Path(f"{seed}.srt").write_text(srt(cues))
        pathlib.Path(f"{seed}.speech").write_text("".join(f"{a / 1000} {b / 1000}\n" for a, b in speech))
        arguments = [f"{seed}.srt", f"{seed}.speech"] + ["--max-offset", "60m"] * is_broadcast
        began = time.monotonic()
        done = subprocess.run([os.environ["PROGRAM"], *arguments], capture_output=True, check=True)
        seconds = time.monotonic() - began
        total += seconds
        print(f"film {seed}: {len(cues)} cues, {len(speech)} intervals, {seconds * 1000:.1f} ms")
        assert hashlib.sha256(done.stdout + done.stderr).hexdigest().startswith(expected), done.stderr
    print(f"in all: {total:.3f} s")


if __name__ == "__main__":
    main()
