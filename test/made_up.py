"""Makes up films whose true timing is known. It's a library for the scripts beside it."""
import random
from typing import NamedTuple, Optional


class Cue(NamedTuple):
    start: int
    end: int
    true_start: Optional[int]  # None if its scene was cut


class Dialogue:
    """How a film's lines are paced, and how its speech is reported."""

    def gap(self, rng):
        return rng.randrange(3000, 25_000) if rng.random() < 0.1 else rng.randrange(80, 1500)

    def length(self, rng):
        return rng.randrange(900, 4500)

    def intervals(self, rng, start, end):
        return [(start, end)]


def make_film(seed, cue_count, speed, edit_count):
    """Returns the cues and the speech of a film whose edits are spread evenly."""
    rng = random.Random(seed)
    spacing = cue_count // (edit_count + 1)
    edits = {n * spacing + rng.randrange(spacing // 3) for n in range(1, edit_count + 1)}
    return draw_film(rng, Dialogue(), cue_count, speed, edits)


def draw_film(rng, dialogue, cue_count, speed, edits, adverts=()):
    """Returns the cues, and speech as a rough detector would report it for another edit.

    A scene is cut or added at each cue whose index is in edits, and five minutes are added at each
    in adverts. batch.py has recorded answers, so the draws have to stay in this order.
    """
    cues, speech = [], []
    end, offset, left_to_cut = 30_000, rng.randrange(-20_000, 20_000), 0

    def chatter(start, stop, mean_gap):
        while (start := start + int(rng.expovariate(1 / mean_gap))) < stop - 3000:
            length = rng.randrange(300, 3000)
            speech.extend(dialogue.intervals(rng, start, start + length))
            start += length

    for index in range(cue_count):
        if index in edits and rng.random() < 0.6:
            left_to_cut = rng.randrange(2, 30)
        elif index in edits or index in adverts:
            added = 300_000 if index in adverts else rng.randrange(5000, 180_000)
            scene = round(end * speed) + offset
            chatter(scene, scene + added, 2000)
            offset += added

        previous_end = end
        start = end + dialogue.gap(rng)
        end = start + dialogue.length(rng)
        if left_to_cut:
            left_to_cut -= 1
            offset -= round((end - previous_end) * speed)
            cues.append(Cue(start, end, None))
            continue

        true_start, true_end = round(start * speed) + offset, round(end * speed) + offset
        cues.append(Cue(start, end, true_start))
        if rng.random() < 0.92:
            heard = (true_start + rng.randint(-150, 300), true_end - rng.randint(-150, 300))
            speech.extend(dialogue.intervals(rng, *heard))

    chatter(0, speech[-1][1], 30_000)
    return cues, speech
