#!/usr/bin/env python3
"""Retimes a film of nearly 100 hours, the longest that SubRip can hold. It takes a minute or two.

Run it in an empty folder, with the built program's path in PROGRAM.
"""
import pathlib
import sys

sys.path.insert(0, str(pathlib.Path(__file__).resolve().parent.parent / "test"))
from films import check_film

check_film(seed=5, cue_count=74_000, speed=1, edit_count=20)
