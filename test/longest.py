#!/usr/bin/env python3
"""Retimes a film of nearly 100 hours, the longest that SubRip can hold. It takes half a minute.

Run it in an empty folder, with the built program's path in PROGRAM.
"""
from truth import check_film

check_film(seed=5, cue_count=74_000, speed=1, edit_count=20)
