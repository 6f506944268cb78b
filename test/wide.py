#!/usr/bin/env python3
"""Runs checker.py on wide bands, whose coarsening is judged at the middle frequency.

This is apart from audit.py only for time. That takes most of the minute that a script may, and
scripts run side by side. The seeds are arbitrary, and needn't follow on from audit.py's.
"""
from model import Ending
from runner import count_endings, start_pool
from surveys import wide_survey

SEEDS = range(640, 700)

if __name__ == "__main__":
    with start_pool() as pool:
        endings = count_endings(pool, wide_survey, SEEDS)
    assert endings == {Ending.PLANNED: len(SEEDS)}, endings
