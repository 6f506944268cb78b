#!/usr/bin/env python3
"""Runs audit.py's checks on wide bands, whose coarsening is judged at the middle frequency."""
from concurrent.futures import ProcessPoolExecutor
from functools import partial

from audit import audit_drawn, ordinary_survey


def wide_survey(rng):
    """A survey of bands that span from exactly an octave to more than three."""
    survey = ordinary_survey(rng)
    survey["goal"].update(sampling_loss_percent=rng.choice([2.5, 30]), step_unit=rng.choice([None, 0.001]))
    for band in survey["bands"]:
        low = band["low_mhz"] = round(rng.uniform(700, 3000), 3)
        band["high_mhz"] = round(rng.choice([2 * low, 2 * low + 0.000001, 3 * low, 6 * low, 10 * low]), 6)
    return survey


if __name__ == "__main__":
    with ProcessPoolExecutor(max_workers=4) as pool:
        outcomes = list(pool.map(partial(audit_drawn, wide_survey), range(640, 700)))
    assert outcomes == [["planned"]] * 60, outcomes
