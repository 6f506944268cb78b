#!/usr/bin/env python3
"""Runs checker.py on the example, and on drawn surveys that between them end in every way."""
from pathlib import Path

from checker import audit
from model import Ending
from runner import count_endings, start_pool
from surveys import balanced_survey, even_survey, ordinary_survey, tight_survey

EXAMPLE = Path(__file__).parent.parent / "examples" / "survey.json"

# An ending that comes up less often than this hasn't really been tested.
ENOUGH = 5

ENDINGS_WITHOUT_UNIT = [
    Ending.PLANNED,
    Ending.OBSERVATION_TOO_SHORT,
    Ending.ALLOWANCE_TOO_FINE,
    Ending.TOO_MANY_TRIALS,
    Ending.NEEDS_MEMORY,
]
RUN_ENDINGS = [Ending.RUN_SHARED, Ending.RUN_ALREADY_EQUAL, Ending.RUN_LACKS_ROOM]


def expect_enough(counts, endings):
    rare = [ending.name for ending in endings if counts[ending] < ENOUGH]
    assert not rare, f"too few surveys end in {rare}: {counts}"


if __name__ == "__main__":
    with start_pool() as pool:
        example = pool.submit(audit, EXAMPLE, Path("example"))
        ordinary = count_endings(pool, ordinary_survey, range(100))
        tight = count_endings(pool, tight_survey, range(100, 280))
        even = count_endings(pool, even_survey, range(280, 520))
        balanced = count_endings(pool, balanced_survey, range(520, 640))

    assert example.result() == [Ending.PLANNED]
    assert set(ordinary) == {Ending.PLANNED}, ordinary
    expect_enough(tight, ENDINGS_WITHOUT_UNIT)
    expect_enough(even, [*ENDINGS_WITHOUT_UNIT, Ending.UNIT_TOO_LARGE])
    expect_enough(balanced, RUN_ENDINGS)
