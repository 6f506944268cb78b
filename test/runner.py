"""Audits many drawn surveys side by side."""
import json
import random
from collections import Counter
from concurrent.futures import ProcessPoolExecutor
from functools import partial
from pathlib import Path

from checker import audit


def audit_drawn(draw, seed):
    settings = Path(f"{draw.__name__}-{seed}.json")
    settings.write_text(json.dumps(draw(random.Random(seed))))
    try:
        return audit(settings, Path(f"plan-{settings.stem}"))
    except Exception as error:
        raise AssertionError(f"seed {seed}: {settings.read_text()}") from error


def start_pool():
    return ProcessPoolExecutor(max_workers=4)


def count_endings(pool, draw, seeds):
    """Audits the survey that `draw` gives for each seed, and counts how often each Ending came up."""
    return Counter(ending for endings in pool.map(partial(audit_drawn, draw), seeds) for ending in endings)
