#!/usr/bin/env python3
"""Checks the files that $PROGRAM writes against the rules, in exact fractions.

It works from the physics and the settings, and shares nothing with the program.
"""
import csv
import json
import math
import os
import random
import subprocess
import xml.etree.ElementTree
from fractions import Fraction
from pathlib import Path

EXAMPLE = Path(__file__).parent.parent / "examples" / "survey.json"


def read_exactly(path):
    return json.loads(path.read_text(), parse_float=Fraction)


def audit_band(survey, band, folder):
    goal, channels = survey["goal"], band["channels"]
    low, high = Fraction(band["low_mhz"]), Fraction(band["high_mhz"])

    def delay_us(frequency):  # For each unit of DM.
        return survey["constants"]["dispersion"] * 10**6 / frequency**2

    sweep = delay_us(low) - delay_us(high)
    centers = [high - (high - low) * Fraction(2 * c + 1, 2 * channels) for c in range(channels)]
    lags = [float(delay_us(center) - delay_us(centers[0])) for center in centers]

    def allowance(dm):
        share = Fraction(goal["spacing_blur_percent"]) / 100
        return max(goal["spacing_blur_us"], share * dm * sweep / channels)

    def width_squared(dm, downsample):
        sample = band["sample_us"] * downsample
        return goal["pulse_width_us"] ** 2 + 2 * sample**2 + (dm * sweep / channels) ** 2

    reached, all_dms = survey["range"]["min_dm"], []
    for path in sorted(folder.glob("*.job.json")):
        job = read_exactly(path)
        dms, downsample = job["trial_dms"], job["downsample"]
        assert job["from_dm"] == reached, "the batches leave a gap, or overlap"
        assert job["from_dm"] <= dms[0] and dms[-1] <= job["to_dm"]
        reached = job["to_dm"]
        all_dms += dms

        # The batch's own trials must find every pulsar in its part of the range.
        assert (dms[0] - job["from_dm"]) * sweep <= allowance(job["from_dm"])
        assert (job["to_dm"] - dms[-1]) * sweep <= allowance(job["to_dm"])
        for below, above in zip(dms, dms[1:]):
            middle = (below + above) / 2
            assert (middle - below) * sweep <= allowance(middle), "the spacing blurs too much"

        kept = 1 - Fraction(goal["sampling_loss_percent"]) / 100
        coarse, fine = width_squared(job["from_dm"], downsample), width_squared(job["from_dm"], 1)
        assert coarse * kept**4 <= fine, "coarsening loses too much"

        sample = band["sample_us"] * downsample
        with open(folder / job["shift_table"], newline="") as table:
            heading, *rows = csv.reader(table)
        assert len(heading) == channels + 1 and [Fraction(row[0]) for row in rows] == dms
        for dm, row in zip(dms, rows):
            shifts, scale = [int(cell) for cell in row[1:]], float(dm / sample)
            assert len(shifts) == channels and shifts[0] == 0 and shifts == sorted(shifts)
            assert all(abs(shift - lag * scale) <= 0.5001 for shift, lag in zip(shifts, lags))

        samples = math.ceil(Fraction(band["observation_s"]) * 10**6 / sample)
        needed = len(dms) * (4 * samples + 8 * channels) + 4 * channels * (shifts[-1] + 1)
        assert job["memory_bytes"] == needed <= survey["memory"]["batch_mib"] * 2**20

    assert reached == survey["range"]["max_dm"], "the batches stop short"
    assert all_dms == sorted(set(all_dms)), "a trial is in two batches"
    xml.etree.ElementTree.parse(folder / "sensitivity.svg")


def audit(settings, folder):
    command = [os.environ["PROGRAM"], settings, "--out", folder]
    subprocess.run(command, check=True, stdout=subprocess.DEVNULL)
    survey = read_exactly(settings)
    for band in survey["bands"]:
        audit_band(survey, band, folder / band["name"])


def random_survey(rng):
    low, min_dm = round(rng.uniform(300, 3000), 3), rng.choice([0, 26.7, 500])
    return {
        "range": {"min_dm": min_dm, "max_dm": round(min_dm + rng.choice([0, 0.5, 40, 300, 300, 300]), 6)},
        "goal": {
            "pulse_width_us": rng.choice([50, 1000]),
            "spacing_blur_us": rng.choice([200, 1500.5]),
            "spacing_blur_percent": rng.choice([0, 33.33, 250]),
            "sampling_loss_percent": rng.choice([0, 2.5, 30]),
        },
        "constants": {"dispersion": rng.choice([4148.808, 4149.377593])},
        "memory": {"batch_mib": rng.choice([256, 1000])},
        "bands": [{
            "name": "band",
            "low_mhz": low,
            "high_mhz": round(low * rng.uniform(1.01, 2), 3),
            "channels": rng.choice([1, 2, 7, 96, 96]),
            "sample_us": rng.choice([40.96, 65.476, 250]),
            "observation_s": 120,
        }],
    }


audit(EXAMPLE, Path("example"))
for seed in range(100):
    print("seed", seed)
    settings = Path(f"{seed}.json")
    settings.write_text(json.dumps(random_survey(random.Random(seed))))
    audit(settings, Path(f"plan-{seed}"))
