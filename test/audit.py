#!/usr/bin/env python3
"""Checks what $PROGRAM writes against the rules, and against the plan that model.py makes."""
import csv
import json
import os
import random
import subprocess
from collections import Counter
from concurrent.futures import ProcessPoolExecutor
from fractions import Fraction
from pathlib import Path

from model import Model
from reports import audit_chart, audit_summary

EXAMPLE = Path(__file__).parent.parent / "examples" / "survey.json"


def read_exactly(path):
    return json.loads(path.read_text(), parse_float=Fraction)


def audit_table(model, job, path):
    """Returns the table's largest shift."""
    dms, downsample = job["trial_dms"], job["downsample"]
    with open(path, newline="") as table:
        heading, *rows = csv.reader(table)
    assert heading == ["dm"] + [f"ch{channel}" for channel in range(model.channels)]
    assert [Fraction(row[0]) for row in rows] == dms

    lags = [float(lag / (model.band["sample_us"] * downsample)) for lag in model.lags]
    largest = 0
    for dm, row in zip(dms, rows):
        shifts, scale = [int(cell) for cell in row[1:]], float(dm)
        assert len(shifts) == model.channels and shifts[0] == 0 and shifts == sorted(shifts)
        for channel, (shift, lag) in enumerate(zip(shifts, lags)):
            # Floats are quicker, and settle all but the shifts that are close to a half.
            assert abs(shift - lag * scale) < 0.499 or shift == model.shift(channel, dm, downsample)
        largest = max(largest, shifts[-1])
    return largest


def audit_rules(model, jobs, folder):
    """Checks NOTES.md's rules on the files alone, without the model's plan."""
    reached, all_dms = model.min_dm, []
    for job in jobs:
        dms, downsample = job["trial_dms"], job["downsample"]
        assert job["from_dm"] == reached, "the batches leave a gap, or overlap"
        assert job["from_dm"] <= dms[0]
        if model.unit:
            assert dms == [job["first_dm"] + i * job["step"] for i in range(job["count"])], "uneven"
            assert all((dm - model.min_dm) % model.unit == 0 for dm in dms), "a trial isn't round"
        may_overshoot = model.unit and job is jobs[-1]
        assert all(dm <= job["to_dm"] for dm in (dms[:-1] if may_overshoot else dms))
        reached = job["to_dm"]
        all_dms += dms

        # The batch's own trials must find every pulsar in its part of the range.
        assert model.finds(dms[0], job["from_dm"]) and model.finds(dms[-1], job["to_dm"])
        for below, above in zip(dms, dms[1:]):
            assert model.finds(below, (below + above) / 2), "the spacing blurs too much"

        assert downsample == 1 or model.may_coarsen(job["from_dm"], downsample), "too coarse"

        window = audit_table(model, job, folder / job["shift_table"]) + 1
        per_trial = model.series_samples(downsample) * model.series_bytes + 8 * model.channels
        needed = len(dms) * per_trial + model.channels * window * model.input_bytes
        assert job["memory_bytes"] == needed <= model.batch_bytes

    assert reached == model.max_dm, "the batches stop short"
    assert all_dms == sorted(set(all_dms)), "a trial is in two batches"
    assert len(all_dms) <= model.goal.get("max_trials", 10**6), "there are too many trials"


def audit_steps(jobs, path):
    rows = [
        f"{job['batch']},{float(job['first_dm']):.6f},{float(job['step']):.6f},{job['count']},{job['downsample']}"
        for job in jobs
    ]
    assert path.read_text().splitlines() == ["batch,first_dm,step,count,downsample", *rows]


def audit_band(model, folder):
    paths = sorted(folder.glob("*.job.json"))
    jobs = [read_exactly(path) for path in paths]
    audit_rules(model, jobs, folder)

    # The model's spacing is the widest, its sampling the coarsest, and its batches the fullest, or
    # those shared out.
    assert len(jobs) == len(model.batches)
    for number, (path, job, batch) in enumerate(zip(paths, jobs, model.batches), 1):
        steps = {"first_dm": batch[0].dm, "step": batch[0].step, "count": len(batch)}
        assert job == {
            **(steps if model.unit else {}),
            "band": model.band,
            "dispersion_constant": model.constants["dispersion"],
            "batch": number,
            "batch_count": len(jobs),
            "from_dm": batch[0].bottom,
            "to_dm": batch[-1].top,
            "downsample": batch[0].downsample,
            "series_samples": model.series_samples(batch[0].downsample),
            "memory_bytes": model.memory(len(batch), batch[-1]),
            "shift_table": path.name.replace(".job.json", ".shifts.csv"),
            "trial_dms": [trial.dm for trial in batch],
        }, f"{path} isn't the model's batch"

    if model.unit:
        audit_steps(jobs, folder / "steps.csv")
    assert len(list(folder.iterdir())) == 2 * len(jobs) + (2 if model.unit else 1), "there's a stray file"
    audit_chart(model, folder / "sensitivity.svg")


def audit(settings, folder):
    """Returns "planned" and what balancing did with each run, or the first word of the refusal."""
    command = [os.environ["PROGRAM"], settings, "--out", folder]
    run = subprocess.run(command, capture_output=True, encoding="utf-8")
    survey = read_exactly(settings)
    models = [Model(survey, band) for band in survey["bands"]]
    for model in models:
        if refusal := model.plan():
            message = f"trialgrid: band {model.band['name']}: {refusal}\n"
            assert (run.returncode, run.stdout, run.stderr) == (1, "", message), (run, message)
            assert not folder.exists(), "a refused survey left files"
            return [refusal.split()[0]]

    assert (run.returncode, run.stderr) == (0, ""), run
    assert run.stdout == (folder / "summary.txt").read_text()
    for model, summary in zip(models, run.stdout.split("\n\n"), strict=True):
        audit_summary(model, summary)
        audit_band(model, folder / model.band["name"])
    return ["planned"] + [ending for model in models for ending in model.run_endings]


def random_band(rng, name):
    low = round(rng.uniform(300, 3000), 3)
    return {
        "name": name,
        "low_mhz": low,
        "high_mhz": round(low * rng.uniform(1.01, 2), 3),
        "channels": rng.choice([1, 2, 7, 96, 96]),
        "sample_us": rng.choice([40.96, 65.476, 250]),
        "observation_s": 120,
    }


def ordinary_survey(rng):
    min_dm = rng.choice([0, 26.7, 500])
    survey = {
        "range": {"min_dm": min_dm, "max_dm": round(min_dm + rng.choice([0, 0.5, 40, 300, 300, 300]), 6)},
        "goal": {
            "pulse_width_us": rng.choice([50, 1000]),
            "spacing_blur_us": rng.choice([200, 1500.5]),
            "sampling_loss_percent": rng.choice([0, 2.5, 30]),
        },
        "constants": {"dispersion": rng.choice([4148.808, 4149.377593])},
        "memory": {"batch_mib": rng.choice([256, 1000])},
        "bands": [random_band(rng, name) for name in rng.choice([["band"], ["band"], ["b", "a"]])],
    }
    for section, name, values in [
        ("goal", "spacing_blur_percent", [None, 0, 33.33, 33.33, 250, 250]),
        ("goal", "max_downsample", [None, None, 1, 2, 12]),
        ("memory", "bytes_per_sample", [None, 1, 3, 16]),
        ("memory", "series_bytes_per_sample", [None, None, 1, 2, 16]),
        ("constants", "scattering", [None, {"a": -6.46, "b": 0.154, "c": 1.07, "frequency_index": 3.86}]),
    ]:
        if (value := rng.choice(values)) is not None:
            survey[section][name] = value
    return survey


def tight_survey(rng):
    """A survey that's close to being refused, on one side or the other.

    Its sweep of 4/3 ms, and its other round numbers, put many of its decisions exactly on a limit.
    """
    survey = ordinary_survey(rng)
    survey["constants"]["dispersion"] = 4000
    band = survey["bands"][-1]
    band.update(low_mhz=1500, high_mhz=3000)
    limit = rng.choice(["observation", "allowance", "trials", "memory", "crossing", "halves"])
    if limit == "observation":
        survey["range"] = {"min_dm": 0, "max_dm": rng.choice([2.999999, 3, 3.000001])}
        band["observation_s"] = 0.004
    elif limit == "allowance":
        min_dm = rng.choice([0, 0.00002, 1])
        survey["range"] = {"min_dm": min_dm, "max_dm": round(min_dm + rng.choice([0, 0.0001, 0.0001]), 6)}
        survey["goal"]["spacing_blur_us"] = rng.choice([0.001333, 0.001333, 0.001334, 0.004])
    elif limit == "trials":
        # At 400 µs, trials are 0.6 apart, and ten of them reach DM 5.7.
        survey["range"] = {"min_dm": 0, "max_dm": rng.choice([5.7, 5.700001])}
        survey["goal"].update(spacing_blur_us=400, spacing_blur_percent=0, max_trials=rng.choice([1, 10, 10, 11]))
        survey["memory"]["batch_mib"] = rng.choice([1, 256, 256])
    elif limit == "memory":
        survey["memory"]["batch_mib"] = rng.choice([1, 2, 8, 12])
    elif limit == "crossing":
        # At DM 0.3, crossing the band takes a tenth of the observation, and at 3 all of it.
        max_dm = rng.choice([0.3, 0.300001, 0.3705, 1.5, 2.9, 3])
        survey["range"] = {"min_dm": rng.choice([0, 0, max_dm]), "max_dm": max_dm}
        band["observation_s"] = 0.004
    else:
        # The channels' centers are at 3000 and 1500 MHz, so the first delay is half a sample.
        band.update(low_mhz=750, high_mhz=3750, channels=2, sample_us=800)
        survey["range"] = {"min_dm": 0.3, "max_dm": 5}
    return survey


def even_survey(rng):
    """Either kind of survey, with a unit. In a tight one, 0.3 is the largest that 200 µs permits."""
    survey = rng.choice([ordinary_survey, tight_survey, tight_survey])(rng)
    survey["goal"]["step_unit"] = rng.choice([0.000001, 0.000001, 0.000007, 0.01, 0.01, 0.05, 0.3, 0.300001, 1000])
    return survey


def balanced_survey(rng):
    """A survey to balance, where the window on the input may take much of the memory."""
    survey = ordinary_survey(rng)
    survey["goal"].update(balance_batches=True, step_unit=rng.choice([None, 0.001]))
    survey["range"]["max_dm"] = survey["range"]["min_dm"] + rng.choice([40, 300])
    survey["memory"]["batch_mib"] = rng.choice([4, 8, 16])
    for band in survey["bands"]:
        band.update(channels=96, observation_s=rng.choice([2, 5, 15]))
    return survey


def audit_seed(seed):
    kinds = [(100, ordinary_survey), (280, tight_survey), (520, even_survey), (640, balanced_survey)]
    return audit_drawn(next(kind for end, kind in kinds if seed < end), seed)


def audit_drawn(draw, seed):
    settings = Path(f"{seed}.json")
    settings.write_text(json.dumps(draw(random.Random(seed))))
    try:
        outcomes = audit(settings, Path(f"plan-{seed}"))
        assert outcomes == ["planned"] or draw is not ordinary_survey
    except Exception as error:
        raise AssertionError(f"seed {seed}: {settings.read_text()}") from error
    return outcomes


def count_outcomes(pool, seeds):
    return Counter(outcome for outcomes in pool.map(audit_seed, seeds) for outcome in outcomes)


if __name__ == "__main__":
    with ProcessPoolExecutor(max_workers=4) as pool:
        example = pool.submit(audit, EXAMPLE, Path("example"))
        outcomes = count_outcomes(pool, range(280))
        even_outcomes = count_outcomes(pool, range(280, 520))
        balanced_outcomes = count_outcomes(pool, range(520, 640))
    assert example.result() == ["planned"]
    assert len(outcomes) == 5 and min(outcomes.values()) >= 5, f"an ending is too rare: {outcomes}"
    assert len(even_outcomes) == 6 and min(even_outcomes.values()) >= 5, f"an ending is too rare: {even_outcomes}"
    assert all(balanced_outcomes[ending] >= 5 for ending in ["shared", "unchanged", "no room"]), balanced_outcomes
